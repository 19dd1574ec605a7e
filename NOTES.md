# Notes

## Open questions
SPEC.md is a brief, so these were decided here. The owner should confirm them.

1. **Who waits when the account is short?** If a party was paid money that is now disputed or isn't theirs, the account can't cover both the hold and all that's payable. The hold is covered first, so an undisputed payment, even the client's, may wait until the overpayment comes back. A firm that has taken its whole fee before a former lawyer asks for part of it is such a case: if 10,000 of the fee is disputed, 10,000 of the client's money waits, though the client could be paid in full once the dispute ended either way. The alternative is to pay the client, and show the hold as short until the firm puts the money back.
2. **Who comes first when claims exceed the money?** Priority is a matter of law, and the library doesn't guess it. Each party gets only what would be theirs even if they came last. The rest is held until reduced claims are entered. The same goes for costs above the settlement, and for lawyers who together ask for more than the fee, so a disputed claim to the whole fee also holds another lawyer's agreed share.
3. **Do costs and the fee come before repayment claims?** Here they do: costs, the fee, repayment claims, and then the client. The client is guaranteed no minimum, and no state's cap on fees or liens is applied.
4. **Can the client dispute the fee itself?** Not here. Costs, repayment claims and other lawyers' shares can be disputed.
5. **Are names that look alike one party?** Not here. Claims from "Mercy Hospital" and "Mercy Hospital ", with a space at the end, get two accounts that print alike. If both were paid under one name, the statement says to recover from that one and pay the other. The alternative is to refuse a case whose names differ only in spaces or capitals.
6. **May pro rata claims together bear more than all the legal costs?** Here they may, if together they exceed the settlement, since each is worked out by itself. Two claims of 80,000 on a settlement of 100,000 each bear 36,000 of 45,000. The alternative is to scale them down, which would leave larger claims competing for the same money.

## Rules that must always hold
1. Every cent is accounted for: paid, payable and held amounts, less anything to be recovered, equal the settlement exactly.
2. Disputed money is never shown as available. However the disputes end, together or one at a time, nobody's share turns out smaller than the statement said.
3. Paying what the statement says can be paid now never touches the money that must stay held.
4. Another lawyer's share comes out of the existing fee. The client, the claimants and those owed costs get the same shares as before.
5. The fee is never more than the agreed percentage for the stage that the case had reached when it settled.
6. A claimant bears the legal costs that its terms require, and no others.
7. Nobody is paid twice: each party has exactly one account, what it already has counts against its share, and any excess is shown as to be recovered.
8. If there's enough money, each party gets all that's undisputed, and nothing is held without a reason.
9. A party never competes with itself. If there isn't enough, it gets what the other parties leave, however many bills it has.

## Other rules
- The fee, a lawyer's percentage and a claim net of legal costs are each rounded down to a cent. So odd cents go to the client, or within the fee to the firm.
- While a cost is disputed, it counts in full toward a fee that's net of costs and toward shared legal costs. The fractions of a cent in pro rata claims, and in lawyers' percentages, are then added up and held too, so that rounding can't later shrink a share. That's at most a cent for each.
- The fee is cut to what the costs leave of the settlement.
- If there isn't enough for all of one party's costs or claims, its share goes to their undisputed parts in the order listed.
- A pro rata claim above the settlement bears all the legal costs, and no more.
- Disputed money that has already been paid out shows as to be recovered, even if the dispute may later end in that party's favor.
- When the account is short, those owed costs are paid first, then claimants, the client, other lawyers and the firm, each in the order listed. A party with several shares takes the place of its last one.
- Payments above the settlement aren't refused. The account shows as overdrawn, and nothing can be paid now.
- A case is refused if a payment or a refund names no party, so a withdrawn claim that was paid stays in the case, reduced to 0.
- A case is refused if it has an unknown field, a party has paid back more than it was paid, or the agreement has no rate for the stage reached or two for one stage.
- A rate has up to four decimal places, or a fraction that can be held exactly, such as 1/3, 1/6 or 1/8. Others are refused rather than rounded.
- An amount, and the total of the payments, can be up to 92,233,720,368,547,758.07.
