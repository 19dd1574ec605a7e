# Notes

## Rules that must always hold
1. Every cent is accounted for: paid, payable and held amounts, less anything to be recovered, equal the settlement exactly.
2. Disputed money that's still in the account is never shown as available. However the disputes end, together or one at a time, nobody's share turns out smaller than the statement said.
3. Paying what can be paid now takes the account below the hold by no more than the held fee that the lawyers have already taken. That's the smaller of what's held of the fee and the total to be recovered from the lawyers, who are the firm and every party with a claim on the fee, each with its whole account.
4. Another lawyer's share comes out of the existing fee. The client, the claimants and those owed costs get the same shares as before.
5. The fee is never more than the agreed percentage for the stage that the case had reached when it settled.
6. A claimant bears the legal costs that its terms require, and no others.
7. Nobody is paid twice: each party has exactly one account, what it already has counts against its share, and any excess is shown as to be recovered.
8. If there's enough money, each party gets all that's undisputed, unless the case's limit cuts its repayment claims. Nothing is held without a reason.
9. A party never competes with itself. If there isn't enough, it gets what the other parties leave, however many bills it has. Its rank may give it more, and only the case's limit can give it less.
10. Nobody else waits on the lawyers' quarrel. If nothing is to be recovered from anyone but the lawyers, every other party can be paid now just what it could if each claim on the fee were for 0.
11. No statement has two accounts whose names differ only in capitals, in white space at either end, or in the white space that separates their words.
12. Limited claims never get more than the cap together, and get nothing unless the client has her minimum.
13. A rank gets nothing until every earlier rank is met in full, with its disputed parts held.
14. With ranks, nothing is held for repayment claims unless one of them or a cost is disputed.
15. The fee charged and the amount waived add up to the fee that the case would have with no waiver.
16. A claimant bears no legal costs on fee that was waived.
17. A waiver never touches costs, and takes nothing from another lawyer while the firm has any of the fee left, whether or not the firm is listed among the claims on the fee.
18. When the account is short, no limited claim is paid ahead of the client's minimum, unless she has a claim on the fee and so waits with the lawyers.
19. No claimant's pro rata claims bear more than all the legal costs, but for a cent on each.

## Other rules
- Costs come first, then the fee, repayment claims and the client. No state's cap on fees or liens is applied, and the client has no minimum, unless the case gives a `claim_limit`.
- Costs, repayment claims and other lawyers' shares can be disputed. The client can't dispute the fee itself.
- When claims without ranks exceed the money, the library doesn't guess their priority. Each party gets only what would be theirs even if they came last, and the rest is held until reduced claims are entered. The same goes for costs above the settlement, and for lawyers who together ask for more than the fee, so a disputed claim to the whole fee also holds another lawyer's agreed share.
- A dispute over any cost or repayment claim holds the odd cents of a rank that's short, even if it can't affect that rank. A dispute over the fee doesn't.
- A client who also has a ranked claim is treated as two: her claim competes in its rank, and doesn't count toward her minimum. But she has one account, so in what's paid now, all that she's been paid counts toward it.
- `unmet` compares what a claimant gets now with what it asks for now without dispute. So a claimant may be listed for money that's held and that it gets once the disputes end. And one that isn't listed may be left short once they end, of which an empty `unmet` gives no warning.
- The fee, a lawyer's percentage and a claim net of legal costs are each rounded down to a cent. So odd cents go to the client, or within the fee to the firm.
- While a cost is disputed, it counts in full toward a fee that's net of costs and toward shared legal costs. The fractions of a cent in pro rata claims, and in lawyers' percentages, are then added up and held too, so that rounding can't later shrink a share. That's at most a cent for each.
- The fee is cut to what the costs leave of the settlement. A waiver is taken off after that.
- The firm's listed claims count toward "Other lawyers ask for more than the whole fee", but not toward what the waiver is said to take from other lawyers.
- A claimant whose legal costs are a percentage of its claim bears the same with a waiver, even of the whole fee, since they aren't worked out from the fee.
- A waiver can lower a ranked claimant's share, since pro rata claims then ask for more and take more of a cap.
- A waiver comes off the firm's unlisted part of the fee first, and then off its listed claims. If one of those is disputed, only what the waiver leaves of it is held.
- If there isn't enough for all of one party's costs or claims, its share goes to their undisputed parts in the order listed.
- Different claimants' pro rata claims are worked out separately, so together they can bear more than all the legal costs: two claimants of 80,000 on a settlement of 100,000 each bear 36,000 of 45,000.
- A line shows the legal costs that its full claim bears. While one of a claimant's pro rata claims is disputed, more of a later one may count as fitting within the settlement, so its share may be less than that line's figures suggest.
- Disputed money that has already been paid out shows as to be recovered, even if the dispute may later end in that party's favor.
- The lawyers can be paid now only out of what the account has beyond the hold and all that's payable to the other parties. Any overpayment but the held fee that they've taken makes payments wait, even the client's.
- When the account is short, those owed costs are paid first, then claimants by rank, the client, other lawyers and the firm, each in the order listed. A party with several shares takes the place of its last one, so a limited claimant's costs also wait for what the client lacks of her minimum.
- Payments above the settlement aren't refused. The account shows as overdrawn, and nothing can be paid now.
- A case is refused if a payment or a refund names no party, so a withdrawn claim that was paid stays in the case, reduced to 0.
- A case is refused if its client and its firm have the same name.
- A claim that's reduced to 0 still needs a rank if the others have one. A `client_minimum` of 0 counts as a minimum.
- A case with a limit and no repayment claims still prints the limit's terms.
- In comparing names, capitals and white space are Unicode's, so "ß" matches "SS" and "ss", and a no-break space matches a space. Turkish "ı" doesn't match "I". A zero-width character, or an accent that's typed as a separate character, is another spelling.
- A case is refused if it has an unknown field, a party has paid back more than it was paid, or the agreement has no rate for the stage reached or two for one stage.
- A statement that was saved as JSON without `hold_short` reads back with 0 there, even if its hold was short. Redo it from its case to get the figure. One that was saved without `unmet` reads back with none, one without `fee_waived` with 0, and one without `unmet_may_change` with false, even if a dispute was open.
- A rate has up to four decimal places, or a fraction that can be held exactly, such as 1/3, 1/6 or 1/8. Others are refused rather than rounded.
- An amount, and the total of the payments, can be up to 92,233,720,368,547,758.07. So can all that one ranked claimant still claims, since `unmet` has to show what it's left short as one amount.
