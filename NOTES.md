# Notes

## Rules that must always hold
1. Every cent is accounted for: paid, payable and held amounts, less anything to be recovered, equal the settlement exactly.
2. Disputed money is held, and is in nobody's share. So however the disputes end, together or one at a time, nobody's share turns out smaller than the statement said. What's paid now comes out of the hold only in place of held fee that the lawyers have already taken. That's the smaller of what's held of the fee and all that's to be recovered from the lawyers, who are the firm and every party with a claim on the fee, each with its whole account.
3. Nobody is paid twice. Each party has exactly one account, and no two accounts have names that differ only in capitals, in white space at either end or in the white space between their words. What a party already has counts against its share, and any excess is shown as to be recovered.
4. The fee is never more than the agreed percentage for the stage that the case had reached when it settled.
5. Another lawyer only divides the existing fee, so the shares for the client, the claimants and the costs stay the same. If nothing is to be recovered from anyone but the lawyers, every other party can be paid now just what it could if each claim on the fee were for 0.
6. A waiver only moves money from the fee to the net recovery. The fee charged and the amount waived add up to the fee with no waiver, and the shares for costs stay the same. A pro rata claimant bears no legal costs on fee that was waived, while one that bears a percentage of its claim bears the same as with no waiver. A waiver takes nothing from another lawyer while the firm has a share of the fee left, whether or not the firm is listed among the claims on the fee.
7. A claimant bears the legal costs that its terms require, and no others. Its pro rata claims never bear more than all the legal costs, but for a cent on each.
8. Each party gets as much of what it asks for without dispute as the other parties' full claims leave, however many bills it has. Its rank may give it more. Only the case's limit can give it less, apart from the few cents that are held for rounding while a cost is disputed.
9. Nothing is held unless something is disputed or there isn't enough for all who ask. With ranks, nothing is held for repayment claims unless one of them or a cost is disputed.
10. A rank has no share until every earlier rank has all that's undisputed, with its disputed parts held.
11. The shares of limited claims never come to more than the cap, and are 0 unless the client's share reaches her minimum. When the account is short, no limited claim is paid ahead of her minimum, unless she has a claim on the fee and so waits with the lawyers.

## Other rules

### Disputes
- The client can't dispute the fee itself.
- Disputed money that has already been paid out shows as to be recovered, even if the dispute may end in that party's favor. A disputed claim to the whole fee also holds another lawyer's agreed share, even one that has been paid.
- While a cost is disputed, it counts in full toward a fee that's net of costs and toward shared legal costs.
- A dispute over any cost or repayment claim holds the odd cents of a rank that's short, even if it can't affect that rank. A dispute over the fee doesn't.
- `unmet` may list a claimant for money that's only held, and that it gets once the disputes end. A claimant that isn't listed may be left short once they end, and an empty `unmet` gives no warning of that.

### Waivers
- A waiver comes off the firm's unlisted part of the fee first, and then off its listed claims. If one of those is disputed, only what the waiver leaves of it is held.
- The statement says "Other lawyers ask for more than the whole fee" if the claims on the fee, with the firm's own, exceed the fee before the waiver. The firm's claims don't count toward what the waiver is said to take from other lawyers.
- A waiver can lower a ranked claimant's share, since pro rata claims then ask for more and take more of a cap.

### Repayment claims
- Different claimants' pro rata claims are worked out separately, so together they can bear more than all the legal costs: two claimants of 80,000 on a settlement of 100,000 each bear 36,000 of 45,000.
- A line shows the legal costs that its full claim bears. While one of a claimant's pro rata claims is disputed, more of a later one may count as fitting within the settlement, so its share may be less than that line's figures suggest.
- A client who also has a ranked claim is treated as two: her claim competes in its rank, and doesn't count toward her minimum. But she has one account, so in what's paid now, all that she's been paid counts toward it.
- A claim that's withdrawn after it was paid has to stay in the case, reduced to 0. It still needs a rank if the others have one.
- A `client_minimum` of 0 counts as a minimum. A limit's terms are printed even if there are no repayment claims.

### Amounts, names and saved statements
- The fee, a lawyer's percentage and a claim net of legal costs are each rounded down to a cent. So odd cents go to the client, or within the fee to the firm.
- A rate has up to four decimal places, or a fraction that can be held exactly, such as 1/3, 1/6 or 1/8. Others are refused rather than rounded.
- An amount can be up to 92,233,720,368,547,758.07. So can the total of the payments, and all that one ranked claimant still claims.
- Payments above the settlement aren't refused. The account shows as overdrawn, and nothing can be paid now.
- In comparing names, capitals and white space are Unicode's, so "ß" matches "SS" and "ss", and a no-break space matches a space. Turkish "ı" doesn't match "I".
- A statement that was saved as JSON without `hold_short` or `fee_waived` reads back with 0 there, one without `unmet` with none, and one without `unmet_may_change` with false. Redo it from its case to get the true figures.
