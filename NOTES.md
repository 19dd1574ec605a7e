# Notes

## Open questions
SPEC.md is a brief, so these were decided here. The owner should confirm them.

1. **Who waits when the account is short?** If a party was paid money that is now disputed or isn't theirs, the account can't cover both the hold and all that's payable. The hold is covered first, so an undisputed payment, even the client's, may wait until the overpayment comes back. A firm that has taken its whole fee before a former lawyer asks for part of it is such a case. The alternative, paying first, would release money that must stay held.
2. **Who comes first when claims exceed the money?** Priority is a matter of law, and the library doesn't guess it. Each party gets only what would be theirs even if they came last. The rest is held until reduced claims are entered. The same goes for costs above the settlement, and for lawyers who together ask for more than the fee.
3. **Do costs and the fee come before repayment claims?** Here they do: costs, the fee, repayment claims, and then the client. The client is guaranteed no minimum, and no state's cap on fees or liens is applied.
4. **Can the client dispute the fee itself?** Not here. Costs, repayment claims and other lawyers' shares can be disputed.

## Rules that must always hold
1. Every cent is accounted for: paid, payable and held amounts, less anything to be recovered, equal the settlement exactly.
2. Disputed money is never shown as available. However the disputes end, nobody's share turns out smaller than the statement said.
3. Paying what the statement says can be paid now never touches the money that must stay held.
4. Another lawyer's share comes out of the existing fee. The client, the claimants and those owed costs get the same shares as before.
5. The fee is never more than the agreed percentage for the stage that the case had reached when it settled.
6. A claimant bears legal costs only where its terms require it, and what it bears goes to the client.
7. Nobody is paid twice: what a party already has counts against their share, and any excess is shown as to be recovered.
