# Reviews

## 2027-01-09, of e6af489

**No bug found.** But the program doesn't do what the ticket says in the first case below, and the owner should decide that one soon.

### What was tried
- 30,000 random cases against a separately written model in exact fractions, with ranks, limits, waivers, ties, parties in several roles, and settlements from a cent to the largest amount. With no dispute, every share, odd cent and `unmet` entry matched. With disputes, no share was above its worst outcome, or more than 7 cents below it. The printed totals matched the JSON. 562 cases were refused, all as too large to add up.
- Odd amounts, rates, dates and names, control characters, repeated and unknown fields, and a file that was cut short, doubled, not UTF-8, reached through a link or the program's own output. Each was read rightly or refused.
- Eight shapes of case with 200,000 claims or payments, such as one claimant, all ties, reversed ranks and the largest amounts. None took 3 s.
- From another project: README.md's example, saving cases and statements as JSON and reading them back, and printing and reading back every possible rate.

### For the owner to decide
README.md or NOTES.md allows each of these, but each could hurt someone. The worst is first. Unless it says otherwise, a case is a settlement of 60,000 at 33 1/3% gross with no costs, so the fee is 20,000.

1. **A large waiver gives away other lawyers' money, even if it's disputed.** This is the open question in NOTES.md.
   - Brandt has a disputed claim for 4,000 of the fee, and the firm waives 25,000. Nothing is held, and the client can be paid all 60,000 now.
   - Osei has an agreed 25% and has been paid that 5,000. With the same waiver, all 5,000 is to be recovered from Osei.
   - Two lawyers have an agreed 25% each, and 15,000 is waived. Each gets 0, and 5,000 is held.

   The only warning is "Other lawyers ask for more than the whole fee", which doesn't name the waiver as the cause. By the ticket, 16,000, 15,000 and 10,000 would be waived, and those lawyers would lose nothing. NOTES.md sets the ticket aside for SPEC.md's rule that another lawyer costs the client nothing. But SPEC.md also says that disputed money is never shown as available, and in the first case that's on the ticket's side.
2. **After a waiver, a hold that was whole can be paid out.** Brandt disputes 4,000. The firm has taken 16,000 and the client 40,000, so the account has just Brandt's 4,000. The firm then waives 3,000. The client can be paid 3,000 now, which leaves 1,000 of the hold, and "the lawyers must put back 3,000.00". The firm never took Brandt's money, but any overpayment to a lawyer counts as held fee taken. That's NOTES.md's rule 3, though its rule 2 says that disputed money that's still in the account is never shown as available.
3. **Limited claims can be paid now while the client has none of her minimum.** Medicare, of rank 1, was paid 10,000 and then reduced its claim to 2,000. Mercy, of rank 2, claims 50,000. Neither shares legal costs, the firm has had its fee, and the client's minimum is 8,000 from rank 2. Mercy can be paid 30,000 now, which empties the account, and the client 0. Her share is 8,000, but she gets it only if Medicare pays back.
4. **What the client may still owe depends on how a pro rata claim is billed.** On 100,000 at 45%, a ranked insurer with one bill of 160,000 bears 45,000 of legal costs and is left 60,000 short. With two bills of 80,000 it bears 72,000, though the legal costs are only 45,000, and is left 33,000 short.
5. **A claimant can bear legal costs when there are none.** The whole fee is waived, and a claim of 12,000 has legal costs of 25%. It bears 3,000 and gets 9,000. The ticket says that a claimant bears no legal costs on fee that was waived, and that holds only of pro rata claims.
6. **"Left short" includes money that's only held.** A claim of 40,000 of rank 1 is wholly disputed, and B claims 12,000 of rank 2. Neither shares legal costs. The statement says "B is left 12,000.00 short", though B is met in full if the first claim is lost.
7. **A disputed claim can take back another lawyer's agreed share.** Osei has been paid an agreed 25%, and Brandt then makes a disputed claim to the whole fee. All 5,000 is to be recovered from Osei before the dispute ends.
8. **Names that print alike can be two parties.** "Clínica" has a claim that's reduced to 0, and was paid 5,000. A new claim of 5,000 has the same name with the accent typed separately. The statement says to recover 5,000 from Clínica, and to pay Clínica 5,000 now.
9. **A waiver can cost a ranked claimant money.** A claims 12,000 pro rata at rank 1, B claims 12,000 at rank 2 and shares no legal costs, and both are under a cap of 25% of the settlement. Waiving 6,000 lowers B's share from 7,000 to 5,800.

## 2027-01-09, a second review, of 1d09e0a

**One bug found.** Unless it says otherwise, a case is a settlement of 60,000 at 33 1/3% gross with no costs, so the fee is 20,000.

### The bug: if the firm's own part of a fee split is listed, its waiver is taken from the other lawyer too
A split of 75% and 25% is entered with both sides, and the firm waives 3,000:

    {
      "client": "Ana", "firm": "Hale", "settlement": 60000, "settled_on": "2026-12-04",
      "agreement": { "basis": "gross", "tiers": [{ "stage": "pre_suit", "rate": "33 1/3%" }] },
      "fee_waived": 3000,
      "fee_claims": [
        { "lawyer": "Hale", "share": { "percent": "75%" }, "status": "agreed" },
        { "lawyer": "Osei", "share": { "percent": "25%" }, "status": "agreed" }
      ]
    }

**The right answer** is 12,000 for Hale, 5,000 for Osei and 43,000 for Ana, with nothing held. The program gives just that if Hale's line is left out, and with no waiver it gives the same shares either way. The ticket and README.md say that a waiver comes out of the firm's own share of the fee, which is 15,000 here. NOTES.md's rule 17, which must always hold, says that it "takes nothing from another lawyer while the firm has any of the fee left".

**The program** gives Hale 12,000 and Osei 2,000. It holds 3,000, though nothing is disputed, and says "Other lawyers ask for more than the whole fee", though Osei asks for 5,000 of 17,000.
- If Osei has already been paid the 5,000, then 3,000 is to be recovered from Osei.
- With 5,000 waived, Osei gets 0, while the firm can be paid 10,000 now.

One of NOTES.md's other rules says that a waiver treats the firm's listed claim "like another lawyer's". I still count this as a bug, since that line can't be squared with rule 17 or the ticket, and doesn't say that another lawyer loses money. Nor is this the open question: the waiver is well within the firm's share, and the client pays the same in both answers.

### What was tried
- 10,000 random cases followed to their end, over 25,000 rounds: pay what can be paid now, redo the statement, end one dispute, and at last enter the refunds. Nothing was offered twice, no dispute's end raised what was to be recovered, and the account ended with just the hold. Shuffling the lists moved only odd cents, and adding lines for 0 changed no share.
- 10,000 cases with no waiver against the build from before waivers, and 10,000 with no ranks against the build from before ranks. Each printed the same bytes.
- From another project: statements that four earlier builds had saved, and a case built in code without JSON.
- Names against Python's case folding, for all 1,530 characters that fold, and for white space. 144,000 names that differ in one other character were all kept apart.
- JSON that could be read two ways, such as a share with both an amount and a percentage, nulls and an escaped repeat of a field, and also a byte-order mark, UTF-16, a slow pipe, a full disk and closed streams. Each was read rightly or refused.
- 200,000 refunds, milestones or lawyers, and very long names and descriptions. None took a second.
- Parties in several roles, with the gaps that NOTES.md names, which led to the bug.

### For the owner to decide
README.md or NOTES.md allows each of these. The worst is first.

1. **A late cost can be paid out of a former lawyer's hold.** This is the first review's case 2, but it needs no waiver. At 40% net of costs, Brandt disputes 4,000. The firm has taken just its own 20,000 and the client 36,000, so the account has only Brandt's 4,000. An expert's bill of 5,000 then arrives, and lowers the fee by 2,000. The expert can be paid 2,000 of the hold now, and "the lawyers must put back 2,000.00".
2. **A former lawyer who disputes the fee has to wait for undisputed costs.** Brandt is owed costs of 3,000, and the firm has taken the whole fee. Brandt can be paid now, until he makes a disputed claim for 4,000 of the fee. He can then be paid nothing, as his 3,000 stands in for the hold. The statement says that "the lawyers must put back 1,000.00", though 4,000 is to be recovered from the firm.
3. **While a cost is disputed, the client may owe far more than she's told.** An insurer of rank 1 claims 30,000 pro rata under a cap of 10% of the settlement, and a cost of 20,000 is wholly disputed. The insurer "is left 4,000.00 short". If that cost is dropped, it's left 14,000 short, though its own claim was never in dispute.
4. **A milestone with a mistyped year is dropped without a word.** The rate is 25% before suit and 40% after, the suit's date is entered as 2062, and the firm has taken its 24,000. The statement says to recover 9,000 from the firm. The only sign is "Stage reached: before suit".
5. **The printed fee doesn't always follow from the lines above it.** With costs of 45,000 and 3,000 waived, the statement shows 33 1/3% of 60,000, a waiver of 3,000 and a fee of 12,000, and doesn't say that the costs cut the other 5,000. After a waiver, Osei's "25% of the fee" is 5,000.00 under "Fee of 17,000.00".
