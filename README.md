# Settlement Proceeds Redivided

A law firm has often paid out part of a client's settlement before the figures change. An insurer lowers its repayment claim, a cost arrives late, or a former lawyer asks for part of the fee. This library, and the command that drives it, redo the settlement statement. They say what each party's share is, what can be paid now, what has to be recovered and what must stay held. They apply no state's law on fees or liens, only the terms that the case gives.

## Running it

Ana's case settled for 60,000, and her firm, Hale, charges a third. Hale has paid Ana and her insurer, Keystone. Keystone then lowers its claim from 12,000 to 9,000, and a former lawyer, Brandt, makes a disputed claim for 4,000 of the fee. Save this as case.json:

```json
{
  "client": "Ana",
  "firm": "Hale",
  "settlement": 60000,
  "settled_on": "2026-12-04",
  "agreement": { "basis": "gross", "tiers": [{ "stage": "pre_suit", "rate": "33 1/3%" }] },
  "repayment_claims": [
    { "claimant": "Keystone", "amount": 12000, "reduced_to": 9000, "legal_costs": "pro_rata" }
  ],
  "fee_claims": [{ "lawyer": "Brandt", "share": { "amount": 4000 }, "status": "disputed" }],
  "payments": [{ "party": "Keystone", "amount": 8000 }, { "party": "Ana", "amount": 32000 }]
}
```

Run `stet build`, and then `tmp/main case.json`. It prints:

```text
Revised settlement statement for Ana
Stage reached: before suit
Agreed fee: 33 1/3% of the settlement

                    Claimed  Reduced by  Legal costs      Share
Fee of 20,000.00
  Hale                                                16,000.00
  Brandt           4,000.00                                0.00
  Held                                                 4,000.00
Repayment claims
  Keystone        12,000.00    3,000.00     3,000.00   6,000.00
Client
  Ana                                                 34,000.00
Settlement                                            60,000.00

              Share       Paid  To recover    Payable    Pay now
Keystone   6,000.00   8,000.00    2,000.00
Ana       34,000.00  32,000.00               2,000.00   2,000.00
Brandt         0.00       0.00
Hale      16,000.00       0.00              16,000.00  14,000.00

Paid             40,000.00
Payable          18,000.00
Held              4,000.00
Less to recover   2,000.00
Settlement       60,000.00

In the account   20,000.00
Must stay held    4,000.00
Can be paid now  16,000.00
Payments of 2,000.00 wait for money to be recovered.
```

Keystone's claim bears 3,000 of the legal costs, so its share is 6,000 and it has to give 2,000 back. That money is now Ana's. She can be paid it at once, and the firm waits for the refund. Brandt's 4,000 is held.

With `--json` the command prints the statement as JSON, and with no file it reads standard input. It exits with 1 if the case is refused, 2 for a bad option or a file that can't be read, and 3 if the output was lost. The folder [examples](examples) has three larger cases with their statements.

## Calling the library

`redivide` takes a `Case` and returns a `Statement`. It keeps nothing between calls, so to revise a statement, change the case and call it again. [redivide.stet](redivide.stet) lists all that you can import.

Run `stet new caller tool empty`, and in the new folder run `stet add DIR firm/redivide`, where DIR is this project's folder. Copy case.json to src/case.json, and make this src/main.stet:

```stet
import json
import firm/redivide { Case, Entry, redivide }

const saved: Str = embed "case.json"

fn main() {
  var case = json.decode_strict<Case>(saved)
  case.refunds.push(Entry { party: "Keystone", amount: 2000 })

  statement = redivide(case)
  for account in statement.accounts {
    if account.pay_now > 0 { Console.print("Pay {account.party} {account.pay_now}") }
  }

  Console.print("Hold {statement.held}")
}
```

Now that Keystone has paid back, `stet run src/main.stet` prints:

```text
Pay Ana 2000.00
Pay Hale 16000.00
Hold 4000.00
```

## What a case holds

Amounts are exact to the cent. A rate is written `"40%"`, `"37.5%"` or `"33 1/3%"`. `milestones` and the fields after it may be left out.

| Field | What it holds |
|-|-|
| `client`, `firm` | Their names |
| `settlement`, `settled_on` | The amount received, and the date of the settlement |
| `agreement` | `basis`, which is `gross` or `net_of_costs`, and `tiers`, each with a `stage` and the `rate` from that stage on |
| `milestones` | Each has a `stage` and a `date`. In order, the stages are `pre_suit`, `suit_filed`, `answer_filed`, `trial_set`, `trial_begun` and `appeal_filed` |
| `fee_waived` | The amount of the fee that the firm gives up |
| `costs` | `payee`, `description`, `amount`, and any `disputed` part. The payee of a cost that the firm advanced is the firm |
| `repayment_claims` | `claimant`, `amount`, any `reduced_to`, any `disputed` part of what's still claimed, `legal_costs` and any `rank`, which is a whole number from 1 |
| `claim_limit` | A `cap` such as `{"rate": "50%", "of": "net_recovery"}`, a `client_minimum`, or both, and a `from_rank`, which is 1 if it's left out. A cap may also be `of` the `settlement` |
| `fee_claims` | `lawyer`, a `status` of `agreed` or `disputed`, and a `share` of the fee, such as `{"percent": "20%"}` or `{"amount": 5000}` |
| `payments`, `refunds` | The `party` and `amount` of each sum that was paid out of the settlement, or paid back |

A party is known by its exact name, and has one account however many shares it has. "Mercy Hospital" and "Mercy Hosp." are two parties, and so are names that differ by a zero-width character or an accent that's typed separately.

## How the money is divided

1. Costs come out of the settlement first.
2. The agreed fee is at the rate for the furthest stage reached by the day of the settlement, but is no more than the costs leave. Any waiver is taken off it, which leaves the **fee charged**. Other lawyers' shares come out of that, and the firm has the rest.
3. What the costs and the fee charged leave is the **net recovery**. It meets the repayment claims, less the legal costs that they bear, and the client has the rest.
4. A share counts only what's certain, and disputed money is **held**. If there isn't enough in one of the steps above, and there are no ranks, each party gets as much of its undisputed claim as the other parties' full claims leave, and the money that they compete for is held too. A party's own bills never compete with each other: its share goes to their undisputed parts in the order listed.
5. A party that has had less than its share has the difference **payable**, and one that has had more has it **to recover**.
6. **Pay now** is the part of what's payable that doesn't have to wait for money to be recovered.

## Finer points

[NOTES.md](NOTES.md) has the rules for rarer cases.

### Legal costs

A claimant's `legal_costs` are `"not_shared"`, `{"percent": "25%"}` of its claim, or `"pro_rata"`. A pro rata claim for a tenth of the settlement bears a tenth of the costs and the fee charged. Only the part of a claimant's pro rata claims that fits within the settlement bears any, counted in the order listed. Their undisputed parts are counted likewise, among themselves.

### Waivers

A waiver comes out of the firm's own share of the fee, and never out of its costs. Another lawyer's percentage is still of the agreed fee. If the firm is listed in `fee_claims`, those claims are part of its own share, so another lawyer gets the lesser of what it would with no waiver, and what it would with the firm's claims left out. A waiver of more than the fee waives the whole fee, and the statement's `fee_waived` is what was really waived.

**If the firm waives more than other lawyers' claims leave it, the waiver still stands, and those lawyers have only the fee charged to divide.** That's so that another lawyer never costs the client anything. The printed statement says how much the waiver takes from them.

### Ranks and limits

If the repayment claims have ranks, the net recovery meets rank 1 first, and then each higher number. The claimants of a rank that can't be met in full share its money in proportion to what each asks for, rounded down. The odd cents go to those that lost the largest fractions, and on a tie to the one listed first.

A `claim_limit` covers `from_rank` and all later ranks together. They get at most the cap, rounded down, and only what leaves the client her minimum. What that saves is hers. Earlier ranks don't count against the limit, so she may still get less than her minimum.

While a cost or a repayment claim is disputed, each claimant and the client get the least that they could once the disputes end, before odd cents, and the rest is held. **While a cost is disputed, those shares may be lower still, by at most a cent for each pro rata claim in the case, and one more if the cap is a rate of the net recovery.** That keeps rounding from lowering a share later.

The statement's `unmet` lists each ranked claimant that gets less than it asks for without dispute, in the order first listed, with the difference. The client may still owe that. `unmet_may_change` is true when `unmet` has an entry and a cost or a repayment claim is disputed.

### Who is paid first

The accounts are listed and paid in this order: those owed costs, claimants by rank, the client, other lawyers and the firm. Within each group they keep the case's order, and a party with several shares takes the place of its last one. There's one exception: what the client lacks of her minimum is paid before any claimant that the limit covers, unless she has a claim on the fee. That's the minimum less what she's been paid and hasn't paid back, up to what's payable to her.

The lawyers, who are the firm and every party with a claim on the fee, are paid only out of what the account has beyond the hold. The other parties can also be paid out of the hold, up to the held fee that the lawyers have already taken. That's the smaller of what's held of the fee and all that's to be recovered from the lawyers. So if the firm took its whole fee before a former lawyer disputed it, the client can still be paid in full. `hold_short` is what the account then lacks of the hold.

**A case doesn't say what happened first, so a lawyer's overpayment counts as held fee taken even if a late cost or a waiver caused it.** Other parties can then be paid out of a hold that was whole, and the lawyers must put it back.

### Cases that are refused

A case can't be read or built with a negative amount, a settlement of 0, a blank name, a rate above 100%, a reduced claim or disputed part that's above its claim, a rank below 1, or a limit with neither a cap nor a minimum. The command also refuses an unknown field. `redivide` itself refuses a case for five reasons:

- The agreement has no rate for the stage reached, or has two for one stage.
- A claimant has two ranks, or a claim has none though another has one or there's a limit.
- The client and the firm have the same name, or two parties' names differ only in capitals, in white space at either end or in the white space between their words.
- A payment or a refund names no party, or a party has paid back more than it was paid.
- The payments, or one ranked claimant's claims, are too large to add up.

## What's proved and what's tested

`redivide` is proved never to crash, and to refuse a case exactly when one of those five reasons applies. Its statements are proved to follow the six steps above, and the finer points on legal costs, waivers, ranks and who is paid first, apart from what the two sections below leave out. These promises are proved as well:

- Paid, payable and held amounts, less what's to be recovered, equal the settlement exactly. Every party has exactly one account, and nobody else has one.
- Whether a dispute is won, lost, compromised or only narrowed, and whichever others stay open, nobody's share turns out smaller than the statement said.
- Whatever other lawyers ask for, the fee, what's waived and every share outside the fee stay the same. If only lawyers have had too much, every other party can be paid now just what it could if each claim on the fee were for 0.
- A waiver never makes a claimant bear more legal costs, and takes nothing from another lawyer while the firm has a share of the fee left.
- A claimant's pro rata claims never bear more than all the legal costs, but for a cent on each.
- Nothing is held unless something is disputed or there isn't enough for all who ask.
- The statement marks the costs or the repayment claims as short exactly when they come in full to more than there is for them. It marks the fee as short exactly when the claims on it exceed the agreed fee, or those of other lawyers exceed the fee charged.
- No more payments wait than there is money to be recovered, and no payment touches what's held for costs or repayment claims.

The claims are in [src/promises.stet](src/promises.stet), on `redivide` in src/statements.stet and on `divide` in src/division.stet. They take what a party is due from src/terms.stet and src/rank_terms.stet, which call none of the code that they judge.

### Where the proofs stop

The proofs begin at a `Case` and end at a `Statement`, and don't cover running out of memory.

A dispute is taken to end between the undisputed and the full claim, with the same terms for legal costs and the same ranks, limit and waiver. A claim that's lost stays in the case at 0. A new cost, claim, dispute or waiver can lower a share. It's a party's total share that never falls, so money may move between its own lines.

While a cost is disputed, a share is only proved to be within a few cents of these rules, and never above them. The margin is a cent for each lawyer's percentage, each pro rata claim and a cap on the net recovery, and what a share lacks is held. No such cent breaks the cap, the minimum or the order of ranks.

The claims compare names with the code's own function for folding capitals and white space, which is only tested.

### What's only tested

Only tests check the exact cents within that margin, which claimants get the odd cents, and which of a party's lines are met first when there are no ranks. The same goes for the order of `unmet`, that its amounts are final unless `unmet_may_change` is true, and which reason a refusal gives. The limits on a case's own fields are checked whenever one is read or built. Reading rates and JSON, the printed statement with its warnings, and the exit codes are only tested.

The tests also compare random cases with a separate, plain model in src/model.tests, run the examples on this page, and run the command on cases with 400,000 entries. `stet prove --thorough` and `stet test --thorough --scripts` check it all.
