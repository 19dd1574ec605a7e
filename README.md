# Settlement Proceeds Redivided

A library that redoes a client's settlement statement when a repayment claim is reduced, a cost arrives late or a former lawyer claims part of the fee. Give it the fee agreement, milestones, costs, outside claims and payments made. It says what each party's share is, what can be paid now, what has to be recovered and what must stay held.

## The command

    stet build
    tmp/main examples/reduced-claim.json
    tmp/main --json < examples/reduced-claim.json

[That case](examples/reduced-claim.json) gives [this statement](examples/reduced-claim.txt), which ends:

    In the account   43,200.00
    Must stay held   11,200.00
    Can be paid now  32,000.00
    Payments of 7,500.00 wait for money to be recovered.

It exits with 1 if the case is refused, 2 for a bad option or a file that can't be read, and 3 if the output was lost.

## The library

`redivide`, in src/statements.stet, takes a `Case` and returns a `Statement`. It keeps nothing between calls, so to revise a statement, change the case and call it again. From a module in src/:

```stet
import ./cases { Case, FeeClaim }
import ./money { Money }
import ./statements { redivide }

pub fn held_if_a_lawyer_asks_for(take case: Case, amount: Money) -> Money {
  case.fee_claims.push(FeeClaim { lawyer: "M. Osei", share: :amount(amount), status: :disputed })
  redivide(case).held
}
```

## A case

Amounts are exact to the cent. A rate is written `"40%"`, `"37.5%"` or `"33 1/3%"`. A party is known by its exact name, and has one account however many shares it has. `milestones` and the fields after it may be left out.

| Field | What it holds |
|-|-|
| `client`, `firm` | Their names |
| `settlement`, `settled_on` | The amount received, and the date of the settlement |
| `agreement` | `basis`, which is `gross` or `net_of_costs`, and `tiers`, each with a `stage` and the `rate` from that stage on |
| `milestones` | Each has a `stage` and a `date`. In order, the stages are `pre_suit`, `suit_filed`, `answer_filed`, `trial_set`, `trial_begun` and `appeal_filed` |
| `costs` | `payee`, `description`, `amount`, and any `disputed` part. The payee of a cost that the firm advanced is the firm |
| `repayment_claims` | `claimant`, `amount`, any `reduced_to`, any `disputed` part of what's still claimed, and `legal_costs` |
| `fee_claims` | `lawyer`, a `status` of `agreed` or `disputed`, and a `share` of the fee, such as `{"percent": "20%"}` or `{"amount": 5000}` |
| `payments`, `refunds` | The `party` and `amount` of each sum that was paid out of the settlement, or paid back |

A claimant's `legal_costs` are `"not_shared"`, `{"percent": "25%"}` of its claim, or `"pro_rata"`. Under that, a claim for a tenth of the settlement bears a tenth of the fee and costs.

## How the money is divided

1. Costs come out first.
2. The fee is at the rate for the furthest stage reached by the day of the settlement. Other lawyers' shares come out of it, and the firm has the rest.
3. Repayment claims are met, less the legal costs that they bear, and the client has the rest.
4. A share counts only what's certain. Money that's disputed, or that several parties compete for, is **held**.
5. A party that has had less than its share has the difference **payable**, and one that has had more has it **to recover**. **Pay now** is the part of what's payable that the account can cover without touching the hold.

NOTES.md has the finer rules, and the decisions that the owner should confirm.

## What's proved and what's tested

These are proved of every statement that `redivide` returns:

- Paid, payable and held amounts, less what's to be recovered, equal the settlement exactly.
- Whether a dispute is won, lost, compromised or only narrowed, and whichever others stay open, nobody's share turns out smaller than the statement said. A compromise here is anywhere between the undisputed and the full claim. A lawyer who asked for a percentage may settle for an amount, or the other way around.
- What can be paid now is exactly what the account has beyond the hold, or nothing if it has less.
- Whatever other lawyers ask for, the fee and the shares for the client, the claimants and the costs stay the same. The lawyers' shares and what's held for them add up to the fee.
- The fee is never more than the agreed percentage of the settlement, at the stage reached.
- A claimant bears just the legal costs that its terms require, and its share is never more than its reduced claim less those. It's all of that if there's enough money, and neither the claim nor any cost is disputed.
- What's payable to a party is its share less what it has been paid and hasn't paid back.

The rest is only tested: which cases are refused, that `redivide` doesn't crash, who waits when the account is short, reading rates and JSON, and the printed statement. The tests also compare random cases with a separate, plain model, and run the command on a case with 400,000 entries.
