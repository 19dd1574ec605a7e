# Settlement Proceeds Redivided

A library that redoes a client's settlement statement when a repayment claim is reduced, a cost arrives late or a former lawyer claims part of the fee. Give it the fee agreement, milestones, costs, outside claims and payments made. It says what each party's share is, what can be paid now, what has to be recovered and what must stay held.

## The command

    stet build
    tmp/main examples/reduced-claim.json
    tmp/main --json < examples/reduced-claim.json

[That case](examples/reduced-claim.json) gives [this statement](examples/reduced-claim.txt), which ends:

    In the account   43,200.00
    Must stay held   11,200.00
    Can be paid now  32,000.00
    Payments of 7,500.00 wait for money to be recovered.

[A second case](examples/open-disputes.json) has a disputed cost, a fee that's net of costs and a refund.

[A policy-limits case](examples/policy-limits.json) has 57,500 of claims on a settlement of 25,000. Medicare has rank 1, and two providers of rank 2 share a cap of half the net recovery:

    "repayment_claims": [
      { "claimant": "Mercy Hospital", "amount": 42000, "legal_costs": "not_shared", "rank": 2 },
      { "claimant": "Lakeside Chiropractic", "amount": 6500, "legal_costs": "not_shared", "rank": 2 },
      { "claimant": "Medicare", "amount": 9000, "legal_costs": "pro_rata", "rank": 1 }
    ],
    "claim_limit": { "from_rank": 2, "cap": { "rate": "50%", "of": "net_recovery" } }

Medicare gets 5,676.00, Mercy 6,826.80, Lakeside 1,056.53 and the client 2,207.34. Nothing is held, and [the statement](examples/policy-limits.txt) ends:

    The repayment claims come to more than the fee and costs leave.
    Mercy Hospital is left 35,173.20 short.
    Lakeside Chiropractic is left 5,443.47 short.

The command exits with 1 if the case is refused, 2 for a bad option or a file that can't be read, and 3 if the output was lost.

## The library

`redivide` takes a `Case` and returns a `Statement`. It keeps nothing between calls, so to revise a statement, change the case and call it again. In your own project, run `stet add DIR firm/redivide`, where DIR is this folder. [redivide.stet](redivide.stet) lists what you can then import:

```stet
import firm/redivide { Case, FeeClaim, Money, redivide }

pub fn held_if_a_lawyer_asks_for(take case: Case, amount: Money) -> Money {
  case.fee_claims.push(FeeClaim { lawyer: "M. Osei", share: :amount(amount), status: :disputed })
  redivide(case).held
}
```

## A case

Amounts are exact to the cent. A rate is written `"40%"`, `"37.5%"` or `"33 1/3%"`. `milestones` and the fields after it may be left out.

A party is known by its exact name, and has one account however many shares it has. A case is refused if two parties' names differ only in capitals, in white space at either end or in the white space between their words, or if the client and the firm have the same name. Any other difference in spelling makes two parties, so "Mercy Hospital" and "Mercy Hosp." get two accounts. A zero-width character, or an accent that's typed separately, also makes another party.

| Field | What it holds |
|-|-|
| `client`, `firm` | Their names |
| `settlement`, `settled_on` | The amount received, and the date of the settlement |
| `agreement` | `basis`, which is `gross` or `net_of_costs`, and `tiers`, each with a `stage` and the `rate` from that stage on |
| `milestones` | Each has a `stage` and a `date`. In order, the stages are `pre_suit`, `suit_filed`, `answer_filed`, `trial_set`, `trial_begun` and `appeal_filed` |
| `fee_waived` | The amount of the fee that the firm gives up, which is 0 if it's left out |
| `costs` | `payee`, `description`, `amount`, and any `disputed` part. The payee of a cost that the firm advanced is the firm |
| `repayment_claims` | `claimant`, `amount`, any `reduced_to`, any `disputed` part of what's still claimed, `legal_costs` and any `rank`, which is a whole number from 1 |
| `claim_limit` | A `cap` such as `{"rate": "50%", "of": "net_recovery"}`, a `client_minimum`, or both, and the `from_rank` that they apply from, which is 1 if it's left out. A cap may also be `of` the `settlement` |
| `fee_claims` | `lawyer`, a `status` of `agreed` or `disputed`, and a `share` of the fee, such as `{"percent": "20%"}` or `{"amount": 5000}` |
| `payments`, `refunds` | The `party` and `amount` of each sum that was paid out of the settlement, or paid back |

A claimant's `legal_costs` are `"not_shared"`, `{"percent": "25%"}` of its claim, or `"pro_rata"`. Under that, a claim for a tenth of the settlement bears a tenth of the fee charged and the costs. Only the part of a claimant's pro rata claims that fits within the settlement bears any, counted in the order listed. Their undisputed parts are counted likewise, among themselves.

If any repayment claim has a rank, or there's a limit, every claim needs one, and all of a claimant's claims need the same one.

## How the money is divided

1. Costs come out first.
2. The fee is at the rate for the furthest stage reached by the day of the settlement. Any waiver is taken off it, which leaves the **fee charged**. Other lawyers' shares come out of that, and the firm has the rest.
3. Repayment claims are met, less the legal costs that they bear, and the client has the rest. What the fee charged and the costs leave for them is the **net recovery**.
4. A share counts only what's certain. Money that's disputed, or that several parties compete for without ranks, is **held**.
5. A party that has had less than its share has the difference **payable**, and one that has had more has it **to recover**.
6. **Pay now** is the part of what's payable that doesn't have to wait. The lawyers, who are the firm and every party with a claim on the fee, come last, and are paid only out of what the account has beyond the hold. The other parties are paid out of the balance, less the hold, plus the held fee that the lawyers have already taken. That's the smaller of what's held of the fee and the total to be recovered from the lawyers.
7. `hold_short` is what the account lacks of the hold once all that can be paid now has been paid.

So if the firm has taken its whole fee before a former lawyer disputes 12,000 of it, the client can still be paid in full, and the statement ends:

    Once that is paid, the lawyers must put back 12,000.00 to make up the hold.

**A case doesn't say what happened first, so a lawyer's overpayment counts as held fee taken even if a late cost or a waiver caused it.** Other parties can then be paid out of a hold that was whole, and the lawyers must put it back.

### With a waiver

If a firm waives 3,000 of a fee of 20,000, the statement's fee is 17,000.00, the net recovery is 3,000.00 larger, and this line is under the agreed fee:

    Fee waived by the firm: 3,000.00

- The waiver comes out of the firm's own share of the fee, and never out of its costs. Another lawyer's percentage is still of the fee before the waiver. Fee that the firm has already taken and now waives is to be recovered.
- If the firm is listed in `fee_claims`, those claims are part of its own share. Another lawyer gets the lesser of what it would with no waiver, and what it would with the firm's claims left out. The fee is short only if it is in either of those.
- A waiver of more than the fee waives the whole fee. The statement's `fee_waived` is what was really waived.
- **If the firm waives more than other lawyers' claims leave it, the waiver still stands, and those lawyers have only the fee charged to divide.** That's so that another lawyer never costs the client anything. The statement then gives the excess:

      The waiver takes 4,000.00 from other lawyers' claims on the fee.

  It says "Other lawyers ask for more than the whole fee" only if the claims on the fee exceed the fee before the waiver.

### With ranks

- The net recovery meets rank 1 first, and then each higher number. Claimants' accounts are listed and paid in that order too.
- If a rank can't be met in full, its claimants share its money in proportion to what each asks for in all, rounded down. The odd cents go to those that lost the largest fractions, and on a tie to the one listed first. A claimant's share goes to the undisputed parts of its lines in the order listed.
- A `claim_limit` covers `from_rank` and all later ranks together. They get at most the cap, rounded down, and only what leaves the client her minimum. Earlier ranks are exempt and don't count against it, so she may still get less. What it saves is hers.
- If the account is short, the client is paid what she lacks of her minimum after costs and exempt ranks, and before any limited claimant. That's the minimum less what she's been paid and hasn't paid back, up to what's payable to her. The rest of her money keeps its place, and a client with a claim on the fee waits with the lawyers.
- While a cost or a repayment claim is disputed, each claimant and the client get the least that they could once the disputes end, before odd cents, and the rest is held. For a claimant that may be if a disputed cost is lost, since pro rata claims then take more of a cap.
- **While a cost is disputed, those shares may be lower still, by at most a cent for each pro rata claim in the case, and one more if the cap is a rate of the net recovery.** That keeps rounding from lowering a share later.
- `unmet` has the `party` and `amount` for each claimant that gets less than it asks for without dispute, in the order first listed. The client may still owe that.
- `unmet_may_change` is true exactly when `unmet` has an entry and a cost or a repayment claim is disputed. The statement then ends with "These amounts may rise or fall when the disputes end."

NOTES.md has the finer rules.

## What's proved and what's tested

`redivide` is proved never to crash, and to refuse a case exactly when:

- the agreement has no rate for the stage reached, or two for one stage
- a claim lacks a rank that it needs, or a claimant has two ranks
- two parties' names look alike, or the client and the firm have the same name
- a payment or refund names no party, or a party has paid back more than it was paid
- the payments, or one ranked claimant's claims, are too large to add up

The rules below are proved of every statement that it returns, within the limits under "Where the proofs stop".

**Accounts**

- Paid, payable and held amounts, less what's to be recovered, equal the settlement exactly.
- Every party has exactly one account, and nobody else has one. No two accounts have names that look alike.
- An account's share is the total of its party's shares. What's payable is that share less what the party has been paid and hasn't paid back, and any excess is to be recovered.

**The fee and waivers**

- The fee before any waiver is the agreed percentage for the stage reached, rounded down, or what the costs leave if that's less.
- Whatever other lawyers ask for, the fee, what's waived and the shares for the client, the claimants and the costs stay the same. The lawyers' shares and what's held for them add up to the fee charged.
- What's waived is the case's amount, or the whole fee if that's less. With the fee charged, it adds up to the fee that the case would have with no waiver. The net recovery grows by just that much, and the shares for costs stay the same.
- A waiver comes out of the firm's own share of the fee first, whether or not the firm is listed. While the firm has a share of the fee left, each other lawyer has the same share as with no waiver, and the rest of their claims is held. A larger waiver can cut both, even to 0.
- Another lawyer gets the lesser of what it would with no waiver, and what it would with the firm's claims left out. The fee is marked short exactly when it is in either of those.
- A pro rata claimant bears its part of just the costs and the fee charged, so it bears nothing on fee that was waived. A waiver never makes any claimant bear more legal costs.
- Only the part of a claimant's pro rata claims that fits within the settlement bears legal costs. So they never bear more than all of them, but for a cent on each claim.

**Shares and disputes**

Costs are met from the settlement, other lawyers from the fee charged, and claimants from the net recovery. Each of those three sums may be enough or short by itself.

- If there's enough, each cost is met but for its disputed part, and each lawyer gets the agreed share. Unless there's a limit, each claimant gets its undisputed claim less just the legal costs that its terms require. What's disputed is held, and the firm and the client have what nobody asks for.
- If there isn't enough, each party gets as much of that as the other parties' full claims leave. A party's own bills don't compete with each other. A rank may give a claimant more, and only a limit can give it less. After a waiver, another lawyer may get more too, as the firm's claims give way first.
- The statement marks the costs or the repayment claims as short exactly when they come in full to more than there is for them.
- Nothing is held unless something is disputed or a sum is short.
- Whether a dispute is won, lost, compromised or only narrowed, and whichever others stay open, nobody's share turns out smaller than the statement said. A lawyer who asked for a percentage may settle for an amount, or the other way around.

**Ranks and limits**

- Each claimant and the client get the share that "With ranks" describes, and a claimant's share goes to its lines in the order listed. With no cost or repayment claim disputed, a claimant has at most one odd cent, and nothing is held for repayment claims.
- The shares of limited claims never come to more than the cap, and are 0 unless the client's share reaches her minimum.
- A rank has no share until every earlier rank has all that's undisputed, with its disputed parts held.
- `unmet` lists each ranked claimant that's left short once, with the exact amount, and nobody else. `unmet_may_change` is true exactly when it has an entry and a cost or a repayment claim is disputed.

**What can be paid now**

- Each party other than the lawyers can be paid now just what step 6 above gives it. That money goes to costs and exempt ranks, to what the client lacks of her minimum, to limited claimants and to the rest of the client's share, and within each of those in the order of the accounts. The lawyers together get what's then still beyond the hold. No more waits than is to be recovered.
- No limited claimant can be paid anything now unless the client can be brought up to her minimum, or to her share if that's less. That leaves out a client with a claim on the fee.
- Those payments never touch what's held for costs or repayment claims.
- They may use what's held of the fee, but no more of it than is to be recovered from the lawyers. Any overpayment to a lawyer counts toward that.
- `hold_short` is exactly what the account lacks of the hold after those payments. While it's above 0, no lawyer can be paid.
- If nothing is to be recovered from anyone but the lawyers, every other party can be paid now just what it could if each claim on the fee were for 0.

The claims are on `redivide` in src/statements.stet, on `divide`, and in src/promises.stet. They take what a party is due from src/terms.stet and src/rank_terms.stet, which call none of the code that they judge.

### Where the proofs stop

- A share isn't a promise of payment now. If someone has been overpaid, or money that was paid out has to be held, others may have to wait.
- While a cost is disputed, a share may be a few cents lower than these rules say, and the hold that much higher, but never the reverse. The margin is a cent for each lawyer's percentage, each pro rata claim and a cap on the net recovery, and "enough" includes it. The exact cents are only tested, but it's proved that no cent breaks the cap, the minimum or the order of ranks.
- A dispute is taken to end between the undisputed and the full claim, with the same terms for legal costs and the same ranks, limit and waiver, and a claim that's lost stays in the case at 0. A new cost, claim, dispute or waiver can lower a share.
- It's a party's total share that never falls as disputes end. If a sum is short, money may move from one of that party's lines to another.
- Names look alike if they're the same once their capitals are folded and their white space is evened out. The claims use the code's own function for that, which is only tested.
- The proofs begin at a `Case` and end at a `Statement`, and don't cover running out of memory.

### What's checked or tested

These are checked whenever a case is read or built: no amount is negative, the settlement is above 0, no name is blank, no rate is above 100%, no reduced claim or disputed part is above its claim, no rank or `from_rank` is below 1, and a limit has a cap or a minimum.

The rest is only tested: which reason a refusal gives, which of the lawyers waits when the account is short, which of a party's lines are met first without ranks, which claimants get the odd cents, the order of `unmet`, that its amounts are final unless `unmet_may_change` is true, reading rates and JSON, the printed statement, including what it says a waiver takes from other lawyers, and the exit codes. The tests also compare random cases with a separate, plain model that tries the ways that ranked disputes could end, read their printed figures back, call the library from another project, and run the command on cases with 400,000 entries, including 100,000 claims in one rank and in many.
