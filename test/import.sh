#!/bin/sh
# Adds the library to another project, as README.md says to, and calls it from there.
set -eu

library=$(cd "$(dirname "$0")/.." && pwd)
stet new caller tool empty > /dev/null
cd caller
stet add "$library" firm/redivide

cp "$library/examples/reduced-claim.json" src/case.json
cat > src/main.stet <<'END'
import json
import firm/redivide {
  Case, ClaimLimit, Entry, FeeClaim, NameProblem, PaymentProblem, RankProblem, redivide,
}

const example: Str = embed "case.json"

fn main() {
  var case = json.decode_strict<Case>(example)
  case.fee_claims.push(FeeClaim { lawyer: "M. Osei", share: :amount(1000), status: :disputed })
  Console.print("{redivide(case).held}")
  Console.print("{redivide(Case { ..case, fee_waived: 3000 }).fee_waived}")

  case.claim_limit = ClaimLimit { client_minimum: 80_000 }
  _ = redivide(case) catch RankProblem(problem) { Console.print("{problem}") }

  for at, edit asked in case.repayment_claims { asked.rank = at + 1 }
  for entry in redivide(case).unmet { Console.print("{entry.party} {entry.amount}") }
  Console.print("{redivide(case).unmet_may_change}")

  case.payments.push(Entry { party: "Nobody", amount: 1 })
  _ = redivide(case) catch PaymentProblem(problem) { Console.print("{problem}") }

  case.firm = "ana rivera"
  _ = redivide(case) catch NameProblem(problem) { Console.print("{problem}") }
}
END

stet run src/main.stet > out
diff - out <<'END'
12200.00
3000.00
a claim by "Keystone Health" has no rank, though another has one or there's a claim_limit
Keystone Health 800.00
Mercy Hospital 4800.00
true
a payment or refund names "Nobody", who isn't a party to the case
the names "Ana Rivera" and "ana rivera" differ only in capitals or white space
END
