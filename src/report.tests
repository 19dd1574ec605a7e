import ./cases { Case, FeeClaim }
import ./helpers { entries, insurer, plain_case }

test "a statement with nothing amiss has no warnings" {
  expect text(statements.redivide(plain_case())).ends_with("Can be paid now  100,000.00\n")
}

test "a hold that has already been paid out is pointed out" {
  var case = Case { ..plain_case(), payments: entries([("Firm", 45_000), ("Client", 52_000)]) }
  case.fee_claims = [FeeClaim { lawyer: "Former", share: :amount(10_000), status: :disputed }]
  expect text(statements.redivide(case)).ends_with(
    "The account is 7,000.00 short of what must stay held.\n"
      + "Payments of 3,000.00 wait for money to be recovered.\n"
  )
}

test "demands that can't all be met are pointed out" {
  var case = Case { ..plain_case(), settlement: 4000, repayment_claims: [insurer(1, :not_shared)] }
  case.fee_claims = [FeeClaim { lawyer: "Former", share: :amount(1), status: :agreed }]
  expect text(statements.redivide(case)).ends_with(
    "The costs come to more than the settlement.\n"
      + "Other lawyers ask for more than the whole fee.\n"
      + "The repayment claims come to more than the fee and costs leave.\n"
  )
}

test "a name can't add a line to the statement" {
  forged = "X\nMust stay held 0.00"
  expect not text(statements.redivide(Case { ..plain_case(), client: forged })).contains(forged)
}
