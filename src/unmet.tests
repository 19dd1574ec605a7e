import ./cases { Cap, Case, ClaimLimit }
import ./helpers {
  account_of, ana_and_hale, capped_case, entries, flat_claim, percent, policy_limits,
}
import ./statements { redivide }

test "what ranked claimants are left short is listed, in the order first listed" {
  expect redivide(policy_limits()).unmet == entries([("Mercy", 33_261.69), ("Lakeside", 5147.64)])

  cap = Cap { rate: percent("20%"), of: :settlement }
  var case = Case { ..policy_limits(), claim_limit: ClaimLimit { cap } }
  short = entries([("Mercy", 42_000), ("Lakeside", 6500), ("Medicare", 676)])
  expect redivide(case).unmet == short

  case.repayment_claims[0] = flat_claim("Mercy", 0, rank: 2)
  case.repayment_claims.push(flat_claim("Mercy", 42_000, rank: 2))
  expect redivide(case).unmet == short
}

test "a disputed part isn't counted as unmet" {
  var case = capped_case()
  case.repayment_claims[0].disputed = 36_000
  expect redivide(case).unmet == entries([("Mercy", 2216.01), ("Lakeside", 5443.48)])
}

test "nothing is unmet if every claim is met, or if the claims have no ranks" {
  var met = capped_case()
  met.repayment_claims[0].reduced_to = 1000
  expect redivide(met).unmet == []

  var unranked = policy_limits()
  for edit asked in unranked.repayment_claims { asked.rank = none }
  expect (redivide(unranked).unmet, redivide(unranked).held) == ([], 12_176)
}

test "a claimant that isn't listed as unmet may be left short once it wins its dispute" {
  var case = Case { ..ana_and_hale(), repayment_claims: [flat_claim("Mercy", 50_000, rank: 1)] }
  case.repayment_claims[0].disputed = 20_000
  open = redivide(case)
  expect (account_of("Mercy", open).share, open.held) == (30_000, 10_000)
  expect (open.unmet, open.unmet_may_change) == ([], false)

  case.repayment_claims[0].disputed = 0
  won = redivide(case)
  expect (account_of("Mercy", won).share, won.held) == (40_000, 0)
  expect won.unmet == entries([("Mercy", 10_000)])
}
