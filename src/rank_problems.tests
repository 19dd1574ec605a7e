import ./helpers { capped_case, flat_claim, policy_limits }

test "a claim without a rank is refused if another has one" {
  var case = policy_limits()
  at = each(0..3)
  case.repayment_claims[at].rank = none
  name = case.repayment_claims[at].claimant
  expect refuse_bad_ranks(case) fails :missing_rank(name)
}

test "a limit needs ranks, if there are any claims" {
  var case = capped_case()
  for edit asked in case.repayment_claims { asked.rank = none }
  expect refuse_bad_ranks(case) fails :missing_rank("Mercy")

  case.repayment_claims = []
  refuse_bad_ranks(case)
}

test "a claimant's bills need the same rank" {
  var case = policy_limits()
  case.repayment_claims.push(flat_claim("Mercy", 500, rank: 2))
  refuse_bad_ranks(case)

  case.repayment_claims[3].rank = each(1, 3)
  expect refuse_bad_ranks(case) fails :two_ranks("Mercy")
}

test "one ranked claimant's bills have to add up to an amount" {
  var case = policy_limits()
  case.repayment_claims.push(flat_claim("Mercy", 92_233_720_368_505_758.07, rank: 2))
  refuse_bad_ranks(case)

  case.repayment_claims.push(flat_claim("Mercy", 0.01, rank: 2))
  expect refuse_bad_ranks(case) fails :claims_too_large("Mercy")

  for edit asked in case.repayment_claims { asked.rank = none }
  refuse_bad_ranks(case)
}
