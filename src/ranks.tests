import ./cases { Case, RepaymentClaim }
import ./division
import ./helpers { mercy, percent, policy_limits }

// Returns each claim's share, the client's, and what's held of the net recovery.
fn outcome(case: Case) -> (List<Money>, Money, Money) {
  divided = division.divide(case, case.agreement.tiers[0].rate)
  claims = divided.repayment_claims
  (claims.lines.map(line => line.share), divided.client_share, claims.held)
}

// The policy-limits case, with these claims of rank 1 in place of its own.
fn with_claims(claims: [(Str, Money)]) -> Case {
  repayment_claims =
    claims.map(((claimant, amount)) => RepaymentClaim { ..mercy(amount), claimant, rank: 1 })
  Case { ..policy_limits(), repayment_claims }
}

test "rank 1 is met first, and the next shares what's left in proportion" {
  expect outcome(policy_limits()) == ([8738.31, 1352.36, 5676], 0, 0)
}

test "a later rank gets nothing if an earlier one is short" {
  var case = policy_limits()
  case.repayment_claims[1].rank = each(3, Int.max_value())
  expect outcome(case) == ([10_090.67, 0, 5676], 0, 0)
}

test "if there's enough, ranks change nothing" {
  var case = with_claims([("A", 1000), ("B", 1000), ("C", 1000)])
  expect outcome(case) == ([1000, 1000, 1000], 12_766.67, 0)

  for edit asked in case.repayment_claims { asked.rank = none }
  expect outcome(case) == ([1000, 1000, 1000], 12_766.67, 0)
}

test "odd cents go to the largest fractions, and on a tie to the claimant listed first" {
  expect outcome(with_claims([("C", 9000), ("B", 9000), ("A", 9000)])).0
    == [5255.56, 5255.56, 5255.55]
  expect outcome(with_claims([("A", 20_000), ("B", 10_000)])).0 == [10_511.11, 5255.56]
  expect outcome(with_claims([("B", 0), ("A", 9000), ("B", 9000)])).0 == [0, 7883.33, 7883.34]
}

test "names that differ by a zero-width character or a separate accent are other claimants" {
  expect outcome(with_claims([
    ("Clínica", 9000),
    (each("Cli\u{301}nica", "Clínica\u{200b}"), 9000),
  ])).0 == [7883.34, 7883.33]
}

test "a rank may ask for more than the largest amount" {
  most: Money = 92_233_720_368_547_758.07
  var case = with_claims([("A", most), ("B", most), ("C", most)])
  case.settlement = most
  case.costs = []
  case.agreement.tiers[0].rate = percent("0%")
  third: Money = 30_744_573_456_182_586.02
  expect outcome(case) == ([third + 0.01, third, third], 0, 0)
}
