import ./cases { Cap, Case, ClaimLimit, RepaymentClaim }
import ./division
import ./helpers { capped_case, mercy, percent, policy_limits }

// Returns each claim's share, the client's, and what's held of the net recovery.
fn outcome(case: Case) -> (List<Money>, Money, Money) {
  divided = division.divide(case, case.agreement.tiers[0].rate)
  claims = divided.repayment_claims
  (claims.lines.map(line => line.share), divided.client_share, claims.held)
}

// The policy-limits case, with these claims of rank 1 in place of its own.
fn with_claims(claims: [(Str, Money)]) -> Case {
  repayment_claims =
    claims.map(((claimant, amount)) => RepaymentClaim { ..mercy(amount), claimant, rank: 1 })
  Case { ..policy_limits(), repayment_claims }
}

test "rank 1 is met first, and the next shares what's left in proportion" {
  expect outcome(policy_limits()) == ([8738.31, 1352.36, 5676], 0, 0)
}

test "a later rank gets nothing if an earlier one is short" {
  var case = policy_limits()
  case.repayment_claims[1].rank = each(3, Int.max_value())
  expect outcome(case) == ([10_090.67, 0, 5676], 0, 0)
}

test "if there's enough, ranks change nothing" {
  var case = with_claims([("A", 1000), ("B", 1000), ("C", 1000)])
  expect outcome(case) == ([1000, 1000, 1000], 12_766.67, 0)

  for edit asked in case.repayment_claims { asked.rank = none }
  expect outcome(case) == ([1000, 1000, 1000], 12_766.67, 0)
}

test "odd cents go to the largest fractions, and on a tie to the claimant listed first" {
  expect outcome(with_claims([("C", 9000), ("B", 9000), ("A", 9000)])).0
    == [5255.56, 5255.56, 5255.55]
  expect outcome(with_claims([("A", 20_000), ("B", 10_000)])).0 == [10_511.11, 5255.56]
  expect outcome(with_claims([("B", 0), ("A", 9000), ("B", 9000)])).0 == [0, 7883.33, 7883.34]
}

test "names that differ by a zero-width character or a separate accent are other claimants" {
  expect outcome(with_claims([
    ("Clínica", 9000),
    (each("Cli\u{301}nica", "Clínica\u{200b}"), 9000),
  ])).0 == [7883.34, 7883.33]
}

test "a rank may ask for more than the largest amount" {
  most: Money = 92_233_720_368_547_758.07
  var case = with_claims([("A", most), ("B", most), ("C", most)])
  case.settlement = most
  case.costs = []
  case.agreement.tiers[0].rate = percent("0%")
  third: Money = 30_744_573_456_182_586.02
  expect outcome(case) == ([third + 0.01, third, third], 0, 0)
}

fn of_settlement(rate: Str) -> Cap { Cap { rate: percent(rate), of: :settlement } }

fn limited(limit: ClaimLimit) -> (List<Money>, Money, Money) {
  outcome(Case { ..policy_limits(), claim_limit: limit })
}

test "what a cap saves is the client's, and an exempt rank doesn't count against it" {
  expect outcome(capped_case()) == ([6826.80, 1056.53, 5676], 2207.34, 0)
}

test "a claimant's total is the same in two bills, which are met in the order listed" {
  var case = capped_case()
  case.repayment_claims[0] = mercy(2000)
  case.repayment_claims.push(mercy(40_000))
  expect outcome(case) == ([2000, 1056.53, 5676, 4826.80], 2207.34, 0)
}

test "a cap that isn't reached changes nothing" {
  var case = capped_case()
  case.repayment_claims[0].reduced_to = 1000
  expect outcome(case) == ([1000, 6500, 5676], 2590.67, 0)
}

test "a cap and a minimum both apply" {
  expect limited(ClaimLimit { from_rank: 2, cap: of_settlement("40%"), client_minimum: 5000 })
    == ([4408.42, 682.25, 5676], 5000, 0)
  expect limited(ClaimLimit { from_rank: 2, cap: of_settlement("10%"), client_minimum: 5000 })
    == ([2164.95, 335.05, 5676], 7590.67, 0)
}

test "a minimum never cuts an exempt rank" {
  expect limited(ClaimLimit { from_rank: 2, client_minimum: 12_000 })
    == ([0, 0, 5676], 10_090.67, 0)
  expect limited(ClaimLimit { from_rank: 3, client_minimum: 12_000 }) == outcome(policy_limits())
}

test "what a limit allows goes rank by rank, from rank 1 unless it says otherwise" {
  expect limited(ClaimLimit { cap: of_settlement("20%") }) == ([0, 0, 5000], 10_766.67, 0)
}

test "a cap's odd cent goes to the first of three equal claimants" {
  var case = with_claims([("A", 1000), ("B", 1000), ("C", 1000)])
  case.claim_limit = ClaimLimit { cap: of_settlement("4%") }
  expect outcome(case) == ([333.34, 333.33, 333.33], 14_766.67, 0)
}

test "a limit with no claims leaves the client everything" {
  expect outcome(Case { ..capped_case(), repayment_claims: [] }) == ([], 15_766.67, 0)
}
