import ./cases { Cap, Case, ClaimLimit, Cost, CostSharing, RepaymentClaim }
import ./division
import ./helpers { brandt, capped_case, flat_claim, percent, policy_limits }

// Returns each claim's share, the client's, and what's held of the net recovery.
fn outcome(case: Case) -> (List<Money>, Money, Money) {
  divided = division.divide(case, case.agreement.tiers[0].rate).division
  claims = divided.repayment_claims
  (claims.lines.map(line => line.share), divided.client_share, claims.held)
}

// The policy-limits case, with these claims of rank 1 in place of its own.
fn with_claims(claims: [(Str, Money)]) -> Case {
  repayment_claims = claims.map(((claimant, amount)) => flat_claim(claimant, amount, rank: 1))
  Case { ..policy_limits(), repayment_claims }
}

test "rank 1 is met first, and the next shares what's left in proportion" {
  expect outcome(policy_limits()) == ([8738.31, 1352.36, 5676], 0, 0)
}

test "a later rank gets nothing if an earlier one is short" {
  var case = policy_limits()
  case.repayment_claims[1].rank = each(3, Int.max_value())
  expect outcome(case) == ([10_090.67, 0, 5676], 0, 0)
}

test "if there's enough, ranks change nothing" {
  var case = with_claims([("A", 1000), ("B", 1000), ("C", 1000)])
  expect outcome(case) == ([1000, 1000, 1000], 12_766.67, 0)

  for edit asked in case.repayment_claims { asked.rank = none }
  expect outcome(case) == ([1000, 1000, 1000], 12_766.67, 0)
}

test "odd cents go to the largest fractions, and on a tie to the claimant listed first" {
  expect outcome(with_claims([("C", 9000), ("B", 9000), ("A", 9000)])).0
    == [5255.56, 5255.56, 5255.55]
  expect outcome(with_claims([("A", 20_000), ("B", 10_000)])).0 == [10_511.11, 5255.56]
  expect outcome(with_claims([("B", 0), ("A", 9000), ("B", 9000)])).0 == [0, 7883.33, 7883.34]
}

test "names that differ by a zero-width character or a separate accent are other claimants" {
  expect outcome(with_claims([
    ("Clínica", 9000),
    (each("Cli\u{301}nica", "Clínica\u{200b}"), 9000),
  ])).0 == [7883.34, 7883.33]
}

test "a rank may ask for more than the largest amount" {
  most: Money = 92_233_720_368_547_758.07
  var case = with_claims([("A", most), ("B", most), ("C", most)])
  case.settlement = most
  case.costs = []
  case.agreement.tiers[0].rate = percent("0%")
  third: Money = 30_744_573_456_182_586.02
  expect outcome(case) == ([third + 0.01, third, third], 0, 0)
}

fn of_settlement(rate: Str) -> Cap { Cap { rate: percent(rate), of: :settlement } }

fn limited(limit: ClaimLimit) -> (List<Money>, Money, Money) {
  outcome(Case { ..policy_limits(), claim_limit: limit })
}

test "what a cap saves is the client's, and an exempt rank doesn't count against it" {
  expect outcome(capped_case()) == ([6826.80, 1056.53, 5676], 2207.34, 0)
}

test "a claimant's total is the same in two bills, which are met in the order listed" {
  var case = capped_case()
  case.repayment_claims[0] = flat_claim("Mercy", 2000, rank: 2)
  case.repayment_claims.push(flat_claim("Mercy", 40_000, rank: 2))
  expect outcome(case) == ([2000, 1056.53, 5676, 4826.80], 2207.34, 0)
}

test "a cap that isn't reached changes nothing" {
  var case = capped_case()
  case.repayment_claims[0].reduced_to = 1000
  expect outcome(case) == ([1000, 6500, 5676], 2590.67, 0)
}

test "a limit with both a cap and a minimum keeps both" {
  expect limited(ClaimLimit { from_rank: 2, cap: of_settlement("40%"), client_minimum: 5000 })
    == ([4408.42, 682.25, 5676], 5000, 0)
  expect limited(ClaimLimit { from_rank: 2, cap: of_settlement("10%"), client_minimum: 5000 })
    == ([2164.95, 335.05, 5676], 7590.67, 0)
}

test "a minimum never cuts an exempt rank" {
  expect limited(ClaimLimit { from_rank: 2, client_minimum: 12_000 })
    == ([0, 0, 5676], 10_090.67, 0)
  expect limited(ClaimLimit { from_rank: 3, client_minimum: 12_000 }) == outcome(policy_limits())
}

test "what a limit allows goes rank by rank, from rank 1 unless it says otherwise" {
  expect limited(ClaimLimit { cap: of_settlement("20%") }) == ([0, 0, 5000], 10_766.67, 0)
}

test "a cap's odd cent goes to the first of three equal claimants" {
  var case = with_claims([("A", 1000), ("B", 1000), ("C", 1000)])
  case.claim_limit = ClaimLimit { cap: of_settlement("4%") }
  expect outcome(case) == ([333.34, 333.33, 333.33], 14_766.67, 0)
}

test "a limit with no claims leaves the client everything" {
  expect outcome(Case { ..capped_case(), repayment_claims: [] }) == ([], 15_766.67, 0)
}

test "while a claim is disputed, each gets the least that it could, before odd cents" {
  var case = capped_case()
  case.repayment_claims[0].disputed = 36_000
  expect outcome(case) == ([3783.99, 1056.52, 5676], 2207.34, 3042.82)

  case.repayment_claims[0] = RepaymentClaim {
    ..flat_claim("Mercy", 42_000, rank: 2),
    reduced_to: 6000,
  }

  expect outcome(case) == ([3784, 4099.33, 5676], 2207.34, 0)
}

test "the disputed part of an earlier rank is held before a later rank gets anything" {
  var case = policy_limits()
  case.repayment_claims[2].disputed = 9000
  expect outcome(case) == ([8738.31, 1352.35, 0], 0, 5676.01)
}

test "a dispute over the fee holds no odd cents" {
  var case = capped_case()
  case.fee_claims = [brandt(:amount(100))]
  expect outcome(case) == outcome(capped_case())
}

// A settlement of 100,000 at 30%, where a pro rata claim and a fixed one share a cap of 20,000.
fn shared_cap(cost: Money, disputed: Money) -> Case {
  var case = with_claims([("Keystone", 50_000), ("Mercy", 15_000)])
  case.settlement = 100_000
  case.agreement.tiers[0].rate = percent("30%")
  case.costs = [Cost { payee: "Expert", description: "Report", amount: cost, disputed }]
  case.repayment_claims[0].legal_costs = :pro_rata
  case.claim_limit = ClaimLimit { cap: of_settlement("20%") }
  case
}

test "a claimant may do worst if a disputed cost is lost" {
  expect outcome(shared_cap(10_000, 0)) == ([13_333.33, 6666.67], 40_000, 0)
  expect outcome(shared_cap(0, 0)) == ([14_000, 6000], 50_000, 0)

  // The cost itself is held too.
  expect outcome(shared_cap(10_000, 10_000)) == ([13_333.33, 6000], 40_000, 666.67)
}

test "a pro rata claim that grows as a disputed cost falls keeps its part of a cap" {
  var case = shared_cap(10_000, 10_000)
  case.repayment_claims[1].legal_costs = :pro_rata
  expect outcome(case) == ([15_384.61, 4615.38], 40_000, 0.01)
}

test "while a cost is disputed, a rank that just fits is still met to the cent" {
  var case = shared_cap(10_000, 0.01)
  case.claim_limit = ClaimLimit { client_minimum: 14_999.99 }
  case.repayment_claims.push(flat_claim("Lakeside", 100, rank: 2))
  expect outcome(case) == ([30_000, 15_000, 0.01], 14_999.99, 0)
}

test "the largest amounts don't overflow while a cost is disputed" {
  most: Money = 92_233_720_368_547_758.07
  var case = with_claims([("A", most), ("B", most), ("C", most), ("D", most)])
  case.settlement = most
  case.costs = [Cost { payee: "Expert", description: "Report", amount: 0.07, disputed: 0.07 }]
  case.agreement.tiers[0].rate = percent("0%")
  quarter: Money = 23_058_430_092_136_939.50
  terms = each(CostSharing.not_shared, CostSharing.pro_rata)
  for edit asked in case.repayment_claims { asked.legal_costs = terms }
  expect outcome(case) == ([quarter, quarter, quarter, quarter], 0, 0)
}
