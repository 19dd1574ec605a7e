import random
import ./cases { Cost }
import ./fees { Milestone, Tier }
import ./helpers {
  account_of, cents_given_to, day, entries, flat_claim, insurer, percent, plain_case,
  pro_rata_claim, revised_case, totals,
}
import ./model { ModelAccount, ModelStatement, least_by_rank, model }
import ./random_cases {
  cases_per_seed, some_case, some_case_of_either_kind, some_fee_claim, some_outcome,
  some_ranked_case,
}

test "a claim's reduction is payable to the client, and a disputed share of the fee is held" {
  statement = redivide(revised_case([("Client", 44_000), ("Firm", 25_000)]))
  expect totals(statement) == (69_000, 21_000, 10_000, 0)
  expect statement.accounts.map(account => (account.party, account.pay_now))
    == [("Insurer", 6600), ("Client", 4400), ("Former", 0), ("Firm", 10_000)]
}

test "a firm that has taken the disputed fee has to put it back" {
  var case = revised_case([("Client", 30_000), ("Firm", 45_000), ("Insurer", 11_000)])
  statement = redivide(case)
  expect totals(statement) == (86_000, 18_400, 10_000, 14_400)
  expect account_of("Firm", statement).to_recover == 10_000
  expect account_of("Insurer", statement).to_recover == 4400
  expect (statement.balance, statement.pay_now, statement.hold_short) == (14_000, 14_000, 10_000)

  case.refunds = entries([("Firm", 10_000), ("Insurer", 4400)])
  expect account_of("Client", redivide(case)).pay_now == 18_400
}

test "a cost that arrives after everyone was paid is recovered from those who bear it" {
  var case = Case { ..plain_case(), repayment_claims: [insurer(20_000, :pro_rata)] }
  case.payments = entries([("Client", 44_000), ("Firm", 45_000), ("Insurer", 11_000)])
  expect totals(redivide(case)) == (100_000, 0, 0, 0)

  case.costs.push(Cost { payee: "Expert", description: "Report", amount: 1000 })
  statement = redivide(case)
  expect totals(statement) == (100_000, 1000, 0, 1000)
  expect account_of("Client", statement).to_recover == 800
  expect account_of("Insurer", statement).to_recover == 200
  expect statement.pay_now == 0
}

test "the fee follows the stage that was reached" {
  var case = plain_case()
  case.agreement.tiers.push(Tier { stage: :trial_begun, rate: percent("45%") })
  case.milestones = [Milestone { stage: :trial_begun, date: day("2026-09-02") }]
  expect redivide(case).division.fee == 40_000

  case.settled_on = day("2026-09-02")
  expect redivide(case).division.fee == 45_000
}

test "the largest amounts don't overflow" {
  most: Money = 92_233_720_368_547_758.07
  var case = Case { ..plain_case(), settlement: most, payments: entries([("Client", most)]) }
  for claimant in ["A", "B", "C"] {
    case.repayment_claims.push(each(flat_claim(claimant, most), pro_rata_claim(claimant, most)))
    case.fee_claims.push(FeeClaim { lawyer: "Former", share: :amount(most), status: :disputed })
  }

  expect totals(redivide(case)) == (most, 5000, most - 5000, most)

  // If all three claims are one party's, only the fee is held.
  for edit asked in case.repayment_claims { asked.claimant = "A" }
  fee: Money = 36_893_488_147_419_103.22
  expect totals(redivide(case)) == (most, most - fee, fee, most)

  case.fee_waived = most
  expect (redivide(case).fee_waived, totals(redivide(case))) == (fee, (most, most, 0, most))
}

fn expect_to_match_the_model(case: Case) {
  statement = redivide(case)
  expect model(case) == ModelStatement {
    held: statement.held.units,
    hold_short: statement.hold_short.units,
    accounts: statement.accounts.map(account => ModelAccount {
      party: account.party,
      share: account.share.units,
      paid: account.paid.units,
      payable: account.payable.units,
      pay_now: account.pay_now.units,
      to_recover: account.to_recover.units,
    }),
  }
}

test "the statement matches a plain model" (seed: u64) {
  var rng = random.new(seed)
  for _ in 0..cases_per_seed { expect_to_match_the_model(some_case(edit rng)) }
}

test "a statement with ranks matches the plain model, if no cost is disputed" (seed: u64) {
  var rng = random.new(seed)
  for _ in 0..cases_per_seed {
    var case = some_ranked_case(edit rng)
    for edit cost in case.costs { cost.disputed = 0 }
    expect_to_match_the_model(case)
    expect_to_match_the_model(some_outcome(edit rng, case))
  }
}

test "ranked shares are within a few cents of the least that the model finds" (seed: u64) {
  var rng = random.new(seed)
  for _ in 0..10 {
    case = some_ranked_case(edit rng)
    margin = case.repayment_claims.count(asked => asked.legal_costs == :pro_rata)
      + if case.claim_limit?.cap?.of == :net_recovery { 1 } else { 0 }
    divided = redivide(case).division
    least = least_by_rank(case)
    expect least.client - margin <= divided.client_share.units <= least.client
    for party, share in least.claimants {
      expect share - margin <= cents_given_to(party, divided.repayment_claims) <= share
    }
  }
}

test "another lawyer changes nothing outside the fee" (seed: u64) {
  var rng = random.new(seed)
  for _ in 0..cases_per_seed {
    var case = some_case_of_either_kind(edit rng)
    first = redivide(case)
    case.fee_claims.push(some_fee_claim(edit rng, case.settlement))
    second = redivide(case)
    expect second.fee_waived == first.fee_waived

    (before, after) = (first.division, second.division)
    expect after
      == Division { ..before, fee_claims: after.fee_claims, firm_share: after.firm_share }
  }
}
