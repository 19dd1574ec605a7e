// A party's shares come to one account, however many bills and roles it has.
import random
import ./cases { Case, ClaimLimit, Cost, FeeClaim, RepaymentClaim }
import ./helpers {
  account_of, ana_and_hale, capped_case, entries, flat_claim, insurer, plain_case, totals,
}
import ./random_cases { cases_per_seed, some_case, some_itemizing }
import ./statements { redivide }

test "a party with every kind of share has one account, and so does one with none" {
  var case = Case { ..plain_case(), payments: entries([("Firm", 30_000)]) }
  case.repayment_claims = [
    flat_claim("Firm", 1000),
    RepaymentClaim { ..insurer(1000, :not_shared), reduced_to: 0 },
  ]
  case.fee_claims = [FeeClaim { lawyer: "Firm", share: :amount(1000), status: :agreed }]
  expect redivide(case).accounts.map(account => (account.party, account.share, account.payable))
    == [("Insurer", 0, 0), ("Client", 54_000, 54_000), ("Firm", 46_000, 16_000)]

  // The client can have every kind but the firm's.
  case.costs[0].payee = "Client"
  case.repayment_claims[0].claimant = "Client"
  case.fee_claims[0].lawyer = "Client"
  expect redivide(case).accounts.map(account => (account.party, account.share, account.payable))
    == [("Insurer", 0, 0), ("Client", 61_000, 61_000), ("Firm", 39_000, 9000)]
}

test "a client's own ranked claim competes in its rank, and doesn't count toward her minimum" {
  statement = redivide(Case {
    ..ana_and_hale(),
    repayment_claims: [flat_claim("Ana", 5000, rank: 1), flat_claim("Mercy", 45_000, rank: 1)],
    claim_limit: ClaimLimit { client_minimum: 10_000 },
  })

  expect statement.division.repayment_claims.lines.map(line => line.share) == [3000, 27_000]
  expect (statement.division.client_share, account_of("Ana", statement).share) == (10_000, 13_000)
  expect statement.unmet == entries([("Ana", 2000), ("Mercy", 18_000)])
}

test "within a rank, a claimant with several bills takes the place of its last one" {
  var case = capped_case()
  case.repayment_claims.push(flat_claim("Mercy", 100, rank: 2))
  expect redivide(case).accounts[..3].map(account => account.party)
    == ["Medicare", "Lakeside", "Mercy"]
}

test "a lone claimant's bills don't compete with each other" {
  bill = insurer(30_000, :not_shared)
  var case = Case { ..plain_case(), repayment_claims: [bill, bill, bill] }
  case.payments = entries([("Insurer", 55_000)])
  statement = redivide(case)
  expect totals(statement) == (55_000, 45_000, 0, 0)
  expect statement.division.repayment_claims.lines.map(line => line.share) == [30_000, 25_000, 0]
}

test "the firm's own costs don't compete with each other" {
  cost = Cost { payee: "Firm", description: "Deposition", amount: 4000 }
  case = Case { ..plain_case(), settlement: 10_000, costs: [cost, cost, cost, cost] }
  expect totals(redivide(case)) == (0, 10_000, 0, 0)
}

test "one lawyer's claims don't compete with each other, even if the first is disputed" {
  asked = FeeClaim { lawyer: "Former", share: :amount(30_000), status: :agreed }
  case = Case { ..plain_case(), fee_claims: [FeeClaim { ..asked, status: :disputed }, asked] }
  statement = redivide(case)
  expect (account_of("Former", statement).share, statement.held) == (30_000, 10_000)
}

test "billing in two parts, in any order, changes nobody's share" (seed: u64) {
  var rng = random.new(seed)
  for _ in 0..cases_per_seed {
    case = some_case(edit rng)
    whole = redivide(case)
    itemized = redivide(some_itemizing(edit rng, case))
    for account in whole.accounts {
      expect account_of(account.party, itemized).share == account.share
    }
  }
}
