// No share falls as the disputes narrow and end.
import random
import ./cases { Case, Cost, FeeClaim }
import ./division { Division }
import ./helpers { account_of, insurer, percent, plain_case, revised_case, shares_by_party }
import ./money { Money }
import ./random_cases {
  cases_per_seed, some_case_of_either_kind, some_outcome, some_progress, some_ranked_case,
}
import ./statements { redivide }

test "ending one of two disputes over costs doesn't lower the client's share" {
  cost = Cost { payee: "Expert", description: "Report", amount: 1000, disputed: 100 }
  var case = Case { ..plain_case(), costs: [cost, cost] }
  case.repayment_claims = [insurer(25_000, :pro_rata), insurer(25_000, :pro_rata)]
  expect account_of("Client", redivide(case)).share == 29_000

  case.costs[0] = Cost { ..cost, amount: 999.99, disputed: 0 }
  expect account_of("Client", redivide(case)).share == 29_000
}

test "ending one of two disputes over costs doesn't lower the firm's share" {
  cost = Cost { payee: "Expert", description: "Report", amount: 1000, disputed: 100 }
  lawyer = FeeClaim { lawyer: "Former", share: :percent(percent("25%")), status: :agreed }
  var case = Case { ..plain_case(), costs: [cost, cost], fee_claims: [lawyer, lawyer] }
  case.agreement.basis = :net_of_costs
  expect account_of("Firm", redivide(case)).share == 19_600

  case.costs[0] = Cost { ..cost, amount: 999.97, disputed: 0 }
  expect account_of("Firm", redivide(case)).share == 19_600
}

test "a lawyer who asked for a percentage settles for an amount" {
  var case = revised_case([])
  case.fee_claims[0] = FeeClaim { lawyer: "Former", share: :amount(6000), status: :agreed }
  statement = redivide(case)
  expect shares_by_party(statement)
    == [("Insurer", 6600), ("Client", 48_400), ("Former", 6000), ("Firm", 39_000)]
  expect statement.held == 0
}

test "however the disputes end, nobody's share is smaller" (seed: u64) {
  var rng = random.new(seed)
  for _ in 0..cases_per_seed {
    case = some_case_of_either_kind(edit rng)
    ended = redivide(some_outcome(edit rng, case))
    for account in redivide(case).accounts {
      expect account_of(account.party, ended).share >= account.share
    }

    // With no dispute left, money is held only if there isn't enough for all who ask.
    Division { costs, fee_claims, repayment_claims, .. } = ended.division
    expect ended.held == 0 or costs.is_short or fee_claims.is_short or repayment_claims.is_short
  }
}

test "as the disputes narrow and end one by one, nobody's share falls" (seed: u64) {
  var rng = random.new(seed)
  for _ in 0..cases_per_seed {
    var case = some_case_of_either_kind(edit rng)
    for _ in 0..3 {
      before = redivide(case)
      case = some_progress(edit rng, case)
      after = redivide(case)
      for account in before.accounts {
        expect account_of(account.party, after).share >= account.share
      }
    }
  }
}

test "as a disputed cost ends a cent at a time, either way, no ranked share falls" (seed: u64) {
  var rng = random.new(seed)
  for _ in 0..5 {
    var case = some_ranked_case(edit rng)
    open = Money.units(min(case.settlement.units, 20))
    case.costs.insert(0, Cost { payee: "Expert", description: "", amount: open, disputed: open })
    var before = redivide(case)
    while case.costs[0].disputed > 0 {
      case.costs[0].disputed -= 0.01
      if rng.below(2) == 0 { case.costs[0].amount -= 0.01 }
      after = redivide(case)
      for account in before.accounts {
        expect account_of(account.party, after).share >= account.share
      }

      before = after
    }
  }
}
