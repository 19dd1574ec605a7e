import random
import ./cases { Cap, ClaimLimit, Cost, Entry, FeeClaim, RepaymentClaim }
import ./helpers {
  account_of, ana_and_hale, brandt, capped_case, entries, flat_claim, insurer, osei, payout,
  percent, plain_case, quarrel, revised_case, totals,
}
import ./model { is_lawyer, is_limited_claimant }
import ./random_cases { cases_per_seed, some_case_of_either_kind, some_ranked_case }
import ./report
import ./statements { Statement, redivide }

// Returns each party that can be paid now, with the amount.
fn paid_now(statement: Statement) -> List<(Text, Money)> {
  statement.accounts.filter(a => a.pay_now > 0).map(account => (account.party, account.pay_now))
}

// Of a settlement of 100, the shares are 10 for the insurer, 45 for the client and 45 for the firm.
// Returns each party's name, and what's payable, can be paid now and is to be recovered.
fn after(payments: [(Str, Money)], refunds: [(Str, Money)]) -> List<(Text, Money, Money, Money)> {
  case = Case {
    ..plain_case(),
    settlement: 100,
    costs: [Cost { payee: "Firm", description: "Filing", amount: 5 }],
    repayment_claims: [flat_claim("Insurer", 10)],
    payments: entries(payments),
    refunds: entries(refunds),
  }

  redivide(case).accounts.map(a => (a.party, a.payable, a.pay_now, a.to_recover))
}

test "if nobody has had too much, all that's payable can be paid now" {
  expect after([("Firm", 20), ("Client", 45), ("Firm", 10)], [])
    == [("Insurer", 10, 10, 0), ("Client", 0, 0, 0), ("Firm", 15, 15, 0)]
}

test "the lawyers are the first to wait for an overpayment to come back" {
  expect after([("Insurer", 18)], [])
    == [("Insurer", 0, 0, 8), ("Client", 45, 45, 0), ("Firm", 45, 37, 0)]
  expect after([("Insurer", 18), ("Firm", 45)], [])
    == [("Insurer", 0, 0, 8), ("Client", 45, 37, 0), ("Firm", 0, 0, 0)]
}

test "a refund frees what was waiting for it" {
  expect after([("Insurer", 18), ("Firm", 45)], [("Insurer", 8)])
    == [("Insurer", 0, 0, 0), ("Client", 45, 45, 0), ("Firm", 0, 0, 0)]
}

test "nothing is paid from an overdrawn account" {
  expect after([("Firm", 120)], [])
    == [("Insurer", 10, 0, 0), ("Client", 45, 0, 0), ("Firm", 0, 0, 75)]
}

test "the hold is short by what the account lacks of it" {
  expect redivide(revised_case([("Client", 44_000), ("Firm", 25_000)])).hold_short == 0
  expect redivide(revised_case([("Client", 90_000)])).hold_short == 0
  expect redivide(revised_case([("Client", 90_000.01)])).hold_short == 0.01
  expect redivide(revised_case([("Client", 105_000)])).hold_short == 15_000
}

test "the client doesn't wait for held fee that the firm has taken" {
  statement = redivide(quarrel([("Hale", 30_000)]))
  expect totals(statement) == (30_000, 60_000, 12_000, 12_000)
  expect (statement.balance, statement.hold_short) == (60_000, 12_000)
  expect paid_now(statement) == [("Ana", 60_000)]

  later = redivide(quarrel([("Hale", 30_000), ("Ana", 60_000)]))
  expect (later.pay_now, later.hold_short) == (0, 12_000)
}

test "the part of the held fee that the firm hasn't taken stays in the account" {
  statement = redivide(quarrel([("Hale", 25_000)]))
  expect (statement.balance, statement.hold_short) == (65_000, 7000)
  expect paid_now(statement) == [("Ana", 60_000)]
}

test "the client waits for what the firm took beyond the held fee" {
  statement = redivide(quarrel([("Hale", 35_000)]))
  expect (statement.balance, statement.to_recover, statement.hold_short) == (55_000, 17_000, 12_000)
  expect paid_now(statement) == [("Ana", 55_000)]
}

test "another lawyer's agreed share waits until the hold is made up" {
  var case = quarrel([("Hale", 24_000)])
  case.fee_claims.push(osei(:amount(6000)))
  statement = redivide(case)
  expect (statement.balance, statement.hold_short) == (66_000, 6000)
  expect paid_now(statement) == [("Ana", 60_000)]
  expect account_of("Osei", statement).payable == 6000
}

test "held fee that's still in the account doesn't cover a claimant's overpayment" {
  var case = quarrel([("Insurer", 30_000)])
  case.repayment_claims = [RepaymentClaim { ..insurer(30_000, :not_shared), reduced_to: 5000 }]
  statement = redivide(case)
  expect (statement.balance, statement.hold_short) == (60_000, 0)
  expect paid_now(statement) == [("Ana", 48_000)]
  expect account_of("Ana", statement).payable == 55_000
}

test "a party with a claim on the fee is a lawyer with its whole account" {
  var case = quarrel([("Hale", 30_000)])
  case.costs = [Cost { payee: "Brandt", description: "Filing", amount: 1000 }]
  expect paid_now(redivide(case)) == [("Ana", 59_000)]
  expect redivide(case).hold_short == 11_000

  // Now it's the former lawyer who has taken 12,000 too much.
  case.payments = entries([("Hale", 18_000), ("Brandt", 13_000)])
  expect paid_now(redivide(case)) == [("Ana", 59_000)]
  expect redivide(case).hold_short == 12_000
}

test "fee that the firm took and then waived counts as held fee taken, so the hold is paid out" {
  payments = entries([("Hale", 16_000), ("Ana", 40_000)])
  case = Case { ..ana_and_hale(), fee_claims: [brandt()], payments }
  before = redivide(case)
  expect (before.balance, before.held, before.pay_now) == (4000, 4000, 0)

  after = redivide(Case { ..case, fee_waived: 3000 })
  expect account_of("Hale", after).to_recover == 3000
  expect paid_now(after) == [("Ana", 3000)]
  expect report.text(after)
    .ends_with("Once that is paid, the lawyers must put back 3,000.00 to make up the hold.\n")
}

test "a disputed claim to the whole fee holds even an agreed share that has been paid" {
  statement = redivide(Case {
    ..ana_and_hale(),
    fee_claims: [osei(), brandt(:percent(percent("100%")))],
    payments: entries([("Osei", 5000)]),
  })

  expect payout(statement)
    == [("Ana", 40_000, 40_000), ("Osei", 0, 0), ("Brandt", 0, 0), ("Hale", 0, 0)]
  expect account_of("Osei", statement).to_recover == 5000
  expect (statement.held, statement.hold_short) == (20_000, 5000)
}

test "the firm waits for the disputed part of a cost that has been paid" {
  statement = redivide(Case {
    ..ana_and_hale(),
    costs: [Cost { payee: "Expert", description: "Report", amount: 5000, disputed: 2000 }],
    payments: entries([("Expert", 5000)]),
  })

  expect payout(statement)
    == [("Expert", 3000, 0), ("Ana", 35_000, 35_000), ("Hale", 20_000, 18_000)]
  expect (statement.held, account_of("Expert", statement).to_recover) == (2000, 2000)
}

test "claimants are listed and paid by rank, and then in the order listed" {
  case = Case { ..capped_case(), payments: entries([("Hale", 9233.33), ("Ana", 9000)]) }

  statement = redivide(case)
  expect (statement.balance, account_of("Ana", statement).to_recover) == (6766.67, 6792.66)
  expect statement.accounts.map(account => (account.party, account.pay_now))
    == [("Medicare", 5676), ("Mercy", 1090.67), ("Lakeside", 0), ("Ana", 0), ("Hale", 0)]
}

// Medicare is exempt and has reduced its claim to 2,000. Mercy is limited by a minimum of 8,000.
fn with_minimum(payments: [(Str, Money)]) -> Case {
  Case {
    ..ana_and_hale(),
    repayment_claims: [
      RepaymentClaim { ..flat_claim("Medicare", 10_000, rank: 1), reduced_to: 2000 },
      flat_claim("Mercy", 50_000, rank: 2),
    ],
    claim_limit: ClaimLimit { from_rank: 2, client_minimum: 8000 },
    payments: entries(payments),
  }
}

fn overpaid_medicare() -> Case { with_minimum([("Medicare", 10_000), ("Hale", 20_000)]) }

test "the client's minimum is paid before a limited claim" {
  expect payout(redivide(overpaid_medicare()))
    == [("Medicare", 2000, 0), ("Mercy", 30_000, 22_000), ("Ana", 8000, 8000), ("Hale", 20_000, 0)]
}

test "what the client has been paid and hasn't paid back counts toward her minimum" {
  var case = overpaid_medicare()
  case.payments += entries([("Ana", 3000)])
  expect paid_now(redivide(case)) == [("Mercy", 22_000), ("Ana", 5000)]

  case.refunds = entries([("Ana", 1000)])
  expect paid_now(redivide(case)) == [("Mercy", 22_000), ("Ana", 6000)]
}

test "the client's share beyond her minimum is paid after the limited claims" {
  cap = Cap { rate: percent("40%"), of: :settlement }
  var case = overpaid_medicare()
  case.claim_limit = ClaimLimit { from_rank: 2, cap, client_minimum: 8000 }
  expect payout(redivide(case))[1..3] == [("Mercy", 24_000, 22_000), ("Ana", 14_000, 8000)]

  case.refunds = entries([("Medicare", 3000)])
  expect paid_now(redivide(case)) == [("Mercy", 24_000), ("Ana", 9000)]
}

test "costs and exempt ranks are paid before the client's minimum" {
  var case = with_minimum([("Hale", 55_000)])
  expect paid_now(redivide(case)) == [("Medicare", 2000), ("Ana", 3000)]

  case.costs = [Cost { payee: "Expert", description: "Report", amount: 500 }]
  expect paid_now(redivide(case)) == [("Expert", 500), ("Medicare", 2000), ("Ana", 2500)]
}

test "a limited claimant who's owed a cost too waits with its whole account" {
  var case = with_minimum([("Hale", 55_000)])
  case.costs = [Cost { payee: "Mercy", description: "Records", amount: 500 }]
  expect paid_now(redivide(case)) == [("Medicare", 2000), ("Ana", 3000)]
}

test "a client with a claim on the fee waits with the lawyers, even for her minimum" {
  var case = overpaid_medicare()
  case.fee_claims = [FeeClaim { lawyer: "Ana", share: :amount(0), status: :agreed }]
  expect paid_now(redivide(case)) == [("Mercy", 30_000)]
}

test "if only lawyers have had too much, their claims make nobody else wait" (seed: u64) {
  var rng = random.new(seed)
  for _ in 0..cases_per_seed {
    var case = some_case_of_either_kind(edit rng)
    others = redivide(case).accounts.filter(a => not is_lawyer(case, a.party))
    case.refunds += others.map(a => Entry { party: a.party, amount: a.to_recover })
    with_claims = redivide(case)

    for edit asked in case.fee_claims { asked.share = :amount(0) }
    without = redivide(case)
    for other in others {
      expect account_of(other.party, with_claims) == account_of(other.party, without)
    }
  }
}

test "however short the account, no limited claim is paid ahead of the minimum" (seed: u64) {
  var rng = random.new(seed)
  for _ in 0..cases_per_seed {
    var case = some_ranked_case(edit rng)
    minimum = case.claim_limit?.client_minimum else continue
    if is_lawyer(case, case.client) { continue }

    // The firm takes a tenth of the settlement at a time.
    tenth = Entry { party: case.firm, amount: Money.units(case.settlement.units.ceil_div(10)) }
    for _ in 0..10 {
      statement = redivide(case)
      client = account_of(case.client, statement)
      if paid_now(statement).any(((party, _)) => is_limited_claimant(case, party)) {
        expect client.paid + client.pay_now >= minimum or client.pay_now == client.payable
      }

      case.payments.push(tenth)
    }
  }
}

test "doing what the statement says leaves just what must stay held" (seed: u64) {
  var rng = random.new(seed)
  for _ in 0..cases_per_seed {
    var case = some_case_of_either_kind(edit rng)
    first = redivide(case)
    case.payments += first.accounts.map(a => Entry { party: a.party, amount: a.pay_now })
    second = redivide(case)
    expect (second.pay_now, second.to_recover) == (0, first.to_recover)
    expect second.hold_short == first.hold_short

    case.refunds += second.accounts.map(a => Entry { party: a.party, amount: a.to_recover })
    case.payments += redivide(case).accounts.map(a => Entry { party: a.party, amount: a.pay_now })
    last = redivide(case)
    expect (last.payable, last.to_recover, last.balance) == (0, 0, first.held)
  }
}
