// What a waiver does to the fee, the lawyers and the claimants.
import random
import ./cases { Cap, Case, ClaimLimit }
import ./division { Division }
import ./helpers {
  account_of, ana_and_hale, brandt, capped_case, cents_given_to, entries, flat_claim, insurer,
  listed_split, osei, percent, pro_rata_claim, shares_by_party, waiving,
}
import ./money { Money }
import ./random_cases { cases_per_seed, some_case, some_case_of_either_kind }
import ./statements { redivide }

// Returns the fee charged, what's waived, and the shares of the claimant, the client and the firm.
fn with_waiver(waiver: Money) -> (Money, Money, List<Money>) {
  statement = redivide(waiving(waiver))
  (statement.division.fee, statement.fee_waived, statement.accounts.map(account => account.share))
}

test with_waiver {
  0      => (20_000, 0, [7400, 29_600, 23_000])
  3000   => (17_000, 3000, [8000, 32_000, 20_000])
  20_000 => (0, 20_000, [11_400, 45_600, 3000])
  25_000 => (0, 20_000, [11_400, 45_600, 3000])
}

test "a pro rata claimant bears no legal costs on fee that was waived" {
  statement = redivide(waiving(3000))
  expect (statement.division.repayment_claims.lines[0].legal_costs, statement.held) == (4000, 0)
}

test "legal costs that are a percentage of the claim don't depend on a waiver" {
  case = Case {
    ..waiving(each(0, 20_000)),
    repayment_claims: [insurer(12_000, :percent(percent("25%")))],
  }

  expect account_of("Insurer", redivide(case)).share == 9000
}

test "a waiver comes out of the firm's own share of the fee" {
  referred = redivide(Case { ..waiving(3000), fee_claims: [osei()] }).division
  expect referred.fee_claims.lines.map(line => (line.claimed, line.share)) == [(5000, 5000)]
  expect referred.firm_share == 12_000

  disputed = redivide(Case { ..waiving(3000), fee_claims: [brandt()] })
  expect (disputed.held, disputed.division.firm_share) == (4000, 13_000)
}

// Returns the fee charged, what's waived, the shares of Osei, the firm and the client, and whether
// the fee is short.
fn with_osei(waiver: Money) -> (Money, Money, Money, Money, Money, Bool) {
  statement = redivide(Case { ..waiving(waiver), fee_claims: [osei()] })
  Division { fee, fee_claims, firm_share, client_share, .. } = statement.division
  (
    fee,
    statement.fee_waived,
    fee_claims.lines[0].share,
    firm_share,
    client_share,
    fee_claims.is_short,
  )
}

// Past the firm's own share, the client still has what she would with no other lawyer.
test with_osei {
  15_000    => (5000, 15_000, 5000, 0, 41_600, false)
  15_000.01 => (4999.99, 15_000.01, 4999.99, 0, 41_600.01, true)
  18_000    => (2000, 18_000, 2000, 0, 44_000, true)
  25_000    => (0, 20_000, 0, 0, 45_600, true)
}

test "a disputed claim on the fee doesn't undo a waiver, and holds all that remains" {
  statement = redivide(Case { ..waiving(18_000), fee_claims: [brandt()] })
  expect (statement.fee_waived, statement.held, statement.division.firm_share) == (18_000, 2000, 0)
  expect account_of("Ana", statement) == account_of("Ana", redivide(waiving(18_000)))
}

// Returns the shares of Hale, Osei and Ana, what's held, and whether the fee is short.
fn fee_split(case: Case) -> (List<Money>, Money, Bool) {
  statement = redivide(case)
  shares = ["Hale", "Osei", "Ana"].map(party => account_of(party, statement).share)
  (shares, statement.held, statement.division.fee_claims.is_short)
}

test "the firm bears its waiver even if its own part of the fee is listed" {
  expect fee_split(listed_split(3000)) == ([12_000, 5000, 43_000], 0, false)
  expect fee_split(listed_split(5000)) == ([10_000, 5000, 45_000], 0, false)
  expect redivide(Case { ..listed_split(3000), payments: entries([("Osei", 5000)]) }).to_recover
    == 0
}

test "if the firm's listed part is disputed, what the waiver leaves of it is held" {
  var case = listed_split(3000)
  case.fee_claims[0].status = :disputed
  expect fee_split(case) == ([0, 5000, 43_000], 12_000, false)
}

test "a waiver gives another lawyer no more than the firm's listed claim left it before" {
  expect fee_split(listed_split(3000, hale: :amount(16_000)))
    == ([12_000, 4000, 43_000], 1000, true)
}

test "a waiver reaches another lawyer once the firm's listed part is used up" {
  expect fee_split(listed_split(15_000)) == ([0, 5000, 55_000], 0, false)
  expect fee_split(listed_split(18_000)) == ([0, 2000, 58_000], 0, true)
}

test "fee that the firm has taken and now waives is to be recovered" {
  payments = entries([("Hale", 23_000), ("Ana", 29_600)])
  statement = redivide(Case { ..waiving(3000), payments })
  expect statement.balance == 7400
  expect statement.accounts.map(a => (a.party, a.to_recover, a.payable, a.pay_now))
    == [("Keystone", 0, 8000, 7400), ("Ana", 0, 2400, 0), ("Hale", 3000, 0, 0)]
}

test "a waiver is taken off a fee that's net of costs" {
  var case = waiving(3000)
  case.agreement.basis = :net_of_costs
  case.agreement.tiers[0].rate = percent("40%")
  statement = redivide(case)
  expect (statement.division.fee, statement.fee_waived) == (19_800, 3000)
  expect statement.accounts[..2].map(account => account.share) == [7440, 29_760]
}

test "a waiver is taken off a fee that the costs have cut" {
  var case = waiving(3000)
  case.costs[0].amount = 59_000
  statement = redivide(case)
  expect (statement.division.fee, statement.fee_waived) == (0, 1000)
  expect account_of("Hale", statement).share == 59_000
}

test "a waiver adds to the net recovery that ranks and a limit divide" {
  statement = redivide(Case { ..capped_case(), fee_waived: 2000 })
  expect (statement.division.fee, statement.division.net_recovery) == (6333.33, 17_766.67)
  expect statement.accounts[..4].map(account => account.share) == [6396, 7692.78, 1190.55, 2487.34]
  expect statement.unmet == entries([("Mercy", 34_307.22), ("Lakeside", 5309.45)])
}

test "a waiver lowers a later rank's share if a pro rata claim then takes more of their cap" {
  var case = Case {
    ..ana_and_hale(),
    repayment_claims: [
      pro_rata_claim("Keystone", 12_000, rank: 1),
      flat_claim("Mercy", 12_000, rank: 2),
    ],
    claim_limit: ClaimLimit { cap: Cap { rate: percent("25%"), of: :settlement } },
  }

  expect shares_by_party(redivide(case))
    == [("Keystone", 8000), ("Mercy", 7000), ("Ana", 25_000), ("Hale", 20_000)]

  case.fee_waived = 6000
  expect shares_by_party(redivide(case))
    == [("Keystone", 9200), ("Mercy", 5800), ("Ana", 31_000), ("Hale", 14_000)]
  expect redivide(case).unmet == entries([("Mercy", 6200)])
}

test "a waiver moves money from the fee to the net recovery, and from the firm first" (seed: u64) {
  var rng = random.new(seed)
  for _ in 0..cases_per_seed {
    case = some_case_of_either_kind(edit rng)
    statement = redivide(case)
    after = statement.division
    before = redivide(Case { ..case, fee_waived: 0 }).division
    expect statement.fee_waived == min(case.fee_waived, before.fee)
    expect after.fee + statement.fee_waived == before.fee
    expect after.net_recovery - statement.fee_waived == before.net_recovery
    expect after.costs == before.costs
    expect after.firm_share == max(before.firm_share - statement.fee_waived, 0)
    if statement.fee_waived <= before.firm_share { expect after.fee_claims == before.fee_claims }
  }
}

test "while the firm has any of the fee, a waiver costs other lawyers nothing" (seed: u64) {
  var rng = random.new(seed)
  for _ in 0..cases_per_seed {
    case = some_case(edit rng)
    after = redivide(case).division
    if after.firm_share == 0 and cents_given_to(case.firm, after.fee_claims) == 0 { continue }

    before = redivide(Case { ..case, fee_waived: 0 }).division
    for at, line in after.fee_claims.lines {
      if line.party != case.firm { expect line == before.fee_claims.lines[at] }
    }
  }
}
