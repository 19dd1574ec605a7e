import random
import ./cases { Cap, ClaimLimit, Cost, FeeClaim, RepaymentClaim }
import ./fees { Milestone, Tier }
import ./helpers {
  ana_and_hale, brandt, capped_case, day, entries, flat_claim, insurer, listed_split, osei, percent,
  plain_case, policy_limits, pro_rata_claim, quarrel, waiving,
}
import ./model {
  ModelAccount, ModelStatement, is_lawyer, is_limited_claimant, least_by_rank, model,
}
import ./random_cases {
  cases_per_seed, some_case, some_case_of_either_kind, some_fee_claim, some_itemizing, some_outcome,
  some_progress, some_ranked_case,
}

fn totals(statement: Statement) -> (Money, Money, Money, Money) {
  (statement.paid, statement.payable, statement.held, statement.to_recover)
}

fn Statement.account(self, party: Str) -> Account {
  @accounts.first_where(account => account.party == party) else panic("that's a party")
}

// The insurer has lowered its claim from 20,000, and a former lawyer asks for a quarter of the fee.
fn revised_case(payments: [(Str, Money)]) -> Case {
  Case {
    ..plain_case(),
    repayment_claims: [RepaymentClaim { ..insurer(20_000, :pro_rata), reduced_to: 12_000 }],
    fee_claims: [FeeClaim { lawyer: "Former", share: :percent(percent("25%")), status: :disputed }],
    payments: entries(payments),
  }
}

test "the reduction is payable to the client, and the disputed fee is held" {
  statement = redivide(revised_case([("Client", 44_000), ("Firm", 25_000)]))
  expect totals(statement) == (69_000, 21_000, 10_000, 0)
  expect statement.accounts.map(account => (account.party, account.pay_now))
    == [("Insurer", 6600), ("Client", 4400), ("Former", 0), ("Firm", 10_000)]
}

test "a firm that has taken the disputed fee has to put it back" {
  var case = revised_case([("Client", 30_000), ("Firm", 45_000), ("Insurer", 11_000)])
  statement = redivide(case)
  expect totals(statement) == (86_000, 18_400, 10_000, 14_400)
  expect statement.account("Firm").to_recover == 10_000
  expect statement.account("Insurer").to_recover == 4400
  expect (statement.balance, statement.pay_now, statement.hold_short) == (14_000, 14_000, 10_000)

  case.refunds = entries([("Firm", 10_000), ("Insurer", 4400)])
  expect redivide(case).account("Client").pay_now == 18_400
}

test "the hold is short by what the account lacks of it" {
  expect redivide(revised_case([("Client", 44_000), ("Firm", 25_000)])).hold_short == 0
  expect redivide(revised_case([("Client", 90_000)])).hold_short == 0
  expect redivide(revised_case([("Client", 90_000.01)])).hold_short == 0.01
  expect redivide(revised_case([("Client", 105_000)])).hold_short == 15_000
}

// Returns each party that can be paid now, with the amount.
fn Statement.paid_now(self) -> List<(Text, Money)> {
  @accounts.filter(account => account.pay_now > 0).map(account => (account.party, account.pay_now))
}

test "the client doesn't wait for held fee that the firm has taken" {
  statement = redivide(quarrel([("Hale", 30_000)]))
  expect totals(statement) == (30_000, 60_000, 12_000, 12_000)
  expect (statement.balance, statement.hold_short) == (60_000, 12_000)
  expect statement.paid_now() == [("Ana", 60_000)]

  later = redivide(quarrel([("Hale", 30_000), ("Ana", 60_000)]))
  expect (later.pay_now, later.hold_short) == (0, 12_000)
}

test "the part of the held fee that the firm hasn't taken stays in the account" {
  statement = redivide(quarrel([("Hale", 25_000)]))
  expect (statement.balance, statement.hold_short) == (65_000, 7000)
  expect statement.paid_now() == [("Ana", 60_000)]
}

test "the client still waits for what the firm took beyond the held fee" {
  statement = redivide(quarrel([("Hale", 35_000)]))
  expect (statement.balance, statement.to_recover, statement.hold_short) == (55_000, 17_000, 12_000)
  expect statement.paid_now() == [("Ana", 55_000)]
}

test "another lawyer's agreed share waits until the hold is made up" {
  var case = quarrel([("Hale", 24_000)])
  case.fee_claims.push(osei(:amount(6000)))
  statement = redivide(case)
  expect (statement.balance, statement.hold_short) == (66_000, 6000)
  expect statement.paid_now() == [("Ana", 60_000)]
  expect statement.account("Osei").payable == 6000
}

test "held fee that's still in the account doesn't cover a claimant's overpayment" {
  var case = quarrel([("Insurer", 30_000)])
  case.repayment_claims = [RepaymentClaim { ..insurer(30_000, :not_shared), reduced_to: 5000 }]
  statement = redivide(case)
  expect (statement.balance, statement.hold_short) == (60_000, 0)
  expect statement.paid_now() == [("Ana", 48_000)]
  expect statement.account("Ana").payable == 55_000
}

test "a party with a claim on the fee is a lawyer with its whole account" {
  var case = quarrel([("Hale", 30_000)])
  case.costs = [Cost { payee: "Brandt", description: "Filing", amount: 1000 }]
  expect redivide(case).paid_now() == [("Ana", 59_000)]
  expect redivide(case).hold_short == 11_000

  // Now it's the former lawyer who has taken 12,000 too much.
  case.payments = entries([("Hale", 18_000), ("Brandt", 13_000)])
  expect redivide(case).paid_now() == [("Ana", 59_000)]
  expect redivide(case).hold_short == 12_000
}

test "claimants are listed and paid by rank, and then in the order listed" {
  case = Case { ..capped_case(), payments: entries([("Hale", 9233.33), ("Ana", 9000)]) }

  statement = redivide(case)
  expect (statement.balance, statement.account("Ana").to_recover) == (6766.67, 6792.66)
  expect statement.accounts.map(account => (account.party, account.pay_now))
    == [("Medicare", 5676), ("Mercy", 1090.67), ("Lakeside", 0), ("Ana", 0), ("Hale", 0)]
}

// Medicare is exempt and has reduced its claim to 2,000. Mercy is limited by a minimum of 8,000.
fn with_minimum(payments: [(Str, Money)]) -> Case {
  Case {
    ..ana_and_hale(),
    repayment_claims: [
      RepaymentClaim { ..flat_claim("Medicare", 10_000, rank: 1), reduced_to: 2000 },
      flat_claim("Mercy", 50_000, rank: 2),
    ],
    claim_limit: ClaimLimit { from_rank: 2, client_minimum: 8000 },
    payments: entries(payments),
  }
}

fn overpaid_medicare() -> Case { with_minimum([("Medicare", 10_000), ("Hale", 20_000)]) }

// Returns each party's name, share and what it can be paid now.
fn payout(case: Case) -> List<(Text, Money, Money)> {
  redivide(case).accounts.map(account => (account.party, account.share, account.pay_now))
}

test "the client's minimum is paid before a limited claim" {
  expect payout(overpaid_medicare())
    == [("Medicare", 2000, 0), ("Mercy", 30_000, 22_000), ("Ana", 8000, 8000), ("Hale", 20_000, 0)]
}

test "what she's been paid and hasn't paid back counts toward it" {
  var case = overpaid_medicare()
  case.payments += entries([("Ana", 3000)])
  expect redivide(case).paid_now() == [("Mercy", 22_000), ("Ana", 5000)]

  case.refunds = entries([("Ana", 1000)])
  expect redivide(case).paid_now() == [("Mercy", 22_000), ("Ana", 6000)]
}

test "the rest of her share keeps its place" {
  cap = Cap { rate: percent("40%"), of: :settlement }
  var case = overpaid_medicare()
  case.claim_limit = ClaimLimit { from_rank: 2, cap, client_minimum: 8000 }
  expect payout(case)[1..3] == [("Mercy", 24_000, 22_000), ("Ana", 14_000, 8000)]

  case.refunds = entries([("Medicare", 3000)])
  expect redivide(case).paid_now() == [("Mercy", 24_000), ("Ana", 9000)]
}

test "costs and exempt ranks are still paid before her minimum" {
  var case = with_minimum([("Hale", 55_000)])
  expect redivide(case).paid_now() == [("Medicare", 2000), ("Ana", 3000)]

  case.costs = [Cost { payee: "Expert", description: "Report", amount: 500 }]
  expect redivide(case).paid_now() == [("Expert", 500), ("Medicare", 2000), ("Ana", 2500)]
}

test "a limited claimant who's owed a cost too waits with its whole account" {
  var case = with_minimum([("Hale", 55_000)])
  case.costs = [Cost { payee: "Mercy", description: "Records", amount: 500 }]
  expect redivide(case).paid_now() == [("Medicare", 2000), ("Ana", 3000)]
}

test "a client with a claim on the fee waits with the lawyers, even for her minimum" {
  var case = overpaid_medicare()
  case.fee_claims = [FeeClaim { lawyer: "Ana", share: :amount(0), status: :agreed }]
  expect redivide(case).paid_now() == [("Mercy", 30_000)]
}

test "within a rank, a claimant with several bills takes the place of its last one" {
  var case = capped_case()
  case.repayment_claims.push(flat_claim("Mercy", 100, rank: 2))
  expect redivide(case).accounts[..3].map(account => account.party)
    == ["Medicare", "Lakeside", "Mercy"]
}

test "what ranked claimants are left short is listed, in the order first listed" {
  expect redivide(policy_limits()).unmet == entries([("Mercy", 33_261.69), ("Lakeside", 5147.64)])

  cap = Cap { rate: percent("20%"), of: :settlement }
  var case = Case { ..policy_limits(), claim_limit: ClaimLimit { cap } }
  short = entries([("Mercy", 42_000), ("Lakeside", 6500), ("Medicare", 676)])
  expect redivide(case).unmet == short

  case.repayment_claims[0] = flat_claim("Mercy", 0, rank: 2)
  case.repayment_claims.push(flat_claim("Mercy", 42_000, rank: 2))
  expect redivide(case).unmet == short
}

test "a disputed part isn't counted as unmet" {
  var case = capped_case()
  case.repayment_claims[0].disputed = 36_000
  expect redivide(case).unmet == entries([("Mercy", 2216.01), ("Lakeside", 5443.48)])
}

test "nothing is unmet if every claim is met, or if the claims have no ranks" {
  var met = capped_case()
  met.repayment_claims[0].reduced_to = 1000
  expect redivide(met).unmet == []

  var unranked = policy_limits()
  for edit asked in unranked.repayment_claims { asked.rank = none }
  expect (redivide(unranked).unmet, redivide(unranked).held) == ([], 12_176)
}

test "a cost that arrives after everyone was paid is recovered from those who bear it" {
  var case = Case { ..plain_case(), repayment_claims: [insurer(20_000, :pro_rata)] }
  case.payments = entries([("Client", 44_000), ("Firm", 45_000), ("Insurer", 11_000)])
  expect totals(redivide(case)) == (100_000, 0, 0, 0)

  case.costs.push(Cost { payee: "Expert", description: "Report", amount: 1000 })
  statement = redivide(case)
  expect totals(statement) == (100_000, 1000, 0, 1000)
  expect statement.account("Client").to_recover == 800
  expect statement.account("Insurer").to_recover == 200
  expect statement.pay_now == 0
}

test "ending one of two disputes over costs doesn't lower the client's share" {
  cost = Cost { payee: "Expert", description: "Report", amount: 1000, disputed: 100 }
  var case = Case { ..plain_case(), costs: [cost, cost] }
  case.repayment_claims = [insurer(25_000, :pro_rata), insurer(25_000, :pro_rata)]
  expect redivide(case).account("Client").share == 29_000

  case.costs[0] = Cost { ..cost, amount: 999.99, disputed: 0 }
  expect redivide(case).account("Client").share == 29_000
}

test "ending one of two disputes over costs doesn't lower the firm's share" {
  cost = Cost { payee: "Expert", description: "Report", amount: 1000, disputed: 100 }
  lawyer = FeeClaim { lawyer: "Former", share: :percent(percent("25%")), status: :agreed }
  var case = Case { ..plain_case(), costs: [cost, cost], fee_claims: [lawyer, lawyer] }
  case.agreement.basis = :net_of_costs
  expect redivide(case).account("Firm").share == 19_600

  case.costs[0] = Cost { ..cost, amount: 999.97, disputed: 0 }
  expect redivide(case).account("Firm").share == 19_600
}

test "a lawyer who asked for a percentage settles for an amount" {
  var case = revised_case([])
  case.fee_claims[0] = FeeClaim { lawyer: "Former", share: :amount(6000), status: :agreed }
  statement = redivide(case)
  expect statement.accounts.map(account => (account.party, account.share))
    == [("Insurer", 6600), ("Client", 48_400), ("Former", 6000), ("Firm", 39_000)]
  expect statement.held == 0
}

test "a party with every kind of share has one account, and so does one with none" {
  var case = Case { ..plain_case(), payments: entries([("Firm", 30_000)]) }
  case.repayment_claims = [
    flat_claim("Firm", 1000),
    RepaymentClaim { ..insurer(1000, :not_shared), reduced_to: 0 },
  ]
  case.fee_claims = [FeeClaim { lawyer: "Firm", share: :amount(1000), status: :agreed }]
  expect redivide(case).accounts.map(account => (account.party, account.share, account.payable))
    == [("Insurer", 0, 0), ("Client", 54_000, 54_000), ("Firm", 46_000, 16_000)]

  // The client can have every kind but the firm's.
  case.costs[0].payee = "Client"
  case.repayment_claims[0].claimant = "Client"
  case.fee_claims[0].lawyer = "Client"
  expect redivide(case).accounts.map(account => (account.party, account.share, account.payable))
    == [("Insurer", 0, 0), ("Client", 61_000, 61_000), ("Firm", 39_000, 9000)]
}

type Role = client | firm | payee | claimant | lawyer

fn with_party(take case: Case, role: Role, name: Name) -> Case {
  match role {
    :client => case.client = name
    :firm => case.firm = name
    :payee => case.costs.push(Cost { payee: name, description: "", amount: 3000 })
    :claimant => case.repayment_claims.push(flat_claim(name, 3000))
    :lawyer => case.fee_claims.push(FeeClaim { lawyer: name, share: :amount(0), status: :agreed })
  }

  case
}

test "in any two roles, names that look alike are refused, and one name is one party" {
  first = each(Role.all)
  second = each(Role.all)
  if first == second and first is :client | :firm { return }

  case = with_party(plain_case(), first, "Mercy Hospital")
  expect redivide(with_party(case, second, "MERCY  HOSPITAL")) fails :look_alike(_, _)

  two = redivide(with_party(case, second, "Mercy Hosp."))
  expect two.accounts.count(account => account.party.starts_with("Mercy")) == 2

  same = with_party(case, second, "Mercy Hospital")
  if first is :client | :firm and second is :client | :firm {
    expect redivide(same) fails :client_is_firm("Mercy Hospital")
  } else {
    expect redivide(same).accounts.count(account => account.party.starts_with("Mercy")) == 1
  }
}

test "a lone claimant's bills don't compete with each other" {
  bill = insurer(30_000, :not_shared)
  var case = Case { ..plain_case(), repayment_claims: [bill, bill, bill] }
  case.payments = entries([("Insurer", 55_000)])
  statement = redivide(case)
  expect totals(statement) == (55_000, 45_000, 0, 0)
  expect statement.division.repayment_claims.lines.map(line => line.share) == [30_000, 25_000, 0]
}

test "nor do the firm's own costs" {
  cost = Cost { payee: "Firm", description: "Deposition", amount: 4000 }
  case = Case { ..plain_case(), settlement: 10_000, costs: [cost, cost, cost, cost] }
  expect totals(redivide(case)) == (0, 10_000, 0, 0)
}

test "nor do one lawyer's claims, even if the first is disputed" {
  asked = FeeClaim { lawyer: "Former", share: :amount(30_000), status: :agreed }
  case = Case { ..plain_case(), fee_claims: [FeeClaim { ..asked, status: :disputed }, asked] }
  statement = redivide(case)
  expect (statement.account("Former").share, statement.held) == (30_000, 10_000)
}

// A settlement of 100,000 with legal costs of 45,000, and these pro rata bills of rank 1.
fn with_bills(bills: [(Str, Money)]) -> Case {
  var case = Case { ..ana_and_hale(), settlement: 100_000 }
  case.agreement.tiers[0].rate = percent("45%")
  case.repayment_claims =
    bills.map(((claimant, amount)) => pro_rata_claim(claimant, amount, rank: 1))
  case
}

fn two_bills() -> Case { with_bills([("Keystone", 80_000), ("Keystone", 80_000)]) }

// Returns the legal costs that each repayment claim bears, and its share.
fn borne_and_got(case: Case) -> List<(Money, Money)> {
  redivide(case).division.repayment_claims.lines.map(line => (line.legal_costs, line.share))
}

test "only the part of a claimant's bills that fits within the settlement bears legal costs" {
  var case = two_bills()
  expect borne_and_got(case) == [(36_000, 44_000), (9000, 11_000)]
  expect redivide(case).unmet == entries([("Keystone", 60_000)])

  for edit asked in case.repayment_claims { asked.rank = none }
  expect borne_and_got(case) == [(36_000, 44_000), (9000, 11_000)]
}

test "two pro rata bills compete with another claimant just as one does" {
  var case = if each(true, false) { two_bills() } else { with_bills([("Keystone", 160_000)]) }
  case.repayment_claims.push(flat_claim("Mercy", 50_000, rank: 1))
  expect payout(case)[..2] == [("Keystone", 38_333.33, 38_333.33), ("Mercy", 16_666.67, 16_666.67)]
  expect redivide(case).unmet == entries([("Keystone", 76_666.67), ("Mercy", 33_333.33)])
}

test "the undisputed parts of the bills are counted among themselves" {
  var case = two_bills()
  case.repayment_claims[0].disputed = 70_000
  expect borne_and_got(case) == [(36_000, 5500), (9000, 44_000)]
  Statement { held, unmet, unmet_may_change, .. } = redivide(case)
  expect (held, unmet, unmet_may_change) == (5500, [], false)
}

test "different claimants' bills are worked out separately" {
  expect borne_and_got(with_bills([("Keystone", 80_000), ("Summit", 80_000)]))
    == [(36_000, 27_500), (36_000, 27_500)]
}

test "only what's still claimed pro rata uses up the settlement" {
  var case = with_bills([("A", 90_000), ("A", 90_000), ("A", 80_000), ("A", 0.01)])
  case.repayment_claims[0].legal_costs = :not_shared
  case.repayment_claims[1].reduced_to = 30_000
  expect borne_and_got(case).map(line => line.0) == [0, 13_500, 31_500, 0]
}

test "the fee follows the stage that was reached" {
  var case = plain_case()
  case.agreement.tiers.push(Tier { stage: :trial_begun, rate: percent("45%") })
  case.milestones = [Milestone { stage: :trial_begun, date: day("2026-09-02") }]
  expect redivide(case).division.fee == 40_000

  case.settled_on = day("2026-09-02")
  expect redivide(case).division.fee == 45_000
}

// Returns the fee charged, what's waived, and the shares of the claimant, the client and the firm.
fn with_waiver(waiver: Money) -> (Money, Money, List<Money>) {
  statement = redivide(waiving(waiver))
  (statement.division.fee, statement.fee_waived, statement.accounts.map(account => account.share))
}

test with_waiver {
  0      => (20_000, 0, [7400, 29_600, 23_000])
  3000   => (17_000, 3000, [8000, 32_000, 20_000])
  20_000 => (0, 20_000, [11_400, 45_600, 3000])
  25_000 => (0, 20_000, [11_400, 45_600, 3000])
}

test "a claimant bears no legal costs on fee that was waived" {
  statement = redivide(waiving(3000))
  expect (statement.division.repayment_claims.lines[0].legal_costs, statement.held) == (4000, 0)
}

test "legal costs that are a percentage of the claim don't depend on a waiver" {
  case = Case {
    ..waiving(each(0, 20_000)),
    repayment_claims: [insurer(12_000, :percent(percent("25%")))],
  }

  expect redivide(case).account("Insurer").share == 9000
}

test "a waiver comes out of the firm's own share of the fee" {
  referred = redivide(Case { ..waiving(3000), fee_claims: [osei()] }).division
  expect referred.fee_claims.lines.map(line => (line.claimed, line.share)) == [(5000, 5000)]
  expect referred.firm_share == 12_000

  disputed = redivide(Case { ..waiving(3000), fee_claims: [brandt()] })
  expect (disputed.held, disputed.division.firm_share) == (4000, 13_000)
}

// Returns the fee charged, what's waived, the shares of Osei, the firm and the client, and whether
// the fee is short.
fn with_osei(waiver: Money) -> (Money, Money, Money, Money, Money, Bool) {
  statement = redivide(Case { ..waiving(waiver), fee_claims: [osei()] })
  Division { fee, fee_claims, firm_share, client_share, .. } = statement.division
  (
    fee,
    statement.fee_waived,
    fee_claims.lines[0].share,
    firm_share,
    client_share,
    fee_claims.is_short,
  )
}

// Past the firm's own share, the client still has what she would with no other lawyer.
test with_osei {
  15_000    => (5000, 15_000, 5000, 0, 41_600, false)
  15_000.01 => (4999.99, 15_000.01, 4999.99, 0, 41_600.01, true)
  18_000    => (2000, 18_000, 2000, 0, 44_000, true)
  25_000    => (0, 20_000, 0, 0, 45_600, true)
}

test "a disputed claim on the fee doesn't undo a waiver, and holds all that remains" {
  statement = redivide(Case { ..waiving(18_000), fee_claims: [brandt()] })
  expect (statement.fee_waived, statement.held, statement.division.firm_share) == (18_000, 2000, 0)
  expect statement.account("Ana") == redivide(waiving(18_000)).account("Ana")
}

// Returns the shares of Hale, Osei and Ana, what's held, and whether the fee is short.
fn fee_split(case: Case) -> (List<Money>, Money, Bool) {
  statement = redivide(case)
  shares = ["Hale", "Osei", "Ana"].map(party => statement.account(party).share)
  (shares, statement.held, statement.division.fee_claims.is_short)
}

test "the firm bears its waiver even if its own part of the fee is listed" {
  expect fee_split(listed_split(3000)) == ([12_000, 5000, 43_000], 0, false)
  expect fee_split(listed_split(5000)) == ([10_000, 5000, 45_000], 0, false)
  expect redivide(Case { ..listed_split(3000), payments: entries([("Osei", 5000)]) }).to_recover
    == 0
}

test "if the firm's listed part is disputed, what the waiver leaves of it is held" {
  var case = listed_split(3000)
  case.fee_claims[0].status = :disputed
  expect fee_split(case) == ([0, 5000, 43_000], 12_000, false)
}

test "a waiver gives another lawyer no more than the firm's listed claim left it before" {
  expect fee_split(listed_split(3000, hale: :amount(16_000)))
    == ([12_000, 4000, 43_000], 1000, true)
}

test "a waiver reaches another lawyer once the firm's listed part is used up" {
  expect fee_split(listed_split(15_000)) == ([0, 5000, 55_000], 0, false)
  expect fee_split(listed_split(18_000)) == ([0, 2000, 58_000], 0, true)
}

test "fee that the firm has taken and now waives is to be recovered" {
  payments = entries([("Hale", 23_000), ("Ana", 29_600)])
  statement = redivide(Case { ..waiving(3000), payments })
  expect statement.balance == 7400
  expect statement.accounts.map(a => (a.party, a.to_recover, a.payable, a.pay_now))
    == [("Keystone", 0, 8000, 7400), ("Ana", 0, 2400, 0), ("Hale", 3000, 0, 0)]
}

test "a waiver is taken off a fee that's net of costs" {
  var case = waiving(3000)
  case.agreement.basis = :net_of_costs
  case.agreement.tiers[0].rate = percent("40%")
  statement = redivide(case)
  expect (statement.division.fee, statement.fee_waived) == (19_800, 3000)
  expect statement.accounts[..2].map(account => account.share) == [7440, 29_760]
}

test "a waiver is taken off a fee that the costs have cut" {
  var case = waiving(3000)
  case.costs[0].amount = 59_000
  statement = redivide(case)
  expect (statement.division.fee, statement.fee_waived) == (0, 1000)
  expect statement.account("Hale").share == 59_000
}

test "a waiver adds to the net recovery that ranks and a limit divide" {
  statement = redivide(Case { ..capped_case(), fee_waived: 2000 })
  expect (statement.division.fee, statement.division.net_recovery) == (6333.33, 17_766.67)
  expect statement.accounts[..4].map(account => account.share) == [6396, 7692.78, 1190.55, 2487.34]
  expect statement.unmet == entries([("Mercy", 34_307.22), ("Lakeside", 5309.45)])
}

test "the largest amounts don't overflow" {
  most: Money = 92_233_720_368_547_758.07
  var case = Case { ..plain_case(), settlement: most, payments: entries([("Client", most)]) }
  for claimant in ["A", "B", "C"] {
    case.repayment_claims.push(each(flat_claim(claimant, most), pro_rata_claim(claimant, most)))
    case.fee_claims.push(FeeClaim { lawyer: "Former", share: :amount(most), status: :disputed })
  }

  expect totals(redivide(case)) == (most, 5000, most - 5000, most)

  // If all three claims are one party's, only the fee is held.
  for edit asked in case.repayment_claims { asked.claimant = "A" }
  fee: Money = 36_893_488_147_419_103.22
  expect totals(redivide(case)) == (most, most - fee, fee, most)

  case.fee_waived = most
  expect (redivide(case).fee_waived, totals(redivide(case))) == (fee, (most, most, 0, most))
}

fn expect_to_match_the_model(case: Case) {
  statement = redivide(case)
  expect model(case) == ModelStatement {
    held: statement.held.units,
    hold_short: statement.hold_short.units,
    accounts: statement.accounts.map(account => ModelAccount {
      party: account.party,
      share: account.share.units,
      paid: account.paid.units,
      payable: account.payable.units,
      pay_now: account.pay_now.units,
      to_recover: account.to_recover.units,
    }),
  }
}

test "the statement matches a plain model" (seed: u64) {
  var rng = random.new(seed)
  for _ in 0..cases_per_seed { expect_to_match_the_model(some_case(edit rng)) }
}

test "with ranks it matches too, if no cost is disputed" (seed: u64) {
  var rng = random.new(seed)
  for _ in 0..cases_per_seed {
    var case = some_ranked_case(edit rng)
    for edit cost in case.costs { cost.disputed = 0 }
    expect_to_match_the_model(case)
    expect_to_match_the_model(some_outcome(edit rng, case))
  }
}

fn Section.total_for(self, party: Str) -> Int {
  @lines.filter(line => line.party == party).sum(line => line.share.units)
}

test "while a cost is disputed, ranked shares are within README's bound of the least" (seed: u64) {
  var rng = random.new(seed)
  for _ in 0..10 {
    case = some_ranked_case(edit rng)
    margin = case.repayment_claims.count(asked => asked.legal_costs == :pro_rata)
      + if case.claim_limit?.cap?.of == :net_recovery { 1 } else { 0 }
    divided = redivide(case).division
    least = least_by_rank(case)
    expect least.client - margin <= divided.client_share.units <= least.client
    for party, share in least.claimants {
      expect share - margin <= divided.repayment_claims.total_for(party) <= share
    }
  }
}

test "however the disputes end, nobody's share is smaller" (seed: u64) {
  var rng = random.new(seed)
  for _ in 0..cases_per_seed {
    case = some_case_of_either_kind(edit rng)
    ended = redivide(some_outcome(edit rng, case))
    for account in redivide(case).accounts {
      expect ended.account(account.party).share >= account.share
    }

    // With no dispute left, money is held only if there isn't enough for all who ask.
    Division { costs, fee_claims, repayment_claims, .. } = ended.division
    expect ended.held == 0 or costs.is_short or fee_claims.is_short or repayment_claims.is_short
  }
}

test "as the disputes narrow and end one by one, nobody's share falls" (seed: u64) {
  var rng = random.new(seed)
  for _ in 0..cases_per_seed {
    var case = some_case_of_either_kind(edit rng)
    for _ in 0..3 {
      before = redivide(case)
      case = some_progress(edit rng, case)
      after = redivide(case)
      for account in before.accounts { expect after.account(account.party).share >= account.share }
    }
  }
}

test "as a disputed cost ends a cent at a time, either way, no ranked share falls" (seed: u64) {
  var rng = random.new(seed)
  for _ in 0..5 {
    var case = some_ranked_case(edit rng)
    open = Money.units(min(case.settlement.units, 20))
    case.costs.insert(0, Cost { payee: "Expert", description: "", amount: open, disputed: open })
    var before = redivide(case)
    while case.costs[0].disputed > 0 {
      case.costs[0].disputed -= 0.01
      if rng.below(2) == 0 { case.costs[0].amount -= 0.01 }
      after = redivide(case)
      for account in before.accounts { expect after.account(account.party).share >= account.share }
      before = after
    }
  }
}

test "another lawyer changes nothing outside the fee" (seed: u64) {
  var rng = random.new(seed)
  for _ in 0..cases_per_seed {
    var case = some_case_of_either_kind(edit rng)
    first = redivide(case)
    case.fee_claims.push(some_fee_claim(edit rng, case.settlement))
    second = redivide(case)
    expect second.fee_waived == first.fee_waived

    (before, after) = (first.division, second.division)
    expect after
      == Division { ..before, fee_claims: after.fee_claims, firm_share: after.firm_share }
  }
}

test "a waiver moves money from the fee to the net recovery, and from the firm first" (seed: u64) {
  var rng = random.new(seed)
  for _ in 0..cases_per_seed {
    case = some_case_of_either_kind(edit rng)
    statement = redivide(case)
    after = statement.division
    before = redivide(Case { ..case, fee_waived: 0 }).division
    expect statement.fee_waived == min(case.fee_waived, before.fee)
    expect after.fee + statement.fee_waived == before.fee
    expect after.net_recovery - statement.fee_waived == before.net_recovery
    expect after.costs == before.costs
    expect after.firm_share == max(before.firm_share - statement.fee_waived, 0)
    if statement.fee_waived <= before.firm_share { expect after.fee_claims == before.fee_claims }
  }
}

test "while the firm has any of the fee, a waiver costs other lawyers nothing" (seed: u64) {
  var rng = random.new(seed)
  for _ in 0..cases_per_seed {
    case = some_case(edit rng)
    after = redivide(case).division
    if after.firm_share == 0 and after.fee_claims.total_for(case.firm) == 0 { continue }

    before = redivide(Case { ..case, fee_waived: 0 }).division
    for at, line in after.fee_claims.lines {
      if line.party != case.firm { expect line == before.fee_claims.lines[at] }
    }
  }
}

test "if only lawyers have had too much, their claims make nobody else wait" (seed: u64) {
  var rng = random.new(seed)
  for _ in 0..cases_per_seed {
    var case = some_case_of_either_kind(edit rng)
    others = redivide(case).accounts.filter(a => not is_lawyer(case, a.party))
    case.refunds += others.map(a => Entry { party: a.party, amount: a.to_recover })
    with_claims = redivide(case)

    for edit asked in case.fee_claims { asked.share = :amount(0) }
    without = redivide(case)
    for other in others {
      expect with_claims.account(other.party) == without.account(other.party)
    }
  }
}

test "however short the account, no limited claim is paid ahead of the minimum" (seed: u64) {
  var rng = random.new(seed)
  for _ in 0..cases_per_seed {
    var case = some_ranked_case(edit rng)
    minimum = case.claim_limit?.client_minimum else continue
    if is_lawyer(case, case.client) { continue }

    // The firm takes a tenth of the settlement at a time.
    tenth = Entry { party: case.firm, amount: Money.units(case.settlement.units.ceil_div(10)) }
    for _ in 0..10 {
      statement = redivide(case)
      client = statement.account(case.client)
      if statement.paid_now().any(((party, _)) => is_limited_claimant(case, party)) {
        expect client.paid + client.pay_now >= minimum or client.pay_now == client.payable
      }

      case.payments.push(tenth)
    }
  }
}

test "billing in two parts, in any order, changes nobody's share" (seed: u64) {
  var rng = random.new(seed)
  for _ in 0..cases_per_seed {
    case = some_case(edit rng)
    whole = redivide(case)
    itemized = redivide(some_itemizing(edit rng, case))
    for account in whole.accounts {
      expect itemized.account(account.party).share == account.share
    }
  }
}

test "a claimant's pro rata bills bear what one bill would, but for a cent on each" (seed: u64) {
  var rng = random.new(seed)
  for _ in 0..cases_per_seed {
    case = some_case_of_either_kind(edit rng)
    divided = redivide(case).division
    all_legal_costs = case.settlement - divided.net_recovery
    for claimant, claims in case.repayment_claims.group_by(asked => asked.claimant) {
      bills = claims.filter(asked => asked.legal_costs == :pro_rata)
      var borne: Money = 0
      for at, asked in case.repayment_claims {
        if asked.claimant == claimant and asked.legal_costs == :pro_rata {
          borne += divided.repayment_claims.lines[at].legal_costs
        }
      }

      one_bill = insurer(bills.sum(asked => asked.still_claimed()), :pro_rata)
      as_one = Case {
        ..case,
        repayment_claims: [one_bill],
        claim_limit: none,
        payments: [],
        refunds: [],
      }

      least = redivide(as_one).division.repayment_claims.lines[0].legal_costs
      expect least <= all_legal_costs
      expect 0 <= (borne - least).units <= bills.size
    }
  }
}

test "doing what the statement says leaves just what must stay held" (seed: u64) {
  var rng = random.new(seed)
  for _ in 0..cases_per_seed {
    var case = some_case_of_either_kind(edit rng)
    first = redivide(case)
    case.payments += first.accounts.map(a => Entry { party: a.party, amount: a.pay_now })
    second = redivide(case)
    expect (second.pay_now, second.to_recover) == (0, first.to_recover)
    expect second.hold_short == first.hold_short

    case.refunds += second.accounts.map(a => Entry { party: a.party, amount: a.to_recover })
    case.payments += redivide(case).accounts.map(a => Entry { party: a.party, amount: a.pay_now })
    last = redivide(case)
    expect (last.payable, last.to_recover, last.balance) == (0, 0, first.held)
  }
}
