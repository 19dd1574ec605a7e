import random
import ./cases { Cap, Case, Cost, FeeClaim, FeeShare }
import ./helpers {
  ana_and_hale, brandt, capped_case, disputing_an_expert, entries, flat_claim, insurer,
  listed_split, osei, percent, plain_case, policy_limits, quarrel, waiving,
}
import ./random_cases { some_case_of_either_kind, some_outcome, some_progress, some_ranked_case }

test "a statement with nothing amiss has no warnings" {
  expect text(statements.redivide(plain_case())).ends_with("Can be paid now  100,000.00\n")
}

test "a hold that has already been paid out is pointed out" {
  var case = Case { ..plain_case(), payments: entries([("Firm", 32_000), ("Client", 65_000)]) }
  case.fee_claims = [FeeClaim { lawyer: "Former", share: :amount(10_000), status: :disputed }]
  expect text(statements.redivide(case)).ends_with(
    "The account is 7,000.00 short of what must stay held.\n"
      + "Payments of 3,000.00 wait for money to be recovered.\n"
  )
}

fn quarrel_text(payments: [(Str, Money)]) -> Text { text(statements.redivide(quarrel(payments))) }

test "the lawyers are told what to put back once the others have been paid" {
  put_back = "Once that is paid, the lawyers must put back 12,000.00 to make up the hold.\n"
  expect quarrel_text([("Hale", 30_000)]).ends_with("Can be paid now  60,000.00\n" + put_back)
  expect quarrel_text([("Hale", 35_000)])
    .ends_with(put_back + "Payments of 5,000.00 wait for money to be recovered.\n")
  expect quarrel_text([("Hale", 30_000), ("Ana", 60_000)])
    .ends_with(" 0.00\nThe account is 12,000.00 short of what must stay held.\n")
}

test "demands that can't all be met are pointed out" {
  var case = Case { ..plain_case(), settlement: 4000, repayment_claims: [insurer(1, :not_shared)] }
  case.fee_claims = [FeeClaim { lawyer: "Former", share: :amount(1), status: :agreed }]
  expect text(statements.redivide(case)).ends_with(
    "The costs come to more than the settlement.\n"
      + "Other lawyers ask for more than the whole fee.\n"
      + "The repayment claims come to more than the fee and costs leave.\n"
  )
}

test "the statement ends with what each claimant is left short" {
  expect text(statements.redivide(policy_limits())).ends_with(
    "The repayment claims come to more than the fee and costs leave.\n"
      + "Mercy is left 33,261.69 short.\n"
      + "Lakeside is left 5,147.64 short.\n"
  )
}

// Returns the line under the agreed fee.
fn printed_terms(claim_limit: ClaimLimit?) -> Text {
  text(statements.redivide(Case { ..policy_limits(), claim_limit })).lines()[3]
}

test "the limit's terms are shown" {
  cap = Cap { rate: percent("40%"), of: :settlement }
  expect printed_terms(none) == ""
  expect printed_terms(ClaimLimit { cap })
    == "Limit on claims from rank 1: at most 40% of the settlement"
  expect printed_terms(ClaimLimit { from_rank: 2, client_minimum: 12_000 })
    == "Limit on claims from rank 2: only what leaves the client 12,000.00"
  expect printed_terms(ClaimLimit { from_rank: 2, cap, client_minimum: 5000 })
    == "Limit on claims from rank 2: at most 40% of the settlement, "
      + "and only what leaves the client 5,000.00"
}

test "a minimum of 0 is a limit, and is shown even with no repayment claims" {
  statement =
    statements.redivide(Case { ..ana_and_hale(), claim_limit: ClaimLimit { client_minimum: 0 } })
  expect statement.division.client_share == 40_000
  expect text(statement).lines()[3]
    == "Limit on claims from rank 1: only what leaves the client 0.00"
}

test "what was really waived is shown under the agreed fee" {
  printed = text(statements.redivide(waiving(3000)))
  expect printed.contains("of the settlement\nFee waived by the firm: 3,000.00\n\n")
  expect printed.contains("\nFee of 17,000.00\n")
  expect text(statements.redivide(waiving(25_000))).lines()[3]
    == "Fee waived by the firm: 20,000.00"
}

test "the waiver comes before the limit's terms" {
  expect text(statements.redivide(Case { ..capped_case(), fee_waived: 2000 })).lines()[2..5] == [
    "Agreed fee: 33 1/3% of the settlement",
    "Fee waived by the firm: 2,000.00",
    "Limit on claims from rank 2: at most 50% of the net recovery",
  ]
}

test "no waiver is shown if there was no fee to waive" {
  case = Case { ..waiving(3000), settlement: 3000 }
  expect not text(statements.redivide(case)).contains("waived")
}

// Returns the lines after what can be paid now.
fn warnings(case: Case) -> List<Text> {
  printed = text(statements.redivide(case))
  (_, some(ending)) = printed.cut_text("Can be paid now") else panic("that's always printed")
  ending.lines()[1..].map(line => "{line}")
}

const too_much_asked: Str = "Other lawyers ask for more than the whole fee."

fn waiver_takes(amount: Str) -> Text {
  "The waiver takes {amount} from other lawyers' claims on the fee."
}

fn against_brandt(fee_waived: Money, share: FeeShare = :amount(4000)) -> Case {
  Case { ..ana_and_hale(), fee_waived, fee_claims: [brandt(share)] }
}

test "a waiver that reaches another lawyer's claim is named, and still stands" {
  statement = statements.redivide(against_brandt(25_000))
  expect (statement.division.client_share, statement.held) == (60_000, 0)
  expect statement.division.fee_claims.is_short
  expect warnings(against_brandt(25_000)) == [waiver_takes("4,000.00")]
}

test "a waiver that the firm's share just covers brings no warning" {
  expect statements.redivide(against_brandt(16_000)).held == 4000
  expect warnings(against_brandt(16_000)) == []
  expect warnings(against_brandt(16_000.01)) == [waiver_takes("0.01")]
}

test "claims above the whole fee, and a waiver that cuts them, each bring a warning" {
  var case = against_brandt(3000, share: :percent(percent("100%")))
  case.fee_claims.push(osei())
  expect warnings(case) == [too_much_asked, waiver_takes("3,000.00")]
}

test "the firm's listed claims count toward the whole fee, but aren't other lawyers' claims" {
  expect warnings(listed_split(3000)) == []
  expect warnings(listed_split(3000, hale: :amount(16_000))) == [too_much_asked]
  expect warnings(listed_split(18_000)) == [waiver_takes("3,000.00")]
}

test "claims on the fee may come to more than the largest amount" {
  var case = against_brandt(3000, share: :amount(92_233_720_368_547_758.07))
  case.fee_claims.push(case.fee_claims[0])
  expect warnings(case) == [too_much_asked, waiver_takes("3,000.00")]
}

const may_change: Str = "These amounts may rise or fall when the disputes end."

test "what's left short isn't given as final while a cost is disputed" {
  expect warnings(disputing_an_expert(20_000)) == ["Keystone is left 4,000.00 short.", may_change]
  expect warnings(disputing_an_expert(0)) == ["Keystone is left 14,000.00 short."]
}

test "what's left short isn't given as final while a repayment claim is disputed" {
  var case = capped_case()
  case.repayment_claims[2].disputed = 0.01
  expect warnings(case).last() == may_change
}

test "what's left short is given as final while only the fee is disputed" {
  case = Case { ..against_brandt(0), repayment_claims: [flat_claim("Mercy", 50_000, rank: 2)] }
  expect warnings(case).last() == "Mercy is left 10,000.00 short."
}

test "if nobody is left short, a dispute adds no line" {
  expect warnings(Case { ..disputing_an_expert(20_000), claim_limit: none }) == []
}

test "a name can't add a line to the statement" {
  forged = "X\nMust stay held 0.00"
  expect not text(statements.redivide(Case { ..plain_case(), client: forged })).contains(forged)
}

test "a cost's description can't add a line to the statement" {
  forged = "X\nMust stay held 0.00"
  case = Case { ..plain_case(), costs: [Cost { payee: "Expert", description: forged, amount: 1 }] }
  expect not text(statements.redivide(case)).contains(forged)
}

test "the name of a claimant who's left short can't add a line to the statement" {
  forged = "X\nMust stay held 0.00"
  var case = policy_limits()
  case.repayment_claims[0].claimant = forged
  expect not text(statements.redivide(case)).contains(forged)
}

// Returns the figures under a title, which is aligned with them on the right. A blank is 0.
fn column(lines: [Str], title: Str) -> List<Amount> {
  end = (lines[0].find_bytes(title) else panic("that's a title")) + title.size
  lines[1..].map(line => {
    if line.size < end or line[end - 1] == ' ' { 0 } else { last_figure(line[..end]) }
  })
}

fn last_figure(line: Str) -> Amount {
  word = line.words().last() else panic("the line isn't blank")
  Amount.read(word.replace(",", "")) else panic("that's a figure")
}

test "the printed figures are the statement's, and the shares add up" (seed: u64) {
  var rng = random.new(seed)
  statement = statements.redivide(some_case_of_either_kind(edit rng))
  printed = text(statement)
  blocks = printed.split_text("\n\n").map(block => block.lines())

  waived = blocks[0].filter(line => line.starts_with("Fee waived")).map(line => last_figure(line))
  expect waived == [statement.fee_waived].filter(amount => amount > 0)

  // The last row of shares is their total.
  shares = column(blocks[1], "Share")
  expect shares.last() == statement.settlement
  expect shares[..shares.size - 1].sum() == statement.settlement

  accounts = statement.accounts
  expect blocks[2][1..].map(line => line.cut(' ').0) == accounts.map(account => account.party[..])
  expect column(blocks[2], "Share") == accounts.map(account => account.share)
  expect column(blocks[2], "Paid") == accounts.map(account => account.paid)
  expect column(blocks[2], "To recover") == accounts.map(account => account.to_recover)
  expect column(blocks[2], "Payable") == accounts.map(account => account.payable)
  expect column(blocks[2], "Pay now") == accounts.map(account => account.pay_now)

  Statement { paid, payable, held, to_recover, settlement, balance, pay_now, .. } = statement
  expect blocks[3].map(line => last_figure(line)) == [paid, payable, held, to_recover, settlement]
  expect blocks[4][..3].map(line => last_figure(line)) == [balance, held, pay_now]

  divided = statement.division
  expect printed.contains("short of what must stay held") == (balance < held and pay_now == 0)
  expect printed.contains("the lawyers must put back") == (balance - pay_now < held and pay_now > 0)
  expect printed.contains("wait for money") == (pay_now < payable)
  expect printed.contains("The costs come to more") == divided.costs.is_short
  expect (printed.contains("Other lawyers ask for more") or printed.contains("The waiver takes"))
    == divided.fee_claims.is_short
  expect printed.contains("The repayment claims come to more") == divided.repayment_claims.is_short

  expect printed.ends_with("{may_change}\n") == statement.unmet_may_change

  left_short = blocks[4].filter(line => line.contains(" is left "))
  expect left_short.map(line => line.cut(' ').0) == statement.unmet.map(entry => entry.party[..])
  expect left_short.map(line => last_figure(line.trim_suffix(" short.")))
    == statement.unmet.map(entry => entry.amount)
}

// Returns what other lawyers get of the fee, or have held for them, if the firm isn't listed. No
// cost is left disputed, since that would hold fractions of a cent too.
fn kept_for_other_lawyers(take case: Case) -> Amount {
  firm = copy case.firm
  case.fee_claims.retain(asked => asked.lawyer != firm)
  for edit cost in case.costs { cost.disputed = 0 }
  divided = statements.redivide(case).division
  divided.fee - divided.firm_share
}

test "the lawyers and the waiver are each blamed for just what they cause" (seed: u64) {
  var rng = random.new(seed)
  for _ in 0..10 {
    case = some_case_of_either_kind(edit rng)
    unwaived = Case { ..case, fee_waived: 0 }
    lost = kept_for_other_lawyers(unwaived) - kept_for_other_lawyers(case)

    var expected = List<Text>()
    if statements.redivide(unwaived).division.fee_claims.is_short { expected.push(too_much_asked) }
    if lost > 0 { expected.push(waiver_takes(lost.text().with_commas())) }
    expect warnings(case).filter(line => line.ends_with(" fee.")) == expected
  }
}

test "what's left short stays as printed, unless the statement says it may change" (seed: u64) {
  var rng = random.new(seed)
  for _ in 0..10 {
    case = some_ranked_case(edit rng)
    unmet = statements.redivide(case).unmet
    ended = some_outcome(edit rng, case)
    expect not warnings(ended).has(may_change)
    if unmet.is_empty() {
      expect not warnings(case).has(may_change)
    } else if warnings(case).last() != may_change {
      expect statements.redivide(some_progress(edit rng, case)).unmet == unmet
      expect statements.redivide(ended).unmet == unmet
    }
  }
}
