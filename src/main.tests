// These tests run the real main on a simulated machine.
import random
import server/scenarios { CommandResult, run_command, start_command }
import ./cases { RepaymentClaim }
import ./helpers { ana_and_hale, disputing_an_expert, flat_claim }
import ./random_cases { some_case_of_either_kind }

const example: Str = embed "../examples/reduced-claim.json"
const example_statement: Str = embed "../examples/reduced-claim.txt"
const open_disputes: Str = embed "../examples/open-disputes.json"
const open_disputes_statement: Str = embed "../examples/open-disputes.txt"
const policy_limits: Str = embed "../examples/policy-limits.json"
const policy_limits_statement: Str = embed "../examples/policy-limits.txt"

fn with_tool(scene: fn()) {
  scenarios.run(main, autostart: false, files: [("case", example)], scene)
}

test "the example's statement is printed, from a file or standard input" with scenarios {
  with_tool(() => {
    expect run_command("case") == CommandResult { stdout: example_statement }
    expect run_command(each("", "-"), input: example) == CommandResult { stdout: example_statement }
  })
}

test "a case with a disputed cost, a net fee and a refund is read and printed" with scenarios {
  with_tool(() => {
    expect run_command("", input: open_disputes)
      == CommandResult { stdout: open_disputes_statement }
  })
}

test "a case with ranks and a limit is read, and its statement shows them" with scenarios {
  with_tool(() => {
    expect run_command("", input: policy_limits)
      == CommandResult { stdout: policy_limits_statement }
  })
}

test "any case and its statement pass through JSON unchanged" (seed: u64) {
  var rng = random.new(seed)
  case = some_case_of_either_kind(edit rng)
  output = render(json.encode(case).bytes, as_json: true)
  expect json.decode_strict<statements.Statement>(output) == statements.redivide(case)
}

test "the statement can be written as JSON" with scenarios {
  with_tool(() => {
    result = run_command("--json case")
    expect result.exit_code == 0

    statement = json.decode_strict<statements.Statement>(result.stdout)
    expect (statement.paid, statement.payable, statement.held, statement.to_recover)
      == (106_800, 39_500, 11_200, 7500)
    expect result.stdout.contains(`"rate": "33 1/3%"`)
    expect result.stdout.contains(`"hold_short": 0.00`)
    expect result.stdout.contains(`"unmet": []`)
    expect result.stdout.contains(`"fee_waived": 0.00`)
  })
}

test "if the example's firm has taken the held fee, the others can be paid that much more" {
  input = example.replace("38500", "58500")
  statement = json.decode_strict<statements.Statement>(render(input, as_json: true))
  expect statement.hold_short == 10_000
  expect statement.accounts.filter(a => a.pay_now > 0).map(a => (a.party, a.pay_now))
    == [("Dr. Lindqvist", 1500), ("Mercy Hospital", 4800), ("Ana Rivera", 15_700)]
  expect render(input, as_json: false).ends_with(
    "In the account   23,200.00\nMust stay held   11,200.00\nCan be paid now  22,000.00\n"
      + "Once that is paid, the lawyers must put back 10,000.00 to make up the hold.\n"
      + "Payments of 7,500.00 wait for money to be recovered.\n"
  )
}

test "a statement that was saved without hold_short can still be read" {
  statement = statements.redivide(json.decode_strict<Case>(example))
  saved = json.encode(statement).replace(`,"hold_short":0.00`, "")
  expect not saved.contains("hold_short")
  expect json.decode_strict<statements.Statement>(saved) == statement
}

test "a statement that was saved without unmet can still be read" {
  statement = statements.redivide(json.decode_strict<Case>(example))
  saved = json.encode(statement).replace(`,"unmet":[]`, "").replace(`,"unmet_may_change":false`, "")
  expect not saved.contains("unmet")
  expect json.decode_strict<statements.Statement>(saved) == statement
}

test "a statement that was saved without fee_waived can still be read" {
  statement = statements.redivide(json.decode_strict<Case>(example))
  saved = json.encode(statement).replace(`,"fee_waived":0.00`, "")
  expect not saved.contains("fee_waived")
  expect json.decode_strict<statements.Statement>(saved) == statement
}

test "a statement that was saved without unmet_may_change has it false" {
  statement = statements.redivide(disputing_an_expert(20_000))
  saved = json.encode(statement).replace(`,"unmet_may_change":true`, "")
  expect not saved.contains("unmet_may_change")
  expect json.decode_strict<statements.Statement>(saved)
    == statements.Statement { ..statement, unmet_may_change: false }
}

fn run_with_waiver(options: Str, waiver: Str) -> CommandResult {
  run_command(options, input: example.replace(`"costs":`, `"fee_waived": ` + waiver + `, "costs":`))
}

test "a waiver is read, and one of 0 changes nothing" with scenarios {
  with_tool(() => {
    expect run_with_waiver("", "3000").stdout.contains("\nFee waived by the firm: 3,000.00\n")
    expect run_with_waiver("--json", "3000").stdout.contains(`"fee_waived": 3000.00`)
    expect run_with_waiver("", "0") == CommandResult { stdout: example_statement }
    expect run_with_waiver("--json", "0") == run_command("--json case")
  })
}

test "a negative waiver is refused" with scenarios {
  with_tool(() => {
    expect run_with_waiver("", "-1")
      == CommandResult { exit_code: 1, stderr: `redivide: "fee_waived": can't be negative` + "\n" }
  })
}

test "the JSON gives each party that's left short, and the amount" {
  expect json.encode(statements.redivide(json.decode_strict<Case>(policy_limits))).contains(
    `"unmet":[{"party":"Mercy Hospital","amount":35173.20},`
      + `{"party":"Lakeside Chiropractic","amount":5443.47}]`
  )
}

test "the JSON says whether the amounts left short may change" {
  disputed = policy_limits.replace("42000", `42000, "disputed": 1000`)
  expect render(disputed, as_json: true).contains(`"unmet_may_change": true`)
  expect render(policy_limits, as_json: true).contains(`"unmet_may_change": false`)
}

// Changes one piece of the example, and returns the message that it's refused with.
fn refusal(piece: Str, replacement: Str, case: Str = example) -> Text {
  result = run_command("", input: case.replace(piece, replacement))
  expect result.exit_code == 1 and result.stdout == ""
  result.stderr.trim_prefix("redivide: ").trim_suffix("\n")
}

test "a mistake in the case is named, and no statement is printed" with scenarios {
  with_tool(() => {
    expect refusal(`"disputed":`, `"dispute":`).contains("dispute isn't allowed here")
    expect refusal("8500 ", "8500.005 ")
      == `"costs[0].amount": must have at most 2 digits after the point`
    expect refusal("1500 ", "-1500 ") == `"costs[1].amount": can't be negative`
    expect refusal("150000", "0") == `"settlement": must be more than 0`
    expect refusal("150000", "1e30") == `"settlement": is out of range`
    expect refusal("J. Brandt", " ") == `"fee_claims[0].lawyer": can't be blank`
    expect refusal("20%", "120%").contains("must be a percentage from 0% to 100%")
    expect refusal("09-14", "02-30") == `"settled_on": must be a date, such as 2026-01-02`
    expect refusal(`, "status": "disputed"`, "") == `"fee_claims[0].status": is needed`
    expect refusal("18000", "31000") == `"repayment_claims[0]": reduced_to is more than the amount`
    expect refusal("1200", "6001")
      == `"repayment_claims[1]": the disputed part is more than what's still claimed`
    expect refusal("1500 ", `1500, "disputed": 1501`)
      == `"costs[1]": the disputed part is more than the cost`
    expect refusal("trial_begun", "pre_suit")
      == "the agreement has two rates for the stage pre_suit"
    expect refusal("38500", "92233720368547758.07") == "the payments are too large to add up"
    expect refusal(`"party": "Ana`, `"party": "A.`)
      == `a payment or refund names "A. Rivera", who isn't a party to the case`
    expect refusal("payments", "refunds")
      == `"Hale & Okafor" has paid back more than they were paid`
  })
}

test "a mistake in the ranks is named" with scenarios {
  with_tool(() => {
    lakeside = `6500, "legal_costs": "not_shared"`
    expect refusal(lakeside + `, "rank": 2`, lakeside, policy_limits)
      == `a claim by "Lakeside Chiropractic" has no rank, though another has one or there's a claim_limit`
    expect refusal(`"Medicare"`, `"Mercy Hospital"`, policy_limits)
      == `the claims by "Mercy Hospital" have two different ranks`
    expect refusal(`"rank": 1`, each(`"rank": 0`, `"rank": -1`), policy_limits)
      == `"repayment_claims[2].rank": must be at least 1`
    expect refusal(`"rank": 1`, `"rank": 1.5`, policy_limits).contains("whole number")
  })
}

test "a claim that's reduced to 0 needs a rank if another has one" with scenarios {
  repayment_claims: List<RepaymentClaim> = [
    flat_claim("Mercy", 5000, rank: 1),
    RepaymentClaim { ..flat_claim("Keystone", 5000), reduced_to: 0 },
  ]
  input = json.encode(Case { ..ana_and_hale(), repayment_claims })
  message = `a claim by "Keystone" has no rank, though another has one or there's a claim_limit`
  with_tool(() => {
    expect run_command("", input: input)
      == CommandResult { exit_code: 1, stderr: "redivide: {message}\n" }
  })
}

test "a mistake in the limit is named" with scenarios {
  with_tool(() => {
    unranked = policy_limits.replace(`, "rank": 2`, "")
    expect refusal(`, "rank": 1`, "", unranked)
      == `a claim by "Mercy Hospital" has no rank, though another has one or there's a claim_limit`
    expect refusal(`"from_rank": 2`, `"from_rank": 0`, policy_limits)
      == `"claim_limit.from_rank": must be at least 1`
    expect refusal(`, "cap": { "rate": "50%", "of": "net_recovery" }`, "", policy_limits)
      == `"claim_limit": needs a cap or a client_minimum`
    expect refusal(`, "of": "net_recovery"`, "", policy_limits) == `"claim_limit.cap.of": is needed`
    expect refusal(`"from_rank": 2`, `"client_minimum": -1`, policy_limits)
      == `"claim_limit.client_minimum": can't be negative`
  })
}

test "names that look alike are both given, as they were written" with scenarios {
  with_tool(() => {
    why = " differ only in capitals or white space"
    expect refusal(`"claimant": "Keystone Health"`, `"claimant": "Mercy Hospital "`)
      == `the names "Mercy Hospital " and "Mercy Hospital"` + why
    expect refusal("Dr. Lindqvist", "MERCY  HOSPITAL")
      == `the names "MERCY  HOSPITAL" and "Mercy Hospital"` + why
    expect refusal("Dr. Lindqvist", "hale & okafor")
      == `the names "Hale & Okafor" and "hale & okafor"` + why
    expect refusal("Hale & Okafor", "Ana Rivera")
      == `the client and the firm are both named "Ana Rivera"`

    input =
      example.replace("Keystone Health", "Clínica Ávila").replace("Mercy Hospital", "CLÍNICA ÁVILA")
    expect run_command("", input: input) == CommandResult {
      exit_code: 1,
      stderr: `redivide: the names "Clínica Ávila" and "CLÍNICA ÁVILA"` + "{why}\n",
    }
  })
}

test "a dispute can't be dropped by a field that's repeated or null" with scenarios {
  with_tool(() => {
    expect refusal("1200", `1200, "disputed": 0`) == `"repayment_claims[1].disputed": appears twice`
    expect refusal("1200", "null") == `"repayment_claims[1].disputed": is null`
  })
}

test "an agreement with no rate for the stage is refused" with scenarios {
  with_tool(() => {
    expect run_command("", input: open_disputes.replace("pre_suit", "suit_filed"))
      == CommandResult {
        exit_code: 1,
        stderr: "redivide: the agreement has no rate for the stage pre_suit or an earlier one\n",
      }
  })
}

test "a damaged case is refused or still balances" (position: u16, new_byte: u8?) {
  var input = copy example.bytes
  index = Int(position) % input.size
  if new_byte is some(byte) { input[index] = byte } else { input.truncate(index) }
  statement = statements.redivide(json.decode_strict<Case>(input)) catch _ { return }
  expect statement.paid + statement.payable + statement.held - statement.to_recover
    == statement.settlement
}

test "a missing file is reported, and there's help" with scenarios {
  with_tool(() => {
    expect run_command("x")
      == CommandResult { exit_code: 2, stderr: "redivide: \"x\": no such file or folder\n" }
    expect run_command("--help").stdout.contains("usage")
  })
}

test "a reader that goes away ends the tool with 141" with scenarios {
  with_tool(() => {
    process = start_command("case")
    process.close_output()
    expect process.wait_for_exit(1m) == 141
  })
}
