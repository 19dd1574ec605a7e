// Lays a statement out for people to read.
import printf
import unicode
import ./cases { ClaimLimit }
import ./division { Line, Section }
import ./fee_shortage { FeeShortage }
import ./money { Amount, Money }
import ./statements { Statement }

type Row = List<Text>

pub fn text(statement: Statement) -> Text {
  parts: List<Text> = [
    heading(statement),
    shares_table(statement),
    accounts_table(statement),
    totals_table(statement),
    advice(statement),
  ]
  parts.join("\n")
}

fn heading(statement: Statement) -> Text {
  base = match statement.basis {
    :gross => "the settlement"
    :net_of_costs => "the settlement less costs"
  }

  "Revised settlement statement for {printf.replace_control_chars(statement.client)}\n"
    + "Stage reached: {statement.stage.title}\n"
    + "Agreed fee: {statement.rate} of {base}\n"
    + waiver_line(statement.fee_waived)
    + (statement.claim_limit.map(limit_line) else "")
}

fn waiver_line(waived: Money) -> Text {
  if waived == 0 { "" } else { "Fee waived by the firm: {figure(waived)}\n" }
}

fn limit_line(limit: ClaimLimit) -> Text {
  var terms = List<Text>()
  if limit.cap is some(cap) {
    base = match cap.of {
      :net_recovery => "the net recovery"
      :settlement => "the settlement"
    }

    terms.push("at most {cap.rate} of {base}")
  }

  if limit.client_minimum is some(minimum) {
    terms.push("only what leaves the client {figure(minimum)}")
  }

  "Limit on claims from rank {limit.from_rank}: {terms.join(", and ")}\n"
}

fn shares_table(statement: Statement) -> Text {
  divided = statement.division
  var rows: List<Row> = [["", "Claimed", "Reduced by", "Legal costs", "Share"]]
  rows += section_rows("Costs", divided.costs)
  rows.push(["Fee of {figure(divided.fee)}"])
  rows.push(share_row("  {statement.firm}", divided.firm_share))
  rows += line_rows(divided.fee_claims)
  rows += section_rows("Repayment claims", divided.repayment_claims)
  rows.push(["Client"])
  rows.push(share_row("  {statement.client}", divided.client_share))
  rows.push(share_row("Settlement", statement.settlement))
  lay_out(rows)
}

fn section_rows(title: Str, section: Section) -> List<Row> {
  if section.lines.is_empty() { return [] }
  title_rows: List<Row> = [[title]]
  title_rows + line_rows(section)
}

fn line_rows(section: Section) -> List<Row> {
  var rows = section.lines.map(line => line_row(line))
  if section.held > 0 { rows.push(share_row("  Held", section.held)) }
  rows
}

fn line_row(line: Line) -> Row {
  [
    if line.description.is_blank() {
      "  {line.party}"
    } else {
      "  {line.party}: {line.description}"
    },
    figure(line.claimed),
    figure_or_blank(line.reduction),
    figure_or_blank(line.legal_costs),
    figure(line.share),
  ]
}

fn share_row(label: Str, share: Money) -> Row { [label, "", "", "", figure(share)] }

fn accounts_table(statement: Statement) -> Text {
  var rows: List<Row> = [["", "Share", "Paid", "To recover", "Payable", "Pay now"]]
  for account in statement.accounts {
    rows.push([
      account.party,
      figure(account.share),
      figure(account.paid),
      figure_or_blank(account.to_recover),
      figure_or_blank(account.payable),
      if account.payable > 0 { figure(account.pay_now) } else { "" },
    ])
  }

  lay_out(rows)
}

fn totals_table(statement: Statement) -> Text {
  lay_out([
    ["Paid", figure(statement.paid)],
    ["Payable", figure(statement.payable)],
    ["Held", figure(statement.held)],
    ["Less to recover", figure(statement.to_recover)],
    ["Settlement", figure(statement.settlement)],
  ])
}

fn advice(statement: Statement) -> Text {
  Statement { balance, held, payable, pay_now, hold_short, division: divided, .. } = statement
  var lines = lay_out([
    ["In the account", figure(balance)],
    ["Must stay held", figure(held)],
    ["Can be paid now", figure(pay_now)],
  ])
  if hold_short > 0 and pay_now > 0 {
    lines.add(
      "Once that is paid, the lawyers must put back {figure(hold_short)} to make up the hold.\n"
    )
  } else if hold_short > 0 {
    lines.add("The account is {figure(hold_short)} short of what must stay held.\n")
  }

  if pay_now < payable {
    lines.add("Payments of {figure(payable - pay_now)} wait for money to be recovered.\n")
  }

  if divided.costs.is_short { lines.add("The costs come to more than the settlement.\n") }
  lines.add(fee_warnings(fee_shortage.causes_in(statement)))
  if divided.repayment_claims.is_short {
    lines.add("The repayment claims come to more than the fee and costs leave.\n")
  }

  for entry in statement.unmet {
    lines.add("{printf.replace_control_chars(entry.party)} is left {figure(entry.amount)} short.\n")
  }

  if statement.unmet_may_change {
    lines.add("These amounts may rise or fall when the disputes end.\n")
  }

  lines
}

fn fee_warnings(shortage: FeeShortage) -> Text {
  var lines = ""
  if shortage.claims_exceed_fee {
    lines.add("Other lawyers ask for more than the whole fee.\n")
  }

  if shortage.taken_by_waiver > 0 {
    taken = figure(shortage.taken_by_waiver)
    lines.add("The waiver takes {taken} from other lawyers' claims on the fee.\n")
  }

  lines
}

fn lay_out(rows: [Row]) -> Text {
  unicode.format_table(rows, [:left, :right, :right, :right, :right, :right])
}

fn figure(amount: Amount) -> Text { amount.text().with_commas() }

fn figure_or_blank(amount: Money) -> Text {
  if amount == 0 { "" } else { figure(amount) }
}
