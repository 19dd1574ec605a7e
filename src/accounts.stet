// Sets each party's share against what it has been paid, and says what can be paid now.
import ./cases { Entry }
import ./money { Money }

pub data Account {
  party: Text,
  share: Money,
  paid: Money,  // less what it has paid back
  payable: Money,
  pay_now: Money,  // the part of `payable` that doesn't have to wait for money to be recovered
  to_recover: Money,
}

pub type PaymentProblem = unknown_party(Text) | refund_above_payments(Text) | too_large

pub PaymentProblem is Shown {
  fn text(self) -> Text {
    match self {
      :unknown_party(name) => "a payment or refund names \"{name}\", who isn't a party to the case"
      :refund_above_payments(name) => "\"{name}\" has paid back more than they were paid"
      :too_large => "the payments are too large to add up"
    }
  }
}

data Tally { share: Money = 0, paid: Money = 0 }

// Returns an account for each party. If the money that's left can't cover all that's payable, the
// parties are paid in the order of their last shares. So a lawyer who advanced a cost doesn't take
// a fee ahead of the client.
pub fn reconcile(shares: [Entry], payments: [Entry], refunds: [Entry]) -> List<Account> {
  var tallies = tally_shares(shares)
  add_payments(edit tallies, payments)
  subtract_refunds(edit tallies, refunds)

  // Held money is in nobody's share, so this leaves it in the account.
  available = max(total(shares) - (total(payments) - total(refunds)), 0)
  pay_in_order(tallies.entry_list().reversed(), available)
}

pub fn total(entries: [Entry]) -> Money { entries.sum(entry => entry.amount) }

fn tally_shares(shares: [Entry]) -> Map<Text, Tally> {
  var tallies = Map<Text, Tally>()
  for share in reverse shares {
    tallies.get_or_insert(share.party, Tally {}).share += share.amount
  }

  tallies
}

// An unknown name is refused, since a misspelled one would leave its party to be paid again.
fn add_payments(edit tallies: Map<Text, Tally>, payments: [Entry]) {
  var so_far: Money = 0
  for payment in payments {
    so_far = so_far.checked_add(payment.amount) else fail PaymentProblem.too_large
    edit tally = tallies.get(payment.party) else fail PaymentProblem.unknown_party(payment.party)
    tally.paid += payment.amount
  }
}

fn subtract_refunds(edit tallies: Map<Text, Tally>, refunds: [Entry]) {
  for refund in refunds {
    edit tally = tallies.get(refund.party) else fail PaymentProblem.unknown_party(refund.party)
    if refund.amount > tally.paid { fail PaymentProblem.refund_above_payments(refund.party) }
    tally.paid -= refund.amount
  }
}

fn pay_in_order(tallies: [MapEntry<Text, Tally>], available: Money) -> List<Account> {
  var accounts = List<Account>(), left = available
  for entry in tallies {
    Tally { share, paid } = entry.value
    payable = max(share - paid, 0)
    pay_now = min(payable, left)
    left -= pay_now
    accounts.push(Account {
      party: entry.key,
      share,
      paid,
      payable,
      pay_now,
      to_recover: max(paid - share, 0),
    })
  }

  accounts
}
