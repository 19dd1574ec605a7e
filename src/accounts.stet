// Adds up each party's account, by setting its shares against what it has been paid.
import ./cases { Entry }
import ./money { Money }

part proofs/accounts

pub data Account {
  party: Text,
  share: Money,
  paid: Money,  // less what it has paid back
  payable: Money,
  pay_now: Money,  // the part of `payable` that doesn't have to wait for money to be recovered
  to_recover: Money,
}

pub spec fn Account.is_consistent(self) -> Bool {
  @payable.units == max(@share.units - @paid.units, 0)
    and @to_recover.units == max(@paid.units - @share.units, 0)
    and @pay_now <= @payable
}

pub spec fn cents_in(entries: [Entry]) -> Int { entries.sum(entry => entry.amount.units) }

pub spec fn cents_for(entries: [Entry], party: Str) -> Int {
  entries.sum(entry => if entry.party == party { entry.amount.units } else { 0 })
}

pub spec fn names(entries: [Entry], party: Str) -> Bool {
  any entry in entries { entry.party == party }
}

pub spec fn count_for(accounts: [Account], party: Str) -> Int {
  accounts.count(account => account.party == party)
}

// Each name once, starting with the one that comes last.
pub spec fn from_the_end(parties: [Text]) -> [Text] {
  first = parties.first() else return []
  rest = from_the_end(parties[1..])
  if rest.has(first) { rest } else { rest + [first] }
}

// The largest amount is 92,233,720,368,547,758.07.
pub spec fn can_add_up(entries: [Entry]) -> Bool { cents_in(entries) <= 9_223_372_036_854_775_807 }

pub type PaymentProblem = unknown_party(Text) | refund_above_payments(Text) | too_large

pub PaymentProblem is Shown {
  fn text(self) -> Text {
    match self {
      :unknown_party(name) => "a payment or refund names \"{name}\", who isn't a party to the case"
      :refund_above_payments(name) => "\"{name}\" has paid back more than they were paid"
      :too_large => "the payments are too large to add up"
    }
  }
}

data Tally { share: Money = 0, paid: Money = 0 }

// Returns an account for each party, in the order of their last shares. Each `pay_now` is left at
// 0, for paying.stet to fill in.
pub fn add_up(shares: [Entry], payments: [Entry], refunds: [Entry]) -> List<Account> {
  proved require can_add_up(shares)
  claim never panics
  claim succeeds
    == (can_add_up(payments)
      and (every payment in payments { names(shares, payment.party) })
      and every refund in refunds {
        names(shares, refund.party)
          and cents_for(refunds, refund.party) <= cents_for(payments, refund.party)
      })

  claim if succeeds {
    every party: Text {
      count_for(result, party) == if names(shares, party) { 1 } else { 0 }
    }
  }

  claim if succeeds {
    every account in result {
      account.is_consistent()
        and account.share.units == cents_for(shares, account.party)
        and account.paid.units
          == cents_for(payments, account.party) - cents_for(refunds, account.party)
    }
  }

  claim if succeeds {
    result.sum(account => account.share.units) == cents_in(shares)
  }

  claim if succeeds {
    result.sum(account => account.paid.units) == cents_in(payments) - cents_in(refunds)
  }

  claim if succeeds {
    result.sum(account => account.paid.units)
        + result.sum(account => account.payable.units)
        - result.sum(account => account.to_recover.units)
      == cents_in(shares)
  }

  claim if succeeds {
    result.sum(account => account.to_recover.units) <= result.sum(account => account.paid.units)
      and result.sum(account => account.payable.units) <= cents_in(shares)
  }

  claim if succeeds { can_be_totaled(result) }
  claim if succeeds {
    result.map(account => account.party)
      == from_the_end(shares.map(share => share.party)).reversed()
  }

  var tallies = tally_shares(shares)
  add_payments(edit tallies, payments)
  subtract_refunds(edit tallies, refunds)
  added_up = accounts_from(tallies)
  proof differences_add_up(added_up)
  added_up
}

// The sums of the accounts' figures.
pub data Totals { paid: Money, payable: Money, pay_now: Money, to_recover: Money }

pub spec fn can_be_totaled(accounts: [Account]) -> Bool {
  (every account in accounts { account.pay_now <= account.payable })
    and accounts.sum(account => account.paid.units) <= Int.max_value()
    and accounts.sum(account => account.payable.units) <= Int.max_value()
    and accounts.sum(account => account.to_recover.units) <= Int.max_value()
}

pub fn totals_of(accounts: [Account]) -> Totals {
  proved require can_be_totaled(accounts)
  claim never panics
  claim result.paid.units == accounts.sum(account => account.paid.units)
  claim result.payable.units == accounts.sum(account => account.payable.units)
  claim result.pay_now.units == accounts.sum(account => account.pay_now.units)
  claim result.to_recover.units == accounts.sum(account => account.to_recover.units)

  prove accounts.sum(account => account.pay_now.units)
    <= accounts.sum(account => account.payable.units)
  Totals {
    paid: accounts.sum(account => account.paid),
    payable: accounts.sum(account => account.payable),
    pay_now: accounts.sum(account => account.pay_now),
    to_recover: accounts.sum(account => account.to_recover),
  }
}

spec fn shares_in(tallies: Map<Text, Tally>) -> Int {
  tallies.entry_list().sum(entry => entry.value.share.units)
}

spec fn paid_in(tallies: Map<Text, Tally>) -> Int {
  tallies.entry_list().sum(entry => entry.value.paid.units)
}

fn tally_shares(shares: [Entry]) -> Map<Text, Tally> {
  proved require can_add_up(shares)
  claim never panics
  claim result.keys() == from_the_end(shares.map(share => share.party))
  claim shares_in(result) == cents_in(shares) and paid_in(result) == 0
  claim every party: Text { result.has(party) == names(shares, party) }
  claim every party, tally in result {
    tally.share.units == cents_for(shares, party) and tally.paid == 0
  }

  var tallies = Map<Text, Tally>()
  for at, share in reverse shares {
    invariant tallies.keys() == from_the_end(shares.map(entry => entry.party)[at..])
    invariant every party: Text { tallies.has(party) == names(shares[at..], party) }
    invariant every party: Text {
      cents_for(shares[at..], party)
        == if tallies.get(party) is some(tally) { tally.share.units } else { 0 }
    }

    prove cents_for(shares[at..], share.party) <= cents_in(shares[at..]) <= cents_in(shares)
    tallies.get_or_insert(share.party, Tally {}).share += share.amount
  }

  tallies
}

// An unknown name is refused, since a misspelled one would leave its party to be paid again.
fn add_payments(edit tallies: Map<Text, Tally>, payments: [Entry]) {
  proved require every _, tally in tallies { tally.paid == 0 }
  claim never panics
  claim succeeds
    == (can_add_up(payments) and every payment in payments { (old tallies).has(payment.party) })
  claim every party: Text { tallies.has(party) == (old tallies).has(party) }
  claim tallies.keys() == (old tallies).keys()
  claim if succeeds {
    shares_in(tallies) == shares_in(old tallies)
      and paid_in(tallies) == paid_in(old tallies) + cents_in(payments)
  }

  claim if succeeds {
    every party, tally in tallies {
      (old tallies).get(party) is some(before)
        and tally.share == before.share
        and tally.paid.units == before.paid.units + cents_for(payments, party)
    }
  }

  var so_far: Money = 0
  for at, payment in payments {
    invariant so_far.units == cents_in(payments[..at])
    invariant every _, tally in tallies { tally.paid <= so_far }

    so_far = so_far.checked_add(payment.amount) else fail PaymentProblem.too_large
    edit tally = tallies.get(payment.party) else fail PaymentProblem.unknown_party(payment.party)
    tally.paid += payment.amount
  }
}

fn subtract_refunds(edit tallies: Map<Text, Tally>, refunds: [Entry]) {
  claim succeeds == every refund in refunds {
    (old tallies).get(refund.party) is some(before)
      and cents_for(refunds, refund.party) <= before.paid.units
  }

  claim every party: Text { tallies.has(party) == (old tallies).has(party) }
  claim tallies.keys() == (old tallies).keys()
  claim if succeeds {
    shares_in(tallies) == shares_in(old tallies)
      and paid_in(tallies) == paid_in(old tallies) - cents_in(refunds)
  }

  claim if succeeds {
    every party, tally in tallies {
      (old tallies).get(party) is some(before)
        and tally.share == before.share
        and tally.paid.units == before.paid.units - cents_for(refunds, party)
    }
  }

  for at, refund in refunds {
    invariant every party: Text { tallies.has(party) == (old tallies).has(party) }
    invariant every party, tally in tallies {
      (old tallies).get(party) is some(before)
        and tally.share == before.share
        and tally.paid.units == before.paid.units - cents_for(refunds[..at], party)
    }

    prove cents_for(refunds[..at + 1], refund.party) <= cents_for(refunds, refund.party)
    edit tally = tallies.get(refund.party) else fail PaymentProblem.unknown_party(refund.party)
    if refund.amount > tally.paid { fail PaymentProblem.refund_above_payments(refund.party) }
    tally.paid -= refund.amount
  }
}

// The tallies are in the reverse order of the parties' last shares.
fn accounts_from(tallies: Map<Text, Tally>) -> List<Account> {
  claim never panics
  claim result.map(account => account.party) == tallies.keys().reversed()
  claim every party: Text {
    count_for(result, party) == if tallies.has(party) { 1 } else { 0 }
  }

  claim every account in result {
    account.is_consistent()
      and tallies.get(account.party) == Tally { share: account.share, paid: account.paid }
  }

  claim result.sum(account => account.share.units) == shares_in(tallies)
  claim result.sum(account => account.paid.units) == paid_in(tallies)

  tallies.entry_list().reversed().map(entry => entry.value.account_for(entry.key))
}

fn Tally.account_for(self, party: Str) -> Account {
  Account {
    party,
    share: @share,
    paid: @paid,
    payable: max(@share - @paid, 0),
    pay_now: 0,
    to_recover: max(@paid - @share, 0),
  }
}
