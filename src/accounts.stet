// Sets each party's share against what it has been paid, and says what can be paid now.
import ./cases { Entry }
import ./money { Money }

pub data Account {
  party: Text,
  share: Money,
  paid: Money,  // less what it has paid back
  payable: Money,
  pay_now: Money,  // the part of `payable` that doesn't have to wait for money to be recovered
  to_recover: Money,
}

// If the account is short, the parties are paid in these turns. But what the client lacks of her
// minimum comes before the limited claimants.
pub type Turn = exempt | limited | client | lawyers

// Says whose turn is which. A party that would have several takes the last.
pub data Queue { limited: Set<Text> = Set(), client: Text, minimum: Money = 0, lawyers: Set<Text> }

pub fn Queue.turn_of(self, party: Str) -> Turn {
  if @lawyers.has(party) { return :lawyers }
  if party == @client { return :client }
  if @limited.has(party) { :limited } else { :exempt }
}

pub spec fn Account.is_consistent(self) -> Bool {
  @payable.units == max(@share.units - @paid.units, 0)
    and @to_recover.units == max(@paid.units - @share.units, 0)
    and @pay_now <= @payable
}

pub spec fn cents_in(entries: [Entry]) -> Int { entries.sum(entry => entry.amount.units) }

pub spec fn cents_for(entries: [Entry], party: Str) -> Int {
  entries.sum(entry => if entry.party == party { entry.amount.units } else { 0 })
}

pub spec fn names(entries: [Entry], party: Str) -> Bool {
  any entry in entries { entry.party == party }
}

pub spec fn count_for(accounts: [Account], party: Str) -> Int {
  accounts.count(account => account.party == party)
}

pub spec fn Queue.to_recover_from_lawyers(self, accounts: [Account]) -> Int {
  accounts.sum(account => if @turn_of(account.party) == :lawyers {
    account.to_recover.units
  } else {
    0
  })
}

pub spec fn Queue.payable_in(self, turn: Turn, accounts: [Account]) -> Int {
  accounts.sum(account => if @turn_of(account.party) == turn { account.payable.units } else { 0 })
}

pub spec fn Queue.pay_now_in(self, turn: Turn, accounts: [Account]) -> Int {
  accounts.sum(account => if @turn_of(account.party) == turn { account.pay_now.units } else { 0 })
}

pub spec fn Queue.lacking(self, accounts: [Account]) -> Int {
  accounts.sum(account => if @turn_of(account.party) == :client {
    min(max(@minimum.units - account.paid.units, 0), account.payable.units)
  } else {
    0
  })
}

// What a turn is paid from, if the account has `spare` beyond the hold, and the lawyers have
// `taken` that much of the held fee.
pub spec fn Queue.cents_for(self, turn: Turn, accounts: [Account], spare: Int, taken: Int) -> Int {
  exempt = @payable_in(:exempt, accounts)
  limited = @payable_in(:limited, accounts)
  after_exempt = max(spare + taken - exempt, 0)
  to_limited = min(limited, max(after_exempt - @lacking(accounts), 0))
  match turn {
    :exempt => max(spare + taken, 0)
    :limited => to_limited
    :client => after_exempt - to_limited
    :lawyers => max(spare - exempt - limited - @payable_in(:client, accounts), 0)
  }
}

// Says that each turn's money goes to its accounts in order.
pub spec fn Queue.has_paid(self, accounts: [Account], spare: Int, taken: Int) -> Bool {
  (every turn: Turn {
    @pay_now_in(turn, accounts)
      == min(@payable_in(turn, accounts), @cents_for(turn, accounts, spare, taken))
  })
    and every at, account in accounts {
      turn = @turn_of(account.party)
      left = @cents_for(turn, accounts, spare, taken) - @payable_in(turn, accounts[..at])
      account.pay_now.units == min(account.payable.units, max(left, 0))
    }
}

// Each name once, starting with the one that comes last.
pub spec fn from_the_end(parties: [Text]) -> [Text] {
  first = parties.first() else return []
  rest = from_the_end(parties[1..])
  if rest.has(first) { rest } else { rest + [first] }
}

// The largest amount is 92,233,720,368,547,758.07.
pub spec fn can_add_up(entries: [Entry]) -> Bool { cents_in(entries) <= 9_223_372_036_854_775_807 }

pub type PaymentProblem = unknown_party(Text) | refund_above_payments(Text) | too_large

pub PaymentProblem is Shown {
  fn text(self) -> Text {
    match self {
      :unknown_party(name) => "a payment or refund names \"{name}\", who isn't a party to the case"
      :refund_above_payments(name) => "\"{name}\" has paid back more than they were paid"
      :too_large => "the payments are too large to add up"
    }
  }
}

data Tally { share: Money = 0, paid: Money = 0 }

fn Tally.payable(self) -> Money { max(@share - @paid, 0) }
fn Tally.to_recover(self) -> Money { max(@paid - @share, 0) }
fn Tally.lacking(self, minimum: Money) -> Money { min(max(minimum - @paid, 0), @payable()) }

// What can be paid now in each turn.
data Budget { exempt: Money, limited: Money, client: Money, lawyers: Money }

fn Budget.of(self, turn: Turn) -> edit Money {
  match turn {
    :exempt => @exempt
    :limited => @limited
    :client => @client
    :lawyers => @lawyers
  }
}

// Returns an account for each party, in the order of their last shares. If the money that's left
// can't cover all that's payable, the parties of each turn are paid in that order. `held_fee` is
// what's held of the fee that the lawyers divide.
pub fn reconcile(
  shares: [Entry],
  payments: [Entry],
  refunds: [Entry],
  queue: Queue,
  held_fee: Money,
) -> List<Account> {
  proved require can_add_up(shares)
  claim never panics
  claim succeeds
    == (can_add_up(payments)
      and (every payment in payments { names(shares, payment.party) })
      and every refund in refunds {
        names(shares, refund.party)
          and cents_for(refunds, refund.party) <= cents_for(payments, refund.party)
      })

  claim if succeeds {
    every party: Text {
      count_for(result, party) == if names(shares, party) { 1 } else { 0 }
    }
  }

  claim if succeeds {
    every account in result {
      account.is_consistent()
        and account.share.units == cents_for(shares, account.party)
        and account.paid.units
          == cents_for(payments, account.party) - cents_for(refunds, account.party)
    }
  }

  claim if succeeds {
    result.sum(account => account.share.units) == cents_in(shares)
  }

  claim if succeeds {
    result.sum(account => account.paid.units) == cents_in(payments) - cents_in(refunds)
  }

  claim if succeeds {
    result.sum(account => account.paid.units)
        + result.sum(account => account.payable.units)
        - result.sum(account => account.to_recover.units)
      == cents_in(shares)
  }

  claim if succeeds {
    result.sum(account => account.to_recover.units) <= result.sum(account => account.paid.units)
  }

  claim if succeeds {
    result.map(account => account.party)
      == from_the_end(shares.map(share => share.party)).reversed()
  }

  claim if succeeds {
    spare = cents_in(shares) - cents_in(payments) + cents_in(refunds)
    taken = min(held_fee.units, queue.to_recover_from_lawyers(result))
    queue.has_paid(result, spare, taken)
  }

  var tallies = tally_shares(shares)
  add_payments(edit tallies, payments)
  subtract_refunds(edit tallies, refunds)

  prove every party: Text {
    tallies.entry_list().count(entry => entry.key == party)
      == if tallies.has(party) { 1 } else { 0 }
  }

  parties = tallies.entry_list().reversed()
  prove parties.sum(entry => entry.value.share.units) == cents_in(shares)
  prove parties.sum(entry => entry.value.paid.units) == cents_in(payments) - cents_in(refunds)

  // Held money is in nobody's share, so this leaves it in the account.
  spare = total(shares) - (total(payments) - total(refunds))

  // Held fee that the lawyers have already taken is theirs to put back, so the other parties' money
  // doesn't stand in for it.
  taken = min(held_fee, owed_by_lawyers(parties, queue))
  exempt = owed_to(:exempt, parties, queue)
  limited = owed_to(:limited, parties, queue)
  client = owed_to(:client, parties, queue)
  prove exempt.units + limited.units + client.units <= cents_in(shares)

  for_others: Money = max(spare + taken, 0)
  after_exempt: Money = max(for_others - exempt, 0)
  to_limited: Money = min(limited, max(after_exempt - lacking_of_minimum(parties, queue), 0))
  pay_in_order(parties, queue, Budget {
    exempt: for_others,
    limited: to_limited,
    client: after_exempt - to_limited,
    lawyers: max(spare - (exempt + limited + client), 0),
  })
}

fn owed_to(turn: Turn, tallies: [MapEntry<Text, Tally>], queue: Queue) -> Money {
  proved require tallies.sum(entry => entry.value.share.units) <= Int.max_value()
  claim never panics
  claim result.units == payable_among(tallies, queue, turn)

  tallies.sum(entry => if queue.turn_of(entry.key) == turn { entry.value.payable() } else { 0 })
}

fn owed_by_lawyers(tallies: [MapEntry<Text, Tally>], queue: Queue) -> Money {
  proved require tallies.sum(entry => entry.value.paid.units) <= Int.max_value()
  claim never panics
  claim result.units == overpaid_among(tallies, queue)
  claim result.units <= tallies.sum(entry => entry.value.paid.units)

  tallies.sum(entry => if queue.turn_of(entry.key) == :lawyers {
    entry.value.to_recover()
  } else {
    0
  })
}

// A client who has a claim on the fee waits with the lawyers, so nothing is put first for her.
fn lacking_of_minimum(tallies: [MapEntry<Text, Tally>], queue: Queue) -> Money {
  proved require tallies.sum(entry => entry.value.share.units) <= Int.max_value()
  claim never panics
  claim result.units == lacking_among(tallies, queue)

  prove lacking_among(tallies, queue) <= tallies.sum(entry => entry.value.share.units)
  tallies.sum(entry => if queue.turn_of(entry.key) == :client {
    entry.value.lacking(queue.minimum)
  } else {
    0
  })
}

spec fn payable_among(tallies: [MapEntry<Text, Tally>], queue: Queue, turn: Turn) -> Int {
  tallies.sum(entry => if queue.turn_of(entry.key) == turn {
    entry.value.payable().units
  } else {
    0
  })
}

spec fn overpaid_among(tallies: [MapEntry<Text, Tally>], queue: Queue) -> Int {
  tallies.sum(entry => if queue.turn_of(entry.key) == :lawyers {
    entry.value.to_recover().units
  } else {
    0
  })
}

spec fn lacking_among(tallies: [MapEntry<Text, Tally>], queue: Queue) -> Int {
  tallies.sum(entry => if queue.turn_of(entry.key) == :client {
    entry.value.lacking(queue.minimum).units
  } else {
    0
  })
}

fn total(entries: [Entry]) -> Money {
  proved require can_add_up(entries)
  claim never panics
  claim result.units == cents_in(entries)

  entries.sum(entry => entry.amount)
}

spec fn shares_in(tallies: Map<Text, Tally>) -> Int {
  tallies.entry_list().sum(entry => entry.value.share.units)
}

spec fn paid_in(tallies: Map<Text, Tally>) -> Int {
  tallies.entry_list().sum(entry => entry.value.paid.units)
}

fn tally_shares(shares: [Entry]) -> Map<Text, Tally> {
  proved require can_add_up(shares)
  claim never panics
  claim result.keys() == from_the_end(shares.map(share => share.party))
  claim shares_in(result) == cents_in(shares) and paid_in(result) == 0
  claim every party: Text { result.has(party) == names(shares, party) }
  claim every party, tally in result {
    tally.share.units == cents_for(shares, party) and tally.paid == 0
  }

  var tallies = Map<Text, Tally>()
  for at, share in reverse shares {
    invariant tallies.keys() == from_the_end(shares.map(entry => entry.party)[at..])
    invariant every party: Text { tallies.has(party) == names(shares[at..], party) }
    invariant every party: Text {
      cents_for(shares[at..], party)
        == if tallies.get(party) is some(tally) { tally.share.units } else { 0 }
    }

    prove cents_for(shares[at..], share.party) <= cents_in(shares[at..]) <= cents_in(shares)
    tallies.get_or_insert(share.party, Tally {}).share += share.amount
  }

  tallies
}

// An unknown name is refused, since a misspelled one would leave its party to be paid again.
fn add_payments(edit tallies: Map<Text, Tally>, payments: [Entry]) {
  proved require every _, tally in tallies { tally.paid == 0 }
  claim never panics
  claim succeeds
    == (can_add_up(payments) and every payment in payments { (old tallies).has(payment.party) })
  claim every party: Text { tallies.has(party) == (old tallies).has(party) }
  claim tallies.keys() == (old tallies).keys()
  claim if succeeds {
    shares_in(tallies) == shares_in(old tallies)
      and paid_in(tallies) == paid_in(old tallies) + cents_in(payments)
  }

  claim if succeeds {
    every party, tally in tallies {
      (old tallies).get(party) is some(before)
        and tally.share == before.share
        and tally.paid.units == before.paid.units + cents_for(payments, party)
    }
  }

  var so_far: Money = 0
  for at, payment in payments {
    invariant so_far.units == cents_in(payments[..at])
    invariant every _, tally in tallies { tally.paid <= so_far }

    so_far = so_far.checked_add(payment.amount) else fail PaymentProblem.too_large
    edit tally = tallies.get(payment.party) else fail PaymentProblem.unknown_party(payment.party)
    tally.paid += payment.amount
  }
}

fn subtract_refunds(edit tallies: Map<Text, Tally>, refunds: [Entry]) {
  claim succeeds == every refund in refunds {
    (old tallies).get(refund.party) is some(before)
      and cents_for(refunds, refund.party) <= before.paid.units
  }

  claim every party: Text { tallies.has(party) == (old tallies).has(party) }
  claim tallies.keys() == (old tallies).keys()
  claim if succeeds {
    shares_in(tallies) == shares_in(old tallies)
      and paid_in(tallies) == paid_in(old tallies) - cents_in(refunds)
  }

  claim if succeeds {
    every party, tally in tallies {
      (old tallies).get(party) is some(before)
        and tally.share == before.share
        and tally.paid.units == before.paid.units - cents_for(refunds, party)
    }
  }

  for at, refund in refunds {
    invariant every party: Text { tallies.has(party) == (old tallies).has(party) }
    invariant every party, tally in tallies {
      (old tallies).get(party) is some(before)
        and tally.share == before.share
        and tally.paid.units == before.paid.units - cents_for(refunds[..at], party)
    }

    prove cents_for(refunds[..at + 1], refund.party) <= cents_for(refunds, refund.party)
    edit tally = tallies.get(refund.party) else fail PaymentProblem.unknown_party(refund.party)
    if refund.amount > tally.paid { fail PaymentProblem.refund_above_payments(refund.party) }
    tally.paid -= refund.amount
  }
}

fn pay_in_order(tallies: [MapEntry<Text, Tally>], queue: Queue, budget: Budget) -> List<Account> {
  claim result.size == tallies.size
  claim every party: Text {
    count_for(result, party) == tallies.count(entry => entry.key == party)
  }

  claim every at, account in result {
    account.is_consistent()
      and account.party == tallies[at].key
      and account.share == tallies[at].value.share
      and account.paid == tallies[at].value.paid
  }

  claim result.sum(account => account.paid.units) == tallies.sum(entry => entry.value.paid.units)
  claim result.sum(account => account.paid.units)
      + result.sum(account => account.payable.units)
      - result.sum(account => account.to_recover.units)
    == tallies.sum(entry => entry.value.share.units)
  claim every turn: Turn {
    queue.payable_in(turn, result) == payable_among(tallies, queue, turn)
  }

  claim queue.to_recover_from_lawyers(result) == overpaid_among(tallies, queue)
  claim queue.lacking(result) == lacking_among(tallies, queue)
  claim are_paid_in_order(result, queue, budget)
  claim every turn: Turn {
    queue.pay_now_in(turn, result) == min(budget.of(turn).units, queue.payable_in(turn, result))
  }

  var accounts = List<Account>(), unspent = budget
  for entry in tallies {
    invariant are_paid_in_order(accounts, queue, budget)
    invariant every turn: Turn {
      unspent.of(turn).units == budget.of(turn).units - queue.pay_now_in(turn, accounts)
        and unspent.of(turn).units
          == max(budget.of(turn).units - queue.payable_in(turn, accounts), 0)
    }

    Tally { share, paid } = entry.value
    payable = entry.value.payable()
    edit left = unspent.of(queue.turn_of(entry.key))
    pay_now = min(payable, left)
    left -= pay_now
    accounts.push(Account {
      party: entry.key,
      share,
      paid,
      payable,
      pay_now,
      to_recover: entry.value.to_recover(),
    })
  }

  accounts
}

spec fn are_paid_in_order(accounts: [Account], queue: Queue, budget: Budget) -> Bool {
  every at, account in accounts {
    turn = queue.turn_of(account.party)
    left = budget.of(turn).units - queue.payable_in(turn, accounts[..at])
    account.pay_now.units == min(account.payable.units, max(left, 0))
  }
}
