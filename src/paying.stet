// Chooses who's paid first, when the account can't cover all that's payable. Each sum that a Queue
// works out is checked against the spec function of the same name in terms.stet.
import ./accounts { Account, can_be_totaled, count_for, totals_of }
import ./cases { Case }
import ./money { Money }
import ./rank_terms
import ./terms

part proofs/paying

// The parties are paid in these turns, and one that would have several takes the last. But what the
// client lacks of her minimum comes before the limited claimants.
pub type Turn =
  | outside_limit  // those owed costs, and the claimants that no limit covers
  | limited        // the claimants that the case's limit covers
  | client
  | lawyers  // the firm, and every party with a claim on the fee

// Fills in what each party can be paid now. `held_fee` is the part of the hold that's from the fee.
pub fn fill_in_pay_now(case: Case, take accounts: List<Account>, held_fee: Money) -> List<Account> {
  proved require can_be_totaled(accounts)
  claim never panics
  claim differ_only_in_pay_now(old accounts, result)
  claim have_the_same_totals(old accounts, result) by { totals_are_the_same(old accounts, result) }
  claim terms.are_paid_in_turn(held_fee.units, case, result)
  claim terms.all_is_paid_out(held_fee.units, case, result) by {
    budgets_are_spent(case, held_fee.units, result)
  }

  queue = Queue(case)
  paid = queue.pay_in_order(accounts, queue.budget(accounts, held_fee))
  proof budgets_are_the_same(case, held_fee.units, old accounts, paid)
  paid
}

pub spec fn differ_only_in_pay_now(before: [Account], after: [Account]) -> Bool {
  after.size == before.size and every at, account in after {
    account == Account { ..before[at], pay_now: account.pay_now }
  }
}

pub spec fn have_the_same_totals(before: [Account], after: [Account]) -> Bool {
  after.map(account => account.party) == before.map(account => account.party)
    and (every party: Text { count_for(after, party) == count_for(before, party) })
    and after.sum(account => account.paid.units) == before.sum(account => account.paid.units)
    and after.sum(account => account.payable.units) == before.sum(account => account.payable.units)
    and after.sum(account => account.to_recover.units)
      == before.sum(account => account.to_recover.units)
}

// Says whose turn is which.
type Queue { case: read Case, lawyers: Set<Text>, limited: Set<Text> }
  claim every name: Text { @lawyers.has(name) == terms.is_lawyer(@case, name) }
  claim every name: Text {
    @limited.has(name) == rank_terms.has_limited_claim(@case, name)
  }

fn Queue.new(case: Case) -> Queue {
  claim result.case == case

  var lawyers = Set<Text>(), limited = Set<Text>()
  for asked in case.fee_claims { lawyers.add(asked.lawyer) }
  lawyers.add(case.firm)
  if case.claim_limit is some(limit) {
    for asked in case.repayment_claims {
      if asked.rank is some(rank) and rank >= limit.from_rank { limited.add(asked.claimant) }
    }
  }

  Queue { case, lawyers, limited }
}

fn Queue.turn_of(self, party: Str) -> Turn {
  claim result == terms.turn_of(@case, party)

  if @lawyers.has(party) { return :lawyers }
  if party == @case.client { return :client }
  if @limited.has(party) { :limited } else { :outside_limit }
}

fn Queue.payable_in(self, turn: Turn, accounts: [Account]) -> Money {
  proved require can_be_totaled(accounts)
  claim never panics
  claim result.units == terms.payable_in(turn, @case, accounts)

  prove terms.payable_in(turn, @case, accounts) <= accounts.sum(account => account.payable.units)
  accounts.sum(account => if @turn_of(account.party) == turn { account.payable } else { 0 })
}

fn Queue.to_recover_from_lawyers(self, accounts: [Account]) -> Money {
  proved require can_be_totaled(accounts)
  claim never panics
  claim result.units == terms.to_recover_from_lawyers(@case, accounts)

  prove terms.to_recover_from_lawyers(@case, accounts)
    <= accounts.sum(account => account.to_recover.units)
  accounts.sum(account => if @turn_of(account.party) == :lawyers { account.to_recover } else { 0 })
}

// A client who has a claim on the fee waits with the lawyers, so nothing is put first for her.
fn Queue.lacking_of_minimum(self, accounts: [Account]) -> Money {
  proved require can_be_totaled(accounts)
  claim never panics
  claim result.units == terms.lacking_of_minimum(@case, accounts)

  minimum = @case.claim_limit?.client_minimum else 0
  accounts.sum(account => if @turn_of(account.party) == :client {
    min(max(minimum - account.paid, 0), account.payable)
  } else {
    0
  })
}

// What can be paid now in each turn.
data Budget { outside_limit: Money, limited: Money, client: Money, lawyers: Money }

fn Budget.of(self, turn: Turn) -> edit Money {
  match turn {
    :outside_limit => @outside_limit
    :limited => @limited
    :client => @client
    :lawyers => @lawyers
  }
}

fn Queue.budget(self, accounts: [Account], held_fee: Money) -> Budget {
  proved require can_be_totaled(accounts)
  claim never panics
  claim every turn: Turn {
    result.of(turn).units == terms.budget(turn, held_fee.units, @case, accounts)
  }

  // Held money is in nobody's share, so this is what the account has beyond the hold.
  totals = totals_of(accounts)
  spare = totals.payable - totals.to_recover

  outside_limit = @payable_in(:outside_limit, accounts)
  limited = @payable_in(:limited, accounts)
  client = @payable_in(:client, accounts)
  proof others_have_three_turns(@case, accounts)

  // Held fee that the lawyers have already taken is theirs to put back, so the other parties' money
  // doesn't stand in for it.
  taken = min(held_fee, @to_recover_from_lawyers(accounts))
  for_others: Money = max(spare + taken, 0)
  left: Money = max(for_others - outside_limit, 0)
  to_limited: Money = min(limited, max(left - @lacking_of_minimum(accounts), 0))
  Budget {
    outside_limit: for_others,
    limited: to_limited,
    client: left - to_limited,
    lawyers: max(max(spare, 0) - (outside_limit + limited + client), 0),
  }
}

// Gives each turn's budget to its accounts, in order.
fn Queue.pay_in_order(self, take accounts: List<Account>, budget: Budget) -> List<Account> {
  claim never panics
  claim differ_only_in_pay_now(old accounts, result)
  claim every at, account in result {
    turn = terms.turn_of(@case, account.party)
    left = budget.of(turn).units - terms.payable_in(turn, @case, (old accounts)[..at])
    account.pay_now.units == min(account.payable.units, max(left, 0))
  }

  var unspent = budget
  for at, edit account in accounts {
    invariant every turn: Turn {
      unspent.of(turn).units
        == max(budget.of(turn).units - terms.payable_in(turn, @case, (old accounts)[..at]), 0)
    }

    edit left = unspent.of(@turn_of(account.party))
    account.pay_now = min(account.payable, left)
    left -= account.pay_now
  }

  accounts
}
