// The proof that a split promises nobody more than they get as the disputes end.
part of funds

pub spec fn Fund.can_become(self, later: Fund) -> Bool {
  later.whole == @whole and if @may_grow { later.amount >= @amount } else { later == self }
}

// Says that, of this fund, the later demand asks for no more and has no less that's undisputed.
pub spec fn Fund.is_narrowed(self, demand: Demand, later: Demand) -> Bool {
  later.party == demand.party
    and @exact(later.full) <= @exact(demand.full)
    and @exact(later.undisputed) >= @exact(demand.undisputed)
}

// No reserve grows faster than its fund, so their total doesn't either, and what they leave over
// can only grow. What's waived can change only if it was the whole fund, which left nothing to
// fall.
pub proof fn shares_never_fall(
  fund: Fund,
  demands: [Demand],
  waiver: Waiver?,
  later: Fund,
  ended: [Demand],
  later_waiver: Waiver?,
) {
  require fund.can_become(later), ended.size == demands.size
  require later_waiver == waiver or waived(waiver) == fund.amount.units
  require every at, demand in demands { later.is_narrowed(demand, ended[at]) }
  claim later.rest(ended, later_waiver) >= fund.rest(demands, waiver)
  claim every party: Text {
    later.certain_total(ended, party, later_waiver) >= fund.certain_total(demands, party, waiver)
  }

  prove every at, demand in demands { slack(fund, demand, later, ended[at]) >= 0 } by {
    reserve_keeps_pace(fund, demand, later, ended[at])
  }

  slack_adds_up(fund, demands, later, ended)
  remainder_never_falls(fund, fund.reserved(demands), later, later.reserved(ended))
  prove every at, demand in demands {
    later.rounded_down(ended[at].undisputed) >= fund.rounded_down(demand.undisputed)
  } by {
    worth_never_falls(fund, demand.undisputed, later, ended[at].undisputed)
  }

  prove every party: Text {
    later.certain_total(ended, party, later_waiver) >= fund.certain_total(demands, party, waiver)
  } by {
    if later_waiver == waiver {
      left_for_never_falls(fund, demands, later, ended, party, waiver)
    } else {
      whole_waiver_leaves_nothing(fund, demands, party, waiver)
    }
  }
}

proof fn left_for_never_falls(
  fund: Fund,
  demands: [Demand],
  later: Fund,
  ended: [Demand],
  party: Str,
  waiver: Waiver?,
) {
  require fund.can_become(later), ended.size == demands.size
  require every at, demand in demands {
    ended[at].party == demand.party and slack(fund, demand, later, ended[at]) >= 0
  }

  claim later.left_for(ended, party, waiver) >= fund.left_for(demands, party, waiver)

  others_leave_no_less(fund, demands, later, ended, party, party)
  if waiver is some(given) {
    others_leave_no_less(fund, demands, later, ended, party, given.party)
  }
}

proof fn others_leave_no_less(
  fund: Fund,
  demands: [Demand],
  later: Fund,
  ended: [Demand],
  party: Str,
  other: Str,
) {
  require fund.can_become(later), ended.size == demands.size
  require every at, demand in demands {
    ended[at].party == demand.party and slack(fund, demand, later, ended[at]) >= 0
  }

  spec reserved = fund.reserved_for_neither(demands, party, other)
  spec later_reserved = later.reserved_for_neither(ended, party, other)
  claim later.left(later_reserved) >= fund.left(reserved)

  slack_of_others_adds_up(fund, demands, later, ended, party, other)
  remainder_never_falls(fund, reserved, later, later_reserved)
}

// This isn't negative if the later reserve is no larger a fraction of its fund than the first was.
spec fn slack(fund: Fund, demand: Demand, later: Fund, ended: Demand) -> Int {
  later.amount.units * fund.reserve(demand) - fund.amount.units * later.reserve(ended)
}

proof fn reserve_keeps_pace(fund: Fund, demand: Demand, later: Fund, ended: Demand) {
  require fund.can_become(later), later.is_narrowed(demand, ended)
  claim slack(fund, demand, later, ended) >= 0

  if fund.may_grow {
    prove fund.amount.units * later.exact(demand.full)
      <= later.amount.units * fund.exact(demand.full)
  }
}

proof fn worth_never_falls(fund: Fund, portion: Portion, later: Fund, larger: Portion) {
  require later.whole == fund.whole, later.amount >= fund.amount
  require later.exact(larger) >= later.exact(portion)
  claim later.rounded_down(larger) >= fund.rounded_down(portion)
}

proof fn slack_adds_up(fund: Fund, demands: [Demand], later: Fund, ended: [Demand]) {
  require ended.size == demands.size
  require every at, demand in demands { slack(fund, demand, later, ended[at]) >= 0 }
  claim fund.amount.units * later.reserved(ended) <= later.amount.units * fund.reserved(demands)

  if demands.size > 0 {
    slack_adds_up(fund, demands[..demands.size - 1], later, ended[..ended.size - 1])
  }
}

proof fn slack_of_others_adds_up(
  fund: Fund,
  demands: [Demand],
  later: Fund,
  ended: [Demand],
  party: Str,
  other: Str,
) {
  require ended.size == demands.size
  require every at, demand in demands {
    ended[at].party == demand.party and slack(fund, demand, later, ended[at]) >= 0
  }

  claim fund.amount.units * later.reserved_for_neither(ended, party, other)
    <= later.amount.units * fund.reserved_for_neither(demands, party, other)

  if demands.size > 0 {
    slack_of_others_adds_up(
      fund,
      demands[..demands.size - 1],
      later,
      ended[..ended.size - 1],
      party,
      other,
    )
  }
}

proof fn remainder_never_falls(fund: Fund, taken: Int, later: Fund, taken_later: Int) {
  require fund.can_become(later), taken >= 0
  require fund.amount.units * taken_later <= later.amount.units * taken
  claim later.left(taken_later) >= fund.left(taken)

  exact_remainder_never_falls(fund.amount.units, taken, later.amount.units, taken_later, fund.whole)
}

proof fn exact_remainder_never_falls(
  amount: Int,
  taken: Int,
  later: Int,
  taken_later: Int,
  whole: Int,
) {
  require 0 <= amount <= later, taken >= 0, whole >= 1, amount * taken_later <= later * taken
  claim max(later * whole - taken_later, 0) >= max(amount * whole - taken, 0)

  if amount * whole > taken {
    // The remainder is at least as large a fraction as before, of a fund that's at least as large.
    prove amount * (later * whole - taken_later) >= later * (amount * whole - taken)
    prove later * (amount * whole - taken) >= amount * (amount * whole - taken)
  }
}
