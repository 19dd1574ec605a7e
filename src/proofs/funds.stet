// The proof that a split promises nobody more than they get as the disputes end.
part of funds

// A party's shares come to this.
pub spec fn Fund.certain_total(self, demands: [Demand], party: Str, waiver: Waiver?) -> Int {
  min(@undisputed_for(demands, party), @left_for(demands, party, waiver))
}

pub spec fn Fund.can_become(self, later: Fund) -> Bool {
  later.whole == @whole and if @may_grow { later.amount >= @amount } else { later == self }
}

// Says that, of this fund, the later demand asks for no more and has no less that's undisputed.
pub spec fn Fund.is_narrowed(self, demand: Demand, later: Demand) -> Bool {
  later.party == demand.party
    and @exact(later.full) <= @exact(demand.full)
    and @exact(later.undisputed) >= @exact(demand.undisputed)
}

// No reserve grows faster than its fund, so their total doesn't either, and what they leave over
// can only grow. What's waived can change only if it was the whole fund, which left nothing to
// fall.
pub proof fn shares_never_fall(
  fund: Fund,
  demands: [Demand],
  waiver: Waiver?,
  later: Fund,
  ended: [Demand],
  later_waiver: Waiver?,
) {
  require fund.can_become(later), ended.size == demands.size
  require later_waiver == waiver or waived(waiver) == fund.amount.units
  require every at, demand in demands { later.is_narrowed(demand, ended[at]) }
  claim later.rest(ended, later_waiver) >= fund.rest(demands, waiver)
  claim every party: Text {
    later.certain_total(ended, party, later_waiver) >= fund.certain_total(demands, party, waiver)
  }

  prove every at, demand in demands { slack(fund, demand, later, ended[at]) >= 0 } by {
    reserve_keeps_pace(fund, demand, later, ended[at])
  }

  slack_adds_up(fund, demands, later, ended)
  remainder_never_falls(fund, fund.reserved(demands), later, later.reserved(ended))
  prove every at, demand in demands {
    later.rounded_down(ended[at].undisputed) >= fund.rounded_down(demand.undisputed)
  } by {
    worth_never_falls(fund, demand.undisputed, later, ended[at].undisputed)
  }

  prove every party: Text {
    later.certain_total(ended, party, later_waiver) >= fund.certain_total(demands, party, waiver)
  } by {
    others_leave_no_less(fund, demands, later, ended, party, party)
    if waiver is some(given) {
      others_leave_no_less(fund, demands, later, ended, party, given.party)
    }
  }
}

proof fn others_leave_no_less(
  fund: Fund,
  demands: [Demand],
  later: Fund,
  ended: [Demand],
  party: Str,
  other: Str,
) {
  require fund.can_become(later), ended.size == demands.size
  require every at, demand in demands {
    ended[at].party == demand.party and slack(fund, demand, later, ended[at]) >= 0
  }

  spec reserved = fund.reserved_for_neither(demands, party, other)
  spec later_reserved = later.reserved_for_neither(ended, party, other)
  claim later.left(later_reserved) >= fund.left(reserved)

  slack_of_others_adds_up(fund, demands, later, ended, party, other)
  remainder_never_falls(fund, reserved, later, later_reserved)
}

// This isn't negative if the later reserve is no larger a fraction of its fund than the first was.
spec fn slack(fund: Fund, demand: Demand, later: Fund, ended: Demand) -> Int {
  later.amount.units * fund.reserve(demand) - fund.amount.units * later.reserve(ended)
}

proof fn reserve_keeps_pace(fund: Fund, demand: Demand, later: Fund, ended: Demand) {
  require fund.can_become(later), later.is_narrowed(demand, ended)
  claim slack(fund, demand, later, ended) >= 0

  if fund.may_grow {
    prove fund.amount.units * later.exact(demand.full)
      <= later.amount.units * fund.exact(demand.full)
  }
}

proof fn worth_never_falls(fund: Fund, portion: Portion, later: Fund, larger: Portion) {
  require later.whole == fund.whole, later.amount >= fund.amount
  require later.exact(larger) >= later.exact(portion)
  claim later.rounded_down(larger) >= fund.rounded_down(portion)
}

proof fn slack_adds_up(fund: Fund, demands: [Demand], later: Fund, ended: [Demand]) {
  require ended.size == demands.size
  require every at, demand in demands { slack(fund, demand, later, ended[at]) >= 0 }
  claim fund.amount.units * later.reserved(ended) <= later.amount.units * fund.reserved(demands)

  if demands.size > 0 {
    slack_adds_up(fund, demands[..demands.size - 1], later, ended[..ended.size - 1])
  }
}

proof fn slack_of_others_adds_up(
  fund: Fund,
  demands: [Demand],
  later: Fund,
  ended: [Demand],
  party: Str,
  other: Str,
) {
  require ended.size == demands.size
  require every at, demand in demands {
    ended[at].party == demand.party and slack(fund, demand, later, ended[at]) >= 0
  }

  claim fund.amount.units * later.reserved_for_neither(ended, party, other)
    <= later.amount.units * fund.reserved_for_neither(demands, party, other)

  if demands.size > 0 {
    slack_of_others_adds_up(
      fund,
      demands[..demands.size - 1],
      later,
      ended[..ended.size - 1],
      party,
      other,
    )
  }
}

proof fn remainder_never_falls(fund: Fund, taken: Int, later: Fund, taken_later: Int) {
  require fund.can_become(later), taken >= 0
  require fund.amount.units * taken_later <= later.amount.units * taken
  claim later.left(taken_later) >= fund.left(taken)

  exact_remainder_never_falls(fund.amount.units, taken, later.amount.units, taken_later, fund.whole)
}

proof fn exact_remainder_never_falls(
  amount: Int,
  taken: Int,
  later: Int,
  taken_later: Int,
  whole: Int,
) {
  require 0 <= amount <= later, taken >= 0, whole >= 1, amount * taken_later <= later * taken
  claim max(later * whole - taken_later, 0) >= max(amount * whole - taken, 0)

  if amount * whole > taken {
    // The remainder is at least as large a fraction as before, of a fund that's at least as large.
    prove amount * (later * whole - taken_later) >= later * (amount * whole - taken)
    prove later * (amount * whole - taken) >= amount * (amount * whole - taken)
  }
}

spec fn Fund.reserved_cents(self, portion: Portion) -> Int {
  if @may_grow { portion.fixed.units } else { @rounded_down(portion) }
}

spec fn Fund.reserved_parts(self, portion: Portion) -> Int {
  if @may_grow { portion.parts } else { 0 }
}

proof fn reserves_add_up(fund: Fund, demands: [Demand]) {
  claim fund.reserved(demands)
    == demands.sum(demand => fund.reserved_cents(demand.full)) * fund.whole
      + fund.amount.units * demands.sum(demand => fund.reserved_parts(demand.full))

  if demands.size > 0 { reserves_add_up(fund, demands[..demands.size - 1]) }
}

// `own` and `theirs` are the demands of two parties, which may be the same one.
proof fn others_have_the_rest(
  fund: Fund,
  demands: [Demand],
  party: Str,
  own: [Demand],
  other: Str,
  theirs: [Demand],
) {
  require identical(own, demands.filter(demand => demand.party == party))
  require identical(theirs, demands.filter(demand => demand.party == other))

  spec left_out = if party == other { own } else { own + theirs }
  claim fund.reserved_for_neither(demands, party, other)
    == fund.reserved(demands) - fund.reserved(left_out)
  claim left_out.sum(demand => fund.reserved_cents(demand.full))
    <= demands.sum(demand => fund.reserved_cents(demand.full))
  claim left_out.sum(demand => fund.reserved_parts(demand.full))
    <= demands.sum(demand => fund.reserved_parts(demand.full))
}

// A waiver costs a party no more than its amount, and the party that waives loses all of that.
pub proof fn waiver_costs_at_most_itself(
  fund: Fund,
  demands: [Demand],
  party: Str,
  waiver: Waiver?,
) {
  spec unwaived = fund.left(fund.reserved_for_others(demands, party))
  spec left = fund.left_for(demands, party, waiver)
  claim max(unwaived - waived(waiver), 0) <= left <= unwaived
  claim waiver?.party != party or left == max(unwaived - waived(waiver), 0)

  if waiver is some(given) {
    left_falls_by_cents(
      fund,
      fund.reserved_for_neither(demands, party, given.party),
      0,
      fund.reserved_for_others(demands, party),
    )
  }
}

// A demand has at least what it would if all the other demands were other parties'.
pub proof fn share_is_at_least_what_all_leave(
  fund: Fund,
  demands: [Demand],
  at: Int,
  waiver: Waiver?,
) {
  require every demand in demands { fund.accepts(demand) }
  require 0 <= at < demands.size
  claim fund.certain_share(demands, at, waiver) >= min(
    fund.rounded_down(demands[at].undisputed),
    max(fund.left(fund.reserved(demands) - fund.reserve(demands[at])) - waived(waiver), 0),
  )

  spec party = demands[at].party
  spec earlier = fund.undisputed_for(demands[..at], party)
  waiver_costs_at_most_itself(fund, demands, party, waiver)
  earlier_demands_are_reserved(fund, demands, at)
  left_falls_by_cents(
    fund,
    fund.reserved_for_others(demands, party),
    earlier,
    fund.reserved(demands) - fund.reserve(demands[at]),
  )
}

// A waiver that the rest covers changes no share.
pub proof fn rest_shields_the_shares(fund: Fund, demands: [Demand], waiver: Waiver) {
  require every demand in demands { fund.accepts(demand) }

  spec unwaived = Waiver { ..waiver, amount: 0 }
  claim waiver.amount.units > fund.rest(demands, unwaived) or every at in 0..demands.size {
    fund.certain_share(demands, at, waiver) == fund.certain_share(demands, at, unwaived)
  }

  if 0 < waiver.amount.units <= fund.rest(demands, unwaived) {
    prove every at, demand in demands {
      fund.certain_share(demands, at, waiver) == fund.rounded_down(demand.undisputed)
        and fund.certain_share(demands, at, unwaived) == fund.rounded_down(demand.undisputed)
    } by {
      share_is_at_least_what_all_leave(fund, demands, at, waiver)
      left_falls_by_cents(
        fund,
        fund.reserved(demands) - fund.reserve(demand),
        fund.rounded_down(demand.undisputed),
        fund.reserved(demands),
      )
    }
  }
}

// The rest is part of what's left for the party that waives, after its own shares.
pub proof fn rest_is_the_waivers(fund: Fund, demands: [Demand], waiver: Waiver) {
  require every demand in demands { fund.accepts(demand) }
  claim fund.rest(demands, waiver) + fund.certain_total(demands, waiver.party, waiver)
    <= fund.left_for(demands, waiver.party, waiver)

  own_undisputed_is_reserved(fund, demands, waiver.party)
  left_falls_by_cents(
    fund,
    fund.reserved_for_others(demands, waiver.party),
    fund.undisputed_for(demands, waiver.party),
    fund.reserved(demands),
  )
}

// While anything is left for the party that waives, the waiver changes no other party's share.
pub proof fn own_part_shields_the_others(fund: Fund, demands: [Demand], at: Int, waiver: Waiver) {
  require every demand in demands { fund.accepts(demand) }
  require 0 <= at < demands.size, demands[at].party != waiver.party
  require fund.left_for(demands, waiver.party, waiver) > 0
  claim fund.certain_share(demands, at, waiver)
    == fund.certain_share(demands, at, Waiver { ..waiver, amount: 0 })

  spec party = demands[at].party
  spec own = fund.undisputed_for(demands, party)
  spec neither = fund.reserved_for_neither(demands, party, waiver.party)
  spec all_others = fund.reserved_for_others(demands, waiver.party)
  own_undisputed_is_reserved(fund, demands, party)
  prove all_others - neither == fund.reserved(demands) - fund.reserved_for_others(demands, party)
  left_falls_by_cents(fund, neither, own, all_others)
  prove fund.undisputed_for(demands[..at + 1], party) <= own
}

proof fn left_falls_by_cents(fund: Fund, reserved: Int, cents: Int, more: Int) {
  require cents >= 0, reserved + cents * fund.whole <= more
  claim fund.left(more) <= max(fund.left(reserved) - cents, 0)
}

proof fn earlier_demands_are_reserved(fund: Fund, demands: [Demand], at: Int) {
  require every demand in demands { fund.accepts(demand) }
  require 0 <= at < demands.size

  spec party = demands[at].party
  claim fund.reserved_for_others(demands, party)
      + fund.undisputed_for(demands[..at], party) * fund.whole
    <= fund.reserved(demands) - fund.reserve(demands[at])

  if at < demands.size - 1 {
    earlier_demands_are_reserved(fund, demands[..demands.size - 1], at)
  } else {
    own_undisputed_is_reserved(fund, demands[..at], party)
  }
}

spec fn Fund.undisputed(self, demands: [Demand]) -> Int {
  demands.sum(demand => @rounded_down(demand.undisputed))
}

proof fn own_undisputed_is_reserved(fund: Fund, demands: [Demand], party: Str) {
  require every demand in demands { fund.accepts(demand) }
  claim fund.undisputed_for(demands, party) * fund.whole
    <= fund.reserved(demands) - fund.reserved_for_others(demands, party)

  if demands.size > 0 {
    reserve_covers_undisputed(fund, demands[demands.size - 1])
    own_undisputed_is_reserved(fund, demands[..demands.size - 1], party)
  }
}

proof fn reserve_covers_undisputed(fund: Fund, demand: Demand) {
  require fund.accepts(demand)
  claim fund.rounded_down(demand.undisputed) * fund.whole <= fund.reserve(demand)
}

pub proof fn cover_is_worth_as_much(fund: Fund, portion: Portion, other: Portion) {
  require portion.covers(other), fund.amount.units <= fund.whole
  claim fund.exact(portion) >= fund.exact(other),
    fund.rounded_down(portion) >= fund.rounded_down(other)
}

// A fund that can't grow is divided in whole cents.
proof fn whole_cents_are_reserved(fund: Fund, demands: [Demand], waiver: Waiver?) {
  require every demand in demands { fund.accepts(demand) }

  spec asked = fund.asked(demands)
  claim fund.may_grow or fund.left(fund.reserved(demands)) == max(fund.amount.units - asked, 0)
  claim fund.may_grow or every at, demand in demands {
    fund.certain_share(demands, at, waiver) >= min(
      fund.rounded_down(demand.undisputed),
      max(fund.amount.units - waived(waiver) - asked + fund.rounded_down(demand.full), 0),
    )
  }

  if not fund.may_grow {
    reserves_add_up(fund, demands)
    prove fund.reserved(demands) == asked * fund.whole
    left_after_cents(fund, asked)
    prove every demand in demands {
      fund.left(fund.reserved(demands) - fund.reserve(demand))
        == max(fund.amount.units - asked + fund.rounded_down(demand.full), 0)
    } by {
      left_after_cents(fund, asked - fund.rounded_down(demand.full))
    }

    prove every at, demand in demands {
      fund.certain_share(demands, at, waiver) >= min(
        fund.rounded_down(demand.undisputed),
        max(fund.left(fund.reserved(demands) - fund.reserve(demand)) - waived(waiver), 0),
      )
    } by {
      share_is_at_least_what_all_leave(fund, demands, at, waiver)
    }
  }
}

proof fn left_after_cents(fund: Fund, cents: Int) {
  claim fund.left(cents * fund.whole) == max(fund.amount.units - cents, 0)
}

// The shares and the rest never come to more than there is, so what's held is never negative.
proof fn shares_fit(fund: Fund, demands: [Demand], waiver: Waiver?, shares: [Money]) {
  require every demand in demands { fund.accepts(demand) }
  require shares.size == demands.size, waived(waiver) <= fund.amount.units
  require every at, share in shares { share.units == fund.certain_share(demands, at, waiver) }
  claim shares.sum(share => share.units) + fund.rest(demands, waiver)
    <= fund.amount.units - waived(waiver)

  if waiver is some(given) {
    shares_fit_after_waiver(fund, demands, given, shares)
  } else if demands.first() is some(first) {
    // The shares would be the same if one of the parties waived nothing.
    spec nothing = Waiver { party: first.party, amount: 0 }
    prove every at, demand in demands {
      fund.left_for(demands, demand.party, nothing) == fund.left_for(demands, demand.party, none)
    } by {
      waiver_costs_at_most_itself(fund, demands, demand.party, nothing)
    }

    shares_fit_after_waiver(fund, demands, nothing, shares)
  }
}

proof fn shares_fit_after_waiver(fund: Fund, demands: [Demand], waiver: Waiver, shares: [Money]) {
  require every demand in demands { fund.accepts(demand) }
  require shares.size == demands.size, waiver.amount <= fund.amount
  require every at, share in shares { share.units == fund.certain_share(demands, at, waiver) }
  claim shares.sum(share => share.units) + fund.rest(demands, waiver)
    <= fund.amount.units - waiver.amount.units

  first_shares_fit(fund, demands, waiver, shares, demands.size)

  // The rest leaves room for all that's undisputed, and the party that waives for the others'.
  spec others = fund.undisputed(demands) - fund.undisputed_for(demands, waiver.party)
  own_undisputed_is_reserved(fund, demands, waiver.party)
  others_undisputed_is_reserved(fund, demands, waiver.party, waiver.party)
  waiver_costs_at_most_itself(fund, demands, waiver.party, waiver)
  left_falls_by_cents(fund, 0, others, fund.reserved_for_others(demands, waiver.party))
}

// A share above 0 leaves enough for the undisputed part of every demand before it, but for those of
// the party that waives.
proof fn first_shares_fit(
  fund: Fund,
  demands: [Demand],
  waiver: Waiver,
  shares: [Money],
  count: Int,
) {
  require every demand in demands { fund.accepts(demand) }
  require shares.size == demands.size, 0 <= count <= demands.size, waiver.amount <= fund.amount
  require every at, share in shares { share.units == fund.certain_share(demands, at, waiver) }

  spec waiving = fund.undisputed_for(demands[..count], waiver.party)
  claim shares[..count].sum(share => share.units)
      - min(waiving, fund.left_for(demands, waiver.party, waiver))
    <= min(fund.undisputed(demands[..count]) - waiving, fund.amount.units - waiver.amount.units)

  if count > 0 {
    spec at = count - 1
    spec party = demands[at].party
    first_shares_fit(fund, demands, waiver, shares, at)
    if party != waiver.party {
      spec others = fund.undisputed(demands[..at])
        - fund.undisputed_for(demands[..at], party)
        - fund.undisputed_for(demands[..at], waiver.party)
      others_undisputed_is_reserved(fund, demands[..at], party, waiver.party)
      left_falls_by_cents(fund, 0, others, fund.reserved_for_neither(demands, party, waiver.party))
    }
  }
}

proof fn others_undisputed_is_reserved(fund: Fund, demands: [Demand], party: Str, other: Str) {
  require every demand in demands { fund.accepts(demand) }

  spec undisputed = fund.undisputed(demands)
    - fund.undisputed_for(demands, party)
    - (if other == party { 0 } else { fund.undisputed_for(demands, other) })
  claim 0 <= undisputed
    and undisputed * fund.whole <= fund.reserved_for_neither(demands, party, other)

  if demands.size > 0 {
    reserve_covers_undisputed(fund, demands[demands.size - 1])
    others_undisputed_is_reserved(fund, demands[..demands.size - 1], party, other)
  }
}

pub proof fn left_is_between(fund: Fund, reserved: Int, least: Int, most: Int) {
  require least * fund.whole <= reserved <= most * fund.whole
  claim max(fund.amount.units - most, 0) <= fund.left(reserved) <= max(fund.amount.units - least, 0)
}

// Says that a demand on this fund is what the terms let the party ask for.
pub spec fn Fund.stands_for(self, demand: Demand, ask: Ask) -> Bool {
  @accepts(demand)
    and ask.party == demand.party
    and ask.undisputed == @rounded_down(demand.undisputed)
    and ask.full == @rounded_down(demand.full)
    and ask.full * @whole <= @reserve(demand) <= (ask.full + ask.margin) * @whole
    and ask.margin >= 0
}

// If a party's shares are each its part of these cents, they add up to the cents, as far as it asks
// for them. If some are more, so is their total.
pub proof fn first_shares_add_up(
  fund: Fund,
  demands: [Demand],
  shares: [Money],
  party: Str,
  cents: Int,
  count: Int,
) {
  require shares.size == demands.size, 0 <= count <= demands.size, cents >= 0
  require every at, demand in demands {
    demand.party != party
      or fund.share_of(demands, at, cents)
        <= shares[at].units
        <= fund.rounded_down(demand.undisputed)
  }

  spec undisputed = fund.undisputed_for(demands[..count], party)
  spec total =
    range_list(0, count).sum(at => if demands[at].party == party { shares[at].units } else { 0 })
  claim min(undisputed, cents) <= total <= undisputed
  claim total == min(undisputed, cents) or any at, demand in demands {
    demand.party == party and shares[at].units > fund.share_of(demands, at, cents)
  }

  if count > 0 {
    first_shares_add_up(fund, demands, shares, party, cents, count - 1)
  }
}
