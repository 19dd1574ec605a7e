// What's set aside for demands: how it adds up, that it covers their undisputed parts, and what it
// leaves of the fund.
part of funds

spec fn Fund.reserved_cents(self, portion: Portion) -> Int {
  if @may_grow { portion.fixed.units } else { @rounded_down(portion) }
}

spec fn Fund.reserved_parts(self, portion: Portion) -> Int {
  if @may_grow { portion.parts } else { 0 }
}

proof fn reserves_add_up(fund: Fund, demands: [Demand]) {
  claim fund.reserved(demands)
    == demands.sum(demand => fund.reserved_cents(demand.full)) * fund.whole
      + fund.amount.units * demands.sum(demand => fund.reserved_parts(demand.full))

  if demands.size > 0 { reserves_add_up(fund, demands[..demands.size - 1]) }
}

// `own` and `theirs` are the demands of two parties, which may be the same one.
proof fn others_have_the_rest(
  fund: Fund,
  demands: [Demand],
  party: Str,
  own: [Demand],
  other: Str,
  theirs: [Demand],
) {
  require identical(own, demands.filter(demand => demand.party == party))
  require identical(theirs, demands.filter(demand => demand.party == other))
  claim fund.reserved_for_neither(demands, party, other)
    == fund.reserved(demands)
      - fund.reserved(own)
      - if party == other { 0 } else { fund.reserved(theirs) }
  claim own.sum(demand => fund.reserved_cents(demand.full))
      + (if party == other { 0 } else { theirs.sum(demand => fund.reserved_cents(demand.full)) })
    <= demands.sum(demand => fund.reserved_cents(demand.full))
  claim own.sum(demand => fund.reserved_parts(demand.full))
      + (if party == other { 0 } else { theirs.sum(demand => fund.reserved_parts(demand.full)) })
    <= demands.sum(demand => fund.reserved_parts(demand.full))
}

pub proof fn cover_is_worth_as_much(fund: Fund, portion: Portion, other: Portion) {
  require portion.covers(other), fund.amount.units <= fund.whole
  claim fund.exact(portion) >= fund.exact(other),
    fund.rounded_down(portion) >= fund.rounded_down(other)
}

spec fn Fund.undisputed(self, demands: [Demand]) -> Int {
  demands.sum(demand => @rounded_down(demand.undisputed))
}

proof fn reserve_covers_undisputed(fund: Fund, demand: Demand) {
  require fund.accepts(demand)
  claim fund.rounded_down(demand.undisputed) * fund.whole <= fund.reserve(demand)
}

proof fn own_undisputed_is_reserved(fund: Fund, demands: [Demand], party: Str) {
  require every demand in demands { fund.accepts(demand) }
  claim fund.undisputed_for(demands, party) * fund.whole
    <= fund.reserved(demands) - fund.reserved_for_others(demands, party)

  if demands.size > 0 {
    reserve_covers_undisputed(fund, demands[demands.size - 1])
    own_undisputed_is_reserved(fund, demands[..demands.size - 1], party)
  }
}

proof fn others_undisputed_is_reserved(fund: Fund, demands: [Demand], party: Str, other: Str) {
  require every demand in demands { fund.accepts(demand) }

  spec undisputed = fund.undisputed(demands)
    - fund.undisputed_for(demands, party)
    - (if other == party { 0 } else { fund.undisputed_for(demands, other) })
  claim 0 <= undisputed
    and undisputed * fund.whole <= fund.reserved_for_neither(demands, party, other)

  if demands.size > 0 {
    reserve_covers_undisputed(fund, demands[demands.size - 1])
    others_undisputed_is_reserved(fund, demands[..demands.size - 1], party, other)
  }
}

proof fn earlier_demands_are_reserved(fund: Fund, demands: [Demand], at: Int) {
  require every demand in demands { fund.accepts(demand) }
  require 0 <= at < demands.size

  spec party = demands[at].party
  claim fund.reserved_for_others(demands, party)
      + fund.undisputed_for(demands[..at], party) * fund.whole
    <= fund.reserved(demands) - fund.reserve(demands[at])

  if at < demands.size - 1 {
    earlier_demands_are_reserved(fund, demands[..demands.size - 1], at)
  } else {
    own_undisputed_is_reserved(fund, demands[..at], party)
  }
}

proof fn left_after_cents(fund: Fund, cents: Int) {
  claim fund.left(cents * fund.whole) == max(fund.amount.units - cents, 0)
}

proof fn left_falls_by_cents(fund: Fund, reserved: Int, cents: Int, more: Int) {
  require cents >= 0, reserved + cents * fund.whole <= more
  claim fund.left(more) <= max(fund.left(reserved) - cents, 0)
}

pub proof fn left_is_between(fund: Fund, reserved: Int, least: Int, most: Int) {
  require least * fund.whole <= reserved <= most * fund.whole
  claim max(fund.amount.units - most, 0) <= fund.left(reserved) <= max(fund.amount.units - least, 0)
}
