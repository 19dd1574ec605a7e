// The proof that what's set aside for demands is within a cent each of what their asks in
// terms.stet come to.
part of funds

// Says that a demand on this fund is what the terms let the party ask for.
pub spec fn Fund.stands_for(self, demand: Demand, ask: Ask) -> Bool {
  @accepts(demand)
    and ask.party == demand.party
    and ask.undisputed == @rounded_down(demand.undisputed)
    and ask.full == @rounded_down(demand.full)
    and ask.full * @whole <= @reserve(demand) <= (ask.full + ask.margin) * @whole
    and ask.margin >= 0
}

pub spec fn left_among(asks: [Ask], fund: Fund, waiver: Waiver?, party: Str) -> Int {
  unwaived = fund.amount.units - terms.asked_by_others(asks, party)
  given = waiver else return unwaived
  min(
    unwaived,
    fund.amount.units - given.amount.units - terms.asked_by_neither(asks, party, given.party),
  )
}

pub proof fn left_is_near_asks(
  fund: Fund,
  demands: [Demand],
  waiver: Waiver?,
  asks: [Ask],
  party: Str,
) {
  require asks.size == demands.size, every at, ask in asks { fund.stands_for(demands[at], ask) }

  spec left = left_among(asks, fund, waiver, party)
  spec margin = terms.margin_of_others(asks, party)
  claim fund.undisputed_for(demands, party) == terms.undisputed_for(asks, party)
  claim max(left - margin, 0) <= fund.left_for(demands, party, waiver) <= max(left, 0)

  spec others = terms.asked_by_others(asks, party)
  others_are_near_asks(fund, demands, asks, party, party)
  left_is_between(fund, fund.reserved_for_others(demands, party), others, others + margin)
  if waiver is some(given) {
    spec neither = terms.asked_by_neither(asks, party, given.party)
    spec reserved = fund.reserved_for_neither(demands, party, given.party)
    others_are_near_asks(fund, demands, asks, party, given.party)
    left_is_between(fund, reserved, neither, neither + margin)
  }
}

proof fn others_are_near_asks(fund: Fund, demands: [Demand], asks: [Ask], party: Str, other: Str) {
  require asks.size == demands.size, every at, ask in asks { fund.stands_for(demands[at], ask) }

  spec excess = fund.reserved_for_neither(demands, party, other)
    - terms.asked_by_neither(asks, party, other) * fund.whole
  claim fund.undisputed_for(demands, party) == terms.undisputed_for(asks, party)
  claim 0 <= excess <= terms.margin_of_others(asks, party) * fund.whole

  if asks.size > 0 {
    others_are_near_asks(fund, demands[..demands.size - 1], asks[..asks.size - 1], party, other)
  }
}

pub proof fn reserves_are_near_asks(fund: Fund, demands: [Demand], asks: [Ask]) {
  require asks.size == demands.size, every at, ask in asks { fund.stands_for(demands[at], ask) }

  spec asked = asks.sum(ask => ask.full)
  spec excess = fund.reserved(demands) - asked * fund.whole
  claim asked == fund.asked(demands)
  claim 0 <= excess <= asks.sum(ask => ask.margin) * fund.whole
  claim every at, ask in asks { excess >= fund.reserve(demands[at]) - ask.full * fund.whole }

  if asks.size > 0 {
    reserves_are_near_asks(fund, demands[..demands.size - 1], asks[..asks.size - 1])
  }
}
