// The proof that no ranked share falls as the disputes end. First the fund grows while the demands
// stay as they are, and then the demands narrow while the fund stays as it is.
part of ranks

pub spec fn narrows(demand: Demand, later: Demand) -> Bool {
  later.party == demand.party
    and later.rank == demand.rank
    and demand.full.covers(later.full)
    and later.undisputed.covers(demand.undisputed)
    and (demand.may_have_parts or not later.may_have_parts)
}

spec fn all_narrow(demands: [Demand], later: [Demand]) -> Bool {
  later.size == demands.size and every at, demand in demands { narrows(demand, later[at]) }
}

pub proof fn total_never_falls(
  fund: Fund,
  most: Money,
  limit: Limit,
  demands: [Demand],
  shares: [Money],
  client: Int,
  later: Fund,
  later_most: Money,
  ended: [Demand],
  is_still_disputed: Bool,
  later_shares: [Money],
  later_client: Int,
  party: Str,
) {
  require can_split(fund, most, demands, true),
    is_split(fund, most, limit, demands, true, shares, client)
  require can_split(later, later_most, ended, is_still_disputed)
  require is_split(later, later_most, limit, ended, is_still_disputed, later_shares, later_client)
  require fund.can_become(later), later_most <= most, all_narrow(demands, ended)

  spec given = ranking_of(fund, limit, demands).given_to(shares, party)
  spec given_later = ranking_of(later, limit, ended).given_to(later_shares, party)
  claim given <= given_later

  claimants_are_near_due(later, later_most, limit, ended, is_still_disputed, later_shares)
  if demands.find_where(demand => demand.party == party) is some(at) {
    least_never_falls(fund, most, limit, demands, later, later_most, ended, party, demands[at].rank)
  }
}

proof fn least_never_falls(
  fund: Fund,
  most: Money,
  limit: Limit,
  demands: [Demand],
  later: Fund,
  later_most: Money,
  ended: [Demand],
  party: Str,
  rank: Int,
) {
  require fund.can_become(later), fund.may_grow or most == fund.amount, all_narrow(demands, ended)
  require later.amount <= later_most <= most, most.units <= fund.whole
  claim least_for(later, later_most, limit, ended, party, rank)
    >= least_for(fund, most, limit, demands, party, rank)

  spec cents = least_for(fund, most, limit, demands, party, rank)
  if cents > 0 {
    spec best = grown(fund, most)
    spec asked = fund.undisputed_for(demands, party)
    spec later_asked = later.undisputed_for(ended, party)
    undisputed_never_falls(fund, demands, later, ended, party)
    if part_for(fund, limit, demands, party, rank, asked * fund.whole) >= cents
        and part_for(best, limit, demands, party, rank, asked * fund.whole) >= cents {
      steady_never_falls(
        fund, most, limit, demands, later, ended, party, rank, asked, later_asked, cents,
      )
      steady_never_falls(
        fund,
        most,
        limit,
        demands,
        grown(later, later_most),
        ended,
        party,
        rank,
        asked,
        later_asked,
        cents,
      )
    } else {
      growing_never_falls(fund, most, limit, demands, later, ended, party, rank, cents)
      growing_never_falls(
        fund,
        most,
        limit,
        demands,
        grown(later, later_most),
        ended,
        party,
        rank,
        cents,
      )
    }
  }
}

proof fn undisputed_never_falls(
  fund: Fund,
  demands: [Demand],
  later: Fund,
  ended: [Demand],
  party: Str,
) {
  require fund.amount.units <= later.amount.units <= later.whole == fund.whole
  require all_narrow(demands, ended)
  claim fund.undisputed_for(demands, party) <= later.undisputed_for(ended, party)

  if demands.size > 0 {
    spec last = demands.size - 1
    prove fund.rounded_down(demands[last].undisputed) <= later.rounded_down(ended[last].undisputed)
    undisputed_never_falls(fund, demands[..last], later, ended[..last], party)
  }
}

// Says that `later` is one of the funds on the way from `fund` to `most`.
spec fn is_on_the_way(fund: Fund, most: Money, later: Fund) -> Bool {
  fund.can_become(later)
    and later.amount.units <= most.units <= fund.whole
    and (fund.may_grow or most == fund.amount)
}

proof fn steady_never_falls(
  fund: Fund,
  most: Money,
  limit: Limit,
  demands: [Demand],
  later: Fund,
  ended: [Demand],
  party: Str,
  rank: Int,
  asked: Int,
  later_asked: Int,
  cents: Int,
) {
  require is_on_the_way(fund, most, later),
    all_narrow(demands, ended),
    asked <= later_asked,
    cents > 0
  require part_for(fund, limit, demands, party, rank, asked * fund.whole) >= cents
  require part_for(grown(fund, most), limit, demands, party, rank, asked * fund.whole) >= cents
  claim part_for(later, limit, ended, party, rank, later_asked * later.whole) >= cents

  spec own = Slope { start: asked * fund.whole, rise: 0 }
  if fund.may_grow {
    part_never_dips(fund, most, limit, demands, party, rank, own, later.amount, cents)
  }

  narrowing_never_lowers_a_part(
    grown(fund, later.amount),
    limit,
    demands,
    later,
    ended,
    party,
    rank,
    own.start,
    later_asked * later.whole,
    cents,
  )
}

proof fn growing_never_falls(
  fund: Fund,
  most: Money,
  limit: Limit,
  demands: [Demand],
  later: Fund,
  ended: [Demand],
  party: Str,
  rank: Int,
  cents: Int,
) {
  require is_on_the_way(fund, most, later), all_narrow(demands, ended), cents > 0
  require part_for(fund, limit, demands, party, rank, floor_for(fund, demands, party)) >= cents
  require part_for(
    grown(fund, most),
    limit,
    demands,
    party,
    rank,
    floor_for(grown(fund, most), demands, party),
  ) >= cents
  claim part_for(later, limit, ended, party, rank, floor_for(later, ended, party)) >= cents

  spec between = grown(fund, later.amount)
  if fund.may_grow {
    floor_is_straight(fund, demands, party)
    part_never_dips(
      fund,
      most,
      limit,
      demands,
      party,
      rank,
      floor_slope(fund.whole, demands, party),
      later.amount,
      cents,
    )
  }

  floor_never_falls(between, demands, later, ended, party)
  narrowing_never_lowers_a_part(
    between,
    limit,
    demands,
    later,
    ended,
    party,
    rank,
    floor_for(between, demands, party),
    floor_for(later, ended, party),
    cents,
  )
}

pub proof fn client_never_falls(
  fund: Fund,
  limit: Limit,
  demands: [Demand],
  later: Fund,
  ended: [Demand],
) {
  require fund.can_become(later), later.amount.units <= later.whole, all_narrow(demands, ended)
  claim least_for_client(later, limit, ended) >= least_for_client(fund, limit, demands)

  spec between = grown(fund, later.amount)
  if fund.may_grow {
    client_gains_as_the_fund_grows(fund, later.amount, limit, demands)
  }

  reserves_never_grow(between, demands, later, ended, "", 0, limit.from_rank)
  quotient_never_falls(
    between.exact_amount() - between.reserved(demands),
    later.exact_amount() - later.reserved(ended),
    later.whole,
  )
  quotient_never_falls(
    between.exact_amount() - ahead(between, demands, limit.from_rank),
    later.exact_amount() - ahead(later, ended, limit.from_rank),
    later.whole,
  )
  quotient_never_falls(
    beyond_cap(between, limit, demands),
    beyond_cap(later, limit, ended),
    unit(later),
  )
}

proof fn quotient_never_falls(amount: Int, later: Int, unit: Int) {
  require unit > 0, max(amount, 0) <= max(later, 0)
  claim max(amount, 0) / unit <= max(later, 0) / unit
}

// The demands narrow.

// Says that the net recovery is the same, though it may have stopped growing.
spec fn has_settled(fund: Fund, later: Fund) -> Bool {
  later.amount == fund.amount
    and fund.amount.units <= later.whole == fund.whole
    and (fund.may_grow or not later.may_grow)
}

proof fn demand_narrows(fund: Fund, demand: Demand, later: Fund, ended: Demand) {
  require has_settled(fund, later), narrows(demand, ended)
  claim later.reserve(ended) <= fund.reserve(demand),
    floor_of(later, ended) >= floor_of(fund, demand)
}

proof fn reserves_never_grow(
  fund: Fund,
  demands: [Demand],
  later: Fund,
  ended: [Demand],
  party: Str,
  rank: Int,
  from_rank: Int,
) {
  require has_settled(fund, later), all_narrow(demands, ended)
  claim later.reserved(ended) <= fund.reserved(demands)
  claim rivals_of(later, ended, party, rank) <= rivals_of(fund, demands, party, rank)
  claim ahead(later, ended, rank) <= ahead(fund, demands, rank)
  claim ahead(later, ended, from_rank) <= ahead(fund, demands, from_rank)
  claim rank < from_rank
    or ahead(later, ended, rank) - ahead(later, ended, from_rank)
      <= ahead(fund, demands, rank) - ahead(fund, demands, from_rank)

  if demands.size > 0 {
    spec last = demands.size - 1
    demand_narrows(fund, demands[last], later, ended[last])
    reserves_never_grow(fund, demands[..last], later, ended[..last], party, rank, from_rank)
  }
}

proof fn floor_never_falls(
  fund: Fund,
  demands: [Demand],
  later: Fund,
  ended: [Demand],
  party: Str,
) {
  require has_settled(fund, later), all_narrow(demands, ended)
  claim floor_for(later, ended, party) >= floor_for(fund, demands, party)

  if demands.size > 0 {
    spec last = demands.size - 1
    demand_narrows(fund, demands[last], later, ended[last])
    floor_never_falls(fund, demands[..last], later, ended[..last], party)
  }
}

proof fn narrowing_never_lowers_a_part(
  fund: Fund,
  limit: Limit,
  demands: [Demand],
  later: Fund,
  ended: [Demand],
  party: Str,
  rank: Int,
  own: Int,
  later_own: Int,
  cents: Int,
) {
  require has_settled(fund, later), all_narrow(demands, ended), own <= later_own, cents > 0
  require part_for(fund, limit, demands, party, rank, own) >= cents
  claim part_for(later, limit, ended, party, rank, later_own) >= cents

  spec money = money_for(fund, limit, demands, rank)
  spec rivals = rivals_of(fund, demands, party, rank)
  spec later_money = money_for(later, limit, ended, rank)
  spec later_rivals = rivals_of(later, ended, party, rank)
  reserves_never_grow(fund, demands, later, ended, party, rank, limit.from_rank)
  more_affords_as_much(money, own, rivals, cents * unit(fund), later_money, later_own, later_rivals)
  part_is_what_it_affords(later_money, later_own, later_rivals, unit(fund), cents)
}

// The fund grows.

// While the fund may grow, each exact amount is a straight line over its size.
spec data Slope { start: Int, rise: Int }

spec fn Slope.at(self, size: Int) -> Int { @start + size * @rise }

spec fn slope_of(whole: Int, demands: [Demand], is_counted: fn(Demand) -> Bool) -> Slope {
  Slope {
    start: demands.sum(demand => if is_counted(demand) { demand.full.fixed.units } else { 0 })
      * whole,
    rise: demands.sum(demand => if is_counted(demand) { demand.full.parts } else { 0 }),
  }
}

proof fn reserves_are_straight(fund: Fund, demands: [Demand], is_counted: fn(Demand) -> Bool) {
  require fund.may_grow

  spec slope = slope_of(fund.whole, demands, is_counted)
  claim slope.start >= 0 and slope.rise >= 0
  claim demands.sum(demand => if is_counted(demand) { fund.reserve(demand) } else { 0 })
    == slope.at(fund.amount.units)

  if demands.size > 0 {
    reserves_are_straight(fund, demands[..demands.size - 1], is_counted)
  }
}

spec fn floor_slope(whole: Int, demands: [Demand], party: Str) -> Slope {
  claim result.rise >= 0

  Slope {
    start: demands.sum(demand => if demand.party == party {
      demand.undisputed.fixed.units - (if demand.may_have_parts { 1 } else { 0 })
    } else {
      0
    }) * whole,
    rise: demands.sum(demand => if demand.party == party { demand.undisputed.parts } else { 0 }),
  }
}

proof fn floor_is_straight(fund: Fund, demands: [Demand], party: Str) {
  require fund.may_grow
  claim floor_for(fund, demands, party)
    == floor_slope(fund.whole, demands, party).at(fund.amount.units)

  if demands.size > 0 { floor_is_straight(fund, demands[..demands.size - 1], party) }
}

spec fn ahead_slope(whole: Int, demands: [Demand], rank: Int) -> Slope {
  slope_of(whole, demands, demand => demand.rank < rank)
}

spec fn rivals_slope(whole: Int, demands: [Demand], party: Str, rank: Int) -> Slope {
  slope_of(whole, demands, demand => demand.rank == rank and demand.party != party)
}

// What the earlier ranks and any minimum leave.
spec fn spare_slope(whole: Int, limit: Limit, demands: [Demand], rank: Int) -> Slope {
  before = ahead_slope(whole, demands, rank)
  minimum = if rank < limit.from_rank { 0 } else { limit.minimum.units }
  Slope {
    start: -(minimum * whole + before.start) * parts_per_whole,
    rise: (whole - before.rise) * parts_per_whole,
  }
}

// What the earlier limited ranks leave of the cap. An exempt rank has just the other slope.
spec fn capped_slope(whole: Int, limit: Limit, demands: [Demand], rank: Int) -> Slope {
  if rank < limit.from_rank { return spare_slope(whole, limit, demands, rank) }

  before = slope_of(whole, demands, demand => limit.from_rank <= demand.rank < rank)
  cents = if limit.cap.parts > 0 { -1 } else { limit.cap.fixed.units }
  Slope {
    start: (cents * whole - before.start) * parts_per_whole,
    rise: limit.cap.parts * whole - before.rise * parts_per_whole,
  }
}

// Money that grows with the fund starts from nothing. Only a fixed cap starts higher, and it can't
// grow.
spec fn Slope.is_money(self) -> Bool { @start <= 0 or @rise <= 0 }

proof fn money_is_straight(fund: Fund, limit: Limit, demands: [Demand], party: Str, rank: Int) {
  require fund.may_grow

  spec size = fund.amount.units
  spec spare = spare_slope(fund.whole, limit, demands, rank)
  spec capped = capped_slope(fund.whole, limit, demands, rank)
  spec rivals = rivals_slope(fund.whole, demands, party, rank)
  claim money_for(fund, limit, demands, rank) == min(spare.at(size), capped.at(size))
  claim spare.is_money() and capped.is_money()
  claim rivals_of(fund, demands, party, rank) == rivals.at(size)
    and rivals.start >= 0
    and rivals.rise >= 0

  reserves_are_straight(fund, demands, demand => demand.rank < rank)
  reserves_are_straight(fund, demands, demand => demand.rank == rank and demand.party != party)
  reserves_are_straight(fund, demands, demand => limit.from_rank <= demand.rank < rank)
  prove ahead(fund, demands, rank) == ahead_slope(fund.whole, demands, rank).at(size)
  if rank >= limit.from_rank {
    prove ahead(fund, demands, rank) - ahead(fund, demands, limit.from_rank)
      == demands.sum(demand => if limit.from_rank <= demand.rank < rank {
        fund.reserve(demand)
      } else {
        0
      })

    prove capped.at(size)
      == cap_floor(fund, limit) * fund.whole
        - (ahead(fund, demands, rank) - ahead(fund, demands, limit.from_rank)) * parts_per_whole
  }
}

proof fn part_never_dips(
  fund: Fund,
  most: Money,
  limit: Limit,
  demands: [Demand],
  party: Str,
  rank: Int,
  own: Slope,
  size: Money,
  cents: Int,
) {
  require fund.may_grow, fund.amount <= size <= most, own.rise >= 0, cents > 0
  require part_for(fund, limit, demands, party, rank, own.at(fund.amount.units)) >= cents
  require part_for(grown(fund, most), limit, demands, party, rank, own.at(most.units)) >= cents
  claim part_for(grown(fund, size), limit, demands, party, rank, own.at(size.units)) >= cents

  money_is_straight(fund, limit, demands, party, rank)
  money_is_straight(grown(fund, size), limit, demands, party, rank)
  money_is_straight(grown(fund, most), limit, demands, party, rank)
  lesser_part_never_dips(
    spare_slope(fund.whole, limit, demands, rank),
    capped_slope(fund.whole, limit, demands, rank),
    own,
    rivals_slope(fund.whole, demands, party, rank),
    unit(fund),
    cents,
    fund.amount.units,
    size.units,
    most.units,
  )
}

spec fn lesser_part(
  first: Slope,
  second: Slope,
  own: Slope,
  rivals: Slope,
  unit: Int,
  size: Int,
) -> Int {
  part_in(min(first.at(size), second.at(size)), own.at(size), rivals.at(size), unit)
}

proof fn lesser_part_affords_both(
  first: Slope,
  second: Slope,
  own: Slope,
  rivals: Slope,
  unit: Int,
  cents: Int,
  size: Int,
) {
  require rivals.start >= 0, rivals.rise >= 0, size >= 0, unit > 0, cents > 0

  spec amount = cents * unit
  claim (lesser_part(first, second, own, rivals, unit, size) >= cents)
    == (affords_at(first, own, rivals, amount, size)
      and affords_at(second, own, rivals, amount, size))
}

proof fn lesser_part_never_dips(
  first: Slope,
  second: Slope,
  own: Slope,
  rivals: Slope,
  unit: Int,
  cents: Int,
  low: Int,
  size: Int,
  high: Int,
) {
  require first.is_money(), second.is_money(), own.rise >= 0, rivals.start >= 0, rivals.rise >= 0
  require unit > 0, cents > 0, 0 <= low <= size <= high
  require lesser_part(first, second, own, rivals, unit, low) >= cents
  require lesser_part(first, second, own, rivals, unit, high) >= cents
  claim lesser_part(first, second, own, rivals, unit, size) >= cents

  lesser_part_affords_both(first, second, own, rivals, unit, cents, low)
  lesser_part_affords_both(first, second, own, rivals, unit, cents, size)
  lesser_part_affords_both(first, second, own, rivals, unit, cents, high)
  affords_between(first, own, rivals, cents * unit, low, size, high)
  affords_between(second, own, rivals, cents * unit, low, size, high)
}

spec fn affords_at(money: Slope, own: Slope, rivals: Slope, amount: Int, size: Int) -> Bool {
  affords(money.at(size), own.at(size), rivals.at(size), amount)
}

proof fn affords_between(
  money: Slope,
  own: Slope,
  rivals: Slope,
  amount: Int,
  low: Int,
  size: Int,
  high: Int,
) {
  require money.is_money(),
    own.rise >= 0,
    rivals.start >= 0,
    rivals.rise >= 0,
    amount > 0,
    0 <= low <= size <= high
  require affords_at(money, own, rivals, amount, low), affords_at(money, own, rivals, amount, high)
  claim affords_at(money, own, rivals, amount, size)

  if money.rise <= 0 {
    // What's to spare is a parabola that opens downward.
    spec curve = money.rise * own.rise
    spec rise = (money.start - amount) * own.rise + money.rise * own.start - amount * rivals.rise
    spec start = (money.start - amount) * own.start - amount * rivals.start
    arch_stays_up(curve, rise, start, low, size, high)
  } else {
    // The money grows at least in proportion to the fund, and the rivals' claims at most.
    spec spare = money.at(low) - amount
    spec later_spare = money.at(size) - amount
    proportion_keeps_it(
      spare,
      own.at(low),
      amount,
      rivals.at(low),
      later_spare,
      own.at(size),
      rivals.at(size),
      low,
      size,
    )
  }
}

// A parabola that opens downward is lowest at one end.
proof fn arch_stays_up(curve: Int, rise: Int, start: Int, low: Int, size: Int, high: Int) {
  require curve <= 0, low <= size <= high
  require curve * low * low + rise * low + start >= 0,
    curve * high * high + rise * high + start >= 0
  claim curve * size * size + rise * size + start >= 0
}

proof fn proportion_keeps_it(
  spare: Int,
  own: Int,
  amount: Int,
  rivals: Int,
  later_spare: Int,
  later_own: Int,
  later_rivals: Int,
  low: Int,
  size: Int,
) {
  require 0 < low <= size,
    spare >= 0,
    0 < own <= later_own,
    amount > 0,
    amount * rivals <= spare * own
  require low * later_spare >= size * spare, low * later_rivals <= size * rivals
  claim amount * later_rivals <= later_spare * later_own

  prove amount * (low * later_rivals) <= amount * (size * rivals)
}

proof fn client_gains_as_the_fund_grows(fund: Fund, size: Money, limit: Limit, demands: [Demand]) {
  require fund.may_grow, size >= fund.amount

  spec later = grown(fund, size)
  claim least_for_client(later, limit, demands) >= least_for_client(fund, limit, demands)

  spec all = slope_of(fund.whole, demands, _ => true)
  spec exempt = ahead_slope(fund.whole, demands, limit.from_rank)
  spec after_all = Slope { start: -all.start, rise: fund.whole - all.rise }
  spec after_exempt = Slope { start: -exempt.start, rise: fund.whole - exempt.rise }
  spec after_cap = Slope {
    start: (after_exempt.start - limit.cap.fixed.units * fund.whole) * parts_per_whole,
    rise: after_exempt.rise * parts_per_whole - limit.cap.parts * fund.whole,
  }

  reserves_are_straight(fund, demands, _ => true)
  reserves_are_straight(later, demands, _ => true)
  reserves_are_straight(fund, demands, demand => demand.rank < limit.from_rank)
  reserves_are_straight(later, demands, demand => demand.rank < limit.from_rank)
  prove later.exact_amount() - later.reserved(demands) == after_all.at(size.units)
  prove beyond_cap(fund, limit, demands) == after_cap.at(fund.amount.units)
  prove beyond_cap(later, limit, demands) == after_cap.at(size.units)
  remainder_grows(after_all, fund.amount.units, size.units, fund.whole)
  remainder_grows(after_exempt, fund.amount.units, size.units, fund.whole)
  remainder_grows(after_cap, fund.amount.units, size.units, unit(fund))
}

proof fn remainder_grows(remainder: Slope, size: Int, later: Int, unit: Int) {
  require remainder.start <= 0, 0 <= size <= later, unit > 0
  claim max(remainder.at(size), 0) / unit <= max(remainder.at(later), 0) / unit
}
