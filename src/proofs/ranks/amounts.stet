// What the code in ranks.stet works out, in exact amounts, and the lemmas that its steps use. What
// a party is due is in rank_terms.stet.
part of ranks

pub spec fn size_for(demands: [Demand], party: Str) -> Int {
  demands.sum(demand => if demand.party == party {
    demand.undisputed.fixed.units + demand.undisputed.parts
  } else {
    0
  })
}

spec fn have_one_rank_each(demands: [Demand]) -> Bool {
  every demand in demands {
    every other in demands { other.party != demand.party or other.rank == demand.rank }
  }
}

spec fn ahead(fund: Fund, demands: [Demand], rank: Int) -> Int {
  claim result >= 0

  demands.sum(demand => if demand.rank < rank { fund.reserve(demand) } else { 0 })
}

spec fn in_rank(fund: Fund, demands: [Demand], rank: Int) -> Int {
  claim result >= 0

  demands.sum(demand => if demand.rank == rank { fund.reserve(demand) } else { 0 })
}

spec fn rivals_of(fund: Fund, demands: [Demand], party: Str, rank: Int) -> Int {
  claim result >= 0

  demands.sum(demand => if demand.rank == rank and demand.party != party {
    fund.reserve(demand)
  } else {
    0
  })
}

// An exact amount that rounding never takes the undisputed part below.
spec fn floor_of(fund: Fund, demand: Demand) -> Int {
  if not fund.may_grow { return fund.rounded_down(demand.undisputed) * fund.whole }
  fund.exact(demand.undisputed) - if demand.may_have_parts { fund.whole } else { 0 }
}

spec fn floor_for(fund: Fund, demands: [Demand], party: Str) -> Int {
  demands.sum(demand => if demand.party == party { floor_of(fund, demand) } else { 0 })
}

// These are in cents times `parts_per_whole`.
spec fn cap_ceiling(fund: Fund, limit: Limit) -> Int {
  unrounded = limit.cap.fixed.units * parts_per_whole + fund.amount.units * limit.cap.parts
  if fund.may_grow { unrounded } else { unrounded / parts_per_whole * parts_per_whole }
}

spec fn cap_floor(fund: Fund, limit: Limit) -> Int {
  cap_ceiling(fund, limit) - if fund.may_grow and limit.cap.parts > 0 { parts_per_whole } else { 0 }
}

// These are in cents times `unit`.
spec fn unit(fund: Fund) -> Int { fund.whole * parts_per_whole }

spec fn money_for(fund: Fund, limit: Limit, demands: [Demand], rank: Int) -> Int {
  before = ahead(fund, demands, rank)
  if rank < limit.from_rank { return (fund.exact_amount() - before) * parts_per_whole }
  min(
    (fund.exact_amount() - limit.minimum.units * fund.whole - before) * parts_per_whole,
    cap_floor(fund, limit) * fund.whole
      - (before - ahead(fund, demands, limit.from_rank)) * parts_per_whole,
  )
}

spec fn beyond_cap(fund: Fund, limit: Limit, demands: [Demand]) -> Int {
  (fund.exact_amount() - ahead(fund, demands, limit.from_rank)) * parts_per_whole
    - cap_ceiling(fund, limit) * fund.whole
}

// These are in cents.
spec fn least_for_client(fund: Fund, limit: Limit, demands: [Demand]) -> Int {
  minimum = min(fund.left(ahead(fund, demands, limit.from_rank)), limit.minimum.units)
  protected = max(minimum, max(beyond_cap(fund, limit, demands), 0) / unit(fund))
  max(fund.left(fund.reserved(demands)), protected)
}

spec fn part_in(money: Int, own: Int, rivals: Int, unit: Int) -> Int {
  claim result >= 0

  if own <= 0 or rivals < 0 or unit <= 0 {
    0
  } else {
    max(money * own, 0) / ((own + rivals) * unit)
  }
}

spec fn part_for(
  fund: Fund,
  limit: Limit,
  demands: [Demand],
  party: Str,
  rank: Int,
  own: Int,
) -> Int {
  part_in(
    money_for(fund, limit, demands, rank),
    own,
    rivals_of(fund, demands, party, rank),
    unit(fund),
  )
}

spec fn grown(fund: Fund, amount: Money) -> Fund { Fund { ..fund, amount } }

spec fn least_for(
  fund: Fund,
  most: Money,
  limit: Limit,
  demands: [Demand],
  party: Str,
  rank: Int,
) -> Int {
  best = grown(fund, most)
  asked = fund.undisputed_for(demands, party)
  steady = min(
    part_for(fund, limit, demands, party, rank, asked * fund.whole),
    part_for(best, limit, demands, party, rank, asked * fund.whole),
  )
  growing = min(
    part_for(fund, limit, demands, party, rank, floor_for(fund, demands, party)),
    part_for(best, limit, demands, party, rank, floor_for(best, demands, party)),
  )
  min(max(steady, growing), asked)
}

// Says that the code's sums can't overflow.
spec fn can_add_up(fund: Fund, demands: [Demand]) -> Bool {
  fund.amount.units <= fund.whole and every demand in demands {
    fund.accepts(demand) and size_for(demands, demand.party) <= Int.max_value()
  }
}

spec fn Claimant.is_one_of(self, demands: [Demand]) -> Bool {
  identical(@demands, demands.filter(demand => demand.party == @party))
    and any demand in demands { demand.party == @party and demand.rank == @rank }
}

spec fn asked_before(claimants: [Claimant], rank: Int) -> Int {
  claim result >= 0

  claimants.sum(claimant => if claimant.rank < rank { claimant.asked.units } else { 0 })
}

spec fn asked_in(claimants: [Claimant], rank: Int) -> Int {
  claim result >= 0

  claimants.sum(claimant => if claimant.rank == rank { claimant.asked.units } else { 0 })
}

spec fn Weight.exact(self, fund: Fund) -> Int { @cents * fund.whole + fund.amount.units * @parts }

// Says that a share is its part of what's left for its rank, rounded either way.
spec fn is_fair(share: Int, asked: Int, left: Int, total: Int) -> Bool {
  if left >= total { return share == asked }
  if left <= 0 { return share == 0 }
  left * asked / total <= share <= (left * asked).ceil_div(total)
}

spec fn Bounds.are_of(
  self,
  claimant: Claimant,
  fund: Fund,
  limit: Limit,
  demands: [Demand],
) -> Bool {
  Claimant { party, rank, asked, .. } = claimant
  @steady.units == part_for(fund, limit, demands, party, rank, asked.units * fund.whole)
    and @growing.units
      == part_for(fund, limit, demands, party, rank, floor_for(fund, demands, party))
}

spec fn own_add_up(fund: Fund, own: [Demand]) -> Bool {
  fund.amount.units <= fund.whole
    and (every demand in own { fund.accepts(demand) })
    and own.sum(demand => demand.undisputed.fixed.units + demand.undisputed.parts)
      <= Int.max_value()
}

spec fn reserved_for(fund: Fund, demands: [Demand], party: Str) -> Int {
  claim result >= 0

  demands.sum(demand => if demand.party == party { fund.reserve(demand) } else { 0 })
}

proof fn own_demands_are_counted(fund: Fund, demands: [Demand], party: Str, own: [Demand]) {
  require identical(own, demands.filter(demand => demand.party == party))
  claim not can_add_up(fund, demands) or own_add_up(fund, own)
  claim own.sum(demand => fund.rounded_down(demand.undisputed))
    == fund.undisputed_for(demands, party)
  claim own.sum(demand => floor_of(fund, demand)) == floor_for(fund, demands, party)
  claim fund.reserved(own) == reserved_for(fund, demands, party)

  prove own.sum(demand => demand.undisputed.fixed.units + demand.undisputed.parts)
    == size_for(demands, party)
}

proof fn own_demands_complete_the_rank(fund: Fund, demands: [Demand], party: Str, rank: Int) {
  require every demand in demands { demand.party != party or demand.rank == rank }
  claim in_rank(fund, demands, rank)
    == reserved_for(fund, demands, party) + rivals_of(fund, demands, party, rank)
}

proof fn floors_add_up(fund: Fund, own: [Demand]) {
  claim own.sum(demand => floor_of(fund, demand))
    == if fund.may_grow {
      (
        own.sum(demand => demand.undisputed.fixed.units)
          - own.count(demand => demand.may_have_parts)
      ) * fund.whole + fund.amount.units * own.sum(demand => demand.undisputed.parts)
    } else {
      own.sum(demand => fund.rounded_down(demand.undisputed)) * fund.whole
    }

  if own.size > 0 { floors_add_up(fund, own[..own.size - 1]) }
}

proof fn claimants_are_in_order(claimants: [Claimant], rank: Int, later: Int) {
  claim rank >= later
    or asked_before(claimants, rank) + asked_in(claimants, rank) <= asked_before(claimants, later)
}

proof fn place_is_in_its_rank(in_order: [Claimant], at: Int) {
  require 0 <= at < in_order.size
  require every other, claimant in in_order {
    if other <= at {
      claimant.rank <= in_order[at].rank
    } else {
      claimant.rank >= in_order[at].rank
    }
  }

  spec rank = in_order[at].rank
  spec before = in_order[..at].sum(claimant => claimant.asked.units)
  claim asked_before(in_order, rank) <= before
  claim before + in_order[at].asked.units <= asked_before(in_order, rank) + asked_in(in_order, rank)
}

proof fn last_rank_ends_the_total(fund: Fund, demands: [Demand], rank: Int) {
  require every demand in demands { demand.rank <= rank }
  claim ahead(fund, demands, rank) + in_rank(fund, demands, rank) == fund.reserved(demands)
  claim (any demand in demands { demand.rank == rank }) or in_rank(fund, demands, rank) == 0
}

proof fn part_is_no_more_than_all(money: Int, own: Int, rivals: Int, unit: Int, cents: Int) {
  require own > 0, rivals >= 0, unit > 0, 0 <= cents <= Int.max_value(), money <= cents * unit
  claim money * own <= Int.max_value() * ((own + rivals) * unit)

  prove money <= Int.max_value() * unit
}

spec fn are_distinct(claimants: [Claimant]) -> Bool {
  every at, claimant in claimants {
    every earlier in 0..at { claimants[earlier].party != claimant.party }
  }
}

pub spec fn can_split(fund: Fund, most: Money, demands: [Demand], is_disputed: Bool) -> Bool {
  can_add_up(fund, demands)
    and have_one_rank_each(demands)
    and fund.amount.units <= most.units <= fund.whole
    and (fund.may_grow or most == fund.amount)
    and (is_disputed
      or (not fund.may_grow and every demand in demands { demand.undisputed == demand.full }))
}

// Says that `cents` is what `split` gives a claimant.
spec fn is_total(
  fund: Fund,
  most: Money,
  limit: Limit,
  demands: [Demand],
  is_disputed: Bool,
  party: Str,
  rank: Int,
  cents: Int,
) -> Bool {
  if is_disputed {
    return cents == least_for(fund, most, limit, demands, party, rank)
  }

  ranking = ranking_of(fund, limit, demands)
  left = ranking.net_recovery - ranking.left_for_client() - ranking.asked_before(rank)
  asked = fund.undisputed_for(demands, party)
  cents <= asked and is_fair(cents, asked, left, ranking.asked_in(rank))
}

pub spec fn is_split(
  fund: Fund,
  most: Money,
  limit: Limit,
  demands: [Demand],
  is_disputed: Bool,
  shares: [Money],
  client: Int,
) -> Bool {
  client == least_for_client(fund, limit, demands)
    and (is_disputed or shares.sum(share => share.units) + client == fund.amount.units)
    and are_totals(fund, most, limit, demands, is_disputed, shares)
}

spec fn are_totals(
  fund: Fund,
  most: Money,
  limit: Limit,
  demands: [Demand],
  is_disputed: Bool,
  shares: [Money],
) -> Bool {
  shares.size == demands.size and every at, demand in demands {
    given = ranking_of(fund, limit, demands).given_to(shares, demand.party)
    is_total(fund, most, limit, demands, is_disputed, demand.party, demand.rank, given)
      and shares[at].units == fund.share_of(demands, at, given)
  }
}

proof fn totals_are_shared_out(
  fund: Fund,
  most: Money,
  limit: Limit,
  demands: [Demand],
  is_disputed: Bool,
  totals: Map<Text, Money>,
  shares: [Money],
) {
  require shares.size == demands.size
  require every at, demand in demands {
    cents = funds.cents_of(totals, demand.party)
    is_total(fund, most, limit, demands, is_disputed, demand.party, demand.rank, cents)
      and shares[at].units == fund.share_of(demands, at, cents)
  }

  claim are_totals(fund, most, limit, demands, is_disputed, shares)

  prove every demand in demands {
    ranking_of(fund, limit, demands).given_to(shares, demand.party)
      == funds.cents_of(totals, demand.party)
  } by {
    funds.first_shares_add_up(
      fund,
      demands,
      shares,
      demand.party,
      funds.cents_of(totals, demand.party),
      demands.size,
    )
    prove funds.cents_of(totals, demand.party) <= fund.undisputed_for(demands, demand.party)
    prove demands[..demands.size] == demands
    prove ranking_of(fund, limit, demands).given_to(shares, demand.party)
      == range_list(0, demands.size)
        .sum(at => if demands[at].party == demand.party { shares[at].units } else { 0 })
  }
}

// With nothing disputed, the claimants ask for just what their demands do, rank by rank.
proof fn claimants_ask_for_all(fund: Fund, limit: Limit, demands: [Demand], claimants: [Claimant]) {
  require have_one_rank_each(demands), are_distinct(claimants)
  require every claimant in claimants {
    claimant.is_one_of(demands)
      and claimant.asked.units == fund.undisputed_for(demands, claimant.party)
  }

  require every demand in demands {
    any claimant in claimants { claimant.party == demand.party }
  }

  spec ranking = ranking_of(fund, limit, demands)
  claim if every demand in demands { demand.undisputed == demand.full } {
    claimants.sum(claimant => claimant.asked.units) == ranking.asked() and every rank: Int {
      asked_before(claimants, rank) == ranking.asked_before(rank)
        and asked_in(claimants, rank) == ranking.asked_in(rank)
    }
  }

  if every demand in demands { demand.undisputed == demand.full } {
    chosen_claimants_add_up(fund, demands, claimants, _ => true)
    prove every rank: Int {
      asked_before(claimants, rank) == ranking.asked_before(rank)
        and asked_in(claimants, rank) == ranking.asked_in(rank)
    } by {
      chosen_claimants_add_up(fund, demands, claimants, other => other < rank)
      chosen_claimants_add_up(fund, demands, claimants, other => other == rank)
    }
  }
}

spec fn names(claimants: [Claimant], party: Str) -> Bool {
  any claimant in claimants { claimant.party == party }
}

proof fn chosen_claimants_add_up(
  fund: Fund,
  demands: [Demand],
  claimants: [Claimant],
  is_chosen: fn(Int) -> Bool,
) {
  require are_distinct(claimants)
  require every claimant in claimants {
    claimant.asked.units == fund.undisputed_for(demands, claimant.party)
      and every demand in demands {
        demand.party != claimant.party or demand.rank == claimant.rank
      }
  }

  claim claimants.sum(claimant => if is_chosen(claimant.rank) { claimant.asked.units } else { 0 })
    == demands.sum(demand => if is_chosen(demand.rank) and names(claimants, demand.party) {
      fund.rounded_down(demand.undisputed)
    } else {
      0
    })

  if claimants.size > 0 {
    spec earlier = claimants[..claimants.size - 1]
    chosen_claimants_add_up(fund, demands, earlier, is_chosen)
  }
}
