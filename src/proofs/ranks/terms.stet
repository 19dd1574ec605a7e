// The proof that a split by rank gives each party what rank_terms.stet says.
part of ranks

pub spec fn ask_of(fund: Fund, demand: Demand) -> Ask {
  claim fund.amount.units > fund.whole or result.undisputed <= result.full

  Ask {
    party: demand.party,
    undisputed: fund.rounded_down(demand.undisputed),
    full: fund.rounded_down(demand.full),
    margin: if fund.may_grow and demand.may_have_parts { 1 } else { 0 },
    rank: demand.rank,
  }
}

pub spec fn ranking_of(fund: Fund, limit: Limit, demands: [Demand]) -> Ranking {
  claim fund.amount.units > fund.whole or is_sound(result)

  Ranking {
    asks: demands.map(demand => ask_of(fund, demand)),
    net_recovery: fund.amount.units,
    from_rank: limit.from_rank,
    cap: limit.cap.fixed.units + fund.amount.units * limit.cap.parts / parts_per_whole,
    cap_margin: if fund.may_grow and limit.cap.parts > 0 { 1 } else { 0 },
    client_minimum: limit.minimum.units,
  }
}

pub proof fn terms_are_kept(
  fund: Fund,
  most: Money,
  limit: Limit,
  demands: [Demand],
  is_disputed: Bool,
  shares: [Money],
  client: Int,
) {
  require can_split(fund, most, demands, is_disputed)
  require is_split(fund, most, limit, demands, is_disputed, shares, client)

  spec ranking = ranking_of(fund, limit, demands)
  spec best = ranking_of(grown(fund, most), limit, demands)
  claim ranking.is_divided(best, is_disputed, shares, client)

  client_is_near_due(fund, limit, demands)
  claimants_are_near_due(fund, most, limit, demands, is_disputed, shares)
  if is_disputed {
    least_shares_keep_order(fund, most, limit, demands, shares)
  } else {
    final_shares_keep_order(fund, most, limit, demands, shares, client)
  }
}

// So what's held is never negative.
proof fn shares_fit(
  fund: Fund,
  most: Money,
  limit: Limit,
  demands: [Demand],
  is_disputed: Bool,
  shares: [Money],
  client: Int,
) {
  require can_split(fund, most, demands, is_disputed)
  require is_split(fund, most, limit, demands, is_disputed, shares, client)
  claim shares.sum(share => share.units) + client <= fund.amount.units

  spec ranking = ranking_of(fund, limit, demands)
  spec lowest = Int.min_value()
  terms_are_kept(fund, most, limit, demands, is_disputed, shares, client)
  rank_money_is_from_one_pot(ranking, lowest)
  prove ranking.asked_before(lowest) == 0
  prove ranking.given_from(shares, lowest) == shares.sum(share => share.units)
}

// Each exact amount is within its margin of the whole cents.

spec fn margin_before(ranking: Ranking, rank: Int) -> Int {
  ranking.asks.sum(ask => if ask.rank < rank { ask.margin } else { 0 })
}

spec fn margin_of_rivals(ranking: Ranking, party: Str, rank: Int) -> Int {
  ranking.asks.sum(ask => if ask.rank == rank and ask.party != party { ask.margin } else { 0 })
}

spec fn margin_of(ranking: Ranking, party: Str) -> Int {
  ranking.asks.sum(ask => if ask.party == party { ask.margin } else { 0 })
}

proof fn demand_is_near_ask(fund: Fund, demand: Demand) {
  spec ask = ask_of(fund, demand)
  claim 0 <= fund.reserve(demand) - ask.full * fund.whole <= ask.margin * fund.whole
  claim 0 <= ask.undisputed * fund.whole - floor_of(fund, demand) <= ask.margin * fund.whole
  claim fund.amount.units > fund.whole or 0 <= ask.undisputed <= ask.full
}

spec fn excess_before(fund: Fund, limit: Limit, demands: [Demand], rank: Int) -> Int {
  ahead(fund, demands, rank) - ranking_of(fund, limit, demands).asked_before(rank) * fund.whole
}

proof fn excess_grows(fund: Fund, limit: Limit, demands: [Demand], rank: Int) {
  require demands.size > 0

  spec earlier = demands[..demands.size - 1]
  spec last = demands[demands.size - 1]
  spec excess = fund.reserve(last) - ask_of(fund, last).full * fund.whole
  claim excess_before(fund, limit, demands, rank)
    == excess_before(fund, limit, earlier, rank) + if last.rank < rank { excess } else { 0 }
}

proof fn earlier_ranks_are_near_asks(fund: Fund, limit: Limit, demands: [Demand], rank: Int) {
  spec ranking = ranking_of(fund, limit, demands)
  spec excess = excess_before(fund, limit, demands, rank)
  claim 0 <= excess <= margin_before(ranking, rank) * fund.whole
  claim rank < limit.from_rank or excess_before(fund, limit, demands, limit.from_rank) <= excess

  if demands.size > 0 {
    spec last = demands.size - 1
    earlier_ranks_are_near_asks(fund, limit, demands[..last], rank)
    excess_grows(fund, limit, demands, rank)
  }
}

proof fn all_are_near_asks(fund: Fund, limit: Limit, demands: [Demand]) {
  spec ranking = ranking_of(fund, limit, demands)
  claim 0
    <= fund.reserved(demands) - ranking.asked() * fund.whole
    <= ranking.asks.sum(ask => ask.margin) * fund.whole

  if demands.size > 0 {
    spec last = demands.size - 1
    demand_is_near_ask(fund, demands[last])
    all_are_near_asks(fund, limit, demands[..last])
  }
}

proof fn rank_is_near_asks(fund: Fund, limit: Limit, demands: [Demand], party: Str, rank: Int) {
  spec ranking = ranking_of(fund, limit, demands)
  spec own = fund.undisputed_for(demands, party)
  claim terms.undisputed_for(ranking.asks, party) == own
  claim 0
    <= own * fund.whole - floor_for(fund, demands, party)
    <= margin_of(ranking, party) * fund.whole
  claim 0
    <= rivals_of(fund, demands, party, rank) - ranking.asked_by_rivals(party, rank) * fund.whole
    <= margin_of_rivals(ranking, party, rank) * fund.whole

  if demands.size > 0 {
    spec last = demands.size - 1
    demand_is_near_ask(fund, demands[last])
    rank_is_near_asks(fund, limit, demands[..last], party, rank)
    prove ranking.asks
      == ranking_of(fund, limit, demands[..last]).asks + [ask_of(fund, demands[last])]
  }
}

proof fn cap_is_near_cents(fund: Fund, limit: Limit, demands: [Demand]) {
  spec ranking = ranking_of(fund, limit, demands)
  spec cap = ranking.cap * unit(fund)
  spec margin = ranking.cap_margin * unit(fund)
  claim cap - margin <= cap_floor(fund, limit) * fund.whole <= cap
  claim cap <= cap_ceiling(fund, limit) * fund.whole <= cap + margin
}

proof fn client_is_near_due(fund: Fund, limit: Limit, demands: [Demand]) {
  require fund.amount.units <= fund.whole

  spec ranking = ranking_of(fund, limit, demands)
  spec due = ranking.left_for_client()
  claim due - ranking.margin() <= least_for_client(fund, limit, demands) <= due
  claim fund.may_grow or ranking.margin() == 0

  spec exempt = ranking.asked_before(limit.from_rank)
  spec margin = ranking.asks.sum(ask => ask.margin)
  spec exempt_margin = margin_before(ranking, limit.from_rank)
  all_are_near_asks(fund, limit, demands)
  earlier_ranks_are_near_asks(fund, limit, demands, limit.from_rank)
  cap_is_near_cents(fund, limit, demands)
  funds.left_is_between(fund, fund.reserved(demands), ranking.asked(), ranking.asked() + margin)
  funds.left_is_between(fund, ahead(fund, demands, limit.from_rank), exempt, exempt + exempt_margin)

  spec beyond = fund.amount.units - exempt - ranking.cap
  quotient_is_between(
    beyond_cap(fund, limit, demands),
    unit(fund),
    beyond - exempt_margin - ranking.cap_margin,
    beyond,
  )
}

proof fn quotient_is_between(amount: Int, unit: Int, least: Int, most: Int) {
  require unit > 0, least * unit <= amount <= most * unit
  claim max(least, 0) <= max(amount, 0) / unit <= max(most, 0)
}

proof fn money_is_near_cents(fund: Fund, limit: Limit, demands: [Demand], rank: Int) {
  require fund.amount.units <= fund.whole

  spec ranking = ranking_of(fund, limit, demands)
  spec left = ranking.left_for_rank(rank)
  spec money = money_for(fund, limit, demands, rank)
  claim money <= left * unit(fund)
  claim left == 0
    or money >= (left - margin_before(ranking, rank) - ranking.cap_margin) * unit(fund)

  spec before = ranking.asked_before(rank)
  spec exempt = ranking.asked_before(limit.from_rank)
  spec margin = margin_before(ranking, rank)
  spec excess = excess_before(fund, limit, demands, rank)
  earlier_ranks_are_near_asks(fund, limit, demands, rank)
  earlier_ranks_are_near_asks(fund, limit, demands, limit.from_rank)
  cap_is_near_cents(fund, limit, demands)
  if rank >= limit.from_rank {
    prove exempt <= before
    spec spare = fund.amount.units - limit.minimum.units - before
    spec capped = ranking.cap - before + exempt
    least_is_near_cents(
      (fund.exact_amount() - limit.minimum.units * fund.whole - ahead(fund, demands, rank))
        * parts_per_whole,
      cap_floor(fund, limit) * fund.whole
        - (ahead(fund, demands, rank) - ahead(fund, demands, limit.from_rank)) * parts_per_whole,
      spare,
      capped,
      margin + ranking.cap_margin,
      unit(fund),
    )
  }
}

proof fn least_is_near_cents(
  first: Int,
  second: Int,
  first_cents: Int,
  second_cents: Int,
  margin: Int,
  unit: Int,
) {
  require unit > 0
  require (first_cents - margin) * unit <= first <= first_cents * unit
  require (second_cents - margin) * unit <= second <= second_cents * unit

  spec left = max(min(first_cents, second_cents), 0)
  claim min(first, second) <= left * unit
  claim left == 0 or min(first, second) >= (left - margin) * unit
}

// Says that a party's part of the money comes to at least this exact amount.
spec fn affords(money: Int, own: Int, rivals: Int, amount: Int) -> Bool {
  own > 0 and amount * rivals <= (money - amount) * own
}

proof fn part_is_what_it_affords(money: Int, own: Int, rivals: Int, unit: Int, cents: Int) {
  require rivals >= 0, unit > 0, cents > 0
  claim (part_in(money, own, rivals, unit) >= cents) == affords(money, own, rivals, cents * unit)
}

proof fn more_affords_as_much(
  money: Int,
  own: Int,
  rivals: Int,
  amount: Int,
  more: Int,
  larger: Int,
  fewer: Int,
) {
  require affords(money, own, rivals, amount), amount > 0
  require more >= money, larger >= own, 0 <= fewer <= rivals
  claim affords(more, larger, fewer, amount), money >= amount
}

proof fn part_is_at_most_due(
  money: Int,
  own: Int,
  rivals: Int,
  whole: Int,
  left: Int,
  asked: Int,
  others: Int,
) {
  require whole > 0, left >= 0, asked >= 0, others >= 0
  require money <= left * (whole * parts_per_whole), own <= asked * whole, rivals >= others * whole

  spec unit = whole * parts_per_whole
  spec cents = part_in(money, own, rivals, unit)
  claim cents <= left * asked / max(asked + others, 1)

  if cents > 0 {
    more_affords_as_much(
      money,
      own,
      rivals,
      cents * unit,
      left * unit,
      asked * whole,
      others * whole,
    )
  }
}

// A cent less in the money or in a party's own ask, or one more in its rivals', costs it at most a
// cent.
proof fn margins_cost_a_cent_each(
  left: Int,
  asked: Int,
  others: Int,
  cents: Int,
  less: Int,
  smaller: Int,
  more: Int,
) {
  require affords(left, asked, others, cents), cents <= asked, others >= 0
  require less >= 0, smaller >= 0, more >= 0, cents > less + smaller + more

  spec kept = cents - less - smaller - more
  claim affords(left - less, asked - smaller, others + more, kept)
}

proof fn part_is_near_due(
  fund: Fund,
  limit: Limit,
  demands: [Demand],
  party: Str,
  rank: Int,
  asked: Int,
) {
  require fund.amount.units <= fund.whole
  require every demand in demands { demand.party != party or demand.rank == rank }
  require asked <= fund.undisputed_for(demands, party)

  spec ranking = ranking_of(fund, limit, demands)
  spec due = ranking.due(party, rank)
  spec own = fund.undisputed_for(demands, party)
  spec growing = part_for(fund, limit, demands, party, rank, floor_for(fund, demands, party))
  claim min(part_for(fund, limit, demands, party, rank, asked * fund.whole), own) <= due
  claim min(growing, own) <= due <= own
  claim growing >= due - ranking.margin()

  spec money = money_for(fund, limit, demands, rank)
  spec rivals = rivals_of(fund, demands, party, rank)
  spec left = ranking.left_for_rank(rank)
  spec others = ranking.asked_by_rivals(party, rank)
  spec floor = floor_for(fund, demands, party)
  money_is_near_cents(fund, limit, demands, rank)
  rank_is_near_asks(fund, limit, demands, party, rank)
  prove left >= 0 and own >= 0 and others >= 0
  part_is_at_most_due(money, asked * fund.whole, rivals, fund.whole, left, own, others)
  part_is_at_most_due(money, floor, rivals, fund.whole, left, own, others)

  spec less = margin_before(ranking, rank) + ranking.cap_margin
  spec smaller = margin_of(ranking, party)
  spec more = margin_of_rivals(ranking, party, rank)
  prove less >= 0 and smaller >= 0 and more >= 0
  prove less + smaller + more <= ranking.margin()
  part_is_at_least_due(money, floor, rivals, fund.whole, left, own, others, less, smaller, more)
}

proof fn part_is_at_least_due(
  money: Int,
  own: Int,
  rivals: Int,
  whole: Int,
  left: Int,
  asked: Int,
  others: Int,
  less: Int,
  smaller: Int,
  more: Int,
) {
  require whole > 0, left >= 0, asked >= 0, others >= 0, less >= 0, smaller >= 0, more >= 0
  require left == 0 or money >= (left - less) * (whole * parts_per_whole)
  require own >= (asked - smaller) * whole, 0 <= rivals <= (others + more) * whole

  spec unit = whole * parts_per_whole
  spec due = min(asked, left * asked / max(asked + others, 1))
  spec kept = due - less - smaller - more
  claim part_in(money, own, rivals, unit) >= kept

  if kept > 0 {
    margins_cost_a_cent_each(left, asked, others, due, less, smaller, more)
    more_affords_as_much(
      (left - less) * unit,
      (asked - smaller) * whole,
      (others + more) * whole,
      kept * unit,
      money,
      own,
      rivals,
    )
  }
}

proof fn least_is_near_due(
  fund: Fund,
  most: Money,
  limit: Limit,
  demands: [Demand],
  party: Str,
  rank: Int,
) {
  require fund.amount.units <= most.units <= fund.whole,
    every demand in demands { demand.party != party or demand.rank == rank }

  spec ranking = ranking_of(fund, limit, demands)
  spec best = ranking_of(grown(fund, most), limit, demands)
  spec least = min(ranking.due(party, rank), best.due(party, rank))
  claim least - ranking.margin() <= least_for(fund, most, limit, demands, party, rank) <= least

  spec asked = fund.undisputed_for(demands, party)
  prove every demand in demands {
    fund.rounded_down(demand.undisputed) <= grown(fund, most).rounded_down(demand.undisputed)
  }

  prove best.margin() == ranking.margin() >= 0
  part_is_near_due(fund, limit, demands, party, rank, asked)
  part_is_near_due(grown(fund, most), limit, demands, party, rank, asked)
}

// With no dispute, a claimant has what it's due, and perhaps an odd cent.
proof fn fair_share_is_due(
  fund: Fund,
  limit: Limit,
  demands: [Demand],
  party: Str,
  rank: Int,
  cents: Int,
) {
  require fund.amount.units <= fund.whole
  require every demand in demands {
    demand.undisputed == demand.full and (demand.party != party or demand.rank == rank)
  }

  require is_total(fund, fund.amount, limit, demands, false, party, rank, cents)

  spec ranking = ranking_of(fund, limit, demands)
  claim ranking.due(party, rank) <= cents <= ranking.due(party, rank) + 1

  spec own = fund.undisputed_for(demands, party)
  rank_is_near_asks(fund, limit, demands, party, rank)
  rank_money_is_from_one_pot(ranking, rank)
  prove every ask in ranking.asks {
    ask.undisputed == ask.full and (ask.party != party or ask.rank == rank)
  }

  prove terms.undisputed_for(ranking.asks, party) + ranking.asked_by_rivals(party, rank)
    == ranking.asked_in(rank)
  prove 0 <= own <= ranking.asked_in(rank)
  fair_is_rounded(
    cents,
    own,
    ranking.net_recovery - ranking.left_for_client() - ranking.asked_before(rank),
    ranking.asked_in(rank),
    ranking.left_for_rank(rank),
  )
}

proof fn fair_is_rounded(cents: Int, own: Int, left: Int, total: Int, money: Int) {
  require is_fair(cents, own, left, total), 0 <= own <= total, money >= 0
  require min(money, total) == min(max(left, 0), total)

  spec due = min(own, money * own / max(total, 1))
  claim due <= cents <= due + 1
}

proof fn claimants_are_near_due(
  fund: Fund,
  most: Money,
  limit: Limit,
  demands: [Demand],
  is_disputed: Bool,
  shares: [Money],
) {
  require can_split(fund, most, demands, is_disputed)
  require are_totals(fund, most, limit, demands, is_disputed, shares)

  spec ranking = ranking_of(fund, limit, demands)
  spec best = ranking_of(grown(fund, most), limit, demands)
  claim ranking.gives_claimants(best, is_disputed, shares)
  claim every demand in demands {
    ranking.given_to(shares, demand.party)
      >= least_for(fund, most, limit, demands, demand.party, demand.rank)
  }

  prove every demand in demands {
    given = ranking.given_to(shares, demand.party)
    least = min(ranking.due(demand.party, demand.rank), best.due(demand.party, demand.rank))
    least - ranking.margin()
      <= least_for(fund, most, limit, demands, demand.party, demand.rank)
      <= given
      <= least + (if is_disputed { 0 } else { 1 })
  } by {
    least_is_near_due(fund, most, limit, demands, demand.party, demand.rank)
    if not is_disputed {
      fair_share_is_due(
        fund,
        limit,
        demands,
        demand.party,
        demand.rank,
        ranking.given_to(shares, demand.party),
      )
    }
  }

  prove every at, demand in demands {
    terms.undisputed_for(ranking.asks[..at], demand.party)
      == fund.undisputed_for(demands[..at], demand.party)
  }
}
