// The proof that no rank gets anything ahead of an earlier one, or beyond the limit.
part of ranks

spec fn is_sound(ranking: Ranking) -> Bool {
  ranking.net_recovery >= 0
    and ranking.cap >= 0
    and ranking.client_minimum >= 0
    and ranking.cap_margin >= 0
    and every ask in ranking.asks { 0 <= ask.undisputed <= ask.full and ask.margin >= 0 }
}

// All that the client doesn't get goes to the ranks in order, whether they're limited or not.
proof fn rank_money_is_from_one_pot(ranking: Ranking, rank: Int) {
  require is_sound(ranking)

  spec pot = ranking.net_recovery - ranking.left_for_client()
  spec asked = ranking.asked_in(rank)
  claim 0 <= pot <= ranking.asked(), asked >= 0, ranking.left_for_client() >= 0
  claim min(ranking.left_for_rank(rank), asked)
    == min(max(pot - ranking.asked_before(rank), 0), asked)
}

spec fn asked_by(ranking: Ranking, party: Str) -> Int {
  ranking.asks.sum(ask => if ask.party == party { ask.full } else { 0 })
}

spec fn gives_at_most_due(ranking: Ranking, shares: [Money]) -> Bool {
  is_sound(ranking) and shares.size == ranking.asks.size and every ask in ranking.asks {
    ranking.given_to(shares, ask.party) <= ranking.due(ask.party, ask.rank)
      and ask.rank <= Int.max_value()
      and every other in ranking.asks { other.party != ask.party or other.rank == ask.rank }
  }
}

proof fn due_is_in_proportion(given: Int, own: Int, full: Int, others: Int, left: Int) {
  require 0 <= own <= full, others >= 0, left >= 0
  require 0 <= given <= min(own, left * own / max(own + others, 1))
  claim given * (full + others) <= min(left, full + others) * full
}

// Some of a rank's claimants get no more than their part of its money.
proof fn parties_take_their_part(ranking: Ranking, shares: [Money], rank: Int, parties: [Text]) {
  require gives_at_most_due(ranking, shares)

  spec total = ranking.asked_in(rank)
  spec money = min(ranking.left_for_rank(rank), total)
  claim given_among(ranking, shares, rank, parties) * total
    <= money * asked_among(ranking, rank, parties)

  if parties.size == 0 {
    prove given_among(ranking, shares, rank, parties) == 0
      and asked_among(ranking, rank, parties) == 0
    return
  }

  spec earlier = parties[..parties.size - 1]
  spec party = parties[parties.size - 1]
  parties_take_their_part(ranking, shares, rank, earlier)
  prove every ask in ranking.asks {
    parties.has(ask.party) == (earlier.has(ask.party) or ask.party == party)
  }

  if not earlier.has(party)
      and any ask in ranking.asks { ask.party == party and ask.rank == rank } {
    prove every ask in ranking.asks { ask.party != party or ask.rank == rank }
    prove given_among(ranking, shares, rank, parties)
      == given_among(ranking, shares, rank, earlier) + ranking.given_to(shares, party)
    prove asked_among(ranking, rank, parties)
      == asked_among(ranking, rank, earlier) + asked_by(ranking, party)
    prove total == asked_by(ranking, party) + ranking.asked_by_rivals(party, rank)
    due_is_in_proportion(
      ranking.given_to(shares, party),
      terms.undisputed_for(ranking.asks, party),
      asked_by(ranking, party),
      ranking.asked_by_rivals(party, rank),
      ranking.left_for_rank(rank),
    )
  } else {
    prove given_among(ranking, shares, rank, parties) == given_among(ranking, shares, rank, earlier)
    prove asked_among(ranking, rank, parties) == asked_among(ranking, rank, earlier)
  }
}

spec fn given_among(ranking: Ranking, shares: [Money], rank: Int, parties: [Text]) -> Int {
  ranking.given(shares, ask => ask.rank == rank and parties.has(ask.party))
}

spec fn asked_among(ranking: Ranking, rank: Int, parties: [Text]) -> Int {
  ranking.asks.sum(ask => if ask.rank == rank and parties.has(ask.party) { ask.full } else { 0 })
}

proof fn rank_takes_its_money(ranking: Ranking, shares: [Money], rank: Int) {
  require gives_at_most_due(ranking, shares)
  require every at, ask in ranking.asks { shares[at].units <= ask.full }
  claim ranking.given(shares, ask => ask.rank == rank)
    <= min(ranking.left_for_rank(rank), ranking.asked_in(rank))

  spec parties = ranking.asks.map(ask => ask.party)
  spec given = ranking.given(shares, ask => ask.rank == rank)
  parties_take_their_part(ranking, shares, rank, parties)
  prove given_among(ranking, shares, rank, parties) == given
  prove asked_among(ranking, rank, parties) == ranking.asked_in(rank)
}

proof fn later_ranks_take_the_rest(ranking: Ranking, shares: [Money], rank: Int) {
  require gives_at_most_due(ranking, shares)
  require every at, ask in ranking.asks { shares[at].units <= ask.full }
  decreases max(Int.max_value() + 1 - rank, 0)
  claim ranking.given_from(shares, rank)
    <= max(ranking.net_recovery - ranking.left_for_client() - ranking.asked_before(rank), 0)

  if rank > Int.max_value() { return }

  later_ranks_take_the_rest(ranking, shares, rank + 1)
  rank_takes_its_money(ranking, shares, rank)
  rank_money_is_from_one_pot(ranking, rank)
  prove ranking.asked_before(rank + 1) == ranking.asked_before(rank) + ranking.asked_in(rank)
  prove ranking.given_from(shares, rank)
    == ranking.given_from(shares, rank + 1) + ranking.given(shares, ask => ask.rank == rank)
}

// A line is met in full if its claimant is.
proof fn line_is_met(fund: Fund, demands: [Demand], at: Int, cents: Int) {
  require 0 <= at < demands.size, cents >= fund.undisputed_for(demands, demands[at].party)
  claim fund.share_of(demands, at, cents) == fund.rounded_down(demands[at].undisputed)
}

proof fn own_reserve_covers_undisputed(fund: Fund, demands: [Demand], party: Str) {
  require fund.amount.units <= fund.whole
  claim fund.undisputed_for(demands, party) * fund.whole <= reserved_for(fund, demands, party)

  if demands.size > 0 {
    demand_is_near_ask(fund, demands[demands.size - 1])
    own_reserve_covers_undisputed(fund, demands[..demands.size - 1], party)
  }
}

proof fn part_needs_money(
  fund: Fund,
  limit: Limit,
  demands: [Demand],
  party: Str,
  rank: Int,
  own: Int,
) {
  claim part_for(fund, limit, demands, party, rank, own) == 0
    or money_for(fund, limit, demands, rank) > 0
}

// If there's money for a later rank, a claimant's steady part is all that it asks for.
proof fn earlier_rank_is_met(
  fund: Fund,
  limit: Limit,
  demands: [Demand],
  party: Str,
  rank: Int,
  later: Int,
  asked: Int,
) {
  require fund.amount.units <= fund.whole
  require rank < later, money_for(fund, limit, demands, later) > 0
  require every demand in demands { demand.party != party or demand.rank == rank }
  require asked <= fund.undisputed_for(demands, party)
  claim part_for(fund, limit, demands, party, rank, asked * fund.whole) >= asked

  spec rivals = rivals_of(fund, demands, party, rank)
  own_demands_complete_the_rank(fund, demands, party, rank)
  own_reserve_covers_undisputed(fund, demands, party)
  prove ahead(fund, demands, rank) + in_rank(fund, demands, rank) <= ahead(fund, demands, later)
  enough_is_met(money_for(fund, limit, demands, rank), rivals, fund.whole, asked, asked)
}

proof fn enough_is_met(money: Int, rivals: Int, whole: Int, asked: Int, cents: Int) {
  require whole > 0, rivals >= 0, cents <= asked
  require cents <= 0 or money >= (cents * whole + rivals) * parts_per_whole
  claim part_in(money, asked * whole, rivals, whole * parts_per_whole) >= cents
}

proof fn least_needs_money(
  fund: Fund,
  most: Money,
  limit: Limit,
  demands: [Demand],
  party: Str,
  rank: Int,
) {
  require least_for(fund, most, limit, demands, party, rank) > 0
  claim money_for(fund, limit, demands, rank) > 0,
    money_for(grown(fund, most), limit, demands, rank) > 0
  claim rank < limit.from_rank or least_for_client(fund, limit, demands) >= limit.minimum.units

  spec steady = fund.undisputed_for(demands, party) * fund.whole
  part_needs_money(fund, limit, demands, party, rank, steady)
  part_needs_money(fund, limit, demands, party, rank, floor_for(fund, demands, party))
  if rank >= limit.from_rank {
    spec exempt = ahead(fund, demands, limit.from_rank)
    prove exempt <= ahead(fund, demands, rank)
  }
}

proof fn earlier_claimant_is_met(
  fund: Fund,
  most: Money,
  limit: Limit,
  demands: [Demand],
  party: Str,
  rank: Int,
  later: Int,
) {
  require rank < later, fund.amount.units <= most.units <= fund.whole
  require money_for(fund, limit, demands, later) > 0,
    money_for(grown(fund, most), limit, demands, later) > 0
  require every demand in demands { demand.party != party or demand.rank == rank }

  spec asked = fund.undisputed_for(demands, party)
  claim least_for(fund, most, limit, demands, party, rank) == asked

  undisputed_never_falls(fund, demands, grown(fund, most), demands, party)
  earlier_rank_is_met(fund, limit, demands, party, rank, later, asked)
  earlier_rank_is_met(grown(fund, most), limit, demands, party, rank, later, asked)
}

proof fn least_shares_keep_order(
  fund: Fund,
  most: Money,
  limit: Limit,
  demands: [Demand],
  shares: [Money],
) {
  require can_split(fund, most, demands, true), are_totals(fund, most, limit, demands, true, shares)

  spec ranking = ranking_of(fund, limit, demands)
  spec client = least_for_client(fund, limit, demands)
  claim ranking.keeps_order(shares, client)

  claimants_are_near_due(fund, most, limit, demands, true, shares)
  prove every rank: Int {
    ranking.given_from(shares, rank)
      <= max(ranking.net_recovery - ranking.left_for_client() - ranking.asked_before(rank), 0)
  } by {
    later_ranks_take_the_rest(ranking, shares, rank)
  }

  prove every at, demand in demands {
    if shares[at] > 0 {
      (demand.rank < limit.from_rank or client >= limit.minimum.units)
        and earlier_are_met(fund, demands, shares, demand.rank)
    }
  } by {
    if shares[at] > 0 {
      least_needs_money(fund, most, limit, demands, demand.party, demand.rank)
      prove every other, earlier in demands {
        if earlier.rank < demand.rank {
          shares[other].units == fund.rounded_down(earlier.undisputed)
        }
      } by {
        if earlier.rank < demand.rank {
          earlier_claimant_is_met(
            fund, most, limit, demands, earlier.party, earlier.rank, demand.rank,
          )
          line_is_met(fund, demands, other, ranking.given_to(shares, earlier.party))
        }
      }
    }
  }
}

spec fn earlier_are_met(fund: Fund, demands: [Demand], shares: [Money], rank: Int) -> Bool {
  shares.size == demands.size and every at, demand in demands {
    demand.rank >= rank or shares[at].units == fund.rounded_down(demand.undisputed)
  }
}

proof fn final_shares_keep_order(
  fund: Fund,
  most: Money,
  limit: Limit,
  demands: [Demand],
  shares: [Money],
  client: Int,
) {
  require can_split(fund, most, demands, false),
    is_split(fund, most, limit, demands, false, shares, client)

  spec ranking = ranking_of(fund, limit, demands)
  claim ranking.keeps_order(shares, client)

  spec pot = ranking.net_recovery - ranking.left_for_client()
  client_is_near_due(fund, limit, demands)
  prove every rank: Int {
    ranking.given_from(shares, rank) <= max(pot - ranking.asked_before(rank), 0)
  } by {
    final_shares_end_at_the_pot(fund, most, limit, demands, shares, rank)
  }

  prove every at, demand in demands {
    if shares[at] > 0 {
      (demand.rank < limit.from_rank or client >= limit.minimum.units)
        and earlier_are_met(fund, demands, shares, demand.rank)
    }
  } by {
    final_shares_end_at_the_pot(fund, most, limit, demands, shares, demand.rank)
    prove demand.rank < limit.from_rank
      or ranking.asked_before(limit.from_rank) <= ranking.asked_before(demand.rank)
  }
}

// Either the money meets all the earlier ranks, or there's none for this rank and the later ones.
proof fn final_shares_end_at_the_pot(
  fund: Fund,
  most: Money,
  limit: Limit,
  demands: [Demand],
  shares: [Money],
  rank: Int,
) {
  require fund.amount.units <= fund.whole
  require every demand in demands { demand.undisputed == demand.full }
  require are_totals(fund, most, limit, demands, false, shares)

  spec ranking = ranking_of(fund, limit, demands)
  spec pot = ranking.net_recovery - ranking.left_for_client()
  spec left = pot - ranking.asked_before(rank)

  require shares.sum(share => share.units) == pot

  claim ranking.given_from(shares, rank) == max(left, 0)
  claim left < 0 or earlier_are_met(fund, demands, shares, rank)
  claim left > 0 or every at, demand in demands { demand.rank < rank or shares[at] == 0 }

  if left >= 0 {
    prove every at, demand in demands {
      if demand.rank < rank { shares[at].units == fund.rounded_down(demand.undisputed) }
    } by {
      if demand.rank < rank {
        prove ranking.asked_before(demand.rank) + ranking.asked_in(demand.rank)
          <= ranking.asked_before(rank)
        line_is_met(fund, demands, at, ranking.given_to(shares, demand.party))
      }
    }

    prove every at, ask in ranking.asks { ask.rank >= rank or shares[at].units == ask.full }
    earlier_ranks_have_the_rest(ranking, shares, rank)
  } else {
    prove every at, demand in demands {
      if demand.rank >= rank { shares[at] == 0 }
    } by {
      if demand.rank >= rank {
        prove ranking.asked_before(rank) <= ranking.asked_before(demand.rank)
        prove ranking.asked_in(demand.rank) >= 0
        prove fund.undisputed_for(demands[..at], demand.party) >= 0
      }
    }
  }
}

proof fn earlier_ranks_have_the_rest(ranking: Ranking, shares: [Money], rank: Int) {
  require shares.size == ranking.asks.size
  require every at, ask in ranking.asks { ask.rank >= rank or shares[at].units == ask.full }
  claim ranking.given_from(shares, rank)
    == shares.sum(share => share.units) - ranking.asked_before(rank)
}

// If nothing limits the claims, ranks give each line and the client at least what they'd have had
// without ranks.
pub proof fn ranks_alone_lower_no_share(
  fund: Fund,
  most: Money,
  limit: Limit,
  demands: [Demand],
  is_disputed: Bool,
  shares: [Money],
  client: Int,
) {
  require can_split(fund, most, demands, is_disputed),
    is_split(fund, most, limit, demands, is_disputed, shares, client)
  require limits_nothing(fund, limit)
  claim client == fund.left(fund.reserved(demands))
  claim every at, share in shares { share.units >= fund.certain_share(demands, at, none) }

  cap_covers_the_fund(fund, limit)
  claimants_are_near_due(fund, most, limit, demands, is_disputed, shares)
  prove every at, demand in demands {
    shares[at].units >= fund.certain_share(demands, at, none)
  } by {
    least_covers_what_others_leave(fund, most, limit, demands, demand.party, demand.rank)
    prove fund.undisputed_for(demands[..at + 1], demand.party)
      <= fund.undisputed_for(demands, demand.party)
  }
}

spec fn limits_nothing(fund: Fund, limit: Limit) -> Bool {
  limit.minimum == 0 and limit.cap.parts == 0 and limit.cap.fixed.units >= fund.whole
}

proof fn cap_covers_the_fund(fund: Fund, limit: Limit) {
  require limits_nothing(fund, limit), fund.amount.units <= fund.whole
  claim cap_floor(fund, limit) == cap_ceiling(fund, limit)
  claim cap_floor(fund, limit) * fund.whole >= fund.exact_amount() * parts_per_whole
}

proof fn least_covers_what_others_leave(
  fund: Fund,
  most: Money,
  limit: Limit,
  demands: [Demand],
  party: Text,
  rank: Int,
) {
  require limits_nothing(fund, limit),
    fund.amount.units <= most.units <= fund.whole,
    fund.may_grow or most == fund.amount
  require every demand in demands { demand.party != party or demand.rank == rank }
  claim least_for(fund, most, limit, demands, party, rank)
    >= fund.certain_total(demands, party, none)

  spec asked = fund.undisputed_for(demands, party)
  spec cents = fund.certain_total(demands, party, none)
  funds.shares_never_fall(fund, demands, none, grown(fund, most), demands, none)
  part_covers_what_others_leave(fund, limit, demands, party, rank, asked, cents)
  part_covers_what_others_leave(grown(fund, most), limit, demands, party, rank, asked, cents)
}

proof fn part_covers_what_others_leave(
  fund: Fund,
  limit: Limit,
  demands: [Demand],
  party: Str,
  rank: Int,
  asked: Int,
  cents: Int,
) {
  require limits_nothing(fund, limit), fund.amount.units <= fund.whole
  require every demand in demands { demand.party != party or demand.rank == rank }
  require cents <= asked, cents <= fund.left_for(demands, party, none)
  claim part_for(fund, limit, demands, party, rank, asked * fund.whole) >= cents

  spec rivals = rivals_of(fund, demands, party, rank)
  spec others = fund.reserved_for_others(demands, party)
  prove ahead(fund, demands, rank) + rivals <= others
  enough_is_met(money_for(fund, limit, demands, rank), rivals, fund.whole, asked, cents)
}
