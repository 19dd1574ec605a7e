// Disputed money is never shown as available: however the disputes end, no share gets smaller.
part of division

// Says that `later` is the same case once any of its disputes have narrowed, or have been won, lost
// or compromised. The others may still be open. `rate` is the fee's.
pub spec fn can_become(case: Case, later: Case, rate: Rate) -> Bool {
  later.client == case.client
    and later.firm == case.firm
    and later.settlement == case.settlement
    and later.settled_on == case.settled_on
    and later.agreement == case.agreement
    and later.milestones == case.milestones
    and later.fee_waived == case.fee_waived
    and later.claim_limit == case.claim_limit
    and later.costs.size == case.costs.size
    and later.fee_claims.size == case.fee_claims.size
    and later.repayment_claims.size == case.repayment_claims.size
    and (every at, cost in case.costs { cost_can_become(cost, later.costs[at]) })
    and (every at, asked in case.fee_claims {
      fee_claim_can_become(asked, later.fee_claims[at], terms.agreed_fee(later, rate))
    })
    and (every at, asked in case.repayment_claims {
      repayment_can_become(asked, later.repayment_claims[at])
    })
}

spec fn cost_can_become(cost: Cost, later: Cost) -> Bool {
  later.payee == cost.payee
    and later.amount <= cost.amount
    and later.amount - later.disputed >= cost.amount - cost.disputed
}

// A lawyer who asked for a percentage may settle for an amount, or the other way around.
spec fn fee_claim_can_become(asked: FeeClaim, later: FeeClaim, fee: Int) -> Bool {
  later.lawyer == asked.lawyer and match asked.status {
    :agreed => later.status == :agreed and later.share == asked.share
    :disputed => exact_worth(later.share, fee) <= exact_worth(asked.share, fee)
  }
}

spec fn exact_worth(share: FeeShare, fee: Int) -> Int {
  match share {
    :amount(amount) => amount.units * parts_per_whole
    :percent(rate) => fee * rate.parts
  }
}

spec fn repayment_can_become(asked: RepaymentClaim, later: RepaymentClaim) -> Bool {
  most = asked.reduced_to else asked.amount
  later_most = later.reduced_to else later.amount
  later.claimant == asked.claimant
    and later.legal_costs == asked.legal_costs
    and later.rank == asked.rank
    and later_most <= most
    and later_most - later.disputed >= most - asked.disputed
}

// This compares each party's total. If the money is short, winning a dispute may move some of it
// from one of the party's lines to another.
pub spec fn Section.is_no_better_than(self, later: Section) -> Bool {
  every party: Text { @cents_for(party) <= later.cents_for(party) }
}

pub spec fn Division.is_no_better_than(self, later: Division) -> Bool {
  @client_share <= later.client_share
    and @firm_share <= later.firm_share
    and @costs.is_no_better_than(later.costs)
    and @fee_claims.is_no_better_than(later.fee_claims)
    and @repayment_claims.is_no_better_than(later.repayment_claims)
}

// Describes what `divide` returns, as the splits of three funds. It takes the code's own demands,
// so it's only a step in other proofs. What a party is due is in terms.stet.
pub spec fn Division.follows_from(self, case: Case, rate: Rate) -> Bool {
  after_costs = terms.after_costs(case)
  @costs.is_split_of(Fund { amount: case.settlement }, cost_demands(case), none, after_costs)
    and @fee.units + @net_recovery.units == after_costs
    and @fee.units == terms.fee_from(case, rate, after_costs)
    and @fee_claims.is_split_of(
      fee_fund_of(case, rate),
      fee_demands(case),
      waiver_in(case, rate),
      @firm_share.units,
    )
    and if rank_terms.has_ranks(case) {
      @is_split_by_rank(case, rate)
    } else {
      @repayment_claims.is_split_of(
        @net_fund(case),
        repayment_demands(case),
        none,
        @client_share.units,
      )
    }
}

// Only the code says who gets the odd cents, so this names its call.
spec fn Division.is_split_by_rank(self, case: Case, rate: Rate) -> Bool {
  fund = @net_fund(case)
  most = most_recovered(case, rate)
  demands = repayment_demands(case)
  is_disputed = rank_terms.is_disputed(case)
  shares = @repayment_claims.shares()
  ranks.can_split(fund, most, demands, is_disputed)
    and ranks.is_split(
      fund,
      most,
      limit_in(case),
      demands,
      is_disputed,
      shares,
      @client_share.units,
    )
    and @repayment_claims.holds_the_rest(fund, demands, none, @client_share.units)
    and ranks.split(fund, most, limit_in(case), demands, is_disputed) returns _
    and shares == ranks.split(fund, most, limit_in(case), demands, is_disputed).shares
}

spec fn fee_fund_of(case: Case, rate: Rate) -> Fund {
  amount = Money.units(terms.agreed_fee(case, rate))
  Fund { amount, whole: parts_per_whole, may_grow: has_disputed_cost(case) }
}

spec fn waiver_in(case: Case, rate: Rate) -> Waiver {
  Waiver { party: case.firm, amount: min(case.fee_waived, fee_fund_of(case, rate).amount) }
}

spec fn Division.net_fund(self, case: Case) -> Fund {
  Fund { amount: @net_recovery, whole: case.settlement.units, may_grow: has_disputed_cost(case) }
}

spec fn Section.holds_the_rest(
  self,
  fund: Fund,
  demands: [Demand],
  waiver: Waiver?,
  rest: Int,
) -> Bool {
  available = fund.amount.units - funds.waived(waiver)
  @held.units == available - rest - @shared_cents()
    and @is_short == fund.is_short(demands, waiver)
    and @lines.size == demands.size
    and every at, line in @lines { line.party == demands[at].party }
}

spec fn Section.is_split_of(
  self,
  fund: Fund,
  demands: [Demand],
  waiver: Waiver?,
  rest: Int,
) -> Bool {
  rest == fund.rest(demands, waiver)
    and @holds_the_rest(fund, demands, waiver, rest)
    and every at, line in @lines { line.share.units == fund.certain_share(demands, at, waiver) }
}

proof fn totals_are_certain(
  section: Section,
  fund: Fund,
  demands: [Demand],
  waiver: Waiver?,
  rest: Int,
) {
  require section.is_split_of(fund, demands, waiver, rest)

  about section.is_split_of(fund, demands, waiver, rest)
  claim every party: Text {
    section.cents_for(party) == fund.certain_total(demands, party, waiver)
  } by {
    first_lines_add_up(section.lines, fund, demands, waiver, party, demands.size)
  }
}

proof fn first_lines_add_up(
  lines: [Line],
  fund: Fund,
  demands: [Demand],
  waiver: Waiver?,
  party: Str,
  count: Int,
) {
  require lines.size == demands.size, 0 <= count <= lines.size
  require every at, line in lines {
    line.party == demands[at].party and line.share.units == fund.certain_share(demands, at, waiver)
  }

  claim lines[..count].sum(line => if line.party == party { line.share.units } else { 0 })
    == min(fund.undisputed_for(demands[..count], party), fund.left_for(demands, party, waiver))

  if count > 0 {
    first_lines_add_up(lines, fund, demands, waiver, party, count - 1)
  }
}

spec fn cost_demands(case: Case) -> [Demand] { case.costs.map(cost_demand) }
spec fn fee_demands(case: Case) -> [Demand] { case.fee_claims.map(fee_demand) }

spec fn repayment_demands(case: Case) -> [Demand] {
  claims = case.repayment_claims
  range_list(0, claims.size).map(at => repayment_demand(claims[at], room_of(case, at)))
}

spec fn room_of(case: Case, at: Int) -> Room {
  room = terms.room_at(case, at)
  Room { full: Money.units(room.full), undisputed: Money.units(room.undisputed) }
}

// The costs can only fall, so the fee and the net recovery can only grow, while the demands on each
// of them can only narrow.
pub proof fn no_share_falls(case: Case, ended: Case, rate: Rate, now: Division, later: Division) {
  require can_become(case, ended, rate)
  require now.follows_from(case, rate), later.follows_from(ended, rate)
  claim now.is_no_better_than(later)

  spec whole = Fund { amount: case.settlement }
  spec may_grow = has_disputed_cost(case)
  funds.shares_never_fall(whole, cost_demands(case), none, whole, cost_demands(ended), none)
  prove may_grow or cost_demands(case) == cost_demands(ended)
  fee_and_rest_never_fall(
    case,
    rate,
    now.fee.units + now.net_recovery.units,
    later.fee.units + later.net_recovery.units,
  )
  funds.shares_never_fall(
    fee_fund_of(case, rate),
    fee_demands(case),
    waiver_in(case, rate),
    fee_fund_of(ended, rate),
    fee_demands(ended),
    waiver_in(ended, rate),
  )

  prove rank_terms.has_ranks(ended) == rank_terms.has_ranks(case)
  if rank_terms.has_ranks(case) {
    no_ranked_share_falls(case, ended, rate, now, later)
    return
  }

  prove every at in 0..case.repayment_claims.size {
    later.net_fund(ended).is_narrowed(repayment_demands(case)[at], repayment_demands(ended)[at])
  } by {
    repayment_narrows(case, ended, rate, at, later.net_fund(ended))
  }

  funds.shares_never_fall(
    now.net_fund(case),
    repayment_demands(case),
    none,
    later.net_fund(ended),
    repayment_demands(ended),
    none,
  )
}

proof fn no_ranked_share_falls(
  case: Case,
  ended: Case,
  rate: Rate,
  now: Division,
  later: Division,
) {
  require can_become(case, ended, rate), now.net_fund(case).can_become(later.net_fund(ended))
  require now.is_split_by_rank(case, rate), later.is_split_by_rank(ended, rate)
  claim now.client_share <= later.client_share
  claim now.repayment_claims.is_no_better_than(later.repayment_claims)

  spec fund = now.net_fund(case)
  spec later_fund = later.net_fund(ended)
  spec most = most_recovered(case, rate)
  spec later_most = most_recovered(ended, rate)
  spec limit = limit_in(case)
  spec demands = repayment_demands(case)
  spec later_demands = repayment_demands(ended)
  spec shares = now.repayment_claims.shares()
  spec later_shares = later.repayment_claims.shares()
  most_never_grows(case, ended, rate)
  prove every at in 0..demands.size { ranks.narrows(demands[at], later_demands[at]) } by {
    repayment_narrows(case, ended, rate, at, fund)
  }

  ranks.client_never_falls(fund, limit, demands, later_fund, later_demands)
  if rank_terms.is_disputed(case) {
    prove every party: Text {
      now.repayment_claims.cents_for(party) <= later.repayment_claims.cents_for(party)
    } by {
      ranks.total_never_falls(
        fund,
        most,
        limit,
        demands,
        shares,
        now.client_share.units,
        later_fund,
        later_most,
        later_demands,
        rank_terms.is_disputed(ended),
        later_shares,
        later.client_share.units,
        party,
      )
      lines_add_up(now.repayment_claims, ranks.ranking_of(fund, limit, demands), party)
      lines_add_up(
        later.repayment_claims,
        ranks.ranking_of(later_fund, limit, later_demands),
        party,
      )
    }
  } else {
    // Nothing can change, so even the odd cents stay where they are.
    prove not rank_terms.is_disputed(ended)
    prove later_fund == fund and later_most == most  // No cost is disputed.
    prove every at in 0..demands.size { later_demands[at] == demands[at] } by {
      no_dispute_leaves_one_room(case, at)
    }

    prove every at, line in now.repayment_claims.lines {
      later.repayment_claims.lines[at].party == line.party
        and later.repayment_claims.lines[at].share == line.share
    }
  }
}

pub proof fn lines_add_up(section: Section, ranking: Ranking, party: Str) {
  require section.lines.size == ranking.asks.size
  require every at, line in section.lines { line.party == ranking.asks[at].party }
  claim section.cents_for(party) == ranking.given_to(section.shares(), party)
}

proof fn most_never_grows(case: Case, ended: Case, rate: Rate) {
  require can_become(case, ended, rate)
  claim rank_terms.most_recovered(ended, rate) <= rank_terms.most_recovered(case, rate)
}

proof fn repayment_narrows(case: Case, ended: Case, rate: Rate, at: Int, fund: Fund) {
  require can_become(case, ended, rate), 0 <= at < case.repayment_claims.size
  require fund.amount.units <= fund.whole

  spec demand = repayment_demand(case.repayment_claims[at], room_of(case, at))
  spec later = repayment_demand(ended.repayment_claims[at], room_of(ended, at))
  claim fund.is_narrowed(demand, later), ranks.narrows(demand, later)

  rooms_narrow(case, ended, rate, at)
  demand_narrows(
    case.repayment_claims[at],
    room_of(case, at),
    ended.repayment_claims[at],
    room_of(ended, at),
  )
}

// More room turns fixed cents of a full claim into parts, and less room turns parts of an
// undisputed one into fixed cents. A part is worth at most a cent, so both narrow the demand.
proof fn demand_narrows(
  asked: RepaymentClaim,
  room: Room,
  later: RepaymentClaim,
  later_room: Room,
) {
  require repayment_can_become(asked, later)
  require later_room.full >= room.full, later_room.undisputed <= room.undisputed
  claim ranks.narrows(repayment_demand(asked, room), repayment_demand(later, later_room))
}

// The earlier claims can only fall, and their undisputed parts can only grow.
proof fn rooms_narrow(case: Case, ended: Case, rate: Rate, at: Int) {
  require can_become(case, ended, rate), 0 <= at < case.repayment_claims.size
  claim terms.room_at(ended, at).full >= terms.room_at(case, at).full
  claim terms.room_at(ended, at).undisputed <= terms.room_at(case, at).undisputed
}

proof fn fee_and_rest_never_fall(case: Case, rate: Rate, after_costs: Int, later: Int) {
  require 0 <= after_costs <= later
  claim 0
    <= terms.fee_from(case, rate, later) - terms.fee_from(case, rate, after_costs)
    <= terms.agreed_fee_from(case, rate, later) - terms.agreed_fee_from(case, rate, after_costs)
    <= later - after_costs
}
