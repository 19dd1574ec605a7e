// Disputed money is never shown as available: however the disputes end, no share gets smaller.
part of division

// This compares each party's total. If the money is short, winning a dispute may move some of it
// from one of the party's lines to another.
pub spec fn Section.is_no_better_than(self, later: Section) -> Bool {
  every party: Text { @cents_for(party) <= later.cents_for(party) }
}

pub spec fn Division.is_no_better_than(self, later: Division) -> Bool {
  @client_share <= later.client_share
    and @firm_share <= later.firm_share
    and @costs.is_no_better_than(later.costs)
    and @fee_claims.is_no_better_than(later.fee_claims)
    and @repayment_claims.is_no_better_than(later.repayment_claims)
}

// Describes what `divide` returns, as the splits of three funds. It takes the code's own demands,
// so it's only a step in other proofs. What a party is due is in terms.stet.
pub spec fn Division.follows_from(self, case: Case, rate: Rate) -> Bool {
  after_costs = terms.after_costs(case)
  @costs.is_split_of(cost_fund_of(case), cost_demands(case), none, after_costs)
    and @fee.units + @net_recovery.units == after_costs
    and @fee.units == terms.fee_from(case, rate, after_costs)
    and @fee_claims.is_split_of(
      fee_fund_at(case, rate),
      fee_demands(case),
      waiver_in(case, rate),
      @firm_share.units,
    )
    and @repayment_claims.is_split_of_net(case, rate, @net_recovery, @client_share.units)
}

spec fn Section.is_split_of_net(
  self,
  case: Case,
  rate: Rate,
  net_recovery: Money,
  client: Int,
) -> Bool {
  fund = net_fund_of(case, net_recovery)
  if rank_terms.has_ranks(case) {
    @is_split_by_rank(case, rate, fund, client)
  } else {
    @is_split_of(fund, repayment_demands(case), none, client)
  }
}

// Only the code says who gets the odd cents, so this names its call.
spec fn Section.is_split_by_rank(self, case: Case, rate: Rate, fund: Fund, client: Int) -> Bool {
  most = most_recovered(case, rate)
  demands = repayment_demands(case)
  is_disputed = rank_terms.is_disputed(case)
  ranks.can_split(fund, most, demands, is_disputed)
    and ranks.is_split(fund, most, limit_in(case), demands, is_disputed, @shares(), client)
    and @holds_the_rest(fund, demands, none, client)
    and ranks.split(fund, most, limit_in(case), demands, is_disputed) returns _
    and @shares() == ranks.split(fund, most, limit_in(case), demands, is_disputed).shares
}

spec fn Division.is_split_by_rank(self, case: Case, rate: Rate) -> Bool {
  fund = net_fund_of(case, @net_recovery)
  @repayment_claims.is_split_by_rank(case, rate, fund, @client_share.units)
}

spec fn is_net_recovery(case: Case, rate: Rate, amount: Money) -> Bool {
  amount.units == terms.after_costs(case) - terms.fee_from(case, rate, terms.after_costs(case))
}

// Says what `Fund.split` and `ranks.split` need of the net recovery and the demands on it.
proof fn net_recovery_can_be_split(case: Case, rate: Rate, net_recovery: Money) {
  require rank_terms.ranks_fit(case), is_net_recovery(case, rate, net_recovery)

  spec fund = net_fund_of(case, net_recovery)
  spec demands = repayment_demands(case)
  spec most = most_recovered(case, rate)
  claim is_net_fund(case, fund), every demand in demands { fund.accepts(demand) }
  claim case.has_ranks() == rank_terms.has_ranks(case)
  claim case.disputes_a_cost_or_repayment() == rank_terms.is_disputed(case)
  claim not rank_terms.has_ranks(case)
    or ranks.can_split(fund, most, demands, rank_terms.is_disputed(case))

  legal_costs.demands_stand_for_their_asks(case, fund)
  if rank_terms.has_ranks(case) { legal_costs.demands_can_be_ranked(case, fund, most) }
}

spec fn cost_fund_of(case: Case) -> Fund { Fund { amount: case.settlement } }

spec fn fee_fund_of(case: Case, agreed_fee: Money) -> Fund {
  Fund { amount: agreed_fee, whole: parts_per_whole, may_grow: has_disputed_cost(case) }
}

spec fn fee_fund_at(case: Case, rate: Rate) -> Fund {
  fee_fund_of(case, Money.units(terms.agreed_fee(case, rate)))
}

spec fn waiver_in(case: Case, rate: Rate) -> Waiver {
  Waiver { party: case.firm, amount: min(case.fee_waived, fee_fund_at(case, rate).amount) }
}

spec fn Section.holds_the_rest(
  self,
  fund: Fund,
  demands: [Demand],
  waiver: Waiver?,
  rest: Int,
) -> Bool {
  available = fund.amount.units - funds.waived(waiver)
  @held.units == available - rest - @shared_cents()
    and @is_short == fund.is_short(demands, waiver)
    and @lines.size == demands.size
    and every at, line in @lines { line.party == demands[at].party }
}

spec fn Section.is_split_of(
  self,
  fund: Fund,
  demands: [Demand],
  waiver: Waiver?,
  rest: Int,
) -> Bool {
  rest == fund.rest(demands, waiver)
    and @holds_the_rest(fund, demands, waiver, rest)
    and every at, line in @lines { line.share.units == fund.certain_share(demands, at, waiver) }
}

spec fn covers_certain_shares(
  lines: [Line],
  fund: Fund,
  demands: [Demand],
  waiver: Waiver?,
) -> Bool {
  lines.size == demands.size and every at, line in lines {
    line.party == demands[at].party
      and fund.certain_share(demands, at, waiver)
        <= line.share.units
        <= fund.rounded_down(demands[at].undisputed)
  }
}

proof fn total_covers_the_certain(
  section: Section,
  fund: Fund,
  demands: [Demand],
  waiver: Waiver?,
  party: Str,
) {
  require covers_certain_shares(section.lines, fund, demands, waiver)

  spec certain = fund.certain_total(demands, party, waiver)
  claim certain <= section.cents_for(party) <= fund.undisputed_for(demands, party)
  claim section.cents_for(party) == certain
    or any at, line in section.lines { line.share.units > fund.certain_share(demands, at, waiver) }

  spec shares = section.shares()
  spec left = fund.left_for(demands, party, waiver)
  funds.first_shares_add_up(fund, demands, shares, party, left, demands.size)
  prove section.cents_for(party)
    == range_list(0, demands.size)
      .sum(at => if demands[at].party == party { shares[at].units } else { 0 })
}

proof fn totals_are_certain(
  section: Section,
  fund: Fund,
  demands: [Demand],
  waiver: Waiver?,
  rest: Int,
) {
  require section.is_split_of(fund, demands, waiver, rest)

  about section.is_split_of(fund, demands, waiver, rest)
  claim every party: Text {
    section.cents_for(party) == fund.certain_total(demands, party, waiver)
  } by {
    total_covers_the_certain(section, fund, demands, waiver, party)
  }
}

spec fn cost_demands(case: Case) -> [Demand] { case.costs.map(cost_demand) }
spec fn fee_demands(case: Case) -> [Demand] { case.fee_claims.map(fee_demand) }

// The costs can only fall, so the fee and the net recovery can only grow, while the demands on each
// of them can only narrow.
pub proof fn no_share_falls(case: Case, ended: Case, rate: Rate, now: Division, later: Division) {
  require can_become(case, ended, rate)
  require now.follows_from(case, rate), later.follows_from(ended, rate)
  claim now.is_no_better_than(later)

  spec whole = cost_fund_of(case)
  spec may_grow = has_disputed_cost(case)
  funds.shares_never_fall(whole, cost_demands(case), none, whole, cost_demands(ended), none)
  prove may_grow or cost_demands(case) == cost_demands(ended)
  fee_and_rest_never_fall(
    case,
    rate,
    now.fee.units + now.net_recovery.units,
    later.fee.units + later.net_recovery.units,
  )
  funds.shares_never_fall(
    fee_fund_at(case, rate),
    fee_demands(case),
    waiver_in(case, rate),
    fee_fund_at(ended, rate),
    fee_demands(ended),
    waiver_in(ended, rate),
  )

  prove rank_terms.has_ranks(ended) == rank_terms.has_ranks(case)
  if rank_terms.has_ranks(case) {
    no_ranked_share_falls(case, ended, rate, now, later)
    return
  }

  prove every at in 0..case.repayment_claims.size {
    net_fund_of(ended, later.net_recovery)
      .is_narrowed(repayment_demands(case)[at], repayment_demands(ended)[at])
  } by {
    legal_costs.demands_narrow(case, ended, rate, at, net_fund_of(ended, later.net_recovery))
  }

  funds.shares_never_fall(
    net_fund_of(case, now.net_recovery),
    repayment_demands(case),
    none,
    net_fund_of(ended, later.net_recovery),
    repayment_demands(ended),
    none,
  )
}

proof fn no_ranked_share_falls(
  case: Case,
  ended: Case,
  rate: Rate,
  now: Division,
  later: Division,
) {
  require can_become(case, ended, rate),
    net_fund_of(case, now.net_recovery).can_become(net_fund_of(ended, later.net_recovery))
  require now.is_split_by_rank(case, rate), later.is_split_by_rank(ended, rate)
  claim now.client_share <= later.client_share
  claim now.repayment_claims.is_no_better_than(later.repayment_claims)

  spec fund = net_fund_of(case, now.net_recovery)
  spec later_fund = net_fund_of(ended, later.net_recovery)
  spec most = most_recovered(case, rate)
  spec later_most = most_recovered(ended, rate)
  spec limit = limit_in(case)
  spec demands = repayment_demands(case)
  spec later_demands = repayment_demands(ended)
  spec shares = now.repayment_claims.shares()
  spec later_shares = later.repayment_claims.shares()
  most_never_grows(case, ended, rate)
  prove every at in 0..demands.size { ranks.narrows(demands[at], later_demands[at]) } by {
    legal_costs.demands_narrow(case, ended, rate, at, fund)
  }

  ranks.client_never_falls(fund, limit, demands, later_fund, later_demands)
  if rank_terms.is_disputed(case) {
    prove every party: Text {
      now.repayment_claims.cents_for(party) <= later.repayment_claims.cents_for(party)
    } by {
      ranks.total_never_falls(
        fund,
        most,
        limit,
        demands,
        shares,
        now.client_share.units,
        later_fund,
        later_most,
        later_demands,
        rank_terms.is_disputed(ended),
        later_shares,
        later.client_share.units,
        party,
      )
      lines_add_up(now.repayment_claims, ranks.ranking_of(fund, limit, demands), party)
      lines_add_up(
        later.repayment_claims,
        ranks.ranking_of(later_fund, limit, later_demands),
        party,
      )
    }
  } else {
    // Nothing can change, so even the odd cents stay where they are.
    prove not rank_terms.is_disputed(ended)
    prove later_fund == fund and later_most == most  // No cost is disputed.
    prove every at in 0..demands.size { later_demands[at] == demands[at] } by {
      legal_costs.demands_narrow(case, ended, rate, at, fund)
    }

    prove every at, line in now.repayment_claims.lines {
      later.repayment_claims.lines[at].party == line.party
        and later.repayment_claims.lines[at].share == line.share
    }
  }
}

pub proof fn lines_add_up(section: Section, ranking: Ranking, party: Str) {
  require section.lines.size == ranking.asks.size
  require every at, line in section.lines { line.party == ranking.asks[at].party }
  claim section.cents_for(party) == ranking.given_to(section.shares(), party)
}

proof fn most_never_grows(case: Case, ended: Case, rate: Rate) {
  require can_become(case, ended, rate)
  claim rank_terms.most_recovered(ended, rate) <= rank_terms.most_recovered(case, rate)
}

proof fn fee_and_rest_never_fall(case: Case, rate: Rate, after_costs: Int, later: Int) {
  require 0 <= after_costs <= later
  claim 0
    <= terms.fee_from(case, rate, later) - terms.fee_from(case, rate, after_costs)
    <= terms.agreed_fee_from(case, rate, later) - terms.agreed_fee_from(case, rate, after_costs)
    <= later - after_costs
}
