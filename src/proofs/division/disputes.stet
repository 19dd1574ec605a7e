// The proof that no share of a division falls, however the disputes end.
part of division

// This compares each party's total. If the money is short, winning a dispute may move some of it
// from one of the party's lines to another.
pub spec fn Section.is_no_better_than(self, later: Section) -> Bool {
  every party: Text { @cents_for(party) <= later.cents_for(party) }
}

pub spec fn Division.is_no_better_than(self, later: Division) -> Bool {
  @client_share <= later.client_share
    and @firm_share <= later.firm_share
    and @costs.is_no_better_than(later.costs)
    and @fee_claims.is_no_better_than(later.fee_claims)
    and @repayment_claims.is_no_better_than(later.repayment_claims)
}

// The costs can only fall, so the fee and the net recovery can only grow, while the demands on each
// of them can only narrow.
pub proof fn no_share_falls(case: Case, ended: Case, rate: Rate, now: Division, later: Division) {
  require can_become(case, ended, rate)
  require now.follows_from(case, rate), later.follows_from(ended, rate)
  claim now.is_no_better_than(later)

  spec whole = cost_fund_of(case)
  spec may_grow = has_disputed_cost(case)
  funds.shares_never_fall(whole, cost_demands(case), none, whole, cost_demands(ended), none)
  prove may_grow or cost_demands(case) == cost_demands(ended)
  fee_and_rest_never_fall(
    case,
    rate,
    now.fee.units + now.net_recovery.units,
    later.fee.units + later.net_recovery.units,
  )
  funds.shares_never_fall(
    fee_fund_at(case, rate),
    fee_demands(case),
    waiver_in(case, rate),
    fee_fund_at(ended, rate),
    fee_demands(ended),
    waiver_in(ended, rate),
  )

  prove rank_terms.has_ranks(ended) == rank_terms.has_ranks(case)
  if rank_terms.has_ranks(case) {
    no_ranked_share_falls(case, ended, rate, now, later)
    return
  }

  prove every at in 0..case.repayment_claims.size {
    net_fund_of(ended, later.net_recovery)
      .is_narrowed(repayment_demands(case)[at], repayment_demands(ended)[at])
  } by {
    legal_costs.demands_narrow(case, ended, rate, at, net_fund_of(ended, later.net_recovery))
  }

  funds.shares_never_fall(
    net_fund_of(case, now.net_recovery),
    repayment_demands(case),
    none,
    net_fund_of(ended, later.net_recovery),
    repayment_demands(ended),
    none,
  )
}

proof fn no_ranked_share_falls(
  case: Case,
  ended: Case,
  rate: Rate,
  now: Division,
  later: Division,
) {
  require can_become(case, ended, rate),
    net_fund_of(case, now.net_recovery).can_become(net_fund_of(ended, later.net_recovery))
  require now.is_split_by_rank(case, rate), later.is_split_by_rank(ended, rate)
  claim now.client_share <= later.client_share
  claim now.repayment_claims.is_no_better_than(later.repayment_claims)

  spec fund = net_fund_of(case, now.net_recovery)
  spec later_fund = net_fund_of(ended, later.net_recovery)
  spec most = most_recovered(case, rate)
  spec later_most = most_recovered(ended, rate)
  spec limit = limit_in(case)
  spec demands = repayment_demands(case)
  spec later_demands = repayment_demands(ended)
  spec shares = now.repayment_claims.shares()
  spec later_shares = later.repayment_claims.shares()
  most_never_grows(case, ended, rate)
  prove every at in 0..demands.size { ranks.narrows(demands[at], later_demands[at]) } by {
    legal_costs.demands_narrow(case, ended, rate, at, fund)
  }

  ranks.client_never_falls(fund, limit, demands, later_fund, later_demands)
  if rank_terms.is_disputed(case) {
    prove every party: Text {
      now.repayment_claims.cents_for(party) <= later.repayment_claims.cents_for(party)
    } by {
      ranks.total_never_falls(
        fund,
        most,
        limit,
        demands,
        shares,
        now.client_share.units,
        later_fund,
        later_most,
        later_demands,
        rank_terms.is_disputed(ended),
        later_shares,
        later.client_share.units,
        party,
      )
      lines_add_up(now.repayment_claims, ranks.ranking_of(fund, limit, demands), party)
      lines_add_up(
        later.repayment_claims,
        ranks.ranking_of(later_fund, limit, later_demands),
        party,
      )
    }
  } else {
    // Nothing can change, so even the odd cents stay where they are.
    prove not rank_terms.is_disputed(ended)
    prove later_fund == fund and later_most == most  // No cost is disputed.
    prove every at in 0..demands.size { later_demands[at] == demands[at] }

    prove every at, line in now.repayment_claims.lines {
      later.repayment_claims.lines[at].party == line.party
        and later.repayment_claims.lines[at].share == line.share
    }
  }
}

proof fn lines_add_up(section: Section, ranking: Ranking, party: Str) {
  require section.lines.size == ranking.asks.size
  require every at, line in section.lines { line.party == ranking.asks[at].party }
  claim section.cents_for(party) == ranking.given_to(section.shares(), party)
}

proof fn most_never_grows(case: Case, ended: Case, rate: Rate) {
  require can_become(case, ended, rate)
  claim rank_terms.most_recovered(ended, rate) <= rank_terms.most_recovered(case, rate)
}

proof fn fee_and_rest_never_fall(case: Case, rate: Rate, after_costs: Int, later: Int) {
  require 0 <= after_costs <= later
  claim 0
    <= terms.fee_from(case, rate, later) - terms.fee_from(case, rate, after_costs)
    <= terms.agreed_fee_from(case, rate, later) - terms.agreed_fee_from(case, rate, after_costs)
    <= later - after_costs
}
