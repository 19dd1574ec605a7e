// A division as the splits of three funds, which is what the other proofs start from.
part of division

// Describes what `divide` returns, as the splits of three funds. It takes the code's own demands,
// so it's only a step in other proofs. What a party is due is in terms.stet.
pub spec fn Division.follows_from(self, case: Case, rate: Rate) -> Bool {
  after_costs = terms.after_costs(case)
  @costs.is_split_of(cost_fund_of(case), cost_demands(case), none, after_costs)
    and @fee.units + @net_recovery.units == after_costs
    and @fee.units == terms.fee_from(case, rate, after_costs)
    and @fee_claims.is_split_of(
      fee_fund_at(case, rate),
      fee_demands(case),
      waiver_in(case, rate),
      @firm_share.units,
    )
    and @repayment_claims.is_split_of_net(case, rate, @net_recovery, @client_share.units)
}

spec fn cost_fund_of(case: Case) -> Fund { Fund { amount: case.settlement } }

spec fn fee_fund_of(case: Case, agreed_fee: Money) -> Fund {
  Fund { amount: agreed_fee, whole: parts_per_whole, may_grow: has_disputed_cost(case) }
}

spec fn fee_fund_at(case: Case, rate: Rate) -> Fund {
  fee_fund_of(case, Money.units(terms.agreed_fee(case, rate)))
}

spec fn waiver_in(case: Case, rate: Rate) -> Waiver {
  Waiver { party: case.firm, amount: min(case.fee_waived, fee_fund_at(case, rate).amount) }
}

spec fn cost_demands(case: Case) -> [Demand] { case.costs.map(cost_demand) }
spec fn fee_demands(case: Case) -> [Demand] { case.fee_claims.map(fee_demand) }

spec fn Section.is_split_of_net(
  self,
  case: Case,
  rate: Rate,
  net_recovery: Money,
  client: Int,
) -> Bool {
  fund = net_fund_of(case, net_recovery)
  if rank_terms.has_ranks(case) {
    @is_split_by_rank(case, rate, fund, client)
  } else {
    @is_split_of(fund, repayment_demands(case), none, client)
  }
}

// Only the code says who gets the odd cents, so this names its call.
spec fn Section.is_split_by_rank(self, case: Case, rate: Rate, fund: Fund, client: Int) -> Bool {
  most = most_recovered(case, rate)
  demands = repayment_demands(case)
  is_disputed = rank_terms.is_disputed(case)
  ranks.can_split(fund, most, demands, is_disputed)
    and ranks.is_split(fund, most, limit_in(case), demands, is_disputed, @shares(), client)
    and @holds_the_rest(fund, demands, none, client)
    and ranks.split(fund, most, limit_in(case), demands, is_disputed) returns _
    and @shares() == ranks.split(fund, most, limit_in(case), demands, is_disputed).shares
}

spec fn Division.is_split_by_rank(self, case: Case, rate: Rate) -> Bool {
  fund = net_fund_of(case, @net_recovery)
  @repayment_claims.is_split_by_rank(case, rate, fund, @client_share.units)
}

spec fn is_net_recovery(case: Case, rate: Rate, amount: Money) -> Bool {
  amount.units == terms.after_costs(case) - terms.fee_from(case, rate, terms.after_costs(case))
}

// Says what `Fund.split` and `ranks.split` need of the net recovery and the demands on it.
proof fn net_recovery_can_be_split(case: Case, rate: Rate, net_recovery: Money) {
  require rank_terms.ranks_fit(case), is_net_recovery(case, rate, net_recovery)

  spec fund = net_fund_of(case, net_recovery)
  spec demands = repayment_demands(case)
  spec most = most_recovered(case, rate)
  claim is_net_fund(case, fund), every demand in demands { fund.accepts(demand) }
  claim case.has_ranks() == rank_terms.has_ranks(case)
  claim case.disputes_a_cost_or_repayment() == rank_terms.is_disputed(case)
  claim not rank_terms.has_ranks(case)
    or ranks.can_split(fund, most, demands, rank_terms.is_disputed(case))

  if rank_terms.has_ranks(case) { legal_costs.demands_can_be_ranked(case, fund, most) }
}

spec fn Section.holds_the_rest(
  self,
  fund: Fund,
  demands: [Demand],
  waiver: Waiver?,
  rest: Int,
) -> Bool {
  available = fund.amount.units - funds.waived(waiver)
  @held.units == available - rest - @shared_cents()
    and @is_short == fund.is_short(demands, waiver)
    and @lines.size == demands.size
    and every at, line in @lines { line.party == demands[at].party }
}

spec fn Section.is_split_of(
  self,
  fund: Fund,
  demands: [Demand],
  waiver: Waiver?,
  rest: Int,
) -> Bool {
  rest == fund.rest(demands, waiver)
    and @holds_the_rest(fund, demands, waiver, rest)
    and every at, line in @lines { line.share.units == fund.certain_share(demands, at, waiver) }
}

spec fn covers_certain_shares(
  lines: [Line],
  fund: Fund,
  demands: [Demand],
  waiver: Waiver?,
) -> Bool {
  lines.size == demands.size and every at, line in lines {
    line.party == demands[at].party
      and fund.certain_share(demands, at, waiver)
        <= line.share.units
        <= fund.rounded_down(demands[at].undisputed)
  }
}

proof fn total_covers_the_certain(
  section: Section,
  fund: Fund,
  demands: [Demand],
  waiver: Waiver?,
  party: Str,
) {
  require covers_certain_shares(section.lines, fund, demands, waiver)

  spec certain = fund.certain_total(demands, party, waiver)
  claim certain <= section.cents_for(party) <= fund.undisputed_for(demands, party)
  claim section.cents_for(party) == certain
    or any at, line in section.lines { line.share.units > fund.certain_share(demands, at, waiver) }

  spec shares = section.shares()
  spec left = fund.left_for(demands, party, waiver)
  funds.first_shares_add_up(fund, demands, shares, party, left, demands.size)
  prove section.cents_for(party)
    == range_list(0, demands.size)
      .sum(at => if demands[at].party == party { shares[at].units } else { 0 })
}

proof fn totals_are_certain(
  section: Section,
  fund: Fund,
  demands: [Demand],
  waiver: Waiver?,
  rest: Int,
) {
  require section.is_split_of(fund, demands, waiver, rest)

  about section.is_split_of(fund, demands, waiver, rest)
  claim every party: Text {
    section.cents_for(party) == fund.certain_total(demands, party, waiver)
  } by {
    total_covers_the_certain(section, fund, demands, waiver, party)
  }
}
