// The proof that splitting the three funds keeps the terms of the case.
part of division

proof fn terms_are_kept(case: Case, rate: Rate, divided: Division) {
  require divided.follows_from(case, rate)
  claim terms.are_kept(case, rate, divided)

  spec fee = divided.fee.units
  spec net_recovery = divided.net_recovery.units
  spec settlement = cost_fund_of(case)
  asks_are_met(
    settlement,
    cost_demands(case),
    terms.cost_asks(case),
    divided.costs,
    fee + net_recovery,
  )

  fee_is_divided(case, rate, divided)
  legal_costs.demands_stand_for_their_asks(case, net_fund_of(case, divided.net_recovery))
  if rank_terms.has_ranks(case) {
    ranks_are_kept(case, rate, divided)
  } else {
    asks_are_met(
      net_fund_of(case, divided.net_recovery),
      repayment_demands(case),
      terms.claimant_asks(case, net_recovery),
      divided.repayment_claims,
      divided.client_share.units,
    )
  }
}

proof fn lines_name_the_parties(case: Case, rate: Rate, divided: Division, party: Text) {
  require divided.follows_from(case, rate)
  claim divided.names(case, party) == terms.is_party(case, party)

  // Each section has a line for each cost or claim.
  prove divided.costs.lines.map(line => line.party) == case.costs.map(cost => cost.payee)
  prove divided.fee_claims.lines.map(line => line.party)
    == case.fee_claims.map(asked => asked.lawyer)
  prove divided.repayment_claims.lines.map(line => line.party)
    == case.repayment_claims.map(asked => asked.claimant)
}

proof fn ranking_is_the_cases(case: Case, fund: Fund) {
  require is_net_fund(case, fund)

  spec ranking = ranks.ranking_of(fund, limit_in(case), repayment_demands(case))
  claim ranking == rank_terms.ranking(case, fund.amount.units)

  legal_costs.demands_stand_for_their_asks(case, fund)
}

proof fn ranks_are_kept(case: Case, rate: Rate, divided: Division) {
  require divided.is_split_by_rank(case, rate)

  spec fund = net_fund_of(case, divided.net_recovery)
  spec asks = terms.claimant_asks(case, fund.amount.units)
  spec demands = repayment_demands(case)
  spec claims = divided.repayment_claims
  spec client = divided.client_share.units

  require every at, ask in asks { fund.stands_for(demands[at], ask) }

  claim rank_terms.are_kept(case, rate, divided)
  claim case.claim_limit is not none
    or terms.are_at_least_met(asks, fund.amount.units, claims, client)

  spec most = most_recovered(case, rate)
  spec is_disputed = rank_terms.is_disputed(case)
  ranks.terms_are_kept(fund, most, limit_in(case), demands, is_disputed, claims.shares(), client)
  ranking_is_the_cases(case, fund)
  ranking_is_the_cases(case, Fund { ..fund, amount: most })
  funds.reserves_are_near_asks(fund, demands, asks)
  if case.claim_limit is none {
    ranks.ranks_alone_lower_no_share(
      fund,
      most,
      limit_in(case),
      demands,
      is_disputed,
      claims.shares(),
      client,
    )
    asks_are_covered(fund, demands, none, asks, claims, client)
  }
}

proof fn asks_are_met(fund: Fund, demands: [Demand], asks: [Ask], section: Section, rest: Int) {
  require section.is_split_of(fund, demands, none, rest), asks.size == demands.size
  require every at, ask in asks { fund.stands_for(demands[at], ask) }
  claim terms.are_met(asks, fund.amount.units, section, rest)

  asks_are_covered(fund, demands, none, asks, section, rest)
  prove every party: Text {
    fund.certain_total(demands, party, none)
      <= max(fund.amount.units - terms.asked_by_others(asks, party), 0)
  } by {
    funds.left_is_near_asks(fund, demands, none, asks, party)
  }
}

proof fn fee_is_divided(case: Case, rate: Rate, divided: Division) {
  spec fund = fee_fund_at(case, rate)
  spec demands = fee_demands(case)
  spec waiver = waiver_in(case, rate)
  spec asks = terms.lawyer_asks(case, rate)
  spec claims = divided.fee_claims

  require claims.is_split_of(fund, demands, waiver, divided.firm_share.units)
  require divided.fee == fund.amount - waiver.amount

  claim terms.is_fee_divided(case, rate, divided)

  asks_are_covered(fund, demands, waiver, asks, claims, divided.firm_share.units)
  prove every party: Text {
    left = funds.left_among(asks, fund, waiver, party)
    min(terms.undisputed_for(asks, party), max(left - terms.margin_of_others(asks, party), 0))
      <= fund.certain_total(demands, party, waiver)
      <= max(left, 0)
  } by {
    funds.left_is_near_asks(fund, demands, waiver, asks, party)
  }
}

proof fn asks_are_covered(
  fund: Fund,
  demands: [Demand],
  waiver: Waiver?,
  asks: [Ask],
  section: Section,
  rest: Int,
) {
  spec available = fund.amount.units - funds.waived(waiver)

  require rest == fund.rest(demands, waiver), section.holds_the_rest(fund, demands, waiver, rest)
  require covers_certain_shares(section.lines, fund, demands, waiver), asks.size == demands.size
  require every at, ask in asks { fund.stands_for(demands[at], ask) }

  claim terms.are_covered(asks, available, section, rest)
  claim section.is_short
    == (asks.sum(ask => ask.full) > fund.amount.units
      or (waiver is some(given) and terms.asked_by_others(asks, given.party) > available))

  spec asked = asks.sum(ask => ask.full)
  spec margin = asks.sum(ask => ask.margin)
  funds.reserves_are_near_asks(fund, demands, asks)
  if waiver is some(given) {
    prove terms.asked_by_others(asks, given.party) == fund.asked_by_others(demands, given.party)
  }

  // The rest, each line and each party are bounded in turn.
  funds.left_is_between(fund, fund.reserved(demands), asked, asked + margin)
  prove every at, ask in asks {
    min(ask.undisputed, max(available - asked + ask.full - margin, 0))
      <= fund.certain_share(demands, at, waiver)
  } by {
    funds.share_is_at_least_what_all_leave(fund, demands, at, waiver)
    funds.left_is_between(
      fund,
      fund.reserved(demands) - fund.reserve(demands[at]),
      asked - ask.full,
      asked - ask.full + margin,
    )
  }

  prove every party: Text {
    terms.is_enough_for(party, asks, available, section.cents_for(party))
  } by {
    total_covers_the_certain(section, fund, demands, waiver, party)
    funds.left_is_near_asks(fund, demands, waiver, asks, party)
    if waiver is some(given) {
      prove terms.asked_by_neither(asks, party, given.party) <= terms.asked_by_others(asks, party)
    }
  }
}

proof fn claim_is_met_if_settled(case: Case, rate: Rate, divided: Division, at: Int) {
  spec claims = divided.repayment_claims
  spec net_recovery = divided.net_recovery.units

  require terms.are_kept(case, rate, divided), 0 <= at < case.repayment_claims.size
  require terms.bear_their_part(case, case.settlement.units - net_recovery, claims)

  spec asked = case.repayment_claims[at]
  spec line = claims.lines[at]
  spec due = (asked.reduced_to else asked.amount) - line.legal_costs
  claim line.share <= due
  claim not terms.is_beyond_dispute(asked, terms.room_at(case, at))
    or has_disputed_cost(case)
    or case.claim_limit is not none
    or claims.is_short
    or line.share == due

  spec asks = terms.claimant_asks(case, net_recovery)
  legal_costs.demands_stand_for_their_asks(case, net_fund_of(case, divided.net_recovery))
  prove claims.lines.size == asks.size and claims.shares()[at] == line.share
  prove line.share.units <= asks[at].undisputed <= asks[at].full == due.units
  prove has_disputed_cost(case) or asks.sum(ask => ask.margin) == 0
}
