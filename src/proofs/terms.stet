// The proof that splitting the three funds keeps the terms of the case.
part of division

// Says that a demand on this fund is what the terms let the party ask for.
spec fn stands_for(fund: Fund, demand: Demand, ask: Ask) -> Bool {
  ask.party == demand.party
    and ask.undisputed == fund.rounded_down(demand.undisputed)
    and ask.full == fund.rounded_down(demand.full)
    and ask.full * fund.whole <= fund.reserve(demand) <= (ask.full + ask.margin) * fund.whole
    and ask.margin >= 0
}

proof fn terms_are_kept(case: Case, rate: Rate, divided: Division) {
  require divided.follows_from(case, rate)
  claim terms.are_kept(case, rate, divided)

  spec fee = divided.fee.units
  spec net_recovery = divided.net_recovery.units
  spec settlement = Fund { amount: case.settlement }
  asks_are_met(
    settlement,
    cost_demands(case),
    terms.cost_asks(case),
    divided.costs,
    fee + net_recovery,
  )
  prove terms.cost_asks(case).sum(ask => ask.full) == case.costs.sum(cost => cost.amount.units)

  asks_are_met(
    divided.fee_fund(case),
    fee_demands(case),
    terms.lawyer_asks(case, fee),
    divided.fee_claims,
    divided.firm_share.units,
  )

  prove every asked in case.repayment_claims {
    stands_for(
      divided.net_fund(case),
      repayment_demand(asked, case.settlement),
      terms.claimant_ask(case, asked, net_recovery),
    )
  } by {
    repayment_stands_for_its_ask(case, asked, divided.net_fund(case))
  }

  asks_are_met(
    divided.net_fund(case),
    repayment_demands(case),
    terms.claimant_asks(case, net_recovery),
    divided.repayment_claims,
    divided.client_share.units,
  )
}

proof fn repayment_stands_for_its_ask(case: Case, asked: RepaymentClaim, fund: Fund) {
  require fund.whole == case.settlement.units, fund.may_grow == terms.has_disputed_cost(case)
  claim stands_for(
    fund,
    repayment_demand(asked, case.settlement),
    terms.claimant_ask(case, asked, fund.amount.units),
  )

  portion_is_net_of_legal_costs(asked.still_claimed(), asked.legal_costs, case.settlement, fund)
  portion_is_net_of_legal_costs(
    asked.still_claimed() - asked.disputed,
    asked.legal_costs,
    case.settlement,
    fund,
  )
}

proof fn portion_is_net_of_legal_costs(
  amount: Money,
  sharing: CostSharing,
  settlement: Settlement,
  fund: Fund,
) {
  require fund.whole == settlement.units
  claim fund.rounded_down(after_legal_costs(amount, sharing, settlement))
    == amount.units - terms.legal_costs_borne(
      amount.units,
      sharing,
      settlement.units,
      settlement.units - fund.amount.units,
    )
}

proof fn asks_are_met(fund: Fund, demands: [Demand], asks: [Ask], section: Section, rest: Int) {
  require section.is_split_of(fund, demands, rest), asks.size == demands.size
  require every at, ask in asks { stands_for(fund, demands[at], ask) }
  claim terms.are_met(asks, fund.amount.units, section, rest)

  spec asked = asks.sum(ask => ask.full)
  spec margin = asks.sum(ask => ask.margin)
  reserves_are_near_asks(fund, demands, asks)

  // The rest, each line and each party are bounded in turn.
  funds.left_is_between(fund, fund.reserved(demands), asked, asked + margin)
  prove every at, ask in asks {
    min(ask.undisputed, max(fund.amount.units - asked + ask.full - margin, 0))
      <= fund.certain_share(demands, at)
  } by {
    funds.share_is_at_least_what_all_leave(fund, demands, at)
    funds.left_is_between(
      fund,
      fund.reserved(demands) - fund.reserve(demands[at]),
      asked - ask.full,
      asked - ask.full + margin,
    )
  }

  prove every party: Text {
    terms.is_share_of(party, asks, fund.amount.units, fund.certain_total(demands, party))
  } by {
    others_are_near_asks(fund, demands, asks, party)
  }
}

proof fn others_are_near_asks(fund: Fund, demands: [Demand], asks: [Ask], party: Str) {
  require asks.size == demands.size, every at, ask in asks { stands_for(fund, demands[at], ask) }

  spec excess =
    fund.reserved_for_others(demands, party) - terms.asked_by_others(asks, party) * fund.whole
  claim fund.undisputed_for(demands, party) == terms.undisputed_for(asks, party)
  claim 0 <= excess <= terms.margin_of_others(asks, party) * fund.whole

  if asks.size > 0 {
    others_are_near_asks(fund, demands[..demands.size - 1], asks[..asks.size - 1], party)
  }
}

proof fn reserves_are_near_asks(fund: Fund, demands: [Demand], asks: [Ask]) {
  require asks.size == demands.size, every at, ask in asks { stands_for(fund, demands[at], ask) }

  spec asked = asks.sum(ask => ask.full)
  spec excess = fund.reserved(demands) - asked * fund.whole
  claim asked == demands.sum(demand => fund.rounded_down(demand.full))
  claim 0 <= excess <= asks.sum(ask => ask.margin) * fund.whole
  claim every at, ask in asks { excess >= fund.reserve(demands[at]) - ask.full * fund.whole }

  if asks.size > 0 {
    reserves_are_near_asks(fund, demands[..demands.size - 1], asks[..asks.size - 1])
  }
}
