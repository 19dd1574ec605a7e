// Disputed money is never shown as available: however the disputes end, no share gets smaller.
part of division

// Says that `later` is the same case once any of its disputes have narrowed, or have been won, lost
// or compromised. The others may still be open. `fee` is the later fee.
pub spec fn can_become(case: Case, later: Case, fee: Money) -> Bool {
  later.client == case.client
    and later.firm == case.firm
    and later.settlement == case.settlement
    and later.settled_on == case.settled_on
    and later.agreement == case.agreement
    and later.milestones == case.milestones
    and later.costs.size == case.costs.size
    and later.fee_claims.size == case.fee_claims.size
    and later.repayment_claims.size == case.repayment_claims.size
    and (every at, cost in case.costs { cost_can_become(cost, later.costs[at]) })
    and (every at, asked in case.fee_claims {
      fee_claim_can_become(asked, later.fee_claims[at], fee)
    })
    and (every at, asked in case.repayment_claims {
      repayment_can_become(asked, later.repayment_claims[at])
    })
}

spec fn cost_can_become(cost: Cost, later: Cost) -> Bool {
  later.payee == cost.payee
    and later.amount <= cost.amount
    and later.amount - later.disputed >= cost.amount - cost.disputed
}

// A lawyer who asked for a percentage may settle for an amount, or the other way around.
spec fn fee_claim_can_become(asked: FeeClaim, later: FeeClaim, fee: Money) -> Bool {
  later.lawyer == asked.lawyer and match asked.status {
    :agreed => later.status == :agreed and later.share == asked.share
    :disputed => exact_worth(later.share, fee) <= exact_worth(asked.share, fee)
  }
}

spec fn exact_worth(share: FeeShare, fee: Money) -> Int {
  match share {
    :amount(amount) => amount.units * parts_per_whole
    :percent(rate) => fee.units * rate.parts
  }
}

spec fn repayment_can_become(asked: RepaymentClaim, later: RepaymentClaim) -> Bool {
  most = asked.reduced_to else asked.amount
  later_most = later.reduced_to else later.amount
  later.claimant == asked.claimant
    and later.legal_costs == asked.legal_costs
    and later_most <= most
    and later_most - later.disputed >= most - asked.disputed
}

// This compares each party's total. If the money is short, winning a dispute may move some of it
// from one of the party's lines to another.
pub spec fn Section.is_no_better_than(self, later: Section) -> Bool {
  every party: Text { @cents_for(party) <= later.cents_for(party) }
}

pub spec fn Division.is_no_better_than(self, later: Division) -> Bool {
  @client_share <= later.client_share
    and @firm_share <= later.firm_share
    and @costs.is_no_better_than(later.costs)
    and @fee_claims.is_no_better_than(later.fee_claims)
    and @repayment_claims.is_no_better_than(later.repayment_claims)
}

// Describes what `divide` returns, as the splits of three funds. It takes the code's own demands,
// so it's only a step in other proofs. What a party is due is in terms.stet.
pub spec fn Division.follows_from(self, case: Case, rate: Rate) -> Bool {
  after_costs = @fee.units + @net_recovery.units
  @costs.is_split_of(Fund { amount: case.settlement }, cost_demands(case), after_costs)
    and @fee.units == fee_from(case, rate, after_costs)
    and @fee_claims.is_split_of(@fee_fund(case), fee_demands(case), @firm_share.units)
    and @repayment_claims.is_split_of(@net_fund(case), repayment_demands(case), @client_share.units)
}

spec fn Division.fee_fund(self, case: Case) -> Fund {
  Fund { amount: @fee, whole: parts_per_whole, may_grow: has_disputed_cost(case) }
}

spec fn Division.net_fund(self, case: Case) -> Fund {
  Fund { amount: @net_recovery, whole: case.settlement.units, may_grow: has_disputed_cost(case) }
}

spec fn Section.is_split_of(self, fund: Fund, demands: [Demand], rest: Int) -> Bool {
  rest == fund.left(fund.reserved(demands))
    and @held.units == fund.amount.units - rest - @shared_cents()
    and @is_short == (demands.sum(demand => fund.rounded_down(demand.full)) > fund.amount.units)
    and @lines.size == demands.size
    and every at, line in @lines {
      line.party == demands[at].party and line.share.units == fund.certain_share(demands, at)
    }
}

proof fn totals_are_certain(section: Section, fund: Fund, demands: [Demand], rest: Int) {
  require section.is_split_of(fund, demands, rest)

  about section.is_split_of(fund, demands, rest)
  claim every party: Text {
    section.cents_for(party) == fund.certain_total(demands, party)
  } by {
    first_lines_add_up(section.lines, fund, demands, party, demands.size)
  }
}

proof fn first_lines_add_up(lines: [Line], fund: Fund, demands: [Demand], party: Str, count: Int) {
  require lines.size == demands.size, 0 <= count <= lines.size
  require every at, line in lines {
    line.party == demands[at].party and line.share.units == fund.certain_share(demands, at)
  }

  claim lines[..count].sum(line => if line.party == party { line.share.units } else { 0 })
    == min(fund.undisputed_for(demands[..count], party), fund.left_for(demands, party))

  if count > 0 { first_lines_add_up(lines, fund, demands, party, count - 1) }
}

spec fn fee_from(case: Case, rate: Rate, after_costs: Int) -> Int {
  match case.agreement.basis {
    :gross => min(case.settlement.units * rate.parts / parts_per_whole, after_costs)
    :net_of_costs => after_costs * rate.parts / parts_per_whole
  }
}

spec fn cost_demands(case: Case) -> [Demand] { case.costs.map(cost_demand) }
spec fn fee_demands(case: Case) -> [Demand] { case.fee_claims.map(fee_demand) }

spec fn repayment_demands(case: Case) -> [Demand] {
  case.repayment_claims.map(asked => repayment_demand(asked, case.settlement))
}

// The costs can only fall, so the fee and the net recovery can only grow, while the demands on each
// of them can only narrow.
pub proof fn no_share_falls(case: Case, ended: Case, rate: Rate, now: Division, later: Division) {
  require can_become(case, ended, later.fee)
  require now.follows_from(case, rate), later.follows_from(ended, rate)
  claim now.is_no_better_than(later)

  spec whole = Fund { amount: case.settlement }
  spec may_grow = has_disputed_cost(case)
  funds.shares_never_fall(whole, cost_demands(case), whole, cost_demands(ended))
  prove may_grow or cost_demands(case) == cost_demands(ended)
  fee_and_rest_never_fall(
    case,
    rate,
    now.fee.units + now.net_recovery.units,
    later.fee.units + later.net_recovery.units,
  )
  funds.shares_never_fall(
    now.fee_fund(case),
    fee_demands(case),
    later.fee_fund(ended),
    fee_demands(ended),
  )

  prove every at in 0..case.repayment_claims.size {
    later.net_fund(ended).is_narrowed(repayment_demands(case)[at], repayment_demands(ended)[at])
  } by {
    repayment_narrows(
      case.repayment_claims[at],
      ended.repayment_claims[at],
      case.settlement,
      later.net_fund(ended),
    )
  }

  funds.shares_never_fall(
    now.net_fund(case),
    repayment_demands(case),
    later.net_fund(ended),
    repayment_demands(ended),
  )
}

proof fn repayment_narrows(
  asked: RepaymentClaim,
  later: RepaymentClaim,
  settlement: Settlement,
  fund: Fund,
) {
  require repayment_can_become(asked, later)
  claim fund.is_narrowed(repayment_demand(asked, settlement), repayment_demand(later, settlement))

  prove repayment_demand(asked, settlement).full.covers(repayment_demand(later, settlement).full)
  prove repayment_demand(later, settlement).undisputed
    .covers(repayment_demand(asked, settlement).undisputed)
}

proof fn fee_and_rest_never_fall(case: Case, rate: Rate, after_costs: Int, later: Int) {
  require 0 <= after_costs <= later
  claim 0 <= fee_from(case, rate, later) - fee_from(case, rate, after_costs) <= later - after_costs
}
