// The proof that each repayment claim's demand is what the terms let it ask for, and that it only
// narrows as the disputes end.
part of legal_costs

pub spec fn net_fund_of(case: Case, net_recovery: Money) -> Fund {
  Fund {
    amount: net_recovery,
    whole: case.settlement.units,
    may_grow: terms.has_disputed_cost(case),
  }
}

pub spec fn is_net_fund(case: Case, fund: Fund) -> Bool {
  fund.amount <= case.settlement and fund == net_fund_of(case, fund.amount)
}

pub spec fn repayment_demands(case: Case) -> [Demand] {
  claims = case.repayment_claims
  range_list(0, claims.size).map(at => demand_for(claims[at], room_of(case, at)))
}

spec fn room_of(case: Case, at: Int) -> Room {
  room = terms.room_at(case, at)
  Room { full: Money.units(room.full), undisputed: Money.units(room.undisputed) }
}

spec fn Room.is_left_by(self, case: Case, earlier: [RepaymentClaim], claimant: Str) -> Bool {
  left = terms.room_after(case, earlier, claimant)
  @full.units == left.full and @undisputed.units == left.undisputed
}

pub proof fn no_dispute_leaves_one_room(case: Case, at: Int) {
  require every asked in case.repayment_claims { asked.disputed == 0 }
  claim terms.room_at(case, at).full == terms.room_at(case, at).undisputed
}

pub proof fn demands_stand_for_their_asks(case: Case, fund: Fund) {
  require is_net_fund(case, fund)

  spec demands = repayment_demands(case)
  claim every at, ask in terms.claimant_asks(case, fund.amount.units) {
    fund.stands_for(demands[at], ask)
      and ask == ranks.ask_of(fund, demands[at])
      and 0 <= ask.undisputed <= ask.full <= case.repayment_claims[at].still_claimed().units
  } by {
    demand_stands_for_its_ask(case, at, fund)
  }

  claim every demand in demands { fund.accepts(demand) }
}

proof fn demand_stands_for_its_ask(case: Case, at: Int, fund: Fund) {
  require is_net_fund(case, fund), 0 <= at < case.repayment_claims.size

  spec asked = case.repayment_claims[at]
  spec room = room_of(case, at)
  spec demand = demand_for(asked, room)
  spec ask = terms.claimant_ask(case, asked, terms.room_at(case, at), fund.amount.units)
  claim fund.stands_for(demand, ask), ask == ranks.ask_of(fund, demand)
  claim 0 <= ask.undisputed <= ask.full <= asked.still_claimed().units

  portion_is_net_of_legal_costs(asked.still_claimed(), asked.legal_costs, room.full, fund)
  portion_is_net_of_legal_costs(
    asked.still_claimed() - asked.disputed,
    asked.legal_costs,
    room.undisputed,
    fund,
  )
  funds.cover_is_worth_as_much(fund, demand.full, demand.undisputed)
}

proof fn portion_is_net_of_legal_costs(
  amount: Money,
  sharing: CostSharing,
  room: Money,
  fund: Fund,
) {
  claim fund.rounded_down(after_legal_costs(amount, sharing, room))
    == amount.units - terms.legal_costs_borne(
      amount.units,
      sharing,
      room.units,
      fund.whole,
      fund.whole - fund.amount.units,
    )
}

// Each ranked claimant's demands add up to an amount, since its claims do.
pub proof fn demands_can_be_ranked(case: Case, fund: Fund, most: Money) {
  require rank_terms.are_all_ranked(case.repayment_claims), is_net_fund(case, fund)
  require fund.amount <= most <= case.settlement, fund.may_grow or most == fund.amount

  spec demands = repayment_demands(case)
  claim ranks.can_split(fund, most, demands, rank_terms.is_disputed(case))

  prove every at, demand in demands {
    asked = case.repayment_claims[at]
    demand.party == asked.claimant
      and demand.rank == (asked.rank else no_rank)
      and demand.undisputed.fixed.units + demand.undisputed.parts <= asked.still_claimed().units
  }

  prove every demand in demands {
    ranks.size_for(demands, demand.party)
      <= rank_terms.claimed_by(case.repayment_claims, demand.party)
  }
}

// A demand can only narrow as the disputes end, and can't change at all if there are none.
pub proof fn demands_narrow(case: Case, ended: Case, rate: Rate, at: Int, fund: Fund) {
  require dispute_terms.can_become(case, ended, rate), 0 <= at < case.repayment_claims.size
  require fund.amount.units <= fund.whole

  spec demand = repayment_demands(case)[at]
  spec later = repayment_demands(ended)[at]
  claim fund.is_narrowed(demand, later), ranks.narrows(demand, later)
  claim rank_terms.is_disputed(case) or later == demand

  rooms_narrow(case, ended, rate, at)
  demand_narrows(
    case.repayment_claims[at],
    room_of(case, at),
    ended.repayment_claims[at],
    room_of(ended, at),
  )

  funds.cover_is_worth_as_much(fund, demand.full, later.full)
  funds.cover_is_worth_as_much(fund, later.undisputed, demand.undisputed)
}

// More room turns fixed cents of a full claim into parts, and less room turns parts of an
// undisputed one into fixed cents. A part is worth at most a cent, so both narrow the demand.
proof fn demand_narrows(
  asked: RepaymentClaim,
  room: Room,
  later: RepaymentClaim,
  later_room: Room,
) {
  require dispute_terms.repayment_can_become(asked, later)
  require later_room.full >= room.full, later_room.undisputed <= room.undisputed
  claim ranks.narrows(demand_for(asked, room), demand_for(later, later_room))
}

// The earlier claims can only fall, and their undisputed parts can only grow.
proof fn rooms_narrow(case: Case, ended: Case, rate: Rate, at: Int) {
  require dispute_terms.can_become(case, ended, rate), 0 <= at < case.repayment_claims.size
  claim terms.room_at(ended, at).full >= terms.room_at(case, at).full
  claim terms.room_at(ended, at).undisputed <= terms.room_at(case, at).undisputed
}
