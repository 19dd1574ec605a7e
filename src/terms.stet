// What the terms of a case give each party, in cents. Only claims use this. It calls none of the
// code that it judges, so that one slip can't change both.
import ./accounts { Account }
import ./cases { Case, Cost, CostSharing, FeeClaim, RepaymentClaim, no_rank }
import ./division { Division, Section }
import ./money { Rate, parts_per_whole }
import ./paying { Turn }
import ./rank_terms

pub spec fn is_party(case: Case, name: Str) -> Bool {
  name == case.client
    or name == case.firm
    or (any cost in case.costs { cost.payee == name })
    or (any asked in case.fee_claims { asked.lawyer == name })
    or (any asked in case.repayment_claims { asked.claimant == name })
}

pub spec fn is_lawyer(case: Case, name: Str) -> Bool {
  name == case.firm or any asked in case.fee_claims { asked.lawyer == name }
}

pub spec fn has_disputed_cost(case: Case) -> Bool { case.costs.any(cost => cost.disputed > 0) }

pub spec fn after_costs(case: Case) -> Int {
  max(case.settlement.units - case.costs.sum(cost => cost.amount.units), 0)
}

// The fee before any waiver, if the costs leave this much.
pub spec fn agreed_fee_from(case: Case, rate: Rate, left: Int) -> Int {
  match case.agreement.basis {
    :gross => min(case.settlement.units * rate.parts / parts_per_whole, left)
    :net_of_costs => left * rate.parts / parts_per_whole
  }
}

pub spec fn agreed_fee(case: Case, rate: Rate) -> Int {
  agreed_fee_from(case, rate, after_costs(case))
}

// The fee that's charged.
pub spec fn fee_from(case: Case, rate: Rate, left: Int) -> Int {
  max(agreed_fee_from(case, rate, left) - case.fee_waived.units, 0)
}

// What a claimant's earlier pro rata claims leave of the settlement, counted in full and counted
// without their disputed parts.
pub spec data Room { full: Int, undisputed: Int }

pub spec fn room_after(case: Case, earlier: [RepaymentClaim], claimant: Str) -> Room {
  claim 0 <= result.full <= result.undisputed <= case.settlement.units

  full = earlier.sum(asked => if is_pro_rata_for(claimant, asked) {
    (asked.reduced_to else asked.amount).units
  } else {
    0
  })

  undisputed = earlier.sum(asked => if is_pro_rata_for(claimant, asked) {
    (asked.reduced_to else asked.amount).units - asked.disputed.units
  } else {
    0
  })

  Room {
    full: max(case.settlement.units - full, 0),
    undisputed: max(case.settlement.units - undisputed, 0),
  }
}

pub spec fn is_pro_rata_for(claimant: Str, asked: RepaymentClaim) -> Bool {
  asked.claimant == claimant and asked.legal_costs == :pro_rata
}

pub spec fn room_at(case: Case, at: Int) -> Room {
  opaque

  claim 0 <= result.full <= result.undisputed <= case.settlement.units

  asked = case.repayment_claims.get(at) else return Room { full: 0, undisputed: 0 }
  room_after(case, case.repayment_claims[..at], asked.claimant)
}

// Says that a claim isn't disputed, and that no earlier one's dispute changes how much of it fits.
pub spec fn is_beyond_dispute(asked: RepaymentClaim, room: Room) -> Bool {
  full = (asked.reduced_to else asked.amount).units
  asked.disputed == 0
    and (asked.legal_costs != :pro_rata or min(full, room.full) == min(full, room.undisputed))
}

// `legal_costs` is the fee charged and the costs together.
pub spec fn legal_costs_borne(
  claimed: Int,
  sharing: CostSharing,
  room: Int,
  settlement: Int,
  legal_costs: Int,
) -> Int {
  match sharing {
    :not_shared => 0
    :percent(rate) => (claimed * rate.parts).ceil_div(parts_per_whole)
    :pro_rata => (legal_costs * min(claimed, room)).ceil_div(max(settlement, 1))
  }
}

// Says that each repayment claim's line bears just what its terms require of these legal costs.
pub spec fn bear_their_part(case: Case, legal_costs: Int, section: Section) -> Bool {
  section.lines.size == case.repayment_claims.size and every at, asked in case.repayment_claims {
    section.lines[at].legal_costs.units == legal_costs_borne(
      (asked.reduced_to else asked.amount).units,
      asked.legal_costs,
      room_at(case, at).full,
      case.settlement.units,
      legal_costs,
    )
  }
}

// What a party asks for in one cost or claim. While a cost is disputed, a fraction of the fee or of
// the net recovery may yet round the other way, so it has a `margin` of a cent.
pub spec data Ask { party: Text, undisputed: Int, full: Int, margin: Int = 0, rank: Int = no_rank }

pub spec fn cost_ask(cost: Cost) -> Ask {
  full = cost.amount.units
  Ask { party: cost.payee, undisputed: full - cost.disputed.units, full }
}

pub spec fn lawyer_ask(case: Case, asked: FeeClaim, before_waiver: Int) -> Ask {
  full = match asked.share {
    :amount(amount) => amount.units
    :percent(rate) => before_waiver * rate.parts / parts_per_whole
  }

  Ask {
    party: asked.lawyer,
    undisputed: if asked.status == :agreed { full } else { 0 },
    full,
    margin: if has_disputed_cost(case) and asked.share is :percent(_) { 1 } else { 0 },
  }
}

pub spec fn claimant_ask(case: Case, asked: RepaymentClaim, room: Room, net_recovery: Int) -> Ask {
  settlement = case.settlement.units
  legal_costs = settlement - net_recovery
  full = (asked.reduced_to else asked.amount).units
  undisputed = full - asked.disputed.units
  Ask {
    party: asked.claimant,
    undisputed: undisputed
      - legal_costs_borne(undisputed, asked.legal_costs, room.undisputed, settlement, legal_costs),
    full: full - legal_costs_borne(full, asked.legal_costs, room.full, settlement, legal_costs),
    margin: if has_disputed_cost(case)
        and asked.legal_costs == :pro_rata
        and min(full, room.undisputed) > 0 {
      1
    } else {
      0
    },
    rank: asked.rank else no_rank,
  }
}

pub spec fn cost_asks(case: Case) -> [Ask] { case.costs.map(cost => cost_ask(cost)) }

pub spec fn lawyer_asks(case: Case, rate: Rate) -> [Ask] {
  case.fee_claims.map(asked => lawyer_ask(case, asked, agreed_fee(case, rate)))
}

pub spec fn claimant_asks(case: Case, net_recovery: Int) -> [Ask] {
  claims = case.repayment_claims
  range_list(0, claims.size)
    .map(at => claimant_ask(case, claims[at], room_at(case, at), net_recovery))
}

pub spec fn undisputed_for(asks: [Ask], party: Str) -> Int {
  asks.sum(ask => if ask.party == party { ask.undisputed } else { 0 })
}

pub spec fn asked_by_others(asks: [Ask], party: Str) -> Int {
  asks.sum(ask => if ask.party == party { 0 } else { ask.full })
}

pub spec fn asked_by_neither(asks: [Ask], party: Str, other: Str) -> Int {
  asks.sum(ask => if ask.party == party or ask.party == other { 0 } else { ask.full })
}

pub spec fn margin_of_others(asks: [Ask], party: Str) -> Int {
  asks.sum(ask => if ask.party == party { 0 } else { ask.margin })
}

// Says that, however many lines it has, a party's share is at least as much of all that it asks for
// without dispute as the other parties leave.
pub spec fn is_enough_for(party: Str, asks: [Ask], available: Int, share: Int) -> Bool {
  undisputed = undisputed_for(asks, party)
  left = available - asked_by_others(asks, party)
  min(undisputed, max(left - margin_of_others(asks, party), 0)) <= share <= undisputed
}

// Says that each party has enough of what's available, that `rest` is what nobody asks for, and
// that all else is held. A line has at least what the other lines leave, and nothing that's
// disputed.
pub spec fn are_covered(asks: [Ask], available: Int, section: Section, rest: Int) -> Bool {
  spare = available - asks.sum(ask => ask.full)
  margin = asks.sum(ask => ask.margin)
  max(spare - margin, 0) <= rest <= max(spare, 0)
    and section.held.units == available - rest - section.lines.sum(line => line.share.units)
    and (every party: Text {
      is_enough_for(party, asks, available, section.cents_for(party))
    })
    and section.lines.size == asks.size
    and every at, ask in asks {
      min(ask.undisputed, max(ask.full + spare - margin, 0))
        <= section.lines[at].share.units
        <= ask.undisputed
    }
}

pub spec fn are_at_least_met(asks: [Ask], available: Int, section: Section, rest: Int) -> Bool {
  are_covered(asks, available, section, rest)
    and section.is_short == (asks.sum(ask => ask.full) > available)
}

// Without ranks, no party has more than the others leave, either.
pub spec fn are_met(asks: [Ask], available: Int, section: Section, rest: Int) -> Bool {
  are_at_least_met(asks, available, section, rest) and every party: Text {
    section.cents_for(party) <= max(available - asked_by_others(asks, party), 0)
  }
}

// The firm's listed claims are part of its own share. So a lawyer has the lesser of what the others
// leave it with no waiver, and what they leave it with the firm's claims left out.
pub spec fn is_fee_divided(case: Case, rate: Rate, divided: Division) -> Bool {
  asks = lawyer_asks(case, rate)
  agreed = agreed_fee(case, rate)
  fee = divided.fee.units
  claims = divided.fee_claims
  are_covered(asks, fee, claims, divided.firm_share.units)
    and claims.is_short
      == (asks.sum(ask => ask.full) > agreed or asked_by_others(asks, case.firm) > fee)
    and every party: Text {
      left =
        min(agreed - asked_by_others(asks, party), fee - asked_by_neither(asks, party, case.firm))
      min(undisputed_for(asks, party), max(left - margin_of_others(asks, party), 0))
        <= claims.cents_for(party)
        <= max(left, 0)
    }
}

pub spec fn has_a_line_for_each(case: Case, divided: Division) -> Bool {
  divided.costs.lines.size == case.costs.size
    and divided.fee_claims.lines.size == case.fee_claims.size
    and divided.repayment_claims.lines.size == case.repayment_claims.size
    and (every at, cost in case.costs { divided.costs.lines[at].party == cost.payee })
    and (every at, asked in case.fee_claims { divided.fee_claims.lines[at].party == asked.lawyer })
    and every at, asked in case.repayment_claims {
      divided.repayment_claims.lines[at].party == asked.claimant
    }
}

pub spec fn are_kept(case: Case, rate: Rate, divided: Division) -> Bool {
  fee = divided.fee.units
  net_recovery = divided.net_recovery.units
  asks = claimant_asks(case, net_recovery)
  client = divided.client_share.units
  fee == fee_from(case, rate, after_costs(case))
    and net_recovery == after_costs(case) - fee
    and are_met(cost_asks(case), case.settlement.units, divided.costs, after_costs(case))
    and is_fee_divided(case, rate, divided)
    and if rank_terms.has_ranks(case) {
      rank_terms.are_kept(case, rate, divided)
        and (case.claim_limit is not none
          or are_at_least_met(asks, net_recovery, divided.repayment_claims, client))
    } else {
      are_met(asks, net_recovery, divided.repayment_claims, client)
    }
}

pub spec fn to_recover_from_lawyers(case: Case, accounts: [Account]) -> Int {
  accounts.sum(account => if is_lawyer(case, account.party) { account.to_recover.units } else { 0 })
}

// The held fee that the lawyers have already taken.
pub spec fn held_fee_taken(case: Case, divided: Division, accounts: [Account]) -> Int {
  min(divided.fee_claims.held.units, to_recover_from_lawyers(case, accounts))
}

pub spec fn payable_to_others(case: Case, accounts: [Account]) -> Int {
  accounts.sum(account => if is_lawyer(case, account.party) { 0 } else { account.payable.units })
}

pub spec fn pay_now_to_others(case: Case, accounts: [Account]) -> Int {
  accounts.sum(account => if is_lawyer(case, account.party) { 0 } else { account.pay_now.units })
}

// The party of each share, in the order of the accounts.
pub spec fn account_order(case: Case) -> [Text] {
  case.costs.map(cost => cost.payee)
    + rank_terms.claimants_by_rank(case.repayment_claims)
    + [case.client]
    + case.fee_claims.map(asked => asked.lawyer)
    + [case.firm]
}

// A party with several shares takes the turn of its last one.
pub spec fn turn_of(case: Case, name: Str) -> Turn {
  if is_lawyer(case, name) { return :lawyers }
  if name == case.client { return :client }
  if rank_terms.has_limited_claim(case, name) { :limited } else { :outside_limit }
}

pub spec fn payable_in(turn: Turn, case: Case, accounts: [Account]) -> Int {
  accounts.sum(account => if turn_of(case, account.party) == turn {
    account.payable.units
  } else {
    0
  })
}

// What the client lacks of her minimum, up to what's payable to her.
pub spec fn lacking_of_minimum(case: Case, accounts: [Account]) -> Int {
  minimum = if case.claim_limit?.client_minimum is some(least) { least.units } else { 0 }
  accounts.sum(account => if turn_of(case, account.party) == :client {
    min(max(minimum - account.paid.units, 0), account.payable.units)
  } else {
    0
  })
}

// What's available goes to costs and claims outside the limit, to what the client lacks of her
// minimum, to limited claimants and to the rest of the client's money. This is what that leaves for
// one of their turns.
pub spec fn left_for_turn(turn: Turn, available: Int, case: Case, accounts: [Account]) -> Int {
  if turn == :outside_limit { return available }

  left = max(available - payable_in(:outside_limit, case, accounts), 0)
  to_limited =
    min(payable_in(:limited, case, accounts), max(left - lacking_of_minimum(case, accounts), 0))
  if turn == :limited { to_limited } else { left - to_limited }
}

// What the account has beyond the hold, which is negative if it lacks some of the hold.
pub spec fn spare(accounts: [Account]) -> Int {
  accounts.sum(account => account.payable.units) - accounts.sum(account => account.to_recover.units)
}

// What a turn is paid from. The other parties also have the held fee that the lawyers have taken,
// and the lawyers come after them all.
pub spec fn budget(turn: Turn, held_fee: Int, case: Case, accounts: [Account]) -> Int {
  if turn == :lawyers {
    return max(spare(accounts) - payable_to_others(case, accounts), 0)
  }

  taken = min(held_fee, to_recover_from_lawyers(case, accounts))
  max(left_for_turn(turn, spare(accounts) + taken, case, accounts), 0)
}

// Says that each turn's budget goes to its accounts in order.
pub spec fn are_paid_in_turn(held_fee: Int, case: Case, accounts: [Account]) -> Bool {
  every at, account in accounts {
    turn = turn_of(case, account.party)
    left = budget(turn, held_fee, case, accounts) - payable_in(turn, case, accounts[..at])
    account.pay_now.units == min(account.payable.units, max(left, 0))
  }
}

pub spec fn others_are_paid_from(available: Int, case: Case, accounts: [Account]) -> Bool {
  every at, account in accounts {
    turn = turn_of(case, account.party)
    left = left_for_turn(turn, available, case, accounts) - payable_in(turn, case, accounts[..at])
    turn == :lawyers or account.pay_now.units == min(account.payable.units, max(left, 0))
  }
}

// Says that the other parties get all that's available to them, as far as it's payable, and that
// the lawyers get what's then still beyond the hold.
pub spec fn all_is_paid_out(held_fee: Int, case: Case, accounts: [Account]) -> Bool {
  available = spare(accounts) + min(held_fee, to_recover_from_lawyers(case, accounts))
  payable = payable_to_others(case, accounts)
  to_others = pay_now_to_others(case, accounts)
  to_lawyers = accounts.sum(account => account.pay_now.units) - to_others
  others_are_paid_from(available, case, accounts)
    and to_others == min(payable, max(available, 0))
    and to_lawyers == max(spare(accounts) - payable, 0)
}
