// Lemmas for the promises on the legal costs that claimants bear.
part of statements

proof fn lower_costs_are_borne_less(
  case: Case,
  lower: Int,
  now: Section,
  higher: Int,
  plain: Section,
) {
  require lower <= higher, terms.bear_their_part(case, lower, now)
  require terms.bear_their_part(Case { ..case, fee_waived: 0 }, higher, plain)
  claim bear_no_more(now, plain)

  prove every at, asked in case.repayment_claims {
    now.lines[at].legal_costs <= plain.lines[at].legal_costs
  } by {
    lower_cost_is_borne_less(
      asked,
      terms.room_at(case, at).full,
      case.settlement.units,
      lower,
      higher,
    )
  }
}

proof fn lower_cost_is_borne_less(
  asked: RepaymentClaim,
  room: Int,
  settlement: Int,
  lower: Int,
  higher: Int,
) {
  require room >= 0, settlement >= 1, lower <= higher

  spec claimed = (asked.reduced_to else asked.amount).units
  claim terms.legal_costs_borne(claimed, asked.legal_costs, room, settlement, lower)
    <= terms.legal_costs_borne(claimed, asked.legal_costs, room, settlement, higher)
}

// Each claim bears the legal costs of the room that it uses up, and less than a cent more.
proof fn first_claims_bear_their_room(
  case: Case,
  claimant: Str,
  section: Section,
  legal_costs: Int,
  count: Int,
) {
  spec claims = case.repayment_claims
  spec settlement = case.settlement.units

  require 0 <= count <= claims.size,
    legal_costs >= 0,
    terms.bear_their_part(case, legal_costs, section)

  claim borne_beyond_a_cent(claimant, claims[..count], section) * settlement
    <= legal_costs * (settlement - terms.room_after(case, claims[..count], claimant).full)

  if count > 0 {
    spec at = count - 1
    spec before = terms.room_after(case, claims[..at], claimant).full
    spec after = terms.room_after(case, claims[..count], claimant).full
    spec more = borne_beyond_a_cent(claimant, claims[..count], section)
      - borne_beyond_a_cent(claimant, claims[..at], section)
    first_claims_bear_their_room(case, claimant, section, legal_costs, at)
    if terms.is_pro_rata_for(claimant, claims[at]) {
      prove terms.room_at(case, at).full == before
      prove before - after == min((claims[at].reduced_to else claims[at].amount).units, before)
      prove more == section.lines[at].legal_costs.units - 1
      prove more * settlement <= legal_costs * (before - after)
    }
  }
}
