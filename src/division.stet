// Works out each party's share of a settlement, whatever has been paid so far.
//
// Costs come out first and then the fee, less any waiver, which the lawyers divide. Repayment
// claims are met from the net recovery that remains, and the client has the rest.
import ./cases { Case, Cost, FeeClaim, Name, RepaymentClaim }
import ./dispute_terms { can_become }
import ./fees
import ./funds
import ./funds { Demand, Fund, Portion, Split, Waiver }
import ./legal_costs
import ./legal_costs { is_net_fund, net_fund_of, repayment_demands }
import ./money { Money, Rate, parts_per_whole }
import ./rank_terms
import ./rank_terms { Ranking }
import ./ranks
import ./ranks { Limit }
import ./terms
import ./terms { Ask, has_disputed_cost }

part proofs/division/splits, proofs/division/terms
part proofs/division/waivers, proofs/division/disputes

// One cost or claim. Its share is the part that's certain to be due.
pub data Line {
  party: Name,
  description: Text = "",
  claimed: Money,
  reduction: Money = 0,
  legal_costs: Money = 0,
  share: Money = 0,
}

// `is_short` says that the lines ask for more than there is to meet them. A waiver that cuts only
// the firm's own lines doesn't make the fee short.
pub data Section { lines: List<Line>, held: Money, is_short: Bool }

pub data Division {
  costs: Section,
  fee: Money,  // what's charged, after any waiver
  fee_claims: Section,
  firm_share: Money,
  net_recovery: Money,
  repayment_claims: Section,
  client_share: Money,
}

pub spec fn Section.shared_cents(self) -> Int { @lines.sum(line => line.share.units) }

pub spec fn Section.shares(self) -> [Money] { @lines.map(line => line.share) }

pub spec fn Division.shared_cents(self) -> Int {
  @costs.shared_cents()
    + @fee_claims.shared_cents()
    + @firm_share.units
    + @repayment_claims.shared_cents()
    + @client_share.units
}

pub spec fn Section.cents_for(self, party: Str) -> Int {
  @lines.sum(line => if line.party == party { line.share.units } else { 0 })
}

pub spec fn Division.cents_for(self, case: Case, party: Str) -> Int {
  @costs.cents_for(party)
    + @fee_claims.cents_for(party)
    + @repayment_claims.cents_for(party)
    + (if party == case.firm { @firm_share.units } else { 0 })
    + (if party == case.client { @client_share.units } else { 0 })
}

pub spec fn Section.names(self, party: Str) -> Bool {
  any line in @lines { line.party == party }
}

pub spec fn Division.names(self, case: Case, party: Str) -> Bool {
  party == case.client
    or party == case.firm
    or @costs.names(party)
    or @fee_claims.names(party)
    or @repayment_claims.names(party)
}

pub spec fn Section.has_shares_of(self, other: Section) -> Bool {
  @lines.size == other.lines.size
    and every at, line in @lines { line.share == other.lines[at].share }
}

pub fn Division.held(self) -> Money { @costs.held + @fee_claims.held + @repayment_claims.held }

pub spec fn Division.held_cents(self) -> Int {
  @costs.held.units + @fee_claims.held.units + @repayment_claims.held.units
}

// `fee_waived` is less than the case says if that's more than the fee.
pub data Outcome { division: Division, fee_waived: Money }

pub fn divide(case: Case, rate: Rate) -> Outcome {
  spec divided = result.division

  proved require rank_terms.ranks_fit(case)
  claim never panics
  claim terminates
  claim divided.shared_cents() + divided.held_cents() == case.settlement.units
  claim divided.firm_share.units + divided.fee_claims.shared_cents() + divided.fee_claims.held.units
    == divided.fee.units
  claim result.fee_waived.units == terms.agreed_fee(case, rate) - divided.fee.units
  claim divided.follows_from(case, rate)
  claim terms.are_kept(case, rate, divided) by { terms_are_kept(case, rate, divided) }

  // Each share goes to whoever claimed it.
  claim every party: Text { divided.names(case, party) == terms.is_party(case, party) } by {
    lines_name_the_parties(case, rate, divided, party)
  }

  claim terms.has_a_line_for_each(case, divided)

  // Each line shows what was asked for.
  claim every at, cost in case.costs { divided.costs.lines[at].claimed == cost.amount }
  claim every at, asked in case.fee_claims {
    divided.fee_claims.lines[at].claimed.units
      == terms.lawyer_ask(case, asked, terms.agreed_fee(case, rate)).full
  }

  claim every at, asked in case.repayment_claims {
    line = divided.repayment_claims.lines[at]
    line.claimed == asked.amount
      and line.claimed - line.reduction == (asked.reduced_to else asked.amount)
  }

  // A claimant bears the legal costs that its terms require.
  claim terms.bear_their_part(
    case,
    case.settlement.units - divided.net_recovery.units,
    divided.repayment_claims,
  )

  // With no dispute that touches it, no limit and enough money, it gets the rest of its reduced
  // claim, and it never gets more.
  claim every at, asked in case.repayment_claims {
    line = divided.repayment_claims.lines[at]
    due = (asked.reduced_to else asked.amount) - line.legal_costs
    is_settled = terms.is_beyond_dispute(asked, terms.room_at(case, at))
      and not has_disputed_cost(case)
      and case.claim_limit is none
      and not divided.repayment_claims.is_short
    if is_settled { line.share == due } else { line.share <= due }
  } by {
    claim_is_met_if_settled(case, rate, divided, at)
  }

  costs = meet_costs(case)
  agreed_fee = fees.before_waiver(case.agreement.basis, rate, case.settlement, costs.rest)
  fee = fees.after_waiver(agreed_fee, case.fee_waived)
  fee_waived = agreed_fee - fee
  lawyers = meet_fee_claims(case, agreed_fee, fee_waived)
  net_recovery = costs.rest - fee
  claimants = meet_repayment_claims(case, rate, net_recovery)
  Outcome {
    division: Division {
      costs: costs.section,
      fee,
      fee_claims: lawyers.section,
      firm_share: lawyers.rest,
      net_recovery,
      repayment_claims: claimants.section,
      client_share: claimants.rest,
    },
    fee_waived,
  }
}

// The lines that one fund has met, and the rest of it, which none of them asks for.
data Met { section: Section, rest: Money }

fn meet_costs(case: Case) -> Met {
  claim never panics
  claim result.rest.units == terms.after_costs(case)
  claim result.section.is_split_of(cost_fund_of(case), cost_demands(case), none, result.rest.units)
  claim every at, cost in case.costs { result.section.lines[at].claimed == cost.amount }

  split = Fund { amount: case.settlement }.split(case.costs.map(cost_demand))
  with_lines(split, at => cost_line(case.costs[at]))
}

fn meet_fee_claims(case: Case, agreed_fee: Money, fee_waived: Money) -> Met {
  proved require fee_waived <= agreed_fee
  claim never panics
  claim result.section.is_split_of(
    fee_fund_of(case, agreed_fee),
    fee_demands(case),
    Waiver { party: case.firm, amount: fee_waived },
    result.rest.units,
  )

  claim every at, asked in case.fee_claims {
    result.section.lines[at].claimed.units == terms.lawyer_ask(case, asked, agreed_fee.units).full
  }

  fund = Fund { amount: agreed_fee, whole: parts_per_whole, may_grow: case.disputes_a_cost() }
  waiver = Waiver { party: case.firm, amount: fee_waived }
  split = fund.split(case.fee_claims.map(fee_demand), waiver)
  with_lines(split, at => fee_line(case.fee_claims[at], agreed_fee))
}

fn meet_repayment_claims(case: Case, rate: Rate, net_recovery: Money) -> Met {
  proved require rank_terms.ranks_fit(case), is_net_recovery(case, rate, net_recovery)
  claim never panics
  claim terminates
  claim result.section.is_split_of_net(case, rate, net_recovery, result.rest.units)
  claim terms.bear_their_part(case, case.settlement.units - net_recovery.units, result.section)
  claim every at, asked in case.repayment_claims {
    line = result.section.lines[at]
    line.claimed == asked.amount
      and line.claimed - line.reduction == (asked.reduced_to else asked.amount)
  }

  fund = legal_costs.net_fund(case, net_recovery)
  demands = legal_costs.demands_in(case)
  proof net_recovery_can_be_split(case, rate, net_recovery)
  split = if case.has_ranks() {
    is_disputed = case.disputes_a_cost_or_repayment()
    ranks.split(fund, most_recovered(case, rate), limit_in(case), demands, is_disputed)
  } else {
    fund.split(demands)
  }

  borne = legal_costs.borne_by_each(case, fund, demands)
  with_lines(split, at => repayment_line(case.repayment_claims[at], borne[at]))
}

fn cost_demand(cost: Cost) -> Demand {
  claim never panics

  Demand {
    party: cost.payee,
    undisputed: Portion { fixed: cost.amount - cost.disputed },
    full: Portion { fixed: cost.amount },
  }
}

fn fee_demand(asked: FeeClaim) -> Demand {
  claim never panics

  full = match asked.share {
    :amount(amount) => Portion { fixed: amount }
    :percent(rate) => Portion { parts: rate.parts }
  }

  undisputed = match asked.status {
    :agreed => full
    :disputed => Portion {}
  }

  // A lawyer whose claim is disputed may settle for a percentage.
  may_have_parts = asked.share is :percent(_) or asked.status == :disputed
  Demand { party: asked.lawyer, undisputed, full, may_have_parts }
}

// Returns what the net recovery comes to if every disputed cost is lost.
fn most_recovered(case: Case, rate: Rate) -> Money {
  claim never panics
  claim result.units == rank_terms.most_recovered(case, rate)

  var after_costs: Money = case.settlement
  for at, cost in case.costs {
    invariant after_costs.units == max(
      case.settlement.units - case.costs[..at].sum(done => done.amount.units - done.disputed.units),
      0,
    )

    after_costs -= min(cost.amount - cost.disputed, after_costs)
  }

  agreed_fee = fees.before_waiver(case.agreement.basis, rate, case.settlement, after_costs)
  after_costs - fees.after_waiver(agreed_fee, case.fee_waived)
}

// If the case has no cap, the whole settlement stands in for one, and if it has no minimum, 0 does.
// Neither cuts any claim.
fn limit_in(case: Case) -> Limit {
  unlimited = Portion { fixed: case.settlement }
  limit = case.claim_limit else return Limit { from_rank: 1, cap: unlimited, minimum: 0 }
  cap = if limit.cap is some(given) {
    match given.of {
      :net_recovery => Portion { parts: given.rate.parts }
      :settlement => Portion { fixed: given.rate.of_amount(case.settlement) }
    }
  } else {
    unlimited
  }

  Limit { from_rank: limit.from_rank, cap, minimum: limit.client_minimum else 0 }
}

// Puts each of the split's shares on its line.
fn with_lines(split: Split, line: fn(Int) -> Line) -> Met {
  claim result.section.shares() == split.shares
  claim result.section.shared_cents() == split.shares.sum().units
  claim result.section.held == split.held and result.rest == split.rest

  lines = List.filled_by(split.shares.size, at => Line { ..line(at), share: split.shares[at] })
  Met { section: Section { lines, held: split.held, is_short: split.is_short }, rest: split.rest }
}

fn cost_line(cost: Cost) -> Line {
  Line { party: cost.payee, description: cost.description, claimed: cost.amount }
}

fn fee_line(asked: FeeClaim, agreed_fee: Money) -> Line {
  match asked.share {
    :amount(claimed) => Line { party: asked.lawyer, claimed }
    :percent(rate) => {
      Line {
        party: asked.lawyer,
        description: "{rate} of the fee",
        claimed: rate.of_amount(agreed_fee),
      }
    }
  }
}

fn repayment_line(asked: RepaymentClaim, borne: Money) -> Line {
  Line {
    party: asked.claimant,
    description: if asked.rank is some(rank) { "rank {rank}" } else { "" },
    claimed: asked.amount,
    reduction: asked.amount - asked.still_claimed(),
    legal_costs: borne,
  }
}
