// Works out each party's share of a settlement, whatever has been paid so far.
//
// Costs come out first and then the fee, which the lawyers divide. Repayment claims are met from
// the net recovery that remains, and the client has the rest.
import ./cases { Case, Cost, CostSharing, FeeClaim, Name, RepaymentClaim, Settlement }
import ./fees
import ./funds
import ./funds { Demand, Fund, Portion, Split }
import ./money { Money, Rate, parts_per_whole }

part proofs/disputes

// One cost or claim. Its share is the part that's certain to be due.
pub data Line {
  party: Name,
  description: Text = "",
  claimed: Money,
  reduction: Money = 0,
  legal_costs: Money = 0,
  share: Money,
}

// `is_short` says that the lines ask for more than there is to meet them.
pub data Section { lines: List<Line>, held: Money, is_short: Bool }

pub data Division {
  costs: Section,
  fee: Money,
  fee_claims: Section,
  firm_share: Money,
  net_recovery: Money,
  repayment_claims: Section,
  client_share: Money,
}

pub spec fn Section.shared_cents(self) -> Int { @lines.sum(line => line.share.units) }

pub spec fn Division.shared_cents(self) -> Int {
  @costs.shared_cents()
    + @fee_claims.shared_cents()
    + @firm_share.units
    + @repayment_claims.shared_cents()
    + @client_share.units
}

pub fn Division.held(self) -> Money { @costs.held + @fee_claims.held + @repayment_claims.held }

pub fn divide(case: Case, rate: Rate) -> Division {
  claim result.shared_cents() + result.held().units == case.settlement.units
  claim result.firm_share.units + result.fee_claims.shared_cents() + result.fee_claims.held.units
    == result.fee.units
  claim result.follows_from(case, rate)

  costs = Fund { amount: case.settlement }.split(case.costs.map(cost_demand))
  fee = fees.total_fee(case.agreement.basis, rate, case.settlement, costs.rest)
  net_recovery = costs.rest - fee

  may_grow = case.costs.any(cost => cost.disputed > 0)
  fee_claims = Fund { amount: fee, may_grow }.split(case.fee_claims.map(fee_demand))
  repayments = Fund { amount: net_recovery, may_grow }.split(
    case.repayment_claims.map(asked => repayment_demand(asked, case.settlement))
  )

  Division {
    costs: section(costs, (at, share) => cost_line(case.costs[at], share)),
    fee,
    fee_claims: section(fee_claims, (at, share) => fee_line(case.fee_claims[at], fee, share)),
    firm_share: fee_claims.rest,
    net_recovery,
    repayment_claims: section(repayments, (at, share) => {
      repayment_line(case.repayment_claims[at], case.settlement, net_recovery, share)
    }),
    client_share: repayments.rest,
  }
}

fn cost_demand(cost: Cost) -> Demand {
  claim never panics

  Demand {
    undisputed: Portion { fixed: cost.amount - cost.disputed },
    full: Portion { fixed: cost.amount },
  }
}

fn fee_demand(asked: FeeClaim) -> Demand {
  claim never panics

  full = match asked.share {
    :amount(amount) => Portion { fixed: amount }
    :percent(rate) => Portion { parts: rate.parts, whole: parts_per_whole }
  }

  undisputed = match asked.status {
    :agreed => full
    :disputed => Portion { whole: full.whole }
  }

  Demand { undisputed, full }
}

fn repayment_demand(asked: RepaymentClaim, settlement: Settlement) -> Demand {
  claim never panics

  Demand {
    undisputed: after_legal_costs(
      asked.still_claimed() - asked.disputed,
      asked.legal_costs,
      settlement,
    ),
    full: after_legal_costs(asked.still_claimed(), asked.legal_costs, settlement),
  }
}

// Returns what's left of a claim once it has borne its legal costs, as a portion of the net
// recovery. A claim for a tenth of the settlement that bears a tenth of the fee and costs is left
// with a tenth of the net recovery. No claim bears more than all of them.
fn after_legal_costs(amount: Money, terms: CostSharing, settlement: Settlement) -> Portion {
  match terms {
    :not_shared => Portion { fixed: amount }
    :percent(rate) => Portion {
      fixed: Rate { parts: parts_per_whole - rate.parts }.of_amount(amount),
    }
    :pro_rata => {
      covered = min(amount, settlement)
      Portion { fixed: amount - covered, parts: covered.units, whole: settlement.units }
    }
  }
}

fn section(split: Split, line: fn(Int, Money) -> Line) -> Section {
  lines = List.filled_by(split.shares.size, at => line(at, split.shares[at]))
  Section { lines, held: split.held, is_short: split.is_short }
}

fn cost_line(cost: Cost, share: Money) -> Line {
  Line { party: cost.payee, description: cost.description, claimed: cost.amount, share }
}

fn fee_line(asked: FeeClaim, fee: Money, share: Money) -> Line {
  match asked.share {
    :amount(claimed) => Line { party: asked.lawyer, claimed, share }
    :percent(rate) => {
      Line {
        party: asked.lawyer,
        description: "{rate} of the fee",
        claimed: rate.of_amount(fee),
        share,
      }
    }
  }
}

fn repayment_line(
  asked: RepaymentClaim,
  settlement: Settlement,
  net_recovery: Money,
  share: Money,
) -> Line {
  net_claim = repayment_demand(asked, settlement).full.cents_of(net_recovery)
  Line {
    party: asked.claimant,
    claimed: asked.amount,
    reduction: asked.amount - asked.still_claimed(),
    legal_costs: asked.still_claimed() - Money.units(Int(net_claim)),
    share,
  }
}
