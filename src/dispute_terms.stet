// The ways that a case's disputes may end. Like terms.stet, this is only for claims.
import ./cases { Case, Cost, FeeClaim, FeeShare, RepaymentClaim }
import ./money { Rate, parts_per_whole }
import ./terms

// Says that `later` is the same case once any of its disputes have narrowed, or have been won, lost
// or compromised. The others may still be open. `rate` is the fee's.
pub spec fn can_become(case: Case, later: Case, rate: Rate) -> Bool {
  later.client == case.client
    and later.firm == case.firm
    and later.settlement == case.settlement
    and later.settled_on == case.settled_on
    and later.agreement == case.agreement
    and later.milestones == case.milestones
    and later.fee_waived == case.fee_waived
    and later.claim_limit == case.claim_limit
    and later.costs.size == case.costs.size
    and later.fee_claims.size == case.fee_claims.size
    and later.repayment_claims.size == case.repayment_claims.size
    and (every at, cost in case.costs { cost_can_become(cost, later.costs[at]) })
    and (every at, asked in case.fee_claims {
      fee_claim_can_become(asked, later.fee_claims[at], terms.agreed_fee(later, rate))
    })
    and (every at, asked in case.repayment_claims {
      repayment_can_become(asked, later.repayment_claims[at])
    })
}

spec fn cost_can_become(cost: Cost, later: Cost) -> Bool {
  later.payee == cost.payee
    and later.amount <= cost.amount
    and later.amount - later.disputed >= cost.amount - cost.disputed
}

// A lawyer who asked for a percentage may settle for an amount, or the other way around.
spec fn fee_claim_can_become(asked: FeeClaim, later: FeeClaim, fee: Int) -> Bool {
  later.lawyer == asked.lawyer and match asked.status {
    :agreed => later.status == :agreed and later.share == asked.share
    :disputed => exact_worth(later.share, fee) <= exact_worth(asked.share, fee)
  }
}

spec fn exact_worth(share: FeeShare, fee: Int) -> Int {
  match share {
    :amount(amount) => amount.units * parts_per_whole
    :percent(rate) => fee * rate.parts
  }
}

pub spec fn repayment_can_become(asked: RepaymentClaim, later: RepaymentClaim) -> Bool {
  most = asked.reduced_to else asked.amount
  later_most = later.reduced_to else later.amount
  later.claimant == asked.claimant
    and later.legal_costs == asked.legal_costs
    and later.rank == asked.rank
    and later_most <= most
    and later_most - later.disputed >= most - asked.disputed
}
