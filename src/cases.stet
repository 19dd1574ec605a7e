// What the library is told about a case.
import json { Json }
import time { Date }
import ./fees { Agreement, Milestone }
import ./money { Money, Rate }

// A party is known by its name, exactly as it's written. Names that look alike are refused.
pub type Name = Text where not it.is_blank(), "can't be blank"
pub type Settlement = Money where it > 0, "must be more than 0"

// Repayment claims of rank 1 are met first.
pub type Rank = Int where it >= 1, "must be at least 1"

// Stands for a missing rank where claims are sorted or compared by rank. It never meets a real one
// there, since a case is refused unless all of its claims have a rank or none does.
pub const no_rank = 0

pub data Case {
  client: Name,
  firm: Name,
  settlement: Settlement,
  settled_on: Date,
  agreement: Agreement,
  milestones: List<Milestone> = [],
  fee_waived: Money = 0,  // what the firm gives up of the fee
  costs: List<Cost> = [],
  repayment_claims: List<RepaymentClaim> = [],
  claim_limit: ClaimLimit? = none,
  fee_claims: List<FeeClaim> = [],
  payments: List<Entry> = [],
  refunds: List<Entry> = [],  // what parties have paid back
}

pub Case is Json

pub data Entry { party: Name, amount: Money }

// The payee is whoever is owed the money, which is the firm if it advanced the cost.
pub data Cost { payee: Name, description: Text, amount: Money, disputed: Money = 0 }
  where disputed <= amount, "the disputed part is more than the cost"

// An insurer's or a provider's claim to be repaid from the settlement. The disputed part is a part
// of the reduced claim, before legal costs are shared.
pub data RepaymentClaim {
  claimant: Name,
  amount: Money,
  reduced_to: Money? = none,
  disputed: Money = 0,
  legal_costs: CostSharing,
  rank: Rank? = none,
}
  where (reduced_to else amount) <= amount, "reduced_to is more than the amount",
    disputed <= (reduced_to else amount), "the disputed part is more than what's still claimed"

// What a claimant's terms make it bear of the fee and costs.
pub type CostSharing =
  | not_shared
  | pro_rata       // the same fraction of them as its claims are of the settlement, up to all
  | percent(Rate)  // this percentage of its claim

// Limits the repayment claims of `from_rank` and all later ranks together. They get no more than
// the cap, and only what leaves the client her minimum.
pub data ClaimLimit { from_rank: Rank = 1, cap: Cap? = none, client_minimum: Money? = none }
  where cap is not none or client_minimum is not none, "needs a cap or a client_minimum"

pub data Cap { rate: Rate, of: CapBase }
pub type CapBase = net_recovery | settlement

// A claim to part of the fee. It's usually another lawyer's, but the firm may list its own part
// too.
pub data FeeClaim { lawyer: Name, share: FeeShare, status: Status }
pub type FeeShare = amount(Money) | percent(Rate)
pub type Status = agreed | disputed

pub fn RepaymentClaim.still_claimed(self) -> Money { @reduced_to else @amount }

pub fn Case.has_ranks(self) -> Bool { @repayment_claims.any(asked => asked.rank is not none) }

internal fn Case.disputes_a_cost(self) -> Bool { @costs.any(cost => cost.disputed > 0) }

pub fn Case.disputes_a_cost_or_repayment(self) -> Bool {
  @disputes_a_cost() or @repayment_claims.any(asked => asked.disputed > 0)
}
