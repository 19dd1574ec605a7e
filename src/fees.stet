// The fee agreement: which percentage applies, and the fee that it gives.
import time { Date }
import ./money { Money, Rate, parts_per_whole }

// How far a case has gone, from the earliest stage to the latest.
pub table Stage | title: Str {
  pre_suit      | "before suit"
  suit_filed    | "suit filed"
  answer_filed  | "answer filed"
  trial_set     | "trial date set"
  trial_begun   | "trial begun"
  appeal_filed  | "appeal filed"
}

pub data Milestone { stage: Stage, date: Date }

// The rate applies from this stage on, until the stage of a later tier.
pub data Tier { stage: Stage, rate: Rate }

// Whether the rate is taken of the whole settlement, or of what's left of it after costs.
pub type Basis = gross | net_of_costs

pub data Agreement { basis: Basis, tiers: List<Tier> }

pub type TierProblem = no_tier(Stage) | repeated_tier(Stage)

pub TierProblem is Shown {
  fn text(self) -> Text {
    match self {
      :no_tier(stage) => "the agreement has no rate for the stage {stage.name} or an earlier one"
      :repeated_tier(stage) => "the agreement has two rates for the stage {stage.name}"
    }
  }
}

// Returns the furthest stage that the case reached up to and on the day that it settled.
pub fn stage_reached(milestones: [Milestone], settled_on: Date) -> Stage {
  claim result == :pre_suit or milestones.any(m => m.stage == result and m.date <= settled_on)
  claim every m in milestones { m.date > settled_on or Int(m.stage) <= Int(result) }

  var stage = Stage.pre_suit
  for milestone in milestones {
    if milestone.date <= settled_on and Int(milestone.stage) > Int(stage) {
      stage = milestone.stage
    }
  }

  stage
}

pub spec fn Agreement.has_one_rate_for(self, stage: Stage) -> Bool {
  (any tier in @tiers { Int(tier.stage) <= Int(stage) })
    and every other: Stage { @tiers.count(tier => tier.stage == other) <= 1 }
}

// Returns the latest tier that has begun by this stage.
pub fn Agreement.tier_for(self, stage: Stage) -> Tier fails TierProblem {
  claim succeeds == @has_one_rate_for(stage)
  claim if succeeds { @tiers.has(result) and Int(result.stage) <= Int(stage) }
  claim if succeeds {
    every tier in @tiers {
      Int(tier.stage) > Int(stage) or Int(tier.stage) <= Int(result.stage)
    }
  }

  // With two rates for one stage, the order of the list would choose the fee.
  for candidate in Stage.all {
    if @tiers.count(tier => tier.stage == candidate) > 1 {
      fail TierProblem.repeated_tier(candidate)
    }
  }

  begun = @tiers.filter(tier => Int(tier.stage) <= Int(stage))
  begun.max_by(tier => Int(tier.stage)) else fail TierProblem.no_tier(stage)
}

// Returns the agreed fee, for all the lawyers together. Costs come first, so it's never more than
// they leave.
pub fn before_waiver(basis: Basis, rate: Rate, settlement: Money, after_costs: Money) -> Money {
  claim result <= after_costs
  claim result.units == match basis {
    :gross => min(settlement.units * rate.parts / parts_per_whole, after_costs.units)
    :net_of_costs => after_costs.units * rate.parts / parts_per_whole
  }

  match basis {
    :gross => min(rate.of_amount(settlement), after_costs)
    :net_of_costs => rate.of_amount(after_costs)
  }
}

// Returns the fee that's charged. A waiver stops only at the whole fee, whatever other lawyers ask
// for. If it stopped at what they leave the firm, adding a lawyer would cost the client money.
pub fn after_waiver(agreed_fee: Money, waiver: Money) -> Money {
  claim result.units == max(agreed_fee.units - waiver.units, 0)

  agreed_fee - min(waiver, agreed_fee)
}
