import ./helpers { day, percent }

fn stage_on(settled_on: Str) -> Stage {
  // These are out of order, and a step back to an earlier stage comes last by date.
  milestones = [
    Milestone { stage: :trial_begun, date: day("2026-06-01") },
    Milestone { stage: :trial_set, date: day("2026-07-01") },
    Milestone { stage: :suit_filed, date: day("2025-03-10") },
    Milestone { stage: :appeal_filed, date: day("9999-12-31") },
  ]
  stage_reached(milestones, day(settled_on))
}

test stage_on {
  "2025-03-09" => :pre_suit
  "2025-03-10" => :suit_filed
  "2026-05-31" => :suit_filed
  "2026-08-01" => :trial_begun
}

expect stage_reached([], day("2026-01-01")) == :pre_suit

fn agreement_with(tiers: [(Stage, Str)]) -> Agreement {
  Agreement {
    basis: :gross,
    tiers: tiers.map(((stage, rate)) => Tier { stage, rate: percent(rate) }),
  }
}

fn rate_at(stage: Stage) -> Text {
  tiers = agreement_with([(:trial_begun, "45%"), (:pre_suit, "33 1/3%"), (:suit_filed, "40%")])
  "{tiers.tier_for(stage).rate}"
}

test rate_at {
  :pre_suit     => "33 1/3%"
  :suit_filed   => "40%"
  :trial_set    => "40%"
  :trial_begun  => "45%"
  :appeal_filed => "45%"
}

test "an agreement that gives no rate, or two, is refused" {
  expect agreement_with([]).tier_for(:trial_set) fails :no_tier(:trial_set)
  expect agreement_with([(:suit_filed, "40%")]).tier_for(:pre_suit) fails :no_tier(:pre_suit)
  expect agreement_with([(:pre_suit, "30%"), (:pre_suit, "40%")])
    .tier_for(:pre_suit) fails :repeated_tier(:pre_suit)
}

test before_waiver {
  :gross, percent("40%"), 1000, 900        => 400
  :net_of_costs, percent("40%"), 1000, 900 => 360
  :gross, percent("40%"), 1000, 250        => 250
  :net_of_costs, percent("40%"), 1000, 0   => 0
}
