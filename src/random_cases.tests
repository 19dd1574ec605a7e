// Makes random cases, and random ways for a case to change.
import random { Rng }
import ./cases {
  Cap, Case, ClaimLimit, Cost, CostSharing, Entry, FeeClaim, FeeShare, RepaymentClaim,
}
import ./fees { Agreement, Milestone, Stage, Tier }
import ./helpers { day }
import ./model { hundred_percent, parties_of }
import ./money { Money, Rate }

pub const cases_per_seed = 50

fn some_money(edit rng: Rng, up_to: Int) -> Money { Money.units(rng.below(up_to + 1)) }

fn some_rate(edit rng: Rng) -> Rate {
  common = [0, 750_000, 1_000_000, 1_200_000, hundred_percent, rng.below(hundred_percent)]
  Rate { parts: common[rng.below(common.size)] }
}

// There are few names, so that a party often has more than one share.
fn some_party(edit rng: Rng) -> Text { ["Client", "Firm", "A", "B", "C"][rng.below(5)] }

fn some_dispute(edit rng: Rng, amount: Money) -> Money {
  if rng.below(3) == 0 { some_money(edit rng, amount.units) } else { 0 }
}

pub fn some_fee_claim(edit rng: Rng, settlement: Money) -> FeeClaim {
  FeeClaim {
    lawyer: ["A", "Client", "Firm", "Firm", "Former", "Referrer"][rng.below(6)],
    share: if rng.below(2) == 0 {
      :percent(some_rate(edit rng))
    } else {
      :amount(some_money(edit rng, settlement.units / 3))
    },
    status: if rng.below(2) == 0 { :agreed } else { :disputed },
  }
}

fn some_repayment_claim(edit rng: Rng, cents: Int) -> RepaymentClaim {
  amount = some_money(edit rng, cents * 2 / [1, 6, 6, 20][rng.below(4)])
  reduced_to: Money? = if rng.below(2) == 0 { some_money(edit rng, amount.units) } else { none }
  terms: [CostSharing; 4] = [:not_shared, :pro_rata, :pro_rata, :percent(some_rate(edit rng))]
  RepaymentClaim {
    claimant: some_party(edit rng),
    amount,
    reduced_to,
    disputed: some_dispute(edit rng, reduced_to else amount),
    legal_costs: terms[rng.below(4)],
  }
}

// Half of the settlements are a few cents, where rounding matters most.
pub fn some_case(edit rng: Rng) -> Case {
  cents = 1 + rng.below([30, 100_000_000][rng.below(2)])
  var case = Case {
    client: "Client",
    firm: "Firm",
    settlement: Money.units(cents),
    settled_on: day("2026-09-02"),
    agreement: Agreement {
      basis: if rng.below(2) == 0 { :gross } else { :net_of_costs },
      tiers: [],
    },
  }

  for stage in Stage.all {
    if stage == :pre_suit or rng.below(2) == 0 {
      case.agreement.tiers.push(Tier { stage, rate: some_rate(edit rng) })
    }

    if rng.below(3) == 0 {
      case.milestones.push(Milestone { stage, date: day("2026-09-0{1 + rng.below(3)}") })
    }
  }

  rng.shuffle(edit case.agreement.tiers)
  rng.shuffle(edit case.milestones)
  if rng.below(2) == 0 {
    case.fee_waived = some_money(edit rng, cents / [1, 4, 10][rng.below(3)])
  }

  for _ in 0..rng.below(4) {
    amount = some_money(edit rng, cents / [1, 5, 5, 20][rng.below(4)])
    disputed = some_dispute(edit rng, amount)
    case.costs.push(Cost { payee: some_party(edit rng), description: "", amount, disputed })
  }

  for _ in 0..rng.below(4) {
    case.repayment_claims.push(some_repayment_claim(edit rng, cents))
  }

  // Now and then one claimant has several pro rata bills, which often exceed the settlement.
  if rng.below(4) == 0 {
    claimant = some_party(edit rng)
    for _ in 0..2 + rng.below(2) {
      amount = some_money(edit rng, cents)
      disputed = some_dispute(edit rng, amount)
      case.repayment_claims.push(RepaymentClaim {
        claimant,
        amount,
        disputed,
        legal_costs: :pro_rata,
      })
    }
  }

  for _ in 0..rng.below(4) {
    case.fee_claims.push(some_fee_claim(edit rng, case.settlement))
  }

  for party in parties_of(case) {
    if rng.below(2) == 0 { continue }
    amount = some_money(edit rng, cents / 2)
    case.payments.push(Entry { party, amount })
    if rng.below(4) == 0 {
      case.refunds.push(Entry { party, amount: some_money(edit rng, amount.units) })
    }
  }

  case
}

// Returns a case with one to eight ranked claims, and usually a limit.
pub fn some_ranked_case(edit rng: Rng) -> Case {
  var case = some_case(edit rng)
  cents = case.settlement.units
  for _ in 0..1 + rng.below(2) {
    case.repayment_claims.push(some_repayment_claim(edit rng, cents))
  }

  var ranks = Map<Text, Int>()
  for edit asked in case.repayment_claims {
    asked.rank = ranks.get_or_insert(asked.claimant, [1, 2, 2, 4][rng.below(4)])
  }

  cap = Cap {
    rate: some_rate(edit rng),
    of: if rng.below(2) == 0 { :net_recovery } else { :settlement },
  }

  client_minimum = some_money(edit rng, cents / 2)
  from_rank = [1, 1, 2, 2, 3, 5][rng.below(6)]
  case.claim_limit = match rng.below(4) {
    0 => ClaimLimit { from_rank, cap }
    1 => ClaimLimit { from_rank, client_minimum }
    2 => ClaimLimit { from_rank, cap, client_minimum }
    else => none
  }

  case
}

pub fn some_case_of_either_kind(edit rng: Rng) -> Case {
  if rng.below(2) == 0 { some_case(edit rng) } else { some_ranked_case(edit rng) }
}

// Returns the case with some of its disputes narrowed or ended, and the others still open.
pub fn some_progress(edit rng: Rng, take case: Case) -> Case {
  for edit cost in case.costs {
    still_open = some_part(edit rng, cost.disputed)
    dropped = some_part(edit rng, cost.disputed - still_open)
    cost = Cost { ..cost, amount: cost.amount - dropped, disputed: still_open }
  }

  for edit asked in case.repayment_claims {
    still_open = some_part(edit rng, asked.disputed)
    dropped = some_part(edit rng, asked.disputed - still_open)
    reduced_to = (asked.reduced_to else asked.amount) - dropped
    asked = RepaymentClaim { ..asked, reduced_to, disputed: still_open }
  }

  for edit asked in case.fee_claims {
    if asked.status == :agreed { continue }
    if rng.below(2) == 0 { asked.status = :agreed }
    asked.share = some_lower_share(edit rng, asked.share)
  }

  case
}

// Returns the case with each dispute ended somehow: for one side, for the other or in between.
pub fn some_outcome(edit rng: Rng, take case: Case) -> Case {
  for edit cost in case.costs {
    cost = Cost { ..cost, amount: cost.amount - some_part(edit rng, cost.disputed), disputed: 0 }
  }

  for edit asked in case.repayment_claims {
    reduced_to = (asked.reduced_to else asked.amount) - some_part(edit rng, asked.disputed)
    asked = RepaymentClaim { ..asked, reduced_to, disputed: 0 }
  }

  for edit asked in case.fee_claims {
    if asked.status == :agreed { continue }
    asked.status = :agreed
    asked.share = some_lower_share(edit rng, asked.share)
  }

  case
}

// Returns the case with its costs and claims shuffled, and each that's a plain amount cut in two.
// The others stay whole, since each part would be rounded. For that reason too, a claimant's pro
// rata claims keep their order if they exceed the settlement, as the order says which one is cut.
pub fn some_itemizing(edit rng: Rng, case: Case) -> Case {
  var itemized = Case { ..case, costs: [], repayment_claims: [], fee_claims: [] }
  for cost in case.costs {
    for (amount, disputed) in some_halves(edit rng, cost.amount, cost.disputed) {
      itemized.costs.push(Cost { ..cost, amount, disputed })
    }
  }

  for asked in case.repayment_claims {
    if asked.legal_costs != :not_shared {
      itemized.repayment_claims.push(asked)
      continue
    }

    claimed = asked.reduced_to else asked.amount
    for (amount, disputed) in some_halves(edit rng, claimed, asked.disputed) {
      itemized.repayment_claims.push(RepaymentClaim { ..asked, amount, reduced_to: none, disputed })
    }
  }

  for asked in case.fee_claims {
    :amount(claimed) = asked.share else {
      itemized.fee_claims.push(asked)
      continue
    }

    for (amount, _) in some_halves(edit rng, claimed, 0) {
      itemized.fee_claims.push(FeeClaim { ..asked, share: :amount(amount) })
    }
  }

  rng.shuffle(edit itemized.costs)
  rng.shuffle(edit itemized.repayment_claims)
  rng.shuffle(edit itemized.fee_claims)

  pro_rata = case.repayment_claims.filter(asked => asked.legal_costs == :pro_rata)
  for claimant, bills in pro_rata.group_by(asked => asked.claimant) {
    if bills.sum(asked => asked.reduced_to else asked.amount) <= case.settlement { continue }
    var next = 0
    for edit asked in itemized.repayment_claims {
      if asked.claimant == claimant and asked.legal_costs == :pro_rata {
        asked = bills[next]
        next += 1
      }
    }
  }

  itemized
}

// Returns two amounts, each with its disputed part, that add up to these.
fn some_halves(edit rng: Rng, amount: Money, disputed: Money) -> [(Money, Money); 2] {
  first_disputed = some_part(edit rng, disputed)
  first = first_disputed + some_part(edit rng, amount - disputed)
  [(first, first_disputed), (amount - first, disputed - first_disputed)]
}

fn some_lower_share(edit rng: Rng, share: FeeShare) -> FeeShare {
  match share {
    :amount(amount) => :amount(some_part(edit rng, amount))
    :percent(rate) => :percent(Rate { parts: some_part(edit rng, Money.units(rate.parts)).units })
  }
}

fn some_part(edit rng: Rng, whole: Money) -> Money {
  [0, whole, some_money(edit rng, whole.units)][rng.below(3)]
}
