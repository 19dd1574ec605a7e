import time { Date }
import ./cases {
  Cap, Case, ClaimLimit, Cost, CostSharing, Entry, FeeClaim, FeeShare, RepaymentClaim,
}
import ./fees { Agreement, Tier }
import ./money { Money, Rate }

pub fn percent(text: Str) -> Rate { Rate.read(text) else panic("that's a rate") }
pub fn day(text: Str) -> Date { Date.read(text) else panic("that's a date") }

// A settlement of 100,000, with a fee of 40% and costs of 5,000 that the firm advanced.
pub fn plain_case() -> Case {
  Case {
    client: "Client",
    firm: "Firm",
    settlement: 100_000,
    settled_on: day("2026-09-01"),
    agreement: Agreement {
      basis: :gross,
      tiers: [Tier { stage: :pre_suit, rate: percent("40%") }],
    },
    costs: [Cost { payee: "Firm", description: "Filing", amount: 5000 }],
  }
}

// A settlement of 90,000, with a fee of 30,000 of which 12,000 is disputed.
pub fn quarrel(payments: [(Str, Money)]) -> Case {
  Case {
    client: "Ana Rivera",
    firm: "Hale & Okafor",
    settlement: 90_000,
    settled_on: day("2026-09-01"),
    agreement: Agreement {
      basis: :gross,
      tiers: [Tier { stage: :pre_suit, rate: percent("33 1/3%") }],
    },
    fee_claims: [
      FeeClaim { lawyer: "J. Brandt", share: :percent(percent("40%")), status: :disputed },
    ],
    payments: entries(payments),
  }
}

// A settlement of 25,000, whose net recovery of 15,766.67 can't meet its three claims. Medicare's
// comes to 5,676.00 after legal costs.
pub fn policy_limits() -> Case {
  Case {
    ..quarrel([]),
    settlement: 25_000,
    costs: [Cost { payee: "Hale & Okafor", description: "Records", amount: 900 }],
    repayment_claims: [
      mercy(42_000),
      RepaymentClaim { ..mercy(6500), claimant: "Lakeside Chiropractic" },
      RepaymentClaim { claimant: "Medicare", amount: 9000, legal_costs: :pro_rata, rank: 1 },
    ],
    fee_claims: [],
  }
}

// The same case, where the ranks from 2 on get at most half of the net recovery, or 7,883.33.
pub fn capped_case() -> Case {
  cap = Cap { rate: percent("50%"), of: :net_recovery }
  Case { ..policy_limits(), claim_limit: ClaimLimit { from_rank: 2, cap } }
}

// A settlement of 60,000, with an agreed fee of 20,000, costs of 3,000 that the firm advanced and a
// pro rata claim for 12,000.
pub fn waiving(fee_waived: Money) -> Case {
  Case {
    ..quarrel([]),
    settlement: 60_000,
    fee_waived,
    costs: [Cost { payee: "Hale & Okafor", description: "Records", amount: 3000 }],
    repayment_claims: [
      RepaymentClaim { ..insurer(12_000, :pro_rata), claimant: "Keystone Health" },
    ],
    fee_claims: [],
  }
}

// A settlement of 60,000 with no costs, so the agreed fee is 20,000.
pub fn ana_and_hale() -> Case {
  Case { ..quarrel([]), client: "Ana", firm: "Hale", settlement: 60_000, fee_claims: [] }
}

// The same case, where the firm's own part of the fee is listed beside Osei's agreed 25%.
pub fn listed_split(fee_waived: Money, hale: FeeShare = :percent(percent("75%"))) -> Case {
  Case {
    ..ana_and_hale(),
    fee_waived,
    fee_claims: [
      FeeClaim { lawyer: "Hale", share: hale, status: :agreed },
      FeeClaim { lawyer: "Osei", share: :percent(percent("25%")), status: :agreed },
    ],
  }
}

// Ana's case with a wholly disputed cost, where a cap of 6,000 cuts a pro rata claim for 30,000.
pub fn disputing_an_expert(amount: Money) -> Case {
  Case {
    ..ana_and_hale(),
    costs: [Cost { payee: "Expert", description: "Report", amount, disputed: amount }],
    repayment_claims: [
      RepaymentClaim { claimant: "Keystone", amount: 30_000, legal_costs: :pro_rata, rank: 1 },
    ],
    claim_limit: ClaimLimit { cap: Cap { rate: percent("10%"), of: :settlement } },
  }
}

pub fn mercy(amount: Money) -> RepaymentClaim {
  RepaymentClaim { claimant: "Mercy Hospital", amount, legal_costs: :not_shared, rank: 2 }
}

pub fn insurer(amount: Money, legal_costs: CostSharing) -> RepaymentClaim {
  RepaymentClaim { claimant: "Insurer", amount, legal_costs }
}

pub fn entries(pairs: [(Str, Money)]) -> List<Entry> {
  pairs.map(((party, amount)) => Entry { party, amount })
}
