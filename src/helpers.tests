// The cases that several files of tests share, and ways to read their statements.
import time { Date }
import ./accounts { Account }
import ./cases {
  Cap, Case, ClaimLimit, Cost, CostSharing, Entry, FeeClaim, FeeShare, Rank, RepaymentClaim,
}
import ./division { Section }
import ./fees { Agreement, Tier }
import ./money { Money, Rate }
import ./statements { Statement }

pub fn percent(text: Str) -> Rate { Rate.read(text) else panic("that's a rate") }
pub fn day(text: Str) -> Date { Date.read(text) else panic("that's a date") }

pub fn entries(pairs: [(Str, Money)]) -> List<Entry> {
  pairs.map(((party, amount)) => Entry { party, amount })
}

// A repayment claim that bears no legal costs.
pub fn flat_claim(claimant: Str, amount: Money, rank: Rank? = none) -> RepaymentClaim {
  RepaymentClaim { claimant, amount, legal_costs: :not_shared, rank }
}

pub fn pro_rata_claim(claimant: Str, amount: Money, rank: Rank? = none) -> RepaymentClaim {
  RepaymentClaim { claimant, amount, legal_costs: :pro_rata, rank }
}

pub fn insurer(amount: Money, legal_costs: CostSharing) -> RepaymentClaim {
  RepaymentClaim { claimant: "Insurer", amount, legal_costs }
}

// Osei's share of the fee is always agreed, and Brandt's is always disputed.
pub fn osei(share: FeeShare = :percent(percent("25%"))) -> FeeClaim {
  FeeClaim { lawyer: "Osei", share, status: :agreed }
}

pub fn brandt(share: FeeShare = :amount(4000)) -> FeeClaim {
  FeeClaim { lawyer: "Brandt", share, status: :disputed }
}

fn gross(rate: Str) -> Agreement {
  Agreement { basis: :gross, tiers: [Tier { stage: :pre_suit, rate: percent(rate) }] }
}

// A settlement of 100,000, with a fee of 40% and costs of 5,000 that the firm advanced.
pub fn plain_case() -> Case {
  Case {
    client: "Client",
    firm: "Firm",
    settlement: 100_000,
    settled_on: day("2026-09-01"),
    agreement: gross("40%"),
    costs: [Cost { payee: "Firm", description: "Filing", amount: 5000 }],
  }
}

// The insurer has lowered its claim from 20,000, and a former lawyer asks for a quarter of the fee.
pub fn revised_case(payments: [(Str, Money)]) -> Case {
  Case {
    ..plain_case(),
    repayment_claims: [RepaymentClaim { ..insurer(20_000, :pro_rata), reduced_to: 12_000 }],
    fee_claims: [FeeClaim { lawyer: "Former", share: :percent(percent("25%")), status: :disputed }],
    payments: entries(payments),
  }
}

// Ana's settlement of 60,000, of which Hale's fee is a third, or 20,000. It has no costs, claims or
// payments. The cases below add to it.
pub fn ana_and_hale() -> Case {
  Case {
    client: "Ana",
    firm: "Hale",
    settlement: 60_000,
    settled_on: day("2026-09-01"),
    agreement: gross("33 1/3%"),
  }
}

// A settlement of 90,000, with a fee of 30,000 of which Brandt disputes 12,000.
pub fn quarrel(payments: [(Str, Money)]) -> Case {
  Case {
    ..ana_and_hale(),
    settlement: 90_000,
    fee_claims: [brandt(:percent(percent("40%")))],
    payments: entries(payments),
  }
}

// A settlement of 25,000, whose net recovery of 15,766.67 can't meet its three claims. Medicare's
// comes to 5,676.00 after legal costs.
pub fn policy_limits() -> Case {
  Case {
    ..ana_and_hale(),
    settlement: 25_000,
    costs: [Cost { payee: "Hale", description: "Records", amount: 900 }],
    repayment_claims: [
      flat_claim("Mercy", 42_000, rank: 2),
      flat_claim("Lakeside", 6500, rank: 2),
      pro_rata_claim("Medicare", 9000, rank: 1),
    ],
  }
}

// The same case, where the ranks from 2 on get at most half of the net recovery, or 7,883.33.
pub fn capped_case() -> Case {
  cap = Cap { rate: percent("50%"), of: :net_recovery }
  Case { ..policy_limits(), claim_limit: ClaimLimit { from_rank: 2, cap } }
}

// Hale has advanced costs of 3,000, and Keystone has a pro rata claim for 12,000.
pub fn waiving(fee_waived: Money) -> Case {
  Case {
    ..ana_and_hale(),
    fee_waived,
    costs: [Cost { payee: "Hale", description: "Records", amount: 3000 }],
    repayment_claims: [pro_rata_claim("Keystone", 12_000)],
  }
}

// Hale's own part of the fee is listed beside Osei's 25%.
pub fn listed_split(fee_waived: Money, hale: FeeShare = :percent(percent("75%"))) -> Case {
  Case {
    ..ana_and_hale(),
    fee_waived,
    fee_claims: [FeeClaim { lawyer: "Hale", share: hale, status: :agreed }, osei()],
  }
}

// A cost is wholly disputed, and a cap of 6,000 cuts Keystone's pro rata claim for 30,000.
pub fn disputing_an_expert(amount: Money) -> Case {
  Case {
    ..ana_and_hale(),
    costs: [Cost { payee: "Expert", description: "Report", amount, disputed: amount }],
    repayment_claims: [pro_rata_claim("Keystone", 30_000, rank: 1)],
    claim_limit: ClaimLimit { cap: Cap { rate: percent("10%"), of: :settlement } },
  }
}

pub fn account_of(party: Str, statement: Statement) -> Account {
  statement.accounts.first_where(account => account.party == party) else panic("that's a party")
}

// Returns what's paid, payable, held and to be recovered.
pub fn totals(statement: Statement) -> (Money, Money, Money, Money) {
  (statement.paid, statement.payable, statement.held, statement.to_recover)
}

pub fn shares_by_party(statement: Statement) -> List<(Text, Money)> {
  statement.accounts.map(account => (account.party, account.share))
}

// Returns each party's name, share and what it can be paid now.
pub fn payout(statement: Statement) -> List<(Text, Money, Money)> {
  statement.accounts.map(account => (account.party, account.share, account.pay_now))
}

pub fn cents_given_to(party: Str, section: Section) -> Int {
  section.lines.filter(line => line.party == party).sum(line => line.share.units)
}
