import ./cases { CostSharing }
import ./helpers { insurer, percent, plain_case }

fn divided(case: Case) -> Division { divide(case, percent("40%")).division }

fn with_claims(take claims: List<RepaymentClaim>) -> Division {
  divided(Case { ..plain_case(), repayment_claims: claims })
}

// Returns the legal costs that a lone claimant bears, its share and the client's.
fn repay(amount: Money, terms: CostSharing) -> (Money, Money, Money) {
  division = with_claims([insurer(amount, terms)])
  line = division.repayment_claims.lines[0]
  (line.legal_costs, line.share, division.client_share)
}

test repay {
  20_000, :not_shared              => (0, 20_000, 35_000)
  20_000, :pro_rata                => (9000, 11_000, 44_000)
  20_000, :percent(percent("25%")) => (5000, 15_000, 40_000)
  0.01, :pro_rata                  => (0.01, 0, 55_000)
  60_000, :not_shared              => (0, 55_000, 0)
  250_000, :pro_rata               => (45_000, 55_000, 0)
}

test "a reduction goes to the client, and the fee stays as it was" {
  division = with_claims([RepaymentClaim { ..insurer(20_000, :pro_rata), reduced_to: 12_000 }])
  expect division.repayment_claims.lines
    == [Line { party: "Insurer", claimed: 20_000, reduction: 8000, legal_costs: 5400, share: 6600 }]
  expect (division.fee, division.client_share) == (40_000, 48_400)
}

test "the disputed part of a claim is held, less its share of legal costs" {
  division = with_claims([RepaymentClaim { ..insurer(20_000, :pro_rata), disputed: 8000 }])
  expect division.repayment_claims.lines[0].share == 6600
  expect (division.repayment_claims.held, division.client_share) == (4400, 44_000)
}

test "a late cost is borne by the client, a sharing claimant and a fee that's net of costs" {
  var case = Case { ..plain_case(), repayment_claims: [insurer(20_000, :pro_rata)] }
  case.agreement.basis = :net_of_costs
  case.costs.push(Cost { payee: "Expert", description: "Report", amount: 1000 })
  division = divided(case)
  expect (division.fee, division.client_share) == (37_600, 45_120)
  expect division.repayment_claims.lines[0].share == 11_280

  // If it's disputed, it's held, and nobody else gets it in the meantime.
  case.costs[1].disputed = 1000
  disputed = divided(case)
  expect (disputed.costs.lines[1].share, disputed.costs.held) == (0, 1000)
  expect (disputed.fee, disputed.client_share) == (37_600, 45_120)
}

test "other lawyers are paid from the fee, or their shares are held" {
  fee_claims: List<FeeClaim> = [
    FeeClaim { lawyer: "Referrer", share: :percent(percent("33 1/3%")), status: :agreed },
    FeeClaim { lawyer: "Former", share: :amount(10_000), status: :disputed },
  ]
  division = divided(Case { ..plain_case(), fee_claims })
  expect division.fee_claims.lines.map(line => line.share) == [13_333.33, 0]
  expect (division.fee_claims.held, division.firm_share) == (10_000, 16_666.67)
  expect division.client_share == 55_000
}

test "a lawyer who asks for more than the fee reaches no further than the fee" {
  fee_claims: List<FeeClaim> = [
    FeeClaim { lawyer: "Former", share: :amount(90_000), status: :disputed },
  ]
  division = divided(Case { ..plain_case(), fee_claims })
  expect (division.fee_claims.held, division.firm_share, division.client_share)
    == (40_000, 0, 55_000)
  expect division.fee_claims.is_short
}

test "costs that use up the settlement leave no fee" {
  division = divided(Case { ..plain_case(), settlement: 4000 })
  expect (division.costs.lines[0].share, division.fee, division.client_share) == (4000, 0, 0)
  expect division.costs.is_short
}
