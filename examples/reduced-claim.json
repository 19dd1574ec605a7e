{
  "client": "Ana Rivera",
  "firm": "Hale & Okafor",
  "settlement": 150000,
  "settled_on": "2026-09-14",
  "agreement": {
    "basis": "gross",
    "tiers": [
      { "stage": "pre_suit", "rate": "25%" },
      { "stage": "suit_filed", "rate": "33 1/3%" },
      { "stage": "trial_begun", "rate": "40%" }
    ]
  },
  "milestones": [{ "stage": "suit_filed", "date": "2025-11-03" }],
  "costs": [
    { "payee": "Hale & Okafor", "description": "Filing and depositions", "amount": 8500 },
    { "payee": "Dr. Lindqvist", "description": "Expert report, billed late", "amount": 1500 }
  ],
  "repayment_claims": [
    { "claimant": "Keystone Health", "amount": 30000, "reduced_to": 18000, "legal_costs": "pro_rata" },
    { "claimant": "Mercy Hospital", "amount": 6000, "disputed": 1200, "legal_costs": "not_shared" }
  ],
  "fee_claims": [{ "lawyer": "J. Brandt", "share": { "percent": "20%" }, "status": "disputed" }],
  "payments": [
    { "party": "Hale & Okafor", "amount": 38500 },
    { "party": "Keystone Health", "amount": 18300 },
    { "party": "Ana Rivera", "amount": 50000 }
  ]
}
