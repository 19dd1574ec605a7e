{
  "client": "Tom Weller",
  "firm": "Hale & Okafor",
  "settlement": 80000,
  "settled_on": "2026-11-02",
  "agreement": { "basis": "net_of_costs", "tiers": [{ "stage": "pre_suit", "rate": "40%" }] },
  "costs": [{ "payee": "Dr. Lindqvist", "description": "Expert report", "amount": 5000, "disputed": 2000 }],
  "repayment_claims": [
    { "claimant": "Keystone Health", "amount": 10000.01, "legal_costs": "pro_rata" },
    { "claimant": "State Fund", "amount": 4000, "disputed": 1000, "legal_costs": { "percent": "25%" } }
  ],
  "fee_claims": [{ "lawyer": "M. Osei", "share": { "amount": 6000 }, "status": "agreed" }],
  "payments": [{ "party": "Hale & Okafor", "amount": 30000 }],
  "refunds": [{ "party": "Hale & Okafor", "amount": 6000 }]
}
