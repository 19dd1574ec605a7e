{
  "client": "Ana Rivera",
  "firm": "Hale & Okafor",
  "settlement": 25000,
  "settled_on": "2026-12-04",
  "agreement": { "basis": "gross", "tiers": [{ "stage": "pre_suit", "rate": "33 1/3%" }] },
  "costs": [{ "payee": "Hale & Okafor", "description": "Records", "amount": 900 }],
  "repayment_claims": [
    { "claimant": "Mercy Hospital", "amount": 42000, "legal_costs": "not_shared", "rank": 2 },
    { "claimant": "Lakeside Chiropractic", "amount": 6500, "legal_costs": "not_shared", "rank": 2 },
    { "claimant": "Medicare", "amount": 9000, "legal_costs": "pro_rata", "rank": 1 }
  ],
  "claim_limit": { "from_rank": 2, "cap": { "rate": "50%", "of": "net_recovery" } }
}
