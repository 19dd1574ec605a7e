import ./helpers { entries }

fn shares() -> List<Entry> {
  entries([("Firm", 5), ("Insurer", 10), ("Client", 45), ("Firm", 40)])
}

// Returns each party's name, and what's payable and to be recovered.
fn after(payments: [(Str, Money)], refunds: [(Str, Money)]) -> List<(Text, Money, Money)> {
  add_up(shares(), entries(payments), entries(refunds))
    .map(account => (account.party, account.payable, account.to_recover))
}

test "a party's shares, payments and refunds are added up" {
  expect after([("Firm", 20), ("Insurer", 18), ("Firm", 10)], [("Insurer", 3)])
    == [("Insurer", 0, 5), ("Client", 45, 0), ("Firm", 15, 0)]
}

test "payments that can't be right are refused" {
  expect after([("firm", 1)], []) fails :unknown_party("firm")
  expect after([], [("Bank", 1)]) fails :unknown_party("Bank")
  expect after(
    [("Firm", 5), ("Client", 5)],
    [("Firm", 3), ("Firm", 3)],
  ) fails :refund_above_payments("Firm")
  expect after([("Firm", 92_233_720_368_547_758.07), ("Client", 0.01)], []) fails :too_large
}
