import ./helpers { entries }

fn shares() -> List<Entry> {
  entries([("Firm", 5), ("Insurer", 10), ("Client", 45), ("Firm", 40)])
}

// Returns each party's name, and what's payable, can be paid now and is to be recovered.
fn after(payments: [(Str, Money)], refunds: [(Str, Money)]) -> List<(Text, Money, Money, Money)> {
  queue = Queue { client: "Client", lawyers: Set.of(["Firm"]) }
  reconcile(shares(), entries(payments), entries(refunds), queue, held_fee: 0)
    .map(account => (account.party, account.payable, account.pay_now, account.to_recover))
}

test "a party's shares and payments are added up" {
  expect after([("Firm", 20), ("Client", 45), ("Firm", 10)], [])
    == [("Insurer", 10, 10, 0), ("Client", 0, 0, 0), ("Firm", 15, 15, 0)]
}

test "the lawyers are the first to wait for an overpayment to come back" {
  expect after([("Insurer", 18)], [])
    == [("Insurer", 0, 0, 8), ("Client", 45, 45, 0), ("Firm", 45, 37, 0)]
  expect after([("Insurer", 18), ("Firm", 45)], [])
    == [("Insurer", 0, 0, 8), ("Client", 45, 37, 0), ("Firm", 0, 0, 0)]
}

test "a refund frees what was waiting for it" {
  expect after([("Insurer", 18), ("Firm", 45)], [("Insurer", 8)])
    == [("Insurer", 0, 0, 0), ("Client", 45, 45, 0), ("Firm", 0, 0, 0)]
}

test "nothing is paid from an overdrawn account" {
  expect after([("Firm", 120)], [])
    == [("Insurer", 10, 0, 0), ("Client", 45, 0, 0), ("Firm", 0, 0, 75)]
}

test "payments that can't be right are refused" {
  expect after([("firm", 1)], []) fails :unknown_party("firm")
  expect after([], [("Bank", 1)]) fails :unknown_party("Bank")
  expect after(
    [("Firm", 5), ("Client", 5)],
    [("Firm", 3), ("Firm", 3)],
  ) fails :refund_above_payments("Firm")
  expect after([("Firm", 92_233_720_368_547_758.07), ("Client", 0.01)], []) fails :too_large
}
