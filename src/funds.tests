fn fixed(party: Str, full: Money, disputed: Money = 0) -> Demand {
  Demand { party, undisputed: Portion { fixed: full - disputed }, full: Portion { fixed: full } }
}

fn thirds(party: Str, parts: Parts) -> Demand {
  Demand { party, undisputed: Portion { parts }, full: Portion { parts }, may_have_parts: true }
}

fn waived_by_firm(amount: Money) -> Waiver { Waiver { party: "Firm", amount } }

const hundred = Fund { amount: 100, whole: 3 }

test "demands that fit are met, and the rest is left" {
  expect hundred.split([]) == Split { shares: [], rest: 100, held: 0, is_short: false }
  expect hundred.split([fixed("A", 20), thirds("B", 1)])
    == Split { shares: [20, 33.33], rest: 46.67, held: 0, is_short: false }
  expect hundred.split([fixed("A", 60), fixed("B", 40)])
    == Split { shares: [60, 40], rest: 0, held: 0, is_short: false }
}

test "the disputed part of a demand is held" {
  expect hundred.split([fixed("A", 50, disputed: 20)])
    == Split { shares: [30], rest: 50, held: 20, is_short: false }
}

test "a lone demand for too much takes the fund" {
  expect hundred.split([fixed("A", 150)])
    == Split { shares: [100], rest: 0, held: 0, is_short: true }
}

test "money that two parties compete for is held" {
  expect hundred.split([fixed("A", 80), fixed("B", 50)])
    == Split { shares: [50, 20], rest: 0, held: 30, is_short: true }
  expect hundred.split([fixed("A", 80), fixed("B", 50, disputed: 50)])
    == Split { shares: [50, 0], rest: 0, held: 50, is_short: true }
}

test "what the others leave for a party goes to its demands in order" {
  expect hundred.split([fixed("A", 50, disputed: 10), fixed("B", 30), fixed("A", 60)])
    == Split { shares: [40, 0, 30], rest: 0, held: 30, is_short: true }
}

test "what's waived comes out of the rest, and parts are still of the whole fund" {
  demands = [fixed("A", 20, disputed: 5), thirds("B", 1)]
  expect hundred.split(demands, waived_by_firm(10))
    == Split { shares: [15, 33.33], rest: 36.67, held: 5, is_short: false }
  expect hundred.split(demands, waived_by_firm(46.67))
    == Split { shares: [15, 33.33], rest: 0, held: 5, is_short: false }
}

test "if more than the rest is waived, the demands compete for what remains" {
  demands = [fixed("A", 20), thirds("B", 1)]
  expect hundred.split(demands, waived_by_firm(46.68))
    == Split { shares: [19.99, 33.32], rest: 0, held: 0.01, is_short: true }
  expect hundred.split(demands, waived_by_firm(100))
    == Split { shares: [0, 0], rest: 0, held: 0, is_short: true }
}

test "the demands of the party that waives give way before the others'" {
  demands = [fixed("Firm", 30), fixed("A", 20), fixed("Firm", 40)]
  expect hundred.split(demands, waived_by_firm(60))
    == Split { shares: [20, 20, 0], rest: 0, held: 0, is_short: false }
  expect hundred.split(demands, waived_by_firm(80.01))
    == Split { shares: [0, 19.99, 0], rest: 0, held: 0, is_short: true }
}

fn rest_after_two_thirds(amount: Money, may_grow: Bool) -> Money {
  Fund { amount, whole: 3, may_grow }.split([thirds("A", 1), thirds("B", 1)]).rest
}

// The rest of a fund that may grow never falls as it does, or once it has stopped.
test rest_after_two_thirds {
  0.05, false => 0.03
  0.06, false => 0.02
  0.05, true  => 0.01
  0.06, true  => 0.02
  0.07, true  => 0.02
}

test "any demands, however large, divide the whole fund" (
  given: Fund,
  demands: List<Demand>,
  waiver: Money,
) {
  var fund = given
  for demand in demands {
    fund.whole = max(fund.whole, max(demand.full.parts, demand.undisputed.parts))
    if demand.undisputed.parts > demand.full.parts {
      fund.whole = max(fund.whole, fund.amount.units)
    }
  }

  split = fund.split(demands)
  expect split.shares.sum() + split.rest + split.held == fund.amount

  waived = min(waiver, fund.amount)
  party = each("Firm", demands.first()?.party else "")
  smaller = fund.split(demands, Waiver { party, amount: waived })
  expect smaller.shares.sum() + smaller.rest + smaller.held == fund.amount - waived
}
