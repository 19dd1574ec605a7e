fn fixed(full: Money, disputed: Money = 0) -> Demand {
  Demand { undisputed: Portion { fixed: full - disputed }, full: Portion { fixed: full } }
}

fn thirds(parts: Parts) -> Demand {
  Demand { undisputed: Portion { parts }, full: Portion { parts } }
}

const hundred = Fund { amount: 100, whole: 3 }

test "demands that fit are met, and the rest is left" {
  expect hundred.split([]) == Split { shares: [], rest: 100, held: 0, is_short: false }
  expect hundred.split([fixed(20), thirds(1)])
    == Split { shares: [20, 33.33], rest: 46.67, held: 0, is_short: false }
  expect hundred.split([fixed(60), fixed(40)])
    == Split { shares: [60, 40], rest: 0, held: 0, is_short: false }
}

test "the disputed part of a demand is held" {
  expect hundred.split([fixed(50, disputed: 20)])
    == Split { shares: [30], rest: 50, held: 20, is_short: false }
}

test "a lone demand for too much takes the fund" {
  expect hundred.split([fixed(150)]) == Split { shares: [100], rest: 0, held: 0, is_short: true }
}

test "money that two demands compete for is held" {
  expect hundred.split([fixed(80), fixed(50)])
    == Split { shares: [50, 20], rest: 0, held: 30, is_short: true }
  expect hundred.split([fixed(80), fixed(50, disputed: 50)])
    == Split { shares: [50, 0], rest: 0, held: 50, is_short: true }
}

fn rest_after_two_thirds(amount: Money, may_grow: Bool) -> Money {
  Fund { amount, whole: 3, may_grow }.split([thirds(1), thirds(1)]).rest
}

// The rest of a fund that may grow never falls as it does, or once it has stopped.
test rest_after_two_thirds {
  0.05, false => 0.03
  0.06, false => 0.02
  0.05, true  => 0.01
  0.06, true  => 0.02
  0.07, true  => 0.02
}

test "any demands, however large, divide the whole fund" (given: Fund, demands: List<Demand>) {
  var fund = given
  for demand in demands { fund.whole = max(fund.whole, demand.full.parts) }
  split = fund.split(demands)
  expect split.shares.sum() + split.rest + split.held == fund.amount
}
