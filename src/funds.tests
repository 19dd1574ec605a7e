fn fixed(full: Money, disputed: Money = 0) -> Demand {
  Demand { undisputed: Portion { fixed: full - disputed }, full: Portion { fixed: full } }
}

fn fraction(parts: Int, whole: Int) -> Demand {
  Demand { undisputed: Portion { parts, whole }, full: Portion { parts, whole } }
}

const hundred = Fund { amount: 100 }

test "demands that fit are met, and the rest is left" {
  expect hundred.split([]) == Split { shares: [], rest: 100, held: 0, is_short: false }
  expect hundred.split([fixed(20), fraction(1, 3)])
    == Split { shares: [20, 33.33], rest: 46.67, held: 0, is_short: false }
  expect hundred.split([fixed(60), fixed(40)])
    == Split { shares: [60, 40], rest: 0, held: 0, is_short: false }
}

test "the disputed part of a demand is held" {
  expect hundred.split([fixed(50, disputed: 20)])
    == Split { shares: [30], rest: 50, held: 20, is_short: false }
}

test "a lone demand for too much takes the fund" {
  expect hundred.split([fixed(150)]) == Split { shares: [100], rest: 0, held: 0, is_short: true }
}

test "money that two demands compete for is held" {
  expect hundred.split([fixed(80), fixed(50)])
    == Split { shares: [50, 20], rest: 0, held: 30, is_short: true }
  expect hundred.split([fixed(80), fixed(50, disputed: 50)])
    == Split { shares: [50, 0], rest: 0, held: 50, is_short: true }
}

test "a fund that grows by a cent doesn't leave less than was promised" {
  thirds = [fraction(1, 3), fraction(1, 3)]
  expect Fund { amount: 0.05 }.split(thirds).rest == 0.03
  expect Fund { amount: 0.06 }.split(thirds).rest == 0.02
  expect Fund { amount: 0.05, may_grow: true }.split(thirds).rest == 0.01
}

test "any demands, however large, divide the whole fund" (fund: Fund, demands: List<Demand>) {
  split = fund.split(demands)
  expect split.shares.sum() + split.rest + split.held == fund.amount
}
