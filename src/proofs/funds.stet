// The proof that a split promises nobody more than they get once the disputes have ended.
part of funds

pub spec fn Fund.can_become(self, later: Fund) -> Bool {
  not later.may_grow and (later.amount == @amount or (@may_grow and later.amount > @amount))
}

pub spec fn Demand.can_become(self, later: Demand) -> Bool {
  later.undisputed.covers(@undisputed) and @full.covers(later.full)
}

// No reserve grows faster than its fund, so their total doesn't either, and what they leave over
// can only grow.
pub proof fn shares_never_fall(fund: Fund, demands: [Demand], later: Fund, ended: [Demand]) {
  require fund.can_become(later), ended.size == demands.size
  require every at, demand in demands { demand.can_become(ended[at]) }
  claim max(later.amount.units - later.reserved(ended), 0)
    >= max(fund.amount.units - fund.reserved(demands), 0)
  claim every at in 0..demands.size {
    later.certain_share(ended, at) >= fund.certain_share(demands, at)
  }

  prove every at, demand in demands { slack(fund, demand, later, ended[at]) >= 0 } by {
    reserve_keeps_pace(fund, demand, later, ended[at])
  }

  slack_adds_up(fund, demands, later, ended)
  prove every demand in demands { fund.reserve(demand) >= 0 }
  prove every at, demand in demands {
    later.certain_share(ended, at) >= fund.certain_share(demands, at)
  } by {
    remainder_never_falls(
      fund.amount.units,
      fund.reserved(demands) - fund.reserve(demand),
      later.amount.units,
      later.reserved(ended) - later.reserve(ended[at]),
    )
    worth_never_falls(demand.undisputed, fund.amount, ended[at].undisputed, later.amount)
  }
}

// This isn't negative if the later reserve is no larger a fraction of its fund than the first was.
spec fn slack(fund: Fund, demand: Demand, later: Fund, ended: Demand) -> Int {
  later.amount.units * fund.reserve(demand) - fund.amount.units * later.reserve(ended)
}

proof fn reserve_keeps_pace(fund: Fund, demand: Demand, later: Fund, ended: Demand) {
  require fund.can_become(later), demand.can_become(ended)
  claim slack(fund, demand, later, ended) >= 0

  worth_never_falls(ended.full, later.amount, demand.full, later.amount)
  if fund.may_grow {
    fraction_keeps_pace(fund.amount.units, later.amount.units, demand.full.parts, demand.full.whole)
  }
}

proof fn fraction_keeps_pace(amount: Int, later: Int, parts: Int, whole: Int) {
  require 0 <= amount <= later, 0 <= parts, 1 <= whole
  claim amount * (later * parts / whole) <= later * ((amount * parts + whole - 1) / whole)
}

proof fn worth_never_falls(portion: Portion, amount: Money, larger: Portion, later: Money) {
  require larger.covers(portion), amount <= later
  claim larger.rounded_down(later) >= portion.rounded_down(amount)
}

proof fn slack_adds_up(fund: Fund, demands: [Demand], later: Fund, ended: [Demand]) {
  require ended.size == demands.size
  require every at, demand in demands { slack(fund, demand, later, ended[at]) >= 0 }

  spec total =
    later.amount.units * fund.reserved(demands) - fund.amount.units * later.reserved(ended)
  claim total >= 0
  claim every at, demand in demands { total >= slack(fund, demand, later, ended[at]) }

  if demands.size > 0 {
    slack_adds_up(fund, demands[..demands.size - 1], later, ended[..ended.size - 1])
  }
}

proof fn remainder_never_falls(amount: Int, taken: Int, later: Int, taken_later: Int) {
  require 0 <= amount <= later, taken >= 0, amount * taken_later <= later * taken
  claim max(later - taken_later, 0) >= max(amount - taken, 0)
}

// The shares never come to more than the fund, so what's held is never negative.
proof fn cut_shares_fit(fund: Fund, demands: [Demand], shares: [Money]) {
  require shares.size == demands.size
  require every at, share in shares { share.units == fund.certain_share(demands, at) }
  claim shares.sum(share => share.units) <= min(fund.amount.units, fund.reserved(demands))

  prove every demand in demands {
    0 <= demand.undisputed.rounded_down(fund.amount) <= fund.reserve(demand)
  }
}
