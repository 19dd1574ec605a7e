// The proof that a split promises nobody more than they get as the disputes end.
part of funds

pub spec fn Fund.can_become(self, later: Fund) -> Bool {
  later.whole == @whole and if @may_grow { later.amount >= @amount } else { later == self }
}

// Says that, of this fund, the later demand asks for no more and has no less that's undisputed.
pub spec fn Fund.is_narrowed(self, demand: Demand, later: Demand) -> Bool {
  @exact(later.full) <= @exact(demand.full)
    and @exact(later.undisputed) >= @exact(demand.undisputed)
}

// No reserve grows faster than its fund, so their total doesn't either, and what they leave over
// can only grow.
pub proof fn shares_never_fall(fund: Fund, demands: [Demand], later: Fund, ended: [Demand]) {
  require fund.can_become(later), ended.size == demands.size
  require every at, demand in demands { later.is_narrowed(demand, ended[at]) }
  claim later.left(later.reserved(ended)) >= fund.left(fund.reserved(demands))
  claim every at in 0..demands.size {
    later.certain_share(ended, at) >= fund.certain_share(demands, at)
  }

  prove every at, demand in demands { slack(fund, demand, later, ended[at]) >= 0 } by {
    reserve_keeps_pace(fund, demand, later, ended[at])
  }

  slack_adds_up(fund, demands, later, ended)
  remainder_never_falls(fund, fund.reserved(demands), later, later.reserved(ended))
  prove every at, demand in demands {
    later.certain_share(ended, at) >= fund.certain_share(demands, at)
  } by {
    remainder_never_falls(
      fund,
      fund.reserved(demands) - fund.reserve(demand),
      later,
      later.reserved(ended) - later.reserve(ended[at]),
    )
    worth_never_falls(fund, demand.undisputed, later, ended[at].undisputed)
  }
}

// This isn't negative if the later reserve is no larger a fraction of its fund than the first was.
spec fn slack(fund: Fund, demand: Demand, later: Fund, ended: Demand) -> Int {
  later.amount.units * fund.reserve(demand) - fund.amount.units * later.reserve(ended)
}

proof fn reserve_keeps_pace(fund: Fund, demand: Demand, later: Fund, ended: Demand) {
  require fund.can_become(later), later.is_narrowed(demand, ended)
  claim slack(fund, demand, later, ended) >= 0

  if fund.may_grow {
    prove fund.amount.units * later.exact(demand.full)
      <= later.amount.units * fund.exact(demand.full)
  }
}

proof fn worth_never_falls(fund: Fund, portion: Portion, later: Fund, larger: Portion) {
  require later.whole == fund.whole, later.amount >= fund.amount
  require later.exact(larger) >= later.exact(portion)
  claim later.rounded_down(larger) >= fund.rounded_down(portion)
}

proof fn slack_adds_up(fund: Fund, demands: [Demand], later: Fund, ended: [Demand]) {
  require ended.size == demands.size
  require every at, demand in demands { slack(fund, demand, later, ended[at]) >= 0 }

  spec total =
    later.amount.units * fund.reserved(demands) - fund.amount.units * later.reserved(ended)
  claim total >= 0
  claim every at, demand in demands { total >= slack(fund, demand, later, ended[at]) }

  if demands.size > 0 {
    slack_adds_up(fund, demands[..demands.size - 1], later, ended[..ended.size - 1])
  }
}

proof fn remainder_never_falls(fund: Fund, taken: Int, later: Fund, taken_later: Int) {
  require fund.can_become(later), taken >= 0
  require fund.amount.units * taken_later <= later.amount.units * taken
  claim later.left(taken_later) >= fund.left(taken)

  exact_remainder_never_falls(fund.amount.units, taken, later.amount.units, taken_later, fund.whole)
}

proof fn exact_remainder_never_falls(
  amount: Int,
  taken: Int,
  later: Int,
  taken_later: Int,
  whole: Int,
) {
  require 0 <= amount <= later, taken >= 0, whole >= 1, amount * taken_later <= later * taken
  claim max(later * whole - taken_later, 0) >= max(amount * whole - taken, 0)

  if amount * whole > taken {
    // The remainder is at least as large a fraction as before, of a fund that's at least as large.
    prove amount * (later * whole - taken_later) >= later * (amount * whole - taken)
    prove later * (amount * whole - taken) >= amount * (amount * whole - taken)
  }
}

spec fn Fund.reserved_cents(self, demand: Demand) -> Int {
  if @may_grow { demand.full.fixed.units } else { @rounded_down(demand.full) }
}

spec fn Fund.reserved_parts(self, demand: Demand) -> Int {
  if @may_grow { demand.full.parts } else { 0 }
}

proof fn reserves_add_up(fund: Fund, demands: [Demand]) {
  claim fund.reserved(demands)
    == demands.sum(demand => fund.reserved_cents(demand)) * fund.whole
      + fund.amount.units * demands.sum(demand => fund.reserved_parts(demand))

  if demands.size > 0 { reserves_add_up(fund, demands[..demands.size - 1]) }
}

// A fund that can't grow is divided in whole cents.
proof fn whole_cents_are_reserved(fund: Fund, demands: [Demand]) {
  spec asked = demands.sum(demand => fund.rounded_down(demand.full))
  claim fund.may_grow or fund.left(fund.reserved(demands)) == max(fund.amount.units - asked, 0)
  claim fund.may_grow or every at, demand in demands {
    fund.certain_share(demands, at) == min(
      fund.rounded_down(demand.undisputed),
      max(fund.amount.units - asked + fund.rounded_down(demand.full), 0),
    )
  }

  if not fund.may_grow {
    reserves_add_up(fund, demands)
    prove fund.reserved(demands) == asked * fund.whole
    left_after_cents(fund, asked)
    prove every demand in demands {
      fund.left(fund.reserved(demands) - fund.reserve(demand))
        == max(fund.amount.units - asked + fund.rounded_down(demand.full), 0)
    } by {
      left_after_cents(fund, asked - fund.rounded_down(demand.full))
    }
  }
}

proof fn left_after_cents(fund: Fund, cents: Int) {
  claim fund.left(cents * fund.whole) == max(fund.amount.units - cents, 0)
}

// The shares and the rest never come to more than the fund, so what's held is never negative.
proof fn shares_fit(fund: Fund, demands: [Demand], shares: [Money]) {
  require shares.size == demands.size
  require every at, share in shares { share.units == fund.certain_share(demands, at) }
  claim shares.sum(share => share.units) + fund.left(fund.reserved(demands)) <= fund.amount.units

  // If the fund is short, each share is its reserve less the whole shortage, at the most.
  spec shortage = max(fund.reserved(demands) - fund.exact_amount(), 0)
  cut_shares_add_up(fund, demands, shares, shortage)
}

proof fn cut_shares_add_up(fund: Fund, demands: [Demand], shares: [Money], shortage: Int) {
  require shares.size == demands.size, shortage >= 0
  require every at, share in shares {
    share.units * fund.whole <= max(fund.reserve(demands[at]) - shortage, 0)
  }

  claim fund.reserved(demands) >= 0
  claim shares.sum(share => share.units) * fund.whole <= max(fund.reserved(demands) - shortage, 0)

  if demands.size > 0 {
    cut_shares_add_up(fund, demands[..demands.size - 1], shares[..shares.size - 1], shortage)
  }
}
