// Divides one fund among those who have demands on it, and holds what's in question. The costs, the
// fee and the repayment claims are each divided in this way.
import ./money { Money }

part proofs/funds

type Parts = Int where it >= 0
type Whole = Int where it >= 1

// A fixed amount, plus some parts of the fund.
pub data Portion { fixed: Money = 0, parts: Parts = 0 }

// What a party asks for in full, and how much of that nobody disputes.
pub data Demand { undisputed: Portion, full: Portion } where full.covers(undisputed)

// A fund has `whole` parts. It may grow if a disputed cost has been taken out of it.
pub data Fund { amount: Money, whole: Whole = 1, may_grow: Bool = false }

pub data Split {
  shares: List<Money>,  // one for each demand
  rest: Money,          // what nobody has asked for
  held: Money,
  is_short: Bool,  // whether the demands come to more than the fund
}

pub fn Portion.covers(self, other: Portion) -> Bool {
  @parts >= other.parts and @fixed >= other.fixed
}

// An exact amount is in cents times `whole`, so that a fraction of a cent needs no rounding.
pub spec fn Fund.exact_amount(self) -> Int { @amount.units * @whole }

pub spec fn Fund.exact(self, portion: Portion) -> Int {
  portion.fixed.units * @whole + @amount.units * portion.parts
}

pub spec fn Fund.rounded_down(self, portion: Portion) -> Int {
  portion.fixed.units + @amount.units * portion.parts / @whole
}

// The exact amount that's set aside in case a demand succeeds in full.
pub spec fn Fund.reserve(self, demand: Demand) -> Int {
  if @may_grow { @exact(demand.full) } else { @rounded_down(demand.full) * @whole }
}

pub spec fn Fund.reserved(self, demands: [Demand]) -> Int {
  demands.sum(demand => @reserve(demand))
}

// The whole cents that are left once an exact amount has been set aside.
pub spec fn Fund.left(self, reserved: Int) -> Int { max(@exact_amount() - reserved, 0) / @whole }

// What's left for a demand once all the others have been met in full, up to its undisputed part.
pub spec fn Fund.certain_share(self, demands: [Demand], at: Int) -> Int {
  min(@rounded_down(demands[at].undisputed), @left(@reserved(demands) - @reserve(demands[at])))
}

// Cents are counted in an i128 here, since nothing limits what may be asked of a fund.
pub fn Fund.cents_in(self, portion: Portion) -> i128 {
  require portion.parts <= @whole
  claim result == @rounded_down(portion)

  i128(portion.fixed.units) + (@amount.units.mul_div(portion.parts, @whole, :floor) else never)
}

// What's set aside for one demand or several: some cents, plus some parts of the fund.
data Reserve { cents: i128, parts: i128 } where cents >= 0 and parts >= 0

// If the fund may grow, a fraction of it isn't rounded until it has been added to the others.
// Otherwise one more cent in the fund could add a cent to each of two fractions, and leave a
// smaller rest than was promised. That's so whether they're rounded up or down.
fn Fund.reserve_for(self, demand: Demand) -> Reserve {
  require demand.full.parts <= @whole
  claim result.cents == @reserved_cents(demand) and result.parts == @reserved_parts(demand)
  claim result.cents * @whole + @amount.units * result.parts == @reserve(demand)

  if @may_grow {
    Reserve { cents: demand.full.fixed.units, parts: demand.full.parts }
  } else {
    Reserve { cents: @cents_in(demand.full), parts: 0 }
  }
}

fn Fund.left_after(self, reserve: Reserve) -> Money {
  claim result.units == @left(reserve.cents * @whole + @amount.units * reserve.parts)

  free_parts = Int(max(@whole - reserve.parts, 0))
  free_cents = @amount.units.mul_div(free_parts, @whole, :floor) else never
  Money.units(Int(max(free_cents - reserve.cents, 0)))
}

fn Fund.total_reserve(self, demands: [Demand]) -> Reserve {
  require every demand in demands { demand.full.parts <= @whole }
  claim result.cents * @whole + @amount.units * result.parts == @reserved(demands)
  claim every demand in demands {
    @reserved_cents(demand) <= result.cents and @reserved_parts(demand) <= result.parts
  }

  proof reserves_add_up(self, demands)
  Reserve {
    cents: demands.sum(demand => @reserve_for(demand).cents),
    parts: demands.sum(demand => @reserve_for(demand).parts),
  }
}

// Gives each demand what it would get even if its own dispute failed, all the others succeeded and
// it came last.
pub fn Fund.split(self, demands: [Demand]) -> Split {
  require every demand in demands { demand.full.parts <= @whole }
  claim never panics
  claim result.shares.size == demands.size
  claim result.shares.sum() + result.rest + result.held == @amount
  claim result.rest.units == @left(@reserved(demands))
  claim every at, share in result.shares { share.units == @certain_share(demands, at) }
  claim result.is_short == (demands.sum(demand => @rounded_down(demand.full)) > @amount.units)

  // Each gets its undisputed part if there's enough.
  claim if not @may_grow and not result.is_short {
    every at, share in result.shares { share.units == @rounded_down(demands[at].undisputed) }
  }

  // Nothing is held without a reason.
  claim if not @may_grow
      and not result.is_short
      and demands.all(demand => demand.undisputed == demand.full) {
    result.held == 0
  }

  reserved = @total_reserve(demands)
  shares = demands.map(demand => @share_for(demand, reserved))
  rest = @left_after(reserved)
  proof shares_fit(self, demands, shares)
  proof whole_cents_are_reserved(self, demands)
  is_short = demands.sum(demand => @cents_in(demand.full)) > @amount.units
  Split { shares, rest, held: @amount - rest - shares.sum(), is_short }
}

fn Fund.share_for(self, demand: Demand, reserved: Reserve) -> Money {
  require demand.full.parts <= @whole
  proved require @reserved_cents(demand) <= reserved.cents
  proved require @reserved_parts(demand) <= reserved.parts
  claim result.units == min(
    @rounded_down(demand.undisputed),
    @left(reserved.cents * @whole + @amount.units * reserved.parts - @reserve(demand)),
  )

  own = @reserve_for(demand)
  others = Reserve { cents: reserved.cents - own.cents, parts: reserved.parts - own.parts }
  Money.units(Int(min(@cents_in(demand.undisputed), @left_after(others).units)))
}
