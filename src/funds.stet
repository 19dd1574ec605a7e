// Divides one fund among those who have demands on it, and holds what's in question. The costs, the
// fee and the repayment claims are each divided in this way.
import ./money { Money }

part proofs/funds

// A fixed amount, plus the fraction parts/whole of the fund.
pub data Portion { fixed: Money = 0, parts: Int = 0, whole: Int = 1 }
  where 0 <= parts <= whole and whole >= 1

// What a party asks for in full, and how much of that nobody disputes.
pub data Demand { undisputed: Portion, full: Portion } where full.covers(undisputed)

// A fund may grow if a disputed cost has been taken out of it.
pub data Fund { amount: Money, may_grow: Bool = false }

pub data Split {
  shares: List<Money>,  // one for each demand
  rest: Money,          // what nobody has asked for
  held: Money,
  is_short: Bool,  // whether the demands come to more than the fund
}

pub fn Portion.covers(self, other: Portion) -> Bool {
  @whole == other.whole and @parts >= other.parts and @fixed >= other.fixed
}

pub spec fn Portion.rounded_down(self, amount: Money) -> Int {
  @fixed.units + amount.units * @parts / @whole
}

pub spec fn Portion.rounded_up(self, amount: Money) -> Int {
  @fixed.units + (amount.units * @parts + @whole - 1) / @whole
}

pub spec fn Fund.reserve(self, demand: Demand) -> Int {
  if @may_grow { demand.full.rounded_up(@amount) } else { demand.full.rounded_down(@amount) }
}

pub spec fn Fund.reserved(self, demands: [Demand]) -> Int {
  demands.sum(demand => @reserve(demand))
}

// What's left for a demand once all the others have been met in full, up to its undisputed part.
pub spec fn Fund.certain_share(self, demands: [Demand], at: Int) -> Int {
  others = @reserved(demands) - @reserve(demands[at])
  min(demands[at].undisputed.rounded_down(@amount), max(@amount.units - others, 0))
}

// Cents are counted in an i128 here, since nothing limits what may be asked of a fund.
pub fn Portion.cents_of(self, amount: Money, rounding: Round = :floor) -> i128 {
  claim if rounding == :floor { result == @rounded_down(amount) }
  claim if rounding == :ceiling { result == @rounded_up(amount) }

  i128(@fixed.units) + (amount.units.mul_div(@parts, @whole, rounding) else never)
}

// Returns what has to be set aside in case a demand succeeds in full. If the fund may grow, that's
// rounded up. Otherwise one more cent in the fund could add a cent to each of two fractions, and
// leave a smaller rest than was promised.
fn Fund.reserve_for(self, demand: Demand) -> i128 {
  claim result == @reserve(demand)

  demand.full.cents_of(@amount, if @may_grow { :ceiling } else { :floor })
}

// Gives each demand what it would get even if its own dispute failed, all the others succeeded and
// it came last.
pub fn Fund.split(self, demands: [Demand]) -> Split {
  claim never panics
  claim result.shares.size == demands.size
  claim result.shares.sum() + result.rest + result.held == @amount
  claim result.rest.units == max(@amount.units - @reserved(demands), 0)
  claim every at, share in result.shares { share.units == @certain_share(demands, at) }
  claim @may_grow or result.is_short == (@reserved(demands) > @amount.units)

  // Nothing is held without a reason.
  claim if not @may_grow
      and not result.is_short
      and demands.all(demand => demand.undisputed == demand.full) {
    result.held == 0
  }

  reserved = demands.sum(demand => @reserve_for(demand))
  prove reserved >= 0
  shortage = max(reserved - @amount.units, 0)
  shares = demands.map(demand => @share_for(demand, shortage))
  proof cut_shares_fit(self, demands, shares)
  rest = Money.units(Int(max(@amount.units - reserved, 0)))
  is_short = demands.sum(demand => demand.full.cents_of(@amount)) > @amount.units
  Split { shares, rest, held: @amount - rest - shares.sum(), is_short }
}

fn Fund.share_for(self, demand: Demand, shortage: i128) -> Money {
  claim result.units
    == min(demand.undisputed.rounded_down(@amount), max(@reserve(demand) - shortage, 0))

  if_last = max(@reserve_for(demand) - shortage, 0)
  Money.units(Int(min(demand.undisputed.cents_of(@amount), if_last)))
}
