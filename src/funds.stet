// Divides one fund among those who have demands on it, and holds what's in question. That's how the
// settlement meets the costs, how the fee meets the claims on it, and how the net recovery meets
// repayment claims that have no ranks.
import ./cases { no_rank }
import ./money { Money }
import ./terms { Ask }

part proofs/funds/reserves, proofs/funds/shares, proofs/funds/waivers
part proofs/funds/disputes, proofs/funds/asks

type Parts = Int where it >= 0
type Whole = Int where it >= 1

// A fixed amount, plus some parts of the fund. A lawyer's percentage asks for parts of the fee, and
// a pro rata claim for parts of the net recovery.
pub data Portion { fixed: Money = 0, parts: Parts = 0 }

// What a party asks for in full, and how much of that nobody disputes. A party may have several.
// `Fund.split` ignores the last two fields, which are for ranks.stet.
pub data Demand {
  party: Text,
  undisputed: Portion,
  full: Portion,
  may_have_parts: Bool = false,  // whether it asks for parts, or may once the disputes end
  rank: Int = no_rank,
} where full.covers(undisputed), may_have_parts or (full.parts == 0 and undisputed.parts == 0)

// A fund has `whole` parts. It may grow if a disputed cost has been taken out of it.
pub data Fund { amount: Money, whole: Whole = 1, may_grow: Bool = false }

// What a party gives up of a fund. That party's demands and the rest are both its own part. Only
// the fee has a waiver, which is the firm's.
pub data Waiver { party: Text, amount: Money }

pub data Split {
  shares: List<Money>,  // one for each demand
  rest: Money,          // what nobody has asked for
  held: Money,
  is_short: Bool,  // whether the demands exceed the fund, or the others' exceed what isn't waived
}

// Says that this is at least the other, though it may have a fixed cent in place of any part.
//
// Only one case needs that trade: a claimant's pro rata bills exceed the settlement, and an earlier
// one is disputed. Take two bills of 80,000 on 100,000, with 70,000 of the first disputed. If the
// first stands, 20,000 of the second fits and asks for parts, and the other 60,000 is fixed. If it
// falls, all 80,000 asks for parts. So the second has fewer parts in full than without dispute.
pub fn Portion.covers(self, other: Portion) -> Bool {
  @fixed >= other.fixed and @fixed.units - other.fixed.units >= other.parts - @parts
}

// Says that a demand asks for at most all the parts, and for no less in full than without dispute.
// For the large bills that `covers` describes, that needs a part to be worth at most a cent. It is
// in the net recovery, which has a part for each cent of the settlement.
pub fn Fund.accepts(self, demand: Demand) -> Bool {
  max(demand.full.parts, demand.undisputed.parts) <= @whole
    and (demand.full.parts >= demand.undisputed.parts or @amount.units <= @whole)
}

// An exact amount is in cents times `whole`, so that a fraction of a cent needs no rounding.
pub spec fn Fund.exact_amount(self) -> Int { @amount.units * @whole }

pub spec fn Fund.exact(self, portion: Portion) -> Int {
  portion.fixed.units * @whole + @amount.units * portion.parts
}

pub spec fn Fund.rounded_down(self, portion: Portion) -> Int {
  portion.fixed.units + @amount.units * portion.parts / @whole
}

pub spec fn Fund.set_aside(self, portion: Portion) -> Int {
  if @may_grow { @exact(portion) } else { @rounded_down(portion) * @whole }
}

// The exact amount that's set aside in case a demand succeeds in full.
pub spec fn Fund.reserve(self, demand: Demand) -> Int { @set_aside(demand.full) }

pub spec fn Fund.reserved(self, demands: [Demand]) -> Int {
  demands.sum(demand => @reserve(demand))
}

// The whole cents that are left once an exact amount has been set aside.
pub spec fn Fund.left(self, reserved: Int) -> Int { max(@exact_amount() - reserved, 0) / @whole }

pub spec fn waived(waiver: Waiver?) -> Int {
  if waiver is some(given) { given.amount.units } else { 0 }
}

// What's left once all the demands have been met in full.
pub spec fn Fund.rest(self, demands: [Demand], waiver: Waiver?) -> Int {
  max(@left(@reserved(demands)) - waived(waiver), 0)
}

pub spec fn Fund.reserved_for_neither(self, demands: [Demand], party: Str, other: Str) -> Int {
  demands.sum(demand => if demand.party == party or demand.party == other {
    0
  } else {
    @reserve(demand)
  })
}

pub spec fn Fund.reserved_for_others(self, demands: [Demand], party: Str) -> Int {
  @reserved_for_neither(demands, party, party)
}

// What's left for a party once all the other parties have been met in full. After a waiver, it's no
// more than would be left without the demands of the party that waives.
pub spec fn Fund.left_for(self, demands: [Demand], party: Str, waiver: Waiver?) -> Int {
  opaque

  unwaived = @left(@reserved_for_others(demands, party))
  given = waiver else return unwaived
  min(
    unwaived,
    max(@left(@reserved_for_neither(demands, party, given.party)) - given.amount.units, 0),
  )
}

pub spec fn Fund.asked(self, demands: [Demand]) -> Int {
  demands.sum(demand => @rounded_down(demand.full))
}

pub spec fn Fund.asked_by_others(self, demands: [Demand], party: Str) -> Int {
  demands.sum(demand => if demand.party == party { 0 } else { @rounded_down(demand.full) })
}

pub spec fn Fund.is_short(self, demands: [Demand], waiver: Waiver?) -> Bool {
  @asked(demands) > @amount.units
    or (waiver is some(given)
      and @asked_by_others(demands, given.party) > @amount.units - given.amount.units)
}

pub spec fn Fund.undisputed_for(self, demands: [Demand], party: Str) -> Int {
  demands.sum(demand => if demand.party == party { @rounded_down(demand.undisputed) } else { 0 })
}

// A party's cents go to the undisputed parts of its demands, in the order listed.
pub spec fn Fund.share_of(self, demands: [Demand], at: Int, cents: Int) -> Int {
  unspent = max(cents - @undisputed_for(demands[..at], demands[at].party), 0)
  min(@rounded_down(demands[at].undisputed), unspent)
}

pub spec fn Fund.certain_share(self, demands: [Demand], at: Int, waiver: Waiver?) -> Int {
  @share_of(demands, at, @left_for(demands, demands[at].party, waiver))
}

// A party's certain shares come to this.
pub spec fn Fund.certain_total(self, demands: [Demand], party: Str, waiver: Waiver?) -> Int {
  min(@undisputed_for(demands, party), @left_for(demands, party, waiver))
}

pub spec fn cents_of(money: Map<Text, Money>, party: Str) -> Int {
  if money.get(party) is some(amount) { amount.units } else { 0 }
}

pub spec fn cents_in_all(money: Map<Text, Money>) -> Int {
  money.entry_list().sum(entry => entry.value.units)
}

// Cents are counted in an i128 here, since nothing limits what may be asked of a fund.
pub fn Fund.cents_in(self, portion: Portion) -> i128 {
  require portion.parts <= @whole
  claim result == @rounded_down(portion)

  i128(portion.fixed.units) + (@amount.units.mul_div(portion.parts, @whole, :floor) else never)
}

// What's set aside for one demand or several: some cents, plus some parts of the fund.
pub data Reserve { cents: i128, parts: i128 } where cents >= 0 and parts >= 0

// If the fund may grow, a fraction of it isn't rounded until it has been added to the others.
// Otherwise one more cent in the fund could add a cent to each of two fractions, and leave a
// smaller rest than was promised. That's so whether they're rounded up or down.
pub fn Fund.reserve_for(self, portion: Portion) -> Reserve {
  require portion.parts <= @whole
  claim result.cents == @reserved_cents(portion) and result.parts == @reserved_parts(portion)
  claim result.cents * @whole + @amount.units * result.parts == @set_aside(portion)

  if @may_grow {
    Reserve { cents: portion.fixed.units, parts: portion.parts }
  } else {
    Reserve { cents: @cents_in(portion), parts: 0 }
  }
}

pub fn Fund.left_after(self, reserve: Reserve) -> Money {
  claim result.units == @left(reserve.cents * @whole + @amount.units * reserve.parts)

  free_parts = Int(max(@whole - reserve.parts, 0))
  free_cents = @amount.units.mul_div(free_parts, @whole, :floor) else never
  Money.units(Int(max(free_cents - reserve.cents, 0)))
}

pub fn Fund.total_reserve(self, demands: [Demand]) -> Reserve {
  proved require every demand in demands { demand.full.parts <= @whole }
  claim result.cents * @whole + @amount.units * result.parts == @reserved(demands)
  claim result.cents == demands.sum(demand => @reserved_cents(demand.full))
  claim result.parts == demands.sum(demand => @reserved_parts(demand.full))

  proof reserves_add_up(self, demands)
  Reserve {
    cents: demands.sum(demand => @reserve_for(demand.full).cents),
    parts: demands.sum(demand => @reserve_for(demand.full).parts),
  }
}

// Gives each party what it would get even if its own disputes failed, all the other parties
// succeeded and it came last. A waiver lowers the rest first, then the shares of the party that
// waives, and only then the others'. A demand for parts is still for parts of the whole fund.
pub fn Fund.split(self, demands: [Demand], waiver: Waiver? = none) -> Split {
  require every demand in demands { @accepts(demand) }
  require (waiver?.amount else 0) <= @amount
  claim never panics
  claim result.shares.size == demands.size
  claim result.shares.sum() + result.rest + result.held == @amount - (waiver?.amount else 0)
  claim result.rest.units == @rest(demands, waiver)
  claim every at, share in result.shares { share.units == @certain_share(demands, at, waiver) }
  claim result.is_short == @is_short(demands, waiver)

  // Each gets its undisputed part if there's enough for them all after the waiver.
  spec is_enough = not @may_grow and @asked(demands) <= @amount.units - waived(waiver)
  claim if is_enough {
    every at, share in result.shares { share.units == @rounded_down(demands[at].undisputed) }
  }

  // Nothing is held without a reason.
  claim if is_enough and demands.all(demand => demand.undisputed == demand.full) {
    result.held == 0
  }

  shares = @share_out(demands, @left_by_party(demands, waiver))
  rest = max(@left_after(@total_reserve(demands)) - (waiver?.amount else 0), 0)
  proof shares_fit(self, demands, waiver, shares)
  proof whole_cents_are_reserved(self, demands, waiver)
  @split_into(demands, shares, rest, waiver)
}

// Holds whatever is in neither the shares nor the rest.
pub fn Fund.split_into(
  self,
  demands: [Demand],
  take shares: List<Money>,
  rest: Money,
  waiver: Waiver? = none,
) -> Split {
  proved require every demand in demands { demand.full.parts <= @whole }
  proved require shares.sum(share => share.units) + rest.units <= @amount.units - waived(waiver)
  claim never panics
  claim result.shares == old shares and result.rest == rest
  claim result.shares.sum() + result.rest + result.held == @amount - (waiver?.amount else 0)
  claim result.is_short == @is_short(demands, waiver)

  available = @amount - (waiver?.amount else 0)
  held = available - rest - shares.sum()
  Split { shares, rest, held, is_short: @falls_short(demands, waiver) }
}

fn Fund.falls_short(self, demands: [Demand], waiver: Waiver?) -> Bool {
  proved require every demand in demands { demand.full.parts <= @whole }
  claim never panics
  claim result == @is_short(demands, waiver)

  asked = demands.sum(demand => @cents_in(demand.full))
  prove asked == @asked(demands)
  if asked > @amount.units { return true }

  given = waiver else return false
  asked_by_others =
    demands.sum(demand => if demand.party == given.party { 0 } else { @cents_in(demand.full) })
  prove asked_by_others == @asked_by_others(demands, given.party)
  asked_by_others > (@amount - given.amount).units
}

// Gives each party's money to the undisputed parts of its demands, in the order listed.
pub fn Fund.share_out(self, demands: [Demand], money: Map<Text, Money>) -> List<Money> {
  require every demand in demands { @accepts(demand) }
  proved require every demand in demands { money.has(demand.party) }
  claim result.size == demands.size
  claim every at, share in result {
    share.units == @share_of(demands, at, cents_of(money, demands[at].party))
  }

  // It's all spent, unless a party has more than it asks for.
  claim if every party, amount in money { amount.units <= @undisputed_for(demands, party) } {
    result.sum(share => share.units) == cents_in_all(money)
  }

  var shares = List<Money>(), unspent = copy money
  for at, demand in demands {
    invariant shares.size == at
    invariant shares.sum(share => share.units) + cents_in_all(unspent) == cents_in_all(money)
    invariant unspent.keys() == money.keys()
    invariant every done, share in shares {
      share.units == @share_of(demands, done, cents_of(money, demands[done].party))
    }

    invariant every later in demands { unspent.has(later.party) }
    invariant every party, left in unspent {
      left.units == max(cents_of(money, party) - @undisputed_for(demands[..at], party), 0)
    }

    edit left = unspent.get(demand.party) else never
    share = Money.units(Int(min(@cents_in(demand.undisputed), left.units)))
    left -= share
    shares.push(share)
  }

  shares
}

fn Fund.left_by_party(self, demands: [Demand], waiver: Waiver?) -> Map<Text, Money> {
  require every demand in demands { demand.full.parts <= @whole }
  claim every demand in demands { result.has(demand.party) }
  claim every party, left in result { left.units == @left_for(demands, party, waiver) }

  all = @total_reserve(demands)
  waiving_demands = demands.filter(demand => waiver is some(given) and demand.party == given.party)
  waiving = @total_reserve(waiving_demands)
  var left = Map<Text, Money>()
  for party, own_demands in demands.group_by(demand => demand.party) {
    proof others_have_the_rest(self, demands, party, own_demands, party, own_demands)
    others = all.less(@total_reserve(own_demands))
    unwaived = @left_after(others)
    left[party] = if waiver is some(given) {
      proof others_have_the_rest(self, demands, party, own_demands, given.party, waiving_demands)
      neither = if party == given.party { others } else { others.less(waiving) }
      min(unwaived, max(@left_after(neither) - given.amount, 0))
    } else {
      unwaived
    }
  }

  left
}

fn Reserve.less(self, some_of_it: Reserve) -> Reserve {
  Reserve { cents: @cents - some_of_it.cents, parts: @parts - some_of_it.parts }
}
