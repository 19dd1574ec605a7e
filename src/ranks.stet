// Divides the net recovery among repayment claims that have ranks, and gives the client the rest.
import big { Integer }
import ./funds
import ./funds { Demand, Fund, Portion, Reserve, Split }
import ./money { Amount, Money, parts_per_whole }
import ./rank_terms { Ranking }
import ./terms
import ./terms { Ask }
import ./wide

part proofs/ranks/amounts, proofs/ranks/terms, proofs/ranks/order, proofs/ranks/disputes

// What the ranks from `from_rank` on may get together. The cap is an amount, or else some of the
// net recovery, which has `parts_per_whole` parts for this purpose.
pub data Limit { from_rank: Int, cap: Portion, minimum: Money }
  where cap.parts <= parts_per_whole and (cap.parts == 0 or cap.fixed == 0)

// One party's demands, which all have its rank. `asked` is what it asks for without dispute.
data Claimant { party: Text, rank: Int, asked: Money, demands: List<Demand> }

// Meets rank 1 first, and then each higher number. While anything is disputed, each party gets the
// least that it could end up with. `most` is what the fund grows to if every disputed cost is lost.
pub fn split(fund: Fund, most: Money, limit: Limit, demands: [Demand], is_disputed: Bool) -> Split {
  proved require can_split(fund, most, demands, is_disputed)
  claim never panics
  claim terminates
  claim result.shares.sum() + result.rest + result.held == fund.amount
  claim result.is_short == fund.is_short(demands, none)
  claim is_split(fund, most, limit, demands, is_disputed, result.shares, result.rest.units)

  claimants = claimants_in(fund, demands)
  rest = client_share(fund, limit, demands)
  proof claimants_ask_for_all(fund, limit, demands, claimants)
  proof client_is_near_due(fund, limit, demands)
  proof rank_money_is_from_one_pot(ranking_of(fund, limit, demands), 0)
  totals = if is_disputed {
    least_shares(fund, most, limit, demands, claimants)
  } else {
    final_shares(claimants, fund.amount - rest)
  }

  by_party = by_party_in(claimants, totals)
  shares = fund.share_out(demands, by_party)
  prove every claimant in claimants {
    is_total(
      fund,
      most,
      limit,
      demands,
      is_disputed,
      claimant.party,
      claimant.rank,
      funds.cents_of(by_party, claimant.party),
    )
  }

  prove every demand in demands {
    is_total(
      fund,
      most,
      limit,
      demands,
      is_disputed,
      demand.party,
      demand.rank,
      funds.cents_of(by_party, demand.party),
    )
  }

  proof totals_are_shared_out(fund, most, limit, demands, is_disputed, by_party, shares)
  proof shares_fit(fund, most, limit, demands, is_disputed, shares, rest.units)
  fund.split_into(demands, shares, rest)
}

fn by_party_in(claimants: [Claimant], totals: [Money]) -> Map<Text, Money> {
  proved require totals.size == claimants.size, are_distinct(claimants)
  claim never panics
  claim every at, claimant in claimants { result.get(claimant.party) == totals[at] }
  claim every party, _ in result {
    any claimant in claimants { claimant.party == party }
  }

  claim funds.cents_in_all(result) == totals.sum(total => total.units)

  var by_party = Map<Text, Money>()
  for at, claimant in claimants {
    invariant every party, _ in by_party {
      any done in 0..at { claimants[done].party == party }
    }

    by_party[claimant.party] = totals[at]
  }

  by_party
}

// Returns the claimants in the order first listed.
fn claimants_in(fund: Fund, demands: [Demand]) -> List<Claimant> {
  proved require can_add_up(fund, demands), have_one_rank_each(demands)
  claim never panics
  claim every claimant in result {
    claimant.is_one_of(demands)
      and claimant.asked.units == fund.undisputed_for(demands, claimant.party)
  }

  claim every demand in demands {
    any claimant in result { claimant.party == demand.party }
  }

  claim are_distinct(result)

  groups = demands.group_by(demand => demand.party)
  prove every party, own in groups {
    identical(own, demands.filter(demand => demand.party == party))
  }

  prove every party, own in groups { own.size > 0 and own_add_up(fund, own) } by {
    own_demands_are_counted(fund, demands, party, own)
  }

  claimants = groups.map((party, own) => Claimant {
    party,
    rank: own[0].rank,
    asked: asked_for(fund, own),
    demands: own,
  })

  prove every claimant in claimants {
    claimant.asked.units == fund.undisputed_for(demands, claimant.party)
  } by {
    own_demands_are_counted(fund, demands, claimant.party, claimant.demands)
  }

  claimants
}

fn asked_for(fund: Fund, own: [Demand]) -> Money {
  proved require own_add_up(fund, own)
  claim never panics
  claim result.units == own.sum(demand => fund.rounded_down(demand.undisputed))

  prove every demand in own {
    fund.rounded_down(demand.undisputed) <= demand.undisputed.fixed.units + demand.undisputed.parts
  }

  Money.units(Int(own.sum(demand => fund.cents_in(demand.undisputed))))
}

// The client has what all the claims leave in full. But of what the exempt ranks leave, she has at
// least her minimum, and at least what's beyond the cap.
fn client_share(fund: Fund, limit: Limit, demands: [Demand]) -> Money {
  proved require can_add_up(fund, demands)
  claim never panics
  claim result.units == least_for_client(fund, limit, demands) and result <= fund.amount

  exempt = fund.total_reserve(demands.filter(demand => demand.rank < limit.from_rank))
  over_cap = wide.whole_cents(
    exact(fund, Reserve { cents: fund.amount.units, parts: 0 })
      .sub(exact(fund, exempt))
      .mul_int(parts_per_whole)
      .sub(highest_cap(fund, limit)),
    Integer.from_int(fund.whole).mul_int(parts_per_whole),
  )
  prove exempt.cents * fund.whole + fund.amount.units * exempt.parts
    == ahead(fund, demands, limit.from_rank)
  prove over_cap.units == max(beyond_cap(fund, limit, demands), 0) / unit(fund)
  prove over_cap <= fund.amount
  protected = max(min(fund.left_after(exempt), limit.minimum), over_cap)
  max(fund.left_after(fund.total_reserve(demands)), protected)
}

// Returns an amount in cents times the fund's `whole`.
fn exact(fund: Fund, reserve: Reserve) -> Integer {
  claim result.value() == reserve.cents * fund.whole + fund.amount.units * reserve.parts

  Integer.from_i128(reserve.cents)
    .mul_int(fund.whole)
    .add(Integer.from_i128(reserve.parts).mul_int(fund.amount.units))
}

// The cap is counted in cents times the fund's `whole` and `parts_per_whole`. If the fund may grow,
// it's left unrounded, as the demands are.
fn highest_cap(fund: Fund, limit: Limit) -> Integer {
  claim result.value() == cap_ceiling(fund, limit) * fund.whole and result.value() >= 0

  rated = Fund { ..fund, whole: parts_per_whole }
  exact(rated, rated.reserve_for(limit.cap)).mul_int(fund.whole)
}

// An unrounded cap may lose up to a cent when it's rounded down.
fn lowest_cap(fund: Fund, limit: Limit) -> Integer {
  claim result.value() == cap_floor(fund, limit) * fund.whole

  if not fund.may_grow or limit.cap.parts == 0 { return highest_cap(fund, limit) }
  highest_cap(fund, limit).sub(Integer.from_int(fund.whole).mul_int(parts_per_whole))
}

// Returns each claimant's share of the money that goes to them all, odd cents included.
fn final_shares(claimants: [Claimant], money: Money) -> List<Money> {
  proved require money.units <= claimants.sum(claimant => claimant.asked.units)
  claim never panics
  claim result.size == claimants.size and result.sum(share => share.units) == money.units
  claim every at, claimant in claimants {
    is_fair(
      result[at].units,
      claimant.asked.units,
      money.units - asked_before(claimants, claimant.rank),
      asked_in(claimants, claimant.rank),
    )
  }

  short = first_short_rank(claimants, money) else return claimants.map(claimant => claimant.asked)
  met: List<Money> =
    claimants.map(claimant => if claimant.rank < short { claimant.asked } else { 0 })
  weights = claimants.map(claimant => if claimant.rank == short { claimant.asked.units } else { 0 })
  prove met.sum(share => share.units) == asked_before(claimants, short)
  prove weights.sum() == asked_in(claimants, short)
  shared = in_proportion(money - met.sum(), weights)
  prove every at, claimant in claimants {
    is_fair(
      met[at].units + shared[at].units,
      claimant.asked.units,
      money.units - asked_before(claimants, claimant.rank),
      asked_in(claimants, claimant.rank),
    )
  } by {
    claimants_are_in_order(claimants, claimant.rank, short)
    claimants_are_in_order(claimants, short, claimant.rank)
  }

  shares: List<Money> = List.filled_by(claimants.size, at => met[at] + shared[at])
  shares
}

// The odd cents go to the largest fractions, and on a tie to the earlier weight.
fn in_proportion(money: Money, weights: [Int]) -> List<Money> {
  proved require money.units < weights.sum(), every weight in weights { weight >= 0 }
  claim never panics
  claim result.size == weights.size and result.sum(share => share.units) == money.units
  claim every at, share in result {
    is_fair(share.units, weights[at], money.units, weights.sum())
      and (weights[at] > 0 or share == 0)
  }

  amount: Amount = money
  shares = amount.split_by_weights(weights) else never
  shares.map(share => Money.units(share.units))
}

// Returns the rank in which the money runs out.
fn first_short_rank(claimants: [Claimant], money: Money) -> Int? {
  claim never panics
  claim if result is some(rank) {
    0 <= money.units - asked_before(claimants, rank) < asked_in(claimants, rank)
  } else {
    claimants.sum(claimant => claimant.asked.units) <= money.units
  }

  in_order = claimants.sorted_by(claimant => claimant.rank)
  var left = money
  for at, claimant in in_order {
    invariant left.units == money.units - in_order[..at].sum(done => done.asked.units)

    if claimant.asked > left {
      proof place_is_in_its_rank(in_order, at)
      prove asked_before(in_order, claimant.rank) == asked_before(claimants, claimant.rank)
      return claimant.rank
    }

    left -= claimant.asked
  }

  none
}

// A claimant does worst if it loses its own disputes and the others win theirs. As the fund grows,
// its share can rise and then fall, as when pro rata claims take more of a fixed cap, but it can't
// fall and then rise. So it's least where the fund is least, or where it's most.
fn least_shares(
  fund: Fund,
  most: Money,
  limit: Limit,
  demands: [Demand],
  claimants: [Claimant],
) -> List<Money> {
  proved require can_add_up(fund, demands), have_one_rank_each(demands), most.units <= fund.whole
  proved require every claimant in claimants {
    claimant.is_one_of(demands)
      and claimant.asked.units == fund.undisputed_for(demands, claimant.party)
  }

  claim never panics
  claim result.size == claimants.size
  claim every at, claimant in claimants {
    result[at].units == least_for(fund, most, limit, demands, claimant.party, claimant.rank)
  }

  now = bounds_at(fund, limit, demands, claimants)
  best = bounds_at(Fund { ..fund, amount: most }, limit, demands, claimants)
  List.filled_by(claimants.size, at => {
    steady = min(now[at].steady, best[at].steady)
    growing = min(now[at].growing, best[at].growing)
    min(max(steady, growing), claimants[at].asked)
  })
}

// Two bounds below a claimant's part of its rank's money. Neither rounds anything that grows with
// the fund, or a share could dip by a cent on the way. `steady` supposes that the claimant asks for
// no more than it does now, and is exact if its rank is met in full. `growing` lets its pro rata
// claims grow with the fund, less the cent that rounding may take from each.
data Bounds { steady: Money, growing: Money }

fn bounds_at(fund: Fund, limit: Limit, demands: [Demand], claimants: [Claimant]) -> List<Bounds> {
  proved require can_add_up(fund, demands), have_one_rank_each(demands)
  proved require every claimant in claimants { claimant.is_one_of(demands) }
  claim never panics
  claim result.size == claimants.size
  claim every at, bound in result { bound.are_of(claimants[at], fund, limit, demands) }

  spans = spans_by_rank(fund, demands)
  exempt = exact(fund, fund.total_reserve(demands.filter(demand => demand.rank < limit.from_rank)))

  // Where the money runs out for the exempt ranks and for the limited ones, counted from rank 1.
  all = exact(fund, Reserve { cents: fund.amount.units, parts: 0 }).mul_int(parts_per_whole)
  minimum = exact(fund, Reserve { cents: limit.minimum.units, parts: 0 }).mul_int(parts_per_whole)
  allowed =
    wide.smaller(all.sub(minimum), lowest_cap(fund, limit).add(exempt.mul_int(parts_per_whole)))

  prove exempt.value() == ahead(fund, demands, limit.from_rank)
  var bounds = List<Bounds>()
  for at, claimant in claimants {
    invariant bounds.size == at
    invariant every done, bound in bounds { bound.are_of(claimants[done], fund, limit, demands) }

    proof own_demands_are_counted(fund, demands, claimant.party, claimant.demands)
    proof own_demands_complete_the_rank(fund, demands, claimant.party, claimant.rank)
    span = spans.get(claimant.rank) else never
    before = span.start.mul_int(parts_per_whole)
    money = if claimant.rank < limit.from_rank { all.sub(before) } else { allowed.sub(before) }
    rivals = span.end.sub(span.start).sub(exact(fund, fund.total_reserve(claimant.demands)))
    prove money.value() == money_for(fund, limit, demands, claimant.rank)
    prove rivals.value() == rivals_of(fund, demands, claimant.party, claimant.rank)
    bounds.push(Bounds {
      steady: part_of(money, fund, Weight { cents: claimant.asked.units, parts: 0 }, rivals),
      growing: part_of(money, fund, growing_weight(fund, claimant.demands), rivals),
    })
  }

  bounds
}

// The exact amount that's set aside for the earlier ranks, and for this one as well.
data Span { start: Integer, end: Integer }

fn spans_by_rank(fund: Fund, demands: [Demand]) -> Map<Int, Span> {
  proved require every demand in demands { demand.full.parts <= fund.whole }
  claim never panics
  claim every demand in demands { result.has(demand.rank) }
  claim every rank, span in result {
    span.start.value() == ahead(fund, demands, rank)
      and span.end.value() == span.start.value() + in_rank(fund, demands, rank)
  }

  var spans = Map<Int, Span>(), total = Integer.from_int(0)
  in_order = demands.sorted_by(demand => demand.rank)
  for at, demand in in_order {
    invariant total.value() == fund.reserved(in_order[..at])
    invariant every done in in_order[..at] { spans.has(done.rank) }
    invariant every rank, span in spans {
      (at > 0 and rank <= in_order[at - 1].rank)
        and span.start.value() == ahead(fund, in_order[..at], rank)
        and span.end.value() == span.start.value() + in_rank(fund, in_order[..at], rank)
    }

    proof last_rank_ends_the_total(fund, in_order[..at], demand.rank)
    edit span = spans.get_or_insert(demand.rank, Span { start: total, end: total })
    total = total.add(exact(fund, fund.reserve_for(demand.full)))
    span.end = total
  }

  spans
}

// What a claimant is taken to ask for: some cents, which may be negative, plus parts of the fund.
data Weight { cents: Int, parts: Int }

fn growing_weight(fund: Fund, own: [Demand]) -> Weight {
  proved require own_add_up(fund, own)
  claim never panics
  claim result.exact(fund) == own.sum(demand => floor_of(fund, demand))

  proof floors_add_up(fund, own)
  if not fund.may_grow {
    return Weight { cents: asked_for(fund, own).units, parts: 0 }
  }

  prove own.sum(demand => demand.undisputed.parts) <= Int.max_value()

  Weight {
    cents: own.sum(demand => demand.undisputed.fixed.units)
      - own.count(demand => demand.may_have_parts),
    parts: own.sum(demand => demand.undisputed.parts),
  }
}

// Returns an amount times the exact amount of a weight.
fn Weight.times(self, fund: Fund, amount: Integer) -> Integer {
  claim result.value() == amount.value() * @exact(fund)

  amount.mul_int(@cents).mul_int(fund.whole).add(amount.mul_int(@parts).mul_int(fund.amount.units))
}

// Returns a claimant's part of its rank's money, which is counted as the cap is.
fn part_of(money: Integer, fund: Fund, weight: Weight, rivals: Integer) -> Money {
  proved require rivals.value() >= 0, money.value() <= fund.amount.units * unit(fund)
  claim never panics
  claim result.units == part_in(money.value(), weight.exact(fund), rivals.value(), unit(fund))

  own = weight.times(fund, Integer.from_int(1))
  if own.sign() <= 0 { return 0 }

  proof part_is_no_more_than_all(
    money.value(),
    own.value(),
    rivals.value(),
    unit(fund),
    fund.amount.units,
  )

  wide.whole_cents(
    weight.times(fund, money),
    own.add(rivals).mul_int(fund.whole).mul_int(parts_per_whole),
  )
}
