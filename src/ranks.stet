// Divides the net recovery among repayment claims that have ranks, and gives the client the rest.
import big { Integer }
import ./funds { Demand, Fund, Portion, Reserve, Split }
import ./money { Money, parts_per_whole }
import ./wide

// What the ranks from `from_rank` on may get together. The cap is an amount, or else some of the
// net recovery, which has `parts_per_whole` parts for this purpose.
pub data Limit { from_rank: Int, cap: Portion, minimum: Money }
  where cap.parts <= parts_per_whole and (cap.parts == 0 or cap.fixed == 0)

// One party's demands, which all have its rank. `asked` is what it asks for without dispute.
data Claimant { party: Text, rank: Int, asked: Money, demands: List<Demand> }

// Meets rank 1 first, and then each higher number. While anything is disputed, each party gets the
// least that it could end up with. `most` is what the fund grows to if every disputed cost is lost.
pub fn split(fund: Fund, most: Money, limit: Limit, demands: [Demand], is_disputed: Bool) -> Split {
  claimants = claimants_in(fund, demands)
  rest = client_share(fund, limit, demands)
  totals = if is_disputed {
    least_shares(fund, most, limit, demands, claimants)
  } else {
    final_shares(claimants, fund.amount - rest)
  }

  var by_party = Map<Text, Money>()
  for at, claimant in claimants { by_party[claimant.party] = totals[at] }
  fund.split_into(demands, fund.share_out(demands, by_party), rest)
}

// Returns the claimants in the order first listed.
fn claimants_in(fund: Fund, demands: [Demand]) -> List<Claimant> {
  demands.group_by(demand => demand.party).map((party, own) => Claimant {
    party,
    rank: own[0].rank,
    asked: Money.units(Int(own.sum(demand => fund.cents_in(demand.undisputed)))),
    demands: own,
  })
}

// The client has what all the claims leave in full. But of what the exempt ranks leave, she has at
// least her minimum, and at least what's beyond the cap.
fn client_share(fund: Fund, limit: Limit, demands: [Demand]) -> Money {
  exempt = fund.total_reserve(demands.filter(demand => demand.rank < limit.from_rank))
  beyond_cap = wide.whole_cents(
    exact(fund, Reserve { cents: fund.amount.units, parts: 0 })
      .sub(exact(fund, exempt))
      .mul_int(parts_per_whole)
      .sub(highest_cap(fund, limit)),
    Integer.from_int(fund.whole).mul_int(parts_per_whole),
  )
  protected = max(min(fund.left_after(exempt), limit.minimum), beyond_cap)
  max(fund.left_after(fund.total_reserve(demands)), protected)
}

// Returns an amount in cents times the fund's `whole`.
fn exact(fund: Fund, reserve: Reserve) -> Integer {
  Integer.from_i128(reserve.cents)
    .mul_int(fund.whole)
    .add(Integer.from_i128(reserve.parts).mul_int(fund.amount.units))
}

// The cap is counted in cents times the fund's `whole` and `parts_per_whole`. If the fund may grow,
// it's left unrounded, as the demands are.
fn highest_cap(fund: Fund, limit: Limit) -> Integer {
  rated = Fund { ..fund, whole: parts_per_whole }
  cap = Demand { party: "", undisputed: limit.cap, full: limit.cap }
  exact(rated, rated.reserve_for(cap)).mul_int(fund.whole)
}

// An unrounded cap may lose up to a cent when it's rounded down.
fn lowest_cap(fund: Fund, limit: Limit) -> Integer {
  if not fund.may_grow or limit.cap.parts == 0 { return highest_cap(fund, limit) }
  highest_cap(fund, limit).sub(Integer.from_int(fund.whole).mul_int(parts_per_whole))
}

// Returns each claimant's share of the money that goes to them all, odd cents included.
fn final_shares(claimants: [Claimant], money: Money) -> List<Money> {
  short = first_short_rank(claimants, money) else return claimants.map(claimant => claimant.asked)
  met: List<Money> =
    claimants.map(claimant => if claimant.rank < short { claimant.asked } else { 0 })
  weights = claimants.map(claimant => if claimant.rank == short { claimant.asked.units } else { 0 })
  shared = (money - met.sum()).split_by_weights(weights) else never
  List.filled_by(claimants.size, at => met[at] + shared[at])
}

// Returns the rank in which the money runs out.
fn first_short_rank(claimants: [Claimant], money: Money) -> Int? {
  var left = money
  for (rank, asked) in claimants.map(claimant => (claimant.rank, claimant.asked)).sorted() {
    if asked > left { return rank }
    left -= asked
  }

  none
}

// A claimant does worst if it loses its own disputes and the others win theirs. As the fund grows,
// its share can rise and then fall, as when pro rata claims take more of a fixed cap, but it can't
// fall and then rise. So it's least where the fund is least, or where it's most.
fn least_shares(
  fund: Fund,
  most: Money,
  limit: Limit,
  demands: [Demand],
  claimants: [Claimant],
) -> List<Money> {
  now = bounds_at(fund, limit, demands, claimants)
  grown = bounds_at(Fund { ..fund, amount: most }, limit, demands, claimants)
  List.filled_by(claimants.size, at => {
    steady = min(now[at].steady, grown[at].steady)
    growing = min(now[at].growing, grown[at].growing)
    min(max(steady, growing), claimants[at].asked)
  })
}

// Two bounds below a claimant's part of its rank's money. Neither rounds anything that grows with
// the fund, or a share could dip by a cent on the way. `steady` supposes that the claimant asks for
// no more than it does now, and is exact if its rank is met in full. `growing` lets its pro rata
// claims grow with the fund, less the cent that rounding may take from each.
data Bounds { steady: Money, growing: Money }

fn bounds_at(fund: Fund, limit: Limit, demands: [Demand], claimants: [Claimant]) -> List<Bounds> {
  spans = spans_by_rank(fund, demands)
  exempt = exact(fund, fund.total_reserve(demands.filter(demand => demand.rank < limit.from_rank)))

  // Where the money runs out for the exempt ranks and for the limited ones, counted from rank 1.
  all = exact(fund, Reserve { cents: fund.amount.units, parts: 0 }).mul_int(parts_per_whole)
  minimum = exact(fund, Reserve { cents: limit.minimum.units, parts: 0 }).mul_int(parts_per_whole)
  allowed =
    wide.smaller(all.sub(minimum), lowest_cap(fund, limit).add(exempt.mul_int(parts_per_whole)))

  claimants.map(claimant => {
    span = spans.get(claimant.rank) else never
    before = span.start.mul_int(parts_per_whole)
    money = if claimant.rank < limit.from_rank { all.sub(before) } else { allowed.sub(before) }
    rivals = span.end.sub(span.start).sub(exact(fund, fund.total_reserve(claimant.demands)))
    Bounds {
      steady: part_of(money, fund, Weight { cents: claimant.asked.units, parts: 0 }, rivals),
      growing: part_of(money, fund, growing_weight(fund, claimant.demands), rivals),
    }
  })
}

// The exact amount that's set aside for the earlier ranks, and for this one as well.
data Span { start: Integer, end: Integer }

fn spans_by_rank(fund: Fund, demands: [Demand]) -> Map<Int, Span> {
  var spans = Map<Int, Span>(), total = Integer.from_int(0)
  for demand in demands.sorted_by(demand => demand.rank) {
    edit span = spans.get_or_insert(demand.rank, Span { start: total, end: total })
    total = total.add(exact(fund, fund.reserve_for(demand)))
    span.end = total
  }

  spans
}

// What a claimant is taken to ask for: some cents, which may be negative, plus parts of the fund.
data Weight { cents: Int, parts: Int }

fn growing_weight(fund: Fund, own: [Demand]) -> Weight {
  if not fund.may_grow {
    return Weight { cents: Int(own.sum(demand => fund.cents_in(demand.undisputed))), parts: 0 }
  }

  Weight {
    cents: own.sum(demand => demand.undisputed.fixed.units)
      - own.count(demand => demand.full.parts > 0),
    parts: own.sum(demand => demand.undisputed.parts),
  }
}

// Returns an amount times the exact amount of a weight.
fn Weight.times(self, fund: Fund, amount: Integer) -> Integer {
  amount.mul_int(@cents).mul_int(fund.whole).add(amount.mul_int(@parts).mul_int(fund.amount.units))
}

// Returns a claimant's part of its rank's money, which is counted as the cap is.
fn part_of(money: Integer, fund: Fund, weight: Weight, rivals: Integer) -> Money {
  own = weight.times(fund, Integer.from_int(1))
  if own.sign() <= 0 { return 0 }

  wide.whole_cents(
    weight.times(fund, money),
    own.add(rivals).mul_int(fund.whole).mul_int(parts_per_whole),
  )
}
