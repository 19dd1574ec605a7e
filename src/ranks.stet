// Divides the net recovery among repayment claims that have ranks, and gives the client the rest.
import big { Integer }
import ./funds { Demand, Fund, Portion, Reserve, Split }
import ./money { Money, parts_per_whole }
import ./wide

// What the ranks from `from_rank` on may get together. The cap is an amount, or else some of the
// net recovery, which has `parts_per_whole` parts for this purpose.
pub data Limit { from_rank: Int, cap: Portion, minimum: Money }
  where cap.parts <= parts_per_whole and (cap.parts == 0 or cap.fixed == 0)

// One party's demands, which all have its rank. `asked` is what it asks for without dispute.
data Claimant { party: Text, rank: Int, asked: Money, demands: List<Demand> }

// Meets rank 1 first, and then each higher number. Nothing may be disputed.
pub fn split(fund: Fund, limit: Limit, demands: [Demand]) -> Split {
  claimants = claimants_in(fund, demands)
  rest = client_share(fund, limit, demands)
  totals = final_shares(claimants, fund.amount - rest)

  var by_party = Map<Text, Money>()
  for at, claimant in claimants { by_party[claimant.party] = totals[at] }
  fund.split_into(demands, fund.share_out(demands, by_party), rest)
}

// Returns the claimants in the order first listed.
fn claimants_in(fund: Fund, demands: [Demand]) -> List<Claimant> {
  demands.group_by(demand => demand.party).map((party, own) => Claimant {
    party,
    rank: own[0].rank,
    asked: Money.units(Int(own.sum(demand => fund.cents_in(demand.undisputed)))),
    demands: own,
  })
}

// The client has what all the claims leave in full. But of what the exempt ranks leave, she has at
// least her minimum, and at least what's beyond the cap.
fn client_share(fund: Fund, limit: Limit, demands: [Demand]) -> Money {
  exempt = fund.total_reserve(demands.filter(demand => demand.rank < limit.from_rank))
  beyond_cap = wide.whole_cents(
    exact(fund, Reserve { cents: fund.amount.units, parts: 0 })
      .sub(exact(fund, exempt))
      .mul_int(parts_per_whole)
      .sub(exact_cap(fund, limit)),
    Integer.from_int(fund.whole).mul_int(parts_per_whole),
  )
  protected = max(min(fund.left_after(exempt), limit.minimum), beyond_cap)
  max(fund.left_after(fund.total_reserve(demands)), protected)
}

// Returns an amount in cents times the fund's `whole`.
fn exact(fund: Fund, reserve: Reserve) -> Integer {
  Integer.from_i128(reserve.cents)
    .mul_int(fund.whole)
    .add(Integer.from_i128(reserve.parts).mul_int(fund.amount.units))
}

// Returns the cap in cents times the fund's `whole` and `parts_per_whole`.
fn exact_cap(fund: Fund, limit: Limit) -> Integer {
  rated = Fund { ..fund, whole: parts_per_whole }
  exact(rated, Reserve { cents: rated.cents_in(limit.cap), parts: 0 }).mul_int(fund.whole)
}

// Returns each claimant's share of the money that goes to them all, odd cents included.
fn final_shares(claimants: [Claimant], money: Money) -> List<Money> {
  short = first_short_rank(claimants, money) else return claimants.map(claimant => claimant.asked)
  met: List<Money> =
    claimants.map(claimant => if claimant.rank < short { claimant.asked } else { 0 })
  weights = claimants.map(claimant => if claimant.rank == short { claimant.asked.units } else { 0 })
  shared = (money - met.sum()).split_by_weights(weights) else never
  List.filled_by(claimants.size, at => met[at] + shared[at])
}

// Returns the rank in which the money runs out.
fn first_short_rank(claimants: [Claimant], money: Money) -> Int? {
  var left = money
  for (rank, asked) in claimants.map(claimant => (claimant.rank, claimant.asked)).sorted() {
    if asked > left { return rank }
    left -= asked
  }

  none
}
