// Divides the net recovery among repayment claims that have ranks, and gives the client the rest.
import ./funds { Demand, Fund, Split }
import ./money { Money }

// One party's demands, which all have its rank. `asked` is what it asks for without dispute.
data Claimant { party: Text, rank: Int, asked: Money, demands: List<Demand> }

// Meets rank 1 first, and then each higher number. Nothing may be disputed.
pub fn split(fund: Fund, demands: [Demand]) -> Split {
  claimants = claimants_in(fund, demands)
  rest = fund.left_after(fund.total_reserve(demands))
  totals = final_shares(claimants, fund.amount - rest)

  var by_party = Map<Text, Money>()
  for at, claimant in claimants { by_party[claimant.party] = totals[at] }
  fund.split_into(demands, fund.share_out(demands, by_party), rest)
}

// Returns the claimants in the order first listed.
fn claimants_in(fund: Fund, demands: [Demand]) -> List<Claimant> {
  demands.group_by(demand => demand.party).map((party, own) => Claimant {
    party,
    rank: own[0].rank,
    asked: Money.units(Int(own.sum(demand => fund.cents_in(demand.undisputed)))),
    demands: own,
  })
}

// Returns each claimant's share of the money that goes to them all, odd cents included.
fn final_shares(claimants: [Claimant], money: Money) -> List<Money> {
  short = first_short_rank(claimants, money) else return claimants.map(claimant => claimant.asked)
  met: List<Money> =
    claimants.map(claimant => if claimant.rank < short { claimant.asked } else { 0 })
  weights = claimants.map(claimant => if claimant.rank == short { claimant.asked.units } else { 0 })
  shared = (money - met.sum()).split_by_weights(weights) else never
  List.filled_by(claimants.size, at => met[at] + shared[at])
}

// Returns the rank in which the money runs out.
fn first_short_rank(claimants: [Claimant], money: Money) -> Int? {
  var left = money
  for (rank, asked) in claimants.map(claimant => (claimant.rank, claimant.asked)).sorted() {
    if asked > left { return rank }
    left -= asked
  }

  none
}
