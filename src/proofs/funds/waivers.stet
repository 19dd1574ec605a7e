// The proof that a waiver comes out of the rest and its own party's shares, before anyone else's.
part of funds

// A waiver costs a party no more than its amount, and the party that waives loses all of that.
proof fn waiver_costs_at_most_itself(fund: Fund, demands: [Demand], party: Str, waiver: Waiver?) {
  spec unwaived = fund.left(fund.reserved_for_others(demands, party))
  spec left = fund.left_for(demands, party, waiver)
  claim max(unwaived - waived(waiver), 0) <= left <= unwaived
  claim waiver?.party != party or left == max(unwaived - waived(waiver), 0)

  if waiver is some(given) {
    left_falls_by_cents(
      fund,
      fund.reserved_for_neither(demands, party, given.party),
      0,
      fund.reserved_for_others(demands, party),
    )
  }
}

proof fn whole_waiver_leaves_nothing(fund: Fund, demands: [Demand], party: Str, waiver: Waiver?) {
  require waived(waiver) == fund.amount.units
  claim fund.left_for(demands, party, waiver) == 0

  spec other = waiver?.party else party
  left_falls_by_cents(fund, 0, 0, fund.reserved_for_neither(demands, party, other))
}

// A waiver that the rest covers changes no share.
pub proof fn rest_shields_the_shares(fund: Fund, demands: [Demand], waiver: Waiver) {
  require every demand in demands { fund.accepts(demand) }

  spec unwaived = Waiver { ..waiver, amount: 0 }
  claim waiver.amount.units > fund.rest(demands, unwaived) or every at in 0..demands.size {
    fund.certain_share(demands, at, waiver) == fund.certain_share(demands, at, unwaived)
  }

  if 0 < waiver.amount.units <= fund.rest(demands, unwaived) {
    prove every at, demand in demands {
      fund.certain_share(demands, at, waiver) == fund.rounded_down(demand.undisputed)
        and fund.certain_share(demands, at, unwaived) == fund.rounded_down(demand.undisputed)
    } by {
      share_is_at_least_what_all_leave(fund, demands, at, waiver)
      left_falls_by_cents(
        fund,
        fund.reserved(demands) - fund.reserve(demand),
        fund.rounded_down(demand.undisputed),
        fund.reserved(demands),
      )
    }
  }
}

// The rest is part of what's left for the party that waives, after its own shares.
pub proof fn rest_is_left_for_the_waiving_party(fund: Fund, demands: [Demand], waiver: Waiver) {
  require every demand in demands { fund.accepts(demand) }
  claim fund.rest(demands, waiver) + fund.certain_total(demands, waiver.party, waiver)
    <= fund.left_for(demands, waiver.party, waiver)

  // Setting its own demands aside takes at least their undisputed parts from what the others leave.
  own_undisputed_is_reserved(fund, demands, waiver.party)
  left_falls_by_cents(
    fund,
    fund.reserved_for_others(demands, waiver.party),
    fund.undisputed_for(demands, waiver.party),
    fund.reserved(demands),
  )
}

// While anything is left for the party that waives, the waiver changes no other party's share.
pub proof fn own_part_shields_the_others(fund: Fund, demands: [Demand], at: Int, waiver: Waiver) {
  require every demand in demands { fund.accepts(demand) }
  require 0 <= at < demands.size, demands[at].party != waiver.party
  require fund.left_for(demands, waiver.party, waiver) > 0
  claim fund.certain_share(demands, at, waiver)
    == fund.certain_share(demands, at, Waiver { ..waiver, amount: 0 })

  spec party = demands[at].party
  spec own = fund.undisputed_for(demands, party)
  spec neither = fund.reserved_for_neither(demands, party, waiver.party)
  spec all_others = fund.reserved_for_others(demands, waiver.party)
  own_undisputed_is_reserved(fund, demands, party)

  // What's left for the party that waives already allows for all of this party's demands.
  prove all_others - neither == fund.reserved(demands) - fund.reserved_for_others(demands, party)
  left_falls_by_cents(fund, neither, own, all_others)
  prove fund.undisputed_for(demands[..at + 1], party) <= own
}
