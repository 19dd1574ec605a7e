// The proof that each demand has what the others leave, and that the shares fit in the fund.
part of funds

// A demand has at least what it would if all the other demands were other parties'.
pub proof fn share_is_at_least_what_all_leave(
  fund: Fund,
  demands: [Demand],
  at: Int,
  waiver: Waiver?,
) {
  require every demand in demands { fund.accepts(demand) }
  require 0 <= at < demands.size
  claim fund.certain_share(demands, at, waiver) >= min(
    fund.rounded_down(demands[at].undisputed),
    max(fund.left(fund.reserved(demands) - fund.reserve(demands[at])) - waived(waiver), 0),
  )

  spec party = demands[at].party
  spec earlier = fund.undisputed_for(demands[..at], party)
  waiver_costs_at_most_itself(fund, demands, party, waiver)
  earlier_demands_are_reserved(fund, demands, at)
  left_falls_by_cents(
    fund,
    fund.reserved_for_others(demands, party),
    earlier,
    fund.reserved(demands) - fund.reserve(demands[at]),
  )
}

// A fund that can't grow is divided in whole cents.
proof fn whole_cents_are_reserved(fund: Fund, demands: [Demand], waiver: Waiver?) {
  require every demand in demands { fund.accepts(demand) }

  spec asked = fund.asked(demands)
  claim fund.may_grow or fund.left(fund.reserved(demands)) == max(fund.amount.units - asked, 0)
  claim fund.may_grow or every at, demand in demands {
    fund.certain_share(demands, at, waiver) >= min(
      fund.rounded_down(demand.undisputed),
      max(fund.amount.units - waived(waiver) - asked + fund.rounded_down(demand.full), 0),
    )
  }

  if not fund.may_grow {
    reserves_add_up(fund, demands)
    prove fund.reserved(demands) == asked * fund.whole
    left_after_cents(fund, asked)
    prove every demand in demands {
      fund.left(fund.reserved(demands) - fund.reserve(demand))
        == max(fund.amount.units - asked + fund.rounded_down(demand.full), 0)
    } by {
      left_after_cents(fund, asked - fund.rounded_down(demand.full))
    }

    prove every at, demand in demands {
      fund.certain_share(demands, at, waiver) >= min(
        fund.rounded_down(demand.undisputed),
        max(fund.left(fund.reserved(demands) - fund.reserve(demand)) - waived(waiver), 0),
      )
    } by {
      share_is_at_least_what_all_leave(fund, demands, at, waiver)
    }
  }
}

// If a party's shares are each its part of these cents, they add up to the cents, as far as it asks
// for them. If some are more, so is their total.
pub proof fn first_shares_add_up(
  fund: Fund,
  demands: [Demand],
  shares: [Money],
  party: Str,
  cents: Int,
  count: Int,
) {
  require shares.size == demands.size, 0 <= count <= demands.size, cents >= 0
  require every at, demand in demands {
    demand.party != party
      or fund.share_of(demands, at, cents)
        <= shares[at].units
        <= fund.rounded_down(demand.undisputed)
  }

  spec undisputed = fund.undisputed_for(demands[..count], party)
  spec total =
    range_list(0, count).sum(at => if demands[at].party == party { shares[at].units } else { 0 })
  claim min(undisputed, cents) <= total <= undisputed
  claim total == min(undisputed, cents) or any at, demand in demands {
    demand.party == party and shares[at].units > fund.share_of(demands, at, cents)
  }

  if count > 0 {
    first_shares_add_up(fund, demands, shares, party, cents, count - 1)
  }
}

// The shares and the rest never come to more than there is, so what's held is never negative.
proof fn shares_fit(fund: Fund, demands: [Demand], waiver: Waiver?, shares: [Money]) {
  require every demand in demands { fund.accepts(demand) }
  require shares.size == demands.size, waived(waiver) <= fund.amount.units
  require every at, share in shares { share.units == fund.certain_share(demands, at, waiver) }
  claim shares.sum(share => share.units) + fund.rest(demands, waiver)
    <= fund.amount.units - waived(waiver)

  if waiver is some(given) {
    shares_fit_after_waiver(fund, demands, given, shares)
  } else if demands.first() is some(first) {
    // The shares would be the same if one of the parties waived nothing.
    spec nothing = Waiver { party: first.party, amount: 0 }
    prove every at, demand in demands {
      fund.left_for(demands, demand.party, nothing) == fund.left_for(demands, demand.party, none)
    } by {
      waiver_costs_at_most_itself(fund, demands, demand.party, nothing)
    }

    shares_fit_after_waiver(fund, demands, nothing, shares)
  }
}

proof fn shares_fit_after_waiver(fund: Fund, demands: [Demand], waiver: Waiver, shares: [Money]) {
  require every demand in demands { fund.accepts(demand) }
  require shares.size == demands.size, waiver.amount <= fund.amount
  require every at, share in shares { share.units == fund.certain_share(demands, at, waiver) }
  claim shares.sum(share => share.units) + fund.rest(demands, waiver)
    <= fund.amount.units - waiver.amount.units

  first_shares_fit(fund, demands, waiver, shares, demands.size)

  // The rest leaves room for all that's undisputed, and the party that waives for the others'.
  spec others = fund.undisputed(demands) - fund.undisputed_for(demands, waiver.party)
  own_undisputed_is_reserved(fund, demands, waiver.party)
  others_undisputed_is_reserved(fund, demands, waiver.party, waiver.party)
  waiver_costs_at_most_itself(fund, demands, waiver.party, waiver)
  left_falls_by_cents(fund, 0, others, fund.reserved_for_others(demands, waiver.party))
}

// A share above 0 leaves enough for the undisputed part of every demand before it, but for those of
// the party that waives.
proof fn first_shares_fit(
  fund: Fund,
  demands: [Demand],
  waiver: Waiver,
  shares: [Money],
  count: Int,
) {
  require every demand in demands { fund.accepts(demand) }
  require shares.size == demands.size, 0 <= count <= demands.size, waiver.amount <= fund.amount
  require every at, share in shares { share.units == fund.certain_share(demands, at, waiver) }

  spec waiving = fund.undisputed_for(demands[..count], waiver.party)
  claim shares[..count].sum(share => share.units)
      - min(waiving, fund.left_for(demands, waiver.party, waiver))
    <= min(fund.undisputed(demands[..count]) - waiving, fund.amount.units - waiver.amount.units)

  if count > 0 {
    spec at = count - 1
    spec party = demands[at].party
    first_shares_fit(fund, demands, waiver, shares, at)
    if party != waiver.party {
      spec others = fund.undisputed(demands[..at])
        - fund.undisputed_for(demands[..at], party)
        - fund.undisputed_for(demands[..at], waiver.party)
      others_undisputed_is_reserved(fund, demands[..at], party, waiver.party)
      prove fund.reserved_for_neither(demands[..at], party, waiver.party)
        <= fund.reserved_for_neither(demands, party, waiver.party)
      left_falls_by_cents(fund, 0, others, fund.reserved_for_neither(demands, party, waiver.party))
      prove fund.left_for(demands, party, waiver)
        <= max(fund.amount.units - waiver.amount.units - others, 0)
    }
  }
}
