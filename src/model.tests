// A slow, plain model of the rules, in cents. It calls nothing of the library's.
import ./cases { Case, Entry, RepaymentClaim }
import ./fees { Stage }
import ./money { Money }

pub const hundred_percent = 3_000_000

fn in_rank_order(case: Case) -> List<RepaymentClaim> {
  // If the claims have no ranks, they all tie and so keep their order.
  case.repayment_claims.sorted_by(asked => asked.rank else 1)
}

// Returns the party of each share, in the order of the accounts.
pub fn parties_of(case: Case) -> List<Text> {
  var names = List<Text>()
  for cost in case.costs { names.push(cost.payee) }
  for asked in in_rank_order(case) { names.push(asked.claimant) }
  names.push(case.client)
  for asked in case.fee_claims { names.push(asked.lawyer) }
  names.push(case.firm)
  names
}

// What a party asks of a fund in one cost or claim, in cents times a scale.
data Ask { party: Text, undisputed: Int, full: Int }

// Returns what's left for a party if it comes last. While a cost is disputed, fractions of a cent
// are set aside too.
fn left_for(party: Str?, fund: Int, asks: [Ask], scale: Int, keeps_fractions: Bool) -> Int {
  var left = fund * scale
  for ask in asks {
    set_aside = if keeps_fractions { ask.full } else { ask.full - ask.full % scale }
    if party != ask.party[..] { left = max(left - set_aside, 0) }
  }

  left / scale
}

// Returns what each party would get if it came last, all in the place of its first ask, and then
// what nobody asks for.
fn share_out(fund: Int, asks: [Ask], scale: Int, keeps_fractions: Bool) -> List<Int> {
  var shares = List<Int>()
  for at, ask in asks {
    undisputed = asks.filter(own => own.party == ask.party).sum(own => own.undisputed / scale)
    share = min(undisputed, left_for(ask.party, fund, asks, scale, keeps_fractions))
    shares.push(if asks[..at].any(earlier => earlier.party == ask.party) { 0 } else { share })
  }

  shares + [left_for(none, fund, asks, scale, keeps_fractions)]
}

fn agreed_rate(case: Case) -> Int {
  var rate = 0, in_force = 0
  for stage in Stage.all {
    for tier in case.agreement.tiers {
      if tier.stage == stage { in_force = tier.rate.parts }
    }

    is_reached = case.milestones.any(m => m.stage == stage and m.date <= case.settled_on)
    if stage == :pre_suit or is_reached { rate = in_force }
  }

  rate
}

// Returns each claim less its legal costs, in cents times the settlement's cents, if the claims are
// for these amounts.
fn net_claims(case: Case, claimed: [Money], legal: Int) -> List<Int> {
  gross = case.settlement.units
  var nets = List<Int>(), pro_rata_so_far = Map<Text, Int>()
  for at, asked in case.repayment_claims {
    cents = claimed[at].units
    borne = match asked.legal_costs {
      :not_shared => 0
      :percent(rate) => (cents * rate.parts).ceil_div(hundred_percent) * gross
      :pro_rata => {
        before = pro_rata_so_far.get(asked.claimant) else 0
        pro_rata_so_far[asked.claimant] = before + cents
        legal * (min(before + cents, gross) - min(before, gross))
      }
    }

    nets.push(cents * gross - borne)
  }

  nets
}

fn fee_before_waiver(costs: Int, case: Case) -> Int {
  gross = case.settlement.units
  base = if case.agreement.basis == :gross { gross } else { gross - costs }
  min(base * agreed_rate(case) / hundred_percent, gross - costs)
}

fn fee_after(costs: Int, case: Case) -> Int {
  max(fee_before_waiver(costs, case) - case.fee_waived.units, 0)
}

// The cents of the net recovery that go to each claimant, in the order first listed, and the
// client.
pub data Shares { claimants: Map<Text, Int>, client: Int }

// Divides the net recovery once the costs have ended at `costs`, and the claims at `claimed`.
fn divide_by_rank(case: Case, costs: Int, claimed: [Money], gives_odd_cents: Bool) -> Shares {
  gross = case.settlement.units
  legal = costs + fee_after(costs, case)
  nets = net_claims(case, claimed, legal)
  var asks = Map<Text, Int>(), ranks = Map<Text, Int>()
  for at, asked in case.repayment_claims {
    asks.get_or_insert(asked.claimant, 0) += nets[at] / gross
    ranks[asked.claimant] = asked.rank else panic("every claim has a rank")
  }

  var shares = Shares { claimants: Map.of(asks.keys(), name => (name, 0)), client: gross - legal }
  var limited_so_far = 0
  for rank in Set.of(ranks.values()).keys().sorted() {
    names = asks.keys().filter(name => ranks[name] == rank)
    total = names.sum(name => asks[name])
    var money = min(total, shares.client)
    if case.claim_limit is some(limit) and rank >= limit.from_rank {
      if limit.cap is some(cap) {
        base = if cap.of == :settlement { gross } else { gross - legal }
        money = min(money, base * cap.rate.parts / hundred_percent - limited_so_far)
      }

      if limit.client_minimum is some(least) {
        money = min(money, max(shares.client - least.units, 0))
      }

      limited_so_far += money
    }

    if money == 0 { continue }
    shares.client -= money
    for name in names { shares.claimants[name] = money * asks[name] / total }
    odd_cents = if gives_odd_cents { money - names.sum(name => shares.claimants[name]) } else { 0 }
    for name in names.sorted_by(name => -(money * asks[name] % total))[..odd_cents] {
      shares.claimants[name] += 1
    }
  }

  shares
}

// Returns the least that each could get, by trying the ways that the disputes could end. Each claim
// is won or lost, and the costs end at up to 31 evenly spread totals, so a small case tries them
// all.
pub fn least_by_rank(case: Case) -> Shares {
  gross = case.settlement.units
  most_costs = min(case.costs.sum(cost => cost.amount.units), gross)
  span = most_costs - min(case.costs.sum(cost => cost.amount.units - cost.disputed.units), gross)
  steps = min(span, 30)
  claims = case.repayment_claims
  full = claims.map(asked => asked.reduced_to else asked.amount)
  is_disputed = case.costs.any(cost => cost.disputed > 0) or claims.any(asked => asked.disputed > 0)

  var endings: List<List<Money>> = [full]
  for at, asked in claims {
    if asked.disputed == 0 { continue }
    for ending in copy endings {
      endings.push(ending)
      endings[endings.size - 1][at] -= asked.disputed
    }
  }

  var least = divide_by_rank(case, most_costs, full, gives_odd_cents: not is_disputed)
  if not is_disputed { return least }

  for step in 0..=steps {
    for claimed in endings {
      ended = divide_by_rank(case, most_costs - span * step / max(steps, 1), claimed, false)
      least.client = min(least.client, ended.client)
      for name, share in ended.claimants {
        least.claimants[name] = min(least.claimants[name], share)
      }
    }
  }

  least
}

// Returns each claimant's share in the place of its first claim by rank, and then the client's.
fn share_out_by_rank(case: Case) -> List<Int> {
  var least = least_by_rank(case)
  in_rank_order(case).map(asked => least.claimants.swap_remove(asked.claimant) else 0)
    + [least.client]
}

// Returns the share in cents of each name in `parties_of`, and what's held of the fee.
fn model_shares(case: Case) -> (List<Int>, Int) {
  gross = case.settlement.units
  costs = min(case.costs.sum(cost => cost.amount.units), gross)
  fee = fee_after(costs, case)
  is_open = case.costs.any(cost => cost.disputed > 0)

  cost_asks = case.costs.map(cost => {
    full = cost.amount.units
    Ask { party: cost.payee, undisputed: full - cost.disputed.units, full }
  })

  claims = case.repayment_claims
  in_full = net_claims(case, claims.map(asked => asked.reduced_to else asked.amount), fee + costs)
  without_dispute = net_claims(
    case,
    claims.map(asked => (asked.reduced_to else asked.amount) - asked.disputed),
    fee + costs,
  )
  claim_asks = List.filled_by(claims.size, at => Ask {
    party: claims[at].claimant,
    undisputed: without_dispute[at],
    full: in_full[at],
  })

  fee_asks = case.fee_claims.map(asked => {
    scaled = match asked.share {
      :amount(amount) => amount.units * hundred_percent
      :percent(rate) => fee_before_waiver(costs, case) * rate.parts
    }

    undisputed = if asked.status == :agreed { scaled } else { 0 }
    Ask { party: asked.lawyer, undisputed, full: scaled }
  })

  var shares = share_out(gross, cost_asks, 1, false)
  _ = shares.pop()
  shares += if case.repayment_claims.any(asked => asked.rank is not none) {
    share_out_by_rank(case)
  } else {
    share_out(gross - costs - fee, claim_asks, gross, is_open)
  }

  // Another lawyer gets the lesser of what it would with no waiver, and without the firm's claims.
  var fee_shares = share_out(fee, fee_asks, hundred_percent, is_open)
  unwaived = share_out(fee_before_waiver(costs, case), fee_asks, hundred_percent, is_open)
  others_asks = fee_asks.map(ask => if ask.party == case.firm {
    Ask { ..ask, undisputed: 0, full: 0 }
  } else {
    ask
  })

  unlisted = share_out(fee, others_asks, hundred_percent, is_open)
  for at, ask in fee_asks {
    if ask.party != case.firm { fee_shares[at] = min(unwaived[at], unlisted[at]) }
  }

  (shares + fee_shares, fee - fee_shares.sum())
}

pub fn is_lawyer(case: Case, name: Str) -> Bool {
  name == case.firm or case.fee_claims.any(asked => asked.lawyer == name)
}

// The client's own account doesn't count, even if she has a limited claim.
pub fn is_limited_claimant(case: Case, name: Str) -> Bool {
  limit = case.claim_limit else return false
  name != case.client
    and case.repayment_claims.any(
      asked => asked.claimant == name and asked.rank is some(rank) and rank >= limit.from_rank
    )
}

pub data ModelAccount {
  party: Text,
  share: Int,
  paid: Int,
  payable: Int,
  pay_now: Int = 0,
  to_recover: Int,
}

pub data ModelStatement { held: Int, hold_short: Int, accounts: List<ModelAccount> }

fn total_for(party: Str, entries: [Entry]) -> Int {
  entries.filter(entry => entry.party == party).sum(entry => entry.amount.units)
}

// Returns an account for each party, in the place of its last share.
fn model_accounts(case: Case, shares: [Int]) -> List<ModelAccount> {
  names = parties_of(case)
  var accounts = List<ModelAccount>()
  for at, party in names {
    if names[at + 1..].has(party) { continue }
    var share = 0
    for other, name in names {
      if name == party { share += shares[other] }
    }

    paid = total_for(party, case.payments) - total_for(party, case.refunds)
    accounts.push(ModelAccount {
      party,
      share,
      paid,
      payable: max(share - paid, 0),
      to_recover: max(paid - share, 0),
    })
  }

  accounts
}

// A payment that's made if there's money for it.
data Due { party: Text, amount: Int }

// Lists what's payable in the order of the accounts, except that what the client lacks of her
// minimum moves up to just before the first limited claimant.
fn dues_in_order(case: Case, accounts: [ModelAccount]) -> List<Due> {
  var dues = accounts.map(account => Due { party: account.party, amount: account.payable })
  if accounts.find_where(account => is_limited_claimant(case, account.party)) is some(place)
      and accounts.find_where(account => account.party == case.client) is some(hers) {
    minimum = (case.claim_limit?.client_minimum else 0).units
    lacking = (minimum - accounts[hers].paid).clamp(0, accounts[hers].payable)
    dues[hers].amount -= lacking
    dues.insert(place, Due { party: case.client, amount: lacking })
  }

  dues
}

fn pay(edit accounts: List<ModelAccount>, dues: [Due], available: Int) {
  var cash = available
  for due in dues {
    edit account =
      accounts.first_where(account => account.party == due.party) else panic("that's a party")
    amount = cash.clamp(0, due.amount)
    account.pay_now += amount
    cash -= amount
  }
}

pub fn model(case: Case) -> ModelStatement {
  (shares, held_fee) = model_shares(case)
  held = case.settlement.units - shares.sum()
  var accounts = model_accounts(case, shares)
  balance = case.settlement.units - accounts.sum(account => account.paid)

  // The others are paid out of what's beyond the hold, and the held fee that the lawyers have
  // taken. The lawyers have only what would be beyond the hold once the others had been paid in
  // full.
  lawyers = accounts.filter(account => is_lawyer(case, account.party))
  others = accounts.filter(account => not is_lawyer(case, account.party))
  taken = min(held_fee, lawyers.sum(account => account.to_recover))
  pay(edit accounts, dues_in_order(case, others), balance - held + taken)
  pay(
    edit accounts,
    lawyers.map(account => Due { party: account.party, amount: account.payable }),
    balance - held - others.sum(account => account.payable),
  )

  remaining = balance - accounts.sum(account => account.pay_now)
  ModelStatement { held, hold_short: max(held - remaining, 0), accounts }
}
