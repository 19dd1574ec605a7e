// The library's entry point, which redoes a case's settlement statement.
import json { Json }
import ./accounts { Account, Queue, Turn, cents_for, cents_in, count_for, names }
import ./cases { Case, ClaimLimit, Entry, FeeClaim, Name, RepaymentClaim }
import ./division { Division, Section }
import ./fees { Basis, Stage }
import ./money { Amount, Money, Rate, parts_per_whole }
import ./rank_problems
import ./rank_terms
import ./rank_terms { Ranking }
import ./spelling { NameProblem }
import ./terms
import ./terms { Ask }

part promises

pub data Statement {
  client: Name,
  firm: Name,
  settlement: Money,
  stage: Stage,
  rate: Rate,
  basis: Basis,
  division: Division,
  accounts: List<Account>,
  paid: Money,
  payable: Money,
  held: Money,  // what must stay held
  to_recover: Money,
  balance: Amount,  // what's still in the account, which is negative if it's overdrawn
  pay_now: Money,   // what can be paid without touching held money that's still in the account
  // What the account lacks of the hold once `pay_now` has been paid. The defaults from here on let
  // a statement that was saved without these fields be read.
  hold_short: Money = 0,
  unmet: List<Entry> = [],  // what ranked claimants are left short, which the client may still owe
  claim_limit: ClaimLimit? = none,
  fee_waived: Money = 0,           // what was taken off the agreed fee to leave `division.fee`
  unmet_may_change: Bool = false,  // whether `unmet` has amounts that an open dispute could change
}

pub Statement is Json

// Every statement is worked out afresh from the whole case, so to revise one, change the case and
// call this again.
pub fn redivide(case: Case) -> Statement {
  claim never panics
  claim terminates

  // A case is refused only for one of these reasons.
  claim succeeds
    == (case.agreement.has_one_rate_for(fees.stage_reached(case.milestones, case.settled_on))
      and rank_terms.ranks_fit(case)
      and case.client != case.firm
      and not spelling.has_look_alikes(case)
      and accounts.can_add_up(case.payments)
      and (every payment in case.payments { terms.is_party(case, payment.party) })
      and every refund in case.refunds {
        terms.is_party(case, refund.party)
          and cents_for(case.refunds, refund.party) <= cents_for(case.payments, refund.party)
      })

  claim if succeeds {
    result.client == case.client
      and result.firm == case.firm
      and result.settlement == case.settlement
      and result.basis == case.agreement.basis
      and result.claim_limit == case.claim_limit
  }

  // Every cent is accounted for.
  claim if succeeds {
    result.paid + result.payable + result.held - result.to_recover == case.settlement
      and result.paid == result.accounts.sum(account => account.paid)
      and result.payable == result.accounts.sum(account => account.payable)
      and result.to_recover == result.accounts.sum(account => account.to_recover)
  }

  // The other parties can be paid out of what's in the account beyond the hold, plus the held fee
  // that the lawyers have already taken. The lawyers get only what's then still beyond the hold.
  claim if succeeds {
    spare = result.balance.units - result.held.units
    taken = terms.held_fee_taken(case, result.division, result.accounts)
    payable = terms.payable_to_others(case, result.accounts)
    to_others = terms.pay_now_to_others(case, result.accounts)
    to_others == min(payable, max(spare + taken, 0))
      and result.pay_now.units - to_others == max(spare - payable, 0)
  }

  // The other parties are paid in order, each in the place of its last share, but what the client
  // lacks of her minimum comes before any limited claimant.
  claim if succeeds {
    result.accounts.map(account => account.party)
      == accounts.from_the_end(terms.paying_order(case)).reversed()
  }

  claim if succeeds {
    spare = result.balance.units - result.held.units
    taken = terms.held_fee_taken(case, result.division, result.accounts)
    terms.others_are_paid_from(spare + taken, case, result.accounts)
  }

  claim if succeeds {
    result.balance.units == case.settlement.units - cents_in(case.payments) + cents_in(case.refunds)
      and result.pay_now == result.accounts.sum(account => account.pay_now)
  }

  // The hold is short by what the account lacks of it once all that can be paid now has been.
  claim if succeeds {
    result.hold_short.units
      == max(result.held.units - (result.balance.units - result.pay_now.units), 0)
  }

  // What must stay held is all that the division holds, and payments wait only for what's to be
  // recovered.
  claim if succeeds {
    divided = result.division
    result.held == divided.costs.held + divided.fee_claims.held + divided.repayment_claims.held
      and result.payable - result.pay_now <= result.to_recover
  }

  // Every party has exactly one account, and nobody else has one.
  claim if succeeds {
    every name: Text {
      count_for(result.accounts, name) == if terms.is_party(case, name) { 1 } else { 0 }
    }
  }

  // No two accounts have names that look alike.
  claim if succeeds {
    every first in result.accounts {
      every second in result.accounts { not spelling.look_alike(first.party, second.party) }
    }
  }

  // Nobody is paid twice.
  claim if succeeds {
    every account in result.accounts {
      account.is_consistent()
        and account.paid.units
          == cents_for(case.payments, account.party) - cents_for(case.refunds, account.party)
    }
  }

  // The fee, even with what's waived, is at most the agreed rate for the stage that was reached.
  claim if succeeds {
    (result.division.fee.units + result.fee_waived.units) * parts_per_whole
        <= case.settlement.units * result.rate.parts
      and result.stage == fees.stage_reached(case.milestones, case.settled_on)
      and result.rate == case.agreement.tier_for(result.stage).rate
  }

  // All that the case says is waived, up to the whole fee, and the rest of the fee is charged.
  claim if succeeds {
    agreed = terms.agreed_fee(case, result.rate)
    result.fee_waived.units == min(case.fee_waived.units, agreed)
      and result.division.fee.units + result.fee_waived.units == agreed
  }

  // Each share is what the terms of the case give it.
  claim if succeeds { terms.are_kept(case, result.rate, result.division) }

  // Each claimant bears the legal costs that its terms require.
  claim if succeeds {
    legal_costs = case.settlement.units - result.division.net_recovery.units
    terms.bear_their_part(case, legal_costs, result.division.repayment_claims)
  }

  // The client is told what each ranked claimant is left short, and if that isn't final.
  claim if succeeds { rank_terms.are_unmet(case, result.division, result.unmet) }
  claim if succeeds {
    result.unmet_may_change == (result.unmet.size > 0 and rank_terms.is_disputed(case))
  }

  // A party's account is credited with its shares of the division, and with nothing else.
  claim if succeeds { result.division == division.divide(case, result.rate) }
  claim if succeeds { result.division.follows_from(case, result.rate) }
  claim if succeeds {
    every account in result.accounts {
      account.share.units == result.division.cents_for(case, account.party)
    }
  }

  stage = fees.stage_reached(case.milestones, case.settled_on)
  rate = case.agreement.tier_for(stage).rate
  rank_problems.refuse_bad_ranks(case)
  divided = division.divide(case, rate)
  shares = shares_of(case, divided)
  if case.client == case.firm { fail NameProblem.client_is_firm(case.client) }
  spelling.refuse_look_alikes(shares)

  // The shares name the case's parties, in its order.
  prove divided.costs.lines.map(line => line.party) == case.costs.map(cost => cost.payee)
  prove divided.fee_claims.lines.map(line => line.party)
    == case.fee_claims.map(asked => asked.lawyer)
  prove shares.map(share => share.party) == terms.paying_order(case)

  queue = queue_for(case)
  parties = accounts.reconcile(
    shares,
    case.payments,
    case.refunds,
    queue,
    held_fee: divided.fee_claims.held,
  )
  proof turns_are_the_cases(
    case,
    queue,
    divided,
    parties,
    case.settlement.units - divided.held().units - cents_in(case.payments) + cents_in(case.refunds),
  )
  prove every account in parties { count_for(parties, account.party) >= 1 }
  prove every account in parties { terms.is_party(case, account.party) }

  prove parties.sum(account => account.paid.units) <= cents_in(case.payments)
  paid = parties.sum(account => account.paid)
  prove parties.sum(account => account.payable.units) <= parties.sum(account => account.share.units)
  prove parties.sum(account => account.payable.units) <= case.settlement.units
  balance = case.settlement - paid
  prove parties.sum(account => account.pay_now.units)
    <= parties.sum(account => account.payable.units)
  pay_now = parties.sum(account => account.pay_now)
  unmet = division.unmet(case, divided)
  Statement {
    client: case.client,
    firm: case.firm,
    settlement: case.settlement,
    stage,
    rate,
    basis: case.agreement.basis,
    division: divided,
    accounts: parties,
    paid,
    payable: parties.sum(account => account.payable),
    held: divided.held(),
    to_recover: parties.sum(account => account.to_recover),
    balance,
    pay_now,
    hold_short: max(divided.held() - (balance - pay_now), 0),
    unmet,
    claim_limit: case.claim_limit,
    fee_waived: division.fee_waived(case, rate, divided),
    unmet_may_change: not unmet.is_empty() and case.disputes_a_cost_or_repayment(),
  }
}

fn queue_for(case: Case) -> Queue {
  claim is_queue_for(case, result)

  var lawyers = Set<Text>(), limited = Set<Text>()
  for asked in case.fee_claims { lawyers.add(asked.lawyer) }
  lawyers.add(case.firm)
  if case.claim_limit is some(limit) {
    for asked in case.repayment_claims {
      if (asked.rank else 0) >= limit.from_rank { limited.add(asked.claimant) }
    }
  }

  prove every name: Text { lawyers.has(name) == terms.is_lawyer(case, name) }
  prove every name: Text {
    limited.has(name) == rank_terms.has_limited_claim(case, name)
  }

  Queue { limited, client: case.client, minimum: case.claim_limit?.client_minimum else 0, lawyers }
}

spec fn is_queue_for(case: Case, queue: Queue) -> Bool {
  queue.minimum == (case.claim_limit?.client_minimum else 0)
    and every name: Text { queue.turn_of(name) == terms.turn_of(case, name) }
}

// What `reconcile` claims of the queue holds of the case's parties.
proof fn turns_are_the_cases(
  case: Case,
  queue: Queue,
  divided: Division,
  parties: [Account],
  spare: Int,
) {
  spec taken = min(divided.fee_claims.held.units, queue.to_recover_from_lawyers(parties))
  spec payable = terms.payable_to_others(case, parties)
  spec to_others = terms.pay_now_to_others(case, parties)

  require is_queue_for(case, queue), queue.has_paid(parties, spare, taken)

  claim taken == terms.held_fee_taken(case, divided, parties)
  claim terms.others_are_paid_from(spare + taken, case, parties)
  claim to_others == min(payable, max(spare + taken, 0))
  claim parties.sum(account => account.pay_now.units) - to_others
    == min(parties.sum(account => account.payable.units) - payable, max(spare - payable, 0))

  prove every turn: Turn {
    queue.payable_in(turn, parties) == terms.payable_in(turn, case, parties)
  }

  prove queue.lacking(parties) == terms.lacking(case, parties)
  prove 0 <= queue.lacking(parties) <= queue.payable_in(:client, parties)
  prove payable
    == queue.payable_in(:exempt, parties)
      + queue.payable_in(:limited, parties)
      + queue.payable_in(:client, parties)
  prove to_others
    == queue.pay_now_in(:exempt, parties)
      + queue.pay_now_in(:limited, parties)
      + queue.pay_now_in(:client, parties)
  prove parties.sum(account => account.pay_now.units) - to_others
    == queue.pay_now_in(:lawyers, parties)
  prove parties.sum(account => account.payable.units) - payable
    == queue.payable_in(:lawyers, parties)
  prove every at, account in parties {
    turn = queue.turn_of(account.party)
    queue.payable_in(turn, parties[..at]) == terms.payable_in(turn, case, parties[..at]) >= 0
  }
}

// The shares are in the order of the accounts. The lawyers come last, since they made the payments
// that have to be recovered.
fn shares_of(case: Case, divided: Division) -> List<Entry> {
  proved require divided.repayment_claims.lines.size == case.repayment_claims.size,
    every at, asked in case.repayment_claims {
      divided.repayment_claims.lines[at].party == asked.claimant
    }

  claim cents_in(result) == divided.shared_cents()
  claim every party: Text { cents_for(result, party) == divided.cents_for(case, party) }
  claim every party: Text { names(result, party) == divided.names(case, party) }
  claim result.map(share => share.party)
    == divided.costs.lines.map(line => line.party)
      + rank_terms.claimants_by_rank(case.repayment_claims)
      + [case.client]
      + divided.fee_claims.lines.map(line => line.party)
      + [case.firm]

  var shares = shares_in(divided.costs) + by_rank(case, shares_in(divided.repayment_claims))
  shares.push(Entry { party: case.client, amount: divided.client_share })
  shares += shares_in(divided.fee_claims)
  shares.push(Entry { party: case.firm, amount: divided.firm_share })
  shares
}

// Puts the share for each repayment claim in order of rank, and then in the order listed.
fn by_rank(case: Case, take shares: List<Entry>) -> List<Entry> {
  proved require shares.size == case.repayment_claims.size,
    every at, asked in case.repayment_claims { shares[at].party == asked.claimant }
  claim never panics
  claim is_permutation(result, old shares)
  claim result.map(share => share.party) == rank_terms.claimants_by_rank(case.repayment_claims)

  spec listed = range_list(0, shares.size).map(at => (case.repayment_claims[at].rank else 0, at))
  if not case.has_ranks() {
    prove listed == listed.sorted()
    return shares
  }

  var places = List.filled_by(shares.size, at => (case.repayment_claims[at].rank else 0, at))
  prove places == listed
  places.sort()
  in_order = places.map(place => shares[place.1])
  proof every_share_is_kept(shares, listed, places, in_order)
  in_order
}

proof fn every_share_is_kept(
  shares: [Entry],
  listed: [(Int, Int)],
  places: [(Int, Int)],
  in_order: [Entry],
) {
  require listed.size == shares.size, every at, place in listed { place.1 == at }
  require is_permutation(places, listed), in_order.size == places.size
  require every at, place in places { shares.get(place.1) == in_order[at] }
  claim is_permutation(in_order, shares)

  if shares.first() is some(any_share) {
    prove listed.map(place => shares.get(place.1) else any_share) == shares
    prove places.map(place => shares.get(place.1) else any_share) == in_order
  }
}

fn shares_in(section: Section) -> List<Entry> {
  claim cents_in(result) == section.shared_cents()
  claim every party: Text { cents_for(result, party) == section.cents_for(party) }
  claim every party: Text { names(result, party) == section.names(party) }

  section.lines.map(line => Entry { party: line.party, amount: line.share })
}
