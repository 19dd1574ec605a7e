// Redoes a case's settlement statement, by taking each step in turn.
import json { Json }
import ./accounts { Account, Totals, cents_for, cents_in, count_for }
import ./cases { Case, ClaimLimit, Entry, FeeClaim, Name, RepaymentClaim, no_rank }
import ./dispute_terms
import ./division { Division, Outcome, Section }
import ./fees { Basis, Stage }
import ./legal_costs
import ./money { Amount, Money, Rate, parts_per_whole }
import ./paying
import ./rank_problems
import ./rank_terms
import ./rank_terms { Ranking }
import ./shares
import ./spelling
import ./terms
import ./terms { Ask }
import ./unmet

part promises
part proofs/promises/shares, proofs/promises/legal_costs
part proofs/promises/ranks, proofs/promises/paying

pub data Statement {
  client: Name,
  firm: Name,
  settlement: Money,
  stage: Stage,
  rate: Rate,
  basis: Basis,
  division: Division,
  accounts: List<Account>,
  paid: Money,
  payable: Money,
  held: Money,  // what must stay held
  to_recover: Money,
  balance: Amount,  // what's still in the account, which is negative if it's overdrawn
  // What can be paid without waiting. It comes out of the hold only in place of held fee that the
  // lawyers have already taken, and any overpayment to a lawyer counts as that.
  pay_now: Money,
  // What the account lacks of the hold once `pay_now` has been paid. The defaults from here on let
  // a statement that was saved without these fields be read.
  hold_short: Money = 0,
  unmet: List<Entry> = [],  // what ranked claimants are left short, which the client may still owe
  claim_limit: ClaimLimit? = none,
  fee_waived: Money = 0,  // what was taken off the agreed fee to leave `division.fee`
  // whether there's any `unmet` while a cost or repayment is disputed
  unmet_may_change: Bool = false,
}

pub Statement is Json

// Every statement is worked out afresh from the whole case, so to revise one, change the case and
// call this again.
pub fn redivide(case: Case) -> Statement {
  claim never panics
  claim terminates

  // A case is refused only for one of these reasons.
  claim succeeds
    == (case.agreement.has_one_rate_for(fees.stage_reached(case.milestones, case.settled_on))
      and rank_terms.ranks_fit(case)
      and case.client != case.firm
      and not spelling.has_look_alikes(case)
      and accounts.can_add_up(case.payments)
      and (every payment in case.payments { terms.is_party(case, payment.party) })
      and every refund in case.refunds {
        terms.is_party(case, refund.party)
          and cents_for(case.refunds, refund.party) <= cents_for(case.payments, refund.party)
      })

  claim if succeeds {
    result.client == case.client
      and result.firm == case.firm
      and result.settlement == case.settlement
      and result.basis == case.agreement.basis
      and result.claim_limit == case.claim_limit
  }

  // Every cent is accounted for.
  claim if succeeds {
    result.paid + result.payable + result.held - result.to_recover == case.settlement
      and result.paid == result.accounts.sum(account => account.paid)
      and result.payable == result.accounts.sum(account => account.payable)
      and result.to_recover == result.accounts.sum(account => account.to_recover)
  }

  // The other parties can be paid out of what's in the account beyond the hold, plus the held fee
  // that the lawyers have already taken. The lawyers get only what's then still beyond the hold.
  claim if succeeds {
    spare = result.balance.units - result.held.units
    taken = terms.held_fee_taken(case, result.division, result.accounts)
    payable = terms.payable_to_others(case, result.accounts)
    to_others = terms.pay_now_to_others(case, result.accounts)
    to_others == min(payable, max(spare + taken, 0))
      and result.pay_now.units - to_others == max(spare - payable, 0)
  }

  // Each party's account is in the place of its last share.
  claim if succeeds {
    result.accounts.map(account => account.party)
      == accounts.from_the_end(terms.account_order(case)).reversed()
  }

  // The other parties are paid in that order, but what the client lacks of her minimum comes before
  // any limited claimant.
  claim if succeeds {
    spare = result.balance.units - result.held.units
    taken = terms.held_fee_taken(case, result.division, result.accounts)
    terms.others_are_paid_from(spare + taken, case, result.accounts)
  }

  // The lawyers are paid in that order too.
  claim if succeeds {
    terms.are_paid_in_turn(result.division.fee_claims.held.units, case, result.accounts)
  }

  claim if succeeds {
    result.balance.units == case.settlement.units - cents_in(case.payments) + cents_in(case.refunds)
      and result.pay_now == result.accounts.sum(account => account.pay_now)
  }

  // The hold is short by what the account lacks of it once all that can be paid now has been.
  claim if succeeds {
    result.hold_short.units
      == max(result.held.units - (result.balance.units - result.pay_now.units), 0)
  }

  // What must stay held is all that the division holds, and payments wait only for what's to be
  // recovered.
  claim if succeeds {
    divided = result.division
    result.held == divided.costs.held + divided.fee_claims.held + divided.repayment_claims.held
      and result.payable - result.pay_now <= result.to_recover
  }

  // Every party has exactly one account, and nobody else has one.
  claim if succeeds {
    every name: Text {
      count_for(result.accounts, name) == if terms.is_party(case, name) { 1 } else { 0 }
    }
  }

  // No two accounts have names that look alike.
  claim if succeeds {
    every first in result.accounts {
      every second in result.accounts { not spelling.look_alike(first.party, second.party) }
    }
  } by {
    if succeeds { accounts_are_the_parties(case, result.accounts) }
  }

  // Nobody is paid twice.
  claim if succeeds {
    every account in result.accounts {
      account.is_consistent()
        and account.paid.units
          == cents_for(case.payments, account.party) - cents_for(case.refunds, account.party)
    }
  }

  // The fee, even with what's waived, is at most the agreed rate for the stage that was reached.
  claim if succeeds {
    (result.division.fee.units + result.fee_waived.units) * parts_per_whole
        <= case.settlement.units * result.rate.parts
      and result.stage == fees.stage_reached(case.milestones, case.settled_on)
      and result.rate == case.agreement.tier_for(result.stage).rate
  }

  // All that the case says is waived, up to the whole fee, and the rest of the fee is charged.
  claim if succeeds {
    agreed = terms.agreed_fee(case, result.rate)
    result.fee_waived.units == min(case.fee_waived.units, agreed)
      and result.division.fee.units + result.fee_waived.units == agreed
  }

  // Each share is what the terms of the case give it.
  claim if succeeds { terms.are_kept(case, result.rate, result.division) }

  // Each claimant bears the legal costs that its terms require.
  claim if succeeds {
    legal_costs = case.settlement.units - result.division.net_recovery.units
    terms.bear_their_part(case, legal_costs, result.division.repayment_claims)
  }

  // The client is told what each ranked claimant is left short, and if that isn't final.
  claim if succeeds { rank_terms.are_unmet(case, result.division, result.unmet) }
  claim if succeeds {
    result.unmet_may_change == (result.unmet.size > 0 and rank_terms.is_disputed(case))
  }

  // A party's account is credited with its shares of the division, and with nothing else.
  claim if succeeds {
    result.division == division.divide(case, result.rate).division
  }

  claim if succeeds { result.division.follows_from(case, result.rate) }
  claim if succeeds {
    every account in result.accounts {
      account.share.units == result.division.cents_for(case, account.party)
    }
  }

  stage = fees.stage_reached(case.milestones, case.settled_on)
  rate = case.agreement.tier_for(stage).rate
  rank_problems.refuse_bad_ranks(case)
  Outcome { division: divided, fee_waived } = division.divide(case, rate)
  all_shares = shares.in_account_order(case, divided)
  spelling.refuse_bad_names(case, all_shares)
  added_up = accounts.add_up(all_shares, case.payments, case.refunds)
  parties = paying.fill_in_pay_now(case, added_up, held_fee: divided.fee_claims.held)
  Totals { paid, payable, pay_now, to_recover } = accounts.totals_of(parties)
  balance = case.settlement - paid
  left_short = unmet.by_claimant(case, divided)
  Statement {
    client: case.client,
    firm: case.firm,
    settlement: case.settlement,
    stage,
    rate,
    basis: case.agreement.basis,
    division: divided,
    accounts: parties,
    paid,
    payable,
    held: divided.held(),
    to_recover,
    balance,
    pay_now,
    hold_short: max(divided.held() - (balance - pay_now), 0),
    unmet: left_short,
    claim_limit: case.claim_limit,
    fee_waived,
    unmet_may_change: not left_short.is_empty() and case.disputes_a_cost_or_repayment(),
  }
}
