// What the parties can rely on, in their own words. These follow from the claims of `redivide`.
//
// Each promise is its comment, with its `require` and `claim` lines. Any lines below those are its
// proof, whose lemmas are in proofs/promises/.
part of statements

// However the disputes end, together or one at a time, no share is smaller than the statement said.
pub proof fn no_share_falls_as_disputes_end(case: Case, ended: Case) {
  claim if redivide(case) returns now and redivide(ended) returns later {
    if dispute_terms.can_become(case, ended, later.rate) {
      now.division.is_no_better_than(later.division)
    }
  }

  if redivide(case) returns now and redivide(ended) returns later {
    if dispute_terms.can_become(case, ended, later.rate) {
      division.no_share_falls(case, ended, now.rate, now.division, later.division)
    }
  }
}

// The same goes for the share in each party's account.
pub proof fn no_account_falls(case: Case, ended: Case) {
  claim if redivide(case) returns now and redivide(ended) returns later {
    if dispute_terms.can_become(case, ended, later.rate) {
      every before in now.accounts {
        every after in later.accounts { after.party != before.party or after.share >= before.share }
      }
    }
  }

  no_share_falls_as_disputes_end(case, ended)
}

// Whatever other lawyers ask for, the fee and every share outside it stay the same.
pub proof fn lawyers_only_divide_the_fee(case: Case, fee_claims: List<FeeClaim>) {
  claim if redivide(case) returns before and redivide(Case { ..case, fee_claims }) returns after {
    after.division.fee == before.division.fee
      and after.fee_waived == before.fee_waived
      and after.division.client_share == before.division.client_share
      and after.division.costs.has_shares_of(before.division.costs)
      and after.division.repayment_claims.has_shares_of(before.division.repayment_claims)
  }
}

// So only the firm and those lawyers can see their accounts' shares change.
pub proof fn lawyers_change_no_other_account(case: Case, fee_claims: List<FeeClaim>, party: Text) {
  require party != case.firm
  require every asked in case.fee_claims { asked.lawyer != party }
  require every asked in fee_claims { asked.lawyer != party }
  claim if redivide(case) returns now and redivide(Case { ..case, fee_claims }) returns later {
    every before in now.accounts {
      every after in later.accounts {
        before.party != party or after.party != party or after.share == before.share
      }
    }
  }

  // No share outside the fee changes, and this party has none of the fee.
  lawyers_only_divide_the_fee(case, fee_claims)
  if redivide(case) returns now and redivide(Case { ..case, fee_claims }) returns later {
    prove every line in now.division.fee_claims.lines { line.party != party }
    prove every line in later.division.fee_claims.lines { line.party != party }
    prove now.division.fee_claims.cents_for(party) == 0
    prove later.division.fee_claims.cents_for(party) == 0
  }
}

// Paying what can be paid now takes the account below the hold by no more than the held fee that
// the lawyers have already taken. It never touches what's held for costs or repayment claims, and
// no lawyer is paid while the hold is short.
pub proof fn payments_use_no_hold_but_fee_taken(case: Case) {
  claim if redivide(case) returns statement and statement.pay_now > 0 {
    divided = statement.division
    remaining = statement.balance.units - statement.pay_now.units
    remaining >= statement.held.units - terms.held_fee_taken(case, divided, statement.accounts)
      and remaining >= divided.costs.held.units + divided.repayment_claims.held.units
      and (remaining >= statement.held.units
        or statement.pay_now.units == terms.pay_now_to_others(case, statement.accounts))
  }
}

// If nothing is to be recovered from anyone but the lawyers, every other party can be paid now just
// what it could if each claim on the fee were for 0.
pub proof fn nobody_else_waits_on_the_lawyers(case: Case, dropped: List<FeeClaim>) {
  require dropped.size == case.fee_claims.size
  require every at, asked in case.fee_claims {
    dropped[at] == FeeClaim { ..asked, share: :amount(0) }
  }

  spec without = Case { ..case, fee_claims: dropped }
  claim if redivide(case) returns now and redivide(without) returns plain {
    if now.accounts.all(
      account => terms.is_lawyer(case, account.party) or account.to_recover == 0
    ) {
      plain.accounts.size == now.accounts.size and every at, account in now.accounts {
        terms.is_lawyer(case, account.party) or plain.accounts[at] == account
      }
    }
  }

  if redivide(case) returns now and redivide(without) returns plain {
    // The accounts are in the same order, and the others' differ at most in what can be paid now.
    prove terms.account_order(without) == terms.account_order(case)
    prove every name: Text {
      terms.is_lawyer(without, name) == terms.is_lawyer(case, name)
    }

    prove plain.accounts.map(account => account.party) == now.accounts.map(account => account.party)
    prove plain.accounts.size == now.accounts.size
    prove every at, account in now.accounts { plain.accounts[at].party == account.party }
    prove every at, account in now.accounts {
      terms.is_lawyer(case, account.party) or plain.accounts[at].share == account.share
    } by {
      if not terms.is_lawyer(case, account.party) {
        lawyers_change_no_other_account(case, dropped, account.party)
      }
    }

    prove every at, account in now.accounts {
      terms.is_lawyer(case, account.party)
        or Account { ..plain.accounts[at], pay_now: account.pay_now } == account
    }

    // Without the claims, the hold is smaller by just the held fee.
    no_claim_holds_no_fee(without, plain.rate, plain.division)
    prove plain.division.costs.held == now.division.costs.held
    prove plain.division.repayment_claims.held == now.division.repayment_claims.held

    spec spare = now.balance.units - now.held.units
    spec available = spare + terms.held_fee_taken(case, now.division, now.accounts)
    spec plain_available = spare + now.division.fee_claims.held.units
    prove terms.held_fee_taken(without, plain.division, plain.accounts) == 0

    // Either the lawyers have taken all of the held fee, or there's enough for everyone else.
    if now.accounts.all(
      account => terms.is_lawyer(case, account.party) or account.to_recover == 0
    ) {
      prove now.accounts.sum(account => if terms.is_lawyer(case, account.party) {
        account.to_recover.units
      } else {
        0
      }) == now.to_recover.units

      prove terms.payable_to_others(case, now.accounts) <= now.payable.units
      prove spare == now.payable.units - now.to_recover.units
      others_are_paid_alike(case, now.accounts, available, without, plain.accounts, plain_available)
    }
  }
}

// The fee charged and the amount waived add up to the fee with no waiver. What's waived goes to the
// net recovery, and the costs stay as they were.
pub proof fn a_waiver_only_moves_the_fee(case: Case) {
  claim if redivide(case) returns now and redivide(Case { ..case, fee_waived: 0 }) returns plain {
    plain.fee_waived == 0
      and now.division.fee + now.fee_waived == plain.division.fee
      and now.division.net_recovery - now.fee_waived == plain.division.net_recovery
      and now.division.costs.has_shares_of(plain.division.costs)
      and now.division.costs.held == plain.division.costs.held
  }
}

// This promise and the next are about who pays for a waiver. This one gives exact amounts: a waiver
// comes off the firm's unlisted part of the fee first, cent for cent. As long as that covers it,
// every line of the fee and what's held of it stay as they were, the firm's own lines included.
pub proof fn the_firm_bears_the_waiver(case: Case) {
  claim if redivide(case) returns now and redivide(Case { ..case, fee_waived: 0 }) returns plain {
    now.division.firm_share == max(plain.division.firm_share - now.fee_waived, 0)
      and (now.fee_waived > plain.division.firm_share
        or (now.division.fee_claims.has_shares_of(plain.division.fee_claims)
          and now.division.fee_claims.held == plain.division.fee_claims.held))
  }

  if redivide(case) returns now and redivide(Case { ..case, fee_waived: 0 }) returns plain {
    division.rest_bears_the_waiver(case, now.rate, now.division, plain.division)
  }
}

// This one also covers a larger waiver, which reaches the firm's listed claims. While the firm has
// a share of the fee left, listed or not, each other lawyer has the share that it would with no
// waiver, and all the rest that they ask for is held.
pub proof fn no_lawyer_pays_for_the_firms_waiver(case: Case) {
  claim if redivide(case) returns now and redivide(Case { ..case, fee_waived: 0 }) returns plain {
    claims = now.division.fee_claims
    firms = now.division.firm_share.units + claims.cents_for(case.firm)
    asked = terms.asked_by_others(terms.lawyer_asks(case, now.rate), case.firm)
    firms == 0
      or (claims.shared_cents() - claims.cents_for(case.firm) + claims.held.units >= asked
        and every at, line in claims.lines {
          line.party == case.firm or line.share == plain.division.fee_claims.lines[at].share
        })
  }

  if redivide(case) returns now and redivide(Case { ..case, fee_waived: 0 }) returns plain {
    if now.division.firm_share.units + now.division.fee_claims.cents_for(case.firm) > 0 {
      division.firms_part_bears_the_waiver(case, now.rate, now.division, plain.division)
    }
  }
}

// A pro rata claimant bears no legal costs on fee that was waived, since every claimant's terms are
// applied to just the costs and the fee charged. So a waiver never makes any of them bear more.
pub proof fn waived_fee_is_no_legal_cost(case: Case) {
  spec settlement = case.settlement.units
  spec costs = min(case.costs.sum(cost => cost.amount.units), settlement)
  claim if redivide(case) returns now {
    terms.bear_their_part(case, costs + now.division.fee.units, now.division.repayment_claims)
  }

  claim if redivide(case) returns now and redivide(Case { ..case, fee_waived: 0 }) returns plain {
    bear_no_more(now.division.repayment_claims, plain.division.repayment_claims)
  }

  a_waiver_only_moves_the_fee(case)
  if redivide(case) returns now and redivide(Case { ..case, fee_waived: 0 }) returns plain {
    lower_costs_are_borne_less(
      case,
      settlement - now.division.net_recovery.units,
      now.division.repayment_claims,
      settlement - plain.division.net_recovery.units,
      plain.division.repayment_claims,
    )
  }
}

spec fn bear_no_more(section: Section, other: Section) -> Bool {
  section.lines.size == other.lines.size
    and every at, line in section.lines { line.legal_costs <= other.lines[at].legal_costs }
}

// However many they are, no claimant's pro rata claims bear more than all the legal costs, but for
// a cent on each.
pub proof fn no_claimant_bears_more_than_all(case: Case, claimant: Text) {
  claim if redivide(case) returns statement {
    divided = statement.division
    legal_costs = case.settlement.units - divided.net_recovery.units
    borne_beyond_a_cent(claimant, case.repayment_claims, divided.repayment_claims) <= legal_costs
  }

  if redivide(case) returns statement {
    spec divided = statement.division
    spec legal_costs = case.settlement.units - divided.net_recovery.units
    spec claims = case.repayment_claims
    first_claims_bear_their_room(case, claimant, divided.repayment_claims, legal_costs, claims.size)
    prove borne_beyond_a_cent(claimant, claims, divided.repayment_claims) * case.settlement.units
      <= legal_costs * case.settlement.units
  }
}

// The legal costs that a claimant's pro rata claims bear, less a cent for each.
spec fn borne_beyond_a_cent(claimant: Str, claims: [RepaymentClaim], section: Section) -> Int {
  range_list(0, min(claims.size, section.lines.size))
    .sum(at => if terms.is_pro_rata_for(claimant, claims[at]) {
      section.lines[at].legal_costs.units - 1
    } else {
      0
    })
}

// If the settlement covers the costs, each is met in full but for its disputed part, which is held.
pub proof fn costs_are_met(case: Case) {
  require case.costs.sum(cost => cost.amount.units) <= case.settlement.units
  claim if redivide(case) returns statement {
    costs = statement.division.costs
    not costs.is_short
      and costs.held.units == case.costs.sum(cost => cost.disputed.units)
      and every at, cost in case.costs { costs.lines[at].share == cost.amount - cost.disputed }
  }

  if redivide(case) returns statement {
    prove terms.cost_asks(case).sum(ask => ask.margin) == 0
    prove terms.cost_asks(case).sum(ask => ask.full) == case.costs.sum(cost => cost.amount.units)
    prove terms.cost_asks(case).sum(ask => ask.full - ask.undisputed)
      == case.costs.sum(cost => cost.disputed.units)
    enough_meets_all(
      terms.cost_asks(case),
      case.settlement.units,
      statement.division.costs,
      terms.after_costs(case),
    )
  }
}

// If the fee covers all that other lawyers ask for, each gets the share that was agreed. A disputed
// share is held.
pub proof fn lawyers_get_their_agreed_shares(case: Case) {
  claim if redivide(case) returns statement {
    fee = statement.division.fee.units
    all_are_met_if_enough(
      terms.lawyer_asks(case, statement.rate),
      fee,
      statement.division.fee_claims,
    )
  }

  if redivide(case) returns statement {
    spec divided = statement.division
    spec fee = divided.fee.units
    enough_meets_all(
      terms.lawyer_asks(case, statement.rate),
      fee,
      divided.fee_claims,
      divided.firm_share.units,
    )
  }
}

// Says that, if there's enough for every ask and its margin, each has its undisputed part and the
// rest of it is held.
spec fn all_are_met_if_enough(asks: [Ask], available: Int, section: Section) -> Bool {
  margin = asks.sum(ask => ask.margin)
  disputed = asks.sum(ask => ask.full - ask.undisputed)
  asks.sum(ask => ask.full) + margin > available
    or (section.lines.size == asks.size
      and disputed <= section.held.units <= disputed + margin
      and every at, ask in asks { section.lines[at].share.units == ask.undisputed })
}

// If the fee and costs leave enough and there's no limit, each claimant gets its undisputed claim
// less the legal costs that it bears. The disputed part is held.
pub proof fn claimants_get_what_they_are_due(case: Case) {
  require case.claim_limit is none
  claim if redivide(case) returns statement {
    net = statement.division.net_recovery.units
    all_are_met_if_enough(terms.claimant_asks(case, net), net, statement.division.repayment_claims)
  }

  if redivide(case) returns statement {
    spec divided = statement.division
    spec net = divided.net_recovery.units
    legal_costs.demands_stand_for_their_asks(
      case,
      legal_costs.net_fund_of(case, divided.net_recovery),
    )
    enough_meets_all(
      terms.claimant_asks(case, net),
      net,
      divided.repayment_claims,
      divided.client_share.units,
    )
  }
}

// A party never competes with itself. If it's the only one that asks for anything of the costs, the
// fee or the net recovery, it gets all that's undisputed, as far as the money goes. Only a limit
// can cut that.
pub proof fn nobody_competes_with_itself(case: Case, party: Text) {
  claim if redivide(case) returns statement {
    divided = statement.division
    fee = divided.fee.units
    net = divided.net_recovery.units
    is_met_if_alone(party, terms.cost_asks(case), case.settlement.units, divided.costs)
      and is_met_if_alone(party, terms.lawyer_asks(case, statement.rate), fee, divided.fee_claims)
      and (case.claim_limit is not none
        or is_met_if_alone(party, terms.claimant_asks(case, net), net, divided.repayment_claims))
  }

  // The reason is the same for each of the three funds.
  if redivide(case) returns statement {
    spec divided = statement.division
    spec fee = divided.fee.units
    spec net = divided.net_recovery.units
    lone_party_is_met(party, terms.cost_asks(case), case.settlement.units, divided.costs)
    lone_party_is_met(party, terms.lawyer_asks(case, statement.rate), fee, divided.fee_claims)
    if case.claim_limit is none {
      lone_party_is_met(party, terms.claimant_asks(case, net), net, divided.repayment_claims)
    }
  }
}

spec fn is_met_if_alone(party: Str, asks: [Ask], available: Int, section: Section) -> Bool {
  (any ask in asks { ask.party != party })
    or section.cents_for(party) == min(asks.sum(ask => ask.undisputed), available)
}

// Nothing is held unless something is disputed or there isn't enough for all who ask.
pub proof fn nothing_is_held_without_a_reason(case: Case) {
  require every cost in case.costs { cost.disputed == 0 }
  require every asked in case.fee_claims { asked.status == :agreed }
  require every asked in case.repayment_claims { asked.disputed == 0 }
  claim if redivide(case) returns statement {
    divided = statement.division
    statement.held == 0
      or divided.costs.is_short
      or divided.fee_claims.is_short
      or divided.repayment_claims.is_short
  }

  if redivide(case) returns statement {
    spec divided = statement.division
    spec net = divided.net_recovery.units
    no_dispute_holds_nothing(
      terms.cost_asks(case),
      case.settlement.units,
      divided.costs,
      terms.after_costs(case),
    )
    no_dispute_holds_no_fee(case, statement.rate, divided)
    if rank_terms.has_ranks(case) {
      ranks_hold_nothing_without_a_dispute(case)
    } else {
      prove every at, ask in terms.claimant_asks(case, net) { ask.undisputed == ask.full } by {
        legal_costs.no_dispute_leaves_one_room(case, at)
      }

      no_dispute_holds_nothing(
        terms.claimant_asks(case, net),
        net,
        divided.repayment_claims,
        divided.client_share.units,
      )
    }
  }
}

// With ranks, nothing is held for repayment claims unless one of them or a cost is disputed.
pub proof fn ranks_hold_nothing_without_a_dispute(case: Case) {
  require any asked in case.repayment_claims { asked.rank is not none }
  require every cost in case.costs { cost.disputed == 0 }
  require every asked in case.repayment_claims { asked.disputed == 0 }
  claim if redivide(case) returns statement { statement.division.repayment_claims.held == 0 }
}

// Limited claims never get more than the cap together, and get nothing unless the client has her
// minimum.
pub proof fn the_limit_is_kept(case: Case, limit: ClaimLimit) {
  require case.claim_limit == limit
  claim if redivide(case) returns statement and limit.cap is some(cap) {
    base = match cap.of {
      :net_recovery => statement.division.net_recovery.units
      :settlement => case.settlement.units
    }

    given_from(limit.from_rank, case, statement.division) * parts_per_whole <= base * cap.rate.parts
  }

  claim if redivide(case) returns statement and limit.client_minimum is some(minimum) {
    statement.division.client_share >= minimum
      or given_from(limit.from_rank, case, statement.division) == 0
  }

  if redivide(case) returns statement {
    spec divided = statement.division
    spec ranking = rank_terms.ranking(case, divided.net_recovery.units)
    if rank_terms.has_ranks(case) {
      given_from_is_the_rankings(limit.from_rank, case, divided)
      prove ranking.given_from(divided.repayment_claims.shares(), limit.from_rank) <= ranking.cap
      prove divided.client_share.units >= ranking.client_minimum or every at, ask in ranking.asks {
        ask.rank < limit.from_rank or divided.repayment_claims.shares()[at] == 0
      }

      if divided.client_share.units < ranking.client_minimum {
        prove ranking.given_from(divided.repayment_claims.shares(), limit.from_rank) == 0
      }
    }
  }
}

// The total share of the repayment claims of this rank and all later ones.
spec fn given_from(rank: Int, case: Case, divided: Division) -> Int {
  lines = divided.repayment_claims.lines
  range_list(0, min(lines.size, case.repayment_claims.size))
    .sum(at => if (case.repayment_claims[at].rank else no_rank) >= rank {
      lines[at].share.units
    } else {
      0
    })
}

// However short the account is, no limited claimant is paid ahead of the client's minimum. If one
// can be paid anything now, she can be brought up to her minimum, or to her share if that's less.
// Only a client with a claim on the fee waits, with the lawyers.
pub proof fn the_minimum_is_paid_first(case: Case, minimum: Money) {
  require case.claim_limit?.client_minimum == minimum, not terms.is_lawyer(case, case.client)
  claim if redivide(case) returns statement {
    every client in statement.accounts {
      every other in statement.accounts {
        if client.party == case.client
            and other.party != case.client
            and rank_terms.has_limited_claim(case, other.party)
            and other.pay_now > 0 {
          client.paid.units + client.pay_now.units >= min(minimum.units, client.share.units)
        }
      }
    }
  }

  if redivide(case) returns statement {
    spec spare = statement.balance.units - statement.held.units
    spec taken = terms.held_fee_taken(case, statement.division, statement.accounts)
    limited_claimants_leave_the_minimum(case, statement.accounts, spare, taken)
  }
}

// A rank gets nothing until every earlier rank is met in full, with its disputed parts held.
pub proof fn earlier_ranks_come_first(case: Case, rank: Int) {
  require any asked in case.repayment_claims { asked.rank is not none }
  claim if redivide(case) returns statement and given_from(rank, case, statement.division) > 0 {
    claims = statement.division.repayment_claims
    asks = terms.claimant_asks(case, statement.division.net_recovery.units)
    claims.held.units
        >= asks.sum(ask => if ask.rank < rank { ask.full - ask.undisputed } else { 0 })
      and every at, ask in asks {
        ask.rank >= rank or claims.lines[at].share.units == ask.undisputed
      }
  }

  if redivide(case) returns statement {
    spec divided = statement.division
    spec claims = divided.repayment_claims
    given_from_is_the_rankings(rank, case, divided)
    prove claims.shared_cents() == claims.shares().sum(share => share.units)
    if given_from(rank, case, divided) > 0 {
      earlier_ranks_are_set_aside(
        rank_terms.ranking(case, divided.net_recovery.units),
        claims.shares(),
        divided.client_share.units,
        rank,
      )
    }
  }
}
