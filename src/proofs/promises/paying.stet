// Lemmas for the promises on the accounts, and on who can be paid now.
part of statements

proof fn accounts_are_the_parties(case: Case, parties: [Account]) {
  require every name: Text {
    count_for(parties, name) == if terms.is_party(case, name) { 1 } else { 0 }
  }

  claim every account in parties { terms.is_party(case, account.party) }
}

proof fn no_claim_holds_no_fee(case: Case, rate: Rate, divided: Division) {
  require terms.are_kept(case, rate, divided)
  require every asked in case.fee_claims { asked.share == :amount(0) }
  claim divided.fee_claims.held == 0

  spec asks = terms.lawyer_asks(case, rate)
  prove every ask in asks { ask.full == 0 and ask.margin == 0 and ask.undisputed == 0 }
  prove terms.are_covered(asks, divided.fee.units, divided.fee_claims, divided.firm_share.units)
}

proof fn limited_claimants_leave_the_minimum(
  case: Case,
  parties: [Account],
  spare: Int,
  taken: Int,
) {
  spec minimum = (case.claim_limit?.client_minimum else 0).units
  spec payable = terms.payable_to_others(case, parties)
  spec to_others = terms.pay_now_to_others(case, parties)

  require not terms.is_lawyer(case, case.client), count_for(parties, case.client) == 1, taken >= 0
  require terms.others_are_paid_from(spare + taken, case, parties)
  require parties.sum(account => account.pay_now.units) - to_others == max(spare - payable, 0)

  claim every client in parties {
    every other in parties {
      client.party != case.client
        or terms.turn_of(case, other.party) is :outside_limit | :client
        or other.pay_now == 0
        or client.pay_now.units >= min(minimum - client.paid.units, client.payable.units)
    }
  }

  spec for_client = terms.left_for_turn(:client, spare + taken, case, parties)
  spec lacking = terms.lacking_of_minimum(case, parties)
  paying.others_have_three_turns(case, parties)

  prove every at, other in parties {
    terms.turn_of(case, other.party) is :outside_limit | :client
      or other.pay_now == 0
      or for_client >= lacking
  } by {
    prove terms.payable_in(:limited, case, parties[..at]) >= 0
  }

  // The client is alone in her turn, so she has all of its money.
  prove every at, client in parties {
    if client.party == case.client {
      client.pay_now.units == min(client.payable.units, for_client)
    }
  } by {
    prove count_for(parties[..at], case.client) == 0
    prove terms.payable_in(:client, case, parties[..at]) == 0
  }
}

// The same payments come of the same money, or of any two sums that both cover them all.
proof fn others_are_paid_alike(
  case: Case,
  now: [Account],
  available: Int,
  without: Case,
  plain: [Account],
  plain_available: Int,
) {
  require every name: Text {
    terms.is_lawyer(without, name) == terms.is_lawyer(case, name)
  }

  require without.client == case.client,
    without.claim_limit == case.claim_limit,
    without.repayment_claims == case.repayment_claims
  require plain.size == now.size,
    every at, account in now {
      plain[at].party == account.party
        and (terms.is_lawyer(case, account.party)
          or Account { ..plain[at], pay_now: account.pay_now } == account)
    }

  require terms.others_are_paid_from(available, case, now)
  require terms.others_are_paid_from(plain_available, without, plain)
  require available == plain_available
    or terms.payable_to_others(case, now) <= available <= plain_available
  claim every at, account in now { terms.is_lawyer(case, account.party) or plain[at] == account }

  prove every name: Text { terms.turn_of(without, name) == terms.turn_of(case, name) }
  prove terms.lacking_of_minimum(without, plain) == terms.lacking_of_minimum(case, now)
  prove terms.payable_in(:outside_limit, without, plain)
    == terms.payable_in(:outside_limit, case, now)
  prove terms.payable_in(:limited, without, plain) == terms.payable_in(:limited, case, now)

  paying.others_have_three_turns(case, now)
  prove every at, account in now {
    if not terms.is_lawyer(case, account.party) { plain[at].pay_now == account.pay_now }
  } by {
    spec turn = terms.turn_of(case, account.party)
    prove terms.payable_in(turn, without, plain[..at]) == terms.payable_in(turn, case, now[..at])
    prove terms.payable_in(turn, case, now[..at + 1]) <= terms.payable_in(turn, case, now)
  }
}
