// Lemmas for the promises that each party is met if there's enough, and that nothing more is held.
part of statements

proof fn lone_party_is_met(party: Text, asks: [Ask], available: Int, section: Section) {
  require section.shared_cents() <= available
  require every name: Text {
    terms.is_enough_for(name, asks, available, section.cents_for(name))
  }

  claim is_met_if_alone(party, asks, available, section)
}

proof fn enough_meets_all(asks: [Ask], available: Int, section: Section, rest: Int) {
  require terms.are_covered(asks, available, section, rest)
  require every ask in asks { ask.undisputed <= ask.full and ask.margin >= 0 }
  claim all_are_met_if_enough(asks, available, section)
}

proof fn no_dispute_holds_nothing(asks: [Ask], available: Int, section: Section, rest: Int) {
  require terms.are_at_least_met(asks, available, section, rest)
  require every ask in asks { ask.undisputed == ask.full and ask.margin == 0 }
  claim section.is_short or section.held == 0
}

proof fn no_dispute_holds_no_fee(case: Case, rate: Rate, divided: Division) {
  spec asks = terms.lawyer_asks(case, rate)
  spec claims = divided.fee_claims

  require terms.is_fee_divided(case, rate, divided)
  require every at, ask in asks {
    ask.undisputed == ask.full and ask.margin == 0 and claims.lines[at].party == ask.party
  }

  claim claims.is_short or claims.held == 0

  if not claims.is_short {
    // The other lawyers are met in full, and the firm has all that they leave.
    prove every at, ask in asks {
      if ask.party != case.firm { claims.lines[at].share.units == ask.full }
    } by {
      spec own = terms.undisputed_for(asks, ask.party)
      prove own + terms.asked_by_others(asks, ask.party) == asks.sum(each_ask => each_ask.full)
      prove own + terms.asked_by_neither(asks, ask.party, case.firm)
        == terms.asked_by_others(asks, case.firm)
      prove terms.margin_of_others(asks, ask.party) == 0
      met_party_has_every_line(asks, claims, at)
    }

    prove claims.shared_cents()
      == claims.cents_for(case.firm) + terms.asked_by_others(asks, case.firm)
    prove terms.undisputed_for(asks, case.firm) + terms.asked_by_others(asks, case.firm)
      == asks.sum(ask => ask.full)
    prove terms.margin_of_others(asks, case.firm) == 0
  }
}

proof fn met_party_has_every_line(asks: [Ask], section: Section, at: Int) {
  require section.lines.size == asks.size, 0 <= at < asks.size
  require every other, line in section.lines {
    line.party == asks[other].party and line.share.units <= asks[other].undisputed
  }

  require section.cents_for(asks[at].party) >= terms.undisputed_for(asks, asks[at].party)
  claim section.lines[at].share.units == asks[at].undisputed
}
