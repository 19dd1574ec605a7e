// The proof that what a claimant is left short is one amount, and is listed once.
part of unmet

spec fn cents_among(lines: [Line], party: Str) -> Int {
  lines.sum(line => if line.party == party { line.share.units } else { 0 })
}

proof fn undisputed_is_an_amount(case: Case, fund: Fund, at: Int) {
  require rank_terms.are_all_ranked(case.repayment_claims), legal_costs.is_net_fund(case, fund)
  require 0 <= at < case.repayment_claims.size

  spec asks = terms.claimant_asks(case, fund.amount.units)
  spec party = asks[at].party
  claim 0 <= asks[at].undisputed <= terms.undisputed_for(asks[..at + 1], party) <= Int.max_value()
  claim fund.stands_for(legal_costs.repayment_demands(case)[at], asks[at])

  legal_costs.demands_stand_for_their_asks(case, fund)
  prove terms.undisputed_for(asks, party) <= rank_terms.claimed_by(case.repayment_claims, party)
}

proof fn each_party_is_listed_once(lacking: Map<Text, Entry>, entries: [Entry]) {
  require every party, entry in lacking { entry.party == party }
  require identical(entries, lacking.values().filter(entry => entry.amount > 0))
  claim every entry in entries { lacking.get(entry.party) == entry }
  claim every party: Text {
    entries.count(entry => entry.party == party)
      == if lacking.get(party) is some(entry) and entry.amount > 0 { 1 } else { 0 }
  } by {
    spec pairs = lacking.entry_list()
    prove entries.count(entry => entry.party == party)
      == pairs.count(pair => pair.key == party and pair.value.amount > 0)
  }
}
