// Lists a division's shares, each with its party, in the order that the accounts will have.
import ./accounts { cents_for, cents_in, names }
import ./cases { Case, Entry, no_rank }
import ./division { Division, Section }
import ./rank_terms
import ./terms

part proofs/shares

// The lawyers come last, since they made the payments that have to be recovered.
pub fn in_account_order(case: Case, divided: Division) -> List<Entry> {
  proved require terms.has_a_line_for_each(case, divided)
  claim cents_in(result) == divided.shared_cents()
  claim every party: Text { cents_for(result, party) == divided.cents_for(case, party) }
  claim every party: Text { names(result, party) == divided.names(case, party) }
  claim result.map(share => share.party) == terms.account_order(case)

  var shares = shares_in(divided.costs) + by_rank(case, shares_in(divided.repayment_claims))
  shares.push(Entry { party: case.client, amount: divided.client_share })
  shares += shares_in(divided.fee_claims)
  shares.push(Entry { party: case.firm, amount: divided.firm_share })

  // The lines name the case's parties, in its order.
  prove divided.costs.lines.map(line => line.party) == case.costs.map(cost => cost.payee)
  prove divided.fee_claims.lines.map(line => line.party)
    == case.fee_claims.map(asked => asked.lawyer)
  shares
}

// Puts the share for each repayment claim in order of rank, and then in the order listed.
fn by_rank(case: Case, take shares: List<Entry>) -> List<Entry> {
  proved require shares.size == case.repayment_claims.size,
    every at, asked in case.repayment_claims { shares[at].party == asked.claimant }
  claim never panics
  claim is_permutation(result, old shares)
  claim result.map(share => share.party) == rank_terms.claimants_by_rank(case.repayment_claims)

  spec listed =
    range_list(0, shares.size).map(at => (case.repayment_claims[at].rank else no_rank, at))
  if not case.has_ranks() {
    prove listed == listed.sorted()
    return shares
  }

  var places = List.filled_by(shares.size, at => (case.repayment_claims[at].rank else no_rank, at))
  prove places == listed
  places.sort()
  in_order = places.map(place => shares[place.1])
  proof every_share_is_kept(shares, listed, places, in_order)
  in_order
}

fn shares_in(section: Section) -> List<Entry> {
  claim cents_in(result) == section.shared_cents()
  claim every party: Text { cents_for(result, party) == section.cents_for(party) }
  claim every party: Text { names(result, party) == section.names(party) }

  section.lines.map(line => Entry { party: line.party, amount: line.share })
}
