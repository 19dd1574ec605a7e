// Says what each ranked claimant is left short, which the client may still owe.
import ./cases { Case, Entry }
import ./division { Division, Line }
import ./funds { Fund }
import ./legal_costs
import ./money { Money }
import ./rank_terms
import ./terms

part proofs/unmet

// Returns what each ranked claimant's claims lack of what they ask for without dispute, if they
// lack anything, in the order first listed.
pub fn by_claimant(case: Case, divided: Division) -> List<Entry> {
  spec asks = terms.claimant_asks(case, divided.net_recovery.units)
  spec claims = divided.repayment_claims
  proved require rank_terms.ranks_fit(case), divided.net_recovery <= case.settlement
  proved require claims.lines.size == asks.size,
    every at, line in claims.lines {
      line.party == asks[at].party and line.share.units <= asks[at].undisputed
    }

  claim never panics
  claim rank_terms.are_unmet(case, divided, result)

  if not case.has_ranks() { return [] }

  fund = legal_costs.net_fund(case, divided.net_recovery)
  demands = legal_costs.demands_in(case)
  var lacking = Map<Text, Entry>()
  for at, asked in case.repayment_claims {
    invariant every party, entry in lacking { entry.party == party }
    invariant every party: Text {
      terms.undisputed_for(asks[..at], party) - cents_among(claims.lines[..at], party)
        == if lacking.get(party) is some(entry) { entry.amount.units } else { 0 }
    }

    proof undisputed_is_an_amount(case, fund, at)
    prove cents_among(claims.lines[..at], asked.claimant) >= 0
    undisputed = fund.cents_in(demands[at].undisputed)
    edit entry = lacking.get_or_insert(asked.claimant, Entry { party: asked.claimant, amount: 0 })
    prove entry.amount.units + undisputed <= terms.undisputed_for(asks[..at + 1], asked.claimant)
    entry.amount += Money.units(Int(undisputed)) - divided.repayment_claims.lines[at].share
  }

  prove every party: Text {
    terms.undisputed_for(asks, party) - claims.cents_for(party)
      == if lacking.get(party) is some(entry) { entry.amount.units } else { 0 }
  }

  entries = lacking.values().filter(entry => entry.amount > 0)
  proof each_party_is_listed_once(lacking, entries)
  entries
}
