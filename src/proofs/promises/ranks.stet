// Lemmas for the promises on ranks and limits.
part of statements

proof fn given_from_is_the_rankings(rank: Int, case: Case, divided: Division) {
  claim given_from(rank, case, divided)
    == rank_terms.ranking(case, divided.net_recovery.units)
      .given_from(divided.repayment_claims.shares(), rank)
}

proof fn earlier_ranks_are_set_aside(ranking: Ranking, shares: [Money], client: Int, rank: Int) {
  require ranking.keeps_order(shares, client), client <= ranking.left_for_client()
  require ranking.given_from(shares, rank) > 0, Int.min_value() <= rank <= Int.max_value()
  claim every at, ask in ranking.asks { ask.rank >= rank or shares[at].units == ask.undisputed }
  claim ranking.net_recovery - client - shares.sum(share => share.units)
    >= ranking.asks.sum(ask => if ask.rank < rank { ask.full - ask.undisputed } else { 0 })

  prove any at, ask in ranking.asks { ask.rank >= rank and shares[at] > 0 }
  prove shares.sum(share => share.units)
    == ranking.given_from(shares, rank)
      + ranking.asks.sum(ask => if ask.rank < rank { ask.undisputed } else { 0 })
}
