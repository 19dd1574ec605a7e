// What ranks and a limit give each claimant and the client, in cents. Like terms.stet, this is only
// for claims, and calls none of the code that it judges.
import ./cases { Case, Entry, RepaymentClaim, no_rank }
import ./division { Division }
import ./money { Money, Rate, parts_per_whole }
import ./terms
import ./terms { Ask }

pub spec fn has_ranks(case: Case) -> Bool {
  any asked in case.repayment_claims { asked.rank is not none }
}

pub spec fn claimed_by(claims: [RepaymentClaim], party: Str) -> Int {
  claims.sum(asked => if asked.claimant == party {
    (asked.reduced_to else asked.amount).units
  } else {
    0
  })
}

// Says that each claim has its claimant's one rank, and that each claimant's add up to an amount.
pub spec fn are_all_ranked(claims: [RepaymentClaim]) -> Bool {
  every asked in claims {
    asked.rank is not none
      and claimed_by(claims, asked.claimant) <= 9_223_372_036_854_775_807
      and every other in claims { other.claimant != asked.claimant or other.rank == asked.rank }
  }
}

pub spec fn ranks_fit(case: Case) -> Bool {
  not has_ranks(case) and case.claim_limit is none or are_all_ranked(case.repayment_claims)
}

pub spec fn is_disputed(case: Case) -> Bool {
  terms.has_disputed_cost(case) or any asked in case.repayment_claims { asked.disputed > 0 }
}

pub spec fn has_limited_claim(case: Case, name: Str) -> Bool {
  case.claim_limit is some(limit) and any asked in case.repayment_claims {
    asked.claimant == name and asked.rank is some(rank) and rank >= limit.from_rank
  }
}

// The net recovery if every disputed cost is lost.
pub spec fn most_recovered(case: Case, rate: Rate) -> Int {
  undisputed = case.costs.sum(cost => cost.amount.units - cost.disputed.units)
  after_costs = max(case.settlement.units - undisputed, 0)
  after_costs - terms.fee_from(case, rate, after_costs)
}

// The ranked claims on one net recovery. While a cost is disputed, a cap that's a rate of the net
// recovery may yet round the other way, so it has a margin of a cent.
pub spec data Ranking {
  asks: List<Ask>,
  net_recovery: Int,
  from_rank: Int,
  cap: Int,
  cap_margin: Int,
  client_minimum: Int,
}

// With no cap, the claims could have the whole settlement.
pub spec fn ranking(case: Case, net_recovery: Int) -> Ranking {
  given = case.claim_limit?.cap
  settlement = case.settlement.units
  Ranking {
    asks: terms.claimant_asks(case, net_recovery),
    net_recovery,
    from_rank: case.claim_limit?.from_rank else 1,
    cap: if given is some(cap) {
      (if cap.of == :settlement { settlement } else { net_recovery }) * cap.rate.parts
        / parts_per_whole
    } else {
      settlement
    },
    cap_margin: if terms.has_disputed_cost(case)
        and given is some(cap)
        and cap.of == :net_recovery
        and cap.rate.parts > 0 {
      1
    } else {
      0
    },
    client_minimum: if case.claim_limit?.client_minimum is some(least) { least.units } else { 0 },
  }
}

pub spec fn Ranking.asked(self) -> Int { @asks.sum(ask => ask.full) }
pub spec fn Ranking.margin(self) -> Int { @asks.sum(ask => ask.margin) + @cap_margin }

pub spec fn Ranking.asked_before(self, rank: Int) -> Int {
  @asks.sum(ask => if ask.rank < rank { ask.full } else { 0 })
}

pub spec fn Ranking.asked_in(self, rank: Int) -> Int {
  @asks.sum(ask => if ask.rank == rank { ask.full } else { 0 })
}

pub spec fn Ranking.asked_by_rivals(self, party: Str, rank: Int) -> Int {
  @asks.sum(ask => if ask.rank == rank and ask.party != party { ask.full } else { 0 })
}

pub spec fn Ranking.after_exempt(self) -> Int { max(@net_recovery - @asked_before(@from_rank), 0) }

// The most that the limited ranks may get together.
pub spec fn Ranking.allowed(self) -> Int { min(@cap, max(@after_exempt() - @client_minimum, 0)) }

pub spec fn Ranking.left_for_client(self) -> Int {
  @after_exempt() - min(@asked() - @asked_before(@from_rank), @allowed())
}

pub spec fn Ranking.left_for_rank(self, rank: Int) -> Int {
  if rank < @from_rank { return max(@net_recovery - @asked_before(rank), 0) }
  max(@allowed() - (@asked_before(rank) - @asked_before(@from_rank)), 0)
}

// What a claimant gets before odd cents, if it loses its disputes and the others win theirs.
pub spec fn Ranking.due(self, party: Str, rank: Int) -> Int {
  own = terms.undisputed_for(@asks, party)
  min(own, @left_for_rank(rank) * own / max(own + @asked_by_rivals(party, rank), 1))
}

// From here on, `shares` has the share of each ask.
pub spec fn Ranking.given(self, shares: [Money], is_counted: fn(Ask) -> Bool) -> Int {
  range_list(0, min(@asks.size, shares.size))
    .sum(at => if is_counted(@asks[at]) { shares[at].units } else { 0 })
}

pub spec fn Ranking.given_to(self, shares: [Money], party: Str) -> Int {
  @given(shares, ask => ask.party == party)
}

pub spec fn Ranking.given_from(self, shares: [Money], rank: Int) -> Int {
  @given(shares, ask => ask.rank >= rank)
}

// Says that each claimant has the lesser of what it's due now and if the disputed costs are lost,
// which is `best`, and that this goes to its lines in the order listed. With no dispute it may have
// an odd cent too.
pub spec fn Ranking.gives_claimants(
  self,
  best: Ranking,
  is_disputed: Bool,
  shares: [Money],
) -> Bool {
  shares.size == @asks.size and every at, ask in @asks {
    given = @given_to(shares, ask.party)
    least = min(@due(ask.party, ask.rank), best.due(ask.party, ask.rank))
    unspent = max(given - terms.undisputed_for(@asks[..at], ask.party), 0)
    least - @margin() <= given <= least + (if is_disputed { 0 } else { 1 })
      and shares[at].units == min(ask.undisputed, unspent)
  }
}

// Says that no margin or odd cent lets a rank pass an earlier one, or the limit.
pub spec fn Ranking.keeps_order(self, shares: [Money], client: Int) -> Bool {
  shares.size == @asks.size
    and (every rank: Int {
      @given_from(shares, rank) <= max(@net_recovery - @left_for_client() - @asked_before(rank), 0)
    })
    and every at, ask in @asks {
      shares[at] == 0
        or ((ask.rank < @from_rank or client >= @client_minimum) and every other, earlier in @asks {
          earlier.rank >= ask.rank or shares[other].units == earlier.undisputed
        })
    }
}

pub spec fn Ranking.is_divided(
  self,
  best: Ranking,
  is_disputed: Bool,
  shares: [Money],
  client: Int,
) -> Bool {
  @left_for_client() - @margin() <= client <= @left_for_client()
    and @gives_claimants(best, is_disputed, shares)
    and @keeps_order(shares, client)
    and (is_disputed or shares.sum(share => share.units) + client == @net_recovery)
}

pub spec fn are_kept(case: Case, rate: Rate, divided: Division) -> Bool {
  now = ranking(case, divided.net_recovery.units)
  best = ranking(case, most_recovered(case, rate))
  claims = divided.repayment_claims
  client = divided.client_share.units
  now.is_divided(best, is_disputed(case), claims.shares(), client)
    and claims.is_short == (now.asked() > now.net_recovery)
    and claims.held.units == now.net_recovery - client - claims.shared_cents()
}

// Says that there's one entry for each ranked claimant that has less than it asks for without
// dispute, which gives the difference.
pub spec fn are_unmet(case: Case, divided: Division, entries: [Entry]) -> Bool {
  if not has_ranks(case) { return entries.size == 0 }

  asks = terms.claimant_asks(case, divided.net_recovery.units)
  every party: Text {
    lacking = terms.undisputed_for(asks, party) - divided.repayment_claims.cents_for(party)
    entries.count(entry => entry.party == party) == (if lacking > 0 { 1 } else { 0 })
      and every entry in entries { entry.party != party or entry.amount.units == lacking }
  }
}

// The claimant of each claim, by rank and then in the order listed.
pub spec fn claimants_by_rank(claims: [RepaymentClaim]) -> [Text] {
  places = range_list(0, claims.size).map(at => (claims[at].rank else no_rank, at)).sorted()
  places.map(place => if claims.get(place.1) is some(asked) { asked.claimant } else { "" })
}
