// Refuses a case whose repayment claims can't be met rank by rank.
import ./cases { Case, Rank }
import ./money { Money }
import ./rank_terms
import ./rank_terms { claimed_by }

pub type RankProblem = missing_rank(Text) | two_ranks(Text) | claims_too_large(Text)

pub RankProblem is Shown {
  fn text(self) -> Text {
    match self {
      :missing_rank(name) =>
        "a claim by \"{name}\" has no rank, though another has one or there's a claim_limit"
      :two_ranks(name) => "the claims by \"{name}\" have two different ranks"
      :claims_too_large(name) => "the claims by \"{name}\" are too large to add up"
    }
  }
}

data Claimant { rank: Rank, claimed: Money = 0 }

pub fn refuse_bad_ranks(case: Case) fails RankProblem {
  claim never panics
  claim succeeds == rank_terms.ranks_fit(case)

  if not case.has_ranks() and case.claim_limit is none { return }

  var claimants = Map<Text, Claimant>()
  claims = case.repayment_claims
  for at, asked in claims {
    invariant every done in claims[..at] {
      claimants.get(done.claimant) is some(known) and done.rank == known.rank
    }

    invariant every name: Text {
      claimed_by(claims[..at], name)
        == if claimants.get(name) is some(known) { known.claimed.units } else { 0 }
    }

    invariant every name, known in claimants {
      any done in claims { done.claimant == name and done.rank == known.rank }
    }

    prove claimed_by(claims[..at + 1], asked.claimant) <= claimed_by(claims, asked.claimant)
    rank = asked.rank else fail RankProblem.missing_rank(asked.claimant)
    edit claimant = claimants.get_or_insert(asked.claimant, Claimant { rank })
    if claimant.rank != rank { fail RankProblem.two_ranks(asked.claimant) }

    // The statement has to show what a claimant is left short as one amount.
    claimant.claimed = claimant.claimed.checked_add(asked.still_claimed())
      else fail RankProblem.claims_too_large(asked.claimant)
  }
}
