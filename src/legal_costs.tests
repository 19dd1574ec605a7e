import random
import ./cases { Case }
import ./helpers { ana_and_hale, entries, flat_claim, insurer, payout, percent, pro_rata_claim }
import ./money { Money }
import ./random_cases { cases_per_seed, some_case_of_either_kind }
import ./statements { Statement, redivide }

// A settlement of 100,000 with legal costs of 45,000, and these pro rata bills of rank 1.
fn with_bills(bills: [(Str, Money)]) -> Case {
  var case = Case { ..ana_and_hale(), settlement: 100_000 }
  case.agreement.tiers[0].rate = percent("45%")
  case.repayment_claims =
    bills.map(((claimant, amount)) => pro_rata_claim(claimant, amount, rank: 1))
  case
}

fn two_bills() -> Case { with_bills([("Keystone", 80_000), ("Keystone", 80_000)]) }

// Returns the legal costs that each repayment claim bears, and its share.
fn borne_and_got(case: Case) -> List<(Money, Money)> {
  redivide(case).division.repayment_claims.lines.map(line => (line.legal_costs, line.share))
}

test "only the part of a claimant's bills that fits within the settlement bears legal costs" {
  var case = two_bills()
  expect borne_and_got(case) == [(36_000, 44_000), (9000, 11_000)]
  expect redivide(case).unmet == entries([("Keystone", 60_000)])

  for edit asked in case.repayment_claims { asked.rank = none }
  expect borne_and_got(case) == [(36_000, 44_000), (9000, 11_000)]
}

test "two pro rata bills compete with another claimant just as one does" {
  var case = if each(true, false) { two_bills() } else { with_bills([("Keystone", 160_000)]) }
  case.repayment_claims.push(flat_claim("Mercy", 50_000, rank: 1))
  expect payout(redivide(case))[..2]
    == [("Keystone", 38_333.33, 38_333.33), ("Mercy", 16_666.67, 16_666.67)]
  expect redivide(case).unmet == entries([("Keystone", 76_666.67), ("Mercy", 33_333.33)])
}

test "the undisputed parts of a claimant's pro rata bills are counted among themselves" {
  var case = two_bills()
  case.repayment_claims[0].disputed = 70_000
  expect borne_and_got(case) == [(36_000, 5500), (9000, 44_000)]
  Statement { held, unmet, unmet_may_change, .. } = redivide(case)
  expect (held, unmet, unmet_may_change) == (5500, [], false)
}

test "different claimants' pro rata bills bear legal costs separately" {
  expect borne_and_got(with_bills([("Keystone", 80_000), ("Summit", 80_000)]))
    == [(36_000, 27_500), (36_000, 27_500)]
}

test "only what's still claimed pro rata uses up the settlement" {
  var case = with_bills([("A", 90_000), ("A", 90_000), ("A", 80_000), ("A", 0.01)])
  case.repayment_claims[0].legal_costs = :not_shared
  case.repayment_claims[1].reduced_to = 30_000
  expect borne_and_got(case).map(line => line.0) == [0, 13_500, 31_500, 0]
}

test "a claimant's pro rata bills bear what one bill would, but for a cent on each" (seed: u64) {
  var rng = random.new(seed)
  for _ in 0..cases_per_seed {
    case = some_case_of_either_kind(edit rng)
    divided = redivide(case).division
    all_legal_costs = case.settlement - divided.net_recovery
    for claimant, claims in case.repayment_claims.group_by(asked => asked.claimant) {
      bills = claims.filter(asked => asked.legal_costs == :pro_rata)
      var borne: Money = 0
      for at, asked in case.repayment_claims {
        if asked.claimant == claimant and asked.legal_costs == :pro_rata {
          borne += divided.repayment_claims.lines[at].legal_costs
        }
      }

      one_bill = insurer(bills.sum(asked => asked.still_claimed()), :pro_rata)
      as_one = Case {
        ..case,
        repayment_claims: [one_bill],
        claim_limit: none,
        payments: [],
        refunds: [],
      }

      least = redivide(as_one).division.repayment_claims.lines[0].legal_costs
      expect least <= all_legal_costs
      expect 0 <= (borne - least).units <= bills.size
    }
  }
}
