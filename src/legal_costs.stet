// Works out what each repayment claim asks of the net recovery, once it has borne its part of the
// legal costs, which are the fee charged and the costs.
import ./cases { Case, CostSharing, RepaymentClaim, no_rank }
import ./dispute_terms
import ./funds
import ./funds { Demand, Fund, Portion }
import ./money { Money, Rate, parts_per_whole }
import ./rank_terms
import ./ranks
import ./terms

part proofs/legal_costs

// The net recovery has a part for each cent of the settlement.
pub fn net_fund(case: Case, net_recovery: Money) -> Fund {
  claim result == net_fund_of(case, net_recovery)

  Fund { amount: net_recovery, whole: case.settlement.units, may_grow: case.disputes_a_cost() }
}

// Returns the demand for each repayment claim.
pub fn demands_in(case: Case) -> List<Demand> {
  claim never panics
  claim result == repayment_demands(case)

  rooms = rooms_in(case)
  List.filled_by(rooms.size, at => demand_for(case.repayment_claims[at], rooms[at]))
}

// Returns the legal costs that each repayment claim bears if it stands in full.
pub fn borne_by_each(case: Case, fund: Fund, demands: [Demand]) -> List<Money> {
  proved require is_net_fund(case, fund), demands == repayment_demands(case)
  claim never panics
  claim result.size == case.repayment_claims.size
  claim every at, asked in case.repayment_claims {
    result[at].units == terms.legal_costs_borne(
      (asked.reduced_to else asked.amount).units,
      asked.legal_costs,
      terms.room_at(case, at).full,
      case.settlement.units,
      case.settlement.units - fund.amount.units,
    )
  }

  proof demands_stand_for_their_asks(case, fund)
  List.filled_by(demands.size, at => {
    case.repayment_claims[at].still_claimed() - Money.units(Int(fund.cents_in(demands[at].full)))
  })
}

// How much of a pro rata claim can bear legal costs, which is what its claimant's earlier ones
// leave of the settlement. Their full amounts are counted, and apart from that their undisputed
// parts.
data Room { full: Money, undisputed: Money } where full <= undisputed

// Returns the room for each repayment claim.
fn rooms_in(case: Case) -> List<Room> {
  claim never panics
  claim result.size == case.repayment_claims.size
  claim every at, room in result { room == room_of(case, at) }

  whole = Room { full: case.settlement, undisputed: case.settlement }
  var rooms = List<Room>(), left = Map<Text, Room>()
  for at, asked in case.repayment_claims {
    invariant rooms.size == at and every done, room in rooms { room == room_of(case, done) }
    invariant every claimant: Text {
      (left.get(claimant) else whole).is_left_by(case, case.repayment_claims[..at], claimant)
    }

    room = left.get(asked.claimant) else whole
    rooms.push(room)
    if asked.legal_costs == :pro_rata {
      left[asked.claimant] = Room {
        full: max(room.full - asked.still_claimed(), 0),
        undisputed: max(room.undisputed - (asked.still_claimed() - asked.disputed), 0),
      }
    }
  }

  rooms
}

fn demand_for(asked: RepaymentClaim, room: Room) -> Demand {
  claim never panics

  claimed = asked.still_claimed()
  Demand {
    party: asked.claimant,
    undisputed: after_legal_costs(claimed - asked.disputed, asked.legal_costs, room.undisputed),
    full: after_legal_costs(claimed, asked.legal_costs, room.full),
    may_have_parts: asked.legal_costs == :pro_rata and min(claimed, room.undisputed) > 0,
    rank: asked.rank else no_rank,
  }
}

// Returns what's left of a claim once it has borne its legal costs, as a portion of the net
// recovery. A claim for a tenth of the settlement that bears a tenth of the fee and costs is left
// with a tenth of the net recovery. What's beyond its `room` bears nothing.
fn after_legal_costs(amount: Money, sharing: CostSharing, room: Money) -> Portion {
  match sharing {
    :not_shared => Portion { fixed: amount }
    :percent(rate) => Portion {
      fixed: Rate { parts: parts_per_whole - rate.parts }.of_amount(amount),
    }
    :pro_rata => {
      covered = min(amount, room)
      Portion { fixed: amount - covered, parts: covered.units }
    }
  }
}
