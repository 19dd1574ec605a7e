// The proof that the firm bears its own waiver.
part of division

// Both divisions split the same fee among the same demands, so they differ only by what's waived.
pub proof fn rest_bears_the_waiver(case: Case, rate: Rate, now: Division, plain: Division) {
  require now.follows_from(case, rate), plain.follows_from(Case { ..case, fee_waived: 0 }, rate)

  spec waived = plain.fee.units - now.fee.units
  claim now.firm_share.units == max(plain.firm_share.units - waived, 0)
  claim waived > plain.firm_share.units
    or (now.fee_claims.has_shares_of(plain.fee_claims)
      and now.fee_claims.held == plain.fee_claims.held)

  prove fee_fund_at(Case { ..case, fee_waived: 0 }, rate) == fee_fund_at(case, rate)
  prove waived == waiver_in(case, rate).amount.units
  funds.rest_shields_the_shares(fee_fund_at(case, rate), fee_demands(case), waiver_in(case, rate))
  if waived <= plain.firm_share.units { prove now.fee_claims.has_shares_of(plain.fee_claims) }
}

pub proof fn firms_part_bears_the_waiver(case: Case, rate: Rate, now: Division, plain: Division) {
  require now.follows_from(case, rate), plain.follows_from(Case { ..case, fee_waived: 0 }, rate)

  spec firms = now.firm_share.units + now.fee_claims.cents_for(case.firm)

  require firms > 0

  claim firms + terms.asked_by_others(terms.lawyer_asks(case, rate), case.firm) <= now.fee.units
  claim every at, line in now.fee_claims.lines {
    line.party == case.firm or line.share == plain.fee_claims.lines[at].share
  }

  spec fund = fee_fund_at(case, rate)
  spec demands = fee_demands(case)
  spec waiver = waiver_in(case, rate)
  funds.rest_is_left_for_the_waiving_party(fund, demands, waiver)
  funds.left_is_near_asks(fund, demands, waiver, terms.lawyer_asks(case, rate), case.firm)
  prove every at, demand in demands {
    if demand.party != case.firm {
      fund.certain_share(demands, at, waiver)
        == fund.certain_share(demands, at, Waiver { ..waiver, amount: 0 })
    }
  } by {
    funds.own_part_shields_the_others(fund, demands, at, waiver)
  }
}
