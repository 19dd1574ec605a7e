// Says why the fee is short, if it is.
import ./money { Money }
import ./statements { Statement }

pub data FeeShortage {
  claims_exceed_fee: Bool,  // before any waiver, and with the firm's own claims counted
  taken_by_waiver: Money,   // what's waived beyond all that other lawyers' claims leave the firm
}

// Nothing limits the claims, so they're added up in an i128.
pub fn causes_in(statement: Statement) -> FeeShortage {
  claims = statement.division.fee_claims.lines
  asked = claims.sum(line => i128(line.claimed.units))
  asked_by_others =
    claims.sum(line => if line.party == statement.firm { 0 } else { i128(line.claimed.units) })

  agreed_fee = statement.division.fee + statement.fee_waived
  left_for_firm = Money.units(Int(max(agreed_fee.units - asked_by_others, 0)))
  FeeShortage {
    claims_exceed_fee: asked > agreed_fee.units,
    taken_by_waiver: max(statement.fee_waived - left_for_firm, 0),
  }
}
