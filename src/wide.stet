// Arithmetic for amounts that are kept to a fraction of a cent, which may not fit in an i128.
import big { Integer }
import ./money { Money }

pub fn smaller(take first: Integer, take second: Integer) -> Integer {
  claim result.value() == min(first.value(), second.value())

  if first.compare(second) <= 0 { first } else { second }
}

// Returns the whole cents in a quotient, or 0 if it's negative.
pub fn whole_cents(dividend: Integer, divisor: Integer) -> Money {
  proved require divisor.value() > 0, dividend.value() <= Int.max_value() * divisor.value()
  claim never panics
  claim result.units == max(dividend.value(), 0) / divisor.value()

  if dividend.negative { return 0 }

  // `div_rem` is recursive, so it couldn't be proved never to crash.
  division = dividend.magnitude.long_div_rem(divisor.magnitude) else never
  Money.units(division.quotient.to_integer().to_int() else never)
}
