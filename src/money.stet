// Exact amounts of money, and the percentages that are taken of them.

pub type Amount = Decimal(2)
pub type Money = Amount where it >= 0, "can't be negative"

// A rate counts thirds of a ten-thousandth of a percent, so that both 37.1234% and 33 1/3% are
// exact. One third is the commonest fee, and 33.3333% of 90,000 is three cents short of it.
const parts_per_percent = 30_000
pub const parts_per_whole = 100 * parts_per_percent

type Percent = Decimal(4)
type RateParts = Int where 0 <= it <= parts_per_whole

// A percentage from 0 to 100.
pub data Rate { parts: RateParts }

// Returns this percentage of the amount, rounded down to a cent.
pub fn Rate.of_amount(self, amount: Money) -> Money {
  claim result.units == amount.units * @parts / parts_per_whole
  claim result <= amount

  amount.mul_div(@parts, parts_per_whole, :floor) else never
}

pub Rate is Shown {
  fn text(self) -> Text {
    if @parts % 3 == 0 {
      return "{Percent.units(@parts / 3).text().without_trailing_zeros()}%"
    }

    remainder = @parts % parts_per_percent
    divisor = remainder.gcd(parts_per_percent)
    "{@parts / parts_per_percent} {remainder / divisor}/{parts_per_percent / divisor}%"
  }
}

pub Rate is FromText {
  misfit = `must be a percentage from 0% to 100%, such as "40%", "37.5%" or "33 1/3%"`

  fn read(text: Str) -> Rate? {
    number = try text.strip_suffix("%")
    parts = if number.cut(' ') is (whole, some(fraction)) {
      Int(try read_digits(whole)) * parts_per_percent + try read_fraction(fraction)
    } else {
      try (try Percent.read(number)).units.checked_mul(3)
    }

    Rate { parts: try RateParts.of(parts) }
  }
}

// Reads a proper fraction of one percent, such as "1/3". It returns none for one that a rate can't
// hold exactly, since rounding it would change the agreement.
fn read_fraction(text: Str) -> RateParts? {
  (top, some(bottom)) = text.cut('/') else return none
  numerator = try read_digits(top)
  denominator = try read_digits(bottom)
  scaled = Int(numerator) * parts_per_percent
  if numerator >= denominator or scaled % denominator != 0 { return none }

  RateParts.of(scaled / denominator)
}

fn read_digits(text: Str) -> u16? { u16.of(try text.parse_digits(10)) }
