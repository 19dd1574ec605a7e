fn take_rate(rate: Str, amount: Money) -> Money {
  (Rate.read(rate) else panic("that's a rate")).of_amount(amount)
}

test take_rate {
  "40%", 100_000                    => 40_000
  "33 1/3%", 90_000                 => 30_000
  "33.3333%", 90_000                => 29_999.97
  "33 1/3%", 100                    => 33.33
  "66 2/3%", 100                    => 66.66
  "12 1/2%", 80                     => 10
  "0%", 100                         => 0
  "100%", 92_233_720_368_547_758.07 => 92_233_720_368_547_758.07
}

test "a rate that's unclear, inexact or out of range is refused" {
  text = each(
    "",
    "%",
    "40",
    "0.4",
    "-1%",
    "100.0001%",
    "100 1/3%",
    "1/3%",
    "33 1/7%",
    "33 1/0%",
    "33 4/3%",
    "33.33333%",
    "33 %",
    "33.5 1/3%",
    "-0 1/3%",
    "900000000000000%",
  )
  expect Rate.read(text) is none
}

test "a rate is printed as people write it" {
  text = each("0%", "40%", "100%", "37.5%", "33 1/3%", "0 2/3%")
  expect "{Rate.read(text) else panic("that's a rate")}" == text
}

test "a printed rate reads back" (rate: Rate) { expect Rate.read("{rate}") == rate }
