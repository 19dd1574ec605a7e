import ./helpers { entries }

fn check(first: Str, second: Str) {
  refuse_look_alikes(entries([(first, 0), ("Someone Else", 0), (first, 0), (second, 0)]))
}

test "names that differ only in capitals or white space are refused" {
  other = each(
    "Mercy Hospital ",
    " Mercy Hospital",
    "Mercy  Hospital",
    "mercy hospital",
    "MERCY  HOSPITAL",
    "Mercy\tHospital\r\n",
    "Mercy\u{a0}Hospital",
    "\u{3000}Mercy \u{2009}Hospital\u{a0}",
  )
  expect check("Mercy Hospital", other) fails :look_alike("Mercy Hospital", other)
  expect check(other, "Mercy Hospital") fails :look_alike(other, "Mercy Hospital")
}

test "capitals needn't be ASCII" {
  expect check("Clínica Ávila", "CLÍNICA ÁVILA") fails :look_alike(_, _)
  expect check("Νίκος Παππάς", "ΝΊΚΟΣ ΠΑΠΠΆΣ") fails :look_alike(_, _)
  expect check("Hans Weiß", "HANS WEISS") fails :look_alike(_, _)
}

test "any other difference is accepted, and so is none" {
  check("Mercy Hospital", each("Mercy Hospital", "Mercy Hosp.", "MercyHospital", "Mercy-Hospital"))
  check("Ann Aly", each("Anna Ly", "Aly Ann"))
  check("Clínica", each("Clinica", "Cli\u{301}nica", "Clínica\u{200b}"))
}
