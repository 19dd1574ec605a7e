import ./cases { Cost, FeeClaim, Name }
import ./helpers { entries, flat_claim, plain_case }
import ./statements { redivide }

fn check(first: Str, second: Str) {
  refuse_look_alikes(entries([(first, 0), ("Someone Else", 0), (first, 0), (second, 0)]))
}

test "names that differ only in capitals or white space are refused" {
  other = each(
    "Mercy Hospital ",
    " Mercy Hospital",
    "Mercy  Hospital",
    "mercy hospital",
    "MERCY  HOSPITAL",
    "Mercy\tHospital\r\n",
    "Mercy\u{a0}Hospital",
    "\u{3000}Mercy \u{2009}Hospital\u{a0}",
  )
  expect check("Mercy Hospital", other) fails :look_alike("Mercy Hospital", other)
  expect check(other, "Mercy Hospital") fails :look_alike(other, "Mercy Hospital")
}

test "names that differ only in capitals outside ASCII are refused" {
  expect check("Clínica Ávila", "CLÍNICA ÁVILA") fails :look_alike(_, _)
  expect check("Νίκος Παππάς", "ΝΊΚΟΣ ΠΑΠΠΆΣ") fails :look_alike(_, _)
  expect check("Hans Weiß", "HANS WEISS") fails :look_alike(_, _)
}

test "names that are the same, or differ in more than capitals and white space, are accepted" {
  check("Mercy Hospital", each("Mercy Hospital", "Mercy Hosp.", "MercyHospital", "Mercy-Hospital"))
  check("Ann Aly", each("Anna Ly", "Aly Ann"))
  check("Clínica", each("Clinica", "Cli\u{301}nica", "Clínica\u{200b}"))
}

type Role = client | firm | payee | claimant | lawyer

fn with_party(take case: Case, role: Role, name: Name) -> Case {
  match role {
    :client => case.client = name
    :firm => case.firm = name
    :payee => case.costs.push(Cost { payee: name, description: "", amount: 3000 })
    :claimant => case.repayment_claims.push(flat_claim(name, 3000))
    :lawyer => case.fee_claims.push(FeeClaim { lawyer: name, share: :amount(0), status: :agreed })
  }

  case
}

test "in any two roles, names that look alike are refused, and one name is one party" {
  first = each(Role.all)
  second = each(Role.all)
  if first == second and first is :client | :firm { return }

  case = with_party(plain_case(), first, "Mercy Hospital")
  expect redivide(with_party(case, second, "MERCY  HOSPITAL")) fails :look_alike(_, _)

  two = redivide(with_party(case, second, "Mercy Hosp."))
  expect two.accounts.count(account => account.party.starts_with("Mercy")) == 2

  same = with_party(case, second, "Mercy Hospital")
  if first is :client | :firm and second is :client | :firm {
    expect redivide(same) fails :client_is_firm("Mercy Hospital")
  } else {
    expect redivide(same).accounts.count(account => account.party.starts_with("Mercy")) == 1
  }
}
