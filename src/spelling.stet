// Refuses names that would split one party between two accounts, or give two parties one.
import unicode
import ./accounts { names }
import ./cases { Case, Entry }
import ./terms { is_party }

pub type NameProblem = look_alike(Text, Text) | client_is_firm(Text)

pub NameProblem is Shown {
  fn text(self) -> Text {
    match self {
      :look_alike(first, second) =>
        "the names \"{first}\" and \"{second}\" differ only in capitals or white space"
      :client_is_firm(name) => "the client and the firm are both named \"{name}\""
    }
  }
}

// Returns the name's words without capitals, and with one space between them. `unicode.name_key`
// would keep the white space between words, and join spellings that the rule keeps apart.
pub fn plain_form(name: Str) -> Text { unicode.fold_full(unicode.words(name).join(" ")) }

// The claims take `plain_form` as given, so only the tests check it.
pub spec fn look_alike(first: Str, second: Str) -> Bool {
  first != second and plain_form(first) == plain_form(second)
}

pub spec fn has_look_alikes(case: Case) -> Bool {
  any first: Text {
    any second: Text {
      is_party(case, first) and is_party(case, second) and look_alike(first, second)
    }
  }
}

// `parties` has an entry for each of the case's parties.
pub fn refuse_bad_names(case: Case, parties: [Entry]) fails NameProblem {
  proved require every name: Text { names(parties, name) == is_party(case, name) }
  claim succeeds == (case.client != case.firm and not has_look_alikes(case))

  if case.client == case.firm { fail NameProblem.client_is_firm(case.client) }
  refuse_look_alikes(parties)
}

fn refuse_look_alikes(parties: [Entry]) fails NameProblem {
  claim succeeds == every first in parties {
    every second in parties { not look_alike(first.party, second.party) }
  }

  var spellings = Map<Text, Text>()
  for at, entry in parties {
    invariant every done in parties[..at] { spellings.get(plain_form(done.party)) == done.party }
    invariant every form, name in spellings {
      form == plain_form(name) and any party in parties { party.party == name }
    }

    first = spellings.get_or_insert(plain_form(entry.party), entry.party)
    if first != entry.party { fail NameProblem.look_alike(first, entry.party) }
  }
}
