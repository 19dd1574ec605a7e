// What follows from paying each turn's accounts in order.
part of paying

proof fn totals_are_the_same(before: [Account], after: [Account]) {
  require differ_only_in_pay_now(before, after)
  claim have_the_same_totals(before, after)
}

proof fn budgets_are_the_same(case: Case, held_fee: Int, before: [Account], after: [Account]) {
  require differ_only_in_pay_now(before, after)
  claim every turn: Turn {
    terms.budget(turn, held_fee, case, after) == terms.budget(turn, held_fee, case, before)
  }

  claim every at, account in after {
    turn = terms.turn_of(case, account.party)
    terms.payable_in(turn, case, after[..at]) == terms.payable_in(turn, case, before[..at])
  }

  prove every turn: Turn {
    terms.payable_in(turn, case, after) == terms.payable_in(turn, case, before)
  }

  totals_are_the_same(before, after)
}

proof fn budgets_are_spent(case: Case, held_fee: Int, accounts: [Account]) {
  require terms.are_paid_in_turn(held_fee, case, accounts)
  claim terms.all_is_paid_out(held_fee, case, accounts)

  spec payable = terms.payable_to_others(case, accounts)
  spec to_others = terms.pay_now_to_others(case, accounts)
  prove every turn: Turn {
    pay_now_in(turn, case, accounts)
      == min(terms.payable_in(turn, case, accounts), terms.budget(turn, held_fee, case, accounts))
  } by {
    budget_is_spent(
      turn,
      case,
      terms.budget(turn, held_fee, case, accounts),
      accounts,
      accounts.size,
    )
  }

  others_have_three_turns(case, accounts)
  prove to_others
    == pay_now_in(:outside_limit, case, accounts)
      + pay_now_in(:limited, case, accounts)
      + pay_now_in(:client, case, accounts)
  prove accounts.sum(account => account.pay_now.units) - to_others
    == pay_now_in(:lawyers, case, accounts)
  prove accounts.sum(account => account.payable.units) - payable
    == terms.payable_in(:lawyers, case, accounts)
}

pub proof fn others_have_three_turns(case: Case, accounts: [Account]) {
  claim terms.payable_to_others(case, accounts)
    == terms.payable_in(:outside_limit, case, accounts)
      + terms.payable_in(:limited, case, accounts)
      + terms.payable_in(:client, case, accounts)
  claim 0 <= terms.lacking_of_minimum(case, accounts) <= terms.payable_in(:client, case, accounts)
}

spec fn pay_now_in(turn: Turn, case: Case, accounts: [Account]) -> Int {
  accounts.sum(account => if terms.turn_of(case, account.party) == turn {
    account.pay_now.units
  } else {
    0
  })
}

proof fn budget_is_spent(turn: Turn, case: Case, budget: Int, accounts: [Account], count: Int) {
  require budget >= 0, 0 <= count <= accounts.size
  require every at, account in accounts {
    left = budget - terms.payable_in(turn, case, accounts[..at])
    terms.turn_of(case, account.party) != turn
      or account.pay_now.units == min(account.payable.units, max(left, 0))
  }

  claim pay_now_in(turn, case, accounts[..count])
    == min(terms.payable_in(turn, case, accounts[..count]), budget)

  if count > 0 { budget_is_spent(turn, case, budget, accounts, count - 1) }
}
