// The proof that what's payable and what's to be recovered add up as each account's do.
part of accounts

proof fn differences_add_up(accounts: [Account]) {
  spec shares = accounts.sum(account => account.share.units)
  spec paid = accounts.sum(account => account.paid.units)
  spec payable = accounts.sum(account => account.payable.units)
  spec to_recover = accounts.sum(account => account.to_recover.units)

  require every account in accounts { account.is_consistent() }

  claim paid + payable - to_recover == shares, payable <= shares, to_recover <= paid
}
