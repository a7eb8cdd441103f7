// The rules that add up rows, as they're proved. Each names the function that checks the same thing
// as the server runs, by `totals_match` or `total_change`. A proof can't follow those through a
// function's claims, as it has to for a year's close.
part of state

spec fn cents_added(
  before: State,
  after: State,
  key: AccountKey,
  figure: pure fn(Account) -> Total,
) -> Int {
  earlier = if before.accounts.row(key) is some(account) { figure(account).units } else { 0 }
  later = if after.accounts.row(key) is some(account) { figure(account).units } else { 0 }
  later - earlier
}

// With `follows_expenditures`, this is `books_add_up`.
pub spec fn follows_holds(before: State, after: State, key: AccountKey) -> Bool {
  committed = after.holds.sum_change(before.holds, hold => {
    if hold.account == key and hold.kind is :commitment(_) { hold.remaining.units } else { 0 }
  })

  restricted = after.holds.sum_change(before.holds, hold => {
    if hold.account == key and hold.kind is :restriction { hold.remaining.units } else { 0 }
  })

  committed == cents_added(before, after, key, it => it.committed)
    and restricted == cents_added(before, after, key, it => it.restricted)
}

spec fn follows_expenditures(before: State, after: State, key: AccountKey) -> Bool {
  spent = after.entries.sum_change(before.entries, entry => {
    if entry.account == key { cents_spent(entry) } else { 0 }
  })

  spent == cents_added(before, after, key, it => it.spent)
}

pub spec fn cents_taken(before: State, after: State, key: AccountKey) -> Int? {
  after.transfers.sum_change(before.transfers, transfer => {
    if transfer.year == key.0 and transfer.from == key.1 { cents_moved(transfer) } else { 0 }
  })
}

pub spec fn cents_given(before: State, after: State, key: AccountKey) -> Int? {
  after.transfers.sum_change(before.transfers, transfer => {
    if transfer.year == key.0 and transfer.to == key.1 { cents_moved(transfer) } else { 0 }
  })
}

// This is `transfers_add_up`.
spec fn follows_transfers(before: State, after: State, key: AccountKey) -> Bool {
  cents_taken(before, after, key) == cents_added(before, after, key, it => it.transferred_out)
    and cents_given(before, after, key) == cents_added(before, after, key, it => it.transferred_in)
}

// `key` is a year and a department.
pub spec fn cents_counted(before: State, after: State, key: (Int, Text)) -> Int? {
  after.transfers.sum_change(before.transfers, transfer => {
    if transfer.year == key.0 and transfer.department == key.1 { cents_moved(transfer) } else { 0 }
  })
}

// This is `yearly_totals_add_up`.
spec fn yearly_total_follows(before: State, after: State, key: (Int, Text)) -> Bool {
  cents_counted(before, after, key)
    == (after.yearly_totals.row(key) else 0).units - (before.yearly_totals.row(key) else 0).units
}

// This is `keeps_total`.
pub spec fn transfers_balance(before: State, after: State) -> Bool {
  after.accounts.sum_change(before.accounts, it => it.transferred_in.units) is some(cents)
    and after.accounts.sum_change(before.accounts, it => it.transferred_out.units) == cents
}

// This is `keeps_carried_total`.
pub spec fn carries_balance(before: State, after: State) -> Bool {
  after.accounts.sum_change(before.accounts, it => it.carried_in.units) is some(cents)
    and after.accounts.sum_change(before.accounts, it => it.carried_out.units) == cents
}
