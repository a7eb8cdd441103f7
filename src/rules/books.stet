// The rules about who records holds and entries, and how they add up to an account's figures.
part of state

fn check_book_rules(before: State, after: State, edit tx: Tx) {
  kept_books = tx.keeps_rule(
    "only finance keeps the books, and no record is lost",
    keeps_books(before, after, tx),
  )
  proved require kept_books

  tx.guard_rule("an account's figures add up its records", books_add_up(before, after))

  kept_cover = tx.keeps_rule(
    "only free money is newly spent, committed or restricted",
    uses_only_free_money(before, after),
  )
  proved require kept_cover
}

fn keeps_books(before: State, after: State, tx: Tx) -> Bool {
  holds = after.holds.all_changes(before.holds, (_, was, now) => {
    later = now else return false
    is_true_record = match was {
      some(earlier) => later == Hold { ..earlier, kind: later.kind, remaining: later.remaining }
      none => is_true_stamp(later.recorded, tx) and later.has_own_money
    }

    is_carried = was is none and later.carried_from is not none
    is_true_record and (is_carried or may_keep_books(before, tx, later.account))
  })

  entries = after.entries.all_changes(before.entries, (_, was, now) => {
    added = now else return false
    was is none and is_true_stamp(added.recorded, tx) and may_keep_books(before, tx, added.account)
  })

  holds and entries
}

fn may_keep_books(before: State, tx: Tx, account: AccountKey) -> Bool {
  before.role_of(tx.user_id) == :finance_officer and before.years.get(account.0)?.phase == :open
}

fn cents_spent(entry: Entry) -> Int {
  match entry.kind {
    :expenditure => entry.amount.units
    :release => 0
    :refund(_) => -entry.amount.units
  }
}

fn books_add_up(before: State, after: State) -> Bool {
  committed = after.holds.totals_match(
    before.holds,
    key: hold => hold.account,
    amount: hold => if hold.kind is :commitment(_) { hold.remaining.units } else { 0 },
    totals: after.accounts,
    totals_before: before.accounts,
    total: account => account.committed.units,
  )

  restricted = after.holds.totals_match(
    before.holds,
    key: hold => hold.account,
    amount: hold => if hold.kind is :restriction { hold.remaining.units } else { 0 },
    totals: after.accounts,
    totals_before: before.accounts,
    total: account => account.restricted.units,
  )

  spent = after.entries.totals_match(
    before.entries,
    key: entry => entry.account,
    amount: cents_spent,
    totals: after.accounts,
    totals_before: before.accounts,
    total: account => account.spent.units,
  )

  committed and restricted and spent
}

// Paying a commitment or using a restriction leaves as much tied up as before. Carried money comes
// already tied up, even to an account whose older restrictions claim more than it has.
fn uses_only_free_money(before: State, after: State) -> Bool {
  after.accounts.all_changes(before.accounts, (_, was, now) => {
    (some(earlier), some(later)) = (was, now) else return true
    used = later.spent + later.committed
    carried = later.carried_in - earlier.carried_in
    used <= max(earlier.spent + earlier.committed + carried, later.appropriation())
      and tied_up(later) <= max(tied_up(earlier) + carried, later.appropriation())
  })
}
