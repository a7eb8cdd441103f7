// The rules about carrying holds into the next year, and about the money that was carried.
part of state

fn check_carrying_rules(before: State, after: State, edit tx: Tx, is_close: Bool) {
  kept_carried = tx.keeps_rule(
    "a close changes holds only by carrying them as they are, and nothing else carries one",
    carries_holds_as_they_are(before, after, is_close),
  )
  proved require kept_carried

  kept_carried_sums = tx.keeps_rule(
    "only a close carries money, and all that it carries in is held",
    carries_only_held_money(before, after),
  )
  proved require kept_carried_sums

  tx.guard_rule("what's carried in is what was carried out", keeps_carried_total(before, after))

  // This one isn't proved, since it depends on rows that the change doesn't touch.
  tx.guard_rule("a close leaves nothing behind", leaves_nothing_behind(before, after))

  kept_marks = tx.keeps_rule(
    "money is marked as carried just if it is, whichever hold it comes under",
    marks_carried_money(before, after),
  )
  proved require kept_marks

  kept_unavailable = tx.keeps_rule(
    "carried money never becomes available",
    carried_money_stays_unavailable(before, after),
  )
  proved require kept_unavailable

  kept_lapsed = tx.keeps_rule(
    "what lapses is exactly the carried money that's released",
    lapses_add_up(before, after),
  )
  proved require kept_lapsed
}

fn carries_holds_as_they_are(before: State, after: State, is_close: Bool) -> Bool {
  after.holds.all_changes(before.holds, (_, was, now) => {
    (none, some(added)) = (was, now) else return not is_close
    id = added.carried_from else return not is_close
    original = before.holds.get(id) else return false
    has_same_terms = match (original.kind, added.kind) {
      (:restriction, :restriction) =>
        added.amount == original.remaining + before.committed_under(id)
      (:commitment(none), :commitment(none)) => added.amount == original.remaining
      (:commitment(some(earlier)), :commitment(some(later))) =>
        added.amount == original.remaining and after.holds.get(later)?.carried_from == earlier
      else => false
    }

    has_same_terms
      and added.remaining == original.remaining
      and added.description == original.description
      and may_carry(before, after, original.account, added.account)
  })
}

fn may_carry(before: State, after: State, from: AccountKey, to: AccountKey) -> Bool {
  closes(before, after, from.0)
    and to.0 == from.0 + 1
    and after.years.get(to.0)?.phase == :open
    and before.accounts.get(from) is some(source)
    and after.accounts.get(to)?.fund == source.fund
}

fn cents_held(account: Account?) -> Int {
  found = account else return 0
  found.committed.units + found.restricted.units
}

fn carries_only_held_money(before: State, after: State) -> Bool {
  after.accounts.all_changes(before.accounts, ((year, _), was, now) => {
    carried_in = (now?.carried_in else 0) - (was?.carried_in else 0)
    newly_held = cents_held(now) - cents_held(was)
    carried_in.units == (if closes(before, after, year - 1) { newly_held } else { 0 })
      and (closes(before, after, year) or (now?.carried_out else 0) == (was?.carried_out else 0))
  })
}

fn keeps_carried_total(before: State, after: State) -> Bool {
  after.accounts.total_change(before.accounts, account => account.carried_in.units)
    == after.accounts.total_change(before.accounts, account => account.carried_out.units)
}

// This reads every account and hold of the closed year, and not just those that the change touched.
fn leaves_nothing_behind(before: State, after: State) -> Bool {
  after.years.all_changes(before.years, (year, _, _) => {
    if not closes(before, after, year) { return true }
    after.transfers.count_by(it => it.status, (year, "pending")) == 0
      and after.accounts.all().under(year).keys().all(key => is_all_carried(after, key))
  })
}

fn is_all_carried(after: State, key: AccountKey) -> Bool {
  account = after.account(key)
  account.carried_out == account.committed + account.restricted
    and after.holds.all_with_key(it => it.account, key).keys().all(id => {
      after.hold(id).remaining == 0 or after.holds.count_by(it => it.carried_from, id) == 1
    })
}

fn marks_carried_money(before: State, after: State) -> Bool {
  after.holds.all_changes(before.holds, (id, was, now) => {
    hold = now else return true
    if was?.kind == hold.kind { return true }  // `keeps_books` doesn't let its mark change.
    if was is none and hold.carried_from is not none { return hold.has_carried_money }
    match hold.kind {
      :commitment(some(law)) => after.holds.get(law)?.has_carried_money == hold.has_carried_money
      // `refunds_go_back` checks the mark of one that a refund makes.
      :commitment(none) => not hold.has_carried_money or cents_refunded_to(before, after, id) > 0
      :restriction => not hold.has_carried_money or hold.remaining == 0
    }
  })
}

// What this change releases from an account's carried money, or else from its other money. It
// leaves out what goes back to a restriction.
fn cents_let_go(before: State, after: State, key: AccountKey, is_carried: Bool) -> i128 {
  after.entries.total_change(before.entries, entry => {
    counts = entry.kind is :release
      and entry.account == key
      and entry.hold is some(id)
      and after.holds.get(id) is some(hold)
      and hold.kind is :restriction | :commitment(none)
      and hold.has_carried_money == is_carried
    if counts { entry.amount.units } else { 0 }
  })
}

// This is the harm. Once a year is open, only a transfer, the release of money that wasn't carried
// or the refund of free money leaves an account with more that isn't tied up.
fn carried_money_stays_unavailable(before: State, after: State) -> Bool {
  after.accounts.all_changes(before.accounts, (key, was, now) => {
    later = now else return true
    earlier = was else return later.appropriation() - tied_up(later) <= later.adopted
    gained = later.appropriation() - tied_up(later) - (earlier.appropriation() - tied_up(earlier))
    given = later.adopted + later.transferred_in - (earlier.adopted + earlier.transferred_in)
    released = cents_let_go(before, after, key, is_carried: false)
    (gained - given).units <= released + free_cents_refunded(before, after, key)
  })
}

fn lapses_add_up(before: State, after: State) -> Bool {
  after.accounts.all_changes(before.accounts, (key, was, now) => {
    lapsed = (now?.lapsed else 0) - (was?.lapsed else 0)
    lapsed.units == cents_let_go(before, after, key, is_carried: true)
  })
}
