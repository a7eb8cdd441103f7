// The rules about how money enters and leaves a hold of either kind.
//
// A close only adds carried holds, which bring their own money, so `carries_holds_as_they_are`
// takes the place of the rule here that `is_close` lets off.
part of state

fn check_hold_rules(before: State, after: State, edit tx: Tx, is_close: Bool) {
  kept_links = tx.keeps_rule(
    "a record draws only on a hold in its own account",
    draws_on_own_holds(before, after),
  )
  proved require kept_links

  kept_remains = tx.keeps_rule(
    "what remains of a hold changes by exactly its records",
    is_close or holds_add_up(before, after),
  )
  proved require kept_remains

  kept_tied = tx.keeps_rule(
    "only a release frees held money, and a canceled contract's restricted money stays restricted",
    frees_only_released_money(before, after),
  )
  proved require kept_tied
}

fn draws_on_own_holds(before: State, after: State) -> Bool {
  commitments = after.holds.all_changes(before.holds, (_, was, now) => {
    (none, some(added)) = (was, now) else return true
    :commitment(some(id)) = added.kind else return true
    after.holds.get(id) is some(source)
      and source.kind is :restriction
      and source.account == added.account
  })

  entries = after.entries.all_changes(before.entries, (_, _, now) => {
    entry = now else return true
    id = entry.hold else return entry.kind is not :release
    after.holds.get(id)?.account == entry.account
  })

  commitments and entries
}

// A new record may name a hold that the change left alone, so those holds are checked too.
fn holds_add_up(before: State, after: State) -> Bool {
  holds = after.holds.all_changes(before.holds, (id, _, now) => {
    if not hold_adds_up(before, after, id) { return false }
    some(:commitment(some(restriction))) = now?.kind else return true
    hold_adds_up(before, after, restriction)
  })

  entries = after.entries.all_changes(before.entries, (_, _, now) => {
    id = now?.hold else return true
    hold_adds_up(before, after, id)
  })

  holds and entries
}

fn cents_gone(state: State, id: Str) -> Int {
  hold = state.holds.get(id) else return 0
  hold.amount.units - hold.remaining.units
}

// A hold loses what's paid or released from it. A restriction also loses what its commitments hold
// or have paid. What remains is never negative, so no more than its amount is ever spent under it.
// A refund counts as a negative payment, unless it's what a new hold starts with.
fn hold_adds_up(before: State, after: State, id: Str) -> Bool {
  entered = after.entries.total_change(before.entries, entry => {
    if entry.hold != id or (entry.kind is :refund(_) and not before.holds.has(id)) { return 0 }
    if entry.kind is :release { entry.amount.units } else { cents_spent(entry) }
  })

  committed = after.holds.total_change(before.holds, hold => {
    if hold.kind is :commitment(some(source)) and source == id { hold.remaining.units } else { 0 }
  })

  paid = after.entries.total_change(before.entries, entry => {
    if restriction_behind(after, entry.hold) == id { cents_spent(entry) } else { 0 }
  })

  cents_gone(after, id) - cents_gone(before, id) == entered + committed + paid
}

// This is the harm that the rules about holds and restrictions are there to prevent, seen from the
// account.
fn frees_only_released_money(before: State, after: State) -> Bool {
  after.accounts.all_changes(before.accounts, (key, was, now) => {
    (some(earlier), some(later)) = (was, now) else return true
    freed = after.entries.total_change(before.entries, entry => {
      is_freeing = entry.kind is :release
        and entry.account == key
        and entry.hold is some(id)
        and after.holds.get(id)?.kind is some(:restriction | :commitment(none))
      if is_freeing { entry.amount.units } else { 0 }
    })

    tied_up(earlier).units - tied_up(later).units <= freed + free_cents_refunded(before, after, key)
  })
}
