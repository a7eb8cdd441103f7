// The rules that are only about restrictions. rules/holds.stet has those about holds of both kinds.
//
// A close only adds carried holds, which bring their own money, so `carries_holds_as_they_are`
// takes the place of each rule here that `is_close` lets off.
part of state

fn check_restriction_rules(before: State, after: State, edit tx: Tx, is_close: Bool) {
  kept_kinds = tx.keeps_rule(
    "a hold keeps its kind, except that a new restriction may cover an unrestricted contract",
    keeps_kinds(before, after),
  )
  proved require kept_kinds

  kept_laws = tx.keeps_rule(
    "money isn't restricted once it's spent, or twice",
    is_close or restricts_money_once(before, after),
  )
  proved require kept_laws

  kept_purposes = tx.keeps_rule(
    "a restriction never uses another's money",
    is_close or spares_other_restrictions(before, after),
  )
  proved require kept_purposes
}

fn keeps_kinds(before: State, after: State) -> Bool {
  after.holds.all_changes(before.holds, (_, was, now) => {
    (some(earlier), some(later)) = (was, now) else return true
    if later.kind == earlier.kind { return true }
    (:commitment(none), :commitment(some(id))) = (earlier.kind, later.kind) else return false
    not before.holds.has(id)
      and after.holds.get(id) is some(law)
      and law.kind is :restriction
      and law.account == later.account
      and law.amount == later.remaining
  })
}

// The id of the restriction that this hold was made from, if it's that kind of commitment.
fn restriction_behind(state: State, hold: Text?) -> Text? {
  :commitment(restriction) = (try state.holds.get(try hold)).kind else return none
  restriction
}

// Money is still under its law while it's committed, since it goes back if the contract is
// canceled. A carried contract counts too, since older restrictions can't be covering it. A refund
// may put back what it takes out of `spent`, even if older restrictions already claim too much.
fn restricts_money_once(before: State, after: State) -> Bool {
  after.accounts.all_changes(before.accounts, (key, was, now) => {
    account = now else return true
    added = after.holds.total_change(before.holds, hold => {
      counts = hold.kind is not :commitment(none) or hold.has_carried_money
      if hold.account == key and counts { hold.remaining.units } else { 0 }
    })

    refunded = max((was?.spent else 0) - account.spent, 0)
    if added <= refunded.units { return true }
    claimed = older_restrictions.restricted_or_carried(before, key)
    claimed.units + added <= account.appropriation().units - account.spent.units
  })
}

// An older restriction may cover committed money, so not all that remains of it is there to use.
fn spares_other_restrictions(before: State, after: State) -> Bool {
  after.holds.all_changes(before.holds, (id, _, now) => {
    hold = now else return true
    if hold.kind is not :restriction { return true }
    (some(earlier), some(later)) =
      (before.accounts.get(hold.account), after.accounts.get(hold.account)) else return true
    used = later.spent + later.committed
    if used <= earlier.spent + earlier.committed { return true }
    used + older_restrictions.restricted_ahead_of(before, hold.account, id) <= later.appropriation()
  })
}
