// What's true of the state after each hold that's carried. The proofs of the rules use this, in
// place of following carry.stet's loops.
part of carry

spec fn only_carries(closing: State, state: State, year: Int, tx: Tx) -> Bool {
  only_adds_carried_holds(closing, state, year, tx.user_id, tx.now)
    and only_moves_held_money(closing, state, year)
    and totals_follow(closing, state)
}

spec fn is_carrying(closing: State, state: State, move: Move, tx: Tx) -> Bool {
  only_carries(closing, state, move.from.0, tx)
    and can_move(closing, state, move.from.0, move.from, move.to)
}

spec fn only_adds_carried_holds(
  closing: State,
  state: State,
  year: Int,
  by: Text,
  at: Moment,
) -> Bool {
  state.holds.has_same_origin(closing.holds) and every id: Text {
    identical(state.holds.row(id), closing.holds.row(id))
      or (closing.holds.row(id) is none
        and state.holds.row(id) is some(added)
        and added.recorded.by == by
        and added.recorded.at == at
        and is_continuation(closing, state, year, added))
  }
}

spec fn is_continuation(closing: State, state: State, year: Int, added: Hold) -> Bool {
  added.has_own_money
    and added.has_carried_money
    and added.carried_from is some(id)
    and closing.holds.row(id) is some(original)
    and added.remaining == original.remaining
    and added.description == original.description
    and can_move(closing, state, year, original.account, added.account)
    and has_same_terms(closing, state, id, added.account, added.kind, added.amount)
}

spec fn can_move(
  closing: State,
  state: State,
  year: Int,
  from: AccountKey,
  to: AccountKey,
) -> Bool {
  from.0 == year
    and to.0 == year + 1
    and closing.years.row(to.0)?.phase == :open
    and closing.accounts.row(from) is some(source)
    and state.accounts.row(to)?.fund == source.fund
}

spec fn has_same_terms(
  closing: State,
  state: State,
  id: Text,
  to: AccountKey,
  kind: HoldKind,
  amount: PositiveAmount,
) -> Bool {
  original = closing.holds.row(id) else return false
  match kind {
    :restriction =>
      original.kind is :restriction and amount == original.remaining + closing.committed_under(id)
    :commitment(restriction) =>
      amount == original.remaining and stays_under(state, original, to, restriction)
  }
}

spec fn stays_under(state: State, original: Hold, to: AccountKey, restriction: Text?) -> Bool {
  later = restriction else return original.kind is :commitment(none)
  original.kind is :commitment(some(earlier)) and is_carried_restriction(state, later, earlier, to)
}

spec fn is_carried_restriction(state: State, id: Text, original: Text, to: AccountKey) -> Bool {
  state.holds.row(id) is some(law)
    and law.kind is :restriction
    and law.carried_from == original
    and law.account == to
    and law.has_carried_money
}

spec fn only_moves_held_money(closing: State, state: State, year: Int) -> Bool {
  state.accounts.has_same_origin(closing.accounts) and every key: AccountKey {
    identical(state.accounts.row(key), closing.accounts.row(key))
      or (state.accounts.row(key) is some(later)
        and if key.0 == year {
          closing.accounts.row(key) is some(earlier)
            and later == Account { ..earlier, carried_out: later.carried_out }
        } else {
          key.0 == year + 1
            and closing.years.row(key.0)?.phase == :open
            and only_receives(closing.accounts.row(key), later)
        })
  }
}

spec fn only_receives(was: Account?, later: Account) -> Bool {
  Account { name, fund, department, carried_in, committed, restricted, .. } = later
  earlier = was else Account { name, fund, department, adopted: 0 }
  later == Account { ..earlier, carried_in, committed, restricted }
    and committed >= earlier.committed
    and restricted >= earlier.restricted
    and carried_in - committed - restricted
      == earlier.carried_in - earlier.committed - earlier.restricted
}

spec fn totals_follow(closing: State, state: State) -> Bool {
  transfers_balance(closing, state)
    and carries_balance(closing, state)
    and every key: AccountKey { follows_holds(closing, state, key) }
}

// The rules can't see a request, so this is claimed where the holds are carried.
spec fn keeps_departments(closing: State, state: State, new_codes: NewCodes) -> Bool {
  every id: Text {
    if closing.holds.row(id) is none and state.holds.row(id) is some(added) {
      added.carried_from is some(earlier)
        and closing.holds.row(earlier) is some(original)
        and closing.accounts.row(original.account) is some(source)
        and state.accounts.row(added.account) is some(destination)
        and (destination.department == source.department or new_codes.has(original.account.1))
    }
  }
}

spec fn department_of(state: State, key: AccountKey) -> Code? {
  state.accounts.row(key)?.department
}

spec fn is_intended(closing: State, new_codes: NewCodes, move: Move) -> Bool {
  new_codes.has(move.from.1)
    or closing.accounts.row(move.to) is none
    or department_of(closing, move.to) == department_of(closing, move.from)
}

// An account that the close creates is in the department that had its code the year before.
spec fn inherits_departments(closing: State, state: State) -> Bool {
  every key: AccountKey {
    department_of(state, key) == department_of(closing, key)
      or (closing.accounts.row(key) is none
        and department_of(state, key) == department_of(closing, (key.0 - 1, key.1)))
  }
}

spec fn adds_holds_by(move: Move, closing: State, before: State, after: State) -> Bool {
  every id: Text {
    identical(after.holds.row(id), before.holds.row(id))
      or (after.holds.row(id) is some(added)
        and added.account == move.to
        and added.carried_from is some(earlier)
        and closing.holds.row(earlier)?.account == move.from)
  }
}

spec fn only_makes(move: Move, closing: State, before: State, after: State) -> Bool {
  adds_holds_by(move, closing, before, after)
    and every key: AccountKey { department_of(after, key) == department_of(before, key) }
}
