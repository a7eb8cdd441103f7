// What's true of the state after each hold that's carried. The proofs of the rules use this, in
// place of following carry.stet's loops. `snapshot` is the state before anything was carried.
part of carry

// All that has happened since the snapshot is that some of this year's holds were carried.
spec fn changes_only_by_carrying(snapshot: State, state: State, year: Int, tx: Tx) -> Bool {
  only_adds_carried_holds(snapshot, state, year, tx.user_id, tx.now)
    and only_moves_held_money(snapshot, state, year)
    and totals_follow(snapshot, state)
}

// Only carrying has happened so far, and this move's destination is ready for its holds.
spec fn can_go_on_carrying(snapshot: State, state: State, move: Move, tx: Tx) -> Bool {
  changes_only_by_carrying(snapshot, state, move.from.0, tx)
    and can_move(snapshot, state, move.from.0, move.from, move.to)
}

spec fn only_adds_carried_holds(
  snapshot: State,
  state: State,
  year: Int,
  by: Text,
  at: Moment,
) -> Bool {
  state.holds.has_same_origin(snapshot.holds) and every id: Text {
    identical(state.holds.row(id), snapshot.holds.row(id))
      or (snapshot.holds.row(id) is none
        and state.holds.row(id) is some(added)
        and added.recorded.by == by
        and added.recorded.at == at
        and is_continuation(snapshot, state, year, added))
  }
}

spec fn is_continuation(snapshot: State, state: State, year: Int, added: Hold) -> Bool {
  added.has_own_money
    and added.has_carried_money
    and added.carried_from is some(id)
    and snapshot.holds.row(id) is some(original)
    and added.remaining == original.remaining
    and added.description == original.description
    and can_move(snapshot, state, year, original.account, added.account)
    and has_same_terms(snapshot, state, id, added.account, added.kind, added.amount)
}

spec fn can_move(
  snapshot: State,
  state: State,
  year: Int,
  from: AccountKey,
  to: AccountKey,
) -> Bool {
  from.0 == year
    and to.0 == year + 1
    and snapshot.years.row(to.0)?.phase == :open
    and snapshot.accounts.row(from) is some(source)
    and state.accounts.row(to)?.fund == source.fund
}

spec fn has_same_terms(
  snapshot: State,
  state: State,
  id: Text,
  to: AccountKey,
  kind: HoldKind,
  amount: PositiveAmount,
) -> Bool {
  original = snapshot.holds.row(id) else return false
  match kind {
    :restriction =>
      original.kind is :restriction and amount == original.remaining + snapshot.committed_under(id)
    :commitment(restriction) =>
      amount == original.remaining and stays_under(state, original, to, restriction)
  }
}

spec fn stays_under(state: State, original: Hold, to: AccountKey, restriction: Text?) -> Bool {
  later = restriction else return original.kind is :commitment(none)
  original.kind is :commitment(some(earlier)) and is_carried_restriction(state, later, earlier, to)
}

spec fn is_carried_restriction(state: State, id: Text, original: Text, to: AccountKey) -> Bool {
  state.holds.row(id) is some(law)
    and law.kind is :restriction
    and law.carried_from == original
    and law.account == to
    and law.has_carried_money
}

spec fn only_moves_held_money(snapshot: State, state: State, year: Int) -> Bool {
  state.accounts.has_same_origin(snapshot.accounts) and every key: AccountKey {
    identical(state.accounts.row(key), snapshot.accounts.row(key))
      or (state.accounts.row(key) is some(later)
        and if key.0 == year {
          snapshot.accounts.row(key) is some(earlier)
            and later == Account { ..earlier, carried_out: later.carried_out }
        } else {
          key.0 == year + 1
            and snapshot.years.row(key.0)?.phase == :open
            and only_receives(snapshot.accounts.row(key), later)
        })
  }
}

spec fn only_receives(was: Account?, later: Account) -> Bool {
  Account { name, fund, department, carried_in, committed, restricted, .. } = later
  earlier = was else Account { name, fund, department, adopted: 0 }
  later == Account { ..earlier, carried_in, committed, restricted }
    and committed >= earlier.committed
    and restricted >= earlier.restricted
    and carried_in - committed - restricted
      == earlier.carried_in - earlier.committed - earlier.restricted
}

spec fn totals_follow(snapshot: State, state: State) -> Bool {
  transfers_balance(snapshot, state)
    and carries_balance(snapshot, state)
    and every key: AccountKey { follows_holds(snapshot, state, key) }
}

// The rules can't see a request, so this is claimed where the holds are carried.
spec fn keeps_departments(snapshot: State, state: State, new_codes: NewCodes) -> Bool {
  every id: Text {
    if snapshot.holds.row(id) is none and state.holds.row(id) is some(added) {
      added.carried_from is some(earlier)
        and snapshot.holds.row(earlier) is some(original)
        and snapshot.accounts.row(original.account) is some(source)
        and state.accounts.row(added.account) is some(destination)
        and (destination.department == source.department or new_codes.has(original.account.1))
    }
  }
}

spec fn department_of(state: State, key: AccountKey) -> Code? {
  state.accounts.row(key)?.department
}

spec fn keeps_department_unless_named(snapshot: State, new_codes: NewCodes, move: Move) -> Bool {
  new_codes.has(move.from.1)
    or snapshot.accounts.row(move.to) is none
    or department_of(snapshot, move.to) == department_of(snapshot, move.from)
}

// An account that the close creates is in the department that had its code the year before.
spec fn inherits_departments(snapshot: State, state: State) -> Bool {
  every key: AccountKey {
    department_of(state, key) == department_of(snapshot, key)
      or (snapshot.accounts.row(key) is none
        and department_of(state, key) == department_of(snapshot, (key.0 - 1, key.1)))
  }
}

spec fn adds_holds_by(move: Move, snapshot: State, before: State, after: State) -> Bool {
  every id: Text {
    identical(after.holds.row(id), before.holds.row(id))
      or (after.holds.row(id) is some(added)
        and added.account == move.to
        and added.carried_from is some(earlier)
        and snapshot.holds.row(earlier)?.account == move.from)
  }
}

// Each new hold was carried by this move, and no account has changed departments.
spec fn changes_only_by_move(move: Move, snapshot: State, before: State, after: State) -> Bool {
  adds_holds_by(move, snapshot, before, after)
    and every key: AccountKey { department_of(after, key) == department_of(before, key) }
}
