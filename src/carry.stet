// Carries a closing year's contracts and restrictions into the next year.
part carry_specs

import error
import server/saved_state { Tx }
import ./access
import ./account { Account, AccountKey, Hold, HoldKind }
import ./accounts
import ./refusals
import ./state { carries_balance, follows_holds, State, transfers_balance }
import ./values { Code, FiscalYear, PositiveAmount }

// The accounts whose holds go to another code in the next year, by their old codes.
pub type NewCodes = Map<Code, Code>

// An account that has money to carry, and the one in the next year that gets it.
data Move { from: AccountKey, to: AccountKey }

pub fn into_next_year(edit state: State, edit tx: Tx, year: FiscalYear, new_codes: NewCodes) {
  claim if succeeds { changes_only_by_carrying(old state, state, year, tx) }
  claim if succeeds { keeps_departments(old state, state, new_codes) }

  moves = plan(state, year, new_codes)
  if not moves.is_empty() and state.years.get(year + 1)?.phase != :open {
    fail error.conflict("{year + 1} has to be open, to take the holds", code: "next_year_not_open")
  }

  check_codes(state, year, new_codes)
  check_moves(state, year, new_codes, moves)

  // Holds are read from the snapshot, which doesn't change as they're carried. It shares its rows.
  snapshot = copy state
  for move in moves {
    invariant changes_only_by_carrying(snapshot, state, year, tx)
    invariant keeps_departments(snapshot, state, new_codes)
    invariant inherits_departments(snapshot, state)

    carry_account(edit state, edit tx, snapshot, move)
  }
}

fn plan(state: State, year: FiscalYear, new_codes: NewCodes) -> List<Move> {
  claim every move in result { move.from.0 == year and move.to.0 == year + 1 }
  claim every move in result { move.to.1 == (new_codes.get(move.from.1) else move.from.1) }

  var moves = List<Move>()
  for row in state.accounts.all().under(year) {
    ((_, code), account) = (row.key(), row.value())
    if account.committed + account.restricted > 0 {
      moves.push(Move { from: (year, code), to: (year + 1, new_codes.get(code) else code) })
    }
  }

  moves
}

fn check_codes(state: State, year: FiscalYear, new_codes: NewCodes) {
  claim if succeeds {
    every code: Code {
      if new_codes.get(code) is some(new_code) {
        state.accounts.row((year + 1, new_code)) is not none
      }
    }
  }

  var unknown = Set<Text>()
  for old_code, new_code in new_codes {
    invariant not unknown.is_empty() or every code: Code {
      if new_codes.get(code) is some(to) and not _rest.has(code) {
        state.accounts.row((year + 1, to)) is not none
      }
    }

    if not state.accounts.has((year, old_code)) { unknown.add("{old_code} in {year}") }
    if not state.accounts.has((year + 1, new_code)) { unknown.add("{new_code} in {year + 1}") }
  }

  refusals.if_any(
    unknown.keys(),
    error.new(422, "there's no such account", code: "unknown_account"),
  )
}

fn check_moves(state: State, year: FiscalYear, new_codes: NewCodes, moves: [Move]) {
  claim if succeeds {
    every move in moves { keeps_department_unless_named(state, new_codes, move) }
  }

  var over_restricted = List<Text>()
  var in_wrong_fund = List<Text>(), in_wrong_department = List<Text>()
  for move in moves {
    source = state.account(move.from)
    if source.restricted > source.uncommitted() { over_restricted.push(move.from.1) }
    destination = state.accounts.get(move.to) else continue
    if destination.fund != source.fund { in_wrong_fund.push(move.from.1) }
    if destination.department != source.department and not new_codes.has(move.from.1) {
      in_wrong_department.push(move.from.1)
    }
  }

  refusals.if_any(
    over_restricted,
    error.conflict("older restrictions claim more than an account has", code: "over_restricted"),
  )

  refusals.if_any(
    in_wrong_fund,
    error.conflict("an account's holds would change funds", code: "wrong_fund"),
  )

  refusals.if_any(
    in_wrong_department,
    error.conflict(
      "an account's holds would change departments, and `accounts` doesn't name it",
      code: "wrong_department",
    ),
  )

  accounts.check_room(state, year + 1, moves.count(move => not state.accounts.has(move.to)))
}

fn carry_account(edit state: State, edit tx: Tx, snapshot: State, move: Move) {
  proved require changes_only_by_carrying(snapshot, state, move.from.0, tx)
  proved require move.to.0 == move.from.0 + 1 and snapshot.years.row(move.to.0)?.phase == :open
  claim changes_only_by_carrying(snapshot, state, move.from.0, tx)
  claim adds_holds_by(move, snapshot, old state, state)
  claim every key: AccountKey {
    department_of(state, key)
      == if key == move.to {
        department_of(old state, key) else department_of(snapshot, move.from)
      } else {
        department_of(old state, key)
      }
  }

  Account { name, fund, department, .. } = snapshot.account(move.from)
  if not state.accounts.has(move.to) {
    state.accounts.insert(move.to, Account { name, fund, department, adopted: 0 })
  }

  if state.account(move.to).fund != fund { panic("the funds have been checked") }
  spec ready = state
  for id in snapshot.holds.all_with_key(it => it.account, move.from).keys() {
    invariant can_go_on_carrying(snapshot, state, move, tx)
    invariant changes_only_by_move(move, snapshot, ready, state)

    match snapshot.hold(id).kind {
      :restriction => carry_restriction(edit state, edit tx, snapshot, move, id)
      :commitment(none) => carry_commitment(edit state, edit tx, snapshot, move, id, none)
      :commitment(some(_)) => {}  // It goes with its restriction.
    }
  }
}

fn carry_restriction(edit state: State, edit tx: Tx, snapshot: State, move: Move, id: Str) {
  proved require snapshot.holds.row(id)?.kind == :restriction
  proved require can_go_on_carrying(snapshot, state, move, tx)
  claim can_go_on_carrying(snapshot, state, move, tx)
  claim changes_only_by_move(move, snapshot, old state, state)

  amount = snapshot.hold(id).remaining + snapshot.committed_under(id)
  if amount == 0 { return }
  carried = add_carried(edit state, edit tx, snapshot, move, id, :restriction, amount)
  for commitment in snapshot.holds.all_with_key(it => it.restriction, id).keys() {
    invariant can_go_on_carrying(snapshot, state, move, tx)
    invariant is_carried_restriction(state, carried, id, move.to)

    carry_commitment(edit state, edit tx, snapshot, move, commitment, carried)
  }
}

// `restriction` is the id of the one that it's under in the next year.
fn carry_commitment(
  edit state: State,
  edit tx: Tx,
  snapshot: State,
  move: Move,
  id: Str,
  restriction: Text?,
) {
  proved require can_go_on_carrying(snapshot, state, move, tx)
  proved require snapshot.holds.row(id) is some(original)
    and stays_under(state, original, move.to, restriction)
  claim can_go_on_carrying(snapshot, state, move, tx)
  claim changes_only_by_move(move, snapshot, old state, state)
  claim snapshot.holds.row(id) is some(original)
    and stays_under(state, original, move.to, restriction)

  amount = snapshot.hold(id).remaining
  if amount == 0 { return }
  _ = add_carried(edit state, edit tx, snapshot, move, id, :commitment(restriction), amount)
}

// Adds the hold that continues this one, along with what remains of its money. Returns the new id.
fn add_carried(
  edit state: State,
  edit tx: Tx,
  snapshot: State,
  move: Move,
  id: Str,
  kind: HoldKind,
  amount: PositiveAmount,
) -> Text {
  proved require can_go_on_carrying(snapshot, state, move, tx)
  proved require has_same_terms(snapshot, state, id, move.to, kind, amount)
  claim can_go_on_carrying(snapshot, state, move, tx)
  claim changes_only_by_move(move, snapshot, old state, state)
  claim has_same_terms(snapshot, state, id, move.to, kind, amount)
  claim if kind is :restriction { is_carried_restriction(state, result, id, move.to) }

  Hold { account, description, remaining, .. } = snapshot.hold(id)
  if account != move.from { panic("a commitment and its restriction are in one account") }
  new_id = tx.new_id()
  state.holds.insert(new_id, Hold {
    account: move.to,
    kind,
    description,
    amount,
    remaining,
    recorded: access.stamp(tx),
    has_own_money: true,
    carried_from: id,
    has_carried_money: true,
  })

  var source = state.account(move.from)
  source.carried_out += remaining
  state.accounts.put(move.from, source)

  var destination = state.account(move.to)
  destination.carried_in += remaining
  destination.adjust_held(kind, remaining)
  state.accounts.put(move.to, destination)
  prove only_moves_held_money(snapshot, state, move.from.0)
  prove only_adds_carried_holds(snapshot, state, move.from.0, tx.user_id, tx.now)
  prove every key: AccountKey { follows_holds(snapshot, state, key) }
  prove totals_follow(snapshot, state)
  new_id
}
