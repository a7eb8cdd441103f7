// The rules about who requests and decides a transfer, what it moves, the threshold and reversals.
part of state

fn check_transfer_rules(before: State, after: State, edit tx: Tx) {
  kept_requests = tx.keeps_rule(
    "only a department's head asks to move its money",
    heads_request(before, after, tx),
  )
  proved require kept_requests

  kept_records = tx.keeps_rule(
    "a transfer's terms are fixed, and it's decided once",
    keeps_transfers(before, after),
  )
  proved require kept_records

  kept_deciders = tx.keeps_rule(
    "a decision names who made it, and it was theirs to make",
    right_people_decide(before, after, tx),
  )
  proved require kept_deciders

  kept_protected = tx.keeps_rule(
    "spent, committed and restricted money never moves",
    protects_money(before, after),
  )
  proved require kept_protected

  tx.guard_rule(
    "money moves by exactly the transfers that are applied",
    transfers_add_up(before, after),
  )

  tx.guard_rule("transfers leave the budget's total unchanged", keeps_total(before, after))

  tx.guard_rule(
    "a department's yearly total adds up its transfers",
    yearly_totals_add_up(before, after),
  )

  kept_threshold = tx.keeps_rule(
    "only the council takes a department past the threshold",
    keeps_threshold(before, after),
  )
  proved require kept_threshold

  kept_bodies = tx.keeps_rule(
    "finance rejects only routine requests, and the council takes up only the others",
    goes_to_right_body(before, after),
  )
  proved require kept_bodies

  kept_reversals =
    tx.keeps_rule("a reversal mirrors an applied transfer", reversals_mirror(before, after))
  proved require kept_reversals

  // This is about rows that a change doesn't touch. A unique index checks it at run time.
  if not tx.skips_proof {
    proved require if reversed_at_most_once(before) { reversed_at_most_once(after) }
  }
}

fn is_head_of(before: State, id: Str, department: Str) -> Bool {
  before.role_of(id) == :department_head and before.people.get(id)?.department == department
}

fn heads_request(before: State, after: State, tx: Tx) -> Bool {
  after.transfers.all_changes(before.transfers, (_, was, now) => {
    (none, some(added)) = (was, now) else return true
    added.status is :pending
      and added.vote is none
      and is_true_stamp(added.requested, tx)
      and is_head_of(before, tx.user_id, added.department)
      and before.accounts.get((added.year, added.from))?.department == added.department
  })
}

fn keeps_transfers(before: State, after: State) -> Bool {
  after.transfers.all_changes(before.transfers, (_, was, now) => {
    later = now else return false
    if before.years.get(later.year)?.phase != :open { return false }
    earlier = was else return true
    earlier.status is :pending
      and later
        == Transfer { ..earlier, status: later.status, decided: later.decided, vote: later.vote }
  })
}

fn right_people_decide(before: State, after: State, tx: Tx) -> Bool {
  role = before.role_of(tx.user_id)
  after.transfers.all_changes(before.transfers, (_, was, now) => {
    transfer = now else return true
    may_decide = match transfer.status {
      :pending => return transfer.decided == was?.decided
      :expired => tx.role == admin_role and closes(before, after, transfer.year)
      :withdrawn => is_head_of(before, tx.user_id, transfer.department)
      :applied if transfer.vote is none => role == :finance_officer
      :rejected => role == :finance_officer and transfer.vote is none
      :applied | :defeated | :unfunded => role == :clerk and transfer.vote is not none
    }

    may_decide and transfer.decided is some(decided) and is_true_stamp(decided, tx)
  })
}

// What's tied up counts both as it was and as it is, so a change can't free money and move it too.
// Money that lapses leaves the appropriation and its hold together, and goes to no other account.
fn protects_money(before: State, after: State) -> Bool {
  after.accounts.all_changes(before.accounts, (_, was, now) => {
    (some(earlier), some(later)) = (was, now) else return true
    lapsed = later.lapsed - earlier.lapsed
    later.appropriation() + lapsed
      >= min(earlier.appropriation(), max(tied_up(earlier), tied_up(later) + lapsed))
  })
}

fn cents_moved(transfer: Transfer) -> Int {
  if transfer.status is :applied { transfer.amount.units } else { 0 }
}

fn transfers_add_up(before: State, after: State) -> Bool {
  taken = after.transfers.totals_match(
    before.transfers,
    key: transfer => (transfer.year, transfer.from),
    amount: cents_moved,
    totals: after.accounts,
    totals_before: before.accounts,
    total: account => account.transferred_out.units,
  )

  given = after.transfers.totals_match(
    before.transfers,
    key: transfer => (transfer.year, transfer.to),
    amount: cents_moved,
    totals: after.accounts,
    totals_before: before.accounts,
    total: account => account.transferred_in.units,
  )

  taken and given
}

// An appropriation is what was adopted, plus what came in, less what went out.
fn keeps_total(before: State, after: State) -> Bool {
  after.accounts.total_change(before.accounts, account => account.transferred_in.units)
    == after.accounts.total_change(before.accounts, account => account.transferred_out.units)
}

fn yearly_totals_add_up(before: State, after: State) -> Bool {
  after.transfers.totals_match(
    before.transfers,
    key: transfer => (transfer.year, transfer.department),
    amount: cents_moved,
    totals: after.yearly_totals,
    totals_before: before.yearly_totals,
    total: total => total.units,
  )
}

fn keeps_threshold(before: State, after: State) -> Bool {
  after.transfers.all_changes(before.transfers, (_, _, now) => {
    transfer = now else return true
    if transfer.status is not :applied or transfer.vote is not none { return true }
    before.years.get(transfer.year) is some(year)
      and after.yearly_totals.get((transfer.year, transfer.department)) is some(total)
      and total <= year.policy.threshold
  })
}

// A total never falls, so a request that the council has taken up can't become routine again.
fn goes_to_right_body(before: State, after: State) -> Bool {
  after.transfers.all_changes(before.transfers, (_, was, now) => {
    transfer = now else return true
    is_taken_up = transfer.vote is not none and was?.vote is none
    if transfer.status is not :rejected and not is_taken_up { return true }
    year = before.years.get(transfer.year) else return false
    total = before.yearly_totals.get((transfer.year, transfer.department)) else 0
    is_taken_up == (total + transfer.amount > year.policy.threshold)
  })
}

fn reversals_mirror(before: State, after: State) -> Bool {
  after.transfers.all_changes(before.transfers, (_, was, now) => {
    (none, some(added)) = (was, now) else return true
    id = added.reverses else return true
    before.transfers.get(id) is some(original)
      and original.status is :applied
      and (added.year, added.amount) == (original.year, original.amount)
      and added.from == original.to
      and added.to == original.from
  })
}

// The id of the transfer that this one reverses, unless it has failed.
spec fn live_reversal_target(state: State, id: Text) -> Text? {
  transfer = state.transfers.row(id) else return none
  if transfer.status is :rejected | :withdrawn | :defeated | :unfunded | :expired { return none }
  transfer.reverses
}

spec fn reversed_at_most_once(state: State) -> Bool {
  every first: Text, second: Text {
    if first != second and live_reversal_target(state, first) is some(original) {
      live_reversal_target(state, second) != original
    }
  }
}

pub proof fn new_state_has_no_double_reversal() { claim reversed_at_most_once(State {}) }
