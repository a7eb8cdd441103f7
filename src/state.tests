// What the tests in rules/ share. Those break each rule on purpose. The routes never do, so nothing
// else would notice if a rule were weakened or removed. These helpers edit the state directly, and
// check nothing.
import ./account { EntryKind, HoldKind }
import ./holds
import ./values { PositiveAmount }

// The name of the rule that refuses this edit by `user_id`, or "" if none does.
fn broken_rule(before: State, user_id: Str, make_edit: fn(edit State)) -> Text {
  role = if user_id == "ADMIN" { admin_role } else { 0 }
  var after = copy before, tx = saved_state.fake_tx(user_id, Moment.epoch(), role)
  make_edit(edit after)
  saved_state.run_rules(before, after, edit tx)
  tx.broken_rule.map(rule => "{rule.text()}") else ""
}

fn stamp(by: Str) -> Stamp { Stamp { by, at: Moment.epoch() } }

// The city, its people and its years.

fn person(role: Role, token: Str) -> Person { Person { name: "Someone", role, token_hash: token } }

fn successor_of(predecessor: Str, seat: Str, role: Role = :council_member) -> Person {
  Person { ..person(role, "after {predecessor}"), succession: Succession { predecessor, seat } }
}

fn year_in(phase: Phase, threshold: values.Amount = 100) -> Year {
  majority = policy.Majority { comparison: :more_than, numerator: 1, denominator: 2 }
  Year { phase, policy: Policy { threshold, majority, quorum: 3 } }
}

fn account_of(department: Str, adopted: values.Amount) -> Account {
  Account { name: "An account", fund: "general", department, adopted }
}

// 2026 is closed, 2027 is open and 2028 is a draft. Each has two accounts of $1,000.
fn small_city() -> State {
  var state = State {}
  state.people.insert("fay", person(:finance_officer, "1"))
  state.people.insert("cleo", person(:clerk, "2"))
  state.people.insert("pol", Person { ..person(:department_head, "3"), department: "police" })
  state.people.insert("pat", Person { ..person(:department_head, "4"), department: "parks" })
  for id in ["m0", "m1", "m2", "m3"] { state.people.insert(id, person(:council_member, id)) }
  state.funds.insert("general", Fund { name: "General" })
  for code in ["parks", "police"] {
    state.departments.insert(code, Department { name: "A name" })
  }

  state.years.insert(2026, year_in(:closed))
  state.years.insert(2027, year_in(:open))
  state.years.insert(2028, year_in(:draft))
  for year in 2026..=2028 {
    state.accounts.insert((year, "fleet"), account_of("police", 1000))
    state.accounts.insert((year, "trails"), account_of("parks", 1000))
  }

  state
}

// Holds, which are all in 2027's fleet account.

const fleet: AccountKey = (2027, "fleet")

const remains_rule = "what remains of a hold changes by exactly its records"

// Adds a hold, and leaves the account's figures as they were.
fn add_hold_alone(
  edit state: State,
  id: Str,
  kind: HoldKind,
  amount: PositiveAmount,
  by: Str = "fay",
) {
  state.holds.insert(id, Hold {
    account: fleet,
    kind,
    description: "Why",
    amount,
    remaining: amount,
    recorded: stamp(by),
    has_own_money: true,
  })
}

// Adds a hold, and raises the account's `committed` or `restricted` to match.
fn add_hold_and_total(
  edit state: State,
  id: Str,
  kind: HoldKind,
  amount: PositiveAmount,
  by: Str = "fay",
) {
  add_hold_alone(edit state, id, kind, amount, by)
  _ = state.accounts.update(fleet, account => account.adjust_held(kind, amount))
}

// Changes what remains of a hold, and the account's figure with it.
fn adjust(edit state: State, id: Str, change: Dollars) {
  holds.adjust(edit state, fleet, id, change)
}

// Adds the restriction "new", with nothing remaining, and puts this hold under it.
fn cover(edit state: State, id: Str, amount: PositiveAmount) {
  add_hold_and_total(edit state, "new", :restriction, amount)
  adjust(edit state, "new", -amount)
  _ = state.holds.update(id, hold => hold.kind = :commitment("new"))
}

fn mark_carried(edit state: State, id: Str) {
  _ = state.holds.update(id, hold => hold.has_carried_money = true)
}

// The fleet account has a restriction, "law", and two commitments. "grant" was made from the law.
fn city_with_holds() -> State {
  var city = small_city()
  add_hold_and_total(edit city, "contract", :commitment(none), 100)
  add_hold_and_total(edit city, "law", :restriction, 300)
  add_hold_and_total(edit city, "grant", :commitment("law"), 100)
  adjust(edit city, "law", -100)
  city
}

// The fleet account's three holds have carried money.
fn city_with_carried_money() -> State {
  var city = city_with_holds()
  for id in city.holds.all().keys() { mark_carried(edit city, id) }
  _ = city.accounts.update(fleet, account => account.carried_in = 400)
  city
}

// Entries, which are in that account too.

// Adds an entry, and changes the account's `spent` to match. It doesn't touch the entry's hold.
fn add_entry(
  edit state: State,
  kind: EntryKind,
  hold: Text?,
  amount: PositiveAmount,
  id: Str = "entry",
) {
  entry = Entry { account: fleet, kind, hold, amount, description: "Why", recorded: stamp("fay") }
  state.entries.insert(id, entry)
  match kind {
    :expenditure => _ = state.accounts.update(fleet, account => account.spent += amount)
    :refund(_) => _ = state.accounts.update(fleet, account => account.spent -= amount)
    :release => {}
  }
}

// Spends free money.
fn spend(edit state: State, amount: PositiveAmount) {
  add_entry(edit state, :expenditure, none, amount)
}

// Real ids sort by age. This one comes after "law", and before "new".
const payment = "ledger"

// Pays $50 from this hold, or else from free money.
fn pay(edit state: State, hold: Text?) {
  add_entry(edit state, :expenditure, hold, 50, payment)
  if hold is some(id) { adjust(edit state, id, -50) }
}

// Refunds that payment to this hold, or else to free money.
fn refund(edit state: State, hold: Text?, amount: PositiveAmount, id: Str = "refund") {
  add_entry(edit state, :refund(payment), hold, amount, id)
  if hold is some(refilled) { adjust(edit state, refilled, amount) }
}

// The transfer "t", from the fleet to the trails, and its vote.

fn request_for(amount: PositiveAmount, by: Str = "pol") -> Transfer {
  Transfer {
    year: 2027,
    department: "police",
    from: "fleet",
    to: "trails",
    amount,
    reason: "Why",
    requested: stamp(by),
  }
}

// A city where the transfer "t" is pending.
fn city_asked_for(amount: PositiveAmount) -> State {
  var city = small_city()
  city.transfers.insert("t", request_for(amount))
  city
}

fn decide(edit state: State, status: transfer.Status, by: Str) {
  _ = state.transfers.update("t", row => {
    row.status = status
    row.decided = stamp(by)
  })
}

fn move_money(edit state: State, taken: values.Total, given: values.Total) {
  _ = state.accounts.update(fleet, account => account.transferred_out += taken)
  _ = state.accounts.update((2027, "trails"), account => account.transferred_in += given)
}

fn apply(edit state: State, by: Str = "fay") {
  row = state.transfers.get("t") else panic("it has been requested")
  move_money(edit state, row.amount, row.amount)
  total = (state.yearly_totals.get((2027, "police")) else 0) + row.amount
  state.yearly_totals.put((2027, "police"), total)
  decide(edit state, :applied, by)
}

fn close_with_expiry(edit state: State, year: Int = 2027) {
  state.years.put(year, year_in(:closed))
  decide(edit state, :expired, "ADMIN")
}

fn set_vote(edit state: State, present: [Text], in_favor: [Text]) {
  ballots = Map.of(in_favor, member => (member, transfer.Choice.yes))
  _ = state.transfers.update("t", row => row.vote = Vote { present: Set.of(present), ballots })
}

fn edit_vote(edit state: State, change: fn(edit Vote)) {
  row = state.transfers.get("t") else panic("it has been requested")
  var vote = row.vote else Vote {}
  change(edit vote)
  state.transfers.put("t", Transfer { ..row, vote })
}

fn call_roll(edit state: State, present: [Text], by: Str = "cleo") {
  edit_vote(edit state, vote => {
    vote.present = Set.of(present)
    vote.roll_calls.push(transfer.RollCall { present, recorded: stamp(by) })
  })
}
