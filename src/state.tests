// These tests break each rule in rules.stet on purpose. The routes never do, so nothing else would
// notice if a rule were weakened or removed.
import ./carry
import ./holds

fn person(role: Role, token: Str) -> Person { Person { name: "Someone", role, token_hash: token } }

fn year_in(phase: Phase, threshold: values.Amount = 100) -> Year {
  majority = policy.Majority { comparison: :more_than, numerator: 1, denominator: 2 }
  Year { phase, policy: Policy { threshold, majority, quorum: 3 } }
}

fn account_of(department: Str, adopted: values.Amount) -> Account {
  Account { name: "An account", fund: "general", department, adopted }
}

fn small_city() -> State {
  var state = State {}
  state.people.insert("fay", person(:finance_officer, "1"))
  state.people.insert("cleo", person(:clerk, "2"))
  state.people.insert("pol", Person { ..person(:department_head, "3"), department: "police" })
  state.people.insert("pat", Person { ..person(:department_head, "4"), department: "parks" })
  for id in ["m0", "m1", "m2", "m3"] { state.people.insert(id, person(:council_member, id)) }
  state.funds.insert("general", Fund { name: "General" })
  for code in ["parks", "police"] {
    state.departments.insert(code, Department { name: "A name" })
  }

  state.years.insert(2026, year_in(:closed))
  state.years.insert(2027, year_in(:open))
  state.years.insert(2028, year_in(:draft))
  for year in 2026..=2028 {
    state.accounts.insert((year, "fleet"), account_of("police", 1000))
    state.accounts.insert((year, "trails"), account_of("parks", 1000))
  }

  state
}

// The name of the rule that refuses this edit by `user_id`, or "" if none does.
fn broken_rule(before: State, user_id: Str, make_edit: fn(edit State)) -> Text {
  role = if user_id == "ADMIN" { admin_role } else { 0 }
  var after = copy before, tx = saved_state.fake_tx(user_id, Moment.epoch(), role)
  make_edit(edit after)
  saved_state.run_rules(before, after, edit tx)
  tx.broken_rule.map(rule => "{rule.text()}") else ""
}

fn successor_of(predecessor: Str, seat: Str, role: Role = :council_member) -> Person {
  Person { ..person(role, "after {predecessor}"), succession: Succession { predecessor, seat } }
}

const fleet: AccountKey = (2027, "fleet")

fn stamp(by: Str) -> Stamp { Stamp { by, at: Moment.epoch() } }

// Records a hold on the fleet account, and doesn't touch the account.
fn add_hold(edit state: State, kind: account.HoldKind, amount: values.PositiveAmount, by: Str) {
  hold = Hold {
    account: fleet,
    kind,
    description: "Why",
    amount,
    remaining: amount,
    recorded: stamp(by),
    has_own_money: true,
  }

  state.holds.insert("hold", hold)
}

fn commit(edit state: State, amount: values.PositiveAmount, by: Str = "fay") {
  add_hold(edit state, :commitment(none), amount, by)
  _ = state.accounts.update(fleet, account => account.committed += amount)
}

// Adds an entry to the fleet account, and doesn't touch its hold.
fn enter(
  edit state: State,
  kind: account.EntryKind,
  hold: Text?,
  amount: values.PositiveAmount,
  id: Str = "entry",
) {
  entry = Entry { account: fleet, kind, hold, amount, description: "Why", recorded: stamp("fay") }
  state.entries.insert(id, entry)
  if kind is :expenditure {
    _ = state.accounts.update(fleet, account => account.spent += amount)
  }
}

fn spend(edit state: State, amount: values.PositiveAmount) {
  enter(edit state, :expenditure, none, amount)
}

// Changes what remains of a hold on the fleet account, and the account's figure with it.
fn adjust(edit state: State, id: Str, change: Dollars) {
  holds.adjust(edit state, fleet, id, change)
}

fn put_hold(edit state: State, id: Str, kind: account.HoldKind, amount: values.PositiveAmount) {
  hold = Hold {
    account: fleet,
    kind,
    description: "Why",
    amount,
    remaining: 0,
    recorded: stamp("fay"),
    has_own_money: true,
  }

  state.holds.insert(id, hold)
  adjust(edit state, id, amount)
}

// The fleet account has a restriction, "law", and two commitments. "grant" was made from the law.
fn city_with_holds() -> State {
  var city = small_city()
  put_hold(edit city, "contract", :commitment(none), 100)
  put_hold(edit city, "law", :restriction, 300)
  put_hold(edit city, "grant", :commitment("law"), 100)
  adjust(edit city, "law", -100)
  city
}

const remains_rule = "what remains of a hold changes by exactly its records"

// Adds the restriction "new", with nothing remaining, and puts this hold under it.
fn cover(edit state: State, id: Str, amount: values.PositiveAmount) {
  put_hold(edit state, "new", :restriction, amount)
  adjust(edit state, "new", -amount)
  _ = state.holds.update(id, hold => hold.kind = :commitment("new"))
}

fn request_for(amount: values.PositiveAmount, by: Str = "pol") -> Transfer {
  Transfer {
    year: 2027,
    department: "police",
    from: "fleet",
    to: "trails",
    amount,
    reason: "Why",
    requested: stamp(by),
  }
}

// A city where the transfer "t" is pending.
fn city_asked_for(amount: values.PositiveAmount) -> State {
  var city = small_city()
  city.transfers.insert("t", request_for(amount))
  city
}

fn decide(edit state: State, status: transfer.Status, by: Str) {
  _ = state.transfers.update("t", row => {
    row.status = status
    row.decided = stamp(by)
  })
}

fn close_with_expiry(edit state: State, year: Int = 2027) {
  state.years.put(year, year_in(:closed))
  decide(edit state, :expired, "ADMIN")
}

fn move_money(edit state: State, taken: values.Total, given: values.Total) {
  _ = state.accounts.update(fleet, account => account.transferred_out += taken)
  _ = state.accounts.update((2027, "trails"), account => account.transferred_in += given)
}

// Applies the transfer "t", without checking anything.
fn apply(edit state: State, by: Str = "fay") {
  row = state.transfers.get("t") else panic("it has been requested")
  move_money(edit state, row.amount, row.amount)
  total = (state.yearly_totals.get((2027, "police")) else 0) + row.amount
  state.yearly_totals.put((2027, "police"), total)
  decide(edit state, :applied, by)
}

fn set_vote(edit state: State, present: [Text], in_favor: [Text]) {
  ballots = Map.of(in_favor, member => (member, transfer.Choice.yes))
  _ = state.transfers.update("t", row => row.vote = Vote { present: Set.of(present), ballots })
}

fn edit_vote(edit state: State, change: fn(edit Vote)) {
  row = state.transfers.get("t") else panic("it has been requested")
  var vote = row.vote else Vote {}
  change(edit vote)
  state.transfers.put("t", Transfer { ..row, vote })
}

fn call_roll(edit state: State, present: [Text], by: Str = "cleo") {
  edit_vote(edit state, vote => {
    vote.present = Set.of(present)
    vote.roll_calls.push(transfer.RollCall { present, recorded: stamp(by) })
  })
}

fn pass_with(edit state: State, present: [Text], in_favor: [Text]) {
  set_vote(edit state, present, in_favor)
  apply(edit state, "cleo")
}

fn city_at_year_end() -> State {
  var city = city_with_holds()
  city.years.put(2028, year_in(:open))
  city
}

fn carry_and_close(edit state: State) {
  var tx = saved_state.fake_tx("ADMIN", Moment.epoch(), admin_role)
  carry.into_next_year(edit state, edit tx, 2027, Map()) catch _ {
    panic("nothing stands in the way")
  }

  state.years.put(2027, year_in(:closed))
}

fn carried_id(state: State, original: Str) -> Text {
  (state.holds.find(it => it.carried_from, original) else panic("it has been carried")).0
}

// The fleet account's three holds have carried money.
fn city_with_carried_money() -> State {
  var city = city_with_holds()
  for id in city.holds.all().keys() { mark(edit city, id) }
  _ = city.accounts.update(fleet, account => account.carried_in = 400)
  city
}

fn mark(edit state: State, id: Str) {
  _ = state.holds.update(id, hold => hold.has_carried_money = true)
}

// Real ids sort by age. This one comes after "law", and before "new".
const payment = "ledger"

// Pays $50 from this hold, or else from free money.
fn pay(edit state: State, hold: Text?) {
  enter(edit state, :expenditure, hold, 50, payment)
  if hold is some(id) { adjust(edit state, id, -50) }
}

// Refunds that payment to this hold, without checking anything.
fn refund(edit state: State, hold: Text?, amount: values.PositiveAmount, id: Str = "refund") {
  (kind, recorded) = (account.EntryKind.refund(payment), stamp("fay"))
  state.entries.insert(id, Entry {
    account: fleet,
    kind,
    hold,
    amount,
    description: "Why",
    recorded,
  })

  _ = state.accounts.update(fleet, account => account.spent -= amount)
  if hold is some(refilled) { adjust(edit state, refilled, amount) }
}

const source_rule = "a refund goes back where its money came from"
