// These tests break each rule in rules.stet on purpose. The routes never do, so nothing else would
// notice if a rule were weakened or removed.
import ./carry
import ./holds

fn person(role: Role, token: Str) -> Person { Person { name: "Someone", role, token_hash: token } }

fn year_in(phase: Phase, threshold: values.Amount = 100) -> Year {
  majority = policy.Majority { comparison: :more_than, numerator: 1, denominator: 2 }
  Year { phase, policy: Policy { threshold, majority, quorum: 3 } }
}

fn account_of(department: Str, adopted: values.Amount) -> Account {
  Account { name: "An account", fund: "general", department, adopted }
}

fn small_city() -> State {
  var state = State {}
  state.people.insert("fay", person(:finance_officer, "1"))
  state.people.insert("cleo", person(:clerk, "2"))
  state.people.insert("pol", Person { ..person(:department_head, "3"), department: "police" })
  state.people.insert("pat", Person { ..person(:department_head, "4"), department: "parks" })
  for id in ["m0", "m1", "m2", "m3"] { state.people.insert(id, person(:council_member, id)) }
  state.funds.insert("general", Fund { name: "General" })
  for code in ["parks", "police"] {
    state.departments.insert(code, Department { name: "A name" })
  }

  state.years.insert(2026, year_in(:closed))
  state.years.insert(2027, year_in(:open))
  state.years.insert(2028, year_in(:draft))
  for year in 2026..=2028 {
    state.accounts.insert((year, "fleet"), account_of("police", 1000))
    state.accounts.insert((year, "trails"), account_of("parks", 1000))
  }

  state
}

// The name of the rule that refuses this edit by `user_id`, or "" if none does.
fn broken_rule(before: State, user_id: Str, make_edit: fn(edit State)) -> Text {
  role = if user_id == "ADMIN" { admin_role } else { 0 }
  var after = copy before, tx = saved_state.fake_tx(user_id, Moment.epoch(), role)
  make_edit(edit after)
  saved_state.run_rules(before, after, edit tx)
  tx.broken_rule.map(rule => "{rule.text()}") else ""
}

fn successor_of(predecessor: Str, seat: Str, role: Role = :council_member) -> Person {
  Person { ..person(role, "after {predecessor}"), succession: Succession { predecessor, seat } }
}

const fleet: AccountKey = (2027, "fleet")

fn stamp(by: Str) -> Stamp { Stamp { by, at: Moment.epoch() } }

// Records a hold on the fleet account, and doesn't touch the account.
fn add_hold(edit state: State, kind: account.HoldKind, amount: values.PositiveAmount, by: Str) {
  hold = Hold {
    account: fleet,
    kind,
    description: "Why",
    amount,
    remaining: amount,
    recorded: stamp(by),
    has_own_money: true,
  }

  state.holds.insert("hold", hold)
}

fn commit(edit state: State, amount: values.PositiveAmount, by: Str = "fay") {
  add_hold(edit state, :commitment(none), amount, by)
  _ = state.accounts.update(fleet, account => account.committed += amount)
}

// Adds an entry to the fleet account, and doesn't touch its hold.
fn enter(
  edit state: State,
  kind: account.EntryKind,
  hold: Text?,
  amount: values.PositiveAmount,
  id: Str = "entry",
) {
  entry = Entry { account: fleet, kind, hold, amount, description: "Why", recorded: stamp("fay") }
  state.entries.insert(id, entry)
  if kind is :expenditure {
    _ = state.accounts.update(fleet, account => account.spent += amount)
  }
}

fn spend(edit state: State, amount: values.PositiveAmount) {
  enter(edit state, :expenditure, none, amount)
}

// Changes what remains of a hold on the fleet account, and the account's figure with it.
fn adjust(edit state: State, id: Str, change: Dollars) {
  holds.adjust(edit state, fleet, id, change)
}

fn put_hold(edit state: State, id: Str, kind: account.HoldKind, amount: values.PositiveAmount) {
  hold = Hold {
    account: fleet,
    kind,
    description: "Why",
    amount,
    remaining: 0,
    recorded: stamp("fay"),
    has_own_money: true,
  }

  state.holds.insert(id, hold)
  adjust(edit state, id, amount)
}

// The fleet account has a restriction, "law", and two commitments. "grant" was made from the law.
fn city_with_holds() -> State {
  var city = small_city()
  put_hold(edit city, "contract", :commitment(none), 100)
  put_hold(edit city, "law", :restriction, 300)
  put_hold(edit city, "grant", :commitment("law"), 100)
  adjust(edit city, "law", -100)
  city
}

const remains_rule = "what remains of a hold changes by exactly its records"

// Adds the restriction "new", with nothing remaining, and puts this hold under it.
fn cover(edit state: State, id: Str, amount: values.PositiveAmount) {
  put_hold(edit state, "new", :restriction, amount)
  adjust(edit state, "new", -amount)
  _ = state.holds.update(id, hold => hold.kind = :commitment("new"))
}

fn request_for(amount: values.PositiveAmount, by: Str = "pol") -> Transfer {
  Transfer {
    year: 2027,
    department: "police",
    from: "fleet",
    to: "trails",
    amount,
    reason: "Why",
    requested: stamp(by),
  }
}

// A city where the transfer "t" is pending.
fn city_asked_for(amount: values.PositiveAmount) -> State {
  var city = small_city()
  city.transfers.insert("t", request_for(amount))
  city
}

fn decide(edit state: State, status: transfer.Status, by: Str) {
  _ = state.transfers.update("t", row => {
    row.status = status
    row.decided = stamp(by)
  })
}

test "only a department's head asks to move its money" {
  (city, rule) = (small_city(), "only a department's head asks to move its money")
  expect broken_rule(city, "pol", state => state.transfers.put("t", request_for(5))) == ""
  expect broken_rule(city, "pol", state => state.transfers.put("t", request_for(5, "pat"))) == rule
  expect broken_rule(city, "pat", state => state.transfers.put("t", request_for(5, "pat"))) == rule

  disguised = Transfer { ..request_for(5, "pat"), department: "parks" }
  expect broken_rule(city, "pat", state => state.transfers.put("t", disguised)) == rule

  ahead = each(
    Transfer { ..request_for(5), status: :withdrawn },
    Transfer { ..request_for(5), vote: Vote {} },
  )
  expect broken_rule(city, "pol", state => state.transfers.put("t", ahead)) == rule

  var revoked = copy city
  _ = revoked.people.update("pol", head => head.token_hash = none)
  expect broken_rule(revoked, "pol", state => state.transfers.put("t", request_for(5))) == rule
}

test "a transfer's terms are fixed, and it's decided once" {
  rule = "a transfer's terms are fixed, and it's decided once"
  var city = city_asked_for(5)
  expect broken_rule(city, "pol", state => state.transfers.put("t", request_for(6))) == rule
  expect broken_rule(city, "pol", state => state.transfers.remove("t")) == rule

  decide(edit city, :rejected, "fay")
  expect broken_rule(city, "pol", state => decide(edit state, :withdrawn, "pol")) == rule
  expect broken_rule(city, "pol", state => state.transfers.put("t", request_for(5))) == rule
}

test "a decision names who made it, and it was theirs to make" {
  (city, rule) = (city_asked_for(5), "a decision names who made it, and it was theirs to make")
  expect broken_rule(city, "fay", state => decide(edit state, :rejected, "fay")) == ""
  expect broken_rule(city, "fay", state => decide(edit state, :rejected, "cleo")) == rule
  expect broken_rule(city, "cleo", state => decide(edit state, :rejected, "cleo")) == rule
  expect broken_rule(city, "pat", state => decide(edit state, :withdrawn, "pat")) == rule
  expect broken_rule(city, "fay", state => decide(edit state, :pending, "fay")) == rule
  for other in ["pol", "cleo", "m0", "ADMIN"] {
    expect broken_rule(city, other, state => apply(edit state, other)) == rule
  }

  for status in [transfer.Status.defeated, :unfunded] {
    expect broken_rule(city, "cleo", state => decide(edit state, status, "cleo")) == rule
  }

  var voting = copy city
  set_vote(edit voting, ["m0"], [])
  expect broken_rule(voting, "fay", state => decide(edit state, :rejected, "fay")) == rule
}

fn close_with_expiry(edit state: State, year: Int = 2027) {
  state.years.put(year, year_in(:closed))
  decide(edit state, :expired, "ADMIN")
}

test "a request expires only as its own year closes" {
  rule = "a decision names who made it, and it was theirs to make"
  var city = city_asked_for(5)
  city.years.put(2028, year_in(:open))
  expect broken_rule(city, "ADMIN", state => close_with_expiry(edit state)) == ""
  expect broken_rule(city, "ADMIN", state => close_with_expiry(edit state, 2028)) == rule
  expect broken_rule(city, "ADMIN", state => decide(edit state, :expired, "ADMIN")) == rule
}

fn move_money(edit state: State, taken: values.Total, given: values.Total) {
  _ = state.accounts.update(fleet, account => account.transferred_out += taken)
  _ = state.accounts.update((2027, "trails"), account => account.transferred_in += given)
}

// Applies the transfer "t", without checking anything.
fn apply(edit state: State, by: Str = "fay") {
  row = state.transfers.get("t") else panic("it has been requested")
  move_money(edit state, row.amount, row.amount)
  total = (state.yearly_totals.get((2027, "police")) else 0) + row.amount
  state.yearly_totals.put((2027, "police"), total)
  decide(edit state, :applied, by)
}

test "spent, committed and restricted money never moves" {
  var city = city_asked_for(50)
  _ = city.accounts.update(fleet, account => {
    account.spent = 300
    account.committed = 300
    account.restricted = 350
  })

  expect broken_rule(city, "fay", state => apply(edit state)) == ""
  _ = city.accounts.update(fleet, account => account.restricted = 350.01)
  expect broken_rule(city, "fay", state => apply(edit state))
    == "spent, committed and restricted money never moves"
}

test "one change can't both move money and release it, or hold it" {
  rule = "spent, committed and restricted money never moves"
  var city = city_asked_for(50)

  // An earlier rule refuses this change first, so this one is asked by itself.
  var after = copy city
  apply(edit after)
  put_hold(edit after, "law", :restriction, 1000)
  expect not protects_money(city, after)

  put_hold(edit city, "law", :restriction, 1000)
  expect broken_rule(city, "fay", state => {
    enter(edit state, :release, "law", 50)
    adjust(edit state, "law", -50)
    apply(edit state)
  }) == rule
}

test "money moves by exactly the transfers that are applied" {
  (city, rule) = (city_asked_for(5), "money moves by exactly the transfers that are applied")
  expect broken_rule(city, "fay", state => move_money(edit state, 5, 5)) == rule
  expect broken_rule(city, "fay", state => decide(edit state, :applied, "fay")) == rule
  (taken, given): (values.Total, values.Total) = each((0, 1), (1, 0))
  expect broken_rule(city, "fay", state => {
    apply(edit state)
    move_money(edit state, taken, given)
  }) == rule
}

// The rule above refuses this change first, so this one is asked by itself.
test "transfers leave the budget's total unchanged" {
  before = small_city()
  var after = copy before
  move_money(edit after, 5, 5)
  expect keeps_total(before, after)
  move_money(edit after, 0, 1)
  expect not keeps_total(before, after)
}

test "a department's yearly total adds up its transfers" {
  var city = city_asked_for(5)
  apply(edit city)
  expect broken_rule(city, "fay", state => state.yearly_totals.remove((2027, "police")))
    == "a department's yearly total adds up its transfers"
}

test "only the council takes a department past the threshold" {
  var city = city_asked_for(5)
  city.yearly_totals.put((2027, "police"), 95)
  expect broken_rule(city, "fay", state => apply(edit state)) == ""
  city.yearly_totals.put((2027, "police"), 95.01)
  expect broken_rule(city, "fay", state => apply(edit state))
    == "only the council takes a department past the threshold"
}

fn set_vote(edit state: State, present: [Text], in_favor: [Text]) {
  ballots = Map.of(in_favor, member => (member, transfer.Choice.yes))
  _ = state.transfers.update("t", row => row.vote = Vote { present: Set.of(present), ballots })
}

fn edit_vote(edit state: State, change: fn(edit Vote)) {
  row = state.transfers.get("t") else panic("it has been requested")
  var vote = row.vote else Vote {}
  change(edit vote)
  state.transfers.put("t", Transfer { ..row, vote })
}

fn call_roll(edit state: State, present: [Text], by: Str = "cleo") {
  edit_vote(edit state, vote => {
    vote.present = Set.of(present)
    vote.roll_calls.push(transfer.RollCall { present, recorded: stamp(by) })
  })
}

test "finance rejects only routine requests, and the council takes up only the others" {
  rule = "finance rejects only routine requests, and the council takes up only the others"
  var city = city_asked_for(5)
  city.yearly_totals.put((2027, "police"), 95)
  expect broken_rule(city, "fay", state => decide(edit state, :rejected, "fay")) == ""
  expect broken_rule(city, "cleo", state => set_vote(edit state, ["m0"], [])) == rule

  city.yearly_totals.put((2027, "police"), 95.01)
  expect broken_rule(city, "fay", state => decide(edit state, :rejected, "fay")) == rule
  expect broken_rule(city, "cleo", state => call_roll(edit state, ["m0"])) == ""
}

test "the clerk records attendance, and members cast their own ballots" {
  rule = "the clerk records attendance, and members cast their own ballots"
  var city = city_asked_for(500)
  expect broken_rule(city, "cleo", state => call_roll(edit state, ["m0"])) == ""
  expect broken_rule(city, "m0", state => set_vote(edit state, ["m0"], [])) == rule
  expect broken_rule(city, "pol", state => set_vote(edit state, [], [])) == rule

  present: List<Text> = ["m0", "m1"]
  set_vote(edit city, present, ["m1"])
  expect broken_rule(city, "m0", state => set_vote(edit state, present, ["m0", "m1"])) == ""
  expect broken_rule(city, "cleo", state => set_vote(edit state, present, ["m0", "m1"])) == rule
  expect broken_rule(city, "m1", state => set_vote(edit state, present, ["m0", "m1"])) == rule
  expect broken_rule(city, "m2", state => set_vote(edit state, ["m0", "m1", "m2"], ["m1", "m2"]))
    == rule
  expect broken_rule(city, "cleo", state => set_vote(edit state, present, [])) == rule
  expect broken_rule(city, "cleo", state => state.transfers.put("t", request_for(500))) == rule

  _ = city.people.update("m0", member => member.token_hash = none)
  expect broken_rule(city, "m0", state => set_vote(edit state, present, ["m0", "m1"])) == rule
}

test "only its vote ends a request that has a ballot" {
  rule = "only its vote ends a request that has a ballot"
  var city = city_asked_for(500)
  set_vote(edit city, ["m0"], [])
  expect broken_rule(city, "pol", state => decide(edit state, :withdrawn, "pol")) == ""
  set_vote(edit city, ["m0"], ["m0"])
  expect broken_rule(city, "pol", state => decide(edit state, :withdrawn, "pol")) == rule
  expect broken_rule(city, "ADMIN", state => close_with_expiry(edit state)) == rule
}

test "a vote needs a quorum, and the city's majority decides it" {
  rule = "a vote needs a quorum, and the city's majority decides it"
  var city = city_asked_for(500)
  set_vote(edit city, ["m0", "m1", "m2"], ["m0", "m1"])
  expect broken_rule(city, "cleo", state => apply(edit state, "cleo")) == ""
  expect broken_rule(city, "cleo", state => decide(edit state, :defeated, "cleo")) == rule
  expect broken_rule(city, "fay", state => apply(edit state, "fay"))
    == "a decision names who made it, and it was theirs to make"

  present: List<Text> =
    each(["m0", "m1"], ["m0", "m1", "fay"], ["m0", "m1", "m2", "m3"], ["m1", "m2", "m3"])
  set_vote(edit city, present, present.filter(member => member is "m0" | "m1"))
  expect broken_rule(city, "cleo", state => apply(edit state, "cleo")) == rule
}

test "a transfer isn't defeated while those who haven't voted could pass it" {
  var city = city_asked_for(500)
  set_vote(edit city, ["m0", "m1", "m2", "m3"], ["m0", "m1"])
  edit_vote(edit city, vote => vote.ballots["m2"] = :no)
  expect broken_rule(city, "cleo", state => decide(edit state, :defeated, "cleo"))
    == "a transfer isn't defeated while those who haven't voted could pass it"

  last: transfer.Choice = each(:no, :abstain)
  edit_vote(edit city, vote => vote.ballots["m3"] = last)
  expect broken_rule(city, "cleo", state => decide(edit state, :defeated, "cleo")) == ""
}

test "exactly two thirds is at least two thirds, and isn't more" {
  comparison = each(policy.Comparison.all)
  var city = city_asked_for(500)
  majority = policy.Majority { comparison, numerator: 2, denominator: 3 }
  _ = city.years.update(2027, year => year.policy.majority = majority)
  set_vote(edit city, ["m0", "m1", "m2"], ["m0", "m1"])
  expect broken_rule(city, "cleo", state => apply(edit state, "cleo"))
    == if comparison is :at_least {
      ""
    } else {
      "a vote needs a quorum, and the city's majority decides it"
    }
}

fn pass_with(edit state: State, present: [Text], in_favor: [Text]) {
  set_vote(edit state, present, in_favor)
  apply(edit state, "cleo")
}

test "a member who has voted stays present" {
  rule = "a member who has voted stays present"
  everyone: List<Text> = ["m0", "m1", "m2", "m3"]
  var city = city_asked_for(500)
  set_vote(edit city, everyone, everyone)
  if each(true, false) {
    _ = city.people.update("m3", member => member.token_hash = none)
  }

  expect broken_rule(city, "cleo", state => {
    apply(edit state, "cleo")
    set_vote(edit state, everyone[..3], everyone)
  }) == rule
}

test "no seat counts twice in a vote" {
  var city = city_asked_for(500)
  city.people.insert("m4", successor_of("m0", "m0"))
  city.people.insert("m5", successor_of("m4", "m0"))
  expect broken_rule(city, "cleo", state => call_roll(edit state, ["m1", "m5"])) == ""

  present: List<Text> = each(["m0", "m4"], ["m0", "m1", "m5"], ["m4", "m5"])
  expect broken_rule(city, "cleo", state => call_roll(edit state, present))
    == "no seat counts twice in a vote"
}

test "attendance lists members, and closing a vote drops only those who have left the council" {
  rule = "attendance lists members, and closing a vote drops only those who have left the council"
  var city = city_asked_for(500)
  expect broken_rule(city, "cleo", state => set_vote(edit state, ["m0", "fay"], [])) == rule

  // Three members would pass this, and four would tie.
  in_favor: List<Text> = ["m0", "m1"]
  three: List<Text> = ["m0", "m1", "m2"]
  recorded: List<Text> = each(["m0", "m1"], ["m0", "m1", "m2", "m3"])
  set_vote(edit city, recorded, in_favor)
  expect broken_rule(city, "cleo", state => pass_with(edit state, three, in_favor)) == rule

  _ = city.people.update("m3", member => member.token_hash = none)
  expect broken_rule(city, "cleo", state => pass_with(edit state, three, in_favor))
    == if recorded.has("m3") { "" } else { rule }
}

test "each attendance adds a true roll call, and none is changed or removed" {
  rule = "each attendance adds a true roll call, and none is changed or removed"
  var city = city_asked_for(500)
  call_roll(edit city, ["m0"])
  expect broken_rule(city, "cleo", state => call_roll(edit state, ["m0", "m1"])) == ""
  expect broken_rule(city, "m0", state => call_roll(edit state, ["m0"], "m0")) == rule

  fault = each(0..7)
  expect broken_rule(city, "cleo", state => {
    call_roll(edit state, ["m0", "m1"])
    edit_vote(edit state, vote => match fault {
      0 => vote.roll_calls.truncate(1)
      1 => vote.roll_calls.remove_range(0, 1)
      2 => vote.roll_calls[0].present.clear()
      3 => vote.roll_calls[1].present.truncate(1)
      4 => vote.roll_calls[1].present.reverse()
      5 => vote.roll_calls[1].recorded.by = "fay"
      else => vote.roll_calls[1].recorded.at -= 24h
    })
  }) == rule
}

test "a vote goes past 100 roll calls only to gain a quorum" {
  rule = "a vote goes past 100 roll calls only to gain a quorum"
  three: List<Text> = ["m0", "m1", "m2"]
  var city = city_asked_for(500)
  for _ in 0..99 { call_roll(edit city, three) }
  expect broken_rule(city, "cleo", state => call_roll(edit state, three)) == ""
  call_roll(edit city, three)
  expect broken_rule(city, "cleo", state => call_roll(edit state, three)) == rule

  _ = city.people.update("m2", member => member.token_hash = none)
  expect broken_rule(city, "cleo", state => call_roll(edit state, ["m0", "m1"])) == rule
  expect broken_rule(city, "cleo", state => call_roll(edit state, ["m0", "m1", "m3"])) == ""
}

test "a transfer that the council passes is applied if its money is free" {
  var city = city_asked_for(500)
  set_vote(edit city, ["m0", "m1", "m2"], ["m0", "m1"])
  spend(edit city, 200)
  commit(edit city, 200)
  put_hold(edit city, "law", :restriction, 100)
  expect broken_rule(city, "cleo", state => decide(edit state, :unfunded, "cleo"))
    == "a transfer that the council passes is applied if its money is free"

  adjust(edit city, "law", 0.01)
  expect broken_rule(city, "cleo", state => decide(edit state, :unfunded, "cleo")) == ""
}

test "a reversal mirrors an applied transfer" {
  rule = "a reversal mirrors an applied transfer"
  back = Transfer {
    ..request_for(5, "pat"),
    department: "parks",
    from: "trails",
    to: "fleet",
    reverses: "t",
  }

  var city = city_asked_for(5)
  expect broken_rule(city, "pat", state => state.transfers.put("back", back)) == rule

  apply(edit city)
  expect broken_rule(city, "pat", state => state.transfers.put("back", back)) == ""

  city.accounts.insert((2027, "pools"), account_of("parks", 1000))
  city.years.put(2028, year_in(:open))
  askew = each(
    Transfer { ..back, amount: 6 },
    Transfer { ..back, from: "pools" },
    Transfer { ..back, to: "pools" },
    Transfer { ..back, year: 2028 },
  )

  expect broken_rule(city, "pat", state => state.transfers.put("back", askew)) == rule
}

fn city_at_year_end() -> State {
  var city = city_with_holds()
  city.years.put(2028, year_in(:open))
  city
}

fn carry_and_close(edit state: State) {
  var tx = saved_state.fake_tx("ADMIN", Moment.epoch(), admin_role)
  carry.into_next_year(edit state, edit tx, 2027, Map()) catch _ {
    panic("nothing stands in the way")
  }

  state.years.put(2027, year_in(:closed))
}

fn carried_id(state: State, original: Str) -> Text {
  (state.holds.find(it => it.carried_from, original) else panic("it has been carried")).0
}

test "a close changes holds only by carrying them as they are, and nothing else carries one" {
  rule = "a close changes holds only by carrying them as they are, and nothing else carries one"
  var city = city_at_year_end()
  _ = city.accounts.update((2028, "trails"), account => account.fund = "gas")
  expect broken_rule(city, "ADMIN", state => carry_and_close(edit state)) == ""
  expect broken_rule(city, "ADMIN", state => {
    carry_and_close(edit state)
    state.years.put(2027, year_in(:open))
  }) == rule

  // Earlier rules refuse some of these first, so this one is asked by itself.
  var after = copy city
  carry_and_close(edit after)
  (original, fault) = (each("contract", "law", "grant"), each(0..8))
  _ = after.holds.update(carried_id(after, original), hold => match fault {
    0 => hold.amount += 0.01
    1 => hold.remaining -= 0.01
    2 => hold.description = "Something else"
    3 => hold.account = (2028, "trails")
    4 => hold.account = fleet
    5 => hold.carried_from = none
    6 => hold.kind = :commitment("law")
    else => hold.kind = if original == "contract" { :restriction } else { :commitment(none) }
  })

  expect not carries_holds_as_they_are(city, after, true)
}

test "what's carried in is what was carried out, and all of it is held" {
  city = city_at_year_end()
  (taken, given): (values.Total, values.Total) = each((0, 1), (1, 0), (1, 1))
  is_close = each(true, false)
  expect broken_rule(city, "ADMIN", state => {
    if is_close { carry_and_close(edit state) }
    _ = state.accounts.update(fleet, account => account.carried_out += taken)
    _ = state.accounts.update((2028, "fleet"), account => account.carried_in += given)
  })
    == if is_close and given == 0 {
      "what's carried in is what was carried out"
    } else {
      "only a close carries money, and all that it carries in is held"
    }
}

test "a close leaves nothing behind" {
  rule = "a close leaves nothing behind"
  expect broken_rule(city_asked_for(5), "ADMIN", state => state.years.put(2027, year_in(:closed)))
    == rule

  city = city_at_year_end()
  expect broken_rule(city, "ADMIN", state => state.years.put(2027, year_in(:closed))) == rule

  var after = copy city
  carry_and_close(edit after)
  after.holds.remove(carried_id(after, each("contract", "law", "grant")))
  expect not leaves_nothing_behind(city, after)
}

// The fleet account's three holds have carried money.
fn city_with_carried_money() -> State {
  var city = city_with_holds()
  for id in city.holds.all().keys() { mark(edit city, id) }
  _ = city.accounts.update(fleet, account => account.carried_in = 400)
  city
}

fn mark(edit state: State, id: Str) {
  _ = state.holds.update(id, hold => hold.has_carried_money = true)
}

test "money is marked as carried just if it is, whichever hold it comes under" {
  rule = "money is marked as carried just if it is, whichever hold it comes under"
  (is_carried, is_marked, source) = (each(true, false), each(true, false), each(0..4))
  city = if is_carried { city_with_carried_money() } else { city_with_holds() }
  expect broken_rule(city, "fay", state => {
    match source {
      0 => cover(edit state, "contract", 100)
      1 => {
        put_hold(edit state, "new", :commitment("law"), 5)
        adjust(edit state, "law", -5)
      }
      2 => put_hold(edit state, "new", :commitment(none), 5)
      else => put_hold(edit state, "new", :restriction, 5)
    }

    if is_marked { mark(edit state, "new") }
  }) == if is_marked == (is_carried and source < 2) { "" } else { rule }
}

test "carried money never becomes available, and no other money lapses" {
  (is_carried, id) = (each(true, false), each("contract", "law", "grant"))
  city = if is_carried { city_with_carried_money() } else { city_with_holds() }
  lapsed: Dollars = each(0, 4.99, 5, 5.01)
  due: Dollars = if is_carried and id != "grant" { 5 } else { 0 }
  expect broken_rule(city, "fay", state => {
    enter(edit state, :release, id, 5)
    adjust(edit state, id, -5)
    if id == "grant" { adjust(edit state, "law", 5) }
    _ = state.accounts.update(fleet, account => account.lapsed += lapsed)
  })
    == if lapsed < due {
      "carried money never becomes available"
    } else if lapsed > due {
      "what lapses is exactly the carried money that's released"
    } else {
      ""
    }
}

// Real ids sort by age. This one comes after "law", and before "new".
const payment = "ledger"

// Pays $50 from this hold, or else from free money.
fn pay(edit state: State, hold: Text?) {
  enter(edit state, :expenditure, hold, 50, payment)
  if hold is some(id) { adjust(edit state, id, -50) }
}

// Refunds that payment to this hold, without checking anything.
fn refund(edit state: State, hold: Text?, amount: values.PositiveAmount, id: Str = "refund") {
  (kind, recorded) = (account.EntryKind.refund(payment), stamp("fay"))
  state.entries.insert(id, Entry {
    account: fleet,
    kind,
    hold,
    amount,
    description: "Why",
    recorded,
  })

  _ = state.accounts.update(fleet, account => account.spent -= amount)
  if hold is some(refilled) { adjust(edit state, refilled, amount) }
}

const source_rule = "a refund goes back where its money came from"
