// These tests break each rule in rules.stet on purpose. The routes never do, so nothing else would
// notice if a rule were weakened or removed.

fn person(role: Role, token: Str) -> Person { Person { name: "Someone", role, token_hash: token } }

fn small_city() -> State {
  var state = State {}
  state.people.insert("fay", person(:finance_officer, "1"))
  state.people.insert("cleo", person(:clerk, "2"))
  state.funds.insert("general", Fund { name: "General" })
  for code in ["parks", "police"] {
    state.departments.insert(code, Department { name: "A name" })
  }

  state
}

// The name of the rule that refuses this edit by `user_id`, or "" if none does.
fn broken_rule(before: State, user_id: Str, make_edit: fn(edit State)) -> Text {
  role = if user_id == "ADMIN" { admin_role } else { 0 }
  var after = copy before, tx = saved_state.fake_tx(user_id, Moment.epoch(), role)
  make_edit(edit after)
  saved_state.run_rules(before, after, edit tx)
  tx.broken_rule.map(rule => "{rule.text()}") else ""
}

test "only the administrator changes who may sign in" {
  city = small_city()
  expect broken_rule(city, "ADMIN", state => state.people.put("cleo", person(:clerk, "9"))) == ""
  expect broken_rule(city, "fay", state => state.people.put("cleo", person(:clerk, "9")))
    == "only the administrator changes who may sign in"
}

test "an id always means the same person and role" {
  (city, rule) = (small_city(), "an id always means the same person and role")
  expect broken_rule(city, "ADMIN", state => state.people.remove("cleo")) == rule
  expect broken_rule(city, "ADMIN", state => state.people.put("fay", person(:clerk, "1"))) == rule
}

test "only finance names a fund or a department, and none is removed" {
  (city, rule) = (small_city(), "only finance names a fund or a department, and none is removed")
  expect broken_rule(city, "fay", state => state.funds.put("gas", Fund { name: "Gas" })) == ""
  expect broken_rule(city, "cleo", state => state.funds.put("gas", Fund { name: "Gas" })) == rule
  expect broken_rule(city, "fay", state => state.departments.remove("parks")) == rule
}
