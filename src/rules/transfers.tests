test "only a department's head asks to move its money" {
  (city, rule) = (small_city(), "only a department's head asks to move its money")
  expect broken_rule(city, "pol", state => state.transfers.put("t", request_for(5))) == ""
  expect broken_rule(city, "pol", state => state.transfers.put("t", request_for(5, "pat"))) == rule
  expect broken_rule(city, "pat", state => state.transfers.put("t", request_for(5, "pat"))) == rule

  disguised = Transfer { ..request_for(5, "pat"), department: "parks" }
  expect broken_rule(city, "pat", state => state.transfers.put("t", disguised)) == rule

  ahead = each(
    Transfer { ..request_for(5), status: :withdrawn },
    Transfer { ..request_for(5), vote: Vote {} },
  )
  expect broken_rule(city, "pol", state => state.transfers.put("t", ahead)) == rule

  var revoked = copy city
  _ = revoked.people.update("pol", head => head.token_hash = none)
  expect broken_rule(revoked, "pol", state => state.transfers.put("t", request_for(5))) == rule
}

test "a transfer's terms are fixed, and it's decided once" {
  rule = "a transfer's terms are fixed, and it's decided once"
  var city = city_asked_for(5)
  expect broken_rule(city, "pol", state => state.transfers.put("t", request_for(6))) == rule
  expect broken_rule(city, "pol", state => state.transfers.remove("t")) == rule

  decide(edit city, :rejected, "fay")
  expect broken_rule(city, "pol", state => decide(edit state, :withdrawn, "pol")) == rule
  expect broken_rule(city, "pol", state => state.transfers.put("t", request_for(5))) == rule
}

test "a decision names who made it, and it was theirs to make" {
  (city, rule) = (city_asked_for(5), "a decision names who made it, and it was theirs to make")
  expect broken_rule(city, "fay", state => decide(edit state, :rejected, "fay")) == ""
  expect broken_rule(city, "fay", state => decide(edit state, :rejected, "cleo")) == rule
  expect broken_rule(city, "cleo", state => decide(edit state, :rejected, "cleo")) == rule
  expect broken_rule(city, "pat", state => decide(edit state, :withdrawn, "pat")) == rule
  expect broken_rule(city, "fay", state => decide(edit state, :pending, "fay")) == rule
  for other in ["pol", "cleo", "m0", "ADMIN"] {
    expect broken_rule(city, other, state => apply(edit state, other)) == rule
  }

  for status in [transfer.Status.defeated, :unfunded] {
    expect broken_rule(city, "cleo", state => decide(edit state, status, "cleo")) == rule
  }

  var voting = copy city
  set_vote(edit voting, ["m0"], [])
  expect broken_rule(voting, "fay", state => decide(edit state, :rejected, "fay")) == rule
}

test "a request expires only as its own year closes" {
  rule = "a decision names who made it, and it was theirs to make"
  var city = city_asked_for(5)
  city.years.put(2028, year_in(:open))
  expect broken_rule(city, "ADMIN", state => close_with_expiry(edit state)) == ""
  expect broken_rule(city, "ADMIN", state => close_with_expiry(edit state, 2028)) == rule
  expect broken_rule(city, "ADMIN", state => decide(edit state, :expired, "ADMIN")) == rule
}

test "spent, committed and restricted money never moves" {
  var city = city_asked_for(50)
  _ = city.accounts.update(fleet, account => {
    account.spent = 300
    account.committed = 300
    account.restricted = 350
  })

  expect broken_rule(city, "fay", state => apply(edit state)) == ""
  _ = city.accounts.update(fleet, account => account.restricted = 350.01)
  expect broken_rule(city, "fay", state => apply(edit state))
    == "spent, committed and restricted money never moves"
}

test "one change can't both move money and release it, or hold it" {
  rule = "spent, committed and restricted money never moves"
  var city = city_asked_for(50)

  // `uses_only_free_money` refuses this change first, so this rule is asked by itself.
  var after = copy city
  apply(edit after)
  add_hold_and_total(edit after, "law", :restriction, 1000)
  expect not protects_money(city, after)

  add_hold_and_total(edit city, "law", :restriction, 1000)
  expect broken_rule(city, "fay", state => {
    add_entry(edit state, :release, "law", 50)
    adjust(edit state, "law", -50)
    apply(edit state)
  }) == rule
}

test "money moves by exactly the transfers that are applied" {
  (city, rule) = (city_asked_for(5), "money moves by exactly the transfers that are applied")
  expect broken_rule(city, "fay", state => move_money(edit state, 5, 5)) == rule
  expect broken_rule(city, "fay", state => decide(edit state, :applied, "fay")) == rule
  (taken, given): (values.Total, values.Total) = each((0, 1), (1, 0))
  expect broken_rule(city, "fay", state => {
    apply(edit state)
    move_money(edit state, taken, given)
  }) == rule
}

// `transfers_add_up` refuses this change first, so this rule is asked by itself.
test "transfers leave the budget's total unchanged" {
  before = small_city()
  var after = copy before
  move_money(edit after, 5, 5)
  expect keeps_total(before, after)
  move_money(edit after, 0, 1)
  expect not keeps_total(before, after)
}

test "a department's yearly total adds up its transfers" {
  var city = city_asked_for(5)
  apply(edit city)
  expect broken_rule(city, "fay", state => state.yearly_totals.remove((2027, "police")))
    == "a department's yearly total adds up its transfers"
}

test "only the council takes a department past the threshold" {
  var city = city_asked_for(5)
  city.yearly_totals.put((2027, "police"), 95)
  expect broken_rule(city, "fay", state => apply(edit state)) == ""
  city.yearly_totals.put((2027, "police"), 95.01)
  expect broken_rule(city, "fay", state => apply(edit state))
    == "only the council takes a department past the threshold"
}

test "finance rejects only routine requests, and the council takes up only the others" {
  rule = "finance rejects only routine requests, and the council takes up only the others"
  var city = city_asked_for(5)
  city.yearly_totals.put((2027, "police"), 95)
  expect broken_rule(city, "fay", state => decide(edit state, :rejected, "fay")) == ""
  expect broken_rule(city, "cleo", state => set_vote(edit state, ["m0"], [])) == rule

  city.yearly_totals.put((2027, "police"), 95.01)
  expect broken_rule(city, "fay", state => decide(edit state, :rejected, "fay")) == rule
  expect broken_rule(city, "cleo", state => call_roll(edit state, ["m0"])) == ""
}

test "a reversal mirrors an applied transfer" {
  rule = "a reversal mirrors an applied transfer"
  back = Transfer {
    ..request_for(5, "pat"),
    department: "parks",
    from: "trails",
    to: "fleet",
    reverses: "t",
  }

  var city = city_asked_for(5)
  expect broken_rule(city, "pat", state => state.transfers.put("back", back)) == rule

  apply(edit city)
  expect broken_rule(city, "pat", state => state.transfers.put("back", back)) == ""

  city.accounts.insert((2027, "pools"), account_of("parks", 1000))
  city.years.put(2028, year_in(:open))
  askew = each(
    Transfer { ..back, amount: 6 },
    Transfer { ..back, from: "pools" },
    Transfer { ..back, to: "pools" },
    Transfer { ..back, year: 2028 },
  )

  expect broken_rule(city, "pat", state => state.transfers.put("back", askew)) == rule
}
