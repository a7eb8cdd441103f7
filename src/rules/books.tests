test "only finance keeps the books, and no record is lost" {
  rule = "only finance keeps the books, and no record is lost"
  var city = small_city()
  expect broken_rule(city, "fay", state => {
    add_hold_and_total(edit state, "hold", :commitment(none), 5)
  }) == ""

  expect broken_rule(city, "cleo", state => {
    add_hold_and_total(edit state, "hold", :commitment(none), 5, "cleo")
  }) == rule

  expect broken_rule(city, "fay", state => {
    add_hold_and_total(edit state, "hold", :commitment(none), 5, "cleo")
  }) == rule

  expect broken_rule(city, "fay", state => {
    add_hold_and_total(edit state, "law", :restriction, 5)
    _ = state.holds.update("law", hold => hold.has_own_money = false)
  }) == rule

  add_hold_and_total(edit city, "hold", :commitment(none), 5)
  expect broken_rule(city, "fay", state => state.holds.remove("hold")) == rule
  expect broken_rule(city, "fay", state => {
    _ = state.holds.update("hold", hold => hold.description = "Something else")
  }) == rule

  expect broken_rule(city, "cleo", state => {
    spend(edit state, 5)
    _ = state.entries.update("entry", entry => entry.recorded = stamp("cleo"))
  }) == rule

  spend(edit city, 5)
  expect broken_rule(city, "fay", state => {
    _ = state.entries.update("entry", entry => entry.description = "Something else")
  }) == rule
}

test "a closed year gets no new records or decisions" {
  var city = city_asked_for(5)
  city.years.put(2027, year_in(:closed))
  expect broken_rule(city, "fay", state => add_hold_alone(edit state, "hold", :restriction, 5))
    == "only finance keeps the books, and no record is lost"
  expect broken_rule(city, "fay", state => decide(edit state, :rejected, "fay"))
    == "a transfer's terms are fixed, and it's decided once"
}

test "no record can be backdated" {
  (city, yesterday) = (city_asked_for(5), Moment.epoch() - 24h)
  (by_finance, by_head) = (Stamp { by: "fay", at: yesterday }, Stamp { by: "pol", at: yesterday })
  expect broken_rule(city, "pol", state => {
    state.transfers.put("new", Transfer { ..request_for(5), requested: by_head })
  }) == "only a department's head asks to move its money"

  expect broken_rule(city, "fay", state => {
    apply(edit state)
    _ = state.transfers.update("t", row => row.decided = by_finance)
  }) == "a decision names who made it, and it was theirs to make"

  expect broken_rule(city, "fay", state => {
    add_hold_and_total(edit state, "hold", :commitment(none), 5)
    _ = state.holds.update("hold", row => row.recorded = by_finance)
  }) == "only finance keeps the books, and no record is lost"

  expect broken_rule(city, "fay", state => {
    spend(edit state, 5)
    _ = state.entries.update("entry", row => row.recorded = by_finance)
  }) == "only finance keeps the books, and no record is lost"
}

test "an account's figures add up its records" {
  kind: account.HoldKind = each(:commitment(none), :restriction)
  expect broken_rule(small_city(), "fay", state => add_hold_alone(edit state, "hold", kind, 5))
    == "an account's figures add up its records"
}

test "spending can't be taken back without a refund" {
  var city = small_city()
  spend(edit city, 5)
  expect broken_rule(city, "fay", state => state.entries.remove("entry"))
    == "only finance keeps the books, and no record is lost"
  expect broken_rule(city, "fay", state => state.accounts.put(fleet, account_of("police", 1000)))
    == "an account's figures add up its records"
}

test "only free money is newly spent, committed or restricted" {
  rule = "only free money is newly spent, committed or restricted"
  var city = small_city()
  expect broken_rule(city, "fay", state => {
    add_hold_and_total(edit state, "hold", :commitment(none), 1000.01)
  }) == rule

  add_hold_and_total(edit city, "hold", :restriction, 900)
  expect broken_rule(city, "fay", state => spend(edit state, 100)) == ""
  expect broken_rule(city, "fay", state => spend(edit state, 100.01)) == rule

  // Of this account's $1,000, $200 is committed and $200 is restricted.
  held = city_with_holds()
  expect broken_rule(held, "fay", state => add_hold_and_total(edit state, "new", :restriction, 600))
    == ""
  expect broken_rule(held, "fay", state => {
    add_hold_and_total(edit state, "new", :restriction, 600.01)
  }) == rule

  // The restriction also covers a commitment, which leaves $400 of it to use.
  add_hold_and_total(edit city, "contract", :commitment(none), 600)
  amount: values.PositiveAmount = each(400, 400.01)
  expect broken_rule(city, "fay", state => {
    add_entry(edit state, :expenditure, "hold", amount)
    adjust(edit state, "hold", -amount)
  }) == if amount == 400 { "" } else { rule }
}
