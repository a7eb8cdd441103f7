test "a hold keeps its kind, except that a new restriction may cover an unrestricted contract" {
  rule = "a hold keeps its kind, except that a new restriction may cover an unrestricted contract"
  var city = city_with_holds()
  adjust(edit city, "contract", -40)
  amount: values.PositiveAmount = each(59.99, 60, 60.01, 100)
  expect broken_rule(city, "fay", state => cover(edit state, "contract", amount))
    == if amount == 60 { "" } else { rule }
  expect broken_rule(city, "fay", state => cover(edit state, "grant", 100)) == rule
  expect broken_rule(city, "fay", state => {
    cover(edit state, "contract", 60)
    _ = state.holds.update("new", hold => hold.account = (2027, "trails"))
  }) == rule

  expect broken_rule(city, "fay", state => {
    cover(edit state, "contract", 60)
    adjust(edit state, "new", 0.01)
  }) == remains_rule

  add_hold_and_total(edit city, "equal", :restriction, 60)
  (id, source): (Text, Text?) = each(("grant", none), ("contract", "equal"))
  expect broken_rule(city, "fay", state => {
    _ = state.holds.update(id, hold => hold.kind = :commitment(source))
  }) == rule
}

// Of the account's $1,000, $300 is under a law, and a third of that is committed.
// `uses_only_free_money` refuses this change first, so this rule is asked by itself.
test "money isn't restricted once it's spent, or twice" {
  var city = city_with_holds()
  spend(edit city, 50)
  amount: values.PositiveAmount = each(350, 350.01)
  var after = copy city
  add_hold_and_total(edit after, "new", :restriction, 300)
  add_hold_and_total(edit after, "another", :restriction, amount)
  expect restricts_money_once(city, after) == (amount == 350)
}

test "a refund to an account that's over-restricted restricts no more than it puts back" {
  var city = city_with_holds()
  add_hold_and_total(edit city, "older", :restriction, 1000)
  pay(edit city, "law")
  var after = copy city
  refund(edit after, "law", 5)
  expect restricts_money_once(city, after)
  adjust(edit after, "law", 0.01)
  expect not restricts_money_once(city, after)
}

// The account has $1,000. "law" has $200 left and $200 is committed, so "new" has $600 to use.
test "a restriction never uses another's money" {
  var city = city_with_holds()
  add_hold_and_total(edit city, "new", :restriction, 700)
  _ = city.holds.update("new", hold => hold.has_own_money = false)
  if each(true, false) {
    _ = city.holds.update("law", hold => hold.has_own_money = false)
  }

  (is_spent, amount): (Bool, values.PositiveAmount) = (each(true, false), each(600, 600.01))
  expect broken_rule(city, "fay", state => {
    adjust(edit state, "new", -amount)
    if is_spent {
      add_entry(edit state, :expenditure, "new", amount)
    } else {
      add_hold_and_total(edit state, "order", :commitment("new"), amount)
    }
  }) == if amount == 600 { "" } else { "a restriction never uses another's money" }
}
