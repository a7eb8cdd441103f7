test "a record draws only on a hold in its own account" {
  rule = "a record draws only on a hold in its own account"
  var city = city_with_holds()
  expect broken_rule(city, "fay", state => add_entry(edit state, :release, none, 5)) == rule

  law = city.holds.get("law") else panic("it was just added")
  city.holds.insert("theirs", Hold { ..law, account: (2027, "trails") })
  for id in ["theirs", "missing"] {
    expect broken_rule(city, "fay", state => add_entry(edit state, :expenditure, id, 5)) == rule
  }

  for id in ["theirs", "missing", "contract"] {
    expect broken_rule(city, "fay", state => {
      add_hold_and_total(edit state, "new", :commitment(id), 5)
    }) == rule
  }
}

test "a hold doesn't change without a record, even if its account's figures still add up" {
  (city, id) = (city_with_holds(), each("contract", "law", "grant"))
  change: Dollars = each(-0.01, 0.01)
  expect broken_rule(city, "fay", state => adjust(edit state, id, change)) == remains_rule

  // This leaves the account as it was.
  expect broken_rule(city, "fay", state => {
    adjust(edit state, "grant", -5)
    adjust(edit state, "contract", 5)
  }) == remains_rule

  expect broken_rule(city, "fay", state => {
    add_hold_and_total(edit state, "new", :restriction, 5)
    adjust(edit state, "new", change)
  }) == remains_rule
}

test "an entry takes just its amount from its hold" {
  (kind, id) = (each(account.EntryKind.expenditure, :release), each("contract", "law"))
  taken: Dollars = each(0, 4.99, 5, 5.01)
  expect broken_rule(city_with_holds(), "fay", state => {
    add_entry(edit state, kind, id, 5)
    adjust(edit state, id, -taken)
  }) == if taken == 5 { "" } else { remains_rule }
}

test "a commitment takes just its amount from its restriction" {
  taken: Dollars = each(0, 4.99, 5, 5.01)
  expect broken_rule(city_with_holds(), "fay", state => {
    add_hold_and_total(edit state, "new", :commitment("law"), 5)
    adjust(edit state, "law", -taken)
  }) == if taken == 5 { "" } else { remains_rule }
}

test "a restriction gets back what's released from its commitment, and not what's paid" {
  kind = each(account.EntryKind.expenditure, :release)
  returned: Dollars = each(0, 4.99, 5, 5.01)
  is_right = returned == if kind is :release { 5 } else { 0 }
  expect broken_rule(city_with_holds(), "fay", state => {
    add_entry(edit state, kind, "grant", 5)
    adjust(edit state, "grant", -5)
    adjust(edit state, "law", returned)
  }) == if is_right { "" } else { remains_rule }
}

// `holds_add_up` refuses these changes first, so this rule is asked by itself.
test "only a release frees held money, and a canceled contract's restricted money stays restricted" {
  (before, id) = (city_with_holds(), each("contract", "law", "grant"))
  var after = copy before
  adjust(edit after, id, -5)
  expect not frees_only_released_money(before, after)

  add_entry(edit after, :release, id, 5)
  expect frees_only_released_money(before, after) == (id != "grant")
  if id == "grant" {
    adjust(edit after, "law", 5)
    expect frees_only_released_money(before, after)
  }

  var elsewhere = copy after
  _ = elsewhere.entries.update("entry", entry => entry.account = (2027, "trails"))
  if id != "grant" { expect not frees_only_released_money(before, elsewhere) }

  adjust(edit after, id, -0.01)
  expect not frees_only_released_money(before, after)
}
