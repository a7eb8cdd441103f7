test "only finance names a fund or a department, and none is removed" {
  (city, rule) = (small_city(), "only finance names a fund or a department, and none is removed")
  expect broken_rule(city, "fay", state => state.funds.put("gas", Fund { name: "Gas" })) == ""
  expect broken_rule(city, "cleo", state => state.funds.put("gas", Fund { name: "Gas" })) == rule
  expect broken_rule(city, "fay", state => state.departments.remove("parks")) == rule
}

test "an adopted year keeps its policy, and never goes back" {
  (city, rule) = (small_city(), "an adopted year keeps its policy, and never goes back")
  expect broken_rule(city, "ADMIN", state => state.years.put(2028, year_in(:draft, 5))) == ""
  expect broken_rule(city, "ADMIN", state => state.years.put(2027, year_in(:open, 5))) == rule
  expect broken_rule(city, "ADMIN", state => state.years.put(2027, year_in(:draft))) == rule
  expect broken_rule(city, "ADMIN", state => state.years.put(2026, year_in(:open))) == rule
  expect broken_rule(city, "ADMIN", state => state.years.remove(2027)) == rule
  expect broken_rule(city, "ADMIN", state => state.years.put(2029, year_in(:open))) == rule
}

test "a year opens only with a quorum that its council can meet" {
  rule = "a year opens only with a quorum that its council can meet"
  var city = small_city()
  _ = city.people.update("m3", member => member.token_hash = none)
  expect broken_rule(city, "ADMIN", state => state.years.put(2028, year_in(:open))) == ""

  _ = city.people.update("m2", member => member.token_hash = none)
  city.people.insert("m4", successor_of("m0", "m0"))
  expect broken_rule(city, "ADMIN", state => state.years.put(2028, year_in(:open))) == rule
  expect broken_rule(city, "ADMIN", state => state.years.put(2027, year_in(:closed))) == ""

  city.people.insert("m5", successor_of("m2", "m2"))
  expect broken_rule(city, "ADMIN", state => state.years.put(2028, year_in(:open))) == ""
}

test "only finance enters the budget, and it is fixed once adopted" {
  (city, rule) = (small_city(), "only finance enters the budget, and it is fixed once adopted")
  (larger, moved) = (account_of("police", 2000), account_of("parks", 1000))
  expect broken_rule(city, "fay", state => state.accounts.put((2028, "fleet"), larger)) == ""
  expect broken_rule(city, "cleo", state => state.accounts.put((2028, "fleet"), larger)) == rule

  (empty, regrouped) =
    (account_of("police", 0), Account { ..account_of("police", 1000), fund: "gas" })
  expect broken_rule(city, "fay", state => state.accounts.put((2027, "new"), empty)) == ""
  expect broken_rule(city, "cleo", state => state.accounts.put((2027, "new"), empty)) == rule

  year = each(2026, 2027)
  expect broken_rule(city, "fay", state => state.accounts.put((year, "fleet"), larger)) == rule
  expect broken_rule(city, "fay", state => state.accounts.put((year, "fleet"), moved)) == rule
  expect broken_rule(city, "fay", state => state.accounts.put((year, "fleet"), regrouped)) == rule
  expect broken_rule(city, "fay", state => state.accounts.put((year, "new"), larger)) == rule
  expect broken_rule(city, "fay", state => state.accounts.remove((year, "fleet"))) == rule
}
