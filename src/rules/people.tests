test "only the administrator changes people and years" {
  city = small_city()
  expect broken_rule(city, "ADMIN", state => state.people.put("cleo", person(:clerk, "9"))) == ""
  expect broken_rule(city, "fay", state => state.people.put("cleo", person(:clerk, "9")))
    == "only the administrator changes people and years"
  expect broken_rule(city, "fay", state => state.years.put(2028, year_in(:open)))
    == "only the administrator changes people and years"
}

test "an id always means the same person and role" {
  (city, rule) = (small_city(), "an id always means the same person and role")
  expect broken_rule(city, "ADMIN", state => state.people.remove("cleo")) == rule
  expect broken_rule(city, "ADMIN", state => state.people.put("fay", person(:clerk, "1"))) == rule
}

test "a successor shares their predecessor's seat, for good" {
  var city = small_city()
  city.people.insert("m4", successor_of("m0", "m0"))
  expect broken_rule(city, "ADMIN", state => state.people.put("m5", successor_of("m4", "m0"))) == ""
  expect broken_rule(city, "ADMIN", state => state.people.put("m4", successor_of("m1", "m1")))
    == "an id always means the same person and role"

  askew = each(
    successor_of("m4", "m4"),
    successor_of("m4", "m0", :clerk),
    successor_of("cleo", "cleo"),
    successor_of("m5", "m5"),
  )

  expect broken_rule(city, "ADMIN", state => state.people.put("m5", askew))
    == "a successor shares their predecessor's seat"
}
