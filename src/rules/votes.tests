// What can be wrong with a vote's two roll calls, of which the second is new.
type RollCallFault =
  | new_one_missing
  | old_one_removed
  | old_one_changed
  | member_left_out
  | unsorted
  | wrong_recorder
  | backdated

fn pass_with(edit state: State, present: [Text], in_favor: [Text]) {
  set_vote(edit state, present, in_favor)
  apply(edit state, "cleo")
}

test "the clerk records attendance, and members cast their own ballots" {
  rule = "the clerk records attendance, and members cast their own ballots"
  var city = city_asked_for(500)
  expect broken_rule(city, "cleo", state => call_roll(edit state, ["m0"])) == ""
  expect broken_rule(city, "m0", state => set_vote(edit state, ["m0"], [])) == rule
  expect broken_rule(city, "pol", state => set_vote(edit state, [], [])) == rule

  present: List<Text> = ["m0", "m1"]
  set_vote(edit city, present, ["m1"])
  expect broken_rule(city, "m0", state => set_vote(edit state, present, ["m0", "m1"])) == ""
  expect broken_rule(city, "cleo", state => set_vote(edit state, present, ["m0", "m1"])) == rule
  expect broken_rule(city, "m1", state => set_vote(edit state, present, ["m0", "m1"])) == rule
  expect broken_rule(city, "m2", state => set_vote(edit state, ["m0", "m1", "m2"], ["m1", "m2"]))
    == rule
  expect broken_rule(city, "cleo", state => set_vote(edit state, present, [])) == rule
  expect broken_rule(city, "cleo", state => state.transfers.put("t", request_for(500))) == rule

  _ = city.people.update("m0", member => member.token_hash = none)
  expect broken_rule(city, "m0", state => set_vote(edit state, present, ["m0", "m1"])) == rule
}

test "a member who has voted stays present" {
  rule = "a member who has voted stays present"
  everyone: List<Text> = ["m0", "m1", "m2", "m3"]
  var city = city_asked_for(500)
  set_vote(edit city, everyone, everyone)
  if each(true, false) {
    _ = city.people.update("m3", member => member.token_hash = none)
  }

  expect broken_rule(city, "cleo", state => {
    apply(edit state, "cleo")
    set_vote(edit state, everyone[..3], everyone)
  }) == rule
}

test "no seat counts twice in a vote" {
  var city = city_asked_for(500)
  city.people.insert("m4", successor_of("m0", "m0"))
  city.people.insert("m5", successor_of("m4", "m0"))
  expect broken_rule(city, "cleo", state => call_roll(edit state, ["m1", "m5"])) == ""

  present: List<Text> = each(["m0", "m4"], ["m0", "m1", "m5"], ["m4", "m5"])
  expect broken_rule(city, "cleo", state => call_roll(edit state, present))
    == "no seat counts twice in a vote"
}

test "only its vote ends a request that has a ballot" {
  rule = "only its vote ends a request that has a ballot"
  var city = city_asked_for(500)
  set_vote(edit city, ["m0"], [])
  expect broken_rule(city, "pol", state => decide(edit state, :withdrawn, "pol")) == ""
  set_vote(edit city, ["m0"], ["m0"])
  expect broken_rule(city, "pol", state => decide(edit state, :withdrawn, "pol")) == rule
  expect broken_rule(city, "ADMIN", state => close_with_expiry(edit state)) == rule
}

test "a vote needs a quorum, and the city's majority decides it" {
  rule = "a vote needs a quorum, and the city's majority decides it"
  var city = city_asked_for(500)
  set_vote(edit city, ["m0", "m1", "m2"], ["m0", "m1"])
  expect broken_rule(city, "cleo", state => apply(edit state, "cleo")) == ""
  expect broken_rule(city, "cleo", state => decide(edit state, :defeated, "cleo")) == rule
  expect broken_rule(city, "fay", state => apply(edit state, "fay"))
    == "a decision names who made it, and it was theirs to make"

  present: List<Text> =
    each(["m0", "m1"], ["m0", "m1", "fay"], ["m0", "m1", "m2", "m3"], ["m1", "m2", "m3"])
  set_vote(edit city, present, present.filter(member => member is "m0" | "m1"))
  expect broken_rule(city, "cleo", state => apply(edit state, "cleo")) == rule
}

test "exactly two thirds is at least two thirds, and isn't more" {
  comparison = each(policy.Comparison.all)
  var city = city_asked_for(500)
  majority = policy.Majority { comparison, numerator: 2, denominator: 3 }
  _ = city.years.update(2027, year => year.policy.majority = majority)
  set_vote(edit city, ["m0", "m1", "m2"], ["m0", "m1"])
  expect broken_rule(city, "cleo", state => apply(edit state, "cleo"))
    == if comparison is :at_least {
      ""
    } else {
      "a vote needs a quorum, and the city's majority decides it"
    }
}

test "a transfer isn't defeated while those who haven't voted could pass it" {
  var city = city_asked_for(500)
  set_vote(edit city, ["m0", "m1", "m2", "m3"], ["m0", "m1"])
  edit_vote(edit city, vote => vote.ballots["m2"] = :no)
  expect broken_rule(city, "cleo", state => decide(edit state, :defeated, "cleo"))
    == "a transfer isn't defeated while those who haven't voted could pass it"

  last: transfer.Choice = each(:no, :abstain)
  edit_vote(edit city, vote => vote.ballots["m3"] = last)
  expect broken_rule(city, "cleo", state => decide(edit state, :defeated, "cleo")) == ""
}

test "attendance lists members, and closing a vote drops only those who have left the council" {
  rule = "attendance lists members, and closing a vote drops only those who have left the council"
  var city = city_asked_for(500)
  expect broken_rule(city, "cleo", state => set_vote(edit state, ["m0", "fay"], [])) == rule

  // Three members would pass this, and four would tie.
  in_favor: List<Text> = ["m0", "m1"]
  three: List<Text> = ["m0", "m1", "m2"]
  recorded: List<Text> = each(["m0", "m1"], ["m0", "m1", "m2", "m3"])
  set_vote(edit city, recorded, in_favor)
  expect broken_rule(city, "cleo", state => pass_with(edit state, three, in_favor)) == rule

  _ = city.people.update("m3", member => member.token_hash = none)
  expect broken_rule(city, "cleo", state => pass_with(edit state, three, in_favor))
    == if recorded.has("m3") { "" } else { rule }
}

test "each attendance adds a true roll call, and none is changed or removed" {
  rule = "each attendance adds a true roll call, and none is changed or removed"
  var city = city_asked_for(500)
  call_roll(edit city, ["m0"])
  expect broken_rule(city, "cleo", state => call_roll(edit state, ["m0", "m1"])) == ""
  expect broken_rule(city, "m0", state => call_roll(edit state, ["m0"], "m0")) == rule

  fault = each(RollCallFault.all)
  expect broken_rule(city, "cleo", state => {
    call_roll(edit state, ["m0", "m1"])
    edit_vote(edit state, vote => match fault {
      :new_one_missing => vote.roll_calls.truncate(1)
      :old_one_removed => vote.roll_calls.remove_range(0, 1)
      :old_one_changed => vote.roll_calls[0].present.clear()
      :member_left_out => vote.roll_calls[1].present.truncate(1)
      :unsorted => vote.roll_calls[1].present.reverse()
      :wrong_recorder => vote.roll_calls[1].recorded.by = "fay"
      :backdated => vote.roll_calls[1].recorded.at -= 24h
    })
  }) == rule
}

test "a vote goes past 100 roll calls only to gain a quorum" {
  rule = "a vote goes past 100 roll calls only to gain a quorum"
  three: List<Text> = ["m0", "m1", "m2"]
  var city = city_asked_for(500)
  for _ in 0..99 { call_roll(edit city, three) }
  expect broken_rule(city, "cleo", state => call_roll(edit state, three)) == ""
  call_roll(edit city, three)
  expect broken_rule(city, "cleo", state => call_roll(edit state, three)) == rule

  _ = city.people.update("m2", member => member.token_hash = none)
  expect broken_rule(city, "cleo", state => call_roll(edit state, ["m0", "m1"])) == rule
  expect broken_rule(city, "cleo", state => call_roll(edit state, ["m0", "m1", "m3"])) == ""
}

test "a transfer that the council passes is applied if its money is free" {
  var city = city_asked_for(500)
  set_vote(edit city, ["m0", "m1", "m2"], ["m0", "m1"])
  spend(edit city, 200)
  add_hold_and_total(edit city, "hold", :commitment(none), 200)
  add_hold_and_total(edit city, "law", :restriction, 100)
  expect broken_rule(city, "cleo", state => decide(edit state, :unfunded, "cleo"))
    == "a transfer that the council passes is applied if its money is free"

  adjust(edit city, "law", 0.01)
  expect broken_rule(city, "cleo", state => decide(edit state, :unfunded, "cleo")) == ""
}
