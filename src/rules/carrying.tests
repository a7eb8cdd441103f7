import ../carry

// What can be wrong with a hold that was carried.
type CarryFault =
  | larger_amount
  | less_remaining
  | other_description
  | other_fund
  | same_year
  | no_original
  | under_old_restriction
  | other_kind

type NewHold = law_over_contract | commitment_from_law | free_commitment | free_restriction

fn city_at_year_end() -> State {
  var city = city_with_holds()
  city.years.put(2028, year_in(:open))
  city
}

fn carry_and_close(edit state: State) {
  var tx = saved_state.fake_tx("ADMIN", Moment.epoch(), admin_role)
  carry.into_next_year(edit state, edit tx, 2027, Map()) catch _ {
    panic("nothing stands in the way")
  }

  state.years.put(2027, year_in(:closed))
}

fn carried_id(state: State, original: Str) -> Text {
  (state.holds.find(it => it.carried_from, original) else panic("it has been carried")).0
}

test "a close changes holds only by carrying them as they are, and nothing else carries one" {
  rule = "a close changes holds only by carrying them as they are, and nothing else carries one"
  var city = city_at_year_end()
  _ = city.accounts.update((2028, "trails"), account => account.fund = "gas")
  expect broken_rule(city, "ADMIN", state => carry_and_close(edit state)) == ""
  expect broken_rule(city, "ADMIN", state => {
    carry_and_close(edit state)
    state.years.put(2027, year_in(:open))
  }) == rule

  // Other rules refuse some of these first, so this rule is asked by itself.
  var after = copy city
  carry_and_close(edit after)
  (original, fault) = (each("contract", "law", "grant"), each(CarryFault.all))
  _ = after.holds.update(carried_id(after, original), hold => match fault {
    :larger_amount => hold.amount += 0.01
    :less_remaining => hold.remaining -= 0.01
    :other_description => hold.description = "Something else"
    :other_fund => hold.account = (2028, "trails")
    :same_year => hold.account = fleet
    :no_original => hold.carried_from = none
    :under_old_restriction => hold.kind = :commitment("law")
    :other_kind => hold.kind = if original == "contract" { :restriction } else { :commitment(none) }
  })

  expect not carries_holds_as_they_are(city, after, true)
}

test "what's carried in is what was carried out, and all of it is held" {
  city = city_at_year_end()
  (taken, given): (values.Total, values.Total) = each((0, 1), (1, 0), (1, 1))
  is_close = each(true, false)
  expect broken_rule(city, "ADMIN", state => {
    if is_close { carry_and_close(edit state) }
    _ = state.accounts.update(fleet, account => account.carried_out += taken)
    _ = state.accounts.update((2028, "fleet"), account => account.carried_in += given)
  })
    == if is_close and given == 0 {
      "what's carried in is what was carried out"
    } else {
      "only a close carries money, and all that it carries in is held"
    }
}

test "a close leaves nothing behind" {
  rule = "a close leaves nothing behind"
  expect broken_rule(city_asked_for(5), "ADMIN", state => state.years.put(2027, year_in(:closed)))
    == rule

  city = city_at_year_end()
  expect broken_rule(city, "ADMIN", state => state.years.put(2027, year_in(:closed))) == rule

  var after = copy city
  carry_and_close(edit after)
  after.holds.remove(carried_id(after, each("contract", "law", "grant")))
  expect not leaves_nothing_behind(city, after)
}

test "money is marked as carried just if it is, whichever hold it comes under" {
  rule = "money is marked as carried just if it is, whichever hold it comes under"
  (is_carried, is_marked, added) = (each(true, false), each(true, false), each(NewHold.all))
  has_carried_money = is_carried and added is :law_over_contract | :commitment_from_law
  city = if is_carried { city_with_carried_money() } else { city_with_holds() }
  expect broken_rule(city, "fay", state => {
    match added {
      :law_over_contract => cover(edit state, "contract", 100)
      :commitment_from_law => {
        add_hold_and_total(edit state, "new", :commitment("law"), 5)
        adjust(edit state, "law", -5)
      }
      :free_commitment => add_hold_and_total(edit state, "new", :commitment(none), 5)
      :free_restriction => add_hold_and_total(edit state, "new", :restriction, 5)
    }

    if is_marked { mark_carried(edit state, "new") }
  }) == if is_marked == has_carried_money { "" } else { rule }
}

test "carried money never becomes available, and no other money lapses" {
  (is_carried, id) = (each(true, false), each("contract", "law", "grant"))
  city = if is_carried { city_with_carried_money() } else { city_with_holds() }
  lapsed: Dollars = each(0, 4.99, 5, 5.01)
  due: Dollars = if is_carried and id != "grant" { 5 } else { 0 }
  expect broken_rule(city, "fay", state => {
    add_entry(edit state, :release, id, 5)
    adjust(edit state, id, -5)
    if id == "grant" { adjust(edit state, "law", 5) }
    _ = state.accounts.update(fleet, account => account.lapsed += lapsed)
  })
    == if lapsed < due {
      "carried money never becomes available"
    } else if lapsed > due {
      "what lapses is exactly the carried money that's released"
    } else {
      ""
    }
}
