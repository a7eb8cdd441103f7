const source_rule = "a refund goes back where its money came from"

// What can be wrong with the expenditure that a refund names.
type PaymentFault = missing | is_release | other_account

// What can be wrong with the commitment that a refund makes.
type CommitmentFault = nothing | unmarked | restricted | other_description | larger_amount

test "an expenditure's refunds are in its account, and never add up to more than its amount" {
  rule = "an expenditure's refunds are in its account, and never add up to more than its amount"
  var city = small_city()
  _ = city.accounts.update(fleet, account => account.spent = 100)
  pay(edit city, none)
  refund(edit city, none, 20, "earlier")
  expect broken_rule(city, "fay", state => refund(edit state, none, 30)) == ""
  expect broken_rule(city, "fay", state => refund(edit state, none, 30.01)) == rule
  expect broken_rule(city, "fay", state => {
    refund(edit state, none, 30)
    refund(edit state, none, 0.01, "another")
  }) == rule

  match each(PaymentFault.all) {
    :missing => city.entries.remove(payment)
    :is_release => _ = city.entries.update(payment, entry => entry.kind = :release)
    :other_account => _ = city.entries.update(payment, entry => entry.account = (2027, "trails"))
  }

  expect broken_rule(city, "fay", state => refund(edit state, none, 5)) == rule
}

test "a refund takes just its amount out of what's spent, and gives its hold just that" {
  var city = city_with_holds()
  (id, slip): (Text, Dollars) = (each("contract", "law", "grant"), each(-0.01, 0.01))
  pay(edit city, id)
  expect broken_rule(city, "fay", state => {
    refund(edit state, id, 5)
    _ = state.accounts.update(fleet, account => account.spent += slip)
  }) == "an account's figures add up its records"

  expect broken_rule(city, "fay", state => {
    refund(edit state, id, 5)
    adjust(edit state, id, slip)
  }) == remains_rule
}

test "a refund goes back where its money came from, and frees none that was held" {
  var city = city_with_carried_money()
  sources: [Text?; 4] = [none, "contract", "law", "grant"]
  (from, to) = (each(sources), each(sources))
  pay(edit city, from)
  expect broken_rule(city, "fay", state => refund(edit state, to, 5))
    == if to == from { "" } else { source_rule }

  // `refunds_go_back` refuses the change first, so these two rules are asked by themselves.
  var after = copy city
  refund(edit after, to, 5)
  is_harmless = from is none or to is not none
  expect frees_only_released_money(city, after) == is_harmless
  expect carried_money_stays_unavailable(city, after) == is_harmless
}

test "a refund of what was paid before a contract was restricted goes to a commitment like it" {
  var city = city_with_carried_money()
  pay(edit city, "contract")
  cover(edit city, "contract", 50)
  expect broken_rule(city, "fay", state => refund(edit state, "contract", 5)) == source_rule

  fault = each(CommitmentFault.all)
  expect broken_rule(city, "fay", state => {
    add_hold_and_total(edit state, "reopened", :commitment(none), 5)
    adjust(edit state, "reopened", -5)
    mark_carried(edit state, "reopened")
    refund(edit state, "reopened", 5)
    _ = state.holds.update("reopened", hold => match fault {
      :nothing => {}
      :unmarked => hold.has_carried_money = false
      :restricted => hold.kind = :commitment("new")
      :other_description => hold.description = "Something else"
      :larger_amount => hold.amount += 0.01
    })
  }) == if fault is :nothing { "" } else { source_rule }
}
