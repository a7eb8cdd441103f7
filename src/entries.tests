import tasks
import server/scenarios { Reply, kill, start }
import ./city { City, act, admin, close_year, open_city, open_large_city, refusal, two_years }
import ./city { with_amount, with_server }

with scenarios

test "spending can't use money that's tied up, unless it names the hold" {
  with_server(() => {
    city = open_city()
    hold = if each(true, false) {
      city.commit("fleet", "700")
    } else {
      city.restrict("fleet", "700")
    }

    id = hold.text_at("id")
    expect refusal(city.spend("fleet", "300.01")) == "409 not_enough_money"
    expect refusal(city.spend("fleet", "700.01", id)) == "409 not_enough_money"
    expect refusal(city.spend("trails", "1", id)) == "422 unknown_hold"

    expect city.spend("fleet", "500", id).status() == 201
    expect city.spend("fleet", "100").status() == 201
    expect city.figure("fleet", "spent") == "600.00"
      and city.figure("fleet", "available") == "200.00"
    expect city.clerk.get("/years/2027/accounts/fleet/holds").json_at("items.0.remaining")
      == "200.00"
    expect city.clerk.get("/years/2027/accounts/fleet/entries").text_at("items.0.hold") == id
    expect refusal(city.restrict("fleet", "400.01")) == "409 not_enough_money"
  })
}

test "a release frees only what's left of a hold" {
  with_server(() => {
    city = open_city()
    contract = city.commit("fleet", "700").text_at("id")
    _ = city.spend("fleet", "500", contract)
    expect refusal(city.release("fleet", "200.01", contract)) == "409 not_enough_money"
    expect city.release("fleet", "200", contract).text_at("recorded.by") == "fay"
    expect refusal(city.release("fleet", "200", contract)) == "409 not_enough_money"
    expect city.figure("fleet", "available") == "500.00"
  })
}

test "canceling a contract doesn't free the restricted money that it used" {
  with_server(() => {
    city = open_city()
    grant = city.restrict("training", "900").text_at("id")
    contract = city.commit("training", "900", grant).text_at("id")
    expect city.release("training", "900", contract).status() == 201
    expect city.figure("training", "restricted") == "900.00"

    expect city.release("training", "900", grant).status() == 201
    expect city.figure("training", "available") == "1000.00"
  })
}

test "restricted money stays put while its contract is paid, canceled and transferred at once" {
  with_server(() => {
    city = open_city()
    id = city.ask(city.police, "training", "trails", "50")
    grant = city.restrict("training", "1000").text_at("id")
    contract = city.commit("training", "1000", grant).text_at("id")
    (paid, released, approved) = simulate(
      only: [],
      () => tasks.all(
        () => city.spend("training", "600", contract).status(),
        () => city.release("training", "600", contract).status(),
        () => act(city.finance, id, "approve").status(),
      ),
    )

    expect (paid, released, approved) is (201, 409, 409) | (409, 201, 409)
    expect city.figure("training", "restricted") == if released == 201 { "600.00" } else { "0.00" }
    expect city.figure("training", "committed") == "400.00"
      and city.figure("training", "available") == "0.00"
  })
}

test "a head can't release a hold or record spending" {
  with_server(() => {
    city = open_city()
    body =
      with_amount("1", [("description", "Mine"), ("hold", city.commit("fleet", "5").text_at("id"))])
    route = each("releases", "expenditures")
    expect refusal(city.police.post("/years/2027/accounts/fleet/{route}", body)) == "403 wrong_role"
  })
}

test "refunds take back an expenditure, up to its amount" {
  with_server(() => {
    city = open_large_city()
    spent = city.spend("fleet", "12000")
    expect spent.json_at("refunded") == "0.00"

    paid = spent.text_at("id")
    refunded = city.refund("fleet", "10800", paid)
    expect refunded.status() == 201 and refunded.text_at("kind") == "refund"
    expect refunded.text_at("expenditure") == paid and refunded.json_at("amount") == "10800.00"
    expect refunded.text_at("description") == "An overcharge"
    expect refunded.text_at("recorded.by") == "fay"
    expect refunded.text_at("recorded.at").starts_with("2027-03-01T09:")
    if each(true, false) {
      kill()
      start([])
    }

    city.expect_figures("fleet", [
      ("appropriation", 100_000),
      ("spent", 1200),
      ("available", 98_800),
    ])
    expect admin().get("/years/2027/budget").json_at("balance.spent") == "1200.00"
    listed = admin().get("/years/2027/accounts/fleet/entries")
    expect listed.int_at("items.size") == 2 and listed.json_at("items.1") == refunded.body
    expect listed.json_at("items.0.amount") == "12000.00"
    expect listed.json_at("items.0.refunded") == "10800.00"

    refused = city.refund("fleet", "1200.01", paid)
    expect refusal(refused) == "409 over_refunded"
    expect refused.text_at("message") == "only 1200.00 is left of that expenditure"
    expect city.refund("fleet", "1200", paid).status() == 201
    city.expect_figures("fleet", [("spent", 0), ("available", 100_000)])
    expect refusal(city.refund("fleet", "0.01", paid)) == "409 over_refunded"
  })
}

test "refunded money can be transferred" {
  with_server(() => {
    city = open_large_city()
    id = city.ask(city.police, "fleet", "overtime", "20000")
    paid = city.spend("fleet", "90000").text_at("id")
    expect refusal(act(city.finance, id, "approve")) == "409 not_enough_money"
    expect city.refund("fleet", "10000", paid).status() == 201
    expect act(city.finance, id, "approve").text_at("status") == "applied"
    city.expect_figures("fleet", [("appropriation", 80_000), ("spent", 80_000), ("available", 0)])
    expect city.transferred("police") == "20000.00"
  })
}

test "only finance records a refund, and only of one of that account's expenditures" {
  with_server(() => {
    city = open_city()
    paid = city.spend("fleet", "500").text_at("id")
    refunded = city.refund("fleet", "100", paid).text_at("id")
    released = city.release("fleet", "5", city.commit("fleet", "5").text_at("id")).text_at("id")
    for id in [refunded, released, "nope", "x".repeat(100_000)] {
      expect refusal(city.refund("fleet", "1", id)) == "422 unknown_expenditure"
    }

    expect refusal(city.refund("overtime", "1", paid)) == "422 unknown_expenditure"
    expect city.refund("missing", "1", paid).status() == 404
    as_head = City { ..city, finance: city.police }
    expect refusal(as_head.refund("fleet", "1", paid)) == "403 wrong_role"
    for amount in ["0", "-1", "0.001"] { expect city.refund("fleet", amount, paid).status() == 400 }
    expect city.refund("fleet", "1", "").status() == 400
    expect city.figure("fleet", "spent") == "400.00"
  })
}

test "refunds that arrive together never add up to more than their expenditure" {
  set_time_limit(120s)
  with_server(() => {
    city = open_city()
    paid = city.spend("fleet", "1000").text_at("id")
    replies = simulate(only: [], () => tasks.map_index(20, _ => city.refund("fleet", "100", paid)))
    refused = replies.filter(it => it.status() != 201)
    expect refused.size == 10 and refused.all(it => refusal(it) == "409 over_refunded")
    expect city.figure("fleet", "spent") == "0.00"
  })
}

test "a refund that's retried is recorded once" {
  with_server(() => {
    city = open_city()
    paid = city.spend("fleet", "1000").text_at("id")
    retrying = City { ..city, finance: city.finance.with_header("idempotency-key", "one-refund") }
    for _ in 0..2 { expect retrying.refund("fleet", "100", paid).status() == 201 }
    expect city.figure("fleet", "spent") == "900.00"
  })
}

test "a closed year's expenditure can't be refunded, in that year or the next" {
  with_server(() => {
    (city, next) = two_years()
    paid = city.spend("fleet", "500").text_at("id")
    expect close_year(2027).status() == 200
    expect refusal(city.refund("fleet", "500", paid)) == "409 wrong_phase"
    expect refusal(city.refund("fleet", "500", "nope")) == "409 wrong_phase"
    expect refusal(next.refund("fleet", "500", paid)) == "422 unknown_expenditure"
  })
}

// These are in the order that the test makes them.
type Payer = law | contract_under_law | other_contract

test "a refund goes back to the hold that paid, even if the rest of that was released" {
  with_server(() => {
    city = open_city()
    law = city.restrict("fleet", "600").text_at("id")
    ids = [
      law,
      city.commit("fleet", "300", law).text_at("id"),
      city.commit("fleet", "300").text_at("id"),
    ]
    at = Int(each(Payer.all))
    paid = city.spend("fleet", "200", ids[at]).text_at("id")
    expect city.release("fleet", "100", ids[at]).status() == 201

    available = city.figure("fleet", "available")
    expect city.refund("fleet", "150", paid).text_at("hold") == ids[at]
    expect city.holds_of("fleet").json_at("items.{at}.remaining") == "150.00"
    expect city.figure("fleet", "spent") == "50.00"
      and city.figure("fleet", "available") == available
    expect city.spend("fleet", "150", ids[at]).status() == 201
  })
}

test "carried money that's spent and refunded still never becomes available" {
  with_server(() => {
    (city, next) = two_years()
    _ = if each(true, false) { city.commit("fleet", "500") } else { city.restrict("fleet", "500") }
    expect close_year(2027).status() == 200
    carried = next.holds_of("fleet").text_at("items.0.id")
    paid = next.spend("fleet", "500", carried).text_at("id")
    expect next.refund("fleet", "500", paid).status() == 201
    next.expect_figures("fleet", [("spent", 0), ("lapsed", 0), ("available", 80_000)])
    expect next.release("fleet", "500", carried).status() == 201
    next.expect_figures("fleet", [("lapsed", 500), ("available", 80_000)])
  })
}

test "a restriction over a contract gets no refund of what was paid before it" {
  with_server(() => {
    (city, next) = two_years()
    is_carried = each(true, false)
    _ = if is_carried { city.commit("fleet", "1000") } else { next.commit("fleet", "1000") }
    expect close_year(2027).status() == 200
    contract = next.holds_of("fleet").text_at("items.0.id")
    paid_before = next.spend("fleet", "400", contract).text_at("id")
    kill()
    scenarios.move_clock(-1h)
    start([])
    expect next.restrict("fleet", "600", contract).status() == 201
    paid_after = next.spend("fleet", "500", contract).text_at("id")

    reopened = next.refund("fleet", "400", paid_before).text_at("hold")
    expect next.refund("fleet", "500", paid_after).text_at("hold") == contract
    expect next.holds_of("fleet").text_at("items.2.description") == "A contract"
    next.expect_figures("fleet", [("spent", 0), ("committed", 1000), ("lapsed", 0)])
    expect refusal(next.spend("fleet", "600.01", contract)) == "409 not_enough_money"

    expect next.release("fleet", "600", contract).status() == 201
    expect next.release("fleet", "400", reopened).status() == 201
    lapsed = if is_carried { 400 } else { 0 }
    next.expect_figures("fleet", [("restricted", 600), ("committed", 0), ("lapsed", lapsed)])
  })
}

// Asks for too much in each of finance's five ways, and names a record that doesn't exist.
fn name_nothing(city: City, account: Str) -> List<Reply> {
  [
    city.commit(account, "200000", "nope"),
    city.restrict(account, "200000", "nope"),
    city.spend(account, "200000", "nope"),
    city.release(account, "200000", "nope"),
    city.refund(account, "200000", "nope"),
  ]
}

test "the books refuse a role, then a phase, then an account, and then the record that's named" {
  with_server(() => {
    city = open_large_city()
    draft = city.draft_year(2028, [])
    as_clerk = City { ..draft, finance: city.clerk }
    for reply in name_nothing(as_clerk, "nope") { expect refusal(reply) == "403 wrong_role" }
    for reply in name_nothing(draft, "nope") { expect refusal(reply) == "409 wrong_phase" }
    for reply in name_nothing(city, "nope") { expect reply.status() == 404 }

    replies = name_nothing(city, "fleet")
    for reply in replies[..4] { expect refusal(reply) == "422 unknown_hold" }
    expect refusal(replies[4]) == "422 unknown_expenditure"
  })
}
