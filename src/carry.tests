import json
import tasks
import server/scenarios { kill, start }
import ./city { City, Placement, admin, close_year, fleet, named, open_large_city, overtime }
import ./city { refusal, two_years, with_server }

with scenarios

// The fleet gets a contract, and a restriction with a contract under it. Both are partly paid.
fn add_holds(city: City) -> [Text; 3] {
  contract = city.commit("fleet", "60000").text_at("id")
  law = city.restrict("fleet", "30000").text_at("id")
  grant = city.commit("fleet", "20000", law).text_at("id")
  expect city.spend("fleet", "45000", contract).status() == 201
  expect city.spend("fleet", "5000", grant).status() == 201
  [contract, law, grant]
}

fn expect_carried_once(city: City, next: City) {
  city.expect_figures("fleet", [
    ("appropriation", 100_000),
    ("spent", 50_000),
    ("committed", 30_000),
    ("restricted", 10_000),
    ("available", 10_000),
    ("carried_out", 40_000),
  ])
  next.expect_figures("fleet", [
    ("adopted", 80_000),
    ("carried_in", 40_000),
    ("appropriation", 120_000),
    ("spent", 0),
    ("committed", 30_000),
    ("restricted", 10_000),
    ("available", 80_000),
  ])
  expect next.holds_of("fleet").int_at("items.size") == 3
}

test "closing a year carries what remains of each hold, once" {
  with_server(() => {
    (city, next) = two_years()
    ids = add_holds(city)
    originals = city.holds_of("fleet")
    expect close_year(2027).status() == 200
    expect_carried_once(city, next)
    expect city.holds_of("fleet").body == originals.body

    carried = next.holds_of("fleet")
    for i, (amount, remaining) in [(15_000, 15_000), (25_000, 10_000), (15_000, 15_000)] {
      expect carried.text_at("items.{i}.carried_from") == ids[i]
      expect carried.json_at("items.{i}.amount") == "{amount}.00"
      expect carried.json_at("items.{i}.remaining") == "{remaining}.00"
      expect carried.text_at("items.{i}.recorded.by") == "ADMIN"
      for field in ["kind", "description"] {
        expect carried.text_at("items.{i}.{field}") == originals.text_at("items.{i}.{field}")
      }
    }

    expect carried.text_at("items.2.restriction") == carried.text_at("items.1.id")
    expect admin().get("/years/2027/budget").json_at("balance.carried_out") == "40000.00"
    budget = admin().get("/years/2028/budget")
    expect budget.json_at("balance.carried_in") == "40000.00"
    expect budget.json_at("balance.appropriation") == "280000.00"
    expect city.transferred("police") == "0.00" and next.transferred("police") == "0.00"

    kill()
    start([])
    expect refusal(close_year(2027)) == "409 wrong_phase"
    expect_carried_once(city, next)
  })
}

test "a close carries everything or nothing, whatever fails" {
  with_server(() => {
    (city, next) = two_years()
    _ = add_holds(city)
    _ = simulate(() => close_year(2027))
    if admin().get("/years/2027").text_at("phase") == "open" {
      expect next.holds_of("fleet").int_at("items.size") == 0
      expect close_year(2027).status() == 200
    }

    expect_carried_once(city, next)
  })
}

test "a payment that arrives with two closes is either refused or left out of what's carried" {
  with_server(() => {
    (city, next) = two_years()
    contract = city.commit("fleet", "100").text_at("id")
    statuses = simulate(
      only: [],
      () => tasks.all(
        () => close_year(2027).status(),
        () => close_year(2027).status(),
        () => city.spend("fleet", "30", contract).status(),
      ),
    )

    expect (statuses.0, statuses.1) is (200, 409) | (409, 200)
    expect (statuses.2, next.figure("fleet", "carried_in")) is (201, "70.00") | (409, "100.00")
  })
}

test "a missing account is created empty, but only if it has something to take" {
  with_server(() => {
    city = open_large_city()
    next = city.draft_year(2028, []).open()
    expect city.restrict("training", "5").status() == 201
    expect city.spend("fleet", "7", city.restrict("fleet", "7").text_at("id")).status() == 201
    expect close_year(2027).status() == 200

    expect admin().get("/years/2028/accounts/fleet").status() == 404
    next.expect_figures("training", [("adopted", 0), ("carried_in", 5), ("available", 0)])
    created = admin().get("/years/2028/accounts/training")
    expect ["name", "fund", "department"].map(it => created.text_at(it))
      == ["An account", "grants", "police"]
  })
}

test "the next year has to be open only if there's something to carry" {
  with_server(() => {
    city = open_large_city()
    if each(true, false) { _ = city.draft_year(2028, [fleet]) }
    draft = admin().get("/years/2028/budget")
    contract = city.commit("fleet", "100").text_at("id")
    expect refusal(close_year(2027)) == "409 next_year_not_open"
    expect city.release("fleet", "100", contract).status() == 201
    expect close_year(2027).status() == 200
    expect admin().get("/years/2028/budget").body == draft.body
  })
}

test "a hold never changes funds" {
  with_server(() => {
    city = open_large_city()
    accounts = [("fleet", "grants", "police"), overtime, ("trails", "grants", "police")]
    next = city.draft_year(2028, accounts).open()
    _ = city.commit("fleet", "10000")
    _ = city.commit("overtime", "5000")
    refused = close_year(2027)
    expect refusal(refused) == "409 wrong_fund" and named(refused) == "fleet"
    expect admin().get("/years/2027").text_at("phase") == "open"
    expect named(close_year(2027, `{"accounts":{"overtime":"trails"}}`)) == "fleet, overtime"

    unknown = close_year(2027, `{"accounts":{"fleet":"nope"}}`)
    expect refusal(unknown) == "422 unknown_account" and named(unknown) == "nope in 2028"

    expect close_year(2027, `{"accounts":{"fleet":"overtime"}}`).status() == 200
    expect next.holds_of("overtime").int_at("items.size") == 2
    next.expect_figures("overtime", [("carried_in", 15_000), ("committed", 15_000)])
    city.expect_figures("fleet", [("carried_out", 10_000)])
  })
}

test "holds can go to another department, and a new code isn't looked up again" {
  with_server(() => {
    (city, next) = two_years()
    for (code, amount) in [("trails", "1"), ("fleet", "20"), ("overtime", "300")] {
      expect city.restrict(code, amount).status() == 201
    }

    body =
      `{"accounts":{"trails":"fleet","fleet":"overtime","overtime":"fleet","training":"fleet"}}`
    expect close_year(2027, body).status() == 200
    next.expect_figures("fleet", [("carried_in", 301)])
    next.expect_figures("overtime", [("carried_in", 20)])
    expect admin().get("/years/2028/accounts/trails").status() == 404
  })
}

test "holds that come from several accounts are grouped by their old codes" {
  with_server(() => {
    (city, next) = two_years()
    expect city.commit("overtime", "1").status() == 201
    law = city.restrict("fleet", "50").text_at("id")
    expect city.commit("fleet", "2").status() == 201
    expect city.commit("fleet", "30", law).status() == 201
    expect city.commit("overtime", "4").status() == 201
    expect close_year(2027, `{"accounts":{"overtime":"fleet"}}`).status() == 200

    next.expect_figures("fleet", [("carried_in", 57)])
    carried = next.holds_of("fleet")
    expect carried.int_at("items.size") == 5
    expect carried.text_at("items.0.kind") == "restriction"
    expect carried.json_at("items.0.amount") == "50.00"
    expect carried.json_at("items.0.remaining") == "20.00"
    for i, amount in [30, 2, 1, 4] {
      expect carried.text_at("items.{i + 1}.kind") == "commitment"
      expect carried.json_at("items.{i + 1}.amount") == "{amount}.00"
    }
  })
}

test "a code that's reused by another department gets holds only if the close names it" {
  with_server(() => {
    city = open_large_city()
    expect city.restrict("fleet", "90000").status() == 201
    accounts = [("fleet", "general", "parks"), ("overtime", "general", "parks")]
    next = city.draft_year(2028, accounts, "100000").open()
    budgets = [2027, 2028].map(year => admin().get("/years/{year}/budget").body)
    for body in ["", `{"accounts":{"overtime":"fleet"}}`] {
      refused = close_year(2027, body)
      expect refusal(refused) == "409 wrong_department" and named(refused) == "fleet"
    }

    expect [2027, 2028].map(year => admin().get("/years/{year}/budget").body) == budgets
    expect close_year(2027, `{"accounts":{"fleet":"fleet"}}`).status() == 200
    next.expect_figures("fleet", [("carried_in", 90_000), ("restricted", 90_000)])
  })
}

test "a change of funds is refused before a change of departments" {
  with_server(() => {
    city = open_large_city()
    for code in ["fleet", "overtime"] { expect city.restrict(code, "90000").status() == 201 }
    accounts = [("fleet", "grants", "parks"), ("overtime", "general", "parks")]
    _ = city.draft_year(2028, accounts, "100000").open()
    refused = close_year(2027)
    expect refusal(refused) == "409 wrong_fund" and named(refused) == "fleet"
  })
}

fn owner_of(city: City, code: Str) -> Text {
  admin().get("/years/{city.year}/accounts/{code}").text_at("department")
}

// Each of two codes is missing from 2028 or belongs to either department, and the close sends it to
// either code or doesn't name it. This is about the harm, so it looks at where the holds went.
test "no hold changes departments unless its account is named" {
  set_time_limit(120s)
  with_server(() => {
    (city, codes) = (open_large_city(), ["fleet", "trails"])
    var accounts = List<Placement>(), holds = Map<Text, Text>(), new_codes = Map<Text, Text>()
    for code in codes {
      holds[city.commit(code, "5").text_at("id")] = code
      owner = each("", "police", "parks")
      if owner != "" { accounts.push((code, "general", owner)) }
    }

    for code in codes {
      choice = each(0..accounts.size + 1)
      if accounts.get(choice) is some((to, _, _)) { new_codes[code] = to }
    }

    next = city.draft_year(2028, accounts, "100000").open()
    closed = close_year(2027, "\{\"accounts\":{json.encode(new_codes)}}")
    if closed.status() != 200 {
      expect refusal(closed) == "409 wrong_department"
      at_fault = accounts.filter(
        ((code, _, owner)) => not new_codes.has(code) and owner != owner_of(city, code)
      )
      expect named(closed) == at_fault.map(it => it.0).join(", ")
      return
    }

    for code in codes {
      listed = next.holds_of(code)
      if listed.status() == 404 { continue }
      for i in 0..listed.int_at("items.size") {
        original = listed.text_at("items.{i}.carried_from")
        from = holds.swap_remove(original) else panic("each hold is carried once")
        expect new_codes.has(from) or owner_of(city, from) == owner_of(next, code)
      }
    }

    expect holds.is_empty()
  })
}

test "a code has to be in its year before the close, even with nothing to carry" {
  with_server(() => {
    (city, body) = (open_large_city(), `{"accounts":{"fleet":"trails","horses":"trails"}}`)
    expect named(close_year(2027, body)) == "trails in 2028, horses in 2027"
    _ = city.commit("trails", "1")
    _ = city.commit("training", "1")
    expect refusal(close_year(2027, body)) == "409 next_year_not_open"
    _ = city.draft_year(2028, [("training", "general", "police")]).open()
    pending = city.ask(city.police, "fleet", "trails", "1")
    expect refusal(close_year(2027, body)) == "422 unknown_account"

    for empty in ["", "\{}", `{"accounts":{}}`, `{"accounts":null}`] {
      expect refusal(close_year(2027, empty)) == "409 wrong_fund"
    }

    for malformed in [
      "no",
      `{"acounts":{}}`,
      `{"accounts":{"fleet":1}}`,
      `{"accounts":{"a":"b","a":"c"}}`,
    ] {
      expect close_year(2027, malformed).status() == 400
    }

    expect admin().get("/transfers/{pending}").text_at("status") == "pending"
  })
}

test "released carried money lapses, unless it goes to a restriction, and the rest is carried again" {
  with_server(() => {
    (city, next) = two_years()
    _ = add_holds(city)
    expect close_year(2027).status() == 200
    [contract, law, grant] = [0, 1, 2].map(i => next.holds_of("fleet").text_at("items.{i}.id"))
      else panic("there are three")

    expect next.spend("fleet", "9000", contract).status() == 201
    expect next.release("fleet", "6000", contract).status() == 201
    expect next.release("fleet", "15000", grant).status() == 201
    expect next.release("fleet", "1000", law).status() == 201
    next.expect_figures("fleet", [
      ("carried_in", 40_000),
      ("lapsed", 7_000),
      ("appropriation", 113_000),
      ("spent", 9_000),
      ("committed", 0),
      ("restricted", 24_000),
      ("available", 80_000),
    ])
    expect admin().get("/years/2028/budget").json_at("balance.lapsed") == "7000.00"
    expect refusal(next.request(city.police, "fleet", "overtime", "80000.01"))
      == "409 not_enough_money"

    last = city.draft_year(2029, []).open()
    expect close_year(2028).status() == 200
    expect admin().get("/years/2029/accounts/overtime").status() == 404
    last.expect_figures("fleet", [("adopted", 0), ("carried_in", 24_000), ("available", 0)])
    again = last.holds_of("fleet")
    expect again.int_at("items.size") == 1 and again.text_at("items.0.carried_from") == law
    expect last.release("fleet", "24000", again.text_at("items.0.id")).status() == 201
    last.expect_figures("fleet", [("lapsed", 24_000), ("appropriation", 0)])
  })
}

test "carried money still lapses once it has come under a new hold, and other money doesn't" {
  with_server(() => {
    (city, next) = two_years()
    _ = city.commit("fleet", "15000")
    expect close_year(2027).status() == 200
    contract = next.holds_of("fleet").text_at("items.0.id")
    law = next.restrict("fleet", "15000", contract).text_at("id")
    expect next.release("fleet", "15000", contract).status() == 201
    if each(true, false) {
      expect next.release("fleet", "5", next.commit("fleet", "5", law).text_at("id")).status()
        == 201
    }

    expect next.release("fleet", "15000", law).status() == 201
    figures = [
      ("carried_in", 15_000),
      ("lapsed", 15_000),
      ("appropriation", 80_000),
      ("available", 80_000),
    ]
    next.expect_figures("fleet", figures)
    expect next.release("fleet", "2000", next.commit("fleet", "2000").text_at("id")).status() == 201
    next.expect_figures("fleet", figures)
  })
}
