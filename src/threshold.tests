import tasks
import server/scenarios
import ./city { act, admin, appoint, fleet, open_city, open_large_city, overtime, policy_json }
import ./city { refusal, with_server }

with scenarios

test "small transfers add up across accounts and funds, until one cent needs the council" {
  with_server(() => {
    city = open_city()
    cent = city.ask(city.police, "overtime", "fleet", "0.01")
    for (from, to, amount) in [("fleet", "overtime", "60"), ("training", "trails", "40")] {
      expect city.police.get("/transfers/{cent}").text_at("awaiting") == "finance"
      expect act(city.finance, city.ask(city.police, from, to, amount), "approve").status() == 200
    }

    expect city.transferred("police") == "100.00"
    expect city.police.get("/transfers/{cent}").text_at("awaiting") == "council"
    for action in ["approve", "reject"] {
      expect refusal(act(city.finance, cent, action)) == "409 needs_council"
    }

    expect city.transferred("parks") == "0.00"
    expect act(city.finance, city.ask(city.parks, "trails", "fleet", "100"), "approve").status()
      == 200
  })
}

test "requests that are made and approved together can't pass the threshold between them" {
  with_server(() => {
    city = open_city()
    officers = [city.finance, appoint("finn", "finance_officer")]
    statuses = simulate(only: [], () => tasks.map_index(4, i => {
      id = city.ask(city.police, ["fleet", "overtime"][i / 2], "trails", "40")
      act(officers[i % 2], id, "approve").status()
    }))

    expect statuses.sorted() == [200, 200, 409, 409]
    expect city.transferred("police") == "80.00"
  })
}

test "each year has its own total and its own threshold" {
  with_server(() => {
    city = open_city()
    _ = act(city.finance, city.ask(city.police, "fleet", "trails", "100"), "approve")
    next = city.draft_year(2028, [fleet, overtime], "500", policy_json("200")).open()
    id = next.ask(city.police, "fleet", "overtime", "200")
    expect act(city.finance, id, "approve").status() == 200
    expect city.transferred("police") == "100.00"
  })
}

test "a department's total is shown with the threshold, if it and the year exist" {
  with_server(() => {
    city = open_large_city()
    id = city.ask(city.police, "fleet", "overtime", "5000")
    expect act(city.finance, id, "approve").status() == 200
    shown = admin().get("/years/2027/departments/police")
    expect shown.json_at("transferred") == "5000.00" and shown.json_at("threshold") == "25000.00"
    expect admin().get("/years/2027/departments/nope").status() == 404
    expect admin().get("/years/2030/departments/police").status() == 404
  })
}
