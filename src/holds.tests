import tasks
import server/scenarios
import ./city { City, act, admin, close_year, drafted_city, open_city, open_large_city, refusal }
import ./city { with_server }

with scenarios

test "commitments and restrictions tie up money, to the cent" {
  with_server(() => {
    city = open_city()
    expect city.commit("fleet", "600").text_at("recorded.by") == "fay"
    expect city.restrict("fleet", "300").status() == 201
    expect refusal(city.commit("fleet", "100.01")) == "409 not_enough_money"
    expect city.commit("fleet", "100").status() == 201

    expect city.figure("fleet", "committed") == "700.00"
      and city.figure("fleet", "restricted") == "300.00"
    expect city.figure("fleet", "available") == "0.00"
    expect city.clerk.get("/years/2027/accounts/fleet/holds").int_at("items.size") == 3
    expect city.clerk.get("/years/2027/accounts/trails/holds").int_at("items.size") == 0
    expect city.clerk.get("/years/2027/budget").json_at("balance.available") == "3000.00"
  })
}

test "a commitment can use restricted money only by naming the account's restriction" {
  with_server(() => {
    city = open_city()
    grant = city.restrict("training", "900").text_at("id")
    expect refusal(city.commit("training", "500")) == "409 not_enough_money"
    expect refusal(city.commit("training", "901", grant)) == "409 not_enough_money"
    expect refusal(city.commit("fleet", "500", grant)) == "422 unknown_hold"

    contract = city.commit("training", "500", grant).text_at("id")
    expect refusal(city.commit("training", "1", contract)) == "422 unknown_hold"
    expect city.figure("training", "restricted") == "400.00"
    expect city.figure("training", "available") == "100.00"
  })
}

test "a restriction that names no contract takes only available money" {
  with_server(() => {
    city = open_large_city()
    expect city.commit("fleet", "60000").status() == 201
    for amount in ["100000", "40000.01"] {
      expect refusal(city.restrict("fleet", amount)) == "409 not_enough_money"
    }

    expect city.restrict("fleet", "40000").status() == 201
  })
}

fn fleet_figures(city: City) -> Text {
  names = ["spent", "committed", "restricted", "available"]
  names.map(name => "{name} {city.figure("fleet", name).trim_suffix(".00")}").join(", ")
}

test "a restriction that names a contract covers just that, and gets what's released from it" {
  with_server(() => {
    city = open_large_city()
    contract = city.commit("fleet", "60000").text_at("id")
    expect refusal(city.restrict("fleet", "59999", contract)) == "422 wrong_amount"

    law = city.restrict("fleet", "60000", contract)
    expect law.json_at("amount") == "60000.00" and law.json_at("remaining") == "0.00"
    expect fleet_figures(city) == "spent 0, committed 60000, restricted 0, available 40000"
    expect admin().get("/years/2027/accounts/fleet/holds").text_at("items.0.restriction")
      == law.text_at("id")
    expect refusal(city.restrict("fleet", "60000", contract)) == "409 already_restricted"

    expect city.spend("fleet", "45000", contract).status() == 201
    expect city.release("fleet", "15000", contract).status() == 201
    expect fleet_figures(city) == "spent 45000, committed 0, restricted 15000, available 40000"
  })
}

test "a restriction names an unrestricted commitment of its account, for just what remains of it" {
  with_server(() => {
    city = open_city()
    grant = city.restrict("fleet", "400").text_at("id")
    granted = city.commit("fleet", "100", grant).text_at("id")
    for id in ["missing", grant, city.commit("trails", "300").text_at("id")] {
      expect refusal(city.restrict("fleet", "300", id)) == "422 unknown_hold"
    }

    expect refusal(city.restrict("fleet", "1", granted)) == "409 already_restricted"

    contract = city.commit("fleet", "600").text_at("id")
    expect city.spend("fleet", "250", contract).status() == 201
    for amount in ["349.99", "350.01", "600", "9999"] {
      expect refusal(city.restrict("fleet", amount, contract)) == "422 wrong_amount"
    }

    // Once its contract is paid, it has no call on money that's transferred in.
    law = city.restrict("fleet", "350", contract).text_at("id")
    expect city.spend("fleet", "350", contract).status() == 201
    expect act(city.finance, city.ask(city.parks, "trails", "fleet", "50"), "approve").status()
      == 200
    expect refusal(city.spend("fleet", "0.01", law)) == "409 not_enough_money"
    expect fleet_figures(city) == "spent 600, committed 100, restricted 300, available 50"
  })
}

test "when two laws and a release reach a contract at once, at most one law gets its money" {
  with_server(() => {
    city = open_city()
    contract = city.commit("fleet", "600").text_at("id")
    statuses = simulate(
      only: [],
      () => tasks.all(
        () => city.restrict("fleet", "600", contract).status(),
        () => city.restrict("fleet", "600", contract).status(),
        () => city.release("fleet", "100", contract).status(),
      ),
    )

    expect statuses is (201, 409, 201) | (409, 201, 201) | (422, 422, 201)
    expect city.figure("fleet", "restricted") == if statuses.0 == 422 { "0.00" } else { "100.00" }
  })
}

test "a second law can't restrict money that's under a contract made from the first" {
  with_server(() => {
    city = open_city()
    grant = city.restrict("training", "900").text_at("id")
    contract = city.commit("training", "900", grant).text_at("id")
    expect city.restrict("training", "100.01").status() == 409
    expect city.restrict("training", "100").status() == 201

    expect city.release("training", "900", contract).status() == 201
    expect city.figure("training", "restricted") == "1000.00"
    expect city.spend("training", "900", grant).status() == 201
  })
}

test "only finance records a hold, and only in an open year" {
  with_server(() => {
    city = drafted_city()
    expect refusal(city.commit("fleet", "1")) == "409 wrong_phase"
    _ = city.open()
    expect city.commit("fleet", "0").status() == 400
    expect city.commit("horses", "1").status() == 404

    body = `{"amount":1,"purpose":"Mine"}`
    expect refusal(city.police.post("/years/2027/accounts/fleet/restrictions", body))
      == "403 wrong_role"

    _ = close_year(2027)
    expect refusal(city.restrict("fleet", "1")) == "409 wrong_phase"
  })
}
