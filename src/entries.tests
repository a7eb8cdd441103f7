import tasks
import server/scenarios
import ./city { act, ask, figure, open_city, refusal, with_amount, with_server }

with scenarios

test "spending can't use money that's tied up, unless it names the hold" {
  with_server(() => {
    city = open_city()
    hold = if each(true, false) {
      city.commit("fleet", "700")
    } else {
      city.restrict("fleet", "700")
    }

    id = hold.text_at("id")
    expect refusal(city.spend("fleet", "300.01")) == "409 not_enough_money"
    expect refusal(city.spend("fleet", "700.01", id)) == "409 not_enough_money"
    expect refusal(city.spend("trails", "1", id)) == "422 unknown_hold"

    expect city.spend("fleet", "500", id).status() == 201
    expect city.spend("fleet", "100").status() == 201
    expect figure("fleet", "spent") == "600.00" and figure("fleet", "available") == "200.00"
    expect city.clerk.get("/years/2027/accounts/fleet/holds").json_at("items.0.remaining")
      == "200.00"
    expect city.clerk.get("/years/2027/accounts/fleet/entries").text_at("items.0.hold") == id
    expect refusal(city.restrict("fleet", "400.01")) == "409 not_enough_money"
  })
}

test "a release frees only what's left of a hold" {
  with_server(() => {
    city = open_city()
    contract = city.commit("fleet", "700").text_at("id")
    _ = city.spend("fleet", "500", contract)
    expect refusal(city.release("fleet", "200.01", contract)) == "409 not_enough_money"
    expect city.release("fleet", "200", contract).text_at("recorded.by") == "fay"
    expect refusal(city.release("fleet", "200", contract)) == "409 not_enough_money"
    expect figure("fleet", "available") == "500.00"
  })
}

test "canceling a contract doesn't free the restricted money that it used" {
  with_server(() => {
    city = open_city()
    grant = city.restrict("training", "900").text_at("id")
    contract = city.commit("training", "900", grant).text_at("id")
    expect city.release("training", "900", contract).status() == 201
    expect figure("training", "restricted") == "900.00"

    expect city.release("training", "900", grant).status() == 201
    expect figure("training", "available") == "1000.00"
  })
}

test "restricted money stays put while its contract is paid, canceled and transferred at once" {
  with_server(() => {
    city = open_city()
    id = ask(city.police, "training", "trails", "50")
    grant = city.restrict("training", "1000").text_at("id")
    contract = city.commit("training", "1000", grant).text_at("id")
    (paid, released, approved) = simulate(
      only: [],
      () => tasks.all(
        () => city.spend("training", "600", contract).status(),
        () => city.release("training", "600", contract).status(),
        () => act(city.finance, id, "approve").status(),
      ),
    )

    expect (paid, released, approved) is (201, 409, 409) | (409, 201, 409)
    expect figure("training", "restricted") == if released == 201 { "600.00" } else { "0.00" }
    expect figure("training", "committed") == "400.00" and figure("training", "available") == "0.00"
  })
}

test "a head can't release a hold or record spending" {
  with_server(() => {
    city = open_city()
    body =
      with_amount("1", [("description", "Mine"), ("hold", city.commit("fleet", "5").text_at("id"))])
    route = each("releases", "expenditures")
    expect refusal(city.police.post("/years/2027/accounts/fleet/{route}", body)) == "403 wrong_role"
  })
}
