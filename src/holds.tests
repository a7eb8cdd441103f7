import server/scenarios
import ./city { admin, drafted_city, figure, open_city, refusal, with_server }

with scenarios

test "commitments and restrictions tie up money, to the cent" {
  with_server(() => {
    city = open_city()
    expect city.commit("fleet", "600").text_at("recorded.by") == "fay"
    expect city.restrict("fleet", "300").status() == 201
    expect refusal(city.commit("fleet", "100.01")) == "409 not_enough_money"
    expect city.commit("fleet", "100").status() == 201

    expect figure("fleet", "committed") == "700.00" and figure("fleet", "restricted") == "300.00"
    expect figure("fleet", "available") == "0.00"
    expect city.clerk.get("/years/2027/accounts/fleet/holds").int_at("items.size") == 3
    expect city.clerk.get("/years/2027/accounts/trails/holds").int_at("items.size") == 0
    expect city.clerk.get("/years/2027/budget").json_at("balance.available") == "3000.00"
  })
}

test "a commitment can use restricted money only by naming the account's restriction" {
  with_server(() => {
    city = open_city()
    grant = city.restrict("training", "900").text_at("id")
    expect refusal(city.commit("training", "500")) == "409 not_enough_money"
    expect refusal(city.commit("training", "901", grant)) == "409 not_enough_money"
    expect refusal(city.commit("fleet", "500", grant)) == "422 unknown_hold"

    contract = city.commit("training", "500", grant).text_at("id")
    expect refusal(city.commit("training", "1", contract)) == "422 unknown_hold"
    expect figure("training", "restricted") == "400.00"
    expect figure("training", "available") == "100.00"
  })
}

test "a law can restrict committed money, but the same money isn't committed twice" {
  with_server(() => {
    city = open_city()
    _ = city.commit("fleet", "600")
    expect refusal(city.restrict("fleet", "1000.01")) == "409 not_enough_money"
    law = city.restrict("fleet", "1000").text_at("id")
    expect figure("fleet", "available") == "0.00"
    expect refusal(city.commit("fleet", "400.01", law)) == "409 not_enough_money"
    expect city.commit("fleet", "400", law).status() == 201
  })
}

test "a second law can't restrict money that's under a contract made from the first" {
  with_server(() => {
    city = open_city()
    grant = city.restrict("training", "900").text_at("id")
    contract = city.commit("training", "900", grant).text_at("id")
    expect city.restrict("training", "100.01").status() == 409
    expect city.restrict("training", "100").status() == 201

    expect city.release("training", "900", contract).status() == 201
    expect figure("training", "restricted") == "1000.00"
    expect city.spend("training", "900", grant).status() == 201
  })
}

test "a law that covers a contract can't use an earlier law's money" {
  with_server(() => {
    city = open_city()
    grant = city.restrict("training", "400").text_at("id")
    contract = city.commit("training", "600").text_at("id")
    law = city.restrict("training", "600").text_at("id")
    expect city.spend("training", "0.01", law).status() == 409
    expect city.commit("training", "0.01", law).status() == 409

    // The later law gets just what its contract no longer needs.
    expect city.release("training", "100", contract).status() == 201
    expect refusal(city.spend("training", "100.01", law)) == "409 not_enough_money"
    expect city.spend("training", "100", law).status() == 201
    expect city.spend("training", "400", grant).status() == 201
  })
}

test "only finance records a hold, and only in an open year" {
  with_server(() => {
    city = drafted_city()
    expect refusal(city.commit("fleet", "1")) == "409 wrong_phase"
    _ = admin().post("/years/2027/open", "")
    expect city.commit("fleet", "0").status() == 400
    expect city.commit("horses", "1").status() == 404

    body = `{"amount":1,"purpose":"Mine"}`
    expect refusal(city.police.post("/years/2027/accounts/fleet/restrictions", body))
      == "403 wrong_role"

    _ = admin().post("/years/2027/close", "")
    expect refusal(city.restrict("fleet", "1")) == "409 wrong_phase"
  })
}
