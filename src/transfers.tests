import server/scenarios
import ./city { act, admin, ask, figure, open_city, refusal, request, with_server }

with scenarios

test "a head requests a transfer, which moves nothing yet" {
  with_server(() => {
    city = open_city()
    id = ask(city.police, "fleet", "trails", "25.50")
    shown = city.parks.get("/transfers/{id}")
    expect shown.text_at("status") == "pending" and shown.text_at("requested.by") == "pol"
    expect shown.json_at("amount") == "25.50"
    expect figure("fleet", "available") == "1000.00"
  })
}

test "a request has to be for free money in one of the head's own accounts" {
  with_server(() => {
    city = open_city()
    expect refusal(request(city.parks, "fleet", "trails", "1")) == "403 wrong_department"
    expect refusal(request(city.finance, "fleet", "trails", "1")) == "403 wrong_role"
    expect refusal(request(city.police, "fleet", "fleet", "1")) == "422 same_account"
    expect refusal(request(city.police, "fleet", "horses", "1")) == "422 unknown_account"
    expect refusal(request(city.police, "horses", "fleet", "1")) == "422 unknown_account"
    for amount in ["0", "-5"] {
      expect request(city.police, "fleet", "trails", amount).status() == 400
    }

    _ = city.commit("fleet", "990")
    expect refusal(request(city.police, "fleet", "trails", "10.01")) == "409 not_enough_money"
  })
}

test "a request is withdrawn by its department or rejected by finance, once" {
  with_server(() => {
    city = open_city()
    [first, second, third] =
      [0; 3].map(_ => ask(city.police, "fleet", "trails", "5")) else panic("there are three")
    expect refusal(act(city.parks, first, "withdraw")) == "403 wrong_department"
    expect refusal(act(city.police, first, "reject")) == "403 wrong_role"
    expect act(city.police, first, "withdraw").text_at("status") == "withdrawn"
    expect act(city.finance, second, "reject").text_at("decided.by") == "fay"
    expect refusal(act(city.finance, first, "reject")) == "409 already_decided"

    expect city.clerk.get("/years/2027/transfers").int_at("items.size") == 3
    waiting = city.clerk.get("/years/2027/transfers?status=pending")
    expect waiting.int_at("items.size") == 1 and waiting.text_at("items.0.id") == third

    _ = admin().post("/years/2027/close", "")
    expect refusal(act(city.finance, third, "reject")) == "409 wrong_phase"
    expect refusal(request(city.police, "fleet", "trails", "1")) == "409 wrong_phase"
  })
}
