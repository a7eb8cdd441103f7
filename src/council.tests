import server/scenarios
import ./city { admin, ask, open_city, refusal, seat_council, vote, with_server }

with scenarios

test "the clerk records which members are present, for a transfer that needs the council" {
  with_server(() => {
    (city, council) = (open_city(), seat_council())
    routine = ask(city.police, "fleet", "trails", "100")
    expect refusal(city.record_present(routine, ["m0"])) == "409 routine"

    id = ask(city.police, "fleet", "trails", "100.01")
    expect refusal(council[0].put("/transfers/{id}/attendance", `{"present":["m0"]}`))
      == "403 wrong_role"

    _ = admin().delete("/people/m4")
    for outsider in ["fay", "nobody", "m4"] {
      expect refusal(city.record_present(id, ["m0", outsider])) == "422 not_a_member"
    }

    expect city.record_present(id, ["m1", "m0", "m1"]).json_at("vote.present") == `["m0","m1"]`
  })
}

test "only a member who is present votes, and a second ballot replaces their first" {
  with_server(() => {
    (city, council) = (open_city(), seat_council())
    id = ask(city.police, "fleet", "trails", "500")
    expect refusal(vote(council[0], id, "yes")) == "409 not_present"

    _ = city.record_present(id, ["m0", "m1"])
    expect refusal(vote(council[2], id, "yes")) == "409 not_present"
    expect refusal(vote(city.clerk, id, "yes")) == "403 wrong_role"
    expect vote(council[0], id, "maybe").status() == 400

    _ = vote(council[0], id, "yes")
    expect vote(council[0], id, "no").json_at("vote.ballots") == `{"m0":"no"}`
    expect city.record_present(id, ["m1"]).json_at("vote.ballots") == `{"m0":"no"}`
  })
}
