import json
import tasks
import server/scenarios { kill, start, wait }
import ./city { City, act, add_successor, admin, appoint_successor, member_ids, open_city }
import ./city { open_large_city, refusal, vote, with_server }

with scenarios

test "the clerk records which members are present, for a transfer that needs the council" {
  with_server(() => {
    city = open_city()
    routine = city.ask(city.police, "fleet", "trails", "100")
    expect refusal(city.record_present(routine, ["m0"])) == "409 routine"

    id = city.ask(city.police, "fleet", "trails", "100.01")
    expect refusal(city.council[0].put("/transfers/{id}/attendance", `{"present":["m0"]}`))
      == "403 wrong_role"

    _ = admin().delete("/people/m4")
    for outsider in ["fay", "nobody", "m4"] {
      expect refusal(city.record_present(id, ["m0", outsider])) == "422 not_a_member"
    }

    expect city.record_present(id, ["m1", "m0", "m1"]).json_at("vote.present") == `["m0","m1"]`
  })
}

test "only a member who is present votes, and a second ballot replaces their first" {
  with_server(() => {
    city = open_city()
    id = city.ask(city.police, "fleet", "trails", "500")
    expect refusal(vote(city.council[0], id, "yes")) == "409 not_present"

    _ = city.record_present(id, ["m0", "m1"])
    expect refusal(vote(city.council[2], id, "yes")) == "409 not_present"
    expect refusal(vote(city.clerk, id, "yes")) == "403 wrong_role"
    expect vote(city.council[0], id, "maybe").status() == 400

    _ = vote(city.council[0], id, "yes")
    expect vote(city.council[0], id, "no").json_at("vote.ballots") == `{"m0":"no"}`
    expect refusal(city.record_present(id, ["m1"])) == "409 already_voted"
    expect city.record_present(id, ["m0"]).json_at("vote.ballots") == `{"m0":"no"}`
  })
}

// Makes a request, and has one member present for each choice. One whose choice is "" doesn't vote.
fn put_to_vote(city: City, choices: [Str], amount: Str = "500") -> Text {
  id = city.ask(city.police, "fleet", "trails", amount)
  _ = city.record_present(id, member_ids(choices.size))
  for i, choice in choices {
    if choice != "" { expect vote(city.council[i], id, choice).status() == 200 }
  }

  id
}

test "a transfer that the council passes takes effect once, and shows who voted for it" {
  with_server(() => {
    city = open_city()
    id = put_to_vote(city, ["yes", "no", "yes"])
    kill()
    start([])

    expect refusal(act(city.finance, id, "approve")) == "409 needs_council"
    expect refusal(act(city.council[0], id, "close")) == "403 wrong_role"
    closed = act(city.clerk, id, "close")
    expect closed.json_at("authorized_by") == `{"body":"council","people":["m0","m2"]}`
    expect closed.text_at("decided.by") == "cleo"

    expect refusal(act(city.clerk, id, "close")) == "409 already_decided"
    expect refusal(vote(city.council[0], id, "no")) == "409 already_decided"
    expect refusal(city.record_present(id, [])) == "409 already_decided"
    expect city.figure("trails", "appropriation") == "1500.00"
      and city.transferred("police") == "500.00"
  })
}

test "a tie is defeated, and so is a vote where too many abstain" {
  with_server(() => {
    city = open_city()
    rest = each("no", "abstain")
    id = put_to_vote(city, ["yes", "yes", rest, rest])
    closed = act(city.clerk, id, "close")
    expect closed.text_at("status") == "defeated" and not closed.contains("authorized_by")
    expect city.figure("trails", "appropriation") == "1000.00"
      and city.transferred("police") == "0.00"
  })
}

test "a vote can't close without a quorum, however it was lost" {
  with_server(() => {
    city = open_city()
    expect refusal(act(city.clerk, city.ask(city.police, "fleet", "trails", "500"), "close"))
      == "409 no_quorum"
    expect refusal(act(city.clerk, put_to_vote(city, ["", ""]), "close")) == "409 no_quorum"

    id = put_to_vote(city, ["yes", "yes", ""])
    _ = if each(true, false) {
      city.record_present(id, ["m0", "m1", "m1"])
    } else {
      admin().delete("/people/m2")
    }

    expect refusal(act(city.clerk, id, "close")) == "409 no_quorum"

    // With a quorum again, this is two of four.
    _ = city.record_present(id, ["m0", "m1", "m3", "m4"])
    for member in city.council[3..] {
      expect refusal(act(city.clerk, id, "close")) == "409 ballots_outstanding"
      _ = vote(member, id, "no")
    }

    expect act(city.clerk, id, "close").text_at("status") == "defeated"
  })
}

test "a vote stays open while those who haven't voted could still pass it" {
  with_server(() => {
    city = open_large_city()
    id = put_to_vote(city, ["", "", "", "", "", "", ""], "30000")
    for i, choice in ["yes", "yes", "yes", "no", "yes"] {
      expect refusal(act(city.clerk, id, "close")) == "409 ballots_outstanding"
      expect vote(city.council[i], id, choice).text_at("status") == "pending"
    }

    expect act(city.clerk, id, "close").text_at("status") == "applied"

    lost = put_to_vote(city, ["no", "no", "no", "abstain", "", "", ""], "30000")
    expect act(city.clerk, lost, "close").text_at("status") == "defeated"
  })
}

test "a member who has left the council is dropped from the count, unless they had voted" {
  with_server(() => {
    city = open_city()
    id = put_to_vote(city, ["yes", "yes", "no", ""])
    for gone in [each("m1", "m2"), "m3"] { _ = admin().delete("/people/{gone}") }

    closed = act(city.clerk, id, "close")
    expect closed.json_at("authorized_by.people") == `["m0","m1"]`
    expect closed.json_at("vote.present") == `["m0","m1","m2"]`
    expect closed.json_at("vote.ballots") == `{"m0":"yes","m1":"yes","m2":"no"}`
  })
}

test "attendance lists a revoked member if they have a ballot, and not otherwise" {
  with_server(() => {
    city = open_city()
    id = put_to_vote(city, ["yes", "abstain", ""])
    for gone in ["m1", "m2"] { _ = admin().delete("/people/{gone}") }
    expect refusal(city.record_present(id, ["m0", "m1", "m2"])) == "422 not_a_member"
    expect refusal(city.record_present(id, ["m0"])) == "409 already_voted"
    expect city.record_present(id, ["m0", "m1"]).json_at("vote.present") == `["m0","m1"]`

    another = city.ask(city.police, "fleet", "trails", "500")
    expect refusal(city.record_present(another, ["m0", "m1"])) == "422 not_a_member"
  })
}

test "a lost vote can't be passed by marking its opponents absent, or by revoking them" {
  with_server(() => {
    city = open_large_city()
    id = put_to_vote(city, ["yes", "yes", "yes", "no", "no", "no", "no"], "30000")
    if each(true, false) {
      expect refusal(city.record_present(id, member_ids(4))) == "409 already_voted"
    }

    for gone in ["m4", "m5", "m6"] { expect admin().delete("/people/{gone}").status() == 204 }
    closed = act(city.clerk, id, "close")
    expect closed.text_at("status") == "defeated"
    expect closed.json_at("vote.present") == json.encode(member_ids(7))
    expect closed.int_at("vote.roll_calls.size") == 1
  })
}

test "a member who voted yes and was then revoked still authorizes the transfer" {
  with_server(() => {
    city = open_large_city()
    id = put_to_vote(city, ["yes", "yes", "yes", "yes", "no", "no", "no"], "30000")
    expect admin().delete("/people/m0").status() == 204

    closed = act(city.clerk, id, "close")
    expect closed.text_at("status") == "applied"
    expect closed.json_at("authorized_by.people") == `["m0","m1","m2","m3"]`
  })
}

test "a seat that has voted can't vote again through a successor" {
  with_server(() => {
    city = open_large_city()
    id = put_to_vote(city, ["yes", "yes", "yes", "", "", "", ""], "30000")
    for gone in ["m0", "m1"] { expect admin().delete("/people/{gone}").status() == 204 }
    successors = [appoint_successor("m7", "m0"), appoint_successor("m8", "m1")]
    kill()
    start([])
    expect admin().get("/people").json_at("items.9")
      == `{"id":"m7","name":"m7","role":"council_member","succeeds":"m0","is_active":true}`

    expect refusal(city.record_present(id, member_ids(9))) == "409 same_seat"
    expect refusal(city.record_present(id, member_ids(9)[1..])) == "409 already_voted"
    for member in successors { expect refusal(vote(member, id, "yes")) == "409 not_present" }
    for member in city.council[3..] { expect vote(member, id, "no").status() == 200 }

    closed = act(city.clerk, id, "close")
    expect closed.text_at("status") == "defeated"
    expect closed.json_at("vote.present") == json.encode(member_ids(7))
    expect closed.int_at("vote.roll_calls.size") == 1
  })
}

test "a successor votes for a seat that hasn't voted" {
  with_server(() => {
    city = open_large_city()
    id = put_to_vote(city, ["", "", "", "", "", "", ""], "30000")
    expect admin().delete("/people/m0").status() == 204
    successor = appoint_successor("m7", "m0")
    expect refusal(city.record_present(id, member_ids(8))) == "422 not_a_member"
    expect city.record_present(id, member_ids(8)[1..]).status() == 200
    for member in city.council[1..4] { expect vote(member, id, "yes").status() == 200 }
    expect vote(successor, id, "yes").status() == 200

    closed = act(city.clerk, id, "close")
    expect closed.text_at("status") == "applied"
    expect closed.json_at("authorized_by.people") == `["m1","m2","m3","m7"]`
  })
}

test "a seat is shared by all who succeed to it, even if nobody is revoked" {
  with_server(() => {
    city = open_large_city()
    for (id, predecessor) in [("m7", "m0"), ("m8", "m7"), ("m9", "m0")] {
      expect add_successor(id, predecessor).status() == 201
    }

    id = city.ask(city.police, "fleet", "trails", "30000")
    expect refusal(city.record_present(id, ["m0", "m8"])) == "409 same_seat"
    expect refusal(city.record_present(id, ["m8", "m9"])) == "409 same_seat"
    expect city.record_present(id, ["m1", "m8", "m8"]).json_at("vote.present") == `["m1","m8"]`
  })
}

test "a seat gets one ballot, even if its member votes as their successor takes over" {
  with_server(() => {
    city = open_city()
    successor = appoint_successor("m7", "m0")
    id = put_to_vote(city, ["", "", ""])
    statuses = simulate(
      only: [],
      () => tasks.all(
        () => vote(city.council[0], id, "yes").status(),
        () => city.record_present(id, ["m1", "m2", "m7"]).status(),
        () => vote(successor, id, "yes").status(),
      ),
    )

    expect statuses is (200, 409, 409) | (409, 200, 200) | (409, 200, 409)
  })
}

test "a vote shows every attendance, with who recorded it and when, even after a restart" {
  with_server(() => {
    city = open_large_city()
    id = put_to_vote(city, ["yes", "yes", "yes", "no", "", "", ""], "30000")
    wait(1m)
    expect city.record_present(id, ["m3", "m1", "m0", "m2", "m1"]).status() == 200

    closed = act(city.clerk, id, "close")
    expect closed.text_at("status") == "applied" and closed.int_at("vote.roll_calls.size") == 2
    for i, (count, when) in [(7, -1m), (4, 0s)] {
      expect closed.json_at("vote.roll_calls.{i}.present") == json.encode(member_ids(count))
      expect closed.text_at("vote.roll_calls.{i}.recorded.by") == "cleo"
      expect closed.is_time_near("vote.roll_calls.{i}.recorded.at", when)
    }

    kill()
    start([])
    expect city.clerk.get("/transfers/{id}").body == closed.body
  })
}

test "a vote takes 100 roll calls, and then only one that gives it a quorum" {
  with_server(() => {
    city = open_large_city()
    id = city.ask(city.police, "fleet", "trails", "30000")
    for _ in 0..100 {
      expect city.record_present(id, member_ids(3)).status() == 200
    }

    expect refusal(city.record_present(id, member_ids(3))) == "409 too_many"
    expect city.record_present(id, member_ids(4)).status() == 200
    expect refusal(city.record_present(id, member_ids(5))) == "409 too_many"
    for member in city.council[..4] { expect vote(member, id, "yes").status() == 200 }

    expect add_successor("m7", "m0").status() == 201
    expect refusal(city.record_present(id, member_ids(9))) == "422 not_a_member"
    expect refusal(city.record_present(id, member_ids(3))) == "409 already_voted"
    expect refusal(city.record_present(id, member_ids(8))) == "409 same_seat"

    closed = act(city.clerk, id, "close")
    expect closed.text_at("status") == "applied" and closed.int_at("vote.roll_calls.size") == 101
  })
}

test "after 100 roll calls, a silent member keeps a close vote open until they're revoked" {
  with_server(() => {
    city = open_large_city()
    id = put_to_vote(city, ["yes", "yes", "yes", "no", "no", "no", ""], "30000")
    for _ in 0..99 {
      expect city.record_present(id, member_ids(7)).status() == 200
    }

    expect refusal(act(city.clerk, id, "close")) == "409 ballots_outstanding"
    expect refusal(city.record_present(id, member_ids(6))) == "409 too_many"

    expect admin().delete("/people/m6").status() == 204
    closed = act(city.clerk, id, "close")
    expect closed.text_at("status") == "defeated" and closed.int_at("vote.roll_calls.size") == 100
    expect closed.json_at("vote.present") == json.encode(member_ids(6))
  })
}

test "an attendance lists at most 1,000 ids, counting repeats" {
  with_server(() => {
    city = open_large_city()
    id = city.ask(city.police, "fleet", "trails", "30000")
    expect city.record_present(id, List.filled(1_001, Text("m0"))).status() == 400
    expect city.record_present(id, List.filled(1_000, Text("m0"))).json_at("vote.present")
      == `["m0"]`
  })
}

test "not even the council moves money that was tied up during the vote" {
  with_server(() => {
    city = open_city()
    id = put_to_vote(city, ["yes", "yes", "yes"])
    _ = if each(true, false) {
      city.restrict("fleet", "500.01")
    } else {
      city.commit("fleet", "500.01")
    }

    expect act(city.clerk, id, "close").text_at("status") == "unfunded"
    expect city.figure("fleet", "appropriation") == "1000.00"
      and city.transferred("police") == "0.00"
  })
}

test "a ballot that arrives with the close is counted, or refused only if it wasn't needed" {
  with_server(() => {
    city = open_city()
    is_needed = each(true, false)
    id = put_to_vote(city, ["yes", if is_needed { "no" } else { "yes" }, ""])
    (ballot, closed) = simulate(
      only: [],
      () => tasks.all(
        () => vote(city.council[2], id, "yes").status(),
        () => act(city.clerk, id, "close"),
      ),
    )

    expect ballot == 200 or (ballot == 409 and not is_needed)
    if closed.status() == 200 {
      expect closed.text_at("status") == "applied"
      expect closed.json_at("authorized_by.people").contains("m2") == (ballot == 200)
    } else {
      expect is_needed and refusal(closed) == "409 ballots_outstanding"
      expect act(city.clerk, id, "close").text_at("status") == "applied"
    }
  })
}

test "a ballot that arrives as its member is marked absent either keeps them present or is refused" {
  with_server(() => {
    city = open_city()
    id = put_to_vote(city, ["yes", "yes", "no", ""])
    statuses = simulate(
      only: [],
      () => tasks.all(
        () => vote(city.council[3], id, "no").status(),
        () => city.record_present(id, member_ids(3)).status(),
      ),
    )

    expect statuses is (200, 409) | (409, 200)
    expect act(city.clerk, id, "close").text_at("status")
      == if statuses.0 == 200 { "defeated" } else { "applied" }
  })
}

test "a member who is revoked as the vote closes can cost it its quorum only if they haven't voted" {
  with_server(() => {
    city = open_city()
    choice = each("yes", "")
    id = put_to_vote(city, ["yes", "yes", choice])
    (revoked, closed) = simulate(
      only: [],
      () => tasks.all(
        () => admin().delete("/people/m2").status(),
        () => act(city.clerk, id, "close"),
      ),
    )

    expect revoked == 204
    if choice == "yes" or closed.status() == 200 {
      expect closed.json_at("vote.present") == `["m0","m1","m2"]`
      expect closed.json_at("authorized_by.people")
        == if choice == "yes" { `["m0","m1","m2"]` } else { `["m0","m1"]` }
      expect city.clerk.get("/transfers/{id}").body == closed.body
    } else {
      expect refusal(closed) == "409 no_quorum"
        and city.figure("trails", "appropriation") == "1000.00"
    }
  })
}

test "a request can be withdrawn during its vote, but only until the first ballot" {
  with_server(() => {
    city = open_city()
    silent = put_to_vote(city, ["", "", ""])
    expect act(city.police, silent, "withdraw").text_at("status") == "withdrawn"

    id = put_to_vote(city, [each("yes", "no", "abstain"), "", ""])
    expect refusal(act(city.parks, id, "withdraw")) == "403 wrong_department"
    expect refusal(act(city.police, id, "withdraw")) == "409 already_voted"
    expect admin().get("/transfers/{id}").text_at("status") == "pending"
  })
}
