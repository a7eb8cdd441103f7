import tasks
import server/scenarios { anonymous, count_writes_containing, kill, set_disk_fault, start, wait }
import server/two_worlds
import ./city { act, add_person, add_successor, admin, appoint, open_city, policy_json, refusal }
import ./city { vote, with_server, with_token }

with scenarios

const another_clerk = `{"id":"eve","name":"Eve","role":"clerk"}`

test "only the administrator adds people" {
  with_server(() => {
    clerk = appoint("cleo", "clerk")
    expect clerk.post("/people", another_clerk).status() == 403
    expect anonymous().post("/people", another_clerk).status() == 401
    expect with_token("eve", "a-token-nobody-issued").post("/people", another_clerk).status() == 401
  })
}

test "an id has one spelling and one owner, even after a crash" {
  with_server(() => {
    expect add_person("cleo", "clerk").status() == 201
    kill()
    start([])
    expect refusal(add_person("cleo", "council_member")) == "409 id_taken"
    expect add_person(each("Cleo", "ADMIN", "", "a/b"), "clerk").status() == 400
  })
}

test "only a council member succeeds, or is succeeded" {
  with_server(() => {
    _ = add_person("cleo", "clerk")
    _ = add_person("max", "council_member")
    for outsider in ["nope", "cleo", "new"] {
      expect refusal(add_successor("new", outsider)) == "422 not_a_member"
    }

    expect add_successor("new", "max", "finance_officer").status() == 400
    expect refusal(add_successor("cleo", "nope")) == "409 id_taken"
    expect admin().get("/people").int_at("items.size") == 2

    if each(true, false) { _ = admin().delete("/people/max") }
    expect add_successor("new", "max").text_at("succeeds") == "max"
    expect add_successor("newer", "new").text_at("succeeds") == "new"
    expect admin().post("/people/newer/token", "").text_at("succeeds") == "new"
  })
}

test "a token is never written to the disk" {
  with_server(() => {
    token = add_person("cleo", "clerk").text_at("token")
    expect count_writes_containing("cleo") > 0
    expect count_writes_containing(token) == 0
  })
}

test "a token is shown only once, even to a retry" {
  with_server(() => {
    retrying = admin().with_header("idempotency-key", "one-request")
    token = retrying.post("/people", another_clerk).text_at("token")
    expect refusal(retrying.post("/people", another_clerk)) == "409 already_done"
    expect with_token("eve", token).get("/people").int_at("items.size") == 1
  })
}

// The member can tell that their token was replaced, since the old one stops working.
test "nothing that others are sent depends on someone's token" {
  set_time_limit(120s)
  two_worlds.run(with_server, worlds => {
    (city, member) = (open_city(), appoint("max", "council_member"))
    accounts = ["fleet", "trails", "spare"].map(code => (code, "general", "police"))
    next = city.draft_year(2028, accounts, "9", policy_json("1", quorum: 1))

    _ = worlds.secretly(
      owner: member,
      outsiders: [city.finance, city.police, city.clerk],
      () => admin().post("/people/max/token", ""),
    )

    // The test doesn't find working arguments for these routes by itself.
    expect city.finance.delete("/years/2028/accounts/spare").status() == 204
    expect city.finance.post("/years/2028/copy-accounts", "").status() == 200
    id = city.ask(city.police, "fleet", "overtime", "5")
    expect act(city.finance, id, "approve").status() == 200
    back = city.police.post("/transfers/{id}/reversal", `{"reason":"A mistake"}`).text_at("id")
    expect act(city.finance, back, "reject").status() == 200
    expect act(city.police, city.ask(city.police, "fleet", "trails", "5"), "withdraw").status()
      == 200

    _ = next.open()
    large = next.ask(city.police, "fleet", "trails", "2")
    voter = appoint("val", "council_member")
    _ = city.record_present(large, ["max", "val"])
    _ = vote(voter, large, "no")
    expect act(city.clerk, large, "close").status() == 200
  })
}

test "a replaced or revoked token stops working" {
  with_server(() => {
    first = appoint("cleo", "clerk")
    expect first.post("/people/cleo/token", "").status() == 403
    expect first.delete("/people/cleo").status() == 403

    second = with_token("cleo", admin().post("/people/cleo/token", "").text_at("token"))
    expect first.get("/people").status() == 401
    expect second.get("/people").status() == 200

    expect admin().delete("/people/cleo").status() == 204
    expect second.get("/people").status() == 401
    expect admin().get("/people").json_at("items.0")
      == `{"id":"cleo","name":"cleo","role":"clerk","is_active":false}`
    expect refusal(add_person("cleo", "clerk")) == "409 id_taken"
  })
}

test "people are listed a page at a time" {
  with_server(() => {
    for id in ["c", "a", "b"] { _ = add_person(id, "council_member") }
    first = admin().get("/people?limit=2")
    expect first.int_at("items.size") == 2 and first.text_at("items.0.id") == "a"

    second = admin().get("/people?limit=2&from={first.text_at("next")}")
    expect second.text_at("items.0.id") == "c" and second.json_at("next") == "null"
  })
}

test "a request that's under way when its token is replaced saves nothing" {
  with_server(() => {
    slow = appoint("fay", "finance_officer").with_slow_body(4s)
    (reply, _) = tasks.all(
      () => slow.put("/funds/general", `{"name":"General"}`),
      () => {
        wait(2s)
        admin().post("/people/fay/token", "")
      },
    )

    // The library notices after a slow body, and tells the client to try again.
    expect refusal(reply) == "503 unavailable"
    expect slow.put("/funds/general", `{"name":"General"}`).status() == 401
    expect admin().get("/funds").int_at("items.size") == 0
  })
}

test "nor does one that signs in while the new token is still being saved" {
  with_server(() => {
    finance = appoint("fay", "finance_officer")
    set_disk_fault(:slow(2s))
    (_, reply) = tasks.all(
      () => admin().post("/people/fay/token", ""),
      () => {
        wait(1s)
        finance.put("/funds/general", `{"name":"General"}`)
      },
    )

    expect refusal(reply) == "401 token_revoked"
    expect admin().get("/funds").int_at("items.size") == 0
  })
}
