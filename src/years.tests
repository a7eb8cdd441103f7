import server/scenarios
import ./city { add_successor, admin, appoint, policy_json, refusal, staffed_city, with_server }

with scenarios

test "a year goes from draft to open to closed, and its policy is fixed when it opens" {
  with_server(() => {
    _ = staffed_city()
    expect admin().put("/years/2027", policy_json("50")).status() == 201
    expect admin().put("/years/2027", policy_json("100")).status() == 200
    expect refusal(admin().post("/years/2027/close", "")) == "409 wrong_phase"

    expect admin().post("/years/2027/open", "").text_at("phase") == "open"
    expect refusal(admin().put("/years/2027", policy_json("999"))) == "409 wrong_phase"

    expect admin().post("/years/2027/close", "").text_at("phase") == "closed"
    expect refusal(admin().post("/years/2027/open", "")) == "409 wrong_phase"
    expect admin().get("/years/2027").json_at("policy.threshold") == "100.00"
    expect admin().get("/years").int_at("items.0.year") == 2027
    expect admin().get("/years/2028").status() == 404
  })
}

test "a year doesn't open until enough seats are filled for its quorum" {
  with_server(() => {
    _ = staffed_city(seats: 7)
    expect admin().put("/years/2028", policy_json("25000", quorum: 8)).status() == 201
    refused = admin().post("/years/2028/open", "")
    expect refusal(refused) == "409 quorum_too_large"
    expect refused.text_at("message") == "the quorum is 8, and the number of filled seats is 7"
    expect admin().get("/years/2028").text_at("phase") == "draft"

    expect admin().put("/years/2028", policy_json("25000", quorum: 7)).status() == 200
    expect admin().delete("/people/m6").status() == 204
    expect add_successor("m7", "m0").status() == 201
    expect refusal(admin().post("/years/2028/open", "")) == "409 quorum_too_large"

    expect add_successor("m8", "m6").status() == 201
    expect admin().post("/years/2028/open", "").text_at("phase") == "open"

    expect admin().delete("/people/m8").status() == 204
    expect refusal(admin().post("/years/2028/open", "")) == "409 wrong_phase"
    expect admin().post("/years/2029/open", "").status() == 404
  })
}

test "only the administrator sets the policy" {
  with_server(() => {
    finance = appoint("fay", "finance_officer")
    expect finance.put("/years/2027", policy_json("100")).status() == 403
  })
}

test "a policy that makes no sense is refused" {
  with_server(() => {
    (good, bad) = each(
      (`"threshold":100`, `"threshold":-1`),
      (`"threshold":100`, `"threshold":0.001`),
      (`"quorum":3`, `"quorum":0`),
      (`"more_than"`, `"at_least"`),           // A tie would pass.
      (`"denominator":2`, `"denominator":3`),  // A minority would.
      (`"numerator":1`, `"numerator":2`),      // Nothing would.
    )

    expect admin().put("/years/2027", policy_json("100").replace(good, bad)).status() == 400
  })
}
