// These two tests find each route by themselves, including any that's added later.
import json
import server/access_test { Customer }
import server/request_search
import server/scenarios
import ./city { account_json, act, add_head, admin, appoint, policy_json, vote, with_amount }
import ./city { add_successor, with_server, with_token }

with scenarios

// Gives `name` a department, a fiscal year and a person in each role, and takes them through each
// kind of change. The amounts are small, so that a few generated requests can reach a limit.
fn set_up(name: Str) -> Customer {
  number = 2027 + 2 * admin().get("/years").int_at("items.size")
  year = "/years/{number}"
  (finance, clerk) = (appoint("{name}-f", "finance_officer"), appoint("{name}-c", "clerk"))
  members = [appoint("{name}-m", "council_member"), appoint("{name}-n", "council_member")]
  expect add_successor("{name}-s", "{name}-m").status() == 201
  for kind in ["funds", "departments"] { _ = finance.put("/{kind}/{name}", `{"name":"A name"}`) }
  head = with_token("{name}-h", add_head("{name}-h", name).text_at("token"))
  gone = appoint("{name}-gone", "finance_officer")
  _ = admin().delete("/people/{name}-gone")

  policy = policy_json("2", quorum: 2)
  _ = admin().put(year, policy)
  for code in ["a", "b", "c"] {
    _ = finance.put("{year}/accounts/{code}", account_json(name, name, "10"))
  }

  _ = finance.delete("{year}/accounts/c")
  _ = admin().post("{year}/open", "")

  draft = "/years/{number + 1}"  // This one stays a draft.
  _ = admin().put(draft, policy)
  _ = finance.put("{draft}/accounts/c", account_json(name, name, "10"))
  expect finance.post("{draft}/copy-accounts", "").int_at("added") == 2
  _ = finance.delete("{draft}/accounts/a")  // so that there's still something to copy

  // The year before leaves this one some carried money.
  earlier = "/years/{number - 1}"
  _ = admin().put(earlier, policy)
  _ = finance.put("{earlier}/accounts/b", account_json(name, name, "10"))
  _ = admin().post("{earlier}/open", "")
  _ = finance.post("{earlier}/accounts/b/commitments", with_amount("1", [("contract", "An order")]))
  _ = finance.post("{earlier}/accounts/b/restrictions", with_amount("2", [("purpose", "A law")]))
  expect admin().post("{earlier}/close", "").status() == 200

  // Nothing keeps this one from closing.
  _ = admin().put("/years/{number + 2}", policy)
  _ = admin().post("/years/{number + 2}/open", "")

  books = "{year}/accounts/a"
  law = finance.post("{books}/restrictions", with_amount("3", [("purpose", "A law")])).text_at("id")
  contract = with_amount("2", [("contract", "A contract"), ("restriction", law)])
  hold = finance.post("{books}/commitments", contract).text_at("id")
  for kind in ["expenditures", "releases"] {
    _ = finance.post("{books}/{kind}", with_amount("1", [("description", "Why"), ("hold", hold)]))
  }

  // Half of the payment is left for a generated refund.
  paid = finance.get("{books}/entries").text_at("items.0.id")
  refund = with_amount("0.50", [("description", "Why"), ("expenditure", paid)])
  expect finance.post("{books}/refunds", refund).status() == 201

  // One contract is left for a generated restriction to name.
  orders = [0; 2].map(_ => {
    order = with_amount("1", [("contract", "An order")])
    finance.post("{year}/accounts/b/commitments", order).text_at("id")
  })

  cover = with_amount("1", [("purpose", "A law"), ("commitment", orders[0])])
  expect finance.post("{year}/accounts/b/restrictions", cover).status() == 201

  ids = ["1", "1", "1", "1", "3", "3", "3"].map(amount => {
    body = with_amount(amount, [("from", "a"), ("to", "b"), ("reason", "Why")])
    head.post("{year}/transfers", body).text_at("id")
  })

  _ = act(finance, ids[0], "approve")
  _ = head.post("/transfers/{ids[0]}/reversal", `{"reason":"A mistake"}`)
  _ = act(finance, ids[1], "reject")
  _ = act(head, ids[2], "withdraw")
  for id in ids[4..] {
    present: List<Text> = ["{name}-m", "{name}-n"]
    _ = clerk.put("/transfers/{id}/attendance", json.object().put("present", present).finish())
    for member in members {
      _ = vote(member, id, if id == ids[4] { "no" } else { "yes" })
    }
  }

  expect act(clerk, ids[4], "close").text_at("status") == "defeated"

  // The other votes stay open. Once one has passed, the department has no more routine transfers.
  expect clerk.get("/transfers/{ids[3]}").text_at("awaiting") == "finance"

  writes = "POST PUT PATCH DELETE /*"
  Customer {
    people: [admin(), finance, head, clerk, members[0], members[1]],
    refused: [
      (gone, "/* except /healthz"),
      (admin(), "{writes} except /people/* /years/:year /years/:year/open /years/:year/close"),
      (
        finance,
        "{writes} except /funds/* /departments/* /years/:year/accounts/* /years/:year/copy-accounts /transfers/:id/approve /transfers/:id/reject",
      ),
      (
        head,
        "{writes} except /years/:year/transfers /transfers/:id/withdraw /transfers/:id/reversal",
      ),
      (clerk, "{writes} except /transfers/:id/attendance /transfers/:id/close"),
      (members[0], "{writes} except /transfers/:id/ballot"),
    ],
  }
}

// Everyone works for the same city, so this is about roles and not about keeping customers apart.
test "each role can make only its own changes" {
  set_time_limit(5m)
  access_test.run(with_server, set_up, [:shared("/*")])
}

// This sends thousands of generated requests, and fails if one breaks a rule or gets a 500.
test "no sequence of requests breaks a rule" (seed: request_search.Seed) {
  set_time_limit(480s)
  request_search.run(with_server, seed, set_up)
}
