import server/scenarios
import ./city { account_json, act, admin, close_year, drafted_city, open_city, open_large_city }
import ./city { refusal, with_server }

with scenarios

const overtime = "/years/2027/accounts/overtime"

test "a draft's accounts can be corrected and removed" {
  with_server(() => {
    finance = drafted_city().finance
    expect finance.put(overtime, account_json("general", "police", "12.34")).status() == 200
    expect finance.get(overtime).json_at("balance.appropriation") == "12.34"
    expect finance.delete(overtime).status() == 204
    expect finance.get(overtime).status() == 404
  })
}

test "only finance enters an account, in a fund, a department and a year that exist" {
  with_server(() => {
    city = drafted_city()
    good = account_json("general", "police", "1")
    expect refusal(city.police.put(overtime, good)) == "403 wrong_role"
    expect refusal(city.police.delete(overtime)) == "403 wrong_role"
    expect city.finance.put("/years/2030/accounts/overtime", good).status() == 404
    expect refusal(city.finance.put(overtime, account_json("x", "police", "1")))
      == "422 unknown_fund"
    expect refusal(city.finance.put(overtime, account_json("general", "x", "1")))
      == "422 unknown_department"

    amount = each("-1", "0.005", "100000000000.01")
    expect city.finance.put(overtime, account_json("general", "police", amount)).status() == 400
  })
}

test "once a year is open, finance can only add an empty account" {
  with_server(() => {
    (finance, drones) = (open_city().finance, "/years/2027/accounts/drones")
    empty = account_json("general", "police", "0")
    expect refusal(finance.put(overtime, empty)) == "409 wrong_phase"
    expect refusal(finance.delete(overtime)) == "409 wrong_phase"
    expect refusal(finance.put(drones, account_json("general", "police", "0.01")))
      == "409 wrong_phase"
    expect finance.put(drones, empty).status() == 201

    _ = close_year(2027)
    expect refusal(finance.put("/years/2027/accounts/horses", empty)) == "409 wrong_phase"
  })
}

test "a draft gets the accounts that it lacks, as the year before adopted them" {
  with_server(() => {
    (city, path) = (open_large_city(), "/years/2028/copy-accounts")
    next = city.draft_year(2028, [("fleet", "general", "police")])
    id = city.ask(city.police, "overtime", "fleet", "10000")
    expect act(city.finance, id, "approve").status() == 200
    expect city.commit("training", "5").status() == 201

    expect city.finance.post(path, "").body == `{"added":3}`
    for name in ["adopted", "appropriation", "available"] {
      expect next.figure("overtime", name) == "100000.00"
      expect next.figure("training", name) == "100000.00"
      expect next.figure("fleet", name) == "80000.00"
    }

    expect admin().get("/years/2028/accounts/training").text_at("fund") == "grants"
    expect admin().get("/years/2028/accounts/trails").body
      == admin().get("/years/2027/accounts/trails").body

    again = city.finance.post(path, "")
    expect again.status() == 200 and again.int_at("added") == 0
    _ = next.open()
    expect refusal(city.finance.post(path, "")) == "409 wrong_phase"
  })
}

test "only finance copies accounts, and only from the year just before" {
  with_server(() => {
    (city, path) = (open_large_city(), "/years/2029/copy-accounts")
    expect city.finance.post(path, "").status() == 404
    _ = city.draft_year(2029, [])
    expect refusal(admin().post(path, "")) == "403 wrong_role"
    expect refusal(city.finance.post(path, "")) == "422 unknown_year"
    expect refusal(city.finance.post("/years/2027/copy-accounts", "")) == "409 wrong_phase"
  })
}
