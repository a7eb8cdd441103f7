import server/scenarios
import ./city { account_json, drafted_city, with_server }

with scenarios

test "a budget has one year's accounts by fund and department, with a total at each level" {
  with_server(() => {
    city = drafted_city()
    _ = city.draft_year(2028, [])
    expect city.clerk.get("/years/2028/budget").json_at("funds") == "[]"
    _ = city.finance.put("/years/2028/accounts/fleet", account_json("general", "police", "5"))

    budget = city.clerk.get("/years/2027/budget")
    expect budget.json_at("balance.appropriation") == "4000.00"
    expect budget.text_at("funds.0.code") == "general"
    expect budget.json_at("funds.0.balance.appropriation") == "3000.00"
    expect budget.text_at("funds.0.departments.1.code") == "police"
    expect budget.json_at("funds.0.departments.1.balance.appropriation") == "2000.00"
    expect budget.text_at("funds.0.departments.1.accounts.0.code") == "fleet"
    expect budget.text_at("funds.1.departments.0.accounts.0.code") == "training"
    expect city.clerk.get("/years/2029/budget").status() == 404
  })
}
