import json
import server/scenarios
import ./city { open_large_city, with_amount, with_server }

with scenarios

test "the limits on a name and a description count characters, and not bytes" {
  with_server(() => {
    finance = open_large_city().finance
    for (extra, status) in [(0, 201), (1, 400)] {
      fund = json.object().put("name", "🏛".repeat(200 + extra)).finish()
      expect finance.put("/funds/capital", fund).status() == status

      invoice = with_amount("1", [("description", "🏛".repeat(2_000 + extra))])
      expect finance.post("/years/2027/accounts/fleet/expenditures", invoice).status() == status
    }
  })
}
