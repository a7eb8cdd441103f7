import server/scenarios
import ./city { admin, open_large_city, with_server }

with scenarios

test "a page has 50 items, unless a limit of 1 to 200 is given" {
  with_server(() => {
    city = open_large_city()
    for dollars in 1..=51 {
      expect city.request(city.police, "fleet", "overtime", "{dollars}").status() == 201
      expect city.commit("fleet", "{dollars}").status() == 201
      expect city.spend("fleet", "{dollars}").status() == 201
    }

    for (path, filter) in [
      ("/years/2027/transfers", ""),
      ("/years/2027/transfers", "status=pending&"),
      ("/years/2027/accounts/fleet/holds", ""),
      ("/years/2027/accounts/fleet/entries", ""),
    ] {
      first = admin().get("{path}?{filter}")
      expect first.int_at("items.size") == 50
      for i in 0..50 { expect first.json_at("items.{i}.amount") == "{i + 1}.00" }

      last = admin().get("{path}?{filter}from={first.text_at("next")}")
      expect last.int_at("items.size") == 1 and last.json_at("items.0.amount") == "51.00"
      expect last.json_at("next") == "null"

      expect admin().get("{path}?{filter}limit=200").int_at("items.size") == 51
      for limit in [0, 201] {
        expect admin().get("{path}?{filter}limit={limit}").status() == 400
      }
    }
  })
}
