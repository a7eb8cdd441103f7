// What the scenario tests share: the server, and a small city to try things on.
import json
import server/scenarios { Reply, TestClient, as_user }
import ./main

pub const admin_token = "a-token-only-for-tests"

pub fn with_server(scene: fn()) {
  scenarios.run(main.main, settings: ["ADMIN_TOKEN={admin_token}"], scene)
}

pub fn with_token(name: Str, token: Str) -> TestClient {
  as_user(name).with_header("authorization", "Bearer {token}")
}

pub fn admin() -> TestClient { with_token("admin", admin_token) }

pub fn add_person(id: Str, role: Str) -> Reply {
  admin().post("/people", json.object().put("id", id).put("name", id).put("role", role).finish())
}

pub fn add_head(id: Str, department: Str) -> Reply {
  person = json.object().put("id", id).put("name", id).put("role", "department_head")
  admin().post("/people", person.put("department", department).finish())
}

pub fn add_successor(id: Str, predecessor: Str, role: Str = "council_member") -> Reply {
  person = json.object().put("id", id).put("name", id).put("role", role)
  admin().post("/people", person.put("succeeds", predecessor).finish())
}

pub fn appoint(id: Str, role: Str) -> TestClient {
  with_token(id, add_person(id, role).text_at("token"))
}

pub fn appoint_successor(id: Str, predecessor: Str) -> TestClient {
  with_token(id, add_successor(id, predecessor).text_at("token"))
}

// A refusal's status and code, as in "409 id_taken".
pub fn refusal(reply: Reply) -> Text { "{reply.status()} {reply.text_at("error")}" }

// It has a simple majority.
pub fn policy_json(threshold: Str, quorum: Int = 3) -> Text {
  majority = `{"comparison":"more_than","numerator":1,"denominator":2}`
  "\{\"threshold\":{threshold},\"majority\":{majority},\"quorum\":{quorum}}"
}

pub fn account_json(fund: Str, department: Str, appropriation: Str) -> Text {
  place = "\"fund\":\"{fund}\",\"department\":\"{department}\""
  "\{\"name\":\"An account\",{place},\"appropriation\":{appropriation}}"
}

// `police` and `parks` are those departments' heads, and every method acts on or reads `year`.
pub data City {
  finance: TestClient,
  police: TestClient,
  parks: TestClient,
  clerk: TestClient,
  council: List<TestClient>,  // m0, m1 and so on
  year: Int = 2027,
}

// It has funds, departments and people, and no budget yet.
pub fn staffed_city(seats: Size = 5) -> City {
  finance = appoint("fay", "finance_officer")
  for path in ["/funds/general", "/funds/grants", "/departments/police", "/departments/parks"] {
    expect finance.put(path, `{"name":"A name"}`).status() == 201
  }

  City {
    finance,
    police: with_token("pol", add_head("pol", "police").text_at("token")),
    parks: with_token("pat", add_head("pat", "parks").text_at("token")),
    clerk: appoint("cleo", "clerk"),
    council: member_ids(seats).map(id => appoint(id, "council_member")),
  }
}

// The same city, in another year.
pub fn City.in_year(self, year: Int) -> City { City { ..self, year } }

// An account's code, fund and department.
pub type Placement = (Str, Str, Str)

const large_policy = policy_json("25000", quorum: 4)

// Adds a draft year, whose accounts all have the same appropriation. Returns the city in that year.
pub fn City.draft_year(
  self,
  year: Int,
  accounts: [Placement],
  appropriation: Str = "80000",
  policy: Str = large_policy,
) -> City {
  expect admin().put("/years/{year}", policy).status() == 201
  for (code, fund, department) in accounts {
    account = account_json(fund, department, appropriation)
    expect @finance.put("/years/{year}/accounts/{code}", account).status() == 201
  }

  @in_year(year)
}

// Opens the draft, and returns the city in that year.
pub fn City.open(self) -> City {
  expect admin().post("/years/{@year}/open", "").status() == 200
  self
}

pub const fleet: Placement = ("fleet", "general", "police")
pub const overtime: Placement = ("overtime", "general", "police")
pub const training: Placement = ("training", "grants", "police")
pub const trails: Placement = ("trails", "general", "parks")

// The year is 2027, and each of its four accounts has $1,000.
pub fn drafted_city(quorum: Int = 3) -> City {
  accounts = [overtime, fleet, training, trails]
  staffed_city().draft_year(2027, accounts, "1000", policy_json("100", quorum))
}

pub fn open_city() -> City { drafted_city().open() }

// It has seven members, a quorum of four, a threshold of $25,000 and $100,000 in each account.
pub fn open_large_city() -> City {
  staffed_city(seats: 7).draft_year(2027, [overtime, fleet, training, trails], "100000").open()
}

// Returns a large city in 2027, and in 2028, which has three of its accounts at $80,000.
pub fn two_years() -> (City, City) {
  city = open_large_city()
  (city, city.draft_year(2028, [fleet, overtime, training]).open())
}

// What a refusal's message says is at fault.
pub fn named(reply: Reply) -> Text { reply.text_at("message").cut_text(": ").1 else "" }

pub fn close_year(year: Int, body: Str = "") -> Reply { admin().post("/years/{year}/close", body) }

// One of an account's figures, such as "available".
pub fn City.figure(self, account: Str, name: Str) -> Text {
  admin().get("/years/{@year}/accounts/{account}").json_at("balance.{name}")
}

pub fn City.expect_figures(self, account: Str, expected: [(Str, Int)]) {
  for (name, dollars) in expected {
    expect (name, @figure(account, name)) == (name, "{dollars}.00")
  }
}

pub fn City.holds_of(self, account: Str) -> Reply {
  admin().get("/years/{@year}/accounts/{account}/holds")
}

// A department's yearly total.
pub fn City.transferred(self, department: Str) -> Text {
  admin().get("/years/{@year}/departments/{department}").json_at("transferred")
}

// A body with this amount, exactly as it's written, and each of these fields that isn't empty.
pub fn with_amount(amount: Str, fields: [(Str, Str)]) -> Text {
  var body = "\{\"amount\":{amount}"
  for (name, text) in fields {
    if text != "" { body.add(",{json.quote(name)}:{json.quote(text)}") }
  }

  body + "}"
}

pub fn City.commit(self, account: Str, amount: Str, restriction: Str = "") -> Reply {
  body = with_amount(amount, [("contract", "A contract"), ("restriction", restriction)])
  @finance.post("/years/{@year}/accounts/{account}/commitments", body)
}

pub fn City.restrict(self, account: Str, amount: Str, commitment: Str = "") -> Reply {
  body = with_amount(amount, [("purpose", "A purpose"), ("commitment", commitment)])
  @finance.post("/years/{@year}/accounts/{account}/restrictions", body)
}

pub fn City.spend(self, account: Str, amount: Str, hold: Str = "") -> Reply {
  body = with_amount(amount, [("description", "An invoice"), ("hold", hold)])
  @finance.post("/years/{@year}/accounts/{account}/expenditures", body)
}

pub fn City.release(self, account: Str, amount: Str, hold: Str) -> Reply {
  body = with_amount(amount, [("description", "No longer needed"), ("hold", hold)])
  @finance.post("/years/{@year}/accounts/{account}/releases", body)
}

pub fn City.refund(self, account: Str, amount: Str, expenditure: Str) -> Reply {
  body = with_amount(amount, [("description", "An overcharge"), ("expenditure", expenditure)])
  @finance.post("/years/{@year}/accounts/{account}/refunds", body)
}

pub fn City.request(self, head: TestClient, from: Str, to: Str, amount: Str) -> Reply {
  body = with_amount(amount, [("from", from), ("to", to), ("reason", "A reason")])
  head.post("/years/{@year}/transfers", body)
}

// Makes a request that has to be accepted, and returns its id.
pub fn City.ask(self, head: TestClient, from: Str, to: Str, amount: Str) -> Text {
  @request(head, from, to, amount).text_at("id")
}

pub fn act(client: TestClient, transfer: Str, action: Str) -> Reply {
  client.post("/transfers/{transfer}/{action}", "")
}

// The ids of the first few members: m0, m1 and so on.
pub fn member_ids(count: Size) -> List<Text> { List.filled_by(count, i => "m{i}") }

pub fn City.record_present(self, transfer: Str, members: [Text]) -> Reply {
  @clerk.put("/transfers/{transfer}/attendance", json.object().put("present", members).finish())
}

pub fn vote(member: TestClient, transfer: Str, choice: Str) -> Reply {
  member.put("/transfers/{transfer}/ballot", json.object().put("choice", choice).finish())
}
