import tasks
import server/scenarios
import ./city { City, act, admin, ask, drafted_city, figure, open_city, open_large_city, refusal }
import ./city { with_server }
import ./values { Dollars }

with scenarios

test "commitments and restrictions tie up money, to the cent" {
  with_server(() => {
    city = open_city()
    expect city.commit("fleet", "600").text_at("recorded.by") == "fay"
    expect city.restrict("fleet", "300").status() == 201
    expect refusal(city.commit("fleet", "100.01")) == "409 not_enough_money"
    expect city.commit("fleet", "100").status() == 201

    expect figure("fleet", "committed") == "700.00" and figure("fleet", "restricted") == "300.00"
    expect figure("fleet", "available") == "0.00"
    expect city.clerk.get("/years/2027/accounts/fleet/holds").int_at("items.size") == 3
    expect city.clerk.get("/years/2027/accounts/trails/holds").int_at("items.size") == 0
    expect city.clerk.get("/years/2027/budget").json_at("balance.available") == "3000.00"
  })
}

test "a commitment can use restricted money only by naming the account's restriction" {
  with_server(() => {
    city = open_city()
    grant = city.restrict("training", "900").text_at("id")
    expect refusal(city.commit("training", "500")) == "409 not_enough_money"
    expect refusal(city.commit("training", "901", grant)) == "409 not_enough_money"
    expect refusal(city.commit("fleet", "500", grant)) == "422 unknown_hold"

    contract = city.commit("training", "500", grant).text_at("id")
    expect refusal(city.commit("training", "1", contract)) == "422 unknown_hold"
    expect figure("training", "restricted") == "400.00"
    expect figure("training", "available") == "100.00"
  })
}

test "a restriction that names no contract takes only available money" {
  with_server(() => {
    city = open_large_city()
    expect city.commit("fleet", "60000").status() == 201
    for amount in ["100000", "40000.01"] {
      expect refusal(city.restrict("fleet", amount)) == "409 not_enough_money"
    }

    expect city.restrict("fleet", "40000").status() == 201
  })
}

fn fleet_figures() -> Text {
  names = ["spent", "committed", "restricted", "available"]
  names.map(name => "{name} {figure("fleet", name).trim_suffix(".00")}").join(", ")
}

test "a restriction that names a contract covers just that, and gets what's released from it" {
  with_server(() => {
    city = open_large_city()
    contract = city.commit("fleet", "60000").text_at("id")
    expect refusal(city.restrict("fleet", "59999", contract)) == "422 wrong_amount"

    law = city.restrict("fleet", "60000", contract)
    expect law.json_at("amount") == "60000.00" and law.json_at("remaining") == "0.00"
    expect fleet_figures() == "spent 0, committed 60000, restricted 0, available 40000"
    expect admin().get("/years/2027/accounts/fleet/holds").text_at("items.0.restriction")
      == law.text_at("id")
    expect refusal(city.restrict("fleet", "60000", contract)) == "409 already_restricted"

    expect city.spend("fleet", "45000", contract).status() == 201
    expect city.release("fleet", "15000", contract).status() == 201
    expect fleet_figures() == "spent 45000, committed 0, restricted 15000, available 40000"
  })
}

test "a law can restrict committed money, but the same money isn't committed twice" {
  with_server(() => {
    city = open_city()
    _ = city.commit("fleet", "600")
    expect refusal(city.restrict("fleet", "1000.01")) == "409 not_enough_money"
    law = city.restrict("fleet", "1000").text_at("id")
    expect figure("fleet", "available") == "0.00"
    expect refusal(city.commit("fleet", "400.01", law)) == "409 not_enough_money"
    expect city.commit("fleet", "400", law).status() == 201
  })
}

test "a second law can't restrict money that's under a contract made from the first" {
  with_server(() => {
    city = open_city()
    grant = city.restrict("training", "900").text_at("id")
    contract = city.commit("training", "900", grant).text_at("id")
    expect city.restrict("training", "100.01").status() == 409
    expect city.restrict("training", "100").status() == 201

    expect city.release("training", "900", contract).status() == 201
    expect figure("training", "restricted") == "1000.00"
    expect city.spend("training", "900", grant).status() == 201
  })
}

test "a law that covers a contract can't use an earlier law's money" {
  with_server(() => {
    city = open_city()
    grant = city.restrict("training", "400").text_at("id")
    contract = city.commit("training", "600").text_at("id")
    law = city.restrict("training", "600").text_at("id")
    expect city.spend("training", "0.01", law).status() == 409
    expect city.commit("training", "0.01", law).status() == 409

    // The later law gets just what its contract no longer needs.
    expect city.release("training", "100", contract).status() == 201
    expect refusal(city.spend("training", "100.01", law)) == "409 not_enough_money"
    expect city.spend("training", "100", law).status() == 201
    expect city.spend("training", "400", grant).status() == 201
  })
}

test "a third law gets what two that are partly used leave it, to the cent" {
  with_server(() => {
    city = open_city()
    first = city.restrict("fleet", "300").text_at("id")
    second = city.restrict("fleet", "200").text_at("id")
    expect city.commit("fleet", "400").status() == 201
    expect city.spend("fleet", "100", first).status() == 201
    expect city.commit("fleet", "50", first).status() == 201

    // That leaves $100 that's free and the $400 contract.
    expect refusal(city.restrict("fleet", "500.01")) == "409 not_enough_money"
    third = city.restrict("fleet", "500").text_at("id")
    for (law, amount) in [(third, "100"), (second, "200"), (first, "150")] {
      expect refusal(city.spend("fleet", "{amount}.01", law)) == "409 not_enough_money"
      expect city.spend("fleet", amount, law).status() == 201
    }
  })
}

test "two laws that are used at once each keep to their own money" {
  with_server(() => {
    city = open_city()
    grant = city.restrict("fleet", "400").text_at("id")
    contract = city.commit("fleet", "600").text_at("id")
    law = city.restrict("fleet", "600").text_at("id")
    statuses = simulate(
      only: [],
      () => tasks.all(
        () => city.spend("fleet", "400", law).status(),
        () => city.release("fleet", "399.99", contract).status(),
        () => city.spend("fleet", "400", grant).status(),
      ),
    )

    expect statuses == (409, 201, 201)
  })
}

test "only finance records a hold, and only in an open year" {
  with_server(() => {
    city = drafted_city()
    expect refusal(city.commit("fleet", "1")) == "409 wrong_phase"
    _ = admin().post("/years/2027/open", "")
    expect city.commit("fleet", "0").status() == 400
    expect city.commit("horses", "1").status() == 404

    body = `{"amount":1,"purpose":"Mine"}`
    expect refusal(city.police.post("/years/2027/accounts/fleet/restrictions", body))
      == "403 wrong_role"

    _ = admin().post("/years/2027/close", "")
    expect refusal(city.restrict("fleet", "1")) == "409 wrong_phase"
  })
}

type Hundreds = Int where 1 <= it <= 5
type Pick = Int where 0 <= it < 6

// Something that happens to the fleet account. The server may refuse it.
type Step =
  | restrict(Hundreds)
  | commit(Hundreds)
  | spend(Hundreds)
  | commit_from(Pick, Hundreds)
  | pay_from(Pick, Hundreds)
  | release(Pick, Hundreds)
  | receive

fn read_dollars(text: Str) -> Dollars { Dollars.read(text) else panic("it's an amount") }

// Asks for far too much, since the refusal says "only 400.00 can be used for that".
fn usable(city: City, restriction: Str) -> Dollars {
  message = city.spend("fleet", "9999", restriction).text_at("message")
  read_dollars(message.words().get(1) else panic("it gives an amount"))
}

// This is about the harm, and doesn't know how the server shares money out between restrictions.
test "each dollar can be used for one purpose, and no law loses one to another" (
  steps: [Step; 30],
) {
  set_time_limit(120s)
  with_server(() => {
    city = open_city()
    var ids: List<Text> = [city.commit("fleet", "500").text_at("id")]
    var laws = Map<Text, Dollars>()  // what each could use after the step before
    for step in steps {
      named: Text = match step {
        :commit_from(pick, _) | :pay_from(pick, _) | :release(pick, _) => ids[pick % ids.size]
        else => ""
      }

      reply = match step {
        :restrict(n) => city.restrict("fleet", "{n}00")
        :commit(n) | :commit_from(_, n) => city.commit("fleet", "{n}00", named)
        :spend(n) | :pay_from(_, n) => city.spend("fleet", "{n}00", named)
        :release(_, n) => city.release("fleet", "{n}00", named)
        :receive => act(city.finance, ask(city.parks, "trails", "fleet", "50"), "approve")
      }

      expect reply.status() is 200 | 201 | 409 | 422
      if reply.status() == 201 and step is :restrict(_) | :commit(_) | :commit_from(_, _) {
        ids.push(reply.text_at("id"))
        if step is :restrict(_) { laws[reply.text_at("id")] = 0 }
      }

      var accounted_for =
        ["spent", "committed", "available"].sum(name => read_dollars(figure("fleet", name)))
      for id in laws.keys() {
        now = usable(city, id)
        if id != named { expect now >= laws[id] }
        laws[id] = now
        accounted_for += now
      }

      expect accounted_for == read_dollars(figure("fleet", "appropriation"))
    }
  })
}
