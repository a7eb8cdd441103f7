import tasks
import server/scenarios { Reply, TestClient }
import ./city { act, admin, close_year, open_city, open_large_city, refusal, with_server }
import ./city { add_head, with_token }

with scenarios

type TieUp = spent | committed | restricted

test "a head requests a transfer, which moves nothing yet" {
  with_server(() => {
    city = open_city()
    id = city.ask(city.police, "fleet", "trails", "25.50")
    shown = city.parks.get("/transfers/{id}")
    expect shown.text_at("status") == "pending" and shown.text_at("requested.by") == "pol"
    expect shown.json_at("amount") == "25.50"
    expect city.figure("fleet", "available") == "1000.00"
  })
}

test "a request has to be for free money in one of the head's own accounts" {
  with_server(() => {
    city = open_city()
    expect refusal(city.request(city.parks, "fleet", "trails", "1")) == "403 wrong_department"
    expect refusal(city.request(city.finance, "fleet", "trails", "1")) == "403 wrong_role"
    expect refusal(city.request(city.police, "fleet", "fleet", "1")) == "422 same_account"
    expect refusal(city.request(city.police, "fleet", "horses", "1")) == "422 unknown_account"
    expect refusal(city.request(city.police, "horses", "fleet", "1")) == "422 unknown_account"
    for amount in ["0", "-5"] {
      expect city.request(city.police, "fleet", "trails", amount).status() == 400
    }

    _ = city.commit("fleet", "990")
    expect refusal(city.request(city.police, "fleet", "trails", "10.01")) == "409 not_enough_money"
  })
}

test "a request is refused for its accounts, then its department, and then its amount" {
  with_server(() => {
    city = open_large_city()
    for (from, to, expected) in [
      ("nope", "nope", "422 same_account"),
      ("fleet", "nope", "422 unknown_account"),
      ("fleet", "trails", "403 wrong_department"),
      ("trails", "fleet", "409 not_enough_money"),
    ] {
      expect refusal(city.request(city.parks, from, to, "200000")) == expected
    }
  })
}

test "a request outlasts the head who made it" {
  with_server(() => {
    city = open_large_city()
    first = city.ask(city.police, "fleet", "overtime", "5000")
    second = city.ask(city.police, "fleet", "overtime", "6000")
    expect admin().delete("/people/pol").status() == 204

    approved = act(city.finance, first, "approve")
    expect approved.text_at("status") == "applied" and approved.text_at("requested.by") == "pol"
    new_head = with_token("pia", add_head("pia", "police").text_at("token"))
    withdrawn = act(new_head, second, "withdraw")
    expect withdrawn.text_at("status") == "withdrawn"
    expect withdrawn.text_at("requested.by") == "pol" and withdrawn.text_at("decided.by") == "pia"
    expect city.transferred("police") == "5000.00"
  })
}

test "a request is withdrawn by its department or rejected by finance, once" {
  with_server(() => {
    city = open_city()
    [first, second, third] =
      [0; 3].map(_ => city.ask(city.police, "fleet", "trails", "5")) else panic("there are three")
    expect refusal(act(city.parks, first, "withdraw")) == "403 wrong_department"
    expect refusal(act(city.police, first, "reject")) == "403 wrong_role"
    expect act(city.police, first, "withdraw").text_at("status") == "withdrawn"
    expect act(city.finance, second, "reject").text_at("decided.by") == "fay"
    expect refusal(act(city.finance, first, "reject")) == "409 already_decided"

    expect city.clerk.get("/years/2027/transfers").int_at("items.size") == 3
    waiting = city.clerk.get("/years/2027/transfers?status=pending")
    expect waiting.int_at("items.size") == 1 and waiting.text_at("items.0.id") == third

    _ = close_year(2027)
    expect refusal(act(city.finance, third, "reject")) == "409 already_decided"
    expect refusal(city.request(city.police, "fleet", "trails", "1")) == "409 wrong_phase"
  })
}

test "an approved transfer moves its money once, and shows who authorized it" {
  with_server(() => {
    city = open_city()
    id = city.ask(city.police, "training", "trails", "25.50")
    for other in [city.police, city.clerk, admin()] {
      expect refusal(act(other, id, "approve")) == "403 wrong_role"
    }

    expect act(city.finance, id, "approve").text_at("status") == "applied"
    expect refusal(act(city.finance, id, "approve")) == "409 already_decided"
    expect refusal(act(city.police, id, "withdraw")) == "409 already_decided"

    expect city.parks.get("/transfers/{id}").json_at("authorized_by")
      == `{"body":"finance","people":["fay"]}`
    expect city.figure("training", "appropriation") == "974.50"
    expect city.figure("trails", "appropriation") == "1025.50"
    expect city.parks.get("/years/2027/budget").json_at("balance.appropriation") == "4000.00"
  })
}

test "money that's tied up while a request is pending doesn't move" {
  with_server(() => {
    city = open_city()
    (larger, smaller) = (
      city.ask(city.police, "fleet", "trails", "50.01"),
      city.ask(city.police, "fleet", "trails", "50"),
    )
    tied_up = match each(TieUp.all) {
      :spent => city.spend("fleet", "950")
      :committed => city.commit("fleet", "950")
      :restricted => city.restrict("fleet", "950")
    }

    expect tied_up.status() == 201
    expect refusal(act(city.finance, larger, "approve")) == "409 not_enough_money"
    expect city.police.get("/transfers/{larger}").text_at("status") == "pending"
    expect act(city.finance, smaller, "approve").status() == 200
    expect city.figure("fleet", "appropriation") == "950.00"
  })
}

test "when a commitment and an approval want the same money, only one gets it" {
  with_server(() => {
    city = open_city()
    id = city.ask(city.police, "fleet", "trails", "50")
    (approved, committed) = simulate(
      only: [],
      () => tasks.all(
        () => act(city.finance, id, "approve").status(),
        () => city.commit("fleet", "960").status(),
      ),
    )

    expect (approved, committed) is (200, 409) | (409, 201)
  })
}

test "when two approvals and a withdrawal arrive together, only one counts" {
  with_server(() => {
    city = open_city()
    id = city.ask(city.police, "fleet", "trails", "5")
    calls = [(city.finance, "approve"), (city.finance, "approve"), (city.police, "withdraw")]
    statuses = simulate(only: [], () => {
      tasks.map_index(3, i => act(calls[i].0, id, calls[i].1).status())
    })

    expect statuses.sorted() == [200, 409, 409]
    expect city.figure("fleet", "appropriation")
      == if statuses[2] == 200 { "1000.00" } else { "995.00" }
  })
}

// This runs many times, each with a different crash, power loss, full disk or lost reply.
test "whatever fails, a retried request and approval move the money once" {
  with_server(() => {
    city = open_city()
    head = city.police.with_header("idempotency-key", "one-request")
    approved = simulate(() => {
      asked = city.request(head, "fleet", "trails", "5")
      asked.end is :status(201)
        and act(city.finance, asked.text_at("id"), "approve").end is :status(200)
    })

    expect city.clerk.get("/years/2027/budget").json_at("balance.appropriation") == "4000.00"
    if approved { expect city.figure("trails", "appropriation") == "1005.00" }

    _ = act(city.finance, city.ask(head, "fleet", "trails", "5"), "approve")
    expect city.clerk.get("/years/2027/transfers").int_at("items.size") == 1
    expect city.figure("fleet", "appropriation") == "995.00"
    expect city.figure("trails", "appropriation") == "1005.00"
  })
}

fn ask_to_reverse(head: TestClient, id: Str) -> Reply {
  head.post("/transfers/{id}/reversal", `{"reason":"A mistake"}`)
}

test "the department that got the money can give it back, once" {
  with_server(() => {
    city = open_city()
    id = city.ask(city.police, "fleet", "trails", "60")
    expect refusal(ask_to_reverse(city.parks, id)) == "409 not_applied"
    _ = act(city.finance, id, "approve")
    expect refusal(ask_to_reverse(city.police, id)) == "403 wrong_department"

    abandoned = ask_to_reverse(city.parks, id).text_at("id")
    expect refusal(ask_to_reverse(city.parks, id)) == "409 already_reversed"
    _ = act(city.parks, abandoned, "withdraw")

    reversal = ask_to_reverse(city.parks, id).text_at("id")
    expect act(city.finance, reversal, "approve").text_at("reverses") == id
    expect refusal(ask_to_reverse(city.parks, id)) == "409 already_reversed"
    expect city.clerk.get("/transfers/{id}").text_at("reversal") == reversal
    expect city.figure("fleet", "appropriation") == "1000.00"
    expect city.transferred("police") == "60.00" and city.transferred("parks") == "60.00"
  })
}

test "a reversal can itself be reversed, and its original still can't be again" {
  with_server(() => {
    city = open_large_city()
    id = city.ask(city.police, "fleet", "trails", "15000")
    expect act(city.finance, id, "approve").status() == 200
    reversal = ask_to_reverse(city.parks, id).text_at("id")
    expect act(city.finance, reversal, "approve").status() == 200

    again = ask_to_reverse(city.police, reversal)
    expect again.status() == 201 and again.json_at("amount") == "15000.00"
    expect again.text_at("from") == "fleet" and again.text_at("to") == "trails"
    expect again.text_at("reverses") == reversal and again.text_at("awaiting") == "council"
    expect refusal(ask_to_reverse(city.parks, id)) == "409 already_reversed"
  })
}

test "of several reversals that are requested together, only one is accepted" {
  with_server(() => {
    city = open_city()
    id = city.ask(city.police, "fleet", "trails", "60")
    _ = act(city.finance, id, "approve")
    statuses =
      simulate(only: [], () => tasks.map_index(3, _ => ask_to_reverse(city.parks, id).status()))
    expect statuses.sorted() == [201, 409, 409]
    expect city.clerk.get("/years/2027/transfers").int_at("items.size") == 2
  })
}

test "a reversal can't dodge the threshold, or take back money that's been committed" {
  with_server(() => {
    city = open_city()
    (inside, outside) = (
      city.ask(city.police, "fleet", "overtime", "60"),
      city.ask(city.police, "fleet", "trails", "10"),
    )
    for id in [inside, outside] { expect act(city.finance, id, "approve").status() == 200 }
    expect ask_to_reverse(city.police, inside).text_at("awaiting") == "council"

    reversal = ask_to_reverse(city.parks, outside).text_at("id")
    _ = city.commit("trails", "1000.01")
    expect refusal(act(city.finance, reversal, "approve")) == "409 not_enough_money"
  })
}
