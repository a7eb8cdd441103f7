import tasks
import server/scenarios { Reply, set_disk_fault, wait }
import ./city { act, admin, close_year, member_ids, named, open_large_city, refusal, two_years }
import ./city { vote, with_server }

with scenarios

test "years close in order" {
  with_server(() => {
    _ = two_years()
    expect refusal(close_year(2028)) == "409 earlier_year_open"
    expect close_year(2027).status() == 200 and close_year(2028).status() == 200
  })
}

test "pending requests expire, but a vote that has a ballot has to be closed first" {
  with_server(() => {
    (city, next) = two_years()
    [small, large, silent] = ["5000", "30000", "30000"].map(
      it => city.ask(city.police, "fleet", "overtime", it)
    ) else panic("there are three")
    later = next.ask(city.police, "fleet", "overtime", "5")
    for id in [large, silent] {
      expect city.record_present(id, member_ids(7)).status() == 200
    }

    for member in city.council[..4] { expect vote(member, large, "no").status() == 200 }

    expect refusal(act(city.police, large, "withdraw")) == "409 already_voted"
    refused = close_year(2027)
    expect refusal(refused) == "409 vote_open" and named(refused) == large
    expect admin().get("/years/2027/transfers?status=pending").int_at("items.size") == 3

    expect act(city.clerk, large, "close").text_at("status") == "defeated"
    wait(24h)
    expect close_year(2027).text_at("phase") == "closed"
    expired = admin().get("/years/2027/transfers?status=expired")
    expect expired.int_at("items.size") == 2 and not expired.contains("authorized_by")
    for i, id in [small, silent] {
      expect expired.text_at("items.{i}.id") == id
      expect expired.text_at("items.{i}.decided.by") == "ADMIN"
      expect expired.text_at("items.{i}.decided.at").starts_with("2027-03-02T09")
      expect refusal(act(city.finance, id, "approve")) == "409 already_decided"
    }

    expect expired.int_at("items.1.vote.roll_calls.size") == 1
    expect admin().get("/years/2027/transfers?status=pending").int_at("items.size") == 0
    expect admin().get("/transfers/{later}").text_at("status") == "pending"
  })
}

test "a ballot that arrives with the close is either refused or keeps the year open" {
  with_server(() => {
    city = open_large_city()
    id = city.ask(city.police, "fleet", "overtime", "30000")
    _ = city.record_present(id, ["m0"])
    statuses = simulate(
      only: [],
      () => tasks.all(
        () => vote(city.council[0], id, "no").status(),
        () => close_year(2027).status(),
      ),
    )

    expect statuses is (200, 409) | (409, 200)
  })
}

test "a write waits for a close, even for longer than a request usually may take" {
  with_server(() => {
    (city, next) = two_years()
    expect city.commit("fleet", "100").status() == 201
    set_disk_fault(:slow(50s))
    statuses = tasks.all(
      () => close_year(2027).status(),
      () => {
        wait(1s)
        set_disk_fault(:ok)
        next.spend("fleet", "1").status()
      },
    )

    expect statuses == (200, 201)
  })
}
