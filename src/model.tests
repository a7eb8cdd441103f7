// Runs generated steps on the server and on a plain model, which is written from the spec and calls
// none of the server's code. The rules only say what mustn't happen, so this is what shows that a
// fair request isn't refused, and that the replies have the right figures.
import server/scenarios { Reply, TestClient, kill, start }
import ./city { City, act, admin, open_city, request, seat_council, transferred, vote, with_server }

with scenarios

table Place | department: Str {
  fleet     | "police"
  training  | "police"
  trails    | "parks"
}

// The threshold is $100 and each account has $1,000, so a few of these reach either one exactly.
table Sum | dollars: Int {
  tiny    | 1
  half    | 50
  whole   | 100
  large   | 450
  most    | 900
}

type Use = spent | committed | restricted
type Seat = absent | silent | yes | no | abstain
type Pick = Int where 0 <= it < 4

type Step =
  | ask(Place, Place, Sum)
  | approve(Pick)
  | withdraw(Pick)
  | hold_vote(Pick, [Seat; 5])
  | tie_up(Place, Use, Sum)
  | release(Pick)
  | crash

type Steps = List<Step> where it.size <= 40

data Asked { id: Text, from: Place, to: Place, dollars: Int, status: Text = "pending" }
data Tied { id: Text, place: Place, use: Use, dollars: Int }
data Model { asked: List<Asked> = [], tied: List<Tied> = [] }

fn Model.moved(self, counts: fn(Asked) -> Bool) -> Int {
  @asked.sum(it => if it.status == "applied" and counts(it) { it.dollars } else { 0 })
}

fn Model.appropriation(self, place: Place) -> Int {
  1000 + @moved(it => it.to == place) - @moved(it => it.from == place)
}

fn Model.tied_up(self, place: Place, uses: [Use]) -> Int {
  @tied.sum(it => if it.place == place and uses.has(it.use) { it.dollars } else { 0 })
}

fn Model.free(self, place: Place) -> Int {
  max(@appropriation(place) - @tied_up(place, Use.all), 0)
}

fn Model.needs_vote(self, asked: Asked) -> Bool {
  @moved(it => it.from.department == asked.from.department) + asked.dollars > 100
}

fn head_of(city: City, place: Place) -> TestClient {
  if place.department == "police" { city.police } else { city.parks }
}

fn was_accepted(reply: Reply, expected: Bool) -> Bool {
  expect if expected { reply.status() is 200 | 201 } else { reply.status() is 409 | 422 }
  expected
}

// Counts back from the newest of `size` things.
fn picked(pick: Pick, size: Int) -> Int? {
  if size == 0 { none } else { size - 1 - pick % size }
}

fn Model.hold_vote(edit self, city: City, council: [TestClient], at: Int, seats: [Seat]) {
  asked = @asked[at]
  var present = List<Text>()
  for i, seat in seats {
    if seat is not :absent { present.push("m{i}") }
  }

  is_on_agenda = asked.status == "pending" and @needs_vote(asked)
  if not was_accepted(city.record_present(asked.id, present), is_on_agenda) { return }

  // A silent member abstains here if an earlier try at this vote left a ballot of theirs.
  earlier = city.clerk.get("/transfers/{asked.id}").json_at("vote.ballots")
  for i, seat in seats {
    if seat is :silent and not earlier.contains("m{i}") { continue }
    choice = if seat is :absent { "yes" } else if seat is :silent { "abstain" } else { seat.name }
    _ = was_accepted(vote(council[i], asked.id, choice), seat is not :absent)
  }

  if not was_accepted(act(city.clerk, asked.id, "close"), present.size >= 3) { return }
  in_favor = seats.count(seat => seat is :yes)
  @asked[at].status = if in_favor <= present.size - in_favor {
    "defeated"
  } else if asked.dollars > @free(asked.from) {
    "unfunded"
  } else {
    "applied"
  }
}

fn Model.tie_up(edit self, city: City, place: Place, use: Use, dollars: Int) {
  (reply, room) = match use {
    :spent => (city.spend(place.name, "{dollars}"), @free(place))
    :committed => (city.commit(place.name, "{dollars}"), @free(place))
    :restricted => (
      city.restrict(place.name, "{dollars}"),
      @appropriation(place) - @tied_up(place, [:spent, :restricted]),
    )
  }

  if was_accepted(reply, dollars <= room) {
    @tied.push(Tied { id: reply.text_at("id"), place, use, dollars })
  }
}

fn Model.step(edit self, city: City, council: [TestClient], step: Step) {
  match step {
    :ask(from, to, sum) => {
      reply = request(head_of(city, from), from.name, to.name, "{sum.dollars}")
      if was_accepted(reply, from != to and sum.dollars <= @free(from)) {
        @asked.push(Asked { id: reply.text_at("id"), from, to, dollars: sum.dollars })
      }
    }
    :approve(pick) => if picked(pick, @asked.size) is some(at) {
      asked = @asked[at]
      is_fair =
        asked.status == "pending" and not @needs_vote(asked) and asked.dollars <= @free(asked.from)
      if was_accepted(act(city.finance, asked.id, "approve"), is_fair) {
        @asked[at].status = "applied"
      }
    }
    :withdraw(pick) => if picked(pick, @asked.size) is some(at) {
      reply = act(head_of(city, @asked[at].from), @asked[at].id, "withdraw")
      if was_accepted(reply, @asked[at].status == "pending") { @asked[at].status = "withdrawn" }
    }
    :hold_vote(pick, seats) => if picked(pick, @asked.size) is some(at) {
      @hold_vote(city, council, at, seats)
    }
    :tie_up(place, use, sum) => @tie_up(city, place, use, sum.dollars)
    :release(pick) => if picked(pick, @tied.size) is some(at) {
      Tied { id, place, use, dollars } = @tied[at]
      if was_accepted(city.release(place.name, "{dollars}", id), use is not :spent) {
        _ = @tied.remove(at)
      }
    }
    :crash => {
      kill()
      start([])
    }
  }
}

fn Model.compare(self) {
  for place in Place.all {
    shown = admin().get("/years/2027/accounts/{place.name}")
    expect shown.json_at("balance.appropriation") == "{@appropriation(place)}.00"
    expect shown.json_at("balance.available") == "{@free(place)}.00"
    for use in Use.all {
      expect shown.json_at("balance.{use.name}") == "{@tied_up(place, [use])}.00"
    }

    expect transferred(place.department)
      == "{@moved(it => it.from.department == place.department)}.00"
  }

  listed = admin().get("/years/2027/transfers")
  expect listed.int_at("items.size") == @asked.size
  for i, asked in @asked { expect listed.text_at("items.{i}.status") == asked.status }
  expect admin().get("/years/2027/budget").json_at("balance.appropriation") == "4000.00"
}

test "the server agrees with a plain model" (steps: Steps) {
  set_time_limit(120s)
  with_server(() => {
    (city, council) = (open_city(), seat_council())
    var model = Model {}
    for step in steps { model.step(city, council, step) }
    model.compare()
  })
}
