// Runs generated steps on the server and on a plain model, which is written from the spec and calls
// none of the server's code. The rules only say what mustn't happen, so this is what shows that a
// fair request isn't refused, and that the replies have the right figures.
import server/scenarios { Reply, TestClient, kill, start }
import ./city { City, act, admin, open_city, refusal, request, seat_council, transferred, vote }
import ./city { with_server }

with scenarios

table Place | department: Str {
  fleet     | "police"
  training  | "police"
  trails    | "parks"
}

// The threshold is $100 and each account has $1,000, so a few of these reach either one exactly.
table Fixed | cents: Int {
  cent      | 1
  tiny      | 100
  third     | 3_333
  half      | 5_000
  whole     | 10_000
  large     | 45_000
  most      | 90_000
}

// An amount, which may be measured from the most that the step could have.
type Sum = fixed(Fixed) | half | cent_under | all | cent_over

fn Sum.cents(self, limit: Int) -> Int {
  wanted = match self {
    :fixed(sum) => sum.cents
    :half => limit / 2
    :cent_under => limit - 1
    :all => limit
    :cent_over => limit + 1
  }

  max(wanted, 1)
}

fn dollars(cents: Int) -> Text { "{cents / 100}.{(cents % 100).zero_pad(2)}" }

// This counts back from the newest thing that suits a step, or from the newest of all.
type Back = Int where 0 <= it < 4
type Pick = suitable(Back) | anything(Back)

fn Pick.among<T>(self, things: [T], suits: fn(T) -> Bool) -> Int? {
  var found = List<Int>()
  for at, thing in reverse things {
    if self is :anything(_) or suits(thing) { found.push(at) }
  }

  back = match self {
    :suitable(back) | :anything(back) => back
  }

  if found.is_empty() { none } else { found[back % found.size] }
}

type Seat = absent | silent | yes | no | abstain

type Step =
  | ask(Place, Place, Sum)
  | ask_near_threshold(Place, Place, Sum)
  | approve(Pick)
  | withdraw(Pick)
  | hold_vote(Pick, [Seat; 5])
  | spend(Place, Sum)
  | commit(Place, Sum)
  | restrict(Place, Sum)
  | commit_from(Pick, Sum)
  | pay_from(Pick, Sum)
  | release(Pick, Sum)
  | crash

type Steps = List<Step> where it.size <= 40

data Asked { id: Text, from: Place, to: Place, cents: Int, status: Text = "pending" }

// `source` is the position of the restriction that a commitment was made from.
type Kind = commitment | restriction
data Held { id: Text, place: Place, kind: Kind, cents: Int, left: Int, source: Int? = none }
data Entered { place: Place, kind: Text, cents: Int }

data Model { asked: List<Asked> = [], held: List<Held> = [], entered: List<Entered> = [] }

fn Model.moved(self, counts: fn(Asked) -> Bool) -> Int {
  @asked.sum(it => if it.status == "applied" and counts(it) { it.cents } else { 0 })
}

fn Model.appropriation(self, place: Place) -> Int {
  100_000 + @moved(it => it.to == place) - @moved(it => it.from == place)
}

fn Model.spent(self, place: Place) -> Int {
  @entered.sum(it => if it.place == place and it.kind == "expenditure" { it.cents } else { 0 })
}

fn Model.holding(self, place: Place, kind: Kind) -> Int {
  @held.sum(it => if it.place == place and it.kind == kind { it.left } else { 0 })
}

// What's neither spent nor held in one of these ways.
fn Model.clear_of(self, place: Place, kinds: [Kind]) -> Int {
  max(@appropriation(place) - @spent(place) - kinds.sum(kind => @holding(place, kind)), 0)
}

fn Model.free(self, place: Place) -> Int { @clear_of(place, Kind.all) }

// A restriction may cover committed money, which can't be used a second time.
fn Model.usable(self, held: Held) -> Int {
  if held.kind is :commitment { return held.left }
  min(held.left, @clear_of(held.place, [:commitment]))
}

// How much more this account's department can move without the council. It may be negative.
fn Model.headroom(self, place: Place) -> Int {
  10_000 - @moved(it => it.from.department == place.department)
}

fn Model.needs_vote(self, asked: Asked) -> Bool { asked.cents > @headroom(asked.from) }

fn head_of(city: City, place: Place) -> TestClient {
  if place.department == "police" { city.police } else { city.parks }
}

// Each objection is a refusal, and whether it applies. The server has to give one of those that do,
// and has to accept the request if none does.
fn was_accepted(reply: Reply, objections: [(Str, Bool)]) -> Bool {
  reasons = objections.filter(it => it.1).map(it => Text(it.0))
  expect if reasons.is_empty() { reply.status() is 200 | 201 } else { reasons.has(refusal(reply)) }
  reasons.is_empty()
}

const too_much = "409 not_enough_money"

fn Model.ask(edit self, city: City, from: Place, to: Place, cents: Int) {
  reply = request(head_of(city, from), from.name, to.name, dollars(cents))
  if was_accepted(reply, [("422 same_account", from == to), (too_much, cents > @free(from))]) {
    @asked.push(Asked { id: reply.text_at("id"), from, to, cents })
  }
}

fn Model.approve(edit self, city: City, at: Int) {
  asked = @asked[at]
  is_accepted = was_accepted(act(city.finance, asked.id, "approve"), [
    ("409 already_decided", asked.status != "pending"),
    ("409 needs_council", @needs_vote(asked)),
    (too_much, asked.cents > @free(asked.from)),
  ])
  if is_accepted { @asked[at].status = "applied" }
}

fn Model.withdraw(edit self, city: City, at: Int) {
  reply = act(head_of(city, @asked[at].from), @asked[at].id, "withdraw")
  if was_accepted(reply, [("409 already_decided", @asked[at].status != "pending")]) {
    @asked[at].status = "withdrawn"
  }
}

fn Model.hold_vote(edit self, city: City, council: [TestClient], at: Int, seats: [Seat]) {
  asked = @asked[at]
  var present = List<Text>()
  for i, seat in seats {
    if seat is not :absent { present.push("m{i}") }
  }

  is_on_agenda = was_accepted(city.record_present(asked.id, present), [
    ("409 already_decided", asked.status != "pending"),
    ("409 routine", not @needs_vote(asked)),
  ])
  if not is_on_agenda { return }

  // A silent member abstains here if an earlier try at this vote left a ballot of theirs.
  earlier = city.clerk.get("/transfers/{asked.id}").json_at("vote.ballots")
  for i, seat in seats {
    if seat is :silent and not earlier.contains("m{i}") { continue }
    choice = if seat is :absent { "yes" } else if seat is :silent { "abstain" } else { seat.name }
    _ = was_accepted(vote(council[i], asked.id, choice), [("409 not_present", seat is :absent)])
  }

  closed = act(city.clerk, asked.id, "close")
  if not was_accepted(closed, [("409 no_quorum", present.size < 3)]) { return }
  in_favor = seats.count(seat => seat is :yes)
  @asked[at].status = if in_favor <= present.size - in_favor {
    "defeated"
  } else if asked.cents > @free(asked.from) {
    "unfunded"
  } else {
    "applied"
  }
}

fn Model.spend(edit self, city: City, place: Place, sum: Sum) {
  cents = sum.cents(@free(place))
  if was_accepted(city.spend(place.name, dollars(cents)), [(too_much, cents > @free(place))]) {
    @entered.push(Entered { place, kind: "expenditure", cents })
  }
}

fn Model.hold(edit self, city: City, place: Place, kind: Kind, sum: Sum) {
  limit = if kind is :commitment { @free(place) } else { @clear_of(place, [:restriction]) }
  cents = sum.cents(limit)
  reply = match kind {
    :commitment => city.commit(place.name, dollars(cents))
    :restriction => city.restrict(place.name, dollars(cents))
  }

  if was_accepted(reply, [(too_much, cents > limit)]) {
    @held.push(Held { id: reply.text_at("id"), place, kind, cents, left: cents })
  }
}

fn Model.commit_from(edit self, city: City, at: Int, sum: Sum) {
  Held { id, place, kind, .. } = @held[at]
  limit = @usable(@held[at])
  cents = sum.cents(limit)
  reply = city.commit(place.name, dollars(cents), id)
  if was_accepted(reply, [("422 unknown_hold", kind is :commitment), (too_much, cents > limit)]) {
    @held[at].left -= cents
    @held.push(Held {
      id: reply.text_at("id"),
      place,
      kind: :commitment,
      cents,
      left: cents,
      source: at,
    })
  }
}

fn Model.pay_from(edit self, city: City, at: Int, sum: Sum) {
  Held { id, place, .. } = @held[at]
  limit = @usable(@held[at])
  cents = sum.cents(limit)
  if was_accepted(city.spend(place.name, dollars(cents), id), [(too_much, cents > limit)]) {
    @held[at].left -= cents
    @entered.push(Entered { place, kind: "expenditure", cents })
  }
}

fn Model.release(edit self, city: City, at: Int, sum: Sum) {
  Held { id, place, left, source, .. } = @held[at]
  cents = sum.cents(left)
  if was_accepted(city.release(place.name, dollars(cents), id), [(too_much, cents > left)]) {
    @held[at].left -= cents
    if source is some(law) { @held[law].left += cents }
    @entered.push(Entered { place, kind: "release", cents })
  }
}

fn Model.pending(self, pick: Pick) -> Int? { pick.among(@asked, it => it.status == "pending") }

fn Model.step(edit self, city: City, council: [TestClient], step: Step) {
  match step {
    :ask(from, to, sum) => @ask(city, from, to, sum.cents(@free(from)))
    :ask_near_threshold(from, to, sum) => @ask(city, from, to, sum.cents(@headroom(from)))
    :approve(pick) => @approve(city, @pending(pick) else return)
    :withdraw(pick) => @withdraw(city, @pending(pick) else return)
    :hold_vote(pick, seats) => @hold_vote(city, council, @pending(pick) else return, seats)
    :spend(place, sum) => @spend(city, place, sum)
    :commit(place, sum) => @hold(city, place, :commitment, sum)
    :restrict(place, sum) => @hold(city, place, :restriction, sum)
    :commit_from(pick, sum) => {
      at = pick.among(@held, it => it.kind is :restriction) else return
      @commit_from(city, at, sum)
    }
    :pay_from(pick, sum) => @pay_from(city, pick.among(@held, it => it.left > 0) else return, sum)
    :release(pick, sum) => {
      at = pick.among(@held, it => it.source is not none) else return
      @release(city, at, sum)
    }
    :crash => {
      kill()
      start([])
    }
  }
}

fn Model.compare_account(self, place: Place) {
  path = "/years/2027/accounts/{place.name}"
  shown = admin().get(path)
  for (name, cents) in [
    ("appropriation", @appropriation(place)),
    ("available", @free(place)),
    ("spent", @spent(place)),
    ("committed", @holding(place, :commitment)),
    ("restricted", @holding(place, :restriction)),
  ] {
    expect shown.json_at("balance.{name}") == dollars(cents)
  }

  (holds, held) = (admin().get("{path}/holds?limit=200"), @held.filter(it => it.place == place))
  expect holds.int_at("items.size") == held.size
  for i, hold in held {
    expect holds.text_at("items.{i}.kind") == hold.kind.name
    expect holds.json_at("items.{i}.amount") == dollars(hold.cents)
    expect holds.json_at("items.{i}.remaining") == dollars(hold.left)
    if hold.source is some(law) {
      expect holds.text_at("items.{i}.restriction") == @held[law].id
    }
  }

  (entries, entered) =
    (admin().get("{path}/entries?limit=200"), @entered.filter(it => it.place == place))
  expect entries.int_at("items.size") == entered.size
  for i, entry in entered {
    expect entries.text_at("items.{i}.kind") == entry.kind
    expect entries.json_at("items.{i}.amount") == dollars(entry.cents)
  }
}

fn Model.compare(self) {
  for place in Place.all {
    @compare_account(place)
    expect transferred(place.department)
      == dollars(@moved(it => it.from.department == place.department))
  }

  listed = admin().get("/years/2027/transfers")
  expect listed.int_at("items.size") == @asked.size
  for i, asked in @asked { expect listed.text_at("items.{i}.status") == asked.status }
  expect admin().get("/years/2027/budget").json_at("balance.appropriation") == "4000.00"
}

test "the server agrees with a plain model" (steps: Steps) {
  set_time_limit(120s)
  with_server(() => {
    (city, council) = (open_city(), seat_council())
    var model = Model {}
    for step in steps { model.step(city, council, step) }
    model.compare()
  })
}
