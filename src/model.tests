// Runs generated steps on the server and on a plain model, which is written from the spec and calls
// none of the server's code. The rules only say what mustn't happen, so this is what shows that a
// fair request isn't refused, and that the replies have the right figures.
import json
import server/scenarios { Reply, TestClient, kill, start }
import ./city { City, act, admin, appoint_successor, close_year, drafted_city, refusal, vote }
import ./city { with_server, with_token }

with scenarios

table Place | fund: Str | department: Str {
  fleet     | "general" | "police"
  training  | "grants"  | "police"
  trails    | "general" | "parks"
}

table Threshold | cents: Int {
  usual         | 10_000
  odd           | 33_333
  zero          | 0
  high          | 150_000
}

// `needed` is how many have to vote yes, with none to five present. It's worked out by hand.
table Majority    | comparison: Str | numerator: Int | denominator: Int | needed: [Int; 6] {
  simple          | "more_than"     | 1              | 2                | [1, 1, 2, 2, 3, 3]
  three_fifths    | "at_least"      | 3              | 5                | [1, 1, 2, 2, 3, 3]
  two_thirds      | "at_least"      | 2              | 3                | [1, 1, 2, 2, 3, 4]
  over_two_thirds | "more_than"     | 2              | 3                | [1, 1, 2, 3, 3, 4]
  everyone        | "at_least"      | 1              | 1                | [1, 1, 2, 3, 4, 5]
}

type Quorum = Int where 1 <= it <= 5
data Policy { threshold: Threshold, majority: Majority, quorum: Quorum }

fn Policy.body(self) -> Text {
  share = json.object()
    .put("comparison", @majority.comparison)
    .put("numerator", @majority.numerator)
    .put("denominator", @majority.denominator)
  "\{\"threshold\":{dollars(@threshold.cents)},\"majority\":{share.finish()},\"quorum\":{@quorum}}"
}

// Each account has $1,000, so a few of these reach that or the usual threshold exactly.
table Fixed | cents: Int {
  cent      | 1
  tiny      | 100
  third     | 3_333
  half      | 5_000
  whole     | 10_000
  large     | 45_000
  most      | 90_000
}

// An amount, which may be measured from the most that the step could have.
type Sum = fixed(Fixed) | half | cent_under | all | cent_over

fn Sum.cents(self, limit: Int) -> Int {
  wanted = match self {
    :fixed(sum) => sum.cents
    :half => limit / 2
    :cent_under => limit - 1
    :all => limit
    :cent_over => limit + 1
  }

  max(wanted, 1)
}

fn dollars(cents: Int) -> Text { "{cents / 100}.{(cents % 100).zero_pad(2)}" }

// This counts back from the newest thing that suits a step, or from the newest of all.
type Back = Int where 0 <= it < 4
type Pick = suitable(Back) | anything(Back)

fn Pick.among<T>(self, things: [T], suits: fn(T) -> Bool) -> Int? {
  var found = List<Int>()
  for at, thing in reverse things {
    if self is :anything(_) or suits(thing) { found.push(at) }
  }

  back = match self {
    :suitable(back) | :anything(back) => back
  }

  if found.is_empty() { none } else { found[back % found.size] }
}

// m5 succeeds m0, and m6 succeeds m5.
type Member = m0 | m1 | m2 | m3 | m4 | m5 | m6

fn Member.began_seat(self) -> Bool { self is not :m5 | :m6 }

fn Member.shares_seat(self, other: Member) -> Bool {
  self == other or (self is :m0 | :m5 | :m6 and other is :m0 | :m5 | :m6)
}

// What a member does at a meeting.
type Conduct = absent | silent | yes | no | abstain

// Five members who are drawn one by one seldom pass anything, so there are two other kinds.
type Meeting = unanimous | divided([Bool; 5]) | mixed([Conduct; 5])

fn Meeting.conduct_of(self, member: Member) -> Conduct {
  if not member.began_seat() { return :absent }
  match self {
    :unanimous => :yes
    :divided(in_favor) => if in_favor[Int(member)] { :yes } else { :no }
    :mixed(conduct) => conduct[Int(member)]
  }
}

// What happens between the ballots and the close of a vote.
type Meanwhile = nothing | adjourn | revoke(Member) | restrict(Sum)

type Step =
  | ask(Place, Place, Sum)
  | ask_near_threshold(Place, Place, Sum)
  | approve(Pick)
  | withdraw(Pick)
  | reject(Pick)
  | ask_reversal(Pick)
  | hold_vote(Pick, Meeting, Meanwhile)
  | close_vote(Pick)
  | ask_and_settle(Place, Place, Sum, Meeting)
  | reverse_and_settle(Pick, Meeting)
  | revoke(Member)
  | reinstate(Member)
  | spend(Place, Sum)
  | commit(Place, Sum)
  | restrict(Place, Sum)
  | cover(Pick, Sum?)
  | commit_from(Pick, Sum)
  | pay_from(Pick, Sum)
  | release(Pick, Sum)
  | refund(Pick, Sum)
  | switch_year
  | crash

data Asked {
  id: Text,
  from: Place,
  to: Place,
  cents: Int,
  reverses: Text?,
  status: Text = "pending",
  present: List<Member> = [],
  roll_calls: List<List<Member>> = [],
  ballots: Map<Member, Conduct> = Map(),
  authorized_by: Text? = none,  // as JSON
}

// A revoked member keeps their client, whose token no longer works.
data Council { clients: List<TestClient>, gone: Set<Member> = Set() }

fn Council.new(city: City) -> Council {
  Council { clients: city.council + [appoint_successor("m5", "m0"), appoint_successor("m6", "m5")] }
}

fn Council.revoke(edit self, member: Member) {
  expect admin().delete("/people/{member.name}").status() == 204
  @gone.add(member)
}

fn Council.reinstate(edit self, member: Member) {
  token = admin().post("/people/{member.name}/token", "").text_at("token")
  @clients[Int(member)] = with_token(member.name, token)
  _ = @gone.swap_remove(member)
}

// A member who has left the council can still be present at a vote where they have a ballot.
fn Asked.admits(self, council: Council, member: Member) -> Bool {
  not council.gone.has(member) or @ballots.has(member)
}

fn names(members: [Member]) -> List<Text> { members.map(it => Text(it.name)) }

// `source` is the position of the restriction that a commitment was made from.
type Kind = commitment | restriction

data Held {
  id: Text,
  place: Place,
  kind: Kind,
  cents: Int,
  left: Int,
  source: Int? = none,
  carried_from: Text? = none,
  is_carried_money: Bool = false,
}

// An expenditure's `hold` is the position of the one that paid, and `source` is what that hold's
// was at the time.
data Entered {
  id: Text,
  place: Place,
  kind: Text,
  cents: Int,
  hold: Int? = none,
  source: Int? = none,
  expenditure: Text? = none,
}

// One fiscal year.
data Model {
  year: Int,
  policy: Policy,
  is_closed: Bool = false,
  asked: List<Asked> = [],
  held: List<Held> = [],
  entered: List<Entered> = [],
  carried_in: [Int; 3] = [0; 3],  // by place
  lapsed: [Int; 3] = [0; 3],
}

fn Model.moved(self, counts: fn(Asked) -> Bool) -> Int {
  @asked.sum(it => if it.status == "applied" and counts(it) { it.cents } else { 0 })
}

fn Model.appropriation(self, place: Place) -> Int {
  carried = @carried_in[Int(place)] - @lapsed[Int(place)]
  100_000 + carried + @moved(it => it.to == place) - @moved(it => it.from == place)
}

fn Model.spent(self, place: Place) -> Int {
  @entered.sum(it => if it.place == place and it.kind == "expenditure" { it.cents } else { 0 })
    - @entered.sum(it => if it.place == place and it.kind == "refund" { it.cents } else { 0 })
}

fn Model.refunded(self, id: Str) -> Int {
  @entered.sum(it => if it.expenditure == id { it.cents } else { 0 })
}

fn Model.holding(self, place: Place, kind: Kind) -> Int {
  @held.sum(it => if it.place == place and it.kind == kind { it.left } else { 0 })
}

// What's neither spent nor held in one of these ways.
fn Model.clear_of(self, place: Place, kinds: [Kind]) -> Int {
  max(@appropriation(place) - @spent(place) - kinds.sum(kind => @holding(place, kind)), 0)
}

fn Model.free(self, place: Place) -> Int { @clear_of(place, Kind.all) }

// How much more this account's department can move without the council. It may be negative.
fn Model.headroom(self, place: Place) -> Int {
  @policy.threshold.cents - @moved(it => it.from.department == place.department)
}

fn Model.needs_vote(self, asked: Asked) -> Bool { asked.cents > @headroom(asked.from) }

fn Model.reversal_of(self, id: Str) -> Text? {
  (try @asked.first_where(it => it.reverses == id and it.status is "pending" | "applied")).id
}

fn head_of(city: City, place: Place) -> TestClient {
  if place.department == "police" { city.police } else { city.parks }
}

// Each objection is a refusal, and whether it applies. The server has to give one of those that do,
// and has to accept the request if none does.
fn Model.was_accepted(self, reply: Reply, objections: [(Str, Bool)]) -> Bool {
  var reasons = objections.filter(it => it.1).map(it => Text(it.0))
  if @is_closed { reasons.push("409 wrong_phase") }
  expect if reasons.is_empty() { reply.status() is 200 | 201 } else { reasons.has(refusal(reply)) }
  reasons.is_empty()
}

const too_much = "409 not_enough_money"

fn Model.ask(edit self, city: City, from: Place, to: Place, cents: Int) {
  reply = city.request(head_of(city, from), from.name, to.name, dollars(cents))
  if @was_accepted(reply, [("422 same_account", from == to), (too_much, cents > @free(from))]) {
    @asked.push(Asked { id: reply.text_at("id"), from, to, cents, reverses: none })
  }
}

fn Model.ask_reversal(edit self, city: City, at: Int) {
  Asked { id, from, to, cents, status, .. } = @asked[at]
  reply = head_of(city, to).post("/transfers/{id}/reversal", `{"reason":"A mistake"}`)
  is_accepted = @was_accepted(reply, [
    ("409 not_applied", status != "applied"),
    ("409 already_reversed", @reversal_of(id) is not none),
    (too_much, cents > @free(to)),
  ])
  if is_accepted {
    @asked.push(Asked { id: reply.text_at("id"), from: to, to: from, cents, reverses: id })
  }
}

// Whether the server accepted a request about a transfer, which has to be still pending.
fn Model.could_act(self, at: Int, reply: Reply, objections: List<(Str, Bool)>) -> Bool {
  @was_accepted(reply, objections + [("409 already_decided", @asked[at].status != "pending")])
}

fn Model.approve(edit self, city: City, at: Int) {
  asked = @asked[at]
  is_accepted = @could_act(at, act(city.finance, asked.id, "approve"), [
    ("409 needs_council", @needs_vote(asked)),
    (too_much, asked.cents > @free(asked.from)),
  ])
  if is_accepted {
    @asked[at].status = "applied"
    @asked[at].authorized_by = `{"body":"finance","people":["fay"]}`
  }
}

fn Model.reject(edit self, city: City, at: Int) {
  reply = act(city.finance, @asked[at].id, "reject")
  if @could_act(at, reply, [("409 needs_council", @needs_vote(@asked[at]))]) {
    @asked[at].status = "rejected"
  }
}

fn Model.withdraw(edit self, city: City, at: Int) {
  reply = act(head_of(city, @asked[at].from), @asked[at].id, "withdraw")
  if @could_act(at, reply, [("409 already_voted", not @asked[at].ballots.is_empty())]) {
    @asked[at].status = "withdrawn"
  }
}

// Returns whether the server accepted this attendance.
fn Model.call_roll(edit self, city: City, council: Council, at: Int, present: [Member]) -> Bool {
  asked = @asked[at]
  has_outsider = present.any(it => not asked.admits(council, it))
  drops_voter = asked.ballots.any((member, _) => not present.has(member))
  doubles_seat = present.any(one => present.count(other => one.shares_seat(other)) > 1)
  is_valid = not has_outsider and not drops_voter and not doubles_seat
  had_quorum = asked.present.count(it => asked.admits(council, it)) >= @policy.quorum
  gives_quorum = not had_quorum and present.size >= @policy.quorum
  is_accepted = @could_act(at, city.record_present(asked.id, names(present)), [
    ("409 routine", not @needs_vote(asked)),
    ("422 not_a_member", has_outsider),
    ("409 already_voted", drops_voter),
    ("409 same_seat", doubles_seat and not has_outsider and not drops_voter),
    ("409 too_many", is_valid and asked.roll_calls.size >= 100 and not gives_quorum),
  ])
  if is_accepted {
    @asked[at].present = present
    @asked[at].roll_calls.push(present)
  }

  is_accepted
}

fn Model.cast(edit self, council: Council, at: Int, member: Member, choice: Conduct) {
  reply = vote(council.clients[Int(member)], @asked[at].id, choice.name)
  if council.gone.has(member) {
    expect reply.status() == 401
  } else if @was_accepted(reply, [("409 not_present", not @asked[at].present.has(member))]) {
    @asked[at].ballots[member] = choice
  }
}

// The clerk takes attendance, and then everyone who isn't silent tries to vote, even if absent.
fn Model.take_ballots(edit self, city: City, council: Council, at: Int, meeting: Meeting) {
  present = Member.all.filter(
    it => meeting.conduct_of(it) is not :absent and @asked[at].admits(council, it)
  )
  if not @call_roll(city, council, at, present) { return }

  for member in Member.all {
    conduct = meeting.conduct_of(member)
    if conduct is not :silent {
      @cast(council, at, member, if conduct is :absent { :yes } else { conduct })
    }
  }
}

fn Model.close_vote(edit self, city: City, council: Council, at: Int) {
  asked = @asked[at]
  counted = asked.present.filter(it => asked.admits(council, it))
  in_favor = Member.all.filter(it => asked.ballots.get(it) == :yes)
  missing = @policy.majority.needed[counted.size] - in_favor.size
  has_quorum = counted.size >= @policy.quorum
  is_closed = @could_act(at, act(city.clerk, asked.id, "close"), [
    ("409 routine", not @needs_vote(asked)),
    ("409 no_quorum", not has_quorum),
    ("409 ballots_outstanding", has_quorum and 0 < missing <= counted.size - asked.ballots.size),
  ])
  if not is_closed { return }

  @asked[at].present = counted
  if missing > 0 {
    @asked[at].status = "defeated"
  } else if asked.cents > @free(asked.from) {
    @asked[at].status = "unfunded"
  } else {
    @asked[at].status = "applied"
    @asked[at].authorized_by =
      json.object().put("body", "council").put("people", names(in_favor)).finish()
  }
}

fn Model.hold_vote(
  edit self,
  city: City,
  edit council: Council,
  at: Int,
  meeting: Meeting,
  meanwhile: Meanwhile,
) {
  @take_ballots(city, council, at, meeting)
  match meanwhile {
    :nothing => {}
    :adjourn => return
    :revoke(member) => council.revoke(member)
    :restrict(sum) => @hold(city, @asked[at].from, :restriction, sum)
  }

  @close_vote(city, council, at)
}

fn Model.spend(edit self, city: City, place: Place, sum: Sum) {
  cents = sum.cents(@free(place))
  reply = city.spend(place.name, dollars(cents))
  if @was_accepted(reply, [(too_much, cents > @free(place))]) {
    @entered.push(Entered { id: reply.text_at("id"), place, kind: "expenditure", cents })
  }
}

fn Model.hold(edit self, city: City, place: Place, kind: Kind, sum: Sum) {
  limit = @free(place)
  cents = sum.cents(limit)
  reply = match kind {
    :commitment => city.commit(place.name, dollars(cents))
    :restriction => city.restrict(place.name, dollars(cents))
  }

  if @was_accepted(reply, [(too_much, cents > limit)]) {
    @held.push(Held { id: reply.text_at("id"), place, kind, cents, left: cents })
  }
}

// Records a restriction that names this hold as its commitment.
fn Model.cover(edit self, city: City, at: Int, sum: Sum) {
  Held { id, place, kind, left, source, is_carried_money, .. } = @held[at]
  cents = sum.cents(left)
  reply = city.restrict(place.name, dollars(cents), id)
  is_accepted = @was_accepted(reply, [
    ("422 unknown_hold", kind is :restriction),
    ("409 already_restricted", source is not none),
    ("422 wrong_amount", kind is :commitment and source is none and cents != left),
  ])
  if is_accepted {
    @held[at].source = @held.size
    @held.push(Held {
      id: reply.text_at("id"),
      place,
      kind: :restriction,
      cents,
      left: 0,
      is_carried_money,
    })
  }
}

fn Model.commit_from(edit self, city: City, at: Int, sum: Sum) {
  Held { id, place, kind, left, .. } = @held[at]
  cents = sum.cents(left)
  reply = city.commit(place.name, dollars(cents), id)
  if @was_accepted(reply, [("422 unknown_hold", kind is :commitment), (too_much, cents > left)]) {
    @held[at].left -= cents
    @held.push(Held {
      id: reply.text_at("id"),
      place,
      kind: :commitment,
      cents,
      left: cents,
      source: at,
    })
  }
}

fn Model.pay_from(edit self, city: City, at: Int, sum: Sum) {
  Held { id, place, left, source, .. } = @held[at]
  cents = sum.cents(left)
  reply = city.spend(place.name, dollars(cents), id)
  if @was_accepted(reply, [(too_much, cents > left)]) {
    @held[at].left -= cents
    @entered.push(Entered {
      id: reply.text_at("id"),
      place,
      kind: "expenditure",
      cents,
      hold: at,
      source,
    })
  }
}

fn Model.release(edit self, city: City, at: Int, sum: Sum) {
  Held { id, place, left, source, .. } = @held[at]
  cents = sum.cents(left)
  reply = city.release(place.name, dollars(cents), id)
  if @was_accepted(reply, [(too_much, cents > left)]) {
    @held[at].left -= cents
    match source {
      some(law) => @held[law].left += cents
      none => if @held[at].is_carried_money { @lapsed[Int(place)] += cents }
    }

    @entered.push(Entered { id: reply.text_at("id"), place, kind: "release", cents })
  }
}

fn Model.refund(edit self, city: City, at: Int, sum: Sum) {
  paid = @entered[at]
  left = paid.cents - @refunded(paid.id)
  cents = sum.cents(left)
  reply = city.refund(paid.place.name, dollars(cents), paid.id)
  is_accepted = @was_accepted(reply, [
    ("422 unknown_expenditure", paid.kind != "expenditure"),
    ("409 over_refunded", paid.kind == "expenditure" and cents > left),
  ])
  if not is_accepted { return }

  id = reply.text_at("id")
  @entered.push(Entered { id, place: paid.place, kind: "refund", cents, expenditure: paid.id })
  hold = paid.hold else return
  if @held[hold].source == paid.source {
    @held[hold].left += cents
  } else {
    @held.push(Held {
      id: reply.text_at("hold"),
      place: paid.place,
      kind: :commitment,
      cents,
      left: cents,
      is_carried_money: @held[hold].is_carried_money,
    })
  }
}

fn Model.pending(self, pick: Pick) -> Int? { pick.among(@asked, it => it.status == "pending") }
fn Model.applied(self, pick: Pick) -> Int? { pick.among(@asked, it => it.status == "applied") }

// Single steps seldom get as far as a failed reversal, so this takes a request straight to whoever
// decides it. Finance does as the first member would.
fn Model.settle_newest(edit self, city: City, edit council: Council, meeting: Meeting) {
  at = @pending(:suitable(0)) else return
  if @needs_vote(@asked[at]) {
    @hold_vote(city, edit council, at, meeting, :nothing)
  } else if meeting.conduct_of(:m0) is :yes {
    @approve(city, at)
  } else {
    @reject(city, at)
  }
}

fn Model.step(edit self, city: City, edit council: Council, step: Step) {
  match step {
    :ask(from, to, sum) => @ask(city, from, to, sum.cents(@free(from)))
    :ask_near_threshold(from, to, sum) => @ask(city, from, to, sum.cents(@headroom(from)))
    :approve(pick) => @approve(city, @pending(pick) else return)
    :withdraw(pick) => @withdraw(city, @pending(pick) else return)
    :reject(pick) => @reject(city, @pending(pick) else return)
    :ask_reversal(pick) => @ask_reversal(city, @applied(pick) else return)
    :hold_vote(pick, meeting, meanwhile) => {
      at = pick.among(@asked, it => it.status == "pending" and @needs_vote(it)) else return
      @hold_vote(city, edit council, at, meeting, meanwhile)
    }
    :close_vote(pick) => @close_vote(city, council, @pending(pick) else return)
    :ask_and_settle(from, to, sum, meeting) => {
      @ask(city, from, to, sum.cents(@free(from)))
      @settle_newest(city, edit council, meeting)
    }
    :reverse_and_settle(pick, meeting) => {
      @ask_reversal(city, @applied(pick) else return)
      @settle_newest(city, edit council, meeting)
    }
    :revoke(member) => council.revoke(member)
    :reinstate(member) => council.reinstate(member)
    :spend(place, sum) => @spend(city, place, sum)
    :commit(place, sum) => @hold(city, place, :commitment, sum)
    :restrict(place, sum) => @hold(city, place, :restriction, sum)
    :cover(pick, sum) => {
      at = pick.among(@held, it => it.kind is :commitment and it.source is none) else return
      @cover(city, at, sum else :all)
    }
    :commit_from(pick, sum) => {
      at = pick.among(@held, it => it.kind is :restriction) else return
      @commit_from(city, at, sum)
    }
    :pay_from(pick, sum) => @pay_from(city, pick.among(@held, it => it.left > 0) else return, sum)
    :release(pick, sum) => {
      at = pick.among(@held, it => it.source is not none) else return
      @release(city, at, sum)
    }
    :refund(pick, sum) => {
      at = pick.among(@entered, it => it.kind == "expenditure") else return
      @refund(city, at, sum)
    }
    :switch_year => {}
    :crash => {
      kill()
      start([])
    }
  }
}

fn Model.compare_account(self, place: Place) {
  path = "/years/{@year}/accounts/{place.name}"
  shown = admin().get(path)
  for (name, cents) in [
    ("appropriation", @appropriation(place)),
    ("available", @free(place)),
    ("spent", @spent(place)),
    ("committed", @holding(place, :commitment)),
    ("restricted", @holding(place, :restriction)),
    ("lapsed", @lapsed[Int(place)]),
    ("carried_in", @carried_in[Int(place)]),
    ("carried_out", if @is_closed { Kind.all.sum(kind => @holding(place, kind)) } else { 0 }),
  ] {
    expect shown.json_at("balance.{name}") == dollars(cents)
  }

  (holds, held) = (admin().get("{path}/holds?limit=200"), @held.filter(it => it.place == place))
  expect holds.int_at("items.size") == held.size
  for i, hold in held {
    expect holds.text_at("items.{i}.kind") == hold.kind.name
    expect holds.json_at("items.{i}.amount") == dollars(hold.cents)
    expect holds.json_at("items.{i}.remaining") == dollars(hold.left)
    expect json.parse(holds.json_at("items.{i}")).at("carried_from").opt_text() == hold.carried_from
    if hold.source is some(law) {
      expect holds.text_at("items.{i}.restriction") == @held[law].id
    }
  }

  (entries, entered) =
    (admin().get("{path}/entries?limit=200"), @entered.filter(it => it.place == place))
  expect entries.int_at("items.size") == entered.size
  for i, entry in entered {
    expect entries.text_at("items.{i}.kind") == entry.kind
    expect entries.json_at("items.{i}.amount") == dollars(entry.cents)
    if entry.expenditure is some(id) { expect entries.text_at("items.{i}.expenditure") == id }
    if entry.kind == "expenditure" {
      expect entries.json_at("items.{i}.refunded") == dollars(@refunded(entry.id))
    }
  }
}

fn Model.compare_transfer(self, asked: Asked, shown: json.Node) {
  expect shown.at("id").text() == asked.id and shown.at("status").text() == asked.status
  expect shown.at("from").text() == asked.from.name and shown.at("to").text() == asked.to.name
  expect shown.at("amount").json() == dollars(asked.cents)
  expect shown.at("reverses").opt_text() == asked.reverses
  expect shown.at("reversal").opt_text() == @reversal_of(asked.id)
  if not asked.roll_calls.is_empty() {
    expect shown.at("vote").at("present").json() == json.encode(names(asked.present))
    expect shown.at("vote").at("roll_calls").items().map(it => Text(it.at("present").json()))
      == asked.roll_calls.map(it => json.encode(names(it)))
  }

  body = if @needs_vote(asked) { "council" } else { "finance" }
  is_waiting = asked.status == "pending" and not @is_closed
  expect shown.at("awaiting").opt_text() == if is_waiting { body } else { none }
  match asked.authorized_by {
    some(expected) => expect shown.at("authorized_by").json() == expected
    none => expect shown.at("authorized_by").at("body").opt_text() is none
  }
}

fn Model.compare(self, city: City) {
  for place in Place.all {
    @compare_account(place)
    expect city.in_year(@year).transferred(place.department)
      == dollars(@moved(it => it.from.department == place.department))
  }

  listed = admin().get("/years/{@year}/transfers?limit=200")
  expect listed.int_at("items.size") == @asked.size
  page = json.parse(listed.body)
  for i, asked in @asked { @compare_transfer(asked, page.at("items").item(i)) }
  expect admin().get("/years/{@year}/budget").json_at("balance.appropriation")
    == dollars(300_000 + @carried_in.sum() - @lapsed.sum())
}

fn open_year(city: City, year: Int, policy: Policy) -> Model {
  accounts = Place.all.map(place => (place.name, place.fund, place.department))
  _ = city.draft_year(year, accounts, "1000", policy.body()).open()
  Model { year, policy }
}

// Takes over the holds of the year before. Only their new ids come from the server.
fn Model.take_over(edit self, earlier: [Held]) {
  for at, hold in earlier {
    if hold.source is not none { continue }
    contracts = earlier.filter(it => it.source == at)
    position = @held.size
    @continue_hold(hold, hold.left + contracts.sum(it => it.left), none)
    for contract in contracts { @continue_hold(contract, contract.left, position) }
  }
}

fn Model.continue_hold(edit self, hold: Held, cents: Int, source: Int?) {
  if cents == 0 { return }
  listed = admin().get("/years/{@year}/accounts/{hold.place.name}/holds?limit=200")
  id = listed.text_at("items.{@held.count(it => it.place == hold.place)}.id")
  @held.push(Held { ..hold, id, cents, source, carried_from: hold.id, is_carried_money: true })
  @carried_in[Int(hold.place)] += hold.left
}

// Returns whether the server closed this year. `other` is the one just before it, or just after.
fn Model.close(edit self, edit other: Model) -> Bool {
  objections = [
    ("409 wrong_phase", @is_closed),
    ("409 earlier_year_open", other.year < @year and not other.is_closed),
    ("409 vote_open", @asked.any(it => it.status == "pending" and not it.ballots.is_empty())),
  ]

  reply = close_year(@year)
  if objections.first_where(it => it.1) is some((expected, _)) {
    expect refusal(reply) == expected
    return false
  }

  expect reply.status() == 200
  @is_closed = true
  other.take_over(@held)
  for edit asked in @asked {
    if asked.status == "pending" { asked.status = "expired" }
  }

  true
}

// The whole council returns, and finishes each vote that has a ballot.
fn Model.finish_votes(edit self, city: City, edit council: Council) {
  for member in council.gone.keys() { council.reinstate(member) }
  for at in 0..@asked.size {
    if @asked[at].status == "pending" and not @asked[at].ballots.is_empty() {
      @hold_vote(city, edit council, at, :unanimous, :nothing)
    }
  }
}

// Two years are open at once, with the same account codes. Steps go to the first in the list.
fn take_steps(city: City, edit years: List<Model>, edit council: Council, steps: [Step]) {
  for step in steps {
    if step is :switch_year { years.reverse() }
    years[0].step(city.in_year(years[0].year), edit council, step)
  }

  for model in years { model.compare(city) }
}

// The steps are in arrays, since generated lists are mostly too short to get far.
// Closing a year is final, so it isn't a step that could come early and waste the rest.
test "the server agrees with a plain model" (
  policies: [Policy; 2],
  steps: [Step; 80],
  after_closing: [Step; 15],
) {
  set_time_limit(120s)
  with_server(() => {
    city = drafted_city()
    var council = Council(city)
    var years = List.filled_by(2, i => open_year(city, 2030 + i, policies[i]))
    for round in steps.chunks(20) { take_steps(city, edit years, edit council, round) }

    years.sort_by(it => it.year)
    expect not years[1].close(edit years[0])
    if not years[0].close(edit years[1]) {
      years[0].finish_votes(city, edit council)
      expect years[0].close(edit years[1])
    }

    take_steps(city, edit years, edit council, after_closing)
  })
}

// Something that finance does to the fleet account.
type Bookkeeping =
  | commit(Sum)
  | restrict(Sum)
  | cover(Pick, Sum?)
  | commit_from(Pick, Sum)
  | pay_from(Pick, Sum)
  | release(Pick, Sum)
  | refund(Pick, Sum)
  | receive

fn Bookkeeping.step(self) -> Step {
  match self {
    :commit(sum) => :commit(:fleet, sum)
    :restrict(sum) => :restrict(:fleet, sum)
    :cover(pick, sum) => :cover(pick, sum)
    :commit_from(pick, sum) => :commit_from(pick, sum)
    :pay_from(pick, sum) => :pay_from(pick, sum)
    :release(pick, sum) => :release(pick, sum)
    :refund(pick, sum) => :refund(pick, sum)
    :receive => :ask_and_settle(:trails, :fleet, :fixed(:whole), :unanimous)
  }
}

// The test above spreads its steps over six accounts, so its holds meet less often.
test "one busy account's books agree with the model" (
  steps: [Bookkeeping; 60],
  later_years: [[Bookkeeping; 20]; 2],
) {
  set_time_limit(120s)
  with_server(() => {
    var city = drafted_city().in_year(2030)
    var council = Council { clients: [] }
    policy = Policy { threshold: :high, majority: :simple, quorum: 1 }
    var model = open_year(city, 2030, policy)
    for step in steps { model.step(city, edit council, step.step()) }
    model.compare(city)

    for later_steps in later_years {
      city.year += 1
      var next = open_year(city, city.year, policy)
      expect model.close(edit next)
      model.compare(city)
      model = next
      for step in later_steps { model.step(city, edit council, step.step()) }
      model.compare(city)
    }
  })
}

// Something that happens while a vote is open.
type Event =
  | vote_yes(Member)
  | vote_no(Member)
  | abstain(Member)
  | come_or_go(Member)
  | take_seat(Member)
  | revoke(Member)
  | reinstate(Member)

fn Model.during_vote(edit self, city: City, edit council: Council, at: Int, event: Event) {
  match event {
    :vote_yes(member) => @cast(council, at, member, :yes)
    :vote_no(member) => @cast(council, at, member, :no)
    :abstain(member) => @cast(council, at, member, :abstain)
    :come_or_go(member) => {
      present = Member.all.filter(it => @asked[at].present.has(it) != (it == member))
      _ = @call_roll(city, council, at, present)
    }
    :take_seat(member) => {
      others = @asked[at].present.filter(it => not it.shares_seat(member))
      _ = @call_roll(city, council, at, Member.all.filter(it => it == member or others.has(it)))
    }
    :revoke(member) => council.revoke(member)
    :reinstate(member) => council.reinstate(member)
  }
}

// The steps above seldom do much between a ballot and the close of its vote.
test "votes agree with the model, whoever comes and goes while they're open" (
  majority: Majority,
  quorum: Quorum,
  votes: [[Event; 12]; 12],
) {
  set_time_limit(120s)
  with_server(() => {
    city = drafted_city().in_year(2030)
    var council = Council(city)
    var model = open_year(city, 2030, Policy { threshold: :zero, majority, quorum })
    for at, events in votes {
      for member in council.gone.keys() { council.reinstate(member) }
      model.ask(city, :fleet, :trails, 1)
      expect model.call_roll(city, council, at, Member.all.filter(it => it.began_seat()))
      for event in events { model.during_vote(city, edit council, at, event) }
      model.close_vote(city, council, at)
    }

    model.compare(city)
  })
}

test "a vote at its limit of roll calls agrees with the model, and can always get a quorum" (
  quorum: Quorum,
  events: [Event; 30],
) {
  set_time_limit(120s)
  with_server(() => {
    city = drafted_city().in_year(2030)
    var council = Council(city)
    var model = open_year(city, 2030, Policy { threshold: :zero, majority: :simple, quorum })
    model.ask(city, :fleet, :trails, 1)
    for _ in 0..98 {
      expect model.call_roll(city, council, 0, Member.all[..quorum])
    }

    for event in events { model.during_vote(city, edit council, 0, event) }

    // Someone comes for every seat. That's refused only if the vote has its quorum already.
    for member in Member.all.filter(it => it.began_seat() and council.gone.has(it)) {
      council.reinstate(member)
    }

    voters = model.asked[0].ballots.keys()
    _ = model.call_roll(city, council, 0, Member.all.filter(it => {
      voters.has(it) or (it.began_seat() and not voters.any(voter => voter.shares_seat(it)))
    }))

    for member in copy model.asked[0].present { model.cast(council, 0, member, :yes) }
    model.close_vote(city, council, 0)
    expect model.asked[0].status != "pending"
    model.compare(city)
  })
}

// This is about the harm, so it asks the server whether everyone who can come makes a quorum.
test "a year opens just if its council could close a vote" (quorum: Quorum, gone: [Member; 4]) {
  with_server(() => {
    city = drafted_city(quorum: quorum)
    var council = Council(city)
    for member in gone { council.revoke(member) }
    var present = List<Member>()
    for member in Member.all {
      if not council.gone.has(member) and not present.any(it => it.shares_seat(member)) {
        present.push(member)
      }
    }

    opened = admin().post("/years/2027/open", "")
    if opened.status() != 200 {
      expect refusal(opened) == "409 quorum_too_large" and present.size < quorum
      return
    }

    id = city.ask(city.police, "fleet", "trails", "500")
    expect city.record_present(id, names(present)).status() == 200
    for member in present {
      expect vote(council.clients[Int(member)], id, "yes").status() == 200
    }

    expect act(city.clerk, id, "close").text_at("status") == "applied"
  })
}
