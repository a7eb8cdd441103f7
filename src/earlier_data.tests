// Data that earlier versions could save, and that today's routes and rules refuse to.
import json
import system
import tasks
import server/rules
import server/saved_state { Tx }
import server/scenarios { run_command, start }
import server/store
import ./account { Account, AccountKey, Hold, HoldKind }
import ./city { City, act, admin, admin_token, close_year, member_ids, named, refusal }
import ./city { staffed_city, vote }
import ./main
import ./policy { Majority, Policy }
import ./state { Role, Year }
import ./transfer { Choice, RollCall, TransferV1, Vote }
import ./values { Dollars, PositiveAmount, Stamp }

with scenarios

// An entry as it was saved before there were refunds.
type EarlierKind = expenditure | release

data EarlierEntry {
  account: AccountKey,
  kind: EarlierKind,
  hold: Text?,
  amount: PositiveAmount,
  description: Text,
  recorded: Stamp,
}

// A person as they were saved before there were seats.
data EarlierPerson { name: Text, role: Role, department: Text? = none, token_hash: Text? }

// Some of the server's tables, with no rules.
type EarlierState {
  people: store.Table<Text, EarlierPerson> = store.Table(),
  years: store.Table<Int, Year> = store.Table(),
  accounts: store.Table<AccountKey, Account> = store.Table(),
  holds: store.Table<Text, Hold> = store.Table(),
  entries: store.Table<Text, EarlierEntry> = store.Table(),
  transfers: store.Table<Text, TransferV1> = store.Table(),
}

EarlierState is store.Tables

EarlierState is saved_state.Stored {
  fn rules(_before: EarlierState, _after: EarlierState, edit _tx: Tx) {}
}

fn stamp(by: Str) -> Stamp { Stamp { by, at: Moment.epoch() } }

fn add_budget(edit state: EarlierState) {
  majority = Majority { comparison: :more_than, numerator: 1, denominator: 2 }
  policy = Policy { threshold: 100, majority, quorum: 3 }
  state.years.insert(2027, Year { phase: :open, policy })
  for (code, department) in [("fleet", "police"), ("trails", "parks")] {
    account = Account { name: "An account", fund: "general", department, adopted: 1000 }
    state.accounts.insert((2027, code), account)
  }
}

// Starts today's server on a small budget, and whatever `add` saved with it.
fn with_earlier_data(add: pure fn(edit EarlierState), scene: fn(City)) {
  scenarios.run(
    () => if Env.args().is_empty() {
      main.main()
    } else {
      save_earlier_data(add) catch _ { 1 }
    },
    autostart: false,
    settings: ["ADMIN_TOKEN={admin_token}"],
    () => {
      expect run_command("earlier").exit_code == 0
      start([])
      scene(staffed_city())
    },
  )
}

fn save_earlier_data(add: pure fn(edit EarlierState)) -> u8 {
  database = saved_state.Database<EarlierState>.new()
  with saved_state.Store = database.open() {
    database.change(rules.no_caller(), (state, _) => {
      add_budget(edit state)
      add(edit state)
    })
  }

  0
}

fn request_with(take taken_up: Vote) -> TransferV1 {
  TransferV1 {
    year: 2027,
    department: "police",
    from: "fleet",
    to: "trails",
    amount: 500,
    reason: "A reason",
    requested: stamp("pol"),
    vote: taken_up,
  }
}

// Saves two transfers, "open" and "decided". In each, two members voted yes and three no, and the
// clerk marked two of those three absent.
fn add_votes(edit state: EarlierState) {
  choices: [Choice; 5] = [:yes, :yes, :no, :no, :no]
  ballots = Map.of_pairs(List.filled_by(5, i => ("m{i}", choices[i])))
  open = request_with(Vote { present: Set.of(member_ids(3)), ballots })
  state.transfers.insert("open", open)
  state.transfers.insert("decided", TransferV1 { ..open, status: :applied, decided: stamp("cleo") })
}

test "an earlier vote counts every ballot if it's still open, and otherwise keeps its result" {
  with_earlier_data(add_votes, city => {
    expect admin().delete("/people/m4").status() == 204

    decided = admin().get("/transfers/decided")
    expect decided.json_at("vote.present") == `["m0","m1","m2"]`
    expect decided.json_at("authorized_by") == `{"body":"council","people":["m0","m1"]}`

    expect admin().get("/transfers/open").json_at("vote.present") == `["m0","m1","m2","m3","m4"]`
    expect refusal(city.record_present("open", ["m0", "m1", "m2"])) == "409 already_voted"
    for id in ["open", "decided"] {
      expect admin().get("/transfers/{id}").json_at("vote.roll_calls") == "[]"
    }

    expect act(city.clerk, "open", "close").text_at("status") == "defeated"
  })
}

// The scene's city has the other five members.
fn go_past_the_limits(edit state: EarlierState) {
  for id in ["m5", "m6"] {
    state.people.insert(id, EarlierPerson { name: id, role: :council_member, token_hash: id })
  }

  _ = state.years.update(2027, year => year.policy.quorum = 4)
  var next = state.years.get(2027) else panic("it has been added")
  next.policy.quorum = 40
  state.years.insert(2028, next)

  roll_calls = List.filled(150, RollCall { present: member_ids(7), recorded: stamp("cleo") })
  state.transfers.insert("long", request_with(Vote { present: Set.of(member_ids(7)), roll_calls }))
}

test "an earlier year keeps its quorum, a vote its roll calls, and a member a seat of their own" {
  with_earlier_data(go_past_the_limits, city => {
    next = admin().get("/years/2028")
    expect next.text_at("phase") == "open" and next.int_at("policy.quorum") == 40

    expect refusal(city.record_present("long", member_ids(7))) == "409 too_many"
    for member in city.council[..4] { expect vote(member, "long", "yes").status() == 200 }
    closed = act(city.clerk, "long", "close")
    expect closed.text_at("status") == "applied" and closed.int_at("vote.roll_calls.size") == 150
  })
}

// Before roll calls had a limit, this is about where a request ran out of CPU time.
fn pile_up_roll_calls(edit state: EarlierState) {
  present = List.filled_by(1_000, i => i.zero_pad(64))
  roll_calls = List.filled(681, RollCall { present, recorded: stamp("cleo") })
  state.transfers.insert("long", request_with(Vote { roll_calls }))
}

test "the largest earlier vote can still get a quorum, take ballots and close" {
  set_time_limit(5m)
  with_earlier_data(pile_up_roll_calls, city => {
    expect city.record_present("long", member_ids(3)).status() == 200
    for member in city.council[..2] { expect vote(member, "long", "yes").status() == 200 }
    expect act(city.clerk, "long", "close").text_at("status") == "applied"
  })
}

const fleet: AccountKey = (2027, "fleet")

fn add_expenditure(edit state: EarlierState) {
  state.entries.insert("paid", EarlierEntry {
    account: fleet,
    kind: :expenditure,
    hold: none,
    amount: 500,
    description: "Why",
    recorded: stamp("fay"),
  })

  _ = state.accounts.update(fleet, account => account.spent = 500)
}

test "an earlier expenditure can be refunded" {
  with_earlier_data(add_expenditure, city => {
    expect admin().get("/years/2027/accounts/fleet/entries").json_at("items.0.refunded") == "0.00"
    expect city.refund("fleet", "200", "paid").status() == 201
    city.expect_figures("fleet", [("spent", 300), ("available", 700)])
  })
}

// Holds are in the order of their ids.
fn add_hold(edit state: EarlierState, id: Str, kind: HoldKind, amount: PositiveAmount) {
  recorded = stamp("fay")
  hold = Hold { account: fleet, kind, description: "Why", amount, remaining: amount, recorded }
  state.holds.insert(id, hold)
  _ = state.accounts.update(fleet, account => match kind {
    :commitment(_) => account.committed += amount
    :restriction => account.restricted += amount
  })
}

fn close_with_work_left(edit state: EarlierState) {
  add_votes(edit state)
  add_hold(edit state, "contract", :commitment(none), 600)
  _ = state.years.update(2027, year => year.phase = :closed)
}

test "a year that's already closed stays as it is" {
  with_earlier_data(close_with_work_left, city => {
    expect refusal(admin().post("/years/2027/close", "")) == "409 wrong_phase"
    expect refusal(act(city.finance, "open", "reject")) == "409 wrong_phase"
    expect admin().get("/transfers/open").text_at("status") == "pending"
    expect city.figure("fleet", "committed") == "600.00"
      and city.figure("fleet", "carried_out") == "0.00"
  })
}

fn restrict_everything(edit state: EarlierState) {
  add_hold(edit state, "contract", :commitment(none), 600)
  add_hold(edit state, "law", :restriction, 1000)
}

test "an older law may cover committed money, which isn't committed or restricted again" {
  with_earlier_data(restrict_everything, city => {
    expect city.figure("fleet", "available") == "0.00"
    expect refusal(city.restrict("fleet", "0.01")) == "409 not_enough_money"
    expect refusal(city.restrict("fleet", "600", "contract")) == "409 not_enough_money"
    expect refusal(city.commit("fleet", "400.01", "law")) == "409 not_enough_money"
    expect city.commit("fleet", "400", "law").status() == 201
  })
}

test "an older law keeps its amount when its contract is paid, and takes money that's received" {
  with_earlier_data(restrict_everything, city => {
    expect city.spend("fleet", "600", "contract").status() == 201
    expect act(city.finance, city.ask(city.parks, "trails", "fleet", "50"), "approve").status()
      == 200
    expect city.figure("fleet", "restricted") == "1000.00"
      and city.figure("fleet", "available") == "0.00"
    expect usable(city, "law") == 450
  })
}

test "an older law that claims more than its account has still gets its refund" {
  with_earlier_data(restrict_everything, city => {
    expect city.spend("fleet", "600", "contract").status() == 201
    paid = city.spend("fleet", "100", "law").text_at("id")
    expect city.refund("fleet", "60", paid).status() == 201
    city.expect_figures("fleet", [("spent", 640), ("restricted", 960), ("available", 0)])
    expect usable(city, "law") == 360
  })
}

test "a contract that was made from an older law gets its refund" {
  with_earlier_data(restrict_everything, city => {
    order = city.commit("fleet", "400", "law").text_at("id")
    paid = city.spend("fleet", "400", order).text_at("id")
    expect city.refund("fleet", "400", paid).text_at("hold") == order
  })
}

fn add_two_laws(edit state: EarlierState) {
  add_hold(edit state, "contract", :commitment(none), 600)
  add_hold(edit state, "grant", :restriction, 400)
  add_hold(edit state, "law", :restriction, 600)
}

test "a law that covers a contract can't use an earlier law's money" {
  with_earlier_data(add_two_laws, city => {
    expect city.spend("fleet", "0.01", "law").status() == 409
    expect city.commit("fleet", "0.01", "law").status() == 409

    // The later law gets just what its contract no longer needs.
    expect city.release("fleet", "100", "contract").status() == 201
    expect refusal(city.spend("fleet", "100.01", "law")) == "409 not_enough_money"
    expect city.spend("fleet", "100", "law").status() == 201
    expect city.spend("fleet", "400", "grant").status() == 201
  })
}

test "two laws that are used at once each keep to their own money" {
  with_earlier_data(add_two_laws, city => {
    statuses = simulate(
      only: [],
      () => tasks.all(
        () => city.spend("fleet", "400", "law").status(),
        () => city.release("fleet", "399.99", "contract").status(),
        () => city.spend("fleet", "400", "grant").status(),
      ),
    )

    expect statuses == (409, 201, 201)
  })
}

fn add_three_laws(edit state: EarlierState) {
  add_hold(edit state, "contract", :commitment(none), 400)
  add_hold(edit state, "first", :restriction, 300)
  add_hold(edit state, "second", :restriction, 200)
  add_hold(edit state, "third", :restriction, 500)
}

test "a third law gets what two that are partly used leave it, to the cent" {
  with_earlier_data(add_three_laws, city => {
    expect city.spend("fleet", "100", "first").status() == 201
    expect city.commit("fleet", "50", "first").status() == 201
    for (law, amount) in [("third", "100"), ("second", "200"), ("first", "150")] {
      expect refusal(city.spend("fleet", "{amount}.01", law)) == "409 not_enough_money"
      expect city.spend("fleet", amount, law).status() == 201
    }
  })
}

// The two laws cover the $300 that's uncommitted, and $400 of the contracts' $700.
fn cover_some_contracts(edit state: EarlierState) {
  add_hold(edit state, "large", :commitment(none), 400)
  add_hold(edit state, "small", :commitment(none), 300)
  add_hold(edit state, "first", :restriction, 200)
  add_hold(edit state, "second", :restriction, 500)
}

test "a new law can cover a contract that older ones leave room for, and they can't use its money" {
  with_earlier_data(cover_some_contracts, city => {
    expect city.commit("fleet", "200", "first").status() == 201
    expect refusal(city.restrict("fleet", "400", "large")) == "409 not_enough_money"
    law = city.restrict("fleet", "300", "small").text_at("id")
    expect city.release("fleet", "250", "small").status() == 201
    expect usable(city, law) == 250 and usable(city, "second") == 100

    // Finance can give up an older law's cover, to record it again by its contract.
    expect city.release("fleet", "399.99", "second").status() == 201
    expect refusal(city.restrict("fleet", "400", "large")) == "409 not_enough_money"
    expect city.release("fleet", "0.01", "second").status() == 201
    expect city.restrict("fleet", "400", "large").status() == 201
  })
}

fn cover_the_contract(edit state: EarlierState) {
  add_hold(edit state, "contract", :commitment(none), 600)
  add_hold(edit state, "law", :restriction, 600)
}

test "an older law that overlaps a contract has to name it before the year closes" {
  with_earlier_data(cover_the_contract, city => {
    expect refusal(close_year(2027)) == "409 next_year_not_open"
    accounts = [("fleet", "general", "police"), ("trails", "grants", "police")]
    next = city.draft_year(2028, accounts).open()
    in_wrong_fund = city.commit("trails", "1").text_at("id")
    refused = close_year(2027)
    expect refusal(refused) == "409 over_restricted" and named(refused) == "fleet"

    expect city.release("trails", "1", in_wrong_fund).status() == 201
    expect city.release("fleet", "600", "law").status() == 201
    expect city.restrict("fleet", "600", "contract").status() == 201
    expect close_year(2027).status() == 200
    next.expect_figures("fleet", [("carried_in", 600), ("committed", 600), ("restricted", 0)])
    carried = next.holds_of("fleet")
    expect carried.int_at("items.size") == 2
    expect carried.json_at("items.0.amount") == "600.00"
    expect carried.json_at("items.0.remaining") == "0.00"
    expect carried.text_at("items.1.restriction") == carried.text_at("items.0.id")
  })
}

test "an older law that just fits is carried, and then has its own money" {
  with_earlier_data(cover_the_contract, city => {
    next = city.draft_year(2028, []).open()
    expect city.release("fleet", "199.99", "law").status() == 201
    expect refusal(close_year(2027)) == "409 over_restricted"
    expect city.release("fleet", "0.01", "law").status() == 201
    expect close_year(2027).status() == 200
    carried = next.holds_of("fleet")
    expect next.restrict("fleet", "600", carried.text_at("items.0.id")).status() == 201
    expect next.spend("fleet", "400", carried.text_at("items.1.id")).status() == 201
  })
}

test "an older law that's short neither covers carried money nor gets any" {
  with_earlier_data(restrict_everything, city => {
    earlier = city.draft_year(2026, [("fleet", "general", "police")]).open()
    _ = earlier.commit("fleet", "700")
    _ = earlier.restrict("fleet", "50")
    expect city.spend("fleet", "100", "contract").status() == 201
    expect close_year(2026).status() == 200

    // New ids begin with a digit, so they come before the saved ones.
    listed = city.holds_of("fleet")
    (carried, grant) = (listed.text_at("items.0.id"), listed.text_at("items.1.id"))
    expect usable(city, "law") == 400 and usable(city, grant) == 50
    expect refusal(city.restrict("fleet", "500", "contract")) == "409 not_enough_money"

    expect city.release("fleet", "100", carried).status() == 201
    cover = city.restrict("fleet", "600", carried).text_at("id")
    expect city.release("fleet", "600", carried).status() == 201
    expect usable(city, "law") == 400 and usable(city, cover) == 600
    city.expect_figures("fleet", [("lapsed", 100), ("appropriation", 1650), ("available", 0)])
  })
}

type Hundreds = Int where 1 <= it <= 5
type Pick = Int where 0 <= it < 8

// Something that happens to the fleet account. The server may refuse it.
type Step =
  | restrict(Hundreds)
  | cover(Pick)
  | commit(Hundreds)
  | spend(Hundreds)
  | commit_from(Pick, Hundreds)
  | pay_from(Pick, Hundreds)
  | release(Pick, Hundreds)
  | refund(Pick)
  | receive

fn read_dollars(text: Str) -> Dollars { Dollars.read(text) else panic("it's an amount") }

// Asks for far too much, since the refusal says "only 400.00 can be used for that".
fn usable(city: City, restriction: Str) -> Dollars {
  message = city.spend("fleet", "9999", restriction).text_at("message")
  read_dollars(message.words().get(1) else panic("it gives an amount"))
}

fn remaining(hold: Str) -> Dollars {
  page = json.parse(admin().get("/years/2027/accounts/fleet/holds").body)
  for item in page.at("items").items() {
    if item.at("id").text() == hold { return read_dollars(item.at("remaining").json()) }
  }

  panic("every hold is listed")
}

// This is about the harm, and doesn't know how the server shares money out between restrictions.
test "each dollar can be used for one purpose, and no law loses one to another" (
  steps: [Step; 30],
) {
  set_time_limit(120s)
  with_earlier_data(cover_some_contracts, city => {
    var ids: List<Text> = ["large", "small", "first", "second"]
    var payments: List<Text> = ["unknown"]

    // What each could use after the step before.
    var laws = Map.of(ids[2..], id => (id, usable(city, id)))
    for step in steps {
      named: Text = match step {
        :commit_from(pick, _) | :pay_from(pick, _) | :release(pick, _) => ids[pick % ids.size]
        :cover(pick) => ids[pick % ids.size]
        else => ""
      }

      reply = match step {
        :restrict(n) => city.restrict("fleet", "{n}00")
        :cover(_) => city.restrict("fleet", "{max(remaining(named), 1)}", named)
        :commit(n) | :commit_from(_, n) => city.commit("fleet", "{n}00", named)
        :spend(n) | :pay_from(_, n) => city.spend("fleet", "{n}00", named)
        :release(_, n) => city.release("fleet", "{n}00", named)
        :refund(pick) => city.refund("fleet", "100", payments[pick % payments.size])
        :receive => act(city.finance, city.ask(city.parks, "trails", "fleet", "50"), "approve")
      }

      expect reply.status() is 200 | 201 | 409 | 422
      if reply.status() == 201
          and step is :restrict(_) | :cover(_) | :commit(_) | :commit_from(_, _) {
        ids.push(reply.text_at("id"))
        if step is :restrict(_) | :cover(_) { laws[reply.text_at("id")] = 0 }
      }

      if reply.status() == 201 and step is :spend(_) | :pay_from(_, _) {
        payments.push(reply.text_at("id"))
      }

      var accounted_for =
        ["spent", "committed", "available"].sum(name => read_dollars(city.figure("fleet", name)))
      for id in laws.keys() {
        now = usable(city, id)
        if id != named { expect now >= laws[id] }
        if id is not "first" | "second" { expect now == remaining(id) }
        laws[id] = now
        accounted_for += now
      }

      expect accounted_for == read_dollars(city.figure("fleet", "appropriation"))
    }
  })
}
