// Data that earlier versions could save, and that today's routes and rules refuse to.
import system
import server/rules
import server/saved_state { Tx }
import server/scenarios { run_command, start }
import server/store
import ./account { Account, AccountKey }
import ./city { City, act, admin, admin_token, refusal, seat_council, staffed_city }
import ./main
import ./policy { Majority, Policy }
import ./state { Year }
import ./transfer { Choice, TransferV1, Vote }
import ./values { Stamp }

with scenarios

// Some of the server's tables, with no rules.
type EarlierState {
  years: store.Table<Int, Year> = store.Table(),
  accounts: store.Table<AccountKey, Account> = store.Table(),
  transfers: store.Table<Text, TransferV1> = store.Table(),
}

EarlierState is store.Tables

EarlierState is saved_state.Stored {
  fn rules(_before: EarlierState, _after: EarlierState, edit _tx: Tx) {}
}

fn stamp(by: Str) -> Stamp { Stamp { by, at: Moment.epoch() } }

fn add_budget(edit state: EarlierState) {
  majority = Majority { comparison: :more_than, numerator: 1, denominator: 2 }
  policy = Policy { threshold: 100, majority, quorum: 3 }
  state.years.insert(2027, Year { phase: :open, policy })
  for (code, department) in [("fleet", "police"), ("trails", "parks")] {
    account = Account { name: "An account", fund: "general", department, adopted: 1000 }
    state.accounts.insert((2027, code), account)
  }
}

// Starts today's server on a small budget, and whatever `add` saved with it.
pub fn with_earlier_data(add: pure fn(edit EarlierState), scene: fn(City)) {
  scenarios.run(
    () => if Env.args().is_empty() {
      main.main()
    } else {
      save_earlier_data(add) catch _ { 1 }
    },
    autostart: false,
    settings: ["ADMIN_TOKEN={admin_token}"],
    () => {
      expect run_command("earlier").exit_code == 0
      start([])
      scene(staffed_city())
    },
  )
}

fn save_earlier_data(add: pure fn(edit EarlierState)) -> u8 {
  database = saved_state.Database<EarlierState>.new()
  with saved_state.Store = database.open() {
    database.change(rules.no_caller(), (state, _) => {
      add_budget(edit state)
      add(edit state)
    })
  }

  0
}

// Saves two transfers, "open" and "decided". In each, two members voted yes and three no, and the
// clerk marked two of those three absent.
fn add_votes(edit state: EarlierState) {
  choices: [Choice; 5] = [:yes, :yes, :no, :no, :no]
  var vote = Vote { present: Set.of(["m0", "m1", "m2"]) }
  for i, choice in choices { vote.ballots["m{i}"] = choice }
  open = TransferV1 {
    year: 2027,
    department: "police",
    from: "fleet",
    to: "trails",
    amount: 500,
    reason: "A reason",
    requested: stamp("pol"),
    vote,
  }

  state.transfers.insert("open", open)
  state.transfers.insert("decided", TransferV1 { ..open, status: :applied, decided: stamp("cleo") })
}

test "an earlier vote counts every ballot if it's still open, and otherwise keeps its result" {
  with_earlier_data(add_votes, city => {
    _ = seat_council()
    expect admin().delete("/people/m4").status() == 204

    decided = admin().get("/transfers/decided")
    expect decided.json_at("vote.present") == `["m0","m1","m2"]`
    expect decided.json_at("authorized_by") == `{"body":"council","people":["m0","m1"]}`

    expect admin().get("/transfers/open").json_at("vote.present") == `["m0","m1","m2","m3","m4"]`
    expect refusal(city.record_present("open", ["m0", "m1", "m2"])) == "409 already_voted"
    for id in ["open", "decided"] {
      expect admin().get("/transfers/{id}").json_at("vote.roll_calls") == "[]"
    }

    expect act(city.clerk, "open", "close").text_at("status") == "defeated"
  })
}
