// The routes by which finance officers record spending, and release holds. Each adds an entry to
// the account's history.
import error
import json { Json }
import server/http { Request, Response, SignedIn }
import server/saved_state { Tx }
import server/verbs { Verbs }
import ./access
import ./account { AccountKey, Entry, EntryKind }
import ./accounts
import ./holds
import ./paging { Page, Wanted }
import ./state { database, State }
import ./values { Code, Description, Dollars, FiscalYear, PositiveAmount, Stamp }

pub fn add_routes(edit router: http.Router<Text>) {
  router.read("GET /years/:year/accounts/:code/entries", list)
  router.write("POST /years/:year/accounts/:code/expenditures", spend)
  router.write("POST /years/:year/accounts/:code/releases", release)
}

// `hold` is the commitment that's being paid, or the restriction whose purpose this serves.
data NewExpenditure is Json { amount: PositiveAmount, description: Description, hold: Text? }

fn spend(
  caller: SignedIn<Text>,
  request: Request,
  year: FiscalYear,
  code: Code,
  new: NewExpenditure,
) -> Response {
  database.write(request, caller, (state, tx) => {
    NewExpenditure { amount, description, hold } = new
    key: AccountKey = (year, code)
    available = holds.account_to_keep(state, tx, key).available()
    match hold {
      some(id) => pay_from_hold(edit state, key, id, amount)
      none => accounts.check_covers(available, amount)
    }

    var account = state.account(key)
    account.spent += amount
    state.accounts.put(key, account)

    recorded = access.stamp(tx)
    add(edit state, edit tx, Entry {
      account: key,
      kind: :expenditure,
      hold,
      amount,
      description,
      recorded,
    })
  })
}

fn pay_from_hold(edit state: State, key: AccountKey, id: Str, amount: PositiveAmount) {
  hold = holds.named_hold(state, key, id)
  match hold.kind {
    :restriction => holds.draw_restricted(edit state, key, id, amount)
    :commitment(_) => {
      accounts.check_covers(hold.remaining, amount)
      holds.adjust(edit state, key, id, -amount)
    }
  }
}

data NewRelease is Json { amount: PositiveAmount, description: Description, hold: Text }

// This is for a contract that's canceled or comes in under its price, or a law that's lifted.
// Carried money serves only its purpose, so it lapses where other money would become free.
fn release(
  caller: SignedIn<Text>,
  request: Request,
  year: FiscalYear,
  code: Code,
  new: NewRelease,
) -> Response {
  database.write(request, caller, (state, tx) => {
    NewRelease { amount, description, hold } = new
    key: AccountKey = (year, code)
    _ = holds.account_to_keep(state, tx, key)
    released = holds.named_hold(state, key, hold)
    accounts.check_covers(released.remaining, amount)
    holds.adjust(edit state, key, hold, -amount)
    if released.kind is :commitment(some(restriction)) {
      holds.return_restricted(edit state, key, restriction, amount)
    } else if released.has_carried_money {
      var account = state.account(key)
      account.lapsed += amount
      state.accounts.put(key, account)
    }

    recorded = access.stamp(tx)
    add(edit state, edit tx, Entry {
      account: key,
      kind: :release,
      hold,
      amount,
      description,
      recorded,
    })
  })
}

fn add(edit state: State, edit tx: Tx, entry: Entry) -> Response {
  id = tx.new_id()
  state.entries.insert(id, entry)
  http.json_of(201, view(id, entry))
}

data EntryView is Json {
  id: Text,
  kind: EntryKind,
  hold: Text?,
  amount: Dollars,
  description: Text,
  recorded: Stamp,
}

fn view(id: Str, entry: Entry) -> EntryView {
  Entry { kind, hold, amount, description, recorded, .. } = entry
  EntryView { id, kind, hold, amount, description, recorded }
}

fn list(
  _: SignedIn<Text>,
  request: Request,
  year: FiscalYear,
  code: Code,
  wanted: Wanted,
) -> Page<EntryView> {
  database.read(request, state => {
    if not state.accounts.has((year, code)) { fail error.not_found() }
    rows = state.entries.all_with_key(it => it.account, (year, code))
    page = rows.page(wanted.from, wanted.limit, (id, entry) => some(view(id, entry)))
    Page { items: page.items, next: page.next }
  })
}
