// The routes by which finance officers record spending and refunds, and release holds. Each adds an
// entry to the account's history.
import error
import json { Json }
import server/http { Request, Response, SignedIn }
import server/saved_state { Tx }
import server/verbs { Verbs }
import ./access
import ./account { AccountKey, Entry }
import ./accounts
import ./holds
import ./paging { Page, Wanted }
import ./state { database, State }
import ./turns
import ./values { Code, Description, Dollars, FiscalYear, PositiveAmount, Stamp }

pub fn add_routes(edit router: http.Router<Text>) {
  router.read("GET /years/:year/accounts/:code/entries", list)
  router.write("POST /years/:year/accounts/:code/expenditures", spend)
  router.write("POST /years/:year/accounts/:code/releases", release)
  router.write("POST /years/:year/accounts/:code/refunds", refund)
}

// `hold` is the commitment that's being paid, or the restriction whose purpose this serves.
data NewExpenditure is Json { amount: PositiveAmount, description: Description, hold: Text? }

fn spend(
  caller: SignedIn<Text>,
  request: Request,
  year: FiscalYear,
  code: Code,
  new: NewExpenditure,
) -> Response {
  turns.write(request, caller, (state, tx) => {
    NewExpenditure { amount, description, hold } = new
    key: AccountKey = (year, code)
    available = holds.account_to_keep(state, tx, key).available()
    match hold {
      some(id) => pay_from_hold(edit state, key, id, amount)
      none => accounts.check_covers(available, amount)
    }

    var account = state.account(key)
    account.spent += amount
    state.accounts.put(key, account)

    recorded = access.stamp(tx)
    add(edit state, edit tx, Entry {
      account: key,
      kind: :expenditure,
      hold,
      amount,
      description,
      recorded,
    })
  })
}

fn pay_from_hold(edit state: State, key: AccountKey, id: Str, amount: PositiveAmount) {
  hold = holds.named_hold(state, key, id)
  match hold.kind {
    :restriction => holds.draw_restricted(edit state, key, id, amount)
    :commitment(_) => {
      accounts.check_covers(hold.remaining, amount)
      holds.adjust(edit state, key, id, -amount)
    }
  }
}

data NewRelease is Json { amount: PositiveAmount, description: Description, hold: Text }

// This is for a contract that's canceled or comes in under its price, or a law that's lifted.
// Carried money serves only its purpose, so it lapses where other money would become free.
fn release(
  caller: SignedIn<Text>,
  request: Request,
  year: FiscalYear,
  code: Code,
  new: NewRelease,
) -> Response {
  turns.write(request, caller, (state, tx) => {
    NewRelease { amount, description, hold } = new
    key: AccountKey = (year, code)
    _ = holds.account_to_keep(state, tx, key)
    released = holds.named_hold(state, key, hold)
    accounts.check_covers(released.remaining, amount)
    holds.adjust(edit state, key, hold, -amount)
    if released.kind is :commitment(some(restriction)) {
      holds.return_restricted(edit state, key, restriction, amount)
    } else if released.has_carried_money {
      var account = state.account(key)
      account.lapsed += amount
      state.accounts.put(key, account)
    }

    recorded = access.stamp(tx)
    add(edit state, edit tx, Entry {
      account: key,
      kind: :release,
      hold,
      amount,
      description,
      recorded,
    })
  })
}

data NewRefund is Json { amount: PositiveAmount, description: Description, expenditure: Text }

// The money goes back where it came from, so a refund frees only what was free when it was spent.
fn refund(
  caller: SignedIn<Text>,
  request: Request,
  year: FiscalYear,
  code: Code,
  new: NewRefund,
) -> Response {
  turns.write(request, caller, (state, tx) => {
    NewRefund { amount, description, expenditure } = new
    key: AccountKey = (year, code)
    var account = holds.account_to_keep(state, tx, key)
    paid = named_expenditure(state, key, expenditure)
    left = paid.amount - state.refunded(expenditure)
    if amount > left {
      fail error.conflict("only {left} is left of that expenditure", code: "over_refunded")
    }

    account.spent -= amount
    state.accounts.put(key, account)

    hold: Text? = match paid.hold {
      some(id) => holds.refill(edit state, edit tx, key, id, expenditure, amount)
      none => none
    }

    recorded = access.stamp(tx)
    add(edit state, edit tx, Entry {
      account: key,
      kind: :refund(expenditure),
      hold,
      amount,
      description,
      recorded,
    })
  })
}

fn named_expenditure(state: State, key: AccountKey, id: Str) -> Entry {
  if state.entries.get(id) is some(entry) and entry.kind is :expenditure and entry.account == key {
    return entry
  }

  fail error.new(422, "this account has no such expenditure", code: "unknown_expenditure")
}

fn add(edit state: State, edit tx: Tx, entry: Entry) -> Response {
  id = tx.new_id()
  state.entries.insert(id, entry)
  http.json_of(201, view(state, id, entry))
}

type Kind = expenditure | release | refund

data EntryView is Json {
  id: Text,
  kind: Kind,
  expenditure: Text?,
  hold: Text?,
  amount: Dollars,
  refunded: Dollars?,
  description: Text,
  recorded: Stamp,
}

fn view(state: State, id: Str, entry: Entry) -> EntryView {
  Entry { hold, amount, description, recorded, .. } = entry
  (kind, expenditure, refunded): (Kind, Text?, Dollars?) = match entry.kind {
    :expenditure => (:expenditure, none, state.refunded(id))
    :release => (:release, none, none)
    :refund(paid) => (:refund, paid, none)
  }

  EntryView { id, kind, expenditure, hold, amount, refunded, description, recorded }
}

fn list(
  _: SignedIn<Text>,
  request: Request,
  year: FiscalYear,
  code: Code,
  wanted: Wanted,
) -> Page<EntryView> {
  database.read(request, state => {
    if not state.accounts.has((year, code)) { fail error.not_found() }
    rows = state.entries.all_with_key(it => it.account, (year, code))
    page = rows.page(wanted.from, wanted.limit, (id, entry) => some(view(state, id, entry)))
    Page { items: page.items, next: page.next }
  })
}
