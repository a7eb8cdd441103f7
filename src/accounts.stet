// The routes for entering and reading accounts.
import error
import json { Json }
import server/http { Request, Response, SignedIn }
import server/verbs { Verbs }
import ./access
import ./account { Account }
import ./state { database, State }
import ./turns
import ./values { Amount, Code, Dollars, FiscalYear, Name }
import ./years

// A year's budget is sent whole, so its size has a limit.
const max_accounts_per_year = 20_000

pub fn add_routes(edit router: http.Router<Text>) {
  router.read("GET /years/:year/accounts/:code", show)
  router.write("PUT /years/:year/accounts/:code", put)
  router.write("DELETE /years/:year/accounts/:code", remove)
  router.with(
    http.Options { cpu: 10s },
    group => group.write("POST /years/:year/copy-accounts", copy_accounts),
  )
}

pub fn check_covers(usable: Dollars, amount: Dollars) {
  if amount > usable {
    fail error.conflict("only {usable} can be used for that", code: "not_enough_money")
  }
}

pub fn check_room(state: State, year: Int, added: Size) {
  if state.accounts.count_under(year) + added > max_accounts_per_year {
    fail error.conflict("a year has at most {max_accounts_per_year} accounts", code: "too_many")
  }
}

// An account is only replaced or removed in a draft, where nothing can have happened to it yet.
fn check_unused(account: Account) {
  Account { name, fund, department, adopted, .. } = account
  if account != Account { name, fund, department, adopted } { panic("a draft's account is in use") }
}

// The figures of one account, or the sums for several.
pub data Balance is Json {
  adopted: Dollars,
  carried_in: Dollars,
  appropriation: Dollars,
  spent: Dollars,
  committed: Dollars,
  restricted: Dollars,
  available: Dollars,
  carried_out: Dollars,
  lapsed: Dollars,
}

pub fn Balance.of(account: Account) -> Balance {
  Balance {
    adopted: account.adopted,
    carried_in: account.carried_in,
    appropriation: account.appropriation(),
    spent: account.spent,
    committed: account.committed,
    restricted: account.restricted,
    available: account.available(),
    carried_out: account.carried_out,
    lapsed: account.lapsed,
  }
}

pub fn Balance.sum(parts: [Balance]) -> Balance {
  Balance {
    adopted: parts.sum(it => it.adopted),
    carried_in: parts.sum(it => it.carried_in),
    appropriation: parts.sum(it => it.appropriation),
    spent: parts.sum(it => it.spent),
    committed: parts.sum(it => it.committed),
    restricted: parts.sum(it => it.restricted),
    available: parts.sum(it => it.available),
    carried_out: parts.sum(it => it.carried_out),
    lapsed: parts.sum(it => it.lapsed),
  }
}

data AccountView is Json { code: Text, name: Text, fund: Text, department: Text, balance: Balance }

fn view(code: Str, account: Account) -> AccountView {
  Account { name, fund, department, .. } = account
  AccountView { code, name, fund, department, balance: Balance.of(account) }
}

fn show(_: SignedIn<Text>, request: Request, year: FiscalYear, code: Code) -> AccountView {
  database.read(request, state => view(code, error.found(state.accounts.get((year, code)))))
}

data NewAccount is Json { name: Name, fund: Code, department: Code, appropriation: Amount }

// In a draft, this adds or replaces an account. In an open year it can only add an empty one, for a
// transfer to fill.
fn put(
  caller: SignedIn<Text>,
  request: Request,
  year: FiscalYear,
  code: Code,
  new: NewAccount,
) -> Response {
  turns.write(request, caller, (state, tx) => {
    access.permit(state, tx, :finance_officer)
    is_new = not state.accounts.has((year, code))
    is_added_empty = is_new and new.appropriation == 0 and state.years.get(year)?.phase == :open
    if not is_added_empty { _ = years.in_phase(state, year, :draft) }
    if not state.funds.has(new.fund) {
      fail error.new(422, "there's no such fund", code: "unknown_fund")
    }

    if not state.departments.has(new.department) {
      fail error.new(422, "there's no such department", code: "unknown_department")
    }

    if is_new { check_room(state, year, 1) }
    if state.accounts.get((year, code)) is some(replaced) { check_unused(replaced) }
    NewAccount { name, fund, department, appropriation } = new
    account = Account { name, fund, department, adopted: appropriation }
    state.accounts.put((year, code), account)
    http.json_of(if is_new { 201 } else { 200 }, view(code, account))
  })
}

fn remove(caller: SignedIn<Text>, request: Request, year: FiscalYear, code: Code) -> Response {
  turns.write(request, caller, (state, tx) => {
    access.permit(state, tx, :finance_officer)
    _ = years.in_phase(state, year, :draft)
    check_unused(error.found(state.accounts.get((year, code))))
    state.accounts.remove((year, code))
    http.empty(204)
  })
}

data Copied is Json { added: Int }

// Gives a draft each account of the year before that it lacks, as that year adopted it.
fn copy_accounts(caller: SignedIn<Text>, request: Request, year: FiscalYear) -> Response {
  turns.write(request, caller, (state, tx) => {
    access.permit(state, tx, :finance_officer)
    _ = years.in_phase(state, year, :draft)
    if not state.years.has(year - 1) {
      fail error.new(422, "there's no year {year - 1} to copy", code: "unknown_year")
    }

    lacking = state.accounts.all()
      .under(year - 1)
      .keys()
      .filter(key => not state.accounts.has((year, key.1)))
    check_room(state, year, lacking.size)
    for key in lacking {
      Account { name, fund, department, adopted, .. } = state.account(key)
      state.accounts.insert((year, key.1), Account { name, fund, department, adopted })
    }

    http.json_of(200, Copied { added: lacking.size })
  })
}
