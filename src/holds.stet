// The routes by which finance officers record commitments and restrictions.
import error
import json { Json }
import server/http { Request, Response, SignedIn }
import server/saved_state { Tx }
import server/verbs { Verbs }
import ./access
import ./account { Account, AccountKey, Hold, HoldKind }
import ./accounts
import ./older_restrictions
import ./paging { Page, Wanted }
import ./state { database, State }
import ./turns
import ./values { Amount, Code, Description, Dollars, FiscalYear, PositiveAmount, Stamp }
import ./years

pub fn add_routes(edit router: http.Router<Text>) {
  router.read("GET /years/:year/accounts/:code/holds", list)
  router.write("POST /years/:year/accounts/:code/commitments", commit)
  router.write("POST /years/:year/accounts/:code/restrictions", restrict)
}

// Returns the account, and fails unless the caller may keep its books now.
pub fn account_to_keep(state: State, tx: Tx, key: AccountKey) -> Account {
  access.permit(state, tx, :finance_officer)
  _ = years.in_phase(state, key.0, :open)
  error.found(state.accounts.get(key))
}

// Changes what remains of a hold, and keeps its account's total in step.
pub fn adjust(edit state: State, key: AccountKey, id: Str, change: Dollars) {
  var hold = state.hold(id)
  if hold.account != key { panic("a commitment and its restriction are in one account") }
  var account = state.account(key)
  hold.remaining += change
  account.adjust_held(hold.kind, change)
  state.accounts.put(key, account)
  state.holds.put(id, hold)
}

// Returns one of this account's holds, which a request's body named.
pub fn named_hold(state: State, key: AccountKey, id: Str) -> Hold {
  if state.holds.get(id) is some(hold) and hold.account == key { return hold }
  fail error.new(422, "this account has no such hold", code: "unknown_hold")
}

// Takes money out of a restriction, to be used for its purpose.
pub fn draw_restricted(edit state: State, key: AccountKey, id: Str, amount: PositiveAmount) {
  hold = named_hold(state, key, id)
  if hold.kind is not :restriction {
    fail error.new(422, "that hold isn't a restriction", code: "unknown_hold")
  }

  accounts.check_covers(older_restrictions.usable(state, key, id, hold), amount)
  adjust(edit state, key, id, -amount)
}

// Gives a restriction back the money that was released from a commitment made from it.
pub fn return_restricted(edit state: State, key: AccountKey, id: Str, amount: PositiveAmount) {
  if state.holds.get(id)?.kind != :restriction { panic("a commitment's source is a restriction") }
  adjust(edit state, key, id, amount)
}

// Gives a hold back what's refunded of one of its expenditures, and returns the id of the hold that
// has the money. A restriction that was put over a contract after the payment wasn't given that
// money, so it goes to a new commitment for the same contract, under no restriction.
pub fn refill(
  edit state: State,
  edit tx: Tx,
  key: AccountKey,
  id: Str,
  expenditure: Str,
  amount: PositiveAmount,
) -> Text {
  hold = state.hold(id)
  if not is_covered_since(state, hold, expenditure) {
    adjust(edit state, key, id, amount)
    return id
  }

  add(edit state, edit tx, NewHold {
    account: key,
    kind: :commitment(none),
    description: hold.description,
    amount,
    remaining: amount,
    has_carried_money: hold.has_carried_money,
  })
}

// Whether a restriction was put over this contract after that expenditure. Ids sort in the order
// that they were made.
fn is_covered_since(state: State, contract: Hold, expenditure: Str) -> Bool {
  :commitment(some(law)) = contract.kind else return false
  if older_restrictions.is_older(state.hold(law)) { return false }  // It couldn't name a contract.
  expenditure < law
}

// The fields of a Hold that differ from one new hold to another.
data NewHold {
  account: AccountKey,
  kind: HoldKind,
  description: Description,
  amount: PositiveAmount,
  remaining: Amount,
  has_carried_money: Bool,
}

// Records a hold, and adds what remains of it to its account's total. Returns its id.
fn add(edit state: State, edit tx: Tx, take new: NewHold) -> Text {
  NewHold { account: key, kind, description, amount, remaining, has_carried_money } = take new
  if remaining > 0 {
    var account = state.account(key)
    account.adjust_held(kind, remaining)
    state.accounts.put(key, account)
  }

  id = tx.new_id()
  state.holds.insert(id, Hold {
    account: key,
    kind,
    description,
    amount,
    remaining,
    recorded: access.stamp(tx),
    has_own_money: true,
    has_carried_money,
  })

  id
}

// `source` is the hold that a new one gets its money from, or none for free money.
fn is_carried_money(state: State, source: Text?) -> Bool {
  source is some(id) and state.hold(id).has_carried_money
}

fn created(state: State, id: Str) -> Response { http.json_of(201, view(id, state.hold(id))) }

data NewCommitment is Json { amount: PositiveAmount, contract: Description, restriction: Text? }

fn commit(
  caller: SignedIn<Text>,
  request: Request,
  year: FiscalYear,
  code: Code,
  new: NewCommitment,
) -> Response {
  turns.write(request, caller, (state, tx) => {
    key: AccountKey = (year, code)
    account = account_to_keep(state, tx, key)
    match new.restriction {
      some(id) => draw_restricted(edit state, key, id, new.amount)
      none => accounts.check_covers(account.available(), new.amount)
    }

    id = add(edit state, edit tx, NewHold {
      account: key,
      kind: :commitment(new.restriction),
      description: new.contract,
      amount: new.amount,
      remaining: new.amount,
      has_carried_money: is_carried_money(state, new.restriction),
    })

    created(state, id)
  })
}

// Returns the commitment that a new restriction names. It has to be under no other, and to have
// just this amount remaining.
fn contract_to_cover(state: State, key: AccountKey, id: Str, amount: PositiveAmount) -> Hold {
  hold = named_hold(state, key, id)
  :commitment(restriction) =
    hold.kind else fail error.new(422, "that hold isn't a commitment", code: "unknown_hold")
  if restriction is not none {
    fail error.conflict("that commitment already has a restriction", code: "already_restricted")
  }

  if amount != hold.remaining {
    fail error.new(422, "{hold.remaining} remains of that commitment", code: "wrong_amount")
  }

  hold
}

data NewRestriction is Json { amount: PositiveAmount, purpose: Description, commitment: Text? }

// A restriction takes free money, or else covers what remains of one contract, so that the money
// stays put if the contract falls through.
fn restrict(
  caller: SignedIn<Text>,
  request: Request,
  year: FiscalYear,
  code: Code,
  new: NewRestriction,
) -> Response {
  turns.write(request, caller, (state, tx) => {
    key: AccountKey = (year, code)
    account = account_to_keep(state, tx, key)
    offered: Dollars = match new.commitment {
      some(contract) => contract_to_cover(state, key, contract, new.amount).remaining
      none => account.available()
    }

    is_carried = is_carried_money(state, new.commitment)
    usable = older_restrictions.restrictable(state, key, account, offered, is_carried)
    accounts.check_covers(usable, new.amount)

    // A contract keeps its money, so nothing remains in the restriction that covers it.
    id = add(edit state, edit tx, NewHold {
      account: key,
      kind: :restriction,
      description: new.purpose,
      amount: new.amount,
      remaining: if new.commitment is none { new.amount } else { 0 },
      has_carried_money: is_carried,
    })

    if new.commitment is some(contract) {
      _ = state.holds.update(contract, hold => hold.kind = :commitment(id))
    }

    created(state, id)
  })
}

type Kind = commitment | restriction

data HoldView is Json {
  id: Text,
  kind: Kind,
  description: Text,
  amount: Dollars,
  remaining: Dollars,
  restriction: Text?,
  carried_from: Text?,
  recorded: Stamp,
}

fn view(id: Str, hold: Hold) -> HoldView {
  Hold { description, amount, remaining, carried_from, recorded, .. } = hold
  (kind, restriction): (Kind, Text?) = match hold.kind {
    :commitment(source) => (:commitment, source)
    :restriction => (:restriction, none)
  }

  HoldView { id, kind, description, amount, remaining, restriction, carried_from, recorded }
}

fn list(
  _: SignedIn<Text>,
  request: Request,
  year: FiscalYear,
  code: Code,
  wanted: Wanted,
) -> Page<HoldView> {
  database.read(request, state => {
    if not state.accounts.has((year, code)) { fail error.not_found() }
    rows = state.holds.all_with_key(it => it.account, (year, code))
    page = rows.page(wanted.from, wanted.limit, (id, hold) => some(view(id, hold)))
    Page { items: page.items, next: page.next }
  })
}
