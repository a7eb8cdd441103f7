// The routes by which heads request transfers, and finance officers decide the routine ones.
import error
import json { Json }
import server/http { Request, Response, SignedIn }
import server/saved_state { Tx }
import server/verbs { Verbs }
import ./access
import ./accounts
import ./state { State }
import ./threshold
import ./transfer { Status, Transfer }
import ./transfer_views { view }
import ./turns
import ./values { Code, Description, FiscalYear, PositiveAmount }
import ./years

pub fn add_routes(edit router: http.Router<Text>) {
  router.write("POST /years/:year/transfers", request_transfer)
  router.write("POST /transfers/:id/reversal", request_reversal)
  router.write("POST /transfers/:id/withdraw", withdraw)
  router.write("POST /transfers/:id/approve", approve)
  router.write("POST /transfers/:id/reject", reject)
}

// Returns the transfer, and fails unless it can still be decided.
pub fn pending(state: State, id: Str) -> Transfer {
  transfer = error.found(state.transfers.get(id))
  if transfer.status is not :pending {
    fail error.conflict("that transfer is already {transfer.status}", code: "already_decided")
  }

  _ = years.in_phase(state, transfer.year, :open)
  transfer
}

// Gives a pending transfer its final status.
pub fn decide(edit state: State, tx: Tx, id: Str, transfer: Transfer, status: Status) -> Response {
  state.transfers.put(id, Transfer { ..transfer, status, decided: access.stamp(tx) })
  http.json_of(200, view(state, id))
}

// Makes a pending transfer take effect, if its money is still free. Nothing else moves money.
pub fn apply(edit state: State, tx: Tx, id: Str, transfer: Transfer) -> Response {
  var source = state.account(transfer.source()), destination = state.account(transfer.destination())
  accounts.check_covers(source.available(), transfer.amount)
  source.transferred_out += transfer.amount
  destination.transferred_in += transfer.amount
  state.accounts.put(transfer.source(), source)
  state.accounts.put(transfer.destination(), destination)

  total = threshold.yearly_total(state, transfer.year, transfer.department) + transfer.amount
  state.yearly_totals.put((transfer.year, transfer.department), total)
  decide(edit state, tx, id, transfer, :applied)
}

data NewTransfer is Json { from: Code, to: Code, amount: PositiveAmount, reason: Description }

fn request_transfer(
  caller: SignedIn<Text>,
  request: Request,
  year: FiscalYear,
  new: NewTransfer,
) -> Response {
  turns.write(request, caller, (state, tx) => add(edit state, edit tx, year, new))
}

data NewReversal is Json { reason: Description }

// A reversal is a new request in the other direction, so every rule about transfers applies to it,
// and the original's record is left alone.
fn request_reversal(
  caller: SignedIn<Text>,
  request: Request,
  id: Str,
  new: NewReversal,
) -> Response {
  turns.write(request, caller, (state, tx) => {
    access.permit(state, tx, :department_head)
    Transfer { year, from, to, amount, status, .. } = error.found(state.transfers.get(id))
    if status is not :applied {
      fail error.conflict("only an applied transfer can be reversed", code: "not_applied")
    }

    if state.reversal_of(id) is not none {
      fail error.conflict("that transfer already has a reversal", code: "already_reversed")
    }

    back = NewTransfer { from: to, to: from, amount, reason: new.reason }
    add(edit state, edit tx, year, back, reverses: id)
  })
}

// A request reserves nothing. Its money is checked here to tell the head early, and again when it's
// decided.
fn add(
  edit state: State,
  edit tx: Tx,
  year: Int,
  new: NewTransfer,
  reverses: Text? = none,
) -> Response {
  NewTransfer { from, to, amount, reason } = new
  access.permit(state, tx, :department_head)
  _ = years.in_phase(state, year, :open)
  if from == to {
    fail error.new(422, "a transfer needs two accounts", code: "same_account")
  }

  if not state.accounts.has((year, from)) or not state.accounts.has((year, to)) {
    fail error.new(422, "this year has no such account", code: "unknown_account")
  }

  source = state.account((year, from))
  department = source.department
  access.permit_head_of(state, tx, department)
  accounts.check_covers(source.available(), amount)

  id = tx.new_id()
  transfer = Transfer {
    year,
    department,
    from,
    to,
    amount,
    reason,
    requested: access.stamp(tx),
    reverses,
  }

  state.transfers.insert(id, transfer)
  http.json_of(201, view(state, id))
}

fn withdraw(caller: SignedIn<Text>, request: Request, id: Str) -> Response {
  turns.write(request, caller, (state, tx) => {
    access.permit(state, tx, :department_head)
    transfer = pending(state, id)
    access.permit_head_of(state, tx, transfer.department)
    if transfer.has_ballot() {
      fail error.conflict("a member has voted on that request", code: "already_voted")
    }

    decide(edit state, tx, id, transfer, :withdrawn)
  })
}

fn approve(caller: SignedIn<Text>, request: Request, id: Str) -> Response {
  turns.write(request, caller, (state, tx) => {
    access.permit(state, tx, :finance_officer)
    transfer = pending(state, id)
    threshold.check_routine(state, transfer)
    apply(edit state, tx, id, transfer)
  })
}

fn reject(caller: SignedIn<Text>, request: Request, id: Str) -> Response {
  turns.write(request, caller, (state, tx) => {
    access.permit(state, tx, :finance_officer)
    transfer = pending(state, id)
    threshold.check_routine(state, transfer)
    decide(edit state, tx, id, transfer, :rejected)
  })
}
