// How a transfer is shown, and the routes that read transfers.
import error
import json { Json }
import server/http { Request, SignedIn }
import server/verbs { Verbs }
import ./paging { Page, PageSize }
import ./state { database, State }
import ./threshold
import ./transfer { Choice, RollCall, Status, Transfer }
import ./values { Dollars, FiscalYear, Stamp }

pub fn add_routes(edit router: http.Router<Text>) {
  router.read("GET /years/:year/transfers", list)
  router.read("GET /transfers/:id", show)
}

type Body = finance | council

data Authorization { body: Body, people: List<Text> }

data VoteView { present: List<Text>, ballots: Map<Text, Choice>, roll_calls: List<RollCall> }

// Its fields are private, so that every reply about a transfer has to come from `view`.
pub type TransferView {
  id: Text,
  year: Int,
  department: Text,
  from: Text,
  to: Text,
  amount: Dollars,
  reason: Text,
  requested: Stamp,
  status: Status,
  awaiting: Body?,
  vote: VoteView?,
  decided: Stamp?,
  authorized_by: Authorization?,
  reverses: Text?,
  reversal: Text?,  // The pending or applied transfer that undoes this one.
}

pub TransferView is Json

spec fn names_authorizers(shown: Authorization?, transfer: Transfer) -> Bool {
  if transfer.status is not :applied { return shown is none }
  Authorization { body, people } = shown else return false
  vote = transfer.vote
    else return body is :finance and people.size == 1 and transfer.decided?.by == people[0]

  body is :council
    and people.size == vote.present.count(member => vote.ballots.get(member) == :yes)
    and every member: Text {
      people.has(member) == (vote.present.has(member) and vote.ballots.get(member) == :yes)
    }
}

// It reads the transfer itself, so that no route can show one other than as it's stored.
pub fn view(state: State, id: Str) -> TransferView {
  // An applied transfer names the officer who approved it, or else each member who was present and
  // voted yes, once. No other transfer names anyone.
  claim state.transfers.row(id) is some(stored) and names_authorizers(result.authorized_by, stored)

  // What they authorized is shown as it was recorded.
  claim state.transfers.row(id) is some(stored)
    and (result.id == id and result.year == stored.year and result.status == stored.status)
    and (result.from == stored.from and result.to == stored.to and result.amount == stored.amount)
    and (result.requested == stored.requested and result.decided == stored.decided)

  transfer = state.transfers.get(id) else panic("transfers are never removed")
  Transfer { year, department, from, to, amount, reason, requested, status, decided, .. } = transfer
  TransferView {
    id,
    year,
    department,
    from,
    to,
    amount,
    reason,
    requested,
    status,
    awaiting: awaiting(state, transfer),
    vote: transfer.vote.map(vote => VoteView {
      present: vote.present.keys().sorted(),
      ballots: vote.ballots,
      roll_calls: vote.roll_calls,
    }),
    decided,
    authorized_by: authorization(transfer),
    reverses: transfer.reverses,
    reversal: state.reversal_of(id),
  }
}

// Who can decide the transfer now, if anyone can.
fn awaiting(state: State, transfer: Transfer) -> Body? {
  if transfer.status is not :pending or state.year(transfer.year).phase is not :open { return none }
  if threshold.needs_council(state, transfer) { :council } else { :finance }
}

fn authorization(transfer: Transfer) -> Authorization? {
  if transfer.status is not :applied { return none }
  if transfer.vote is some(vote) {
    return Authorization { body: :council, people: vote.in_favor().sorted() }
  }

  decided = transfer.decided else panic("an applied transfer has been decided")
  Authorization { body: :finance, people: [decided.by] }
}

fn show(_: SignedIn<Text>, request: Request, id: Str) -> TransferView {
  database.read(request, state => {
    if not state.transfers.has(id) { fail error.not_found() }
    view(state, id)
  })
}

data Wanted is http.Query { status: Status?, from: Text = "", limit: PageSize = 50 }

fn list(
  _: SignedIn<Text>,
  request: Request,
  year: FiscalYear,
  wanted: Wanted,
) -> Page<TransferView> {
  database.read(request, state => {
    if not state.years.has(year) { fail error.not_found() }
    rows = match wanted.status {
      some(status) => state.transfers.all_with_key(it => it.status, (year, status.name))
      none => state.transfers.all_with_key(it => it.year, year)
    }

    page = rows.page(wanted.from, wanted.limit, (id, _) => some(view(state, id)))
    Page { items: page.items, next: page.next }
  })
}
