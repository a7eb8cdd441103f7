// The routes for fiscal years. The administrator enters the city's policy, and opens the year once
// its budget is adopted. closing.stet ends it.
import error
import json { Json }
import server/http { Request, Response, SignedIn, Staff }
import server/verbs { Verbs }
import ./access
import ./paging { Page, Wanted }
import ./policy { Policy }
import ./state { database, Phase, State, Year }
import ./turns
import ./values { FiscalYear }

pub fn add_routes(edit router: http.Router<Text>) {
  router.read("GET /years", list)
  router.read("GET /years/:year", show)
  router.write("PUT /years/:year", set_policy)
  router.write("POST /years/:year/open", open)
}

// Returns the year's row, and fails unless it's in this phase.
pub fn in_phase(state: State, year: Int, phase: Phase) -> Year {
  found = error.found(state.years.get(year))
  if found.phase != phase {
    fail error.conflict(
      "that needs the year to be {phase}, and it's {found.phase}",
      code: "wrong_phase",
    )
  }

  found
}

data YearView is Json { year: Int, phase: Phase, policy: Policy }

fn view(year: Int, row: Year) -> YearView {
  YearView { year, phase: row.phase, policy: row.policy }
}

fn list(_: SignedIn<Text>, request: Request, wanted: Wanted) -> Page<YearView> {
  database.read(request, state => {
    page = state.years.all().page(wanted.from, wanted.limit, (year, row) => some(view(year, row)))
    Page { items: page.items, next: page.next }
  })
}

fn show(_: SignedIn<Text>, request: Request, year: FiscalYear) -> YearView {
  database.read(request, state => view(year, error.found(state.years.get(year))))
}

fn set_policy(admin: Staff<Text>, request: Request, year: FiscalYear, policy: Policy) -> Response {
  turns.write(request, admin, (state, tx) => {
    access.permit_admin(tx)
    is_new = not state.years.has(year)
    if not is_new { _ = in_phase(state, year, :draft) }
    row = Year { phase: :draft, policy }
    state.years.put(year, row)
    http.json_of(if is_new { 201 } else { 200 }, view(year, row))
  })
}

fn open(admin: Staff<Text>, request: Request, year: FiscalYear) -> Response {
  turns.write(request, admin, (state, tx) => {
    access.permit_admin(tx)
    draft = in_phase(state, year, :draft)
    (quorum, seats) = (draft.policy.quorum, state.filled_seats().size)
    if quorum > seats {
      fail error.conflict(
        "the quorum is {quorum}, and the number of filled seats is {seats}",
        code: "quorum_too_large",
      )
    }

    save(edit state, year, Year { ..draft, phase: :open })
  })
}

// Replaces the year's row, and returns the reply that shows it.
pub fn save(edit state: State, year: FiscalYear, row: Year) -> Response {
  state.years.put(year, row)
  http.json_of(200, view(year, row))
}
