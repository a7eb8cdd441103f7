// Each department's yearly total of transfers, and when that calls for a council vote.
import error
import json { Json }
import server/http { Request, SignedIn }
import server/verbs { Verbs }
import ./state { database, State }
import ./transfer { Transfer }
import ./values { Code, Dollars, FiscalYear }

pub fn add_routes(edit router: http.Router<Text>) {
  router.read("GET /years/:year/departments/:code", show)
}

pub fn yearly_total(state: State, year: Int, department: Str) -> Dollars {
  state.yearly_totals.get((year, department)) else 0
}

// This is worked out each time, since other transfers may be applied while this one is pending. A
// total never falls and a threshold is fixed, so once it's true it stays true.
pub fn needs_council(state: State, transfer: Transfer) -> Bool {
  total = yearly_total(state, transfer.year, transfer.department)
  transfer.vote is not none or total + transfer.amount > state.year(transfer.year).policy.threshold
}

pub fn check_routine(state: State, transfer: Transfer) {
  if needs_council(state, transfer) {
    fail error.conflict(
      "that would take the department past the threshold, so the council has to vote",
      code: "needs_council",
    )
  }
}

data Standing is Json { year: Int, department: Text, transferred: Dollars, threshold: Dollars }

fn show(_: SignedIn<Text>, request: Request, year: FiscalYear, code: Code) -> Standing {
  database.read(request, state => {
    threshold = error.found(state.years.get(year)).policy.threshold
    if not state.departments.has(code) { fail error.not_found() }
    Standing { year, department: code, transferred: yearly_total(state, year, code), threshold }
  })
}
