// The route that ends a fiscal year. Its pending requests expire and its holds are carried into the
// next year, all in one change.
import error
import json { Json }
import server/http { Request, Response, Staff }
import server/saved_state { Tx }
import server/verbs { Verbs }
import ./access
import ./carry
import ./refusals
import ./state { cents_counted, cents_given, cents_taken, State, Year }
import ./transfer { Transfer }
import ./turns
import ./values { FiscalYear }
import ./years

pub fn add_routes(edit router: http.Router<Text>) {
  // The body may name every account twice, and the change writes every hold again.
  limits = http.Options {
    max_body: 4 << 20,
    cpu: 60s,
    time_limit: turns.time_alone,
    memory: 4 << 30,
  }

  router.with(limits, group => group.write("POST /years/:year/close", close))
}

data Closing is Json { accounts: carry.NewCodes? }

fn close(
  admin: Staff<Text>,
  request: Request,
  year: FiscalYear,
  body: http.Body,
  closing: http.Later<Closing>,
) -> Response {
  new_codes = if body.bytes.trim().is_empty() { none } else { closing.read().accounts }
  turns.write_alone(request, admin, (state, tx) => {
    access.permit_admin(tx)
    open = years.in_phase(state, year, :open)
    if state.years.get(year - 1)?.phase == :open {
      fail error.conflict("{year - 1} has to close first", code: "earlier_year_open")
    }

    // Carrying may refuse the close after requests have expired. That's safe, since the store
    // discards all of a change that fails.
    expire_requests(edit state, tx, year)
    carry.into_next_year(edit state, edit tx, year, new_codes else Map())
    years.save(edit state, year, Year { ..open, phase: :closed })
  })
}

fn expire_requests(edit state: State, tx: Tx, year: Int) {
  claim if succeeds {
    only_expires(old state, state, year, tx) and moves_no_money(old state, state)
  }

  spec before = state
  pending = state.transfers.all_with_key(it => it.status, (year, "pending")).keys()
  refusals.if_any(
    pending.filter(id => state.transfers.get(id) is some(transfer) and transfer.has_ballot()),
    error.conflict("a pending request has a ballot", code: "vote_open"),
  )

  for id in pending {
    invariant only_expires(before, state, year, tx)
    invariant moves_no_money(before, state)

    _ = state.transfers.update(id, transfer => {
      transfer.status = :expired
      transfer.decided = access.stamp(tx)
    })
  }
}

spec fn only_expires(before: State, after: State, year: Int, tx: Tx) -> Bool {
  after.transfers.has_same_origin(before.transfers) and every id: Text {
    identical(after.transfers.row(id), before.transfers.row(id))
      or (before.transfers.row(id) is some(earlier)
        and earlier.year == year
        and earlier.status is :pending
        and not earlier.has_ballot()
        and identical(
          after.transfers.row(id),
          some(Transfer { ..earlier, status: :expired, decided: access.stamp(tx) }),
        ))
  }
}

spec fn moves_no_money(before: State, after: State) -> Bool {
  every key: (Int, Text) {
    cents_taken(before, after, key) == 0
      and cents_given(before, after, key) == 0
      and cents_counted(before, after, key) == 0
  }
}
