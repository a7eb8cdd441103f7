// The routes for a council vote on a transfer. The clerk records who is present, those members cast
// their ballots, and the clerk closes the vote.
import error
import json { Json }
import server/http { Request, Response, SignedIn }
import server/verbs { Verbs }
import ./access
import ./policy { Count, max_council_size }
import ./state { is_one_per_seat, no_seat_counts_twice, State }
import ./threshold
import ./transfer { Choice, Transfer, Vote }
import ./transfer_views { view }
import ./transfers
import ./turns
import ./values { Code }

// Each change to a vote saves and shows all of its roll calls.
const max_roll_calls = 100

pub fn add_routes(edit router: http.Router<Text>) {
  // An earlier version may have saved a vote with as many roll calls as the usual limits allowed.
  router.with(http.Options { cpu: 10s, memory: 1 << 30 }, group => {
    group.write("PUT /transfers/:id/attendance", record_attendance)
    group.write("PUT /transfers/:id/ballot", cast_ballot)
    group.write("POST /transfers/:id/close", close_vote)
  })
}

fn before_council(state: State, id: Str) -> Transfer {
  transfer = transfers.pending(state, id)
  if not threshold.needs_council(state, transfer) {
    fail error.conflict("that transfer is routine, so finance decides it", code: "routine")
  }

  transfer
}

fn save_vote(edit state: State, id: Str, transfer: Transfer, take vote: Vote) -> Response {
  claim state.transfers.differs_only_at(old state.transfers, id)
  claim identical(state.transfers.row(id), some(Transfer { ..transfer, vote }))
  claim if no_seat_counts_twice(old state) and is_one_per_seat(old state, vote.present) {
    no_seat_counts_twice(state)
  }

  state.transfers.put(id, Transfer { ..transfer, vote })
  http.json_of(200, view(state, id))
}

// Someone who has left the council stays present at a vote where they have a ballot.
fn may_be_present(state: State, ballots: Map<Text, Choice>, member: Str) -> Bool {
  ballots.has(member) or state.role_of(member) == :council_member
}

// Those who count toward the vote now, since some may have left the council after its roll call.
fn still_present(state: State, vote: Vote) -> Set<Text> {
  claim result.size == vote.present.count(member => may_be_present(state, vote.ballots, member))
  claim result.all(member => may_be_present(state, vote.ballots, member))
  claim every member: Text {
    result.has(member) == (vote.present.has(member) and may_be_present(state, vote.ballots, member))
  }

  var present = copy vote.present
  present.retain(member => may_be_present(state, vote.ballots, member))
  present
}

fn has_one_per_seat(state: State, members: Set<Text>) -> Bool {
  claim if result {
    every one: Text, other: Text {
      if members.has(one) and members.has(other) and one != other {
        state.seat_of(one) != state.seat_of(other)
      }
    }
  }

  by_seat = Map.of(members.keys(), member => (state.seat_of(member), member))
  members.all(member => by_seat.get(state.seat_of(member)) == member)
}

// Fails unless these members may be recorded as present at this vote.
fn check_attendance(state: State, vote: Vote, present: Set<Text>) {
  claim if succeeds {
    present.all(member => may_be_present(state, vote.ballots, member))
  }

  claim if succeeds { vote.ballots.all((member, _) => present.has(member)) }
  claim if succeeds and is_one_per_seat(state, vote.present) and vote.counts_every_ballot() {
    is_one_per_seat(state, present)
  }

  if not present.all(member => may_be_present(state, vote.ballots, member)) {
    fail error.new(422, "only council members can be present", code: "not_a_member")
  }

  if not vote.ballots.all((member, _) => present.has(member)) {
    fail error.conflict("a member who has voted stays present", code: "already_voted")
  }

  if not has_one_per_seat(state, present) {
    fail error.conflict("two of those members share a seat", code: "same_seat")
  }
}

// `vote` is as it stands before the new roll call, which lists this many members.
fn check_roll_call_limit(state: State, vote: Vote, listed: Size, quorum: Count) {
  if vote.roll_calls.size < max_roll_calls { return }
  gains_quorum = still_present(state, vote).size < quorum <= listed
  if not gains_quorum {
    fail error.conflict(
      "after {max_roll_calls} roll calls, an attendance can only give a vote its quorum",
      code: "too_many",
    )
  }
}

type Members = List<Code> where it.size <= max_council_size
data Attendance is Json { present: Members }

// The first call opens the vote, and later ones replace the list as members come and go.
fn record_attendance(
  caller: SignedIn<Text>,
  request: Request,
  id: Str,
  attendance: Attendance,
) -> Response {
  turns.write(request, caller, (state, tx) => {
    access.permit(state, tx, :clerk)
    transfer = before_council(state, id)
    var vote = transfer.vote else Vote {}
    present = Set.of(attendance.present.map(member => Text(member)))
    check_attendance(state, vote, present)
    check_roll_call_limit(state, vote, present.size, state.year(transfer.year).policy.quorum)

    vote.call_roll(present, access.stamp(tx))
    save_vote(edit state, id, transfer, vote)
  })
}

data Ballot is Json { choice: Choice }

// A member may change their ballot until the vote closes.
fn cast_ballot(caller: SignedIn<Text>, request: Request, id: Str, ballot: Ballot) -> Response {
  turns.write(request, caller, (state, tx) => {
    access.permit(state, tx, :council_member)
    transfer = before_council(state, id)
    var vote = transfer.vote else Vote {}
    if not vote.present.has(tx.user_id) {
      fail error.conflict("the clerk hasn't recorded you as present", code: "not_present")
    }

    vote.ballots[tx.user_id] = ballot.choice
    save_vote(edit state, id, transfer, vote)
  })
}

// The vote stays open if it has no quorum, or if it's only failing for want of ballots.
fn close_vote(caller: SignedIn<Text>, request: Request, id: Str) -> Response {
  turns.write(request, caller, (state, tx) => {
    access.permit(state, tx, :clerk)
    open = before_council(state, id)
    policy = state.year(open.year).policy
    var vote = copy open.vote else Vote {}
    vote.present = still_present(state, vote)
    present = vote.present.size
    if present < policy.quorum {
      fail error.conflict(
        "{present} are present, and a quorum is {policy.quorum}",
        code: "no_quorum",
      )
    }

    transfer = Transfer { ..open, vote }
    if not policy.majority.is_reached(vote.in_favor().size, present) {
      if policy.majority.is_reached(vote.most_in_favor(), present) {
        fail error.conflict(
          "those who haven't voted could still pass it",
          code: "ballots_outstanding",
        )
      }

      transfers.decide(edit state, tx, id, transfer, :defeated)
    } else if transfer.amount > state.account(transfer.source()).available() {
      transfers.decide(edit state, tx, id, transfer, :unfunded)
    } else {
      transfers.apply(edit state, tx, id, transfer)
    }
  })
}
