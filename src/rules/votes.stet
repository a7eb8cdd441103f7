// The rules about the council's attendance, its ballots and what they decide.
part of state

fn check_vote_rules(before: State, after: State, edit tx: Tx) {
  kept_ballots = tx.keeps_rule(
    "the clerk records attendance, and members cast their own ballots",
    keeps_ballots(before, after, tx),
  )
  proved require kept_ballots

  kept_count =
    tx.keeps_rule("a member who has voted stays present", counts_every_ballot(before, after))
  proved require kept_count

  tx.guard_rule("no seat counts twice in a vote", lists_seats_once(before, after))

  kept_result = tx.keeps_rule(
    "only its vote ends a request that has a ballot",
    votes_get_results(before, after),
  )
  proved require kept_result

  kept_votes = tx.keeps_rule(
    "a vote needs a quorum, and the city's majority decides it",
    follows_votes(before, after),
  )
  proved require kept_votes

  kept_open = tx.keeps_rule(
    "a transfer isn't defeated while those who haven't voted could pass it",
    only_ballots_defeat(before, after),
  )
  proved require kept_open

  kept_attendance = tx.keeps_rule(
    "attendance lists members, and closing a vote drops only those who have left the council",
    keeps_attendance(before, after),
  )
  proved require kept_attendance

  kept_roll_calls = tx.keeps_rule(
    "each attendance adds a true roll call, and none is changed or removed",
    keeps_roll_calls(before, after, tx),
  )
  proved require kept_roll_calls

  kept_size = tx.keeps_rule(
    "a vote goes past 100 roll calls only to gain a quorum",
    bounds_roll_calls(before, after),
  )
  proved require kept_size

  kept_funded = tx.keeps_rule(
    "a transfer that the council passes is applied if its money is free",
    unfunded_lacks_money(before, after),
  )
  proved require kept_funded

  // This is about rows that a change doesn't touch. `lists_seats_once` checks it at run time.
  if not tx.skips_proof {
    proved require if no_seat_counts_twice(before) { no_seat_counts_twice(after) }
  }
}

fn keeps_ballots(before: State, after: State, tx: Tx) -> Bool {
  role = before.role_of(tx.user_id)
  after.transfers.all_changes(before.transfers, (_, was, now) => {
    earlier = was?.vote else Vote {}
    later = now?.vote else return was?.vote is none
    may_vote = role == :council_member and earlier.present.has(tx.user_id)
    (was?.vote?.present == later.present or role == :clerk)
      and earlier.ballots.all((member, _) => later.ballots.has(member))
      and later.ballots.all((member, choice) => {
        earlier.ballots.get(member) == choice or (may_vote and member == tx.user_id)
      })
  })
}

// No ballot is removed, and everyone who is present is counted, so this has every ballot counted.
fn counts_every_ballot(before: State, after: State) -> Bool {
  after.transfers.all_changes(before.transfers, (_, _, now) => {
    vote = now?.vote else return true
    vote.ballots.all((member, _) => vote.present.has(member))
  })
}

// The quorum and the majority both count those who are present. Nobody's seat ever changes.
fn lists_seats_once(before: State, after: State) -> Bool {
  after.transfers.all_changes(before.transfers, (_, was, now) => {
    vote = now?.vote else return true
    was?.vote?.present == vote.present
      or Set.of(vote.present.map(member => after.seat_of(member))).size == vote.present.size
  })
}

fn votes_get_results(before: State, after: State) -> Bool {
  after.transfers.all_changes(before.transfers, (_, _, now) => {
    transfer = now else return true
    vote = transfer.vote else return true
    vote.ballots.is_empty() or transfer.status is :pending | :applied | :defeated | :unfunded
  })
}

// Whether a member on the attendance still counts. One who is revoked does only if they have voted.
fn counts_as_present(before: State, vote: Vote, member: Str) -> Bool {
  vote.ballots.has(member) or before.role_of(member) == :council_member
}

fn passes(majority: Majority, in_favor: Size, present: Size) -> Bool {
  margin = in_favor * majority.denominator - present * majority.numerator
  margin > 0 or (margin == 0 and majority.comparison is :at_least)
}

fn follows_votes(before: State, after: State) -> Bool {
  after.transfers.all_changes(before.transfers, (_, _, now) => {
    transfer = now else return true
    vote = transfer.vote else return true
    if transfer.status is :pending | :withdrawn | :expired { return true }
    Policy { majority, quorum, .. } = before.years.get(transfer.year)?.policy else return false
    in_favor = vote.present.count(member => vote.ballots.get(member) == :yes)
    vote.present.all(member => counts_as_present(before, vote, member))
      and vote.present.size >= quorum
      and passes(majority, in_favor, vote.present.size) == (transfer.status is :applied | :unfunded)
  })
}

// A defeat has to stand even if everyone is in favor who hasn't voted no or abstained.
fn only_ballots_defeat(before: State, after: State) -> Bool {
  after.transfers.all_changes(before.transfers, (_, _, now) => {
    transfer = now else return true
    if transfer.status is not :defeated { return true }
    vote = transfer.vote else return false
    year = before.years.get(transfer.year) else return false
    at_most = vote.present.count(member => vote.ballots.get(member) is not some(:no | :abstain))
    not passes(year.policy.majority, at_most, vote.present.size)
  })
}

// `follows_votes` counts whoever is present once the vote has closed, so that can't be just anyone.
fn keeps_attendance(before: State, after: State) -> Bool {
  after.transfers.all_changes(before.transfers, (_, was, now) => {
    transfer = now else return true
    later = transfer.vote else return true
    earlier = was?.vote else Vote {}
    if transfer.status is :pending {
      return later.present.all(member => {
        earlier.present.has(member) or before.role_of(member) == :council_member
      })
    }

    later.present.all(member => earlier.present.has(member)) and earlier.present.all(member => {
      later.present.has(member) or before.role_of(member) != :council_member
    })
  })
}

fn keeps_roll_calls(before: State, after: State, tx: Tx) -> Bool {
  after.transfers.all_changes(before.transfers, (_, was, now) => {
    earlier = was?.vote else Vote {}
    later = now?.vote else return was?.vote is none
    if later.roll_calls == earlier.roll_calls {
      return later.present == earlier.present or now?.status != :pending
    }

    count = earlier.roll_calls.size
    later.roll_calls.size == count + 1
      and later.roll_calls[..count] == earlier.roll_calls
      and later.roll_calls[count].present == later.present.keys().sorted()
      and is_true_stamp(later.roll_calls[count].recorded, tx)
      and before.role_of(tx.user_id) == :clerk
  })
}

fn bounds_roll_calls(before: State, after: State) -> Bool {
  after.transfers.all_changes(before.transfers, (_, was, now) => {
    transfer = now else return true
    later = transfer.vote else return true
    if later.roll_calls.size <= max(was?.vote?.roll_calls.size else 0, 100) { return true }
    earlier = was?.vote else return false
    year = before.years.get(transfer.year) else return false
    counted = earlier.present.count(member => counts_as_present(before, earlier, member))
    counted < year.policy.quorum <= later.present.size
  })
}

fn unfunded_lacks_money(before: State, after: State) -> Bool {
  after.transfers.all_changes(before.transfers, (_, _, now) => {
    transfer = now else return true
    if transfer.status is not :unfunded { return true }
    before.accounts.get((transfer.year, transfer.from)) is some(source)
      and tied_up(source) + transfer.amount > source.appropriation()
  })
}

// Everyone has to be a saved person, or they could be added later as a successor.
pub spec fn is_one_per_seat(state: State, present: Set<Text>) -> Bool {
  (every member: Text {
    if present.has(member) { state.people.row(member) is not none }
  })
    and every one: Text, other: Text {
      if one != other and present.has(one) and present.has(other) {
        state.seat_of(one) != state.seat_of(other)
      }
    }
}

pub spec fn no_seat_counts_twice(state: State) -> Bool {
  every id: Text {
    if state.transfers.row(id)?.vote is some(vote) { is_one_per_seat(state, vote.present) }
  }
}

pub proof fn new_state_counts_no_seat_twice() { claim no_seat_counts_twice(State {}) }
