// The rules that run after every change, whichever route made it. A change that breaks one isn't
// saved. Those with a `proved require` are also proved for every route.
//
// They don't call the routes' helpers on purpose, since a slip in one would then be in both. They
// do share State's sums of restricted and refunded money, which the scenario tests check.
// carry_rules.stet has the functions for the rules about carrying holds into the next year.
part of state

pub State is saved_state.Stored {
  fn rules(before: State, after: State, edit tx: Tx) {
    // A new table won't compile until it's listed here. Give it a rule.
    State {
      people: _,
      funds: _,
      departments: _,
      years: _,
      accounts: _,
      holds: _,
      entries: _,
      transfers: _,
      yearly_totals: _,
    } = after

    is_close = closes_a_year(before, after)
    check_people_rules(before, after, edit tx)
    check_budget_rules(before, after, edit tx)
    check_book_rules(before, after, edit tx)
    check_refund_rules(before, after, edit tx)
    check_restriction_rules(before, after, edit tx, is_close)
    check_hold_rules(before, after, edit tx, is_close)

    kept_carried = tx.keeps_rule(
      "a close changes holds only by carrying them as they are, and nothing else carries one",
      carries_holds_as_they_are(before, after, is_close),
    )
    proved require kept_carried

    kept_carried_sums = tx.keeps_rule(
      "only a close carries money, and all that it carries in is held",
      carries_only_held_money(before, after),
    )
    proved require kept_carried_sums

    tx.guard_rule("what's carried in is what was carried out", keeps_carried_total(before, after))

    // This one isn't proved, since it depends on rows that the change doesn't touch.
    tx.guard_rule("a close leaves nothing behind", leaves_nothing_behind(before, after))

    kept_marks = tx.keeps_rule(
      "money is marked as carried just if it is, whichever hold it comes under",
      marks_carried_money(before, after),
    )
    proved require kept_marks

    kept_unavailable = tx.keeps_rule(
      "carried money never becomes available",
      carried_money_stays_unavailable(before, after),
    )
    proved require kept_unavailable

    kept_lapsed = tx.keeps_rule(
      "what lapses is exactly the carried money that's released",
      lapses_add_up(before, after),
    )
    proved require kept_lapsed

    kept_requests = tx.keeps_rule(
      "only a department's head asks to move its money",
      heads_request(before, after, tx),
    )
    proved require kept_requests

    kept_records = tx.keeps_rule(
      "a transfer's terms are fixed, and it's decided once",
      keeps_transfers(before, after),
    )
    proved require kept_records

    kept_deciders = tx.keeps_rule(
      "a decision names who made it, and it was theirs to make",
      right_people_decide(before, after, tx),
    )
    proved require kept_deciders

    kept_protected = tx.keeps_rule(
      "spent, committed and restricted money never moves",
      protects_money(before, after),
    )
    proved require kept_protected

    tx.guard_rule(
      "money moves by exactly the transfers that are applied",
      transfers_add_up(before, after),
    )

    tx.guard_rule("transfers leave the budget's total unchanged", keeps_total(before, after))

    tx.guard_rule(
      "a department's yearly total adds up its transfers",
      yearly_totals_add_up(before, after),
    )

    kept_threshold = tx.keeps_rule(
      "only the council takes a department past the threshold",
      keeps_threshold(before, after),
    )
    proved require kept_threshold

    kept_bodies = tx.keeps_rule(
      "finance rejects only routine requests, and the council takes up only the others",
      goes_to_right_body(before, after),
    )
    proved require kept_bodies

    kept_ballots = tx.keeps_rule(
      "the clerk records attendance, and members cast their own ballots",
      keeps_ballots(before, after, tx),
    )
    proved require kept_ballots

    kept_count =
      tx.keeps_rule("a member who has voted stays present", counts_every_ballot(before, after))
    proved require kept_count

    tx.guard_rule("no seat counts twice in a vote", lists_seats_once(before, after))

    kept_result = tx.keeps_rule(
      "only its vote ends a request that has a ballot",
      votes_get_results(before, after),
    )
    proved require kept_result

    kept_votes = tx.keeps_rule(
      "a vote needs a quorum, and the city's majority decides it",
      follows_votes(before, after),
    )
    proved require kept_votes

    kept_open = tx.keeps_rule(
      "a transfer isn't defeated while those who haven't voted could pass it",
      only_ballots_defeat(before, after),
    )
    proved require kept_open

    kept_attendance = tx.keeps_rule(
      "attendance lists members, and closing a vote drops only those who have left the council",
      keeps_attendance(before, after),
    )
    proved require kept_attendance

    kept_roll_calls = tx.keeps_rule(
      "each attendance adds a true roll call, and none is changed or removed",
      keeps_roll_calls(before, after, tx),
    )
    proved require kept_roll_calls

    kept_size = tx.keeps_rule(
      "a vote goes past 100 roll calls only to gain a quorum",
      bounds_roll_calls(before, after),
    )
    proved require kept_size

    kept_funded = tx.keeps_rule(
      "a transfer that the council passes is applied if its money is free",
      unfunded_lacks_money(before, after),
    )
    proved require kept_funded

    kept_reversals =
      tx.keeps_rule("a reversal mirrors an applied transfer", reversals_mirror(before, after))
    proved require kept_reversals

    // These prove the five rules above that are about totals. They're in sum_rules.stet.
    if not tx.skips_proof {
      proved require every key: AccountKey { follows_holds(before, after, key) }
      proved require every key: AccountKey { follows_expenditures(before, after, key) }
      proved require every key: AccountKey { follows_transfers(before, after, key) }
      proved require every key: (Int, Text) { yearly_total_follows(before, after, key) }
      proved require transfers_balance(before, after)
      proved require carries_balance(before, after)
    }

    // These are about rows that a change doesn't touch. At run time, a unique index checks the
    // first, and `lists_seats_once` the second.
    if not tx.skips_proof {
      proved require if reversed_at_most_once(before) { reversed_at_most_once(after) }
      proved require if no_seat_counts_twice(before) { no_seat_counts_twice(after) }
    }
  }

  // A token may be revoked after its request has signed in, and before that request's change.
  fn check_caller(self, user: saved_state.AppUser, _now: Moment) {
    hash = user.key_hash else return
    if @people.get(user.id)?.token_hash != hash { fail error.new(401, code: "token_revoked") }
  }
}

fn closes(before: State, after: State, year: Int) -> Bool {
  before.years.get(year)?.phase == :open and after.years.get(year)?.phase == :closed
}

fn is_true_stamp(stamp: Stamp, tx: Tx) -> Bool { stamp.by == tx.user_id and stamp.at == tx.now }

fn tied_up(account: Account) -> Dollars { account.spent + account.committed + account.restricted }

fn is_head_of(before: State, id: Str, department: Str) -> Bool {
  before.role_of(id) == :department_head and before.people.get(id)?.department == department
}

fn heads_request(before: State, after: State, tx: Tx) -> Bool {
  after.transfers.all_changes(before.transfers, (_, was, now) => {
    (none, some(added)) = (was, now) else return true
    added.status is :pending
      and added.vote is none
      and is_true_stamp(added.requested, tx)
      and is_head_of(before, tx.user_id, added.department)
      and before.accounts.get((added.year, added.from))?.department == added.department
  })
}

fn keeps_transfers(before: State, after: State) -> Bool {
  after.transfers.all_changes(before.transfers, (_, was, now) => {
    later = now else return false
    if before.years.get(later.year)?.phase != :open { return false }
    earlier = was else return true
    earlier.status is :pending
      and later
        == Transfer { ..earlier, status: later.status, decided: later.decided, vote: later.vote }
  })
}

fn right_people_decide(before: State, after: State, tx: Tx) -> Bool {
  role = before.role_of(tx.user_id)
  after.transfers.all_changes(before.transfers, (_, was, now) => {
    transfer = now else return true
    may_decide = match transfer.status {
      :pending => return transfer.decided == was?.decided
      :expired => tx.role == admin_role and closes(before, after, transfer.year)
      :withdrawn => is_head_of(before, tx.user_id, transfer.department)
      :applied if transfer.vote is none => role == :finance_officer
      :rejected => role == :finance_officer and transfer.vote is none
      :applied | :defeated | :unfunded => role == :clerk and transfer.vote is not none
    }

    may_decide and transfer.decided is some(decided) and is_true_stamp(decided, tx)
  })
}

// What's tied up counts both as it was and as it is, so a change can't free money and move it too.
// Money that lapses leaves the appropriation and its hold together, and goes to no other account.
fn protects_money(before: State, after: State) -> Bool {
  after.accounts.all_changes(before.accounts, (_, was, now) => {
    (some(earlier), some(later)) = (was, now) else return true
    lapsed = later.lapsed - earlier.lapsed
    later.appropriation() + lapsed
      >= min(earlier.appropriation(), max(tied_up(earlier), tied_up(later) + lapsed))
  })
}

fn cents_moved(transfer: Transfer) -> Int {
  if transfer.status is :applied { transfer.amount.units } else { 0 }
}

fn transfers_add_up(before: State, after: State) -> Bool {
  taken = after.transfers.totals_match(
    before.transfers,
    key: transfer => (transfer.year, transfer.from),
    amount: cents_moved,
    totals: after.accounts,
    totals_before: before.accounts,
    total: account => account.transferred_out.units,
  )

  given = after.transfers.totals_match(
    before.transfers,
    key: transfer => (transfer.year, transfer.to),
    amount: cents_moved,
    totals: after.accounts,
    totals_before: before.accounts,
    total: account => account.transferred_in.units,
  )

  taken and given
}

// An appropriation is what was adopted, plus what came in, less what went out.
fn keeps_total(before: State, after: State) -> Bool {
  after.accounts.total_change(before.accounts, account => account.transferred_in.units)
    == after.accounts.total_change(before.accounts, account => account.transferred_out.units)
}

fn yearly_totals_add_up(before: State, after: State) -> Bool {
  after.transfers.totals_match(
    before.transfers,
    key: transfer => (transfer.year, transfer.department),
    amount: cents_moved,
    totals: after.yearly_totals,
    totals_before: before.yearly_totals,
    total: total => total.units,
  )
}

fn keeps_threshold(before: State, after: State) -> Bool {
  after.transfers.all_changes(before.transfers, (_, _, now) => {
    transfer = now else return true
    if transfer.status is not :applied or transfer.vote is not none { return true }
    before.years.get(transfer.year) is some(year)
      and after.yearly_totals.get((transfer.year, transfer.department)) is some(total)
      and total <= year.policy.threshold
  })
}

// A total never falls, so a request that the council has taken up can't become routine again.
fn goes_to_right_body(before: State, after: State) -> Bool {
  after.transfers.all_changes(before.transfers, (_, was, now) => {
    transfer = now else return true
    is_taken_up = transfer.vote is not none and was?.vote is none
    if transfer.status is not :rejected and not is_taken_up { return true }
    year = before.years.get(transfer.year) else return false
    total = before.yearly_totals.get((transfer.year, transfer.department)) else 0
    is_taken_up == (total + transfer.amount > year.policy.threshold)
  })
}

fn keeps_ballots(before: State, after: State, tx: Tx) -> Bool {
  role = before.role_of(tx.user_id)
  after.transfers.all_changes(before.transfers, (_, was, now) => {
    earlier = was?.vote else Vote {}
    later = now?.vote else return was?.vote is none
    may_vote = role == :council_member and earlier.present.has(tx.user_id)
    (was?.vote?.present == later.present or role == :clerk)
      and earlier.ballots.all((member, _) => later.ballots.has(member))
      and later.ballots.all((member, choice) => {
        earlier.ballots.get(member) == choice or (may_vote and member == tx.user_id)
      })
  })
}

// No ballot is removed, and everyone who is present is counted, so this has every ballot counted.
fn counts_every_ballot(before: State, after: State) -> Bool {
  after.transfers.all_changes(before.transfers, (_, _, now) => {
    vote = now?.vote else return true
    vote.ballots.all((member, _) => vote.present.has(member))
  })
}

// The quorum and the majority both count those who are present. Nobody's seat ever changes.
fn lists_seats_once(before: State, after: State) -> Bool {
  after.transfers.all_changes(before.transfers, (_, was, now) => {
    vote = now?.vote else return true
    was?.vote?.present == vote.present
      or Set.of(vote.present.map(member => after.seat_of(member))).size == vote.present.size
  })
}

fn votes_get_results(before: State, after: State) -> Bool {
  after.transfers.all_changes(before.transfers, (_, _, now) => {
    transfer = now else return true
    vote = transfer.vote else return true
    vote.ballots.is_empty() or transfer.status is :pending | :applied | :defeated | :unfunded
  })
}

fn has_seat(before: State, vote: Vote, member: Str) -> Bool {
  vote.ballots.has(member) or before.role_of(member) == :council_member
}

fn passes(majority: Majority, in_favor: Size, present: Size) -> Bool {
  margin = in_favor * majority.denominator - present * majority.numerator
  margin > 0 or (margin == 0 and majority.comparison is :at_least)
}

fn follows_votes(before: State, after: State) -> Bool {
  after.transfers.all_changes(before.transfers, (_, _, now) => {
    transfer = now else return true
    vote = transfer.vote else return true
    if transfer.status is :pending | :withdrawn | :expired { return true }
    Policy { majority, quorum, .. } = before.years.get(transfer.year)?.policy else return false
    in_favor = vote.present.count(member => vote.ballots.get(member) == :yes)
    vote.present.all(member => has_seat(before, vote, member))
      and vote.present.size >= quorum
      and passes(majority, in_favor, vote.present.size) == (transfer.status is :applied | :unfunded)
  })
}

// A defeat has to stand even if everyone is in favor who hasn't voted no or abstained.
fn only_ballots_defeat(before: State, after: State) -> Bool {
  after.transfers.all_changes(before.transfers, (_, _, now) => {
    transfer = now else return true
    if transfer.status is not :defeated { return true }
    vote = transfer.vote else return false
    year = before.years.get(transfer.year) else return false
    at_most = vote.present.count(member => vote.ballots.get(member) is not some(:no | :abstain))
    not passes(year.policy.majority, at_most, vote.present.size)
  })
}

// The rules above count whoever is present once the vote has closed, so that can't be just anyone.
fn keeps_attendance(before: State, after: State) -> Bool {
  after.transfers.all_changes(before.transfers, (_, was, now) => {
    transfer = now else return true
    later = transfer.vote else return true
    earlier = was?.vote else Vote {}
    if transfer.status is :pending {
      return later.present.all(member => {
        earlier.present.has(member) or before.role_of(member) == :council_member
      })
    }

    later.present.all(member => earlier.present.has(member)) and earlier.present.all(member => {
      later.present.has(member) or before.role_of(member) != :council_member
    })
  })
}

fn keeps_roll_calls(before: State, after: State, tx: Tx) -> Bool {
  after.transfers.all_changes(before.transfers, (_, was, now) => {
    earlier = was?.vote else Vote {}
    later = now?.vote else return was?.vote is none
    if later.roll_calls == earlier.roll_calls {
      return later.present == earlier.present or now?.status != :pending
    }

    count = earlier.roll_calls.size
    later.roll_calls.size == count + 1
      and later.roll_calls[..count] == earlier.roll_calls
      and later.roll_calls[count].present == later.present.keys().sorted()
      and is_true_stamp(later.roll_calls[count].recorded, tx)
      and before.role_of(tx.user_id) == :clerk
  })
}

fn bounds_roll_calls(before: State, after: State) -> Bool {
  after.transfers.all_changes(before.transfers, (_, was, now) => {
    transfer = now else return true
    later = transfer.vote else return true
    if later.roll_calls.size <= max(was?.vote?.roll_calls.size else 0, 100) { return true }
    earlier = was?.vote else return false
    year = before.years.get(transfer.year) else return false
    counted = earlier.present.count(member => has_seat(before, earlier, member))
    counted < year.policy.quorum <= later.present.size
  })
}

fn unfunded_lacks_money(before: State, after: State) -> Bool {
  after.transfers.all_changes(before.transfers, (_, _, now) => {
    transfer = now else return true
    if transfer.status is not :unfunded { return true }
    before.accounts.get((transfer.year, transfer.from)) is some(source)
      and tied_up(source) + transfer.amount > source.appropriation()
  })
}

fn reversals_mirror(before: State, after: State) -> Bool {
  after.transfers.all_changes(before.transfers, (_, was, now) => {
    (none, some(added)) = (was, now) else return true
    id = added.reverses else return true
    before.transfers.get(id) is some(original)
      and original.status is :applied
      and (added.year, added.amount) == (original.year, original.amount)
      and added.from == original.to
      and added.to == original.from
  })
}

// The id of the transfer that this one reverses, unless it has failed.
spec fn live_reversal_target(state: State, id: Text) -> Text? {
  transfer = state.transfers.row(id) else return none
  if transfer.status is :rejected | :withdrawn | :defeated | :unfunded | :expired { return none }
  transfer.reverses
}

spec fn reversed_at_most_once(state: State) -> Bool {
  every first: Text, second: Text {
    if first != second and live_reversal_target(state, first) is some(original) {
      live_reversal_target(state, second) != original
    }
  }
}

pub proof fn new_state_has_no_double_reversal() { claim reversed_at_most_once(State {}) }

// Everyone has to be a saved person, or they could be added later as a successor.
pub spec fn is_one_per_seat(state: State, present: Set<Text>) -> Bool {
  (every member: Text {
    if present.has(member) { state.people.row(member) is not none }
  })
    and every one: Text, other: Text {
      if one != other and present.has(one) and present.has(other) {
        state.seat_of(one) != state.seat_of(other)
      }
    }
}

pub spec fn no_seat_counts_twice(state: State) -> Bool {
  every id: Text {
    if state.transfers.row(id)?.vote is some(vote) { is_one_per_seat(state, vote.present) }
  }
}

pub proof fn new_state_counts_no_seat_twice() { claim no_seat_counts_twice(State {}) }
