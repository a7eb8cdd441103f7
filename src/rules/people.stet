// The rules about people and their seats, and about what only the administrator may change.
part of state

fn check_people_rules(before: State, after: State, edit tx: Tx) {
  kept_by_admin = tx.keeps_rule(
    "only the administrator changes people and years",
    admin_makes_changes(before, after, tx),
  )
  proved require kept_by_admin

  kept_people =
    tx.keeps_rule("an id always means the same person and role", keeps_people(before, after))
  proved require kept_people

  kept_successions =
    tx.keeps_rule("a successor shares their predecessor's seat", inherits_seats(before, after))
  proved require kept_successions
}

fn admin_makes_changes(before: State, after: State, tx: Tx) -> Bool {
  after.people.all_changes(before.people, (_, _, _) => tx.role == admin_role)
    and after.years.all_changes(before.years, (_, _, _) => tx.role == admin_role)
}

// Records name people by id, so this also keeps anyone from approving their own request.
fn keeps_people(before: State, after: State) -> Bool {
  after.people.all_changes(before.people, (_, was, now) => {
    earlier = was else return true
    now is some(later) and later == Person { ..earlier, token_hash: later.token_hash }
  })
}

fn inherits_seats(before: State, after: State) -> Bool {
  after.people.all_changes(before.people, (id, was, now) => {
    (none, some(added)) = (was, now) else return true
    predecessor = added.succession?.predecessor else return after.seat_of(id) == id
    added.role is :council_member
      and before.people.get(predecessor)?.role == :council_member
      and after.seat_of(id) == after.seat_of(predecessor)
  })
}
