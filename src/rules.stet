// The rules that run after every change, whichever route made it. A change that breaks one isn't
// saved. Those with a `proved require` are also proved for every route.
//
// They don't call the routes' helpers on purpose, since a slip in one would then be in both.
part of state

fn people_rules(before: State, after: State, edit tx: Tx) {
  by_admin = after.people.all_changes(before.people, (_, _, _) => tx.role == admin_role)
  tx.guard_rule("only the administrator changes who may sign in", by_admin)
}
