// The rules about funds, departments, fiscal years and the budgets that they adopt.
part of state

fn check_budget_rules(before: State, after: State, edit tx: Tx) {
  is_finance = before.role_of(tx.user_id) == :finance_officer
  kept_by_finance = tx.keeps_rule(
    "only finance names a fund or a department, and none is removed",
    keeps_organization(before, after, is_finance),
  )
  proved require kept_by_finance

  kept_years = tx.keeps_rule(
    "an adopted year keeps its policy, and never goes back",
    keeps_years(before, after),
  )
  proved require kept_years

  kept_quorums = tx.keeps_rule(
    "a year opens only with a quorum that its council can meet",
    quorums_can_meet(before, after),
  )
  proved require kept_quorums

  kept_adopted = tx.keeps_rule(
    "only finance enters the budget, and it is fixed once adopted",
    keeps_adopted_budget(before, after, is_finance),
  )
  proved require kept_adopted
}

fn keeps_organization(before: State, after: State, is_finance: Bool) -> Bool {
  funds = after.funds.all_changes(before.funds, (_, _, now) => is_finance and now is not none)
  departments =
    after.departments.all_changes(before.departments, (_, _, now) => is_finance and now is not none)
  funds and departments
}

fn keeps_years(before: State, after: State) -> Bool {
  after.years.all_changes(before.years, (_, was, now) => {
    later = now else return false
    earlier = was else return later.phase is :draft
    match earlier.phase {
      :draft => true
      :open => later.phase is not :draft and later.policy == earlier.policy
      :closed => later == earlier
    }
  })
}

fn quorums_can_meet(before: State, after: State) -> Bool {
  after.years.all_changes(before.years, (_, was, now) => {
    year = now else return true
    year.phase is :draft or was?.phase != :draft or year.policy.quorum <= after.filled_seats().size
  })
}

fn keeps_adopted_budget(before: State, after: State, is_finance: Bool) -> Bool {
  after.accounts.all_changes(before.accounts, ((year, _), was, now) => {
    match (before.years.get(year)?.phase, was, now) {
      (some(:draft), _, _) => is_finance
      (some(:open), none, some(added)) =>
        added.adopted == 0 and (is_finance or closes(before, after, year - 1))
      (some(:open), some(earlier), some(later)) => later.adopted == earlier.adopted
        and later.fund == earlier.fund
        and later.department == earlier.department
      else => false
    }
  })
}
