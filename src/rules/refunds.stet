// The rules about refunds.
part of state

fn check_refund_rules(before: State, after: State, edit tx: Tx) {
  kept_refunds = tx.keeps_rule(
    "an expenditure's refunds are in its account, and never add up to more than its amount",
    refunds_fit(before, after),
  )
  proved require kept_refunds

  kept_sources =
    tx.keeps_rule("a refund goes back where its money came from", refunds_go_back(before, after))
  proved require kept_sources
}

fn refunds_fit(before: State, after: State) -> Bool {
  after.entries.all_changes(before.entries, (_, _, now) => {
    refund = now else return true
    :refund(id) = refund.kind else return true
    added = after.entries.total_change(before.entries, entry => {
      if entry.kind is :refund(other) and other == id { entry.amount.units } else { 0 }
    })

    before.entries.get(id) is some(paid)
      and paid.kind is :expenditure
      and paid.account == refund.account
      and before.refunded(id).units + added <= paid.amount.units
  })
}

fn refunds_go_back(before: State, after: State) -> Bool {
  after.entries.all_changes(before.entries, (_, _, now) => {
    refund = now else return true
    :refund(id) = refund.kind else return true
    source = before.entries.get(id)?.hold else return refund.hold is none
    refilled = refund.hold else return false
    if not is_restricted_since(before, source, id) { return refilled == source }
    not before.holds.has(refilled)
      and before.holds.get(source) is some(contract)
      and after.holds.get(refilled) is some(added)
      and added.kind is :commitment(none)
      and added.description == contract.description
      and added.has_carried_money == contract.has_carried_money
      and added.amount.units == cents_refunded_to(before, after, refilled)
  })
}

// Whether this contract came under its restriction after that entry was recorded.
fn is_restricted_since(state: State, contract: Str, entry: Str) -> Bool {
  restriction_behind(state, contract) is some(id)
    and state.holds.get(id)?.has_own_money == true
    and entry < id
}

fn cents_refunded_to(before: State, after: State, hold: Str) -> i128 {
  after.entries.total_change(before.entries, entry => {
    if entry.kind is :refund(_) and entry.hold == hold { entry.amount.units } else { 0 }
  })
}

// What this change refunds of the account's expenditures that named no hold.
fn free_cents_refunded(before: State, after: State, key: AccountKey) -> i128 {
  after.entries.total_change(before.entries, entry => {
    counts = entry.account == key
      and entry.kind is :refund(id)
      and before.entries.get(id) is some(paid)
      and paid.hold is none
    if counts { entry.amount.units } else { 0 }
  })
}
