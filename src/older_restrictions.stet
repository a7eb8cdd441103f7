// What matters only for data that an earlier version saved. A restriction from before they could
// name a contract may cover money that's also committed, so an account's holds may claim more than
// it has. In an account with no older restriction, the limits here never lower an amount.
import ./account { Account, AccountKey, Hold }
import ./state { State }
import ./values { Dollars, Total }

pub fn is_older(restriction: Hold) -> Bool { not restriction.has_own_money }

// How much of this restriction can be spent or committed. An older one may cover a contract, so it
// has only the money that the others leave it.
pub fn usable(state: State, key: AccountKey, id: Str, restriction: Hold) -> Dollars {
  left = state.account(key).uncommitted() - restricted_ahead_of(state, key, id)
  left.clamp(0, restriction.remaining)
}

// How much of `offered` a new restriction can have. An older one may be covering a contract that it
// doesn't name, and no money is restricted twice. They have no call on carried money.
pub fn restrictable(
  state: State,
  key: AccountKey,
  account: Account,
  offered: Dollars,
  is_carried: Bool,
) -> Dollars {
  if is_carried { return offered }
  unclaimed = account.appropriation() - account.spent - restricted_or_carried(state, key)
  min(offered, max(unclaimed, 0))
}

// The rest of this file is sums, which rules/restrictions.stet uses too.

// What remains of the account's restrictions, of the commitments that are under them, and of its
// carried ones. An older restriction can't be covering any of those commitments.
pub fn restricted_or_carried(state: State, key: AccountKey) -> Total {
  Dollars.units(state.holds.sum_by(it => it.restricted_or_carried, key))
}

// What this restriction has to leave for the account's others. The newer ones come first, and the
// older ones share the rest in the order that they were recorded.
pub fn restricted_ahead_of(state: State, key: AccountKey, id: Str) -> Total {
  newer = Dollars.units(state.holds.sum_by(it => it.newer_restrictions, key))
  if state.holds.get(id) is some(own) and not is_older(own) { return newer - own.remaining }
  newer + older_ones_before(state, key, id)
}

fn older_ones_before(state: State, key: AccountKey, id: Str) -> Total {
  var total: Total = 0
  for row in state.holds.all_with_key(it => it.restricted_or_carried, key).before(id) {
    hold = row.value()
    if hold.kind is :restriction and is_older(hold) { total += hold.remaining }
  }

  total
}
