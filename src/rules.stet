// The rules that run after every change, whichever route made it. A change that breaks one isn't
// saved. Those with a `proved require` are also proved for every route. Each subject has a file in
// rules/, which lists its rules at the top. The first rule that a change breaks is the one that's
// logged, and the rules' tests rely on that order.
//
// They don't call the routes' helpers on purpose, since a slip in one would then be in both. They
// do share the sums of restricted and refunded money in state.stet and older_restrictions.stet,
// which the scenario tests check.
part of state

pub State is saved_state.Stored {
  fn rules(before: State, after: State, edit tx: Tx) {
    // A new table won't compile until it's listed here. Give it a rule.
    State {
      people: _,
      funds: _,
      departments: _,
      years: _,
      accounts: _,
      holds: _,
      entries: _,
      transfers: _,
      yearly_totals: _,
    } = after

    is_close = closes_a_year(before, after)
    check_people_rules(before, after, edit tx)
    check_budget_rules(before, after, edit tx)
    check_book_rules(before, after, edit tx)
    check_refund_rules(before, after, edit tx)
    check_restriction_rules(before, after, edit tx, is_close)
    check_hold_rules(before, after, edit tx, is_close)
    check_carrying_rules(before, after, edit tx, is_close)
    check_transfer_rules(before, after, edit tx)
    check_vote_rules(before, after, edit tx)

    // The rules that add up rows are proved in the form that rules/sums.stet gives them.
    if not tx.skips_proof {
      proved require every key: AccountKey { follows_holds(before, after, key) }
      proved require every key: AccountKey { follows_expenditures(before, after, key) }
      proved require every key: AccountKey { follows_transfers(before, after, key) }
      proved require every key: (Int, Text) { yearly_total_follows(before, after, key) }
      proved require transfers_balance(before, after)
      proved require carries_balance(before, after)
    }
  }

  // A token may be revoked after its request has signed in, and before that request's change.
  fn check_caller(self, user: saved_state.AppUser, _now: Moment) {
    hash = user.key_hash else return
    if @people.get(user.id)?.token_hash != hash { fail error.new(401, code: "token_revoked") }
  }
}

fn closes(before: State, after: State, year: Int) -> Bool {
  before.years.get(year)?.phase == :open and after.years.get(year)?.phase == :closed
}

fn closes_a_year(before: State, after: State) -> Bool {
  not after.years.all_changes(before.years, (year, _, _) => not closes(before, after, year))
}

fn is_true_stamp(stamp: Stamp, tx: Tx) -> Bool { stamp.by == tx.user_id and stamp.at == tx.now }

fn tied_up(account: Account) -> Dollars { account.spent + account.committed + account.restricted }
