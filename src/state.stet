// The stored data. Rows are kept in memory, and each change is synced to disk before its response
// is sent. rules.stet has the rules that every change has to follow.
part rules
part rules/people, rules/budget, rules/books, rules/refunds, rules/restrictions, rules/holds
part rules/carrying, rules/transfers, rules/votes, rules/sums

import error
import server/saved_state { Tx }
import server/store
import ./account { Account, AccountKey, Entry, Hold }
import ./older_restrictions
import ./policy { Majority, Policy }
import ./transfer { Transfer, Vote }
import ./values { Code, Dollars, Name, Stamp, Total }

// The role that sign-in gives the administrator, who isn't one of the stored people.
pub const admin_role = 1

pub type Role = department_head | finance_officer | council_member | clerk

// A seat goes by the id of the council member who began it.
pub data Succession { predecessor: Text, seat: Text }

pub data Person {
  name: Name,
  role: Role,
  department: Code? = none,        // Only a head has one.
  token_hash: Text?,               // This is none once they've left.
  succession: Succession? = none,  // A council member without one began their own seat.
}

pub data PersonIndexes { token: store.Index<Text> }

pub PersonIndexes is store.Indexes<Text, Person> {
  fn add_keys(edit self, _id: Text, person: Person) {
    if person.token_hash is some(hash) { @token.add_unique(hash) }
  }
}

pub data Fund { name: Name }

// A department may have accounts in several funds.
pub data Department { name: Name }

// A draft's budget is still being entered. In an open year, an appropriation changes by transfers,
// by what's carried in from the year before, and by what lapses. In a closed one, nothing changes.
pub type Phase = draft | open | closed

pub data Year { phase: Phase, policy: Policy }

pub data HoldIndexes {
  account: store.Index<AccountKey>,
  restriction: store.Index<Text>,   // What remains of the commitments that are under each one.
  carried_from: store.Index<Text>,  // It's unique, which keeps a hold from being carried twice.

  // Only older_restrictions.stet reads the other two. This one adds up what remains of an account's
  // restrictions, of the commitments that are under them, and of those that have carried money.
  restricted_or_carried: store.Index<AccountKey>,

  // This one adds up what remains of just its restrictions, and leaves out the older ones.
  newer_restrictions: store.Index<AccountKey>,
}

pub HoldIndexes is store.Indexes<Text, Hold> {
  fn add_keys(edit self, _id: Text, hold: Hold) {
    @account.add(hold.account)
    if hold.carried_from is some(original) { @carried_from.add_unique(original) }

    cents = hold.remaining.units
    if cents == 0 { return }
    if hold.kind is :commitment(some(restriction)) { @restriction.add_amount(restriction, cents) }

    // The rest matters only for older restrictions.
    if hold.kind is not :commitment(none) or hold.has_carried_money {
      @restricted_or_carried.add_amount(hold.account, cents)
    }

    if hold.kind is :restriction and hold.has_own_money {
      @newer_restrictions.add_amount(hold.account, cents)
    }
  }
}

pub data EntryIndexes { account: store.Index<AccountKey>, expenditure: store.Index<Text> }

pub EntryIndexes is store.Indexes<Text, Entry> {
  fn add_keys(edit self, _id: Text, entry: Entry) {
    @account.add(entry.account)
    if entry.kind is :refund(id) { @expenditure.add_amount(id, entry.amount.units) }
  }
}

pub data TransferIndexes {
  year: store.Index<Int>,
  status: store.Index<(Int, Text)>,
  reverses: store.Index<Text>,
}

pub TransferIndexes is store.Indexes<Text, Transfer> {
  fn add_keys(edit self, _id: Text, transfer: Transfer) {
    @year.add(transfer.year)
    @status.add((transfer.year, transfer.status.name))

    // This keeps a transfer from being reversed twice. A reversal that fails can be tried again.
    if transfer.reverses is some(original) and transfer.status is :pending | :applied {
      @reverses.add_unique(original)
    }
  }
}

pub type State {
  pub people: store.Table<Text, Person, store.InMemory, PersonIndexes> = store.Table(),
  pub funds: store.Table<Text, Fund> = store.Table(),
  pub departments: store.Table<Text, Department> = store.Table(),
  pub years: store.Table<Int, Year> = store.Table(),
  pub accounts: store.Table<AccountKey, Account> = store.Table(),
  pub holds: store.Table<Text, Hold, store.InMemory, HoldIndexes> = store.Table(),
  pub entries: store.Table<Text, Entry, store.InMemory, EntryIndexes> = store.Table(),
  pub transfers: store.Table<Text, Transfer, store.InMemory, TransferIndexes> = store.Table(),
  pub yearly_totals: store.Table<(Int, Text), Total> = store.Table(),  // by year and department
}

pub State is store.Tables

pub const database = saved_state.Database<State>.new()

// Returns none for the administrator, a stranger, or someone who has left.
pub fn State.role_of(self, id: Str) -> Role? {
  // The rules and the routes both call this, so only this claim would notice a mistake in it.
  claim if @people.row(id) is some(person) and person.token_hash is not none {
    result == person.role
  } else {
    result is none
  }

  person = try @people.get(id)
  if person.token_hash is none { none } else { person.role }
}

pub fn State.seat_of(self, member: Str) -> Text {
  @people.get(member)?.succession?.seat else member
}

// The seats that have a member who hasn't been revoked.
pub fn State.filled_seats(self) -> Set<Text> {
  // The rules and the routes both call this, so only this claim would notice a mistake in it.
  claim every seat: Text {
    result.has(seat) == any id: Text { @role_of(id) == :council_member and @seat_of(id) == seat }
  }

  members = @people.all().keys().filter(id => @role_of(id) == :council_member)
  Set.of(members.map(id => @seat_of(id)))
}

// For a key that a stored row gives, or that this change has already looked up.
pub fn State.account(self, key: AccountKey) -> Account {
  @accounts.get(key) else panic("an account that's in use is never removed")
}

pub fn State.hold(self, id: Str) -> Hold { @holds.get(id) else panic("holds are never removed") }

// What remains of the commitments that are under this restriction.
pub fn State.committed_under(self, id: Str) -> Total {
  Dollars.units(@holds.sum_by(it => it.restriction, id))
}

// The sum of this expenditure's refunds.
pub fn State.refunded(self, id: Str) -> Total {
  Dollars.units(@entries.sum_by(it => it.expenditure, id))
}

// For a year that a stored row gives.
pub fn State.year(self, year: Int) -> Year {
  @years.get(year) else panic("years are never removed")
}

// Returns the id of this transfer's pending or applied reversal.
pub fn State.reversal_of(self, id: Str) -> Text? {
  (reversal, _) = try @transfers.find(it => it.reverses, id)
  reversal
}
