// The stored data. Rows are kept in memory, and each change is synced to disk before its response
// is sent. rules.stet has the rules that every change has to follow.
part rules

import error
import server/saved_state { Tx }
import server/store
import ./values { Name }

// The role that sign-in gives the administrator, who isn't one of the stored people.
pub const admin_role = 1

pub type Role = finance_officer | council_member | clerk

pub data Person {
  name: Name,
  role: Role,
  token_hash: Text?,  // This is none once they've left.
}

pub data PersonIndexes { token: store.Index<Text> }

pub PersonIndexes is store.Indexes<Text, Person> {
  fn add_keys(edit self, _id: Text, person: Person) {
    if person.token_hash is some(hash) { @token.add_unique(hash) }
  }
}

pub type State {
  pub people: store.Table<Text, Person, store.InMemory, PersonIndexes> = store.Table(),
}

pub State is store.Tables

pub const database = saved_state.Database<State>.new()
