// The stored data. Rows are kept in memory, and each change is synced to disk before its response
// is sent. rules.stet has the rules that every change has to follow.
part rules

import error
import server/saved_state { Tx }
import server/store
import ./values { Name }

// The role that sign-in gives the administrator, who isn't one of the stored people.
pub const admin_role = 1

pub type Role = finance_officer | council_member | clerk

pub data Person {
  name: Name,
  role: Role,
  token_hash: Text?,  // This is none once they've left.
}

pub data PersonIndexes { token: store.Index<Text> }

pub PersonIndexes is store.Indexes<Text, Person> {
  fn add_keys(edit self, _id: Text, person: Person) {
    if person.token_hash is some(hash) { @token.add_unique(hash) }
  }
}

pub type State {
  pub people: store.Table<Text, Person, store.InMemory, PersonIndexes> = store.Table(),
}

pub State is store.Tables

pub const database = saved_state.Database<State>.new()

pub State is saved_state.Stored {
  fn rules(before: State, after: State, edit tx: Tx) {
    // A new table won't compile until it's listed here. Give it a rule in rules.stet.
    State { people: _ } = after

    people_rules(before, after, edit tx)
  }

  // A token may be revoked after its request has signed in, and before that request's change.
  fn check_caller(self, user: saved_state.AppUser, _now: Moment) {
    hash = user.key_hash else return
    if @people.get(user.id)?.token_hash != hash { fail error.new(401, code: "token_revoked") }
  }
}
