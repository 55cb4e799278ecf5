// The stored data, and the rules that every change to it has to pass.
import server/saved_state { Tx }
import server/store

// What an account is for. It never changes, so nobody can bid with an account and later judge
// with it. An officer has no powers until the administrator approves them.
pub type Role = supplier | evaluator | officer

pub data Person { name: Text, role: Role }

pub type State {
  pub people: store.Table<Text, Person> = store.Table(),  // by member id
}

pub State is store.Tables

pub const database = saved_state.Database<State>.new()

pub State is saved_state.Stored {
  keeps_members = true

  fn rules(before: State, after: State, edit tx: Tx) {
    // A new table won't compile until it's listed here.
    State { people } = after

    kept_roles =
      tx.keeps_rule("a role never changes", people.all_old_rows(before.people, _ => false))
    proved require kept_roles
  }
}
