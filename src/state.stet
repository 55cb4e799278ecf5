// The stored data, and the rules that every change to it has to pass.
import error
import server/saved_state { Tx }
import server/store
import ./terms { Terms }

// What an account is for. It never changes, so nobody can bid with an account and later judge
// with it. An officer has no powers until the administrator approves them.
pub type Role = supplier | evaluator | officer

// Ranks are the sign-in library's roles. Everyone starts at 0.
pub const officer_rank = 1
pub const administrator_rank = 2

pub data Person { name: Text, role: Role }

data PersonIndexes { name: store.Index<Text> }

PersonIndexes is store.Indexes<Text, Person> {
  fn add_keys(edit self, _id: Text, person: Person) { @name.add_unique(person.name) }
}

pub type Stage = bidding | evaluating | awarded

pub data Tender { terms: Terms, published_by: Text, published_at: Moment, stage: Stage }

pub type State {
  // By member id.
  pub people: store.Table<Text, Person, store.InMemory, PersonIndexes> = store.Table(),
  pub tenders: store.Table<Text, Tender> = store.Table(),
}

pub State is store.Tables

pub const database = saved_state.Database<State>.new()

// Returns the id of whoever has this name, if they have this role.
pub fn State.id_of(self, role: Role, name: Str) -> Text? {
  (id, person) = try @people.find(it => it.name, name)
  if person.role == role { id } else { none }
}

pub fn State.tender(self, id: Str) -> Tender { error.found(@tenders.get(id)) }

pub State is saved_state.Stored {
  keeps_members = true

  fn rules(before: State, after: State, edit tx: Tx) {
    // A new table won't compile until it's listed here.
    State { people, tenders } = after

    kept_roles =
      tx.keeps_rule("a role never changes", people.all_old_rows(before.people, _ => false))
    proved require kept_roles

    terms_are_fixed = tenders.all_changes(before.tenders, (_, was, now) => {
      was is none or was?.terms == now?.terms
    })

    kept_terms = tx.keeps_rule("published terms never change", terms_are_fixed)
    proved require kept_terms
  }
}
