// Who has an account, what they're approved for, and the rules that guard both.
part of state

// What an account is for. It never changes, so nobody can bid with an account and later judge
// with it. An officer has no powers until the administrator approves them.
pub type Role = supplier | evaluator | officer

// Ranks are the sign-in library's roles. Everyone who joins starts at 0. The first administrator
// has `administrator_rank`, and each later one has a higher rank.
pub const officer_rank = 1
pub const administrator_rank = 2

pub data Person {
  name: Text,
  role: Role,
  // A supplier may bid from when an officer approves it until one suspends it.
  may_bid: Bool = false,
  // An evaluator may be given a new seat while an administrator's approval of them stands.
  may_be_seated: Bool = false,
  // The order of joining. Member ids follow the clock, which may be set back, so they only settle
  // the order of those who were saved without a position.
  position: Int = 0,
}

pub data PersonIndexes {
  name: store.Index<Text>,
  suppliers: store.Index<Int>,
  evaluators: store.Index<Int>,
  officers: store.Index<Int>,
}

pub PersonIndexes is store.Indexes<Text, Person> {
  fn add_keys(edit self, _id: Text, person: Person) {
    @name.add_unique(person.name)
    match person.role {
      :supplier => @suppliers.add(person.position)
      :evaluator => @evaluators.add(person.position)
      :officer => @officers.add(person.position)
    }
  }
}

pub fn State.add_person(edit self, id: Str, name: Str, role: Role) {
  @people.insert(id, Person { name, role, position: @people.size() })
}

// Returns the id of whoever has this name, if they have this role.
pub fn State.id_of(self, role: Role, name: Str) -> Text? {
  claim if result is some(id) {
    @people.row(id) is some(person) and person.name == name and person.role == role
  }

  (id, person) = try @people.find(it => it.name, name)
  if person.role == role { id } else { none }
}

// Every id in the other tables is a person's, and people are never removed.
pub fn State.name_of(self, id: Str) -> Text {
  (@people.get(id) else panic("a stored id is a person's")).name
}

pub fn State.names_of(self, ids: [Text]) -> List<Text> { ids.map(id => @name_of(id)).sorted() }

fn guard_people(before: State, after: State, edit tx: Tx) {
  roles_are_fixed = tx.keeps_rule(
    "a name or a role never changes",
    after.people.all_changes(before.people, (_, was, now) => {
      was is none or (was?.name == now?.name and was?.role == now?.role)
    }),
  )
  proved require roles_are_fixed

  officers_approve = tx.keeps_rule(
    "only an officer approves or suspends a supplier",
    tx.role >= officer_rank or after.people.all_changes(before.people, (_, was, now) => {
      (was?.may_bid == some(true)) == (now?.may_bid == some(true))
    }),
  )
  proved require officers_approve

  administrators_approve = tx.keeps_rule(
    "only an administrator changes an evaluator's approval",
    tx.role >= administrator_rank or after.people.all_changes(before.people, (_, was, now) => {
      (was?.may_be_seated == some(true)) == (now?.may_be_seated == some(true))
    }),
  )
  proved require administrators_approve
}
