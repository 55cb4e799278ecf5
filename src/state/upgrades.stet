// Reads the people whom earlier releases saved.
part of state

// Evaluators who joined before they needed approval all count as approved.
pub Person is store.Row {
  version = 3
  fn upgrade(take old: PersonV2) -> Person {
    Person {
      name: old.name,
      role: old.role,
      may_bid: old.may_bid,
      may_be_seated: old.role is :evaluator,
      position: old.position,
    }
  }
}

data PersonV2 { name: Text, role: Role, may_bid: Bool = false, position: Int = 0 }

// So do suppliers who joined before they needed it.
pub PersonV2 is store.Row {
  version = 2
  fn upgrade(take old: PersonV1) -> PersonV2 {
    PersonV2 { name: old.name, role: old.role, may_bid: old.role is :supplier }
  }
}

data PersonV1 { name: Text, role: Role }
pub PersonV1 is store.Row
