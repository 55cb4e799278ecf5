// Turns a name in a request into the id that the tables and access.stet use. Routes refuse an
// unknown name in different words, which clients can see, so each refusal has its function here.
import error
import ./state { Role, State }

// For a route about the person, or about their seat on a panel.
pub fn person(state: State, role: Role, name: Str) -> Text {
  state.id_of(role, name) else fail error.not_found("no {role} has that name")
}

// For a route that reads or scores a bid. It doesn't look for the bid, which may be sealed, and its
// refusal is the one that a missing bid gets.
pub fn supplier(state: State, name: Str) -> Text { error.found(state.id_of(:supplier, name)) }

// For an exclusion or a reinstatement. It shows who has bid, so only call it after closing.
pub fn bidder(state: State, tender_id: Str, name: Str) -> Text {
  find_bidder(state, tender_id, name)
    else fail error.not_found("nobody of that name has a bid here")
}

// For the names in a declaration of conflicts. It shows who has bid too.
pub fn declared_bidders(state: State, tender_id: Str, names: [Text]) -> List<Text> {
  names.map(name => {
    find_bidder(state, tender_id, name) else fail error.with_field(
      error.bad_request("names someone who has no bid here"),
      "conflicts",
    )
  })
}

fn find_bidder(state: State, tender_id: Str, name: Str) -> Text? {
  supplier_id = try state.id_of(:supplier, name)
  if state.bids.has((tender_id, supplier_id)) { supplier_id } else { none }
}
