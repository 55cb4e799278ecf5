// A tender's panel of evaluators, and their conflicts of interest.
import error
import json { Json }
import server/http { Request, Response, SignedIn, Staff }
import server/saved_state { Tx }
import server/verbs { Verbs }
import ./access
import ./firm_rules
import ./lookups
import ./state { Conflicts, database, firm_of, Firms, State }

const max_panel_size = 20

pub fn add_routes(edit router: http.Router<Text>) {
  router.write("PUT /tenders/:id/panel/:evaluator", appoint)
  router.write("DELETE /tenders/:id/panel/:evaluator", dismiss)
  router.write("POST /tenders/:id/declaration", declare)
}

fn appoint(caller: Staff<Text>, request: Request, id: Str, evaluator: Str) -> Response {
  database.write(request, caller, (state, _) => add_seat(edit state, id, evaluator))
}

pub fn add_seat(edit state: State, id: Str, evaluator_name: Str) -> Response {
  seat = seat_to_change(state, id, evaluator_name)
  if not state.panels.has(seat) {
    if state.people.get(seat.1)?.may_be_seated != some(true) {
      fail error.conflict("an administrator has to approve them first", code: "not_approved")
    }

    if state.panels.count_under(id) >= max_panel_size {
      fail error.conflict("a panel has at most {max_panel_size} evaluators", code: "panel_full")
    }

    state.panels.insert(seat, :appointed)
  }

  http.empty(204)
}

fn dismiss(caller: Staff<Text>, request: Request, id: Str, evaluator: Str) -> Response {
  database.write(request, caller, (state, _) => remove_seat(edit state, id, evaluator))
}

// Their scores go with them, so that every bid is still judged by the same panel.
pub fn remove_seat(edit state: State, id: Str, evaluator_name: Str) -> Response {
  seat = seat_to_change(state, id, evaluator_name)
  if not state.panels.has(seat) { fail error.not_found("they aren't on the panel") }
  state.panels.remove(seat)
  _ = state.scores.remove_range(:under(seat))
  http.empty(204)
}

fn seat_to_change(state: State, tender_id: Str, name: Str) -> (Text, Text) {
  access.require_unawarded(state, tender_id)
  (tender_id, lookups.person(state, :evaluator, name))
}

// The list has no default, so that "no conflicts" has to be said.
data Declaration is Json { conflicts: List<Text> }

// A later declaration adds to the earlier ones. The reply has all of the evaluator's conflicts with
// this tender's bidders, including those that were declared in other tenders, or with another
// of a firm's accounts.
fn declare(
  caller: SignedIn<Text>,
  request: Request,
  id: Str,
  declaration: Declaration,
) -> Response {
  database.write(
    request,
    caller,
    (state, tx) => save_declaration(edit state, edit tx, id, declaration.conflicts),
  )
}

pub fn save_declaration(edit state: State, edit tx: Tx, id: Str, names: [Text]) -> Response {
  // A declaration is never accepted with one of its conflicts left out.
  claim if succeeds {
    every name in names {
      state.id_of(:supplier, name) is some(supplier)
        and firm_rules.is_conflicted(state, old tx.user_id, supplier)
    }
  }

  _ = access.seat(state, access.writer_for(tx), id)
  tx.allow_when_full()  // A full store mustn't keep a conflict from being recorded.
  suppliers = lookups.declared_bidders(state, id, names)
  bidders = state.bidders(id)
  add_conflicts(edit state.conflicts, state.firms, tx.user_id, suppliers, tx.now)
  state.panels.put((id, tx.user_id), :declared)
  conflicts = conflicts_among(state.conflicts, state.firms, tx.user_id, bidders)
  http.json_of(200, Declaration { conflicts: state.names_of(conflicts) })
}

// This and `add_conflicts` take just their tables, so that secrecy.stet needn't follow their loops.
fn conflicts_among(
  conflicts: Conflicts,
  firms: Firms,
  evaluator: Str,
  suppliers: [Text],
) -> List<Text> {
  suppliers.filter(supplier => conflicts.has((evaluator, firm_of(firms, supplier))))
}

fn add_conflicts(
  edit conflicts: Conflicts,
  firms: Firms,
  evaluator: Str,
  suppliers: [Text],
  now: Moment,
) {
  claim every supplier in suppliers {
    conflicts.row((evaluator, firm_rules.firm(firms, supplier))) is not none
  }

  for supplier in suppliers {
    firm = firm_of(firms, supplier)
    if not conflicts.has((evaluator, firm)) { conflicts.insert((evaluator, firm), now) }
  }
}
