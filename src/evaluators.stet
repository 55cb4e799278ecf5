// Approving and listing evaluators. Officers pick the panels, so only an administrator approves.
import error
import json { Json }
import server/http { Request, Response, Staff }
import server/saved_state { Tx }
import server/verbs { Verbs }
import ./access
import ./state { administrator_rank, database, State }
import ./paging { PageQuery }

pub fn add_routes(edit router: http.Router<Text>) {
  claim before http.Router.adds(_, route, _) { route.entry is :staff }

  router.read("GET /evaluators", list)
  router.write("PUT /evaluators/:name", approve)
  router.write("DELETE /evaluators/:name", revoke)
}

fn approve(caller: Staff<Text>, request: Request, name: Str) -> Response {
  database.write(request, caller, (state, tx) => set_approval(edit state, tx, name, true))
}

fn revoke(caller: Staff<Text>, request: Request, name: Str) -> Response {
  database.write(request, caller, (state, tx) => set_approval(edit state, tx, name, false))
}

pub fn set_approval(edit state: State, tx: Tx, name: Str, is_approved: Bool) -> Response {
  // Seats that are already held stand, with their marks.
  claim identical(state, State { ..old state, people: state.people })
  claim if succeeds {
    tx.role >= administrator_rank
      and (old state).id_of(:evaluator, name) is some(evaluator)
      and state.people.row(evaluator)?.may_be_seated == some(is_approved)
      and state.people.differs_only_at((old state).people, evaluator)
  }

  access.require_administrator(tx)
  id = state.id_of(:evaluator, name) else fail error.not_found("no evaluator has that name")
  _ = state.people.update(id, person => person.may_be_seated = is_approved)
  http.empty(204)
}

data Listing { name: Text, approved: Bool }
pub data Listings is Json { evaluators: List<Listing>, next: Text? }

fn list(_: Staff<Text>, request: Request, query: PageQuery) -> Listings {
  database.read(request, state => list_reply(state, query))
}

pub fn list_reply(state: State, query: PageQuery) -> Listings {
  newest_first = state.people.all_by(it => it.evaluators).reversed()
  page = newest_first.page(query.from, query.limit, (_, person) => {
    Listing { name: person.name, approved: person.may_be_seated }
  })

  Listings { evaluators: page.items, next: page.next }
}
