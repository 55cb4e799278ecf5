// Approving, suspending and listing suppliers. An approval covers every tender.
import error
import json { Json }
import server/http { Request, Response, Staff }
import server/verbs { Verbs }
import ./state { database, State }
import ./paging { PageQuery }

pub fn add_routes(edit router: http.Router<Text>) {
  claim before http.Router.adds(_, route, _) { route.entry is :staff }

  router.read("GET /suppliers", list)
  router.write("PUT /suppliers/:name", approve)
  router.write("DELETE /suppliers/:name", suspend)
}

fn approve(caller: Staff<Text>, request: Request, name: Str) -> Response {
  database.write(request, caller, (state, _) => set_approval(edit state, name, may_bid: true))
}

fn suspend(caller: Staff<Text>, request: Request, name: Str) -> Response {
  database.write(request, caller, (state, _) => set_approval(edit state, name, may_bid: false))
}

pub fn set_approval(edit state: State, name: Str, may_bid: Bool) -> Response {
  // No bid changes, and nor does anything else in a tender.
  claim identical(state, State { ..old state, people: state.people })
  claim if succeeds {
    (old state).id_of(:supplier, name) is some(supplier)
      and state.people.row(supplier)?.may_bid == some(may_bid)
      and state.people.differs_only_at((old state).people, supplier)
  }

  id = state.id_of(:supplier, name) else fail error.not_found("no supplier has that name")
  _ = state.people.update(id, person => person.may_bid = may_bid)
  http.empty(204)
}

data Listing { name: Text, approved: Bool }
pub data Listings is Json { suppliers: List<Listing>, next: Text? }

fn list(_: Staff<Text>, request: Request, query: PageQuery) -> Listings {
  database.read(request, state => list_reply(state, query))
}

pub fn list_reply(state: State, query: PageQuery) -> Listings {
  newest_first = state.people.all_by(it => it.suppliers).reversed()
  page = newest_first.page(query.from, query.limit, (_, person) => {
    Listing { name: person.name, approved: person.may_bid }
  })

  Listings { suppliers: page.items, next: page.next }
}
