// A supplier's record: what it has bid for, been excluded from and won.
import error
import json { Json }
import server/http { Request, SignedIn }
import server/verbs { Verbs }
import ./access { Viewer }
import ./state { database, State }

pub fn add_routes(edit router: http.Router<Text>) { router.read("GET /suppliers/:name", show) }

pub data Record is Json { name: Text, approved: Bool }

fn show(caller: SignedIn<Text>, request: Request, name: Str) -> Record {
  database.read(request, state => record_reply(state, access.viewer_for(caller), name))
}

pub fn record_reply(state: State, viewer: Viewer, name: Str) -> Record {
  access.require_own_or_officer(state, viewer, name)
  supplier = state.id_of(:supplier, name) else fail error.not_found("no supplier has that name")
  person = error.found(state.people.get(supplier))
  Record { name: person.name, approved: person.may_bid }
}
