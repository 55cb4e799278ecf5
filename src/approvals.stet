// Approving and listing suppliers, evaluators and officers. Anyone can join in any of those roles,
// but can't act in it until they're approved. An approval covers every tender.
import error
import json { Json }
import server/http { Request, Response, Staff }
import server/members
import server/saved_state { Tx }
import server/store
import server/verbs { Verbs }
import ./access
import ./lookups
import ./paging { PageQuery }
import ./state { administrator_rank, database, officer_rank, Person, Role, State }

pub fn add_routes(edit router: http.Router<Text>) {
  claim before http.Router.adds(_, route, _) { route.entry is :staff }

  router.read("GET /suppliers", list_suppliers)
  router.write("PUT /suppliers/:name", approve_supplier)
  router.write("DELETE /suppliers/:name", suspend_supplier)
  router.read("GET /evaluators", list_evaluators)
  router.write("PUT /evaluators/:name", approve_evaluator)
  router.write("DELETE /evaluators/:name", revoke_evaluator)
  router.read("GET /officers", list_officers)
  router.write("PUT /officers/:name", approve_officer)
  router.write("DELETE /officers/:name", dismiss_officer)
}

// The approvals that are kept in a Person. An officer's is their rank, which the sign-in keeps.
pub table Approval | role: Role {
  to_bid           | :supplier
  to_be_seated     | :evaluator
}

fn approve_supplier(caller: Staff<Text>, request: Request, name: Str) -> Response {
  write_approval(caller, request, name, :to_bid, is_given: true)
}

fn suspend_supplier(caller: Staff<Text>, request: Request, name: Str) -> Response {
  write_approval(caller, request, name, :to_bid, is_given: false)
}

fn approve_evaluator(caller: Staff<Text>, request: Request, name: Str) -> Response {
  write_approval(caller, request, name, :to_be_seated, is_given: true)
}

fn revoke_evaluator(caller: Staff<Text>, request: Request, name: Str) -> Response {
  write_approval(caller, request, name, :to_be_seated, is_given: false)
}

fn write_approval(
  caller: Staff<Text>,
  request: Request,
  name: Str,
  approval: Approval,
  is_given: Bool,
) -> Response {
  database.write(request, caller, (state, tx) => {
    set_approval(edit state, tx, name, approval, is_given)
  })
}

pub fn set_approval(
  edit state: State,
  tx: Tx,
  name: Str,
  approval: Approval,
  is_given: Bool,
) -> Response {
  // Bids that are already lodged stand, and so do seats that are held, with their marks.
  claim identical(state, State { ..old state, people: state.people })
  claim if succeeds and approval is :to_bid {
    (old state).id_of(:supplier, name) is some(supplier)
      and state.people.row(supplier)?.may_bid == some(is_given)
      and state.people.differs_only_at((old state).people, supplier)
  }

  claim if succeeds and approval is :to_be_seated {
    tx.role >= administrator_rank
      and (old state).id_of(:evaluator, name) is some(evaluator)
      and state.people.row(evaluator)?.may_be_seated == some(is_given)
      and state.people.differs_only_at((old state).people, evaluator)
  }

  // Officers pick the panels, so someone else has to approve who may sit on them.
  if approval is :to_be_seated { access.require_administrator(tx.role) }
  id = lookups.person(state, approval.role, name)
  _ = state.people.update(id, person => match approval {
    :to_bid => person.may_bid = is_given
    :to_be_seated => person.may_be_seated = is_given
  })

  http.empty(204)
}

fn approve_officer(caller: Staff<Text>, request: Request, name: Str) -> Response {
  set_rank(caller, request, name, officer_rank)
}

fn dismiss_officer(caller: Staff<Text>, request: Request, name: Str) -> Response {
  set_rank(caller, request, name, 0)
}

fn set_rank(caller: Staff<Text>, request: Request, name: Str, rank: Int) -> Response {
  // This comes before the write, so a former administrator who repeats an idempotency key gets 403.
  access.require_administrator(caller.role)
  database.write(request, caller, (state, tx) => {
    id = lookups.person(state, :officer, name)

    // Approving an administrator as an officer would demote them.
    if rank == officer_rank
        and tx.members.get(id) is some(member)
        and member.role >= administrator_rank {
      fail error.forbidden("they're an administrator", code: "outranked")
    }

    members.set_role(edit tx, id, rank, members.as_staff(caller), database)
    http.empty(204)
  })
}

// Only an officer's listing has `administrator`.
data Listing { name: Text, approved: Bool, administrator: Bool? = none }

fn newest_first(
  state: State,
  role: Role,
  query: PageQuery,
  listing: fn(Str, Person) -> Listing,
) -> store.Page<Listing> {
  in_order_of_joining = match role {
    :supplier => state.people.all_by(it => it.suppliers)
    :evaluator => state.people.all_by(it => it.evaluators)
    :officer => state.people.all_by(it => it.officers)
  }

  in_order_of_joining.reversed().page(query.from, query.limit, (id, person) => listing(id, person))
}

pub data Suppliers is Json { suppliers: List<Listing>, next: Text? }

fn list_suppliers(_: Staff<Text>, request: Request, query: PageQuery) -> Suppliers {
  database.read(request, state => suppliers_reply(state, query))
}

pub fn suppliers_reply(state: State, query: PageQuery) -> Suppliers {
  page = newest_first(state, :supplier, query, (_, person) => {
    Listing { name: person.name, approved: person.may_bid }
  })

  Suppliers { suppliers: page.items, next: page.next }
}

pub data Evaluators is Json { evaluators: List<Listing>, next: Text? }

fn list_evaluators(_: Staff<Text>, request: Request, query: PageQuery) -> Evaluators {
  database.read(request, state => evaluators_reply(state, query))
}

pub fn evaluators_reply(state: State, query: PageQuery) -> Evaluators {
  page = newest_first(state, :evaluator, query, (_, person) => {
    Listing { name: person.name, approved: person.may_be_seated }
  })

  Evaluators { evaluators: page.items, next: page.next }
}

pub data Officers is Json { officers: List<Listing>, next: Text? }

fn list_officers(_: Staff<Text>, query: PageQuery) -> Officers {
  // The members are read second, so that they include everyone in the state.
  state = database.state()
  officers_reply(state, database.members(), query)
}

// Every administrator, past or present, was added with the role of an officer.
pub fn officers_reply(state: State, ranks: members.Members, query: PageQuery) -> Officers {
  page = newest_first(state, :officer, query, (id, person) => {
    rank = (ranks.get(id) else panic("every person is a member")).role
    Listing {
      name: person.name,
      approved: rank >= officer_rank,
      administrator: rank >= administrator_rank,
    }
  })

  Officers { officers: page.items, next: page.next }
}
