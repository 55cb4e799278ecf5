// Signing up and signing in. Accounts can't be deleted, since a tender's records have to last.
import error
import json { Json }
import settings
import server/account
import server/http { Anyone, Created, NoLimit, Reply, Request, Response, SignedIn, Staff }
import server/members
import server/saved_state { Draft }
import server/verbs { Verbs }
import ./state { administrator_rank, database, officer_rank, Role, State }
import ./paging { PageQuery }

pub fn add_routes(edit router: http.Router<Text>) {
  router.write("POST /logout", log_out)
  router.read("GET /officers", list_officers)
  router.write("PUT /officers/:name", approve_officer)
  router.write("DELETE /officers/:name", dismiss_officer)

  // These hash a password, so they get a longer time limit.
  router.with(members.slow, group => {
    group.write("POST /join", join)
    group.write("POST /login", log_in)
    group.write("POST /password", change_password)
  })
}

data Application is Json { name: Text, password: account.Password, role: Role }
data Joined is Json { name: Text, role: Role }

// server/members limits the rate of sign-ups and logins itself.
fn join(_: Anyone<NoLimit>, request: Request, form: Application) -> Response {
  login = members.Login(form.name, form.password)
  members.sign_up_and_log_in(request, login, database, (Draft { state, .. }, member) => {
    state.add_person(member.id, member.name, form.role)
    Created(Joined { name: member.name, role: form.role }).respond()
  })
}

fn log_in(_: Anyone<NoLimit>, request: Request) -> Response {
  members.log_in_by_name(request, database)
}

fn log_out(caller: SignedIn<Text>, request: Request) -> Response {
  members.log_out(request, caller, database)
}

data PasswordChange is Json { old_password: account.Password, new_password: account.Password }

// server/members ends all of the caller's sessions, and adds a new one's token to the reply.
fn change_password(caller: SignedIn<Text>, request: Request, form: PasswordChange) -> Response {
  members.new_password(
    request,
    caller,
    form.old_password,
    form.new_password,
    database,
    (_, member) => { member.to_response() },
  )
}

// An administrator is an officer who also approves the other officers. A new one outranks everyone,
// and so can dismiss any earlier one.
pub fn add_administrator() {
  // The library would warn of one who is in office, since they're below the new rank.
  if settings.text("ADMIN_NAME") is some(name)
      and database.members().by_name(name) is some(member)
      and member.role >= administrator_rank {
    return
  }

  highest_rank = database.members().list().items.map(member => member.role).max() else 0
  members.add_admin_from_env_with(
    "ADMIN_NAME",
    "ADMIN_PASSWORD",
    database,
    role: max(administrator_rank, highest_rank + 1),
    (draft, admin) => draft.state.add_person(admin.id, admin.name, :officer),
  )
}

data Officer { name: Text, approved: Bool, administrator: Bool }
pub data Officers is Json { officers: List<Officer>, next: Text? }

fn list_officers(_: Staff<Text>, query: PageQuery) -> Officers {
  // The members are read second, so that they include everyone in the state.
  state = database.state()
  officers_reply(state, database.members(), query)
}

// Every administrator, past or present, was added with the role of an officer.
pub fn officers_reply(state: State, ranks: members.Members, query: PageQuery) -> Officers {
  newest_first = state.people.all_by(it => it.officers).reversed()
  page = newest_first.page(query.from, query.limit, (id, person) => {
    rank = (ranks.get(id) else panic("every person is a member")).role
    Officer {
      name: person.name,
      approved: rank >= officer_rank,
      administrator: rank >= administrator_rank,
    }
  })

  Officers { officers: page.items, next: page.next }
}

fn approve_officer(caller: Staff<Text>, request: Request, name: Str) -> Response {
  set_rank(caller, request, name, officer_rank)
}

fn dismiss_officer(caller: Staff<Text>, request: Request, name: Str) -> Response {
  set_rank(caller, request, name, 0)
}

fn set_rank(caller: Staff<Text>, request: Request, name: Str, rank: Int) -> Response {
  if caller.role < administrator_rank { fail error.forbidden("only the administrator may do this") }
  database.write(request, caller, (state, tx) => {
    id = state.id_of(:officer, name) else fail error.not_found("no officer has that name")

    // Approving an administrator as an officer would demote them.
    if rank == officer_rank
        and tx.members.get(id) is some(member)
        and member.role >= administrator_rank {
      fail error.forbidden("they're an administrator", code: "outranked")
    }

    members.set_role(edit tx, id, rank, members.as_staff(caller), database)
    http.empty(204)
  })
}
