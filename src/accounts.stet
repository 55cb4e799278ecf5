// Signing up and signing in. Accounts can't be deleted, since a tender's records have to last.
import json { Json }
import settings
import server/account
import server/http { Anyone, Created, NoLimit, Reply, Request, Response, SignedIn }
import server/members
import server/saved_state { Draft }
import server/verbs { Verbs }
import ./state { administrator_rank, database, Role }

pub fn add_routes(edit router: http.Router<Text>) {
  router.write("POST /logout", log_out)

  // These hash a password, so they get a longer time limit.
  router.with(members.slow, group => {
    group.write("POST /join", join)
    group.write("POST /login", log_in)
    group.write("POST /password", change_password)
  })
}

data Application is Json { name: Text, password: account.Password, role: Role }
data Joined is Json { name: Text, role: Role }

// server/members limits the rate of sign-ups and logins itself.
fn join(_: Anyone<NoLimit>, request: Request, form: Application) -> Response {
  login = members.Login(form.name, form.password)
  members.sign_up_and_log_in(request, login, database, (Draft { state, .. }, member) => {
    state.add_person(member.id, member.name, form.role)
    Created(Joined { name: member.name, role: form.role }).respond()
  })
}

fn log_in(_: Anyone<NoLimit>, request: Request) -> Response {
  members.log_in_by_name(request, database)
}

fn log_out(caller: SignedIn<Text>, request: Request) -> Response {
  members.log_out(request, caller, database)
}

data PasswordChange is Json { old_password: account.Password, new_password: account.Password }

// server/members ends all of the caller's sessions, and adds a new one's token to the reply.
fn change_password(caller: SignedIn<Text>, request: Request, form: PasswordChange) -> Response {
  members.new_password(
    request,
    caller,
    form.old_password,
    form.new_password,
    database,
    (_, member) => { member.to_response() },
  )
}

// An administrator is an officer who also approves the other officers. A new one outranks everyone,
// and so can dismiss any earlier one.
pub fn add_administrator() {
  // The library would warn of one who is in office, since they're below the new rank.
  if settings.text("ADMIN_NAME") is some(name)
      and database.members().by_name(name) is some(member)
      and member.role >= administrator_rank {
    return
  }

  highest_rank = database.members().list().items.map(member => member.role).max() else 0
  members.add_admin_from_env_with(
    "ADMIN_NAME",
    "ADMIN_PASSWORD",
    database,
    role: max(administrator_rank, highest_rank + 1),
    (draft, admin) => draft.state.add_person(admin.id, admin.name, :officer),
  )
}
