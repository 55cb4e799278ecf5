// A service that runs sealed tenders. NOTES.md lists the rules that must always hold.

import cores
import settings
import system
import server/auth
import server/config
import server/http
import server/members
import server/private_rows
import server/saved_state
import server/slots
import ./access
import ./accounts
import ./approvals
import ./awards
import ./bids
import ./exclusions
import ./firms
import ./panels
import ./policy
import ./records
import ./scores
import ./search
import ./secrecy
import ./state { database, officer_rank }
import ./tenders

// These are the only ways to look inside a private row, whichever route tries.
claim never uses private_rows.read_as except [
  access.own_bid,
  access.opened_bid,
  access.proposals,
  access.own_scorecard,
  access.counted_scorecards,
  access.exclusion_reason,
  access.debrief,
]

// A search can take minutes, so whichever route starts one has to wait for its turn.
claim before search.best_award(_, _) inside slots.run_when_free { true }

fn add_routes(edit router: http.Router<Text>) {
  accounts.add_routes(edit router)
  approvals.add_routes(edit router)
  firms.add_routes(edit router)
  records.add_routes(edit router)
  tenders.add_routes(edit router)
  bids.add_routes(edit router)
  panels.add_routes(edit router)
  scores.add_routes(edit router)
  exclusions.add_routes(edit router)
  awards.add_routes(edit router)
  router.health("/healthz", () => true)
}

fn sign_in(request: http.SignInRequest) -> auth.SignIn<Text> {
  members.identify_caller(request, database.members())
}

pub fn main() {
  system.private_file_modes()  // so that this machine's other users can't read the bids
  host = settings.host("HOST") else "127.0.0.1"
  port = settings.port("PORT") else 8080
  operator_policy = policy.from_settings()
  http_config = http.Config { max_body: 1 << 20, logged_params: ["id"], staff_role: officer_rank }

  // Check the settings first, since opening the data may upgrade it, and that can't be undone.
  http_config.validate(host)
  with settings.Given = settings.give(operator_policy),
      saved_state.Store = database.open(),
      slots.Slots = slots.SlotTable.new() {
    accounts.add_administrator()
    cores.each(config.core_count(port), _ => {
      http.serve(
        host,
        port,
        http_config,
        sign_in,
        http.coded_errors,
        add_routes,
        store: database.upkeep(),
      )
    })
  }
}
