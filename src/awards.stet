// Making the award, announcing it and explaining it.
import error
import json { Json }
import server/http { Anyone, Request, Response, SignedIn, Staff }
import server/private_rows { Private }
import server/slots
import server/verbs { Verbs }
import ./access { Viewer }
import ./contest { Decision }
import ./contest_rules
import ./debrief_rules
import ./debriefs { DebriefView }
import ./lookups
import ./state { Award, database, State }

const time_limit = 10m

pub fn add_routes(edit router: http.Router<Text>) {
  router.read("GET /tenders/:id/award", show)
  router.read("GET /tenders/:id/bids/:supplier/debrief", show_debrief)
  router.with(http.Options { time_limit, cpu: 60s }, group => {
    group.write("POST /tenders/:id/award", make)
  })
}

// A tender's requests take turns, so that a repeat waits for the first one's award, and doesn't
// slow it down with a search of its own.
fn make(caller: Staff<Text>, request: Request, id: Str) -> Response {
  slots.run_when_free("award {id}", () => 1, time_limit, () => search_and_save(caller, request, id))
    else fail error.unavailable()
}

// The search can be long, so it runs before the change, which then checks that nothing has moved.
// Asking again returns the award that was made.
fn search_and_save(caller: Staff<Text>, request: Request, id: Str) -> Response {
  if database.state().awards.has(id) { return http.json_of(200, notice(database.state(), id)) }

  officer = access.viewer_for(http.caller_of_staff(caller))
  judged = database.read(request, state => contest.gather(state, officer, id))
  decision = request.compute(() => contest.decide(judged))
  database.write(request, caller, (state, tx) => {
    spec before = state
    if state.awards.has(id) { return http.json_of(200, notice(state, id)) }
    if contest.gather(state, access.writer_for(tx), id) != decision.judged {
      fail error.conflict(
        "the scores or the exclusions changed during the search, so ask again",
        code: "scores_changed",
      )
    }

    save_debriefs(edit state, id, decision)
    var tender = state.tender(id)
    tender.stage = :awarded
    state.tenders.put(id, tender)
    winners = decision.winners()
    state.awards.insert(id, Award { winners, made_by: tx.user_id, made_at: tx.now })

    // `State.rules` requires these of any change that saves an award.
    prove state.awards.row(id) is some(award)
      and contest_rules.is_right_award(before, state, id, award.winners)

    prove contest_rules.has_right_awards(before, state)
    http.json_of(201, notice(state, id))
  })
}

fn save_debriefs(edit state: State, tender_id: Str, decision: Decision) {
  claim every at, contender in decision.judged.contenders {
    debrief_rules.is_debriefed(state, tender_id, contender, decision.shares[at])
  }

  for at, contender in decision.judged.contenders {
    invariant every done in 0..at {
      debrief_rules.is_debriefed(
        state,
        tender_id,
        decision.judged.contenders[done],
        decision.shares[done],
      )
    }

    debrief = debriefs.debrief(decision.judged, decision.shares, at)
    state.debriefs.insert((tender_id, contender.supplier), Private(contender.supplier, debrief))
  }
}

// The notice is public, so it has nothing from inside a bid.
data LotNotice { lot: Int, title: Text, winner: Text? }
LotNotice is Json { writes_null = true }
pub data Notice is Json { awarded_at: Moment, lots: List<LotNotice> }

pub fn notice(state: State, tender_id: Str) -> Notice {
  claim if succeeds {
    state.awards.row(tender_id) is some(award)
      and result.lots.size == state.tenders.row(tender_id)?.terms.lots.size
      and every index, shown in result.lots {
        shown.lot == index + 1 and index < award.winners.size and match award.winners[index] {
          some(supplier) =>
            shown.winner is not none and shown.winner == state.people.row(supplier)?.name
          none => shown.winner is none
        }
      }
  }

  award = error.found(state.awards.get(tender_id))
  var lots = List<LotNotice>()
  for index, lot in state.tender(tender_id).terms.lots {
    winner = award.winners[index].map(supplier => state.name_of(supplier))
    lots.push(LotNotice { lot: index + 1, title: lot.title, winner })
  }

  Notice { awarded_at: award.made_at, lots }
}

fn show(_: Anyone, request: Request, id: Str) -> Notice {
  database.read(request, state => notice(state, id))
}

fn show_debrief(caller: SignedIn<Text>, request: Request, id: Str, supplier: Str) -> DebriefView {
  database.read(request, state => debrief_reply(state, access.viewer_for(caller), id, supplier))
}

pub fn debrief_reply(state: State, viewer: Viewer, id: Str, supplier_name: Str) -> DebriefView {
  supplier_id = lookups.supplier(state, supplier_name)
  debrief = access.debrief(state, viewer, id, supplier_id)
  has_exclusion = state.exclusions.has((id, supplier_id))
  reason = if has_exclusion {
    some(access.exclusion_reason(state, viewer, id, supplier_id))
  } else {
    none
  }

  debrief.view(state.tender(id).terms, reason)
}
