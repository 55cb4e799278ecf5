// Scoring the quality of bids, and following the panel's progress.
import error
import json { Json }
import server/http { Request, Response, SignedIn, Staff }
import server/private_rows { Private }
import server/saved_state { Tx }
import server/store
import server/verbs { Verbs }
import ./access { Viewer }
import ./lookups
import ./state { database, Exclusion, Scorecard, Seat, State }
import ./stored_rows

pub fn add_routes(edit router: http.Router<Text>) {
  // allow(mass-assignment): a scorecard has only the marks, which are all the evaluator's to set
  router.write("PUT /tenders/:id/bids/:supplier/scores", score)
  router.read("GET /tenders/:id/bids/:supplier/scores", show_own)
  router.read("GET /tenders/:id/panel", show_progress)
}

fn score(
  caller: SignedIn<Text>,
  request: Request,
  id: Str,
  supplier: Str,
  card: Scorecard,
) -> Response {
  database.write(request, caller, (state, tx) => save_scorecard(edit state, tx, id, supplier, card))
}

pub fn save_scorecard(
  edit state: State,
  tx: Tx,
  id: Str,
  supplier_name: Str,
  card: Scorecard,
) -> Response {
  claim if succeeds {
    state.id_of(:supplier, supplier_name) is some(scored)
      and stored_rows.card(state, id, tx.user_id, scored) == some(card)
  }

  supplier_id = lookups.supplier(state, supplier_name)
  proposals = access.proposals(state, access.writer_for(tx), id, supplier_id)
  if card.lots.map(each => Int(each.lot)).sorted() != proposals.map(each => each.lot).sorted() {
    fail error.bad_request("score each lot of the bid once, and no others", code: "wrong_lots")
  }

  criteria = state.tender(id).terms.criteria.size
  if card.lots.any(each => each.marks.size != criteria) {
    fail error.bad_request(
      "give each lot {criteria} marks, one for each criterion",
      code: "wrong_marks",
    )
  }

  state.scores.put((id, tx.user_id, supplier_id), Private(tx.user_id, card))
  http.empty(204)
}

fn show_own(caller: SignedIn<Text>, request: Request, id: Str, supplier: Str) -> Scorecard {
  database.read(request, state => own_reply(state, access.viewer_for(caller), id, supplier))
}

pub fn own_reply(state: State, viewer: Viewer, id: Str, supplier_name: Str) -> Scorecard {
  supplier_id = lookups.supplier(state, supplier_name)
  access.own_scorecard(state, viewer, id, supplier_id)
}

data EvaluatorProgress { name: Text, seat: Seat, conflicts: List<Text>, unscored: List<Text> }

// It has no marks, so that an officer can't reshape the panel to favor a bid.
pub data Progress is Json {
  evaluators: List<EvaluatorProgress>,
  bids_with_no_evaluator: List<Text>,
  excluded: List<Text>,
}

pub fn Progress.is_complete(self) -> Bool {
  @bids_with_no_evaluator.is_empty() and @evaluators.all(each => each.unscored.is_empty())
}

pub fn progress(state: State, tender_id: Str, bidders: [Text]) -> Progress {
  panel = state.panel(tender_id)
  (excluded, to_score) = excluded_and_to_score(state.exclusions, tender_id, bidders)
  evaluators = panel.map(((evaluator, seat)) => {
    conflicts = bidders.filter(supplier => state.has_conflict(evaluator, supplier))
    unscored = to_score.filter(supplier => {
      not conflicts.has(supplier) and not state.scores.has((tender_id, evaluator, supplier))
    })

    EvaluatorProgress {
      name: state.name_of(evaluator),
      seat,
      conflicts: state.names_of(conflicts),
      unscored: state.names_of(unscored),
    }
  })

  orphans = to_score.filter(
    supplier => panel.all(((evaluator, _)) => state.has_conflict(evaluator, supplier))
  )
  Progress {
    evaluators: evaluators.sorted_by(each => each.name[..]),
    bids_with_no_evaluator: state.names_of(orphans),
    excluded: state.names_of(excluded),
  }
}

// A bid that's partly excluded is in both lists. This takes just its table, so that secrecy.stet
// needn't follow its loops.
fn excluded_and_to_score(
  exclusions: store.Table<(Text, Text), Exclusion>,
  tender_id: Str,
  bidders: [Text],
) -> (List<Text>, List<Text>) {
  (
    bidders.filter(supplier => exclusions.has((tender_id, supplier))),
    bidders.filter(supplier => exclusions.get((tender_id, supplier))?.is_whole_bid != some(true)),
  )
}

fn show_progress(caller: Staff<Text>, request: Request, id: Str) -> Progress {
  viewer = access.viewer_for(http.caller_of_staff(caller))
  database.read(request, state => progress_reply(state, viewer, id))
}

pub fn progress_reply(state: State, viewer: Viewer, id: Str) -> Progress {
  is_sealed = state.tender(id).stage is :bidding
  progress(state, id, if is_sealed { List<Text>() } else { access.bidders(state, viewer, id) })
}
