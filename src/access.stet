// Who may see and do what. Only this module can look inside a private row.
import error
import server/http
import server/private_rows
import server/saved_state { Tx }
import ./contest_rules
import ./debriefs { Debrief }
import ./firm_rules
import ./state { administrator_rank, Bid, officer_rank, Scorecard, Seat, State }
import ./stored_rows

// Who is asking. Only the sign-in can supply that.
pub check Viewer { pub readonly id: Text, pub readonly is_officer: Bool }

pub fn viewer_for(caller: http.SignedIn<Text>) -> Viewer {
  claim result.id == caller.id and result.is_officer == (caller.role >= officer_rank)

  Viewer { id: caller.id, is_officer: caller.role >= officer_rank }
}

// Use this inside a change, so that the proofs of `State.rules` know whom it's for.
pub fn writer_for(tx: Tx) -> Viewer {
  claim result.id == tx.user_id and result.is_officer == (tx.role >= officer_rank)

  Viewer { id: tx.user_id, is_officer: tx.role >= officer_rank }
}

pub fn require_administrator(rank: Int) {
  if rank < administrator_rank { fail error.forbidden("only the administrator may do this") }
}

pub fn require_approved_supplier(state: State, viewer: Viewer) {
  person = state.people.get(viewer.id)
  if person?.role != some(:supplier) {
    fail error.forbidden("only a supplier may bid", code: "not_a_supplier")
  }

  if person?.may_bid != some(true) {
    fail error.forbidden("an officer has to approve you before you bid", code: "not_approved")
  }
}

pub fn own_bid(state: State, viewer: Viewer, tender_id: Str) -> Bid {
  claim if succeeds {
    state.bids.row((tender_id, viewer.id))?.owner == some(viewer.id)
      and stored_rows.bid(state, tender_id, viewer.id) == some(result)
  }

  stored = error.found(state.bids.get((tender_id, viewer.id)))
  error.found(stored.read(private_rows.read_as(viewer.id)))
}

pub fn require_closed(state: State, tender_id: Str) {
  if state.tender(tender_id).stage is :bidding {
    fail error.forbidden("bids are sealed until closing", code: "sealed")
  }
}

pub fn require_unawarded(state: State, tender_id: Str) {
  if state.tender(tender_id).stage is :awarded {
    fail error.conflict("the award has been made", code: "awarded")
  }
}

// Fails unless the viewer is on the panel. A panel sits from the closing until the award.
pub fn seat(state: State, viewer: Viewer, tender_id: Str) -> Seat {
  require_closed(state, tender_id)
  found = state.panels.get((tender_id, viewer.id))
    else fail error.forbidden("you aren't on this tender's panel", code: "not_on_panel")
  require_unawarded(state, tender_id)
  found
}

// Even who has bid is sealed until closing. The panel then needs to know, to declare conflicts.
pub fn bidders(state: State, viewer: Viewer, tender_id: Str) -> List<Text> {
  require_closed(state, tender_id)
  if not viewer.is_officer { _ = seat(state, viewer, tender_id) }
  state.bidders(tender_id)
}

// The ids of the tenders in which the viewer may know that this supplier has a bid. For an officer
// those are the closed ones, and a sealed bid isn't even looked for.
pub fn tenders_bid_in(state: State, viewer: Viewer, supplier_id: Str) -> List<Text> {
  claim every id: Text {
    result.has(id)
      == (state.bids.row((id, supplier_id)) is not none
        and state.tenders.row(id) is not none
        and (viewer.id == supplier_id or (viewer.is_officer and has_closed(state, id))))
  }

  claim result.strictly_sorted((a, b) => a < b)

  state.tenders.all().keys().filter(id => {
    is_closed = state.tenders.read(id, tender => tender.stage is not :bidding) == some(true)
    (viewer.id == supplier_id or (viewer.is_officer and is_closed))
      and state.bids.has((id, supplier_id))
  })
}

// A whole bid, with its prices, is for officers.
pub fn opened_bid(state: State, viewer: Viewer, tender_id: Str, supplier_id: Str) -> Bid {
  claim if succeeds { viewer.is_officer and has_closed(state, tender_id) }
  claim if succeeds { not firm_rules.is_conflicted(state, viewer.id, supplier_id) }

  claim if succeeds {
    stored_rows.bid(state, tender_id, supplier_id) == some(result)
  }

  require_closed(state, tender_id)
  if not viewer.is_officer { fail error.forbidden() }
  require_no_conflict(state, viewer, supplier_id)
  stored = error.found(state.bids.get((tender_id, supplier_id)))
  error.found(stored.read(private_rows.read_as(supplier_id)))
}

pub data Proposal { lot: Int, proposal: Text }

// The part of a bid that's scored. It has no prices, so that they can't sway the marks.
pub fn proposals(state: State, viewer: Viewer, tender_id: Str, supplier_id: Str) -> List<Proposal> {
  claim if succeeds { has_closed(state, tender_id) }
  claim if succeeds { state.panels.row((tender_id, viewer.id)) == some(:declared) }
  claim if succeeds { not firm_rules.is_conflicted(state, viewer.id, supplier_id) }

  claim if succeeds {
    stored_rows.bid(state, tender_id, supplier_id) is some(bid)
      and result.size == bid.offer.quotes.size
      and every at, quote in bid.offer.quotes {
        result[at].lot == quote.lot and result[at].proposal == quote.proposal
      }
  }

  require_may_score(state, viewer, tender_id, supplier_id)
  stored = error.found(state.bids.get((tender_id, supplier_id)))
  bid = error.found(stored.read(private_rows.read_as(supplier_id)))
  bid.offer.quotes.map(quote => Proposal { lot: quote.lot, proposal: quote.proposal })
}

pub fn own_scorecard(state: State, viewer: Viewer, tender_id: Str, supplier_id: Str) -> Scorecard {
  claim if succeeds { state.panels.row((tender_id, viewer.id)) == some(:declared) }
  claim if succeeds { not firm_rules.is_conflicted(state, viewer.id, supplier_id) }
  claim if succeeds {
    stored_rows.card(state, tender_id, viewer.id, supplier_id) == some(result)
  }

  require_may_score(state, viewer, tender_id, supplier_id)
  stored = error.found(state.scores.get((tender_id, viewer.id, supplier_id)))
  error.found(stored.read(private_rows.read_as(viewer.id)))
}

// The scorecards that count toward the award, with their evaluators' ids. One that was filled in
// before its evaluator declared a conflict doesn't count.
pub fn counted_scorecards(
  state: State,
  viewer: Viewer,
  tender_id: Str,
  supplier_id: Str,
) -> List<(Text, Scorecard)> {
  claim if succeeds { viewer.is_officer }
  claim if succeeds {
    every counted in result { not firm_rules.is_conflicted(state, counted.0, supplier_id) }
  }

  claim if succeeds {
    contest_rules.are_counted(state, tender_id, supplier_id, result)
  }

  if not viewer.is_officer { fail error.forbidden() }
  var cards = List<(Text, Scorecard)>()
  panel = state.panel(tender_id)
  for at, (evaluator, _) in panel {
    invariant every counted in cards {
      any i in 0..at { panel[i].0 == counted.0 }
    }

    invariant every i in 0..at {
      state.has_conflict(panel[i].0, supplier_id)
        or any counted in cards { counted.0 == panel[i].0 }
    }

    if state.has_conflict(evaluator, supplier_id) { continue }
    stored = error.found(state.scores.get((tender_id, evaluator, supplier_id)))
    cards.push((evaluator, error.found(stored.read(private_rows.read_as(evaluator)))))
  }

  cards
}

// A name that's no supplier's has no id, and gets the same refusal as another supplier's name.
pub fn require_own_or_officer(viewer: Viewer, supplier_id: Str?) {
  if supplier_id != viewer.id and not viewer.is_officer { fail error.forbidden() }
}

// A supplier may always ask about its own bid, and an officer about anyone's after closing.
pub fn require_own_or_opened(state: State, viewer: Viewer, tender_id: Str, supplier_id: Str?) {
  require_own_or_officer(viewer, supplier_id)
  if supplier_id != viewer.id { require_closed(state, tender_id) }
}

pub fn exclusion_reason(state: State, viewer: Viewer, tender_id: Str, supplier_id: Str) -> Text {
  claim if succeeds { viewer.id == supplier_id or viewer.is_officer }
  claim if succeeds {
    stored_rows.reason(state, tender_id, supplier_id) == some(result)
  }

  require_own_or_officer(viewer, supplier_id)
  stored = error.found(state.exclusions.get((tender_id, supplier_id)))
  error.found(stored.reason.read(private_rows.read_as(supplier_id)))
}

pub fn debrief(state: State, viewer: Viewer, tender_id: Str, supplier_id: Str) -> Debrief {
  claim if succeeds {
    has_closed(state, tender_id) and (viewer.id == supplier_id or viewer.is_officer)
  }

  claim if succeeds { not firm_rules.is_conflicted(state, viewer.id, supplier_id) }

  claim if succeeds {
    stored_rows.debrief(state, tender_id, supplier_id) == some(result)
  }

  require_closed(state, tender_id)
  require_own_or_officer(viewer, supplier_id)
  require_no_conflict(state, viewer, supplier_id)
  stored = error.found(state.debriefs.get((tender_id, supplier_id)))
  error.found(stored.read(private_rows.read_as(supplier_id)))
}

// This guards both a bid's proposals and the viewer's own marks for it.
fn require_may_score(state: State, viewer: Viewer, tender_id: Str, supplier_id: Str) {
  if seat(state, viewer, tender_id) is not :declared {
    fail error.forbidden("declare your conflicts first", code: "undeclared")
  }

  require_no_conflict(state, viewer, supplier_id)
}

fn require_no_conflict(state: State, viewer: Viewer, supplier_id: Str) {
  if state.has_conflict(viewer.id, supplier_id) {
    fail error.forbidden("you have a conflict with this supplier", code: "conflict")
  }
}

spec fn has_closed(state: State, tender_id: Str) -> Bool {
  state.tenders.row(tender_id) is some(tender) and tender.stage is not :bidding
}
