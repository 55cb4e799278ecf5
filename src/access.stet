// Who may see and do what. Only this module can look inside a private row.
import error
import server/http
import server/private_rows
import server/saved_state { Tx }
import ./state { Bid, officer_rank, State }

// Who is asking. Only the sign-in can supply that.
pub check Viewer { pub readonly id: Text, is_officer: Bool }

pub fn viewer_for(caller: http.SignedIn<Text>) -> Viewer {
  claim result.id == caller.id and result.is_officer == (caller.role >= officer_rank)

  Viewer { id: caller.id, is_officer: caller.role >= officer_rank }
}

// Use this inside a change, so that the proofs of `State.rules` know whom it's for.
pub fn writer_for(tx: Tx) -> Viewer {
  claim result.id == tx.user_id and result.is_officer == (tx.role >= officer_rank)

  Viewer { id: tx.user_id, is_officer: tx.role >= officer_rank }
}

pub fn require_supplier(state: State, viewer: Viewer) {
  if state.people.get(viewer.id)?.role != some(:supplier) {
    fail error.forbidden("only a supplier may bid", code: "not_a_supplier")
  }
}

pub fn own_bid(state: State, viewer: Viewer, tender_id: Str) -> Bid {
  claim if succeeds {
    state.bids.row((tender_id, viewer.id))?.owner == some(viewer.id)
  }

  stored = error.found(state.bids.get((tender_id, viewer.id)))
  error.found(stored.read(private_rows.read_as(viewer.id)))
}

pub fn require_closed(state: State, tender_id: Str) {
  if state.tender(tender_id).stage is :bidding {
    fail error.forbidden("bids are sealed until closing", code: "sealed")
  }
}

// Even who has bid is sealed until closing.
pub fn bidders(state: State, viewer: Viewer, tender_id: Str) -> List<Text> {
  require_closed(state, tender_id)
  if not viewer.is_officer { fail error.forbidden() }
  state.bidders(tender_id)
}

// A whole bid, with its prices, is for officers.
pub fn opened_bid(state: State, viewer: Viewer, tender_id: Str, supplier: Str) -> Bid {
  claim if succeeds { viewer.is_officer and has_closed(state, tender_id) }

  require_closed(state, tender_id)
  if not viewer.is_officer { fail error.forbidden() }
  stored = error.found(state.bids.get((tender_id, supplier)))
  error.found(stored.read(private_rows.read_as(supplier)))
}

spec fn has_closed(state: State, tender_id: Str) -> Bool {
  state.tenders.row(tender_id) is some(tender) and tender.stage is not :bidding
}
