// Who may see and do what. Only this module can look inside a private row.
import error
import server/http
import server/private_rows
import server/saved_state { Tx }
import ./state { Bid, State }

// Who is asking. Only the sign-in can supply that.
pub check Viewer { pub readonly id: Text }

pub fn viewer_for(caller: http.SignedIn<Text>) -> Viewer {
  claim result.id == caller.id

  Viewer { id: caller.id }
}

// Use this inside a change, so that the proofs of `State.rules` know whom it's for.
pub fn writer_for(tx: Tx) -> Viewer {
  claim result.id == tx.user_id

  Viewer { id: tx.user_id }
}

pub fn require_supplier(state: State, viewer: Viewer) {
  if state.people.get(viewer.id)?.role != some(:supplier) {
    fail error.forbidden("only a supplier may bid", code: "not_a_supplier")
  }
}

pub fn own_bid(state: State, viewer: Viewer, tender_id: Str) -> Bid {
  stored = error.found(state.bids.get((tender_id, viewer.id)))
  error.found(stored.read(private_rows.read_as(viewer.id)))
}
