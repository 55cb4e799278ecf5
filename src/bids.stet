// Lodging, revising and withdrawing bids, and reading them after closing.
import error
import json { Json }
import server/http { Request, Response, SignedIn }
import server/private_rows { Private }
import server/saved_state { Tx }
import server/verbs { Verbs }
import ./access { Viewer }
import ./lookups
import ./offers { Offer }
import ./state { Bid, database, State, Tender }
import ./stored_rows

// The search for the award takes longer with each bid. With this many, each for all of 16 lots, it
// has taken 65 to 195 seconds.
const max_bids_per_tender = 500

pub fn add_routes(edit router: http.Router<Text>) {
  router.write("PUT /tenders/:id/bid", lodge)
  router.read("GET /tenders/:id/bid", show_own)
  router.write("DELETE /tenders/:id/bid", withdraw)
  router.read("GET /tenders/:id/bids", list_bidders)
  router.read("GET /tenders/:id/bids/:supplier", show_opened)
  router.read("GET /tenders/:id/bids/:supplier/proposals", show_proposals)
}

data Receipt is Json { receipt: Text, lodged_at: Moment }

fn lodge(caller: SignedIn<Text>, request: Request, id: Str, offer: Offer) -> Response {
  database.write(request, caller, (state, tx) => save_bid(edit state, edit tx, id, offer))
}

// A revision replaces the whole bid, and takes its place in line from when it was lodged.
pub fn save_bid(edit state: State, edit tx: Tx, id: Str, offer: Offer) -> Response {
  claim succeeds == may_lodge(old state, old tx.user_id, old tx.now, id, offer)
  claim only_bid_differs(state, old state, id, old tx.user_id)
  claim if succeeds {
    stored_rows.bid(state, id, old tx.user_id)?.offer == some(offer)
  }

  tender = state.tender(id)
  access.require_approved_supplier(state, access.writer_for(tx))
  require_open(tender, tx.now)
  if offer.flaw(tender.terms) is some(flaw) {
    fail error.bad_request("{flaw.message}", code: "{flaw}")
  }

  is_new = not state.bids.has((id, tx.user_id))
  if is_new and state.bids.count_under(id) >= max_bids_per_tender {
    fail error.conflict("this tender can't take any more bids", code: "too_many_bids")
  }

  bid = Bid { offer, receipt: tx.new_id(), lodged_at: tx.now }
  state.bids.put((id, tx.user_id), Private(tx.user_id, bid))
  http.json_of(if is_new { 201 } else { 200 }, Receipt {
    receipt: bid.receipt,
    lodged_at: bid.lodged_at,
  })
}

// An approved supplier may lodge a sound bid until closing. A full tender only takes revisions.
spec fn may_lodge(state: State, supplier_id: Str, now: Moment, id: Str, offer: Offer) -> Bool {
  state.people.row(supplier_id)?.role == some(:supplier)
    and state.people.row(supplier_id)?.may_bid == some(true)
    and state.tenders.row(id) is some(tender)
    and tender.stage is :bidding
    and now < tender.terms.closes_at
    and offers.is_sound(offer, tender.terms)
    and (state.bids.row((id, supplier_id)) is not none or state.bids.count_in(:under(id)) < 500)
}

fn withdraw(caller: SignedIn<Text>, request: Request, id: Str) -> Response {
  database.write(request, caller, (state, tx) => remove_bid(edit state, tx, id))
}

pub fn remove_bid(edit state: State, tx: Tx, id: Str) -> Response {
  claim only_bid_differs(state, old state, id, tx.user_id)
  claim if succeeds { state.bids.row((id, tx.user_id)) is none }

  require_open(state.tender(id), tx.now)
  _ = access.own_bid(state, access.writer_for(tx), id)
  state.bids.remove((id, tx.user_id))
  http.empty(204)
}

// A bid leaves no trace in any other row, where secrecy.stet wouldn't look for it.
spec fn only_bid_differs(state: State, was: State, id: Str, supplier_id: Str) -> Bool {
  identical(state, State { ..was, bids: state.bids })
    and state.bids.differs_only_at(was.bids, (id, supplier_id))
}

fn require_open(tender: Tender, now: Moment) {
  if not tender.takes_bids(now) { fail error.conflict("bidding has closed", code: "closed") }
}

pub data BidView is Json { receipt: Text, lodged_at: Moment, offer: Offer }

fn bid_view(bid: Bid) -> BidView {
  BidView { receipt: bid.receipt, lodged_at: bid.lodged_at, offer: bid.offer }
}

fn show_own(caller: SignedIn<Text>, request: Request, id: Str) -> BidView {
  database.read(request, state => own_reply(state, access.viewer_for(caller), id))
}

pub fn own_reply(state: State, viewer: Viewer, id: Str) -> BidView {
  bid_view(access.own_bid(state, viewer, id))
}

pub data Bidders is Json { suppliers: List<Text> }

fn list_bidders(caller: SignedIn<Text>, request: Request, id: Str) -> Bidders {
  database.read(request, state => bidders_reply(state, access.viewer_for(caller), id))
}

pub fn bidders_reply(state: State, viewer: Viewer, id: Str) -> Bidders {
  Bidders { suppliers: state.names_of(access.bidders(state, viewer, id)) }
}

fn show_opened(caller: SignedIn<Text>, request: Request, id: Str, supplier: Str) -> BidView {
  database.read(request, state => opened_reply(state, access.viewer_for(caller), id, supplier))
}

pub fn opened_reply(state: State, viewer: Viewer, id: Str, supplier_name: Str) -> BidView {
  supplier_id = lookups.supplier(state, supplier_name)
  bid_view(access.opened_bid(state, viewer, id, supplier_id))
}

pub data Proposals is Json { proposals: List<access.Proposal> }

fn show_proposals(caller: SignedIn<Text>, request: Request, id: Str, supplier: Str) -> Proposals {
  database.read(request, state => proposals_reply(state, access.viewer_for(caller), id, supplier))
}

pub fn proposals_reply(state: State, viewer: Viewer, id: Str, supplier_name: Str) -> Proposals {
  supplier_id = lookups.supplier(state, supplier_name)
  Proposals { proposals: access.proposals(state, viewer, id, supplier_id) }
}
