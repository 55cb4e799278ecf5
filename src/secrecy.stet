// Proves that the replies of the routes listed here don't depend on someone else's sealed bid. Each
// proof makes a reply twice, and changes that bid in between. Nothing calls this code.
import error
import server/http { Response }
import server/members
import server/private_rows { Private }
import server/saved_state { Tx }
import server/store
import ./access { Viewer }
import ./approvals { Approval }
import ./awards
import ./bids
import ./contest { Contest }
import ./exclusions
import ./firms
import ./offers { Offer }
import ./paging { PageQuery }
import ./panels
import ./records
import ./scores
import ./state { Bid, Scorecard, State }
import ./tenders
import ./terms { Terms }

// A supplier's bid in a tender, or none for no bid, as it might have been.
pub data OtherBid { tender_id: Text, supplier: Text, bid: Private<Bid>? }

fn OtherBid.is_sealed_from(self, state: State, user_id: Str) -> Bool {
  state.tenders.get(@tender_id)?.stage == some(:bidding) and @supplier != user_id
}

fn OtherBid.put_in(self, edit state: State) {
  if @bid is some(bid) {
    state.bids.put((@tender_id, @supplier), bid)
  } else {
    state.bids.remove((@tender_id, @supplier))
  }
}

// Every GET route that reads the stored data, with its inputs. Add a case for each new one.
pub type Read =
  | officer_list(members.Members, PageQuery)
  | evaluator_list(PageQuery)
  | supplier_list(PageQuery)
  | record(name: Text, query: http.Later<PageQuery>)
  | tender_list(PageQuery)
  | tender(id: Text)
  | own_bid(id: Text)
  | bidders(id: Text)
  | opened_bid(id: Text, name: Text)
  | proposals(id: Text, name: Text)
  | own_scorecard(id: Text, name: Text)
  | progress(id: Text)
  | exclusion(id: Text, name: Text)
  | notice(id: Text)
  | debrief(id: Text, name: Text)

type Outcome<T> = replied(T) | refused(error.Error)

fn Read.reply(self, state: State, viewer: Viewer) -> Response {
  match self {
    :officer_list(ranks, query) => http.json_of(200, approvals.officers_reply(state, ranks, query))
    :evaluator_list(query) => http.json_of(200, approvals.evaluators_reply(state, query))
    :supplier_list(query) => http.json_of(200, approvals.suppliers_reply(state, query))
    :record(name, query) => http.json_of(200, records.record_reply(state, viewer, name, query))
    :tender_list(query) => http.json_of(200, tenders.list_reply(state, query))
    :tender(id) => http.json_of(200, tenders.tender_reply(state, id))
    :own_bid(id) => http.json_of(200, bids.own_reply(state, viewer, id))
    :bidders(id) => http.json_of(200, bids.bidders_reply(state, viewer, id))
    :opened_bid(id, name) => http.json_of(200, bids.opened_reply(state, viewer, id, name))
    :proposals(id, name) => http.json_of(200, bids.proposals_reply(state, viewer, id, name))
    :own_scorecard(id, name) => http.json_of(200, scores.own_reply(state, viewer, id, name))
    :progress(id) => http.json_of(200, scores.progress_reply(state, viewer, id))
    :exclusion(id, name) => http.json_of(200, exclusions.exclusion_reply(state, viewer, id, name))
    :notice(id) => http.json_of(200, awards.notice(state, id))
    :debrief(id, name) => http.json_of(200, awards.debrief_reply(state, viewer, id, name))
  }
}

fn Read.outcome(self, state: State, viewer: Viewer) -> Outcome<Response> {
  :replied(@reply(state, viewer) catch refusal { return :refused(refusal) })
}

// Lodging, revising or withdrawing a sealed bid makes no difference to what anyone else reads, in
// any tender. `fails nothing` makes sure that refusals are compared too.
pub fn sealed_bid_changes_no_read(
  edit state: State,
  viewer: Viewer,
  asked: Read,
  other: OtherBid,
) -> ProofOnly<Bool> fails nothing {
  claim result

  if not other.is_sealed_from(state, viewer.id) { return proof_only(true) }
  spec was = state
  before = asked.outcome(state, viewer)
  other.put_in(edit state)
  proof if asked is :bidders(id) | :progress(id) and id != other.tender_id {
    same_bidders(was, state, id)
  }

  proof if asked is :record(name, _) and state.id_of(:supplier, name) is some(supplier) {
    same_tenders(was, state, viewer, supplier)
  }

  after = asked.outcome(state, viewer)

  // The prover can't compare all of the replies at once. So these steps take a record, which reads
  // many tenders, apart from the rest.
  prove if asked is :record(_, _) { identical(before, after) }
  prove if asked is not :record(_, _) { identical(before, after) }
  proof_only(identical(before, after))
}

// Every route that changes a supplier's or an evaluator's approval, a firm or a tender's records,
// apart from lodging a bid and making the award.
pub type Write =
  | set_approval(name: Text, approval: Approval, is_given: Bool)
  | link(name: Text, other: Text)
  | publish(Terms, minimum: Duration)
  | withdraw(id: Text)
  | appoint(id: Text, name: Text)
  | dismiss(id: Text, name: Text)
  | declare(id: Text, conflicts: List<Text>)
  | score(id: Text, name: Text, card: Scorecard)
  | exclude(id: Text, name: Text, ruling: exclusions.Ruling)
  | reinstate(id: Text, name: Text)

fn Write.reply(self, edit state: State, edit tx: Tx) -> Response {
  match self {
    :set_approval(name, approval, is_given) =>
      approvals.set_approval(edit state, tx, name, approval, is_given)
    :link(name, other) => firms.save_link(edit state, edit tx, name, other)
    :publish(terms, minimum) => tenders.save_tender(edit state, edit tx, terms, minimum)
    :withdraw(id) => bids.remove_bid(edit state, tx, id)
    :appoint(id, name) => panels.add_seat(edit state, id, name)
    :dismiss(id, name) => panels.remove_seat(edit state, id, name)
    :declare(id, conflicts) => panels.save_declaration(edit state, edit tx, id, conflicts)
    :score(id, name, card) => scores.save_scorecard(edit state, tx, id, name, card)
    :exclude(id, name, ruling) => exclusions.save_exclusion(edit state, tx, id, name, ruling)
    :reinstate(id, name) => exclusions.remove_exclusion(edit state, id, name)
  }
}

// Makes the change on a copy. The outcome has every table but the bids, so that a change can't
// copy a sealed bid to where it may be read.
fn dry_run(
  state: State,
  tx: Tx,
  change: fn(edit State, edit Tx) -> Response fails error.Error,
) -> Outcome<(Response, State)> {
  var draft = copy state, draft_tx = copy tx

  // allow(lost-edit): nothing is meant to be saved
  reply = change(edit draft, edit draft_tx) catch refusal { return :refused(refusal) }
  draft.bids = store.Table()
  :replied((reply, draft))
}

// Nor does a sealed bid make a difference to anyone else's write, or to its reply.
pub fn sealed_bid_changes_no_write(
  edit state: State,
  tx: Tx,
  asked: Write,
  other: OtherBid,
) -> ProofOnly<Bool> fails nothing {
  claim result

  if not other.is_sealed_from(state, tx.user_id) { return proof_only(true) }
  spec was = state
  before = dry_run(state, tx, (draft, draft_tx) => asked.reply(edit draft, edit draft_tx))
  other.put_in(edit state)
  proof if asked is :declare(id, _) and id != other.tender_id { same_bidders(was, state, id) }
  after = dry_run(state, tx, (draft, draft_tx) => asked.reply(edit draft, edit draft_tx))

  // There are too many routes to prove at once, so each one needs a step of its own.
  prove if asked is :set_approval(_, _, _) { identical(before, after) }
  prove if asked is :link(_, _) { identical(before, after) }
  prove if asked is :publish(_, _) { identical(before, after) }
  prove if asked is :withdraw(_) { identical(before, after) }
  prove if asked is :appoint(_, _) { identical(before, after) }
  prove if asked is :dismiss(_, _) { identical(before, after) }
  prove if asked is :declare(_, _) { identical(before, after) }
  prove if asked is :score(_, _, _) { identical(before, after) }
  prove if asked is :exclude(_, _, _) { identical(before, after) }
  prove if asked is :reinstate(_, _) { identical(before, after) }
  proof_only(identical(before, after))
}

// Lodging a new bid can show just one thing about its rivals: whether they've filled the tender.
// Revising one shows nothing.
pub fn sealed_bid_changes_no_receipt(
  edit state: State,
  tx: Tx,
  id: Str,
  offer: Offer,
  other: OtherBid,
) -> ProofOnly<Bool> fails nothing {
  claim result

  if not other.is_sealed_from(state, tx.user_id) { return proof_only(true) }
  was_full = state.bids.count_under(id) >= 500
  spec own_bid = state.bids.row((id, tx.user_id))
  before =
    dry_run(state, tx, (draft, draft_tx) => bids.save_bid(edit draft, edit draft_tx, id, offer))
  other.put_in(edit state)
  is_newcomer = id == other.tender_id and not state.bids.has((id, tx.user_id))
  if is_newcomer and was_full != (state.bids.count_under(id) >= 500) { return proof_only(true) }

  prove identical(own_bid, state.bids.row((id, tx.user_id)))
  prove own_bid is not none or was_full == (state.bids.count_in(:under(id)) >= 500)
  after =
    dry_run(state, tx, (draft, draft_tx) => bids.save_bid(edit draft, edit draft_tx, id, offer))

  // Taking the cases one at a time makes this proof quicker.
  prove (before is :replied(_)) == (after is :replied(_))
  prove if before is :replied(a) and after is :replied(b) { identical(a.0, b.0) }
  prove if before is :replied(a) and after is :replied(b) { identical(a.1, b.1) }
  prove if before is :refused(_) { identical(before, after) }
  proof_only(identical(before, after))
}

fn gathered(state: State, officer: Viewer, id: Str) -> Outcome<Contest> {
  :replied(contest.gather(state, officer, id) catch refusal { return :refused(refusal) })
}

// Asking for the award too early gives nothing away. This doesn't cover another tender's award,
// whose winners `State.rules` ties to that tender's own bids.
pub fn sealed_bid_changes_no_early_award(
  edit state: State,
  officer: Viewer,
  other: OtherBid,
) -> ProofOnly<Bool> fails nothing {
  claim result

  if not other.is_sealed_from(state, officer.id) { return proof_only(true) }
  before = gathered(state, officer, other.tender_id)
  other.put_in(edit state)
  after = gathered(state, officer, other.tender_id)
  proof_only(before is :refused(_) and identical(before, after))
}

proof fn same_bidders(a: State, b: State, id: Str) {
  require every supplier: Text {
    (a.bids.row((id, supplier)) is none) == (b.bids.row((id, supplier)) is none)
  }

  claim identical(a.bidders(id), b.bidders(id))

  same_members_sorted(a.bidders(id), b.bidders(id), (x, y) => x < y)
}

proof fn same_tenders(a: State, b: State, viewer: Viewer, supplier_id: Str) {
  require identical(a.tenders, b.tenders)
  require every id: Text {
    if viewer.id == supplier_id or a.tenders.row(id)?.stage != some(:bidding) {
      (a.bids.row((id, supplier_id)) is none) == (b.bids.row((id, supplier_id)) is none)
    }
  }

  claim identical(
    access.tenders_bid_in(a, viewer, supplier_id),
    access.tenders_bid_in(b, viewer, supplier_id),
  )

  same_members_sorted(
    access.tenders_bid_in(a, viewer, supplier_id),
    access.tenders_bid_in(b, viewer, supplier_id),
    (x, y) => x < y,
  )
}
