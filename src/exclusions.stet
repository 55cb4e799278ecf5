// Excluding a bid's quotes, reinstating them, and telling their supplier why.
import error
import json { Json }
import server/http { Request, Response, SignedIn, Staff }
import server/private_rows { Private }
import server/saved_state { Tx }
import server/verbs { Verbs }
import ./access { Viewer }
import ./lookups
import ./offers { LotNumber, Offer }
import ./state { database, Exclusion, State }
import ./stored_rows
import ./terms { max_lots }

pub fn add_routes(edit router: http.Router<Text>) {
  router.write("PUT /tenders/:id/bids/:supplier/exclusion", exclude)
  router.write("DELETE /tenders/:id/bids/:supplier/exclusion", reinstate)
  router.read("GET /tenders/:id/bids/:supplier/exclusion", show)
}

pub type Reason = Text where not it.is_blank() and it.size <= 2_000, "must have 1 to 2,000 bytes"

pub type ListedLots = List<LotNumber>
  where 1 <= it.size <= max_lots and Set.of(it).size == it.size,
    "must list one or more lots, once each"

// If `lots` is left out, it's all of the bid's.
pub data Ruling { reason: Reason, lots: ListedLots? }
pub Ruling is Json { null_is_none = false }

fn exclude(
  caller: Staff<Text>,
  request: Request,
  id: Str,
  supplier: Str,
  ruling: Ruling,
) -> Response {
  database.write(
    request,
    caller,
    (state, tx) => save_exclusion(edit state, tx, id, supplier, ruling),
  )
}

pub fn save_exclusion(
  edit state: State,
  tx: Tx,
  id: Str,
  supplier_name: Str,
  ruling: Ruling,
) -> Response {
  claim if succeeds {
    state.id_of(:supplier, supplier_name) is some(bidder)
      and only_exclusion_differs(state, old state, id, bidder)
  }

  // Just the lots that were asked for are now excluded, whatever was before.
  claim if succeeds {
    state.id_of(:supplier, supplier_name) is some(bidder)
      and stored_rows.bid(state, id, bidder) is some(lodged)
      and every lot in 1..=max_lots {
        stored_rows.is_excluded(state, id, bidder, lot) == match ruling.lots {
          some(listed) => listed.has(lot)
          none => lodged.offer.quotes.any(quote => quote.lot == lot)
        }
      }
  }

  // contest.stet lets a bid go without marks on just the same condition.
  claim if succeeds {
    state.id_of(:supplier, supplier_name) is some(bidder)
      and state.exclusions.row((id, bidder))?.is_whole_bid
        == some(stored_rows.is_every_quote_excluded(state, id, bidder))
  }

  access.require_closed(state, id)
  supplier_id = lookups.bidder(state, id, supplier_name)
  if state.tender(id).method is :first {
    fail error.conflict("this tender's method has no exclusion", code: "not_in_method")
  }

  access.require_unawarded(state, id)
  bid = access.opened_bid(state, access.writer_for(tx), id, supplier_id)
  lots = ruling.lots_in(bid.offer)
  state.exclusions.put((id, supplier_id), Exclusion {
    lots,
    is_whole_bid: bid.offer.quotes.all(quote => lots.has(quote.lot)),
    reason: Private(supplier_id, Text(ruling.reason)),
    excluded_by: tx.user_id,
    excluded_at: tx.now,
  })

  http.empty(204)
}

fn Ruling.lots_in(self, offer: Offer) -> List<LotNumber> {
  quoted = offer.quotes.map(quote => quote.lot)
  listed = @lots else return quoted
  if not listed.all(lot => quoted.has(lot)) {
    fail error.with_field(error.bad_request("has a lot that the bid doesn't quote"), "lots")
  }

  listed
}

fn reinstate(caller: Staff<Text>, request: Request, id: Str, supplier: Str) -> Response {
  database.write(request, caller, (state, _) => remove_exclusion(edit state, id, supplier))
}

pub fn remove_exclusion(edit state: State, id: Str, supplier_name: Str) -> Response {
  claim if succeeds {
    state.id_of(:supplier, supplier_name) is some(bidder)
      and only_exclusion_differs(state, old state, id, bidder)
  }

  claim if succeeds {
    state.id_of(:supplier, supplier_name) is some(bidder)
      and state.exclusions.row((id, bidder)) is none
  }

  access.require_closed(state, id)
  supplier_id = lookups.bidder(state, id, supplier_name)
  access.require_unawarded(state, id)
  state.exclusions.remove((id, supplier_id))
  http.empty(204)
}

// No bid or mark changes, and nor does another bid's exclusion.
spec fn only_exclusion_differs(state: State, was: State, id: Str, supplier_id: Str) -> Bool {
  identical(state, State { ..was, exclusions: state.exclusions })
    and state.exclusions.differs_only_at(was.exclusions, (id, supplier_id))
}

pub data ExclusionView is Json {
  lots: List<LotNumber>,
  reason: Text,
  excluded_by: Text,
  excluded_at: Moment,
}

fn show(caller: SignedIn<Text>, request: Request, id: Str, supplier: Str) -> ExclusionView {
  database.read(request, state => exclusion_reply(state, access.viewer_for(caller), id, supplier))
}

pub fn exclusion_reply(state: State, viewer: Viewer, id: Str, supplier_name: Str) -> ExclusionView {
  access.require_own_or_opened(state, viewer, id, state.id_of(:supplier, supplier_name))
  supplier_id = lookups.supplier(state, supplier_name)
  exclusion = error.found(state.exclusions.get((id, supplier_id)))
  ExclusionView {
    lots: exclusion.lots.sorted(),
    reason: access.exclusion_reason(state, viewer, id, supplier_id),
    excluded_by: state.name_of(exclusion.excluded_by),
    excluded_at: exclusion.excluded_at,
  }
}
