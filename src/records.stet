// A supplier's record: what it has bid for, been excluded from and won.
part proofs/records

import error
import json { Json }
import server/http { Later, Request, SignedIn }
import server/store
import server/verbs { Verbs }
import ./access { Viewer }
import ./award_rules
import ./contest { Contest }
import ./contest_rules
import ./debriefs { LotResult }
import ./lookups
import ./merit { LotSet }
import ./offers { LotNumber }
import ./paging { PageQuery }
import ./state { database, Stage, State, Tender, TenderIndexes }
import ./stored_rows

pub fn add_routes(edit router: http.Router<Text>) { router.read("GET /suppliers/:name", show) }

pub data BidEntry {
  tender: Text,
  title: Text,
  stage: Stage,
  lodged_at: Moment,
  quoted: List<LotNumber>,
  excluded: List<LotNumber>,
  won: List<Int>,
  won_cents: Int,
}

pub data Record is Json {
  name: Text,
  approved: Bool,
  bid_count: Int,
  bids: List<BidEntry>,
  next: Text?,
}

fn show(caller: SignedIn<Text>, request: Request, name: Str, query: Later<PageQuery>) -> Record {
  database.read(request, state => record_reply(state, access.viewer_for(caller), name, query))
}

pub fn record_reply(state: State, viewer: Viewer, name: Str, query: Later<PageQuery>) -> Record {
  claim if succeeds {
    state.id_of(:supplier, name) is some(supplier_id)
      and (viewer.id == supplier_id or viewer.is_officer)
  }

  claim if succeeds {
    state.id_of(:supplier, name) is some(supplier_id)
      and every entry in result.bids { agrees_with_debrief(state, supplier_id, entry) }
  }

  access.require_own_or_officer(viewer, state.id_of(:supplier, name))
  page_query = query.read()
  supplier_id = lookups.person(state, :supplier, name)
  person = error.found(state.people.get(supplier_id))
  tender_ids = access.tenders_bid_in(state, viewer, supplier_id)
  page = newest_first(state.tenders, tender_ids, page_query)
  bids = page.items.map(id => {
    // Only evaluators have conflicts, and each bidder gets a debrief with the award.
    bid_entry(state, viewer, id, supplier_id) catch _ {
      panic("a listed bid is open to its viewer")
    }
  })

  Record {
    name: person.name,
    approved: person.may_bid,
    bid_count: tender_ids.size,
    bids,
    next: page.next,
  }
}

// This takes just its table, so that secrecy.stet needn't follow the walk.
fn newest_first(
  tenders: store.Table<Text, Tender, store.InMemory, TenderIndexes>,
  ids: [Text],
  query: PageQuery,
) -> store.Page<Text> {
  listed = Set.of(ids)
  tenders.all().reversed().page<Text>(query.from, query.limit, (id, _) => {
    if listed.has(id) { id } else { none }
  })
}

fn bid_entry(state: State, viewer: Viewer, tender_id: Str, supplier_id: Str) -> BidEntry {
  claim if succeeds {
    result.tender == tender_id and agrees_with_debrief(state, supplier_id, result)
  }

  tender = state.tender(tender_id)
  bid = if viewer.id == supplier_id {
    access.own_bid(state, viewer, tender_id)
  } else {
    access.opened_bid(state, viewer, tender_id, supplier_id)
  }

  won = if tender.stage is :awarded {
    access.debrief(state, viewer, tender_id, supplier_id).lots.filter(lot => lot.outcome is :won)
  } else {
    List<LotResult>()
  }

  BidEntry {
    tender: tender_id,
    title: tender.terms.title,
    stage: tender.stage,
    lodged_at: bid.lodged_at,
    quoted: bid.offer.quotes.map(quote => quote.lot).sorted(),
    excluded: state.exclusions.get((tender_id, supplier_id))?.lots.sorted() else [],
    won: won.map(lot => lot.lot).sorted(),
    won_cents: won.sum(lot => lot.price_cents),
  }
}

// Nothing is won until the award. Then the lots and their total price are those in the debrief.
spec fn agrees_with_debrief(state: State, supplier_id: Str, entry: BidEntry) -> Bool {
  if state.tenders.row(entry.tender)?.stage != some(:awarded) {
    return entry.won.is_empty() and entry.won_cents == 0
  }

  stored_rows.debrief(state, entry.tender, supplier_id) is some(debrief)
    and (every lot: Int {
      entry.won.has(lot) == any each in debrief.lots { each.lot == lot and each.outcome is :won }
    })
    and entry.won_cents
      == debrief.lots.sum(each => if each.outcome is :won { each.price_cents } else { 0 })
}
