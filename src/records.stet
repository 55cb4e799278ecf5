// A supplier's record: what it has bid for, been excluded from and won.
import error
import json { Json }
import server/http { Later, Request, SignedIn }
import server/store
import server/verbs { Verbs }
import ./access { Viewer }
import ./debriefs { LotResult }
import ./offers { LotNumber }
import ./state { database, Stage, State, Tender, TenderIndexes }
import ./tenders { Wanted }

pub fn add_routes(edit router: http.Router<Text>) { router.read("GET /suppliers/:name", show) }

data BidEntry {
  tender: Text,
  title: Text,
  stage: Stage,
  lodged_at: Moment,
  quoted: List<LotNumber>,
  excluded: List<LotNumber>,
  won: List<Int>,
  won_cents: Int,
}

pub data Record is Json {
  name: Text,
  approved: Bool,
  bid_count: Int,
  bids: List<BidEntry>,
  next: Text?,
}

fn show(caller: SignedIn<Text>, request: Request, name: Str, wanted: Later<Wanted>) -> Record {
  database.read(request, state => record_reply(state, access.viewer_for(caller), name, wanted))
}

pub fn record_reply(state: State, viewer: Viewer, name: Str, query: Later<Wanted>) -> Record {
  access.require_own_or_officer(state, viewer, name)
  wanted = query.read()
  supplier = state.id_of(:supplier, name) else fail error.not_found("no supplier has that name")
  person = error.found(state.people.get(supplier))
  tender_ids = access.tenders_bid_in(state, viewer, supplier)
  page = newest_first(state.tenders, tender_ids, wanted)
  Record {
    name: person.name,
    approved: person.may_bid,
    bid_count: tender_ids.size,
    bids: page.items.map(id => bid_entry(state, viewer, id, supplier)),
    next: page.next,
  }
}

// This takes just its table, so that secrecy.stet needn't follow the walk.
fn newest_first(
  tenders: store.Table<Text, Tender, store.InMemory, TenderIndexes>,
  ids: [Text],
  wanted: Wanted,
) -> store.Page<Text> {
  listed = Set.of(ids)
  tenders.all().reversed().page<Text>(wanted.from, wanted.limit, (id, _) => {
    if listed.has(id) { id } else { none }
  })
}

fn bid_entry(state: State, viewer: Viewer, tender_id: Str, supplier: Str) -> BidEntry {
  tender = state.tender(tender_id)
  bid = if viewer.id == supplier {
    access.own_bid(state, viewer, tender_id)
  } else {
    access.opened_bid(state, viewer, tender_id, supplier)
  }

  won = if tender.stage is :awarded {
    access.debrief(state, viewer, tender_id, supplier).lots.filter(lot => lot.outcome is :won)
  } else {
    List<LotResult>()
  }

  BidEntry {
    tender: tender_id,
    title: tender.terms.title,
    stage: tender.stage,
    lodged_at: bid.lodged_at,
    quoted: bid.offer.quotes.map(quote => quote.lot).sorted(),
    excluded: state.exclusions.get((tender_id, supplier))?.lots.sorted() else [],
    won: won.map(lot => lot.lot).sorted(),
    won_cents: won.sum(lot => lot.price_cents),
  }
}
