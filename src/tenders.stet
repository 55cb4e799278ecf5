// Publishing tenders, which anyone may read, and closing them on time.
import error
import json { Json }
import settings
import server/http { Anyone, Created, Reply, Request, Response, Staff }
import server/jobs
import server/saved_state { Tx }
import server/verbs { Verbs }
import ./paging { PageQuery }
import ./policy { Policy }
import ./state { database, Method, Stage, State, Tender }
import ./terms { Terms }

pub fn add_routes(edit router: http.Router<Text>) {
  router.write("POST /tenders", publish)
  router.read("GET /tenders", list)
  router.read("GET /tenders/:id", show)
  router.background(
    () => jobs.when_due(database, state => state.tenders.times(it => it.closes), close)
  )
}

fn close(edit state: State, edit tx: Tx, id: Str) {
  var tender = state.tender(id)
  if tender.stage is not :bidding or tx.now < tender.terms.closes_at { return }
  tx.allow_when_full()
  tender.stage = :evaluating
  state.tenders.put(id, tender)
}

// award_rules.stet and contest_rules.stet state these rules for the prover. Published tenders show
// their words, so tenders.tests fails if they change. To publish under other words, add a Method.
fn wording(method: Method) -> List<Text> {
  match method {
    :first => rules_of_award
    :turns_down_quotes => rules_of_award + rules_of_turning_down
  }
}

const rules_of_award: List<Text> = [
  "A bid earns up to 100 points on a lot: the price weight times the part of the budget that it saves, plus each criterion's weight times its mark out of 100. The panel's mean of the quality points is rounded to the nearest hundredth.",
  "A discount counts only if its whole bundle is won, and is rounded down to a cent on each lot. A lot in several such bundles gets the largest discount.",
  "Each lot has at most one winner, and no supplier wins more than max_lots_per_supplier.",
  "The award covers as many lots as possible. Among those awards, it has the highest sum of each lot's budget times its winner's points.",
  "Ties follow the tiebreaks in order. lower_price is the total price, higher_quality is the sum of each lot's budget times its quality points, and more_suppliers is the number of winners.",
  "If awards are still tied, the earliest bid that they treat differently gets the highest-numbered lot on which they differ for it. A revised bid counts from its last revision.",
]

const rules_of_turning_down: List<Text> = [
  "A quote is one bid's offer for one lot. It's turned down if its exact mean mark on any criterion is under that criterion's min_mark, even if the criterion's weight is 0. The mean is of the marks that count toward the award.",
  "Between the closing and the award, an officer may exclude some or all of a bid's quotes, for a reason that its supplier can read at once, and may reinstate them. A quote that's excluded when the award is made is turned down. A bid whose quotes are all excluded needs no marks.",
  "The award is made as if the quotes that are turned down, and every bundle that has one, had never been offered. The bid's other quotes and bundles stand, as does its place in a tie. A lot with no quote left goes to nobody.",
]

pub data TenderView is Json {
  id: Text,
  stage: Stage,
  published_at: Moment,
  terms: Terms,
  method: List<Text>,
}

fn tender_view(id: Str, tender: Tender) -> TenderView {
  TenderView {
    id,
    stage: tender.stage,
    published_at: tender.published_at,
    terms: tender.terms,
    method: wording(tender.method),
  }
}

fn publish(caller: Staff<Text>, request: Request, terms: Terms) -> Response {
  database.write(request, caller, (state, tx) => {
    save_tender(edit state, edit tx, terms, settings.Given<Policy>.get().min_bidding_time)
  })
}

pub fn save_tender(edit state: State, edit tx: Tx, terms: Terms, minimum: Duration) -> Response {
  if terms.closes_at <= tx.now {
    fail error.with_field(error.bad_request("has to be in the future"), "closes_at")
  }

  if terms.closes_at - tx.now < minimum {
    too_soon = error.bad_request("has to be at least {minimum.seconds()} seconds from now")
    fail error.with_field(too_soon, "closes_at")
  }

  id = tx.new_id()
  tender = Tender {
    terms,
    method: :turns_down_quotes,
    published_by: tx.user_id,
    published_at: tx.now,
    stage: :bidding,
  }

  state.tenders.insert(id, tender)
  Created(tender_view(id, tender)).respond()
}

fn show(_: Anyone, request: Request, id: Str) -> TenderView {
  database.read(request, state => tender_reply(state, id))
}

pub fn tender_reply(state: State, id: Str) -> TenderView { tender_view(id, state.tender(id)) }

data Listing { id: Text, title: Text, closes_at: Moment, stage: Stage }
pub data Listings is Json { tenders: List<Listing>, next: Text? }

// The newest come first.
fn list(_: Anyone, request: Request, query: PageQuery) -> Listings {
  database.read(request, state => list_reply(state, query))
}

pub fn list_reply(state: State, query: PageQuery) -> Listings {
  page = state.tenders.all().reversed().page(query.from, query.limit, (id, tender) => {
    Listing {
      id,
      title: tender.terms.title,
      closes_at: tender.terms.closes_at,
      stage: tender.stage,
    }
  })

  Listings { tenders: page.items, next: page.next }
}
