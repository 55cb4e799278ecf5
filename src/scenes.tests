// The steps that the scenes share. A scene runs the real server on a simulated network, disk and
// clock. `Trial` takes a tender through those steps, for scenes that aren't about one of them.
import json
import server/scenarios { Reply, TestClient, anonymous, as_user, checkpoint, day, move_clock, wait }
import ./main
import ./terms { Terms }

pub fn with_settings(settings: List<Text>, scene: fn()) {
  all: List<Text> = settings + ["ADMIN_NAME=admin", "ADMIN_PASSWORD=admin has a password"]
  scenarios.run(main.main, settings: all.map(setting => setting[..]), scene)
}

pub fn with_server(scene: fn()) { with_settings(["MIN_BIDDING_SECONDS=0"], scene) }

pub fn restart_with_administrator(name: Str) {
  scenarios.start(["ADMIN_NAME={name}", "ADMIN_PASSWORD={name} has a password"])
}

fn credentials(name: Str) -> json.Writer {
  json.object().put("name", name).put("password", "{name} has a password")
}

pub fn try_to_join(name: Str, role: Str) -> Reply {
  anonymous().post("/join", credentials(name).put("role", role).finish())
}

pub fn join(name: Str, role: Str) -> TestClient {
  as_user(name).with_login(try_to_join(name, role))
}

pub fn log_in(name: Str) -> TestClient {
  as_user(name).with_login(anonymous().post("/login", credentials(name).finish()))
}

pub fn post_password(client: TestClient, old_password: Str, new_password: Str) -> Reply {
  form = json.object().put("old_password", old_password).put("new_password", new_password)
  client.post("/password", form.finish())
}

// A name that has joined already logs in, so that a scene can have several Trials.
fn approved(name: Str, role: Str) -> TestClient {
  joined = try_to_join(name, role)
  client = if joined.status() == 409 { log_in(name) } else { as_user(name).with_login(joined) }
  expect log_in("admin").put("/{role}s/{name}", "").status() == 204
  client
}

pub fn approved_officer(name: Str) -> TestClient { approved(name, "officer") }
pub fn approved_supplier(name: Str) -> TestClient { approved(name, "supplier") }
pub fn approved_evaluator(name: Str) -> TestClient { approved(name, "evaluator") }

pub fn now() -> Moment { Moment.from_ms(checkpoint().at) }

// Scenes start on 2027-03-01, just after 09:00.
pub const school_meals = """
  \{"title": "School meals", "closes_at": "2027-03-02T09:00:00Z",
   "lots": [\{"title": "North", "budget_cents": 1000}, \{"title": "South", "budget_cents": 1000},
            \{"title": "East", "budget_cents": 2000}],
   "price_weight": 60, "criteria": [\{"name": "Taste", "weight": 30}, \{"name": "Waste", "weight": 10}],
   "tiebreaks": ["higher_quality", "lower_price"], "max_lots_per_supplier": 2}
  """

pub fn school_meals_for(open_for: Duration) -> Text {
  school_meals.replace("2027-03-02T09:00:00Z", "{now() + open_for}")
}

pub const taste = `[{"name": "Taste", "weight": 40}]`
pub const taste_of_50 = `[{"name": "Taste", "weight": 40, "min_mark": 50}]`

// Every budget is 100,000 cents, the price's weight is 60, and there are no tiebreaks.
pub fn plain_terms(
  criteria: Str = taste,
  lots: Int = 1,
  cap: Int = 1,
  open_for: Duration = day,
  title: Str = "School meals",
) -> Text {
  json.object()
    .put("title", title)
    .put("closes_at", "{now() + open_for}")
    .raw_list("lots", List.filled_by(lots, _ => copy `{"title": "Lot", "budget_cents": 100000}`))
    .put("price_weight", 60)
    .raw("criteria", criteria)
    .raw("tiebreaks", "[]")
    .put("max_lots_per_supplier", cap)
    .finish()
}

// Returns the new tender's path.
pub fn publish(officer: TestClient, terms: Str = school_meals) -> Text {
  reply = officer.post("/tenders", terms)
  expect reply.status() == 201
  "/tenders/{reply.text_at("id")}"
}

// Takes each lot's number and price, and the bundles as JSON.
pub fn offer(prices: [(Int, Int)], bundles: Str = "[]") -> Text {
  quotes = prices.map(((lot, price)) => {
    json.object()
      .put("lot", lot)
      .put("price_cents", price)
      .put("proposal", "Soup for lot {lot}")
      .finish()
  })

  json.object().raw_list("quotes", quotes).raw("bundles", bundles).finish()
}

// Lets this long pass, and a little more for jobs to run. The server takes up to 2 s to notice that
// the clock has moved, so only that long is really waited for.
pub fn skip(duration: Duration) {
  if duration > 2s { move_clock(duration - 2s) }
  wait(min(duration, 2s) + 100ms)
}

fn closing_time(terms: Str) -> Moment { json.decode<Terms>(terms).closes_at }

pub fn wait_for_closing(tender: Str) {
  skip(closing_time(anonymous().get(tender).json_at("terms")) - now())
}

pub fn declare(evaluator: TestClient, tender: Str, conflicts: [Text] = []) -> Reply {
  evaluator.post("{tender}/declaration", json.object().texts("conflicts", conflicts).finish())
}

// Takes each lot's number and marks.
pub fn scorecard_by_lot(lots: [(Int, List<Int>)]) -> Text {
  scored = lots.map(((lot, marks)) => json.object().put("lot", lot).ints("marks", marks).finish())
  json.object().raw_list("lots", scored).finish()
}

// Gives each of these lots the same marks.
pub fn scorecard(lots: [Int], marks: List<Int>) -> Text {
  scorecard_by_lot(lots.map(lot => (lot, marks)))
}

pub fn refusal(reply: Reply) -> Text { "{reply.status()} {reply.text_at("error")}" }

// Each lot's winner in a notice, as in "acme null".
pub fn winners_in(notice: Reply) -> Text {
  names = List.filled_by(notice.int_at("lots.size"), lot => notice.json_at("lots.{lot}.winner"))
  names.join(" ").replace(`"`, "")
}

// A lot's outcome, price and points in a debrief.
pub fn summary(debrief: Reply, lot: Int) -> Text {
  fields = ["outcome", "price_cents", "points"]
  fields.map(field => debrief.json_at("lots.{lot - 1}.{field}")).join(" ").replace(`"`, "")
}

// A tender that olga has published, with eve on its panel. A simulation repeats its whole scene for
// each order that it tries, so these steps make few requests, and a plain tender closes soon.
pub data Trial { path: Text, closes_at: Moment, olga: TestClient, eve: TestClient }

fn Trial.start(take olga: TestClient, take eve: TestClient, terms: Str) -> Trial {
  path = publish(olga, terms)
  expect olga.put("{path}/panel/eve", "").status() == 204
  Trial { path, closes_at: closing_time(terms), olga, eve }
}

pub fn Trial.under(terms: Str) -> Trial {
  Trial.start(approved_officer("olga"), approved_evaluator("eve"), terms)
}

pub fn Trial.new(criteria: Str = taste, lots: Int = 1, cap: Int = 1) -> Trial {
  Trial.under(plain_terms(criteria, lots, cap, open_for: 2s))
}

// Another plain tender, with the same officer and evaluator.
pub fn Trial.next(self) -> Trial { Trial.start(@olga, @eve, plain_terms(open_for: 2s)) }

// acme and bolt have bid for the school meals, and eli has joined eve on the panel. It's still
// open.
pub fn Trial.meals() -> Trial {
  trial = Trial.under(school_meals)
  _ = trial.bid("acme", [900, 900, 1500], `[{"lots": [1, 2], "discount_percent": 20}]`)
  _ = trial.lodge("bolt", offer([(1, 850), (3, 1600)]))
  _ = trial.appoint("eli")
  trial
}

pub fn Trial.appoint(self, name: Str) -> TestClient {
  evaluator = approved_evaluator(name)
  expect @olga.put("{@path}/panel/{name}", "").status() == 204
  evaluator
}

// Approves this supplier, who then lodges the offer.
pub fn Trial.lodge(self, name: Str, offered: Str) -> TestClient {
  supplier = approved_supplier(name)
  expect supplier.put("{@path}/bid", offered).status() == 201
  supplier
}

// Lodges a bid with these prices for the first lots.
pub fn Trial.bid(self, name: Str, prices: [Int], bundles: Str = "[]") -> TestClient {
  @lodge(name, offer(List.filled_by(prices.size, index => (index + 1, prices[index])), bundles))
}

// Waits for the closing, and has eve declare that she has no conflicts.
pub fn Trial.close(self) {
  skip(@closes_at - now())
  expect declare(@eve, @path).status() == 200
}

// Adds an evaluator with no conflicts to the panel, after closing.
pub fn Trial.seat(self, name: Str) -> TestClient {
  evaluator = @appoint(name)
  expect declare(evaluator, @path).status() == 200
  evaluator
}

// Takes the marks for each of the first lots.
pub fn Trial.mark(self, evaluator: TestClient, supplier: Str, marks: [List<Int>]) {
  card = scorecard_by_lot(List.filled_by(marks.size, index => (index + 1, marks[index])))
  expect evaluator.put("{@path}/bids/{supplier}/scores", card).status() == 204
}

// Waits for the closing, and has the whole panel declare no conflicts and give 50 for everything.
pub fn Trial.score_evenly(self) {
  skip(@closes_at - now())
  marks = List.filled(anonymous().get(@path).int_at("terms.criteria.size"), 50)
  panel = @olga.get("{@path}/panel")
  for at in 0..panel.int_at("evaluators.size") {
    evaluator = log_in(panel.text_at("evaluators.{at}.name"))
    expect declare(evaluator, @path).status() == 200
    for supplier in json.decode<List<Text>>(panel.json_at("evaluators.{at}.unscored")) {
      bid = evaluator.get("{@path}/bids/{supplier}/proposals")
      lots = List.filled_by(bid.int_at("proposals.size"), i => bid.int_at("proposals.{i}.lot"))
      expect evaluator.put("{@path}/bids/{supplier}/scores", scorecard(lots, marks)).status() == 204
    }
  }
}

pub fn Trial.exclusion(self, supplier: Str) -> Text { "{@path}/bids/{supplier}/exclusion" }

// `lots` is JSON.
pub fn Trial.exclude(self, supplier: Str, reason: Str = "Ineligible", lots: Str? = none) -> Reply {
  var ruling = json.object().put("reason", reason)
  if lots is some(listed) { ruling = ruling.raw("lots", listed) }
  @olga.put(@exclusion(supplier), ruling.finish())
}

pub fn Trial.award(self) -> Reply { @olga.post("{@path}/award", "") }

// Makes the award, if it hasn't been made.
pub fn Trial.winners(self) -> Text { winners_in(@award()) }

pub fn Trial.debrief(self, supplier: Str) -> Reply {
  log_in(supplier).get("{@path}/bids/{supplier}/debrief")
}
