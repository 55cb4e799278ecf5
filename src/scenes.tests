// Steps that the scenes share. A scene runs the real server on a simulated network, disk and clock.
import json
import server/scenarios { Reply, TestClient, anonymous, as_user, checkpoint, day, move_clock, wait }
import ./main

pub fn with_server(scene: fn()) {
  scenarios.run(
    main.main,
    settings: ["ADMIN_NAME=admin", "ADMIN_PASSWORD=admin has a password", "MIN_BIDDING_SECONDS=0"],
    scene,
  )
}

pub fn with_default_minimum(scene: fn()) {
  scenarios.run(
    main.main,
    settings: ["ADMIN_NAME=admin", "ADMIN_PASSWORD=admin has a password"],
    scene,
  )
}

fn credentials(name: Str) -> json.Writer {
  json.object().put("name", name).put("password", "{name} has a password")
}

pub fn try_to_join(name: Str, role: Str) -> Reply {
  anonymous().post("/join", credentials(name).put("role", role).finish())
}

pub fn join(name: Str, role: Str) -> TestClient {
  as_user(name).with_login(try_to_join(name, role))
}

pub fn log_in(name: Str) -> TestClient {
  as_user(name).with_login(anonymous().post("/login", credentials(name).finish()))
}

pub fn post_password(client: TestClient, old_password: Str, new_password: Str) -> Reply {
  form = json.object().put("old_password", old_password).put("new_password", new_password)
  client.post("/password", form.finish())
}

pub fn approved_officer(name: Str) -> TestClient {
  officer = join(name, "officer")
  expect log_in("admin").put("/officers/{name}", "").status() == 204
  officer
}

pub fn approved_supplier(name: Str) -> TestClient {
  supplier = join(name, "supplier")
  expect log_in("admin").put("/suppliers/{name}", "").status() == 204
  supplier
}

pub fn approved_evaluator(name: Str) -> TestClient {
  evaluator = join(name, "evaluator")
  expect log_in("admin").put("/evaluators/{name}", "").status() == 204
  evaluator
}

// Scenes start on 2027-03-01, just after 09:00.
pub const school_meals = """
  \{"title": "School meals", "closes_at": "2027-03-02T09:00:00Z",
   "lots": [\{"title": "North", "budget_cents": 1000}, \{"title": "South", "budget_cents": 1000},
            \{"title": "East", "budget_cents": 2000}],
   "price_weight": 60, "criteria": [\{"name": "Taste", "weight": 30}, \{"name": "Waste", "weight": 10}],
   "tiebreaks": ["higher_quality", "lower_price"], "max_lots_per_supplier": 2}
  """

// Returns the new tender's path.
pub fn publish(officer: TestClient) -> Text {
  "/tenders/{officer.post("/tenders", school_meals).text_at("id")}"
}

const one_lot = """
  \{"title": "School meals", "closes_at": "2027-03-02T09:00:00Z",
   "lots": [\{"title": "North", "budget_cents": 100000}],
   "price_weight": 60, "criteria": [\{"name": "Taste", "weight": 40}],
   "tiebreaks": [], "max_lots_per_supplier": 1}
  """

pub fn publish_one_lot(officer: TestClient) -> Text {
  "/tenders/{officer.post("/tenders", one_lot).text_at("id")}"
}

pub fn now() -> Moment { Moment.from_ms(checkpoint().at) }

pub fn school_meals_until(closes_at: Moment) -> Text {
  school_meals.replace("2027-03-02T09:00:00Z", "{closes_at}")
}

// A simulation repeats its whole scene for each order that it tries, so it gets more of them with a
// tender that closes soon.
pub fn publish_until(officer: TestClient, closes_at: Moment) -> Text {
  "/tenders/{officer.post("/tenders", school_meals_until(closes_at)).text_at("id")}"
}

// Takes each lot's number and price, and the bundles as JSON.
pub fn offer(prices: [(Int, Int)], bundles: Str = "[]") -> Text {
  quotes = prices.map(((lot, price)) => {
    json.object()
      .put("lot", lot)
      .put("price_cents", price)
      .put("proposal", "Soup for lot {lot}")
      .finish()
  })

  json.object().raw_list("quotes", quotes).raw("bundles", bundles).finish()
}

pub fn close_bidding() {
  move_clock(day)
  wait(5s)
}

pub fn declare(evaluator: TestClient, tender: Str, conflicts: [Text] = []) -> Reply {
  evaluator.post("{tender}/declaration", json.object().texts("conflicts", conflicts).finish())
}

// Everyone in a tender that has two bids, and eve and eli on its panel.
pub data Cast {
  admin: TestClient,
  acme: TestClient,
  bolt: TestClient,
  eve: TestClient,
  eli: TestClient,
}

pub fn Cast.new() -> Cast {
  Cast {
    admin: log_in("admin"),
    acme: approved_supplier("acme"),
    bolt: approved_supplier("bolt"),
    eve: approved_evaluator("eve"),
    eli: approved_evaluator("eli"),
  }
}

// Returns the tender's path. It's still open.
pub fn Cast.start_tender(self) -> Text {
  tender = publish(@admin)
  both_halves = `[{"lots": [1, 2], "discount_percent": 20}]`
  expect @acme.put("{tender}/bid", offer([(1, 900), (2, 900), (3, 1500)], both_halves)).status()
    == 201
  expect @bolt.put("{tender}/bid", offer([(1, 850), (3, 1600)])).status() == 201
  for name in ["eve", "eli"] {
    expect @admin.put("{tender}/panel/{name}", "").status() == 204
  }

  tender
}

// Gives each of these lots the same marks for taste and for waste.
pub fn scorecard(lots: [Int], taste: Int, waste: Int) -> Text {
  cards = lots.map(lot => json.object().put("lot", lot).ints("marks", [taste, waste]).finish())
  json.object().raw_list("lots", cards).finish()
}

// Closes the tender, and has both evaluators give 50 for everything.
pub fn Cast.score_evenly(self, tender: Str) {
  close_bidding()
  for evaluator in [@eve, @eli] {
    _ = declare(evaluator, tender)
    expect evaluator.put("{tender}/bids/acme/scores", scorecard([1, 2, 3], 50, 50)).status() == 204
    expect evaluator.put("{tender}/bids/bolt/scores", scorecard([1, 3], 50, 50)).status() == 204
  }
}
