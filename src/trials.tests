// A tender for the scenes about turning quotes down. Every budget is 100,000 cents, the price's
// weight is 60, and there are no tiebreaks. olga is its officer, and eve is on its panel.
import json
import server/scenarios { Reply, TestClient, wait }
import ./scenes { log_in }

pub const taste = `[{"name": "Taste", "weight": 40}]`
pub const taste_of_50 = `[{"name": "Taste", "weight": 40, "min_mark": 50}]`

// It's short because a simulation repeats the whole scene for each order that it tries.
const time_to_bid = 2s

pub fn terms_of(
  criteria: Str,
  lots: Int = 1,
  cap: Int = 1,
  open_for: Duration = time_to_bid,
) -> Text {
  json.object()
    .put("title", "School meals")
    .put("closes_at", "{scenes.now() + open_for}")
    .raw_list("lots", List.filled_by(lots, _ => copy `{"title": "Lot", "budget_cents": 100000}`))
    .put("price_weight", 60)
    .raw("criteria", criteria)
    .raw("tiebreaks", "[]")
    .put("max_lots_per_supplier", cap)
    .finish()
}

pub data Trial { path: Text, olga: TestClient, eve: TestClient }

pub fn Trial.new(criteria: Str = taste, lots: Int = 1, cap: Int = 1) -> Trial {
  (olga, eve) = (scenes.approved_officer("olga"), scenes.approved_evaluator("eve"))
  path = "/tenders/{olga.post("/tenders", terms_of(criteria, lots, cap)).text_at("id")}"
  expect olga.put("{path}/panel/eve", "").status() == 204
  Trial { path, olga, eve }
}

// A new supplier quotes these prices for the first lots.
pub fn Trial.bid(self, name: Str, prices: [Int], bundles: Str = "[]") -> TestClient {
  supplier = scenes.approved_supplier(name)
  quotes = List.filled_by(prices.size, index => (index + 1, prices[index]))
  expect supplier.put("{@path}/bid", scenes.offer(quotes, bundles)).status() == 201
  supplier
}

// Waits for the closing, and has eve declare that she has no conflicts.
pub fn Trial.close(self) {
  wait(time_to_bid + 100ms)
  expect scenes.declare(@eve, @path).status() == 200
}

// Adds an evaluator with no conflicts to the panel, after closing.
pub fn Trial.seat(self, name: Str) -> TestClient {
  evaluator = scenes.approved_evaluator(name)
  expect @olga.put("{@path}/panel/{name}", "").status() == 204
  expect scenes.declare(evaluator, @path).status() == 200
  evaluator
}

// Takes the marks for each of the bid's lots.
pub fn Trial.mark(self, evaluator: TestClient, supplier: Str, marks: [List<Int>]) {
  lots = List.filled_by(marks.size, index => {
    json.object().put("lot", index + 1).ints("marks", marks[index]).finish()
  })

  card = json.object().raw_list("lots", lots).finish()
  expect evaluator.put("{@path}/bids/{supplier}/scores", card).status() == 204
}

pub fn Trial.exclusion(self, supplier: Str) -> Text { "{@path}/bids/{supplier}/exclusion" }

// `lots` is JSON.
pub fn Trial.exclude(self, supplier: Str, reason: Str = "Ineligible", lots: Str? = none) -> Reply {
  var ruling = json.object().put("reason", reason)
  if lots is some(listed) { ruling = ruling.raw("lots", listed) }
  @olga.put(@exclusion(supplier), ruling.finish())
}

pub fn refusal(reply: Reply) -> Text { "{reply.status()} {reply.text_at("error")}" }

pub fn Trial.award(self) -> Reply { @olga.post("{@path}/award", "") }

// Makes the award, and returns each lot's winner, as in "acme null".
pub fn Trial.winners(self) -> Text {
  notice = @award()
  names = List.filled_by(notice.int_at("lots.size"), lot => notice.json_at("lots.{lot}.winner"))
  names.join(" ").replace(`"`, "")
}

pub fn Trial.debrief(self, supplier: Str) -> Reply {
  log_in(supplier).get("{@path}/bids/{supplier}/debrief")
}

// A lot's outcome, price and points in a debrief.
pub fn summary(debrief: Reply, lot: Int) -> Text {
  fields = ["outcome", "price_cents", "points"]
  fields.map(field => debrief.json_at("lots.{lot - 1}.{field}")).join(" ").replace(`"`, "")
}
