import json
import server/scenarios { anonymous, start }
import ./scenes { approved_officer, join, log_in, school_meals, school_meals_for, with_server }

with scenarios

test "anyone can read a published tender, and the newest is listed first" {
  with_server(() => {
    olga = approved_officer("olga")
    (first, second) = (scenes.publish(olga), scenes.publish(olga))
    shown = anonymous().get(first)
    expect shown.text_at("stage") == "bidding" and shown.int_at("terms.lots.2.budget_cents") == 2000
    expect shown.text_at("terms.tiebreaks.0") == "higher_quality"
    expect shown.text_at("method.1")
      .starts_with("A discount counts only if its whole bundle is won")

    page = anonymous().get("/tenders?limit=1")
    expect second.ends_with(page.text_at("tenders.0.id"))
    expect first.ends_with(
      anonymous().get("/tenders?from={page.text_at("next")}").text_at("tenders.0.id")
    )
    expect anonymous().get("/tenders/nothing").status() == 404
  })
}

// Real tenders were published with these words, so don't edit them to make a test pass.
const published_method: [u8] = embed "../test/data/published_method.txt"
const method_on_turning_down: [u8] = embed "../test/data/method_on_turning_down.txt"

fn entries_in(file: [u8]) -> List<Text> { file.utf8_lossy().lines().map(line => copy line) }

expect wording(:first) == entries_in(published_method)

fn expect_published_method(shown: scenarios.Reply, stage: Str) {
  expect shown.text_at("stage") == stage
  entries = entries_in(published_method) + entries_in(method_on_turning_down)
  expect json.decode<List<Text>>(shown.json_at("method")) == entries
}

test "a tender shows the method that it was published with, word for word, at every stage" {
  with_server(() => {
    trial = scenes.Trial.meals()
    expect_published_method(trial.olga.post("/tenders", school_meals), "bidding")
    start([])
    expect_published_method(anonymous().get(trial.path), "bidding")
    trial.score_evenly()
    expect_published_method(anonymous().get(trial.path), "evaluating")
    expect trial.award().status() == 201
    expect_published_method(anonymous().get(trial.path), "awarded")
  })
}

test "only an approved officer publishes" {
  with_server(() => {
    olga = approved_officer("olga")
    expect log_in("admin").delete("/officers/olga").status() == 204
    for client in [
      olga,
      join("otto", "officer"),
      join("acme", "supplier"),
      join("eve", "evaluator"),
    ] {
      expect client.post("/tenders", school_meals).status() == 403
    }

    expect anonymous().post("/tenders", school_meals).status() == 401
  })
}

test "terms that make no sense are refused" {
  with_server(() => {
    admin = log_in("admin")
    north = `{"title": "North", "budget_cents": 1000}, `
    for (good, bad) in [
      ("2027-03-02", "2027-03-01"),
      (`"price_weight": 60`, `"price_weight": 61`),
      ("lower_price", "higher_quality"),
      ("lower_price", "coin_toss"),
      (`supplier": 2`, `supplier": 0`),
      ("2000", "0"),
      ("School meals", " "),
    ] {
      expect admin.post("/tenders", school_meals.replace(good, bad)).status() == 400
    }

    expect admin.post("/tenders", school_meals.replace(north, north.repeat(14))).status() == 201
    expect admin.post("/tenders", school_meals.replace(north, north.repeat(15))).status() == 400
  })
}

fn expect_too_short(officer: scenarios.TestClient, open_for: Duration) {
  reply = officer.post("/tenders", school_meals_for(open_for))
  expect reply.status() == 400 and reply.text_at("field") == "closes_at"
}

test "by default, a tender has to be open for a day" {
  scenes.with_settings([], () => {
    olga = approved_officer("olga")
    for open_for in [200ms, 23h, 24h - 1s] { expect_too_short(olga, open_for) }
    expect anonymous().get("/tenders").int_at("tenders.size") == 0
    for open_for in [24h + 1s, 25h] { _ = scenes.publish(olga, school_meals_for(open_for)) }
  })
}

test "exactly the minimum is enough, and a millisecond less isn't" {
  var state = State {}
  terms = json.decode<Terms>(school_meals)
  var in_time = saved_state.fake_tx("olga", terms.closes_at - 60s)
  var too_late = saved_state.fake_tx("olga", terms.closes_at - 60s + 1ms)
  expect save_tender(edit state, edit too_late, terms, 60s) fails error.Error { status: 400, .. }
  _ = save_tender(edit state, edit in_time, terms, 60s)
  expect state.tenders.size() == 1
}

test "the minimum is the operator's, and a tender that's already published stands" {
  with_server(() => {
    (olga, acme) = (approved_officer("olga"), scenes.approved_supplier("acme"))
    for open_for in [-1h, 0s] { expect_too_short(olga, open_for) }
    tender = scenes.publish(olga, school_meals_for(1m))

    start(["MIN_BIDDING_SECONDS=31536000"])
    expect_too_short(olga, 364 * 24h)
    _ = scenes.publish(olga, school_meals_for(366 * 24h))
    expect acme.put("{tender}/bid", scenes.offer([(1, 900)])).status() == 201
    scenarios.wait(1m)
    expect anonymous().get(tender).text_at("stage") == "evaluating"
  })
}

test "the server refuses to start with any other minimum, and names the setting" {
  with_server(() => {
    scenarios.kill()
    for value in ["-1", "1.5", "soon", "31536001", ""] {
      refusal = scenarios.run_command("MIN_BIDDING_SECONDS={value}")
      expect refusal.exit_code == 2 and refusal.stderr.contains("MIN_BIDDING_SECONDS")
    }
  })
}
