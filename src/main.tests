// These tests find every route by themselves, including any that's added later.
import json
import server/access_test { Customer }
import server/request_search
import server/scenarios
import server/two_worlds
import ./scenes {
  Trial, approved_supplier, declare, join, log_in, offer, publish, school_meals_for, scorecard,
  wait_for_closing, with_server,
}

with scenarios

// A supplier with one tender at each stage: awarded, being scored and still open.
fn set_up_supplier(name: Str) -> Customer {
  password = "{name} has a password"
  expect scenes.post_password(approved_supplier(name), password, password).status() == 200
  (admin, supplier) = (log_in("admin"), log_in(name))
  evaluator = scenes.approved_evaluator("judge-{name}")
  _ = join("spare-judge-{name}", "evaluator")
  expect admin.delete("/evaluators/spare-judge-{name}").status() == 204
  _ = scenes.approved_officer("buyer-{name}")
  _ = admin.delete("/officers/buyer-{name}")

  closing = school_meals_for(1m)
  described = scenes.school_meals
    .replace(`"closes_at"`, `"description": "Lunches", "closes_at"`)
    .replace(`"budget_cents"`, `"description": "Ten schools", "budget_cents"`)
    .replace(`"weight": 10`, `"weight": 10, "min_mark": 50`)
    .replace(`"higher_quality"`, `"more_suppliers"`)
  tenders = [closing, closing, described].map(terms => publish(admin, terms))
  bundled = offer([(1, 900), (2, 900)], `[{"lots": [1, 2], "discount_percent": 5}]`)
  bid = bundled.replace("Soup", "Soup by {name}")
  for tender in tenders {
    expect supplier.put("{tender}/bid", bid).status() == 201
    expect admin.put("{tender}/panel/judge-{name}", "").status() == 204
  }

  // Nobody bids in this one, so it's ready for its award as soon as it closes.
  unwanted = publish(admin, closing)
  expect admin.put("{unwanted}/panel/judge-{name}", "").status() == 204
  expect admin.delete("{unwanted}/panel/judge-{name}").status() == 204

  rivals = ["rival-{name}", "other-rival-{name}"]
  for rival in rivals {
    _ = approved_supplier(rival).put("{tenders[1]}/bid", bundled)
  }

  expect admin.delete("/suppliers/{rivals[0]}").status() == 204
  expect admin.put("/suppliers/{rivals[0]}/same-as/{rivals[1]}", "").status() == 204

  scenes.skip(1m)
  for tender in tenders[..2] {
    _ = declare(evaluator, tender)
    _ = evaluator.get("{tender}/bids/{name}/proposals")
    expect evaluator.put("{tender}/bids/{name}/scores", scorecard([1, 2], [50, 50])).status() == 204
    _ = evaluator.get("{tender}/bids/{name}/scores")
  }

  for tender in tenders[..2] {
    exclusion = "{tender}/bids/{name}/exclusion"
    ruling = json.object().put("reason", "{name} has no kitchen there").ints("lots", [2]).finish()
    expect admin.put(exclusion, ruling).status() == 204
    expect admin.delete(exclusion).status() == 204
    expect admin.put(exclusion, ruling).status() == 204
    expect supplier.get(exclusion).status() == 200
  }

  expect declare(evaluator, tenders[1], rivals).status() == 200
  expect admin.post("{tenders[0]}/award", "").status() == 201
  _ = supplier.get("{tenders[0]}/bids/{name}/debrief")
  expect supplier.delete("{tenders[2]}/bid").status() == 204
  _ = supplier.put("{tenders[2]}/bid", bid)
  expect supplier.get("/suppliers/{name}").status() == 200
  spare = log_in(name)
  Customer {
    people: [supplier],
    staff: [admin, evaluator],
    staff_only: [
      "/officers/*",
      "/evaluators/*",
      "GET /suppliers",
      "PUT DELETE /suppliers/:name",
      "PUT /suppliers/:name/same-as/:other",
      "POST /tenders",
      "POST /tenders/:id/award",
      "/tenders/:id/panel/*",
      "/tenders/:id/declaration",
      "/tenders/:id/bids",
      "/tenders/:id/bids/:supplier",
      "/tenders/:id/bids/:supplier/proposals",
      "/tenders/:id/bids/:supplier/scores",
      "PUT DELETE /tenders/:id/bids/:supplier/exclusion",
    ],
    leavers: [(spare, spare.new_request("POST", "/logout", ""))],
  }
}

test "each route keeps suppliers apart" {
  set_time_limit(5m)

  // Tenders and their winners are public, and any approved supplier may bid in any tender.
  access_test.run(with_server, set_up_supplier, [
    :shared_input("PUT /tenders/:id/bid", "id"),
    :shared("GET /tenders"),
    :shared("GET /tenders/:id"),
    :shared("GET /tenders/:id/award"),
    :outlives_removal("GET /tenders/:id"),
    :outlives_removal("GET /tenders/:id/award"),
  ])
}

test "no sequence of requests breaks a rule or causes a panic" (seed: request_search.Seed) {
  set_time_limit(5m)
  request_search.run(with_server, seed, set_up_supplier)
}

test "after closing, neither a rival nor an evaluator with a conflict can tell what's in a bid" {
  set_time_limit(5m)
  two_worlds.run(with_server, worlds => {
    trial = Trial.meals()
    (acme, bolt) = (log_in("acme"), log_in("bolt"))
    _ = worlds.secretly_either(
      owner: acme,
      outsiders: [trial.eve, bolt],
      () => acme.put("{trial.path}/bid", offer([(1, 900)])),
      () => acme.put("{trial.path}/bid", offer([(2, 700), (3, 800)])),
    )

    wait_for_closing(trial.path)
    for outsider in [trial.eve, bolt] {
      _ = declare(outsider, trial.path, ["acme"])
      _ = outsider.delete("{trial.path}/bid")
      _ = outsider.put("{trial.path}/bids/acme/scores", scorecard([1], [50, 50]))
    }
  })
}
