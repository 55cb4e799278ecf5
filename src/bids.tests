import sim
import tasks
import server/scenarios { anonymous, day, kill, move_clock, start, wait }
import server/two_worlds
import ./scenes {
  Trial, approved_supplier, join, log_in, offer, plain_terms, publish, school_meals_for,
  wait_for_closing, with_server,
}

with scenarios

test "a supplier lodges, revises and withdraws a bid" {
  with_server(() => {
    (bid, acme) = ("{publish(log_in("admin"))}/bid", approved_supplier("acme"))
    expect acme.put(bid, offer([(1, 900)])).status() == 201
    revised =
      acme.put(bid, offer([(2, 800), (3, 2000)], `[{"lots": [2, 3], "discount_percent": 7.5}]`))
    expect revised.status() == 200

    shown = acme.get(bid)
    expect shown.text_at("receipt") == revised.text_at("receipt")
    expect shown.int_at("offer.quotes.size") == 2
      and shown.int_at("offer.quotes.0.price_cents") == 800
    expect shown.json_at("offer.bundles.0.discount_percent") == "7.50"

    expect acme.delete(bid).status() == 204
    expect acme.get(bid).status() == 404 and acme.delete(bid).status() == 404
  })
}

test "a flawed bid is refused, and so is one from anyone but a supplier" {
  with_server(() => {
    (admin, acme) = (log_in("admin"), approved_supplier("acme"))
    bid = "{publish(admin)}/bid"
    all_lots = [(1, 900), (2, 900), (3, 900)]
    for (body, code) in [
      (offer([(4, 900)]), "unknown_lot"),
      (offer([(1, 900), (1, 800)]), "repeated_lot"),
      (offer([(1, 1001)]), "over_budget"),
      (offer(all_lots, `[{"lots": [1, 1], "discount_percent": 5}]`), "repeated_lot"),
      (offer([(1, 900)], `[{"lots": [1, 2], "discount_percent": 5}]`), "unquoted_lot"),
      (offer(all_lots, `[{"lots": [1, 2, 3], "discount_percent": 5}]`), "bundle_over_cap"),
    ] {
      expect acme.put(bid, body).text_at("error") == code
    }

    for body in [
      offer([]),
      offer([(1, -1)]),
      offer(all_lots, `[{"lots": [1, 2], "discount_percent": 101}]`),
    ] {
      expect acme.put(bid, body).status() == 400
    }

    for client in [admin, join("eve", "evaluator")] {
      expect client.put(bid, offer(all_lots)).status() == 403
    }
  })
}

test "a full tender refuses a 501st bid, and still lets its bidders revise and withdraw" {
  set_time_limit(5m)
  with_server(() => {
    admin = log_in("admin")
    (bid, elsewhere) = ("{publish(admin)}/bid", "{publish(admin)}/bid")
    bidders = List.filled_by(500, i => approved_supplier("supplier{i}"))
    for bidder in bidders { expect bidder.put(bid, offer([(1, 900)])).status() == 201 }

    late = approved_supplier("late")
    refusal = late.put(bid, offer([(1, 800)]))
    expect refusal.status() == 409 and refusal.text_at("error") == "too_many_bids"
    expect late.get(bid).status() == 404
    stranger = join("stranger", "supplier")
    expect stranger.put(bid, offer([(1, 800)])).text_at("error") == "not_approved"
    expect late.put(elsewhere, offer([(1, 800)])).status() == 201

    expect bidders[0].put(bid, offer([(1, 700)])).status() == 200
    expect bidders[0].get(bid).int_at("offer.quotes.0.price_cents") == 700

    // Two suppliers race for the place that a withdrawal frees.
    expect bidders[1].delete(bid).status() == 204
    statuses = tasks.map([late, bidders[1]], rival => rival.put(bid, offer([(1, 800)])).status())
    expect statuses.sorted() == [201, 409]
  })
}

test "500 strangers can't shut out an approved supplier" {
  set_time_limit(5m)
  with_server(() => {
    (admin, acme) = (log_in("admin"), approved_supplier("acme"))
    tender = publish(admin, plain_terms())
    replies = List.filled_by(500, i => {
      join("stranger{i}", "supplier").put("{tender}/bid", offer([(1, 90_000)]))
    })

    expect acme.put("{tender}/bid", offer([(1, 80_000)])).status() == 201
    for reply in replies {
      expect reply.status() == 403 and reply.text_at("error") == "not_approved"
    }

    wait_for_closing(tender)
    expect admin.get("{tender}/bids").json_at("suppliers") == `["acme"]`
  })
}

test "after closing, no bid is lodged, revised or withdrawn" {
  with_server(() => {
    (bid, acme) = ("{publish(log_in("admin"))}/bid", approved_supplier("acme"))
    expect acme.put(bid, offer([(1, 900)])).status() == 201
    wait(day)
    expect approved_supplier("bolt").put(bid, offer([(1, 800)])).text_at("error") == "closed"
    expect acme.put(bid, offer([(1, 700)])).text_at("error") == "closed"
    expect acme.delete(bid).text_at("error") == "closed"
    expect acme.get(bid).int_at("offer.quotes.0.price_cents") == 900
  })
}

test "whatever fails, a bid that got a receipt is kept" {
  with_server(() => {
    bid = "{publish(log_in("admin"))}/bid"
    suppliers = ["acme", "bolt"].map(name => approved_supplier(name))
    replies = simulate(() => tasks.map_index(2, i => suppliers[i].put(bid, offer([(1, 900 + i)]))))
    for i, reply in replies {
      if reply.end is :status(201) {
        expect suppliers[i].get(bid).text_at("receipt") == reply.text_at("receipt")
      }
    }
  })
}

test "officers read bids only after closing, and rivals never do" {
  with_server(() => {
    (admin, acme, bolt) = (log_in("admin"), approved_supplier("acme"), approved_supplier("bolt"))
    tender = publish(admin)
    _ = acme.put("{tender}/bid", offer([(1, 900)]))
    wait(day - 1m)
    for path in ["bids", "bids/acme", "bids/bolt"] {
      expect admin.get("{tender}/{path}").text_at("error") == "sealed"
    }

    // The tender closes even if the server is down at the time.
    kill()
    wait(1h)
    start([])
    wait(5s)
    expect admin.get("{tender}/bids").json_at("suppliers") == `["acme"]`
    expect admin.get("{tender}/bids/acme").int_at("offer.quotes.0.price_cents") == 900
    expect bolt.get("{tender}/bids").status() == 403
      and bolt.get("{tender}/bids/acme").status() == 403
  })
}

test "setting the clock back doesn't reopen a tender" {
  with_server(() => {
    (tender, acme) = (publish(log_in("admin")), approved_supplier("acme"))
    wait_for_closing(tender)
    move_clock(-2h)
    expect acme.put("{tender}/bid", offer([(1, 900)])).text_at("error") == "closed"
  })
}

test "a revision that races the closing is either in the opened bid or refused" {
  delay = 1ms * each(0..20)  // The tender closes about halfway through these.
  with_server(() => {
    (admin, acme) = (log_in("admin"), approved_supplier("acme"))
    tender = publish(admin, school_meals_for(30ms))
    expect acme.put("{tender}/bid", offer([(1, 900)])).status() == 201
    (revision, opened) = simulate(
      only: [],
      () => tasks.all(
        () => {
          wait(delay)
          acme.put("{tender}/bid", offer([(1, 800)]))
        },
        () => {
          var reply = admin.get("{tender}/bids/acme")
          for _ in 0..1_000 {
            if reply.status() != 403 { break }
            wait(10ms)
            reply = admin.get("{tender}/bids/acme")
          }

          reply.int_at("offer.quotes.0.price_cents")
        },
      ),
    )

    expect (revision.status(), opened) is (200, 800) | (409, 900)
  })
}

test "before closing, nobody else can tell that there's a bid" {
  set_time_limit(5m)
  two_worlds.run(with_server, worlds => {
    (admin, acme, eve) =
      (log_in("admin"), approved_supplier("acme"), scenes.approved_evaluator("eve"))
    tender = publish(admin)
    _ = admin.put("{tender}/panel/eve", "")
    outsiders = [admin, approved_supplier("bolt"), eve, anonymous()]
    _ = worlds.secretly(owner: acme, outsiders, () => acme.put("{tender}/bid", offer([(1, 900)])))
    for outsider in outsiders {
      _ = scenes.declare(outsider, tender, ["acme"])
      _ = outsider.put("{tender}/bids/acme/scores", scenes.scorecard([1], [50, 50]))
      _ = outsider.put("{tender}/bids/acme/exclusion", `{"reason": "Late"}`)
      _ = outsider.delete("{tender}/bids/acme/exclusion")
      _ = outsider.put("/suppliers/acme/same-as/bolt", "")
      _ = outsider.delete("/suppliers/acme")
      _ = outsider.get("/suppliers/acme")
    }
  })
}

// secrecy.stet's proofs leave out the award of another tender.
test "another tender's award doesn't show whether a sealed bid was revised or withdrawn" {
  set_time_limit(5m)
  two_worlds.run(with_server, worlds => {
    closed = Trial.meals()
    closed.score_evenly()
    (admin, acme, bolt) = (log_in("admin"), log_in("acme"), log_in("bolt"))
    open = publish(admin, school_meals_for(day))
    for supplier in [acme, bolt] {
      expect supplier.put("{open}/bid", offer([(1, 900)])).status() == 201
    }

    bundled = offer([(2, 700), (3, 800)], `[{"lots": [2, 3], "discount_percent": 10}]`)
    _ = worlds.secretly_either(
      owner: acme,
      outsiders: [admin, bolt],
      () => acme.put("{open}/bid", bundled),
      () => acme.delete("{open}/bid"),
    )

    expect admin.post("{closed.path}/award", "").status() == 201
    expect bolt.put("{open}/bid", offer([(2, 800)])).status() == 200
    expect admin.put("{open}/panel/eve", "").status() == 204
    for outsider in [admin, bolt] {
      _ = outsider.put("{open}/bids/acme/exclusion", `{"reason": "Late"}`)
      _ = outsider.delete("{open}/bids/acme/exclusion")
      _ = outsider.put("/suppliers/acme/same-as/bolt", "")
      _ = outsider.delete("{open}/bid")
      _ = outsider.delete("{open}/panel/eve")
    }
  })
}

fn expect_not_found(reply: scenarios.Reply, message: Str) {
  expect reply.status() == 404 and reply.text_at("message") == message
}

test "each route has its own refusal for a supplier who has no bid, and for an unknown name" {
  with_server(() => {
    trial = Trial()
    (_, _) = (trial.bid("acme", [80_000]), approved_supplier("dune"))
    bids = "{trial.path}/bids"
    for page in ["", "/debrief"] {
      for name in ["acme", "dune"] {
        expect scenes.refusal(trial.olga.get("{bids}/{name}{page}")) == "403 sealed"
      }

      expect_not_found(trial.olga.get("{bids}/nobody{page}"), "it wasn't found")
    }

    trial.close()
    expect_not_found(trial.olga.get("{bids}/dune"), "it wasn't found")
    expect_not_found(trial.exclude("dune"), "nobody of that name has a bid here")
    expect_not_found(trial.olga.get("/suppliers/nobody"), "no supplier has that name")
  })
}
