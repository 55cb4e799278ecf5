import tasks
import server/scenarios { anonymous, kill, start }
import ./scenes {
  approved_officer, approved_supplier, join, log_in, offer, plain_terms, publish, scorecard,
  wait_for_closing, with_server,
}

with scenarios

fn expect_not_approved(reply: scenarios.Reply) {
  expect reply.status() == 403 and reply.text_at("error") == "not_approved"
}

test "a supplier can bid in every tender once an officer has approved it" {
  with_server(() => {
    (olga, acme) = (approved_officer("olga"), join("acme", "supplier"))
    bid = "{publish(olga, plain_terms())}/bid"
    expect_not_approved(acme.put(bid, offer([(1, 80_000)])))
    expect acme.get(bid).status() == 404

    for _ in 0..2 { expect olga.put("/suppliers/acme", "").status() == 204 }
    expect acme.put(bid, offer([(1, 80_000)])).status() == 201

    kill()
    start([])
    expect acme.put(bid, offer([(1, 70_000)])).status() == 200
    expect acme.put("{publish(olga, plain_terms())}/bid", offer([(1, 70_000)])).status() == 201
  })
}

test "only an approved officer lists, approves or suspends, and only suppliers" {
  with_server(() => {
    (olga, bolt) = (approved_officer("olga"), approved_supplier("bolt"))
    dismissed = approved_officer("omar")
    expect log_in("admin").delete("/officers/omar").status() == 204
    for (client, status) in [
      (join("acme", "supplier"), 403),
      (bolt, 403),
      (join("eve", "evaluator"), 403),
      (join("otto", "officer"), 403),
      (dismissed, 403),
      (anonymous(), 401),
    ] {
      expect client.get("/suppliers").status() == status
      expect client.put("/suppliers/acme", "").status() == status
      expect client.delete("/suppliers/bolt").status() == status
    }

    for name in ["eve", "otto", "nobody"] {
      expect olga.put("/suppliers/{name}", "").status() == 404
      expect olga.delete("/suppliers/{name}").status() == 404
    }
  })
}

test "a suspended supplier can't bid, but its lodged bid stands and can win" {
  with_server(() => {
    (olga, eve) = (approved_officer("olga"), scenes.approved_evaluator("eve"))
    (acme, bolt, cork) =
      (approved_supplier("acme"), approved_supplier("bolt"), approved_supplier("cork"))
    _ = approved_supplier("dune")
    tender = publish(olga, plain_terms())
    bid = "{tender}/bid"
    receipt = acme.put(bid, offer([(1, 80_000)])).text_at("receipt")
    expect bolt.put(bid, offer([(1, 90_000)])).status() == 201
    expect cork.put(bid, offer([(1, 70_000)])).status() == 201
    for name in ["acme", "cork", "dune", "acme"] {
      reply = olga.delete("/suppliers/{name}")
      expect reply.status() == 204 and reply.body == ""
    }

    expect_not_approved(acme.put(bid, offer([(1, 60_000)])))
    standing = acme.get(bid)
    expect standing.int_at("offer.quotes.0.price_cents") == 80_000
    expect standing.text_at("receipt") == receipt
    expect cork.delete(bid).status() == 204
    expect_not_approved(cork.put(bid, offer([(1, 70_000)])))

    wait_for_closing(tender)
    expect_not_approved(acme.put(bid, offer([(1, 60_000)])))
    late = bolt.put(bid, offer([(1, 60_000)]))
    expect late.status() == 409 and late.text_at("error") == "closed"

    expect olga.put("{tender}/panel/eve", "").status() == 204
    expect scenes.declare(eve, tender).status() == 200
    for name in ["acme", "bolt"] {
      expect eve.put("{tender}/bids/{name}/scores", scorecard([1], [50])).status() == 204
    }

    expect olga.post("{tender}/award", "").text_at("lots.0.winner") == "acme"
    expect acme.get("{tender}/bids/acme/debrief").json_at("lots.0.points") == "32.00"
    expect bolt.get("{tender}/bids/bolt/debrief").json_at("lots.0.points") == "26.00"
  })
}

test "a revision that races a suspension is either saved before it or refused" {
  with_server(() => {
    (admin, acme) = (log_in("admin"), approved_supplier("acme"))
    bid = "{publish(admin, plain_terms())}/bid"
    expect acme.put(bid, offer([(1, 80_000)])).status() == 201
    (revision, once_suspended) = simulate(
      only: [],
      () => tasks.all(
        () => acme.put(bid, offer([(1, 60_000)])),
        () => {
          expect admin.delete("/suppliers/acme").status() == 204
          acme.get(bid).int_at("offer.quotes.0.price_cents")
        },
      ),
    )

    expect (revision.status(), once_suspended) is (200, 60_000) | (403, 80_000)
    expect acme.get(bid).int_at("offer.quotes.0.price_cents") == once_suspended
  })
}

test "suppliers are listed in pages, newest first, whoever has bid" {
  with_server(() => {
    olga = approved_officer("olga")
    (_, bolt, _) = (join("acme", "supplier"), approved_supplier("bolt"), join("cork", "supplier"))
    _ = join("eve", "evaluator")
    first = olga.get("/suppliers?limit=2")
    expect first.json_at("suppliers")
      == `[{"name":"cork","approved":false},{"name":"bolt","approved":true}]`
    rest = "/suppliers?limit=2&from={first.text_at("next")}"
    second = olga.get(rest)
    expect second.body == `{"suppliers":[{"name":"acme","approved":false}]}`

    expect bolt.put("{publish(olga, plain_terms())}/bid", offer([(1, 90_000)])).status() == 201
    expect olga.get("/suppliers?limit=2").body == first.body and olga.get(rest).body == second.body
    expect olga.get("/suppliers?limit=2&from=nonsense").body == first.body
    for limit in [0, 201] { expect olga.get("/suppliers?limit={limit}").status() == 400 }
  })
}

test "the newest supplier is listed first even if the clock has been set back" {
  with_server(() => {
    _ = join("acme", "supplier")
    scenarios.move_clock(-1h)
    _ = join("bolt", "supplier")
    expect log_in("admin").get("/suppliers").text_at("suppliers.0.name") == "bolt"
  })
}

test "a suspended supplier who repeats an idempotency key gets the first reply, and saves nothing" {
  with_server(() => {
    (olga, acme) = (approved_officer("olga"), approved_supplier("acme"))
    (bid, first_offer) = ("{publish(olga, plain_terms())}/bid", offer([(1, 80_000)]))
    first = acme.with_header("idempotency-key", "k1").put(bid, first_offer)
    expect first.status() == 201 and acme.put(bid, offer([(1, 70_000)])).status() == 200
    expect olga.delete("/suppliers/acme").status() == 204

    repeat = acme.with_header("idempotency-key", "k1").put(bid, first_offer)
    expect repeat.status() == 201 and repeat.body == first.body
    expect acme.get(bid).int_at("offer.quotes.0.price_cents") == 70_000
    expect_not_approved(acme.with_header("idempotency-key", "k2").put(bid, first_offer))
  })
}
