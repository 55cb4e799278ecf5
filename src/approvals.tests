import tasks
import server/scenarios { TestClient, anonymous, kill, start }
import ./scenes {
  Trial, approved_evaluator, approved_officer, approved_supplier, join, log_in, offer, plain_terms,
  publish, refusal, restart_with_administrator, scorecard, summary, wait_for_closing, with_server,
}

with scenarios

fn expect_not_approved(reply: scenarios.Reply) {
  expect reply.status() == 403 and reply.text_at("error") == "not_approved"
}

test "a supplier can bid in every tender once an officer has approved it" {
  with_server(() => {
    (olga, acme) = (approved_officer("olga"), join("acme", "supplier"))
    bid = "{publish(olga, plain_terms())}/bid"
    expect_not_approved(acme.put(bid, offer([(1, 80_000)])))
    expect acme.get(bid).status() == 404

    for _ in 0..2 { expect olga.put("/suppliers/acme", "").status() == 204 }
    expect acme.put(bid, offer([(1, 80_000)])).status() == 201

    kill()
    start([])
    expect acme.put(bid, offer([(1, 70_000)])).status() == 200
    expect acme.put("{publish(olga, plain_terms())}/bid", offer([(1, 70_000)])).status() == 201
  })
}

test "only an approved officer lists, approves or suspends, and only suppliers" {
  with_server(() => {
    (olga, bolt) = (approved_officer("olga"), approved_supplier("bolt"))
    dismissed = approved_officer("omar")
    expect log_in("admin").delete("/officers/omar").status() == 204
    for (client, status) in [
      (join("acme", "supplier"), 403),
      (bolt, 403),
      (join("eve", "evaluator"), 403),
      (join("otto", "officer"), 403),
      (dismissed, 403),
      (anonymous(), 401),
    ] {
      expect client.get("/suppliers").status() == status
      expect client.put("/suppliers/acme", "").status() == status
      expect client.delete("/suppliers/bolt").status() == status
    }

    for name in ["eve", "otto", "nobody"] {
      expect olga.put("/suppliers/{name}", "").status() == 404
      expect olga.delete("/suppliers/{name}").status() == 404
    }
  })
}

test "a suspended supplier can't bid, but its lodged bid stands and can win" {
  with_server(() => {
    (olga, eve) = (approved_officer("olga"), approved_evaluator("eve"))
    (acme, bolt, cork) =
      (approved_supplier("acme"), approved_supplier("bolt"), approved_supplier("cork"))
    _ = approved_supplier("dune")
    tender = publish(olga, plain_terms())
    bid = "{tender}/bid"
    receipt = acme.put(bid, offer([(1, 80_000)])).text_at("receipt")
    expect bolt.put(bid, offer([(1, 90_000)])).status() == 201
    expect cork.put(bid, offer([(1, 70_000)])).status() == 201
    for name in ["acme", "cork", "dune", "acme"] {
      reply = olga.delete("/suppliers/{name}")
      expect reply.status() == 204 and reply.body == ""
    }

    expect_not_approved(acme.put(bid, offer([(1, 60_000)])))
    standing = acme.get(bid)
    expect standing.int_at("offer.quotes.0.price_cents") == 80_000
    expect standing.text_at("receipt") == receipt
    expect cork.delete(bid).status() == 204
    expect_not_approved(cork.put(bid, offer([(1, 70_000)])))

    wait_for_closing(tender)
    expect_not_approved(acme.put(bid, offer([(1, 60_000)])))
    late = bolt.put(bid, offer([(1, 60_000)]))
    expect late.status() == 409 and late.text_at("error") == "closed"

    expect olga.put("{tender}/panel/eve", "").status() == 204
    expect scenes.declare(eve, tender).status() == 200
    for name in ["acme", "bolt"] {
      expect eve.put("{tender}/bids/{name}/scores", scorecard([1], [50])).status() == 204
    }

    expect olga.post("{tender}/award", "").text_at("lots.0.winner") == "acme"
    expect acme.get("{tender}/bids/acme/debrief").json_at("lots.0.points") == "32.00"
    expect bolt.get("{tender}/bids/bolt/debrief").json_at("lots.0.points") == "26.00"
  })
}

test "a revision that races a suspension is either saved before it or refused" {
  with_server(() => {
    (admin, acme) = (log_in("admin"), approved_supplier("acme"))
    bid = "{publish(admin, plain_terms())}/bid"
    expect acme.put(bid, offer([(1, 80_000)])).status() == 201
    (revision, once_suspended) = simulate(
      only: [],
      () => tasks.all(
        () => acme.put(bid, offer([(1, 60_000)])),
        () => {
          expect admin.delete("/suppliers/acme").status() == 204
          acme.get(bid).int_at("offer.quotes.0.price_cents")
        },
      ),
    )

    expect (revision.status(), once_suspended) is (200, 60_000) | (403, 80_000)
    expect acme.get(bid).int_at("offer.quotes.0.price_cents") == once_suspended
  })
}

test "suppliers are listed in pages, newest first, whoever has bid" {
  with_server(() => {
    olga = approved_officer("olga")
    (_, bolt, _) = (join("acme", "supplier"), approved_supplier("bolt"), join("cork", "supplier"))
    _ = join("eve", "evaluator")
    first = olga.get("/suppliers?limit=2")
    expect first.json_at("suppliers")
      == `[{"name":"cork","approved":false},{"name":"bolt","approved":true}]`
    rest = "/suppliers?limit=2&from={first.text_at("next")}"
    second = olga.get(rest)
    expect second.body == `{"suppliers":[{"name":"acme","approved":false}]}`

    expect bolt.put("{publish(olga, plain_terms())}/bid", offer([(1, 90_000)])).status() == 201
    expect olga.get("/suppliers?limit=2").body == first.body and olga.get(rest).body == second.body
    expect olga.get("/suppliers?limit=2&from=nonsense").body == first.body
    for limit in [0, 201] { expect olga.get("/suppliers?limit={limit}").status() == 400 }
  })
}

test "the newest supplier is listed first even if the clock has been set back" {
  with_server(() => {
    _ = join("acme", "supplier")
    scenarios.move_clock(-1h)
    _ = join("bolt", "supplier")
    expect log_in("admin").get("/suppliers").text_at("suppliers.0.name") == "bolt"
  })
}

test "a suspended supplier who repeats an idempotency key gets the first reply, and saves nothing" {
  with_server(() => {
    (olga, acme) = (approved_officer("olga"), approved_supplier("acme"))
    (bid, first_offer) = ("{publish(olga, plain_terms())}/bid", offer([(1, 80_000)]))
    first = acme.with_header("idempotency-key", "k1").put(bid, first_offer)
    expect first.status() == 201 and acme.put(bid, offer([(1, 70_000)])).status() == 200
    expect olga.delete("/suppliers/acme").status() == 204

    repeat = acme.with_header("idempotency-key", "k1").put(bid, first_offer)
    expect repeat.status() == 201 and repeat.body == first.body
    expect acme.get(bid).int_at("offer.quotes.0.price_cents") == 70_000
    expect_not_approved(acme.with_header("idempotency-key", "k2").put(bid, first_offer))
  })
}

test "only an administrator approves an evaluator, so an officer can't score a tender alone" {
  with_server(() => {
    trial = Trial()
    (_, _) = (trial.bid("acme", [95_000]), trial.bid("bolt", [70_000]))
    trial.close()
    trial.mark(trial.eve, "acme", [[40]])
    trial.mark(trial.eve, "bolt", [[80]])

    (admin, olga2) = (log_in("admin"), join("olga2", "evaluator"))
    for (client, status) in [
      (trial.olga, 403),
      (trial.eve, 403),
      (olga2, 403),
      (anonymous(), 401),
    ] {
      for name in ["olga2", "nobody"] {
        expect client.put("/evaluators/{name}", "").status() == status
      }

      expect client.delete("/evaluators/eve").status() == status
    }

    expect refusal(trial.olga.put("{trial.path}/panel/olga2", "")) == "409 not_approved"
    expect trial.winners() == "bolt"
    expect summary(trial.debrief("bolt"), 1) == "won 70000 50.00"
    expect summary(trial.debrief("acme"), 1) == "outscored 95000 19.00"

    for _ in 0..2 { expect admin.put("/evaluators/olga2", "").status() == 204 }
    expect trial.olga.put("{publish(trial.olga, plain_terms())}/panel/olga2", "").status() == 204
    for name in ["acme", "olga", "nobody"] {
      expect admin.put("/evaluators/{name}", "").status() == 404
      expect admin.delete("/evaluators/{name}").status() == 404
    }
  })
}

test "an evaluator whose approval is taken back keeps their seats and marks, and gets no new seat" {
  with_server(() => {
    trial = Trial()
    (_, _) = (trial.bid("acme", [80_000]), trial.bid("bolt", [90_000]))
    (held, other) = (publish(trial.olga, plain_terms()), publish(trial.olga, plain_terms()))
    expect trial.olga.put("{held}/panel/eve", "").status() == 204
    trial.close()
    trial.mark(trial.eve, "acme", [[50]])
    for _ in 0..2 {
      expect log_in("admin").delete("/evaluators/eve").status() == 204
    }

    kill()
    start([])
    expect refusal(trial.olga.put("{other}/panel/eve", "")) == "409 not_approved"
    expect trial.olga.put("{trial.path}/panel/eve", "").status() == 204
    trial.mark(trial.eve, "bolt", [[50]])
    expect trial.winners() == "acme" and summary(trial.debrief("acme"), 1) == "won 80000 32.00"

    expect trial.olga.delete("{held}/panel/eve").status() == 204
    expect refusal(trial.olga.put("{held}/panel/eve", "")) == "409 not_approved"
  })
}

test "a seat that races the end of an approval is either given before it or refused" {
  with_server(() => {
    (admin, olga, _) = (log_in("admin"), approved_officer("olga"), approved_evaluator("eve"))
    panel = "{publish(olga, plain_terms())}/panel"
    (seating, once_revoked) = simulate(
      only: [],
      () => tasks.all(
        () => olga.put("{panel}/eve", ""),
        () => {
          expect admin.delete("/evaluators/eve").status() == 204
          admin.get(panel).int_at("evaluators.size")
        },
      ),
    )

    expect (seating.status(), once_revoked) is (204, 1) | (409, 0)
  })
}

test "evaluators and officers are listed in pages, newest first, even if the clock is set back" {
  with_server(() => {
    for name in ["a", "b", "c"] {
      for role in ["evaluator", "officer", "supplier"] { _ = join("{role}-{name}", role) }
      scenarios.move_clock(-1h)
    }

    admin = log_in("admin")
    for role in ["evaluator", "officer"] {
      var from = ""
      for name in ["c", "b", "a"] {
        page = admin.get("/{role}s?limit=1&from={from}")
        expect page.text_at("{role}s.0.name") == "{role}-{name}"
        if name != "a" { from = page.text_at("next") }
      }

      for limit in [0, 201] { expect admin.get("/{role}s?limit={limit}").status() == 400 }
      expect log_in("supplier-a").get("/{role}s").status() == 403
    }
  })
}

fn names_in(page: scenarios.Reply, role: Str) -> List<Text> {
  List.filled_by(page.int_at("{role}s.size"), at => page.text_at("{role}s.{at}.name"))
}

test "a page lists 50 people, and a newcomer doesn't move the next one" {
  role = each("evaluator", "supplier", "officer")
  with_server(() => {
    for number in 1..=51 { _ = join("{role}{number}", role) }
    admin = log_in("admin")
    first = admin.get("/{role}s")
    expect names_in(first, role) == List.filled_by(50, at => "{role}{51 - at}")

    _ = join("newcomer", role)
    second = admin.get("/{role}s?from={first.text_at("next")}")
    expect names_in(second, role).join(" ")
      == if role == "officer" { "officer1 admin" } else { "{role}1" }
    expect not second.body.contains(`"next"`)
    expect names_in(admin.get("/{role}s?from=nonsense&limit=1"), role) == ["newcomer"]
  })
}

test "only the administrator approves officers, and only those who joined as one" {
  with_server(() => {
    (admin, olga) = (log_in("admin"), approved_officer("olga"))
    (otto, _) = (join("otto", "officer"), join("acme", "supplier"))
    expect otto.put("/officers/otto", "").status() == 403
    expect olga.put("/officers/otto", "").status() == 403
    expect admin.put("/officers/acme", "").status() == 404
    expect admin.delete("/officers/admin").status() == 403
    expect admin.delete("/officers/olga").status() == 204
  })
}

test "a new administrator finds the officers that an earlier one approved" {
  with_server(() => {
    (spare, olga) = (approved_officer("spare"), join("olga", "officer"))
    (eve, _) = (approved_evaluator("eve"), join("ed", "evaluator"))
    restart_with_administrator("chief")
    chief = log_in("chief")
    expect chief.delete("/officers/admin").status() == 204

    first = spare.get("/officers?limit=2")
    expect first.status() == 200
    expect first.json_at("officers")
      == `[{"name":"chief","approved":true,"administrator":true},{"name":"olga","approved":false,"administrator":false}]`
    rest = "/officers?limit=2&from={first.text_at("next")}"
    expect spare.get(rest).body
      == `{"officers":[{"name":"spare","approved":true,"administrator":false},{"name":"admin","approved":false,"administrator":false}]}`
    expect spare.get("/evaluators").body
      == `{"evaluators":[{"name":"ed","approved":false},{"name":"eve","approved":true}]}`

    for list in ["/officers", "/evaluators"] {
      for client in [olga, eve, log_in("admin")] { expect client.get(list).status() == 403 }
      expect anonymous().get(list).status() == 401
    }

    expect chief.delete("/officers/spare").status() == 204
    expect chief.get(rest).json_at("officers.0")
      == `{"name":"spare","approved":false,"administrator":false}`
  })
}

// Each request has its own idempotency key.
fn approve_and_link(admin: TestClient) -> List<scenarios.Reply> {
  paths = ["/officers/otto", "/evaluators/ed", "/suppliers/acme/same-as/acme2"]
  List.filled_by(3, at => admin.with_header("idempotency-key", "k{at}").put(paths[at], ""))
}

test "an administrator who is now an ordinary officer can't repeat an approval or a link" {
  with_server(() => {
    (_, _) = (join("otto", "officer"), join("ed", "evaluator"))
    for name in ["acme", "acme2"] { _ = approved_supplier(name) }
    for reply in approve_and_link(log_in("admin")) { expect reply.status() == 204 }

    restart_with_administrator("chief")
    chief = log_in("chief")
    expect chief.delete("/officers/admin").status() == 204
    expect chief.put("/officers/admin", "").status() == 204
    expect approve_and_link(log_in("admin")).map(reply => refusal(reply))
      == ["403 forbidden", "409 role_lowered", "409 role_lowered"]
  })
}
