import tasks
import server/scenarios { anonymous, kill, Reply, start, TestClient, wait }
import ./scenes {
  Trial, approved_officer, approved_supplier, join, log_in, offer, plain_terms, publish,
  wait_for_closing, with_server,
}

with scenarios

fn titled(title: Str, open_for: Duration = 1m) -> Text {
  plain_terms(lots: 3, cap: 3, open_for: open_for, title: title)
}

fn bid_in(supplier: TestClient, tenders: [Text]) {
  for tender in tenders {
    expect supplier.put("{tender}/bid", offer([(1, 90_000)])).status() == 201
  }
}

// A page's `bid_count` and titles, and whether it has a `next`, as in "3: D B, and more".
fn outline(page: Reply) -> Text {
  titles = List.filled_by(page.int_at("bids.size"), at => page.text_at("bids.{at}.title"))
  more = if page.body.contains(`"next"`) { ", and more" } else { "" }
  "{page.int_at("bid_count")}: {titles.join(" ")}{more}"
}

test "an officer and the supplier read its record, whether it's approved or not" {
  with_server(() => {
    (olga, dune) = (approved_officer("olga"), join("dune", "supplier"))
    for reader in [olga, dune] {
      expect reader.get("/suppliers/dune").body
        == `{"name":"dune","approved":false,"bid_count":0,"bids":[]}`
    }

    expect olga.put("/suppliers/dune", "").status() == 204
    for reader in [olga, dune] {
      expect reader.get("/suppliers/dune").json_at("approved") == "true"
    }
  })
}

test "anyone else is refused, whatever name they ask for" {
  with_server(() => {
    (olga, dismissed) = (approved_officer("olga"), approved_officer("omar"))
    expect log_in("admin").delete("/officers/omar").status() == 204
    (_, bolt) = (approved_supplier("acme"), approved_supplier("bolt"))
    others = [bolt, join("eve", "evaluator"), join("otto", "officer"), dismissed]
    for name in ["acme", "eve", "otto", "olga", "nobody", "Bolt", "n".repeat(4_000)] {
      path = "/suppliers/{name}"
      for client in others {
        expect client.get(path).status() == 403 and client.get("{path}?limit=0").status() == 403
      }

      expect olga.get(path).status() == if name == "acme" { 200 } else { 404 }
      expect anonymous().get(path).status() == 401
    }
  })
}

test "a supplier's own record has its bid as last revised, until it's withdrawn" {
  with_server(() => {
    acme = approved_supplier("acme")
    tender = publish(log_in("admin"), titled("Meals"))
    first = acme.put("{tender}/bid", offer([(1, 90_000)]))
    wait(1s)
    second = acme.put("{tender}/bid", offer([(3, 90_000), (2, 90_000)]))
    expect first.text_at("lodged_at") != second.text_at("lodged_at")

    record = acme.get("/suppliers/acme")
    expect outline(record) == "1: Meals" and "/tenders/{record.text_at("bids.0.tender")}" == tender
    expect record.text_at("bids.0.stage") == "bidding"
      and record.json_at("bids.0.quoted") == "[2,3]"
    expect record.text_at("bids.0.lodged_at") == second.text_at("lodged_at")

    expect acme.delete("{tender}/bid").status() == 204
    expect outline(acme.get("/suppliers/acme")) == "0: "
  })
}

test "a record is in pages, with the latest tender first, even if the clock has been set back" {
  with_server(() => {
    (olga, acme) = (approved_officer("olga"), approved_supplier("acme"))
    (a, b, c) = (publish(olga, titled("A")), publish(olga, titled("B")), publish(olga, titled("C")))
    scenarios.move_clock(each(0s, -1h))
    bid_in(acme, [publish(olga, titled("D")), a, b])
    bid_in(approved_supplier("bolt"), [c])
    wait_for_closing(c)

    for reader in [olga, acme] {
      first = reader.get("/suppliers/acme?limit=2")
      expect outline(first) == "3: D B, and more"
      expect outline(reader.get("/suppliers/acme?limit=2&from={first.text_at("next")}")) == "3: A"
      expect reader.get("/suppliers/acme?limit=2&from=nonsense").body == first.body
      expect outline(reader.get("/suppliers/acme?limit=3")) == "3: D B A"
      for limit in [0, 201] {
        expect reader.get("/suppliers/acme?limit={limit}").status() == 400
      }
    }

    expect outline(olga.get("/suppliers/bolt?limit=1")) == "1: C"
  })
}

test "a page has 50 entries unless more are asked for" {
  with_server(() => {
    (admin, acme) = (log_in("admin"), approved_supplier("acme"))
    bid_in(acme, List.filled_by(51, at => publish(admin, titled("T{at}"))))
    expect acme.get("/suppliers/acme").int_at("bids.size") == 50
    expect acme.get("/suppliers/acme?limit=200").int_at("bids.size") == 51
  })
}

test "an officer's pages show no sign of a bid until its tender closes" {
  with_server(() => {
    (olga, acme) = (approved_officer("olga"), approved_supplier("acme"))
    (a, b) = (publish(olga, titled("A", 1h)), publish(olga, titled("B")))
    (c, d, e) =
      (publish(olga, titled("C", 1h)), publish(olga, titled("D")), publish(olga, titled("E", 1h)))
    bid_in(acme, [b, d])
    wait(2m)
    first = olga.get("/suppliers/acme?limit=1")
    rest = "/suppliers/acme?limit=1&from={first.text_at("next")}"
    second = olga.get(rest)
    expect outline(first) == "2: D, and more" and outline(second) == "2: B"

    bid_in(acme, [a, c, e])
    expect olga.get("/suppliers/acme?limit=1").body == first.body
      and olga.get(rest).body == second.body
    own_page = acme.get("/suppliers/acme?limit=3")
    expect outline(own_page) == "5: E D C, and more"
    expect outline(olga.get("/suppliers/acme?from={own_page.text_at("next")}")) == "2: B"

    wait(1h)
    expect outline(olga.get("/suppliers/acme")) == "5: E D C B A"
  })
}

// The stage, the quoted, excluded and won lots, and the price in a record's latest entry.
fn standing(record: Reply) -> Text {
  fields = ["stage", "quoted", "excluded", "won", "won_cents"]
  fields.map(field => record.json_at("bids.0.{field}")).join(" ").replace(`"`, "")
}

// A tender that's ready for its award, in which acme has two bundles and bolt has none.
fn scored_meals() -> Trial {
  trial = Trial(lots: 3, cap: 3)
  bundles =
    `[{"lots": [1, 2], "discount_percent": 7.5}, {"lots": [1, 2, 3], "discount_percent": 10}]`
  _ = trial.lodge("acme", offer([(3, 90_000), (1, 90_001), (2, 70_000)], bundles))
  _ = trial.lodge("bolt", offer([(1, 95_000), (3, 60_000)]))
  trial.close()
  trial.mark(trial.eve, "acme", [[50], [50], [50]])
  card = scenes.scorecard([1, 3], [50])
  expect trial.eve.put("{trial.path}/bids/bolt/scores", card).status() == 204
  trial
}

test "a record has the lots won and their discounted price, and outlasts a restart and a suspension" {
  with_server(() => {
    trial = scored_meals()
    expect trial.winners() == "acme acme bolt"
    (acme, bolt) = (trial.olga.get("/suppliers/acme"), trial.olga.get("/suppliers/bolt"))
    id = trial.path.trim_prefix("/tenders/")
    lodged_at = trial.olga.get("{trial.path}/bids/acme").text_at("lodged_at")
    expect acme.body
      == `{"name":"acme","approved":true,"bid_count":1,"bids":[{"tender":"`
        + id
        + `","title":"School meals","stage":"awarded","lodged_at":"`
        + lodged_at
        + `","quoted":[1,2,3],"excluded":[],"won":[1,2],"won_cents":148001}]}`
    expect standing(bolt) == "awarded [1,3] [] [3] 60000"
    debrief = trial.debrief("acme")
    expect debrief.int_at("lots.0.price_cents") + debrief.int_at("lots.1.price_cents") == 148_001

    kill()
    start([])
    expect trial.olga.get("/suppliers/acme").body == acme.body
    expect trial.olga.get("/suppliers/bolt").body == bolt.body

    expect trial.olga.delete("/suppliers/acme").status() == 204
    suspended = log_in("acme").get("/suppliers/acme")
    expect suspended.body == acme.body.replace(`"approved":true`, `"approved":false`)
  })
}

test "a record follows the exclusion that's in force, without its reason" {
  with_server(() => {
    trial = scored_meals()
    reader = if each(true, false) { trial.olga } else { log_in("acme") }
    expect trial.exclude("acme", "No kitchen there", "[3, 2]").status() == 204
    record = reader.get("/suppliers/acme")
    expect standing(record) == "evaluating [1,2,3] [2,3] [] 0" and not record.contains("kitchen")
    expect standing(trial.olga.get("/suppliers/bolt")) == "evaluating [1,3] [] [] 0"

    expect trial.exclude("acme").status() == 204
    expect standing(reader.get("/suppliers/acme")) == "evaluating [1,2,3] [1,2,3] [] 0"
    expect trial.olga.delete(trial.exclusion("acme")).status() == 204
    expect standing(reader.get("/suppliers/acme")) == "evaluating [1,2,3] [] [] 0"

    expect trial.exclude("acme", lots: "[2]").status() == 204
    expect trial.winners() == "acme null bolt"
    expect standing(reader.get("/suppliers/acme")) == "awarded [1,2,3] [2] [1] 90001"
  })
}

test "a quote that's under a minimum is neither excluded nor won" {
  with_server(() => {
    trial = Trial(scenes.taste_of_50, lots: 3, cap: 3)
    readers = [trial.olga, trial.bid("acme", [70_000])]
    trial.close()
    trial.mark(trial.eve, "acme", [[40]])
    for reader in readers {
      expect standing(reader.get("/suppliers/acme")) == "evaluating [1] [] [] 0"
    }

    expect trial.winners() == "null null null"
    for reader in readers {
      expect standing(reader.get("/suppliers/acme")) == "awarded [1] [] [] 0"
    }
  })
}

test "a record that's read while the award is made has all of it or none" {
  with_server(() => {
    trial = scored_meals()
    (notice, record) = simulate(
      only: [],
      () => tasks.all(() => trial.award(), () => trial.olga.get("/suppliers/acme")),
    )

    expect notice.status() == 201
    expect standing(record) is "evaluating [1,2,3] [] [] 0" | "awarded [1,2,3] [] [1,2] 148001"
  })
}
