import random
import tasks
import server/scenarios { kill, start }
import ./scenes {
  Trial, approved_evaluator, approved_supplier, declare, log_in, refusal, scorecard, summary,
  wait_for_closing, with_server,
}

with scenarios

fn put_link(name: Str, other: Str) -> Int {
  log_in("admin").put("/suppliers/{name}/same-as/{other}", "").status()
}

// Eve declares a conflict with acme in one tender. Returns a later one, with her on its panel.
fn after_conflict_with_acme() -> Trial {
  earlier = Trial()
  _ = earlier.bid("acme", [80_000])
  earlier.close()
  expect declare(earlier.eve, earlier.path, ["acme"]).status() == 200
  earlier.next()
}

test "a conflict follows a firm to its new account" {
  with_server(() => {
    trial = after_conflict_with_acme()
    (_, _) = (trial.bid("acme2", [80_000]), trial.bid("bolt", [90_000]))
    for _ in 0..2 { expect put_link("acme2", "acme") == 204 }
    kill()
    start([])
    trial.close()
    eli = trial.seat("eli")

    expect declare(trial.eve, trial.path).json_at("conflicts") == `["acme2"]`
    expect trial.olga.get("{trial.path}/panel").json_at("evaluators.1")
      == `{"name":"eve","seat":"declared","conflicts":["acme2"],"unscored":["bolt"]}`
    expect refusal(trial.eve.get("{trial.path}/bids/acme2/proposals")) == "403 conflict"
    expect refusal(trial.eve.put("{trial.path}/bids/acme2/scores", scorecard([1], [50])))
      == "403 conflict"
    trial.mark(trial.eve, "bolt", [[50]])
    for name in ["acme2", "bolt"] { trial.mark(eli, name, [[50]]) }
  })
}

test "only an administrator links accounts, and only two different suppliers" {
  with_server(() => {
    (olga, eve) = (scenes.approved_officer("olga"), approved_evaluator("eve"))
    (_, acme2) = (scenes.join("acme", "supplier"), approved_supplier("acme2"))
    for (client, status) in [(olga, 403), (eve, 403), (acme2, 403), (scenarios.anonymous(), 401)] {
      for other in ["acme", "acme2", "nobody"] {
        expect client.put("/suppliers/acme2/same-as/{other}", "").status() == status
      }
    }

    expect put_link("acme", "acme") == 400
    for (name, other) in [("acme", "eve"), ("olga", "acme"), ("eve", "eve"), ("nobody", "nobody")] {
      expect put_link(name, other) == 404
    }

    listed = olga.get("/suppliers").body
    expect put_link("acme2", "acme") == 204 and put_link("acme", "acme2") == 204
    expect olga.get("/suppliers").body == listed
  })
}

test "accounts that are linked through another are one firm, but only for conflicts" {
  with_server(() => {
    trial = Trial()
    (_, acme3) = (trial.bid("acme", [80_000]), trial.bid("acme3", [85_000]))
    (_, _) = (approved_supplier("acme2"), trial.bid("bolt", [90_000]))
    expect put_link("acme2", "acme") == 204 and put_link("acme3", "acme2") == 204
    trial.close()
    for (evaluator, named) in [(trial.eve, "acme"), (trial.seat("eli"), "acme3")] {
      expect declare(evaluator, trial.path, [named]).json_at("conflicts") == `["acme","acme3"]`
      for name in ["acme", "acme3"] {
        expect refusal(evaluator.get("{trial.path}/bids/{name}/proposals")) == "403 conflict"
      }
    }

    expect trial.olga.get("{trial.path}/panel").json_at("bids_with_no_evaluator")
      == `["acme","acme3"]`
    expect not trial.olga.get("/suppliers").contains("false")
    expect acme3.get("/suppliers/acme").status() == 403
  })
}

// acme2 wins if eve's marks count, and bolt wins if they don't.
fn marked_before_any_link() -> Trial {
  trial = after_conflict_with_acme()
  (_, _) = (trial.bid("acme2", [80_000]), trial.bid("bolt", [90_000]))
  trial.close()
  for (evaluator, mark) in [(trial.eve, 100), (trial.seat("eli"), 20)] {
    trial.mark(evaluator, "acme2", [[mark]])
    trial.mark(evaluator, "bolt", [[50]])
  }

  trial
}

test "a link takes out the marks that were already given" {
  is_reversed = each(false, true)
  with_server(() => {
    trial = marked_before_any_link()
    expect (if is_reversed { put_link("acme", "acme2") } else { put_link("acme2", "acme") }) == 204
    expect refusal(trial.eve.get("{trial.path}/bids/acme2/scores")) == "403 conflict"
    expect trial.winners() == "bolt"
    expect summary(trial.debrief("bolt"), 1) == "won 90000 26.00"
    expect summary(trial.debrief("acme2"), 1) == "outscored 80000 20.00"
  })
}

test "an award that was made before a link stands, and so do its debriefs and the records" {
  with_server(() => {
    trial = marked_before_any_link()
    expect trial.winners() == "acme2"
    expect summary(trial.debrief("acme2"), 1) == "won 80000 36.00"
    expect summary(trial.debrief("bolt"), 1) == "outscored 90000 26.00"
    paths = ["award", "bids/acme2/debrief", "bids/bolt/debrief"].map(path => "{trial.path}/{path}")
      + ["acme", "acme2"].map(name => "/suppliers/{name}")
    before = paths.map(path => trial.olga.get(path).body)
    expect put_link("acme2", "acme") == 204
    expect paths.map(path => trial.olga.get(path).body) == before
  })
}

test "a link that races the award either keeps the marks out or comes after it" {
  with_server(() => {
    (trial, admin) = (marked_before_any_link(), log_in("admin"))
    (_, once_linked) = simulate(
      only: [],
      () => tasks.all(
        () => trial.award(),
        () => {
          expect admin.put("/suppliers/acme2/same-as/acme", "").status() == 204
          admin.get("{trial.path}/award").status()
        },
      ),
    )

    expect trial.winners() == "bolt" or once_linked == 200
  })
}

test "links and a declaration that race leave the conflict on every account" {
  with_server(() => {
    trial = Trial()
    for name in ["acme", "acme2", "acme3"] { _ = trial.bid(name, [80_000]) }
    trial.close()
    admin = log_in("admin")
    _ = simulate(
      only: [],
      () => tasks.all(
        () => admin.put("/suppliers/acme/same-as/acme2", ""),
        () => admin.put("/suppliers/acme2/same-as/acme3", ""),
        () => declare(trial.eve, trial.path, ["acme"]),
      ),
    )

    expect declare(trial.eve, trial.path).json_at("conflicts") == `["acme","acme2","acme3"]`
  })
}

// A plain model, which follows the links one by one.
fn linked_with(account: Int, links: [(Int, Int)]) -> Set<Int> {
  var reached = Set.of([account])
  for _ in links {
    for (a, b) in links {
      if reached.has(a) or reached.has(b) { reached.extend([a, b]) }
    }
  }

  reached
}

test "after any links and declarations, a conflict covers just the linked accounts" (seed: u64) {
  set_time_limit(5m)
  with_server(() => {
    trial = Trial()
    for account in 0..6 { _ = trial.bid("firm{account}", [80_000]) }
    trial.close()
    (admin, panel) = (log_in("admin"), [trial.eve, trial.seat("eli")])
    var rng = random.new(seed), links = List<(Int, Int)>(), declared = [List<Int>(), List<Int>()]
    for _ in 0..8 {
      (a, b, member) = (rng.below(6), rng.below(6), rng.below(2))
      if rng.below(3) == 0 {
        expect declare(panel[member], trial.path, ["firm{a}"]).status() == 200
        declared[member].push(a)
      } else {
        expect admin.put("/suppliers/firm{a}/same-as/firm{b}", "").status()
          == if a == b { 400 } else { 204 }
        links.push((a, b))
      }

      for at, evaluator in panel {
        for account in 0..6 {
          has_conflict = declared[at].any(named => linked_with(named, links).has(account))
          bid = "{trial.path}/bids/firm{account}"
          statuses = (
            evaluator.get("{bid}/proposals").status(),
            evaluator.put("{bid}/scores", scorecard([1], [50])).status(),
          )
          expect statuses == if has_conflict { (403, 403) } else { (200, 204) }
        }
      }
    }
  })
}

test "the cap is per account, so each of a firm's linked accounts can win a lot" {
  with_server(() => {
    trial = Trial(lots: 2)
    _ = trial.bid("acme", [70_000, 80_000])
    _ = trial.bid("acme2", [80_000, 70_000])
    _ = trial.bid("bolt", [90_000, 90_000])
    expect put_link("acme2", "acme") == 204
    trial.score_evenly()

    expect trial.winners() == "acme acme2"
    expect summary(trial.debrief("acme"), 1) == "won 70000 38.00"
    expect summary(trial.debrief("acme2"), 2) == "won 70000 38.00"
    for lot in [1, 2] {
      expect summary(trial.debrief("bolt"), lot) == "outscored 90000 26.00"
    }
  })
}

test "a declaration can't name a linked account that has no bid, and then records nothing" {
  with_server(() => {
    trial = Trial()
    _ = approved_supplier("acme")
    (_, _) = (trial.bid("acme2", [80_000]), trial.bid("bolt", [90_000]))
    expect put_link("acme2", "acme") == 204
    wait_for_closing(trial.path)
    for reply in [
      declare(trial.eve, trial.path, ["bolt", "acme"]),
      declare(trial.eve, trial.path, ["Acme2"]),
    ] {
      expect reply.status() == 400 and reply.text_at("field") == "conflicts"
    }

    expect refusal(trial.eve.get("{trial.path}/bids/bolt/proposals")) == "403 undeclared"
    expect declare(trial.eve, trial.path).json_at("conflicts") == "[]"
  })
}
