import random
import server/scenarios { kill, start }
import ./scenes { approved_evaluator, approved_supplier, declare, log_in, offer, with_server }
import ./trials { refusal, Trial }

with scenarios

fn link(name: Str, other: Str) -> Int {
  log_in("admin").put("/suppliers/{name}/same-as/{other}", "").status()
}

// Eve declares a conflict with acme in one tender. Returns a later one, with her on its panel.
fn after_conflict_with_acme() -> Trial {
  earlier = Trial()
  _ = earlier.bid("acme", [80_000])
  earlier.close()
  expect declare(earlier.eve, earlier.path, ["acme"]).status() == 200

  id = earlier.olga.post("/tenders", trials.terms_of(trials.taste)).text_at("id")
  expect earlier.olga.put("/tenders/{id}/panel/eve", "").status() == 204
  Trial { ..earlier, path: "/tenders/{id}" }
}

const card = `{"lots": [{"lot": 1, "marks": [50]}]}`

test "a conflict follows a firm to its new account" {
  with_server(() => {
    trial = after_conflict_with_acme()
    (_, _) = (trial.bid("acme2", [80_000]), trial.bid("bolt", [90_000]))
    statuses = [link("acme2", "acme"), link("acme2", "acme")]
    kill()
    start([])
    trial.close()
    eli = trial.seat("eli")

    expect trial.eve.get("{trial.path}/bids/acme2/proposals").status() == 403
    expect statuses == [204, 204]
    expect declare(trial.eve, trial.path).json_at("conflicts") == `["acme2"]`
    expect trial.olga.get("{trial.path}/panel").json_at("evaluators.1")
      == `{"name":"eve","seat":"declared","conflicts":["acme2"],"unscored":["bolt"]}`
    expect refusal(trial.eve.get("{trial.path}/bids/acme2/proposals")) == "403 conflict"
    expect refusal(trial.eve.put("{trial.path}/bids/acme2/scores", card)) == "403 conflict"
    trial.mark(trial.eve, "bolt", [[50]])
    for name in ["acme2", "bolt"] { trial.mark(eli, name, [[50]]) }
  })
}

// A plain model, which follows the links one by one.
fn linked_with(account: Int, links: [(Int, Int)]) -> Set<Int> {
  var reached = Set.of([account])
  for _ in links {
    for (a, b) in links {
      if reached.has(a) or reached.has(b) { reached.extend([a, b]) }
    }
  }

  reached
}

test "after any links and declarations, a conflict covers just the linked accounts" (seed: u64) {
  set_time_limit(5m)
  with_server(() => {
    trial = Trial()
    for account in 0..6 { _ = trial.bid("firm{account}", [80_000]) }
    trial.close()
    (admin, panel) = (log_in("admin"), [trial.eve, trial.seat("eli")])
    var rng = random.new(seed), links = List<(Int, Int)>(), declared = [List<Int>(), List<Int>()]
    for _ in 0..8 {
      (a, b, member) = (rng.below(6), rng.below(6), rng.below(2))
      if rng.below(3) == 0 {
        expect declare(panel[member], trial.path, ["firm{a}"]).status() == 200
        declared[member].push(a)
      } else {
        _ = admin.put("/suppliers/firm{a}/same-as/firm{b}", "")
        links.push((a, b))
      }

      for at, evaluator in panel {
        for account in 0..6 {
          has_conflict = declared[at].any(named => linked_with(named, links).has(account))
          bid = "{trial.path}/bids/firm{account}"
          statuses = (
            evaluator.get("{bid}/proposals").status(),
            evaluator.put("{bid}/scores", card).status(),
          )
          expect statuses == if has_conflict { (403, 403) } else { (200, 204) }
        }
      }
    }
  })
}
