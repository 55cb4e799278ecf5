import tasks
import server/scenarios { Reply, TestClient, anonymous }
import ./scenes { Trial, refusal, summary, wait_for_closing, with_server }

with scenarios

fn put_delete_and_get(client: TestClient, path: Str) -> List<Reply> {
  [client.put(path, `{"reason": "Late"}`), client.delete(path), client.get(path)]
}

test "exclusions are sealed until closing, and then need a bid" {
  with_server(() => {
    trial = Trial()
    acme = trial.bid("acme", [70_000])
    _ = scenes.approved_supplier("dune")
    sealed = trial.olga.get(trial.exclusion("acme"))
    expect refusal(sealed) == "403 sealed"
    for name in ["acme", "dune", "nobody"] {
      for reply in put_delete_and_get(trial.olga, trial.exclusion(name)) {
        expect reply.status() == 403 and reply.body == sealed.body
      }
    }

    expect acme.get(trial.exclusion("acme")).status() == 404
    trial.close()
    for name in ["dune", "eve", "nobody"] {
      for reply in put_delete_and_get(trial.olga, trial.exclusion(name)) {
        expect reply.status() == 404
      }
    }
  })
}

test "only an officer excludes or reinstates, and only its supplier can tell besides" {
  with_server(() => {
    trial = Trial()
    (acme, bolt) = (trial.bid("acme", [70_000]), trial.bid("bolt", [80_000]))
    (path, otto) = (trial.exclusion("acme"), scenes.join("otto", "officer"))
    trial.close()
    for found in [404, 200] {
      for (client, status) in [(bolt, 403), (trial.eve, 403), (otto, 403), (anonymous(), 401)] {
        for reply in put_delete_and_get(client, path) { expect reply.status() == status }
      }

      expect put_delete_and_get(acme, path).map(reply => reply.status()) == [403, 403, found]
      expect trial.olga.get(path).status() == found
      expect trial.exclude("acme").status() == 204
    }
  })
}

test "an exclusion replaces the earlier one, and a bad one changes nothing" {
  with_server(() => {
    trial = Trial(lots: 3)
    (acme, path) = (trial.bid("acme", [50_000, 80_000]), trial.exclusion("acme"))
    trial.close()
    expect trial.exclude("acme", "é".repeat(1_000), lots: "[2, 1]").status() == 204
    expect acme.get(path).json_at("lots") == "[1,2]"

    (omar, began) = (scenes.approved_officer("omar"), scenes.now())
    expect omar.put(path, `{"reason": "No kitchen", "lots": [1]}`).status() == 204
    shown = acme.get(path).body
    view = json.decode<ExclusionView>(shown)
    expect view.lots == [1] and view.reason == "No kitchen" and view.excluded_by == "omar"
    expect began <= view.excluded_at < scenes.now() + 1ms

    for lots in ["[]", "[1, 1]", "[3]", "[0]", "[2, 17]", "null"] {
      expect trial.exclude("acme", lots: lots).status() == 400
    }

    for reason in ["", " ", "x" + "é".repeat(1_000)] {
      expect trial.exclude("acme", reason).status() == 400
    }

    expect trial.olga.put(path, `{"lots": [2]}`).status() == 400
    expect acme.get(path).body == shown

    expect trial.exclude("acme").status() == 204 and acme.get(path).json_at("lots") == "[1,2]"
    for _ in 0..2 {
      expect omar.delete(path).status() == 204 and acme.get(path).status() == 404
    }
  })
}

test "a wholly excluded bid needs no scores, can't win, and is told why" {
  with_server(() => {
    trial = Trial()
    (acme, path) = (trial.bid("acme", [10_000]), trial.exclusion("acme"))
    _ = trial.bid("bolt", [80_000])
    _ = trial.bid("cork", [70_000])
    trial.close()
    _ = scenes.declare(trial.eve, trial.path, ["acme"])
    trial.mark(trial.eve, "bolt", [[50]])
    expect refusal(trial.award()) == "409 scoring_incomplete"

    expect trial.exclude("acme", "Abnormally low").status() == 204
    expect trial.exclude("cork", "No insurance").status() == 204
    panel = trial.olga.get("{trial.path}/panel")
    expect panel.json_at("excluded") == `["acme","cork"]`
    expect panel.json_at("evaluators.0.unscored") == "[]"
    expect panel.json_at("bids_with_no_evaluator") == "[]"
    shown = acme.get(path).body
    expect shown.starts_with(`{"lots":[1],"reason":"Abnormally low","excluded_by":"olga",`)

    scenarios.start([])
    expect trial.winners() == "bolt"
    (lost, won) = (trial.debrief("acme"), trial.debrief("bolt"))
    expect summary(won, 1) == "won 80000 32.00"
    expect lost.json_at("lots.0")
      == `{"lot":1,"outcome":"excluded","explanation":"An officer excluded this quote, for the reason given.","price_cents":10000,"winner":{"name":"bolt","points":32.00},"reason":"Abnormally low"}`
    for reply in [won, anonymous().get("{trial.path}/award")] {
      expect not reply.contains("Abnormally") and not reply.contains("insurance")
    }

    replies = put_delete_and_get(trial.olga, path)
    for reply in replies[..2] { expect refusal(reply) == "409 awarded" }
    expect replies[2].body == shown
  })
}

test "a partly excluded bid is still scored, and its other quotes stand" {
  with_server(() => {
    trial = Trial(lots: 2)
    acme = trial.bid("acme", [50_000, 80_000])
    _ = trial.bid("bolt", [90_000, 70_000])
    trial.close()
    at_closing = acme.get("{trial.path}/bid").body
    for lots in ["[2]", "[1]"] { expect trial.exclude("acme", lots: lots).status() == 204 }
    trial.mark(trial.eve, "bolt", [[50], [50]])
    expect refusal(trial.award()) == "409 scoring_incomplete"
    trial.mark(trial.eve, "acme", [[50], [50]])
    expect trial.winners() == "bolt acme"

    (of_acme, of_bolt) = (trial.debrief("acme"), trial.debrief("bolt"))
    expect of_acme.text_at("lots.0.outcome") == "excluded"
    expect summary(of_acme, 2) == "won 80000 32.00"
    expect not of_acme.json_at("lots.1").contains("reason")
    expect summary(of_bolt, 1) == "won 90000 26.00"
    expect summary(of_bolt, 2) == "cap_reached 70000 38.00"
    expect acme.get("{trial.path}/bid").body == at_closing
  })
}

test "a reinstated bid's marks count again, and the rest have to be given" {
  with_server(() => {
    trial = Trial()
    _ = trial.bid("acme", [70_000])
    _ = trial.bid("bolt", [80_000])
    trial.close()
    (fay, omar) = (trial.seat("fay"), scenes.approved_officer("omar"))
    for name in ["acme", "bolt"] { trial.mark(trial.eve, name, [[50]]) }
    trial.mark(fay, "bolt", [[50]])
    expect trial.exclude("acme").status() == 204
    for _ in 0..2 { expect omar.delete(trial.exclusion("acme")).status() == 204 }
    expect refusal(trial.award()) == "409 scoring_incomplete"
    panel = omar.get("{trial.path}/panel")
    expect [0, 1].map(at => panel.json_at("evaluators.{at}.unscored")) == ["[]", `["acme"]`]

    trial.mark(fay, "acme", [[70]])
    expect trial.winners() == "acme"
    expect summary(trial.debrief("acme"), 1) == "won 70000 42.00"
  })
}

test "an exclusion that races the award either keeps its bid from winning or is refused" {
  with_server(() => {
    trial = Trial()
    _ = trial.bid("acme", [70_000])
    trial.close()
    trial.mark(trial.eve, "acme", [[50]])
    (award, exclusion) =
      simulate(only: [], () => { tasks.all(() => trial.award(), () => trial.exclude("acme")) })

    expect award.status() == 201 or refusal(award) == "409 scores_changed"
    if exclusion.status() == 204 {
      expect trial.winners() == "null"
    } else {
      expect refusal(exclusion) == "409 awarded" and trial.winners() == "acme"
    }
  })
}

test "the panel's page and the award agree on whether a list of lots is the whole bid" {
  with_server(() => {
    trial = Trial(lots: 2, cap: 2)
    _ = trial.bid("acme", [70_000, 80_000])
    wait_for_closing(trial.path)
    panel = "{trial.path}/panel"
    expect trial.exclude("acme", lots: "[2, 1]").status() == 204
    expect trial.olga.get(panel).json_at("evaluators.0.unscored") == "[]"

    expect trial.exclude("acme", lots: "[1]").status() == 204
    scenarios.start([])
    expect trial.olga.get(panel).json_at("evaluators.0.unscored") == `["acme"]`
    expect refusal(trial.award()) == "409 scoring_incomplete"

    expect trial.exclude("acme", lots: "[1, 2]").status() == 204
    scenarios.start([])
    expect trial.award().status() == 201 and trial.winners() == "null null"
  })
}
