import server/scenarios { Reply, TestClient, anonymous }
import ./scenes { with_server }
import ./trials { Trial, refusal }

with scenarios

fn put_delete_and_get(client: TestClient, path: Str) -> List<Reply> {
  [client.put(path, `{"reason": "Late"}`), client.delete(path), client.get(path)]
}

test "exclusions are sealed until closing, and then need a bid" {
  with_server(() => {
    trial = Trial()
    acme = trial.bid("acme", [70_000])
    _ = scenes.approved_supplier("dune")
    sealed = trial.olga.get(trial.exclusion("acme"))
    expect refusal(sealed) == "403 sealed"
    for name in ["acme", "dune", "nobody"] {
      for reply in put_delete_and_get(trial.olga, trial.exclusion(name)) {
        expect reply.status() == 403 and reply.body == sealed.body
      }
    }

    expect acme.get(trial.exclusion("acme")).status() == 404
    trial.close()
    for name in ["dune", "eve", "nobody"] {
      for reply in put_delete_and_get(trial.olga, trial.exclusion(name)) {
        expect reply.status() == 404
      }
    }
  })
}

test "only an officer excludes or reinstates, and only its supplier can tell besides" {
  with_server(() => {
    trial = Trial()
    (acme, bolt) = (trial.bid("acme", [70_000]), trial.bid("bolt", [80_000]))
    (path, otto) = (trial.exclusion("acme"), scenes.join("otto", "officer"))
    trial.close()
    for found in [404, 200] {
      for (client, status) in [(bolt, 403), (trial.eve, 403), (otto, 403), (anonymous(), 401)] {
        for reply in put_delete_and_get(client, path) { expect reply.status() == status }
      }

      expect put_delete_and_get(acme, path).map(reply => reply.status()) == [403, 403, found]
      expect trial.olga.get(path).status() == found
      expect trial.exclude("acme").status() == 204
    }
  })
}

test "an exclusion replaces the earlier one, and a bad one changes nothing" {
  with_server(() => {
    trial = Trial(lots: 3)
    (acme, path) = (trial.bid("acme", [50_000, 80_000]), trial.exclusion("acme"))
    trial.close()
    expect trial.exclude("acme", "é".repeat(1_000), lots: "[2, 1]").status() == 204
    expect acme.get(path).json_at("lots") == "[1,2]"

    (omar, began) = (scenes.approved_officer("omar"), scenes.now())
    expect omar.put(path, `{"reason": "No kitchen", "lots": [1]}`).status() == 204
    shown = acme.get(path).body
    view = json.decode<ExclusionView>(shown)
    expect view.lots == [1] and view.reason == "No kitchen" and view.excluded_by == "omar"
    expect began <= view.excluded_at < scenes.now() + 1ms

    for lots in ["[]", "[1, 1]", "[3]", "[0]", "[2, 17]", "null"] {
      expect trial.exclude("acme", lots: lots).status() == 400
    }

    for reason in ["", " ", "x" + "é".repeat(1_000)] {
      expect trial.exclude("acme", reason).status() == 400
    }

    expect trial.olga.put(path, `{"lots": [2]}`).status() == 400
    expect acme.get(path).body == shown

    expect trial.exclude("acme").status() == 204 and acme.get(path).json_at("lots") == "[1,2]"
    for _ in 0..2 {
      expect omar.delete(path).status() == 204 and acme.get(path).status() == 404
    }
  })
}
