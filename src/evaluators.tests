import tasks
import server/scenarios { anonymous, kill, start }
import ./scenes {
  Trial, approved_evaluator, approved_officer, join, log_in, plain_terms, publish, refusal, summary,
  with_server,
}

with scenarios

test "only an administrator approves an evaluator, so an officer can't score a tender alone" {
  with_server(() => {
    trial = Trial()
    (_, _) = (trial.bid("acme", [95_000]), trial.bid("bolt", [70_000]))
    trial.close()
    trial.mark(trial.eve, "acme", [[40]])
    trial.mark(trial.eve, "bolt", [[80]])

    (admin, olga2) = (log_in("admin"), join("olga2", "evaluator"))
    for (client, status) in [
      (trial.olga, 403),
      (trial.eve, 403),
      (olga2, 403),
      (anonymous(), 401),
    ] {
      for name in ["olga2", "nobody"] {
        expect client.put("/evaluators/{name}", "").status() == status
      }

      expect client.delete("/evaluators/eve").status() == status
    }

    expect refusal(trial.olga.put("{trial.path}/panel/olga2", "")) == "409 not_approved"
    expect trial.winners() == "bolt"
    expect summary(trial.debrief("bolt"), 1) == "won 70000 50.00"
    expect summary(trial.debrief("acme"), 1) == "outscored 95000 19.00"

    for _ in 0..2 { expect admin.put("/evaluators/olga2", "").status() == 204 }
    expect trial.olga.put("{publish(trial.olga, plain_terms())}/panel/olga2", "").status() == 204
    for name in ["acme", "olga", "nobody"] {
      expect admin.put("/evaluators/{name}", "").status() == 404
      expect admin.delete("/evaluators/{name}").status() == 404
    }
  })
}

test "an evaluator whose approval is taken back keeps their seats and marks, and gets no new seat" {
  with_server(() => {
    trial = Trial()
    (_, _) = (trial.bid("acme", [80_000]), trial.bid("bolt", [90_000]))
    (held, other) = (publish(trial.olga, plain_terms()), publish(trial.olga, plain_terms()))
    expect trial.olga.put("{held}/panel/eve", "").status() == 204
    trial.close()
    trial.mark(trial.eve, "acme", [[50]])
    for _ in 0..2 {
      expect log_in("admin").delete("/evaluators/eve").status() == 204
    }

    kill()
    start([])
    expect refusal(trial.olga.put("{other}/panel/eve", "")) == "409 not_approved"
    expect trial.olga.put("{trial.path}/panel/eve", "").status() == 204
    trial.mark(trial.eve, "bolt", [[50]])
    expect trial.winners() == "acme" and summary(trial.debrief("acme"), 1) == "won 80000 32.00"

    expect trial.olga.delete("{held}/panel/eve").status() == 204
    expect refusal(trial.olga.put("{held}/panel/eve", "")) == "409 not_approved"
  })
}

test "a seat that races the end of an approval is either given before it or refused" {
  with_server(() => {
    (admin, olga, _) = (log_in("admin"), approved_officer("olga"), approved_evaluator("eve"))
    panel = "{publish(olga, plain_terms())}/panel"
    (seating, once_revoked) = simulate(
      only: [],
      () => tasks.all(
        () => olga.put("{panel}/eve", ""),
        () => {
          expect admin.delete("/evaluators/eve").status() == 204
          admin.get(panel).int_at("evaluators.size")
        },
      ),
    )

    expect (seating.status(), once_revoked) is (204, 1) | (409, 0)
  })
}

test "evaluators and officers are listed in pages, newest first, even if the clock is set back" {
  with_server(() => {
    for name in ["a", "b", "c"] {
      for role in ["evaluator", "officer", "supplier"] { _ = join("{role}-{name}", role) }
      scenarios.move_clock(-1h)
    }

    admin = log_in("admin")
    for role in ["evaluator", "officer"] {
      var from = ""
      for name in ["c", "b", "a"] {
        page = admin.get("/{role}s?limit=1&from={from}")
        expect page.text_at("{role}s.0.name") == "{role}-{name}"
        if name != "a" { from = page.text_at("next") }
      }

      for limit in [0, 201] { expect admin.get("/{role}s?limit={limit}").status() == 400 }
      expect log_in("supplier-a").get("/{role}s").status() == 403
    }
  })
}

fn names_in(page: scenarios.Reply, role: Str) -> List<Text> {
  List.filled_by(page.int_at("{role}s.size"), at => page.text_at("{role}s.{at}.name"))
}

test "a page lists 50 people, and a newcomer doesn't move the next one" {
  role = each("evaluator", "supplier", "officer")
  with_server(() => {
    for number in 1..=51 { _ = join("{role}{number}", role) }
    admin = log_in("admin")
    first = admin.get("/{role}s")
    expect names_in(first, role) == List.filled_by(50, at => "{role}{51 - at}")

    _ = join("newcomer", role)
    second = admin.get("/{role}s?from={first.text_at("next")}")
    expect names_in(second, role).join(" ")
      == if role == "officer" { "officer1 admin" } else { "{role}1" }
    expect not second.body.contains(`"next"`)
    expect names_in(admin.get("/{role}s?from=nonsense&limit=1"), role) == ["newcomer"]
  })
}
