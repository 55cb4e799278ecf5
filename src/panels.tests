import server/scenarios
import ./scenes { Trial, join, plain_terms, publish, wait_for_closing, with_server }

with scenarios

test "an evaluator reads proposals, without prices, after closing and declaring" {
  with_server(() => {
    trial = Trial.meals()
    proposals = "{trial.path}/bids/acme/proposals"
    expect trial.eve.get(proposals).text_at("error") == "sealed"
    expect trial.eve.get("{trial.path}/bids").text_at("error") == "sealed"
    expect scenes.declare(trial.eve, trial.path, ["acme"]).text_at("error") == "sealed"

    wait_for_closing(trial.path)
    expect trial.eve.get("{trial.path}/bids").json_at("suppliers") == `["acme","bolt"]`
    expect trial.eve.get(proposals).text_at("error") == "undeclared"
    expect scenes.declare(trial.eve, trial.path).status() == 200
    expect trial.eve.get(proposals).json_at("proposals.0")
      == `{"lot":1,"proposal":"Soup for lot 1"}`
    expect trial.eve.get("{trial.path}/bids/acme").status() == 403

    expect trial.olga.delete("{trial.path}/panel/eve").status() == 204
    expect trial.eve.get(proposals).text_at("error") == "not_on_panel"
  })
}

test "a conflict hides that supplier's bids for good, in every tender" {
  with_server(() => {
    trial = Trial.meals()
    (first, second) = (trial.path, Trial.meals().path)
    wait_for_closing(second)
    expect scenes.declare(trial.eve, first, ["acme", "acme"]).json_at("conflicts") == `["acme"]`

    // Neither a new seat nor a new declaration undoes it.
    _ = trial.olga.delete("{first}/panel/eve")
    _ = trial.olga.put("{first}/panel/eve", "")
    for tender in [first, second] {
      expect scenes.declare(trial.eve, tender).json_at("conflicts") == `["acme"]`
      expect trial.eve.get("{tender}/bids/acme/proposals").text_at("error") == "conflict"
      expect trial.eve.get("{tender}/bids/bolt/proposals").status() == 200
    }
  })
}

test "a declaration with a misspelled name opens nothing" {
  with_server(() => {
    trial = Trial.meals()
    wait_for_closing(trial.path)
    expect scenes.declare(trial.eve, trial.path, ["akme"]).status() == 400
    expect trial.eve.post("{trial.path}/declaration", `{}`).status() == 400
    expect trial.eve.get("{trial.path}/bids/acme/proposals").text_at("error") == "undeclared"
  })
}

test "only officers appoint, and only up to 20 evaluators" {
  with_server(() => {
    trial = Trial.meals()
    expect trial.eve.put("{trial.path}/panel/eli", "").status() == 403
    for name in ["acme", "admin", "nobody"] {
      expect trial.olga.put("{trial.path}/panel/{name}", "").status() == 404
    }

    for size in 3..=21 {
      _ = scenes.approved_evaluator("judge{size}")
      expect trial.olga.put("{trial.path}/panel/judge{size}", "").status()
        == if size <= 20 { 204 } else { 409 }
    }

    _ = join("stranger", "evaluator")
    for (name, code) in [("judge21", "panel_full"), ("stranger", "not_approved")] {
      expect trial.olga.put("{trial.path}/panel/{name}", "").text_at("error") == code
    }
  })
}

test "an officer can't seat an evaluator whom nobody else has agreed to" {
  with_server(() => {
    (olga, _) = (scenes.approved_officer("olga"), join("olga2", "evaluator"))
    panel = "{publish(olga, plain_terms())}/panel"
    for officer in [olga, scenes.log_in("admin")] {
      refusal = officer.put("{panel}/olga2", "")
      expect refusal.status() == 409 and refusal.text_at("error") == "not_approved"
    }

    expect olga.get(panel).json_at("evaluators") == "[]"
  })
}
