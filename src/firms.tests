import server/scenarios { kill, start }
import ./scenes { approved_evaluator, approved_supplier, declare, log_in, offer, with_server }
import ./trials { refusal, Trial }

with scenarios

fn link(name: Str, other: Str) -> Int {
  log_in("admin").put("/suppliers/{name}/same-as/{other}", "").status()
}

// Eve declares a conflict with acme in one tender. Returns a later one, with her on its panel.
fn after_conflict_with_acme() -> Trial {
  earlier = Trial()
  _ = earlier.bid("acme", [80_000])
  earlier.close()
  expect declare(earlier.eve, earlier.path, ["acme"]).status() == 200

  id = earlier.olga.post("/tenders", trials.terms_of(trials.taste)).text_at("id")
  expect earlier.olga.put("/tenders/{id}/panel/eve", "").status() == 204
  Trial { ..earlier, path: "/tenders/{id}" }
}

const card = `{"lots": [{"lot": 1, "marks": [50]}]}`

test "a conflict follows a firm to its new account" {
  with_server(() => {
    trial = after_conflict_with_acme()
    (_, _) = (trial.bid("acme2", [80_000]), trial.bid("bolt", [90_000]))
    statuses = [link("acme2", "acme"), link("acme2", "acme")]
    kill()
    start([])
    trial.close()
    eli = trial.seat("eli")

    expect trial.eve.get("{trial.path}/bids/acme2/proposals").status() == 403
    expect statuses == [204, 204]
    expect declare(trial.eve, trial.path).json_at("conflicts") == `["acme2"]`
    expect trial.olga.get("{trial.path}/panel").json_at("evaluators.1")
      == `{"name":"eve","seat":"declared","conflicts":["acme2"],"unscored":["bolt"]}`
    expect refusal(trial.eve.get("{trial.path}/bids/acme2/proposals")) == "403 conflict"
    expect refusal(trial.eve.put("{trial.path}/bids/acme2/scores", card)) == "403 conflict"
    trial.mark(trial.eve, "bolt", [[50]])
    for name in ["acme2", "bolt"] { trial.mark(eli, name, [[50]]) }
  })
}
