import server/scenarios
import ./scenes { Trial, log_in, declare, scorecard, wait_for_closing, with_server }

with scenarios

test "an evaluator scores a whole bid, can revise it, and is the only one to see the marks" {
  with_server(() => {
    (trial, eli) = (Trial.meals(), log_in("eli"))
    scores = "{trial.path}/bids/bolt/scores"
    wait_for_closing(trial.path)
    expect trial.eve.put(scores, scorecard([1, 3], [50, 50])).text_at("error") == "undeclared"
    for evaluator in [trial.eve, eli] { _ = declare(evaluator, trial.path) }

    for lots in [
      scorecard([1], [50, 50]),
      scorecard([1, 2, 3], [50, 50]),
      scorecard([1, 1], [50, 50]),
    ] {
      expect trial.eve.put(scores, lots).text_at("error") == "wrong_lots"
    }

    expect trial.eve.put(scores, scorecard([1, 3], [50, 60]).replace(",60", "")).text_at("error")
      == "wrong_marks"
    expect trial.eve.put(scores, scorecard([1, 3], [50, 101])).status() == 400
    for taste in [50, 70] {
      expect trial.eve.put(scores, scorecard([3, 1], [taste, 60])).status() == 204
    }

    expect trial.eve.get(scores).json_at("lots.0") == `{"lot":3,"marks":[70,60]}`
    expect eli.get(scores).status() == 404
    for name in ["admin", "bolt"] { expect log_in(name).get(scores).status() == 403 }

    _ = declare(trial.eve, trial.path, ["bolt"])
    expect trial.eve.put(scores, scorecard([1, 3], [0, 0])).text_at("error") == "conflict"
    expect trial.eve.get(scores).text_at("error") == "conflict"
  })
}

test "an officer sees what the panel has left to do" {
  with_server(() => {
    trial = Trial.meals()
    panel = "{trial.path}/panel"
    expect not trial.olga.get(panel).contains("acme") and trial.eve.get(panel).status() == 403

    wait_for_closing(trial.path)
    _ = declare(trial.eve, trial.path, ["acme"])
    _ = trial.eve.put("{trial.path}/bids/bolt/scores", scorecard([1, 3], [50, 50]))
    expect trial.olga.get(panel).json_at("evaluators.0")
      == `{"name":"eli","seat":"appointed","conflicts":[],"unscored":["acme","bolt"]}`
    expect trial.olga.get(panel).json_at("evaluators.1")
      == `{"name":"eve","seat":"declared","conflicts":["acme"],"unscored":[]}`

    for name in ["eli", "eve"] { _ = trial.olga.delete("{panel}/{name}") }
    _ = trial.olga.put("{panel}/eve", "")
    expect trial.olga.get(panel).json_at("evaluators.0.unscored") == `["bolt"]`
    expect trial.olga.get(panel).json_at("bids_with_no_evaluator") == `["acme"]`
  })
}
