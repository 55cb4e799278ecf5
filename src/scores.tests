import server/scenarios
import ./scenes { Cast, declare, scorecard, wait_for_closing, with_server }

with scenarios

test "an evaluator scores a whole bid, can revise it, and is the only one to see the marks" {
  with_server(() => {
    cast = Cast()
    tender = cast.start_tender()
    scores = "{tender}/bids/bolt/scores"
    wait_for_closing(tender)
    expect cast.eve.put(scores, scorecard([1, 3], [50, 50])).text_at("error") == "undeclared"
    for evaluator in [cast.eve, cast.eli] { _ = declare(evaluator, tender) }

    for lots in [
      scorecard([1], [50, 50]),
      scorecard([1, 2, 3], [50, 50]),
      scorecard([1, 1], [50, 50]),
    ] {
      expect cast.eve.put(scores, lots).text_at("error") == "wrong_lots"
    }

    expect cast.eve.put(scores, scorecard([1, 3], [50, 60]).replace(",60", "")).text_at("error")
      == "wrong_marks"
    expect cast.eve.put(scores, scorecard([1, 3], [50, 101])).status() == 400
    for taste in [50, 70] {
      expect cast.eve.put(scores, scorecard([3, 1], [taste, 60])).status() == 204
    }

    expect cast.eve.get(scores).json_at("lots.0") == `{"lot":3,"marks":[70,60]}`
    expect cast.eli.get(scores).status() == 404
    expect cast.admin.get(scores).status() == 403 and cast.bolt.get(scores).status() == 403

    _ = declare(cast.eve, tender, ["bolt"])
    expect cast.eve.put(scores, scorecard([1, 3], [0, 0])).text_at("error") == "conflict"
    expect cast.eve.get(scores).text_at("error") == "conflict"
  })
}

test "an officer sees what the panel has left to do" {
  with_server(() => {
    cast = Cast()
    tender = cast.start_tender()
    panel = "{tender}/panel"
    expect not cast.admin.get(panel).contains("acme") and cast.eve.get(panel).status() == 403

    wait_for_closing(tender)
    _ = declare(cast.eve, tender, ["acme"])
    _ = cast.eve.put("{tender}/bids/bolt/scores", scorecard([1, 3], [50, 50]))
    expect cast.admin.get(panel).json_at("evaluators.0")
      == `{"name":"eli","seat":"appointed","conflicts":[],"unscored":["acme","bolt"]}`
    expect cast.admin.get(panel).json_at("evaluators.1")
      == `{"name":"eve","seat":"declared","conflicts":["acme"],"unscored":[]}`

    for name in ["eli", "eve"] { _ = cast.admin.delete("{panel}/{name}") }
    _ = cast.admin.put("{panel}/eve", "")
    expect cast.admin.get(panel).json_at("evaluators.0.unscored") == `["bolt"]`
    expect cast.admin.get(panel).json_at("bids_with_no_evaluator") == `["acme"]`
  })
}
