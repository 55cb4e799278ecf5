import server/scenarios
import ./scenes { Cast, join, plain_terms, publish, wait_for_closing, with_server }

with scenarios

test "an evaluator reads proposals, without prices, after closing and declaring" {
  with_server(() => {
    cast = Cast()
    tender = cast.start_tender()
    proposals = "{tender}/bids/acme/proposals"
    expect cast.eve.get(proposals).text_at("error") == "sealed"
    expect cast.eve.get("{tender}/bids").text_at("error") == "sealed"
    expect scenes.declare(cast.eve, tender, ["acme"]).text_at("error") == "sealed"

    wait_for_closing(tender)
    expect cast.eve.get("{tender}/bids").json_at("suppliers") == `["acme","bolt"]`
    expect cast.eve.get(proposals).text_at("error") == "undeclared"
    expect scenes.declare(cast.eve, tender).status() == 200
    expect cast.eve.get(proposals).json_at("proposals.0") == `{"lot":1,"proposal":"Soup for lot 1"}`
    expect cast.eve.get("{tender}/bids/acme").status() == 403

    expect cast.admin.delete("{tender}/panel/eve").status() == 204
    expect cast.eve.get(proposals).text_at("error") == "not_on_panel"
  })
}

test "a conflict hides that supplier's bids for good, in every tender" {
  with_server(() => {
    cast = Cast()
    (first, second) = (cast.start_tender(), cast.start_tender())
    wait_for_closing(second)
    expect scenes.declare(cast.eve, first, ["acme", "acme"]).json_at("conflicts") == `["acme"]`

    // Neither a new seat nor a new declaration undoes it.
    _ = cast.admin.delete("{first}/panel/eve")
    _ = cast.admin.put("{first}/panel/eve", "")
    for tender in [first, second] {
      expect scenes.declare(cast.eve, tender).json_at("conflicts") == `["acme"]`
      expect cast.eve.get("{tender}/bids/acme/proposals").text_at("error") == "conflict"
      expect cast.eve.get("{tender}/bids/bolt/proposals").status() == 200
    }
  })
}

test "a declaration with a misspelled name opens nothing" {
  with_server(() => {
    cast = Cast()
    tender = cast.start_tender()
    wait_for_closing(tender)
    expect scenes.declare(cast.eve, tender, ["akme"]).status() == 400
    expect cast.eve.post("{tender}/declaration", `{}`).status() == 400
    expect cast.eve.get("{tender}/bids/acme/proposals").text_at("error") == "undeclared"
  })
}

test "only officers appoint, and only up to 20 evaluators" {
  with_server(() => {
    cast = Cast()
    tender = cast.start_tender()
    expect cast.eve.put("{tender}/panel/eli", "").status() == 403
    for name in ["acme", "admin", "nobody"] {
      expect cast.admin.put("{tender}/panel/{name}", "").status() == 404
    }

    for size in 3..=21 {
      _ = scenes.approved_evaluator("judge{size}")
      expect cast.admin.put("{tender}/panel/judge{size}", "").status()
        == if size <= 20 { 204 } else { 409 }
    }

    _ = join("stranger", "evaluator")
    for (name, code) in [("judge21", "panel_full"), ("stranger", "not_approved")] {
      expect cast.admin.put("{tender}/panel/{name}", "").text_at("error") == code
    }
  })
}

test "an officer can't seat an evaluator whom nobody else has agreed to" {
  with_server(() => {
    (olga, _) = (scenes.approved_officer("olga"), join("olga2", "evaluator"))
    panel = "{publish(olga, plain_terms())}/panel"
    for officer in [olga, scenes.log_in("admin")] {
      refusal = officer.put("{panel}/olga2", "")
      expect refusal.status() == 409 and refusal.text_at("error") == "not_approved"
    }

    expect olga.get(panel).json_at("evaluators") == "[]"
  })
}
