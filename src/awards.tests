import tasks
import server/scenarios { Reply, anonymous, kill, start, wait }
import ./scenes {
  Cast, declare, offer, publish, school_meals_for, scorecard, wait_for_closing, winners_in,
  with_server,
}

with scenarios

// With even scores, acme's bundle costs 3,040 in all, and its other pairs cost 3,250.
const with_bundle = "acme acme bolt"

test "the award is made once, is public, and freezes the scores and the panel" {
  with_server(() => {
    cast = Cast()
    tender = cast.start_tender()
    award = "{tender}/award"
    expect cast.admin.post(award, "").text_at("error") == "sealed"
    cast.score_evenly(tender)
    expect anonymous().get(award).status() == 404 and cast.eve.post(award, "").status() == 403

    made = cast.admin.post(award, "")
    expect made.status() == 201 and winners_in(made) == with_bundle
    kill()
    start([])
    again = cast.admin.post(award, "")
    expect again.status() == 200
      and again.body == made.body
      and anonymous().get(award).body == made.body
    expect anonymous().get(tender).text_at("stage") == "awarded"
    expect cast.eve.put("{tender}/bids/bolt/scores", scorecard([1, 3], [0, 0])).text_at("error")
      == "awarded"
    expect cast.admin.delete("{tender}/panel/eve").text_at("error") == "awarded"
  })
}

test "the award waits until each bid has been scored by everyone who may, and by someone" {
  with_server(() => {
    cast = Cast()
    tender = cast.start_tender()
    award = "{tender}/award"
    wait_for_closing(tender)
    _ = declare(cast.eve, tender, ["acme"])
    _ = cast.eve.put("{tender}/bids/bolt/scores", scorecard([1, 3], [50, 50]))
    expect cast.admin.post(award, "").text_at("error") == "scoring_incomplete"
    _ = declare(cast.eli, tender, ["acme", "bolt"])
    expect cast.admin.post(award, "").text_at("error") == "scoring_incomplete"

    ella = scenes.approved_evaluator("ella")
    _ = cast.admin.put("{tender}/panel/ella", "")
    _ = declare(ella, tender, ["bolt"])
    _ = ella.put("{tender}/bids/acme/scores", scorecard([1, 2, 3], [50, 50]))
    expect winners_in(cast.admin.post(award, "")) == with_bundle
  })
}

// Eve's marks for acme are enough to win it lot 3, at the cost of its bundle.
fn favor_acme(cast: Cast, tender: Str) -> Reply {
  marks = scenes.scorecard_by_lot([(1, [50, 50]), (2, [50, 50]), (3, [100, 100])])
  cast.eve.put("{tender}/bids/acme/scores", marks)
}

test "scores stop counting once their evaluator declares a conflict, even in another tender" {
  with_server(() => {
    cast = Cast()
    tenders = List.filled_by(3, _ => cast.start_tender())
    for tender in tenders {
      cast.score_evenly(tender)
      _ = favor_acme(cast, tender)
    }

    expect winners_in(cast.admin.post("{tenders[0]}/award", "")) == "bolt acme acme"
    _ = declare(cast.eve, tenders[1], ["acme"])
    for tender in tenders[1..] {
      expect winners_in(cast.admin.post("{tender}/award", "")) == with_bundle
    }
  })
}

test "a score that races the award is either counted or refused" {
  with_server(() => {
    (admin, eve) = (scenes.log_in("admin"), scenes.approved_evaluator("eve"))
    (acme, bolt) = (scenes.approved_supplier("acme"), scenes.approved_supplier("bolt"))
    tender = publish(admin, school_meals_for(100ms))
    for supplier in [acme, bolt] { _ = supplier.put("{tender}/bid", offer([(1, 900)])) }
    _ = admin.put("{tender}/panel/eve", "")
    wait_for_closing(tender)
    _ = declare(eve, tender)
    for name in ["acme", "bolt"] {
      _ = eve.put("{tender}/bids/{name}/scores", scorecard([1], [50, 50]))
    }

    award = "{tender}/award"
    (first, second, revision) = simulate(only: [], () => {
      tasks.all(
        () => admin.post(award, ""),
        () => admin.post(award, ""),
        () => eve.put("{tender}/bids/bolt/scores", scorecard([1], [60, 50])),
      )
    })

    replies = [first, second, admin.post(award, "")]
    expect replies.count(reply => reply.status() == 201) == 1
    for reply in replies {
      if reply.status() == 409 {
        expect reply.text_at("error") == "scores_changed"
      } else {
        expect (revision.status(), winners_in(reply)) is (204, "bolt null null")
          | (409, "acme null null")
      }
    }
  })
}

// This is much shorter than the test above, so it's tried in many more orders.
test "a conflict that races the award either keeps its marks out or is refused" {
  with_server(() => {
    (admin, acme, eve) =
      (scenes.log_in("admin"), scenes.approved_supplier("acme"), scenes.approved_evaluator("eve"))
    tender = publish(admin, school_meals_for(100ms))
    _ = acme.put("{tender}/bid", offer([(1, 900)]))
    _ = admin.put("{tender}/panel/eve", "")
    wait_for_closing(tender)
    _ = declare(eve, tender)
    expect eve.put("{tender}/bids/acme/scores", scorecard([1], [50, 50])).status() == 204
    (award, conflict) = simulate(only: [], () => {
      tasks.all(() => admin.post("{tender}/award", ""), () => declare(eve, tender, ["acme"]))
    })

    expect (award.status(), conflict.status()) is (201, 409) | (409, 200)
  })
}

test "a revised bid loses its place in a tie, and a lot with no bids isn't awarded" {
  with_server(() => {
    cast = Cast()
    (tender, unwanted) = (cast.start_tender(), publish(cast.admin))
    for supplier in [cast.acme, cast.bolt, cast.acme] {
      _ = supplier.put("{tender}/bid", offer([(1, 900)]))
    }

    wait_for_closing(tender)
    for evaluator in [cast.eve, cast.eli] {
      _ = declare(evaluator, tender)
      for name in ["acme", "bolt"] {
        _ = evaluator.put("{tender}/bids/{name}/scores", scorecard([1], [50, 50]))
      }
    }

    expect winners_in(cast.admin.post("{tender}/award", "")) == "bolt null null"
    expect winners_in(cast.admin.post("{unwanted}/award", "")) == "null null null"
  })
}

test "each bidder gets its own debrief, which officers can read too" {
  with_server(() => {
    cast = Cast()
    tender = cast.start_tender()
    (of_acme, of_bolt) = ("{tender}/bids/acme/debrief", "{tender}/bids/bolt/debrief")
    cast.score_evenly(tender)
    _ = cast.eli.put("{tender}/bids/bolt/scores", scorecard([1, 3], [51, 60]))
    expect cast.bolt.get(of_bolt).status() == 404
    _ = cast.admin.post("{tender}/award", "")

    lost = cast.bolt.get(of_bolt)
    expect lost.text_at("lots.0.outcome") == "outscored"
      and lost.int_at("lots.0.price_cents") == 850
    expect lost.json_at("lots.0.mean_marks") == "[50.50,55.00]"
    expect lost.json_at("lots.0.quality_points") == "20.65"
      and lost.json_at("lots.0.points") == "29.65"
    expect lost.json_at("lots.0.winner") == `{"name":"acme","points":36.80}`

    won = cast.admin.get(of_acme)
    expect won.text_at("lots.0.outcome") == "won" and won.int_at("lots.0.price_cents") == 720
    expect won.text_at("lots.2.outcome") == "cap_reached"
    expect won.json_at("bundles.0") == `{"lots":[1,2],"discount_percent":20.00,"won_whole":true}`
    expect cast.bolt.get(of_acme).status() == 403 and cast.eve.get(of_acme).status() == 403
  })
}
