import tasks
import server/scenarios { Reply, anonymous, kill, start, wait }
import ./scenes {
  Trial, log_in, declare, offer, publish, school_meals_for, scorecard, wait_for_closing, winners_in,
  with_server,
}

with scenarios

// With even scores, acme's bundle costs 3,040 in all, and its other pairs cost 3,250.
const with_bundle = "acme acme bolt"

test "the award is made once, is public, and freezes the scores and the panel" {
  with_server(() => {
    trial = Trial.meals()
    award = "{trial.path}/award"
    expect trial.award().text_at("error") == "sealed"
    trial.score_evenly()
    expect anonymous().get(award).status() == 404 and trial.eve.post(award, "").status() == 403

    made = trial.award()
    expect made.status() == 201 and winners_in(made) == with_bundle
    kill()
    start([])
    again = trial.award()
    expect again.status() == 200
      and again.body == made.body
      and anonymous().get(award).body == made.body
    expect anonymous().get(trial.path).text_at("stage") == "awarded"
    expect trial.eve.put("{trial.path}/bids/bolt/scores", scorecard([1, 3], [0, 0]))
        .text_at("error")
      == "awarded"
    expect trial.olga.delete("{trial.path}/panel/eve").text_at("error") == "awarded"
  })
}

test "the award waits until each bid has been scored by everyone who may, and by someone" {
  with_server(() => {
    (trial, eli) = (Trial.meals(), log_in("eli"))
    wait_for_closing(trial.path)
    _ = declare(trial.eve, trial.path, ["acme"])
    _ = trial.eve.put("{trial.path}/bids/bolt/scores", scorecard([1, 3], [50, 50]))
    expect trial.award().text_at("error") == "scoring_incomplete"
    _ = declare(eli, trial.path, ["acme", "bolt"])
    expect trial.award().text_at("error") == "scoring_incomplete"

    ella = trial.appoint("ella")
    _ = declare(ella, trial.path, ["bolt"])
    _ = ella.put("{trial.path}/bids/acme/scores", scorecard([1, 2, 3], [50, 50]))
    expect trial.winners() == with_bundle
  })
}

// Eve's marks for acme are enough to win it lot 3, at the cost of its bundle.
fn favor_acme(trial: Trial) {
  trial.mark(trial.eve, "acme", [[50, 50], [50, 50], [100, 100]])
}

test "scores stop counting once their evaluator declares a conflict, even in another tender" {
  with_server(() => {
    trials = List.filled_by(3, _ => Trial.meals())
    for trial in trials {
      trial.score_evenly()
      favor_acme(trial)
    }

    expect trials[0].winners() == "bolt acme acme"
    _ = declare(trials[1].eve, trials[1].path, ["acme"])
    for trial in trials[1..] { expect trial.winners() == with_bundle }
  })
}

test "a score that races the award is either counted or refused" {
  with_server(() => {
    (admin, eve) = (log_in("admin"), scenes.approved_evaluator("eve"))
    (acme, bolt) = (scenes.approved_supplier("acme"), scenes.approved_supplier("bolt"))
    tender = publish(admin, school_meals_for(100ms))
    for supplier in [acme, bolt] { _ = supplier.put("{tender}/bid", offer([(1, 900)])) }
    _ = admin.put("{tender}/panel/eve", "")
    wait_for_closing(tender)
    _ = declare(eve, tender)
    for name in ["acme", "bolt"] {
      _ = eve.put("{tender}/bids/{name}/scores", scorecard([1], [50, 50]))
    }

    award = "{tender}/award"
    (first, second, revision) = simulate(only: [], () => {
      tasks.all(
        () => admin.post(award, ""),
        () => admin.post(award, ""),
        () => eve.put("{tender}/bids/bolt/scores", scorecard([1], [60, 50])),
      )
    })

    replies = [first, second, admin.post(award, "")]
    expect replies.count(reply => reply.status() == 201) == 1
    for reply in replies {
      if reply.status() == 409 {
        expect reply.text_at("error") == "scores_changed"
      } else {
        expect (revision.status(), winners_in(reply)) is (204, "bolt null null")
          | (409, "acme null null")
      }
    }
  })
}

// This is much shorter than the test above, so it's tried in many more orders.
test "a conflict that races the award either keeps its marks out or is refused" {
  with_server(() => {
    (admin, acme, eve) =
      (log_in("admin"), scenes.approved_supplier("acme"), scenes.approved_evaluator("eve"))
    tender = publish(admin, school_meals_for(100ms))
    _ = acme.put("{tender}/bid", offer([(1, 900)]))
    _ = admin.put("{tender}/panel/eve", "")
    wait_for_closing(tender)
    _ = declare(eve, tender)
    expect eve.put("{tender}/bids/acme/scores", scorecard([1], [50, 50])).status() == 204
    (award, conflict) = simulate(only: [], () => {
      tasks.all(() => admin.post("{tender}/award", ""), () => declare(eve, tender, ["acme"]))
    })

    expect (award.status(), conflict.status()) is (201, 409) | (409, 200)
  })
}

test "a revised bid loses its place in a tie, and a lot with no bids isn't awarded" {
  with_server(() => {
    (trial, unwanted) = (Trial.meals(), Trial.under(scenes.school_meals))
    for name in ["acme", "bolt", "acme"] {
      _ = log_in(name).put("{trial.path}/bid", offer([(1, 900)]))
    }

    trial.score_evenly()
    expect trial.winners() == "bolt null null" and unwanted.winners() == "null null null"
  })
}

test "each bidder gets its own debrief, which officers can read too" {
  with_server(() => {
    trial = Trial.meals()
    (bolt, eli) = (log_in("bolt"), log_in("eli"))
    (of_acme, of_bolt) = ("{trial.path}/bids/acme/debrief", "{trial.path}/bids/bolt/debrief")
    trial.score_evenly()
    _ = eli.put("{trial.path}/bids/bolt/scores", scorecard([1, 3], [51, 60]))
    expect bolt.get(of_bolt).status() == 404
    _ = trial.award()

    lost = bolt.get(of_bolt)
    expect lost.text_at("lots.0.outcome") == "outscored"
      and lost.int_at("lots.0.price_cents") == 850
    expect lost.json_at("lots.0.mean_marks") == "[50.50,55.00]"
    expect lost.json_at("lots.0.quality_points") == "20.65"
      and lost.json_at("lots.0.points") == "29.65"
    expect lost.json_at("lots.0.winner") == `{"name":"acme","points":36.80}`

    won = trial.olga.get(of_acme)
    expect won.text_at("lots.0.outcome") == "won" and won.int_at("lots.0.price_cents") == 720
    expect won.text_at("lots.2.outcome") == "cap_reached"
    expect won.json_at("bundles.0") == `{"lots":[1,2],"discount_percent":20.00,"won_whole":true}`
    expect bolt.get(of_acme).status() == 403 and trial.eve.get(of_acme).status() == 403
  })
}
