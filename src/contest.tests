import server/scenarios { anonymous }
import ./scenes { Trial, summary, taste_of_50, with_server }

with scenarios

// acme bids a cent and is marked 0, and bolt bids 80,000 and is marked 80.
fn cent_against_sound_bid(criteria: Str) -> Trial {
  trial = Trial(criteria)
  _ = trial.bid("acme", [1])
  _ = trial.bid("bolt", [80_000])
  trial.close()
  trial.mark(trial.eve, "acme", [[0]])
  trial.mark(trial.eve, "bolt", [[80]])
  trial
}

test "a quote under a published minimum loses, however cheap it is" {
  with_server(() => {
    trial = cent_against_sound_bid(taste_of_50)
    expect anonymous().get(trial.path).int_at("terms.criteria.0.min_mark") == 50
    expect trial.winners() == "bolt"
    (lost, won) = (trial.debrief("acme"), trial.debrief("bolt"))
    expect summary(won, 1) == "won 80000 44.00" and not won.contains("failed_criteria")
    expect summary(lost, 1) == "below_minimum 1 59.99"
    expect lost.json_at("lots.0.failed_criteria") == `["Taste"]`
    expect lost.text_at("lots.0.winner.name") == "bolt"
  })
}

test "with no minimum, a quote that's marked 0 can win" {
  with_server(() => {
    expect cent_against_sound_bid(scenes.taste).winners() == "acme"
  })
}

test "a minimum is a whole number from 0 to 100" {
  with_server(() => {
    admin = scenes.log_in("admin")
    for (minimum, status) in [("101", 400), ("-1", 400), ("49.5", 400), ("0", 201), ("100", 201)] {
      expect admin.post("/tenders", scenes.plain_terms(taste_of_50.replace("50", minimum))).status()
        == status
    }
  })
}

test "a minimum applies to the exact mean of the marks that count, even at a weight of 0" {
  has_late_conflict = each(false, true)
  with_server(() => {
    trial = Trial(
      `[{"name": "Taste", "weight": 40, "min_mark": 50}, {"name": "Safety", "weight": 0, "min_mark": 60}]`
    )
    _ = trial.bid("acme", [70_000])
    _ = trial.bid("bolt", [90_000])
    trial.close()
    (fay, gus) = (trial.seat("fay"), trial.seat("gus"))
    for evaluator in [trial.eve, fay] { trial.mark(evaluator, "acme", [[50, 60]]) }
    trial.mark(gus, "acme", [[49, 59]])
    for (evaluator, taste) in [(trial.eve, 40), (fay, 50), (gus, 60)] {
      trial.mark(evaluator, "bolt", [[taste, 60]])
    }

    if has_late_conflict {
      expect scenes.declare(gus, trial.path, ["acme"]).status() == 200
      expect trial.winners() == "acme"
      expect summary(trial.debrief("acme"), 1) == "won 70000 38.00"
    } else {
      expect trial.winners() == "bolt"
      expect summary(trial.debrief("bolt"), 1) == "won 90000 26.00"
      lost = trial.debrief("acme")
      expect lost.json_at("lots.0.failed_criteria") == `["Taste","Safety"]`
      expect lost.json_at("lots.0.mean_marks") == "[49.67,59.67]"
    }
  })
}

// acme quotes 90,000 on three lots, and is under the minimum on the third. bolt quotes 85,000 on
// the other two.
fn with_poor_third_lot(bundles: Str) -> Trial {
  trial = Trial(taste_of_50, lots: 3, cap: 3)
  _ = trial.bid("acme", [90_000, 90_000, 90_000], bundles)
  _ = trial.bid("bolt", [85_000, 85_000])
  trial.close()
  trial.mark(trial.eve, "acme", [[60], [60], [40]])
  trial.mark(trial.eve, "bolt", [[60], [60]])
  trial
}

const all_three = `{"lots": [1, 2, 3], "discount_percent": 30}`
const first_two = `{"lots": [1, 2], "discount_percent": 10}`

test "a quote under a minimum takes its bundles with it, and leaves the rest of the bid" {
  with_server(() => {
    trial = with_poor_third_lot("[{all_three}, {first_two}]")
    expect trial.winners() == "acme acme null"
    debrief = trial.debrief("acme")
    for lot in [1, 2] { expect summary(debrief, lot) == "won 81000 35.40" }
    expect summary(debrief, 3) == "below_minimum 90000 22.00"
    expect [0, 1].map(at => debrief.json_at("bundles.{at}.won_whole")) == ["false", "true"]
  })
}

test "a bundle with a quote under a minimum isn't given as why another lot was lost" {
  with_server(() => {
    trial = with_poor_third_lot("[{all_three}]")
    expect trial.winners() == "bolt bolt null"
    for lot in [1, 2] {
      expect summary(trial.debrief("bolt"), lot) == "won 85000 33.00"
      expect summary(trial.debrief("acme"), lot) == "outscored 90000 30.00"
    }
  })
}

test "until the award, no page shows whether a quote meets a minimum" {
  with_server(() => {
    trial = Trial(taste_of_50)
    acme = trial.bid("acme", [70_000])
    trial.close()
    fay = trial.seat("fay")
    trial.mark(fay, "acme", [[50]])
    pages = ["", "/bid", "/bids", "/panel", "/award"].map(page => "{trial.path}{page}")
      + ["", "/proposals", "/scores", "/debrief"].map(page => "{trial.path}/bids/acme{page}")
    seen = [49, 50].map(taste => {
      trial.mark(trial.eve, "acme", [[taste]])
      [trial.olga, acme, fay].flat_map(client => pages.map(page => client.get(page).body))
    })

    expect seen[0] == seen[1]
  })
}
