// These tests break each rule in `State.rules` on purpose. The routes never do, so nothing else
// would notice if a rule were weakened or removed.
import json
import settings
import ./scenes

with settings.Given = settings.give(Policy { min_bidding_time: 1m })

// Returns the name of the rule that stops this edit, or none if it's allowed.
fn broken_rule(before: State, take tx: Tx, make_edit: fn(edit State)) -> Text? {
  var after = copy before
  make_edit(edit after)
  saved_state.run_rules(before, after, edit tx)
  tx.broken_rule.map(failure => "{failure.text()}")
}

fn by(user_id: Str) -> Tx { saved_state.fake_tx(user_id, Moment.epoch()) }

test "a name or a role never changes" {
  rule = "a name or a role never changes"
  var before = State {}
  before.people.insert("acme", Person { name: "acme", role: :supplier })
  judge = Person { name: "acme", role: :evaluator }
  renamed = Person { name: "bolt", role: :supplier }
  expect broken_rule(before, by("eve"), state => state.people.put("eve", judge)) is none
  expect broken_rule(before, by("acme"), state => state.people.put("acme", judge)) == rule
  expect broken_rule(before, by("acme"), state => state.people.put("acme", renamed)) == rule
  expect broken_rule(before, by_officer(), state => state.people.remove("acme")) == rule
}

fn put_acme(edit state: State, may_bid: Bool) {
  state.people.put("acme", Person { name: "acme", role: :supplier, may_bid })
}

test "only an officer approves or suspends a supplier" {
  (rule, may_bid) = ("only an officer approves or suspends a supplier", each(false, true))
  var before = State {}
  expect broken_rule(before, by("acme"), state => put_acme(edit state, may_bid: false)) is none
  expect broken_rule(before, by("acme"), state => put_acme(edit state, may_bid: true)) == rule

  put_acme(edit before, not may_bid)
  expect broken_rule(before, by_officer(), state => put_acme(edit state, may_bid)) is none
  expect broken_rule(before, by(each("acme", "bolt", "")), state => put_acme(edit state, may_bid))
    == rule
}

fn put_eve(edit state: State, may_be_seated: Bool) {
  state.people.put("eve", Person { name: "eve", role: :evaluator, may_be_seated })
}

test "only an administrator changes an evaluator's approval" {
  (rule, is_approved) = ("only an administrator changes an evaluator's approval", each(false, true))
  var before = State {}
  expect broken_rule(before, by("eve"), state => put_eve(edit state, false)) is none
  expect broken_rule(before, by("eve"), state => put_eve(edit state, true)) == rule

  put_eve(edit before, not is_approved)
  expect broken_rule(before, by_administrator(), state => put_eve(edit state, is_approved)) is none
  for tx in take [by("eve"), by(""), by_officer()] {
    expect broken_rule(before, tx, state => put_eve(edit state, is_approved)) == rule
  }
}

fn with_tender(stage: Stage) -> State {
  var state = State {}
  terms = json.decode<Terms>(scenes.school_meals)
  state.tenders.insert("t", Tender {
    terms,
    method: :turns_down_quotes,
    published_by: "olga",
    published_at: Moment.epoch(),
    stage,
  })

  state
}

test "published terms never change" {
  before = with_tender(:bidding)
  expect broken_rule(before, by("olga"), state => state.tenders.remove("t"))
    == "published terms never change"
  expect broken_rule(before, by("olga"), state => {
    _ = state.tenders.update("t", tender => tender.terms.max_lots_per_supplier = 3)
  }) == "published terms never change"

  expect broken_rule(before, by("olga"), state => {
    _ = state.tenders.update("t", tender => tender.method = :first)
  }) == "published terms never change"
}

test "a new tender gives the minimum time to bid" {
  tender = with_tender(:bidding).tender("t")
  for (time_left, is_enough) in [(1m, true), (1m - 1ms, false), (0s, false), (-1h, false)] {
    tx = saved_state.fake_tx("olga", tender.terms.closes_at - time_left, officer_rank)
    expect broken_rule(State {}, tx, state => state.tenders.insert("t", tender))
      == if is_enough { none } else { some("a new tender gives the minimum time to bid") }
  }
}

fn put_bid(edit state: State, supplier: Str, owner: Str, price: Int = 900) {
  offer = json.decode<Offer>(scenes.offer([(1, price)]))
  state.bids.put(("t", supplier), Private(owner, Bid {
    offer,
    receipt: "r",
    lodged_at: Moment.epoch(),
  }))
}

test "only its supplier changes a bid" {
  rule = "only its supplier changes a bid"
  var before = with_tender(:bidding)
  put_acme(edit before, may_bid: true)
  expect broken_rule(before, by("acme"), state => put_bid(edit state, "acme", "acme")) is none
  expect broken_rule(before, by("bolt"), state => put_bid(edit state, "acme", "acme")) == rule
  expect broken_rule(before, by("acme"), state => put_bid(edit state, "acme", "bolt")) == rule
}

test "no bid changes after closing" {
  rule = "no bid changes after closing"
  var before = with_tender(:bidding)
  on_the_dot = saved_state.fake_tx("acme", before.tender("t").terms.closes_at)
  expect broken_rule(before, on_the_dot, state => put_bid(edit state, "acme", "acme")) == rule

  // Here the clock has gone back.
  before = with_tender(:evaluating)
  put_bid(edit before, "acme", "acme")
  expect broken_rule(before, by("acme"), state => state.bids.remove(("t", "acme"))) == rule
}

test "only an approved supplier lodges or revises a bid" {
  rule = "only an approved supplier lodges or revises a bid"
  var before = with_tender(:bidding)
  expect broken_rule(before, by("acme"), state => put_bid(edit state, "acme", "acme")) == rule
  before.people.insert("eve", Person { name: "eve", role: :evaluator, may_bid: true })
  expect broken_rule(before, by("eve"), state => put_bid(edit state, "eve", "eve")) == rule
  put_acme(edit before, may_bid: false)
  expect broken_rule(before, by("acme"), state => put_bid(edit state, "acme", "acme")) == rule

  put_bid(edit before, "acme", "acme")
  expect broken_rule(before, by("acme"), state => put_bid(edit state, "acme", "acme", 800)) == rule
  expect broken_rule(before, by("acme"), state => state.bids.remove(("t", "acme"))) is none
}

fn set_stage(edit state: State, stage: Stage) {
  _ = state.tenders.update("t", tender => tender.stage = stage)
}

test "a tender never closes early or reopens" {
  rule = "a tender never closes early or reopens"
  before = with_tender(:bidding)
  on_time = saved_state.fake_tx("", before.tender("t").terms.closes_at)
  expect broken_rule(before, on_time, state => set_stage(edit state, :evaluating)) is none
  expect broken_rule(before, by(""), state => set_stage(edit state, :evaluating)) == rule
  for closed in [Stage.evaluating, Stage.awarded] {
    expect broken_rule(with_tender(closed), by(""), state => set_stage(edit state, :bidding))
      == rule
  }
}

fn by_officer() -> Tx { saved_state.fake_tx("olga", Moment.epoch(), officer_rank) }

fn by_administrator() -> Tx {
  saved_state.fake_tx("admin", Moment.epoch(), administrator_rank)
}

// Both evaluators are approved. Eve has been appointed, and eli hasn't.
fn with_panel(stage: Stage) -> State {
  var state = with_tender(stage)
  state.people.insert("acme", Person { name: "acme", role: :supplier })
  for name in ["eve", "eli"] {
    state.people.insert(name, Person { name, role: :evaluator, may_be_seated: true })
  }

  state.panels.insert(("t", "eve"), :appointed)
  state
}

test "only an evaluator is seated on a panel" {
  (before, seat) = (with_panel(:evaluating), each(Seat.all))
  expect broken_rule(
    before,
    by_officer(),
    state => state.panels.put(("t", each("acme", "nobody")), seat),
  ) == "only an evaluator is seated on a panel"
}

test "only an approved evaluator gets a new seat" {
  var before = with_panel(:evaluating)
  put_eve(edit before, may_be_seated: false)
  expect broken_rule(before, by("eve"), state => declare(edit state, "eve")) is none
  expect broken_rule(before, by_officer(), state => state.panels.remove(("t", "eve"))) is none
  for tx in take [by_officer(), by_administrator()] {
    expect broken_rule(before, tx, state => state.panels.put(("other", "eve"), :appointed))
      == "only an approved evaluator gets a new seat"
  }
}

test "only an officer changes a panel, until the award" {
  rule = "only an officer changes a panel, until the award"
  for stage in Stage.all {
    (before, for_officer) = (with_panel(stage), if stage is :awarded { some(rule) } else { none })
    expect broken_rule(before, by_officer(), state => state.panels.put(("t", "eli"), :appointed))
      == for_officer
    expect broken_rule(before, by_officer(), state => state.panels.remove(("t", "eve")))
      == for_officer
    expect broken_rule(before, by("eli"), state => state.panels.put(("t", "eli"), :appointed))
      == rule
    expect broken_rule(before, by("acme"), state => state.panels.remove(("t", "eve"))) == rule
  }
}

fn declare(edit state: State, evaluator: Str) { state.panels.put(("t", evaluator), :declared) }

test "only its holder declares a seat, after closing" {
  (before, rule) = (with_panel(:evaluating), "only its holder declares a seat, after closing")
  expect broken_rule(before, by("eve"), state => declare(edit state, "eve")) is none
  expect broken_rule(before, by_officer(), state => declare(edit state, "eve")) == rule
  expect broken_rule(before, by("eli"), state => declare(edit state, "eli")) == rule
  expect broken_rule(with_panel(:bidding), by("eve"), state => declare(edit state, "eve")) == rule
}

fn put_conflict(edit state: State) { state.conflicts.put(("eve", "acme"), Moment.epoch()) }

test "nobody declares another's conflict" {
  rule = "nobody declares another's conflict"
  expect broken_rule(State {}, by("eve"), state => put_conflict(edit state)) is none
  expect broken_rule(State {}, by_officer(), state => put_conflict(edit state)) == rule
}

fn link_acme(edit state: State) { state.firms.put("acme", "acme2") }

test "only an administrator links accounts" {
  expect broken_rule(State {}, by_administrator(), state => link_acme(edit state)) is none
  for tx in take [by("acme"), by(""), by_officer()] {
    expect broken_rule(State {}, tx, state => link_acme(edit state))
      == "only an administrator links accounts"
  }
}

test "a link only carries a conflict over to the same evaluator and firm" {
  var before = State {}
  put_conflict(edit before)
  for (evaluator, firm, is_carried) in [
    ("eve", "acme2", true),
    ("eli", "acme2", false),
    ("eve", "bolt", false),
  ] {
    expect broken_rule(before, by_administrator(), state => {
      link_acme(edit state)
      state.conflicts.put((evaluator, firm), Moment.epoch())
    }) == if is_carried { none } else { some("nobody declares another's conflict") }
  }
}

test "a conflict is never withdrawn" {
  var before = State {}
  before.conflicts.insert(("eve", "acme"), Moment.epoch())
  expect broken_rule(before, by("eve"), state => state.conflicts.remove(("eve", "acme")))
    == "a conflict is never withdrawn"
}

fn put_score(edit state: State, evaluator: Str, supplier: Str) {
  state.scores.put(("t", evaluator, supplier), Private(evaluator, Scorecard { lots: [] }))
}

test "a score comes from a panel member with no conflict" {
  rule = "a score comes from a panel member with no conflict"
  var before = with_tender(:evaluating)
  before.panels.insert(("t", "eve"), :declared)
  before.panels.insert(("t", "eli"), :appointed)
  before.conflicts.insert(("eve", "acme"), Moment.epoch())
  expect broken_rule(before, by("eve"), state => put_score(edit state, "eve", "bolt")) is none
  expect broken_rule(before, by("eve"), state => put_score(edit state, "eve", "acme")) == rule
  expect broken_rule(before, by("eli"), state => put_score(edit state, "eli", "bolt")) == rule
  expect broken_rule(before, by("olga"), state => put_score(edit state, "eve", "bolt")) == rule

  before.firms.insert("acme2", "acme")
  expect broken_rule(before, by("eve"), state => put_score(edit state, "eve", "acme2")) == rule

  for_acme = Private("acme", Scorecard { lots: [] })
  expect broken_rule(before, by("eve"), state => state.scores.put(("t", "eve", "bolt"), for_acme))
    == rule
}

// Eve has scored acme and bolt, and eli has scored acme.
fn with_marks() -> State {
  var state = with_panel(:evaluating)
  for (evaluator, supplier) in [("eve", "acme"), ("eve", "bolt"), ("eli", "acme")] {
    declare(edit state, evaluator)
    put_score(edit state, evaluator, supplier)
  }

  state
}

fn dismiss_eve(edit state: State, removed_cards: [(Str, Str)]) {
  state.panels.remove(("t", "eve"))
  for (evaluator, supplier) in removed_cards { state.scores.remove(("t", evaluator, supplier)) }
}

test "marks only go when their evaluator is dismissed" {
  rule = "marks only go when their evaluator is dismissed"
  for tx in take [by("eve"), by_officer()] {
    expect broken_rule(with_marks(), tx, state => state.scores.remove(("t", "eve", "acme"))) == rule
  }

  expect broken_rule(with_marks(), by_officer(), state => {
    dismiss_eve(edit state, [("eve", "acme"), ("eve", "bolt"), ("eli", "acme")])
  }) == rule
}

test "a dismissed evaluator's marks all go" {
  expect broken_rule(with_marks(), by_officer(), state => {
    dismiss_eve(edit state, [("eve", "acme"), ("eve", "bolt")])
  }) is none

  expect broken_rule(with_marks(), by_officer(), state => dismiss_eve(edit state, [
    ("eve", "acme"),
  ])) == "a dismissed evaluator's marks all go"
}

test "an award and its scores are final" {
  rule = "an award and its scores are final"
  var before = with_tender(:awarded)
  award = Award { winners: [none], made_by: "olga", made_at: Moment.epoch() }
  expect broken_rule(with_tender(:evaluating), by("olga"), state => state.awards.put("t", award))
    == rule

  before.awards.insert("t", award)
  declare(edit before, "eve")
  put_score(edit before, "eve", "acme")
  blank = Private("acme", Debrief { lots: [], bundles: [] })
  expect broken_rule(before, by("olga"), state => state.debriefs.put(("t", "acme"), blank)) == rule
  expect broken_rule(
    with_tender(:evaluating),
    by_officer(),
    state => state.debriefs.put(("t", "acme"), blank),
  ) == rule
  expect broken_rule(before, by("olga"), state => state.awards.remove("t")) == rule
  expect broken_rule(before, by("eve"), state => put_score(edit state, "eve", "bolt")) == rule
  expect broken_rule(before, by("olga"), state => state.scores.remove(("t", "eve", "acme")))
    == "marks only go when their evaluator is dismissed"
}

fn make_award(edit state: State) {
  set_stage(edit state, :awarded)
  state.awards.insert("t", Award { winners: [none], made_by: "olga", made_at: Moment.epoch() })
}

test "an awarded tender has its award" {
  before = with_tender(:evaluating)
  expect broken_rule(before, by_officer(), state => make_award(edit state)) is none
  expect broken_rule(before, by_officer(), state => set_stage(edit state, :awarded))
    == "an awarded tender has its award"
}

test "only an officer publishes or awards" {
  (rule, tender) = ("only an officer publishes or awards", with_tender(:bidding).tender("t"))
  expect broken_rule(State {}, by_officer(), state => state.tenders.insert("t", tender)) is none
  expect broken_rule(State {}, by("acme"), state => state.tenders.insert("t", tender)) == rule
  expect broken_rule(with_tender(:evaluating), by("acme"), state => make_award(edit state)) == rule
}

fn exclude_acme(edit state: State, excluded_by: Str = "olga") {
  state.exclusions.put(("t", "acme"), Exclusion {
    lots: [1],
    is_whole_bid: true,
    reason: Private("acme", Text("Ineligible")),
    excluded_by,
    excluded_at: Moment.epoch(),
  })
}

fn reinstate_acme(edit state: State) { state.exclusions.remove(("t", "acme")) }

test "only an officer excludes or reinstates, in their own name" {
  rule = "only an officer excludes or reinstates, in their own name"
  var before = with_tender(:evaluating)
  expect broken_rule(before, by("bolt"), state => exclude_acme(edit state, "bolt")) == rule
  expect broken_rule(before, by_officer(), state => exclude_acme(edit state, "omar")) == rule
  exclude_acme(edit before)
  expect broken_rule(before, by("acme"), state => reinstate_acme(edit state)) == rule
}

test "exclusions only change between closing and the award" {
  rule = "exclusions only change between closing and the award"
  for stage in Stage.all {
    var before = with_tender(stage)
    expected = if stage is :evaluating { none } else { some(rule) }
    expect broken_rule(before, by_officer(), state => exclude_acme(edit state)) == expected
    exclude_acme(edit before)
    expect broken_rule(before, by_officer(), state => reinstate_acme(edit state)) == expected
  }

  expect broken_rule(with_tender(:evaluating), by_officer(), state => {
    exclude_acme(edit state)
    make_award(edit state)
  }) == rule
}

test "a bid is only excluded if the method says so" {
  var before = with_tender(:evaluating)
  _ = before.tenders.update("t", tender => tender.method = :first)
  expect broken_rule(before, by_officer(), state => exclude_acme(edit state))
    == "a bid is only excluded if the method says so"
}
