// Gathers what an award depends on: the terms, the bids, their exclusions and the scores that
// count. Then decides it.
import error
import ./access { Viewer }
import ./award_rules
import ./contest_rules
import ./merit { Entry, Hundredths, LotSet }
import ./offers { Offer }
import ./scores
import ./search
import ./state { Scorecard, State }
import ./stored_rows
import ./terms { max_lots, Terms }

// `mean_marks` is by lot and then by criterion, in hundredths of a mark. `failures` is by lot, and
// has the position of each criterion whose minimum wasn't met.
pub data Contender {
  supplier: Text,
  name: Text,
  entry: Entry,
  excluded: LotSet,
  mean_marks: List<List<Int>>,
  failures: List<List<Int>>,
}

// The contenders are in the order that their bids were lodged.
pub data Contest { terms: Terms, contenders: List<Contender> }

pub fn gather(state: State, officer: Viewer, tender_id: Str) -> Contest {
  claim if succeeds { contest_rules.is_contest(state, tender_id, result) }

  suppliers = access.bidders(state, officer, tender_id)
  if not scores.progress(state, tender_id, suppliers).is_complete() {
    fail error.conflict("the panel hasn't scored every bid", code: "scoring_incomplete")
  }

  tender = state.tender(tender_id).terms
  var by_receipt =
    suppliers.map(supplier => contender_for(state, officer, tender_id, tender, supplier))
  by_receipt.sort_by(((receipt, _)) => receipt[..])
  Contest { terms: tender, contenders: by_receipt.map(((_, contender)) => contender) }
}

// Returns the bid's receipt too.
fn contender_for(
  state: State,
  officer: Viewer,
  tender_id: Str,
  tender: Terms,
  supplier_id: Str,
) -> (Text, Contender) {
  claim if succeeds {
    result.1.supplier == supplier_id
      and result.0 == contest_rules.receipt(state, tender_id, result.1)
      and contest_rules.is_scored_bid(state, tender_id, tender, result.1)
  }

  bid = access.opened_bid(state, officer, tender_id, supplier_id)
  excluded = excluded_lots(state, tender_id, supplier_id)
  unscored = Entry(bid.offer, _ => 0).without(excluded)
  blank = List.filled(tender.lots.size, List<Int>())
  contender = Contender {
    supplier: supplier_id,
    name: state.name_of(supplier_id),
    entry: unscored,
    excluded,
    mean_marks: blank,
    failures: blank,
  }

  needs_no_marks = unscored.standing_lots == 0

  // This has to agree with `Exclusion.is_whole_bid`, which tells the panel that the bid needs no
  // marks. `save_exclusion` claims the same of that.
  prove needs_no_marks == stored_rows.is_every_quote_excluded(state, tender_id, supplier_id)
  if needs_no_marks { return (bid.receipt, contender) }

  cards = access.counted_scorecards(state, officer, tender_id, supplier_id)
  scored = scored_entry(tender, bid.offer, cards).without(excluded)
  (
    bid.receipt,
    Contender {
      ..contender,
      entry: scored.without(below_minimum(tender, cards, scored.standing_lots)),
      mean_marks: by_lot(tender, scored.standing_lots, lot => mean_marks(tender, cards, lot)),
      failures: by_lot(tender, scored.standing_lots, lot => failures(tender, cards, lot)),
    },
  )
}

fn excluded_lots(state: State, tender_id: Str, supplier_id: Str) -> LotSet {
  claim contest_rules.are_excluded(state, tender_id, supplier_id, result)

  exclusion = state.exclusions.get((tender_id, supplier_id)) else return 0
  merit.lot_set(exclusion.lots)
}

// The tender's other lots get an empty list.
fn by_lot(tender: Terms, lots: LotSet, figures: fn(Int) -> List<Int>) -> List<List<Int>> {
  List.filled_by(tender.lots.size, index => {
    if merit.holds(lots, index) { figures(index + 1) } else { List<Int>() }
  })
}

pub fn Contest.entries(self) -> List<Entry> { @contenders.map(contender => contender.entry) }

// A contest, and the lots that each of its contenders wins.
pub type Decision { pub readonly judged: Contest, pub readonly shares: List<LotSet> }
  claim contest_rules.is_decided(@judged, @shares)

pub fn decide(judged: Contest) -> Decision {
  claim result.judged == judged

  Decision { judged, shares: search.best_award(judged.terms, judged.entries()) }
}

pub fn Decision.winners(self) -> List<Text?> {
  claim contest_rules.names_winners(@judged, @shares, result)

  List.filled_by(@judged.terms.lots.size, index => {
    @shares
      .find_where(share => merit.holds(share, index))
      .map(at => @judged.contenders[at].supplier)
  })
}

fn scored_entry(tender: Terms, offer: Offer, cards: [(Text, Scorecard)]) -> Entry {
  claim award_rules.states_offer(result, offer)
  claim contest_rules.has_mean_quality(tender, result, cards)

  Entry(offer, lot => quality(tender, cards, lot))
}

// The panel's mean of the weighted marks, to the nearest hundredth of a point.
fn quality(tender: Terms, cards: [(Text, Scorecard)], lot: Int) -> Hundredths {
  claim contest_rules.is_mean(result, contest_rules.weighted_marks(tender, cards, lot), cards.size)

  var total = 0
  for at, criterion in tender.criteria {
    invariant total == range_list(0, at).sum(i => contest_rules.weighted(tender, cards, lot, i))

    total += criterion.weight * total_mark(cards, lot, at)
  }

  mean(total, cards.size)
}

fn mean_marks(tender: Terms, cards: [(Text, Scorecard)], lot: Int) -> List<Int> {
  List.filled_by(tender.criteria.size, at => mean(100 * total_mark(cards, lot, at), cards.size))
}

// Returns those of these lots on which the bid is under a minimum.
fn below_minimum(tender: Terms, cards: [(Text, Scorecard)], lots: LotSet) -> LotSet {
  claim every index in 0..16 {
    award_rules.has(result, index)
      == (award_rules.has(lots, index)
        and not contest_rules.meets_minimums(tender, cards, index + 1))
  }

  var below: LotSet = 0
  for index in 0..max_lots {
    if merit.holds(lots, index) and not failures(tender, cards, index + 1).is_empty() {
      below |= u16(1) << index
    }
  }

  below
}

// This compares totals, since a mean that's just under the minimum could round up to it.
fn failures(tender: Terms, cards: [(Text, Scorecard)], lot: Int) -> List<Int> {
  claim result.is_empty() == contest_rules.meets_minimums(tender, cards, lot)

  var failed = List<Int>()
  for at, criterion in tender.criteria {
    if total_mark(cards, lot, at) < criterion.min_mark * cards.size { failed.push(at) }
  }

  failed
}

fn total_mark(cards: [(Text, Scorecard)], lot: Int, criterion: Int) -> Int {
  claim result == cards.sum(counted => contest_rules.mark(counted.1, lot, criterion))
  claim result >= 0

  cards.sum(((_, card)) => {
    scored =
      card.lots.first_where(each => each.lot == lot) else panic("a card covers its whole bid")
    Int(scored.marks[criterion])
  })
}

// A half rounds up.
fn mean(total: Int, count: Int) -> Int {
  claim if total >= 0 and count >= 0 { contest_rules.is_mean(result, total, count) }

  (2 * total + count) / (2 * count)
}

expect [mean(1, 3), mean(1, 2), mean(2, 3), mean(9, 3)] == [0, 1, 1, 3]
