// Which stored bids and marks an award has to be made from, as the claims in access.stet and
// contest.stet state it. None of this is built, so it may look inside private rows.
import server/private_rows
import ./award_rules
import ./merit { Entry }
import ./state { Scorecard, State }
import ./terms { Terms }

spec fn stored_card(state: State, tender_id: Str, evaluator: Str, supplier: Str) -> Scorecard? {
  stored = try state.scores.row((tender_id, evaluator, supplier))
  stored.read(private_rows.read_as(stored.owner))
}

pub spec fn is_judge(state: State, tender_id: Str, evaluator: Str, supplier: Str) -> Bool {
  state.panels.row((tender_id, evaluator)) is not none
    and state.conflicts.row((evaluator, supplier)) is none
}

// These are the saved scorecards of everyone on the panel who has no conflict with the supplier,
// once each, and no others.
pub spec fn are_counted(
  state: State,
  tender_id: Str,
  supplier: Str,
  cards: [(Text, Scorecard)],
) -> Bool {
  cards.all_distinct(counted => counted.0)
    and (every (evaluator, card) in cards {
      is_judge(state, tender_id, evaluator, supplier)
        and stored_card(state, tender_id, evaluator, supplier) == some(card)
    })
    and (every evaluator: Text {
      if is_judge(state, tender_id, evaluator, supplier) {
        any counted in cards { counted.0 == evaluator }
      }
    })
}

pub spec fn mark(card: Scorecard, lot: Int, criterion: Int) -> Int {
  scored = card.lots.first_where(each => each.lot == lot) else return 0
  scored.marks.get(criterion) else 0
}

// Each criterion's weight times the marks that it got, which is in hundredths of a point.
pub spec fn weighted_marks(tender: Terms, cards: [(Text, Scorecard)], lot: Int) -> Int {
  range_list(0, tender.criteria.size).sum(at => weighted(tender, cards, lot, at))
}

pub spec fn weighted(tender: Terms, cards: [(Text, Scorecard)], lot: Int, criterion: Int) -> Int {
  (tender.criteria.get(criterion)?.weight else 0)
    * cards.sum(counted => mark(counted.1, lot, criterion))
}

// It's the nearest whole number to total / count, and a half rounds up.
pub spec fn is_mean(mean: Int, total: Int, count: Int) -> Bool {
  count > 0 and -count < 2 * (mean * count - total) <= count
}

pub spec fn has_mean_quality(tender: Terms, entry: Entry, cards: [(Text, Scorecard)]) -> Bool {
  every index in 0..16 {
    if award_rules.has(entry.lots, index) {
      is_mean(entry.lines[index].quality, weighted_marks(tender, cards, index + 1), cards.size)
    }
  }
}
