// Which stored bids and marks an award has to be made from, as the claims in access.stet and
// contest.stet state it. None of this is built, so it may look inside private rows.
import server/private_rows
import ./state { Scorecard, State }

spec fn stored_card(state: State, tender_id: Str, evaluator: Str, supplier: Str) -> Scorecard? {
  stored = try state.scores.row((tender_id, evaluator, supplier))
  stored.read(private_rows.read_as(stored.owner))
}

pub spec fn is_judge(state: State, tender_id: Str, evaluator: Str, supplier: Str) -> Bool {
  state.panels.row((tender_id, evaluator)) is not none
    and state.conflicts.row((evaluator, supplier)) is none
}

// These are the saved scorecards of everyone on the panel who has no conflict with the supplier,
// once each, and no others.
pub spec fn are_counted(
  state: State,
  tender_id: Str,
  supplier: Str,
  cards: [(Text, Scorecard)],
) -> Bool {
  cards.all_distinct(counted => counted.0)
    and (every (evaluator, card) in cards {
      is_judge(state, tender_id, evaluator, supplier)
        and stored_card(state, tender_id, evaluator, supplier) == some(card)
    })
    and (every evaluator: Text {
      if is_judge(state, tender_id, evaluator, supplier) {
        any counted in cards { counted.0 == evaluator }
      }
    })
}
