// Each evaluator's marks for a bid, and the rules that guard them.
part of state

// The marks are in the order of the tender's criteria.
pub data LotMarks { lot: LotNumber, marks: List<Mark> }
pub data Scorecard { lots: List<LotMarks> }
pub Scorecard is Json

fn guard_scores(before: State, after: State, edit tx: Tx) {
  scores_are_fair = tx.keeps_rule(
    "a score comes from a panel member with no conflict",
    after.scores.all_changes(before.scores, ((id, evaluator, supplier), _, now) => {
      now is none
        or (evaluator == tx.user_id
          and now?.owner == some(evaluator)
          and before.panels.get((id, evaluator)) == some(:declared)
          and not after.has_conflict(evaluator, supplier))
    }),
  )
  proved require scores_are_fair

  marks_last = tx.keeps_rule(
    "marks only go when their evaluator is dismissed",
    after.scores.all_changes(before.scores, ((id, evaluator, _), _, now) => {
      now is not none
        or (before.panels.has((id, evaluator)) and not after.panels.has((id, evaluator)))
    }),
  )
  proved require marks_last

  marks_go_with_seat = tx.keeps_rule(
    "a dismissed evaluator's marks all go",
    after.panels.all_changes(before.panels, (seat, _, now) => {
      now is not none or after.scores.count_under(seat) == 0
    }),
  )
  proved require marks_go_with_seat
}
