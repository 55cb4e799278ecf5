// The awards that have been made, and the rules that guard them and their debriefs.
part of state

// It has the id of each lot's winner, or none for a lot that wasn't awarded.
pub data Award { winners: List<Text?>, made_by: Text, made_at: Moment }

fn guard_awards(before: State, after: State, edit tx: Tx) {
  award_is_final = tx.keeps_rule(
    "an award and its scores are final",
    after.awards.all_old_rows(before.awards, _ => false)
      and after.awards.all_changes(
        before.awards,
        (id, _, _) => after.tenders.get(id)?.stage == some(:awarded),
      )
      and after.debriefs.all_changes(
        before.debriefs,
        ((id, _), _, _) => after.awards.has(id) and not before.awards.has(id),
      )
      and after.scores.all_changes(
        before.scores,
        ((id, _, _), _, _) => before.tenders.get(id)?.stage != some(:awarded),
      ),
  )
  proved require award_is_final

  awards_are_saved = tx.keeps_rule(
    "an awarded tender has its award",
    after.tenders.all_changes(before.tenders, (id, _, now) => {
      now?.stage != some(:awarded) or after.awards.has(id)
    }),
  )
  proved require awards_are_saved

  officers_decide = tx.keeps_rule(
    "only an officer publishes or awards",
    tx.role >= officer_rank
      or (after.tenders.all_changes(before.tenders, (_, was, _) => was is not none)
        and after.awards.all_changes(before.awards, (_, _, _) => false)),
  )
  proved require officers_decide
}
