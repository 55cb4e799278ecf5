// The quotes that officers have excluded, and the rules that guard them.
part of state

// The quotes of one bid that an officer has turned down.
pub data Exclusion {
  lots: List<LotNumber>,
  // It spares the panel's page from opening each bid. The award goes by `lots`, so the two have to
  // agree, or the page would call the scoring complete while the award still needed marks.
  is_whole_bid: Bool,
  // It belongs to the bid's supplier.
  reason: Private<Text>,
  excluded_by: Text,
  excluded_at: Moment,
}

fn guard_exclusions(before: State, after: State, edit tx: Tx) {
  officers_exclude = tx.keeps_rule(
    "only an officer excludes or reinstates, in their own name",
    after.exclusions.all_changes(before.exclusions, (_, _, now) => {
      tx.role >= officer_rank and (now is none or now?.excluded_by == some(tx.user_id))
    }),
  )
  proved require officers_exclude

  exclusions_are_in_time = tx.keeps_rule(
    "exclusions only change between closing and the award",
    after.exclusions.all_changes(before.exclusions, ((id, _), _, _) => {
      before.tenders.get(id)?.stage == some(:evaluating)
        and after.tenders.get(id)?.stage == some(:evaluating)
    }),
  )
  proved require exclusions_are_in_time

  exclusions_are_published = tx.keeps_rule(
    "a bid is only excluded if the method says so",
    after.exclusions.all_changes(before.exclusions, ((id, _), _, now) => {
      now is none or after.tenders.get(id)?.method == some(:turns_down_quotes)
    }),
  )
  proved require exclusions_are_published
}
