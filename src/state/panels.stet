// The seats on each tender's panel, and the rules that guard them.
part of state

// An evaluator reads no bid until they've declared their conflicts, or that they have none.
pub type Seat = appointed | declared

// The id and the seat of each evaluator on this tender's panel.
pub fn State.panel(self, tender_id: Str) -> List<(Text, Seat)> {
  claim every (evaluator, seat) in result { @panels.row((tender_id, evaluator)) == some(seat) }
  claim every evaluator: Text {
    if @panels.row((tender_id, evaluator)) is not none {
      any member in result { member.0 == evaluator }
    }
  }

  claim result.all_distinct(member => member.0)

  @panels.all().under(tender_id).to_list().map((((_, evaluator), seat)) => (evaluator, seat))
}

fn guard_panels(before: State, after: State, edit tx: Tx) {
  // A seat that's already there was checked when it was added, and roles never change.
  panels_are_evaluators = tx.keeps_rule(
    "only an evaluator is seated on a panel",
    after.panels.all_changes(before.panels, ((_, evaluator), was, _) => {
      was is not none or after.people.get(evaluator)?.role == some(:evaluator)
    }),
  )
  proved require panels_are_evaluators

  seats_are_approved = tx.keeps_rule(
    "only an approved evaluator gets a new seat",
    after.panels.all_changes(before.panels, ((_, evaluator), was, _) => {
      was is not none or before.people.get(evaluator)?.may_be_seated == some(true)
    }),
  )
  proved require seats_are_approved

  officers_pick_panels = tx.keeps_rule(
    "only an officer changes a panel, until the award",
    after.panels.all_changes(before.panels, ((id, _), _, now) => {
      (now == some(:declared) or tx.role >= officer_rank)
        and before.tenders.get(id)?.stage != some(:awarded)
    }),
  )
  proved require officers_pick_panels

  declarations_are_own = tx.keeps_rule(
    "only its holder declares a seat, after closing",
    after.panels.all_changes(before.panels, ((id, evaluator), was, now) => {
      now != some(:declared)
        or (was is not none
          and evaluator == tx.user_id
          and before.tenders.get(id)?.stage == some(:evaluating))
    }),
  )
  proved require declarations_are_own
}
