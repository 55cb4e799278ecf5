// The seats on each tender's panel.
part of state

// An evaluator reads no bid until they've declared their conflicts, or that they have none.
pub type Seat = appointed | declared

// The id and the seat of each evaluator on this tender's panel.
pub fn State.panel(self, tender_id: Str) -> List<(Text, Seat)> {
  claim every (evaluator, seat) in result { @panels.row((tender_id, evaluator)) == some(seat) }
  claim every evaluator: Text {
    if @panels.row((tender_id, evaluator)) is not none {
      any member in result { member.0 == evaluator }
    }
  }

  claim result.all_distinct(member => member.0)

  @panels.all().under(tender_id).to_list().map((((_, evaluator), seat)) => (evaluator, seat))
}
