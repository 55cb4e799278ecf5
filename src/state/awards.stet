// The awards that have been made.
part of state

// It has the id of each lot's winner, or none for a lot that wasn't awarded.
pub data Award { winners: List<Text?>, made_by: Text, made_at: Moment }
