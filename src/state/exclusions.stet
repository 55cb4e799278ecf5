// The quotes that officers have excluded.
part of state

// The quotes of one bid that an officer has turned down.
pub data Exclusion {
  lots: List<LotNumber>,
  is_whole_bid: Bool,
  // It belongs to the bid's supplier.
  reason: Private<Text>,
  excluded_by: Text,
  excluded_at: Moment,
}
