// Each evaluator's marks for a bid.
part of state

// The marks are in the order of the tender's criteria.
pub data LotMarks { lot: LotNumber, marks: List<Mark> }
pub data Scorecard { lots: List<LotMarks> }
pub Scorecard is Json
