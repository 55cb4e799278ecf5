// What an officer publishes: the lots, the closing time and the rules of the award.
import json { Json }

// The work of finding the best award can triple with each lot.
pub const max_lots = 16

// With this limit, the value of a whole award fits in an Int.
pub const max_cents = 10_000_000_000_000

pub type Cents = Int where 0 <= it <= max_cents
pub type Title = Text where not it.is_blank() and it.size <= 500, "must have 1 to 500 bytes"
pub type Prose = Text where it.size <= 10_000
pub type Budget = Int where 1 <= it <= max_cents
pub type Weight = Int where 0 <= it <= 100
pub type Mark = Int where 0 <= it <= 100
pub type Cap = Int where 1 <= it <= max_lots

// The budget is the most that the buyer will pay, and also how much the lot counts in the award.
pub data Lot { title: Title, description: Prose = "", budget_cents: Budget }

// A quote whose mean mark is under `min_mark` is turned down, whatever the weight is.
pub data Criterion { name: Title, weight: Weight, min_mark: Mark = 0 }

pub type Tiebreak = lower_price | higher_quality | more_suppliers

pub type Lots = List<Lot> where 1 <= it.size <= max_lots
pub type Criteria = List<Criterion> where 1 <= it.size <= 20

pub type Tiebreaks = List<Tiebreak>
  where it.size <= 3 and Set.of(it).size == it.size, "can't list a tiebreak twice"

pub data Terms {
  title: Title,
  description: Prose = "",
  closes_at: Moment,
  lots: Lots,
  price_weight: Weight,
  criteria: Criteria,
  tiebreaks: Tiebreaks,
  max_lots_per_supplier: Cap,
}
  where price_weight + criteria.sum(criterion => criterion.weight) == 100,
    "the weights of the price and the criteria have to add up to 100"

pub Terms is Json
