// Explains an award to each bidder. A debrief has the bidder's own figures, and of a rival only its
// name and its total points on the lots that it won.
import format { Flat }
import json { Json }
import server/store
import ./contest { Contest }
import ./debrief_rules
import ./merit { Entry, LotIndex, LotSet, Merit }
import ./offers { TwoPlaces }
import ./terms { Terms, Tiebreak }

pub table Outcome    | explanation: Str {
  won                | "You won this lot."
  outscored          | "The winner earned more points on this lot."
  cap_reached        | "You won as many lots as one supplier may, and the best award gave you the others."
  winners_bundle     | "The winner's discount on other lots depends on this one, and outweighs any lead of yours."
  lower_price        | "An award with you on this lot was worth the same, and lost the tiebreak on price."
  higher_quality     | "An award with you on this lot was worth the same, and lost the tiebreak on quality."
  more_suppliers     | "An award with you on this lot was worth the same, and had fewer suppliers."
  earlier_bid        | "An award with you on this lot tied on everything, and the winner's bid came first."
  incomplete_bundle  | "A bundle's discount would have given you at least the winner's points on this lot, but any award that gave you that whole bundle was worse or lost a tie."
  narrowly_outscored | "The winner earned more points on this lot, by less than the hundredth of a point that's shown."
  below_minimum      | "Your mean mark was under the published minimum on at least one criterion, so this quote was turned down."
  excluded           | "An officer excluded this quote, for the reason given."
}

pub data Winner { name: Text, points: TwoPlaces }

// The price is after any discount that counted, so for a lot that was won it's the contract's
// price. An excluded lot has no marks or points.
pub data LotResult {
  lot: Int,
  outcome: Outcome,
  explanation: Text,
  price_cents: Int,
  mean_marks: List<TwoPlaces>?,
  quality_points: TwoPlaces?,
  points: TwoPlaces?,
  winner: Winner?,
  // The positions of the failed criteria. One change couldn't save the largest tender's debriefs if
  // they had the names.
  failures: List<Int> = [],
}

pub LotResult is Json { skip failures }
pub LotResult is store.Row

pub data BundleResult { lots: List<Int>, discount_percent: TwoPlaces, won_whole: Bool }
pub data Debrief { lots: List<LotResult>, bundles: List<BundleResult> }

data LotView { result: Flat<LotResult>, reason: Text?, failed_criteria: List<Text>? }
pub data DebriefView is Json { lots: List<LotView>, bundles: List<BundleResult> }

pub fn Debrief.view(self, tender: Terms, exclusion_reason: Text?) -> DebriefView {
  lots = @lots.map(lot => LotView {
    result: Flat(lot),
    reason: if lot.outcome is :excluded { exclusion_reason } else { none },
    failed_criteria: if lot.outcome is :below_minimum {
      lot.failures.map(at => Text(tender.criteria[at].name))
    } else {
      none
    },
  })

  DebriefView { lots, bundles: @bundles }
}

// One bid, and the lots that it won.
data Standing { entry: read Entry, won: LotSet }

pub fn debrief(judged: Contest, shares: [LotSet], bidder: Int) -> Debrief {
  claim debrief_rules.states_prices(result, judged.contenders[bidder].entry, shares[bidder])
  claim every each in result.lots {
    if each.outcome is :outscored {
      debrief_rules.is_outscored(judged, shares, bidder, each.lot - 1)
    }
  }

  // Whoever is told that the winner had more points can see it in the figures.
  claim every each in result.lots {
    if each.outcome is :outscored {
      each.winner is some(winner) and each.points is some(points) and winner.points > points
    }
  }

  (tender, contender) = (judged.terms, judged.contenders[bidder])
  own = Standing { entry: contender.entry, won: shares[bidder] }
  lots = merit.indexes(own.entry.quoted).map(index => {
    at = shares.find_where(share => merit.holds(share, index))
    rival = at.map(i => Standing { entry: judged.contenders[i].entry, won: shares[i] })
    outcome = outcome_of(tender, index, own, contender.excluded, rival)
    is_excluded = outcome is :excluded
    LotResult {
      lot: index + 1,
      outcome,
      explanation: outcome.explanation,
      price_cents: own.entry.net_price(own.won, index),
      mean_marks: if is_excluded {
        none
      } else {
        contender.mean_marks[index].map(mark => TwoPlaces.units(mark))
      },
      quality_points: if is_excluded {
        none
      } else {
        TwoPlaces.units(own.entry.lines[index].quality)
      },
      points: if is_excluded { none } else { own.points(tender, index) },
      winner: if at is some(i) and rival is some(winner) {
        Winner { name: judged.contenders[i].name, points: winner.points(tender, index) }
      } else {
        none
      },
      failures: contender.failures[index],
    }
  })

  bundles = own.entry.deals.map(deal => BundleResult {
    lots: merit.indexes(deal.lots).map(index => index + 1),
    discount_percent: TwoPlaces.units(deal.discount),
    won_whole: merit.is_within(deal.lots, own.won),
  })

  Debrief { lots, bundles }
}

fn Standing.value(self, tender: Terms, index: LotIndex) -> Int {
  merit.lot_value(tender, index, @entry.net_price(@won, index), @entry.lines[index].quality)
}

// This rounds down, and is only for show.
fn Standing.points(self, tender: Terms, index: LotIndex) -> TwoPlaces {
  TwoPlaces.units(@value(tender, index) / tender.lots[index].budget_cents)
}

// Says how this bid is behind the winner on a lot, or returns none if it isn't.
fn Standing.shortfall(self, tender: Terms, index: LotIndex, winner: Standing) -> Outcome? {
  claim result != some(:won)
  claim if result == some(:outscored) {
    debrief_rules.falls_short(tender, @entry, index, winner.value(tender, index))
      and winner.points(tender, index) > @points(tender, index)
  }

  target = winner.value(tender, index)
  if @value(tender, index) >= target { return none }
  with_every_discount = Standing { entry: @entry, won: @entry.standing_lots }
  if with_every_discount.value(tender, index) >= target { return :incomplete_bundle }
  if winner.points(tender, index) > @points(tender, index) {
    :outscored
  } else {
    :narrowly_outscored
  }
}

// Finds the first rule by which the award beats the same award with this lot moved to the bidder.
fn outcome_of(
  tender: Terms,
  index: LotIndex,
  own: Standing,
  excluded: LotSet,
  winner: Standing?,
) -> Outcome {
  if merit.holds(own.won, index) { return :won }
  if merit.holds(excluded, index) { return :excluded }
  if not merit.holds(own.entry.standing_lots, index) { return :below_minimum }
  shortfall = if winner is some(other) { own.shortfall(tender, index, other) } else { none }
  if own.won.count_ones() >= tender.max_lots_per_supplier { return shortfall else :cap_reached }

  rival = winner else panic("a lot is awarded if one of its bidders has room for it")
  lot = merit.lot_set([index + 1])
  made = own.entry.merit(tender, own.won).plus(rival.entry.merit(tender, rival.won))
  moved = own.entry.merit(tender, own.won | lot).plus(rival.entry.merit(tender, rival.won ^ lot))
  if moved.value < made.value { return shortfall else :winners_bundle }

  match deciding_tiebreak(tender, made, moved) {
    some(:lower_price) => :lower_price
    some(:higher_quality) => :higher_quality
    some(:more_suppliers) => :more_suppliers
    none => :earlier_bid
  }
}

fn deciding_tiebreak(tender: Terms, a: Merit, b: Merit) -> Tiebreak? {
  differences = [a.first != b.first, a.second != b.second, a.third != b.third]
  tender.tiebreaks[try differences.find(true)]
}
