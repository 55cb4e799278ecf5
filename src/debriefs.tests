import random
import ./contest { Contender }
import ./offers { Bundle }
import ./samples { Bidder, bidder, tender_of }
import ./search

fn contender_at(tender: Terms, at: Int, entry: Entry) -> Contender {
  blank = List.filled(tender.lots.size, List<Int>())
  Contender {
    supplier: "{at}",
    name: "{at}",
    entry,
    excluded: 0,
    mean_marks: blank,
    failures: blank,
  }
}

fn debrief_all(tender: Terms, contenders: List<Contender>) -> List<Debrief> {
  judged = Contest { terms: tender, contenders }
  shares = search.best_award(tender, judged.entries())
  List.filled_by(contenders.size, at => debrief(judged, shares, at))
}

fn debriefs_of(tender: Terms, bidders: [Bidder]) -> List<Debrief> {
  contenders = List.filled_by(bidders.size, at => contender_at(tender, at, bidders[at].entry()))
  debrief_all(tender, contenders)
}

// The last bidder's outcomes.
fn outcomes(tender: Terms, bidders: [Bidder]) -> List<Outcome> {
  debriefs_of(tender, bidders)[bidders.size - 1].lots.map(each => each.outcome)
}

test "a bidder with more points is told when a bundle or the cap decided" {
  bundled = bidder([(1, 60), (2, 60)], [Bundle { lots: [1, 2], discount_percent: 25 }])
  expect outcomes(tender_of([100, 100], 2), [bundled, bidder([(1, 40)])]) == [:winners_bundle]
  expect outcomes(tender_of([100, 100], 1), [bidder([(1, 60), (2, 50)])]) == [:cap_reached, :won]
}

test "the loser of a tie is told which tiebreak decided" {
  (cheap, good) = (bidder([(1, 40)]), bidder([(1, 60)], quality: 1_000))
  expect outcomes(tender_of([100], 1, [:more_suppliers, :lower_price]), [cheap, good])
    == [:lower_price]
  expect outcomes(tender_of([100], 1, [:higher_quality]), [good, cheap]) == [:higher_quality]
  expect outcomes(tender_of([100], 1), [good, cheap]) == [:earlier_bid]

  both = bidder([(1, 50), (2, 50)])
  expect outcomes(tender_of([100, 100], 2, [:more_suppliers]), [both, both])
    == [:won, :more_suppliers]
}

test "a bidder whose bundle would have matched the winner isn't told that it was outscored" {
  twin = bidder([(1, 100), (2, 100)], [Bundle { lots: [1, 2], discount_percent: 20 }])
  tender = tender_of([100, 100], 2)
  expect outcomes(tender, [twin, twin]) == [:incomplete_bundle, :incomplete_bundle]
  expect outcomes(tender, [bidder([(1, 81), (2, 70)]), twin]) == [:incomplete_bundle, :outscored]
}

test "a lead that's too small to show in the points is explained" {
  bidders = [bidder([(1, 89_990_000)]), bidder([(1, 90_000_000)])]
  lost = debriefs_of(tender_of([100_000_000], 1), bidders)[1].lots[0]
  expect lost.winner?.points == lost.points and lost.points is not none
  expect lost.outcome is :narrowly_outscored
}

test "an explanation never contradicts the figures beside it" {
  var rng = random.new(2)
  for _ in 0..1_500 {
    tender = samples.random_tender(edit rng)
    bidders = List.filled_by(1 + rng.below(4), _ => samples.random_bidder(edit rng, tender))
    all = debriefs_of(tender, bidders)
    for at, each in all {
      wins = each.lots.count(result => result.outcome is :won)
      for result in each.lots {
        winner = result.winner else {
          expect result.outcome is :cap_reached
          continue
        }

        winner_at = winner.name.to_int() else panic("a bidder is named by its position")
        shown = result.points else panic("only an excluded lot has no points")
        expect match result.outcome {
          :won => winner_at == at
          :outscored => winner.points > shown
          :narrowly_outscored => winner.points == shown
          :cap_reached => wins == tender.max_lots_per_supplier and shown >= winner.points
          :winners_bundle =>
            all[winner_at].bundles.any(bundle => bundle.won_whole and bundle.lots.has(result.lot))
          :incomplete_bundle => winner.points >= shown
            and each.bundles.any(bundle => not bundle.won_whole and bundle.lots.has(result.lot))
          :below_minimum | :excluded => false
          :earlier_bid => winner_at < at
          :lower_price | :higher_quality | :more_suppliers =>
            tender.tiebreaks.any(rule => rule.name == result.outcome.name)
        }
      }
    }
  }
}

// The bid as it would have been without these quotes and their bundles, or none if that's all of
// it.
fn never_offering(offered: Bidder, turned_down: LotSet) -> Bidder? {
  quotes = offered.offer.quotes.filter(quote => not merit.holds(turned_down, quote.lot - 1))
  if quotes.is_empty() { return none }
  bundles = offered.offer.bundles.filter(bundle => {
    bundle.lots.all(lot => quotes.any(quote => quote.lot == lot))
  })

  Bidder { ..offered, offer: offers.Offer { quotes, bundles } }
}

test "the other lots are awarded and explained as if the turned-down quotes were never offered" {
  var rng = random.new(3)
  for _ in 0..1_500 {
    tender = samples.random_tender(edit rng)
    var actual = List<Contender>(), modeled = List<Contender>()
    for at in 0..1 + rng.below(4) {
      offered = samples.random_bidder(edit rng, tender)
      turned_down = LotSet(rng.below(32) & rng.below(32))
      actual.push(contender_at(tender, at, offered.entry().without(turned_down)))
      if never_offering(offered, turned_down) is some(rest) {
        modeled.push(contender_at(tender, at, rest.entry()))
      }
    }

    results = debrief_all(tender, actual).flat_map(each => each.lots)
    expect results.size == actual.sum(each => each.entry.quoted.count_ones())
    expect results.filter(each => each.outcome is not :below_minimum)
      == debrief_all(tender, modeled).flat_map(each => each.lots)
  }
}
