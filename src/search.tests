// The search is compared with a model that tries every way to hand out the lots. The model is
// written from the published rules, and calls nothing in merit.stet or search.stet.
import random
import ./offers { Bundle }
import ./samples { Bidder, bidder, random_bidder, random_tender, tender_of }

// Returns each bidder's lot numbers.
fn searched(tender: Terms, bidders: [Bidder]) -> List<List<Int>> {
  entries = bidders.map(each => each.entry())
  best_award(tender, entries).map(share => {
    List.filled_by(16, i => i + 1).filter(lot => merit.holds(share, lot - 1))
  })
}

// Returns what the rules compare, in order, or none if the award isn't allowed.
fn model_rank(tender: Terms, bidders: [Bidder], award: [List<Int>]) -> List<Int>? {
  var value = 0, price = 0, quality = 0
  for i, won in award {
    if won.size > tender.max_lots_per_supplier { return none }
    for lot in won {
      asked = (try bidders[i].offer.quotes.first_where(each => each.lot == lot)).price_cents
      earned = bidders[i].offer.bundles.filter(
        bundle => bundle.lots.has(lot) and bundle.lots.all(each => won.has(each))
      )
      paid = asked - asked * (earned.map(each => each.discount_percent.units).max() else 0) / 10_000
      budget = tender.lots[lot - 1].budget_cents
      price += paid
      quality += budget * bidders[i].qualities[lot - 1]
      value += (budget - paid) * tender.price_weight * 100 + budget * bidders[i].qualities[lot - 1]
    }
  }

  var rank: List<Int> = [award.sum(won => won.size), value]
  for tiebreak in tender.tiebreaks {
    rank.push(match tiebreak {
      :lower_price => -price
      :higher_quality => quality
      :more_suppliers => award.count(won => not won.is_empty())
    })
  }

  for won in award {
    for lot in reverse 1..tender.lots.size + 1 {
      rank.push(if won.has(lot) { 1 } else { 0 })
    }
  }

  rank
}

fn model_award(tender: Terms, bidders: [Bidder]) -> List<List<Int>> {
  outcomes = bidders.size + 1  // The extra one is that nobody wins the lot.
  var best = List<List<Int>>(), best_rank = List<Int>()
  for code in 0..outcomes.pow(tender.lots.size) {
    var award = List.filled(bidders.size, List<Int>())
    for lot in 1..=tender.lots.size {
      winner = code / outcomes.pow(lot - 1) % outcomes
      if winner < bidders.size { award[winner].push(lot) }
    }

    if model_rank(tender, bidders, award) is some(rank) and rank > best_rank {
      best = award
      best_rank = rank
    }
  }

  best
}

test "the search agrees with trying every award" {
  var rng = random.new(1)
  for _ in 0..1_500 {
    tender = random_tender(edit rng)
    bidders = List.filled_by(rng.below(5), _ => random_bidder(edit rng, tender))
    expect searched(tender, bidders) == model_award(tender, bidders)
  }
}

test "a capped supplier gets the lot where it's needed most, and not its own best" {
  bidders = [bidder([(1, 10), (2, 20)]), bidder([(1, 15), (2, 90)])]
  expect searched(tender_of([100, 100], cap: 1), bidders) == [[2], [1]]
}

test "a bundle can beat the cheapest quote on each lot" {
  bundled = bidder([(1, 60), (2, 60)], [Bundle { lots: [1, 2], discount_percent: 25 }])
  tender = tender_of([100, 100], cap: 2)
  expect searched(tender, [bidder([(1, 50), (2, 50)]), bundled]) == [[], [1, 2]]
  expect searched(tender, [bidder([(1, 20), (2, 99)]), bundled]) == [[1], [2]]
}

test "buying every lot comes before value" {
  bidders = [bidder([(1, 0), (2, 100)]), bidder([(1, 100)])]
  expect searched(tender_of([100, 100], cap: 1), bidders) == [[2], [1]]
}

test "a tie follows the published order, and then goes to the earlier bid" {
  (cheap, good) = (bidder([(1, 40)]), bidder([(1, 60)], quality: 1_000))
  expect searched(tender_of([100], 1, [:lower_price, :higher_quality]), [good, cheap]) == [[], [1]]
  expect searched(tender_of([100], 1, [:higher_quality, :lower_price]), [cheap, good]) == [[], [1]]
  expect searched(tender_of([100], 1), [cheap, good]) == [[1], []]
  expect searched(tender_of([100], 1), [good, cheap]) == [[1], []]
}

test "the largest amounts don't overflow" {
  tender = tender_of(List.filled(16, terms.max_cents), 16, [:higher_quality])
  free = bidder(List.filled_by(16, i => (i + 1, 0)), quality: 5_000)
  expect searched(tender, [free])[0].size == 16
}
