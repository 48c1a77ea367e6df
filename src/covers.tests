type Small = Int where 1 <= it <= 12

fn offers_of(pairs: [(Int, Int)]) -> List<Offer> {
  List.filled_by(pairs.size, at => Offer { product: at, size: pairs[at].0, cost: pairs[at].1 })
}

fn counts(cover: Cover) -> List<Int> {
  var result = List.filled(3, 0)
  for packs in cover.packs { result[packs.product] += packs.count }
  result
}

// Tries every count of three offers, and returns the costs and counts of those with no spare pack.
fn plain_covers(offers: [Offer], amount: Int) -> List<(Int, List<Int>)> {
  var found = List<(Int, List<Int>)>()
  for number in 0..13 * 13 * 13 {
    taken: List<Int> = [number % 13, number / 13 % 13, number / 169]
    size = offers.sum(offer => taken[offer.product] * offer.size)
    has_spare = offers.any(offer => taken[offer.product] > 0 and size - offer.size >= amount)
    if size >= amount and not has_spare {
      found.push((offers.sum(offer => taken[offer.product] * offer.cost), taken))
    }
  }

  found.sorted()
}

test "both searches agree with trying every count" (
  pairs: [(Small, Small); 3],
  amount: Small,
  limit: u8,
) {
  offers = offers_of(pairs.map(pair => (Int(pair.0), Int(pair.1))))
  expected = plain_covers(offers, amount)
  var budget = Budget(1_000_000)
  found =
    all_under(offers, amount, limit, 1000, edit budget).map(cover => (cover.cost, counts(cover)))
  expect found.sorted() == expected.filter(cover => cover.0 < limit)

  least = expected[0].0
  best = cheapest(offers, amount, limit, edit budget) else {
    expect least >= limit
    return
  }

  expect expected.has((best.cover.cost, counts(best.cover)))
  expect best.floor == min(least, Int(limit))
  if least < limit { expect best.cover.cost == least }
}

test "a large pack and a small one beat two large ones" {
  var budget = Budget(100)
  best = cheapest(offers_of([(500, 30), (1000, 50)]), 1400, 1000, edit budget)
  expect best.map(found => counts(found.cover)) == [1, 1, 0]
}

test "with no budget there's still the best single offer, and the floor is still true" {
  var budget = Budget(0)
  best = cheapest(offers_of([(500, 30), (1000, 50)]), 1400, 1000, edit budget)

  // The packs come in 500s, so the floor is 1,500 at the best unit cost.
  expect best?.cover.cost == 90 and best?.floor == 75
}

test "tiny packs of a huge amount don't overflow" {
  var budget = Budget(100)
  huge = 1_000_000_000_000_000_000
  offers = offers_of([(1, 1_000_000_000), (huge, 5)])
  expect cheapest(offers, huge, 1000, edit budget)?.floor == 5
  expect cheapest(offers[..1], huge, 1000, edit budget) is none
}
