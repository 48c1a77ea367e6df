import random { Rng }
import ./flow { Fit }

const three = Pool { rows: [0], products: [0, 1, 2], first_rows: [0, 0, 0] }

fn counts(cover: Cover) -> List<Int> {
  var result = List.filled(3, 0)
  for packs in cover.packs { result[packs.product] += packs.count }
  result
}

// By Hall's theorem, packs can be divided if every set of wants accepts as much as it asks for.
fn meets(offers: [Offer], wants: [Want], taken: [Int]) -> Bool {
  for set in 1..(1 << wants.size) {
    var asked = 0, accepted = [0; 3]
    for at, want in wants {
      if ((set >> at) & 1) == 0 { continue }
      asked += want.amount
      for slot, offer in offers {
        if want.fits[slot] is not :refused { accepted[slot] = taken[slot] * offer.size }
      }
    }

    if accepted.sum() < asked { return false }
  }

  true
}

// Tries every count of three offers, and returns the costs and counts of those with no spare pack.
fn plain_covers(offers: [Offer], wants: [Want]) -> List<(Int, List<Int>)> {
  var found = List<(Int, List<Int>)>()
  for number in 0..17 * 17 * 17 {
    taken: List<Int> = [number % 17, number / 17 % 17, number / 289]
    if not meets(offers, wants, taken) { continue }
    has_spare = [0, 1, 2].any(slot => {
      var fewer = copy taken
      fewer[slot] -= 1
      taken[slot] > 0 and meets(offers, wants, fewer)
    })

    if not has_spare {
      found.push((offers.sum(offer => taken[offer.product] * offer.cost), taken))
    }
  }

  found.sorted()
}

// The first want accepts everything, so that no offer is refused by all.
fn random_wants(edit rng: Rng) -> List<Want> {
  List.filled_by(1 + rng.below(4), at => Want {
    amount: 1 + rng.below(4),
    fits: List.filled_by(3, _ => if at > 0 and rng.below(5) < 2 {
      Fit.refused
    } else {
      Fit.welcome
    }),
  })
}

test "both searches agree with trying every count" (seed: u32) {
  var rng = random.new(seed), budget = Budget(10_000_000)
  offers =
    List.filled_by(3, product => Offer { product, size: 1 + rng.below(6), cost: 1 + rng.below(12) })
  var wants = random_wants(edit rng)
  rng.shuffle(edit wants)
  expected = plain_covers(offers, wants)
  for limit in [1000, Int(rng.below(60))] {
    found = all_under(offers, three, wants, limit, 1000, edit budget)
    expect found.map(cover => (cover.cost, counts(cover))).sorted()
      == expected.filter(cover => cover.0 < limit)

    least = expected.first()?.0 else limit
    best = cheapest(offers, three, wants, limit, edit budget) else {
      expect least >= limit
      continue
    }

    expect best.floor == min(least, limit)
    if least < limit {
      expect expected.has((least, counts(best.cover))) and best.cover.cost == least
    }

    var little = Budget(rng.below(100))
    hurried = cheapest(offers, three, wants, limit, edit little) else panic("the bound is the same")
    expect hurried.floor <= least and meets(offers, wants, counts(hurried.cover))
  }
}

test "tiny packs of huge amounts don't overflow" {
  var budget = Budget(10_000)
  huge = 1_000_000_000_000_000_000
  wants = List.filled(20, Want { amount: huge, fits: [:welcome, :welcome, :welcome] })
  offers = [
    Offer { product: 0, size: 1, cost: 1_000_000_000 },
    Offer { product: 1, size: huge, cost: 5 },
  ]
  expect cheapest(offers, three, wants, 1000, edit budget)?.floor == 100
  expect cheapest(offers[..1], three, wants, 1000, edit budget) is none
  expect all_under(offers, three, wants, 1000, 10, edit budget).map(cover => cover.cost) == [100]
}
