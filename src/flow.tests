import random

// Hands out one unit at a time in every possible way. Returns the least substitute that meets all
// of the wants, or none if they can't be met.
fn least_substitute(wants: [Want], stock: List<Int>) -> Int? {
  var costs = Map.of_pairs([(stock, 0)])
  for want in wants {
    for _ in 0..want.amount {
      var next = Map<List<Int>, Int>()
      for left, cost in costs {
        for slot, fit in want.fits {
          if fit is :refused or left[slot] == 0 { continue }
          var after = copy left
          after[slot] -= 1
          edit least = next.get_or_insert(after, Int.max_value())
          least = min(least, if fit is :substitute { cost + 1 } else { cost })
        }
      }

      costs = next
    }
  }

  costs.values().min()
}

test "wants are met whenever they can be, with the least substitute" (seed: u32) {
  var rng = random.new(seed)
  for _ in 0..20 {
    stock: List<Int> = List.filled_by(4, _ => Int(rng.below(6)))
    wants = List.filled_by(5, _ => Want {
      amount: 1 + rng.below(3),
      fits: List.filled_by(4, _ => Fit.all[rng.below(3)]),
    })

    var flow = Flow(wants)
    for slot, amount in stock { flow.add(Supply { slot, amount }) }
    for filled in 1..=wants.size {
      least = least_substitute(wants[..filled], stock)
      expect (flow.fill(filled - 1) > 0) == (least is none)
      if least is none { break }

      var substitute = 0, left = copy stock
      for at, want in wants[..filled] {
        expect List.filled_by(4, slot => flow.drawn(at, slot)).sum() == want.amount
        for slot, fit in want.fits {
          drawn = flow.drawn(at, slot)
          left[slot] -= drawn
          expect left[slot] >= 0 and (drawn == 0 or (drawn > 0 and fit is not :refused))
          if fit is :substitute { substitute += drawn }
        }
      }

      expect substitute == least
    }
  }
}

test "an earlier want makes way for a later one, but never gets less" {
  wants = [
    Want { amount: 5, fits: [:welcome, :welcome] },
    Want { amount: 5, fits: [:welcome, :refused] },
  ]

  var flow = Flow(wants)
  flow.add(Supply { slot: 0, amount: 6 })
  flow.add(Supply { slot: 1, amount: 2 })
  expect flow.fill(0) == 0
  expect flow.fill(1) == 2
  expect (flow.drawn(0, 0), flow.drawn(0, 1), flow.drawn(1, 0)) == (3, 2, 3)
}
