// Finds combinations of whole packs that add up to at least an amount.
import ./budget { Budget }
import ./collector { Collector }
import ./lab { Amount }

pub data Offer { product: Size, size: Amount, cost: Int } where cost >= 1
pub data Packs { product: Size, count: Amount }

// No pack can be left out of a cover without falling short.
pub data Cover { packs: List<Packs>, cost: Int }

// No cover costs less than `floor`. It's the cover's own cost unless that reaches the caller's
// limit, or the budget ran out.
pub data Cheapest { cover: Cover, floor: Int }

// Returns none only if no cover costs less than `limit`. Even if the budget runs out, every cover
// of a single offer is tried.
pub fn cheapest(
  take offers: List<Offer>,
  amount: Amount,
  limit: Int,
  edit budget: Budget,
) -> Cheapest? {
  budget.spend(1 + 2 * offers.size)
  wanted = prepare(edit offers, amount)
  best = offers.first() else return none
  if not could_cost_under(best, wanted, limit) { return none }

  count = wanted.ceil_div(best.size)
  first = Cover { packs: [Packs { product: best.product, count }], cost: count * best.cost }
  var walk = Walk { found: Collector.of_cheapest(limit) }
  walk.found.keep(first, edit budget)
  walk.extend(offers, wanted, 0, Int.max_value(), edit budget)
  if budget.is_spent() { walk.try_each_alone(offers, wanted, edit budget) }
  floor = if budget.is_spent() {
    Int(i128(wanted) * best.cost / best.size)
  } else {
    walk.found.limit
  }

  Cheapest { cover: walk.found.take_cheapest(), floor }
}

// Returns every cover that costs less than `limit`, or only some if it finds `most` of them or the
// budget runs out.
pub fn all_under(
  take offers: List<Offer>,
  amount: Amount,
  limit: Int,
  most: Int,
  edit budget: Budget,
) -> List<Cover> {
  wanted = prepare(edit offers, amount)
  var walk = Walk { found: Collector.of_all(limit, most) }
  walk.extend(offers, wanted, 0, Int.max_value(), edit budget)
  walk.found.take_all()
}

// An extra pack only serves to spend money, so its size is its price.
pub fn Offer.of_extra(product: Size, price: Amount) -> Offer {
  Offer { product, size: price, cost: price }
}

// Like `cheapest`, but finds extra packs that cost at least `cents`, among `Offer.of_extra`s.
pub fn cheapest_extras(
  take offers: List<Offer>,
  cents: Amount,
  limit: Int,
  edit budget: Budget,
) -> Cheapest? {
  // These offers all have the same unit cost, so they're tried in the order given, and the first
  // cover wins a tie. With the dearest first, that tends to be a few dear packs and not a heap of
  // cheap ones, and the cheap ones are left to close the last gap.
  offers.sort_by(offer => -offer.cost)
  cheapest(offers, cents, limit, edit budget)
}

// Sorts the offers by unit cost. Returns the amount rounded up to a multiple of the sizes' greatest
// common divisor, which has the same covers and gives tighter bounds.
fn prepare(edit offers: List<Offer>, amount: Amount) -> Int {
  offers.sort_with((a, b) => i128(a.cost) * b.size < i128(b.cost) * a.size)
  var step = 0
  for offer in offers { step = step.gcd(offer.size) }
  if step == 0 { amount } else { amount.round_up(step) }
}

// Whether the amount would cost less than `limit` if the offer's packs could be split.
fn could_cost_under(offer: Offer, amount: Int, limit: Int) -> Bool {
  i128(amount) * offer.cost <= i128(limit - 1) * offer.size
}

type Walk { found: Collector, chosen: List<Packs> = [] }

// Tries each way to add `wanted` to the packs chosen so far, which cost `cost` and of which the
// smallest has the size `smallest`.
fn Walk.extend(
  edit self,
  offers: [Offer],
  wanted: Int,
  cost: Int,
  smallest: Int,
  edit budget: Budget,
) {
  for at, offer in offers {
    budget.spend(1)
    if @found.must_stop(budget) or not could_cost_under(offer, wanted, @found.limit - cost) {
      return
    }

    enough = wanted.ceil_div(offer.size)
    total = cost + enough * offer.cost
    if total < @found.limit and enough * offer.size - wanted < smallest {
      @finish_with(Packs { product: offer.product, count: enough }, total, edit budget)
    }

    // Each pack fewer moves more of the amount to a dearer offer, so the first miss ends the loop.
    next = offers.get(at + 1) else return
    for count in reverse 1..enough {
      rest = wanted - count * offer.size
      so_far = cost + count * offer.cost
      if @found.must_stop(budget) or not could_cost_under(next, rest, @found.limit - so_far) {
        break
      }

      @chosen.push(Packs { product: offer.product, count })
      @extend(offers[at + 1..], rest, so_far, min(smallest, offer.size), edit budget)
      _ = @chosen.pop()
    }
  }
}

fn Walk.try_each_alone(edit self, offers: [Offer], wanted: Int, edit budget: Budget) {
  for offer in offers {
    if not could_cost_under(offer, wanted, @found.limit) { return }
    count = wanted.ceil_div(offer.size)
    cost = count * offer.cost
    if cost < @found.limit {
      @finish_with(Packs { product: offer.product, count }, cost, edit budget)
    }
  }
}

fn Walk.finish_with(edit self, last: Packs, cost: Int, edit budget: Budget) {
  @found.keep(Cover { packs: @chosen + [last], cost }, edit budget)
}
