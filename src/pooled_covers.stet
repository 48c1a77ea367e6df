// Finds combinations of whole packs that can be divided so that all of a pool's rows are met. It
// makes the same promises as covers, which is quicker, but needs every row to accept every offer.
import ./budget { Budget }
import ./collector { Collector }
import ./covers { Cheapest, Cover, Offer, Packs }
import ./flow { Flow, Supply, Want }
import ./pools { Pool }

// An offer whose size is cut down to what the rows that accept it want in all. That changes no
// cover, and keeps a large pack from looking cheap for a small want.
type Candidate { slot: Size, offer: Offer }

// Some packs of the candidate at a position.
type Pick { at: Size, count: Int }

// Returns none only if no cover costs less than `limit`.
pub fn cheapest(
  offers: [Offer],
  pool: Pool,
  wants: [Want],
  limit: Int,
  edit budget: Budget,
) -> Cheapest? {
  candidates = undominated(candidates_of(offers, pool, wants, edit budget), wants, edit budget)
  var walk = Walk(candidates, wants, Collector.of_cheapest(limit))
  split_cost = try walk.bound(0, 0, edit budget)

  first = walk.rounded_up()
  walk.found.keep(first, edit budget)
  walk.extend(0, 0, total_of(wants), edit budget)
  floor = if budget.is_spent() { split_cost } else { walk.found.limit }
  Cheapest { cover: walk.found.take_cheapest(), floor }
}

// Returns every cover that costs less than `limit`, or only some if it finds `most` of them or the
// budget runs out.
pub fn all_under(
  offers: [Offer],
  pool: Pool,
  wants: [Want],
  limit: Int,
  most: Int,
  edit budget: Budget,
) -> List<Cover> {
  candidates = candidates_of(offers, pool, wants, edit budget)
  var walk = Walk(candidates, wants, Collector.of_all(limit, most))
  if walk.bound(0, 0, edit budget) is not none { walk.extend(0, 0, total_of(wants), edit budget) }
  walk.found.take_all()
}

fn total_of(wants: [Want]) -> i128 { wants.sum(want => i128(want.amount)) }

// Returns them in order of unit cost.
fn candidates_of(
  offers: [Offer],
  pool: Pool,
  wants: [Want],
  edit budget: Budget,
) -> List<Candidate> {
  budget.spend(offers.size * (6 + wants.size))
  var candidates = offers.map(offer => {
    slot = pool.slot(offer.product)
    wanted = wants.sum(want => i128(if want.accepts(slot) { want.amount } else { 0 }))
    Candidate { slot, offer: Offer { ..offer, size: Int(min(i128(offer.size), wanted)) } }
  })

  candidates.sort_with(
    (a, b) => i128(a.offer.cost) * b.offer.size < i128(b.offer.cost) * a.offer.size
  )
  candidates
}

// Leaves out a candidate if an earlier one is as large, as cheap and as widely accepted.
fn undominated(candidates: [Candidate], wants: [Want], edit budget: Budget) -> List<Candidate> {
  var kept = List<Candidate>()
  for candidate in candidates {
    budget.spend(1 + kept.size / 4)
    is_dominated = kept.any(other => {
      other.offer.size >= candidate.offer.size
        and other.offer.cost <= candidate.offer.cost
        and wants.all(want => want.accepts(other.slot) or not want.accepts(candidate.slot))
    })

    if not is_dominated { kept.push(candidate) }
  }

  kept
}

// A want, and the position of the cheapest remaining candidate that it accepts, if there is one.
type Turn { want: Size, cheapest: Size? }

// The order in which wants draw on the chosen packs. Those that would pay the most for what they
// lack go first, since any other order could put the bound too high.
//
// That depends on which candidates remain, so `all` has one lineup for each case, end to end, and a
// lineup has a turn for each want. The first is for when no candidate remains, the next for when
// only the last does, and so on.
type Turns { all: List<Turn>, candidate_count: Size, want_count: Size }

fn Turns.new(candidates: [Candidate], wants: [Want]) -> Turns {
  var all = List.filled_by(wants.size, want => Turn { want, cheapest: none })
  all.reserve(candidates.size * wants.size)

  // Each lineup adds a candidate that's the cheapest so far. So the wants that accept it move to
  // the back, and otherwise the order is that of the lineup before.
  var moved = List<Turn>()
  for at, candidate in reverse candidates {
    end = all.size
    for position in end - wants.size..end {
      turn = all[position]
      if wants[turn.want].accepts(candidate.slot) {
        moved.push(Turn { ..turn, cheapest: at })
      } else {
        all.push(turn)
      }
    }

    all.extend(moved)
    moved.clear()
  }

  Turns { all, candidate_count: candidates.size, want_count: wants.size }
}

// Returns a turn of the lineup for when only the candidates from `from` on remain.
fn Turns.get(self, from: Size, position: Size) -> Turn {
  @all[(@candidate_count - from) * @want_count + position]
}

type Walk {
  candidates: [Candidate],
  wants: [Want],
  turns: Turns,
  flow: Flow,
  found: Collector,
  chosen: List<Pick> = [],
}

fn Walk.new(candidates: [Candidate], wants: [Want], take found: Collector) -> Walk {
  Walk { candidates, wants, turns: Turns(candidates, wants), flow: Flow(wants), found }
}

// Buys each want's cheapest candidate, in whole packs.
fn Walk.rounded_up(self) -> Cover {
  var amounts = List.filled(@candidates.size, i128(0)), cover = Cover { packs: [], cost: 0 }
  for position in 0..@wants.size {
    turn = @turns.get(0, position)
    amounts[turn.cheapest else panic("there's a bound")] += @wants[turn.want].amount
  }

  for at, amount in amounts {
    if amount == 0 { continue }
    offer = @candidates[at].offer
    count = Int((amount + offer.size - 1) / offer.size)
    cover.packs.push(Packs { product: offer.product, count })
    cover.cost += count * offer.cost
  }

  cover
}

// Tries each way to complete the chosen packs, which cost `cost` and fall `short` of the wants,
// with the candidates from `from` on. The caller has checked the bound.
fn Walk.extend(edit self, from: Size, cost: Int, short: i128, edit budget: Budget) {
  for at in from..@candidates.size {
    budget.spend(1)
    offer = @candidates[at].offer
    if offer.cost >= @found.limit - cost { continue }
    if @found.must_stop(budget) or (at > from and @bound(at, cost, edit budget) is none) { return }

    useful = short - @shortfall(Supply { slot: @candidates[at].slot, amount: short }, edit budget)
    enough = (useful + offer.size - 1) / offer.size
    affordable = (@found.limit - 1 - cost) / offer.cost
    for count in reverse 1..=Int(min(enough, i128(affordable))) {
      so_far = cost + count * offer.cost
      rest = short - min(useful, i128(count) * offer.size)
      @chosen.push(Pick { at, count })
      could_win = if rest == 0 {
        so_far < @found.limit
      } else {
        @bound(at + 1, so_far, edit budget) is not none
      }

      if could_win and rest == 0 { @finish(so_far, edit budget) }
      if could_win and rest > 0 { @extend(at + 1, so_far, rest, edit budget) }
      _ = @chosen.pop()

      // Each pack fewer moves more of the wants to dearer candidates, so a miss ends the loop.
      if @found.must_stop(budget) or (not could_win and count < enough) { break }
    }
  }
}

fn Walk.supply_chosen(edit self) {
  @flow.clear()
  for pick in @chosen {
    candidate = @candidates[pick.at]
    @flow.add(Supply { slot: candidate.slot, amount: i128(pick.count) * candidate.offer.size })
  }
}

// Returns the least that a cover could cost if the chosen packs, which cost `cost`, were completed
// with split packs of the candidates from `from` on. Returns none if that reaches the limit.
fn Walk.bound(edit self, from: Size, cost: Int, edit budget: Budget) -> Int? {
  @supply_chosen()
  var total: i128 = cost
  for position in 0..@wants.size {
    if total >= @found.limit { break }
    turn = @turns.get(from, position)
    short = @flow.fill(turn.want)
    if short == 0 { continue }
    total += match turn.cheapest {
      some(at) => i128(short) * @candidates[at].offer.cost / @candidates[at].offer.size
      none => @found.limit
    }
  }

  budget.spend(@flow.steps)
  if total < @found.limit { Int(total) } else { none }
}

// Returns how far the chosen packs and any other supply fall short of the wants.
fn Walk.shortfall(edit self, other: Supply?, edit budget: Budget) -> i128 {
  @supply_chosen()
  if other is some(supply) { @flow.add(supply) }
  var short: i128 = 0
  for want in 0..@wants.size { short += @flow.fill(want) }
  budget.spend(@flow.steps)
  short
}

fn Walk.has_spare_pack(edit self, edit budget: Budget) -> Bool {
  for position in 0..@chosen.size - 1 {
    @chosen[position].count -= 1
    short = @shortfall(none, edit budget)
    @chosen[position].count += 1
    if short == 0 { return true }
  }

  false
}

// The chosen packs meet every want. Looking for a spare one is slow, and the cheapest cover can't
// have one, so that's only done when all covers are kept.
fn Walk.finish(edit self, cost: Int, edit budget: Budget) {
  if @found.keeps_all and @has_spare_pack(edit budget) { return }
  packs =
    @chosen.map(pick => Packs { product: @candidates[pick.at].offer.product, count: pick.count })
  @found.keep(Cover { packs, cost }, edit budget)
}
