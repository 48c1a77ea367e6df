// Divides supplies among wants, each of which accepts only some of them, with as little substitute
// as there can be. It's a minimum-cost flow, by successive shortest paths. The one in the graph
// library can't be used, since its capacities end at 4.3 L in nanoliters.
import ./lab { Amount }

pub type Fit = refused | substitute | welcome

// `fits` is by slot, which is a product's position in its pool.
pub data Want { amount: Amount, fits: List<Fit> }
pub data Supply { slot: Size, amount: i128 }

pub fn Want.accepts(self, slot: Size) -> Bool { @fits[slot] is not :refused }

// How a path reaches a supply: `want` draws on it, and gives up as much of the supply `released`.
// `cost` is how much more substitute the whole path hands out, for each unit that it carries.
type Link { want: Size, released: Size?, cost: Int }

// The cheapest path so far to a supply that has some left.
type End { supply: Size?, cost: Int }

pub type Flow {
  wants: [Want],
  left: List<Supply> = [],
  amounts: List<Int> = [],      // by supply, and then by want
  pub readonly steps: Int = 0,  // The work done since it was cleared.

  // These two are only kept so that finding a path allocates nothing.
  links: List<Link?> = [],  // by supply
  queue: List<Size> = [],
}

pub fn Flow.new(wants: [Want]) -> Flow { Flow { wants } }

pub fn Flow.clear(edit self) {
  @left.clear()
  @amounts.clear()
  @links.clear()
  @steps = 0
}

pub fn Flow.add(edit self, supply: Supply) {
  @left.push(supply)
  @amounts.grow_by(@wants.size, 0)
  @links.push(none)
}

// Supplies are numbered in the order in which they were added.
pub fn Flow.drawn(self, want: Size, supply: Size) -> Int { @amounts[supply * @wants.size + want] }

// Gives a want all that it can have, and returns how far it falls short. Wants that were filled
// earlier may move to other supplies, but never get less.
pub fn Flow.fill(edit self, want: Size) -> Int {
  var short: Int = @wants[want].amount
  while short > 0 { short -= @send(@cheapest_path(want) else break, short) }
  short
}

// Returns the supply at which the path ends, and leaves the rest of the path in `links`.
fn Flow.cheapest_path(edit self, want: Size) -> Size? {
  for edit link in @links { link = none }
  @queue.clear()
  var best = End { supply: none, cost: Int.max_value() }, next = 0
  @reach_from(want, none, 0, edit best)
  while next < @queue.size {
    supply = @queue[next]
    next += 1
    cost = @link_to(supply).cost
    for other in 0..@wants.size {
      // The other wants have as little substitute as they can, so moving them saves none.
      if cost >= best.cost { break }
      @steps += 1
      if other == want or @drawn(other, supply) == 0 { continue }
      @reach_from(other, supply, cost - cost_of(@wants[other].fits[@left[supply].slot]), edit best)
    }
  }

  best.supply
}

fn Flow.reach_from(edit self, want: Size, released: Size?, cost_so_far: Int, edit best: End) {
  @steps += 1 + @left.size
  for supply in 0..@left.size {
    fit = @wants[want].fits[@left[supply].slot]
    cost = cost_so_far + cost_of(fit)
    if fit is :refused or (@links[supply] is some(known) and known.cost <= cost) { continue }
    @links[supply] = Link { want, released, cost }
    @queue.push(supply)
    if @left[supply].amount > 0 and cost < best.cost { best = End { supply, cost } }
  }
}

// Sends as much as the path to `end` can carry, up to `most`, and returns that amount.
fn Flow.send(edit self, end: Size, most: Int) -> Int {
  var amount = Int(min(@left[end].amount, i128(most))), link = @link_to(end)
  while link.released is some(released) {
    amount = min(amount, @drawn(link.want, released))
    link = @link_to(released)
  }

  @left[end].amount -= amount
  var supply = end
  loop {
    link = @link_to(supply)
    @amounts[supply * @wants.size + link.want] += amount
    supply = link.released else return amount
    @amounts[supply * @wants.size + link.want] -= amount
  }
}

fn Flow.link_to(self, supply: Size) -> Link { @links[supply] else panic("the supply was reached") }

fn cost_of(fit: Fit) -> Int {
  if fit is :substitute { 1 } else { 0 }
}
