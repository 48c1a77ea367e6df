// Replaces a line with packs of an entry that arrives sooner, wherever waiting saves nothing.
part of ties

// All that the order has of one catalog entry.
type Line {
  product: Size,
  extras: List<Purchase>,
  holders: List<Size>,  // The rows that its packs are put down to.
  users: List<Size>,    // The rows that get some of it.
  pooled: PooledPart?,
}

// What the rows that share a line would lack without it.
type PooledPart {
  rows: List<Size>,
  lacking: i128,
  left_over: Map<Size, i128>,  // by product: what would be left in their pool's open packs
}

// `shares` is by pool, and has to open all of the pools' packs. Returns false if no line gave way.
fn Draft.favor_sooner_entries(edit self, shares: [List<Share>]) -> Bool {
  var pool_of = Map<Size, Size>()  // by product
  for at, pool in @pools {
    for product in pool.products { pool_of[product] = at }
  }

  // The slowest line goes first, since one swap may rule out another.
  ordered = Set.of(@purchases().map(each => each.product)).keys()
  var has_changed = false, changed_pools = Set<Size>()
  for product in reverse ordered.sorted_by(at => @lab.products[at].arrives) {
    pool = pool_of.get(product)
    if pool is some(at) and changed_pools.has(at) { continue }  // Its shares are out of date.
    line = @line(product, if pool is some(at) { shares[at] } else { [] })
    if line.users.is_empty() and @swap(line.extras, []) is some(dropped) {
      // Extra packs that save nothing need nothing in their place.
      @apply([], dropped)
    } else {
      @apply(line.holders, @sooner_swap(line) else continue)
      _ = @too_slow.add(product)
    }

    if pool is some(at) { _ = changed_pools.add(at) }
    has_changed = true
  }

  has_changed
}

// `shares` are those of the pool that accepts the product, if there is one.
fn Draft.line(self, product: Size, shares: [Share]) -> Line {
  holders = @rows_accepting(product).filter(row => @packs[row].any(each => each.product == product))
  pooled = pooled_part(@lab, product, shares)
  users = holders.filter(row => not @is_pooled[row]) + (pooled?.rows else [])
  Line { product, extras: @extras_of([product]), holders, users, pooled }
}

// A row first uses up the open packs of the other entries that it draws on.
fn pooled_part(lab: Lab, product: Size, shares: [Share]) -> PooledPart? {
  moved = shares.filter(share => share.product == product)
  if moved.is_empty() { return none }

  var left_over = Map<Size, i128>()
  for other, drawn in shares.group_by(share => share.product) {
    if other == product { continue }
    opened = packs_to_hold(lab, other, amount_in(drawn))
    left_over[other] = opened * lab.products[other].pack.amount - amount_in(drawn)
  }

  var lacking = Map.of(moved, share => (share.row, i128(share.amount)))
  for share in shares {
    if not may_replace(lab, share.row, product, share.product) { continue }
    edit short = lacking.get(share.row) else continue
    edit left = left_over.get(share.product) else continue
    used = min(short, left)
    short -= used
    left -= used
  }

  PooledPart { rows: lacking.keys().sorted(), lacking: lacking.values().sum(), left_over }
}

// A row is never given a substitute for the product that it names.
fn may_replace(lab: Lab, row: Size, replaced: Size, product: Size) -> Bool {
  validity.will_do(lab.needs[row], lab.products[product])
    and (fit(lab, row, product) is :welcome or fit(lab, row, replaced) is :substitute)
}

// Returns none if no sooner entry can replace the line for the same total. Of those that save the
// most, a named product wins, then the soonest, and then the one with the least in extra packs.
fn Draft.sooner_swap(self, line: Line) -> Swap? {
  candidates = if line.users is [row, ..] { @shortlists[row].products } else { @rival_extras(line) }
  var best: Swap? = none, best_rank: (i128, Int, Date, i128)? = none
  for at in candidates {
    product = @lab.products[at]
    if product.arrives >= @lab.products[line.product].arrives { continue }
    if not line.users.all(row => may_replace(@lab, row, line.product, at)) { continue }
    substituted: Int = line.users.count(row => fit(@lab, row, at) is :substitute)
    for swap in take @swaps_to_sooner(line, at) {
      extra_cost = swap.baskets.map((_, basket) => basket.goods(@lab) - basket.needed).sum()
      rank = (-swap.saving, substituted, product.arrives, extra_cost)
      if best_rank is some(known) and known <= rank { continue }
      best = swap
      best_rank = rank
    }
  }

  best
}

// Returns the entries, of any item, that might stand in for a line of nothing but extra packs.
// Another supplier's only help if they earn its free shipping.
fn Draft.rival_extras(self, line: Line) -> List<Size> {
  var entries = List<Size>()
  for supplier, terms in @lab.suppliers {
    is_nearly_free = terms.free_from is some(threshold)
      and 0 < threshold - @baskets[supplier].goods(@lab) < terms.shipping
    if is_nearly_free or supplier == @lab.products[line.product].supplier {
      entries.extend(@sold_by[supplier])
    }
  }

  entries
}

// Returns the swaps that replace a line with just enough of a product, or with enough to reach its
// supplier's minimum or free shipping. The product's own extra packs are counted afresh.
fn Draft.swaps_to_sooner(self, line: Line, product: Size) -> List<Swap> {
  removed = line.holders.flat_map(row => @packs[row]) + line.extras + @extras_of([product])
  var added = line.holders.flat_map(row => if @is_pooled[row] {
    @packs[row].filter(each => each.product != line.product)
  } else {
    @packs_with(row, line.product, product)
  })

  if line.pooled is some(part) {
    lacking = part.lacking - (part.left_over.get(product) else 0)
    if lacking > 0 {
      // More packs than an Amount would cost more than any order does.
      packs = Amount.of(packs_to_hold(@lab, product, lacking)) else return []
      added.push(Purchase { row: part.rows[0], product, packs })
    }
  }

  entry = @lab.products[product]
  terms = @lab.suppliers[entry.supplier]
  goods = @baskets[entry.supplier].goods(@lab)
    - spent_at(@lab, entry.supplier, removed)
    + spent_at(@lab, entry.supplier, added)
  targets: [Int] = [0, terms.minimum, max(terms.minimum, terms.free_from else 0)]
  var counts = targets.map(target => Int(max(target - goods, 0)).ceil_div(entry.price))
  counts.dedup()
  counts.filter_map(count => {
    @swap(removed, if count == 0 { added } else { copy added + [@extra(product, count)] })
  })
}

// Returns a row's packs once just enough of `product` has replaced those of another. If that leaves
// the row with packs to spare, they become extras, substitutes first.
fn Draft.packs_with(self, row: Size, replaced: Size, product: Size) -> List<Purchase> {
  others = @packs[row].filter(each => each.product != replaced)
  short = @lab.needs[row].wanted.amount - contents(@lab, others)

  // It's at least one pack, so that a row keeps its product even if substitutes alone would meet
  // it.
  packs = Int(packs_to_hold(@lab, product, max(short, 1)))
  bought = Purchase { row, product, packs }
  protected = others.filter(each => not may_replace(@lab, row, each.product, product))
  optional = others
    .filter(each => may_replace(@lab, row, each.product, product))
    .sorted_by(each => fit(@lab, row, each.product) is :welcome)
  (kept, spare) =
    split_off_spare(optional, contents(@lab, [bought]) - short, each => pack_size(@lab, each))
  protected + kept + [bought] + spare.map(each => Purchase { ..each, is_extra: true })
}

fn spent_at(lab: Lab, supplier: Size, purchases: [Purchase]) -> i128 {
  purchases.sum(each => if lab.products[each.product].supplier == supplier {
    cost(lab, each)
  } else {
    0
  })
}
