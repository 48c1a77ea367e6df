// Gives rows the products that they name, wherever a substitute saves nothing.
part of ties

// `groups` is by pool, and so are the shares that it returns.
fn Draft.favor_named_products(edit self, groups: [List<Group>]) -> List<List<Share>> {
  shortlists = @shortlists
  pools = @pools
  in_company = Set.of(pools.filter(pool => pool.rows.size > 1).flat_map(pool => pool.rows))

  // One change can make another free. Each leaves less substitute or fewer open packs, so this
  // ends.
  var shares = List<List<Share>>(), has_changed = true
  while has_changed {
    has_changed = false
    for row, shortlist in shortlists {
      if in_company.has(row) { continue }
      @apply([row], @named_swap_for_row(row, shortlist) else continue)
      has_changed = true
    }

    shares.clear()
    for at, pool in pools {
      var divided = divide(@lab, pool, groups[at], @packs_of(pool))
      loop {
        swap = @open_packs_for(pool, divided) else @named_swap_for_pool(pool, groups[at], divided)
        @apply(pool.rows, swap else break)
        has_changed = true
        divided = divide(@lab, pool, groups[at], @packs_of(pool))
      }

      shares.push(divided)
    }
  }

  shares
}

// Returns none if the row has no substitute, or can't do without it for the same total.
fn Draft.named_swap_for_row(self, row: Size, shortlist: Shortlist) -> Swap? {
  if @packs[row].all(each => fit(@lab, row, each.product) is :welcome) { return none }

  named = shortlist.products.filter(at => fit(@lab, row, at) is :welcome)
  if @named_swap_from_extras(row, named) is some(swap) { return swap }

  swaps = named.filter_map(product => {
    packs = @lab.needs[row].wanted.amount.ceil_div(@lab.products[product].pack.amount)
    @swap(@packs[row], [Purchase { row, product, packs }])
  })

  swaps.max_by(each => each.saving)
}

// Meets the row with packs of the named products that the order already has, as its own or as
// extras. Those that it can do without become extras, and so do its substitutes.
fn Draft.named_swap_from_extras(self, row: Size, named: [Size]) -> Swap? {
  extras = @extras_of(named)

  // The largest extras are the first to be spared, since another row may want them.
  at_hand = extras.sorted_by(each => -pack_size(@lab, each))
    + @packs[row].filter(each => named.has(each.product))
  surplus = contents(@lab, at_hand) - @lab.needs[row].wanted.amount
  if surplus < 0 { return none }

  (kept, spare) = split_off_spare(at_hand, surplus, each => pack_size(@lab, each))
  substitutes = @packs[row].filter(each => not named.has(each.product))
  counted = kept.map(each => Purchase { ..each, row, is_extra: false })
  left_over = (spare + substitutes).map(each => Purchase { ..each, is_extra: true })
  @swap(@packs[row] + extras, counted + left_over)
}

// `shares` has to open all of the pool's packs. Returns none if their substitutes can't be lessened
// by drawing on the extras or by replacing one entry.
fn Draft.named_swap_for_pool(self, pool: Pool, groups: [Group], shares: [Share]) -> Swap? {
  substitute = substitute_in(@lab, shares)
  if substitute == 0 { return none }

  extras = @extras_of(pool.products)
  if not extras.is_empty() {
    with_extras = divide(@lab, pool, groups, @packs_of(pool) + extras)
    if substitute_in(@lab, with_extras) < substitute { return @open_packs_for(pool, with_extras) }
  }

  for product, _ in shares.group_by(share => share.product) {
    if @named_swap_for_entry(pool, shares, product) is some(swap) { return swap }
  }

  none
}

fn substitute_in(lab: Lab, shares: [Share]) -> i128 {
  amount_in(shares.filter(share => fit(lab, share.row, share.product) is :substitute))
}

// Returns the cheapest way to move all that's drawn from one product to another, which the rows
// accept and want more of by name, for no higher total.
fn Draft.named_swap_for_entry(self, pool: Pool, shares: [Share], replaced: Size) -> Swap? {
  moved = shares.filter(share => share.product == replaced)
  var by_name = Map<Text, i128>()
  for share in moved {
    if @lab.needs[share.row].preference is :preferred(name) {
      by_name.get_or_insert(name.key, 0) += share.amount
    }
  }

  named_now = by_name.get(@lab.products[replaced].name.key) else 0
  var swaps = List<Swap>()
  for position in pool.products {
    product = @lab.products[position]
    if (by_name.get(product.name.key) else 0) <= named_now { continue }
    if moved.all(share => validity.will_do(@lab.needs[share.row], product)) {
      swaps.append(
        @swaps_to_named(pool, moved, position, shares.filter(share => share.product == position))
      )
    }
  }

  swaps.max_by(each => each.saving)
}

// Returns the swaps that let the `moved` shares join those `drawn` from a product. Just enough of
// it may count what's in its open and extra packs, or only in the open ones, or neither. All three
// are tried, since a minimum or free shipping can make more packs the better buy.
fn Draft.swaps_to_named(
  self,
  pool: Pool,
  moved: [Share],
  product: Size,
  drawn: [Share],
) -> List<Swap> {
  packs = @packs_of(pool)
  kept = packs.filter(each => each.product != moved[0].product and each.product != product)
  extras = @extras_of([product])
  spare: i128 = extras.sum(each => each.packs)
  removed = packs + extras
  joined = moved + drawn
  together = packs_to_hold(@lab, product, amount_in(joined))
  apart =
    packs_to_hold(@lab, product, amount_in(moved)) + packs_to_hold(@lab, product, amount_in(drawn))

  [max(together, spare), together + spare, apart + spare].filter_map(count => {
    // More packs than an Amount would cost more than any order does.
    ordered = Purchase { row: moved[0].row, product, packs: try Amount.of(count) }
    @swap(removed, copy kept + opened_and_extra(@lab, ordered, joined))
  })
}
