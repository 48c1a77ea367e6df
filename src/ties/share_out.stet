// Divides the packs of a finished order among the rows that share them, so that named products
// still win their ties.
part of ties

// The shares are in list order, and then in catalog order.
pub data SharedOrder { purchases: List<Purchase>, shares: List<Share> }

// The packs that are put down to a pool's rows have to be enough for those rows between them. Any
// that aren't opened become extras, and only stay if they reach a minimum or free shipping.
pub fn share_out(
  lab: Lab,
  shortlists: [Shortlist],
  pools: [Pool],
  purchases: [Purchase],
) -> SharedOrder {
  var draft = Draft(lab, shortlists, purchases)
  var shares = draft.settle(pools)
  shares.append(draft.own_pack_shares())
  shares.sort_by(share => (share.row, share.product))
  SharedOrder { purchases: draft.purchases(), shares }
}

fn Draft.own_pack_shares(self) -> List<Share> {
  var shares = List<Share>()
  for row, packs in @rows {
    if not @lab.needs[row].wants_own_pack { continue }
    for product, same in packs.group_by(each => each.product) {
      shares.push(Share {
        row,
        product,
        amount: same.sum(each => each.packs * pack_size(@lab, each)),
      })
    }
  }

  shares
}

// Meets the pool's rows with as little substitute as it can, and otherwise from the earlier packs.
fn divide(lab: Lab, pool: Pool, groups: [Group], packs: [Purchase]) -> List<Share> {
  wants = groups.map(group => group.want)
  var flow = Flow(wants), products = List<Size>()
  for product, same in packs.group_by(each => each.product) {
    amount = same.sum(each => i128(each.packs) * pack_size(lab, each))
    flow.add(Supply { slot: pool.slot(product), amount })
    products.push(product)
  }

  for want in 0..wants.size {
    if flow.fill(want) > 0 { panic("a pool's packs are enough for its rows") }
  }

  // A group's rows take turns at what it has drawn.
  var shares = List<Share>()
  for want, group in groups {
    var supply: Size = 0, left = flow.drawn(want, 0)
    for row in group.rows {
      var short: Int = lab.needs[row].wanted.amount
      while short > 0 {
        while left == 0 {
          supply += 1
          left = flow.drawn(want, supply)
        }

        amount = min(short, left)
        shares.push(Share { row, product: products[supply], amount })
        short -= amount
        left -= amount
      }
    }
  }

  shares
}

// Returns none if the shares open all of the pool's packs, and their substitutes can't be lessened
// by drawing on the extras or by replacing one product.
fn Draft.improvement(self, pool: Pool, groups: [Group], shares: [Share]) -> Swap? {
  if @open_packs_for(pool, shares) is some(swap) { return swap }
  substitute = substitute_in(@lab, shares)
  if substitute == 0 { return none }

  extras = @extras_of(pool.products)
  if not extras.is_empty() {
    with_extras = divide(@lab, pool, groups, @packs_of(pool) + extras)
    if substitute_in(@lab, with_extras) < substitute { return @open_packs_for(pool, with_extras) }
  }

  for product, _ in shares.group_by(share => share.product) {
    if @best_replacement(pool, shares, product) is some(swap) { return swap }
  }

  none
}

fn substitute_in(lab: Lab, shares: [Share]) -> i128 {
  amount_in(shares.filter(share => fit(lab, share.row, share.product) is :substitute))
}

// Makes the pool's packs just those that the shares open, and the others extra. Returns none if
// they already are.
fn Draft.open_packs_for(self, pool: Pool, shares: [Share]) -> Swap? {
  packs = @packs_of(pool)
  at_hand = packs + @extras_of(pool.products)
  drawn = shares.group_by(share => share.product)
  var repacked = List<Purchase>()
  for product, same in at_hand.group_by(each => each.product) {
    ordered = Purchase { ..same[0], packs: same.sum(each => each.packs) }
    repacked.extend(opened_and_extra(@lab, ordered, drawn.get(product) else []))
  }

  if repacked.filter(each => not each.is_extra) == packs { return none }
  @swap(at_hand, repacked) else panic("the same packs cost the same")
}

// Returns the cheapest way to move all that's drawn from one product to another, which the rows
// accept and want more of by name, for no higher total.
fn Draft.best_replacement(self, pool: Pool, shares: [Share], replaced: Size) -> Swap? {
  moved = shares.filter(share => share.product == replaced)
  var by_name = Map<Text, i128>()
  for share in moved {
    if @lab.needs[share.row].preference is :preferred(name) {
      by_name.get_or_insert(name.key, 0) += share.amount
    }
  }

  named_now = by_name.get(@lab.products[replaced].name.key) else 0
  var swaps = List<Swap>()
  for position in pool.products {
    product = @lab.products[position]
    if (by_name.get(product.name.key) else 0) <= named_now { continue }
    if moved.all(share => validity.will_do(@lab.needs[share.row], product)) {
      swaps.append(
        @replacements(pool, moved, position, shares.filter(share => share.product == position))
      )
    }
  }

  swaps.max_by(each => each.saving)
}

// Returns the swaps that let the `moved` shares join those `drawn` from a product. Just enough of
// it may count what's in its open and extra packs, or only in the open ones, or neither. All three
// are tried, since a minimum or free shipping can make more packs the better buy.
fn Draft.replacements(
  self,
  pool: Pool,
  moved: [Share],
  product: Size,
  drawn: [Share],
) -> List<Swap> {
  packs = @packs_of(pool)
  kept = packs.filter(each => each.product != moved[0].product and each.product != product)
  extras = @extras_of([product])
  spare: i128 = extras.sum(each => each.packs)
  removed = packs + extras
  joined = moved + drawn
  together = packs_to_hold(@lab, product, amount_in(joined))
  apart =
    packs_to_hold(@lab, product, amount_in(moved)) + packs_to_hold(@lab, product, amount_in(drawn))

  [max(together, spare), together + spare, apart + spare].filter_map(count => {
    // More packs than an Amount would cost more than any order does.
    ordered = Purchase { row: moved[0].row, product, packs: try Amount.of(count) }
    @swap(removed, copy kept + opened_and_extra(@lab, ordered, joined))
  })
}

// Splits a product's packs into those that its shares open, which are put down to the first row
// that draws on them, and the rest.
fn opened_and_extra(lab: Lab, ordered: Purchase, shares: [Share]) -> List<Purchase> {
  opened = Int(packs_to_hold(lab, ordered.product, amount_in(shares)))
  var split = List<Purchase>()
  if shares.min_by(share => share.row) is some(first) {
    split.push(Purchase { row: first.row, product: ordered.product, packs: opened })
  }

  if ordered.packs > opened {
    split.push(Purchase { ..ordered, packs: ordered.packs - opened, is_extra: true })
  }

  split
}
