// Breaks an order's ties: first for the products that rows name, then for the entries that arrive
// sooner, and then for paying shipping in place of extra packs. This works on a finished order, so
// it also covers a search that's cut short, and an old order that beats one. Nothing here is
// proved. Plan checks the answer.
part share_out, shipping, sooner

import time { Date }
import ../budget { Budget }
import ../covers { Offer }
import ../flow { Fit, Flow, Supply }
import ../lab { Amount, Cents, Lab, Purchase, Share, Shortlist, Supplier }
import ../pools { Group, Pool }
import ../validity

// What's bought from one supplier. Running totals let a swap be priced without going through the
// whole order.
type Basket {
  needed: i128 = 0,  // The cost of the packs that aren't extra.
  chilled: Int = 0,  // How many of the purchases that aren't extra are chilled.
  extras: List<Purchase> = [],
}

// A row's or a pool's new packs, and the baskets that they change, by supplier.
type Swap { packs: List<Purchase>, baskets: Map<Size, Basket>, saving: i128 }

// An order that's being revised.
type Draft {
  lab: read Lab,
  shortlists: [Shortlist],
  sold_by: List<List<Size>>,                   // by supplier: the products that some row accepts
  accepted_by: Map<Size, List<Size>> = Map(),  // by product: the rows that accept it
  rows: List<List<Purchase>>,                  // by row: the packs that aren't extra
  baskets: List<Basket>,
  too_slow: Set<Size> = Set(),  // The products whose line has given way to a sooner one.
}

// Breaks the ties of an order in which no rows share.
pub fn settle(lab: Lab, shortlists: [Shortlist], purchases: [Purchase]) -> List<Purchase> {
  var draft = Draft(lab, shortlists, purchases)
  _ = draft.settle([])
  draft.purchases()
}

// Like `settle`, but only breaks the ties for named products.
pub fn favor_named_products(
  lab: Lab,
  shortlists: [Shortlist],
  purchases: [Purchase],
) -> List<Purchase> {
  var draft = Draft(lab, shortlists, purchases)
  _ = draft.favor_named_products([], [])
  draft.purchases()
}

// Returns the shares of the pools' rows.
fn Draft.settle(edit self, pools: [Pool]) -> List<Share> {
  groups =
    pools.map(pool => pool.groups(@lab, @shortlists, (row, product) => fit(@lab, row, product)))

  // This ends, since a sooner entry never brings back a substitute, and paying shipping lowers the
  // goods without bringing back what was too slow.
  loop {
    shares = @favor_named_products(pools, groups)
    if not @favor_sooner_entries(pools, shares) and not @favor_paid_shipping() {
      return shares.flat_map(divided => divided)
    }
  }
}

// `groups` is by pool, and so are the shares that it returns.
fn Draft.favor_named_products(
  edit self,
  pools: [Pool],
  groups: [List<Group>],
) -> List<List<Share>> {
  in_company = Set.of(pools.filter(pool => pool.rows.size > 1).flat_map(pool => pool.rows))
  shortlists = @shortlists

  // One change can make another free. Each leaves less substitute or fewer open packs, so this
  // ends.
  var shares = List<List<Share>>(), has_changed = true
  while has_changed {
    has_changed = false
    for row, shortlist in shortlists {
      if in_company.has(row) { continue }
      @apply([row], @best_swap(row, shortlist) else continue)
      has_changed = true
    }

    shares.clear()
    for at, pool in pools {
      var divided = divide(@lab, pool, groups[at], @packs_of(pool))
      while @improvement(pool, groups[at], divided) is some(swap) {
        @apply(pool.rows, swap)
        has_changed = true
        divided = divide(@lab, pool, groups[at], @packs_of(pool))
      }

      shares.push(divided)
    }
  }

  shares
}

fn Draft.new(lab: Lab, shortlists: [Shortlist], purchases: [Purchase]) -> Draft {
  var draft = Draft {
    lab,
    shortlists,
    sold_by: List.filled(lab.suppliers.size, List<Size>()),
    rows: List.filled(lab.needs.size, List<Purchase>()),
    baskets: List.filled(lab.suppliers.size, Basket {}),
  }

  for row, shortlist in shortlists {
    for product in shortlist.products { draft.accepted_by.get_or_insert(product, []).push(row) }
  }

  for product, _ in draft.accepted_by {
    draft.sold_by[lab.products[product].supplier].push(product)
  }

  for purchase in purchases {
    if not purchase.is_extra { draft.rows[purchase.row].push(purchase) }
    draft.baskets[lab.products[purchase.product].supplier].add(lab, purchase)
  }

  draft
}

fn Draft.purchases(self) -> List<Purchase> {
  @rows.flat_map(packs => packs) + @baskets.flat_map(basket => basket.extras)
}

fn Draft.extras_of(self, products: [Size]) -> List<Purchase> {
  products.flat_map(product => {
    @baskets[@lab.products[product].supplier].extras.filter(each => each.product == product)
  })
}

fn Draft.rows_accepting(self, product: Size) -> [Size] {
  @accepted_by.get(product) else panic("only what some row accepts is bought")
}

fn Draft.extra(self, product: Size, packs: Amount) -> Purchase {
  Purchase { row: @rows_accepting(product)[0], product, packs, is_extra: true }
}

// Gives these rows the swap's packs, in place of all that they had.
fn Draft.apply(edit self, rows: [Size], swap: Swap) {
  for row in rows { @rows[row].clear() }
  for purchase in swap.packs { @rows[purchase.row].push(purchase) }
  for supplier, basket in swap.baskets { @baskets[supplier] = basket }
}

// Returns none if the row has no substitute, or can't do without it for the same total.
fn Draft.best_swap(self, row: Size, shortlist: Shortlist) -> Swap? {
  need = @lab.needs[row]
  :preferred(name) = need.preference else return none
  if @rows[row].all(each => @lab.products[each.product].name.key == name.key) { return none }

  named = shortlist.products.filter(at => @lab.products[at].name.key == name.key)
  if @count_extras(row, named) is some(swap) { return swap }

  swaps = named.filter_map(product => {
    packs = need.wanted.amount.ceil_div(@lab.products[product].pack.amount)
    @swap(@rows[row], [Purchase { row, product, packs }])
  })

  swaps.max_by(each => each.saving)
}

// Meets the row with packs of the named products that the order already has, as its own or as
// extras. Those that it can do without become extras, and so do its substitutes.
fn Draft.count_extras(self, row: Size, named: [Size]) -> Swap? {
  extras = @extras_of(named)

  // The largest extras are the first to be spared, since another row may want them.
  at_hand = extras.sorted_by(each => -pack_size(@lab, each))
    + @rows[row].filter(each => named.has(each.product))
  surplus = contents(@lab, at_hand) - @lab.needs[row].wanted.amount
  if surplus < 0 { return none }

  (kept, spare) = split_off_spare(at_hand, surplus, each => pack_size(@lab, each))
  substitutes = @rows[row].filter(each => not named.has(each.product))
  counted = kept.map(each => Purchase { ..each, row, is_extra: false })
  left_over = (spare + substitutes).map(each => Purchase { ..each, is_extra: true })
  @swap(@rows[row] + extras, counted + left_over)
}

// Returns none if the swap would miss a minimum or raise the total.
fn Draft.swap(self, removed: [Purchase], added: [Purchase]) -> Swap? {
  var baskets = Map<Size, Basket>()
  for purchase in removed {
    supplier = @lab.products[purchase.product].supplier
    baskets.get_or_insert_by(supplier, () => @baskets[supplier]).remove(@lab, purchase)
  }

  for purchase in added {
    supplier = @lab.products[purchase.product].supplier
    baskets.get_or_insert_by(supplier, () => @baskets[supplier]).add(@lab, purchase)
  }

  var saving: i128 = 0
  for supplier, edit basket in baskets {
    terms = @lab.suppliers[supplier]
    basket.drop_idle_extras(@lab, terms)
    if 0 < basket.goods(@lab) < terms.minimum { return none }
    saving += @baskets[supplier].charge(@lab, terms) - basket.charge(@lab, terms)
  }

  if saving < 0 { return none }
  Swap { packs: added.filter(each => not each.is_extra), baskets, saving }
}

fn Basket.add(edit self, lab: Lab, purchase: Purchase) {
  if purchase.is_extra { return @extras.push(purchase) }
  @needed += cost(lab, purchase)
  if lab.products[purchase.product].is_chilled { @chilled += 1 }
}

fn Basket.remove(edit self, lab: Lab, purchase: Purchase) {
  if purchase.is_extra {
    @extras.remove(@extras.find(purchase) else panic("only what's in a basket is removed"))
    return
  }

  @needed -= cost(lab, purchase)
  if lab.products[purchase.product].is_chilled { @chilled -= 1 }
}

fn Basket.goods(self, lab: Lab) -> i128 { @needed + @extras.sum(each => cost(lab, each)) }

fn Basket.charge(self, lab: Lab, terms: Supplier) -> i128 {
  goods = @goods(lab)
  ships_free = goods == 0 or (terms.free_from is some(threshold) and goods >= threshold)
  is_chilled = @chilled > 0 or @extras.any(each => lab.products[each.product].is_chilled)
  goods
    + (if ships_free { 0 } else { terms.shipping })
    + (if is_chilled { terms.chilled_fee } else { 0 })
}

// A swap can leave extra packs that no longer reach anything, or that no longer pay for
// themselves. Dropping them never raises the charge.
fn Basket.drop_idle_extras(edit self, lab: Lab, terms: Supplier) {
  if @needed == 0 { @extras.clear() }
  @trim_extras(lab, max(terms.minimum, terms.free_from else 0))
  var paying_shipping = copy self
  paying_shipping.trim_extras(lab, terms.minimum)
  if paying_shipping.charge(lab, terms) <= @charge(lab, terms) { self = paying_shipping }
}

// Drops the extra packs that the goods can reach `target` without, dearest first.
fn Basket.trim_extras(edit self, lab: Lab, target: Cents) {
  @extras.sort_by(each => -price(lab, each))
  @extras = split_off_spare(@extras, @goods(lab) - target, each => price(lab, each)).0
}

// Goes through the purchases in order, sparing as many packs as fit in what's left of the surplus.
// Returns the packs that are kept, and the spare ones.
fn split_off_spare(
  purchases: [Purchase],
  surplus: i128,
  worth_of_pack: fn(Purchase) -> Int,
) -> (List<Purchase>, List<Purchase>) {
  var left = max(surplus, 0), kept = List<Purchase>(), spare = List<Purchase>()
  for purchase in purchases {
    worth = worth_of_pack(purchase)
    packs = Int(min(left / worth, i128(purchase.packs)))
    left -= i128(packs) * worth
    if packs > 0 { spare.push(Purchase { ..purchase, packs }) }
    if packs < purchase.packs {
      kept.push(Purchase { ..purchase, packs: purchase.packs - packs })
    }
  }

  (kept, spare)
}

fn pack_size(lab: Lab, purchase: Purchase) -> Int { lab.products[purchase.product].pack.amount }

fn contents(lab: Lab, purchases: [Purchase]) -> i128 {
  purchases.sum(each => i128(each.packs) * pack_size(lab, each))
}

fn price(lab: Lab, purchase: Purchase) -> Int { lab.products[purchase.product].price }

fn cost(lab: Lab, purchase: Purchase) -> i128 { i128(purchase.packs) * price(lab, purchase) }
