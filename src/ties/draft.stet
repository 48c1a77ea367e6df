// The order whose ties are being broken, and the swaps by which every rule changes it.
part of ties

// A row that isn't in a pool has its packs to itself. A pool's packs belong to all of its rows, and
// may be put down to any of them that accepts the product. Only `divide` says who gets them.
type Draft {
  lab: read Lab,
  shortlists: [Shortlist],
  pools: [Pool],
  is_pooled: List<Bool>,  // by row
  sold_by: List<List<Size>>,  // by supplier: the products that some row accepts
  accepted_by: Map<Size, List<Size>> = Map(),  // by product: the rows that accept it
  packs: List<List<Purchase>>,  // by row: those that aren't extra
  baskets: List<Basket>,  // by supplier
  too_slow: Set<Size> = Set(),  // The products whose line has given way to a sooner one.
}

// A row's or a pool's new packs, and the baskets that they change, by supplier.
type Swap { packs: List<Purchase>, baskets: Map<Size, Basket>, saving: i128 }

fn Draft.new(lab: Lab, shortlists: [Shortlist], pools: [Pool], purchases: [Purchase]) -> Draft {
  var draft = Draft {
    lab,
    shortlists,
    pools,
    is_pooled: List.filled(lab.needs.size, false),
    sold_by: List.filled(lab.suppliers.size, List<Size>()),
    packs: List.filled(lab.needs.size, List<Purchase>()),
    baskets: List.filled(lab.suppliers.size, Basket {}),
  }

  for pool in pools {
    for row in pool.rows { draft.is_pooled[row] = true }
  }

  for row, shortlist in shortlists {
    for product in shortlist.products { draft.accepted_by.get_or_insert(product, []).push(row) }
  }

  for product, _ in draft.accepted_by {
    draft.sold_by[lab.products[product].supplier].push(product)
  }

  for purchase in purchases {
    if not purchase.is_extra { draft.packs[purchase.row].push(purchase) }
    draft.baskets[lab.products[purchase.product].supplier].add(lab, purchase)
  }

  draft
}

fn Draft.purchases(self) -> List<Purchase> {
  @packs.flat_map(packs => packs) + @baskets.flat_map(basket => basket.extras)
}

fn Draft.packs_of(self, pool: Pool) -> List<Purchase> {
  pool.rows.flat_map(row => @packs[row]).sorted_by(each => each.product)
}

fn Draft.extras_of(self, products: [Size]) -> List<Purchase> {
  products.flat_map(product => {
    @baskets[@lab.products[product].supplier].extras.filter(each => each.product == product)
  })
}

fn Draft.rows_accepting(self, product: Size) -> [Size] {
  @accepted_by.get(product) else panic("only what some row accepts is bought")
}

fn Draft.extra(self, product: Size, packs: Amount) -> Purchase {
  Purchase { row: @rows_accepting(product)[0], product, packs, is_extra: true }
}

// Returns none if the swap would miss a minimum or raise the total.
fn Draft.swap(self, removed: [Purchase], added: [Purchase]) -> Swap? {
  var baskets = Map<Size, Basket>()
  for purchase in removed {
    supplier = @lab.products[purchase.product].supplier
    baskets.get_or_insert_by(supplier, () => @baskets[supplier]).remove(@lab, purchase)
  }

  for purchase in added {
    supplier = @lab.products[purchase.product].supplier
    baskets.get_or_insert_by(supplier, () => @baskets[supplier]).add(@lab, purchase)
  }

  var saving: i128 = 0
  for supplier, edit basket in baskets {
    terms = @lab.suppliers[supplier]
    basket.drop_idle_extras(@lab, terms)
    if 0 < basket.goods(@lab) < terms.minimum { return none }
    saving += @baskets[supplier].charge(@lab, terms) - basket.charge(@lab, terms)
  }

  if saving < 0 { return none }
  Swap { packs: added.filter(each => not each.is_extra), baskets, saving }
}

// Gives these rows the swap's packs, in place of all that they had.
fn Draft.apply(edit self, rows: [Size], swap: Swap) {
  for row in rows { @packs[row].clear() }
  for purchase in swap.packs { @packs[purchase.row].push(purchase) }
  for supplier, basket in swap.baskets { @baskets[supplier] = basket }
}
