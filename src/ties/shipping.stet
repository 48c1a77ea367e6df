// Pays a supplier's shipping, wherever the extra packs that make it free save nothing.
part of ties

// Reaching a minimum exactly is a subset sum, which some prices would keep busy for hours.
const steps_for_a_minimum = 1_000_000

// Returns false if no supplier's extra packs changed.
fn Draft.favor_paid_shipping(edit self) -> Bool {
  var has_changed = false
  for supplier in 0..@baskets.size {
    @apply([], @paid_shipping_swap(supplier) else continue)
    has_changed = true
  }

  has_changed
}

// Returns none unless the supplier ships free, and extra packs that only reach its minimum would
// cost no more with the shipping.
fn Draft.paid_shipping_swap(self, supplier: Size) -> Swap? {
  basket = @baskets[supplier]
  terms = @lab.suppliers[supplier]
  threshold = try terms.free_from
  if terms.shipping == 0 or not (basket.needed < threshold <= basket.goods(@lab)) { return none }
  needed = Int(basket.needed)
  if needed >= terms.minimum { return @swap(basket.extras, []) }

  // The products that are extra now go first, so that a line is only added if it has to be.
  ordered = Set.of(basket.extras.map(each => each.product))
  all = @sold_by[supplier].filter(at => ordered.has(at) or not @too_slow.has(at))
  limit = Int(min(basket.charge(@lab, terms) - terms.shipping + 1, threshold)) - needed
  for products in [ordered.keys(), all] {
    for choices in [products.filter(at => not @lab.products[at].is_chilled), products] {
      extras = @extras_costing(choices, terms.minimum - needed, limit) else continue
      if @swap(basket.extras, extras) is some(swap) { return swap }
    }
  }

  none
}

// Returns extra packs of these products that cost at least `least`, and less than `limit`.
fn Draft.extras_costing(self, products: [Size], least: Amount, limit: Int) -> List<Purchase>? {
  offers = products.map(at => Offer.of_extra(at, @lab.products[at].price))
  var budget = Budget(steps_for_a_minimum)
  found = try covers.cheapest_extras(offers, least, limit, edit budget)
  if found.cover.cost >= limit { return none }
  found.cover.packs.map(packs => @extra(packs.product, packs.count))
}
