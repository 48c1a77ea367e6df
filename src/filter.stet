// What the Python filter has to answer, and the check that it did. If it dropped a product, a
// dearer order would be called the cheapest, or a need that can be met would be called unavailable.
import ./lab { Lab, Need, Product, Rejection, Shortlist }
import ./validity

// How many of the filter's tests a product passes before it fails one, in the order of Rejection.
spec fn tests_passed(need: Need, product: Product) -> Int {
  if product.item.key != need.item.key { return 0 }
  if need.preference is :no_substitute(name) and product.name.key != name.key { return 1 }
  if any wanted in need.specs { not product.specs.has(wanted) } { return 2 }
  if product.pack.dimension != need.wanted.dimension { return 3 }
  if need.deadline is some(deadline) and deadline < product.arrives { return 4 }
  5
}

spec fn is_closest(lab: Lab, need: Need, reason: Rejection) -> Bool {
  (every product in lab.products { tests_passed(need, product) <= Int(reason) })
    and (reason is :other_item
      or any product in lab.products { tests_passed(need, product) == Int(reason) })
}

// The positions before `end` of all the products that will do, in the catalog's order.
spec fn acceptable(lab: Lab, need: Need, end: Int) -> [Int] {
  range_list(0, end).filter(at => {
    lab.products.get(at) is some(product) and validity.may_buy(need, product)
  })
}

spec fn is_shortlist(lab: Lab, need: Need, shortlist: Shortlist) -> Bool {
  shortlist.products == acceptable(lab, need, lab.products.size)
    and if shortlist.rejection is some(reason) { is_closest(lab, need, reason) }
}

pub spec fn is_right(lab: Lab, shortlists: [Shortlist]) -> Bool {
  shortlists.size == lab.needs.size
    and every at, need in lab.needs { is_shortlist(lab, need, shortlists[at]) }
}

pub proof fn lists_what_will_do(lab: Lab, shortlists: [Shortlist], row: Int) {
  require is_right(lab, shortlists), 0 <= row < lab.needs.size
  claim every at in shortlists[row].products {
    at < lab.products.size and validity.may_buy(lab.needs[row], lab.products[at])
  }

  claim every at, product in lab.products {
    if validity.may_buy(lab.needs[row], product) { shortlists[row].products.has(at) }
  }
}

pub fn confirms(lab: Lab, shortlists: [Shortlist]) -> Bool {
  claim result == is_right(lab, shortlists)

  if shortlists.size != lab.needs.size { return false }
  by_item = positions_by_item(lab.products)
  for at, need in lab.needs {
    candidates = by_item.get(need.item.key) else []
    if not confirms_one(lab, need, candidates, shortlists[at]) { return false }
  }

  true
}

spec fn positions_of(products: [Product], item: Text, end: Int) -> [Int] {
  range_list(0, end).filter(at => products.get(at) is some(product) and product.item.key == item)
}

// Going through the whole catalog for each need would be too slow.
fn positions_by_item(products: [Product]) -> Map<Text, List<Size>> {
  claim every item: Text {
    (result.get(item) else []) == positions_of(products, item, products.size)
  }

  var by_item = Map<Text, List<Size>>()
  for at, product in products {
    invariant every item: Text {
      (by_item.get(item) else []) == positions_of(products, item, at)
    }

    by_item.get_or_insert(product.item.key, []).push(at)
  }

  by_item
}

fn confirms_one(lab: Lab, need: Need, candidates: [Size], shortlist: Shortlist) -> Bool {
  proved require candidates == positions_of(lab.products, need.item.key, lab.products.size)
  claim result == is_shortlist(lab, need, shortlist)

  passed = candidates.filter(at => rejection(need, lab.products[at]) is none)
  proof other_items_never_do(lab, need, lab.products.size)
  prove passed == acceptable(lab, need, lab.products.size)
  if shortlist.products != passed { return false }
  reason = shortlist.rejection else return true

  // A product of another item can't be the one that came closest.
  prove every at, product in lab.products { candidates.has(at) or tests_passed(need, product) == 0 }
  candidates.all(at => rejection(need, lab.products[at]) is some(each) and Int(each) <= Int(reason))
    and (reason is :other_item or candidates.any(at => rejection(need, lab.products[at]) == reason))
}

proof fn other_items_never_do(lab: Lab, need: Need, end: Int) {
  decreases end
  claim acceptable(lab, need, end) == positions_of(lab.products, need.item.key, end).filter(at => {
    lab.products.get(at) is some(product) and validity.may_buy(need, product)
  })

  if end > 0 { other_items_never_do(lab, need, end - 1) }
}

fn rejection(need: Need, product: Product) -> Rejection? {
  claim (result is none) == validity.may_buy(need, product)
  claim if result is some(reason) { Int(reason) == tests_passed(need, product) }

  if product.item.key != need.item.key { return :other_item }
  if need.preference is :no_substitute(name) and product.name.key != name.key {
    return :other_product
  }

  if not need.specs.all(wanted => product.specs.has(wanted)) { return :lacks_specs }
  if product.pack.dimension != need.wanted.dimension { return :other_dimension }
  if need.deadline is some(deadline) and product.arrives > deadline { return :too_late }
  none
}
