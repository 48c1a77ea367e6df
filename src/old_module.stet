// Calls the old Python module, legacy/lab_order.py. old_module.py answers the port.
import time
import ./filter
import ./lab { Lab, Purchase, Quantity, Shortlist }
import ./old_rule

pub data BadQuantity { reason: Text }
pub data WrongAnswer {}

// A need and a product as the old module sees them, with keys for names and days for dates.
pub data OldNeed {
  item: Text,
  wanted: Quantity,
  specs: List<Text>,
  only_product: Text?,
  days_left: Int?,
}

pub data OldProduct {
  item: Text,
  name: Text,
  specs: List<Text>,
  pack: Quantity,
  price: Int,
  lead_days: Int,
}

pub port OldModule {
  convert(text: Str) readonly -> Quantity fails BadQuantity
  shortlists(needs: [OldNeed], products: [OldProduct]) readonly -> List<Shortlist>
  order(needs: [OldNeed], products: [OldProduct]) readonly -> List<Purchase>
}

// Returns the products that pass the old module's filter, for each need.
pub fn shortlists(lab: Lab) -> List<Shortlist> {
  claim if succeeds { filter.is_right(lab, result) }

  answer = OldModule.shortlists(old_needs(lab), old_products(lab))
  if not filter.confirms(lab, answer) { fail WrongAnswer {} }
  answer
}

// Returns what the old module would buy.
pub fn order(lab: Lab, shortlists: [Shortlist]) -> List<Purchase> {
  proved require filter.is_right(lab, shortlists)
  claim if succeeds { old_rule.is_old_order(lab, result) }

  answer = OldModule.order(old_needs(lab), old_products(lab))
  if not old_rule.confirms(lab, shortlists, answer) { fail WrongAnswer {} }
  answer
}

fn old_needs(lab: Lab) -> List<OldNeed> {
  lab.needs.map(need => OldNeed {
    item: need.item.key,
    wanted: need.wanted,
    specs: need.specs,
    only_product: if need.preference is :no_substitute(name) { name.key } else { none },
    days_left: need.deadline.map(deadline => time.days_between(lab.ordered_on, deadline)),
  })
}

fn old_products(lab: Lab) -> List<OldProduct> {
  lab.products.map(product => OldProduct {
    item: product.item.key,
    name: product.name.key,
    specs: product.specs,
    pack: product.pack,
    price: product.price,
    lead_days: time.days_between(lab.ordered_on, product.arrives),
  })
}
