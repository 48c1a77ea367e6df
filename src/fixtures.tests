// Builds labs, orders and plans for tests. A lab is given as CSV rows that have no header.
import time { Date }
import ./lab { Amount, Lab, Purchase, Share }
import ./old_module
import ./plan { Plan }
import ./sheets

pub const list_header = "item,amount,needed_by,product,no_substitute,specs\n"
pub const who_header = "item,amount,needed_by,product,no_substitute,specs,who\n"
pub const sharing_header = "item,amount,needed_by,product,no_substitute,specs,who,own_pack\n"
pub const catalog_header = "supplier,sku,item,product,specs,pack,price,lead_days,chilled\n"
pub const suppliers_header = "supplier,shipping,free_from,minimum_order,chilled_shipping\n"

pub fn january(day: Int) -> Date { Date.of(2027, 1, day) else panic("that's not in January") }

// The order is placed on January 7. If `is_sharing`, the list's rows end with who and own_pack.
pub fn lab_of(list: [Str], catalog: [Str], suppliers: [Str], is_sharing: Bool = false) -> Lab {
  sheets.read_lab(
    (if is_sharing { sharing_header } else { list_header }) + list.join("\n"),
    catalog_header + catalog.join("\n"),
    suppliers_header + suppliers.join("\n"),
    january(7),
    is_sharing,
  )
}

// Returns none if Plan refuses the order. Without shares, a cheaper old order takes its place.
pub fn plan_of(lab: Lab, purchases: List<Purchase>, shares: List<Share>? = none) -> Plan? {
  shortlists = old_module.shortlists(lab)
  old_order = old_module.order(lab, shortlists)
  match shares {
    none => Plan.choose(lab, shortlists, purchases, old_order)
    some(drawn) => Plan.share(lab, shortlists, purchases, drawn, old_order, [])
  }
}

pub fn buy(row: Size, product: Size, packs: Amount) -> Purchase { Purchase { row, product, packs } }

pub fn draw(row: Size, product: Size, amount: Amount) -> Share { Share { row, product, amount } }

pub fn extra(row: Size, product: Size, packs: Amount) -> Purchase {
  Purchase { row, product, packs, is_extra: true }
}
