// Builds labs for tests, from CSV rows that have no header.
import time { Date }
import ./lab { Amount, Lab, Purchase, Share }
import ./sheets

pub const list_header = "item,amount,needed_by,product,no_substitute,specs\n"
pub const who_header = "item,amount,needed_by,product,no_substitute,specs,who\n"
pub const sharing_header = "item,amount,needed_by,product,no_substitute,specs,who,own_pack\n"
pub const catalog_header = "supplier,sku,item,product,specs,pack,price,lead_days,chilled\n"
pub const suppliers_header = "supplier,shipping,free_from,minimum_order,chilled_shipping\n"

pub fn january(day: Int) -> Date { Date.of(2027, 1, day) else panic("that's not in January") }

// The order is placed on January 7.
pub fn lab_of(list: [Str], catalog: [Str], suppliers: [Str]) -> Lab {
  sheets.read_lab(
    list_header + list.join("\n"),
    catalog_header + catalog.join("\n"),
    suppliers_header + suppliers.join("\n"),
    january(7),
  )
}

// The list's rows end with who and own_pack.
pub fn sharing_lab_of(list: [Str], catalog: [Str], suppliers: [Str]) -> Lab {
  sheets.read_lab(
    sharing_header + list.join("\n"),
    catalog_header + catalog.join("\n"),
    suppliers_header + suppliers.join("\n"),
    january(7),
    is_sharing: true,
  )
}

pub fn buy(need: Size, product: Size, packs: Amount) -> Purchase {
  Purchase { need, product, packs }
}

pub fn draw(need: Size, product: Size, amount: Amount) -> Share { Share { need, product, amount } }

pub fn extra(need: Size, product: Size, packs: Amount) -> Purchase {
  Purchase { need, product, packs, is_extra: true }
}
