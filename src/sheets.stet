// Reads the three CSV files. Every column has to be there, even if its cells are empty, since a
// misspelled no_substitute heading would otherwise allow every swap. Only the list's two columns
// about sharing may be left out, and own_pack only if no other heading could be meant for it.
import csv
import time { Date }
import unicode
import ./lab { Cents, Lab, Name, Need, Preference, Price, Product, Quantity, Supplier }
import ./old_module { OldModule }

pub type Sheet = list | catalog | suppliers
pub data BadSheet { sheet: Sheet, message: Text }

type BadCell { column: Text, reason: Text }
type Money = Decimal(2)

data SupplierRow {
  supplier: Text,
  shipping: Money,
  free_from: Money?,
  minimum_order: Money?,
  chilled_shipping: Money?,
}

data ProductRow {
  supplier: Text,
  sku: Text,
  item: Text,
  product: Text,
  specs: Text,
  pack: Text,
  price: Money,
  lead_days: Size,
  chilled: Bool?,
}

data NeedRow {
  item: Text,
  amount: Text,
  needed_by: Date?,
  product: Text,
  no_substitute: Bool?,
  specs: Text,
}

data SharingCells { who: Text = "", own_pack: Bool? = none }

SupplierRow is csv.Csv
ProductRow is csv.Csv
NeedRow is csv.Csv
SharingCells is csv.Csv

pub fn read_lab(
  list: Str,
  catalog: Str,
  suppliers: Str,
  ordered_on: Date,
  is_sharing: Bool = false,
) -> Lab {
  // No row is lost once it's converted, even if it repeats another.
  claim if succeeds { result.needs.size == NeedRow.to_need.calls.size }

  var lab = Lab { ordered_on, suppliers: [], products: [], needs: [] }
  var positions = Map<Text, Size>(), skus = Set<(Size, Text)>()
  each_row<SupplierRow>(:suppliers, suppliers, (row, _) => {
    supplier = row.to_supplier()
    if positions.has(supplier.name.key) { fail bad_cell("supplier", "is listed twice") }
    positions[supplier.name.key] = lab.suppliers.size
    lab.suppliers.push(supplier)
  })

  each_row<ProductRow>(:catalog, catalog, (row, _) => {
    supplier = positions.get(name(row.supplier).key)
      else fail bad_cell("supplier", "isn't in the suppliers file")
    product = row.to_product(supplier, ordered_on)
    if not skus.add((supplier, product.sku)) { fail bad_cell("sku", "is listed twice") }
    lab.products.push(product)
  })

  each_row<NeedRow>(:list, list, (row, reader) => {
    options = csv.RecordOptions { trim_cells: true, allow_missing: ["who", "own_pack"] }
    cells = if is_sharing { reader.decode<SharingCells>(options) } else { SharingCells {} }
    lab.needs.push(row.to_need(reader.line, cells))
  })

  if is_sharing { refuse_misspelled_own_pack(list) }
  refuse_unclear_products(lab)
  lab
}

fn column_name(heading: Str) -> Text { heading.trim().lower_ascii() }

// If a list lacks own_pack, any heading that isn't known may have been meant for it.
fn refuse_misspelled_own_pack(list: Str) {
  reader = csv.named_reader(list, ',') catch _ { panic("the list has been read once") }
  if reader.names.any(heading => column_name(heading) == "own_pack") { return }

  known = csv.column_names<NeedRow>() + csv.column_names<SharingCells>()
  unknown = reader.names.filter(heading => {
    not unicode.trim(heading).is_empty() and not known.has(column_name(heading))
  })

  quoted = unknown.map(heading => "\"{heading}\"").join(", ")
  problem = match unknown.size {
    0 => return
    1 => "the heading {quoted} isn't known. Correct it"
    else => "the headings {quoted} aren't known. Correct them"
  }

  fail BadSheet { sheet: :list, message: "{problem}, or add an own_pack column" }
}

// Names match whatever their case, but Gapdh is a mouse's gene and GAPDH is a human's. A row that
// insists on one mustn't get whichever is cheaper.
fn refuse_unclear_products(lab: Lab) {
  var spellings = Map<(Text, Text), Set<Text>>()  // by the keys of an item and a product
  for need in lab.needs {
    :no_substitute(product) = need.preference else continue
    spellings[(need.item.key, product.key)] = Set()
  }

  for product in lab.products {
    if edit spellings.get((product.item.key, product.name.key)) is some(found) {
      found.add(product.name.text)
    }
  }

  for need in lab.needs {
    :no_substitute(product) = need.preference else continue
    found = spellings.swap_remove((need.item.key, product.key)) else continue  // Once is enough.
    if Map.of(found.keys(), text => (capitalization(text), text)).values() is [one, other, ..] {
      fail BadSheet {
        sheet: :list,
        message: "line {need.line}: product: has no substitute, "
          + "but the catalog has both \"{one}\" and \"{other}\". "
          + "Spell them alike if they're one product, or else give them different names",
      }
    }
  }
}

// Like a name's key, but it keeps the capitals. Small letters are still folded, so that the micro
// sign is the Greek mu.
fn capitalization(text: Str) -> Text {
  unicode.nfd(single_spaced(text)).chars
    .map(c => if unicode.is_lower(c) { unicode.fold_full("{c}") } else { "{c}" })
    .join("")
}

fn each_row<Row: csv.Csv + Owned>(
  sheet: Sheet,
  text: Str,
  add: fn(Row, csv.Reader) fails BadCell | csv.RecordError,
) {
  options = csv.RecordOptions { trim_cells: true }
  {
    var reader = csv.named_reader(text, ',')
    reader.rename_columns(heading => column_name(heading))
    for column in csv.column_names<Row>() {
      if not reader.names.has(column) {
        fail BadSheet { sheet, message: "the first row lacks the heading {column}" }
      }
    }

    while reader.next() {
      if reader.row.all(cell => cell.is_blank()) { continue }
      add(reader.decode<Row>(options), reader) catch BadCell(cell) {
        fail BadSheet { sheet, message: "line {reader.line}: {cell.column}: {cell.reason}" }
      }
    }
  } catch e {
    fail match e {
      BadSheet(bad) => bad
      csv.ParseError(error) => BadSheet { sheet, message: "{error}" }
      csv.RecordError(error) => BadSheet { sheet, message: "{error}" }
    }
  }
}

fn SupplierRow.to_supplier(self) -> Supplier {
  // Every bill relies on these, and none could tell that two had been mixed up.
  claim if succeeds {
    result.shipping == @shipping.units
      and result.free_from == @free_from?.units
      and result.minimum == (@minimum_order?.units else 0)
      and result.chilled_fee == (@chilled_shipping?.units else 0)
  }

  Supplier {
    name: required_name("supplier", @supplier),
    shipping: cents("shipping", @shipping),
    free_from: if @free_from is some(money) { cents("free_from", money) } else { none },
    minimum: cents("minimum_order", @minimum_order else 0),
    chilled_fee: cents("chilled_shipping", @chilled_shipping else 0),
  }
}

fn ProductRow.to_product(self, supplier: Size, ordered_on: Date) -> Product {
  claim if succeeds {
    time.days_between(ordered_on, result.arrives) == @lead_days
      and result.price == @price.units
      and result.is_chilled == (@chilled == true)
      and result.name == name(@product)
  }

  // Catalogs write 0 for "ask for a quote", which mustn't be taken for the best price.
  price = Price.of(cents("price", @price)) else fail bad_cell("price", "can't be zero")
  arrives = ordered_on.plus_days(@lead_days) else fail bad_cell("lead_days", "is too large")
  Product {
    supplier,
    sku: required_name("sku", @sku).text,
    item: required_name("item", @item),
    name: name(@product),
    specs: spec_keys(@specs),
    pack: quantity("pack", @pack),
    pack_text: @pack,
    price,
    arrives,
    is_chilled: @chilled else false,
  }
}

fn NeedRow.to_need(self, line: Size, cells: SharingCells) -> Need {
  // Every later check relies on these, and none could tell that one had been lost.
  claim if succeeds { result.deadline == @needed_by }
  claim if succeeds { result.wants_own_pack == (cells.own_pack == true) }
  claim if succeeds {
    (result.preference is :no_substitute(_)) == (@no_substitute == true)
  }

  claim if succeeds {
    if result.preference is :no_substitute(insisted) { insisted == name(@product) }
  }

  product = name(@product)
  preference: Preference = match (product.key.is_empty(), @no_substitute else false) {
    (true, true) => fail bad_cell("product", "has to be given if there's no substitute")
    (true, false) => :any_product
    (false, true) => :no_substitute(product)
    (false, false) => :preferred(product)
  }

  Need {
    item: required_name("item", @item),
    wanted: quantity("amount", @amount),
    wanted_text: @amount,
    deadline: @needed_by,
    preference,
    specs: spec_keys(@specs),
    line,
    who: unicode.trim(cells.who),
    wants_own_pack: cells.own_pack else false,
  }
}

fn bad_cell(column: Str, reason: Str) -> BadCell { BadCell { column, reason } }

fn name(cell: Str) -> Name {
  Name { text: unicode.trim(cell), key: unicode.name_key(single_spaced(cell)) }
}

fn single_spaced(text: Str) -> Text { unicode.words(text).join(" ") }

fn required_name(column: Str, cell: Str) -> Name {
  typed = name(cell)
  if typed.key.is_empty() { fail bad_cell(column, "can't be blank") }
  typed
}

fn spec_keys(cell: Str) -> List<Text> {
  cell.split(';').map(each => name(each).key).filter(key => not key.is_empty())
}

fn cents(column: Str, money: Money) -> Cents {
  Cents.of(money.units) else fail bad_cell(column, "must be from 0 to 10,000,000")
}

fn quantity(column: Str, cell: Str) -> Quantity {
  OldModule.convert(cell) catch e { fail bad_cell(column, e.reason) }
}
