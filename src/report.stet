// Writes a plan as text: one order for each supplier, how any shared packs are divided, what's
// unavailable, and the comparison.
import printf
import time
import unicode { Align }
import ./bill { Bill }
import ./holding { Delivery }
import ./lab { Lab, Name, Need, Product, Purchase, Rejection, Share, Supplier }
import ./plan { Plan }
import ./sharing
import ./units
import ./validity

type Money = Decimal(2)

const cut_short =
  "The search was cut short, so there may be a cheaper order. Try a higher --effort.\n"

pub fn text(plan: Plan, is_cheapest: Bool, is_together: Bool = false) -> Text {
  var sections = List<Text>()
  for supplier in suppliers_used(plan.lab, plan.purchases) {
    sections.push(order(plan, supplier, is_together))
  }

  if plan.shares is some(shares) {
    if not shares.is_empty() { sections.push(sharing_out(plan.lab, shares)) }
    left = sharing.left_over(plan.lab, plan.purchases, shares)
    if left.any(amount => amount > 0) { sections.push(left_over(plan.lab, left)) }
  }

  if plan.shortlists.any(each => each.rejection is not none) { sections.push(unavailable(plan)) }
  sections.push(comparison(plan))
  if not is_cheapest { sections.push(cut_short) }
  sections.join("\n")
}

fn suppliers_used(lab: Lab, purchases: [Purchase]) -> List<Size> {
  var suppliers = purchases.map(purchase => lab.products[purchase.product].supplier).sorted()
  suppliers.dedup()
  suppliers
}

fn order(plan: Plan, supplier: Size, is_together: Bool) -> Text {
  lab = plan.lab
  terms = lab.suppliers[supplier]
  charges = bill.from_supplier(lab, plan.purchases, supplier)
  needed = bill.from_supplier(lab, plan.purchases.filter(each => not each.is_extra), supplier)
  goal = goal_of_extras(terms, needed, charges)

  // A product has one row, even if it's bought for several needs.
  var by_product = Map<Size, List<Purchase>>()
  for purchase in plan.purchases.sorted_by(each => (each.row, each.product)) {
    if lab.products[purchase.product].supplier != supplier { continue }
    by_product.get_or_insert(purchase.product, []).push(purchase)
  }

  var rows: List<List<Text>> = [
    ["Packs", "SKU", "Item", "Pack", "Each", "Amount", "Arrives", "Notes"],
  ]
  for position, purchases in by_product {
    users = match plan.shares {
      none => purchases.filter(each => not each.is_extra).map(each => each.row)
      some(shares) => shares.filter(each => each.product == position).map(each => each.row)
    }

    delivery = if is_together {
      holding.delivery(plan, position)
    } else {
      Delivery { arrives: lab.products[position].arrives }
    }

    rows.push(product_row(lab, position, purchases, users, goal, delivery))
  }

  rows.push(total_row("Shipping", charges.shipping))
  if charges.chilled > 0 { rows.push(total_row("Chilled shipping", charges.chilled)) }
  rows.push(total_row("Total", charges.total()))
  "Order from {safe(terms.name.text)}\n"
    + indented_table(rows, [:right, :left, :left, :left, :right, :right])
}

// What a supplier's extra packs achieve, given its bill without them and with them.
fn goal_of_extras(terms: Supplier, needed: Bill, charges: Bill) -> Text {
  if needed.goods >= terms.minimum { return "free shipping" }
  earns_free_shipping = charges.shipping < terms.shipping
    and terms.free_from is some(threshold)
    and threshold > terms.minimum
  if earns_free_shipping { "the minimum order and free shipping" } else { "the minimum order" }
}

// `users` are the rows that get some of the product.
fn product_row(
  lab: Lab,
  position: Size,
  purchases: [Purchase],
  users: [Size],
  goal: Str,
  delivery: Delivery,
) -> List<Text> {
  product = lab.products[position]
  packs = purchases.sum(purchase => purchase.packs)
  extra = purchases.sum(purchase => if purchase.is_extra { purchase.packs } else { 0 })
  var notes = List<Text>()
  if product.is_chilled { notes.push("chilled") }
  for row in users {
    if lab.needs[row].replaced_by(product) is some(name) {
      notes.push_unique("in place of {name.text}")
    }
  }

  if extra > 0 { notes.push("{extra} extra to reach {goal}") }
  if delivery.is_sent_ahead { notes.push("sent ahead to arrive in time") }
  days_held = time.days_between(product.arrives, delivery.arrives)
  if days_held > 0 {
    notes.push(if days_held == 1 { "held 1 day" } else { "held {days_held} days" })
  }

  [
    "{packs}",
    product.sku,
    described(product.item, product.name.text),
    product.pack_text,
    money(product.price),
    money(packs * product.price),
    "{delivery.arrives}",
    notes.join("; "),
  ]
}

fn total_row(label: Str, cents: Int) -> List<Text> { ["", "", label, "", "", money(cents)] }

fn sharing_out(lab: Lab, shares: [Share]) -> Text {
  var rows: List<List<Text>> = [["Line", "Who", "Item", "Amount", "Supplier", "SKU", "Notes"]]
  for share in shares {
    need = lab.needs[share.row]
    product = lab.products[share.product]
    var notes = List<Text>()
    if need.wants_own_pack { notes.push("own pack") }
    if need.replaced_by(product) is some(name) { notes.push("in place of {name.text}") }

    var cells: List<Text> = ["{need.line}", need.who]
    cells.append(portion(lab, product, share.amount))
    cells.push(notes.join("; "))
    rows.push(cells)
  }

  "Sharing out\n" + indented_table(rows, [:right, :left, :left, :right])
}

// `amounts` is by product.
fn left_over(lab: Lab, amounts: [i128]) -> Text {
  var rows: List<List<Text>> = [["Item", "Amount", "Supplier", "SKU"]]
  for at, product in lab.products {
    if amounts[at] > 0 { rows.push(portion(lab, product, amounts[at])) }
  }

  "Left over\n" + indented_table(rows, [:left, :right])
}

fn portion(lab: Lab, product: Product, amount: i128) -> List<Text> {
  [
    described(product.item, product.name.text),
    units.text(amount, product.pack.dimension),
    lab.suppliers[product.supplier].name.text,
    product.sku,
  ]
}

fn unavailable(plan: Plan) -> Text {
  var rows = List<List<Text>>()
  for at, need in plan.lab.needs {
    rejection = plan.shortlists[at].rejection else continue
    product = if need.preference is :no_substitute(name) { name.text } else { "" }
    rows.push([described(need.item, product), need.wanted_text, reason(need, rejection)])
  }

  "Unavailable\n" + indented_table(rows, [])
}

fn reason(need: Need, rejection: Rejection) -> Text {
  match rejection {
    :other_item => "not in the catalog"
    :other_product => "nobody sells this product, and it has no substitute"
    :lacks_specs => "not sold with these specs: {need.specs.join("; ")}"
    :other_dimension => "not sold by {need.wanted.dimension}"
    :too_late => "can't arrive by {need.deadline else panic("only a deadline makes it late")}"
  }
}

fn comparison(plan: Plan) -> Text {
  lab = plan.lab
  before = bill.from_all(lab, plan.old_purchases)
  after = bill.from_all(lab, plan.purchases)
  old_suppliers = suppliers_used(lab, plan.old_purchases)
  rows: List<List<Text>> = [
    ["", "Old", "New"],
    ["Suppliers", "{old_suppliers.size}", "{suppliers_used(lab, plan.purchases).size}"],
    ["Goods", money(before.goods), money(after.goods)],
    ["Shipping", money(before.shipping), money(after.shipping)],
    ["Chilled shipping", money(before.chilled), money(after.chilled)],
    ["Total", money(before.total()), money(after.total())],
  ]

  var out = "Comparison with the old rule (lowest unit price)\n"
  out.add(indented_table(rows, [:left, :right, :right]))
  if plan.is_old_valid {
    return out + "  Saving: {money(before.total() - after.total())}\n"
  }

  out.add("  The old order isn't valid, so it couldn't have been placed.\n")
  for supplier in old_suppliers {
    if not validity.misses_minimum(lab, plan.old_purchases, supplier) { continue }
    terms = lab.suppliers[supplier]
    goods = bill.from_supplier(lab, plan.old_purchases, supplier).goods
    out.add("  It buys {money(goods)} from {safe(terms.name.text)}, ")
    out.add("whose minimum is {money(terms.minimum)}.\n")
  }

  out
}

fn described(item: Name, product: Str) -> Text {
  if product.is_empty() { item.text } else { "{item.text} ({product})" }
}

fn indented_table(rows: [List<Text>], alignments: [Align]) -> Text {
  unicode.format_table(rows, alignments).lines().map(line => "  {line.trim_end()}\n").join("")
}

fn money(cents: Int) -> Text { Money.units(cents).text() }

fn safe(name: Str) -> Text { printf.replace_control_chars(name) }
