// Checks how an order is shared out, on drawn labs and by example.
import random { Rng }
import ../fixtures { buy, draw, extra, lab_of }
import ../lab { Lab, Purchase, Share }
import ../model { named, will_do }
import ../old_module
import ../sharing
import ../bill
import ./tie_rules { expect_row_wins_ties, is_worse, random_order, tied_lab }
import ../pools
import ../search
import ./ties { SharedOrder }

// There are few items, so most rows have others to share with.
fn tied_sharing_lab(edit rng: Rng) -> Lab {
  var lab = tied_lab(edit rng)
  items = 1 + rng.below(3)
  for edit product in lab.products { product.item = named(rng.below(items)) }
  for edit need in lab.needs {
    need.item = named(rng.below(items))
    need.wants_own_pack = rng.below(5) == 0
  }

  lab
}

fn shared_out(lab: Lab, purchases: [Purchase]) -> SharedOrder {
  shortlists = old_module.shortlists(lab)
  ties.share_out(lab, shortlists, pools.find(lab, shortlists), purchases)
}

fn checked_order(lab: Lab, proposed: [Purchase]) -> SharedOrder {
  order = shared_out(lab, proposed)
  expect sharing.accepts(lab, old_module.shortlists(lab), order.purchases, order.shares)
  expect bill.from_all(lab, order.purchases).total() <= bill.from_all(lab, proposed).total()

  lines = order.shares.map(share => (share.row, share.product))
  expect lines.is_sorted() and Set.of(lines).size == lines.size
  order
}

fn is_substitute(lab: Lab, row: Size, product: Size) -> Bool {
  lab.needs[row].preference is :preferred(name) and name != lab.products[product].name
}

fn substitute_sum(lab: Lab, shares: [Share]) -> Int {
  shares.sum(share => if is_substitute(lab, share.row, share.product) { share.amount } else { 0 })
}

// Any other sharing out is made of chains, in which each row moves a unit to a product that the
// next one leaves. A chain either closes, or ends at a product that has some to spare.
fn expect_no_better_sharing(lab: Lab, order: SharedOrder) {
  // `least` is the lowest change in the sum that a chain to each product makes.
  var least = List.filled(lab.products.size, 0), has_fallen = true
  for _ in 0..=lab.products.size {
    has_fallen = false
    for share in order.shares {
      if lab.needs[share.row].wants_own_pack { continue }
      for at, product in lab.products {
        if not will_do(lab.needs[share.row], product) { continue }
        change = least[share.product]
          + substitute_sum(lab, [draw(share.row, at, 1)])
          - substitute_sum(lab, [draw(share.row, share.product, 1)])
        if change < least[at] { has_fallen = true }
        least[at] = min(least[at], change)
      }
    }
  }

  expect not has_fallen
  for at, amount in sharing.left_over(lab, order.purchases, order.shares) {
    expect amount == 0 or least[at] == 0
  }
}

fn expect_no_free_replacement(lab: Lab, order: SharedOrder, replaced: Purchase) {
  pooled = order.shares.filter(share => not lab.needs[share.row].wants_own_pack)
  moved = pooled.filter(share => share.product == replaced.product)
  for at, product in lab.products {
    if not moved.all(share => will_do(lab.needs[share.row], product)) { continue }
    after = moved.map(share => Share { ..share, product: at })
    if substitute_sum(lab, after) >= substitute_sum(lab, moved) { continue }

    size = product.pack.amount
    drawn = pooled.sum(share => if share.product == at { share.amount } else { 0 })
    in_open_pack = drawn.round_up(size) - drawn
    extras = order.purchases.filter(each => each.is_extra and each.product == at)
    for at_hand in [0, in_open_pack, in_open_pack + tie_rules.amount(lab, extras)] {
      lacking = moved.sum(share => share.amount) - at_hand
      var changed = order.purchases.filter(each => each != replaced)
      if lacking > 0 { changed.push(buy(replaced.row, at, lacking.ceil_div(size))) }
      expect is_worse(lab, changed, order.purchases)
    }
  }
}

fn expect_shared_out_well(lab: Lab, proposed: [Purchase]) {
  order = checked_order(lab, proposed)
  expect_no_better_sharing(lab, order)
  tie_rules.expect_shipping_wins_ties(lab, order.purchases)
  var sharers = Map<Text, List<Size>>()
  for row, need in lab.needs {
    if need.wants_own_pack {
      expect_row_wins_ties(lab, order.purchases, row)
      tie_rules.expect_row_keeps_its_product(lab, proposed, order.purchases, row)
    } else if order.shares.any(share => share.row == row) {
      sharers.get_or_insert(need.item.key, []).push(row)
    }
  }

  for _, rows in sharers {
    if rows is [only] { expect_row_wins_ties(lab, order.purchases, only) }
    packs = order.purchases.filter(each => rows.has(each.row) and not each.is_extra)
    for replaced in packs { expect_no_free_replacement(lab, order, replaced) }
  }

  // An item's only row counts both as one that shares and as one that doesn't.
  for least_rows in [1, 2] {
    rows = sharers.values().filter(same => same.size >= least_rows).flat_map(same => same)
    pooled = order.shares.filter(share => rows.has(share.row))
    tie_rules.expect_no_needless_wait(lab, order.purchases, pooled)
  }
}

fn searched(lab: Lab, steps: Int) -> List<Purchase> {
  shortlists = old_module.shortlists(lab)
  search.propose(lab, shortlists, steps, pools: pools.find(lab, shortlists)).purchases
}

test "with any budget, the search's order is shared out by the rules" (seed: u32) {
  var rng = random.new(seed)
  for _ in 0..20 {
    lab = tied_sharing_lab(edit rng)
    for steps in [0, 1000, 100_000_000] { expect_shared_out_well(lab, searched(lab, steps)) }
  }
}

test "any valid order that shares nothing is shared out by the rules" (seed: u32) {
  var rng = random.new(seed)
  for _ in 0..40 {
    var lab = tied_sharing_lab(edit rng)
    for edit terms in lab.suppliers { terms.minimum = rng.below(2) * rng.below(40) }
    expect_shared_out_well(lab, random_order(edit rng, lab))
  }
}

test "a shared order's extra packs for free shipping have to save something" (seed: u32) {
  var rng = random.new(seed)
  for _ in 0..20 {
    drawn = tied_sharing_lab(edit rng)
    lab = tie_rules.with_shipping_ties(edit rng, drawn)
    expect_shared_out_well(lab, searched(lab, 100_000_000))
    expect_shared_out_well(lab, random_order(edit rng, lab))
  }
}

test "an item's sharing rows never end up with more substitute between them" (seed: u32) {
  var rng = random.new(seed)
  for _ in 0..40 {
    lab = tied_sharing_lab(edit rng)
    before = random_order(edit rng, lab)
    shares = shared_out(lab, before).shares
    var gained = Map<Text, Int>()
    for row, need in lab.needs {
      if need.wants_own_pack or not shares.any(share => share.row == row) { continue }
      welcome = before.filter(
        each => tie_rules.is_for(each, row) and not is_substitute(lab, row, each.product)
      )
      had = max(need.wanted.amount - tie_rules.amount(lab, welcome), 0)
      has = substitute_sum(lab, shares.filter(share => share.row == row))
      gained.get_or_insert(need.item.key, 0) += has - had
    }

    expect gained.all((_, amount) => amount <= 0)
  }
}

test "amounts and prices of any size are shared out, unless the list is too costly" (seed: u32) {
  var rng = random.new(seed)
  for _ in 0..10 {
    var lab = tied_sharing_lab(edit rng)
    model.draw_wild_numbers(edit rng, edit lab)
    proposed = searched(lab, 200_000) catch search.TooCostly(_) {
      expect model.goods_without_mixing(lab, splits_packs: false) >= model.ten_billion
      continue
    }

    _ = checked_order(lab, proposed)
  }
}

test "packs that nobody opens go, unless a minimum takes them" {
  list = ["x,1,,,,", "x,1,,,,", "x,2,,,,"]
  apart = [buy(0, 0, 1), buy(1, 0, 1), buy(2, 0, 1)]
  expect shared_out(lab_of(list, ["A,0,x,,,5,10,0,"], ["A,0,,,"]), apart) == SharedOrder {
    purchases: [buy(0, 0, 1)],
    shares: [draw(0, 0, 1), draw(1, 0, 1), draw(2, 0, 2)],
  }

  expect shared_out(lab_of(list, ["A,0,x,,,5,10,0,"], ["A,0,,11,"]), apart).purchases
    == [buy(0, 0, 1), extra(0, 0, 1)]
}

test "rows that want more than an Int holds between them still share" {
  lab = lab_of(
    List.filled(20, "salt,600000 kg,,,,"[..]),
    ["A,0,salt,,,1000000 kg,1,0,"],
    ["A,0,,,"],
  )
  expect shared_out(lab, searched(lab, 100_000)).purchases == [buy(0, 0, 12)]
}

test "an extra pack is opened for a row that names it, even if it only meets part of the row" {
  catalog = ["A,0,Taq,Swift,,2,10,0,", "A,1,Taq,Cold,,2,70,0,"]
  lab = lab_of(["Taq,1,,,,", "Taq,3,,Cold,,"], catalog, ["A,0,,90,"])
  expect shared_out(lab, [buy(0, 0, 2), extra(0, 1, 1)]) == SharedOrder {
    purchases: [buy(0, 0, 1), buy(1, 1, 1), extra(0, 0, 1)],
    shares: [draw(0, 0, 1), draw(1, 0, 1), draw(1, 1, 2)],
  }
}

test "an item's only row also opens an extra pack of the product that it names" {
  catalog = ["A,0,Taq,Swift,,3,10,0,", "A,1,Taq,Cold,,2,70,0,"]
  lab = lab_of(["Taq,3,,Cold,,"], catalog, ["A,0,,80,"])
  expect shared_out(lab, [buy(0, 0, 1), extra(0, 1, 1)]).shares == [draw(0, 0, 1), draw(0, 1, 2)]
}

test "when rows name different products of one pack, the larger amount wins the tie" {
  catalog = ["A,0,Taq,Swift,,9,10,0,", "A,1,Taq,Cold,,9,10,0,"]
  lab = lab_of(["Taq,2,,Swift,,", "Taq,2,,Swift,,", "Taq,5,,Cold,,"], catalog, ["A,0,,,"])
  expect shared_out(lab, [buy(0, each(0, 1), 1)]).purchases == [buy(0, 1, 1)]
}

test "a row's own pack isn't taken for another row that names it" {
  catalog = ["A,0,Taq,Swift,,9,10,0,", "A,1,Taq,Cold,,9,70,0,"]
  lab = lab_of(["Taq,1,,,,,,yes", "Taq,1,,Cold,,,,"], catalog, ["A,0,,80,"], is_sharing: true)
  expect shared_out(lab, [buy(0, 1, 1), buy(1, 0, 1)]).shares == [draw(0, 1, 9), draw(1, 0, 1)]
}

test "rows still share a line that they've just moved to, which was another row's own" {
  list = ["x,1,,,,,,", "x,3,,,,,,", "x,1,,,,,,yes"]
  catalog = ["A,0,x,,,4,10,9,", "A,1,x,,,4,5,5,", "B,2,x,,,1,1,1,"]
  lab = lab_of(list, catalog, ["A,20,,,", "B,20,,,"], is_sharing: true)
  expect checked_order(lab, [buy(0, 0, 1), buy(2, 1, 1)]).purchases == [buy(0, 2, 4), buy(2, 2, 1)]
}
