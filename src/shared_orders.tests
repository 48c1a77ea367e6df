// Checks how an order is shared out, on drawn labs and by example.
import random { Rng }
import ./fixtures { buy, draw, extra, lab_of }
import ./lab { Lab, Purchase }
import ./model { count, named, wild }
import ./old_module
import ./sharing
import ./bill
import ./tie_rules { random_order, tied_lab }
import ./pools
import ./search
import ./ties { SharedOrder }

// There are few items, so most rows have others to share with.
fn sharing_lab(edit rng: Rng) -> Lab {
  var lab = tied_lab(edit rng)
  items = 1 + rng.below(3)
  for edit product in lab.products { product.item = named(rng.below(items)) }
  for edit need in lab.needs {
    need.item = named(rng.below(items))
    need.wants_own_pack = rng.below(5) == 0
  }

  lab
}

fn shared_out(lab: Lab, purchases: [Purchase]) -> SharedOrder {
  shortlists = old_module.shortlists(lab)
  ties.share_out(lab, shortlists, pools.find(lab, shortlists), purchases)
}

fn expect_shared_out_well(lab: Lab, proposed: [Purchase]) {
  order = shared_out(lab, proposed)
  expect sharing.accepts(lab, old_module.shortlists(lab), order.purchases, order.shares)
  expect bill.from_all(lab, order.purchases).total() <= bill.from_all(lab, proposed).total()

  lines = order.shares.map(share => (share.need, share.product))
  expect lines.is_sorted() and Set.of(lines).size == lines.size
}

fn searched(lab: Lab, steps: Int) -> List<Purchase> {
  shortlists = old_module.shortlists(lab)
  search.propose(lab, shortlists, steps, sharing: pools.find(lab, shortlists)).purchases
}

test "with any budget, the search's order is shared out by the rules" (seed: u32) {
  var rng = random.new(seed)
  for _ in 0..20 {
    lab = sharing_lab(edit rng)
    for steps in [0, 1000, 100_000_000] { expect_shared_out_well(lab, searched(lab, steps)) }
  }
}

test "any valid order that shares nothing is shared out by the rules" (seed: u32) {
  var rng = random.new(seed)
  for _ in 0..40 {
    var lab = sharing_lab(edit rng)
    for edit terms in lab.suppliers { terms.minimum = rng.below(2) * rng.below(40) }
    expect_shared_out_well(lab, random_order(edit rng, lab))
  }
}

test "amounts and prices of any size are shared out, unless the list is too costly" (seed: u32) {
  var rng = random.new(seed)
  most_cents = 1_000_000_000
  most_amount = 1_000_000_000_000_000_000
  for _ in 0..10 {
    var lab = sharing_lab(edit rng)
    for edit terms in lab.suppliers {
      terms.shipping = wild(edit rng, most_cents)
      terms.free_from = wild(edit rng, most_cents)
      terms.minimum = wild(edit rng, most_cents)
    }

    for edit product in lab.products {
      product.price = wild(edit rng, most_cents)
      product.pack = count(wild(edit rng, most_amount))
    }

    for edit need in lab.needs { need.wanted = count(wild(edit rng, most_amount)) }
    proposed = searched(lab, 200_000) catch search.TooCostly(_) {
      expect model.goods_without_mixing(lab, splits_packs: false) >= model.ten_billion
      continue
    }

    expect_shared_out_well(lab, proposed)
  }
}

test "packs that nobody opens go, unless a minimum takes them" {
  list = ["x,1,,,,", "x,1,,,,", "x,2,,,,"]
  apart = [buy(0, 0, 1), buy(1, 0, 1), buy(2, 0, 1)]
  expect shared_out(lab_of(list, ["A,0,x,,,5,10,0,"], ["A,0,,,"]), apart) == SharedOrder {
    purchases: [buy(0, 0, 1)],
    shares: [draw(0, 0, 1), draw(1, 0, 1), draw(2, 0, 2)],
  }

  expect shared_out(lab_of(list, ["A,0,x,,,5,10,0,"], ["A,0,,11,"]), apart).purchases
    == [buy(0, 0, 1), extra(0, 0, 1)]
}

test "rows that want more than an Int holds between them still share" {
  lab = lab_of(
    List.filled(20, "salt,600000 kg,,,,"[..]),
    ["A,0,salt,,,1000000 kg,1,0,"],
    ["A,0,,,"],
  )
  expect shared_out(lab, searched(lab, 100_000)).purchases == [buy(0, 0, 12)]
}
