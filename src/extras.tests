// A search that's cut short still mustn't waste money on extra packs. In these labs each item has
// one seller, so the extra packs are all that there is to choose.
import random { Rng }
import ./bill
import ./fixtures { buy, lab_of }
import ./lab { Lab }
import ./old_module
import ./search

// Many round prices and an odd one make a supplier's minimum hard to reach exactly.
fn one_seller_lab(edit rng: Rng) -> Lab {
  var list = List<Text>(), catalog = List<Text>(), suppliers = List<Text>()
  for supplier in 0..3 {
    suppliers.push("{supplier},{rng.below(40)},{rng.below(1000)},{rng.below(1000)},{rng.below(30)}")
    for n in 0..[2, 15][rng.below(2)] {
      price = "{2 + rng.below([10, 10, 10, 400][rng.below(4)])}.{if n == 0 { 99 } else { 0 }}"
      catalog.push("{supplier},{n},{list.size},,,1,{price},0,{rng.below(8) == 0}")
      list.push("{list.size},1,,,,")
    }
  }

  lab_of(list.map(row => row[..]), catalog.map(row => row[..]), suppliers.map(row => row[..]))
}

fn charge(lab: Lab, supplier: Size, steps: Int) -> Int {
  proposal = search.propose(lab, old_module.shortlists(lab), steps)
  bill.from_supplier(lab, proposal.purchases, supplier).total()
}

test "with any budget, extra packs of a single product wouldn't have cost less" (seed: u32) {
  var rng = random.new(seed)
  lab = one_seller_lab(edit rng)
  proposal = search.propose(lab, old_module.shortlists(lab), each(0, 200_000))
  needed = List.filled_by(lab.needs.size, at => buy(at, at, 1))
  for at, product in lab.products {
    terms = lab.suppliers[product.supplier]
    goods = bill.from_supplier(lab, needed, product.supplier).goods
    charged = bill.from_supplier(lab, proposal.purchases, product.supplier).total()
    for target in [terms.minimum, max(terms.minimum, terms.free_from else 0)] {
      var by_hand = copy needed
      by_hand[at].packs += max(target - goods, 0).ceil_div(product.price)
      expect charged <= bill.from_supplier(lab, by_hand, product.supplier).total()
    }
  }
}

test "with any budget, a supplier of two products charges what it would if it were alone" (
  seed: u32,
) {
  var rng = random.new(seed)
  lab = one_seller_lab(edit rng)
  steps = each(0, 200_000)
  for supplier in 0..lab.suppliers.size {
    items =
      lab.products.filter(product => product.supplier == supplier).map(product => product.item)
    if items.size > 2 { continue }
    alone = Lab { ..lab, needs: lab.needs.filter(need => items.has(need.item)) }
    expect charge(lab, supplier, steps) == charge(alone, supplier, 1_000_000)
  }
}
