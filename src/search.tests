import ./bill
import ./fixtures { buy, lab_of }
import ./lab { Need, Product }
import ./model { named }
import ./old_module

fn proposed(lab: Lab) -> List<Purchase> {
  proposal = propose(lab, old_module.shortlists(lab), 1_000_000)
  expect proposal.is_cheapest
  proposal.purchases.sorted_by(each => (each.row, each.product))
}

const two_needs: [Str; 2] = ["x,1,,,,", "y,1,,,,"]

test "dearer goods from one supplier beat six delivery charges" {
  var list = List<Text>(), catalog = List<Text>(), suppliers: List<Text> = ["All,15,,,"]
  for n in 0..6 {
    list.push("item {n},1,,,,")
    suppliers.push("Only {n},15,,,")
    catalog.push("Only {n},{n},item {n},,,1,20,0,")
    catalog.push("All,{n},item {n},,,1,22,0,")
  }

  lab = lab_of(list.map(row => row[..]), catalog.map(row => row[..]), suppliers.map(row => row[..]))
  expect bill.from_all(lab, old_module.order(lab, old_module.shortlists(lab))).total() == 21_000
  expect bill.from_all(lab, proposed(lab)).total() == 14_700
}

test "chilled products are gathered at one supplier" {
  catalog = ["A,x,x,,,1,20,0,yes", "B,x,x,,,1,25,0,yes", "B,y,y,,,1,20,0,yes"]
  expect proposed(lab_of(two_needs, catalog, ["A,0,,,30", "B,0,,,30"]))
    == [buy(0, 1, 1), buy(1, 2, 1)]
}

test "a supplier with a high minimum is avoided" {
  catalog = ["A,x,x,,,1,5,0,", "B,x,x,,,1,25,0,"]
  expect proposed(lab_of(["x,1,,,,"], catalog, ["A,0,,100,", "B,10,,,"])) == [buy(0, 1, 1)]
}

test "an item moves to a dearer supplier to earn free shipping" {
  catalog = ["A,x,x,,,1,90,0,", "A,y,y,,,1,22,0,", "B,y,y,,,1,20,0,"]
  expect proposed(lab_of(two_needs, catalog, ["A,15,100,,", "B,0,,,"]))
    == [buy(0, 0, 1), buy(1, 1, 1)]
}

// Only a split of 30 and 30 earns free shipping twice, and there are many splits to list first.
test "a search that's cut short at any point doesn't claim to have the cheapest order" {
  catalog = ["A,x,x,,,1,10,0,", "B,x,x,,,1,11,0,", "A,y,y,,,1,50,0,", "B,z,z,,,1,50,0,"]
  lab = lab_of(["x,60,,,,", "y,1,,,,", "z,1,,,,"], catalog, ["A,200,350,,", "B,200,380,,"])
  shortlists = old_module.shortlists(lab)
  for steps in 0..40_000 by 100 {
    proposal = propose(lab, shortlists, steps)
    if proposal.is_cheapest {
      expect bill.from_all(lab, proposal.purchases).total() == 73_000
    }
  }

  for memory_blocks in 0..1200 by 12 {
    proposal = propose(lab, shortlists, 1_000_000, memory_blocks)
    if proposal.is_cheapest {
      expect bill.from_all(lab, proposal.purchases).total() == 73_000
    }
  }

  expect bill.from_all(lab, proposed(lab)).total() == 73_000
}

// The first bound gives up on so many near ties, and so can't show that the list is too costly.
test "a list at ten billion that isn't refused still gets an exact order" {
  catalog = [
    "A,0,x,,,100000000,1000000,0,",
    "A,1,x,,,99999999,1000000,0,",
    "A,2,x,,,99999998,1000000,0,",
  ]

  lab = lab_of(["x,999999000000,,,,"], catalog, ["A,10,,,"])
  proposal = propose(lab, old_module.shortlists(lab), 100_000)
  expect proposal.purchases == [buy(0, 0, 10_000)]
  expect bill.from_all(lab, proposal.purchases).total() == 1_000_000_001_000
}

// A's round prices give a vast number of ways to just miss its minimum. B is 15.00 short of its
// own.
test "one supplier's hard minimum doesn't make another's be met with its dearest pack" {
  var list: List<Text> = ["tips,1,,,,", "antibody,1,,,,"]
  var catalog: List<Text> = ["B,T,tips,,,1,5,0,", "B,Y,antibody,,,1,480,0,"]
  for n, price in "4 11 3 6 3 9 9 9 12 8 5 3 9 2 8 19.99".words().list() {
    list.push("item {n},1,,,,")
    catalog.push("A,{n},item {n},,,1,{price},0,")
  }

  lab = lab_of(list.map(row => row[..]), catalog.map(row => row[..]), ["A,0,,250,", "B,0,,500,"])
  proposal = propose(lab, old_module.shortlists(lab), 1_000_000)
  expect bill.from_supplier(lab, proposal.purchases, 1).total() == 50_000
}

// Proposes an order for one chilled item at 1.00 from each of `count` suppliers, and totals it.
fn total_from_each_of(count: Size, terms: Str) -> Int {
  one = lab_of(["x,1,,,,"], ["A,x,x,,,1,1,0,yes"], ["A,{terms}"])
  lab = Lab {
    ..one,
    suppliers: List.filled(count, one.suppliers[0]),
    products: List.filled_by(count, at => Product {
      ..one.products[0],
      supplier: at,
      item: named(at),
    }),
    needs: List.filled_by(count, at => Need { ..one.needs[0], item: named(at) }),
  }

  shortlists = List.filled_by(count, at => Shortlist { products: [at], rejection: none })
  var by_supplier = List.filled(count, List<Purchase>())
  for purchase in propose(lab, shortlists, 1000).purchases {
    by_supplier[purchase.product].push(purchase)
  }

  List.filled_by(count, at => bill.from_supplier(lab, by_supplier[at], at).total()).sum()
}

test "cheap goods with vast fees don't overflow" {
  expect total_from_each_of(32_000, "10000000,,10000000,10000000") == 32_000 * 3_000_000_000
}

test "the highest fee of each kind is totaled exactly, from any number of suppliers" {
  count = each(9_999, 10_000, 50_000, 100_000)
  terms = each("9999999,,,", "0,,10000000,", "0,,,9999999", "10000000,10000000,,")
  expect total_from_each_of(count, terms) == count * 1_000_000_000
}
