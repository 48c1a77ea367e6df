import ./bill
import ./fixtures { buy, lab_of }
import ./old_module

fn proposed(lab: Lab) -> List<Purchase> {
  propose(lab, old_module.shortlists(lab), 1_000_000).sorted_by(each => (each.need, each.product))
}

const two_needs: [Str; 2] = ["x,1,,,,", "y,1,,,,"]

test "dearer goods from one supplier beat six delivery charges" {
  var list = List<Text>(), catalog = List<Text>(), suppliers: List<Text> = ["All,15,,,"]
  for n in 0..6 {
    list.push("item {n},1,,,,")
    suppliers.push("Only {n},15,,,")
    catalog.push("Only {n},{n},item {n},,,1,20,0,")
    catalog.push("All,{n},item {n},,,1,22,0,")
  }

  lab = lab_of(list.map(row => row[..]), catalog.map(row => row[..]), suppliers.map(row => row[..]))
  expect bill.from_all(lab, old_module.order(lab)).total() == 21_000
  expect bill.from_all(lab, proposed(lab)).total() == 14_700
}

test "chilled products are gathered at one supplier" {
  catalog = ["A,x,x,,,1,20,0,yes", "B,x,x,,,1,25,0,yes", "B,y,y,,,1,20,0,yes"]
  expect proposed(lab_of(two_needs, catalog, ["A,0,,,30", "B,0,,,30"]))
    == [buy(0, 1, 1), buy(1, 2, 1)]
}

test "a supplier with a high minimum is avoided" {
  catalog = ["A,x,x,,,1,5,0,", "B,x,x,,,1,25,0,"]
  expect proposed(lab_of(["x,1,,,,"], catalog, ["A,0,,100,", "B,10,,,"])) == [buy(0, 1, 1)]
}
