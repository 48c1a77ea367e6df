import ./fixtures { buy, lab_of }
import ./old_module

// Of the tips, product 0 is dearer by the unit, 1 and 2 tie, and 3 is cheaper but late.
fn is_confirmed(purchases: [Purchase]) -> Bool {
  catalog = [
    "A,0,tips,,,10,2,0,",
    "A,1,tips,,,100,10,0,",
    "A,2,tips,,,200,20,0,",
    "A,3,tips,,,100,1,9,",
    "A,4,gloves,,,50,5,0,",
  ]

  lab = lab_of(["tips,200,2027-01-10,,,", "agar,1 g,,,,", "gloves,51,,,,"], catalog, ["A,5,,,"])
  confirms(lab, old_module.shortlists(lab), purchases)
}

const tips = Purchase { row: 0, product: 1, packs: 2 }
const gloves = Purchase { row: 2, product: 4, packs: 2 }

test "the old order has one purchase for each need that can be met" {
  expect is_confirmed([tips, gloves])
  expect not is_confirmed([tips])
  expect not is_confirmed([tips, tips])
  expect not is_confirmed([tips, gloves, each(gloves, buy(1, 4, 1), buy(3, 4, 1))])
}

test "the old order has just enough packs" {
  expect not is_confirmed([buy(0, 1, each(1, 3)), gloves])
  expect not is_confirmed([tips, buy(2, 4, each(1, 3))])
}

test "the old order has the first acceptable product at the lowest unit price" {
  expect not is_confirmed([each(buy(0, 0, 20), buy(0, 2, 1), buy(0, 3, 2), buy(0, 5, 1)), gloves])
}
