import ./fixtures { buy, lab_of }

fn sample() -> Lab {
  catalog = [
    "A,1,tips,,,1,0.01,0,",
    "A,2,enzyme,,,1,60,0,yes",
    "A,3,serum,,,1,70,0,yes",
    "B,1,tips,,,1,500,0,",
  ]

  lab_of([], catalog, ["A,12,100,,30", "B,7,,,99"])
}

test "shipping is free from the threshold, and not a cent below it" {
  expect from_all(sample(), [buy(0, 0, 9999)]) == Bill { goods: 9999, shipping: 1200, chilled: 0 }
  expect from_all(sample(), [buy(0, 0, 10_000)]) == Bill { goods: 10_000, shipping: 0, chilled: 0 }
}

test "chilled shipping is charged once, even when shipping is free" {
  expect from_all(sample(), [buy(0, 1, 2), buy(1, 2, 1)])
    == Bill { goods: 19_000, shipping: 0, chilled: 3000 }
}

test "each supplier counts only its own goods" {
  purchases = [buy(0, 1, 1), buy(1, 3, 1)]
  expect from_supplier(sample(), purchases, 1) == Bill { goods: 50_000, shipping: 700, chilled: 0 }
  expect from_all(sample(), purchases) == Bill { goods: 56_000, shipping: 1900, chilled: 3000 }
}

test "an empty order costs nothing" { expect from_all(sample(), []).total() == 0 }
