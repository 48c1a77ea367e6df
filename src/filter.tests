import ./fixtures { lab_of }

fn lab_with(row: Str) -> Lab {
  catalog = [
    "A,0,serum,Gold,sterile; tested,1 L,30,3,",
    "A,1,water,Gold,sterile; tested,1 L,9,3,",
    "A,2,serum,Plain,tested,1 L,9,3,",
    "A,3,serum,Plain,tested; sterile,1 L,20,4,",
  ]

  lab_of([row], catalog, ["A,5,,,"])
}

fn confirms_products(products: List<Size>) -> Bool {
  confirms(lab_with("serum,1 L,,,,sterile; tested"), [Shortlist { products, rejection: none }])
}

test "a shortlist has each product that will do, once, and no other" {
  expect confirms_products([0, 3])
  wrong: List<List<Size>> = [[0], [3], [0, 0], [0, 1, 3], [0, 2, 3], [0, 3, 3], [0, 3, 4]]
  for products in wrong { expect not confirms_products(products) }
}

test "each need has a shortlist" { expect not confirms(lab_with("agar,1 g,,,,"), []) }

test "a need is only unavailable for the reason of the product that came closest" {
  cases: List<(Str, Rejection?)> = [
    ("agar,1 g,,,,", :other_item),
    ("serum,1 L,,Silver,yes,", :other_product),
    ("serum,1 L,,Plain,yes,sterile; dialyzed", :lacks_specs),
    ("serum,1 kg,,,,sterile", :other_dimension),
    ("serum,1 L,2027-01-10,Plain,yes,sterile", :too_late),
    ("serum,1 L,2027-01-11,Plain,yes,sterile", none),
  ]

  for (row, expected) in cases {
    for reason in Rejection.all {
      unavailable = Shortlist { products: [], rejection: reason }
      expect confirms(lab_with(row), [unavailable]) == (expected == reason)
    }
  }
}
