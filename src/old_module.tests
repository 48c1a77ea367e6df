import ./fixtures { lab_of }
import ./lab { Rejection }

fn lab_with(list: [Str]) -> Lab {
  catalog = [
    "A,T,tips,,,96,5,0,",
    "A,G,serum,Gold,sterile,500 mL,300,3,yes",
    "B,P,Serum,Plain,,1 L,400,10,yes",
  ]

  lab_of(list, catalog, ["A,10,,,", "B,10,,,"])
}

test "the filter passes the products that will do" {
  for (row, expected) in [
    ("SERUM,1 L,,,,", "[1, 2]"),
    ("serum,1 L,2027-01-17,Gold,no,", "[1, 2]"),
    ("serum,1 L,2027-01-16,,,", "[1]"),
    ("serum,1 L,,plain,yes,", "[2]"),
    ("serum,1 L,,,,Sterile", "[1]"),
    ("tips,1,2027-01-07,,,", "[0]"),
  ] {
    expect "{shortlists(lab_with([row]))[0].products}" == expected
  }
}

test "an unavailable need has the reason of the product that came closest" {
  for (row, expected) in [
    ("agar,1 g,,,,", Rejection.other_item),
    ("serum,1 L,,Silver,yes,", Rejection.other_product),
    ("serum,1 L,,Plain,yes,sterile", Rejection.lacks_specs),
    ("serum,1 kg,,,,", Rejection.other_dimension),
    ("serum,1 L,2027-01-16,Plain,yes,", Rejection.too_late),
    ("tips,1,2027-01-06,,,", Rejection.too_late),
  ] {
    expect shortlists(lab_with([row])) == [Shortlist { products: [], rejection: expected }]
  }
}

test "the old order has the lowest unit price for each need that can be met" {
  lab = lab_with(["agar,1 g,,,,", "serum,100 mL,,,,", "tips,97,,,,"])
  expect order(lab, shortlists(lab))
    == [Purchase { row: 1, product: 2, packs: 1 }, Purchase { row: 2, product: 0, packs: 2 }]
}
