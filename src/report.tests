import ./fixtures { buy, draw, extra, lab_of, plan_of }

fn report_of(lab: Lab, purchases: List<Purchase>, shares: List<Share>? = none) -> Text {
  text(plan_of(lab, purchases, shares) else panic("the test's order is valid"), true)
}

test "each supplier gets one order, with one row for each product" {
  lab = lab_of(
    ["tips,96,,,,", "serum,1 L,,Gold,,", "tips,100,,,,"],
    ["A,S-1,serum,Plain,,500 mL,50,3,yes", "B,T-1,tips,,,96,4,1,", "A,T-9,tips,,,960,30,1,"],
    ["A,10,,,25", "B,9,15,,"],
  )

  expect report_of(lab, [buy(0, 1, 1), buy(1, 0, 2), buy(2, 1, 2), extra(0, 1, 1)]) == """
    Order from A
      Packs  SKU  Item              Pack     Each  Amount  Arrives     Notes
          2  S-1  serum (Plain)     500 mL  50.00  100.00  2027-01-10  chilled; in place of Gold
                  Shipping                          10.00
                  Chilled shipping                  25.00
                  Total                            135.00

    Order from B
      Packs  SKU  Item      Pack  Each  Amount  Arrives     Notes
          4  T-1  tips      96    4.00   16.00  2027-01-08  1 extra to reach free shipping
                  Shipping                0.00
                  Total                  16.00

    Comparison with the old rule (lowest unit price)
                           Old     New
      Suppliers              1       2
      Goods             160.00  116.00
      Shipping           10.00   10.00
      Chilled shipping   25.00   25.00
      Total             195.00  151.00
      Saving: 44.00

    """
}

test "an old order that misses a minimum is called invalid, and no saving is given" {
  lab = lab_of(["tips,1,,,,"], ["A,T,tips,,,1,4,0,"], ["A,0,,10,"])
  report = report_of(lab, [buy(0, 0, 1), extra(0, 0, 2)])
  expect report.contains("2 extra to reach the minimum order")
  expect report.ends_with("""
      Total             4.00  12.00
      The old order isn't valid, so it couldn't have been placed.
      It buys 4.00 from A, whose minimum is 10.00.

    """)
}

test "extra packs are only for free shipping if it saves something and takes more than the minimum" {
  for (terms, goal) in [
    ("A,9,12,4,", "free shipping"),
    ("A,9,12,4.01,", "the minimum order and free shipping"),
    ("A,5,12,10,", "the minimum order and free shipping"),
    ("A,5,13,10,", "the minimum order"),
    ("A,5,10,10,", "the minimum order"),
    ("A,0,12,10,", "the minimum order"),
  ] {
    lab = lab_of(["tips,1,,,,"], ["A,T,tips,,,1,4,0,"], [terms])
    report = report_of(lab, [buy(0, 0, 1), extra(0, 0, 2)])
    expect report.contains("2 extra to reach {goal}\n")
  }
}

test "each unavailable need is listed with its reason" {
  list = [
    "agar,1 g,,,,",
    "serum,1 L,,Silver,yes,",
    "serum,1 L,,,,sterile",
    "serum,1 kg,,,,",
    "serum,1 L,2027-01-09,,,",
  ]

  lab = lab_of(list, ["A,S,serum,Gold,,1 L,50,3,"], ["A,0,,,"])
  expect report_of(lab, []).starts_with("""
    Unavailable
      agar            1 g   not in the catalog
      serum (Silver)  1 L   nobody sells this product, and it has no substitute
      serum           1 L   not sold with these specs: sterile
      serum           1 kg  not sold by mass
      serum           1 L   can't arrive by 2027-01-09

    """)
}

test "a catalog's control characters don't reach the terminal" {
  lab = lab_of(["tips,1,,,,"], ["A\u{1b}[2J,T\u{1b}[2J,tips,,,1,4,0,"], ["A\u{1b}[2J,0,,10,"])
  expect not report_of(lab, [buy(0, 0, 3)]).contains("\u{1b}")
}

test "shares and what's left over come after the orders, and before what's unavailable" {
  lab = lab_of(
    [
      "serum,0.1 L,,,,,Al,",
      "agar,1 g,,,,,Bo,",
      "serum,1 mL,,Gold,,,C\u{1b},yes",
      "Serum,0.4 L,,Pure,,,,",
    ],
    ["A,S-0,serum,Basic,,1 L,30,3,", "A,S-1,serum,Plain,,500 mL,10,3,"],
    ["A,0,,50,"],
    is_sharing: true,
  )

  purchases: List<Purchase> = [buy(0, 1, 1), buy(2, 1, 1), extra(0, 0, 1)]
  shares: List<Share> = [draw(0, 1, 100_000_000), draw(2, 1, 500_000_000), draw(3, 1, 400_000_000)]
  expect report_of(lab, purchases, shares).starts_with("""
    Order from A
      Packs  SKU  Item           Pack     Each  Amount  Arrives     Notes
          1  S-0  serum (Basic)  1 L     30.00   30.00  2027-01-10  1 extra to reach the minimum order
          2  S-1  serum (Plain)  500 mL  10.00   20.00  2027-01-10  in place of Gold; in place of Pure
                  Shipping                        0.00
                  Total                          50.00

    Sharing out
      Line  Who  Item           Amount  Supplier  SKU  Notes
         2  Al   serum (Plain)  100 mL  A         S-1
         4  C\u{fffd}   serum (Plain)  500 mL  A         S-1  own pack; in place of Gold
         5       serum (Plain)  400 mL  A         S-1  in place of Pure

    Left over
      Item           Amount  Supplier  SKU
      serum (Basic)     1 L  A         S-0

    Unavailable
    """)
}
