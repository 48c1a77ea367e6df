// Runs the command on labs with ties: for named products, then sooner entries, then paid shipping.
import server/scenarios { CommandResult }
import ./fixtures { who_header }
import ./main { Files, run_on }

const prefers_cold_taq = "Taq,500 U,,ColdTaq,no,"

test "my product wins a tie on price, and loses by a cent" with scenarios {
  files = Files {
    list: [prefers_cold_taq],
    catalog: ["Fenn,F-1,Taq,SwiftTaq,,500 U,80.00,2,", "Fenn,F-2,Taq,ColdTaq,,500 U,80.00,2,"],
    suppliers: ["Fenn,10.00,,,"],
  }

  options = each("", "--effort 0")
  tied = run_on(files, options)
  expect tied.exit_code == 0 and tied.stdout.starts_with("""
    Order from Fenn
      Packs  SKU  Item           Pack    Each  Amount  Arrives     Notes
          1  F-2  Taq (ColdTaq)  500 U  80.00   80.00  2027-01-09
                  Shipping                      10.00
                  Total                         90.00

    """)

  catalog: List<Text> = ["Fenn,F-1,Taq,SwiftTaq,,500 U,79.99,2,", files.catalog[1]]
  lost = run_on(Files { ..files, catalog }, options)
  expect lost.exit_code == 0 and lost.stdout.starts_with("""
    Order from Fenn
      Packs  SKU  Item            Pack    Each  Amount  Arrives     Notes
          1  F-1  Taq (SwiftTaq)  500 U  79.99   79.99  2027-01-09  in place of ColdTaq
                  Shipping                       10.00
                  Total                          89.99

    """)
}

test "my product wins a tie from another supplier, and the old rule's column stays" with scenarios {
  files = Files {
    list: [prefers_cold_taq],
    catalog: ["Fenn,F-1,Taq,SwiftTaq,,500 U,75.00,2,", "Polar,P-1,Taq,ColdTaq,,250 U,40.00,2,"],
    suppliers: ["Fenn,15.00,,,", "Polar,10.00,,,"],
  }

  expect run_on(files) == CommandResult {
    stdout: """
      Order from Polar
        Packs  SKU  Item           Pack    Each  Amount  Arrives     Notes
            2  P-1  Taq (ColdTaq)  250 U  40.00   80.00  2027-01-09
                    Shipping                      10.00
                    Total                         90.00

      Comparison with the old rule (lowest unit price)
                            Old    New
        Suppliers             1      1
        Goods             75.00  80.00
        Shipping          15.00  10.00
        Chilled shipping   0.00   0.00
        Total             90.00  90.00
        Saving: 0.00

      """,
  }
}

test "my product wins a tie when the old order beats a search that's cut short" with scenarios {
  // The search starts from A's pack, which is far below A's minimum.
  files = Files {
    list: [prefers_cold_taq],
    catalog: [
      "A,1,Taq,QuickTaq,,500 U,50,2,",
      "B,2,Taq,SwiftTaq,,1 kU,80,2,",
      "B,3,Taq,ColdTaq,,500 U,80,2,",
    ],
    suppliers: ["A,0,,500,", "B,0,,,"],
  }

  result = run_on(files, "--effort 0")
  expect result.exit_code == 0
  expect result.stdout.starts_with("Order from B") and result.stdout.contains("Saving: 0.00")
  expect result.stdout.contains("(ColdTaq)") and not result.stdout.contains("SwiftTaq")
}

test "when both products are bought to reach a minimum, the other is the extra" with scenarios {
  files = Files {
    list: [prefers_cold_taq],
    catalog: ["Fenn,F-1,Taq,SwiftTaq,,500 U,30.00,2,", "Fenn,F-2,Taq,ColdTaq,,500 U,70.00,2,"],
    suppliers: ["Fenn,10.00,,100.00,"],
  }

  result = run_on(files, each("", "--effort 0"))
  expect result.exit_code == 0 and result.stdout.starts_with("""
    Order from Fenn
      Packs  SKU  Item            Pack    Each  Amount  Arrives     Notes
          1  F-1  Taq (SwiftTaq)  500 U  30.00   30.00  2027-01-09  1 extra to reach the minimum order
          1  F-2  Taq (ColdTaq)   500 U  70.00   70.00  2027-01-09
                  Shipping                       10.00
                  Total                         110.00

    """)
}

test "a shared order's named product goes to the row that names it" with scenarios {
  files = Files {
    list: ["Taq,500 U,,ColdTaq,no,", "Taq,500 U,,,,"],
    catalog: ["Fenn,F-1,Taq,ColdTaq,,500 U,70.00,2,", "Fenn,F-2,Taq,SwiftTaq,,500 U,30.00,2,"],
    suppliers: ["Fenn,10.00,,100.00,"],
  }

  expect run_on(files, "--share") == CommandResult {
    stdout: """
      Order from Fenn
        Packs  SKU  Item            Pack    Each  Amount  Arrives     Notes
            1  F-1  Taq (ColdTaq)   500 U  70.00   70.00  2027-01-09
            1  F-2  Taq (SwiftTaq)  500 U  30.00   30.00  2027-01-09
                    Shipping                       10.00
                    Total                         110.00

      Sharing out
        Line  Who  Item            Amount  Supplier  SKU  Notes
           2       Taq (ColdTaq)    500 U  Fenn      F-1
           3       Taq (SwiftTaq)   500 U  Fenn      F-2

      Comparison with the old rule (lowest unit price)
                            Old     New
        Suppliers             1       1
        Goods             60.00  100.00
        Shipping          10.00   10.00
        Chilled shipping   0.00    0.00
        Total             70.00  110.00
        The old order isn't valid, so it couldn't have been placed.
        It buys 60.00 from Fenn, whose minimum is 100.00.

      """,
  }
}

test "a named product wins a tie for the rows that share it" with scenarios {
  files = Files {
    list: ["Taq,250 U,,,,", "Taq,250 U,,ColdTaq,no,"],
    catalog: ["Fenn,F-1,Taq,SwiftTaq,,2000 U,80.00,2,", "Fenn,F-2,Taq,ColdTaq,,2000 U,80.00,2,"],
    suppliers: ["Fenn,10.00,,,"],
  }

  expect run_on(files, "--share") == CommandResult {
    stdout: """
      Order from Fenn
        Packs  SKU  Item           Pack     Each  Amount  Arrives     Notes
            1  F-2  Taq (ColdTaq)  2000 U  80.00   80.00  2027-01-09
                    Shipping                       10.00
                    Total                          90.00

      Sharing out
        Line  Who  Item           Amount  Supplier  SKU  Notes
           2       Taq (ColdTaq)   250 U  Fenn      F-2
           3       Taq (ColdTaq)   250 U  Fenn      F-2

      Left over
        Item           Amount  Supplier  SKU
        Taq (ColdTaq)  1.5 kU  Fenn      F-2

      Comparison with the old rule (lowest unit price)
                             Old    New
        Suppliers              1      1
        Goods             160.00  80.00
        Shipping           10.00  10.00
        Chilled shipping    0.00   0.00
        Total             170.00  90.00
        Saving: 80.00

      """,
  }
}

test "a sooner entry wins a tie, but not against my product or a saving of a cent" with scenarios {
  files = Files {
    list: ["tips,100,,,,", "Taq,500 U,,Cold,,", "agar,100 g,,,,", "gloves,100,,,,"],
    catalog: [
      "Fenn,T1,tips,,,100,40.00,90,",
      "Fenn,Q1,Taq,Swift,,500 U,60.00,1,",
      "Fenn,Q2,Taq,Cold,,500 U,60.00,30,",
      "Fenn,A1,agar,,,100 g,20.00,1,",
      "Fenn,A2,agar,,,100 g,19.99,30,",
      "Delta,T2,tips,,,50,20.00,2,",
      "Delta,G,gloves,,,100,9.00,2,",
    ],
    suppliers: ["Fenn,10.00,,,", "Delta,14.00,,,"],
  }

  expect run_on(files) == CommandResult {
    stdout: """
      Order from Fenn
        Packs  SKU  Item        Pack    Each  Amount  Arrives     Notes
            1  Q2   Taq (Cold)  500 U  60.00   60.00  2027-02-06
            1  A2   agar        100 g  19.99   19.99  2027-02-06
                    Shipping                   10.00
                    Total                      89.99

      Order from Delta
        Packs  SKU  Item      Pack   Each  Amount  Arrives     Notes
            2  T2   tips      50    20.00   40.00  2027-01-09
            1  G    gloves    100    9.00    9.00  2027-01-09
                    Shipping                14.00
                    Total                   63.00

      Comparison with the old rule (lowest unit price)
                             Old     New
        Suppliers              2       2
        Goods             128.99  128.99
        Shipping           24.00   24.00
        Chilled shipping    0.00    0.00
        Total             152.99  152.99
        Saving: 0.00

      """,
  }
}

test "an extra pack doesn't hold up an order if a quick one costs the same" with scenarios {
  files = Files {
    list: ["tips,100,,,,"],
    catalog: ["Fenn,A,tips,,,50,40.00,90,", "Fenn,B,tips,,,100,40.00,1,"],
    suppliers: ["Fenn,10.00,,80.00,"],
  }

  expect run_on(files, "--together") == CommandResult {
    stdout: """
      Order from Fenn
        Packs  SKU  Item      Pack   Each  Amount  Arrives     Notes
            2  B    tips      100   40.00   80.00  2027-01-08  1 extra to reach the minimum order
                    Shipping                10.00
                    Total                   90.00

      Comparison with the old rule (lowest unit price)
                            Old    New
        Suppliers             1      1
        Goods             40.00  80.00
        Shipping          10.00  10.00
        Chilled shipping   0.00   0.00
        Total             50.00  90.00
        The old order isn't valid, so it couldn't have been placed.
        It buys 40.00 from Fenn, whose minimum is 80.00.

      """,
  }
}

test "the soonest entry wins a tie for rows that share" with scenarios {
  files = Files {
    list_headings: who_header,
    list: ["water,300 mL,,,,,Cloning", "water,600 mL,,,,,Teaching"],
    catalog: [
      "Fenn,W1,water,,,1 L,20.00,60,",
      "Fenn,W2,water,,,1 L,20.00,1,",
      "Fenn,W3,water,,,1 L,20.00,7,",
    ],
    suppliers: ["Fenn,10.00,,,"],
  }

  expect run_on(files, "--share") == CommandResult {
    stdout: """
      Order from Fenn
        Packs  SKU  Item      Pack   Each  Amount  Arrives     Notes
            1  W2   water     1 L   20.00   20.00  2027-01-08
                    Shipping                10.00
                    Total                   30.00

      Sharing out
        Line  Who       Item   Amount  Supplier  SKU  Notes
           2  Cloning   water  300 mL  Fenn      W2
           3  Teaching  water  600 mL  Fenn      W2

      Left over
        Item   Amount  Supplier  SKU
        water  100 mL  Fenn      W2

      Comparison with the old rule (lowest unit price)
                            Old    New
        Suppliers             1      1
        Goods             40.00  20.00
        Shipping          10.00  10.00
        Chilled shipping   0.00   0.00
        Total             50.00  30.00
        Saving: 20.00

      """,
  }
}

test "a sooner entry that only ties without sharing doesn't raise a shared total" with scenarios {
  // The search only gets as far as A and C, whose minimums are vast.
  files = Files {
    list: ["tips,1,,,,", "tips,1,,,,"],
    catalog: [
      "A,S,tips,,,1,1,1,",
      "C,S,tips,,,1,2,1,",
      "B,L,tips,,,1000,30,9,",
      "B,Q,tips,,,1,30,1,",
    ],
    suppliers: ["A,0,,1000,", "B,0,,,", "C,0,,1000,"],
  }

  expect run_on(files, "--effort 0").stdout.contains("2  Q    tips")
  expect run_on(files, "--effort 0 --share").stdout.contains("Saving: 30.00\n")
}

test "shipping is paid if extra packs would cost the same, even when a minimum takes some"
    with scenarios {
  files = Files {
    list: ["Taq,500 U,,Cold,,"],
    catalog: ["Fenn,S,Taq,Swift,,250 U,16.00,1,", "Fenn,C,Taq,Cold,,250 U,25.00,1,"],
    suppliers: ["Fenn,32.00,107.00,75.00,"],
  }

  result = run_on(files)
  order = result.stdout.cut_text("Comparison").0
  expect run_on(files, "--share").stdout.starts_with("{order}Sharing out")
  expect result == CommandResult {
    stdout: """
      Order from Fenn
        Packs  SKU  Item        Pack    Each  Amount  Arrives     Notes
            3  C    Taq (Cold)  250 U  25.00   75.00  2027-01-08  1 extra to reach the minimum order
                    Shipping                   32.00
                    Total                     107.00

      Comparison with the old rule (lowest unit price)
                            Old     New
        Suppliers             1       1
        Goods             32.00   75.00
        Shipping          32.00   32.00
        Chilled shipping   0.00    0.00
        Total             64.00  107.00
        The old order isn't valid, so it couldn't have been placed.
        It buys 32.00 from Fenn, whose minimum is 75.00.

      """,
  }
}

test "a sooner extra pack wins over paying the shipping" with scenarios {
  files = Files {
    list: ["tips,900,,,,"],
    catalog: [
      "Fenn,F-1,tips,,,900,50.00,1,",
      "Fenn,F-2,tips,,,100,25.00,30,",
      "Fenn,F-3,tips,,,200,57.00,1,",
    ],
    suppliers: ["Fenn,32.00,107.00,75.00,"],
  }

  expect run_on(files) == CommandResult {
    stdout: """
      Order from Fenn
        Packs  SKU  Item      Pack   Each  Amount  Arrives     Notes
            1  F-1  tips      900   50.00   50.00  2027-01-08
            1  F-3  tips      200   57.00   57.00  2027-01-08  1 extra to reach the minimum order and free shipping
                    Shipping                 0.00
                    Total                  107.00

      Comparison with the old rule (lowest unit price)
                            Old     New
        Suppliers             1       1
        Goods             50.00  107.00
        Shipping          32.00    0.00
        Chilled shipping   0.00    0.00
        Total             82.00  107.00
        The old order isn't valid, so it couldn't have been placed.
        It buys 50.00 from Fenn, whose minimum is 75.00.

      """,
  }
}
