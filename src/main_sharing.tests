// Runs the command with --share. Its ties are in main_ties.tests.
import server/scenarios { CommandResult }
import ./fixtures { sharing_header, who_header }
import ./main { Files, run_on }

test "three rows share one bottle" with scenarios {
  files = Files {
    list_headings: who_header,
    list: [
      "ethanol,500 mL,,,,,Histology",
      "ethanol,0.5 L,,,,,Cloning",
      "Ethanol,1000 mL,,,,,Teaching",
    ],
    catalog: ["Fenn,F-1,ethanol,,,2.5 L,62.00,2,"],
    suppliers: ["Fenn,10.00,,,"],
  }

  expect run_on(files, "--share") == CommandResult {
    stdout: """
      Order from Fenn
        Packs  SKU  Item      Pack    Each  Amount  Arrives     Notes
            1  F-1  ethanol   2.5 L  62.00   62.00  2027-01-09
                    Shipping                 10.00
                    Total                    72.00

      Sharing out
        Line  Who        Item     Amount  Supplier  SKU  Notes
           2  Histology  ethanol  500 mL  Fenn      F-1
           3  Cloning    ethanol  500 mL  Fenn      F-1
           4  Teaching   ethanol     1 L  Fenn      F-1

      Left over
        Item     Amount  Supplier  SKU
        ethanol  500 mL  Fenn      F-1

      Comparison with the old rule (lowest unit price)
                             Old    New
        Suppliers              1      1
        Goods             186.00  62.00
        Shipping           10.00  10.00
        Chilled shipping    0.00   0.00
        Total             196.00  72.00
        Saving: 124.00

      """,
  }
}

test "rows with different deadlines and specs share a pack that suits both" with scenarios {
  files = Files {
    list: ["ethanol,1 L,2027-01-10,,,", "ethanol,1 L,2027-01-08,,,", "ethanol,1.5 L,,,,absolute"],
    catalog: [
      "Fenn,F-1,ethanol,,denatured,2.5 L,35.00,2,",
      "Fenn,F-2,ethanol,,absolute,2.5 L,40.00,9,",
      "Fenn,F-3,ethanol,,absolute,2.5 L,62.00,3,",
    ],
    suppliers: ["Fenn,10.00,,,"],
  }

  expect run_on(files, "--share") == CommandResult {
    exit_code: 1,
    stdout: """
      Order from Fenn
        Packs  SKU  Item      Pack    Each  Amount  Arrives     Notes
            1  F-3  ethanol   2.5 L  62.00   62.00  2027-01-10
                    Shipping                 10.00
                    Total                    72.00

      Sharing out
        Line  Who  Item     Amount  Supplier  SKU  Notes
           2       ethanol     1 L  Fenn      F-3
           4       ethanol   1.5 L  Fenn      F-3

      Unavailable
        ethanol  1 L  can't arrive by 2027-01-08

      Comparison with the old rule (lowest unit price)
                            Old    New
        Suppliers             1      1
        Goods             75.00  62.00
        Shipping          10.00  10.00
        Chilled shipping   0.00   0.00
        Total             85.00  72.00
        Saving: 13.00

      """,
  }
}

test "a row draws on two entries, and only one is in place of its product" with scenarios {
  files = Files {
    list_headings: who_header,
    list: ["serum,300 mL,,Gold,yes,,Stem cells", "serum,700 mL,,Gold,no,,Teaching"],
    catalog: [
      "Fenn,F-1,serum,Gold,,500 mL,289.00,2,yes",
      "Polar,P-1,serum,Basic,,500 mL,170.00,4,yes",
    ],
    suppliers: ["Fenn,10.00,250.00,,25.00", "Polar,15.00,,,20.00"],
  }

  expect run_on(files, "--share") == CommandResult {
    stdout: """
      Order from Fenn
        Packs  SKU  Item              Pack      Each  Amount  Arrives     Notes
            1  F-1  serum (Gold)      500 mL  289.00  289.00  2027-01-09  chilled
                    Shipping                            0.00
                    Chilled shipping                   25.00
                    Total                             314.00

      Order from Polar
        Packs  SKU  Item              Pack      Each  Amount  Arrives     Notes
            1  P-1  serum (Basic)     500 mL  170.00  170.00  2027-01-11  chilled; in place of Gold
                    Shipping                           15.00
                    Chilled shipping                   20.00
                    Total                             205.00

      Sharing out
        Line  Who         Item           Amount  Supplier  SKU  Notes
           2  Stem cells  serum (Gold)   300 mL  Fenn      F-1
           3  Teaching    serum (Gold)   200 mL  Fenn      F-1
           3  Teaching    serum (Basic)  500 mL  Polar     P-1  in place of Gold

      Comparison with the old rule (lowest unit price)
                             Old     New
        Suppliers              2       2
        Goods             629.00  459.00
        Shipping           15.00   15.00
        Chilled shipping   45.00   45.00
        Total             689.00  519.00
        Saving: 170.00

      """,
  }
}

test "a row that wants its own pack gets all that's in it" with scenarios {
  files = Files {
    list_headings: "item,amount,needed_by,product,no_substitute,specs,who,own_pack\n",
    list: [
      "water,100 mL,,,,,RNA bench,yes",
      "water,100 mL,,,,,Cloning,no",
      "water,250 mL,,,,,Teaching,",
    ],
    catalog: ["Fenn,F-1,water,,,500 mL,20.00,2,"],
    suppliers: ["Fenn,10.00,,,"],
  }

  expect run_on(files, "--share") == CommandResult {
    stdout: """
      Order from Fenn
        Packs  SKU  Item      Pack     Each  Amount  Arrives     Notes
            2  F-1  water     500 mL  20.00   40.00  2027-01-09
                    Shipping                  10.00
                    Total                     50.00

      Sharing out
        Line  Who        Item   Amount  Supplier  SKU  Notes
           2  RNA bench  water  500 mL  Fenn      F-1  own pack
           3  Cloning    water  100 mL  Fenn      F-1
           4  Teaching   water  250 mL  Fenn      F-1

      Left over
        Item   Amount  Supplier  SKU
        water  150 mL  Fenn      F-1

      Comparison with the old rule (lowest unit price)
                            Old    New
        Suppliers             1      1
        Goods             60.00  40.00
        Shipping          10.00  10.00
        Chilled shipping   0.00   0.00
        Total             70.00  50.00
        Saving: 20.00

      """,
  }
}

test "shares are exact, and what's left over includes extra packs" with scenarios {
  files = Files {
    list: ["acetone,0.5 gal,,,,", "flasks,1 dozen,,,,", "acetone,0.25 mL,,,,", "flasks,5,,,,"],
    catalog: ["Fenn,F-1,acetone,,,1 gal,20.00,2,", "Fenn,F-2,flasks,,,20 each,45.00,2,"],
    suppliers: ["Fenn,10.00,,80.00,"],
  }

  expect run_on(files, "--share") == CommandResult {
    stdout: """
      Order from Fenn
        Packs  SKU  Item      Pack      Each  Amount  Arrives     Notes
            2  F-1  acetone   1 gal    20.00   40.00  2027-01-09  1 extra to reach the minimum order
            1  F-2  flasks    20 each  45.00   45.00  2027-01-09
                    Shipping                   10.00
                    Total                      95.00

      Sharing out
        Line  Who  Item            Amount  Supplier  SKU  Notes
           2       acetone  1.892705892 L  Fenn      F-1
           3       flasks         12 each  Fenn      F-2
           4       acetone         250 µL  Fenn      F-1
           5       flasks          5 each  Fenn      F-2

      Left over
        Item            Amount  Supplier  SKU
        acetone  5.677867676 L  Fenn      F-1
        flasks          3 each  Fenn      F-2

      Comparison with the old rule (lowest unit price)
                             Old    New
        Suppliers              1      1
        Goods             130.00  85.00
        Shipping           10.00  10.00
        Chilled shipping    0.00   0.00
        Total             140.00  95.00
        Saving: 45.00

      """,
  }
}

test "with nothing to share out, both tables are left out" with scenarios {
  files = Files { list: [each("", "agar,1 g,,,,")] }
  expect run_on(files, "--share") == run_on(files)
}

test "a shared search that's cut short falls back on an order that shared nothing" with scenarios {
  // The second list is too costly to search without sharing, so only the old order is left.
  (gold, saving) = each(("", "30.00"), ("gold,1,,,,\ngold,99898,,,,", "10000030.00"))

  // The search starts from the cheapest packs, whose supplier has vast fees.
  files = Files {
    list: ["tips,1,,,,", "tips,1,,,,", gold],
    catalog: ["A,S,tips,,,1,1,3,", "B,L,tips,,,1000,30,3,", "B,G,gold,,,100,10000000,3,"],
    suppliers: ["A,10000000,,10000000,", "B,0,,,"],
  }

  hurried = run_on(files, "--effort 0 --share").stdout
  expect hurried.starts_with("Order from B") and hurried.contains("Saving: {saving}\n")
  expect hurried.contains("there may be a cheaper order")
}
