// Runs the command with --together.
import server/scenarios { CommandResult }
import ./fixtures { sharing_header }
import ./main { Files, run_on }

test "with --together, each line waits for the slowest, and without it none does" with scenarios {
  files = Files {
    list: ["ethanol,1 L,,,,", "agarose,100 g,2027-01-29,,,", "nitrile gloves,200,,,,"],
    catalog: [
      "Fenn,F-1,ethanol,,,1 L,31.00,1,",
      "Fenn,F-2,agarose,,,100 g,84.00,5,",
      "Fenn,F-3,nitrile gloves,,,100 each,9.00,4,",
    ],
    suppliers: ["Fenn,16.00,300.00,,"],
  }

  expect run_on(files, "--together") == CommandResult {
    stdout: """
      Order from Fenn
        Packs  SKU  Item            Pack       Each  Amount  Arrives     Notes
            1  F-1  ethanol         1 L       31.00   31.00  2027-01-12  held 4 days
            1  F-2  agarose         100 g     84.00   84.00  2027-01-12
            2  F-3  nitrile gloves  100 each   9.00   18.00  2027-01-12  held 1 day
                    Shipping                          16.00
                    Total                            149.00

      Comparison with the old rule (lowest unit price)
                             Old     New
        Suppliers              1       1
        Goods             133.00  133.00
        Shipping           16.00   16.00
        Chilled shipping    0.00    0.00
        Total             149.00  149.00
        Saving: 0.00

      """,
  }

  expect run_on(files) == CommandResult {
    stdout: """
      Order from Fenn
        Packs  SKU  Item            Pack       Each  Amount  Arrives     Notes
            1  F-1  ethanol         1 L       31.00   31.00  2027-01-08
            1  F-2  agarose         100 g     84.00   84.00  2027-01-12
            2  F-3  nitrile gloves  100 each   9.00   18.00  2027-01-11
                    Shipping                          16.00
                    Total                            149.00

      Comparison with the old rule (lowest unit price)
                             Old     New
        Suppliers              1       1
        Goods             133.00  133.00
        Shipping           16.00   16.00
        Chilled shipping    0.00    0.00
        Total             149.00  149.00
        Saving: 0.00

      """,
  }
}

test "suppliers don't wait for each other, or for what isn't ordered" with scenarios {
  files = Files {
    list: [
      "ethanol,1 L,,,,",
      "tris base,500 g,,,,",
      "nitrile gloves,100,,,,",
      "filter tips,960,,,,",
      "proteinase K,100 mg,2027-01-12,,,",
    ],
    catalog: [
      "Fenn,F-1,ethanol,,,1 L,31.00,1,",
      "Fenn,F-4,tris base,,,500 g,31.50,4,",
      "Fenn,F-9,proteinase K,,,100 mg,58.00,12,yes",
      "Fenn,F-5,ethanol,,,1 L,45.00,40,",
      "Delta,D-1,nitrile gloves,,,100 each,9.60,5,",
      "Delta,D-2,filter tips,,,10 x 96,54.00,26,",
    ],
    suppliers: ["Fenn,16.00,,,25.00", "Delta,14.00,,,"],
  }

  expect run_on(files, "--together") == CommandResult {
    exit_code: 1,
    stdout: """
      Order from Fenn
        Packs  SKU  Item       Pack    Each  Amount  Arrives     Notes
            1  F-1  ethanol    1 L    31.00   31.00  2027-01-11  held 3 days
            1  F-4  tris base  500 g  31.50   31.50  2027-01-11
                    Shipping                  16.00
                    Total                     78.50

      Order from Delta
        Packs  SKU  Item            Pack       Each  Amount  Arrives     Notes
            1  D-1  nitrile gloves  100 each   9.60    9.60  2027-02-02  held 21 days
            1  D-2  filter tips     10 x 96   54.00   54.00  2027-02-02
                    Shipping                          14.00
                    Total                             77.60

      Unavailable
        proteinase K  100 mg  can't arrive by 2027-01-12

      Comparison with the old rule (lowest unit price)
                             Old     New
        Suppliers              2       2
        Goods             126.10  126.10
        Shipping           30.00   30.00
        Chilled shipping    0.00    0.00
        Total             156.10  156.10
        Saving: 0.00

      """,
  }
}

test "lines that are ready on the same day aren't held" with scenarios {
  files = Files {
    list: ["ethanol,1 L,,,,", "tris base,500 g,,,,", "nitrile gloves,100,,,,"],
    catalog: [
      "Fenn,F-1,ethanol,,,1 L,31.00,4,",
      "Fenn,F-4,tris base,,,500 g,31.50,4,",
      "Delta,D-1,nitrile gloves,,,100 each,9.60,0,",
    ],
    suppliers: ["Fenn,16.00,,,", "Delta,14.00,,,"],
  }

  expect run_on(files, "--together") == CommandResult {
    stdout: """
      Order from Fenn
        Packs  SKU  Item       Pack    Each  Amount  Arrives     Notes
            1  F-1  ethanol    1 L    31.00   31.00  2027-01-11
            1  F-4  tris base  500 g  31.50   31.50  2027-01-11
                    Shipping                  16.00
                    Total                     78.50

      Order from Delta
        Packs  SKU  Item            Pack      Each  Amount  Arrives     Notes
            1  D-1  nitrile gloves  100 each  9.60    9.60  2027-01-07
                    Shipping                         14.00
                    Total                            23.60

      Comparison with the old rule (lowest unit price)
                             Old     New
        Suppliers              2       2
        Goods              72.10   72.10
        Shipping           30.00   30.00
        Chilled shipping    0.00    0.00
        Total             102.10  102.10
        Saving: 0.00

      """,
  }
}

test "a chilled line is held too, and that note comes last" with scenarios {
  files = Files {
    list: ["Taq polymerase,250 U,,ColdTaq,no,", "agarose,100 g,,,,"],
    catalog: [
      "Fenn,F-6,Taq polymerase,SwiftTaq,,250 U,20.00,1,yes",
      "Fenn,F-2,agarose,,,100 g,84.00,6,",
    ],
    suppliers: ["Fenn,16.00,,120.00,25.00"],
  }

  expect run_on(files, "--together") == CommandResult {
    stdout: """
      Order from Fenn
        Packs  SKU  Item                       Pack    Each  Amount  Arrives     Notes
            2  F-6  Taq polymerase (SwiftTaq)  250 U  20.00   40.00  2027-01-13  chilled; in place of ColdTaq; 1 extra to reach the minimum order; held 5 days
            1  F-2  agarose                    100 g  84.00   84.00  2027-01-13
                    Shipping                                  16.00
                    Chilled shipping                          25.00
                    Total                                    165.00

      Comparison with the old rule (lowest unit price)
                             Old     New
        Suppliers              1       1
        Goods             104.00  124.00
        Shipping           16.00   16.00
        Chilled shipping   25.00   25.00
        Total             145.00  165.00
        The old order isn't valid, so it couldn't have been placed.
        It buys 104.00 from Fenn, whose minimum is 120.00.

      """,
  }
}

test "a slow extra pack holds up its order" with scenarios {
  files = Files {
    list: ["ethanol,2.5 L,,,,"],
    catalog: ["Fenn,F-7,ethanol,,,2.5 L,62.00,4,", "Fenn,F-8,ethanol,,,100 mL,5.00,7,"],
    suppliers: ["Fenn,16.00,65.00,,"],
  }

  expect run_on(files, "--together") == CommandResult {
    stdout: """
      Order from Fenn
        Packs  SKU  Item      Pack     Each  Amount  Arrives     Notes
            1  F-7  ethanol   2.5 L   62.00   62.00  2027-01-14  held 3 days
            1  F-8  ethanol   100 mL   5.00    5.00  2027-01-14  1 extra to reach free shipping
                    Shipping                   0.00
                    Total                     67.00

      Comparison with the old rule (lowest unit price)
                            Old    New
        Suppliers             1      1
        Goods             62.00  67.00
        Shipping          16.00   0.00
        Chilled shipping   0.00   0.00
        Total             78.00  67.00
        Saving: 11.00

      """,
  }
}

test "an order is held when rows share packs" with scenarios {
  files = Files {
    list_headings: sharing_header,
    list: [
      "ethanol,500 mL,,,,,RNA bench,",
      "ethanol,1 L,2027-02-01,,,,Teaching,",
      "agarose,50 g,,,,,Cloning,yes",
    ],
    catalog: ["Fenn,F-7,ethanol,,,2.5 L,62.00,4,", "Fenn,F-2,agarose,,,100 g,84.00,6,"],
    suppliers: ["Fenn,16.00,,,"],
  }

  expect run_on(files, "--share --together") == CommandResult {
    stdout: """
      Order from Fenn
        Packs  SKU  Item      Pack    Each  Amount  Arrives     Notes
            1  F-7  ethanol   2.5 L  62.00   62.00  2027-01-13  held 2 days
            1  F-2  agarose   100 g  84.00   84.00  2027-01-13
                    Shipping                 16.00
                    Total                   162.00

      Sharing out
        Line  Who        Item     Amount  Supplier  SKU  Notes
           2  RNA bench  ethanol  500 mL  Fenn      F-7
           3  Teaching   ethanol     1 L  Fenn      F-7
           4  Cloning    agarose   100 g  Fenn      F-2  own pack

      Left over
        Item     Amount  Supplier  SKU
        ethanol     1 L  Fenn      F-7

      Comparison with the old rule (lowest unit price)
                             Old     New
        Suppliers              1       1
        Goods             208.00  146.00
        Shipping           16.00   16.00
        Chilled shipping    0.00    0.00
        Total             224.00  162.00
        Saving: 62.00

      """,
  }
}

test "a hold of years counts every calendar day" with scenarios {
  files = Files {
    list: ["tips,1,,,,", "agar,1,,,,"],
    catalog: ["A,T,tips,,,1,5,0,", "A,G,agar,,,1,5,1461,"],
  }

  expect run_on(files, "--together").stdout.contains("2031-01-07  held 1461 days\n")
}

test "with nothing to order, --together changes nothing" with scenarios {
  files = Files { list: [each("", "agar,1 g,,,,")] }
  expect run_on(files, "--together") == run_on(files)
}

test "a line that holding would make late is sent ahead, and the rest is still held"
    with scenarios {
  files = Files {
    list: ["tips,1,2027-01-11,,,", "serum,1,2027-01-12,,,", "agar,1,,,,"],
    catalog: ["A,T,tips,,,1,5,1,yes", "A,S,serum,,,1,5,2,", "A,G,agar,,,1,5,5,"],
  }

  result = run_on(files, "--together{each("", " --share")}")
  expect result.exit_code == 0 and result.stdout.starts_with("""
    Order from A
      Packs  SKU  Item      Pack  Each  Amount  Arrives     Notes
          1  T    tips      1     5.00    5.00  2027-01-08  chilled; sent ahead to arrive in time
          1  S    serum     1     5.00    5.00  2027-01-12  held 3 days
          1  G    agar      1     5.00    5.00  2027-01-12
                  Shipping               10.00
                  Total                  25.00

    """)
}

test "a line may be held until the very day that it's needed" with scenarios {
  files = Files {
    list: ["tips,100,2027-01-11,,,", "serum,500 mL,2027-01-12,,,", "agar,100 g,,,,"],
    catalog: [
      "Fenn,F-1,tips,,,100,20.00,1,",
      "Fenn,F-2,serum,,,500 mL,170.00,2,",
      "Fenn,F-3,agar,,,100 g,30.00,5,",
    ],
    suppliers: ["Fenn,10.00,,,"],
  }

  expect run_on(files, "--together") == CommandResult {
    stdout: """
      Order from Fenn
        Packs  SKU  Item      Pack      Each  Amount  Arrives     Notes
            1  F-1  tips      100      20.00   20.00  2027-01-08  sent ahead to arrive in time
            1  F-2  serum     500 mL  170.00  170.00  2027-01-12  held 3 days
            1  F-3  agar      100 g    30.00   30.00  2027-01-12
                    Shipping                   10.00
                    Total                     230.00

      Comparison with the old rule (lowest unit price)
                             Old     New
        Suppliers              1       1
        Goods             220.00  220.00
        Shipping           10.00   10.00
        Chilled shipping    0.00    0.00
        Total             230.00  230.00
        Saving: 0.00

      """,
  }
}

test "a shared line is sent ahead for one row that can't wait" with scenarios {
  files = Files {
    list_headings: sharing_header,
    list: [
      "ethanol,1 L,,,,,Teaching,",
      "ethanol,500 mL,2027-01-10,,,,Cloning,",
      "agar,100 g,,,,,Teaching,",
    ],
    catalog: ["Fenn,F-1,ethanol,,,2.5 L,62.00,2,", "Fenn,F-3,agar,,,100 g,30.00,5,"],
    suppliers: ["Fenn,10.00,,,"],
  }

  expect run_on(files, "--share --together") == CommandResult {
    stdout: """
      Order from Fenn
        Packs  SKU  Item      Pack    Each  Amount  Arrives     Notes
            1  F-1  ethanol   2.5 L  62.00   62.00  2027-01-09  sent ahead to arrive in time
            1  F-3  agar      100 g  30.00   30.00  2027-01-12
                    Shipping                 10.00
                    Total                   102.00

      Sharing out
        Line  Who       Item     Amount  Supplier  SKU  Notes
           2  Teaching  ethanol     1 L  Fenn      F-1
           3  Cloning   ethanol  500 mL  Fenn      F-1
           4  Teaching  agar      100 g  Fenn      F-3

      Left over
        Item     Amount  Supplier  SKU
        ethanol     1 L  Fenn      F-1

      Comparison with the old rule (lowest unit price)
                             Old     New
        Suppliers              1       1
        Goods             154.00   92.00
        Shipping           10.00   10.00
        Chilled shipping    0.00    0.00
        Total             164.00  102.00
        Saving: 62.00

      """,
  }
}
