// Runs the command on input that it has to refuse, and on similar input that it has to accept.
import server/scenarios { CommandResult, run_command }
import ./fixtures { sharing_header }
import ./main { Files, run_on, with_files }

const too_costly = "the list costs ten billion or more, so check its amounts and units"

fn refused(message: Str) -> CommandResult {
  CommandResult { exit_code: 2, stderr: "lab-order: {message}\n" }
}

test "bad input is refused" with scenarios {
  files = Files { list: ["tips,1 jar,,,,"] }
  expect run_on(files) == refused("list: line 2: amount: the unit isn't known")
  with_files(files, () => {
    expect run_command("x catalog suppliers") == refused("\"x\": no such file or folder")
    expect run_command("list catalog suppliers --date 2027-02-30").exit_code == 2
  })

  expect run_on(Files { list: ["tips,1000000000000000,,,,"] }) == refused(too_costly)
}

test "a refusal names the file that has the bad row" with scenarios {
  files = Files { list: ["tips,1,,,,"], catalog: ["A,S,tips,,,100,0,3,"] }
  expect run_on(files) == refused("catalog: line 2: price: can't be zero")
  expect run_on(Files { ..files, suppliers: ["A,10,,,", "a,10,,,"] })
    == refused("suppliers: line 3: supplier: is listed twice")
}

test "a price of zero is refused, even for an item that isn't on the list" with scenarios {
  files = Files {
    list: ["tips,100,,,,"],
    catalog: ["Fenn,F-1,tips,,,100,20.00,2,", "Fenn,F-2,antibody,,,1,0.00,2,"],
    suppliers: ["Fenn,10.00,,,"],
  }

  expect run_on(files) == refused("catalog: line 3: price: can't be zero")
}

test "a list that costs exactly ten billion is refused" with scenarios {
  files = Files {
    list: ["tips,1000,,,,"],
    catalog: ["Fenn,F-1,tips,,,1,10000000.00,2,"],
    suppliers: ["Fenn,10.00,,,"],
  }

  expect run_on(files) == refused(too_costly)
}

test "a list is only too costly to share if it costs ten billion when it's shared" with scenarios {
  files = Files {
    list: ["tips,1,,,,", "tips,1,,,,", "tips,99798,,,,"],
    catalog: ["A,S,tips,,,100,10000000,3,"],
  }

  expect run_on(files) == refused(too_costly)
  expect run_on(files, "--share").stdout.ends_with("Saving: 20000000.00\n")
  expect run_on(Files { ..files, list: ["tips,1,,,,", "tips,99900,,,,"] }, "--share")
    == refused(too_costly)
}

test "a strength such as 10X isn't taken for a count of bottles" with scenarios {
  advice = "an x that touches its number may be a strength. "
    + "Write 10 x 500 mL for ten, or put a strength in specs"
  expect run_on(Files { list: ["PBS,2 L,,,,"], catalog: ["A,F-1,PBS,,,10X 500 mL,30.00,2,"] })
    == refused("catalog: line 2: pack: {advice}")
  expect run_on(Files { list: ["PBS,10x 500 mL,,,,"], catalog: ["A,F-1,PBS,,,500 mL,30.00,2,"] })
    == refused("list: line 2: amount: {advice}")
}

test "a count that's spaced on both sides or neither is read, and a strength goes in specs"
    with scenarios {
  files = Files {
    list: ["PBS,2 x 2 L,,,,10X", "saline,4X1L,,,,"],
    catalog: ["Fenn,F-1,PBS,,10X,6 X 500 mL,30.00,2,", "Fenn,F-2,saline,,,6x500 mL,20.00,2,"],
    suppliers: ["Fenn,10.00,,,"],
  }

  result = run_on(files)
  expect result.exit_code == 0 and result.stdout.starts_with("""
    Order from Fenn
      Packs  SKU  Item      Pack         Each  Amount  Arrives     Notes
          2  F-1  PBS       6 X 500 mL  30.00   60.00  2027-01-09
          2  F-2  saline    6x500 mL    20.00   40.00  2027-01-09
                  Shipping                      10.00
                  Total                        110.00

    """)
}

test "own_pack is only read with --share" with scenarios {
  files = Files {
    list_headings: sharing_header,
    list: ["tips,1,,,,,RNA bench,maybe", "tips,1,,,,,Cloning,no"],
  }

  expect run_on(files) == run_on(Files { list: ["tips,1,,,,", "tips,1,,,,"] })

  result = run_on(files, "--share")
  expect result.exit_code == 2 and result.stdout == "" and result.stderr.contains("own_pack")
}

test "with --share, a misspelled own_pack heading is refused" with scenarios {
  files = Files {
    list_headings: sharing_header.replace("own_pack", "own pack"),
    list: ["water,100 mL,,,,,RNA bench,yes", "water,100 mL,,,,,Cloning,yes"],
    catalog: ["A,W,water,,,1 L,20.00,1,"],
  }

  expect run_on(files, "--share")
    == refused(`list: the heading "own pack" isn't known. Correct it, or add an own_pack column`)
  expect run_on(files).stdout.contains("2  W    water")
}

test "a product with no substitute is refused if the catalog capitalizes it in two ways"
    with scenarios {
  files = Files {
    list: ["tips,1,,,,", "primer,1,,Gapdh,yes,"],
    catalog: ["A,M,primer,Gapdh,,1,12.00,1,", "A,H,primer,GAPDH,,1,10.00,1,"],
  }

  expect run_on(files, each("", "--share")) == refused(
    `list: line 3: product: has no substitute, but the catalog has both "Gapdh" and "GAPDH". `
      + "Spell them alike if they're one product, or else give them different names"
  )
}

test "otherwise, a product still matches whatever its case" with scenarios {
  files = Files {
    list_headings: "item,amount,needed_by,product,no_substitute,specs,who,own_pack,grant\n",
    list: ["primer,1,,gapdh,yes,,Cloning,,R-17", "Taq,500 U,,Cold,,,Cloning,,R-17"],
    catalog: [
      "Fenn,M,primer,Gapdh,,1,12.00,1,",
      "Fenn,A,antibody,GAPDH,,1,90.00,1,",
      "Fenn,T1,Taq,Cold,,500 U,60.00,1,",
      "Fenn,T2,Taq,COLD,,500 U,50.00,1,",
    ],
    suppliers: ["Fenn,10.00,,,"],
  }

  expect run_on(files, "--share") == CommandResult {
    stdout: """
      Order from Fenn
        Packs  SKU  Item            Pack    Each  Amount  Arrives     Notes
            1  M    primer (Gapdh)  1      12.00   12.00  2027-01-08
            1  T2   Taq (COLD)      500 U  50.00   50.00  2027-01-08
                    Shipping                       10.00
                    Total                          72.00

      Sharing out
        Line  Who      Item            Amount  Supplier  SKU  Notes
           2  Cloning  primer (Gapdh)  1 each  Fenn      M
           3  Cloning  Taq (COLD)       500 U  Fenn      T2

      Comparison with the old rule (lowest unit price)
                            Old    New
        Suppliers             1      1
        Goods             62.00  62.00
        Shipping          10.00  10.00
        Chilled shipping   0.00   0.00
        Total             72.00  72.00
        Saving: 0.00

      """,
  }
}

test "an odd space in a name doesn't hide a cheaper entry, and is printed as typed" with scenarios {
  files = Files {
    list: ["fetal serum,500 mL,,Meadow Gold,yes,heat treated"],
    catalog: [
      "Fenn Scientific,A,fetal serum,Meadow Gold,heat treated,500 mL,300.00,1,",
      "Fenn Scientific,B,fetal\u{a0}serum,Meadow  Gold,heat\u{a0}treated,500 mL,170.00,1,",
    ],
    suppliers: ["Fenn Scientific,10.00,,,"],
  }

  expect run_on(files) == CommandResult {
    stdout: """
      Order from Fenn Scientific
        Packs  SKU  Item                        Pack      Each  Amount  Arrives     Notes
            1  B    fetal\u{a0}serum (Meadow  Gold)  500 mL  170.00  170.00  2027-01-08
                    Shipping                                     10.00
                    Total                                       180.00

      Comparison with the old rule (lowest unit price)
                             Old     New
        Suppliers              1       1
        Goods             170.00  170.00
        Shipping           10.00   10.00
        Chilled shipping    0.00    0.00
        Total             180.00  180.00
        Saving: 0.00

      """,
  }
}
