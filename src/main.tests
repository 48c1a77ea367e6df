// These tests run the real main, and the real Python, on a simulated machine. This file has the
// helpers, and then the tests of plain orders, of the order's date and of a wrong answer from the
// Python. The others are in main_input, main_sharing, main_ties and main_together.tests.
import server/scenarios { CommandResult, move_clock, run_command, start_command, write_file }
import ./fixtures { buy, catalog_header, list_header, suppliers_header }
import ./lab { Purchase, Shortlist }
import ./old_module { OldModule }

const arguments = "list catalog suppliers --date 2027-01-07"

// The rows of the three files, without their headings. By default, A sells two sizes of tips.
pub data Files {
  list_headings: Text = list_header,
  list: List<Text>,
  catalog: List<Text> = ["A,S,tips,,,100,5,3,", "A,L,tips,,,1000,30,3,"],
  suppliers: List<Text> = ["A,10,,,"],
}

fn write_files(files: Files) {
  write_file("list", files.list_headings + files.list.join("\n"))
  write_file("catalog", catalog_header + files.catalog.join("\n"))
  write_file("suppliers", suppliers_header + files.suppliers.join("\n"))
}

// Plays a scene on a new machine that has these files.
pub fn with_files(files: Files, scene: fn()) {
  scenarios.run(main, autostart: false, () => {
    write_files(files)
    scene()
  })
}

// Runs the command on these files. The order is placed on 2027-01-07.
pub fn run_on(files: Files, options: Str = "") -> CommandResult {
  var result: CommandResult? = none
  with_files(files, () => { result = run_command("{arguments} {options}") })
  result else panic("the scene was played")
}

test "an order is printed" with scenarios {
  files = Files { list: ["tips,1100,2027-01-10,,,"] }
  expect run_on(files) == CommandResult {
    stdout: """
      Order from A
        Packs  SKU  Item      Pack   Each  Amount  Arrives     Notes
            1  S    tips      100    5.00    5.00  2027-01-10
            1  L    tips      1000  30.00   30.00  2027-01-10
                    Shipping                10.00
                    Total                   45.00

      Comparison with the old rule (lowest unit price)
                            Old    New
        Suppliers             1      1
        Goods             60.00  35.00
        Shipping          10.00  10.00
        Chilled shipping   0.00   0.00
        Total             70.00  45.00
        Saving: 25.00

      """,
  }
}

test "one supplier's dearer goods beat three suppliers' shipping" with scenarios {
  files = Files {
    list: ["ethanol,3 L,,,,", "serum,500 mL,,,,", "Taq,0.5 kU,,,,"],
    catalog: [
      "Fenn,F-1,ethanol,,,2.5 L,62.00,2,",
      "Fenn,F-2,ethanol,,,500 mL,18.00,2,",
      "Fenn,F-3,serum,,,500 mL,180.00,2,yes",
      "Fenn,F-4,Taq,,,250 U,45.00,2,yes",
      "Delta,D-1,ethanol,,,5 L,85.00,2,",
      "Polar,P-1,serum,,,500 mL,170.00,2,yes",
      "Helix,H-1,Taq,,,500 U,80.00,2,yes",
    ],
    suppliers: [
      "Fenn,16.00,350.00,,25.00",
      "Delta,14.00,,,",
      "Polar,15.00,,,20.00",
      "Helix,12.00,,,30.00",
    ],
  }

  expect run_on(files) == CommandResult {
    stdout: """
      Order from Fenn
        Packs  SKU  Item              Pack      Each  Amount  Arrives     Notes
            1  F-1  ethanol           2.5 L    62.00   62.00  2027-01-09
            1  F-2  ethanol           500 mL   18.00   18.00  2027-01-09
            1  F-3  serum             500 mL  180.00  180.00  2027-01-09  chilled
            2  F-4  Taq               250 U    45.00   90.00  2027-01-09  chilled
                    Shipping                            0.00
                    Chilled shipping                   25.00
                    Total                             375.00

      Comparison with the old rule (lowest unit price)
                             Old     New
        Suppliers              3       1
        Goods             335.00  350.00
        Shipping           41.00    0.00
        Chilled shipping   50.00   25.00
        Total             426.00  375.00
        Saving: 51.00

      """,
  }
}

test "a row that repeats another gets packs of its own, or is listed again" with scenarios {
  unsold = Files { list: ["gloves,100,,,,", "gloves,100,,,,"] }
  expect run_on(unsold).stdout.count("gloves  100  not in the catalog") == 2

  result = run_on(Files {
    ..unsold,
    catalog: ["Fenn,F-1,gloves,,,100 each,9.00,2,"],
    suppliers: ["Fenn,10.00,,,"],
  })

  expect result.exit_code == 0 and result.stdout.starts_with("""
    Order from Fenn
      Packs  SKU  Item      Pack      Each  Amount  Arrives     Notes
          2  F-1  gloves    100 each  9.00   18.00  2027-01-09
                  Shipping                   10.00
                  Total                      28.00

    """)
}

test "an empty list costs nothing" with scenarios {
  result = run_on(Files { list: [] })
  expect result.exit_code == 0 and result.stdout.ends_with("Saving: 0.00\n")
}

test "the rest is ordered when something is unavailable, and the exit code is 1" with scenarios {
  files = Files { list: ["tips,1,2027-01-09,,,", "tips,1,,,,"] }
  result = run_on(files)
  expect result.exit_code == 1
  expect result.stdout.contains("Order from A") and result.stdout.contains("can't arrive by")
}

test "each row that's unavailable is listed with its reason" with scenarios {
  files = Files {
    list: [
      "agar,100 g,,,,",
      "serum,1 L,,Silver,yes,",
      "serum,1 L,,,,sterile",
      "serum,1 kg,,,,",
      "serum,1 L,2027-01-10,,,",
    ],
    catalog: ["Fenn,F-1,serum,Gold,,1 L,300.00,3,"],
    suppliers: ["Fenn,10.00,,,"],
  }

  expect run_on(files) == CommandResult {
    exit_code: 1,
    stdout: """
      Order from Fenn
        Packs  SKU  Item          Pack    Each  Amount  Arrives     Notes
            1  F-1  serum (Gold)  1 L   300.00  300.00  2027-01-10
                    Shipping                     10.00
                    Total                       310.00

      Unavailable
        agar            100 g  not in the catalog
        serum (Silver)  1 L    nobody sells this product, and it has no substitute
        serum           1 L    not sold with these specs: sterile
        serum           1 kg   not sold by mass

      Comparison with the old rule (lowest unit price)
                             Old     New
        Suppliers              1       1
        Goods             300.00  300.00
        Shipping           10.00   10.00
        Chilled shipping    0.00    0.00
        Total             310.00  310.00
        Saving: 0.00

      """,
  }
}

test "an extra pack isn't said to be in place of a product that was bought" with scenarios {
  files = Files {
    list: ["serum,1,,Gold,,", "serum,1,,Plain,yes,"],
    catalog: ["A,G,serum,Gold,,1,3,0,", "A,P,serum,Plain,,1,5,0,"],
    suppliers: ["A,0,,13,"],
  }

  printed = run_on(files).stdout
  expect printed.contains("1  G    serum (Gold)") and printed.contains("2  P    serum (Plain)")
  expect printed.contains("1 extra") and not printed.contains("in place of")
}

test "extra packs that the minimum order takes aren't put down to free shipping alone"
    with scenarios {
  files = Files {
    list: ["tips,1,,,,"],
    catalog: ["A,S,tips,,,100,40,3,"],
    suppliers: ["A,5,120,100,"],
  }

  printed = run_on(files).stdout
  expect printed.contains("2 extra to reach the minimum order and free shipping\n")
}

test "extra packs go past the minimum if free shipping saves more than they cost" with scenarios {
  files = Files {
    list: ["tips,100,,,,"],
    catalog: ["Fenn,F-1,tips,,,100,20.00,2,"],
    suppliers: ["Fenn,25.00,60.00,40.00,"],
  }

  expect run_on(files) == CommandResult {
    stdout: """
      Order from Fenn
        Packs  SKU  Item      Pack   Each  Amount  Arrives     Notes
            3  F-1  tips      100   20.00   60.00  2027-01-09  2 extra to reach the minimum order and free shipping
                    Shipping                 0.00
                    Total                   60.00

      Comparison with the old rule (lowest unit price)
                            Old    New
        Suppliers             1      1
        Goods             20.00  60.00
        Shipping          25.00   0.00
        Chilled shipping   0.00   0.00
        Total             45.00  60.00
        The old order isn't valid, so it couldn't have been placed.
        It buys 20.00 from Fenn, whose minimum is 40.00.

      """,
  }
}

test "a search that's cut short says so, and still doesn't cost more than the old order"
    with scenarios {
  // The search starts from the cheapest pack, which here is far below its supplier's minimum.
  files = Files {
    list: ["tips,1,,,,"],
    catalog: ["A,S,tips,,,1,1,3,", "B,L,tips,,,1000,30,3,"],
    suppliers: ["A,0,,500,", "B,0,,,"],
  }

  hurried = run_on(files, "--effort 0").stdout
  expect hurried.starts_with("Order from B") and hurried.contains("Saving: 0.00")
  expect hurried.contains("there may be a cheaper order")
}

test "a reader that goes away ends the tool with 141" with scenarios {
  with_files(Files { list: ["tips,1,,,,"] }, () => {
    process = start_command(arguments)
    process.close_output()
    expect process.wait_for_exit(1m) == 141
  })
}

test "the order is placed today unless a date is given" with scenarios {
  with_files(Files { list: ["tips,1,,,,"] }, () => {
    arrives = time.date(Clock.now() + 72h)
    expect run_command("list catalog suppliers").stdout.contains("{arrives}")
  })
}

// The simulated machine has no zone files. This is a TZif file with one offset, of nine hours.
fn tokyo_file() -> List<u8> {
  var file = concat(["TZif", List.filled(32, u8(0))])
  for number in [u32(1), 4, 9 * 3600] { file.put_be32(number) }
  concat([file, [0, 0], "JST", [0]])
}

fn in_zone(name: Str, now: Str, scene: fn()) {
  tokyo = tokyo_file()
  zones = [("/usr/share/zoneinfo/Asia/Tokyo", tokyo[..])]
  scenarios.run(main, autostart: false, settings: ["TZ={name}"], files: zones, () => {
    move_clock((time.parse(now) else panic("that's not a time")) - Clock.now())
    scene()
  })
}

test "without a date, the order is placed on the local date, and not on UTC's" with scenarios {
  (name, now, last_too_soon, arrives) = each(
    ("Asia/Tokyo", "2027-01-07T22:24:00Z", "2027-01-12", "2027-01-13"),
    ("Asia/Tokyo", "2027-01-07T14:59:00Z", "2027-01-11", "2027-01-12"),
    ("PST8", "2027-01-07T07:59:00Z", "2027-01-10", "2027-01-11"),
    ("PST8", "2027-01-07T08:00:00Z", "2027-01-11", "2027-01-12"),
  )

  files = Files {
    list: ["tips,1,,,,", "tips,2,{last_too_soon},,,"],
    catalog: ["A,S,tips,,,100,5,5,"],
  }

  in_zone(name, now, () => {
    write_files(files)
    result = run_command("list catalog suppliers")
    expect result.exit_code == 1 and result.stdout.contains("5.00  {arrives}\n")
    expect result.stdout.contains("tips  2  can't arrive by {last_too_soon}\n")
  })
}

fn stopped_by(what: Str) -> CommandResult {
  CommandResult {
    exit_code: 3,
    stderr: "lab-order: {what} failed its check, so no order is shown. This is a bug\n",
  }
}

test "no order is printed if the Python filter passes a late product" with scenarios {
  files = Files { list: ["tips,1,2027-01-09,,,"] }
  OldModule.shortlists.answer_next([Shortlist { products: [0], rejection: none }])
  result = run_on(files)
  expect result.exit_code == 3 and result.stdout == ""
}

test "no order is printed if the Python filter passes a product that lacks a spec" with scenarios {
  files = Files { list: ["tips,1,,,,filtered; sterile"], catalog: ["A,S,tips,,filtered,100,5,3,"] }
  OldModule.shortlists.answer_next([Shortlist { products: [0], rejection: none }])
  result = run_on(files)
  expect result.exit_code == 3 and result.stdout == ""
}

test "no order is printed if the Python filter drops a product that would do" with scenarios {
  files = Files { list: ["tips,1,,,,"] }
  OldModule.shortlists.answer_next([
    each(
      Shortlist { products: [], rejection: :other_item },
      Shortlist { products: [1], rejection: none },
    ),
  ])

  expect run_on(files) == stopped_by("the old filter")
}

test "no order is printed if the old order leaves out a need or has a spare pack" with scenarios {
  files = Files { list: ["tips,1,,,,"] }
  wrong: List<List<Purchase>> = [[], [buy(0, 1, 2)]]
  for purchases in wrong {
    OldModule.order.answer_next(purchases)
    expect run_on(files) == stopped_by("the old order")
  }
}
