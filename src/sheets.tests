import random { Rng }
import ./fixtures { catalog_header, january, lab_of, list_header, suppliers_header }

const acme = "Acme,12.50,200,25,30"

fn problem(list: [Str], catalog: [Str], suppliers: [Str]) -> Text {
  _ = lab_of(list, catalog, suppliers) catch e { return "{e.sheet}: {e.message}" }
  "no problem"
}

test "every column is read" {
  lab = lab_of(
    [" Serum ,1.5 L,2027-01-20,Gold FBS,yes,Sterile"],
    ["ACME,S-1,serum,Gold FBS,sterile; EU origin;,2 x 500 mL,310.05,3,yes"],
    [acme],
  )

  gold = Name { text: "Gold FBS", key: "gold fbs" }
  expect lab.suppliers == [
    Supplier {
      name: Name { text: "Acme", key: "acme" },
      shipping: 1250,
      free_from: 20_000,
      minimum: 2500,
      chilled_fee: 3000,
    },
  ]

  expect lab.products == [
    Product {
      supplier: 0,
      sku: "S-1",
      item: Name { text: "serum", key: "serum" },
      name: gold,
      specs: ["sterile", "eu origin"],
      pack: Quantity { dimension: "volume", amount: 1_000_000_000 },
      pack_text: "2 x 500 mL",
      price: 31_005,
      arrives: january(10),
      is_chilled: true,
    },
  ]

  expect lab.needs == [
    Need {
      item: Name { text: "Serum", key: "serum" },
      wanted: Quantity { dimension: "volume", amount: 1_500_000_000 },
      wanted_text: "1.5 L",
      deadline: january(20),
      preference: :no_substitute(gold),
      specs: ["sterile"],
      line: 2,
    },
  ]
}

test "empty cells mean no deadline, no free shipping and no fee, and empty rows are skipped" {
  lab = lab_of(["tips,96,,,,", ",,,,,", "tips,1,,Fine,,"], ["B,T,tips,,,96,5,0,"], ["B,9,,,"])
  expect lab.suppliers[0] is Supplier { free_from: none, minimum: 0, chilled_fee: 0, .. }
  expect not lab.products[0].is_chilled
  expect lab.needs is [
    Need { deadline: none, preference: :any_product, .. },
    Need { preference: :preferred(_), .. },
  ]
}

type SampleRow = gloves | more_gloves | named_gloves | tips

table row_text(row: SampleRow) -> Str {
  :gloves       => "gloves,100,,,,"
  :more_gloves  => "gloves,200,,,,"
  :named_gloves => "gloves,100,2027-01-20,Fine,yes,sterile"
  :tips         => "tips,100,,,,"
}

test "each row of a list is read as it would be alone, however often it's repeated" (
  rows: List<SampleRow>,
) {
  list = rows.map(row => row_text(row))
  expect lab_of(list, [], []).needs
    == List.filled_by(list.size, at => Need { ..lab_of([list[at]], [], []).needs[0], line: at + 2 })
}

// Reads a list that has more columns, and returns each row's line, who and own_pack.
fn sharing_cells(headings: Str, rows: [Str], is_sharing: Bool = true) -> List<(Int, Text, Bool)> {
  list = "{list_header.trim()}{headings}\n{rows.join("\n")}"
  lab = read_lab(list, catalog_header, suppliers_header, january(7), is_sharing)
  lab.needs.map(need => (Int(need.line), need.who, need.wants_own_pack))
}

test "who and own_pack are read for sharing, and either may be left out" {
  expect sharing_cells(", Who ,OWN_PACK", [
    "x,1,,,,, RNA bench , yes",
    "x,1,,,,,,no",
    "x,1,,,,,Al,",
  ]) == [(2, "RNA bench", true), (3, "", false), (4, "Al", false)]
  expect sharing_cells(",who", ["x,1,,,,,Al"]) == [(2, "Al", false)]
  expect sharing_cells(",own_pack", ["x,1,,,,,yes"]) == [(2, "", true)]
  expect sharing_cells("", ["x,1,,,,"]) == [(2, "", false)]
}

// Returns own_pack with one character left out, replaced or added, in every position.
fn slips_of_own_pack() -> List<Text> {
  right = "own_pack"
  var slips = List<Text>()
  for at in 0..=right.size {
    for typed in ["", " ", "\u{a0}", "\u{200b}", "-", "_", "s", "P"] {
      slips.push("{right[..at]}{typed}{right[at..]}")
      if at < right.size { slips.push("{right[..at]}{typed}{right[at + 1..]}") }
    }
  }

  slips
}

fn expect_own_pack_or_refusal(heading: Str) {
  quoted = "\"{heading.replace("\"", "\"\"")}\""
  rows = sharing_cells(",who,{quoted}", ["x,1,,,,,Al,yes"]) catch e {
    is_repeat = "{list_header.trim()},who".split(',').has(heading.trim().lower_ascii())
    expect e.message.contains(if is_repeat { "the same name" } else { "add an own_pack column" })
    return
  }

  expect rows is [(_, "Al", true)]
}

test "after any slip in own_pack's heading, a row that says yes doesn't share" {
  for heading in slips_of_own_pack() { expect_own_pack_or_refusal(heading) }
}

test "whatever own_pack's column is called, a row that says yes doesn't share" (heading: Text) {
  if not heading.chars.all(c => c.is_space()) { expect_own_pack_or_refusal(heading) }
}

test "every heading that might be own_pack is named, as it was typed" {
  expect sharing_cells(",Grant,,Own Pack", []) fails BadSheet {
    sheet: :list,
    message: `the headings "Grant", "Own Pack" aren't known. Correct them, or add an own_pack column`,
  }
}

test "other columns are ignored if they're blank, own_pack is there, or rows don't share" {
  expect sharing_cells(",,\u{a0}, ", ["x,1,,,,,a,b,c"]) == [(2, "", false)]
  expect sharing_cells(",grant, Own_Pack", ["x,1,,,,,R-17,yes"]) == [(2, "", true)]
  expect sharing_cells(",own pack", ["x,1,,,,,yes"], is_sharing: false) == [(2, "", false)]
  expect read_lab(
    list_header,
    "page," + catalog_header,
    "phone," + suppliers_header,
    january(7),
    true,
  ) succeeds
}

test "a bad own_pack is only refused for sharing" {
  rows: List<Str> = ["x,1,,,,,Al,yes", "x,1,,,,,Bo,maybe"]
  expect sharing_cells(",who,own_pack", rows) fails BadSheet { sheet: :list, .. }
  expect sharing_cells(",who,own_pack", rows, is_sharing: false) == [(2, "", false), (3, "", false)]
}

test "a row's line counts blank lines, empty rows and line breaks in cells" {
  rows: List<Str> = ["", "x,1,,,,,\"Al\nBo\"", ",,,,,,", "x,1,,,,,"]
  expect sharing_cells(",who", rows) == [(3, "Al\nBo", false), (6, "", false)]
}

test "a misspelled or missing header is refused" {
  misspelled = list_header.replace("no_substitute", "no_subsitute") + "tips,1,,Fine,yes,"
  expect read_lab(
    each(misspelled[..], ""),
    catalog_header,
    suppliers_header,
    january(7),
  ) fails BadSheet { sheet: :list, .. }
}

test "a list's only row isn't taken for its header" {
  expect read_lab(
    "tips,1,2027-01-20,Fine,yes,",
    catalog_header,
    suppliers_header,
    january(7),
  ) fails BadSheet { sheet: :list, message: "the first row lacks the heading item" }
}

test "a bad row of the list is refused, with its line" {
  for (row, expected) in [
    (",1,,,,", "item: can't be blank"),
    ("tips,2 jars,,,,", "amount: the unit isn't known"),
    ("tips,1000001 kg,,,,", "amount: the quantity is too large"),
    ("tips,1,,,yes,", "product: has to be given if there's no substitute"),
  ] {
    expect problem(["tips,1,,,,", row], [], []) == "list: line 3: {expected}"
  }

  expect problem(["tips,1,2027-02-30,,,"], [], []).contains("needed_by")
  expect problem(["tips,1,,Fine,maybe,"], [], []).contains("no_substitute")
  expect problem(["tips,1"], [], [])
    == "list: a row has a different number of cells than the header, on line 2"
}

test "a bad row of the catalog is refused, with its line" {
  for (row, expected) in [
    ("Other,U,tips,,,96,5,0,", "supplier: isn't in the suppliers file"),
    ("Acme,T,tips,,,96,6,0,", "sku: is listed twice"),
    ("Acme,U,tips,,,0,5,0,", "pack: the quantity is zero"),
    ("Acme,U,tips,,,96,0,0,", "price: can't be zero"),
    ("Acme,U,tips,,,96,-5,0,", "price: must be from 0 to 10,000,000"),
    ("Acme,U,tips,,,96,5,9000000000000,", "lead_days: is too large"),
  ] {
    expect problem([], ["Acme,T,tips,,,96,5,0,", row], [acme]) == "catalog: line 3: {expected}"
  }

  expect problem([], ["Acme,T,tips,,,96,5.001,0,"], [acme]).contains("price")
  expect problem([], ["Acme,T,tips,,,96,5,-1,"], [acme]).contains("lead_days")
}

expect problem([], [], [acme, "acme,1,,,"]) == "suppliers: line 3: supplier: is listed twice"

const white_space =
  " \t\n\r\u{b}\u{c}\u{85}\u{a0}\u{1680}\u{2000}\u{2007}\u{2009}\u{2028}\u{202f}\u{205f}\u{3000}"

// Puts a run of any white space in place of each space.
fn respaced(edit rng: Rng, text: Str) -> Text {
  var out = ""
  for word in text.split(' ') {
    if not out.is_empty() {
      for _ in 0..=rng.below(3) {
        out.push_char(rng.choice(white_space.char_list()) else panic("there's white space"))
      }
    }

    out.add(word)
  }

  out
}

test "names match however their words are spaced, and are kept as typed" (seed: u32) {
  var rng = random.new(seed)
  typed = List.filled_by(8, _ => respaced(edit rng, "One two three"))
  cells = typed.map(text => "\"{text}\"")
  lab = lab_of(
    ["{cells[0]},1,,{cells[1]},yes,{cells[2]}"],
    ["{cells[3]},S,{cells[4]},{cells[5]},{cells[6]},1,5,0,"],
    ["{cells[7]},0,,,"],
  )

  spelled = typed.map(text => Name { text, key: "one two three" })
  need = lab.needs[0]
  product = lab.products[0]
  expect need.item == spelled[0] and need.preference == :no_substitute(spelled[1])
  expect product.item == spelled[4] and product.name == spelled[5]
  expect need.specs == ["one two three"] and product.specs == need.specs
  expect lab.suppliers[0].name == spelled[7]
}

test "a space still differs from none, and SKUs are still compared as typed" {
  expect name("fetal serum").key != name("fetalserum").key
  expect problem([], ["Acme,T 1,tips,,,1,5,0,", "Acme,T  1,tips,,,1,5,0,"], [acme]) == "no problem"
}

expect problem([], [], ["A B,1,,,", "A  B,1,,,"]) == "suppliers: line 3: supplier: is listed twice"

// Spellings have the same `capitals` if they differ only in their spaces, or in which of two
// characters for the same letter was typed.
table Spelling | typed: Str                | product: Int | capitals: Int {
  mouse        | "Gapdh fwd"               | 0            | 0
  mouse_spaced | " Gapdh \u{a0}fwd"        | 0            | 0
  human        | "GAPDH fwd"               | 0            | 1
  human_spaced | "GAPDH\u{a0}fwd\u{a0}"    | 0            | 1
  small        | "gapdh fwd"               | 0            | 2
  micro_sign   | "Ros\u{e9} 10 \u{b5}L"    | 1            | 0
  greek_mu     | "Rose\u{301} 10 \u{3bc}L" | 1            | 0
  small_liter  | "Ros\u{e9} 10 \u{b5}l"    | 1            | 1
}

data SpelledRow { is_primer: Bool, spelling: Spelling, insists: Bool }
data SpelledEntry { is_primer: Bool, spelling: Spelling, is_late: Bool }

test "a row is refused exactly if it insists on a product that its item has in two capitalizations" (
  rows: List<SpelledRow>,
  entries: List<SpelledEntry>,
) {
  list = rows.map(row => "{row.is_primer},1,2027-01-08,{row.spelling.typed},{row.insists},")
  catalog = List.filled_by(entries.size, at => {
    entry = entries[at]
    "Acme,{at},{entry.is_primer},{entry.spelling.typed},,1,5,{if entry.is_late { 9 } else { 0 }},"
  })

  unclear = rows.find_where(row => {
    matching = entries.filter(entry => {
      entry.is_primer == row.is_primer and entry.spelling.product == row.spelling.product
    })

    row.insists and matching.any(entry => entry.spelling.capitals != matching[0].spelling.capitals)
  })

  found = problem(list.map(row => row[..]), catalog.map(row => row[..]), [acme])
  expect match unclear {
    some(at) => found.starts_with("list: line {at + 2}: product: has no substitute, but")
    none => found == "no problem"
  }
}
