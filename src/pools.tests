import ./fixtures { lab_of }
import ./old_module

const catalog: [Str; 4] = [
  "A,0,serum,Gold,,1 L,9,0,",
  "A,1,serum,Plain,,1 L,9,0,",
  "A,2,serum,,,1 kg,9,0,",
  "A,3,tips,,,1,9,0,",
]

fn pools_of(list: [Str]) -> List<Pool> {
  lab = lab_of(list, catalog, ["A,0,,,"], is_sharing: true)
  find(lab, old_module.shortlists(lab))
}

test "rows are pooled if products link them, even by way of another row" {
  list = ["serum,1 L,,Plain,yes,,,", "serum,1 L,,Gold,yes,,,", "serum,1 g,,,,,,", "serum,1 L,,,,,,"]
  expect pools_of(list[..3]).map(pool => pool.rows) == [[0], [1], [2]]
  expect pools_of(list) == [
    Pool { rows: [0, 1, 3], products: [0, 1], first_rows: [1, 0] },
    Pool { rows: [2], products: [2], first_rows: [2] },
  ]
}

test "an unavailable row and one that wants its own pack are in no pool" {
  expect pools_of(["tips,1,,,,sterile,,", "tips,1,,,,,,yes", "tips,1,,,,,,no"])
    == [Pool { rows: [2], products: [3], first_rows: [2] }]
}

fn groups_of(list: [Str]) -> List<Group> {
  lab = lab_of(list, catalog, ["A,0,,,"])
  shortlists = old_module.shortlists(lab)
  find(lab, shortlists)[0].groups(lab, shortlists, (_, _) => :welcome)
}

test "rows that accept the same products want their sum" {
  expect groups_of(["serum,1 nL,,,,", "serum,2 nL,,Plain,yes,", "serum,4 nL,2027-02-01,,,"]) == [
    Group { rows: [0, 2], want: Want { amount: 5, fits: [:welcome, :welcome] } },
    Group { rows: [1], want: Want { amount: 2, fits: [:refused, :welcome] } },
  ]
}

test "rows may want more between them than any one row may" {
  half = "serum,500000 kg,,,,"
  expect groups_of([half, half, half, half, half]).map(group => group.rows.size) == [2, 2, 1]
}
