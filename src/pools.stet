// Finds which rows could share packs with each other.
import graph { UnionFind }
import ./flow { Fit, Want }
import ./lab { Amount, Lab, Shortlist }

// Rows that are linked by products that they accept, in list order, and those products, in catalog
// order. No other pool accepts any of them. A product's slot is its position in `products`.
pub data Pool {
  rows: List<Size>,
  products: List<Size>,
  first_rows: List<Size>,  // by slot: the first row that accepts it
}

// Rows that every product fits in the same way, and what they want between them.
pub data Group { rows: List<Size>, want: Want }

// Each available row that doesn't want its own pack is in one pool, which it may have to itself.
pub fn find(lab: Lab, shortlists: [Shortlist]) -> List<Pool> {
  var rows = List<Size>(), linked = UnionFind()
  for row, shortlist in shortlists {
    if lab.needs[row].wants_own_pack { continue }
    first = shortlist.products.first() else continue
    rows.push(row)
    for product in shortlist.products { _ = linked.union(first, product) }
  }

  labels = linked.labels(lab.products.size)
  rows.group_by(row => labels[shortlists[row].products[0]]).map((_, members) => {
    var first_rows = Map<Size, Size>()
    for row in reverse members {
      for product in shortlists[row].products { first_rows[product] = row }
    }

    by_product = first_rows.entry_list().sorted_by(pair => pair.key)
    Pool {
      rows: members,
      products: by_product.map(pair => pair.key),
      first_rows: by_product.map(pair => pair.value),
    }
  })
}

pub fn Pool.slot(self, product: Size) -> Size { @products.partition_point(each => each < product) }

// `fit` is given a row and a product that it accepts.
pub fn Pool.groups(
  self,
  lab: Lab,
  shortlists: [Shortlist],
  fit: fn(Size, Size) -> Fit,
) -> List<Group> {
  var groups = List<Group>(), latest = Map<List<Fit>, Size>()
  for row in @rows {
    var fits = List.filled(@products.size, Fit.refused)
    for product in shortlists[row].products { fits[@slot(product)] = fit(row, product) }

    // Rows that want more than an Amount between them make several groups.
    amount = lab.needs[row].wanted.amount
    if latest.get(fits) is some(at) and Amount.of(groups[at].want.amount + amount) is some(sum) {
      groups[at].rows.push(row)
      groups[at].want.amount = sum
    } else {
      latest[fits] = groups.size
      groups.push(Group { rows: [row], want: Want { amount, fits } })
    }
  }

  groups
}
