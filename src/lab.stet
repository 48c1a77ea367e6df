// What the three input files describe. Records refer to each other by position in a Lab's lists.
// So a `row` is a position in the shopping list, and a `need` is what that row asks for.
import time { Date }

// These two limits keep the arithmetic exact: ten million in money, and a thousand tonnes.
pub type Cents = Int where 0 <= it <= 1_000_000_000
pub type Amount = Int where 1 <= it <= 1_000_000_000_000_000_000

pub type Price = Cents where it >= 1

// `amount` is in the base unit that the old module uses for the dimension, such as nL for "volume".
pub data Quantity { dimension: Text, amount: Amount }

// A name as it was typed, and the key by which it's compared.
pub data Name { text: Text, key: Text }

pub data Supplier {
  name: Name,
  shipping: Cents,
  free_from: Cents?,  // Goods worth this much or more ship free.
  minimum: Cents,
  chilled_fee: Cents,
}

// One entry of the catalog: a pack of a maker's product, from one supplier.
pub data Product {
  supplier: Size,
  sku: Text,
  item: Name,
  name: Name,
  specs: List<Text>,
  pack: Quantity,
  pack_text: Text,
  price: Price,
  arrives: Date,
  is_chilled: Bool,
}

pub type Preference = any_product | preferred(Name) | no_substitute(Name)

// What one row of the list asks for. The last three fields only matter when rows share packs.
pub data Need {
  item: Name,
  wanted: Quantity,
  wanted_text: Text,
  deadline: Date?,
  preference: Preference,
  specs: List<Text>,
  line: Size = 0,
  who: Text = "",
  wants_own_pack: Bool = false,
}

// Returns the product that the need would rather have, if this one is a substitute for it.
pub fn Need.replaced_by(self, product: Product) -> read Name? {
  if @preference is :preferred(name) and name.key != product.name.key { name } else { none }
}

pub data Lab {
  ordered_on: Date,
  suppliers: List<Supplier>,
  products: List<Product>,
  needs: List<Need>,
}

// Why the product that came closest to meeting a need won't do.
pub type Rejection = other_item | other_product | lacks_specs | other_dimension | too_late

// The products that will do for a need, or else the reason that it's unavailable.
pub data Shortlist { products: List<Size>, rejection: Rejection? }
  where products.is_empty() == (rejection is not none)

// Whole packs of a product, bought for a row. Extra packs only serve to reach a minimum order or
// free shipping.
pub data Purchase { row: Size, product: Size, packs: Amount, is_extra: Bool = false }

// How much of a product a row gets, when rows share packs.
pub data Share { row: Size, product: Size, amount: Int } where amount >= 1
