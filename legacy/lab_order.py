"""The old ordering module: converts catalog units, filters products and picks the lowest unit price.

It knows nothing of shipping or minimum orders. Names are compared exactly, so the caller settles
their case and spacing. Money is in cents.
"""
import re
from dataclasses import dataclass
from enum import IntEnum
from fractions import Fraction

# Each unit's size in the base unit of its dimension. The bases (nL, ng, pmol, thousandths of an
# enzyme unit) are small enough that any amount a lab would order is a whole number of them.
UNITS_BY_DIMENSION = {
    "volume": {"nl": 1, "ul": 10**3, "ml": 10**6, "l": 10**9, "gal": 3_785_411_784},
    "mass": {
        "ng": 1, "ug": 10**3, "mg": 10**6, "g": 10**9, "kg": 10**12,
        "oz": 28_349_523_125, "lb": 453_592_370_000,
    },
    "moles": {"pmol": 1, "nmol": 10**3, "umol": 10**6, "mmol": 10**9, "mol": 10**12},
    "activity": {"u": 10**3, "ku": 10**6},
    "reactions": {"rxn": 1, "rxns": 1, "prep": 1, "preps": 1, "test": 1, "tests": 1},
    "count": {"": 1, "each": 1, "ea": 1, "pc": 1, "pcs": 1, "dozen": 12},
}
UNITS = {
    unit: (dimension, size)
    for dimension, units in UNITS_BY_DIMENSION.items()
    for unit, size in units.items()
}
QUANTITY = re.compile(r"(?:([0-9]+)\s*[x×]\s*)?([0-9]+(?:\.[0-9]+)?|\.[0-9]+)\s*([a-z]*)")
# "10X 500 mL" may be ten bottles, or one at tenfold strength.
STRENGTH = re.compile(r"[0-9]\.?[xX×]\s")


@dataclass(frozen=True)
class Quantity:
    dimension: str
    amount: int


@dataclass(frozen=True)
class Product:
    item: str
    name: str
    specs: frozenset
    pack: Quantity
    price: int
    lead_days: int


@dataclass(frozen=True)
class Need:
    item: str
    wanted: Quantity
    specs: frozenset = frozenset()
    only_product: str | None = None  # Set if no substitute will do.
    days_left: int | None = None  # None if there's no deadline.


class Rejection(IntEnum):
    """Why a product won't do. The higher it is, the closer the product came."""

    OTHER_ITEM = 1
    OTHER_PRODUCT = 2
    LACKS_SPECS = 3
    OTHER_DIMENSION = 4
    TOO_LATE = 5


def convert(text):
    """Reads a quantity such as "2.5 L" or "6 x 500 mL" exactly, or raises ValueError."""
    if STRENGTH.search(text):
        raise ValueError(
            "an x that touches its number may be a strength. "
            "Write 10 x 500 mL for ten, or put a strength in specs"
        )
    # casefold turns the micro sign into the Greek mu, so that one replacement covers both.
    # It's only a prefix, since a u with nothing after it is the enzyme unit.
    match = QUANTITY.fullmatch(re.sub("μ(?=[a-z])", "u", text.strip().casefold()))
    if not match:
        raise ValueError("expected a quantity such as 2.5 L or 6 x 500 mL")
    multiple, number, unit = match.groups()
    if unit not in UNITS:
        raise ValueError("the unit isn't known")
    dimension, size = UNITS[unit]
    amount = int(multiple or 1) * Fraction(number) * size
    if amount == 0:
        raise ValueError("the quantity is zero")
    if amount.denominator != 1:
        raise ValueError("the quantity is too fine a fraction of its unit")
    return Quantity(dimension, int(amount))


def rejection(need, product):
    """Returns why the product won't do for the need, or None if it will."""
    if product.item != need.item:
        return Rejection.OTHER_ITEM
    if need.only_product is not None and product.name != need.only_product:
        return Rejection.OTHER_PRODUCT
    if not need.specs <= product.specs:
        return Rejection.LACKS_SPECS
    if product.pack.dimension != need.wanted.dimension:
        return Rejection.OTHER_DIMENSION
    if need.days_left is not None and product.lead_days > need.days_left:
        return Rejection.TOO_LATE
    return None


def acceptable(need, products):
    """Returns the positions of the products that will do for the need."""
    return [at for at, product in enumerate(products) if rejection(need, product) is None]


def pick(need, products):
    """Returns (position, packs) for the acceptable product with the lowest unit price, or None.

    The first of several with the same unit price wins.
    """
    positions = acceptable(need, products)
    if not positions:
        return None
    best = min(positions, key=lambda at: Fraction(products[at].price, products[at].pack.amount))
    return best, -(-need.wanted.amount // products[best].pack.amount)
