"""The Python side of old_module.stet. It only translates, and lab_order makes every decision."""
from collections import defaultdict

import lab_order
from stet import BadQuantity, Purchase, Quantity, Rejection, Shortlist

MAX_AMOUNT = 10**18  # The range of Amount, in lab.stet.


def convert(text):
    try:
        quantity = lab_order.convert(text)
    except ValueError as error:
        raise BadQuantity(str(error)) from None
    if quantity.amount > MAX_AMOUNT:
        raise BadQuantity("the quantity is too large")
    return Quantity(quantity.dimension, quantity.amount)


def shortlists(needs, products):
    result = []
    for need, positions, candidates in with_candidates(needs, products):
        passed = [positions[at] for at in lab_order.acceptable(need, candidates)]
        result.append(Shortlist(passed, None if passed else closest_rejection(need, candidates)))
    return result


def order(needs, products):
    purchases = []
    for row, (need, positions, candidates) in enumerate(with_candidates(needs, products)):
        if picked := lab_order.pick(need, candidates):
            at, packs = picked
            purchases.append(Purchase(row, positions[at], packs))
    return purchases


def closest_rejection(need, candidates):
    rejections = (lab_order.rejection(need, product) for product in candidates)
    return Rejection(max(rejections, default=lab_order.Rejection.OTHER_ITEM).name.lower())


def with_candidates(needs, products):
    """Yields each need, the catalog positions of its item, and the products at those positions.

    The old module scans all that it's given for each need, which is too slow for a whole catalog.
    """
    positions = defaultdict(list)
    for position, product in enumerate(products):
        positions[product.item].append(position)
    for need in needs:
        found = positions[need.item]
        yield to_need(need), found, [to_product(products[position]) for position in found]


def to_need(need):
    wanted = lab_order.Quantity(*need.wanted)
    return lab_order.Need(need.item, wanted, frozenset(need.specs), need.only_product, need.days_left)


def to_product(product):
    pack = lab_order.Quantity(*product.pack)
    specs = frozenset(product.specs)
    return lab_order.Product(product.item, product.name, specs, pack, product.price, product.lead_days)
