"""The Python side of old_module.stet. It only translates, and lab_order makes every decision."""
import lab_order
from stet import BadQuantity, Quantity

MAX_AMOUNT = 10**18  # The range of Amount, in lab.stet.


def convert(text):
    try:
        quantity = lab_order.convert(text)
    except ValueError as error:
        raise BadQuantity(str(error)) from None
    if quantity.amount > MAX_AMOUNT:
        raise BadQuantity("the quantity is too large")
    return Quantity(quantity.dimension, quantity.amount)
