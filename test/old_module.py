#!/usr/bin/env python3
"""Tests the old Python module by itself."""
import sys
import unittest
from contextlib import suppress
from dataclasses import replace
from itertools import product
from pathlib import Path
from string import ascii_lowercase

sys.dont_write_bytecode = True
sys.path.insert(0, str(Path(__file__).resolve().parent.parent / "legacy"))
from lab_order import UNITS, Need, Product, Quantity, Rejection, convert, pick, rejection

ETHANOL = Product("ethanol", "pure", frozenset({"acs"}), convert("1 L"), price=2000, lead_days=3)
NEED = Need("ethanol", convert("2.5 L"))
STRENGTH_ADVICE = "10 x 500 mL for ten, or put a strength in specs"


class Conversion(unittest.TestCase):
    def test_equal_quantities_convert_alike(self):
        for left, right in [
            ("6 x 500 mL", "3 L"), ("6×500ML", "3l"), (".5 mL", "500 µL"), ("1 μL", "1000 nL"),
            ("1 gal", "3.785411784 L"), ("16 oz", "1 lb"), ("1 lb", "453.59237 g"),
            ("0.001 kg", "1000 mg"), ("1 mg", "1000 ug"), ("1 ug", "1000 ng"),
            ("1 mol", "1000 mmol"), ("1 mmol", "1000 umol"), ("1 umol", "1000 nmol"),
            ("1 nmol", "1000 pmol"), ("2 kU", "2000 U"), ("50 preps", "50 rxn"),
            ("2 dozen", "24"), ("10 x 96", "960 each"), ("3 x 0.1 g", "0.3 g"),
        ]:
            self.assertEqual(convert(left), convert(right), left)

    def test_dimensions_stay_apart(self):
        self.assertEqual(convert("1 mL"), Quantity("volume", 10**6))
        self.assertEqual(convert("1 mg"), Quantity("mass", 10**6))

    def test_every_unit_has_its_size(self):
        """Nothing checks a conversion when the command runs, so each unit is given here."""
        cubic_inch, grain = 254**3, 64_798_910
        for dimension, sizes in {
            "volume": {"nL": 1, "µL": 1e3, "mL": 1e6, "L": 1e9, "gal": 231 * cubic_inch},
            "mass": {"ng": 1, "µg": 1e3, "mg": 1e6, "g": 1e9, "kg": 1e12,
                     "lb": 7000 * grain, "oz": 437.5 * grain},
            "moles": {"pmol": 1, "nmol": 1e3, "µmol": 1e6, "mmol": 1e9, "mol": 1e12},
            "activity": {"U": 1e3, "kU": 1e6},
            "reactions": {"rxn": 1, "rxns": 1, "prep": 1, "preps": 1, "test": 1, "tests": 1},
            "count": {"": 1, "each": 1, "ea": 1, "pc": 1, "pcs": 1, "dozen": 12},
        }.items():
            for unit, size in sizes.items():
                self.assertEqual(convert(f"1 {unit}"), Quantity(dimension, size), unit)

    def test_the_micro_sign_only_ever_means_a_millionth(self):
        accepted = set()
        for micro, before, after in product("µμ", ["", *ascii_lowercase], ["", "mol", *ascii_lowercase]):
            with suppress(ValueError):
                quantity = convert(f"1000000 {before}{micro}{after}")
                accepted.add(f"{before}µ{after}")
                self.assertEqual(quantity, convert(f"1 {after}"), before + micro + after)
        self.assertEqual(accepted, {"µl", "µg", "µmol"})

    def test_an_x_is_a_count_unless_it_is_spaced_like_a_strength(self):
        spaces = ["", " ", "  ", "\t", "\N{NO-BREAK SPACE}", "\N{THIN SPACE}"]
        for count, before, x, after, (number, unit) in product(
            [1, 6, 10, 1000], spaces, "xX×", spaces, product([1, 500], [*UNITS, " mL", " µL", "ML"])
        ):
            text = f"{count}{before}{x}{after}{number}{unit}"
            if after and not before:
                with self.assertRaisesRegex(ValueError, STRENGTH_ADVICE, msg=text):
                    convert(text)
            else:
                self.assertEqual(convert(text), convert(f"{count * number}{unit}"), text)

    def test_a_strength_gets_the_advice_whatever_surrounds_it(self):
        for start, number, x, rest in product(
            ["", "6 x ", "PBS "], ["0", "10", "0.5", ".5", "2.", "1,000"], "xX×",
            ["500 mL", "0 g", "3 jars", "6 x 1 L", "stock"],
        ):
            text = f"{start}{number}{x} {rest}"
            with self.assertRaisesRegex(ValueError, STRENGTH_ADVICE, msg=text):
                convert(text)

    def test_unclear_quantities_are_refused(self):
        for text in ["", "mL", "1,500 mL", "-1 L", "0 g", "0 x 5 g", "1.5 each", "3 jars", "1e3 g", "500 µ"]:
            with self.assertRaises(ValueError, msg=text):
                convert(text)


class Filter(unittest.TestCase):
    def test_each_rejection(self):
        for change, expected in [
            ({}, None),
            ({"item": "methanol"}, Rejection.OTHER_ITEM),
            ({"only_product": "pure"}, None),
            ({"only_product": "purer"}, Rejection.OTHER_PRODUCT),
            ({"specs": frozenset({"acs"})}, None),
            ({"specs": frozenset({"acs", "sterile"})}, Rejection.LACKS_SPECS),
            ({"wanted": convert("1 kg")}, Rejection.OTHER_DIMENSION),
            ({"days_left": 3}, None),
            ({"days_left": 2}, Rejection.TOO_LATE),
            ({"days_left": 0}, Rejection.TOO_LATE),
        ]:
            self.assertEqual(rejection(replace(NEED, **change), ETHANOL), expected, change)


class Pick(unittest.TestCase):
    def test_the_lowest_unit_price_wins_however_large_the_pack(self):
        drum = replace(ETHANOL, pack=convert("20 L"), price=39999)
        self.assertEqual(pick(NEED, [ETHANOL, drum]), (1, 1))

    def test_packs_are_rounded_up_and_the_first_of_a_tie_wins(self):
        half = replace(ETHANOL, pack=convert("500 mL"), price=1000)
        self.assertEqual(pick(NEED, [ETHANOL, half]), (0, 3))
        self.assertEqual(pick(NEED, [half, ETHANOL]), (0, 5))

    def test_a_rejected_product_is_never_picked(self):
        late = replace(ETHANOL, price=1, lead_days=9)
        self.assertEqual(pick(replace(NEED, days_left=5), [late, ETHANOL]), (1, 3))
        self.assertIsNone(pick(replace(NEED, days_left=5), [late]))


unittest.main()
