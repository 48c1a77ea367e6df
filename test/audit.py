#!/usr/bin/env python3
"""Runs the built program, $PROGRAM, on generated labs of real size, and audits what it prints.

Every figure is worked out again from the generated data, with no help from the program or the old
module.
"""
import os
import random
import re
import subprocess
from collections import Counter, namedtuple
from datetime import date, timedelta
from fractions import Fraction

TODAY = date(2027, 1, 7)
PACKS = {"100 mL": 100, "0.25 L": 250, "500 mL": 500, "4 x 250 mL": 1000, "2.5 L": 2500}

Supplier = namedtuple("Supplier", "name shipping free_from minimum chilled_fee")
Product = namedtuple("Product", "supplier sku item maker pack price arrives is_chilled")
Need = namedtuple("Need", "item ml deadline only_maker")


def money(cents):
    return "" if cents is None else f"{cents // 100}.{cents % 100:02}"


def generate(rng, need_count, supplier_count):
    suppliers = [
        Supplier(f"S{n}", rng.randint(800, 2500), rng.choice([None, 10000, 25000, 50000]),
                 rng.choice([0, 0, 2500, 10000]), rng.choice([2000, 4500]))
        for n in range(supplier_count)
    ]
    needs, products = [], []
    for n in range(need_count):
        item, base, is_chilled = f"item{n}", rng.uniform(200, 5000), rng.random() < 0.2
        deadline = TODAY + timedelta(rng.randint(1, 14))
        needs.append(Need(item, rng.randint(1, 30) * 100, deadline, rng.choice(["", "", "X"])))
        for supplier in rng.sample(suppliers, rng.randint(1, supplier_count * 2 // 3)):
            for pack in rng.sample(sorted(PACKS), rng.randint(1, 3)):
                price = round(base * rng.uniform(0.85, 1.15) * (PACKS[pack] / 250) ** 0.8)
                arrives = TODAY + timedelta(rng.randint(1, 8))
                sku, maker = f"K{len(products)}", rng.choice("XY")
                products.append(Product(supplier, sku, item, maker, pack, price, arrives, is_chilled))
    return suppliers, products, needs


def run(suppliers, products, needs):
    sheets = {
        "list.csv": ["item,amount,needed_by,product,no_substitute,specs"] + [
            f"{n.item},{n.ml} mL,{n.deadline},{n.only_maker},{bool(n.only_maker)}," for n in needs
        ],
        "catalog.csv": ["supplier,sku,item,product,specs,pack,price,lead_days,chilled"] + [
            f"{p.supplier.name},{p.sku},{p.item},{p.maker},,{p.pack},{money(p.price)},"
            f"{(p.arrives - TODAY).days},{p.is_chilled}" for p in products
        ],
        "suppliers.csv": ["supplier,shipping,free_from,minimum_order,chilled_shipping"] + [
            ",".join([s.name, *map(money, s[1:])]) for s in suppliers
        ],
    }
    for name, rows in sheets.items():
        with open(name, "w") as file:
            file.write("\n".join(rows))
    command = [os.environ["PROGRAM"], *sheets, "--date", str(TODAY)]
    return subprocess.run(command, capture_output=True, text=True, timeout=300)


def will_do(need, product):
    return product.arrives <= need.deadline and need.only_maker in ("", product.maker)


def bills(purchases):
    """Returns each supplier's total by name, and whether every minimum is reached."""
    totals, is_valid = {}, True
    for supplier in {product.supplier for product, _ in purchases}:
        own = [(product, packs) for product, packs in purchases if product.supplier == supplier]
        goods = sum(product.price * packs for product, packs in own)
        is_free = supplier.free_from is not None and goods >= supplier.free_from
        is_chilled = any(product.is_chilled for product, _ in own)
        totals[supplier.name] = goods + supplier.shipping * (not is_free) + supplier.chilled_fee * is_chilled
        is_valid &= goods >= supplier.minimum
    return totals, is_valid


def audit(seed, need_count, supplier_count):
    """Returns whether the search finished."""
    suppliers, products, needs = generate(random.Random(seed), need_count, supplier_count)
    result = run(suppliers, products, needs)
    assert not result.stderr, result.stderr
    by_sku = {product.sku: product for product in products}
    by_item = {need.item: need for need in needs}

    purchases, printed_totals, bought = [], {}, Counter()
    for name, body in re.findall(r"^Order from (\S+)\n((?:  .*\n)+)", result.stdout, re.M):
        assert name not in printed_totals
        printed_totals[name] = re.search(r"Total +(\S+)", body)[1]
        for packs, sku in re.findall(r"^ +(\d+)  (K\d+)", body, re.M):
            product = by_sku[sku]
            assert product.supplier.name == name and will_do(by_item[product.item], product)
            purchases.append((product, int(packs)))
            bought[product.item] += int(packs) * PACKS[product.pack]

    choices = {need.item: [] for need in needs}
    for product in products:
        if will_do(by_item[product.item], product):
            choices[product.item].append(product)
    unavailable = re.findall(r"^  (item\d+) ", result.stdout, re.M)
    assert unavailable == [need.item for need in needs if not choices[need.item]]
    assert result.returncode == (1 if unavailable else 0)

    old_purchases = []
    for need in needs:
        if choices[need.item]:
            assert bought[need.item] >= need.ml
            best = min(choices[need.item], key=lambda p: Fraction(p.price, PACKS[p.pack]))
            old_purchases.append((best, -(-need.ml // PACKS[best.pack])))

    totals, is_valid = bills(purchases)
    old_totals, is_old_valid = bills(old_purchases)
    new, old = sum(totals.values()), sum(old_totals.values())
    assert is_valid and printed_totals == {name: money(cents) for name, cents in totals.items()}
    assert re.search(r"^  Total +(\S+) +(\S+)$", result.stdout, re.M).groups() == (money(old), money(new))
    if is_old_valid:
        assert new <= old and f"Saving: {money(old - new)}\n" in result.stdout
    else:
        assert "The old order isn't valid" in result.stdout
    return "cut short" not in result.stdout


for seed in range(10):
    for need_count, supplier_count in [(5, 6), (30, 6), (60, 10)]:
        assert audit(seed, need_count, supplier_count), (seed, need_count, supplier_count)
audit(0, 1000, 30)
