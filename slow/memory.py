#!/usr/bin/env python3
"""Measures the program's memory on labs that it can't settle. The gate doesn't run this.

    stet build && slow/memory.py tmp/main
"""
import os
import random
import subprocess
import sys
import tempfile
from pathlib import Path

MOST_MB = 600
HEADINGS = {
    "list": "item,amount,needed_by,product,no_substitute,specs",
    "catalog": "supplier,sku,item,product,specs,pack,price,lead_days,chilled",
    "suppliers": "supplier,shipping,free_from,minimum_order,chilled_shipping",
}


def many_supplier_sets(rng, count):
    """Ten items, of which each supplier sells three."""
    return (
        [f"{item},1,,,," for item in range(10)],
        [f"{n},{item},{item},,,1,{rng.uniform(20, 26):.2f},0,"
         for n in range(count) for item in rng.sample(range(10), 3)],
        [f"{n},{rng.randint(10, 25)},200,," for n in range(count)],
    )


def many_mixes(rng, count):
    """300 packs, which five of the suppliers sell at almost the same price."""
    return (
        ["bulk,300,,,,", *(f"{n},1,,,," for n in range(5))],
        [row for n in range(5) for row in (f"{n},B,bulk,,,1,10.0{n},0,", f"{n},S,{n},,,1,5,0,")],
        [f"{n},{rng.randint(20, 25)},500,," for n in range(count)],
    )


def many_shared_mixes(rng, count):
    """The same, with a second row for the bulk item, which a late product won't do for."""
    rows, catalog, suppliers = many_mixes(rng, count)
    return [*rows, "bulk,5,2027-01-08,,,"], [*catalog, "0,L,bulk,,,1,10.00,9,"], suppliers


def peak_mb(lab, options):
    with tempfile.TemporaryDirectory() as folder:
        paths = [Path(folder, name) for name in HEADINGS]
        for path, rows in zip(paths, lab):
            path.write_text("\n".join([HEADINGS[path.name], *rows]))
        child = subprocess.Popen([sys.argv[1], *paths, "--date", "2027-01-07", *options], stdout=subprocess.DEVNULL)
        _, status, usage = os.wait4(child.pid, 0)
    assert status == 0, status
    return usage.ru_maxrss // 1024


def fits(kind, count, effort, *options):
    peak = peak_mb(kind(random.Random(count), count), ["--effort", str(effort), *options])
    print(f"{kind.__name__}, {count} suppliers, --effort {effort}: {peak} MB", flush=True)
    return peak <= MOST_MB


assert all([
    fits(kind, count, effort)
    for kind in (many_supplier_sets, many_mixes) for count in (5, 100, 1000) for effort in (500, 3000)
] + [fits(many_shared_mixes, count, 3000, "--share") for count in (5, 100)])
