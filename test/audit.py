#!/usr/bin/env python3
"""Runs the built program, $PROGRAM, on generated labs of real size, and audits what it prints.

Every figure is worked out again from the generated data, with no help from the program or the old
module.
"""
import itertools
import os
import random
import re
import subprocess
from collections import Counter, defaultdict, namedtuple
from datetime import date, timedelta
from fractions import Fraction

TODAY = date(2027, 1, 7)
PACKS = {"100 mL": 100, "0.25 L": 250, "500 mL": 500, "4 x 250 mL": 1000, "2.5 L": 2500}
CUT_SHORT = "The search was cut short, so there may be a cheaper order. Try a higher --effort."

Supplier = namedtuple("Supplier", "name shipping free_from minimum chilled_fee")
Product = namedtuple("Product", "supplier sku item maker pack price arrives is_chilled specs", defaults=[()])
Need = namedtuple("Need", "item ml deadline only_maker preferred_maker specs own_pack", defaults=["", (), False])
Line = namedtuple("Line", "product packs extra goal in_place_of", defaults=[0, None, ()])
Share = namedtuple("Share", "line need product ml")
Bill = namedtuple("Bill", "goods shipping chilled")

seen = Counter()  # How often each rarer case was audited.


def money(cents):
    return "" if cents is None else f"{cents // 100}.{cents % 100:02}"


def generate(rng, need_count, supplier_count, shipping=(800, 2500), minimums=(0, 0, 2500, 10000)):
    suppliers = [
        Supplier(f"S{n}", rng.randint(*shipping), rng.choice([None, 10000, 25000, 50000]),
                 rng.choice(minimums), rng.choice([2000, 4500]))
        for n in range(supplier_count)
    ]
    needs, products = [], []
    for n in range(need_count):
        item, base, is_chilled = f"item{n}", rng.uniform(200, 5000), rng.random() < 0.2
        deadline = TODAY + timedelta(rng.randint(1, 14))
        needs.append(Need(item, rng.randint(1, 30) * 100, deadline, rng.choice(["", "", "X"])))
        for supplier in rng.sample(suppliers, rng.randint(1, supplier_count * 2 // 3)):
            for pack in rng.sample(sorted(PACKS), rng.randint(1, 3)):
                price = round(base * rng.uniform(0.85, 1.15) * (PACKS[pack] / 250) ** 0.8)
                arrives = TODAY + timedelta(rng.randint(1, 8))
                sku, maker = f"K{len(products)}", rng.choice("XY")
                products.append(Product(supplier, sku, item, maker, pack, price, arrives, is_chilled))
    return suppliers, products, needs


def complicate(rng, suppliers, products, needs, rows_each=(1, 3)):
    """Adds specs and preferred products, and gives an item several rows."""
    def specs(chance):
        return tuple(spec for spec in rng.sample(["sterile", "rnase-free"], 2) if rng.random() < chance)

    rows = [Need("unheard of", 100, None, "")]
    for need in needs:
        for _ in range(rng.randint(*rows_each)):
            makers = rng.choice([("", ""), ("X", ""), ("", "X"), ("", "Y"), ("", "Z")])
            deadline = rng.choice([None, need.deadline])
            rows.append(Need(need.item, rng.randint(1, 15) * 100, deadline, *makers, specs(0.3)))
    rng.shuffle(rows)
    return suppliers, [product._replace(specs=specs(0.6)) for product in products], rows


def with_ties(suppliers, products, needs):
    """Rounds the prices up to multiples of 25.00, so that many are the same."""
    return suppliers, [p._replace(price=-(-p.price // 2500) * 2500) for p in products], needs


def with_own_packs(rng, suppliers, products, needs):
    return suppliers, products, [need._replace(own_pack=rng.random() < 0.15) for need in needs]


def disguise(rng, suppliers, products, needs, factor):
    """Returns the same lab, with its rows shuffled and every sum of money multiplied by `factor`."""
    scaled = {s: Supplier(s.name, *(cents and cents * factor for cents in s[1:])) for s in suppliers}
    products = [p._replace(supplier=scaled[p.supplier], price=p.price * factor) for p in products]
    return [rng.sample(rows, len(rows)) for rows in (list(scaled.values()), products, needs)]


def run(suppliers, products, needs, options):
    sheets = {
        "list.csv": ["item,amount,needed_by,product,no_substitute,specs,who,own_pack"] + [
            f"{n.item},{n.ml} mL,{n.deadline or ''},{n.only_maker or n.preferred_maker},"
            f"{bool(n.only_maker)},{'; '.join(n.specs)},bench {line},{n.own_pack}"
            for line, n in enumerate(needs, 2)
        ],
        "catalog.csv": ["supplier,sku,item,product,specs,pack,price,lead_days,chilled"] + [
            f"{p.supplier.name},{p.sku},{p.item},{p.maker},{';'.join(p.specs).upper()},{p.pack},"
            f"{money(p.price)},{(p.arrives - TODAY).days},{p.is_chilled}" for p in products
        ],
        "suppliers.csv": ["supplier,shipping,free_from,minimum_order,chilled_shipping"] + [
            ",".join([s.name, *map(money, s[1:])]) for s in suppliers
        ],
    }
    for name, rows in sheets.items():
        with open(name, "w") as file:
            file.write("\n".join(rows))
    command = [os.environ["PROGRAM"], *sheets, "--date", str(TODAY), *options]
    return subprocess.run(command, capture_output=True, text=True, timeout=300)


def will_do(need, product):
    return why_unavailable(need, [product]) is None


def why_unavailable(need, products):
    """Returns None if one of these products of the need's item will do."""
    if not products:
        return "not in the catalog"
    products = [product for product in products if need.only_maker in ("", product.maker)]
    if not products:
        return "nobody sells this product, and it has no substitute"
    products = [product for product in products if all(spec in product.specs for spec in need.specs)]
    if not products:
        return f"not sold with these specs: {'; '.join(need.specs)}"
    if need.deadline and all(product.arrives > need.deadline for product in products):
        return f"can't arrive by {need.deadline}"
    return None


def grouped(things, key):
    groups = defaultdict(list)
    for thing in things:
        groups[key(thing)].append(thing)
    return groups


def described(item, maker):
    return f"{item} ({maker})" if maker else item


def bills(lines):
    """Returns the bill of each supplier that's used."""
    result = {}
    for supplier, own in grouped(lines, lambda line: line.product.supplier).items():
        goods = sum(line.product.price * line.packs for line in own)
        is_free = supplier.free_from is not None and goods >= supplier.free_from
        is_chilled = any(line.product.is_chilled for line in own)
        result[supplier] = Bill(goods, supplier.shipping * (not is_free), supplier.chilled_fee * is_chilled)
    return result


def total(lines):
    return sum(map(sum, bills(lines).values()))


def is_no_worse(changed, order):
    return total(changed) <= total(order) and all(b.goods >= s.minimum for s, b in bills(changed).items())


def read_sections(output):
    """Returns the rows under each heading, as lists of their cells that aren't empty."""
    sections = {}
    for section in output.split("\n\n"):
        heading, *rows = section.splitlines()
        assert heading not in sections, heading
        sections[heading] = [re.split(r"  +", row.strip()) for row in rows]
    return sections


def read_line(row, by_sku):
    product, notes = by_sku[row[1]], "".join(f"{cell}; " for cell in row[7:])
    chilled, swaps, extra, goal = re.fullmatch(
        r"(chilled; )?((?:in place of \w+; )*)(?:([1-9]\d*) extra to reach (.+); )?", notes
    ).groups()
    assert bool(chilled) == product.is_chilled, row
    return Line(product, int(row[0]), int(extra or 0), goal, sorted(re.findall(r"(\w+);", swaps)))


def audit_extras(supplier, lines, goods):
    """Each extra pack is needed for the goal that's named, and isn't bought unless it pays.

    They can be struck out of the order unless their note names the minimum.
    """
    targets = {"free shipping": supplier.free_from, "the minimum order": supplier.minimum}
    extra_cost = sum(line.extra * line.product.price for line in lines)
    for line in lines:
        if line.extra:
            seen[line.goal] += 1
            assert ("minimum" in line.goal) == (goods - extra_cost < supplier.minimum), line
            target = max(targets[goal] for goal in line.goal.split(" and "))
            assert goods - line.product.price < target <= goods, line
            assert goods - extra_cost < supplier.minimum or extra_cost < supplier.shipping, line


def audit_order(supplier, rows, by_sku):
    """Returns the lines of one supplier's order."""
    lines = [read_line(row, by_sku) for row in rows if row[0].isdigit()]
    assert len({line.product for line in lines}) == len(lines)
    assert rows[0] == ["Packs", "SKU", "Item", "Pack", "Each", "Amount", "Arrives", "Notes"]
    for line, row in zip(lines, rows[1:]):
        product = line.product
        assert product.supplier == supplier and line.packs > 0, row
        assert row[2:7] == [
            described(product.item, product.maker), product.pack, money(product.price),
            money(product.price * line.packs), str(product.arrives),
        ], row

    bill = bills(lines)[supplier]
    chilled = [["Chilled shipping", money(bill.chilled)]] if bill.chilled else []
    charges = [["Shipping", money(bill.shipping)], *chilled, ["Total", money(sum(bill))]]
    assert rows[1 + len(lines):] == charges and bill.goods >= supplier.minimum, rows
    audit_extras(supplier, lines, bill.goods)
    return lines


def allotments(needs, products, packs):
    """Yields each way to give all the packs to the needs, so that each is met with none to spare."""
    if not needs:
        if not any(packs):
            yield []
        return
    need, sizes = needs[0], [PACKS[product.pack] for product in products]
    choices = [range(most + 1) if will_do(need, product) else [0] for product, most in zip(products, packs)]
    for taken in itertools.product(*choices):
        over = sum(count * size for count, size in zip(taken, sizes)) - need.ml
        if over >= 0 and all(over < size for count, size in zip(taken, sizes) if count):
            left = [most - count for most, count in zip(packs, taken)]
            yield from ([taken, *rest] for rest in allotments(needs[1:], products, left))


def is_needless_swap(need, taken, order, sold):
    """Whether the need has a substitute that it should do without. `taken` is its packs, by product."""
    if not need.preferred_maker or all(product.maker == need.preferred_maker for product in +taken):
        return False
    named = [product for product in sold if product.maker == need.preferred_maker and will_do(need, product)]
    at_hand = [(line.product, taken[line.product] + line.extra) for line in order]
    if sum(packs * PACKS[product.pack] for product, packs in at_hand if product in named) >= need.ml:
        return True
    rest = [Line(line.product, left) for line in order if (left := line.packs - taken[line.product])]
    return any(is_no_worse([*rest, old_line(need, [product])], order) for product in named)


def is_needless_wait(line, users, packs_needed, order, candidates):
    """Whether packs of a sooner candidate could replace the line, for the needs that get some of it.

    `packs_needed` says how many of a product those needs would take.
    """
    by_supplier = grouped(order, lambda other: other.product.supplier.name)
    for product in candidates:
        if product.arrives >= line.product.arrives or not all(
            will_do(need, product) and is_substitute(need, product) <= is_substitute(need, line.product)
            for need in users
        ):
            continue
        terms = product.supplier
        touched = [other for name in {terms.name, line.product.supplier.name} for other in by_supplier[name]]
        rest = [other for other in touched if other is not line]
        goods = sum(other.packs * other.product.price for other in rest if other.product.supplier == terms)
        targets = [0, terms.minimum, max(terms.minimum, terms.free_from or 0)]
        for packs in {max(packs_needed(product), 1, -((goods - target) // product.price)) for target in targets}:
            if is_no_worse([*rest, Line(product, packs)], touched):
                return True
    return False


def audit_item(needs, lines, order, sold):
    """The order doesn't say which row a pack is for, so some way to allot them has to fit its notes,
    and have no needless substitute or wait.
    """
    def replaced(allotment, at):
        preferred = {need.preferred_maker for need, taken in zip(needs, allotment) if taken[at]}
        return sorted(preferred - {"", lines[at].product.maker})

    def waits(allotment, at):
        sizes = [PACKS[product.pack] * (other != at) for other, product in enumerate(products)]
        short = [
            (need, need.ml - sum(count * size for count, size in zip(taken, sizes)))
            for need, taken in zip(needs, allotment) if taken[at]
        ]
        return short and is_needless_wait(
            lines[at], [need for need, _ in short],
            lambda product: sum(-(-ml // PACKS[product.pack]) for _, ml in short), order, sold,
        )

    assert all(any(will_do(need, line.product) for need in needs) for line in lines), lines
    products, packs = [line.product for line in lines], [line.packs - line.extra for line in lines]
    assert any(
        all(line.in_place_of == replaced(allotment, at) for at, line in enumerate(lines))
        and not any(waits(allotment, at) for at in range(len(lines)))
        and not any(
            is_needless_swap(need, Counter(dict(zip(products, taken))), order, sold)
            for need, taken in zip(needs, allotment)
        )
        for allotment in allotments(needs, products, packs)
    ), (needs, lines)
    seen["a line for several rows"] += len(needs) > len(lines)
    seen["in place of two products"] += any(len(line.in_place_of) == 2 for line in lines)


def volume(ml):
    return f"{ml} mL" if ml < 1000 else f"{ml // 1000}.{ml % 1000:03}".rstrip("0").rstrip(".") + " L"


def portion(product, ml):
    return [described(product.item, product.maker), volume(ml), product.supplier.name, product.sku]


def is_substitute(need, product):
    return need.preferred_maker not in ("", product.maker)


def read_share(row, needs, by_sku):
    line, product, (number, unit) = int(row[0]), by_sku[row[5]], row[3].split()
    need, ml = needs[line - 2], int(Fraction(number) * {"mL": 1, "L": 1000}[unit])
    notes = ["own pack"] * need.own_pack + [f"in place of {need.preferred_maker}"] * is_substitute(need, product)
    assert row[1:6] == [f"bench {line}", *portion(product, ml)] and "".join(row[6:]) == "; ".join(notes), row
    assert ml > 0 and need.item == product.item and will_do(need, product), row
    assert not need.own_pack or ml % PACKS[product.pack] == 0, row
    return Share(line, need, product, ml)


def packs_for(product, shares):
    return -(-sum(share.ml for share in shares) // PACKS[product.pack])


def audit_replacements(shares, order, sold):
    """`shares` are those of the rows that share one product. No other can replace it for free."""
    def substitute(product):
        return sum(share.ml for share in shares if is_substitute(share.need, product))

    replaced = shares[0].product
    taken = Counter({replaced: packs_for(replaced, shares)})
    rest = [Line(line.product, left) for line in order if (left := line.packs - taken[line.product])]
    for product in sold[replaced.item]:
        if all(will_do(share.need, product) for share in shares) and substitute(product) < substitute(replaced):
            swapped = [*rest, Line(product, packs_for(product, shares))]
            assert not is_no_worse(swapped, order), (replaced, product)


def audit_shares(sections, needs, order, sold, by_sku):
    """Takes the two tables about sharing out of the sections, and checks them against the order."""
    shares = [read_share(row, needs, by_sku) for row in sections.pop("Sharing out", [])[1:]]
    position = {sku: at for at, sku in enumerate(by_sku)}
    keys = [(share.line, position[share.product.sku]) for share in shares]
    assert keys == sorted(set(keys))

    by_line, row_counts = grouped(shares, lambda share: share.line), Counter(need.item for need in needs)
    for line, need in enumerate(needs, 2):
        if not why_unavailable(need, sold[need.item]):
            got = sum(share.ml for share in by_line[line])
            assert got >= need.ml if need.own_pack else got == need.ml, need
            seen["a row that draws on two entries"] += len(by_line[line]) > 1
        if need.own_pack or row_counts[need.item] == 1:
            taken = Counter({share.product: packs_for(share.product, [share]) for share in by_line[line]})
            assert not is_needless_swap(need, taken, order, sold[need.item]), need

    by_product, left_over = grouped(shares, lambda share: share.product), []
    for line in sorted(order, key=lambda line: position[line.product.sku]):
        drawn = by_product.pop(line.product, [])
        assert line.packs - line.extra == packs_for(line.product, drawn), line
        assert line.in_place_of == sorted({s.need.preferred_maker for s in drawn if is_substitute(s.need, s.product)})
        if left := line.packs * PACKS[line.product.pack] - sum(share.ml for share in drawn):
            left_over.append(portion(line.product, left))
        if drawn:
            parties = grouped(drawn, lambda share: share.need.own_pack and share.line).values()
            assert not is_needless_wait(
                line, [share.need for share in drawn],
                lambda product: sum(packs_for(product, party) for party in parties), order, sold[line.product.item],
            ), line
        if pooled := [share for share in drawn if not share.need.own_pack]:
            audit_replacements(pooled, order, sold)
            seen["own and shared packs of one entry"] += len(pooled) < len(drawn)
    assert not by_product and sections.pop("Left over", [])[1:] == left_over


def old_line(need, choices):
    best = min(choices, key=lambda product: Fraction(product.price, PACKS[product.pack]))
    return Line(best, -(-need.ml // PACKS[best.pack]))


def comparison(suppliers, old_lines, new_lines):
    old, new = bills(old_lines), bills(new_lines)
    rows = [["Old", "New"], ["Suppliers", str(len(old)), str(len(new))]]
    for part, label in enumerate(["Goods", "Shipping", "Chilled shipping"]):
        rows.append([label, *(money(sum(bill[part] for bill in side.values())) for side in (old, new))])
    rows.append(["Total", money(total(old_lines)), money(total(new_lines))])
    too_small = [
        [f"It buys {money(old[s].goods)} from {s.name}, whose minimum is {money(s.minimum)}."]
        for s in suppliers if s in old and old[s].goods < s.minimum
    ]
    if too_small:
        return [*rows, ["The old order isn't valid, so it couldn't have been placed."], *too_small]
    assert total(new_lines) <= total(old_lines)
    return [*rows, [f"Saving: {money(total(old_lines) - total(new_lines))}"]]


def audited_total(suppliers, products, needs, options):
    """Returns the order's total, and whether the search was settled."""
    result = run(suppliers, products, needs, options)
    assert not result.stderr, result.stderr
    sections = read_sections(result.stdout)
    by_sku = {product.sku: product for product in products}
    lines = []
    for supplier in suppliers:
        if (heading := f"Order from {supplier.name}") in sections:
            lines += audit_order(supplier, sections.pop(heading), by_sku)

    sold = grouped(products, lambda product: product.item)
    available, unavailable, old_lines, accepted = [], [], [], set()
    for need in needs:
        if choices := [product for product in sold[need.item] if will_do(need, product)]:
            available.append(need)
            accepted.update(choices)
            old_lines.append(old_line(need, choices))
        else:
            reason = why_unavailable(need, sold[need.item])
            unavailable.append([described(need.item, need.only_maker), f"{need.ml} mL", reason])
    assert sections.pop("Unavailable", []) == unavailable
    assert result.returncode == (1 if unavailable else 0)

    for line in lines:
        assert line.extra < line.packs or not is_needless_wait(line, [], lambda _: 0, lines, accepted), line
    if "--share" in options:
        audit_shares(sections, needs, lines, sold, by_sku)
    else:
        wanted, bought = grouped(available, lambda need: need.item), grouped(lines, lambda line: line.product.item)
        for item in {*wanted, *bought}:
            audit_item(wanted[item], bought[item], lines, sold[item])

    printed = sections.pop("Comparison with the old rule (lowest unit price)")
    assert printed == comparison(suppliers, old_lines, lines), printed
    assert sections in ({}, {CUT_SHORT: []}), sections
    return total(lines), not sections


def audit(suppliers, products, needs, options=()):
    """Returns the order's total, or None if the search was cut short."""
    cents, is_settled = audited_total(suppliers, products, needs, options)
    return cents if is_settled else None


def audit_sharing(lab, effort):
    """Like audit, but with --share, which mustn't cost more than the same run without it."""
    options = ["--effort", str(effort)]
    cents, is_settled = audited_total(*lab, [*options, "--share"])
    apart = re.search(r"^  Total +\S+ +(\S+)$", run(*lab, options).stdout, re.MULTILINE)[1]
    assert cents <= Fraction(apart) * 100
    return cents if is_settled else None


def held_rows(row, product, day, users, needs):
    """Takes a line's row from the plain run, and returns the rows that it may be with --together.

    `users` are the needs that get some of the line, or None if the order doesn't say.
    """
    def changed(arrives, note):
        notes = "; ".join([*row[7:], *[note] * bool(note)])
        return [*row[:6], str(arrives), *[notes] * bool(notes)]

    days = (day - product.arrives).days
    held = changed(day, {0: "", 1: "held 1 day"}.get(days, f"held {days} days"))
    ahead = changed(product.arrives, "sent ahead to arrive in time")
    can_wait = [will_do(need, product._replace(arrives=day)) for need in users or needs if will_do(need, product)]
    if all(can_wait):
        return [held]
    if users or not any(can_wait):
        return [ahead]
    return [held, ahead] if users is None else [held]


def audit_together(suppliers, products, needs, options):
    """--together only changes when lines arrive, and never makes one late."""
    plain, together = (run(suppliers, products, needs, options + more) for more in ([], ["--together"]))
    assert together.returncode == plain.returncode and not together.stderr, together.stderr
    before, after = read_sections(plain.stdout), read_sections(together.stdout)
    assert list(before) == list(after)

    by_sku, wanted = {product.sku: product for product in products}, grouped(needs, lambda need: need.item)
    shares = [read_share(row, needs, by_sku) for row in after.get("Sharing out", [])[1:]]
    drawn, delivered = grouped(shares, lambda share: share.product), []
    for heading, rows in before.items():
        assert len(after[heading]) == len(rows)
        is_order = heading.startswith("Order from")
        lines = {at: read_line(row, by_sku) for at, row in enumerate(rows) if is_order and row[0].isdigit()}
        day = max((line.product.arrives for line in lines.values()), default=None)
        for at, (row, shown) in enumerate(zip(rows, after[heading])):
            if not (line := lines.get(at)):
                assert shown == row, shown
                continue
            product = line.product
            is_known = "--share" in options or line.extra == line.packs
            users = [share.need for share in drawn[product]] if is_known else None
            assert shown in held_rows(row, product, day, users, wanted[product.item]), shown
            delivered.append(line._replace(product=product._replace(arrives=date.fromisoformat(shown[6]))))
            seen["a line that's held"] += "held" in shown[-1]
            seen["a line that's sent ahead"] += "sent ahead" in shown[-1]

    # Without shares to go by, there has to be some way to meet every row in time.
    if "--share" not in options:
        sold = grouped(products, lambda product: product.item)
        for item, lines in grouped(delivered, lambda line: line.product.item).items():
            available = [need for need in wanted[item] if not why_unavailable(need, sold[item])]
            packs = [line.packs - line.extra for line in lines]
            assert any(allotments(available, [line.product for line in lines], packs)), lines


def check_plain_lists():
    for seed in range(10):
        for size in [(5, 6), (30, 6), (60, 10)]:
            rng = random.Random(seed)
            lab = generate(rng, *size)
            lowest = audit(*lab)
            assert lowest is not None, (seed, size)

            # No model is fast enough at this size, but the lowest total can't depend on the search's path.
            assert audit(*disguise(rng, *lab, factor=997)) == 997 * lowest, (seed, size)


def check_a_thousand_items():
    audit(*generate(random.Random(0), 1000, 30))


def check_specs_and_repeated_items():
    """Short lists are the likeliest to need extra packs. Lab 51 is too hard to settle, even with fifty
    times this effort, so its order is the best that was found.
    """
    for seed, size in enumerate([(3, 3)] * 40 + [(15, 6)] * 10 + [(30, 10)] * 5):
        rng = random.Random(seed)
        lowest = audit(*complicate(rng, *generate(rng, *size)), ["--effort", "100"])
        assert lowest is not None or seed == 51, (seed, size)


def check_extras_for_free_shipping():
    """Extra packs seldom earn free shipping unless shipping is dear."""
    for seed in range(20):
        rng = random.Random(seed)
        assert audit(*complicate(rng, *generate(rng, 3, 3, shipping=(4000, 9000)))) is not None, seed


def check_extras_for_both_goals():
    """Packs that reach a minimum just below the threshold often earn free shipping too."""
    for seed in range(40):
        assert audit(*generate(random.Random(seed), 2, 3, minimums=[9500, 24500])) is not None, seed


def check_ties():
    """A named product wins ties, and then a sooner entry, whether or not the search is cut short."""
    for seed in range(40):
        rng = random.Random(seed)
        lab = complicate(rng, *generate(rng, 3, 3, minimums=(0, 10000, 25000)))
        audit(*lab, ["--effort", "0"])
        for effort in ["0", "10"]:
            audit(*with_ties(*lab), ["--effort", effort])


def check_shared_lists():
    """With --share, some forty rows for 15 items from 8 suppliers are settled, by any path."""
    for seed in range(8):
        rng = random.Random(seed)
        lab = with_own_packs(rng, *complicate(rng, *generate(rng, 15, 8), rows_each=(1, 5)))
        lowest = audit_sharing(lab, 100)
        assert lowest is not None, seed
        assert audit(*disguise(rng, *lab, factor=997), ["--share", "--effort", "100"]) == 997 * lowest, seed


def check_shared_ties():
    for seed in range(10):
        rng = random.Random(seed)
        lab = with_own_packs(rng, *complicate(rng, *generate(rng, 4, 4, minimums=(0, 10000, 25000))))
        for effort in [0, 10]:
            audit_sharing(with_ties(*lab), effort)


def check_a_thousand_shared_rows():
    """These have a thousand rows, for many items and for few."""
    for items, rows_each in [(330, (1, 5)), (4, (250, 250))]:
        rng = random.Random(0)
        audit_sharing(complicate(rng, *generate(rng, items, 20), rows_each), 20)


def check_held_orders():
    """Holding orders changes nothing else, whether or not rows share and the search is cut short."""
    for seed, size in enumerate([(3, 3)] * 6 + [(15, 6)] * 3 + [(330, 20)]):
        rng = random.Random(seed)
        lab = with_own_packs(rng, *complicate(rng, *generate(rng, *size)))
        for options in [[], ["--share"]]:
            audit_together(*lab, ["--effort", str(seed % 2 * 10), *options])


def check_rare_cases_were_seen():
    for case in [
        "free shipping", "the minimum order", "the minimum order and free shipping",
        "a line for several rows", "in place of two products",
        "a row that draws on two entries", "own and shared packs of one entry",
        "a line that's held", "a line that's sent ahead",
    ]:
        assert seen[case] > 0, case


if __name__ == "__main__":
    check_plain_lists()
    check_a_thousand_items()
    check_specs_and_repeated_items()
    check_extras_for_free_shipping()
    check_extras_for_both_goals()
    check_ties()
    check_shared_lists()
    check_shared_ties()
    check_a_thousand_shared_rows()
    check_held_orders()
    check_rare_cases_were_seen()  # This counts on all of the others, so it comes last.
