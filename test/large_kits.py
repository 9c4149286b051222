#!/usr/bin/env python3
"""Runs the built program on large kits, and checks the widths that it prints.

They have to account for each row, keep their limits, match their identical siblings, waste no room and follow
their weights. It also checks that a kit with too many children is refused quickly.
"""
import collections
import csv
import json
import math
import os
import random
import subprocess
from fractions import Fraction

LIMIT = 1_000_000_000
HUGE = {"min": 0, "basis": LIMIT, "max": LIMIT, "grow": LIMIT, "shrink": LIMIT}
rng = random.Random(1)


def random_row(depth, count):
    """Draws its children from a few sizings, so that it has identical siblings."""
    sizings = []
    for _ in range(2 + count // 10):
        low, basis, high = sorted(rng.randrange(100 * 3**depth) for _ in range(3))
        sizings.append({"min": low, "basis": basis, "max": 2 * high, "grow": rng.randrange(4), "shrink": rng.randrange(3)})
    children = [{"name": f"c{index}", **rng.choice(sizings)} for index in range(count)]
    if depth > 0:
        for child in children:
            child["row"] = random_row(depth - 1, count)
    return {"gap": f"{rng.randrange(12)}px", "wrap": depth != 1, "children": children}


def run(command, first, last, timeout=None):
    arguments = [os.environ["PROGRAM"], command, "kit.json", "--from", str(first), "--to", str(last)]
    return subprocess.run(arguments, capture_output=True, text=True, timeout=timeout)


Sizing = collections.namedtuple("Sizing", "min basis max grow shrink")


def smallest(sizing):
    return sizing.min if sizing.shrink else sizing.basis


def largest(sizing):
    return sizing.max if sizing.grow else sizing.basis


def stretch(sizing, width):
    """The pixels gained for each unit of weight, with no bound for a width past the child's limits."""
    if not smallest(sizing) <= width <= largest(sizing):
        return math.copysign(math.inf, width - sizing.basis)
    gained = width - sizing.basis
    return gained and Fraction(gained, sizing.grow if gained > 0 else sizing.shrink)


def check_row(row, row_width, path, records_by_path):
    records = records_by_path[path]
    assert [record["child"] for record in records] == [child["name"] for child in row["children"]]

    lines, twins = collections.defaultdict(list), collections.defaultdict(list)
    named = None
    for child, record in zip(row["children"], records):
        width = int(record["width"])
        assert child["min"] <= width <= child["max"], record
        sizing = Sizing(*(child[key] for key in Sizing._fields))
        line = (record["line"], int(record["spare"]), int(record["overflow"]))
        lines[line].append((sizing, width))
        twins[sizing].append((line, width))
        if child["name"] == row.get("odd_pixels"):
            named = (sizing, width)
        if "row" in child:
            check_row(child["row"], width, f"{path}/{child['name']}", records_by_path)

    gap = int(row["gap"].removesuffix("px"))
    wraps = row.get("wrap", True)
    assert wraps or len(lines) == 1, records[0]
    split = {sizing for sizing, placed in twins.items() if len({line for line, _ in placed}) > 1}
    needed_above = math.inf
    for (_, spare, overflow), placed in lines.items():
        gaps = gap * (len(placed) - 1)
        assert sum(width for _, width in placed) + gaps + spare - overflow == row_width, records[0]

        needed = sum(smallest(sizing) for sizing, _ in placed) + gaps
        assert overflow == max(needed - row_width, 0), records[0]
        assert not (overflow and wraps and len(placed) > 1), records[0]
        assert needed_above + gap + smallest(placed[0][0]) > row_width, records[0]
        needed_above = needed

        free = [(sizing, width) for sizing, width in placed if sizing not in split]
        if named and len(lines) == 1:
            free.remove(named)
        highest_low = max((stretch(sizing, width - 1) for sizing, width in free), default=-math.inf)
        assert all(highest_low < stretch(sizing, width + 1) for sizing, width in free), records[0]

    for sizing, placed in twins.items():
        widths = [width for _, width in placed]
        assert max(widths) - min(widths) <= 1, records[0]
        assert min(widths) == largest(sizing) or any(spare == 0 for (_, spare, _), _ in placed), records[0]


def check(row, first, last):
    with open("kit.json", "w") as file:
        json.dump({"layouts": {"page": row}}, file)

    measured = run("measure", first, last)
    assert (measured.returncode, measured.stderr) == (0, ""), measured.stderr
    screens = collections.defaultdict(lambda: collections.defaultdict(list))
    for record in csv.DictReader(measured.stdout.splitlines()):
        screens[int(record["screen_width"])][record["row"]].append(record)
    for screen_width in range(first, last + 1):
        check_row(row, screen_width, "page", screens[screen_width])

    compared = run("compare", first, last)
    assert (compared.returncode, compared.stderr) == (1, ""), compared.stderr
    return [record for screen in screens.values() for record in screen["page"]]


def check_naming(row, name, first, last):
    spread = check(row, first, last)
    gathered = check({**row, "odd_pixels": name}, first, last)
    assert spread != gathered
    for before, after in zip(spread, gathered, strict=True):
        assert all(before[key] == after[key] for key in ("line", "spare", "overflow")), after
        assert after["child"] == name or abs(int(before["width"]) - int(after["width"])) <= 1, after


def check_exact(sizings, exact_widths, width):
    children = [
        {"name": str(index), "min": low, "basis": low, "max": LIMIT, "grow": grow, "shrink": 1}
        for index, (low, grow) in enumerate(sizings)
    ]
    records = check({"gap": "0px", "children": children}, width, width)
    for record, exact in zip(records, exact_widths, strict=True):
        assert abs(int(record["width"]) - exact) < 1 and record["spare"] == "0", record


def check_refused_cheaply(components):
    with open("kit.json", "w") as file:
        json.dump({"components": components}, file)
    for command in ("compare", "measure"):
        refused = run(command, 400, 400, timeout=20)
        assert (refused.returncode, refused.stdout) == (2, ""), refused.stderr
        assert "more than 100000 children" in refused.stderr, refused.stderr


def test_random_rows():
    check(random_row(depth=2, count=4), 0, 1920)
    check(random_row(depth=0, count=1000), 1900, 1920)


def test_wrapped_twins_with_uneven_weights():
    uneven = [
        {"min": low, "basis": low, "max": LIMIT, "grow": grow, "shrink": 1}
        for low, grow in [(40, 1), (70, 2), (130, 1000), (190, 0), (110, 3000)]
    ]
    for count in range(5, 11):
        children = [{"name": str(index), **rng.choice(uneven)} for index in range(count)]
        check({"gap": "4px", "children": children}, 100, 700)


def test_largest_lengths_and_weights():
    for gap in (0, LIMIT):
        children = [{"name": str(index), **HUGE, "min": LIMIT // 2 if index == 0 else 0} for index in range(1000)]
        check({"gap": f"{gap}px", "children": children}, LIMIT - 2, LIMIT)


def test_odd_pixels():
    # The most children that a kit may have. All but the ends have twins, and the first has no room to grow.
    children = [{"name": str(index), **HUGE, "basis": 5000 + index % 7} for index in range(99_999)]
    children[0]["max"] = 5000
    children.append({"name": "last", **HUGE, "basis": 200_000})
    check_naming({"gap": "0px", "children": children}, "last", LIMIT, LIMIT)

    for name in ("2", "last"):
        check_naming({"gap": "3px", "children": children[:20] + children[-1:]}, name, 299_900, 300_400)


def test_rounding_errors_dont_multiply():
    """Each line has seven twins of the child that ends the line above, so an error would grow sevenfold on each."""
    grid = [(124_000_000 - max(index - 7, 0) // 8, 1) for index in range(100_000)]
    check_exact(grid, [Fraction(LIMIT - 1, 8)] * len(grid), LIMIT - 1)


def test_long_fractions_stay_exact():
    """Each line begins with a twin of the child that ends the line above, and makes the fractions 30 bits longer."""
    kinds = [(330_000_000 - 1000 * index, 999_999_937 - index**2 % 101) for index in range(2001)]
    chain, exact_widths = [], []
    for start in range(0, len(kinds) - 1, 2):
        line, held = kinds[start : start + 3], exact_widths[-1:]
        free = line[len(held) :]
        rate = Fraction(LIMIT - sum(held) - sum(low for low, _ in free)) / sum(grow for _, grow in free)
        chain += line
        exact_widths += held + [low + grow * rate for low, grow in free]
    check_exact(chain, exact_widths, LIMIT)


def test_too_many_children_are_refused_cheaply():
    """Expanding even the first 100,000 children of the second kit would take 100 GB for their paths."""
    for count, padding in [(20, ""), (500, "x" * 2000)]:
        doubling = {
            f"c{index}": {"children": [{"name": name + padding, "use": f"c{index + 1}"} for name in "ab"]}
            for index in range(1, count)
        }
        check_refused_cheaply({**doubling, f"c{count}": {"children": [{"name": "a"}, {"name": "b"}]}})


if __name__ == "__main__":
    test_random_rows()
    test_wrapped_twins_with_uneven_weights()
    test_largest_lengths_and_weights()
    test_odd_pixels()
    test_rounding_errors_dont_multiply()
    test_long_fractions_stay_exact()
    test_too_many_children_are_refused_cheaply()
