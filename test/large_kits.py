#!/usr/bin/env python3
"""Runs the built program on large kits, and checks the spec's three rules on what it prints."""
import collections
import csv
import json
import os
import random
import subprocess

LIMIT = 1_000_000_000
rng = random.Random(1)


def random_row(depth, count):
    """Draws its children from a few sizings, so that it has identical siblings."""
    sizings = []
    for _ in range(2 + count // 10):
        low, basis, high = sorted(rng.randrange(100 * 3**depth) for _ in range(3))
        sizings.append({"min": low, "basis": basis, "max": 2 * high, "grow": rng.randrange(4), "shrink": rng.randrange(3)})
    children = [{"name": f"c{index}", **rng.choice(sizings)} for index in range(count)]
    if depth > 0:
        for child in children:
            child["row"] = random_row(depth - 1, count)
    return {"gap": f"{rng.randrange(12)}px", "wrap": depth != 1, "children": children}


def run(command, first, last):
    arguments = [os.environ["PROGRAM"], command, "kit.json", "--from", str(first), "--to", str(last)]
    return subprocess.run(arguments, capture_output=True, text=True)


def check_row(row, row_width, path, records_by_path):
    records = records_by_path[path]
    assert [record["child"] for record in records] == [child["name"] for child in row["children"]]

    lines, twins = collections.defaultdict(list), collections.defaultdict(list)
    for child, record in zip(row["children"], records):
        width = int(record["width"])
        assert child["min"] <= width <= child["max"], record
        lines[record["line"], int(record["spare"]), int(record["overflow"])].append(width)
        twins[tuple(child[key] for key in ("min", "basis", "max", "grow", "shrink"))].append(width)
        if "row" in child:
            check_row(child["row"], width, f"{path}/{child['name']}", records_by_path)

    gap = int(row["gap"].removesuffix("px"))
    for (_, spare, overflow), widths in lines.items():
        assert sum(widths) + gap * (len(widths) - 1) + spare - overflow == row_width, records[0]
    assert all(max(widths) - min(widths) <= 1 for widths in twins.values()), records[0]


def check(row, first, last):
    with open("kit.json", "w") as file:
        json.dump({"layouts": {"page": row}}, file)

    measured = run("measure", first, last)
    assert (measured.returncode, measured.stderr) == (0, ""), measured.stderr
    screens = collections.defaultdict(lambda: collections.defaultdict(list))
    for record in csv.DictReader(measured.stdout.splitlines()):
        screens[int(record["screen_width"])][record["row"]].append(record)
    for screen_width in range(first, last + 1):
        check_row(row, screen_width, "page", screens[screen_width])

    compared = run("compare", first, last)
    assert (compared.returncode, compared.stderr) == (1, ""), compared.stderr


check(random_row(depth=2, count=4), 0, 1920)
check(random_row(depth=0, count=1000), 1900, 1920)

huge = {"min": 0, "basis": LIMIT, "max": LIMIT, "grow": LIMIT, "shrink": LIMIT}
for gap in (0, LIMIT):
    children = [{"name": str(index), **huge, "min": LIMIT // 2 if index == 0 else 0} for index in range(1000)]
    check({"gap": f"{gap}px", "children": children}, LIMIT - 2, LIMIT)
