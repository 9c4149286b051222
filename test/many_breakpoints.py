#!/usr/bin/env python3
"""Checks that a kit's breakpoints are quick to read, however many there are or often they're used."""
import json
import os
import subprocess

COUNT = 100_000

# Each is inside the one before it, so that most widths are covered by very many.
nested = [{"from": index, "to": 2 * COUNT - index, "min": index, "max": index} for index in range(COUNT)]


def run(command, breakpoints, uses):
    children = [{"name": str(index), "use": "bar", "at": [{"hidden": index > 0}]} for index in range(uses)]
    bar = {"at": [{"gap": "1px"}] * 1000, "children": [{"name": "a", "at": breakpoints}]}
    with open("kit.json", "w") as file:
        json.dump({"components": {"bar": bar}, "layouts": {"page": {"children": children}}}, file)
    arguments = [os.environ["PROGRAM"], command, "kit.json", "--from", "400", "--to", "400"]
    return subprocess.run(arguments, capture_output=True, text=True, timeout=30)


measured = run("measure", nested, uses=10_000)
assert (measured.returncode, measured.stderr) == (0, ""), measured.stderr
assert measured.stdout.splitlines()[1:] == [
    "400,bar,400,1,1,0,0,a,0,400",
    "400,page,400,0,1,0,0,0,0,400",
    "400,page/0,400,1,1,0,0,a,0,400",
], measured.stdout

refused = run("compare", nested + [{"from": 150_000, "min": 7}], uses=1)
assert (refused.returncode, refused.stdout) == (2, ""), refused.stderr
assert refused.stderr == "widths: bar/a: min is above max at width 199994\n", refused.stderr
