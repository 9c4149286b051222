"""The interface kit's original width calculation.

Customers' measurements were generated by this module, so it's the record of what they have today.
Its sharing leaves gaps on purpose: mending it here would hide those shifts from the change notes.

A kit is the parsed JSON that README.md describes.
"""
import math
import re
from fractions import Fraction

PIXELS_PER_UNIT = {"px": 1, "rem": 16}
LENGTH = re.compile(r"([0-9]+(?:\.[0-9]+)?)(px|rem)")


class SpacingError(ValueError):
    """A spacing value doesn't lead to a length."""


def resolve_spacing(kit, value):
    """Returns the whole pixels for a length, such as "0.5rem", or for a name that leads to one."""
    names = kit.get("spacing", {})
    followed = set()
    while value in names:
        if value in followed:
            raise SpacingError(f'the spacing "{value}" is defined by itself')
        followed.add(value)
        value = names[value]

    length = LENGTH.fullmatch(value)
    if not length:
        raise SpacingError(f'"{value}" is neither a spacing name nor a length such as 8px or 0.5rem')
    number, unit = length.groups()
    return math.floor(Fraction(number) * PIXELS_PER_UNIT[unit] + Fraction(1, 2))


def share(room, children):
    """Returns each child's width. What a child's limit cuts off isn't offered to the others."""
    bases = [child.get("basis", child.get("min", 0)) for child in children]
    free = room - sum(bases)
    weights = [child.get("grow" if free >= 0 else "shrink", 1) for child in children]
    total_weight = sum(weights)

    widths = []
    for child, basis, weight in zip(children, bases, weights):
        width = basis + (free * weight / total_weight if weight else 0)
        widths.append(min(max(width, child.get("min", 0)), child.get("max", math.inf)))
    return widths


def measure(kit, name, screen_width):
    """Returns the rows of a component or a layout, each before those inside it.

    A row has its "path", an (x, width) for each of its "boxes", and the room that's "left_over",
    which is negative if it overflows. Numbers are rounded to a hundredth of a pixel.
    """
    layouts = kit.get("layouts", {})
    row = layouts[name] if name in layouts else kit["components"][name]
    return list(_measure_row(kit, row, name, screen_width))


def _measure_row(kit, row, path, row_width):
    children = row["children"]
    gap = resolve_spacing(kit, row["gap"]) if "gap" in row else 0
    room = row_width - gap * max(len(children) - 1, 0)
    widths = share(room, children)

    boxes, x = [], 0
    for width in widths:
        boxes.append((round(x, 2), round(width, 2)))
        x += width + gap
    yield {"path": path, "boxes": boxes, "left_over": round(room - sum(widths), 2)}

    for child, width in zip(children, widths):
        inner = kit["components"][child["use"]] if "use" in child else child.get("row")
        if inner is not None:
            yield from _measure_row(kit, inner, f"{path}/{child['name']}", width)
