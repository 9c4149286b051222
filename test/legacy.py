#!/usr/bin/env python3
"""Pins down what the old module does, including its faults."""
import pathlib
import sys
import unittest

sys.dont_write_bytecode = True
sys.path.insert(0, str(pathlib.Path(__file__).resolve().parent.parent / "legacy"))
from kit_widths import SpacingError, measure, resolve_spacing, share


class Spacing(unittest.TestCase):
    kit = {"spacing": {"sm": "0.5rem", "gutter": "sm", "a": "b", "b": "a"}}

    def test_names_and_lengths_become_whole_pixels(self):
        for value, pixels in [("sm", 8), ("gutter", 8), ("3px", 3), ("2.5px", 3), ("0.2rem", 3)]:
            self.assertEqual(resolve_spacing(self.kit, value), pixels)

    def test_anything_else_is_refused(self):
        for value in ["a", "xl", "", "8", "-1px", "1em"]:
            self.assertRaises(SpacingError, resolve_spacing, self.kit, value)


class Sharing(unittest.TestCase):
    def test_room_is_shared_by_weight(self):
        self.assertEqual(share(110, [{"min": 20}, {"grow": 3}]), [42.5, 67.5])

    def test_a_maximum_leaves_a_gap(self):
        self.assertEqual(share(300, [{"max": 50}, {}]), [50, 150])

    def test_a_minimum_leaves_an_overflow(self):
        self.assertEqual(share(100, [{"basis": 100, "min": 90}, {"basis": 100}]), [90, 50])

    def test_children_with_no_weight_keep_their_basis(self):
        self.assertEqual(share(100, [{"basis": 30, "grow": 0}]), [30])

    def test_an_inner_row_gets_the_width_of_its_child(self):
        kit = {
            "components": {"pair": {"gap": "10px", "children": [{"name": "a"}, {"name": "b"}]}},
            "layouts": {"page": {"children": [{"name": "side"}, {"name": "main", "grow": 2, "use": "pair"}]}},
        }
        self.assertEqual(measure(kit, "page", 100), [
            {"path": "page", "boxes": [(0, 33.33), (33.33, 66.67)], "left_over": 0},
            {"path": "page/main", "boxes": [(0, 28.33), (38.33, 28.33)], "left_over": 0},
        ])


unittest.main()
