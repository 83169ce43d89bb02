#!/usr/bin/env python3
"""Tests the old Python module by itself."""

import itertools
import pathlib
import sys
import unittest

sys.dont_write_bytecode = True
sys.path.insert(0, str(pathlib.Path(__file__).resolve().parent.parent / "legacy"))

from kit_codes import CodeError, read, write

# Each code, with its atoms in the order they're written, and its bonds.
EXAMPLES = [
    ("He", "He", []),
    ("HOH", "H O H", [(0, 1, 1), (1, 2, 1)]),
    ("HC#N", "H C N", [(0, 1, 1), (1, 2, 3)]),
    ("ClC[=O]Cl", "Cl C O Cl", [(0, 1, 1), (1, 2, 2), (1, 3, 1)]),
    ("C[N[H]H]O", "C N H H O", [(0, 1, 1), (1, 2, 1), (1, 3, 1), (0, 4, 1)]),
    ("C=1CC1", "C C C", [(0, 1, 1), (1, 2, 1), (0, 2, 2)]),
    (
        "C1CC1N1NN1",
        "C C C N N N",
        [(0, 1, 1), (1, 2, 1), (0, 2, 1), (2, 3, 1), (3, 4, 1), (4, 5, 1), (3, 5, 1)],
    ),
]

MISTAKES = [
    ("", "the code is empty"),
    ("=C", "expected an atom at character 1"),
    ("[C]C", "expected an atom at character 1"),
    ("C=", "expected an atom at character 2"),
    ("C[]", "expected an atom at character 2"),
    ("C0CC0", "expected an atom at character 2"),
    ("C<1>CC<1>", "expected an atom at character 2"),
    ("C<01>CC<01>", "expected an atom at character 2"),
    ("C[H]1CC1", "expected an atom at character 5"),
    ("C[H", "a branch is never closed"),
    ("CH]", "a ] closes no branch"),
    ("C1CC", "ring 1 is never closed"),
    ("C11", "ring 1 has fewer than three atoms"),
    ("C1C1", "ring 1 has fewer than three atoms"),
    ("C1CC=1", "ring 1 has a sign where it closes"),
]


class KitCodesTest(unittest.TestCase):
    def test_examples_are_written_and_read(self):
        for code, symbols, bonds in EXAMPLES:
            self.assertEqual(write(symbols.split(), bonds), code)
            self.assertEqual(read(code), (symbols.split(), bonds))

    def test_the_code_depends_on_entry_order(self):
        self.assertEqual(write(["O", "H", "H"], [(0, 1, 1), (0, 2, 1)]), "O[H]H")

    def test_mistakes_are_named(self):
        for code, message in MISTAKES:
            with self.assertRaises(CodeError) as caught:
                read(code)
            self.assertEqual(str(caught.exception), message)

    def test_loose_atoms_are_not_dropped(self):
        with self.assertRaises(ValueError):
            write(["H", "H"], [])

    def test_more_than_nine_open_rings(self):
        bonds = [(first, second, 1) for first, second in itertools.combinations(range(8), 2)]
        code = write(["C"] * 8, bonds)
        self.assertIn("<10>", code)
        self.assertEqual(sorted(read(code)[1]), bonds)


if __name__ == "__main__":
    unittest.main()
