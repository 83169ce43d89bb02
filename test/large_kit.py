#!/usr/bin/env python3
"""Runs the built program with a kit, on many entries to fill and on very many misfits."""

import pathlib
import random
import sys

sys.dont_write_bytecode = True

from helpers import codes_in, hydrocarbon, run_program, shuffled_entry

rng = random.Random(1)

pathlib.Path("kit").write_text("ball C count 6 takes 4\nball H count 14 takes 1\nsticks 20\n")


def skeleton(size):
    """No carbon has more than four bonds, since each is joined to one of the three before it."""
    pairs = [(rng.randrange(max(carbon - 3, 0), carbon), carbon) for carbon in range(1, size)]
    return size, pairs


def bare_entry(size, pairs):
    return shuffled_entry(rng, ["C"] * size, [(first, second, 1) for first, second in pairs])


def check_filling(skeletons):
    typed = "".join(shuffled_entry(rng, *hydrocarbon(*each)) for each in skeletons)
    bare = "".join(bare_entry(*each) + "fill\n" for each in skeletons)
    result = run_program(["--kit", "kit"], typed + bare)
    assert (result.returncode, result.stderr) == (1, ""), result.stderr

    codes = codes_in(result.stdout)
    assert len(codes) == 2 * len(skeletons)
    assert codes[: len(skeletons)] == codes[len(skeletons) :]

    carbons, hydrogens = (sum(code.count(symbol) for code in set(codes)) for symbol in "CH")
    sticks = (4 * carbons + hydrogens) // 2
    boxes = max(-(-carbons // 6), -(-hydrogens // 14), -(-sticks // 20))
    assert result.stdout.endswith(
        f"\nall models at once\n  balls   {carbons} C, {hydrogens} H\n"
        f"  sticks  {sticks}, for {sticks:,} single bonds\n"
        f"  boxes   {boxes}, as one is short of "
        f"{carbons - 6} C, {hydrogens - 14} H, {sticks - 20} sticks\n"
    ), result.stdout[-300:]


def check_misfits(entry_count):
    result = run_program(["--kit", "kit"], "molecule ring\ncode C1CCCCCCCCC1\n" * entry_count)
    assert (result.returncode, result.stdout) == (2, "")
    assert result.stderr.splitlines() == [
        f"molcode: line {2 * entry + 1}: ring: atom {atom} (C) has 2 sticks, but takes 4"
        for entry in range(entry_count)
        for atom in range(1, 11)
    ]


check_filling([skeleton(rng.randint(1, 25)) for _ in range(5000)] + [skeleton(3000)])
check_misfits(10_000)
