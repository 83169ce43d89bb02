#!/usr/bin/env python3
"""Runs the built program on very many files, and on kinds of file that the fakes don't have."""

import os
import pathlib
import random
import re
import sys

sys.dont_write_bytecode = True

from helpers import random_hydrocarbon, run_program, shuffled_entry

WATER = "molecule water\ncode HOH\n"

rng = random.Random(1)


def check_against_joining(file_count):
    """The report is that of the joined files, with each line traced back to its own file."""
    names, joined, places = [], [], []
    for number in range(file_count):
        name = f"lesson{number}.txt"
        molecules = [random_hydrocarbon(rng, rng.randint(2, 12)) for _ in range(rng.randrange(4))]
        text = "".join("\n" * rng.randrange(3) + shuffled_entry(rng, *each) for each in molecules)
        pathlib.Path(name).write_text(text)
        names.append(name)
        joined.append(text)
        places += [f"({name} line {line + 1})" for line in range(text.count("\n"))]

    apart, together = run_program(names), run_program(text="".join(joined))
    assert (apart.returncode, apart.stderr) == (together.returncode, together.stderr) == (1, "")
    traced = re.sub(r"\(line (\d+)\)", lambda found: places[int(found[1]) - 1], together.stdout)
    assert apart.stdout == traced


def check_odd_files():
    not_utf8 = os.fsdecode(b"\xff.txt")
    pathlib.Path(not_utf8).write_text(WATER)
    pathlib.Path("link.txt").symlink_to(not_utf8)
    result = run_program([not_utf8, "/dev/stdin", "link.txt"], WATER)
    assert (result.returncode, result.stderr) == (1, ""), result.stderr
    assert result.stdout.endswith(
        "  water (/dev/stdin line 1) is the same as water (\ufffd.txt line 1)\n"
        "  water (link.txt line 1) is the same as water (\ufffd.txt line 1)\n"
    ), result.stdout

    result = run_program(["link.txt", "."])
    assert (result.returncode, result.stdout) == (2, "")
    assert result.stderr == 'molcode: ".": it\'s a folder\n', result.stderr


check_against_joining(5000)
check_odd_files()
