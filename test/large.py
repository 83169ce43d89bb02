#!/usr/bin/env python3
"""Runs the built program on a large catalog, and on large or very symmetric molecules.

Each molecule is entered twice, with its atoms shuffled.
"""

import itertools
import pathlib
import random
import re
import sys

sys.dont_write_bytecode = True
sys.path.insert(0, str(pathlib.Path(__file__).resolve().parent.parent / "legacy"))

import kit_codes
from helpers import codes_in, hydrocarbon, random_hydrocarbon, run_program, shuffled_entry

rng = random.Random(1)


def buckyball():
    """Cuts the corners off an icosahedron, which leaves an atom at each end of each edge."""
    edges = set()
    for step in range(5):
        upper, lower = 1 + step, 6 + step
        next_upper, next_lower = 1 + (step + 1) % 5, 6 + (step + 1) % 5
        edges |= {(0, upper), (upper, next_upper), (upper, lower)}
        edges |= {(11, lower), (lower, next_lower), (lower, next_upper)}
    ends = sorted(edges | {(far, near) for near, far in edges})
    bonds = []
    for (first, one), (second, other) in itertools.combinations(enumerate(ends), 2):
        if one == other[::-1]:
            bonds.append((first, second, 2))
        elif one[0] == other[0] and (one[1], other[1]) in ends:
            bonds.append((first, second, 1))
    assert len(ends) == 60 and len(bonds) == 90
    return ["C"] * 60, bonds


def check(molecules):
    text = "".join(shuffled_entry(rng, *molecule) for molecule in molecules + molecules)
    run = run_program(text=text)
    assert (run.returncode, run.stderr) == (1, ""), run.stderr

    codes = codes_in(run.stdout)
    assert len(codes) == 2 * len(molecules)
    assert codes[: len(molecules)] == codes[len(molecules) :]
    summary = re.search(r"^([\d,]+) molecules, ([\d,]+) duplicates?$", run.stdout, re.MULTILINE)
    assert summary.groups() == (f"{len(codes):,}", f"{len(codes) - len(set(codes)):,}")
    for code, (atoms, bonds) in zip(codes, molecules):
        read_atoms, read_bonds = kit_codes.read(code)
        assert sorted(read_atoms) == sorted(atoms) and len(read_bonds) == len(bonds)


check([random_hydrocarbon(rng, rng.randint(2, 25)) for _ in range(5000)])
check(
    [
        buckyball(),
        hydrocarbon(1000, [(carbon - 1, carbon) for carbon in range(1, 1000)]),
        hydrocarbon(300, [(carbon, (carbon + 1) % 300) for carbon in range(300)]),
        hydrocarbon(1093, [((carbon - 1) // 3, carbon) for carbon in range(1, 1093)]),
        kit_codes.read("C[H][C1[H]C[H][H]C[H][H]C[H][H]C[H][H]C1[H]H]" * 30),
    ]
)
