"""What the scripts share. This has no #! line, so it isn't run as a test."""

import collections
import itertools
import os
import re
import subprocess


def run_program(arguments=(), text=""):
    """Runs the built program, with `text` as its standard input."""
    command = [os.environ["PROGRAM"], *arguments]
    return subprocess.run(command, input=text, capture_output=True, encoding="utf-8")


def codes_in(report):
    return re.findall(r"^  code +(\S+)$", report, re.MULTILINE)


def hydrocarbon(size, pairs):
    """Joins carbons by single bonds, and gives each enough hydrogens to have four."""
    atoms, bonds = ["C"] * size, [(first, second, 1) for first, second in pairs]
    bond_counts = collections.Counter(itertools.chain(*pairs))
    for carbon in range(size):
        for _ in range(4 - bond_counts[carbon]):
            bonds.append((carbon, len(atoms), 1))
            atoms.append("H")
    return atoms, bonds


def random_hydrocarbon(rng, size):
    pairs = {(rng.randrange(max(carbon - 2, 0), carbon), carbon) for carbon in range(1, size)}
    pairs |= {tuple(sorted(rng.sample(range(size), 2))) for _ in range(rng.randrange(4))}
    return hydrocarbon(size, sorted(pairs))


def shuffled_entry(rng, atoms, bonds):
    order = rng.sample(range(len(atoms)), len(atoms))
    numbers = {atom: number for number, atom in enumerate(order, 1)}
    words = [f"{numbers[first]}{'-=#'[kind - 1]}{numbers[second]}" for first, second, kind in bonds]
    rng.shuffle(words)
    return f"molecule m\natoms {' '.join(atoms[atom] for atom in order)}\nbonds {' '.join(words)}\n"
