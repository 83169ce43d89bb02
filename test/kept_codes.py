#!/usr/bin/env python3
"""Checks that the built program still gives whole families of molecules the same codes.

Catalogs keep codes, so a fingerprint that differs is a bug in the program: never update one.
`kept_codes.py FAMILY` prints a family's entries, to compare this build with an earlier release.
"""

import hashlib
import itertools
import random
import sys

sys.dont_write_bytecode = True

from helpers import codes_in, run_program


def entry(atoms, signs):
    """`signs` maps each bonded pair of atoms, which are numbered from 0, to its sign."""
    bonds = " ".join(f"{low + 1}{sign}{high + 1}" for (low, high), sign in signs.items())
    return f"molecule m\natoms {' '.join(atoms)}\nbonds {bonds}\n"


def is_one_piece(size, pairs):
    reached = {0}
    for _ in range(size):
        reached.update(*(pair for pair in pairs if not reached.isdisjoint(pair)))
    return len(reached) == size


def every_molecule(size, symbols, signs):
    pairs = list(itertools.combinations(range(size), 2))
    for choice in itertools.product([None, *signs], repeat=len(pairs)):
        bonds = {pair: sign for pair, sign in zip(pairs, choice) if sign}
        if is_one_piece(size, bonds):
            for atoms in itertools.combinations_with_replacement(symbols, size):
                yield entry(atoms, bonds)


def pick(rng, items):
    """Of Python's ways to draw, only random() is sure to stay the same in later versions."""
    return items[int(rng.random() * len(items))]


def small():
    for size in range(1, 5):
        yield from every_molecule(size, ["Br", "C", "H"], "-=#")


def skeletons():
    for size in (5, 6):
        yield from every_molecule(size, ["C"], "-")


def organic():
    """Chains with branches, a few rings and their hydrogens, like a real catalog's."""
    rng = random.Random(1)
    for _ in range(3000):
        size = pick(rng, range(2, 25))
        atoms = [pick(rng, ["C"] * 12 + ["B", "Cl", "N", "O", "S", "Si"]) for _ in range(size)]
        pairs = [(pick(rng, range(atom)[-3:]), atom) for atom in range(1, size)]
        for _ in range(pick(rng, range(5))):
            high = pick(rng, range(1, size))
            pairs.append((pick(rng, range(high)), high))
        bonds = {pair: pick(rng, "------==#") for pair in pairs}
        for atom in range(size):
            for _ in range(4 - sum(atom in pair for pair in bonds)):
                bonds[atom, len(atoms)] = "-"
                atoms.append("H")
        yield entry(atoms, bonds)


def cage(rng, size):
    """A ring whose atoms all get the same cross-links, so that only the search can choose a code."""
    bonds = {(atom, atom + 1): "-" for atom in range(size - 1)} | {(0, size - 1): "-"}
    for _ in range(pick(rng, [1, 1, 2, 3])):
        links = [(0, 1)]
        while any(link in bonds for link in links):
            order = sorted(range(size), key=lambda _: rng.random())
            links = [tuple(sorted(link)) for link in zip(order[::2], order[1::2])]
        bonds |= dict.fromkeys(links, pick(rng, "--=#"))
    return bonds


def with_side_chains(size, bonds, chain):
    """Hangs the same chain of atoms on each carbon of a cage."""
    atoms = [symbol for symbol in ["C", *chain] for _ in range(size)]
    return entry(atoms, bonds | {(atom - size, atom): "-" for atom in range(size, len(atoms))})


def cages():
    rng = random.Random(2)
    for _ in range(1500):
        size = pick(rng, range(8, 26, 2))
        yield with_side_chains(size, cage(rng, size), pick(rng, ["", "H"]))


def large_cages():
    rng = random.Random(3)
    for size in range(26, 130, 2):
        yield with_side_chains(size, cage(rng, size), pick(rng, ["", "OH", "SSH"]))


def joined_cages():
    """Two cages, each around an atom of its own that joins it to the other. Their ties nest."""
    rng = random.Random(4)
    for _ in range(300):
        size = pick(rng, [8, 10])
        one = cage(rng, size)
        other = pick(rng, [one, cage(rng, size)])
        bonds = one | {(low + size, high + size): sign for (low, high), sign in other.items()}
        bonds |= {(atom, 2 * size + atom // size): "-" for atom in range(2 * size)}
        bonds[2 * size, 2 * size + 1] = "-"
        yield with_side_chains(2 * size + 2, bonds, pick(rng, ["", "OH"]))


FINGERPRINTS = {
    small: "5f671d7fa110b315674987876760712c",
    skeletons: "5a366ceecf7ff46c137bf49f43ad6ee2",
    organic: "d45668c68f767c801d874a467965c1ff",
    cages: "9c2810a2664e8f8b86f8d7b06bd84243",
    large_cages: "97c00ccebc84b89d8eaaa9b35762bc88",
    joined_cages: "d2c92d87aeadd448ac81ff589124e23b",
}


def fingerprint(family):
    entries = list(family())
    run = run_program(text="".join(entries))
    codes = codes_in(run.stdout)
    assert len(codes) == len(entries), run.stderr
    return hashlib.sha256("\n".join(codes).encode()).hexdigest()[:32]


if __name__ == "__main__":
    for family, kept in FINGERPRINTS.items():
        if len(sys.argv) == 1:
            assert fingerprint(family) == kept, f"a code has changed in {family.__name__}"
        elif sys.argv[1] == family.__name__:
            sys.stdout.writelines(family())
