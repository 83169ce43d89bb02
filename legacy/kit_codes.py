"""Writes and reads model kit molecule codes, with the atoms in the order they were entered.

A molecule is a list of element symbols and a list of bonds. A bond is (first, second, order), where
first and second are indexes into the symbols, and order is 1, 2 or 3.

    HOH          Each atom is bonded to the one before it.
    O=C=O  HC#N  = is a double bond, and # is a triple bond.
    HN[H]H       Square brackets hold a branch from the atom before them.
    C1CC1        A digit opens a ring, and the same digit closes it. It's then free to use again.
    C=1CC1       The sign of a ring's bond goes before the digit that opens it.
    <10>         While 1 to 9 are all in use, further rings are numbered in angle brackets.
"""

import itertools
import re

SIGNS = {1: "", 2: "=", 3: "#"}
ORDERS = {sign: order for order, sign in SIGNS.items()}

RING_MARK = re.compile(r"([=#]?)([1-9]|<[1-9][0-9]+>)")
ATOM = re.compile(
    rf"(?P<branch>\[?)(?P<sign>[=#]?)(?P<symbol>[A-Z][a-z]*)"
    rf"(?P<rings>(?:{RING_MARK.pattern})*)(?P<ends>\]*)"
)


class CodeError(ValueError):
    """The text isn't a molecule's code."""


def write(atoms, bonds):
    """Returns a code that starts at the first atom, and always goes on to the earliest neighbor."""
    neighbors = [{} for _ in atoms]
    for first, second, order in bonds:
        neighbors[first][second] = neighbors[second][first] = order

    parents = _walk(neighbors)
    if len(parents) != len(atoms):
        raise ValueError("the atoms aren't all joined")

    positions = {atom: position for position, atom in enumerate(parents)}
    last_children = {parent: atom for atom, parent in parents.items()}
    open_rings = {}  # (opening atom, closing atom) -> digit
    code, previous = [], None
    for atom, parent in parents.items():
        if parent is not None:
            if parent != previous:
                code.append("]")
            if atom != last_children[parent]:
                code.append("[")
            code.append(SIGNS[neighbors[atom][parent]])
        code.append(atoms[atom])

        # A digit that closes here only becomes free at the next atom.
        used = set(open_rings.values())
        for other in sorted(neighbors[atom], key=positions.get):
            if other == parent or parents[other] == atom:
                continue
            digit = open_rings.pop((other, atom), None)
            if digit is None:
                digit = next(n for n in itertools.count(1) if n not in used)
                used.add(digit)
                open_rings[atom, other] = digit
                code.append(SIGNS[neighbors[atom][other]])
            code.append(str(digit) if digit <= 9 else f"<{digit}>")
        previous = atom
    return "".join(code)


def _walk(neighbors):
    """Maps each atom to the one it's reached from, in the order of a depth-first walk."""
    parents, waiting = {}, [(0, None)]
    while waiting:
        atom, parent = waiting.pop()
        if atom not in parents:
            parents[atom] = parent
            waiting.extend((other, atom) for other in sorted(neighbors[atom], reverse=True))
    return parents


def read(code):
    """Returns (atoms, bonds), with the atoms in the order they're written, or raises CodeError."""
    if not code:
        raise CodeError("the code is empty")

    atoms, bonds = [], {}
    open_rings = {}  # digit -> (opening atom, order)
    branch_points, previous, at = [], None, 0
    while at < len(code):
        found = ATOM.match(code, at)
        if not found or (previous is None and (found["branch"] or found["sign"])):
            raise CodeError(f"expected an atom at character {at + 1}")

        atom = len(atoms)
        atoms.append(found["symbol"])
        if found["branch"]:
            branch_points.append(previous)
        if previous is not None:
            bonds[previous, atom] = ORDERS[found["sign"]]

        for sign, digit in RING_MARK.findall(found["rings"]):
            if digit not in open_rings:
                open_rings[digit] = (atom, ORDERS[sign])
                continue
            start, order = open_rings.pop(digit)
            if sign:
                raise CodeError(f"ring {digit} has a sign where it closes")
            if start == atom or (start, atom) in bonds:
                raise CodeError(f"ring {digit} has fewer than three atoms")
            bonds[start, atom] = order

        previous, at = atom, found.end()
        for _ in found["ends"]:
            if not branch_points:
                raise CodeError("a ] closes no branch")
            previous = branch_points.pop()

    if branch_points:
        raise CodeError("a branch is never closed")
    if open_rings:
        raise CodeError(f"ring {next(iter(open_rings))} is never closed")
    return atoms, [(first, second, order) for (first, second), order in bonds.items()]
