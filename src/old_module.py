"""The Python side of old_module.stet, which only converts values for kit_codes."""

import kit_codes
from stet import BadCode, Bond, BondKind, Reading

KINDS = {1: BondKind.single, 2: BondKind.double, 3: BondKind.triple}
ORDERS = {kind: order for order, kind in KINDS.items()}


def read(code):
    try:
        atoms, bonds = kit_codes.read(code)
    except kit_codes.CodeError as error:
        raise BadCode(str(error)) from error
    return Reading(atoms, [Bond(first, second, KINDS[order]) for first, second, order in bonds])


def write(atoms, bonds):
    return kit_codes.write(atoms, [(bond.first, bond.second, ORDERS[bond.kind]) for bond in bonds])
