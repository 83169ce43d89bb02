// Counts the balls and sticks that a model needs.
import ./molecule { BondKind, Element, Molecule }

pub fn balls(molecule: Molecule) -> Map<Element, Int> {
  // There's one ball for each atom, and no element is listed that the molecule doesn't have.
  claim every element in molecule.atoms { result.has(element) }
  claim every element, count in result {
    count > 0 and count == molecule.atoms.count(atom => atom == element)
  }

  var counts = Map<Element, Int>()
  for element in molecule.atoms { counts.increment(element) }
  counts
}

pub fn bond_count(molecule: Molecule, kind: BondKind) -> Int {
  claim result == molecule.bonds.entry_list().count(bond => bond.value == kind)

  molecule.bonds.values().count(each => each == kind)
}

pub fn sticks(molecule: Molecule) -> Int {
  claim result
    == bond_count(molecule, :single)
      + 2 * bond_count(molecule, :double)
      + 3 * bond_count(molecule, :triple)

  // No bond is left without a stick.
  claim result >= molecule.bonds.size

  molecule.bonds.values().sum(kind => kind.sticks)
}
