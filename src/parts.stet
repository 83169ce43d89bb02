// Counts the balls and sticks that some models need.
import ./molecule { BondKind, Element, Molecule }

pub type Parts {
  pub readonly balls: Map<Element, Int> = Map(),
  bonds: [Size; 3] = [0; 3],  // how many there are of each kind
}
  claim every _, count in @balls { count > 0 }

pub fn Parts.new() -> Parts { Parts {} }

pub fn Parts.of(molecule: Molecule) -> Parts {
  // There's one ball for each atom, and no element is listed that the molecule doesn't have.
  claim every element in molecule.atoms { result.balls.has(element) }
  claim every element, count in result.balls {
    count > 0 and count == molecule.atoms.count(atom => atom == element)
  }

  claim every kind: BondKind { result.bond_count(kind) == bonds_of_kind(molecule, kind) }

  // No bond is left without a stick.
  claim result.sticks() >= molecule.bonds.size

  var parts = Parts()
  parts.add(molecule)
  parts
}

spec fn bonds_of_kind(molecule: Molecule, kind: BondKind) -> Int {
  molecule.bonds.entry_list().count(bond => bond.value == kind)
}

spec fn Parts.ball_count(self, element: Element) -> Int { @balls.get(element) else 0 }

// These are just the parts that it takes to build all of the models.
pub spec fn Parts.are_for(self, models: [Molecule]) -> Bool {
  every element: Element {
    @ball_count(element) == models.sum(model => model.atoms.count(atom => atom == element))
  }
    and every kind: BondKind {
      @bond_count(kind) == models.sum(model => bonds_of_kind(model, kind))
    }
}

// Adds the parts for one more model.
pub fn Parts.add(edit self, molecule: Molecule) {
  claim every element: Element {
    @ball_count(element)
      == (old self).ball_count(element) + molecule.atoms.count(atom => atom == element)
  }

  claim every kind: BondKind {
    @bond_count(kind) == (old self).bond_count(kind) + bonds_of_kind(molecule, kind)
  }

  for element in molecule.atoms { @balls.get_or_insert(element, 0) += 1 }
  for _, kind in molecule.bonds { @bonds[Int(kind)] += 1 }
}

pub fn Parts.bond_count(self, kind: BondKind) -> Size { @bonds[Int(kind)] }

pub fn Parts.sticks(self) -> Int {
  claim result == @bond_count(:single) + 2 * @bond_count(:double) + 3 * @bond_count(:triple)

  BondKind.all.sum(kind => kind.sticks * @bond_count(kind))
}
