// Counts the balls and sticks that some models need.
import ./card { Card }
import ./molecule { BondKind, Element, Molecule }

pub type Parts {
  pub readonly balls: Map<Element, Int> = Map(),
  bonds: [Size; 3] = [0; 3],  // how many there are of each kind
}
  claim every _, count in @balls { count > 0 }

pub fn Parts.new() -> Parts { Parts {} }

pub fn Parts.of(molecule: Molecule) -> Parts {
  claim result.are_for([molecule])

  // No bond is left without a stick. This would still catch a slip in how are_for counts bonds.
  claim result.sticks() >= molecule.bonds.size

  var parts = Parts()
  parts.add(molecule)
  parts
}

// The parts for one model of each different molecule. For each card, `originals` has the first
// card with the same molecule.
pub fn Parts.pooled(cards: [Card], originals: [Size]) -> Parts {
  require cards.size == originals.size
  claim result.are_for(models_before(cards.size, cards, originals))

  var parts = Parts()
  for at, card in cards {
    invariant parts.are_for(models_before(at, cards, originals))

    if originals[at] == at { parts.add(card.molecule) }
  }

  parts
}

// The molecules on the first `end` cards, leaving out the duplicates.
spec fn models_before(end: Int, cards: [Card], originals: [Size]) -> [Molecule] {
  card = cards.get(end - 1) else return []
  earlier = models_before(end - 1, cards, originals)
  if originals.get(end - 1) == end - 1 { earlier + [card.molecule] } else { earlier }
}

spec fn bonds_of_kind(molecule: Molecule, kind: BondKind) -> Int {
  molecule.bonds.entry_list().count(bond => bond.value == kind)
}

spec fn Parts.ball_count(self, element: Element) -> Int { @balls.get(element) else 0 }

// These are just the parts that it takes to build all of the models.
pub spec fn Parts.are_for(self, models: [Molecule]) -> Bool {
  every element: Element {
    @ball_count(element) == models.sum(model => model.atoms.count(atom => atom == element))
  }
    and every kind: BondKind {
      @bond_count(kind) == models.sum(model => bonds_of_kind(model, kind))
    }
}

// Adds the parts for one more model.
pub fn Parts.add(edit self, molecule: Molecule) {
  claim every element: Element {
    @ball_count(element)
      == (old self).ball_count(element) + molecule.atoms.count(atom => atom == element)
  }

  claim every kind: BondKind {
    @bond_count(kind) == (old self).bond_count(kind) + bonds_of_kind(molecule, kind)
  }

  for element in molecule.atoms { @balls.get_or_insert(element, 0) += 1 }
  for _, kind in molecule.bonds { @bonds[Int(kind)] += 1 }
}

pub fn Parts.bond_count(self, kind: BondKind) -> Size { @bonds[Int(kind)] }

pub fn Parts.sticks(self) -> Int {
  claim result == @bond_count(:single) + 2 * @bond_count(:double) + 3 * @bond_count(:triple)

  BondKind.all.sum(kind => kind.sticks * @bond_count(kind))
}
