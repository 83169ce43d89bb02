// A molecule: atoms that are numbered from 0, all joined into one piece by bonds.
import graph { UnionFind }

pub table BondKind | sign: Str | sticks: Int {
  single           | ""        | 1
  double           | "="       | 2
  triple           | "#"       | 3
}

// A symbol such as C or Cl. It needn't be a real element's, so a lesson can use R or X.
pub type Element = Text where is_symbol(it)

fn is_symbol(text: Str) -> Bool {
  text.get(0) is some('A'..='Z') and text.bytes[1..].all(letter => letter is 'a'..='z')
}

pub data Bond { first: Size, second: Size, kind: BondKind }
pub data Neighbor { atom: Size, kind: BondKind }

pub type Molecule {
  pub readonly atoms: List<Element>,
  pub readonly bonds: Map<(Size, Size), BondKind>,  // The lower atom comes first in each key.
}
  claim not @atoms.is_empty()
  claim every pair, _ in @bonds { pair.0 < pair.1 < @atoms.size }

// Why some atoms and bonds aren't a molecule.
pub type Flaw =
  | no_atoms
  | unknown_atom(Size)
  | bonded_to_itself(Size)
  | bonded_twice(Size, Size)
  | loose_atom(Size)

// People number atoms from 1.
Flaw is Shown {
  fn text(self) -> Text {
    match self {
      :no_atoms => "it has no atoms"
      :unknown_atom(atom) => "a bond names atom {atom + 1}, but there's no such atom"
      :bonded_to_itself(atom) => "atom {atom + 1} is bonded to itself"
      :bonded_twice(low, high) => "the bond between atoms {low + 1} and {high + 1} is given twice"
      :loose_atom(atom) => "no bonds lead from atom 1 to atom {atom + 1}"
    }
  }
}

fn pair_of(first: Size, second: Size) -> (Size, Size) {
  claim result.0 == min(first, second) and result.1 == max(first, second)

  if first < second { (first, second) } else { (second, first) }
}

pub fn Molecule.new(atoms: [Element], bonds: [Bond]) -> Molecule {
  // It has the atoms and bonds that were given, and no others.
  claim if succeeds { result.atoms == atoms and result.bonds.size == bonds.size }
  claim if succeeds {
    every bond in bonds { result.bond_between(bond.first, bond.second) == bond.kind }
  }

  claim if succeeds {
    every pair, _ in result.bonds {
      any bond in bonds { pair == pair_of(bond.first, bond.second) }
    }
  }

  if atoms.is_empty() { fail Flaw.no_atoms }

  var kinds = Map<(Size, Size), BondKind>()
  for bond in bonds {
    (low, high) = pair_of(bond.first, bond.second)
    if high >= atoms.size { fail Flaw.unknown_atom(high) }
    if low == high { fail Flaw.bonded_to_itself(low) }
    if kinds.has((low, high)) { fail Flaw.bonded_twice(low, high) }
    kinds[(low, high)] = bond.kind
  }

  if first_loose_atom(atoms.size, bonds) is some(atom) { fail Flaw.loose_atom(atom) }
  Molecule { atoms, bonds: kinds }
}

fn first_loose_atom(atom_count: Size, bonds: [Bond]) -> Size? {
  var pieces = UnionFind.new()
  for bond in bonds { _ = pieces.union(bond.first, bond.second) }
  for atom in 1..atom_count {
    if pieces.find(atom) != pieces.find(0) { return atom }
  }

  none
}

pub fn Molecule.bond_between(self, first: Size, second: Size) -> BondKind? {
  @bonds.get(pair_of(first, second))
}

// Lists the neighbors of each atom.
pub fn Molecule.neighbors(self) -> List<List<Neighbor>> {
  var neighbors = List.filled(@atoms.size, List<Neighbor>())
  for (low, high), kind in @bonds {
    neighbors[low].push(Neighbor { atom: high, kind })
    neighbors[high].push(Neighbor { atom: low, kind })
  }

  neighbors
}
