// A molecule: atoms that are numbered from 0, all joined into one piece by bonds.

pub table BondKind | sign: Str | sticks: Int {
  single           | ""        | 1
  double           | "="       | 2
  triple           | "#"       | 3
}

// A symbol such as C or Cl. It needn't be a real element's, so a lesson can use R or X.
pub type Element = Text where is_symbol(it)

fn is_symbol(text: Str) -> Bool {
  text.get(0) is some('A'..='Z') and text.bytes[1..].all(letter => letter is 'a'..='z')
}

pub data Bond { first: Size, second: Size, kind: BondKind }
pub data Neighbor { atom: Size, kind: BondKind }

pub type Molecule {
  pub readonly atoms: List<Element>,
  pub readonly bonds: Map<(Size, Size), BondKind>,  // The lower atom comes first in each key.
}
  claim not @atoms.is_empty()
  claim every pair, _ in @bonds { pair.0 < pair.1 < @atoms.size }
  claim is_one_piece(@atoms.size, @bonds.keys())

// The only way to split the atoms into two sides without cutting a bond is to leave one side empty.
pub spec fn is_one_piece(atom_count: Int, pairs: [(Size, Size)]) -> Bool {
  every side: List<Bool> {
    if side.size == atom_count and no_bond_leaves(side, pairs) {
      every atom in 0..atom_count { side[atom] == side[0] }
    }
  }
}

spec fn no_bond_leaves(side: [Bool], pairs: [(Size, Size)]) -> Bool {
  every pair in pairs { side.get(pair.0) == side.get(pair.1) }
}

// Why some atoms and bonds aren't a molecule.
pub type Flaw =
  | no_atoms
  | unknown_atom(Size)
  | bonded_to_itself(Size)
  | bonded_twice(Size, Size)
  | loose_atom(Size)

// People number atoms from 1.
Flaw is Shown {
  fn text(self) -> Text {
    match self {
      :no_atoms => "it has no atoms"
      :unknown_atom(atom) => "a bond names atom {atom + 1}, but there's no such atom"
      :bonded_to_itself(atom) => "atom {atom + 1} is bonded to itself"
      :bonded_twice(low, high) => "the bond between atoms {low + 1} and {high + 1} is given twice"
      :loose_atom(atom) => "no bonds lead from atom 1 to atom {atom + 1}"
    }
  }
}

fn pair_of(first: Size, second: Size) -> (Size, Size) {
  claim result.0 == min(first, second) and result.1 == max(first, second)

  if first < second { (first, second) } else { (second, first) }
}

// There's an atom, each bond joins two of them, no two bonds join the same two, and none is loose.
spec fn is_valid(atoms: [Element], bonds: [Bond]) -> Bool {
  atoms.size > 0
    and every bond in bonds {
      bond.first < atoms.size and bond.second < atoms.size and bond.first != bond.second
    }
    and bonds.all_distinct(bond => pair_of(bond.first, bond.second))
    and is_one_piece(atoms.size, bonds.map(bond => (bond.first, bond.second)))
}

pub fn Molecule.new(atoms: [Element], bonds: [Bond]) -> Molecule {
  claim succeeds == is_valid(atoms, bonds)

  // It has the atoms and bonds that were given, and no others.
  claim if succeeds { result.atoms == atoms and result.bonds.size == bonds.size }
  claim if succeeds {
    every bond in bonds { result.bond_between(bond.first, bond.second) == bond.kind }
  }

  claim if succeeds {
    every pair, _ in result.bonds {
      any bond in bonds { pair == pair_of(bond.first, bond.second) }
    }
  }

  if atoms.is_empty() { fail Flaw.no_atoms }

  var kinds = Map<(Size, Size), BondKind>()
  for at, bond in bonds {
    invariant bonds[..at].all_distinct(each => pair_of(each.first, each.second))

    // The Map has just the bonds so far.
    invariant every pair, _ in kinds {
      any done in 0..at { pair == pair_of(bonds[done].first, bonds[done].second) }
    }

    invariant every done in bonds[..at] { kinds.get(pair_of(done.first, done.second)) == done.kind }

    (low, high) = pair_of(bond.first, bond.second)
    if high >= atoms.size { fail Flaw.unknown_atom(high) }
    if low == high { fail Flaw.bonded_to_itself(low) }
    if kinds.has((low, high)) { fail Flaw.bonded_twice(low, high) }
    kinds[(low, high)] = bond.kind
  }

  // The Map and the list have the same bonds, so the same splits leave them all uncut.
  prove every side: List<Bool> {
    no_bond_leaves(side, kinds.keys())
      == no_bond_leaves(side, bonds.map(bond => (bond.first, bond.second)))
  }

  if first_loose_atom(atoms.size, kinds) is some(atom) { fail Flaw.loose_atom(atom) }
  Molecule { atoms, bonds: kinds }
}

// Spreads from atom 0 along the bonds, and returns the first atom that isn't reached.
fn first_loose_atom(atom_count: Size, bonds: Map<(Size, Size), BondKind>) -> Size? {
  proved require atom_count > 0, every pair, _ in bonds { pair.0 < pair.1 < atom_count }
  claim (result is none) == is_one_piece(atom_count, bonds.keys())

  neighbors = neighbors_in(atom_count, bonds)
  var is_reached = List.filled(atom_count, false), waiting: List<Size> = [0]
  is_reached[0] = true
  while waiting.pop() is some(atom) {
    invariant every each in waiting { each < atom_count and is_reached[each] }
    invariant every each in 0..atom_count {
      if is_reached[each] and not waiting.has(each) {
        every other in neighbors[each] { is_reached[other.atom] }
      }
    }

    invariant stays_on_one_side(is_reached, bonds.keys())

    for at, next in neighbors[atom] {
      invariant is_reached.size == atom_count and is_reached[0] and is_reached[atom]
      invariant every each in waiting { each < atom_count and is_reached[each] }
      invariant every each in 0..atom_count {
        if each != atom and is_reached[each] and not waiting.has(each) {
          every other in neighbors[each] { is_reached[other.atom] }
        }
      }

      invariant every i in 0..at { is_reached[neighbors[atom][i].atom] }
      invariant stays_on_one_side(is_reached, bonds.keys())

      if not is_reached[next.atom] {
        is_reached[next.atom] = true
        waiting.push(next.atom)
      }
    }
  }

  // If an atom wasn't reached, that's a split which cuts no bond.
  prove no_bond_leaves(is_reached, bonds.keys())
  is_reached.find(false)
}

// A split that cuts no bond has all the atoms that were reached on atom 0's side.
spec fn stays_on_one_side(is_reached: [Bool], pairs: [(Size, Size)]) -> Bool {
  every side: List<Bool> {
    if side.size == is_reached.size and no_bond_leaves(side, pairs) {
      every atom in 0..side.size {
        if is_reached[atom] { side[atom] == side[0] }
      }
    }
  }
}

// Adds an atom, with a single bond to one that's already there.
pub fn Molecule.attach(edit self, element: Element, to: Size) {
  require to < @atoms.size

  size = @atoms.size
  spec pairs = @bonds.keys()
  @bonds[(to, size)] = :single
  @atoms.push(element)

  // It's still one piece, since a split that cuts no bond now didn't cut one before.
  prove every side: List<Bool> {
    if side.size == size + 1 and no_bond_leaves(side, @bonds.keys()) {
      every atom in 0..side.size { side[atom] == side[0] }
    }
  } by {
    prove no_bond_leaves(side[..size], pairs)
  }
}

pub fn Molecule.bond_between(self, first: Size, second: Size) -> BondKind? {
  claim result == @bonds.get((min(first, second), max(first, second)))

  @bonds.get(pair_of(first, second))
}

// Each atom's list has every atom that it's bonded to, once, with the kind of their bond.
pub spec fn lists_neighbors(
  neighbors: [List<Neighbor>],
  bonds: Map<(Size, Size), BondKind>,
) -> Bool {
  every atom, around in neighbors {
    around.all_distinct(other => other.atom) and every other in around {
      other.atom < neighbors.size
        and bonds.get((min(atom, other.atom), max(atom, other.atom))) == other.kind
    }
  }
    and every pair, kind in bonds {
      pair.0 < pair.1 < neighbors.size
        and neighbors[pair.0].has(Neighbor { atom: pair.1, kind })
        and neighbors[pair.1].has(Neighbor { atom: pair.0, kind })
    }
}

// Lists the neighbors of each atom.
pub fn Molecule.neighbors(self) -> List<List<Neighbor>> {
  claim result.size == @atoms.size and lists_neighbors(result, @bonds)

  neighbors_in(@atoms.size, @bonds)
}

fn neighbors_in(atom_count: Size, bonds: Map<(Size, Size), BondKind>) -> List<List<Neighbor>> {
  proved require every pair, _ in bonds { pair.0 < pair.1 < atom_count }
  claim result.size == atom_count and lists_neighbors(result, bonds)

  var neighbors = List.filled(atom_count, List<Neighbor>())
  for (low, high), kind in bonds {
    invariant neighbors.size == atom_count
    invariant every atom, around in neighbors {
      around.all_distinct(other => other.atom) and every other in around {
        other.atom < atom_count
          and bonds.get((min(atom, other.atom), max(atom, other.atom))) == other.kind
          and not _rest.has((min(atom, other.atom), max(atom, other.atom)))
      }
    }

    invariant every pair, done in bonds {
      _rest.has(pair)
        or (neighbors[pair.0].has(Neighbor { atom: pair.1, kind: done })
          and neighbors[pair.1].has(Neighbor { atom: pair.0, kind: done }))
    }

    neighbors[low].push(Neighbor { atom: high, kind })
    neighbors[high].push(Neighbor { atom: low, kind })
  }

  neighbors
}
