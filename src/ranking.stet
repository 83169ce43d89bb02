// Ranks atoms by their surroundings. An atom's rank is the number of atoms that come before it, so
// atoms that look alike share one. Nothing here may depend on how the atoms are numbered.
import ./molecule { Molecule, Neighbor }
import ./sameness { uses_every_atom }

part proofs/ranking

// Atoms with few neighbors come first, and hydrogen before other elements. That starts a code at
// one end, and keeps its main chain out of brackets.
pub fn rank_atoms(molecule: Molecule, neighbors: [List<Neighbor>]) -> List<Size> {
  keys = List.filled_by(molecule.atoms.size, atom => {
    element = molecule.atoms[atom]
    (neighbors[atom].size, element != "H", element)
  })

  refined(ranks_by(keys), neighbors)
}

// Puts an atom ahead of those that it's tied with, and ranks the rest by how they lie around it.
pub fn promote(chosen: Size, ranks: [Size], neighbors: [List<Neighbor>]) -> List<Size> {
  keys = List.filled_by(ranks.size, atom => (ranks[atom], atom != chosen))
  refined(ranks_by(keys), neighbors)
}

// Splits ties by the neighbors' ranks and bonds, until that tells no more atoms apart.
fn refined(take first_ranks: List<Size>, neighbors: [List<Neighbor>]) -> List<Size> {
  var ranks = first_ranks
  loop {
    next = ranks_by(List.filled_by(ranks.size, atom => {
      (ranks[atom], neighbors[atom].map(other => (ranks[other.atom], Int(other.kind))).sorted())
    }))

    if next == ranks { return ranks }
    ranks = next
  }
}

fn ranks_by<Key: Ordered>(keys: [Key]) -> List<Size> {
  claim result.size == keys.size
  claim every atom, rank in result { rank == keys.count(other => other < keys[atom]) }

  var atoms = List.filled_by(keys.size, atom => Size(atom))
  spec unsorted = atoms
  prove unsorted.map(atom => keys[atom]) == keys
  prove is_strict_weak_order(atoms, (first, second) => keys[first] < keys[second])
  atoms.sort_with((first, second) => keys[first] < keys[second])
  prove every atom in atoms { atom < keys.size }
  prove atoms.all_distinct(atom => atom)
  prove every atom in 0..keys.size { atoms.has(atom) } by { uses_every_atom(atoms) }
  spec in_order = atoms.map(atom => keys[atom])
  prove is_permutation(in_order, keys) by { permutation_map(atoms, unsorted, atom => keys[atom]) }
  prove in_order.sorted((a, b) => a < b)

  var ranks = List.filled(keys.size, Size(0))
  prove if keys.size > 0 { in_order.count(other => other < in_order[0]) == 0 }
  for place in 1..atoms.size {
    invariant ranks.size == keys.size
    invariant every done in 0..min(place, atoms.size) {
      ranks[atoms[done]] == in_order.count(other => other < in_order[done])
    }

    proof count_before(in_order, place)
    (previous, atom) = (atoms[place - 1], atoms[place])
    ranks[atom] = if keys[previous] < keys[atom] { place } else { ranks[previous] }
  }

  prove every atom in atoms { ranks[atom] == keys.count(other => other < keys[atom]) }
  ranks
}
