// Ranks atoms by their surroundings. An atom's rank is the number of atoms that come before it, so
// atoms that look alike share one. Nothing here may depend on how the atoms are numbered.
import ./molecule { Molecule, Neighbor }

// Atoms with few neighbors come first, and hydrogen before other elements. That starts a code at
// one end, and keeps its main chain out of brackets.
pub fn rank_atoms(molecule: Molecule, neighbors: [List<Neighbor>]) -> List<Size> {
  keys = List.filled_by(molecule.atoms.size, atom => {
    element = molecule.atoms[atom]
    (neighbors[atom].size, element != "H", element)
  })

  refined(ranks_by(keys), neighbors)
}

// Puts an atom ahead of those that it's tied with, and ranks the rest by how they lie around it.
pub fn promote(chosen: Size, ranks: [Size], neighbors: [List<Neighbor>]) -> List<Size> {
  keys = List.filled_by(ranks.size, atom => (ranks[atom], atom != chosen))
  refined(ranks_by(keys), neighbors)
}

// Splits ties by the neighbors' ranks and bonds, until that tells no more atoms apart.
fn refined(take first_ranks: List<Size>, neighbors: [List<Neighbor>]) -> List<Size> {
  var ranks = first_ranks
  loop {
    next = ranks_by(List.filled_by(ranks.size, atom => {
      (ranks[atom], neighbors[atom].map(other => (ranks[other.atom], Int(other.kind))).sorted())
    }))

    if next == ranks { return ranks }
    ranks = next
  }
}

fn ranks_by<Key: Ordered>(keys: [Key]) -> List<Size> {
  var atoms = List.filled_by(keys.size, atom => Size(atom))
  atoms.sort_with((first, second) => keys[first] < keys[second])

  var ranks = List.filled(keys.size, Size(0))
  for place in 1..atoms.size {
    (previous, atom) = (atoms[place - 1], atoms[place])
    ranks[atom] = if keys[previous] < keys[atom] { place } else { ranks[previous] }
  }

  ranks
}
