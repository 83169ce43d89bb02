// Finds the one spelling of a molecule that doesn't depend on how its atoms are numbered.
//
// Atoms in rings can share a rank and yet not be interchangeable, so each way of resolving their
// ties is tried, and the least code wins. Any tie that's left after that is between identical
// branches with no rings, such as a carbon's hydrogens, which read the same in any order.
import ./molecule { Molecule, Neighbor }
import ./ranking
import ./writer { Spelling }

pub fn spell(molecule: Molecule) -> Spelling {
  neighbors = molecule.neighbors()
  core = core_atoms(neighbors)
  var best: Spelling? = none
  var waiting: List<List<Size>> = [ranking.rank_atoms(molecule, neighbors)]
  while waiting.pop() is some(ranks) {
    tied = first_tie(ranks, core)
    for atom in tied { waiting.push(ranking.promote(atom, ranks, neighbors)) }
    if not tied.is_empty() { continue }

    spelling = writer.spell(molecule, ranks)
    if best is not some(least) or is_before(spelling.code, least.code) { best = spelling }
  }

  best else panic("every search ends in a spelling")
}

fn is_before(code: Str, other: Str) -> Bool { (code.size, code) < (other.size, other) }

// Returns the atoms that are in a ring or between two rings, by trimming loose ends until there
// are none.
fn core_atoms(neighbors: [List<Neighbor>]) -> List<Size> {
  atoms = List.filled_by(neighbors.size, atom => Size(atom))
  var bonds_left: List<Int> = neighbors.map(around => Int(around.size))
  var ends = atoms.filter(atom => bonds_left[atom] == 1)
  while ends.pop() is some(end) {
    for other in neighbors[end] {
      bonds_left[other.atom] -= 1
      if bonds_left[other.atom] == 1 { ends.push(other.atom) }
    }
  }

  atoms.filter(atom => bonds_left[atom] >= 2)
}

// Returns the core atoms that share the lowest rank that any of them share, in ascending order.
fn first_tie(ranks: [Size], core: [Size]) -> List<Size> {
  var counts = List.filled(ranks.size, 0)
  for atom in core { counts[ranks[atom]] += 1 }
  rank = counts.find_where(count => count > 1) else return []
  core.filter(atom => ranks[atom] == rank)
}
