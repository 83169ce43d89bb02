// Ranks atoms by their surroundings. An atom's rank is the number of atoms that come before it, so
// atoms that look alike share one. Nothing here may depend on how the atoms are numbered,
// which the two lemmas at the end prove.
import ./molecule { Element, Molecule, Neighbor, lists_neighbors }
import ./sameness { follows, is_renumbering, uses_every_atom }

part proofs/ranking, proofs/ranking_spec

// Atoms with few neighbors come first, and hydrogen before other elements. That starts a code at
// one end, and keeps its main chain out of brackets.
pub fn rank_atoms(molecule: Molecule, neighbors: [List<Neighbor>]) -> List<Size> {
  claim settles_at(result, ranked(first_keys(molecule, neighbors)), neighbors)

  keys = List.filled_by(molecule.atoms.size, atom => {
    element = molecule.atoms[atom]
    (neighbors[atom].size, element != "H", element)
  })

  prove keys == first_keys(molecule, neighbors)
  refined(ranks_by(keys), neighbors)
}

// Puts an atom ahead of those that it's tied with, and ranks the rest by how they lie around it.
pub fn promote(chosen: Size, ranks: [Size], neighbors: [List<Neighbor>]) -> List<Size> {
  claim settles_at(result, ranked(promoted_keys(chosen, ranks)), neighbors)

  keys = List.filled_by(ranks.size, atom => (ranks[atom], atom != chosen))
  refined(ranks_by(keys), neighbors)
}

// Splits ties by the neighbors' ranks and bonds, until that tells no more atoms apart.
fn refined(take first_ranks: List<Size>, neighbors: [List<Neighbor>]) -> List<Size> {
  claim settles_at(result, old first_ranks, neighbors)

  var ranks = first_ranks
  spec var rounds = Rounds { count: 0 }
  loop {
    invariant rounds.count >= 0 and ranks == after(rounds.count, old first_ranks, neighbors)

    next = split_ties(ranks, neighbors)
    if next == ranks { return ranks }
    ranks = next
    spec rounds = Rounds { count: rounds.count + 1 }
  }
}

fn split_ties(ranks: [Size], neighbors: [List<Neighbor>]) -> List<Size> {
  claim result == split(ranks, neighbors)

  keys = List.filled_by(ranks.size, atom => (ranks[atom], sorted_views(neighbors[atom], ranks)))
  prove every atom, key in keys {
    key.0 == ranks[atom] and key.1 == views(around(atom, neighbors), ranks)
  }

  prove keys == surroundings(ranks, neighbors)
  next = ranks_by(keys)
  prove next == ranked(keys)
  next
}

fn sorted_views(others: [Neighbor], ranks: [Size]) -> List<(Size, Int)> {
  claim result == views(others, ranks)

  var seen = others.map(other => (ranks[other.atom], Int(other.kind)))
  prove seen == others.map(other => view(other, ranks))
  seen.sort()
  seen
}

fn ranks_by<Key: Ordered>(keys: [Key]) -> List<Size> {
  claim result.size == keys.size
  claim every atom, rank in result { rank == keys.count(other => other < keys[atom]) }

  var atoms = List.filled_by(keys.size, atom => Size(atom))
  spec unsorted = atoms
  prove unsorted.map(atom => keys[atom]) == keys
  prove is_strict_weak_order(atoms, (first, second) => keys[first] < keys[second])
  atoms.sort_with((first, second) => keys[first] < keys[second])
  prove every atom in atoms { atom < keys.size }
  prove atoms.all_distinct(atom => atom)
  prove every atom in 0..keys.size { atoms.has(atom) } by { uses_every_atom(atoms) }
  spec in_order = atoms.map(atom => keys[atom])
  prove is_permutation(in_order, keys) by { permutation_map(atoms, unsorted, atom => keys[atom]) }
  prove in_order.sorted((a, b) => a < b)

  var ranks = List.filled(keys.size, Size(0))
  prove if keys.size > 0 { in_order.count(other => other < in_order[0]) == 0 }
  for place in 1..atoms.size {
    invariant ranks.size == keys.size
    invariant every done in 0..min(place, atoms.size) {
      ranks[atoms[done]] == in_order.count(other => other < in_order[done])
    }

    proof count_before(in_order, place)
    (previous, atom) = (atoms[place - 1], atoms[place])
    ranks[atom] = if keys[previous] < keys[atom] { place } else { ranks[previous] }
  }

  prove every atom in atoms { ranks[atom] == keys.count(other => other < keys[atom]) }
  ranks
}

// Renumbering a molecule changes no atom's rank.
pub proof fn ranks_ignore_numbering(original: Molecule, renumbered: Molecule, sources: [Size]) {
  require is_renumbering(original, renumbered, sources)
  claim if original.neighbors() returns lists
      and renumbered.neighbors() returns new_lists
      and rank_atoms(original, lists) returns ranks
      and rank_atoms(renumbered, new_lists) returns new_ranks {
    follows(new_ranks, ranks, sources)
  }

  if original.neighbors() returns lists
      and renumbered.neighbors() returns new_lists
      and rank_atoms(original, lists) returns ranks
      and rank_atoms(renumbered, new_lists) returns new_ranks {
    neighbors_follow(original, renumbered, sources, lists, new_lists)
    (keys, new_keys) = (first_keys(original, lists), first_keys(renumbered, new_lists))
    ranked_follows(new_keys, keys, sources)
    settled_follows(new_ranks, ranks, ranked(new_keys), ranked(keys), new_lists, lists, sources)
  }
}

// That stays so when the same atom is promoted in both, and so after any number of promotions.
pub proof fn promotion_ignores_numbering(
  original: Molecule,
  renumbered: Molecule,
  sources: [Size],
  ranks: [Size],
  new_ranks: [Size],
  chosen: Size,
) {
  require is_renumbering(original, renumbered, sources)
  require follows(new_ranks, ranks, sources), chosen < sources.size
  claim if original.neighbors() returns lists
      and renumbered.neighbors() returns new_lists
      and promote(sources[chosen], ranks, lists) returns next
      and promote(chosen, new_ranks, new_lists) returns new_next {
    follows(new_next, next, sources)
  }

  if original.neighbors() returns lists
      and renumbered.neighbors() returns new_lists
      and promote(sources[chosen], ranks, lists) returns next
      and promote(chosen, new_ranks, new_lists) returns new_next {
    neighbors_follow(original, renumbered, sources, lists, new_lists)
    (keys, new_keys) = (promoted_keys(sources[chosen], ranks), promoted_keys(chosen, new_ranks))
    ranked_follows(new_keys, keys, sources)
    settled_follows(new_next, next, ranked(new_keys), ranked(keys), new_lists, lists, sources)
  }
}
