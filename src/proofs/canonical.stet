// The terms and lemmas behind canonical.stet's claims.
part of canonical

spec fn is_in(atom: Int, group: [Size]) -> Bool {
  any member in group { member == atom }
}

spec fn has_two_neighbors_in(group: [Size], around: [Neighbor]) -> Bool {
  any one in around {
    any other in around {
      one.atom != other.atom and is_in(one.atom, group) and is_in(other.atom, group)
    }
  }
}

spec fn has_no_loose_end(group: [Size], neighbors: [List<Neighbor>]) -> Bool {
  every atom in group {
    atom < neighbors.size and has_two_neighbors_in(group, neighbors[atom])
  }
}

// The core is the largest group of atoms that has no loose end.
spec fn is_core(core: [Size], neighbors: [List<Neighbor>]) -> Bool {
  has_no_loose_end(core, neighbors) and every group: List<Size> {
    if has_no_loose_end(group, neighbors) {
      every atom in group { is_in(atom, core) }
    }
  }
}

spec fn is_tied(atom: Int, ranks: [Size], core: [Size]) -> Bool {
  any other in core { other != atom and ranks.get(other) == ranks.get(atom) }
}

spec fn is_in_first_tie(atom: Int, ranks: [Size], core: [Size]) -> Bool {
  is_in(atom, core) and is_tied(atom, ranks, core) and every other in core {
    if is_tied(other, ranks, core) { (ranks.get(atom) else 0) <= (ranks.get(other) else 0) }
  }
}

// Each bond is listed once from each of its ends.
spec fn are_mutual(neighbors: [List<Neighbor>]) -> Bool {
  every atom, around in neighbors {
    around.all_distinct(other => other.atom) and every other in around {
      other.atom < neighbors.size
        and other.atom != atom
        and any back in neighbors[other.atom] { back.atom == atom }
    }
  }
}

spec fn count_left(around: [Neighbor], is_left: [Bool]) -> Int {
  around.count(other => is_left.get(other.atom) == true)
}

spec fn counts_what_is_left(
  bonds_left: [Int],
  is_left: [Bool],
  neighbors: [List<Neighbor>],
) -> Bool {
  bonds_left.size == neighbors.size
    and is_left.size == neighbors.size
    and every atom, around in neighbors { bonds_left[atom] == count_left(around, is_left) }
}

// An atom that's down to one bond has been trimmed, or else is in `ends` just once.
spec fn are_loose_ends(
  ends: [Size],
  bonds_left: [Int],
  is_left: [Bool],
  neighbors: [List<Neighbor>],
) -> Bool {
  bonds_left.size == neighbors.size
    and is_left.size == neighbors.size
    and ends.all_distinct(atom => atom)
    and (every atom in ends { atom < neighbors.size and is_left[atom] })
    and every atom, around in neighbors {
      (bonds_left[atom] <= 1) == (not is_left[atom] or is_in(atom, ends) or around.size == 0)
    }
}

spec fn spares_rings(bonds_left: [Int], neighbors: [List<Neighbor>]) -> Bool {
  bonds_left.size == neighbors.size and every group: List<Size> {
    if has_no_loose_end(group, neighbors) {
      every atom in group { bonds_left[atom] >= 2 }
    }
  }
}

proof fn trimming_spares_rings(
  end: Size,
  before: [Int],
  bonds_left: [Int],
  was_left: [Bool],
  is_left: [Bool],
  neighbors: [List<Neighbor>],
) {
  require are_mutual(neighbors),
    counts_what_is_left(before, was_left, neighbors),
    spares_rings(before, neighbors)
  require end < neighbors.size, was_left[end], is_left == was_left.with_item_at(end, false)
  require every atom in 0..neighbors.size { is_left[atom] or before[atom] <= 1 }
  require bonds_left.size == neighbors.size
  require every atom in 0..neighbors.size {
    bonds_left[atom] == before[atom] - Int(any other in neighbors[end] { other.atom == atom })
  }

  claim counts_what_is_left(bonds_left, is_left, neighbors) and spares_rings(bonds_left, neighbors)

  prove every atom, around in neighbors { bonds_left[atom] == count_left(around, is_left) }
}

proof fn what_is_left_is_core(
  core: [Size],
  bonds_left: [Int],
  is_left: [Bool],
  neighbors: [List<Neighbor>],
) {
  require are_mutual(neighbors), counts_what_is_left(bonds_left, is_left, neighbors)
  require are_loose_ends([], bonds_left, is_left, neighbors), spares_rings(bonds_left, neighbors)
  require every atom in core { atom < neighbors.size }
  require every atom in 0..neighbors.size { is_in(atom, core) == (bonds_left[atom] >= 2) }
  claim is_core(core, neighbors)

  prove every atom in core { has_two_neighbors_in(core, neighbors[atom]) }
}

proof fn two_bonds(atom: Size, group: [Size], molecule: Molecule, lists: [List<Neighbor>]) {
  require lists.size == molecule.atoms.size,
    lists_neighbors(lists, molecule.bonds),
    atom < lists.size
  claim has_two_neighbors_in(group, lists[atom]) == any one in group {
    any other in group {
      one != other
        and molecule.bond_between(atom, one) is not none
        and molecule.bond_between(atom, other) is not none
    }
  }
}

// Each core is a group with no loose end under the other numbering too, so each holds the other.
proof fn core_follows(
  original: Molecule,
  renumbered: Molecule,
  sources: [Size],
  lists: [List<Neighbor>],
  new_lists: [List<Neighbor>],
  core: List<Size>,
  new_core: List<Size>,
) {
  require is_renumbering(original, renumbered, sources)
  require lists.size == sources.size, lists_neighbors(lists, original.bonds)
  require new_lists.size == sources.size, lists_neighbors(new_lists, renumbered.bonds)
  require is_core(core, lists), is_core(new_core, new_lists)
  require core.size <= Size.max_items(), new_core.size <= Size.max_items()
  claim every atom, source in sources { is_in(atom, new_core) == is_in(source, core) }

  uses_every_atom(sources)
  targets = range_list(0, sources.size)
    .map(atom => Size.of(sources.find_where(source => source == atom) else 0) else 0)
  prove every atom, target in targets { target < sources.size and sources[target] == atom }
  core_is_held(original, renumbered, sources, lists, new_lists, core, new_core)
  core_is_held(renumbered, original, targets, new_lists, lists, new_core, core)
}

proof fn core_is_held(
  original: Molecule,
  renumbered: Molecule,
  sources: [Size],
  lists: [List<Neighbor>],
  new_lists: [List<Neighbor>],
  core: List<Size>,
  new_core: List<Size>,
) {
  require is_renumbering(original, renumbered, sources)
  require lists.size == sources.size, lists_neighbors(lists, original.bonds)
  require new_lists.size == sources.size, lists_neighbors(new_lists, renumbered.bonds)
  require is_core(core, lists),
    has_no_loose_end(new_core, new_lists),
    new_core.size <= Size.max_items()
  claim every atom in new_core { is_in(sources[atom], core) }

  group = new_core.map(atom => sources.get(atom) else 0)
  prove every at, source in group {
    source < lists.size and has_two_neighbors_in(group, lists[source])
  } by {
    two_bonds(new_core[at], new_core, renumbered, new_lists)
  }
}

proof fn tie_follows(
  sources: [Size],
  ranks: [Size],
  new_ranks: [Size],
  core: [Size],
  new_core: [Size],
) {
  require follows(new_ranks, ranks, sources), sources.all_distinct(source => source)
  require every atom in core { atom < sources.size }, every atom in new_core { atom < sources.size }
  require every atom, source in sources { is_in(atom, new_core) == is_in(source, core) }
  claim every atom, source in sources {
    is_in_first_tie(atom, new_ranks, new_core) == is_in_first_tie(source, ranks, core)
  }

  uses_every_atom(sources)
  prove every other in core {
    any atom in new_core { sources[atom] == other and new_ranks[atom] == ranks[other] }
  } by {
    if sources.find_where(source => source == other) is some(atom) { prove is_in(atom, new_core) }
  }

  prove every atom in new_core {
    is_in(sources[atom], core) and new_ranks[atom] == ranks[sources[atom]]
  }

  prove every atom, source in sources {
    if is_tied(atom, new_ranks, new_core) { is_tied(source, ranks, core) }
  }

  prove every atom, source in sources {
    if is_tied(source, ranks, core) { is_tied(atom, new_ranks, new_core) }
  }
}
