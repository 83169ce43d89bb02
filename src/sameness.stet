// What it means for two molecules to be the same, and a check of it.
import ./molecule { Molecule }

// Atom i of `renumbered` is atom `sources[i]` of `original`. Each atom is used once and keeps its
// element, and any two atoms have the same bond in both molecules, or none in both.
pub spec fn is_renumbering(original: Molecule, renumbered: Molecule, sources: [Size]) -> Bool {
  size = original.atoms.size
  renumbered.atoms.size == size
    and sources.size == size
    and every i in 0..size {
      sources[i] < size and renumbered.atoms[i] == original.atoms[sources[i]]
    }
    and every i in 0..size {
      every j in 0..size {
        (i == j or sources[i] != sources[j])
          and renumbered.bond_between(i, j) == original.bond_between(sources[i], sources[j])
      }
    }
}

// What `items` says of each atom, `renumbered` says of the same atom under its new number.
pub spec fn follows<T: Exact>(renumbered: [T], items: [T], sources: [Size]) -> Bool {
  renumbered.size == sources.size and items.size == sources.size and every atom, source in sources {
    source < items.size and identical(renumbered[atom], items[source])
  }
}

pub fn check_renumbering(original: Molecule, renumbered: Molecule, sources: [Size]) -> Bool {
  claim result == is_renumbering(original, renumbered, sources)

  size = original.atoms.size
  if renumbered.atoms.size != size or sources.size != size { return false }
  if sources.any(source => source >= size) { return false }

  var targets = List.filled(size, Size(0))
  for atom, source in sources {
    invariant targets.size == size and every target in targets { target < size }
    invariant every done in 0..atom { sources[targets[sources[done]]] == sources[done] }

    targets[source] = atom
  }

  for atom, source in sources {
    if targets[source] != atom or renumbered.atoms[atom] != original.atoms[source] { return false }
  }

  proof uses_every_atom(sources)
  prove every source in 0..size { sources[targets[source]] == source }
  keeps_bonds(renumbered, original, sources) and keeps_bonds(original, renumbered, targets)
}

fn keeps_bonds(from: Molecule, to: Molecule, images: [Size]) -> Bool {
  require images.size == from.atoms.size

  from.bonds.all((pair, kind) => to.bond_between(images[pair.0], images[pair.1]) == kind)
}

// A list of different atoms that's as long as the molecule can't leave one out.
pub proof fn uses_every_atom(sources: [Size]) {
  require every source in sources { source < sources.size }
  require sources.all_distinct(source => source)
  claim every atom in 0..sources.size {
    any source in sources { source == atom }
  }

  pigeonhole_in_range(sources, source => source, 0, sources.size)
}
