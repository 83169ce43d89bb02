// Checks a molecule's atoms against the balls of a kit, and fills them with hydrogens.
import ./kit { Kit }
import ./molecule { Element, Molecule }

// An atom that has no ball in the kit, or whose ball doesn't take the sticks that it holds.
pub data Misfit { atom: Size, sticks: Int }

// An atom holds one, two or three sticks for each of its single, double or triple bonds.
pub spec fn held(molecule: Molecule, atom: Int) -> Int {
  molecule.bonds.entry_list().sum(bond => {
    if bond.key.0 == atom or bond.key.1 == atom { Int(bond.value) + 1 } else { 0 }
  })
}

pub spec fn atom_fits(molecule: Molecule, atom: Int, kit: Kit) -> Bool {
  molecule.atoms.get(atom) is some(element)
    and kit.balls.get(element) is some(ball)
    and any load in ball.takes { load == held(molecule, atom) }
}

pub spec fn fits(molecule: Molecule, kit: Kit) -> Bool {
  every atom in 0..molecule.atoms.size { atom_fits(molecule, atom, kit) }
}

fn sticks_held(molecule: Molecule) -> List<Int> {
  claim result.size == molecule.atoms.size
  claim every atom, sticks in result { sticks == held(molecule, atom) }

  var counts = List.filled(molecule.atoms.size, 0)
  for (low, high), kind in molecule.bonds {
    counts[low] += kind.sticks
    counts[high] += kind.sticks
  }

  counts
}

pub fn misfits(molecule: Molecule, kit: Kit) -> List<Misfit> {
  // Just the atoms that don't fit are listed, once each and in order, with the sticks they hold.
  claim every atom in 0..molecule.atoms.size {
    atom_fits(molecule, atom, kit) or any misfit in result { misfit.atom == atom }
  }

  claim every misfit in result {
    misfit.atom < molecule.atoms.size
      and not atom_fits(molecule, misfit.atom, kit)
      and misfit.sticks == held(molecule, misfit.atom)
  }

  claim result.is_empty() == fits(molecule, kit)
  claim every at in 1..result.size { result[at - 1].atom < result[at].atom }

  var found = List<Misfit>()
  for atom, sticks in sticks_held(molecule) {
    if kit.balls.get(molecule.atoms[atom]) is some(ball)
        and ball.takes.any(load => load == sticks) {
      continue
    }

    found.push(Misfit { atom, sticks })
  }

  found
}

pub fn can_fill(kit: Kit) -> Bool { kit.balls.get("H") is some(ball) and ball.takes.has(1) }

// `after` is the least number that the element's ball takes and that isn't below `before`. If
// there's no such number, it's `before`.
spec fn is_topped_up(element: Element, before: Int, after: Int, kit: Kit) -> Bool {
  if kit.balls.get(element) is some(ball) and any load in ball.takes { load >= before } {
    after >= before
      and any load in ball.takes { load == after }
      and every load in ball.takes { load < before or load >= after }
  } else {
    after == before
  }
}

// The molecule's atoms keep their numbers and their bonds to each other. All the other atoms are
// hydrogens that hold one stick.
spec fn adds_only_hydrogens(whole: Molecule, molecule: Molecule) -> Bool {
  size = molecule.atoms.size
  molecule.atoms.is_prefix_of(whole.atoms)
    and every atom in size..whole.atoms.size { whole.atoms[atom] == "H" and held(whole, atom) == 1 }
    and every pair: (Size, Size) {
      pair.1 >= size or whole.bonds.get(pair) == molecule.bonds.get(pair)
    }
}

pub fn filled(molecule: Molecule, kit: Kit) -> Molecule {
  claim adds_only_hydrogens(result, molecule)
  claim every atom, element in molecule.atoms {
    is_topped_up(element, held(molecule, atom), held(result, atom), kit)
  }

  // No author is told of a misfit that they didn't enter.
  claim if can_fill(kit) {
    every atom in molecule.atoms.size..result.atoms.size { atom_fits(result, atom, kit) }
  }

  var whole = copy molecule
  for atom, sticks in sticks_held(molecule) {
    // The atoms before this one are filled, and the rest hold what they did.
    invariant every done in 0..atom {
      is_topped_up(molecule.atoms[done], held(molecule, done), held(whole, done), kit)
    }

    invariant every left in atom..molecule.atoms.size { held(whole, left) == held(molecule, left) }

    add_hydrogens(edit whole, atom, missing_sticks(molecule.atoms[atom], sticks, kit))
  }

  whole
}

fn missing_sticks(element: Element, sticks: Int, kit: Kit) -> Int {
  claim result >= 0 and is_topped_up(element, sticks, sticks + result, kit)

  ball = kit.balls.get(element) else return 0
  load = ball.takes.first_where(each => each >= sticks) else return 0
  load - sticks
}

fn add_hydrogens(edit molecule: Molecule, to: Size, count: Size) {
  require to < molecule.atoms.size
  claim adds_only_hydrogens(molecule, old molecule)
  claim every atom in 0..(old molecule).atoms.size {
    held(molecule, atom) == held(old molecule, atom) + if atom == to { count } else { 0 }
  }

  for added in 0..count {
    invariant adds_only_hydrogens(molecule, old molecule)
    invariant every atom in 0..(old molecule).atoms.size {
      held(molecule, atom) == held(old molecule, atom) + if atom == to { added } else { 0 }
    }

    molecule.attach("H", to)
  }
}
