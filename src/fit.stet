// Checks a molecule's atoms against the balls of a kit, and fills them with hydrogens.
import ./kit { Kit }
import ./molecule { Molecule }

// An atom that has no ball in the kit, or whose ball doesn't take the sticks that it holds.
pub data Misfit { atom: Size, sticks: Int }

// An atom holds one, two or three sticks for each of its single, double or triple bonds.
pub spec fn held(molecule: Molecule, atom: Int) -> Int {
  molecule.bonds.entry_list().sum(bond => {
    if bond.key.0 == atom or bond.key.1 == atom { Int(bond.value) + 1 } else { 0 }
  })
}

pub spec fn atom_fits(molecule: Molecule, atom: Int, kit: Kit) -> Bool {
  molecule.atoms.get(atom) is some(element)
    and kit.balls.get(element) is some(ball)
    and any load in ball.takes { load == held(molecule, atom) }
}

pub spec fn fits(molecule: Molecule, kit: Kit) -> Bool {
  every atom in 0..molecule.atoms.size { atom_fits(molecule, atom, kit) }
}

fn sticks_held(molecule: Molecule) -> List<Int> {
  claim result.size == molecule.atoms.size
  claim every atom, sticks in result { sticks == held(molecule, atom) }

  var counts = List.filled(molecule.atoms.size, 0)
  for (low, high), kind in molecule.bonds {
    counts[low] += kind.sticks
    counts[high] += kind.sticks
  }

  counts
}

pub fn misfits(molecule: Molecule, kit: Kit) -> List<Misfit> {
  // Just the atoms that don't fit are listed, once each and in order, with the sticks they hold.
  claim every atom in 0..molecule.atoms.size {
    atom_fits(molecule, atom, kit) or any misfit in result { misfit.atom == atom }
  }

  claim every misfit in result {
    misfit.atom < molecule.atoms.size
      and not atom_fits(molecule, misfit.atom, kit)
      and misfit.sticks == held(molecule, misfit.atom)
  }

  claim result.is_empty() == fits(molecule, kit)
  claim every at in 1..result.size { result[at - 1].atom < result[at].atom }

  var found = List<Misfit>()
  for atom, sticks in sticks_held(molecule) {
    if kit.balls.get(molecule.atoms[atom]) is some(ball)
        and ball.takes.any(load => load == sticks) {
      continue
    }

    found.push(Misfit { atom, sticks })
  }

  found
}

pub fn can_fill(kit: Kit) -> Bool { kit.balls.get("H") is some(ball) and ball.takes.has(1) }

// The entered atoms keep their numbers, and the new hydrogens come after them.
pub fn filled(molecule: Molecule, kit: Kit) -> Molecule {
  var whole = copy molecule
  for atom, sticks in sticks_held(molecule) {
    ball = kit.balls.get(molecule.atoms[atom]) else continue
    load = ball.takes.first_where(each => each >= sticks) else continue
    for _ in sticks..load { whole.attach("H", atom) }
  }

  whole
}
