import ./molecule { Molecule }
import ./old_module { read_molecule }
import ./samples { random_molecule }

fn originals_of(codes: [Str]) -> List<Size> {
  originals(codes.map(code => Card(read_molecule(code))))
}

test "each repeat points to the first entry" {
  expect originals_of(["HOH", "O=O", "O[H]H", "O=O", "HO[H]"]) == [0, 1, 0, 1, 0]
  expect originals_of([]).is_empty()
}

test "equal atom counts don't make a duplicate" {
  pair = each(
    ["HOC[H][H]C[H][H]H", "HC[H][H]OC[H][H]H"],  // ethanol and dimethyl ether
    ["C1CCC2CCCCC2C1", "C1CCCC1C1CCCC1"],  // decalin and bicyclopentyl, whose atoms rank alike
    ["C12C3C4C1C5C2C3C45", "C12C3C1C4C5C2C3C45"],  // cubane and cuneane, whose atoms do too
    ["C=CCC", "CC=CC"],
  )

  expect originals_of(pair) == [0, 1]
}

// Tries every way to go on from `matched`, which has an atom of `other` for each of the first atoms
// of `one`.
fn can_match(one: Molecule, other: Molecule, matched: [Size]) -> Bool {
  next = matched.size
  if one.atoms.size != other.atoms.size { return false }
  if next == one.atoms.size { return true }
  for atom, element in other.atoms {
    var fits = element == one.atoms[next] and not matched.has(atom)
    for earlier, image in matched {
      if one.bond_between(earlier, next) != other.bond_between(image, atom) { fits = false }
    }

    if fits and can_match(one, other, matched + [Size(atom)]) { return true }
  }

  false
}

test "the duplicates are those that trying every numbering finds" (seed: u32) {
  molecules = List.filled_by(40, at => random_molecule(Int(seed) * 40 + at, 6))
  expect originals(molecules.map(molecule => Card(molecule))).map(first => some(Int(first)))
    == molecules.map(one => molecules.find_where(other => can_match(one, other, [])))
}
