import ./old_module { OldModule, read_molecule }
import ./samples { bonds_of, carbon_cage, random_molecule }

fn in_entry_order(molecule: Molecule) -> Text {
  spell(molecule, List.filled_by(molecule.atoms.size, atom => Size(atom))).code
}

test "the ranks decide where a code starts and how it goes on" {
  phosgene = read_molecule("ClC[=O]Cl")
  expect spell(phosgene, [2, 0, 3, 1]) == Spelling { code: "C[Cl][Cl]=O", order: [1, 3, 0, 2] }
  expect spell(phosgene, [1, 3, 0, 2]) == Spelling { code: "O=C[Cl]Cl", order: [2, 1, 0, 3] }
}

test "branches nest, and ring digits are used again" {
  code = each("He", "C[N[H]H]O", "C=1CC1", "C1CC1N1NN1", "C1CC12CC2", "C12CC1C2")
  expect in_entry_order(read_molecule(code)) == code
}

test "a tenth open ring is numbered in angle brackets" {
  cage = carbon_cage(8, (_, _) => true)
  expect in_entry_order(cage).contains("<10>") and read_molecule(in_entry_order(cage)) == cage
}

test "in entry order, it writes just what the old writer does" (seed: Int) {
  molecule = random_molecule(seed, 16)
  expect in_entry_order(molecule) == OldModule.write(molecule.atoms, bonds_of(molecule))
}
