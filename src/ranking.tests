import ./old_module { read_molecule }

fn ranks_of(code: Str) -> List<Size> {
  molecule = read_molecule(code)
  rank_atoms(molecule, molecule.neighbors())
}

test ranks_of {
  "HOH"      => [0, 2, 0]
  "ClC[H]=O" => [1, 3, 0, 2]
  "CCCCCCC"  => [0, 2, 4, 6, 4, 2, 0]  // Only its distance from an end sets the middle apart.
  "C=CC"     => [1, 2, 0]
  "C1CCCCC1" => [0, 0, 0, 0, 0, 0]
}

test "promoting an atom of a ring leaves only its mirror images tied" {
  neighbors = read_molecule("C1CCCCC1").neighbors()
  expect promote(2, [0, 0, 0, 0, 0, 0], neighbors) == [3, 1, 0, 1, 3, 5]
}
