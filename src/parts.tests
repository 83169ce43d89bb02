import ./old_module { read_molecule }

test "acrylonitrile has each kind of bond" {
  molecule = read_molecule("HC[H]=C[H]C#N")
  expect balls(molecule) == Map.of_pairs([(Element("C"), 3), (Element("H"), 3), (Element("N"), 1)])
  expect sticks(molecule) == 9
}

test "the bond that closes a ring needs its sticks too" {
  expect sticks(read_molecule("C=1CC1")) == 4
}
