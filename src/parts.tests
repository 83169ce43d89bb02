import ./old_module { read_molecule }

test "acrylonitrile has each kind of bond" {
  parts = Parts.of(read_molecule("HC[H]=C[H]C#N"))
  expect parts.balls == Map.of_pairs([(Element("C"), 3), (Element("H"), 3), (Element("N"), 1)])
  expect parts.sticks() == 9
}

test "the bond that closes a ring needs its sticks too" {
  expect Parts.of(read_molecule("C=1CC1")).sticks() == 4
}

test "two models' parts add up" {
  var parts = Parts.of(read_molecule("HOH"))
  parts.add(read_molecule("O=C=O"))
  expect parts.balls == Map.of_pairs([(Element("C"), 1), (Element("H"), 2), (Element("O"), 3)])
  expect BondKind.all.map(kind => parts.bond_count(kind)) == [2, 2, 0] and parts.sticks() == 6
}
