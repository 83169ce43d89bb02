test "the old module writes and reads a molecule" {
  bonds = [Bond { first: 0, second: 1, kind: :single }, Bond { first: 1, second: 2, kind: :triple }]
  expect OldModule.write(["H", "C", "N"], bonds) == "HC#N"
  expect read_molecule("HC#N") == Molecule(["H", "C", "N"], bonds)
}

test "the old reader says what's wrong with a code" {
  expect read_molecule("C1CC") fails BadCode { reason: "ring 1 is never closed" }
}

test "a reading that isn't a molecule is refused" {
  OldModule.read.answer_next(Reading { atoms: ["H", "H"], bonds: [] })
  expect read_molecule("HH") fails BadCode { reason: "no bonds lead from atom 1 to atom 2" }
}
