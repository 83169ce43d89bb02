import ./molecule { Bond }
import ./old_module { OldModule, Reading }
import ./samples { random_molecule, shuffled }

test "the old reader recovers every molecule, the same way however it was numbered" (seed: Int) {
  molecule = random_molecule(seed, 24)
  (card, other) = (Card(molecule), Card(shuffled(molecule, seed)))
  expect card.code == other.code and card.recovered == other.recovered
}

test "there's no card if the old reader finds another molecule" {
  oxygen = Molecule(["O", "O"], [Bond { first: 0, second: 1, kind: :double }])
  OldModule.read.answer_next(Reading {
    atoms: ["O", "O"],
    bonds: [Bond { first: 0, second: 1, kind: :single }],
  })

  expect Card(oxygen) fails Misread { code: "O=O", reason: "it found other atoms or bonds" }
}

test "there's no card if the old reader finds no molecule" {
  OldModule.read.answer_next(Reading { atoms: [], bonds: [] })
  expect Card(Molecule(["He"], [])) fails Misread { code: "He", reason: "it has no atoms" }
}
