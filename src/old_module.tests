import ./plain_reader { plain_code }

test "the old module writes and reads a molecule" {
  bonds = [Bond { first: 0, second: 1, kind: :single }, Bond { first: 1, second: 2, kind: :triple }]
  expect OldModule.write(["H", "C", "N"], bonds) == "HC#N"
  expect read_molecule("HC#N") == Molecule(["H", "C", "N"], bonds)
}

test "the old reader says what's wrong with a code" {
  expect read_molecule("C1CC") fails BadCode { reason: "ring 1 is never closed" }
}

test "a reading that isn't a molecule is refused" {
  OldModule.read.answer_next(Reading { atoms: ["H", "H"], bonds: [] })
  expect read_molecule("HH") fails BadCode { reason: "no bonds lead from atom 1 to atom 2" }
}

fn old_reading(code: Str) -> Molecule? {
  read_molecule(code) catch _ { return none }
}

test "the old reader finds just what the notation says in every short text" {
  var texts: List<Text> = [""]
  for _ in 0..5 {
    texts = texts.flat_map(text => ["C", "C1", "=", "1", "[", "]"].map(part => "{text}{part}"))
    for text in texts { expect old_reading("N{text}") == plain_code("N{text}") }
  }
}
