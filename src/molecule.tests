fn single(first: Size, second: Size) -> Bond { Bond { first, second, kind: :single } }

test "a bond can be given from either end" {
  water = Molecule(["O", "H", "H"], [single(0, 1), single(2, 0)])
  expect water.bond_between(1, 0) == :single and water.bond_between(0, 2) == :single
  expect water.bond_between(1, 2) is none
  expect water.neighbors().map(around => around.map(neighbor => neighbor.atom))
    == [[1, 2], [0], [0]]
}

test "a lone atom is a molecule" { expect Molecule(["He"], []).atoms == ["He"] }

test "each flaw is refused" {
  expect Molecule([], []) fails :no_atoms
  expect Molecule(["H", "H"], [single(2, 0)]) fails :unknown_atom(2)
  expect Molecule(["H", "H"], [single(1, 1)]) fails :bonded_to_itself(1)
  expect Molecule(["O", "O"], [single(0, 1), single(1, 0)]) fails :bonded_twice(0, 1)
  expect Molecule(["H", "H", "H", "H"], [single(0, 1), single(2, 3)]) fails :loose_atom(2)
  expect Molecule(["H", "H", "H", "H"], [single(2, 1), single(0, 2)]) fails :loose_atom(3)
}

// This checks what the claims mean by one piece against a count from elsewhere.
test "as many sets of bonds are accepted as there are connected graphs (OEIS A001187)" {
  (size, count) = each((1, 1), (2, 1), (3, 4), (4, 38), (5, 728))
  var bond_sets: List<List<Bond>> = [[]], accepted = 0
  for second in 0..size {
    for first in 0..second {
      bond_sets += bond_sets.map(bonds => bonds + [single(second, first)])
    }
  }

  for bonds in bond_sets {
    _ = Molecule(List.filled(size, Element("C")), bonds) catch _ { continue }
    accepted += 1
  }

  expect accepted == count
}

test "a symbol is a capital and then small letters" {
  expect is_symbol(each("C", "Cl", "R"))
  expect not is_symbol(each("", "c", "CL", "C1", "É"))
}

test "every letter can be in a symbol, and no other character can" {
  character = "{Char(u8(each(0..=255)))}"
  expect is_symbol(character) == "ABCDEFGHIJKLMNOPQRSTUVWXYZ".contains(character)
  expect is_symbol("Uu{character}") == "abcdefghijklmnopqrstuvwxyz".contains(character)
}
