import ./canonical
import ./old_module { read_molecule }
import ./plain_reader { plain_filled, plain_kit }
import ./samples { random_molecule, shuffled, student_box }

fn misfits_in(code: Str) -> List<(Int, Int)> {
  misfits(read_molecule(code), Kit.parse(student_box)).map(each => (Int(each.atom), each.sticks))
}

test misfits_in {
  "HOH"       => []
  "He"        => []
  "HC#N"      => []
  "O=S[=O]=O" => []
  "N=1N=NN1"  => []
  "H"         => [(0, 0)]
  "HHO"       => [(1, 2), (2, 1)]
  "HS=O"      => [(1, 3)]
  "HeHe"      => [(0, 1), (1, 1)]
  "HBr"       => [(1, 1)]
  "N#S[#N]#N" => [(1, 9)]
}

fn filled_code(code: Str) -> Text {
  canonical.spell(filled(read_molecule(code), Kit.parse(student_box))).code
}

test filled_code {
  "OCC"       => "HOC[H][H]C[H][H]H"
  "C#N"       => "HC#N"
  "S"         => "HSH"
  "O=SO"      => "HOS[H]=O"
  "HN[H][H]H" => "HN[H][H]H"
  "H"         => "HH"
  "He"        => "He"
  "Br"        => "Br"
  "O#N"       => "N#O"
}

test "an atom that holds too many sticks, or isn't in the kit, keeps its number" {
  kit = Kit.parse(student_box)
  expect misfits(filled(read_molecule("CC[C][Br]=O"), kit), kit)
    == [Misfit { atom: 1, sticks: 5 }, Misfit { atom: 3, sticks: 1 }]
}

test "the new hydrogens aren't filled in turn" {
  kit = Kit.parse("ball H count 1 takes 1 2\nball X count 1 takes 12\nsticks 1")
  expect filled(read_molecule("X"), kit) == read_molecule("X{"[H]".repeat(12)}")
}

test "a filled molecule gets the code of that molecule typed in full, in any order" (seed: Int) {
  kit_text = each(student_box, "ball C count 1 takes 9 2 6\nball H count 1 takes 1 4\nsticks 1")
  molecule = random_molecule(seed, 12)
  typed = shuffled(plain_filled(molecule, plain_kit(kit_text)), seed)
  expect canonical.spell(filled(molecule, Kit.parse(kit_text))).code == canonical.spell(typed).code
}
