// Runs on lessons and kits that have byte order marks.
import random
import server/scenarios { CommandResult }
import ../main { refusal, run_tool, water_card }
import ../samples { random_lesson, slips_at, student_box, with_marks }
import ./mistakes { wrapped_code }

test "each file may have a byte order mark, or be empty" with scenarios {
  files: [(Str, [u8])] = [
    ("a.txt", "\u{feff}molecule water\r\ncode HOH\r\n"),
    ("empty.txt", ""),
    ("b.txt", "\u{feff}molecule oxygen\r\ncode O=O\r\n"),
  ]

  stdout = """
    water (a.txt line 1)
    {water_card}
    oxygen (b.txt line 1)
      code    O=O
      balls   2 O
      sticks  2, for 1 double bond

    2 molecules, 0 duplicates

    """

  expect run_tool("a.txt empty.txt b.txt", files: files) == CommandResult { stdout }
}

test "lessons and kits that begin with byte order marks can be joined" with scenarios {
  kit_text = "\u{feff}ball H count 2 takes 1\n\u{feff}ball O count 2 takes 2\nsticks 4\n"
  input = """
    \u{feff}molecule water
    code HOH
    \u{feff}\u{feff}# Week 2
    \u{feff}
    \u{feff}molecule oxygen
    code O=O

    """

  stdout = """
    water (line 1)
    {water_card}  boxes   1

    oxygen (line 5)
      code    O=O
      balls   2 O
      sticks  2, for 1 double bond
      boxes   1

    2 molecules, 0 duplicates

    all models at once
      balls   2 H, 3 O
      sticks  4, for 2 single bonds and 1 double bond
      boxes   2, as one is short of 1 O

    """

  expect run_tool("--kit kit.txt", input, [("kit.txt", kit_text)]) == CommandResult { stdout }
}

test "byte order marks don't hide a wrapped code" with scenarios {
  expect run_tool("", "molecule ring\n\u{feff}code C\n\u{feff}#<10>CCCCCCC<10>")
    == refusal("line 3: {wrapped_code}")
}

// Half of the copies have one slip.
fn maybe_damaged(file: [u8], edit rng: random.Rng) -> List<u8> {
  if file.is_empty() or rng.chance(0.5) { return copy file }
  copies = slips_at(rng.below(file.size), file)
  copies[rng.below(copies.size)]
}

test "byte order marks at the starts of lines never change an answer" (seed: u32) with scenarios {
  var rng = random.new(Int(seed))
  for _ in 0..4 {
    kit_text = maybe_damaged(student_box, edit rng)
    lesson = random_lesson(edit rng) + if rng.chance(0.2) { "\ncode C\n#N" } else { "" }
    input = maybe_damaged(lesson, edit rng)
    arguments =
      ["lesson.txt", "--kit kit.txt lesson.txt", "--kit kit.txt lesson.txt water.txt"][rng.below(3)]

    (marked_kit, marked_input) = (with_marks(kit_text, edit rng), with_marks(input, edit rng))
    expect run_tool(arguments, files: [("kit.txt", marked_kit), ("lesson.txt", marked_input)])
      == run_tool(arguments, files: [("kit.txt", kit_text), ("lesson.txt", input)])
  }
}
