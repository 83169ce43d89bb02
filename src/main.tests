// These tests run the real main, and the real Python, on a simulated machine.
import random
import server/scenarios { CommandResult, run_command, start_command, write_file }
import ./old_module { OldModule, Reading }
import ./plain_reader { plain_kit }
import ./plain_report { Lesson, MistakeAt, PlacedEntry, plain_report, plain_run }
import ./samples { entry_text, random_molecule, shuffled, slips_at, student_box, with_marks }

pub const water = "molecule water\natoms O H H\nbonds 1-2 1-3\n"

pub const water_card = "  code    HOH\n  balls   2 H, 1 O\n  sticks  2, for 2 single bonds\n"

pub const ethanol_card =
  "  code    HOC[H][H]C[H][H]H\n  balls   2 C, 6 H, 1 O\n  sticks  8, for 8 single bonds\n"

// Runs the command once, on a new machine. `files` are added to its usual ones, or replace them.
pub fn run_tool(arguments: Str, input: [u8] = [], files: [(Str, [u8])] = []) -> CommandResult {
  usual_files: [(Str, [u8])] = [("water.txt", water), ("kit.txt", student_box)]
  var outcome = CommandResult {}
  scenarios.run(main, autostart: false, files: usual_files, () => {
    for (name, contents) in files { write_file(name, contents) }
    outcome = run_command(arguments, input)
  })

  outcome
}

pub fn refusal(message: Str) -> CommandResult {
  CommandResult { exit_code: 2, stderr: "molcode: {message}\n" }
}

test "each molecule gets a card" with scenarios {
  input = water + "molecule formaldehyde\natoms C O H H\nbonds 1=2 1-3 1-4\n"
  stdout = """
    water (line 1)
      code    HOH
      balls   2 H, 1 O
      sticks  2, for 2 single bonds

    formaldehyde (line 4)
      code    HC[H]=O
      balls   1 C, 2 H, 1 O
      sticks  4, for 2 single bonds and 1 double bond

    2 molecules, 0 duplicates

    """

  expect run_tool("", input) == CommandResult { stdout }
}

test "duplicates are listed, and the exit code is 1" with scenarios {
  ice = "molecule ice\natoms H H O\nbonds 3-1 2-3\n"
  summary = """
    4 molecules, 2 duplicates
      ice (line 6) is the same as water (line 3)
      water (line 9) is the same as water (line 3)

    """

  result = run_tool("", "molecule helium\natoms He\n" + water + ice + water)
  expect result.exit_code == 1 and result.stderr == "" and result.stdout.ends_with(summary)
}

test "an old code is respelled, and matched with a new entry" with scenarios {
  result = run_tool("", "molecule old\ncode O[H]H\n" + water)
  expect result.stdout.starts_with("old (line 1)\n  code    HOH\n")
  expect result.stdout.ends_with("  water (line 3) is the same as old (line 1)\n")
}

test "an empty catalog has no duplicates" with scenarios {
  expect run_tool("", "") == CommandResult { stdout: "0 molecules, 0 duplicates\n" }
}

test "balls are listed in one order, and a lone atom needs no sticks" with scenarios {
  input = "molecule x\natoms Cl H Br C F\nbonds 4-1 4-2 4-3 4-5\nmolecule helium\natoms He"
  stdout = run_tool("", input).stdout
  expect stdout.contains("  balls   1 C, 1 H, 1 Br, 1 Cl, 1 F\n")
  expect stdout.ends_with("  balls   1 He\n  sticks  0\n\n2 molecules, 0 duplicates\n")
}

test "after a mistake, no card is printed" with scenarios {
  expect run_tool("", water + "molecule salt\natoms Na Cl")
    == refusal("line 4: salt: no bonds lead from atom 1 to atom 2")
}

test "a code that the old reader misreads isn't printed" with scenarios {
  stderr =
    "molcode: line 1: the old reader misread the new code HOH: it found other atoms or bonds\n"
  OldModule.read.answer_next(Reading { atoms: ["O"], bonds: [] })
  expect run_tool("water.txt") == CommandResult { exit_code: 4, stderr }
}

test "a name can't send escapes to the terminal" with scenarios {
  result = run_tool("", "molecule a\u{1b}[2J\natoms He")
  expect result.stdout.starts_with("a\u{fffd}[2J (line 1)\n")
}

test "output that's lost is reported" with scenarios {
  scenarios.run(main, autostart: false, files: [("water.txt", water)], () => {
    process = start_command("water.txt")
    process.close_output()
    expect process.wait_for_exit(1m) == 3
  })
}

test "any catalog's report is just what a plain count gives" (seed: u32) with scenarios {
  var rng = random.new(Int(seed))
  var input = "", entries = List<PlacedEntry>()
  for at in 0..rng.between(1, 8) {
    // There are few molecules and names to choose from, so both repeat.
    molecule = shuffled(random_molecule(Int(seed) + rng.below(6), 12), at)
    name = "lesson {rng.below(3)}"
    input.add(entry_text(name, molecule))
    entries.push(PlacedEntry { name, place: "line {3 * at + 1}", molecule })
  }

  expect run_tool("", input) == plain_report(entries)
}

test "with any kit, a run gives just what a plain count does" (seed: u32) with scenarios {
  var rng = random.new(Int(seed))
  for _ in 0..5 {
    var input = "", kit_text = "sticks {rng.between(1, 40)}\n"
    for at in 0..rng.between(1, 5) {
      input.add(entry_text("m", shuffled(random_molecule(Int(seed) + rng.below(4), 6), at)))
      if rng.chance(0.8) { input.add("fill\n") }
    }

    for symbol in ["C", "H", "Cl"] {
      if symbol != "H" and rng.chance(0.05) { continue }
      takes = List.filled_by(rng.below(16), _ => "{rng.below(13)}").join(" ")
      kit_text.add("ball {symbol} count {rng.between(1, 12)} takes {takes} 1\n")
    }

    expect run_tool("--kit kit.txt", input, [("kit.txt", kit_text)])
      == plain_run([Lesson { name: "", contents: input }], plain_kit(kit_text))
  }
}

test "each file may have a byte order mark, or be empty" with scenarios {
  files: [(Str, [u8])] = [
    ("a.txt", "\u{feff}molecule water\r\ncode HOH\r\n"),
    ("empty.txt", ""),
    ("b.txt", "\u{feff}molecule oxygen\r\ncode O=O\r\n"),
  ]

  stdout = """
    water (a.txt line 1)
    {water_card}
    oxygen (b.txt line 1)
      code    O=O
      balls   2 O
      sticks  2, for 1 double bond

    2 molecules, 0 duplicates

    """

  expect run_tool("a.txt empty.txt b.txt", files: files) == CommandResult { stdout }
}

const plain_box = """
  ball C count 6 takes 4
  ball H count 14 takes 1
  ball Cl count 2 takes 1
  sticks 20
  """

// There are few molecules, in several spellings, so they repeat. The last doesn't fit.
const spellings: List<Text> = ["C", "CCCl", "ClCC", "C[C]Cl", "C=C", "C1CC1", "CCC", "CClC"]

fn random_lesson(edit rng: random.Rng) -> Text {
  var lines = List<Text>()
  for _ in 0..rng.below(4) {
    for _ in 0..rng.below(3) {
      lines.push(if rng.chance(0.5) { "# a comment" } else { "" })
    }

    lines.push("molecule m{rng.below(3)}")
    lines.push("code {spellings[rng.below(spellings.size)]}")
    lines.push("fill")
  }

  if not lines.is_empty() and rng.chance(0.15) { _ = lines.remove(rng.below(lines.size)) }
  if rng.chance(0.5) { lines.push("") }
  mark = if rng.chance(0.3) { "\u{feff}" } else { "" }
  "{mark}{lines.join(if rng.chance(0.3) { "\r\n" } else { "\n" })}"
}

test "on any files, a run gives just what a plain count does" (seed: u32) with scenarios {
  var rng = random.new(Int(seed))
  for _ in 0..8 {
    texts = List.filled_by(3, _ => random_lesson(edit rng))
    var files: List<(Str, [u8])> = [("kit.txt", plain_box)], choices = List<Lesson>()
    for at, name in ["a.txt", "b.txt", "week/a.txt"] {
      files.push((name, texts[at]))
      choices.push(Lesson { name, contents: texts[at] })
    }

    if rng.chance(0.2) { choices.push(Lesson { name: "missing.txt", contents: none }) }
    lessons = List.filled_by(rng.between(1, 4), _ => choices[rng.below(choices.size)])
    names = lessons.map(lesson => lesson.name).join(" ")
    found = run_tool("--kit kit.txt {names}", files: files)
    expected = plain_run(lessons, plain_kit(plain_box)) catch MistakeAt(mistake) {
      expect found.exit_code == 2 and found.stdout == "" and found.stderr.lines().size == 1
      expect found.stderr.starts_with("molcode: {mistake.place}: ")
      continue
    }

    expect found == expected
  }
}

const wrapped_code =
  "this may be the rest of the code above; join the lines, or put a space after #"

test "a code that's wrapped before a triple bond is refused" with scenarios {
  input = "molecule ethane\nfill\ncode CC\nmolecule acetonitrile\nfill\ncode CC\n#N\n"
  expect run_tool("--kit kit.txt", input) == refusal("line 7: {wrapped_code}")
}

test "so is one that's wrapped before a ring's triple bond, without a kit" with scenarios {
  ring = "molecule ring\r\ncode C\r\n  #1CCCCCCC1 \r\n"
  expect run_tool("a.txt b.txt", files: [("a.txt", "molecule water\ncode HOH\n"), ("b.txt", ring)])
    == refusal("b.txt line 3: {wrapped_code}")
}

test "every other comment stays a comment" with scenarios {
  lesson = """
    molecule water
    code HOH
    #Week 2
    molecule oxygen
    code O=O

    #N
    molecule ice
    code O[H]H
    #fill
    molecule steam
    code HOH

    """

  stdout = """
    water (a.txt line 1)
    {water_card}
    oxygen (a.txt line 4)
      code    O=O
      balls   2 O
      sticks  2, for 1 double bond

    ice (a.txt line 8)
    {water_card}
    steam (a.txt line 11)
    {water_card}
    helium (b.txt line 2)
      code    He
      balls   1 He
      sticks  0

    5 molecules, 2 duplicates
      ice (a.txt line 8) is the same as water (a.txt line 1)
      steam (a.txt line 11) is the same as water (a.txt line 1)

    """

  next_lesson = "#TODO\nmolecule helium\ncode He\n# N\n#N\n"
  expect run_tool("a.txt b.txt", files: [("a.txt", lesson), ("b.txt", next_lesson)])
    == CommandResult { exit_code: 1, stdout }
}

test "lessons and kits that begin with byte order marks can be joined" with scenarios {
  kit_text = "\u{feff}ball H count 2 takes 1\n\u{feff}ball O count 2 takes 2\nsticks 4\n"
  input = """
    \u{feff}molecule water
    code HOH
    \u{feff}\u{feff}# Week 2
    \u{feff}
    \u{feff}molecule oxygen
    code O=O

    """

  stdout = """
    water (line 1)
    {water_card}  boxes   1

    oxygen (line 5)
      code    O=O
      balls   2 O
      sticks  2, for 1 double bond
      boxes   1

    2 molecules, 0 duplicates

    all models at once
      balls   2 H, 3 O
      sticks  4, for 2 single bonds and 1 double bond
      boxes   2, as one is short of 1 O

    """

  expect run_tool("--kit kit.txt", input, [("kit.txt", kit_text)]) == CommandResult { stdout }
}

test "byte order marks don't hide a wrapped code" with scenarios {
  expect run_tool("", "molecule ring\n\u{feff}code C\n\u{feff}#<10>CCCCCCC<10>")
    == refusal("line 3: {wrapped_code}")
}

// Half of the copies have one slip.
fn maybe_damaged(file: [u8], edit rng: random.Rng) -> List<u8> {
  if file.is_empty() or rng.chance(0.5) { return copy file }
  copies = slips_at(rng.below(file.size), file)
  copies[rng.below(copies.size)]
}

test "byte order marks at the starts of lines never change an answer" (seed: u32) with scenarios {
  var rng = random.new(Int(seed))
  for _ in 0..4 {
    kit_text = maybe_damaged(student_box, edit rng)
    lesson = random_lesson(edit rng) + if rng.chance(0.2) { "\ncode C\n#N" } else { "" }
    input = maybe_damaged(lesson, edit rng)
    arguments =
      ["lesson.txt", "--kit kit.txt lesson.txt", "--kit kit.txt lesson.txt water.txt"][rng.below(3)]

    (marked_kit, marked_input) = (with_marks(kit_text, edit rng), with_marks(input, edit rng))
    expect run_tool(arguments, files: [("kit.txt", marked_kit), ("lesson.txt", marked_input)])
      == run_tool(arguments, files: [("kit.txt", kit_text), ("lesson.txt", input)])
  }
}

test "a formula or a SMILES string can pass as another molecule's code" with scenarios {
  expect run_tool("", "molecule x\ncode CH3CH3").stdout.contains("  balls   2 C, 2 H\n")

  kit_text = student_box + "ball Se count 1 takes 2\n"
  for (typed, read_as) in [("HCN", "CN"), ("C[Se]C", "CCSe")] {
    input = "molecule x\nfill\ncode {read_as}\nmolecule y\nfill\ncode {typed}\n"
    stdout = run_tool("--kit kit.txt", input, [("kit.txt", kit_text)]).stdout
    expect stdout.contains("  y (line 4) is the same as x (line 1)\n")
  }
}

test "an entry is only checked as a whole once it has ended" with scenarios {
  entry = "molecule a\natoms C C\nbonds 1-1\n"
  (next_line, message) = each(
    (concat(["bonds x"]), "line 4: x isn't a bond such as 1-2, 1=2 or 1#2"),
    (concat(["molecule ", [0xe9]]), "line 4: the line isn't UTF-8"),
    (concat(["molecule b\rc"]), "line 4: the line has a line break that isn't LF or CR LF"),
    (concat(["molecule b\nbonds x"]), "line 1: a: atom 1 is bonded to itself"),
  )

  expect run_tool("a.txt", files: [("a.txt", concat([entry, next_line, "\n"]))]) == refusal(message)
}
