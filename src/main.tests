// These tests run the real main, and the real Python, on a simulated machine.
import random
import server/scenarios { CommandResult, run_command, start_command, write_file }
import ./old_module { OldModule, Reading }
import ./plain_reader { plain_kit }
import ./plain_report { Lesson, MistakeAt, PlacedEntry, plain_report, plain_run }
import ./samples { entry_text, random_lesson, random_molecule, shuffled, student_box }

pub const water = "molecule water\natoms O H H\nbonds 1-2 1-3\n"

pub const water_card = "  code    HOH\n  balls   2 H, 1 O\n  sticks  2, for 2 single bonds\n"

pub const ethanol_card =
  "  code    HOC[H][H]C[H][H]H\n  balls   2 C, 6 H, 1 O\n  sticks  8, for 8 single bonds\n"

// Runs the command once, on a new machine. `files` are added to its usual ones, or replace them.
pub fn run_tool(arguments: Str, input: [u8] = [], files: [(Str, [u8])] = []) -> CommandResult {
  usual_files: [(Str, [u8])] = [("water.txt", water), ("kit.txt", student_box)]
  var outcome = CommandResult {}
  scenarios.run(main, autostart: false, files: usual_files, () => {
    for (name, contents) in files { write_file(name, contents) }
    outcome = run_command(arguments, input)
  })

  outcome
}

pub fn refusal(message: Str) -> CommandResult {
  CommandResult { exit_code: 2, stderr: "molcode: {message}\n" }
}

test "each molecule gets a card" with scenarios {
  input = water + "molecule formaldehyde\natoms C O H H\nbonds 1=2 1-3 1-4\n"
  stdout = """
    water (line 1)
      code    HOH
      balls   2 H, 1 O
      sticks  2, for 2 single bonds

    formaldehyde (line 4)
      code    HC[H]=O
      balls   1 C, 2 H, 1 O
      sticks  4, for 2 single bonds and 1 double bond

    2 molecules, 0 duplicates

    """

  expect run_tool("", input) == CommandResult { stdout }
}

test "duplicates are listed, and the exit code is 1" with scenarios {
  ice = "molecule ice\natoms H H O\nbonds 3-1 2-3\n"
  summary = """
    4 molecules, 2 duplicates
      ice (line 6) is the same as water (line 3)
      water (line 9) is the same as water (line 3)

    """

  result = run_tool("", "molecule helium\natoms He\n" + water + ice + water)
  expect result.exit_code == 1 and result.stderr == "" and result.stdout.ends_with(summary)
}

test "an old code is respelled, and matched with a new entry" with scenarios {
  result = run_tool("", "molecule old\ncode O[H]H\n" + water)
  expect result.stdout.starts_with("old (line 1)\n  code    HOH\n")
  expect result.stdout.ends_with("  water (line 3) is the same as old (line 1)\n")
}

test "an empty catalog has no duplicates" with scenarios {
  expect run_tool("", "") == CommandResult { stdout: "0 molecules, 0 duplicates\n" }
}

test "balls are listed in one order, and a lone atom needs no sticks" with scenarios {
  input = "molecule x\natoms Cl H Br C F\nbonds 4-1 4-2 4-3 4-5\nmolecule helium\natoms He"
  stdout = run_tool("", input).stdout
  expect stdout.contains("  balls   1 C, 1 H, 1 Br, 1 Cl, 1 F\n")
  expect stdout.ends_with("  balls   1 He\n  sticks  0\n\n2 molecules, 0 duplicates\n")
}

test "a code that the old reader misreads isn't printed" with scenarios {
  stderr =
    "molcode: line 1: the old reader misread the new code HOH: it found other atoms or bonds\n"
  OldModule.read.answer_next(Reading { atoms: ["O"], bonds: [] })
  expect run_tool("water.txt") == CommandResult { exit_code: 4, stderr }
}

test "a name can't send escapes to the terminal" with scenarios {
  result = run_tool("", "molecule a\u{1b}[2J\natoms He")
  expect result.stdout.starts_with("a\u{fffd}[2J (line 1)\n")
}

test "output that's lost is reported" with scenarios {
  scenarios.run(main, autostart: false, files: [("water.txt", water)], () => {
    process = start_command("water.txt")
    process.close_output()
    expect process.wait_for_exit(1m) == 3
  })
}

test "any catalog's report is just what a plain count gives" (seed: u32) with scenarios {
  var rng = random.new(Int(seed))
  var input = "", entries = List<PlacedEntry>()
  for at in 0..rng.between(1, 8) {
    // There are few molecules and names to choose from, so both repeat.
    molecule = shuffled(random_molecule(Int(seed) + rng.below(6), 12), at)
    name = "lesson {rng.below(3)}"
    input.add(entry_text(name, molecule))
    entries.push(PlacedEntry { name, place: "line {3 * at + 1}", molecule })
  }

  expect run_tool("", input) == plain_report(entries)
}

test "with any kit, a run gives just what a plain count does" (seed: u32) with scenarios {
  var rng = random.new(Int(seed))
  for _ in 0..5 {
    var input = "", kit_text = "sticks {rng.between(1, 40)}\n"
    for at in 0..rng.between(1, 5) {
      input.add(entry_text("m", shuffled(random_molecule(Int(seed) + rng.below(4), 6), at)))
      if rng.chance(0.8) { input.add("fill\n") }
    }

    for symbol in ["C", "H", "Cl"] {
      if symbol != "H" and rng.chance(0.05) { continue }
      takes = List.filled_by(rng.below(16), _ => "{rng.below(13)}").join(" ")
      kit_text.add("ball {symbol} count {rng.between(1, 12)} takes {takes} 1\n")
    }

    expect run_tool("--kit kit.txt", input, [("kit.txt", kit_text)])
      == plain_run([Lesson { name: "", contents: input }], plain_kit(kit_text))
  }
}

const plain_box = """
  ball C count 6 takes 4
  ball H count 14 takes 1
  ball Cl count 2 takes 1
  sticks 20
  """

test "on any files, a run gives just what a plain count does" (seed: u32) with scenarios {
  var rng = random.new(Int(seed))
  for _ in 0..8 {
    texts = List.filled_by(3, _ => random_lesson(edit rng))
    var files: List<(Str, [u8])> = [("kit.txt", plain_box)], choices = List<Lesson>()
    for at, name in ["a.txt", "b.txt", "week/a.txt"] {
      files.push((name, texts[at]))
      choices.push(Lesson { name, contents: texts[at] })
    }

    if rng.chance(0.2) { choices.push(Lesson { name: "missing.txt", contents: none }) }
    lessons = List.filled_by(rng.between(1, 4), _ => choices[rng.below(choices.size)])
    names = lessons.map(lesson => lesson.name).join(" ")
    found = run_tool("--kit kit.txt {names}", files: files)
    expected = plain_run(lessons, plain_kit(plain_box)) catch MistakeAt(mistake) {
      expect found.exit_code == 2 and found.stdout == "" and found.stderr.lines().size == 1
      expect found.stderr.starts_with("molcode: {mistake.place}: ")
      continue
    }

    expect found == expected
  }
}
