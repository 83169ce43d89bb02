// Runs on random catalogs, kits and files, which are judged by the plain count.
import random
import server/scenarios
import ../main { run_tool }
import ../plain_reader { plain_kit }
import ../plain_report { Lesson, MistakeAt, PlacedEntry, plain_report, plain_run }
import ../samples { entry_text, random_lesson, random_molecule, shuffled }

test "any catalog's report is just what a plain count gives" (seed: u32) with scenarios {
  var rng = random.new(Int(seed))
  var input = "", entries = List<PlacedEntry>()
  for at in 0..rng.between(1, 8) {
    // There are few molecules and names to choose from, so both repeat.
    molecule = shuffled(random_molecule(Int(seed) + rng.below(6), 12), at)
    name = "lesson {rng.below(3)}"
    input.add(entry_text(name, molecule))
    entries.push(PlacedEntry { name, place: "line {3 * at + 1}", molecule })
  }

  expect run_tool("", input) == plain_report(entries)
}

test "with any kit, a run gives just what a plain count does" (seed: u32) with scenarios {
  var rng = random.new(Int(seed))
  for _ in 0..5 {
    var input = "", kit_text = "sticks {rng.between(1, 40)}\n"
    for at in 0..rng.between(1, 5) {
      input.add(entry_text("m", shuffled(random_molecule(Int(seed) + rng.below(4), 6), at)))
      if rng.chance(0.8) { input.add("fill\n") }
    }

    for symbol in ["C", "H", "Cl"] {
      if symbol != "H" and rng.chance(0.05) { continue }
      takes = List.filled_by(rng.below(16), _ => "{rng.below(13)}").join(" ")
      kit_text.add("ball {symbol} count {rng.between(1, 12)} takes {takes} 1\n")
    }

    expect run_tool("--kit kit.txt", input, [("kit.txt", kit_text)])
      == plain_run([Lesson { name: "", contents: input }], plain_kit(kit_text))
  }
}

const plain_box = """
  ball C count 6 takes 4
  ball H count 14 takes 1
  ball Cl count 2 takes 1
  sticks 20
  """

test "on any files, a run gives just what a plain count does" (seed: u32) with scenarios {
  var rng = random.new(Int(seed))
  for _ in 0..8 {
    texts = List.filled_by(3, _ => random_lesson(edit rng))
    var files: List<(Str, [u8])> = [("kit.txt", plain_box)], choices = List<Lesson>()
    for at, name in ["a.txt", "b.txt", "week/a.txt"] {
      files.push((name, texts[at]))
      choices.push(Lesson { name, contents: texts[at] })
    }

    if rng.chance(0.2) { choices.push(Lesson { name: "missing.txt", contents: none }) }
    lessons = List.filled_by(rng.between(1, 4), _ => choices[rng.below(choices.size)])
    names = lessons.map(lesson => lesson.name).join(" ")
    found = run_tool("--kit kit.txt {names}", files: files)
    expected = plain_run(lessons, plain_kit(plain_box)) catch MistakeAt(mistake) {
      expect found.exit_code == 2 and found.stdout == "" and found.stderr.lines().size == 1
      expect found.stderr.starts_with("molcode: {mistake.place}: ")
      continue
    }

    expect found == expected
  }
}
