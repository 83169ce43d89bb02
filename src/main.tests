// These tests run the real main, and the real Python, on a simulated machine.
import random
import server/scenarios { CommandResult, run_command, start_command, write_file }
import ./canonical
import ./molecule { Molecule }
import ./old_module { OldModule, Reading }
import ./samples { bonds_of, entry_text, random_molecule, shuffled, student_box }

const water = "molecule water\natoms O H H\nbonds 1-2 1-3\n"

fn with_tool(scene: fn()) {
  files: [(Str, [u8])] = [("water.txt", water), ("kit.txt", student_box)]
  scenarios.run(main, autostart: false, files: files, scene)
}

test "each molecule gets a card" with scenarios {
  input = water + "molecule formaldehyde\natoms C O H H\nbonds 1=2 1-3 1-4\n"
  stdout = """
    water (line 1)
      code    HOH
      balls   2 H, 1 O
      sticks  2, for 2 single bonds

    formaldehyde (line 4)
      code    HC[H]=O
      balls   1 C, 2 H, 1 O
      sticks  4, for 2 single bonds and 1 double bond

    2 molecules, 0 duplicates

    """

  with_tool(() => {
    expect run_command("", input: input) == CommandResult { stdout }
  })
}

test "duplicates are listed, and the exit code is 1" with scenarios {
  ice = "molecule ice\natoms H H O\nbonds 3-1 2-3\n"
  summary = """
    4 molecules, 2 duplicates
      ice (line 6) is the same as water (line 3)
      water (line 9) is the same as water (line 3)

    """

  with_tool(() => {
    result = run_command("", input: "molecule helium\natoms He\n" + water + ice + water)
    expect result.exit_code == 1 and result.stderr == "" and result.stdout.ends_with(summary)
  })
}

test "an old code is respelled, and matched with a new entry" with scenarios {
  with_tool(() => {
    result = run_command("", input: "molecule old\ncode O[H]H\n" + water)
    expect result.stdout.starts_with("old (line 1)\n  code    HOH\n")
    expect result.stdout.ends_with("  water (line 3) is the same as old (line 1)\n")
  })
}

test "an empty catalog has no duplicates" with scenarios {
  with_tool(() => {
    expect run_command("", input: "") == CommandResult { stdout: "0 molecules, 0 duplicates\n" }
  })
}

test "balls are listed in one order, and a lone atom needs no sticks" with scenarios {
  input = "molecule x\natoms Cl H Br C F\nbonds 4-1 4-2 4-3 4-5\nmolecule helium\natoms He"
  with_tool(() => {
    stdout = run_command("", input: input).stdout
    expect stdout.contains("  balls   1 C, 1 H, 1 Br, 1 Cl, 1 F\n")
    expect stdout.ends_with("  balls   1 He\n  sticks  0\n\n2 molecules, 0 duplicates\n")
  })
}

test "a file is read like standard input" with scenarios {
  with_tool(() => {
    expect run_command("water.txt") == run_command("", input: water)
    expect run_command("x")
      == CommandResult { exit_code: 2, stderr: "molcode: \"x\": no such file or folder\n" }
  })
}

test "after a mistake, no card is printed" with scenarios {
  stderr = "molcode: line 4: salt: no bonds lead from atom 1 to atom 2\n"
  with_tool(() => {
    expect run_command("", input: water + "molecule salt\natoms Na Cl")
      == CommandResult { exit_code: 2, stderr }
  })
}

test "a code that the old reader misreads isn't printed" with scenarios {
  stderr =
    "molcode: line 1: the old reader misread the new code HOH: it found other atoms or bonds\n"
  with_tool(() => {
    OldModule.read.answer_next(Reading { atoms: ["O"], bonds: [] })
    expect run_command("water.txt") == CommandResult { exit_code: 4, stderr }
  })
}

test "a name can't send escapes to the terminal" with scenarios {
  with_tool(() => {
    result = run_command("", input: "molecule a\u{1b}[2J\natoms He")
    expect result.stdout.starts_with("a\u{fffd}[2J (line 1)\n")
  })
}

test "output that's lost is reported" with scenarios {
  with_tool(() => {
    process = start_command("water.txt")
    process.close_output()
    expect process.wait_for_exit(1m) == 3
  })
}

fn counted(count: Int, noun: Str) -> Text {
  if count == 1 { "1 {noun}" } else { "{count} {noun}s" }
}

// A card's last three lines, with the parts counted again from the atoms and bonds.
fn plain_card(molecule: Molecule) -> Text {
  var balls = List<Text>(), bonds = List<Text>(), sticks = 0
  for symbol in ["C", "H", "Cl"] {
    count = molecule.atoms.count(atom => atom == symbol)
    if count > 0 { balls.push("{count} {symbol}") }
  }

  for name, each_needs in Map.of_pairs([("single", 1), ("double", 2), ("triple", 3)]) {
    count = bonds_of(molecule).count(bond => bond.kind.name == name)
    sticks += count * each_needs
    if count > 0 { bonds.push(counted(count, "{name} bond")) }
  }

  uses_of_sticks = if sticks == 0 { "" } else { ", for {bonds.join(" and ")}" }
  """
      code    {canonical.spell(molecule).code}
      balls   {balls.join(", ")}
      sticks  {sticks}{uses_of_sticks}

    """
}

test "any catalog's report is just what a plain count gives" (seed: u32) with scenarios {
  var rng = random.new(Int(seed))
  var input = "", cards = "", repeats = List<Text>(), first_titles = Map<Text, Text>()
  size = rng.between(1, 8)
  for at in 0..size {
    // There are few molecules and names to choose from, so both repeat.
    molecule = shuffled(random_molecule(Int(seed) + rng.below(6), 12), at)
    name = "lesson {rng.below(3)}"
    title = "{name} (line {3 * at + 1})"
    input.add(entry_text(name, molecule))
    cards.add("{title}\n{plain_card(molecule)}\n")

    first = first_titles.get_or_insert(canonical.spell(molecule).code, title)
    if first != title { repeats.push("  {title} is the same as {first}\n") }
  }

  summary = "{counted(size, "molecule")}, {counted(repeats.size, "duplicate")}\n"
  with_tool(() => {
    expect run_command("", input: input) == CommandResult {
      exit_code: if repeats.is_empty() { 0 } else { 1 },
      stdout: "{cards}{summary}{repeats.join("")}",
    }
  })
}

test "a kit's mistake is reported before the entries are looked at" with scenarios {
  (kit_text, stderr) = each(
    (
      "ball H count 4 takes 1\nball O count 1 takes 2\nball H count 2 takes 1\nsticks 4\n",
      "molcode: kit line 3: ball H is given twice\n",
    ),
    ("ball H count 4 takes 1\n", "molcode: kit: it has no sticks line\n"),
  )

  with_tool(() => {
    write_file("kit.txt", kit_text)
    refusal = CommandResult { exit_code: 2, stderr }
    expect run_command("--kit kit.txt", input: "molecule water\ncode HOH\n") == refusal
    expect run_command("--kit kit.txt missing.txt") == refusal
  })
}

test "a kit that can't be read is reported" with scenarios {
  with_tool(() => {
    expect run_command("--kit x water.txt")
      == CommandResult { exit_code: 2, stderr: "molcode: kit: \"x\": no such file or folder\n" }
  })
}

fn expect_refusal(input: Str, stderr: Str) {
  with_tool(() => {
    expect run_command("--kit kit.txt", input: input) == CommandResult { exit_code: 2, stderr }
  })
}

test "every misfit is reported, and no card is printed" with scenarios {
  input = """
    molecule methane
    code C
    fill
    molecule water
    atoms H H O
    bonds 1-2 2-3
    molecule acid
    code Hcl
    molecule thiol
    code SC[H][H]H
    molecule crowded
    code CC[C][C]=O
    fill
    molecule carbon
    atoms C
    """

  stderr = """
    molcode: line 4: water: atom 2 (H) has 2 sticks, but takes 1
    molcode: line 4: water: atom 3 (O) has 1 stick, but takes 2
    molcode: line 7: acid: atom 1 (Hcl) isn't in the kit
    molcode: line 9: thiol: atom 1 (S) has 1 stick, but takes 2 or 4 or 6
    molcode: line 11: crowded: atom 2 (C) has 5 sticks, but takes 4
    molcode: line 14: carbon: atom 1 (C) has 0 sticks, but takes 4

    """

  expect_refusal(input, stderr)
}

test "any other mistake is reported alone, even after a misfit" with scenarios {
  expect_refusal(
    "molecule water\natoms H H O\nbonds 1-2 2-3\nmolecule ethane\natoms C C\nfill\n",
    "molcode: line 4: ethane: no bonds lead from atom 1 to atom 2\n",
  )
}

test "a misfit's line is whole, with no commas in its numbers and no escapes" with scenarios {
  name = "x".repeat(2000)
  expect_refusal(
    "{"\n".repeat(1000)}molecule {name}\u{1b}[2J\ncode H{"O".repeat(999)}C{"[H]".repeat(1000)}",
    "molcode: line 1001: {name}\u{fffd}[2J: atom 1001 (C) has 1001 sticks, but takes 4\n",
  )
}

test "without a kit, fill is a mistake" with scenarios {
  stderr = "molcode: line 3: fill needs a kit whose H takes 1\n"
  with_tool(() => {
    expect run_command("", input: "molecule methane\natoms C\nfill\n")
      == CommandResult { exit_code: 2, stderr }
  })
}

test "a filled entry is a duplicate of the molecule typed in full" with scenarios {
  with_tool(() => {
    result = run_command("--kit kit.txt", input: water + "molecule ice\natoms O\nfill\n")
    expect result.exit_code == 1
    expect result.stdout.contains("ice (line 4)\n  code    HOH\n  balls   2 H, 1 O\n")
    expect result.stdout.contains("  ice (line 4) is the same as water (line 1)\n")
  })
}

test "with a kit, a card ends with its boxes" with scenarios {
  with_tool(() => {
    result = run_command("--kit kit.txt", input: "molecule chloroform\ncode ClC[Cl]Cl\nfill\n")
    expect result.stdout.contains("bonds\n  boxes   2, as one is short of 1 Cl\n\n1 molecule,")
  })
}
