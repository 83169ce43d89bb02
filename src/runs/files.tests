// Runs on one file or several: their order, their names, and where each one ends.
import server/scenarios { CommandResult }
import ../main { ethanol_card, refusal, run_tool, water, water_card }
import ../old_module { OldModule, Reading }

const catalog = """
  molecule ethanol
  atoms C C O H H H H H H
  bonds 1-2 2-3 1-4 1-5 1-6 2-7 2-8 3-9

  molecule water
  code HOH

  """

test "a file is read like standard input" with scenarios {
  expect run_tool("water.txt") == run_tool("", water)
  expect run_tool("x") == refusal("\"x\": no such file or folder")
}

test "with one file, no name is printed" with scenarios {
  stdout = "ethanol (line 1)\n{ethanol_card}\nwater (line 5)\n{water_card}\n"
  expect run_tool("catalog.txt", files: [("catalog.txt", catalog)])
    == CommandResult { stdout: "{stdout}2 molecules, 0 duplicates\n" }
}

test "with two files, each line is given with its file's name" with scenarios {
  lesson = "molecule formaldehyde\ncode O=C[H]H\n\nmolecule alcohol\ncode O[C[C[H][H]H][H]H]H\n"
  stdout = """
    ethanol (catalog.txt line 1)
    {ethanol_card}
    water (catalog.txt line 5)
    {water_card}
    formaldehyde (week/2.txt line 1)
      code    HC[H]=O
      balls   1 C, 2 H, 1 O
      sticks  4, for 2 single bonds and 1 double bond

    alcohol (week/2.txt line 4)
    {ethanol_card}
    4 molecules, 1 duplicate
      alcohol (week/2.txt line 4) is the same as ethanol (catalog.txt line 1)

    """

  files: [(Str, [u8])] = [("catalog.txt", catalog), ("week/2.txt", lesson)]
  expect run_tool("catalog.txt week/2.txt", files: files) == CommandResult { exit_code: 1, stdout }
}

test "files are read in the order given, and share their totals" with scenarios {
  files: [(Str, [u8])] = [
    ("catalog.txt", catalog),
    ("week/2.txt", "# Week 2\nmolecule alcohol\ncode OCC\nfill\n"),
    ("week/3.txt", "molecule pentane\ncode CCCCC\nfill\nmolecule spirit\ncode CCO\nfill\n"),
  ]

  stdout = """
    alcohol (week/2.txt line 2)
    {ethanol_card}  boxes   1

    ethanol (catalog.txt line 1)
    {ethanol_card}  boxes   1

    water (catalog.txt line 5)
    {water_card}  boxes   1

    pentane (week/3.txt line 1)
      code    HC[H][H]C[H][H]C[H][H]C[H][H]C[H][H]H
      balls   5 C, 12 H
      sticks  16, for 16 single bonds
      boxes   1

    spirit (week/3.txt line 4)
    {ethanol_card}  boxes   1

    5 molecules, 2 duplicates
      ethanol (catalog.txt line 1) is the same as alcohol (week/2.txt line 2)
      spirit (week/3.txt line 4) is the same as alcohol (week/2.txt line 2)

    all models at once
      balls   7 C, 20 H, 2 O
      sticks  26, for 26 single bonds
      boxes   2, as one is short of 1 C, 6 H, 6 sticks

    """

  expect run_tool("--kit kit.txt week/2.txt catalog.txt week/3.txt", files: files)
    == CommandResult { exit_code: 1, stdout }
}

test "a file that's named twice is read twice, and named as it was typed" with scenarios {
  stdout = """
    water (./a.txt line 1)
    {water_card}
    water (a.txt line 1)
    {water_card}
    water (a.txt line 1)
    {water_card}
    3 molecules, 2 duplicates
      water (a.txt line 1) is the same as water (./a.txt line 1)
      water (a.txt line 1) is the same as water (./a.txt line 1)

    """

  expect run_tool("./a.txt a.txt a.txt", files: [("a.txt", "molecule water\ncode HOH\n")])
    == CommandResult { exit_code: 1, stdout }
}

test "a file's name is printed as it was typed, apart from control characters" with scenarios {
  (name, shown) = each(
    ("a\u{1b}[2J\t\n.txt", "a\u{fffd}[2J\u{fffd}\u{fffd}.txt"),
    (`{"é" \n}.txt`, `{"é" \n}.txt`),
    ("long/".repeat(300) + "a.txt", "long/".repeat(300) + "a.txt"),
  )

  arguments = "--kit kit.txt water.txt '{name}'"
  stdout = run_tool(arguments, files: [(name, water)]).stdout
  expect stdout.contains("\nwater ({shown} line 1)\n")
  expect stdout.contains("\n  water ({shown} line 1) is the same as water (water.txt line 1)\n")
  expect run_tool(arguments, files: [(name, "molecule x\ncode X")])
    == refusal("{shown} line 1: x: atom 1 (X) isn't in the kit")
  expect run_tool(arguments, files: [(name, "molecule")])
    == refusal("{shown} line 1: the molecule has no name")
}

test "only the first mistake is reported, and an unreadable file counts as one" with scenarios {
  files: [(Str, [u8])] = [
    ("acid.txt", "molecule acid\ncode Hcl\n"),
    ("b.txt", "molecule methane\ncode C\nfill\nfill\n"),
    ("salt.txt", "\nmolecule salt\natoms Na Cl\n"),
  ]

  (names, message) = each(
    ("acid.txt b.txt missing.txt", "b.txt line 4: fill is given twice"),
    ("water.txt missing.txt b.txt", `"missing.txt": no such file or folder`),
    ("acid.txt missing.txt", `"missing.txt": no such file or folder`),
    ("salt.txt missing.txt", "salt.txt line 2: salt: no bonds lead from atom 1 to atom 2"),
    ("b.txt salt.txt", "b.txt line 4: fill is given twice"),
  )

  expect run_tool("--kit kit.txt {names}", files: files) == refusal(message)
}

test "a code that's misread is reported with its file" with scenarios {
  reason = "the old reader misread the new code HOH: it found other atoms or bonds"
  OldModule.read.answer_next(Reading { atoms: ["O"], bonds: [] })
  expect run_tool("empty.txt water.txt", files: [("empty.txt", "")])
    == CommandResult { exit_code: 4, stderr: "molcode: water.txt line 1: {reason}\n" }
}

test "a stray line at the top of a file can't change the molecule before it" with scenarios {
  (stray, keyword) = each(("bonds 3-1", "bonds"), ("fill", "fill"), ("atoms O\nbonds 3-4", "atoms"))
  files: [(Str, [u8])] = [
    ("a.txt", "molecule chain\natoms C C C\nbonds 1-2 2-3\n"),
    ("b.txt", "# Week 2\n{stray}\n"),
  ]
  expect run_tool("--kit kit.txt a.txt b.txt", files: files)
    == refusal("b.txt line 2: expected molecule and a name, but found {keyword}")
}

test "a fill line at the top of a file can't mend the misfit before it" with scenarios {
  files: [(Str, [u8])] = [
    ("kit.txt", "ball C count 6 takes 4\nball H count 14 takes 1\nsticks 20\n"),
    ("a.txt", "molecule methane\ncode C\n"),
    ("b.txt", "# Week 2\nfill\n"),
  ]

  expect run_tool("--kit kit.txt a.txt b.txt", files: files)
    == refusal("b.txt line 2: expected molecule and a name, but found fill")
}

test "an entry that's cut off isn't finished by the next file" with scenarios {
  expect run_tool("a.txt b.txt", files: [("a.txt", "molecule water\n"), ("b.txt", "code O=O\n")])
    == refusal("a.txt line 1: water: it has no atoms")
}

test "a last line with no line break can't hide the next file's first" with scenarios {
  ice = "molecule ice\ncode HOH{each("", "\n# The end")}"
  result = run_tool("a.txt water.txt", files: [("a.txt", ice)])
  expect result.stdout.ends_with("  water (water.txt line 1) is the same as ice (a.txt line 1)\n")
}
