// Runs with a kit: reading it, misfits, filling and boxes.
import server/scenarios { CommandResult }
import ../main { refusal, run_tool, water }

test "a kit that can't be read is reported" with scenarios {
  expect run_tool("--kit x water.txt") == refusal("kit: \"x\": no such file or folder")
}

test "a kit's mistake is reported before the entries are looked at" with scenarios {
  (kit_text, message) = each(
    (
      "ball H count 4 takes 1\nball O count 1 takes 2\nball H count 2 takes 1\nsticks 4\n",
      "kit line 3: ball H is given twice",
    ),
    ("ball H count 4 takes 1\n", "kit: it has no sticks line"),
  )

  files: [(Str, [u8])] = [("kit.txt", kit_text)]
  expect run_tool("--kit kit.txt", "molecule water\ncode HOH\n", files) == refusal(message)
  expect run_tool("--kit kit.txt missing.txt", files: files) == refusal(message)
}

test "the kit is read before any of the files" with scenarios {
  expect run_tool("missing.txt water.txt --kit bad.txt", files: [("bad.txt", "sticks 0")])
    == refusal("kit line 1: expected 1 to 9999 sticks")
}

test "a missing sticks line is reported ahead of a bad file and a missing one" with scenarios {
  files: [(Str, [u8])] = [("kit.txt", "ball H count 4 takes 1\n"), ("a.txt", "molecule\n")]
  expect run_tool("--kit kit.txt a.txt missing.txt", files: files)
    == refusal("kit: it has no sticks line")
}

test "a second kit is refused, however it's written, before anything is read" with scenarios {
  files: [(Str, [u8])] = [
    ("small.txt", "ball C count 1 takes 4\nball H count 4 takes 1\nsticks 4\n"),
    ("bad.txt", "sticks 0"),
  ]

  arguments = each(
    "--kit kit.txt --kit small.txt",
    "--kit=kit.txt water.txt --kit kit.txt",
    "water.txt --kit kit.txt --kit=small.txt",
    "--kit=kit.txt --kit=kit.txt --kit=kit.txt",
    "--kit missing.txt --kit kit.txt water.txt",
    "--kit bad.txt --kit bad.txt missing.txt",
    "--kit= --kit kit.txt water.txt",
    "--kit kit.txt --kit '' water.txt",
  )

  expect run_tool(arguments, "molecule ethane\ncode CC\nfill\n", files)
    == refusal("--kit was given twice (see --help)")
}

test "every misfit is reported, and no card is printed" with scenarios {
  input = """
    molecule methane
    code C
    fill
    molecule water
    atoms H H O
    bonds 1-2 2-3
    molecule acid
    code Hcl
    molecule thiol
    code SC[H][H]H
    molecule crowded
    code CC[C][C]=O
    fill
    molecule carbon
    atoms C
    """

  stderr = """
    molcode: line 4: water: atom 2 (H) has 2 sticks, but takes 1
    molcode: line 4: water: atom 3 (O) has 1 stick, but takes 2
    molcode: line 7: acid: atom 1 (Hcl) isn't in the kit
    molcode: line 9: thiol: atom 1 (S) has 1 stick, but takes 2 or 4 or 6
    molcode: line 11: crowded: atom 2 (C) has 5 sticks, but takes 4
    molcode: line 14: carbon: atom 1 (C) has 0 sticks, but takes 4

    """

  expect run_tool("--kit kit.txt", input) == CommandResult { exit_code: 2, stderr }
}

test "misfits are listed by file, then entry, then atom" with scenarios {
  files: [(Str, [u8])] = [
    ("a.txt", "molecule acid\ncode Hcl\n"),
    ("b.txt", "molecule methane\ncode C\nfill\nmolecule water\natoms H H O\nbonds 1-2 2-3\n"),
  ]

  stderr = """
    molcode: b.txt line 4: water: atom 2 (H) has 2 sticks, but takes 1
    molcode: b.txt line 4: water: atom 3 (O) has 1 stick, but takes 2
    molcode: a.txt line 1: acid: atom 1 (Hcl) isn't in the kit

    """

  expect run_tool("--kit kit.txt b.txt a.txt", files: files)
    == CommandResult { exit_code: 2, stderr }
}

test "a misfit's line is whole, with no commas in its numbers and no escapes" with scenarios {
  name = "x".repeat(2000)
  input =
    "{"\n".repeat(1000)}molecule {name}\u{1b}[2J\ncode H{"O".repeat(999)}C{"[H]".repeat(1000)}"
  expect run_tool("--kit kit.txt", input)
    == refusal("line 1001: {name}\u{fffd}[2J: atom 1001 (C) has 1001 sticks, but takes 4")
}

test "any other mistake is reported alone, even after a misfit" with scenarios {
  input = "molecule water\natoms H H O\nbonds 1-2 2-3\nmolecule ethane\natoms C C\nfill\n"
  expect run_tool("--kit kit.txt", input)
    == refusal("line 4: ethane: no bonds lead from atom 1 to atom 2")
}

test "without a kit, fill is a mistake" with scenarios {
  expect run_tool("", "molecule methane\natoms C\nfill\n")
    == refusal("line 3: fill needs a kit whose H takes 1")
}

test "with a kit whose H doesn't take 1, fill is a mistake at its own line" with scenarios {
  kit_text = "ball O count 2 takes 2\nball H count 4 takes 0 2\nsticks 4\n"
  expect run_tool("--kit kit.txt", "molecule oxygen\nfill\ncode O=O\n", [("kit.txt", kit_text)])
    == refusal("line 2: fill needs a kit whose H takes 1")
}

test "a filled entry is a duplicate of the molecule typed in full" with scenarios {
  result = run_tool("--kit kit.txt", water + "molecule ice\natoms O\nfill\n")
  expect result.exit_code == 1
  expect result.stdout.contains("ice (line 4)\n  code    HOH\n  balls   2 H, 1 O\n")
  expect result.stdout.contains("  ice (line 4) is the same as water (line 1)\n")
}

test "each atom is filled to the least number that its ball takes" with scenarios {
  input = """
    molecule hydrogen sulfide
    atoms S
    fill
    molecule sulfur with three
    code O=SO
    fill
    molecule ammonium
    code HN[H][H]H
    fill
    molecule hydrogen
    atoms H
    fill
    molecule helium
    atoms He
    fill

    """

  stdout = """
    hydrogen sulfide (line 1)
      code    HSH
      balls   2 H, 1 S
      sticks  2, for 2 single bonds
      boxes   1

    sulfur with three (line 4)
      code    HOS[H]=O
      balls   2 H, 2 O, 1 S
      sticks  5, for 3 single bonds and 1 double bond
      boxes   1

    ammonium (line 7)
      code    HN[H][H]H
      balls   4 H, 1 N
      sticks  4, for 4 single bonds
      boxes   1

    hydrogen (line 10)
      code    HH
      balls   2 H
      sticks  1, for 1 single bond
      boxes   1

    helium (line 13)
      code    He
      balls   1 He
      sticks  0
      boxes   1

    5 molecules, 0 duplicates

    all models at once
      balls   10 H, 1 He, 1 N, 2 O, 2 S
      sticks  12, for 10 single bonds and 1 double bond
      boxes   2, as one is short of 1 S

    """

  expect run_tool("--kit kit.txt", input) == CommandResult { stdout }
}

test "with a kit, a card ends with its boxes" with scenarios {
  result = run_tool("--kit kit.txt", "molecule chloroform\ncode ClC[Cl]Cl\nfill\n")
  expect result.stdout.contains("bonds\n  boxes   2, as one is short of 1 Cl\n\n1 molecule,")
}

test "all models at once has each different molecule once" with scenarios {
  lesson = """
    molecule ethanol
    atoms C C O H H H H H H
    bonds 1-2 2-3 1-4 1-5 1-6 2-7 2-8 3-9

    molecule alcohol
    code OCC
    fill

    molecule ether
    fill
    atoms C O C
    bonds 1-2 2-3

    """

  stdout = """
    ethanol (line 1)
      code    HOC[H][H]C[H][H]H
      balls   2 C, 6 H, 1 O
      sticks  8, for 8 single bonds
      boxes   1

    alcohol (line 5)
      code    HOC[H][H]C[H][H]H
      balls   2 C, 6 H, 1 O
      sticks  8, for 8 single bonds
      boxes   1

    ether (line 9)
      code    HC[H][H]OC[H][H]H
      balls   2 C, 6 H, 1 O
      sticks  8, for 8 single bonds
      boxes   1

    3 molecules, 1 duplicate
      alcohol (line 5) is the same as ethanol (line 1)

    all models at once
      balls   4 C, 12 H, 2 O
      sticks  16, for 16 single bonds
      boxes   1

    """

  expect run_tool("--kit kit.txt lesson.txt", files: [("lesson.txt", lesson)])
    == CommandResult { exit_code: 1, stdout }
}

test "the models share their boxes' parts" with scenarios {
  input = """
    molecule hexane
    code CCCCCC
    fill
    molecule octane
    code CCCCCCCC
    fill
    molecule phenol
    code OC1=CC=CC=C1
    fill
    molecule toluene
    code CC1=CC=CC=C1
    fill

    """

  stdout = """
    hexane (line 1)
      code    HC[H][H]C[H][H]C[H][H]C[H][H]C[H][H]C[H][H]H
      balls   6 C, 14 H
      sticks  19, for 19 single bonds
      boxes   1

    octane (line 4)
      code    HC[H][H]C[H][H]C[H][H]C[H][H]C[H][H]C[H][H]C[H][H]C[H][H]H
      balls   8 C, 18 H
      sticks  25, for 25 single bonds
      boxes   2, as one is short of 2 C, 4 H, 5 sticks

    phenol (line 7)
      code    HOC1=C[H]C[H]=C[H]C[H]=C1H
      balls   6 C, 6 H, 1 O
      sticks  16, for 10 single bonds and 3 double bonds
      boxes   1

    toluene (line 10)
      code    HC=1C[H]=C[H]C[=C[H]C1H]C[H][H]H
      balls   7 C, 8 H
      sticks  18, for 12 single bonds and 3 double bonds
      boxes   2, as one is short of 1 C

    4 molecules, 0 duplicates

    all models at once
      balls   27 C, 46 H, 1 O
      sticks  78, for 66 single bonds and 6 double bonds
      boxes   5, as one is short of 21 C, 32 H, 58 sticks

    """

  expect run_tool("--kit kit.txt", input) == CommandResult { stdout }
}

test "a box can be short of sticks alone, and a duplicate adds none to the totals" with scenarios {
  kit_text = "sticks 1\nball N count 4 takes 3 3\nball O count 2 takes 2\n"
  input = """
    molecule nitrogen
    code N#N
    molecule oxygen
    code O=O
    molecule air
    atoms N N
    bonds 2#1

    """

  stdout = """
    nitrogen (line 1)
      code    N#N
      balls   2 N
      sticks  3, for 1 triple bond
      boxes   3, as one is short of 2 sticks

    oxygen (line 3)
      code    O=O
      balls   2 O
      sticks  2, for 1 double bond
      boxes   2, as one is short of 1 stick

    air (line 5)
      code    N#N
      balls   2 N
      sticks  3, for 1 triple bond
      boxes   3, as one is short of 2 sticks

    3 molecules, 1 duplicate
      air (line 5) is the same as nitrogen (line 1)

    all models at once
      balls   2 N, 2 O
      sticks  5, for 1 double bond and 1 triple bond
      boxes   5, as one is short of 4 sticks

    """

  expect run_tool("--kit kit.txt", input, [("kit.txt", kit_text)])
    == CommandResult { exit_code: 1, stdout }
}

test "with no entries, there are no totals" with scenarios {
  expect run_tool("--kit kit.txt") == CommandResult { stdout: "0 molecules, 0 duplicates\n" }
}
