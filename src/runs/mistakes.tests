// Runs on entries that have a mistake, and on some that only look as if they might.
import server/scenarios { CommandResult }
import ../main { refusal, run_tool, water, water_card }
import ../samples { student_box }

pub const wrapped_code =
  "this may be the rest of the code above; join the lines, or put a space after #"

test "after a mistake, no card is printed" with scenarios {
  expect run_tool("", water + "molecule salt\natoms Na Cl")
    == refusal("line 4: salt: no bonds lead from atom 1 to atom 2")
}

test "an entry is only checked as a whole once it has ended" with scenarios {
  entry = "molecule a\natoms C C\nbonds 1-1\n"
  (next_line, message) = each(
    (concat(["bonds x"]), "line 4: x isn't a bond such as 1-2, 1=2 or 1#2"),
    (concat(["molecule ", [0xe9]]), "line 4: the line isn't UTF-8"),
    (concat(["molecule b\rc"]), "line 4: the line has a line break that isn't LF or CR LF"),
    (concat(["molecule b\nbonds x"]), "line 1: a: atom 1 is bonded to itself"),
  )

  expect run_tool("a.txt", files: [("a.txt", concat([entry, next_line, "\n"]))]) == refusal(message)
}

test "an entry that has ended is checked before the next one's lines" with scenarios {
  files: [(Str, [u8])] = [
    ("a.txt", "molecule water\ncode HOH\n"),
    (
      "b.txt",
      "\nmolecule oxygen\natoms O O\nbonds 1-2 2-1\nmolecule helium\n# Close it\ratoms He\n",
    ),
  ]

  expect run_tool("a.txt b.txt", files: files)
    == refusal("b.txt line 2: oxygen: the bond between atoms 1 and 2 is given twice")
}

test "a code that's wrapped before a triple bond is refused" with scenarios {
  input = "molecule ethane\nfill\ncode CC\nmolecule acetonitrile\nfill\ncode CC\n#N\n"
  expect run_tool("--kit kit.txt", input) == refusal("line 7: {wrapped_code}")
}

test "a code that's wrapped before a ring's triple bond is refused, without a kit" with scenarios {
  ring = "molecule ring\r\ncode C\r\n  #1CCCCCCC1 \r\n"
  expect run_tool("a.txt b.txt", files: [("a.txt", "molecule water\ncode HOH\n"), ("b.txt", ring)])
    == refusal("b.txt line 3: {wrapped_code}")
}

test "a wrapped code whose first part isn't a code is refused at its code line" with scenarios {
  expect run_tool("", "molecule ring\ncode C1CC\n#CC1\n")
    == refusal("line 2: ring 1 is never closed")
}

test "every other comment stays a comment" with scenarios {
  lesson = """
    molecule water
    code HOH
    #Week 2
    molecule oxygen
    code O=O

    #N
    molecule ice
    code O[H]H
    #fill
    molecule steam
    code HOH

    """

  stdout = """
    water (a.txt line 1)
    {water_card}
    oxygen (a.txt line 4)
      code    O=O
      balls   2 O
      sticks  2, for 1 double bond

    ice (a.txt line 8)
    {water_card}
    steam (a.txt line 11)
    {water_card}
    helium (b.txt line 2)
      code    He
      balls   1 He
      sticks  0

    5 molecules, 2 duplicates
      ice (a.txt line 8) is the same as water (a.txt line 1)
      steam (a.txt line 11) is the same as water (a.txt line 1)

    """

  next_lesson = "#TODO\nmolecule helium\ncode He\n# N\n#N\n"
  expect run_tool("a.txt b.txt", files: [("a.txt", lesson), ("b.txt", next_lesson)])
    == CommandResult { exit_code: 1, stdout }
}

test "a formula or a SMILES string can pass as another molecule's code" with scenarios {
  expect run_tool("", "molecule x\ncode CH3CH3").stdout.contains("  balls   2 C, 2 H\n")

  kit_text = student_box + "ball Se count 1 takes 2\n"
  for (typed, read_as) in [("HCN", "CN"), ("C[Se]C", "CCSe")] {
    input = "molecule x\nfill\ncode {read_as}\nmolecule y\nfill\ncode {typed}\n"
    stdout = run_tool("--kit kit.txt", input, [("kit.txt", kit_text)]).stdout
    expect stdout.contains("  y (line 4) is the same as x (line 1)\n")
  }
}
