// These tests run the real main, and the real Python, on a simulated machine. The ones here cover
// cards and duplicates. Those in runs/ cover the other subjects, and share this file's helpers.
import server/scenarios { CommandResult, run_command, start_command, write_file }
import ./old_module { OldModule, Reading }
import ./samples { student_box }

pub const water = "molecule water\natoms O H H\nbonds 1-2 1-3\n"

pub const water_card = "  code    HOH\n  balls   2 H, 1 O\n  sticks  2, for 2 single bonds\n"

pub const ethanol_card =
  "  code    HOC[H][H]C[H][H]H\n  balls   2 C, 6 H, 1 O\n  sticks  8, for 8 single bonds\n"

// Runs the command once, on a new machine. `files` are added to its usual ones, or replace them.
pub fn run_tool(arguments: Str, input: [u8] = [], files: [(Str, [u8])] = []) -> CommandResult {
  usual_files: [(Str, [u8])] = [("water.txt", water), ("kit.txt", student_box)]
  var outcome = CommandResult {}
  scenarios.run(main, autostart: false, files: usual_files, () => {
    for (name, contents) in files { write_file(name, contents) }
    outcome = run_command(arguments, input)
  })

  outcome
}

pub fn refusal(message: Str) -> CommandResult {
  CommandResult { exit_code: 2, stderr: "molcode: {message}\n" }
}

test "each molecule gets a card" with scenarios {
  input = water + "molecule formaldehyde\natoms C O H H\nbonds 1=2 1-3 1-4\n"
  stdout = """
    water (line 1)
      code    HOH
      balls   2 H, 1 O
      sticks  2, for 2 single bonds

    formaldehyde (line 4)
      code    HC[H]=O
      balls   1 C, 2 H, 1 O
      sticks  4, for 2 single bonds and 1 double bond

    2 molecules, 0 duplicates

    """

  expect run_tool("", input) == CommandResult { stdout }
}

test "duplicates are listed, and the exit code is 1" with scenarios {
  ice = "molecule ice\natoms H H O\nbonds 3-1 2-3\n"
  summary = """
    4 molecules, 2 duplicates
      ice (line 6) is the same as water (line 3)
      water (line 9) is the same as water (line 3)

    """

  result = run_tool("", "molecule helium\natoms He\n" + water + ice + water)
  expect result.exit_code == 1 and result.stderr == "" and result.stdout.ends_with(summary)
}

test "a duplicate is found by its connections, and not by its counts" with scenarios {
  input = """
    molecule decalin
    code C1CCC2CCCCC2C1
    molecule bicyclopentyl
    code C1CCCC1C1CCCC1
    molecule decalin
    atoms C C C C C C C C C C
    bonds 7-3 7-10 10-1 1-5 5-8 8-3
    bonds 7-2 2-9 9-4 4-6 6-3

    """

  parts = "  balls   10 C\n  sticks  11, for 11 single bonds\n"
  stdout = """
    decalin (line 1)
      code    C1CCC2CCCCC2C1
    {parts}
    bicyclopentyl (line 3)
      code    C1CCC[C1]C1CCCC1
    {parts}
    decalin (line 5)
      code    C1CCC2CCCCC2C1
    {parts}
    3 molecules, 1 duplicate
      decalin (line 5) is the same as decalin (line 1)

    """

  expect run_tool("", input) == CommandResult { exit_code: 1, stdout }
}

test "an old code is respelled, and matched with a new entry" with scenarios {
  result = run_tool("", "molecule old\ncode O[H]H\n" + water)
  expect result.stdout.starts_with("old (line 1)\n  code    HOH\n")
  expect result.stdout.ends_with("  water (line 3) is the same as old (line 1)\n")
}

test "an empty catalog has no duplicates" with scenarios {
  expect run_tool("", "") == CommandResult { stdout: "0 molecules, 0 duplicates\n" }
}

test "balls are listed in one order, and a lone atom needs no sticks" with scenarios {
  input = "molecule x\natoms Cl H Br C F\nbonds 4-1 4-2 4-3 4-5\nmolecule helium\natoms He"
  stdout = run_tool("", input).stdout
  expect stdout.contains("  balls   1 C, 1 H, 1 Br, 1 Cl, 1 F\n")
  expect stdout.ends_with("  balls   1 He\n  sticks  0\n\n2 molecules, 0 duplicates\n")
}

test "a card has every kind of bond and ball, however its lines were ordered" with scenarios {
  input = """
    molecule vinyl\tacetylene
    bonds 1=2 2-3 4#3
    atoms C C C C
    bonds 1-5 1-6 2-7 4-8
    atoms H H H H
    molecule halide
    atoms Cl H Br C F
    bonds 4-1 4-2 4-3 4-5

    """

  stdout = """
    vinyl\u{fffd}acetylene (line 1)
      code    HC#CC[H]=C[H]H
      balls   4 C, 4 H
      sticks  10, for 5 single bonds and 1 double bond and 1 triple bond

    halide (line 6)
      code    HC[Br][Cl]F
      balls   1 C, 1 H, 1 Br, 1 Cl, 1 F
      sticks  4, for 4 single bonds

    2 molecules, 0 duplicates

    """

  expect run_tool("", input) == CommandResult { stdout }
}

test "a code that the old reader misreads isn't printed" with scenarios {
  stderr =
    "molcode: line 1: the old reader misread the new code HOH: it found other atoms or bonds\n"
  OldModule.read.answer_next(Reading { atoms: ["O"], bonds: [] })
  expect run_tool("water.txt") == CommandResult { exit_code: 4, stderr }
}

test "a name can't send escapes to the terminal" with scenarios {
  result = run_tool("", "molecule a\u{1b}[2J\natoms He")
  expect result.stdout.starts_with("a\u{fffd}[2J (line 1)\n")
}

test "output that's lost is reported" with scenarios {
  scenarios.run(main, autostart: false, files: [("water.txt", water)], () => {
    process = start_command("water.txt")
    process.close_output()
    expect process.wait_for_exit(1m) == 3
  })
}
