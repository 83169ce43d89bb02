// These tests run the real main, and the real Python, on a simulated machine.
import server/scenarios { CommandResult, run_command, start_command }
import ./old_module { OldModule, Reading }

const water = "molecule water\natoms O H H\nbonds 1-2 1-3\n"

fn with_tool(scene: fn()) {
  scenarios.run(main, autostart: false, files: [("water.txt", water)], scene)
}

test "each molecule gets a card" with scenarios {
  input = water + "molecule formaldehyde\natoms C O H H\nbonds 1=2 1-3 1-4\n"
  stdout = """
    water (line 1)
      code    HOH
      balls   2 H, 1 O
      sticks  2, for 2 single bonds

    formaldehyde (line 4)
      code    HC[H]=O
      balls   1 C, 2 H, 1 O
      sticks  4, for 2 single bonds and 1 double bond

    2 molecules, 0 duplicates

    """

  with_tool(() => {
    expect run_command("", input: input) == CommandResult { stdout }
  })
}

test "duplicates are listed, and the exit code is 1" with scenarios {
  ice = "molecule ice\natoms H H O\nbonds 3-1 2-3\n"
  summary = """
    4 molecules, 2 duplicates
      ice (line 6) is the same as water (line 3)
      water (line 9) is the same as water (line 3)

    """

  with_tool(() => {
    result = run_command("", input: "molecule helium\natoms He\n" + water + ice + water)
    expect result.exit_code == 1 and result.stderr == "" and result.stdout.ends_with(summary)
  })
}

test "an old code is respelled, and matched with a new entry" with scenarios {
  with_tool(() => {
    result = run_command("", input: "molecule old\ncode O[H]H\n" + water)
    expect result.stdout.starts_with("old (line 1)\n  code    HOH\n")
    expect result.stdout.ends_with("  water (line 3) is the same as old (line 1)\n")
  })
}

test "an empty catalog has no duplicates" with scenarios {
  with_tool(() => {
    expect run_command("", input: "") == CommandResult { stdout: "0 molecules, 0 duplicates\n" }
  })
}

test "balls are listed in one order, and a lone atom needs no sticks" with scenarios {
  input = "molecule x\natoms Cl H Br C F\nbonds 4-1 4-2 4-3 4-5\nmolecule helium\natoms He"
  with_tool(() => {
    stdout = run_command("", input: input).stdout
    expect stdout.contains("  balls   1 C, 1 H, 1 Br, 1 Cl, 1 F\n")
    expect stdout.ends_with("  balls   1 He\n  sticks  0\n\n2 molecules, 0 duplicates\n")
  })
}

test "a file is read like standard input" with scenarios {
  with_tool(() => {
    expect run_command("water.txt") == run_command("", input: water)
    expect run_command("x")
      == CommandResult { exit_code: 2, stderr: "molcode: \"x\": no such file or folder\n" }
  })
}

test "after a mistake, no card is printed" with scenarios {
  stderr = "molcode: line 4: salt: no bonds lead from atom 1 to atom 2\n"
  with_tool(() => {
    expect run_command("", input: water + "molecule salt\natoms Na Cl")
      == CommandResult { exit_code: 2, stderr }
  })
}

test "a code that the old reader misreads isn't printed" with scenarios {
  stderr =
    "molcode: line 1: the old reader misread the new code HOH: it found other atoms or bonds\n"
  with_tool(() => {
    OldModule.read.answer_next(Reading { atoms: ["O"], bonds: [] })
    expect run_command("water.txt") == CommandResult { exit_code: 4, stderr }
  })
}

test "a name can't send escapes to the terminal" with scenarios {
  with_tool(() => {
    result = run_command("", input: "molecule a\u{1b}[2J\natoms He")
    expect result.stdout.starts_with("a\u{fffd}[2J (line 1)\n")
  })
}

test "output that's lost is reported" with scenarios {
  with_tool(() => {
    process = start_command("water.txt")
    process.close_output()
    expect process.wait_for_exit(1m) == 3
  })
}
