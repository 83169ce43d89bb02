import random
import ./old_module { OldModule }
import ./plain_reader { PlainEntry, Refused, plain_entries, plain_kit }
import ./samples { bonds_of, entry_text, line_breaks, random_molecule, slips_at, student_box }

fn entries_in(bytes: [u8], kit: Kit? = none) -> List<Entry> { parse(Source { bytes }, kit) }

test "entries can have comments, and spread their atoms and bonds over lines" {
  input = """
    # Week 1
    molecule hydrogen cyanide
      atoms H C
      bonds 2#3
      atoms N
      bonds 2-1

    molecule\thelium
    atoms He
    """

  expect entries_in(input) == [
    Entry {
      name: "hydrogen cyanide",
      place: Place { line_number: 2 },
      molecule: read_molecule("HC#N"),
    },
    Entry { name: "helium", place: Place { line_number: 8 }, molecule: read_molecule("He") },
  ]
}

test "a file from Windows is read" {
  expect entries_in("\u{feff}molecule oxygen\r\natoms O O\r\nbonds 1=2\r\n")
    == [Entry { name: "oxygen", place: Place { line_number: 1 }, molecule: read_molecule("O=O") }]
}

test "each entry keeps its file's name" {
  found = parse(Source { bytes: "molecule x\ncode HH\nmolecule y\ncode He", name: "a.txt" }, none)
  expect found.size == 2 and found.all(entry => entry.place.file_name == "a.txt")
}

test "any molecule is read as it was entered" (seed: Int) {
  molecule = random_molecule(seed, 15)
  expect entries_in(entry_text("x", molecule))
    == [Entry { name: "x", place: Place { line_number: 1 }, molecule }]
}

fn mistake_with(input: Str, kit: Kit?) -> Text {
  _ = entries_in(input, kit) catch e { return "{e.place.line_number}: {e.reason}" }
  "none"
}

fn mistake_in(input: Str) -> Text { mistake_with(input, none) }

test mistake_in {
  ""                                     => "none"
  "atoms C"                              => "1: expected molecule and a name, but found atoms"
  "molecule"                             => "1: the molecule has no name"
  "molecule x\nmolecule y\natoms C"      => "1: x: it has no atoms"
  "molecule x\natom C"                   => "2: expected molecule, atoms, bonds or code, but found atom"
  "molecule x\natoms H CL"               => "2: CL isn't a symbol such as C or Cl"
  "molecule x\natoms H H"                => "1: x: no bonds lead from atom 1 to atom 2"
  "molecule x\natoms H H\nbonds 1-3"     => "1: x: a bond names atom 3, but there's no such atom"
  "molecule x\natoms H H\nbonds 2-2"     => "1: x: atom 2 is bonded to itself"
  "molecule x\natoms H H\nbonds 1-2 2=1" => "1: x: the bond between atoms 1 and 2 is given twice"
}

test "a comment or a name can't hide the lines that follow a lone CR" {
  (input, line_number) = each(
    ("# Week 1\rmolecule a\ratoms He\rmolecule b\ratoms He\r", 1),
    ("molecule a\ratoms He\rmolecule b\natoms He\n", 1),
    ("molecule ring\natoms C C C\nbonds 1-2 2-3\n# Close it\rbonds 3-1\n", 4),
  )

  expect mistake_in(input) == "{line_number}: the line has a line break that isn't LF or CR LF"
}

test "however its lines end, a file is read in full or refused" (seed: Int) {
  var rng = random.new(seed), lines = List<Text>(), entered = List<(Text, Molecule)>()
  for at in 0..rng.between(1, 3) {
    (name, molecule) = ("m{at}", random_molecule(rng.below(1 << 32), 6))
    entered.push((name, molecule))
    for line in entry_text(name, molecule).lines() {
      if rng.chance(0.3) { lines.push("# a comment") }
      lines.push(line)
    }
  }

  other_break = line_breaks[rng.below(line_breaks.size)]
  share = [0.1, 0.5, 1.0][rng.below(3)]
  var input = ""
  for line in lines {
    input.add("{line}{if rng.chance(share) { other_break } else { "\n" }}")
  }

  found = entries_in(input) catch _ {
    expect not other_break.ends_with("\n")
    return
  }

  expect found.map(entry => (entry.name, entry.molecule)) == entered
}

test "a code stands in for atoms and bonds" {
  expect entries_in("molecule x\ncode HC#N") == entries_in("molecule x\natoms H C N\nbonds 1-2 2#3")
  expect mistake_in("molecule x\ncode C1CC") == "2: ring 1 is never closed"
  expect mistake_in("molecule x\ncode HO H") == "2: expected an atom at character 3"
}

// This doesn't ask the second reader, which would share any gap in the rule for comments.
fn expect_wraps_refused(code: Str) {
  kit = Kit.parse(student_box)
  expect mistake_in("molecule x\ncode {code}") == "none"
  for at in 0..code.size {
    if code[at] is 'a'..='z' { continue }  // This is inside a symbol.
    (start, rest) = (code[..at], code[at..])
    expect entries_in("molecule x\ncode {start}\n{rest}") fails Mistake { .. }
    expect entries_in("molecule x\r\n code\t{start} \r\n\t{rest} \r\nfill", kit) fails Mistake {
      ..,
    }
  }
}

test "a code is refused wherever it's wrapped" (seed: Int) {
  molecule = random_molecule(seed, 8)
  expect_wraps_refused(OldModule.write(molecule.atoms, bonds_of(molecule)))
}

test "a wrapped code is refused whatever symbol or ring label follows its triple bond" {
  label = each("1", "2", "3", "4", "5", "6", "7", "8", "9", "<10>", "<987>")
  expect_wraps_refused("C#{label}CC{label}")
  for capital in "ABCDEFGHIJKLMNOPQRSTUVWXYZ".chars { expect_wraps_refused("C#{capital}a") }
}

test "a code can't be mixed with anything else" {
  expect mistake_in("molecule x\ncode CCC\n{each("code CCC", "atoms H", "bonds 1-3")}")
    == "1: x: give either one code, or atoms and bonds"
}

test "fill can be anywhere in an entry, and fills only that entry" {
  lines = each(
    "fill\natoms C O\nbonds 1=2",
    "atoms C\n fill \natoms O\nbonds 1=2",
    "fill\ncode C=O",
    "code C=O\nfill",
  )

  found = entries_in("molecule x\n{lines}\nmolecule y\ncode C=O", Kit.parse(student_box))
  expect found.map(entry => entry.molecule.atoms.join(" ")) == ["C O H H", "C O"]
}

fn mistake_with_kit(input: Str) -> Text { mistake_with(input, Kit.parse(student_box)) }

test mistake_with_kit {
  "fill\nmolecule x\ncode C"             => "1: expected molecule and a name, but found fill"
  "molecule x\ncode C\nfill H"           => "3: expected nothing after fill"
  "molecule x\nfill\ncode C\nfill"       => "4: fill is given twice"
  "molecule x\nfill"                     => "1: x: it has no atoms"
  "molecule x\natoms C C\nfill"          => "1: x: no bonds lead from atom 1 to atom 2"
  "molecule x\natoms C\nbonds 1-2\nfill" => "1: x: a bond names atom 2, but there's no such atom"
  "molecule x\nfil"                      => "2: expected molecule, atoms, bonds, code or fill, but found fil"
}

test "fill needs a kit whose H takes 1, even if there's nothing to add" {
  input = "molecule helium\natoms He\nfill"
  mistake = "3: fill needs a kit whose H takes 1"
  expect mistake_in(input) == mistake
  expect mistake_with(input, Kit.parse("sticks 1")) == mistake
  expect mistake_with(input, Kit.parse("sticks 1\nball H count 1 takes 0 2")) == mistake
  expect mistake_with(input, Kit.parse("sticks 1\nball H count 1 takes 0 1")) == "none"
}

test "a bond is two numbers from 1 up, with one sign between them" {
  word =
    each("1", "1-", "-2", "0-1", "1--2", "1-+2", "1-2-3", "1=2-3", "C-H", "1-99999999999999999999")
  expect mistake_in("molecule x\nbonds {word}") == "2: {word} isn't a bond such as 1-2, 1=2 or 1#2"
}

test "bytes that aren't text are refused" {
  expect entries_in(concat(["\nmolecule ", [0xff]])) fails Mistake {
    place: Place { line_number: 2, .. },
    reason: "the line isn't UTF-8",
  }
}

test "a damaged file is read or refused, and never crashes either reader" (at: u16, new_byte: u8?) {
  var input =
    copy "# é\nmolecule x\natoms H C N\nbonds 1-2 2#3\nmolecule y\ncode C=1<10>[Cl]CC1C<10>\n".bytes
  index = Int(at) % input.size
  if new_byte is some(byte) { input[index] = byte } else { input.truncate(index) }
  _ = entries_in(input) catch e { expect 1 <= e.place.line_number <= 7 }
}

// It has every part of the format, and rings, whose bonds can be lost without leaving a loose atom.
const catalog = """
  \u{feff}# é
  molecule x y
  atoms H C N
  bonds 1-2 2#3
   atoms\tCl C C C C C C O\r
  bonds 4-2 5=1 5-6 6-7 7-8 8-9 9-10 10=11 11-1 3-10

  molecule z
  code C=1<10>[Cl[H]]C#2C1[#N]C<10>C2

  """

// Expects the molecules that the text says, or else a refusal at the line of its first mistake.
fn expect_plain_reading(input: [u8], kit_text: Str? = none) {
  (kit, second_kit) = (kit_text.map(text => Kit.parse(text)), kit_text.map(text => plain_kit(text)))
  expected = plain_entries(input, second_kit) catch Refused(refused) {
    _ = entries_in(input, kit) catch mistake {
      expect mistake.place.line_number == refused.line_number
      return
    }

    panic("a mistake on line {refused.line_number} was accepted in: {input.utf8_lossy()}")
  }

  expect entries_in(input, kit).map(entry => {
    PlainEntry { name: entry.name, line_number: entry.place.line_number, molecule: entry.molecule }
  }) == expected
}

test "the catalog that gets damaged is sound" {
  expect entries_in(catalog).map(entry => entry.molecule.bonds.size) == [12, 10]
  expect_plain_reading(catalog)
}

test "after any one slip, a file is read as what it says, or refused at the right line" {
  at = each(0..catalog.size)
  for damaged in slips_at(at, catalog) { expect_plain_reading(damaged) }
}

const lesson = "molecule x\nfill\natoms S N H\nbonds 1=2 1-3\n\nmolecule y\ncode OC1CC1\nfill\n"

test "after any one slip, a file with fill lines is read or refused rightly" {
  at = each(0..lesson.size)
  for damaged in slips_at(at, lesson) { expect_plain_reading(damaged, student_box) }
}

// One slip can make each of these comments look like the rest of a code.
const commented = """
  molecule a
  code C
  #cN
  molecule b
  code C

  #N
  molecule c
  code C
  #1 C
  molecule d
  code C
  # <
  #N
  molecule e
  atoms C
  #N
  """

test "after any one slip, a file with comments after its codes is read or refused rightly" {
  expect entries_in(commented).size == 5
  at = each(0..commented.size)
  for damaged in slips_at(at, commented) { expect_plain_reading(damaged) }
}

test "with any byte after its #, the line after a code is skipped or refused rightly" {
  for byte in 0..256 {
    expect_plain_reading(concat(["molecule x\ncode C\n#", [u8(byte)]]))
  }
}

type Damage = drop_line(u8) | copy_line(u8, u8) | join_lines(u8) | overwrite(u8, u8, u8)
type Damages = List<Damage> where it.size <= 3

test "lost, repeated, joined or overwritten lines are read or refused rightly" (damages: Damages) {
  var lines = catalog.split('\n').map(line => copy line.bytes)
  for damage in damages {
    match damage {
      :drop_line(at) => _ = lines.remove(Int(at) % lines.size)
      :copy_line(from, to) => lines.insert(Int(to) % lines.size, lines[Int(from) % lines.size])
      :join_lines(at) => {
        first = Int(at) % (lines.size - 1)
        second = lines.remove(first + 1)
        lines[first] += concat([" ", second])
      }
      :overwrite(at, column, byte) => {
        edit line = lines[Int(at) % lines.size]
        if not line.is_empty() { line[Int(column) % line.size] = byte }
      }
    }
  }

  expect_plain_reading(lines.join("\n"))
}
