// Reads the molecules that authors enter, such as:
//
//   molecule formaldehyde
//   atoms C O H H
//   bonds 1=2 1-3 1-4
//
//   molecule water
//   code O[H]H
import ./molecule { Bond, BondKind, Element, Molecule }
import ./old_module { read_molecule }

pub data Entry { name: Text, line_number: Int, molecule: Molecule }
pub data Mistake { line_number: Int, reason: Text }

// An entry whose lines are still being read.
type Draft {
  name: Text,
  line_number: Int,
  atoms: List<Element> = [],
  bonds: List<Bond> = [],
  coded: List<Molecule> = [],  // what its code lines spell
}

pub fn parse(input: [u8]) -> List<Entry> {
  var entries = List<Entry>(), draft: Draft? = none, line_number = 0
  for bytes in (input.strip_prefix("\u{feff}") else input).split('\n') {
    line_number += 1
    line = bytes.trim().utf8() else fail Mistake { line_number, reason: "the line isn't UTF-8" }
    if has_line_break(line) {
      fail Mistake { line_number, reason: "the line has a line break that isn't LF or CR LF" }
    }

    // Only a whole line can be a comment, since # is also a triple bond.
    if line.is_empty() or line.starts_with("#") { continue }

    keyword = line.words().first() else panic("a line that isn't blank has a word")
    rest = line[keyword.size..].trim()
    if keyword == "molecule" {
      if draft is some(previous) { entries.push(previous.finish()) }
      if rest.is_empty() {
        fail Mistake { line_number, reason: "the molecule has no name" }
      }

      draft = Draft { name: rest, line_number }
    } else if edit draft is some(current) {
      current.add_line(keyword, rest, line_number)
    } else {
      fail Mistake { line_number, reason: "expected molecule and a name, but found {keyword}" }
    }
  }

  if draft is some(last) { entries.push(last.finish()) }
  entries
}

// Editors disagree on whether these end a line, so there's no telling if what follows one belongs
// to the comment or the name before it.
fn has_line_break(line: Str) -> Bool {
  line.chars.any(letter => letter is '\r' | '\u{b}' | '\u{c}' | '\u{85}' | '\u{2028}' | '\u{2029}')
}

fn Draft.add_line(edit self, keyword: Str, rest: Str, line_number: Int) {
  match keyword {
    "atoms" => for word in rest.words() {
      reason = "{word} isn't a symbol such as C or Cl"
      @atoms.push(Element.of(word) else fail Mistake { line_number, reason })
    }
    "bonds" => for word in rest.words() {
      reason = "{word} isn't a bond such as 1-2, 1=2 or 1#2"
      @bonds.push(parse_bond(word) else fail Mistake { line_number, reason })
    }
    "code" =>
      @coded.push(read_molecule(rest) catch e { fail Mistake { line_number, reason: e.reason } })
    else => fail Mistake {
      line_number,
      reason: "expected molecule, atoms, bonds or code, but found {keyword}",
    }
  }
}

fn Draft.finish(self) -> Entry {
  // Nothing that the entry's lines gave is left out of its molecule.
  claim if succeeds {
    if @coded.is_empty() {
      identical(result.molecule, Molecule(@atoms, @bonds))
    } else {
      @coded.size == 1
        and identical(result.molecule, @coded[0])
        and @atoms.is_empty()
        and @bonds.is_empty()
    }
  }

  molecule = match @coded {
    [] => Molecule(@atoms, @bonds) catch flaw { fail @mistake("{flaw}") }
    [only] if @atoms.is_empty() and @bonds.is_empty() => only
    else => fail @mistake("give either one code, or atoms and bonds")
  }

  Entry { name: @name, line_number: @line_number, molecule }
}

fn Draft.mistake(self, reason: Str) -> Mistake {
  Mistake { line_number: @line_number, reason: "{@name}: {reason}" }
}

table entered_sign(kind: BondKind) -> Str {
  :single => "-"
  :double => "="
  :triple => "#"
}

fn parse_bond(word: Str) -> Bond? {
  // The whole word is the bond's two atoms, numbered from 1, with its sign between them.
  claim if result is some(bond) {
    any at in 0..word.size {
      word.bytes[..at].parse_digits(10) == bond.first + 1
        and word[at] == "-=#"[Int(bond.kind)]
        and word.bytes[at + 1..].parse_digits(10) == bond.second + 1
    }
  }

  for kind in BondKind.all {
    (first, some(second)) = word.cut_text(entered_sign(kind)) else continue
    return Bond { first: try parse_atom(first), second: try parse_atom(second), kind }
  }

  none
}

// Authors number atoms from 1.
fn parse_atom(digits: Str) -> Size? { Size.of((try digits.parse_digits(10)) - 1) }
