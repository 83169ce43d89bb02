// Reads the molecules that authors enter, such as:
//
//   molecule formaldehyde
//   atoms C O H H
//   bonds 1=2 1-3 1-4
//
//   molecule water
//   code O[H]H
//
//   molecule ethanol
//   code OCC
//   fill
import ./fit { can_fill, filled }
import ./kit { Kit }
import ./lines { Line, Mistake, Source, each_line }
import ./molecule { Bond, BondKind, Element, Molecule }
import ./old_module { read_molecule }
import ./place { Place }

// An entry's place is that of its molecule line.
pub data Entry { name: Text, place: Place, molecule: Molecule }

// An entry whose lines are still being read.
type Draft {
  name: Text,
  place: Place,
  atoms: List<Element> = [],
  bonds: List<Bond> = [],
  coded: List<Molecule> = [],  // what its code lines spell
  last_code_line: Int? = none,
  fill_from: read Kit? = none,  // the kit, if it has a fill line
}

pub fn parse(source: Source, kit: Kit?) -> List<Entry> {
  claim if succeeds {
    every entry in result { entry.place.file_name == source.name }
  }

  var entries = List<Entry>(), draft: Draft? = none
  each_line(source, line => {
    invariant every entry in entries { entry.place.file_name == source.name }
    invariant if draft is some(open) { open.place.file_name == source.name }

    if line.is_comment() {
      if draft is some(current) { current.refuse_wrapped_code(line) }
    } else if line.keyword == "molecule" {
      if draft is some(previous) { entries.push(previous.finish()) }
      if line.rest.is_empty() { fail line.mistake("the molecule has no name") }
      draft = Draft { name: line.rest, place: line.place }
    } else if edit draft is some(current) {
      current.add_line(line, kit)
    } else {
      fail line.mistake("expected molecule and a name, but found {line.keyword}")
    }
  })

  if draft is some(last) { entries.push(last.finish()) }
  entries
}

fn Draft.add_line(edit self, line: Line, kit: Kit?) {
  from kit

  // Only a fill line asks for filling, and it's always from the kit that was given.
  claim if succeeds {
    if line.keyword == "fill" {
      kit is some(box) and @fill_from is some(kept) and identical(kept, box)
    } else {
      identical(@fill_from, old @fill_from)
    }
  }

  match line.keyword {
    "atoms" => for word in line.rest.words() {
      @atoms.push(Element.of(word) else fail line.mistake("{word} isn't a symbol such as C or Cl"))
    }
    "bonds" => for word in line.rest.words() {
      reason = "{word} isn't a bond such as 1-2, 1=2 or 1#2"
      @bonds.push(parse_bond(word) else fail line.mistake(reason))
    }
    "code" => {
      @coded.push(read_molecule(line.rest) catch e { fail line.mistake(e.reason) })
      @last_code_line = line.place.line_number
    }
    "fill" => {
      if not line.rest.is_empty() { fail line.mistake("expected nothing after fill") }
      if @fill_from is not none { fail line.mistake("fill is given twice") }
      if kit is not some(box) or not can_fill(box) {
        fail line.mistake("fill needs a kit whose H takes 1")
      }

      @fill_from = kit
    }
    else => {
      others = if kit is none { "bonds or code" } else { "bonds, code or fill" }
      fail line.mistake("expected molecule, atoms, {others}, but found {line.keyword}")
    }
  }
}

// The rest of a code that's wrapped before a triple bond would otherwise pass as a comment. It's
// one word, and in a code, # is always followed by a symbol or a ring's label.
fn Draft.refuse_wrapped_code(self, comment: Line) {
  if @last_code_line == comment.place.line_number - 1
      and comment.rest.bytes is ['A'..='Z' | '1'..='9' | '<', ..]
      and comment.rest.words().count() == 1 {
    reason = "this may be the rest of the code above; join the lines, or put a space after #"
    fail comment.mistake(reason)
  }
}

fn Draft.finish(self) -> Entry {
  // The molecule is filled if the entry asks for that, and is otherwise just as it was entered.
  claim if succeeds {
    @molecule() returns entered
      and if @fill_from is some(kit) {
        identical(result.molecule, filled(entered, kit))
      } else {
        identical(result.molecule, entered)
      }
  }

  var molecule = @molecule()
  if @fill_from is some(kit) { molecule = filled(molecule, kit) }
  Entry { name: @name, place: @place, molecule }
}

fn Draft.molecule(self) -> Molecule {
  // Nothing that the entry's lines gave is left out of its molecule.
  claim if succeeds {
    if @coded.is_empty() {
      identical(result, Molecule(@atoms, @bonds))
    } else {
      @coded.size == 1 and identical(result, @coded[0]) and @atoms.is_empty() and @bonds.is_empty()
    }
  }

  match @coded {
    [] => Molecule(@atoms, @bonds) catch flaw { fail @mistake("{flaw}") }
    [only] if @atoms.is_empty() and @bonds.is_empty() => only
    else => fail @mistake("give either one code, or atoms and bonds")
  }
}

fn Draft.mistake(self, reason: Str) -> Mistake {
  Mistake { place: @place, reason: "{@name}: {reason}" }
}

table entered_sign(kind: BondKind) -> Str {
  :single => "-"
  :double => "="
  :triple => "#"
}

fn parse_bond(word: Str) -> Bond? {
  // The whole word is the bond's two atoms, numbered from 1, with its sign between them.
  claim if result is some(bond) {
    any at in 0..word.size {
      word.bytes[..at].parse_digits(10) == bond.first + 1
        and word[at] == "-=#"[Int(bond.kind)]
        and word.bytes[at + 1..].parse_digits(10) == bond.second + 1
    }
  }

  for kind in BondKind.all {
    (first, some(second)) = word.cut_text(entered_sign(kind)) else continue
    return Bond { first: try parse_atom(first), second: try parse_atom(second), kind }
  }

  none
}

// Authors number atoms from 1.
fn parse_atom(digits: Str) -> Size? { Size.of((try digits.parse_digits(10)) - 1) }
