// A second reader of entries, codes and kits, written from README.md, which says what a text means.
// It must share nothing with the real readers or the filling, or one slip could change both.
import ./molecule { Bond, BondKind, Element, Molecule }

pub data Refused { line_number: Int }
pub data PlainEntry { name: Text, line_number: Int, molecule: Molecule }
pub data PlainBall { symbol: Text, count: Int, takes: List<Int> }
pub data PlainKit { balls: List<PlainBall>, sticks: Int }

const spaces = ascii_set(" \t\r\u{c}")

fn lines_of(input: [u8]) -> List<[u8]> {
  input.split('\n').map(line => line[3 * marks_before(line)..])
}

// Counts the byte order marks that a line begins with.
fn marks_before(line: [u8]) -> Int {
  if line is [0xef, 0xbb, 0xbf, ..] { 1 + marks_before(line[3..]) } else { 0 }
}

pub fn plain_entries(input: [u8], kit: PlainKit? = none) -> List<PlainEntry> {
  lines = lines_of(input)
  var entries = List<PlainEntry>(), start = 0
  for at in 0..=lines.size {
    if at < lines.size
        and (words_of(lines[at]).first() != "molecule" or text_of(lines[at]) is none) {
      continue
    }

    if read_entry(lines, start, at, kit) is some(entry) { entries.push(entry) }
    start = at
  }

  entries
}

// Returns none unless the bytes are text that any editor would show as one line.
fn text_of(line: [u8]) -> Str? {
  text = try line.utf8()
  for letter in text.trim_chars(spaces).chars {
    if Int(letter) is 10..=13 | 0x85 | 0x2028 | 0x2029 { return none }
  }

  text
}

fn words_of(line: [u8]) -> List<Text> {
  line.utf8_lossy().split_in(spaces).filter(word => word != "").map(word => Text(word))
}

// How the rest of a code can begin, if it's wrapped before a triple bond.
const code_openings: List<Text> =
  "ABCDEFGHIJKLMNOPQRSTUVWXYZ123456789<".char_list().map(letter => "#{letter}")

// Reads the lines from one `molecule` line to the next, or those before the first.
fn read_entry(lines: [[u8]], start: Int, end: Int, kit: PlainKit?) -> PlainEntry? {
  var name: Text? = none, atoms = List<Element>(), bonds = List<Bond>(), coded = List<Molecule>()
  var fill_from: PlainKit? = none
  for at in start..end {
    refused = Refused { line_number: at + 1 }
    line = text_of(lines[at]) else fail refused
    words = words_of(line)
    is_after_code = at > 0 and words_of(lines[at - 1]).first() == "code"
    if is_after_code and words.size == 1 and code_openings.has(words[0].first_bytes(2)) {
      fail refused
    }

    if words.is_empty() or words[0].starts_with("#") { continue }
    if words[0] == "molecule" and words.size > 1 {
      name = line.trim_chars(spaces)["molecule".size..].trim_chars(spaces)
    } else if name is none {
      fail refused
    } else if words[0] == "atoms" {
      for word in words[1..] { atoms.push(plain_symbol(word) else fail refused) }
    } else if words[0] == "bonds" {
      for word in words[1..] { bonds.push(plain_bond(word) else fail refused) }
    } else if words[0] == "code" and words.size == 2 {
      coded.push(plain_code(words[1]) else fail refused)
    } else if words == ["fill"] and fill_from is none and kit is some(box) and box.takes("H", 1) {
      fill_from = box
    } else {
      fail refused
    }
  }

  line_number = start + 1
  title = try name
  if coded.size > 0 and coded.size + atoms.size + bonds.size > 1 { fail Refused { line_number } }
  var molecule = coded.pop() else (Molecule(atoms, bonds) catch _ { fail Refused { line_number } })
  if fill_from is some(box) { molecule = plain_filled(molecule, box) }
  PlainEntry { name: title, line_number, molecule }
}

pub fn PlainKit.takes(self, symbol: Str, sticks: Int) -> Bool {
  @balls.any(ball => ball.symbol == symbol and ball.takes.has(sticks))
}

pub fn plain_sticks(molecule: Molecule, atom: Size) -> Int {
  var sticks = 0
  for other in 0..molecule.atoms.size {
    if molecule.bond_between(atom, other) is some(kind) { sticks += Int(kind) + 1 }
  }

  sticks
}

pub fn plain_filled(molecule: Molecule, kit: PlainKit) -> Molecule {
  var atoms = copy molecule.atoms
  var bonds = molecule.bonds.map((pair, kind) => Bond { first: pair.0, second: pair.1, kind })
  for atom, symbol in molecule.atoms {
    for gain in 0..=12 {
      if not kit.takes(symbol, plain_sticks(molecule, atom) + gain) { continue }
      for _ in 0..gain {
        bonds.push(Bond { first: atom, second: atoms.size, kind: :single })
        atoms.push("H")
      }

      break
    }
  }

  Molecule(atoms, bonds) catch flaw { panic("filling went wrong: {flaw}") }
}

// A kit with no sticks line is refused at line 0.
pub fn plain_kit(input: [u8]) -> PlainKit {
  var kit = PlainKit { balls: [], sticks: 0 }
  for at, line in lines_of(input) {
    refused = Refused { line_number: at + 1 }
    words = words_of(text_of(line) else fail refused)
    if words.is_empty() or words[0].starts_with("#") { continue }
    if words[0] == "sticks" and words.size == 2 and kit.sticks == 0 {
      kit.sticks = plain_number(words[1], 1, 9999) else fail refused
    } else if words[0] == "ball"
        and words.size > 5
        and words[2] == "count"
        and words[4] == "takes" {
      symbol = plain_symbol(words[1]) else fail refused
      if kit.balls.any(ball => ball.symbol == symbol) { fail refused }
      count = plain_number(words[3], 1, 9999) else fail refused
      listed = words[5..].map(word => plain_number(word, 0, 12) else fail refused)
      takes = List.filled_by(13, sticks => Int(sticks)).filter(sticks => listed.has(sticks))
      kit.balls.push(PlainBall { symbol, count, takes })
    } else {
      fail refused
    }
  }

  if kit.sticks == 0 { fail Refused { line_number: 0 } }
  kit
}

fn plain_number(word: Str, low: Int, high: Int) -> Int? {
  number = try word.to_int()
  if word.skip(0, digits) == word.size and low <= number <= high { number } else { none }
}

const capitals = ascii_set_where(letter => letter is 'A'..='Z')
const small_letters = ascii_set_where(letter => letter is 'a'..='z')
const digits = ascii_set("0123456789")

fn plain_symbol(word: Str) -> Element? {
  if capitals.has(try word.get(0)) and word.skip(1, small_letters) == word.size {
    Element(word)
  } else {
    none
  }
}

fn plain_bond(word: Str) -> Bond? {
  at = word.skip(0, digits)
  kind = BondKind.all[try "-=#".find(try word.get(at))]
  if word.skip(at + 1, digits) < word.size { return none }
  (first, second) = (try word[..at].to_int(), try word[at + 1..].to_int())
  Bond { first: try Size.of(first - 1), second: try Size.of(second - 1), kind }
}

// Returns none if the text isn't a molecule's code.
pub fn plain_code(code: Str) -> Molecule? {
  var reader = CodeReader { rest: copy code.bytes }
  if not reader.read_chain(none) or not reader.rest.is_empty() or not reader.rings.is_empty() {
    return none
  }

  Molecule(reader.atoms, reader.bonds) catch _ { return none }
}

type CodeReader {
  rest: List<u8>,
  atoms: List<Element> = [],
  bonds: List<Bond> = [],
  rings: Map<Text, (Size, BondKind)> = Map(),  // the atom and bond that opened each
}

// A chain is an atom, its ring marks and its branches, and then perhaps another chain.
fn CodeReader.read_chain(edit self, from: Size?) -> Bool {
  atom = @atoms.size
  if from is some(first) {
    kind = @read_sign()
    @bonds.push(Bond { first, second: atom, kind })
  }

  if @rest.first() is not some('A'..='Z') { return false }
  symbol = @read_text(@rest.skip(1, small_letters))
  @atoms.push(Element(symbol))

  while label_size(@rest[Int(@rest.first() is some('=' | '#'))..]) is some(size) {
    kind = @read_sign()
    label = @read_text(size)
    if @rings.swap_remove(label) is some((first, opened)) {
      if kind != :single { return false }
      @bonds.push(Bond { first, second: atom, kind: opened })
    } else {
      @rings[label] = (atom, kind)
    }
  }

  while @accept("[") {
    if not @read_chain(atom) or not @accept("]") { return false }
  }

  @rest.is_empty() or @rest.starts_with("]") or @read_chain(atom)
}

// A ring's label is a digit from 1 to 9, or a larger number in angle brackets.
fn label_size(text: [u8]) -> Int? {
  if text.first() is some('1'..='9') { return 1 }
  if not text.starts_with("<") or text.starts_with("<0") { return none }
  end = text.skip(1, digits)
  if end >= 3 and text.get(end) is some('>') { end + 1 } else { none }
}

fn CodeReader.read_sign(edit self) -> BondKind {
  if @accept("=") { :double } else if @accept("#") { :triple } else { :single }
}

fn CodeReader.accept(edit self, mark: Str) -> Bool {
  @rest.starts_with(mark) and @read_text(mark.size) == mark
}

fn CodeReader.read_text(edit self, size: Int) -> Text {
  text = @rest[..size].utf8_lossy()
  @rest.remove_range(0, size)
  text
}
