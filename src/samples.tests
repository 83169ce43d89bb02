// Molecules, lessons, a kit and damaged files for the tests.
import random
import ./molecule { Bond, BondKind, Element, Molecule }

pub const student_box = """
  # Student box
  ball C count 6 takes 4
  ball H count 14 takes 1
  ball O count 2 takes 2
  ball N count 1 takes 3 4
  ball S count 1 takes 6 2 4
  ball Cl count 2 takes 1
  ball He count 1 takes 0
  sticks 20

  """

pub fn bonds_of(molecule: Molecule) -> List<Bond> {
  molecule.bonds.map((pair, kind) => Bond { first: pair.0, second: pair.1, kind })
}

// The three lines that an author would enter.
pub fn entry_text(name: Str, molecule: Molecule) -> Text {
  bonds = bonds_of(molecule).map(bond => {
    "{bond.first + 1}{["-", "=", "#"][Int(bond.kind)]}{bond.second + 1}"
  })

  "molecule {name}\natoms {molecule.atoms.join(" ")}\nbonds {bonds.join(" ")}\n"
}

// Makes a molecule of up to `max_atoms` atoms. Half of them have only carbon, and half only single
// bonds, so that many atoms look alike.
pub fn random_molecule(seed: Int, max_atoms: Int) -> Molecule {
  var rng = random.new(seed)
  symbols: List<Element> = ["C", "H", "Cl"]
  symbol_count = if rng.chance(0.5) { 1 } else { 3 }
  kind_count = if rng.chance(0.5) { 1 } else { 3 }
  size = rng.between(1, max_atoms)

  var atoms = List<Element>(), pairs = Set<(Size, Size)>(), bonds = List<Bond>()
  for atom in 0..size {
    atoms.push(symbols[rng.below(symbol_count)])
    if atom > 0 { pairs.add((rng.below(atom), atom)) }
  }

  for _ in 0..rng.below(if rng.chance(0.7) { size } else { size * size }) {
    (first, second) = (rng.below(size), rng.below(size))
    if first < second { pairs.add((first, second)) }
  }

  for (first, second) in pairs {
    bonds.push(Bond { first, second, kind: BondKind.all[rng.below(kind_count)] })
  }

  shuffled(Molecule(atoms, bonds), seed)
}

// Gives the atoms new numbers, and lists the bonds in another order.
pub fn shuffled(molecule: Molecule, seed: Int) -> Molecule {
  var rng = random.new(seed)
  var numbers = List.filled_by(molecule.atoms.size, atom => Size(atom))
  rng.shuffle(edit numbers)

  var atoms = copy molecule.atoms
  for atom, element in molecule.atoms { atoms[numbers[atom]] = element }
  var bonds = bonds_of(molecule).map(bond => {
    Bond { first: numbers[bond.first], second: numbers[bond.second], kind: bond.kind }
  })

  rng.shuffle(edit bonds)
  Molecule(atoms, bonds)
}

// Makes a molecule of carbon, with a single bond wherever `is_bonded(low, high)` says so.
pub fn carbon_cage(size: Size, is_bonded: fn(Int, Int) -> Bool) -> Molecule {
  var bonds = List<Bond>()
  for second in 0..size {
    for first in 0..second {
      if is_bonded(first, second) { bonds.push(Bond { first, second, kind: :single }) }
    }
  }

  Molecule(List.filled(size, Element("C")), bonds)
}

// There are few molecules, in several spellings, so they repeat. The last doesn't fit.
const spellings: List<Text> = ["C", "CCCl", "ClCC", "C[C]Cl", "C=C", "C1CC1", "CCC", "CClC"]

pub fn random_lesson(edit rng: random.Rng) -> Text {
  var lines = List<Text>()
  for _ in 0..rng.below(4) {
    for _ in 0..rng.below(3) {
      lines.push(if rng.chance(0.5) { "# a comment" } else { "" })
    }

    lines.push("molecule m{rng.below(3)}")
    lines.push("code {spellings[rng.below(spellings.size)]}")
    lines.push("fill")
  }

  if not lines.is_empty() and rng.chance(0.15) { _ = lines.remove(rng.below(lines.size)) }
  if rng.chance(0.5) { lines.push("") }
  mark = if rng.chance(0.3) { "\u{feff}" } else { "" }
  "{mark}{lines.join(if rng.chance(0.3) { "\r\n" } else { "\n" })}"
}

// An editor may start a new line at any of Unicode's line breaks.
pub const line_breaks: List<Text> = [
  "\n",
  "\r\n",
  "\r",
  "\u{b}",
  "\u{c}",
  "\u{85}",
  "\u{2028}",
  "\u{2029}",
]

// One byte of each kind that the formats know, and some that they don't.
const typos: List<u8> = concat(["012-=#+,._ \t\r\nCcl[]<>()\u{b}", [0, 0xa0, 0xff]])

// Copies of a file that's cut off at one place, or has a byte lost, added or changed there, or
// gains a line break or a byte order mark.
pub fn slips_at(at: Size, file: [u8]) -> List<List<u8>> {
  (before, after) = (file[..at], file[at..])
  var copies: List<List<u8>> = [copy before, before + after[1..]]
  for typo in typos {
    copies += [before + [typo] + after, before + [typo] + after[1..]]
  }

  for line_break in line_breaks { copies.push(concat([before, line_break, after])) }
  copies.push(concat([before, "\u{feff}", after]))
  copies
}

// Puts from none to three byte order marks at the start of each line.
pub fn with_marks(file: [u8], edit rng: random.Rng) -> List<u8> {
  file.split('\n').map(line => concat(["\u{feff}".repeat(rng.below(4)), line])).join("\n")
}
