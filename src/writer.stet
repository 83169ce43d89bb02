// Spells a molecule in the kit's notation, which legacy/kit_codes.py describes.
import ./molecule { Molecule, Neighbor }

// `order` lists the molecule's atoms in the order in which `code` has them.
pub data Spelling { code: Text, order: List<Size> }

// Starts at the atom with the lowest rank, and always goes on to the lowest neighbor that's left.
pub fn spell(molecule: Molecule, ranks: [Size]) -> Spelling {
  require ranks.size == molecule.atoms.size

  var neighbors = molecule.neighbors()
  for edit around in neighbors { around.sort_by(neighbor => ranks[neighbor.atom]) }
  start = ranks.find_min_by(rank => rank) else panic("a molecule has an atom")
  walk = Walk.from(start, neighbors)

  var code = "", rings = OpenRings {}
  for position, atom in walk.order {
    if walk.parents[atom] is some(parent) {
      // An atom's last branch has no brackets, so going back to a parent closes just one.
      if parent.atom != walk.order[position - 1] { code.add("]") }
      if walk.last_children[parent.atom] != atom { code.add("[") }
      code.add(parent.kind.sign)
    }

    code.add(molecule.atoms[atom])
    code.add(rings.marks(atom, walk.ring_partners(atom, neighbors[atom])))
  }

  Spelling { code, order: walk.order }
}

// A depth-first walk. All the lists but `order` are indexed by atom.
type Walk {
  order: List<Size>,
  positions: List<Size?>,
  parents: List<Neighbor?>,
  last_children: List<Size?>,
}

fn Walk.from(start: Size, neighbors: [List<Neighbor>]) -> Walk {
  var walk = Walk {
    order: [],
    positions: List.filled(neighbors.size, none),
    parents: List.filled(neighbors.size, none),
    last_children: List.filled(neighbors.size, none),
  }

  var waiting: List<(Size, Neighbor?)> = [(start, none)]
  while waiting.pop() is some((atom, parent)) {
    if walk.positions[atom] is not none { continue }
    walk.positions[atom] = walk.order.size
    walk.order.push(atom)
    walk.parents[atom] = parent
    if parent is some(from) { walk.last_children[from.atom] = atom }
    for next in reverse neighbors[atom] {
      waiting.push((next.atom, Neighbor { atom, kind: next.kind }))
    }
  }

  walk
}

// Returns the neighbors whose bonds the walk didn't follow, in the order they're written.
fn Walk.ring_partners(self, atom: Size, around: [Neighbor]) -> List<Neighbor> {
  around
    .filter(other => @parents[atom]?.atom != other.atom and @parents[other.atom]?.atom != atom)
    .sorted_by(other => @positions[other.atom] else panic("the walk reaches every atom"))
}

// `digits` has a key for each open ring: the atom that opened it, and the one that will close it.
type OpenRings { digits: Map<(Size, Size), Int> = Map() }

// Closes or opens a ring with each partner, and returns the digits to write after the atom.
fn OpenRings.marks(edit self, atom: Size, partners: [Neighbor]) -> Text {
  if partners.is_empty() { return "" }

  // A digit that closes here only becomes free at the next atom, so no code has C11.
  used = Set.of(@digits.values())
  var marks = "", digit = 0
  for partner in partners {
    if @digits.swap_remove((partner.atom, atom)) is some(closed) {
      marks.add(ring_label(closed))
    } else {
      digit += 1
      while used.has(digit) { digit += 1 }
      @digits[(atom, partner.atom)] = digit
      marks.add("{partner.kind.sign}{ring_label(digit)}")
    }
  }

  marks
}

fn ring_label(digit: Int) -> Text {
  if digit <= 9 { "{digit}" } else { "<{digit}>" }
}
