// Finds the one spelling of a molecule that doesn't depend on how its atoms are numbered.
//
// Atoms in rings can share a rank and yet not be interchangeable, so each way of resolving their
// ties is tried, and the least code wins. Any tie that's left after that is between identical
// branches with no rings, such as a carbon's hydrogens, which read the same in any order.
//
// Choices that a symmetry of the molecule shows to be repeats are skipped, as in McKay's "Practical
// Graph Isomorphism". Otherwise each ring that can be flipped would double the work.
import graph { UnionFind }
import ./molecule { Molecule, Neighbor, lists_neighbors }
import ./ranking
import ./sameness { follows, is_renumbering, uses_every_atom }
import ./writer { Spelling }

part proofs/canonical

pub fn spell(molecule: Molecule) -> Spelling {
  neighbors = molecule.neighbors()
  core = core_atoms(neighbors)
  var search = Search {}, ranks = ranking.rank_atoms(molecule, neighbors)
  loop {
    tied = first_tie(ranks, core)
    if tied.is_empty() {
      search.record(writer.spell(molecule, ranks), ranks)
      if not search.advance() { break }
    } else {
      search.ties.push(Tie { ranks, atoms: tied })
    }

    tie = search.ties[search.ties.size - 1]
    ranks = ranking.promote(tie.chosen(), tie.ranks, neighbors)
  }

  search.best else panic("a search only ends after it has recorded a spelling")
}

// A tie whose atoms are being promoted in turn, in ascending order.
type Tie {
  ranks: List<Size>,
  atoms: List<Size>,
  turn: Size = 0,

  // Atoms that a symmetry exchanges without moving those that earlier ties have chosen. They lead
  // to the same codes, so only the first of each set has to be tried.
  alike: UnionFind = UnionFind.new(),
}

fn Tie.chosen(self) -> Size { @atoms[@turn] }

// A set's root is its lowest atom, which has had its turn before the others.
fn Tie.is_repeat(edit self) -> Bool { @alike.find(@chosen()) != @chosen() }

type Search {
  ties: List<Tie> = [],  // Each arose from the choices in those before it.
  best: Spelling? = none,

  // The order of the atoms for each result so far, which is a code and the ranks along it.
  orders: Map<(Text, List<Size>), List<Size>> = Map(),
}

fn Search.record(edit self, spelling: Spelling, ranks: [Size]) {
  outcome = (spelling.code, spelling.order.map(atom => ranks[atom]))
  if @orders.get(outcome) is some(earlier) {
    // Two orders that give one code show a symmetry, which takes each atom to its image.
    var images = List.filled(ranks.size, Size(0))
    for position, atom in earlier { images[atom] = spelling.order[position] }
    @apply_symmetry(images)
    return
  }

  @orders[outcome] = spelling.order
  if @best is not some(least) or is_before(spelling.code, least.code) { @best = spelling }
}

// The symmetry takes the choices that led to an earlier result to the current ones. So the first
// current choice that it moves repeats one that's finished, and the ties below that are dropped.
fn Search.apply_symmetry(edit self, images: [Size]) {
  for depth in 0..@ties.size {
    edit tie = @ties[depth]
    for atom in copy tie.atoms { _ = tie.alike.union(atom, images[atom]) }
    if images[tie.chosen()] != tie.chosen() { return @ties.truncate(depth + 1) }
  }
}

// Moves to the next choice that may lead to a new code, or returns false if there's none.
fn Search.advance(edit self) -> Bool {
  while not @ties.is_empty() {
    edit tie = @ties[@ties.size - 1]
    tie.turn += 1
    if tie.turn == tie.atoms.size { _ = @ties.pop() } else if not tie.is_repeat() { return true }
  }

  false
}

fn is_before(code: Str, other: Str) -> Bool { (code.size, code) < (other.size, other) }

// Returns the atoms that are in a ring or between two rings, by trimming loose ends until there
// are none.
fn core_atoms(neighbors: [List<Neighbor>]) -> List<Size> {
  proved require are_mutual(neighbors)
  claim is_core(result, neighbors) and result.all_distinct(atom => atom)

  atoms = List.filled_by(neighbors.size, atom => Size(atom))
  var bonds_left: List<Int> = neighbors.map(around => Int(around.size))
  var ends = atoms.filter(atom => bonds_left[atom] == 1)
  spec var is_left = atoms.map(_ => true)
  while ends.pop() is some(end) {
    invariant counts_what_is_left(bonds_left, is_left, neighbors)
    invariant are_loose_ends(ends, bonds_left, is_left, neighbors)
    invariant spares_rings(bonds_left, neighbors)

    spec before = bonds_left
    spec was_left = is_left
    spec is_left = is_left.with_item_at(end, false)
    for at, other in neighbors[end] {
      invariant are_loose_ends(ends, bonds_left, is_left, neighbors)
      invariant every atom in 0..neighbors.size {
        bonds_left[atom] == before[atom] - Int(any i in 0..at { neighbors[end][i].atom == atom })
      }

      bonds_left[other.atom] -= 1
      if bonds_left[other.atom] == 1 { ends.push(other.atom) }
    }

    proof trimming_spares_rings(end, before, bonds_left, was_left, is_left, neighbors)
  }

  core = atoms.filter(atom => bonds_left[atom] >= 2)
  proof what_is_left_is_core(core, bonds_left, is_left, neighbors)
  core
}

// Returns the core atoms that share the lowest rank that any of them share, in ascending order.
fn first_tie(ranks: [Size], core: [Size]) -> List<Size> {
  proved require core.all_distinct(atom => atom)
  claim every atom: Size { is_in(atom, result) == is_in_first_tie(atom, ranks, core) }

  var counts = List.filled(ranks.size, 0)
  for at, atom in core {
    invariant every done in core[..at] { done < ranks.size and ranks[done] < ranks.size }
    invariant every rank, count in counts {
      count == core[..at].count(other => ranks.get(other) == rank)
    }

    counts[ranks[atom]] += 1
  }

  prove every atom in core { (counts[ranks[atom]] > 1) == is_tied(atom, ranks, core) }

  prove every rank, count in counts {
    if count > 0 {
      any atom in core { ranks[atom] == rank }
    }
  }

  rank = counts.find_where(count => count > 1) else return []
  core.filter(atom => ranks[atom] == rank)
}

// Renumbering a molecule doesn't change which atoms the search has to choose among.
pub proof fn ties_ignore_numbering(
  original: Molecule,
  renumbered: Molecule,
  sources: [Size],
  ranks: [Size],
  new_ranks: [Size],
) {
  require is_renumbering(original, renumbered, sources), follows(new_ranks, ranks, sources)
  claim if original.neighbors() returns lists
      and renumbered.neighbors() returns new_lists
      and core_atoms(lists) returns core
      and core_atoms(new_lists) returns new_core
      and first_tie(ranks, core) returns tied
      and first_tie(new_ranks, new_core) returns new_tied {
    every atom, source in sources { is_in(atom, new_tied) == is_in(source, tied) }
  }

  if original.neighbors() returns lists
      and renumbered.neighbors() returns new_lists
      and core_atoms(lists) returns core
      and core_atoms(new_lists) returns new_core {
    core_follows(original, renumbered, sources, lists, new_lists, core, new_core)
    tie_follows(sources, ranks, new_ranks, core, new_core)
  }
}
