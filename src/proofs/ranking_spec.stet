// What the ranks are, in the terms that ranking.stet's claims use.
part of ranking

// For each key, the number of keys that are less.
spec fn ranked<Key: Exact + Ordered>(keys: [Key]) -> [Int] {
  keys.map(key => keys.count(other => other < key))
}

spec fn around(atom: Int, neighbors: [List<Neighbor>]) -> [Neighbor] {
  if 0 <= atom < neighbors.size { neighbors[atom] } else { [] }
}

spec fn first_keys(molecule: Molecule, neighbors: [List<Neighbor>]) -> [(Int, Bool, Element)] {
  range_list(0, molecule.atoms.size).map(atom => {
    (around(atom, neighbors).size, molecule.atoms[atom] != "H", molecule.atoms[atom])
  })
}

spec fn promoted_keys(chosen: Int, ranks: [Int]) -> [(Int, Bool)] {
  range_list(0, ranks.size).map(atom => (ranks[atom], atom != chosen))
}

// What an atom sees of a neighbor, which leaves out its number.
spec fn view(other: Neighbor, ranks: [Int]) -> (Int, Int) {
  (ranks.get(other.atom) else 0, Int(other.kind))
}

spec fn ascending(items: [(Int, Int)]) -> [(Int, Int)] {
  claim is_permutation(result, items) and result.sorted((a, b) => a < b)

  last = items.last() else return []
  rest = ascending(items[..items.size - 1])
  at = rest.find_where(item => last < item) else rest.size
  rest[..at] + [last] + rest[at..]
}

spec fn views(others: [Neighbor], ranks: [Int]) -> [(Int, Int)] {
  ascending(others.map(other => view(other, ranks)))
}

spec fn surroundings(ranks: [Int], neighbors: [List<Neighbor>]) -> [(Int, [(Int, Int)])] {
  range_list(0, ranks.size).map(atom => { (ranks[atom], views(around(atom, neighbors), ranks)) })
}

// One round of splitting ties.
spec fn split(ranks: [Int], neighbors: [List<Neighbor>]) -> [Int] {
  opaque

  claim result.size == ranks.size

  ranked(surroundings(ranks, neighbors))
}

spec fn after(rounds: Int, ranks: [Int], neighbors: [List<Neighbor>]) -> [Int] {
  claim result.size == ranks.size

  if rounds <= 0 { ranks } else { split(after(rounds - 1, ranks, neighbors), neighbors) }
}

// In an `any`, a plain Int would only cover 64 bits.
spec data Rounds { count: Int }

// Some rounds lead from `first_ranks` to `last_ranks`, and another would change nothing.
spec fn settles_at(last_ranks: [Int], first_ranks: [Int], neighbors: [List<Neighbor>]) -> Bool {
  split(last_ranks, neighbors) == last_ranks and any rounds: Rounds {
    rounds.count >= 0 and last_ranks == after(rounds.count, first_ranks, neighbors)
  }
}
