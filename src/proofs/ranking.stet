// The lemmas behind ranking.stet's claims. A name that starts with new_ is the renumbered
// molecule's.
part of ranking

// In a sorted list, a key either has all the earlier ones below it, or ties with the one before.
proof fn count_before<Key: Exact + Ordered>(keys: [Key], place: Int) {
  require keys.sorted((a, b) => a < b), 0 < place < keys.size
  claim keys.count(other => other < keys[place])
    == if keys[place - 1] < keys[place] {
      place
    } else {
      keys.count(other => other < keys[place - 1])
    }

  if keys[place - 1] < keys[place] {
    prove every key in keys[..place] { key < keys[place] }
  } else {
    count_same(keys, other => other < keys[place], other => other < keys[place - 1])
  }
}

spec fn is_shuffle(sources: [Size]) -> Bool {
  sources.all_distinct(source => source) and every source in sources { source < sources.size }
}

proof fn same_members<T: Exact>(a: [T], b: [T]) {
  require a.all_distinct(item => item), b.all_distinct(item => item)
  require every item in a {
    any other in b { identical(item, other) }
  },
    every item in b {
      any other in a { identical(item, other) }
    }

  claim is_permutation(a, b)
}

// The same keys in another order have the same number below each one.
proof fn ranked_follows<Key: Exact + Ordered>(new_keys: [Key], keys: [Key], sources: [Size]) {
  require is_shuffle(sources), follows(new_keys, keys, sources)
  claim follows(ranked(new_keys), ranked(keys), sources)

  if keys.size == 0 { return }
  atoms = range_list(0, keys.size)
  numbers = sources.map(source => Int(source))
  uses_every_atom(sources)
  prove every source in sources { atoms[source] == source }

  same_members(numbers, atoms)
  prove identical(numbers.map(atom => keys.get(atom) else keys[0]), new_keys)
}

spec fn source_of(other: Neighbor, sources: [Size]) -> Neighbor {
  Neighbor { atom: sources.get(other.atom) else 0, kind: other.kind }
}

// Each atom has the same neighbors under both numberings, though they may be listed in any order.
spec fn are_same_neighbors(
  new_lists: [List<Neighbor>],
  lists: [List<Neighbor>],
  sources: [Size],
) -> Bool {
  is_shuffle(sources)
    and new_lists.size == sources.size
    and lists.size == sources.size
    and every atom, source in sources {
      (every other in new_lists[atom] { other.atom < sources.size })
        and is_permutation(new_lists[atom].map(other => source_of(other, sources)), lists[source])
    }
}

proof fn neighbors_follow(
  original: Molecule,
  renumbered: Molecule,
  sources: [Size],
  lists: [List<Neighbor>],
  new_lists: [List<Neighbor>],
) {
  require is_renumbering(original, renumbered, sources)
  require lists.size == sources.size, lists_neighbors(lists, original.bonds)
  require new_lists.size == sources.size, lists_neighbors(new_lists, renumbered.bonds)
  claim are_same_neighbors(new_lists, lists, sources)

  uses_every_atom(sources)
  prove every atom, source in sources {
    is_permutation(new_lists[atom].map(other => source_of(other, sources)), lists[source])
  } by {
    mapped = new_lists[atom].map(other => source_of(other, sources))
    prove every other in new_lists[atom] { lists[source].has(source_of(other, sources)) }

    prove every other in lists[source] { mapped.has(other) } by {
      if sources.find(other.atom) is some(target) {
        prove renumbered.bond_between(atom, target) == other.kind
        prove new_lists[atom].has(Neighbor { atom: target, kind: other.kind })
      }
    }

    same_members(mapped, lists[source])
  }
}

// Sorting what an atom sees hides the order in which its neighbors are listed.
proof fn split_follows(
  new_ranks: [Int],
  ranks: [Int],
  new_lists: [List<Neighbor>],
  lists: [List<Neighbor>],
  sources: [Size],
) {
  require are_same_neighbors(new_lists, lists, sources), follows(new_ranks, ranks, sources)
  claim follows(split(new_ranks, new_lists), split(ranks, lists), sources)

  prove every atom, source in sources {
    views(new_lists[atom], new_ranks) == views(lists[source], ranks)
  } by {
    mapped = new_lists[atom].map(other => source_of(other, sources))
    permutation_map(mapped, lists[source], other => view(other, ranks))
    prove mapped.map(other => view(other, ranks))
      == new_lists[atom].map(other => view(other, new_ranks))
    permutation_sorted(
      views(new_lists[atom], new_ranks),
      views(lists[source], ranks),
      (a, b) => a < b,
    )
  }

  ranked_follows(surroundings(new_ranks, new_lists), surroundings(ranks, lists), sources)
}

proof fn after_follows(
  rounds: Int,
  new_ranks: [Int],
  ranks: [Int],
  new_lists: [List<Neighbor>],
  lists: [List<Neighbor>],
  sources: [Size],
) {
  require are_same_neighbors(new_lists, lists, sources), follows(new_ranks, ranks, sources)
  claim follows(after(rounds, new_ranks, new_lists), after(rounds, ranks, lists), sources)

  if rounds > 0 {
    after_follows(rounds - 1, new_ranks, ranks, new_lists, lists, sources)
    split_follows(
      after(rounds - 1, new_ranks, new_lists),
      after(rounds - 1, ranks, lists),
      new_lists,
      lists,
      sources,
    )
  }
}

proof fn stays_settled(rounds: Int, more: Int, ranks: [Int], lists: [List<Neighbor>]) {
  require 0 <= rounds <= more,
    split(after(rounds, ranks, lists), lists) == after(rounds, ranks, lists)
  claim after(more, ranks, lists) == after(rounds, ranks, lists)
  decreases more

  if more > rounds { stays_settled(rounds, more - 1, ranks, lists) }
}

// Whichever numbering stopped first would have stayed the same until the other one did.
proof fn settled_follows(
  new_last: [Int],
  last_ranks: [Int],
  new_first: [Int],
  first_ranks: [Int],
  new_lists: [List<Neighbor>],
  lists: [List<Neighbor>],
  sources: [Size],
) {
  require are_same_neighbors(new_lists, lists, sources), follows(new_first, first_ranks, sources)
  require settles_at(new_last, new_first, new_lists), settles_at(last_ranks, first_ranks, lists)
  claim follows(new_last, last_ranks, sources)

  prove every one: Rounds {
    every other: Rounds {
      if one.count >= 0
          and other.count >= 0
          and new_last == after(one.count, new_first, new_lists)
          and last_ranks == after(other.count, first_ranks, lists) {
        follows(new_last, last_ranks, sources)
      }
    }
  } by {
    both = max(one.count, other.count)
    stays_settled(one.count, both, new_first, new_lists)
    stays_settled(other.count, both, first_ranks, lists)
    after_follows(both, new_first, first_ranks, new_lists, lists, sources)
  }
}
