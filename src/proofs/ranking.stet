// The lemmas behind ranking.stet's claims.
part of ranking

// In a sorted list, a key either has all the earlier ones below it, or ties with the one before.
proof fn count_before<Key: Exact + Ordered>(keys: [Key], place: Int) {
  require keys.sorted((a, b) => a < b), 0 < place < keys.size
  claim keys.count(other => other < keys[place])
    == if keys[place - 1] < keys[place] {
      place
    } else {
      keys.count(other => other < keys[place - 1])
    }

  if keys[place - 1] < keys[place] {
    prove every key in keys[..place] { key < keys[place] }
    prove keys[..place].count(other => other < keys[place]) == place
    prove keys[place..].count(other => other < keys[place]) == 0
  } else {
    count_same(keys, other => other < keys[place], other => other < keys[place - 1])
  }
}
