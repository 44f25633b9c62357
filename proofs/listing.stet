part of listing

// Whether a list has the positions of the entries from `start` on, by key and then by position.
spec fn sorts_from(start: Int, entries: [Entry], positions: [Int]) -> Bool {
  0 <= start
    and positions.size == entries.size - start
    and every at in start..entries.size { positions.has(entries[at].position) }
    and every position in positions {
      any at in start..entries.size { entries[at].position == position }
    }
    and every j in 0..positions.size {
      every i in 0..j { precedes(entries, positions[i], positions[j]) }
    }
}

spec fn precedes(entries: [Entry], earlier: Int, later: Int) -> Bool {
  every a in entries {
    every b in entries {
      if a.position == earlier and b.position == later {
        a.key < b.key or (a.key == b.key and earlier < later)
      }
    }
  }
}
