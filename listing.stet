// Puts the positions of a selection in order, by reading their numbers and sorting those.

part proofs/listing

import ./bitplanes { Vector }
import ./mask { Mask }
import ./selecting { Order }

// Lower keys are listed first.
type Entry { position: Int, key: Int }

// All of the mask's positions, in order of their numbers.
pub fn sorted_positions(vector: Vector, chosen: Mask, order: Order) -> List<Int> {
  require chosen.size == vector.size
  claim result.size == chosen.count()
  claim every position in result { chosen.has(position) }
  claim every p in 0..chosen.size {
    if chosen.has(p) { result.has(p) }
  }

  claim every j in 0..result.size {
    every i in 0..j { order.beats(vector.segments, result[i], result[j]) }
  }

  // Flipping the numbers' bits reverses their order with no branch. Negating one could overflow.
  flip = if order is :largest_first { -1 } else { 0 }
  var entries = chosen.positions().map(position => {
    number = vector.get(position) else panic("a mask's positions are in range")
    Entry { position, key: number ^ flip }
  })

  if sorted_if_falling(entries) is some(positions) { return positions }

  // The sort is stable, so ties stay in order of position.
  entries.sort_by_int(entry => entry.key)
  entries.map(entry => entry.position)
}

// If the keys never rise, this sorts the positions by copying each run of ties, from the last. The
// library's sort is quick on falling keys only if none are tied.
fn sorted_if_falling(entries: [Entry]) -> List<Int>? {
  proved require every j in 0..entries.size {
    every i in 0..j { entries[i].position < entries[j].position }
  }

  claim if result is some(positions) { sorts_from(0, entries, positions) }

  var positions = List<Int>(), end = entries.size
  positions.reserve_exact(entries.size)
  for start in reverse 0..entries.size {
    invariant start <= end <= entries.size and (start > 0 or end == 0)
    invariant every at in start..end { entries[at].key == entries[start - 1].key }
    invariant end == 0 or every at in end..entries.size { entries[at].key < entries[end - 1].key }
    invariant sorts_from(end, entries, positions)

    if start > 0 and entries[start - 1].key == entries[start].key { continue }
    if start > 0 and entries[start - 1].key < entries[start].key { return none }
    for entry in entries[start..end] { positions.push(entry.position) }
    end = start
  }

  positions
}
