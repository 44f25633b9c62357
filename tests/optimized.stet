// The program that test/optimized.sh builds. Only an optimized build of the package uses vector
// instructions, so this tries many cases there, and then several callers at once.
import bitplanes { Vector }
import parallel
import ./every_call { Case, Kind, first_disagreement }
import ./samples { edge_sizes, segment }

const kinds: List<Kind> = [
  :signed(1),
  :signed(4),
  :signed(20),
  :signed(63),
  :signed(64),
  :unsigned(10),
  :unsigned(64),
  :same(0),
  :same(Int.min_value()),
  :same(Int.max_value()),
  :close_together,
  :outliers,
  :uneven,
]

// Short lists try every width and every pair of kinds. Long ones try each kind on each side.
fn cases() -> List<Case> {
  var all = List.filled_by(64, n => Case { size: 600, left: :signed(n + 1), right: :signed(n + 1) })
  for index, left in kinds {
    for size in edge_sizes {
      for right in kinds { all.push(Case { size, left, right }) }
    }

    for turn, size in [segment - 1, segment, segment + 1, 4 * segment + 300] {
      all.push(Case { size, left, right: kinds[(index + turn) % kinds.size] })
    }
  }

  all
}

// Many callers read one vector at the same time, and each edits its own copy of it.
fn callers_agree() -> Bool {
  rising = Vector.of(List.filled_by(4 * segment + 300, p => p - 7))
  all = rising.all_positions()
  verdicts = parallel.filled_by(200, caller => {
    position = caller * 1000
    var own = copy rising
    own.set(position, 1 << 50)
    change = Vector.score(own.size, [:weighted(own, 3), :weighted(rising, -3)]) catch _ {
      return false
    }

    change.clamp(0, 1).sum(all) == 1
      and own.top(1, all).positions() == [position]
      and own.ranked(:largest_first, 2, all) == [position, own.size - 1]
      and rising.ranked(:smallest_first, 3, all) == [0, 1, 2]
      and rising.nth_smallest(position, all) == position - 7
  })

  not verdicts.has(false)
}

fn main() -> u8 {
  if first_disagreement(cases()) is some(disagreement) {
    Log.line("{disagreement}")
    return 1
  }

  if not callers_agree() {
    Log.line("an answer is wrong when callers run at the same time")
    return 1
  }

  0
}
