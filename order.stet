// Sorts things so that each comes after all that it needs. The package graph does this too, but its
// search has calls of `panic` that a proof can't rule out.

// Each of these needs the next, and the last needs the first.
pub data Cycle { positions: List<Size> }

type Mark = unseen | on_path | placed

// Returns every position in `needs`, each after those that are listed there for it. Positions that
// are already in such an order stay in it. It fails with the first cycle that it finds.
pub fn needs_first(needs: [List<Size>]) -> List<Size> fails Cycle {
  proved require every listed in needs { listed.all(position => position < needs.size) }

  claim if fails Cycle(cycle) { cycle.positions.all(position => position < needs.size) }
  claim if succeeds { result.all(position => position < needs.size) }
  claim if succeeds {
    every position in 0..needs.size { result.has(position) }
  }

  var marks = List.filled(needs.size, Mark.unseen), order = List<Size>()
  var unfollowed = needs.map(listed => listed.reversed())
  for start in 0..needs.size {
    invariant every position in 0..start { marks[position] is :placed }
    invariant every position, mark in marks {
      if mark is :placed { order.has(position) }
    }

    invariant order.all(position => position < needs.size)

    if marks[start] is :placed { continue }

    // The search is depth first, with its own stack, since a chain may be any length.
    var path: List<Size> = [start]
    marks[start] = :on_path
    while path.last() is some(position) {
      decreases (unfollowed.sum(listed => listed.size), path.size)
      invariant path.all(it => it < needs.size)
      invariant marks[start] is :placed or path.first() == start
      invariant every done in 0..start { marks[done] is :placed }
      invariant every at, mark in marks {
        if mark is :placed { order.has(at) }
      }

      needed = unfollowed[position].pop() else {
        marks[position] = :placed
        order.push(position)
        _ = path.pop()
        continue
      }

      if marks[needed] is :placed { continue }
      if marks[needed] is :on_path and path.find(needed) is some(first) {
        fail Cycle { positions: path[first..] }
      }

      marks[needed] = :on_path
      path.push(needed)
    }
  }

  order
}
