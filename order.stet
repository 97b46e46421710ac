// Sorts things so that each comes after all that it needs. The package graph does this too, but its
// search has calls of `panic` that a proof can't rule out.

// Each of these needs the next, and the last needs the first.
pub data Cycle { positions: List<Size> }

// Returns every position in `needs`, each after those that are listed there for it. Positions that
// are already in such an order stay in it. It fails with the first cycle that it finds.
// allow(slow-guard): it goes through those lists anyway
pub fn needs_first(needs: [List<Size>]) -> List<Size> fails Cycle {
  require every listed in needs { listed.all(position => position < needs.size) }

  claim if fails Cycle(cycle) { cycle.positions.all(position => position < needs.size) }
  claim if succeeds { result.all(position => position < needs.size) }
  claim if succeeds {
    every position in 0..needs.size { result.has(position) }
  }

  var unseen = Set<Size>(), is_placed = List.filled(needs.size, false), order = List<Size>()
  for position in 0..needs.size { unseen.add(position) }

  for start in 0..needs.size {
    invariant every position in 0..start { is_placed[position] }
    invariant every position in 0..needs.size { is_placed[position] or unseen.has(position) }
    invariant every position in 0..needs.size {
      if is_placed[position] { order.has(position) }
    }

    invariant order.all(position => position < needs.size)

    if not unseen.swap_remove(start) { continue }

    // The search is depth first, with its own stack, since a chain may be any length.
    var path: List<Size> = [start]
    while path.last() is some(position) {
      decreases (unseen.size, path.size)
      invariant path.all(it => it < needs.size)
      invariant is_placed[start] or path.first() == start
      invariant every it in 0..needs.size { is_placed[it] or unseen.has(it) or path.has(it) }

      if needs[position].first_where(it => not is_placed[it]) is some(needed) {
        if not unseen.swap_remove(needed) {
          fail Cycle { positions: path[(path.find(needed) else never)..] }
        }

        path.push(needed)
      } else {
        is_placed[position] = true
        order.push(position)
        _ = path.pop()
      }
    }
  }

  order
}
