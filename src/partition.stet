// Cuts a list into consecutive parts, at the lowest total cost.

// A part that begins at `from` may end at `reach(from)` or sooner, and always has at least one
// item. `cost(from, to)` is the cost of items[from..to] as a part.
pub fn cheapest<T: Copy + Owned + Equal>(
  items: [T],
  reach: fn(Int) -> Int,
  cost: fn(Int, Int) -> Int,
) -> List<List<T>> {
  // Whatever the costs are, the parts are the items in order.
  claim identical(result.flat_map(part => part), items)

  ends = best_ends(items.size, reach, cost)
  var parts = List<List<T>>(), from = 0
  while from < items.size {
    to = ends[from]
    parts.push(copy items[from..to])
    from = to
  }

  parts
}

// For each position, where the first part ends in the cheapest partition of the items from there
// on.
fn best_ends(count: Size, reach: fn(Int) -> Int, cost: fn(Int, Int) -> Int) -> List<Int> {
  var ends = List.filled(count, 0), totals = List.filled(count + 1, 0)
  for from in reverse 0..count {
    ends[from] = from + 1
    totals[from] = cost(from, from + 1) + totals[from + 1]
    for to in from + 2..=reach(from) {
      total = cost(from, to) + totals[to]
      if total < totals[from] {
        totals[from] = total
        ends[from] = to
      }
    }
  }

  ends
}
