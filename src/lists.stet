// Helpers for the lists that have an item for each material.

// They're in rising order.
pub fn positions_where<T>(items: [T], is_wanted: fn(T) -> Bool) -> List<Int> {
  var positions = List<Int>()
  for at, item in items {
    if is_wanted(item) { positions.push(at) }
  }

  positions
}

expect positions_where([3, 0, 5, 0], count => count > 0) == [0, 2]
expect positions_where([0, 0], count => count > 0) == []
