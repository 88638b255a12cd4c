// Gives out the ids of an import's new records.

// Returns the first `count` numbers from `first` on that aren't `taken`.
pub fn free_ids(taken: [Int], first: Int, count: Size) -> List<Int> {
  in_use = Set.of(taken)
  var ids = List<Int>(), next = first
  while ids.size < count {
    if not in_use.has(next) { ids.push(next) }
    next += 1
  }

  ids
}
