expect running_totals([]) == []
expect running_totals([3, 4, 12]) == [3, 5, 13]
expect running_totals([0, 7, 0]) == [0, 7, 7]

test "each total is rounded up, and the rounding doesn't build up" {
  expect running_totals([1, 1, 1, 1, 1]) == [1, 2, 2, 2, 3]
}

test "a hundred of the largest parts don't overflow" {
  largest: Uncertainty = 1_000_000_000
  expect running_totals(List.filled(100, largest)).last() == 10_000_000_000
}
