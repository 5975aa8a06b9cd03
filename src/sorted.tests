type Small = Size where it < 8

test "each lookup gives what a look at every number does" (
  drawn: List<Small>,
  low: Small,
  more: Small,
) {
  (numbers, high) = (drawn.map(number => Size(number)).sorted(), Size(low + more))
  expect count_below(numbers, low) == numbers.count(number => number < low)
  expect first_from(numbers, low) == numbers.filter(number => number >= low).min()
  expect between(numbers, low, high) == numbers.filter(number => low <= number < high)
  expect has(numbers, low) == numbers.has(low)
}
