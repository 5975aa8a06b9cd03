// Looks numbers up in a sorted list, by binary search.

pub inline fn count_below(numbers: [Size], bound: Size) -> Size {
  numbers.partition_point(number => number < bound)
}

// Returns the first of the numbers that's `least` or more.
pub inline fn first_from(numbers: [Size], least: Size) -> Size? {
  numbers.get(count_below(numbers, least))
}

// Returns the numbers from `first` up to `end`.
pub inline fn between(numbers: [Size], first: Size, end: Size) -> [Size] {
  numbers[count_below(numbers, first)..count_below(numbers, end)]
}

pub inline fn has(numbers: [Size], number: Size) -> Bool { first_from(numbers, number) == number }
