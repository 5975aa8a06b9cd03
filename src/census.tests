type Small = Int where 0 <= it <= 4

fn sizes(take census: Census, count: Size) -> List<u64> {
  List.filled_by(count, _ => {
    size = census.size
    census.advance()
    size
  })
}

test "open steps make a row of Pascal's triangle" {
  var census = Census.new()
  census.add(1, 4)
  expect sizes(census, 7) == [0, 1, 4, 6, 4, 1, 0]
}

test "it counts what listing every state does" (starts: List<(Small, [Small; 4])>) {
  var census = Census.new(), listed = List.filled(22, u64(0))
  for (delay, lengths) in starts {
    census.add_queues(delay, lengths.map(length => Size(length)))
    var depths: List<Int> = [delay]
    for length in lengths {
      depths = depths.flat_map(depth => List.filled_by(length + 1, taken => depth + taken))
    }

    for depth in depths { listed[depth] += 1 }
  }

  expect sizes(census, 22) == listed
}

test "a count that's too large for a word stays above every limit" {
  var census = Census.new()
  census.add_queues(0, List.filled(100, Size(each(1, 2))))
  counts = sizes(census, 201)
  expect counts[1] == 100 and counts[50] == u64.max_value()
  expect counts.last_where(count => count > 0) == 1
}
