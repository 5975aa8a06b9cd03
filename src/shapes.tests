// Counts states for the sweep. The program splits its groups until they're apart, and stops its
// counts at the largest word. This adds whole sets, takes away what they share, and is exact.

// Some states: one at `depth`, and all that come of taking steps from queues of these lengths.
pub data Shape { depth: Int, queues: List<Int> }

// Given how many times each shape is added, returns the number of states at each depth.
pub fn layer_sizes(shapes: Map<Shape, Int>) -> List<i128> {
  var sizes = List<i128>()
  for shape, times in shapes {
    var row: List<i128> = [i128(times)]
    for length in shape.queues {
      var longer = List.filled(row.size + length, i128(0))
      for steps, count in row {
        for taken in 0..=length { longer[steps + taken] += count }
      }

      row = longer
    }

    sizes.grow_to(shape.depth + row.size, 0)
    for steps, count in row { sizes[shape.depth + steps] += count }
  }

  sizes
}
