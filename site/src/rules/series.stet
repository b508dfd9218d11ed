// Ways to sum up a series of values, which the layer search and the lag's estimate share.

// Of an even number of values, it's the higher of the middle two.
pub fn median(values: [Int]) -> Int {
  require not values.is_empty()

  values.sorted()[values.size / 2]
}

// From the lowest value to the highest.
pub fn range(values: [Int]) -> Int {
  require not values.is_empty()

  var lowest = values[0], highest = values[0]
  for value in values {
    (lowest, highest) = (min(lowest, value), max(highest, value))
  }

  highest - lowest
}

// The first and the last are the same size, and the middle one has any that are left over.
pub fn thirds<T>(values: [T]) -> [[T]; 3] {
  third = values.size / 3
  [values[..third], values[third..values.size - third], values[values.size - third..]]
}

expect median([9, 1, 5]) == 5 and median([4, 1, 3, 2]) == 3
expect range([3, -2, 7, 0]) == 9 and range([4]) == 0
expect thirds([1, 2, 3, 4, 5]).map(third => third.sum()) == [1, 9, 5]
