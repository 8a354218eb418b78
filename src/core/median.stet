// The middle value, or the lower of the two middle ones.
pub fn median<T: Copy + Ordered>(values: [T]) -> T {
  require not values.is_empty()
  claim any value in values { identical(value, result) }
  claim values.count(value => not result < value) * 2 >= values.size
  claim values.count(value => not value < result) * 2 > values.size

  values.sorted()[(values.size - 1) / 2]
}

expect median([9, 1, 2]) == 2 and median([9, 1, 3, 2]) == 2
