// The middle value, or the lower of the two middle ones.
pub fn median<T: Copy + Ordered>(values: [T]) -> T {
  require not values.is_empty()
  claim any value in values { identical(value, result) }

  values.sorted()[(values.size - 1) / 2]
}

expect median([9, 1, 2]) == 2 and median([9, 1, 3, 2]) == 2
