import ./jars { peak_after }

test "peaks are grouped in bands of two degrees" {
  peaks = [peak_after(5h, 24), peak_after(9h, 22), peak_after(6h, 23.9), peak_after(7h, 23)]
  expect by_temperature(peaks) == [
    Band { from_degrees: 22, cycles: 3, shortest: 6h, typical: 7h, longest: 9h },
    Band { from_degrees: 24, cycles: 1, shortest: 5h, typical: 5h, longest: 5h },
  ]
  expect by_temperature([]).is_empty()
}

test "the warmth needed is wide at first, and ignores one odd cycle later" {
  expect warmth_needed([peak_after(5h)], 24)
    == WarmthNeeded { least: 4h, likely: 5h, most: 6h, cycles: 1 }
  peaks = [1h, 5h, 5h, 7h, 20h].map(time => peak_after(time))
  expect warmth_needed(peaks, 24) == WarmthNeeded { least: 4.5h, likely: 5h, most: 7h, cycles: 5 }
}

test "the warmth needed prefers cycles near in temperature, and then newer ones" {
  peaks = List.filled(7, peak_after(5h))
    + List.filled(6, peak_after(9h, 24.5))
    + List.filled(7, peak_after(12h, 14))
  expect warmth_needed(peaks, 24.5)?.likely == 5h
  expect warmth_needed(peaks, 15)?.likely == 3h
}

test "a newer peak gives way only if it's a whole two degrees further off" {
  newer = each(Temperature(22), Temperature(22.1), Temperature(25.9), Temperature(26))
  peaks = List.filled(7, peak_after(9h, newer)) + List.filled(7, peak_after(5h))
  expect (warmth_needed(peaks, 24)?.likely == 5h) == (newer == 22 or newer == 26)
}

fn direction_of(minutes: [Int]) -> Direction? {
  trend(minutes.map(n => peak_after(1m * n)))?.direction
}

test "a trend takes four peaks, and a change of over a tenth" {
  expect direction_of([100, 300, 300]) is none
  expect direction_of([269, 269, 300, 300]) == :livelier
  expect direction_of([270, 270, 300, 300]) == :steady
  expect direction_of([330, 330, 300, 300]) == :steady
  expect direction_of([331, 331, 300, 300]) == :slower
}

test "neither one odd cycle nor a warm week is a trend" {
  expect direction_of([100, 300, 300, 300, 300, 300]) == :steady
  expect trend([
    peak_after(4h),
    peak_after(4h),
    peak_after(16h, 14),
    peak_after(16h, 14),
  ])?.direction == :steady
}
