import ./jars { peak_after }

test "peaks are grouped in bands of two degrees" {
  peaks = [peak_after(5h, 24), peak_after(9h, 22), peak_after(6h, 23.9), peak_after(7h, 23)]
  expect by_temperature(peaks) == [
    Band { from_degrees: 22, cycles: 3, shortest: 6h, typical: 7h, longest: 9h },
    Band { from_degrees: 24, cycles: 1, shortest: 5h, typical: 5h, longest: 5h },
  ]
  expect by_temperature([]).is_empty()
}
