fn hour(n: Int) -> Moment { Moment.epoch() + 1h * n }

test "the jar stays where it was last moved, even if a move is posted twice" {
  moves: List<(Moment, Place)> = [
    (hour(1), :counter),
    (hour(2), :fridge),
    (hour(3), :fridge),
    (hour(5), :counter),
    (hour(8), :fridge),
  ]
  cold = Fridge(moves)
  expect cold.stays == [Span { from: hour(2), until: hour(5) }, Span { from: hour(8), until: none }]
  n = each(0..10)
  expect cold.has_jar(hour(n)) == [2, 3, 4, 8, 9].has(n)
  expect cold.time_inside(hour(0), hour(10)) == 5h
  expect cold.time_inside(hour(4), hour(7)) == 1h
  expect cold.when_outside_for(2h, hour(0), hour(10)) == hour(2)
  expect cold.when_outside_for(3h, hour(0), hour(10)) == hour(6)
}
