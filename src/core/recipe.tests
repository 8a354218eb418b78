const usual = Recipe { starter_g: 100, flour_g: 100, water_g: 100, flour: "rye" }

expect usual.is_like(Recipe { starter_g: 20, flour_g: 20, water_g: 20, flour: " Rye " })
expect not usual.is_like(Recipe { ..usual, flour: "spelt" })

test "the proportions may differ a little, whichever feeding is asked" {
  (starter_g, water_g) = (each(79, 80, 125, 126), each(86, 87, 115, 116))
  other = Recipe { ..usual, starter_g, water_g }
  is_close = 80 <= starter_g <= 125 and 87 <= water_g <= 115
  expect usual.is_like(other) == is_close and other.is_like(usual) == is_close
}
