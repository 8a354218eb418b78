const usual = Recipe { starter_g: 100, flour_g: 100, water_g: 100, flour: "rye" }

expect usual.is_like(Recipe { starter_g: 20, flour_g: 20, water_g: 20, flour: " Rye " })
expect not usual.is_like(Recipe { ..usual, flour: "spelt" })

test "the proportions may differ a little, whichever feeding is asked" {
  (starter_g, water_g) = (each(79, 80, 125, 126), each(86, 87, 115, 116))
  other = Recipe { ..usual, starter_g, water_g }
  is_close = 80 <= starter_g <= 125 and 87 <= water_g <= 115
  expect usual.is_like(other) == is_close and other.is_like(usual) == is_close
}

fn rye(starter_g: Grams, flour_g: Grams, water_g: Grams) -> Recipe {
  Recipe { starter_g, flour_g, water_g, flour: "rye" }
}

test "a recipe grows or shrinks, and only a part of a gram is rounded up" {
  expect rye(10, 50, 50).resized(330) == rye(30, 150, 150)
  expect rye(10, 50, 50).resized(66) == rye(6, 30, 30)
  expect rye(20, 100, 60).resized(250) == rye(28, 139, 84)
}

test "the most lopsided recipes keep a gram of everything" {
  expect rye(1, 100_000, 100_000).resized(10) == rye(1, 5, 5)
  expect rye(100_000, 1, 1).resized(10_000) == rye(10_000, 1, 1)
}
