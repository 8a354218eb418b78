// What goes into the jar at a feeding.
import unicode

pub type Grams = Int where 1 <= it <= 100_000
pub type Flour = Text where not it.is_blank() and it.size <= 100, "must be a name of 1 to 100 bytes"

// `starter_g` is the old starter that was kept.
pub data Recipe { starter_g: Grams, flour_g: Grams, water_g: Grams, flour: Flour }

// Feedings are similar if they use the same flour in about the same proportions, at any scale.
pub fn Recipe.is_like(self, other: Recipe) -> Bool {
  claim result
    == (unicode.name_key(@flour) == unicode.name_key(other.flour)
      and is_not_much_more(self, other)
      and is_not_much_more(other, self))

  unicode.name_key(@flour) == unicode.name_key(other.flour)
    and is_within(@flour_g * other.starter_g, other.flour_g * @starter_g, percent: 25)
    and is_within(@water_g * other.flour_g, other.water_g * @flour_g, percent: 15)
}

fn is_within(a: Int, b: Int, percent: Int) -> Bool {
  max(a, b) * 100 <= min(a, b) * (100 + percent)
}

// Its flour to starter is at most 5/4 of the other's, and its water to flour at most 23/20.
spec fn is_not_much_more(recipe: Recipe, other: Recipe) -> Bool {
  4 * recipe.flour_g * other.starter_g <= 5 * other.flour_g * recipe.starter_g
    and 20 * recipe.water_g * other.flour_g <= 23 * other.water_g * recipe.flour_g
}

// How much ripe starter the baker wants.
pub type NeededGrams = Int where 10 <= it <= 10_000

// Rounding up to whole grams can leave a small recipe unlike the one that it came from.
pub fn Recipe.resized(self, need_g: NeededGrams) -> Recipe {
  claim never panics
  claim result.flour == @flour
    and is_rounded_up(result.starter_g, @starter_g * need_g, over: @total_g())
    and is_rounded_up(result.flour_g, @flour_g * need_g, over: @total_g())
    and is_rounded_up(result.water_g, @water_g * need_g, over: @total_g())

  // I'm never short, and have at most two grams too many.
  claim need_g <= result.total_g() <= need_g + 2

  total = @starter_g + @flour_g + @water_g
  sized = Recipe {
    starter_g: (@starter_g * need_g).ceil_div(total),
    flour_g: (@flour_g * need_g).ceil_div(total),
    water_g: (@water_g * need_g).ceil_div(total),
    flour: @flour,
  }

  prove (sized.total_g() - 3) * total < need_g * total <= sized.total_g() * total
  sized
}

pub spec fn Recipe.total_g(self) -> Int { @starter_g + @flour_g + @water_g }

spec fn is_rounded_up(grams: Int, exact: Int, over: Int) -> Bool {
  (grams - 1) * over < exact <= grams * over
}
