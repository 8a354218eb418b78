// What goes into the jar at a feeding.
import unicode

pub type Grams = Int where 1 <= it <= 100_000
pub type Flour = Text where not it.is_blank() and it.size <= 100, "must be a name of 1 to 100 bytes"

// `starter_g` is the old starter that was kept.
pub data Recipe { starter_g: Grams, flour_g: Grams, water_g: Grams, flour: Flour }

// Feedings are similar if they use the same flour in about the same proportions, at any scale.
pub fn Recipe.is_like(self, other: Recipe) -> Bool {
  claim result
    == (unicode.name_key(@flour) == unicode.name_key(other.flour)
      and is_not_much_more(self, other)
      and is_not_much_more(other, self))

  unicode.name_key(@flour) == unicode.name_key(other.flour)
    and is_within(@flour_g * other.starter_g, other.flour_g * @starter_g, percent: 25)
    and is_within(@water_g * other.flour_g, other.water_g * @flour_g, percent: 15)
}

fn is_within(a: Int, b: Int, percent: Int) -> Bool {
  max(a, b) * 100 <= min(a, b) * (100 + percent)
}

// Its flour to starter is at most 5/4 of the other's, and its water to flour at most 23/20.
spec fn is_not_much_more(recipe: Recipe, other: Recipe) -> Bool {
  4 * recipe.flour_g * other.starter_g <= 5 * other.flour_g * recipe.starter_g
    and 20 * recipe.water_g * other.flour_g <= 23 * other.water_g * recipe.flour_g
}
