// What goes into the jar at a feeding.

pub type Grams = Int where 1 <= it <= 100_000
pub type Flour = Text where not it.is_blank() and it.size <= 100, "must be a name of 1 to 100 bytes"

// `starter_g` is the old starter that was kept.
pub data Recipe { starter_g: Grams, flour_g: Grams, water_g: Grams, flour: Flour }
