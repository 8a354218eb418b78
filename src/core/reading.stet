// What the jar's sensor measures.

pub type Mm = Decimal(1)
pub type Celsius = Decimal(1)

// From the bottom of the jar to the top of the starter.
pub type Height = Mm where 0 <= it <= 10_000

// A faulty thermometer may report far more or less than any kitchen has.
pub type Temperature = Celsius where -1_000 <= it <= 1_000

pub data Reading { height: Height, temperature: Temperature }
