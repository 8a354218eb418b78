// What the jar's sensor measures.

pub type Mm = Decimal(1)
pub type Celsius = Decimal(1)

// From the bottom of the jar to the top of the starter.
pub type Height = Mm where 0 <= it <= 10_000
pub type Temperature = Celsius where -100 <= it <= 200

pub data Reading { height: Height, temperature: Temperature }
