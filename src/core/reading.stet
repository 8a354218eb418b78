// What the jar's sensor measures.

pub type Mm = Decimal(1)
pub type Celsius = Decimal(1)

// From the bottom of the jar to the top of the starter.
pub type Height = Mm where 0 <= it <= 10_000

// Heights are rounded to this.
pub const resolution: Mm = 0.1

// A move of less than `noise` could be any sensor's jitter, and one of `worst_noise` is no
// sensor's. Between the two, it depends on the sensor.
pub const noise: Mm = 3
pub const worst_noise: Mm = 7

// A faulty thermometer may report far more or less than any kitchen has.
pub type Temperature = Celsius where -1_000 <= it <= 1_000

pub data Reading { height: Height, temperature: Temperature }
