// Replaces the temperatures that only a faulty thermometer would give.
import ./curve { Point }
import ./reading { Temperature }

const lowest: Temperature = -20
const highest: Temperature = 60

pub fn is_plausible(reading: Point) -> Bool { lowest <= reading.temperature <= highest }

// The readings are one cycle's, in order of time. A faulty one takes the last plausible temperature
// before it, or else the first after.
pub fn mend_temperatures(take readings: List<Point>) -> List<Point> {
  claim result.size == readings.size and every i in 0..readings.size {
    result[i].at == readings[i].at
      and result[i].height == readings[i].height
      and if -20 <= readings[i].temperature <= 60 { result[i] == readings[i] }
  }

  claim if any reading in readings { -20 <= reading.temperature <= 60 } {
    every point in result { -20 <= point.temperature <= 60 }
  } else {
    result == readings
  }

  var held = readings.first_where(is_plausible)?.temperature else return readings
  for edit reading in readings {
    if is_plausible(reading) { held = reading.temperature } else { reading.temperature = held }
  }

  readings
}
