// What the observed peaks of similar feedings say about the starter.
import ./cycle { PeakTime }
import ./median { median }

pub const band_degrees = 2

// The peaks whose temperature was at least `from_degrees`, and below the next band.
pub data Band {
  from_degrees: Int,
  cycles: Size,
  shortest: Duration,
  typical: Duration,
  longest: Duration,
}

// Coldest first.
pub fn by_temperature(peaks: [PeakTime]) -> List<Band> {
  coldest_first = peaks.sorted_by(band_of)
  coldest_first.chunks_by(band_of).map(band => {
    times = band.map(peak => peak.time).sorted()
    Band {
      from_degrees: band_of(band[0]),
      cycles: times.size,
      shortest: times[0],
      typical: median(times),
      longest: times[times.size - 1],
    }
  })
}

fn band_of(peak: PeakTime) -> Int {
  peak.temperature.units.floor_div(band_degrees * 10) * band_degrees
}
