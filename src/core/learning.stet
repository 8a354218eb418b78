// What the observed peaks of similar feedings say about the starter.
import ./cycle { PeakTime }
import ./median { median }
import ./reading { Temperature }
import ./warmth { Warmth }

pub const band_degrees = 2

// The peaks whose temperature was at least `from_degrees`, and below the next band.
pub data Band {
  from_degrees: Int,
  cycles: Size,
  shortest: Duration,
  typical: Duration,
  longest: Duration,
}

// Coldest first.
pub fn by_temperature(peaks: [PeakTime]) -> List<Band> {
  coldest_first = peaks.sorted_by(band_of)
  coldest_first.chunks_by(band_of).map(band => {
    times = band.map(peak => peak.time).sorted()
    Band {
      from_degrees: band_of(band[0]),
      cycles: times.size,
      shortest: times[0],
      typical: median(times),
      longest: times[times.size - 1],
    }
  })
}

fn band_of(peak: PeakTime) -> Int {
  peak.temperature.units.floor_div(band_degrees * 10) * band_degrees
}

// Forecasts and trends go by this many of the latest peaks, since a starter changes with time.
pub const recent_peaks = 20

pub data WarmthNeeded { least: Warmth, likely: Warmth, most: Warmth, cycles: Size }

// The likely warmth is what one of the peaks needed. Each end is too, or else a margin around it.
pub spec fn WarmthNeeded.comes_from(self, peaks: [PeakTime]) -> Bool {
  margin = if peaks.size < 3 { @likely / 5 } else { @likely / 10 }
  @cycles == min(peaks.size, 7)
    and was_needed(peaks, @likely)
    and (@least == @likely - margin or (@least < @likely - margin and was_needed(peaks, @least)))
    and (@most == @likely + margin or (@most > @likely + margin and was_needed(peaks, @most)))
}

spec fn was_needed(peaks: [PeakTime], warmth: Warmth) -> Bool {
  any peak in peaks { peak.warmth == warmth }
}

// The peaks are newest first. This goes by the seven nearest in temperature, which makes up for a
// starter that doesn't follow the model of warmth. Nearness is in whole bands, so that a tenth of a
// degree doesn't put an old peak before a new one.
pub fn warmth_needed(peaks: [PeakTime], temperature: Temperature) -> WarmthNeeded? {
  claim (result is none) == peaks.is_empty()
  claim if result is some(needed) { needed.comes_from(peaks) }

  if peaks.is_empty() { return none }
  nearest =
    peaks.sorted_by(peak => (peak.temperature - temperature).abs().units / (band_degrees * 10))
  needs = nearest.first_items(7).map(peak => peak.warmth).sorted()
  prove every need in needs { was_needed(peaks, need) }
  usual = if needs.size >= 5 { needs[1..needs.size - 1] } else { needs[..] }
  likely = median(usual)

  // A few cycles that happen to agree don't make the next one certain.
  margin = if needs.size < 3 { likely / 5 } else { likely / 10 }
  WarmthNeeded {
    least: min(usual[0], likely - margin),
    likely,
    most: max(usual[usual.size - 1], likely + margin),
    cycles: needs.size,
  }
}

pub type Direction = livelier | steady | slower
pub data Trend { direction: Direction, recent: Warmth, earlier: Warmth }

// Compares the warmth that the latest two to five peaks needed with that of as many before them, so
// that a warm week isn't taken for a livelier starter. The peaks are newest first.
pub fn trend(peaks: [PeakTime]) -> Trend? {
  half = min(peaks.size / 2, 5)
  if half < 2 { return none }

  needs = peaks.map(peak => peak.warmth)
  (recent, earlier) = (median(needs[..half]), median(needs[half..2 * half]))
  direction: Direction = if (recent - earlier).abs() * 10 <= earlier {
    :steady
  } else if recent < earlier {
    :livelier
  } else {
    :slower
  }

  Trend { direction, recent, earlier }
}
