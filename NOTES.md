# Notes

## Rules that must always hold
- A reading never counts toward two feedings.
- My starter's rise is measured from where it stood after this feeding, not an earlier one.
- My peak is the first time that the starter came within 1 mm of its top, and I'm never told that it
  has peaked until it has been seen to fall and stay down.
- Stirring the jar, or a brief spike from the sensor, never makes a peak, whenever I stir and however
  often the sensor posts, within README.md's limits. Height lost in a stir never counts toward a fall.
- A starter that I leave alone gets its observed peak, with a jittery sensor and brief spikes too.
- The service never learns from a cycle that I cut short by feeding again, or from one with no
  believable temperature or no warmth.
- A peak window comes only from the observed peaks of similar feedings. A cycle that rose in the
  refrigerator never shapes the window of one that hasn't so far, nor the reverse, and never counts
  toward peak times or the trend.
- What my starter gains on the counter is never taken for a rise in the refrigerator, within
  README.md's limits.
- A plan never tells me to act in the past, after I mix, or when I'm not free.
- An option fits just when my mixing time is inside its window.
- A plan and the forecast never disagree: an option's window comes from the same observed peaks, and
  differs only by when I act and the warm-up.
- A resized recipe makes at least what I need, and I can post it as a feeding just as it's given.
- What the service has acknowledged is never overwritten, or lost unless a member deletes it.

## Other rules
These are the ones that neither SPEC.md nor README.md gives.

Entries
- A feeding doesn't take the jar out of the refrigerator. Only a posted move changes where it is,
  whatever its temperature, and a forgotten one can be posted later.
- Times are cut to the second, and heights and temperatures rounded to tenths. So are a plan's values,
  and its now, before anything is compared.
- An entry may be of any age, and come in any order. One over 5 minutes in the future gets 400.
- A second entry of one kind in the same second gets 409, but an exact repeat of a reading is
  accepted. A batch is saved whole or not at all.
- A member may delete a feeding or a move, whoever posted it.
- A reading at a feeding's very second is in the new cycle. One before the first feeding is in none.

The curve
- Spikes are first brought between the heights on their two sides. A move of under 3 mm is jitter,
  and so is one of under 7 mm from a sensor that's as unsteady. Readings are then thinned to a point
  every 5 minutes, each a median over about half an hour. The first points after a feeding or a gap
  keep a lower height of their own if the rise bears it out. The newest trail by about 15 minutes.
- Over an hour without a point is a gap. One or two points alone between gaps are ignored.
- Refilling the jar is a step of the curve in a cycle's first hour that gains 3 mm at 2% a minute, and
  ends a quarter and 7 mm above an earlier point.
- The lag ends at 10% above the start. The collapse is when a falling starter has lost half its rise.

Stirs
- A stir's drop is looked for over at most an hour. It goes on while the heights drop at over 0.4% a
  minute, and takes in a gentler last step. A drop that steep in the next 15 minutes doesn't count
  toward a fall either.
- A loss of a quarter or more in a cycle's first hour is taken for emptying the jar. It isn't listed
  as a stir, and is no fall either.
- A stir is listed once the starter has stayed down for over 10 minutes, at the curve's steepest drop.
  Two within 10 minutes are listed as one.
- With jitter or a spike beside it, a drop has to lower the level by 4% and 2.4 mm more than the
  starter was sinking, and by the jitter too if there's under an hour of readings before it. That
  takes 40 minutes of readings after it, and another stir within 40 minutes is listed with it as one.
  But if a spike hides the stir itself, it's enough that steady readings on its two sides meet the rule.
- It's also enough that the readings run nearly straight for over 10 minutes on each side, weren't
  sinking before, and rise at under 2% a minute. The drop then has to meet the rule with more to spare
  than the jitter, and than a spike that would bend them as much.

Peaks
- A fall is measured from the highest point since the last stir, gap or move out of the refrigerator,
  or the last step of the curve that's as steep as a stir. In the refrigerator it has to be 20%. The
  newest 15 minutes of the curve don't count toward it.
- The first peak to be confirmed is the cycle's peak. Its warmth and temperature are those at its time.
- It's `sensor_gap` if a gap before its confirmation had over an hour outside the refrigerator.

Stays in the refrigerator
- If a stay goes past the curve's start or its newest point, that stands in for the move. A cycle with
  no points didn't rise there. A repeated move to the refrigerator doesn't begin another stay.
- The line that gives the height at a move is the one from inside if that's within 15 minutes of the
  move, or is the nearer. It carries on a rise for any time on the counter and 5 minutes inside, and
  never carries on a fall.

Learning
- Warmth grows with the square of the degrees above 4 °C, and no faster above 32 °C. In a gap, time
  in the refrigerator adds none, and the rest counts at the warmer end's temperature. Time
  outside it since the curve's newest point counts at that point's temperature, whatever is planned.
- Peak times leave out time in the refrigerator, and are grouped by median temperature in 2 °C bands.
- A window uses 7 of a forecast's 20 peaks. They're ranked by how far their temperature is from the
  jar's, or the planned one, in whole steps of 2 °C, and then newest first. It spans the warmth that
  they needed, less the two extremes if there are 5 or more. Its margin is at least 10% either side of
  their median, or 20% if there are under 3.
- A trend compares the median warmth of the last 2 to 5 observed peaks with as many before them.
  Within 10% is steady. The median of an even count is the lower middle value.

Plans
- A value that's left blank gets 400, even an optional one.
- The jar is where the last move up to now put it. One that's dated a few minutes ahead doesn't count.
- The known recipes are taken from all feedings, newest first. One that's similar to a recipe that was
  already taken is passed over.
- With `need_g`, the known recipes are chosen first, and then resized. Two that come out exactly the
  same are offered once, in the newer one's place.
- If options tie, `wait` or `take_out` leads, and then the newest recipe.
- If two degrees that would fit are equally near, `try_c` is the lower.
