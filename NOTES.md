# Notes

## Rules that must always hold
1. A reading never counts toward two feedings.
2. My starter's rise is measured from where it stood after this feeding, not an earlier one.
3. I'm never told that it has peaked until it has been seen to fall and stay down.
4. Stirring the jar, or a brief spike from the sensor, never makes a peak, whenever I stir and however
   often the sensor posts, within README.md's limits. Height lost in a stir never counts toward a fall.
5. A cycle that I cut short by feeding again never counts as a time to peak.
6. A peak window comes only from the observed peaks of similar feedings.
7. What the service has acknowledged is never overwritten, or lost unless a member deletes it.
8. A starter that I leave alone gets its observed peak, with a jittery sensor and brief spikes too.
9. My peak is the first time that the starter came within 1 mm of its top, and still needs a
   sustained fall.
10. A cycle that rose in the refrigerator never shapes the window of one that didn't, nor the reverse.
11. A plan never tells me to act in the past, after I mix, or when I'm not free.
12. An option fits just when my mixing time is inside its window.
13. A plan and the forecast never disagree: an option's window comes from the same observed peaks, and
    differs only by when I act and the warm-up.
14. A resized recipe makes at least what I need, and I can post it as a feeding just as it's given.
15. What my starter gains on the counter is never taken for a rise in the refrigerator, within
    README.md's limit.
16. A cycle with no believable temperature, or no warmth, never teaches the service anything.

## Other rules
Entries
- A feeding doesn't take the jar out of the refrigerator. Only a posted move changes where it is,
  whatever its temperature, and a forgotten one can be posted later.
- Times are cut to the second, and heights and temperatures rounded to tenths.
- An entry may be of any age, and come in any order. One over 5 minutes in the future gets 400.
- A second entry of one kind in the same second gets 409, but an exact repeat of a reading is
  accepted. A batch is saved whole or not at all.
- Any member may delete any feeding or move. Readings are kept for good.
- A reading at a feeding's very second is in the new cycle. One before the first feeding is in none.

Cycles
- A reading's temperature above 60 °C or below −20 °C counts as that of the cycle's last earlier
  reading inside that range, or else its first later one. If the cycle has none inside, they count as
  posted. A planned temperature always counts as given.
- Spikes are first brought between the heights on their two sides. A move of under 3 mm is jitter,
  and so is one of under 7 mm from a sensor that's as unsteady. Readings are then thinned to a point
  every 5 minutes, each a median over about half an hour. The first points after a feeding or a gap
  keep a lower height of their own if the rise bears it out. The newest trail by about 15 minutes.
- Over an hour without a point is a gap. One or two points alone between gaps are ignored.
- The starting height is the lowest point in the first hour since the jar was refilled, or else the
  first point. Refilling is a step of the curve in that hour that gains 3 mm at 2% a minute, and ends
  a quarter and 7 mm above an earlier point.
- The lag ends at 10% above the start. The collapse is when a falling starter has lost half its rise.
- Stirs are found in the readings as posted, by README.md's rule, over at most an hour. A stir goes
  on while the heights drop at over 0.4% a minute, and takes in a gentler last step. A drop that
  steep in the next 15 minutes doesn't count toward a fall either.
- A loss of a quarter or more in a cycle's first hour is taken for emptying the jar. It isn't listed
  as a stir, and is no fall either.
- A stir is listed once the starter has stayed down for over 10 minutes, at the curve's steepest drop.
  Two within 10 minutes are listed as one.
- With jitter or a spike beside it, a drop has to lower the level by 4% and 2.4 mm more than the
  starter was sinking, and by the jitter too if there's under an hour of readings before it. That
  takes 40 minutes of readings after it, and another stir within 40 minutes is listed with it as one.
  But if a spike hides the stir itself, it's enough that steady readings on its two sides meet the rule.
- It's also enough that the readings run nearly straight for over 10 minutes on each side, weren't
  sinking before, and rise at under 2% a minute. The drop then has to meet the rule with more to spare
  than the jitter, and than a spike that would bend them as much.
- A fall is measured from the highest point since the last stir, gap or move out of the refrigerator.
  In the refrigerator it has to be 20%. The newest 15 minutes of the curve don't count toward it. Nor
  does a step of the curve that loses 5% and 3 mm at 0.5% a minute, even if no stir is listed.
- The first peak to be confirmed is the cycle's peak. Its height and rise are those of its top, the
  highest point until then. Its time, warmth and temperature are those of the curve's first point
  that's 1.0 mm or less below the top.
- A feeding after the top, but before the fall is sustained, cuts the cycle short. So a baker who
  always feeds right at the top teaches the service nothing.
- A peak isn't observed if the jar was stirred or refrigerated between its time and its confirmation,
  or if a gap before then had over an hour outside the refrigerator. Nor is it if the starter was
  never seen 5% and 3 mm below its top between leaving the refrigerator and the peak's time.
- A cycle rose in the refrigerator if one stay gained at least 3 mm and 10% of the starting height,
  and began before the peak's time, if there's a peak. The gain is by README.md's rule. If a stay goes
  past the curve's start or its newest point, that stands in for the move. A repeated move to the
  refrigerator doesn't begin another stay.
- The line that gives the height at a move is the one from inside if that's within 15 minutes of the
  move, or is the nearer. It carries on a rise for any time on the counter and 5 minutes inside, and
  never carries on a fall.
- It also did if the jar spent over an hour inside between the feeding and the starting point. A
  cycle with no points didn't.

Learning
- Warmth grows with the square of the degrees above 4 °C, and no faster above 32 °C. In a gap, time
  in the refrigerator adds none, and the rest counts at the warmer end's temperature. Time
  outside it since the curve's newest point counts at that point's temperature, whatever is planned.
- Feedings are similar if their flour has the same name, in any case, their flour to starter is
  within 25%, and their water to flour is within 15%.
- Peak times leave out time in the refrigerator, and are grouped by median temperature in 2 °C bands.
- Peak times and the trend leave out cycles that rose in the refrigerator. A forecast takes the last
  20 observed peaks of similar feedings whose `rose_in_fridge` matches the current cycle's so far.
- A window uses 7 of those 20 peaks. They're ranked by how far their temperature is from
  the jar's, or the planned one, in whole steps of 2 °C, and then newest first. It spans the warmth
  that they needed, less the two extremes if there are 5 or more. It's at least 10% either side of
  their median, or 20% if there are under 3. There's none below 10 °C.
- A trend compares the median warmth of the last 2 to 5 observed peaks with as many before them.
  Within 10% is steady. The median of an even count is the lower middle value.

Plans
- Times, now included, are cut to the second, and the temperature is rounded to tenths, before
  anything is compared. A value that's left blank gets 400, even an optional one.
- The jar is where the last move up to now put it. One that's dated a few minutes ahead doesn't count.
- The known recipes come from all feedings, newest first. Each whose cycle is `observed` and didn't
  rise in the refrigerator is taken, unless it's similar to one already taken, until there are 10.
- With `need_g`, the known recipes are chosen first, and then resized. Two that come out exactly the
  same are offered once, in the newer one's place. A window is for the recipe as it's given, or the
  option is left out, at everyday sizes too.
- Taking the jar out moves each of the forecast's times that's after now, by the wait and the warm-up.
- Options that fit come first, and then those whose `likely` is nearest to the mixing time. On a tie,
  `wait` or `take_out` leads, and then the newest recipe.
- If two degrees that would fit are equally near, `try_c` is the lower.
