# Reviews

## 2027-01-08, at 26f4152

Tried on the built server, with made-up jars. These showed no bug:
- `need_g`: odd and repeated values, and every amount from 10 to 399 on five recipes, two of them extreme.
- A stranger and a sensor at the members' routes, 16 callers at once, clashing batches, a kill and a
  restart, paging, dates back to the year 0, a leap second, and odd names of flour.
- A week of jittery readings, one a second. A plan took at most 2 s, and didn't hold up the sensor.
- 4,000 cycles that were left alone, half of them with spikes, and some two dozen cases of
  refrigerator stays, gaps, late refills and faulty thermometers.

Tens of thousands of cycles with one stir on the rise showed the two bugs below.

Each case begins with no data, and a feeding of 50, 50, 50 g of rye. Pairs are (minutes after the
feeding, mm), joined by straight lines. The feeding is on a multiple of 5 minutes, readings begin at
minute 0 and are at 24 °C, and now is the last pair's time.

### Bug 1: a stir of 20% on a brisk rise makes a peak, which the service learns from
**Input.** (0, 40), (120, 40), (180, 76), (181, 61), (310, 61), (385, 106), (445, 106), (1045, 40), with
a reading every minute. Add 0, +1 and −1 mm of jitter to the readings by turns, beginning with 0.

**Right answer.** A stir at about 181, and an observed peak of 106 mm at about 385, which is what it
gives without the jitter. Rule 4 says that stirring never makes a peak. README.md's limits don't
cover this: the stir is four times the least, three hours after the feeding, with no spike or gap.

**What it did.** `stirs` is empty, and the outcome is `observed`, with a peak of 65.2 mm at 162. With
the readings only as far as 300, before the real peak, `/forecast` already says `peaked`.
`/peak-times` gives 2.7 hours for what took 6.45. To mix at 1440 from now, `/plan` says to feed at 1278
and that it fits, where it should say 1053. So the baker mixes nearly four hours before the peak.

Two more inputs give an observed peak at the stir, and no stir:
- (0, 50), (120, 50), (160, 82), (165, 66), (290, 66), (350, 115), (410, 115), (1010, 50), every 5
  minutes, with 0, +0.5 and −0.5 mm by turns. The peak is 69.5 mm at 145, and should be 115 mm at 350.
- (0, 40), (120, 40), (150, 58), (165, 46), (315, 46), (363, 75), (423, 75), (1023, 40), every 15
  minutes, with no jitter. The peak is 49 mm at 135, and should be 75 mm at about 363. README.md lets
  the one reading of 58 pass for a spike, so this case is less clear.

It's rare: under 1% of the jittery cycles that were stirred on a rise, and then rested.

### Bug 2: a large stir on a steep rise isn't listed, even from a perfect sensor
**Input.** (0, 50), (120, 50), (160, 82), (165, 58), (290, 58), (365, 118), (425, 118), (1025, 50), with
a reading every 5 minutes, and no jitter or spike.

**Right answer.** One stir, at about 165. The readings go 70, 74, 78, 82, 58, and stay there for two
hours. That's a loss of 29%, and README.md says that a stir that leaves the starter down is listed.

**What it did.** `stirs` is empty. The peak is right. With clean readings, such misses were common
once the starter was rising at about 1% a minute, from sensors that post every 1 to 15 minutes.

### For the owner to decide
These follow README.md or NOTES.md, but could hurt a baker. Each was seen. "Quick" is (0, 50),
(120, 50), (360, 110), (420, 110), (1020, 50), and readings are every 5 minutes.
1. **`need_g` can drop a recipe at everyday sizes.** NOTES.md's open question gives 12 g as its example.
   But a known 5, 100, 100 is left out for 42 to 63 g, 83 to 96 g and 124 to 129 g, as well as up to
   30 g. So asking for more can lose it again, and the reply doesn't say why.
2. **`/forecast` says `peaked`, with no warning, when the peak's time is in doubt.** Quick, with the
   sensor silent between 240 and 780, "peaked" at 225, not 360. (0, 50), (120, 50), (300, 95), (305, 65),
   (400, 80), (440, 80), (800, 50) "peaked" at 285, just before its stir. Only `/cycles` shows the doubt.
3. **One cycle with no warmth stretches later windows.** After three quick cycles, add one whose
   thermometer sticks at 0 °C. The window for mixing at 1440 then begins at 1080, the moment of
   feeding, and not at 1404. A rise in the refrigerator whose move wasn't posted made it 1110.
4. **A jar that's refilled only just before a silent stay keeps its old height as the start.** Post a
   feeding, with readings of 100, 100, 100 and then 50 mm, and refrigerate it with no signal. Two days
   later it comes out, rises from 50 to 110 mm and falls, but has no peak, since its start is 100.
5. **`take_out` can have a window that's days long.** Refrigerate quick at 330, after three like it, and
   ask about two days later. To mix at 1440, it fits with a window from −2676 to 1476. The ticket asked
   to keep the rule behind this.
6. **A plan believes any temperature.** At `temperature_c=75`, as from someone who thinks in
   Fahrenheit, it says `fits`, with the times for 32 °C.

## 2027-01-08, at d5cc4fe

A second review of the same code, so the findings above still stand. These showed no bug:
- Odd numbers, times and fields in a body, the largest batch, and a repeated `Idempotency-Key`.
- A second server on the same data, and data behind a link. A damaged or missing journal is refused,
  and one that's cut short loses its end, and says so in the log.
- Two years of noisy readings a minute apart, and a year of them 10 s apart. No route took over 4 s.
- 12,000 rounded cycles, from sensors that are irregular or give whole millimeters: left alone, on a
  plateau, stirred at the top, or stirred once or twice and then resting. None had a false peak. Under
  0.5% listed a stir too many or too few.
- 7,500 cycles with heavy jitter, a spike in the first hour, or a spike of temperature, and 1,000
  stirred ones that were asked about after each reading.

Drawn stays in the refrigerator showed bug 3, and spikes beside a short silence showed point 10.
Cases are written as above, with a reading every 5 minutes, and the numbering goes on from there.

### Bug 3: a starter that gained nothing in the refrigerator is said to have risen there
**Input.** Three cycles of (0, 50), (120, 50), (270, 110), (330, 110), (930, 50). Then the same
starter with a pause: (0, 50), (120, 50), (180, 74), (3060, 74), (3150, 110), (3210, 110), (3810, 50).
It moves to the refrigerator at 180 and to the counter at 3060, and the sensor is silent in between.
Ask with the readings as far as 3090.

**Right answer.** `rose_in_fridge` is false, since it read 74 mm going in and 74 mm coming out, and
README.md asks for a gain of 3 mm and 10% in the stay. `/forecast` is `expected` at about 3150. That's
what it gives if the sensor goes on posting 74 mm and 4 °C inside. NOTES.md measures the gain on the
curve, but only lets the curve's newest points trail.

**What it did.** `rose_in_fridge` is true, and `/forecast` is `learning`. At 3055 `/plan` had said that
`take_out` fits, but now it offers no `wait`. So the baker loses the window an hour before the peak.
The finished cycle keeps the flag, and `/peak-times` leaves it out.

It also breaks rule 10. After just three such paused cycles, feed one that does rise inside: (0, 50),
(60, 50), (2940, 90), (2970, 100), silent in the refrigerator from 60 to 2940. It should be `learning`,
but gets the window 3123, 3150, 3177 from the three that didn't rise there.

It's common, and needs no jitter or spike. Quick, paused in silence at 180 to 194 and read every 5, 10
or 15 minutes, was flagged in 21 of 24 tries. A sensor that isn't silent can show it too: (0, 50),
(120, 50), (186, 72), (3066, 72), (3180, 110), (3240, 110), (3840, 50), every 15 minutes, and inside
at 4 °C from 186 to 3066.

### Bug 4: a thermometer's fault of −127 °C loses the height, and the whole of its batch
**Input.** Post quick's readings as one batch, with a `temperature_c` of −127 at minute 200. That's what
a common probe, the DS18B20, is reported as when its wire is loose.

**Right answer.** All 205 are saved. README.md says that a temperature below −20 °C or above 60 °C is
taken for a fault, that the reading is still listed as posted, and that its height counts. Neither it
nor NOTES.md gives any other limit.

**What it did.** 400, "must be -100 to 200", and nothing is saved, so a sensor that retries the batch
never gets it in. Single readings at −127 and at 255 are refused too, so no height is logged while the
fault lasts. The owner may prefer to keep the limit, and have README.md give it.

### For the owner to decide
These follow README.md or NOTES.md, or aren't covered there, but could hurt a baker. Each was seen.

7. **A stir after the real peak can double the time that's learned.** (0, 50), (120, 50), (360, 110),
   (420, 110), (530, 99), (535, 60), (750, 115), (810, 115), (1410, 50) had sunk 10% when it was
   stirred. Its second rise is `observed`, and teaches 12.5 hours for 6, so `/plan` has you feed 6.5
   hours early. If that rise ends at 110 mm, after a stir at 485, it's `stirred_at_peak`.
8. **`/plan` ignores a misspelled name.** After three quick cycles, mixing at 1440, `free_untill` at 600
   gets "feed at 1080" and `fits`. `need=330` gets 50, 50, 50 g. A misspelled field in a body gets 400.
9. **One lost reading can turn a stir into an observed peak.** (0, 50), (120, 50), (240, 80), (245, 70),
   (400, 70), (560, 110), (620, 110), (1220, 50), every 15 minutes but for minute 255, teaches 3.75
   hours for 9.3. No stir is listed, and the silence is too short for `sensor_gap`.
10. **A brief spike just before a short silence can move the peak.** Quick, with 125 mm at 300 to 310
    and then no reading until 360, is `observed` at 300. Without the spike, it's at 360.
11. **A refill of just under a quarter can be the peak.** Post the feeding early: (0, 50), (25, 50),
    (30, 61), (100, 61), (300, 56), (400, 56), (630, 110), (690, 110), (1290, 50). It's `observed` at 30,
    and `/plan` then says that feeding half an hour before mixing fits.
12. **A stir on leaving a silent stay hides a rise in the refrigerator.** A jar goes in at 60 at 50 mm,
    rises to 90 unseen, and is stirred down before its first reading outside: (2940, 52), (3060, 110),
    (3120, 110), (3720, 50). It's learned as a counter cycle of 3 hours.
