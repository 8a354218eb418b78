# Reviews

## 2027-01-08, at 26f4152

Tried on the built server, with made-up jars. These showed no bug:
- `need_g`: odd and repeated values, and every amount from 10 to 399 on five recipes, two of them extreme.
- A stranger and a sensor at the members' routes, 16 callers at once, clashing batches, a kill and a
  restart, paging, dates back to the year 0, a leap second, and odd names of flour.
- A week of jittery readings, one a second. A plan took at most 2 s, and didn't hold up the sensor.
- 4,000 cycles that were left alone, half of them with spikes, and some two dozen cases of
  refrigerator stays, gaps, late refills and faulty thermometers.

Tens of thousands of cycles with one stir on the rise showed the two bugs below.

Each case begins with no data, and a feeding of 50, 50, 50 g of rye. Pairs are (minutes after the
feeding, mm), joined by straight lines. The feeding is on a multiple of 5 minutes, readings begin at
minute 0 and are at 24 °C, and now is the last pair's time.

### Bug 1: a stir of 20% on a brisk rise makes a peak, which the service learns from
**Input.** (0, 40), (120, 40), (180, 76), (181, 61), (310, 61), (385, 106), (445, 106), (1045, 40), with
a reading every minute. Add 0, +1 and −1 mm of jitter to the readings by turns, beginning with 0.

**Right answer.** A stir at about 181, and an observed peak of 106 mm at about 385, which is what it
gives without the jitter. Rule 4 says that stirring never makes a peak. README.md's limits don't
cover this: the stir is four times the least, three hours after the feeding, with no spike or gap.

**What it did.** `stirs` is empty, and the outcome is `observed`, with a peak of 65.2 mm at 162. With
the readings only as far as 300, before the real peak, `/forecast` already says `peaked`.
`/peak-times` gives 2.7 hours for what took 6.45. To mix at 1440 from now, `/plan` says to feed at 1278
and that it fits, where it should say 1053. So the baker mixes nearly four hours before the peak.

Two more inputs give an observed peak at the stir, and no stir:
- (0, 50), (120, 50), (160, 82), (165, 66), (290, 66), (350, 115), (410, 115), (1010, 50), every 5
  minutes, with 0, +0.5 and −0.5 mm by turns. The peak is 69.5 mm at 145, and should be 115 mm at 350.
- (0, 40), (120, 40), (150, 58), (165, 46), (315, 46), (363, 75), (423, 75), (1023, 40), every 15
  minutes, with no jitter. The peak is 49 mm at 135, and should be 75 mm at about 363. README.md lets
  the one reading of 58 pass for a spike, so this case is less clear.

It's rare: under 1% of the jittery cycles that were stirred on a rise, and then rested.

### Bug 2: a large stir on a steep rise isn't listed, even from a perfect sensor
**Input.** (0, 50), (120, 50), (160, 82), (165, 58), (290, 58), (365, 118), (425, 118), (1025, 50), with
a reading every 5 minutes, and no jitter or spike.

**Right answer.** One stir, at about 165. The readings go 70, 74, 78, 82, 58, and stay there for two
hours. That's a loss of 29%, and README.md says that a stir that leaves the starter down is listed.

**What it did.** `stirs` is empty. The peak is right. With clean readings, such misses were common
once the starter was rising at about 1% a minute, from sensors that post every 1 to 15 minutes.

### For the owner to decide
These follow README.md or NOTES.md, but could hurt a baker. Each was seen. "Quick" is (0, 50),
(120, 50), (360, 110), (420, 110), (1020, 50), and readings are every 5 minutes.
1. **`need_g` can drop a recipe at everyday sizes.** NOTES.md's open question gives 12 g as its example.
   But a known 5, 100, 100 is left out for 42 to 63 g, 83 to 96 g and 124 to 129 g, as well as up to
   30 g. So asking for more can lose it again, and the reply doesn't say why.
2. **`/forecast` says `peaked`, with no warning, when the peak's time is in doubt.** Quick, with the
   sensor silent between 240 and 780, "peaked" at 225, not 360. (0, 50), (120, 50), (300, 95), (305, 65),
   (400, 80), (440, 80), (800, 50) "peaked" at 285, just before its stir. Only `/cycles` shows the doubt.
3. **One cycle with no warmth stretches later windows.** After three quick cycles, add one whose
   thermometer sticks at 0 °C. The window for mixing at 1440 then begins at 1080, the moment of
   feeding, and not at 1404. A rise in the refrigerator whose move wasn't posted made it 1110.
4. **A jar that's refilled only just before a silent stay keeps its old height as the start.** Post a
   feeding, with readings of 100, 100, 100 and then 50 mm, and refrigerate it with no signal. Two days
   later it comes out, rises from 50 to 110 mm and falls, but has no peak, since its start is 100.
5. **`take_out` can have a window that's days long.** Refrigerate quick at 330, after three like it, and
   ask about two days later. To mix at 1440, it fits with a window from −2676 to 1476. The ticket asked
   to keep the rule behind this.
6. **A plan believes any temperature.** At `temperature_c=75`, as from someone who thinks in
   Fahrenheit, it says `fits`, with the times for 32 °C.
