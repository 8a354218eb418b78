# Sourdough Starter Rise Log

This is an HTTP service that tells you when your sourdough starter will be at its highest, so that you
can mix your dough then. It's for one household's starter. A sensor on the jar posts the height and the
temperature, and the household's members post feedings and moves to and from the refrigerator.

The time from one feeding to the next is a *cycle*. The service finds each cycle's lag, rise, peak and
collapse, and learns how much warmth your starter needs to peak. From that it forecasts the next peak,
plans backward from your mixing time, and shows whether the starter is getting livelier.

## A first forecast and plan

Build the server, and start it with no data. Each member and each sensor has a token. For real use,
choose your own random ones, of 16 characters or more.

```sh
stet build
export MEMBER_TOKENS=ann:ann-example-token,bo:bo-example-token
export SENSOR_TOKENS=jar:jar-example-token
DATA=$(mktemp -d) tmp/main
```

The service has to see one peak before it can forecast the next, so this example makes up a day's
history. Paste the following into another terminal. It needs `jq`, and `curl` 7.82 or later.

```sh
url=127.0.0.1:8080
ann='Authorization: Bearer ann-example-token'
jar='Authorization: Bearer jar-example-token'
now=$(date +%s)

feed() {
  jq -n "{at: ($now - $1 * 60 | todate), starter_g: 50, flour_g: 50, water_g: 50, flour: \"rye\"}" |
    curl -s $url/feedings -H "$ann" --json @- | jq -c .
  jq -n "{readings: [range(0; $2 + 1; 5) | {
    at: ($now + (. - $1) * 60 | todate),
    height_mm: ([50, ([20 + . / 4, 110, 152 - . / 10] | min)] | max),
    temperature_c: 24
  }]}" | curl -s $url/readings/batch -H "$jar" --json @- | jq -c .
}
```

`feed A B` posts a feeding A minutes ago, and then the sensor's readings for its first B minutes. The
made-up starter rests at 50 mm for two hours, reaches 110 mm after six, and then sinks back. Post one
whole cycle, and a second feeding an hour ago. The replies here are for 09:00 UTC on 5 March 2027, and
yours will be shifted to your own time.

```sh
feed 1085 1020
feed 60 60
```
```json
{"at":"2027-03-04T14:55:00.000Z","by":"ann","starter_g":50,"flour_g":50,"water_g":50,"flour":"rye"}
{"saved":205,"repeated":0}
{"at":"2027-03-05T08:00:00.000Z","by":"ann","starter_g":50,"flour_g":50,"water_g":50,"flour":"rye"}
{"saved":13,"repeated":0}
```

Now ask when it will peak. The window runs from 12:48 to 15:12, and the best time to mix is 14:00.

```sh
curl -s $url/forecast -H "$ann" | jq .
```
```json
{
  "fed_at": "2027-03-05T08:00:00.000Z",
  "status": "expected",
  "window": {
    "earliest": "2027-03-05T12:48:00.000Z",
    "likely": "2027-03-05T14:00:00.000Z",
    "latest": "2027-03-05T15:12:00.000Z",
    "temperature_c": 24,
    "cycles": 1
  },
  "peaked_at": null
}
```

If you'd rather mix at this time tomorrow, ask for a plan. It says to feed again at 03:00, six hours
before you mix. Just waiting doesn't fit, unless you stand the jar somewhere at 14 °C.

```sh
mix_at=$(jq -nr "$now + 24 * 3600 | todate")
curl -s "$url/plan?mix_at=$mix_at&temperature_c=24" -H "$ann" | jq .
```
```json
{
  "mix_at": "2027-03-06T09:00:00.000Z",
  "status": "fits",
  "options": [
    {
      "action": "feed",
      "at": "2027-03-06T03:00:00.000Z",
      "recipe": {
        "starter_g": 50,
        "flour_g": 50,
        "water_g": 50,
        "flour": "rye"
      },
      "window": {
        "earliest": "2027-03-06T07:48:00.000Z",
        "likely": "2027-03-06T09:00:00.000Z",
        "latest": "2027-03-06T10:12:00.000Z",
        "temperature_c": 24,
        "cycles": 1
      },
      "fits": true,
      "try_c": null
    },
    {
      "action": "wait",
      "at": null,
      "recipe": null,
      "window": {
        "earliest": "2027-03-05T12:48:00.000Z",
        "likely": "2027-03-05T14:00:00.000Z",
        "latest": "2027-03-05T15:12:00.000Z",
        "temperature_c": 24,
        "cycles": 1
      },
      "fits": false,
      "try_c": 14
    }
  ]
}
```

Stop the server with Ctrl-C. For your own starter, start it without `DATA=…`, so that the made-up
cycles aren't among yours.

## Baking with it

Have the sensor post at least every 15 minutes, with the height measured from the bottom of the jar.
Post each feeding, and each move to or from the refrigerator.

The service learns only from peaks that it has observed, and it confirms a peak only once the starter
has stayed down for an hour. So mix your dough by the forecast's window, and don't wait to be told that
it has peaked. Let the starter fall now and then, too. If you always feed it right at the top, you
teach the service nothing.

A forecast needs a few readings, and one observed peak after a similar feeding. Feedings are similar
if their flour has the same name, in any case, their flour to starter is within 25%, and their water
to flour is within 15%.

### The forecast

`GET /forecast` gives the `earliest`, `likely` and `latest` time of the peak, if the temperature holds.
With `?temperature_c=26`, it supposes that the jar is at that from now on, out of the refrigerator.

Its `status` is `expected` or `overdue` with a `window`, or `peaked` with `peaked_at`. Otherwise it
says why there's no window: `refrigerated`, `no_recent_readings`, `too_cold` below 10 °C, or `learning`.

### Planning a bake

`GET /plan` says when to feed and with which recipe, or when to take the jar out, so that the starter
peaks when you want to mix. It saves nothing, so post the move and any feeding when you make them.

| Value | What it is |
|-|-|
| `mix_at` | When you want to mix: after now, and at most 14 days ahead |
| `temperature_c` | Where the jar will stand |
| `free_from`, `free_until` | Optional. You can act between those, and between now and `mix_at`, ends included |
| `warm_up_minutes` | Optional. How long a jar gains no warmth after it's taken out: 0 to 240, by default 60 |
| `need_g` | Optional. How much ripe starter you want, counting what you'll keep back: whole grams, 10 to 10,000 |

A bad or missing value gets 400, and so does leaving no moment to act. A starter that was never fed
gets 404. In a URL, write a time zone's `+` as `%2B`.

The reply lists the options, best first. Each has one of these as its `action`:
- `wait` is offered if the jar is on the counter, and the forecast at that temperature is `expected`.
  It has that window, and a null `at`.
- `take_out` is offered if the jar is in the refrigerator, and that forecast's `likely` is still to
  come. Each of the forecast's times that's after now is later by the wait until `at`, and the warm-up.
- `feed` is offered for each of up to 10 recipes that have given an observed peak without rising in
  the refrigerator. Its window is the forecast's for such a feeding at `at`. If the jar is in the
  refrigerator, it's `take_out_and_feed`, which has no warm-up.

`at` puts `likely` on `mix_at`, or else is the nearest time when you can act. An option `fits` if
`mix_at` is inside its window, ends included. If it doesn't, `try_c` is the nearest whole degree from
10 to 32 at which it would, or null. Ask again with that temperature, since `at` may change too.

The plan's `status` is `fits` if any option does, `no_fit` if none does, or `learning` if there are
none. Below 10 °C it's `too_cold`, with no options.

### Sizing a recipe

With `need_g=330`, a recipe of 50, 50, 50 g becomes 110, 110, 110 g. Each part is multiplied by
`need_g`, divided by the sum of the three, and rounded up to a whole gram. So a recipe can grow or
shrink, and may make a gram or two more than you asked for. You can post it to `/feedings` just as it's
given. `wait` and `take_out` are offered whatever you need, so see for yourself how much is in the jar.

### Reading a cycle

`GET /cycles/:at` shows the cycle of the feeding at that time. It has a `start`, a `lag_end`, a `peak`,
a `collapse` and a `latest` point, and the rise is from `lag_end` to `peak`. A point's `warmth_hours`
is its accumulated warmth, as the hours that the same fermentation would take at 24 °C.

A `peak` has the height and rise of the highest point, and the time when the starter first came
within 1 mm of that. On a rounded top, that's some 20 minutes before the highest point.

A cycle's `outcome` is `open` until it has a peak, or `cut_short` if it was fed again first. With a
peak it's `observed`, unless the time is in doubt. Then it's the first that applies of `sensor_gap`,
`chilled_at_peak` and `stirred_at_peak`. Failing those, it's `temperature_fault` if the cycle has no
temperature from −20 to 60 °C, or had gained no warmth by its peak's time. The service learns only from
`observed` cycles.

`rose_in_fridge` is true if the starter gained 3 mm and 10% of its starting height in one stay that
began before its peak, or spent over an hour inside between the feeding and when its starting height
was taken. It doesn't change the outcome. Such a cycle needs less warmth afterward, so `/peak-times`
and `/trend` leave it out, and `/forecast` compares it only with others like it.

## Routes

| Route | What it does |
|-|-|
| `POST /readings` | Saves `{height_mm, temperature_c, at}` |
| `POST /readings/batch` | Saves `{readings: […]}`, each with its `at` |
| `POST /feedings` | Saves `{starter_g, flour_g, water_g, flour, at}`, in whole grams, and so begins a cycle |
| `POST /moves` | Saves `{to, at}`, where `to` is `"fridge"` or `"counter"` |
| `DELETE /feedings/:at`, `/moves/:at` | Takes back a mistake |
| `GET /readings`, `/moves`, `/cycles` | Lists them, newest first. It takes a `limit`, and the last reply's `next` as `?from=` for more |
| `GET /cycles/:at` | Shows that feeding's cycle, with its `stirs`, `outcome` and `rose_in_fridge` |
| `GET /forecast` | Says when the current cycle is likely to peak |
| `GET /plan` | Says how to have the starter peak at `mix_at` |
| `GET /peak-times` | Gives the observed hours to peak at each temperature |
| `GET /trend` | Says `livelier`, `steady`, `slower`, or still `learning` |

A sensor's token opens only the first two. `at` is an RFC 3339 time, and is now if it's left out.
The last two compare feedings like the latest, or like the one at `?like=TIME`.

An unknown name gets 400, with that name as the `field`, in a body or in the query of a route that
takes one. A caller who's refused for their token is refused for that first.

The server listens on `HOST`:`PORT` (127.0.0.1:8080), and keeps its data in the folder `DATA` (data/).
If it's called by a domain name, list that in `HOSTS`.

## How it reads a noisy jar

**Stirs.** When the posted heights lose at least 5% and 3 mm, at 0.5% a minute or faster, that's a stir,
whether it shows between two readings or over several. Height lost in a stir never counts toward a
fall, and a stir that leaves the starter down is listed once in `stirs`. A brief spike, up or down, is
no stir, and nor is the sensor's jitter.

**Spikes.** A brief spike is ignored. It's one reading, or up to 10 minutes of them, away from the usual
height, which is the median of the two hours around. One good reading between two spikes is enough to
keep them apart.

**Faulty temperatures.** A temperature above 60 °C or below −20 °C is taken for a fault, and counts as
the cycle's last one inside that range, or else its next. If the cycle has none, its own forecast
believes it, but nothing is learned from it. The reading is still listed as posted, and its height counts.

**A stay's gain** is the height on coming out of the refrigerator less the height on going in. The
height at a move is read from a straight line through the nearest 20 to 30 minutes of steady readings:
those inside if the sensor was heard there, or else those on the counter. That evens out jitter, and a
steady sensor's reading at the move stands as it is.

Readings are steady once they've gone 15 minutes with no jump, so a spike is passed over. Only one
reading in each 5 minutes is looked at. Inside the refrigerator, a jump is any step of 3 mm or more
from one to the next, up or down, and from a jittery sensor it takes up to 7 mm. On the counter it's
the same, except that a rise of under 2% a minute is no jump.

## Limits

The tests use made-up jars, and the thresholds haven't been tried on a real sensor.

### Forecasts and plans
- **A plan can't foresee what the jar will still gain in the refrigerator, so ask again nearer the
  day.** Nor can a forecast allow for a rise that a silent sensor hasn't yet reported. That shows only
  15 minutes after the sensor is heard again.
- A forecast says `peaked` with no warning when the peak's time is in doubt, and that time can be hours
  early. Only the cycle's `outcome` shows the doubt.
- A forecast or a plan believes any temperature that you give it. If you give 75 and mean Fahrenheit,
  you get the times for 32 °C.
- If the forecast's `earliest` has already come, `take_out` doesn't move it. So its window can be days
  long, and can fit while the jar is still cold.
- Once you've posted the move to the counter, the plan gives `wait`, which allows for no warm-up. Its
  window can then be earlier than `take_out` had said.
- Rounding for `need_g` can change a recipe's proportions, and an option's window is always for the
  recipe that it gives. If no feeding like that has an observed peak, the option is left out, and the
  reply doesn't say why. That happens at everyday sizes too, and asking for more can lose a recipe
  again: 5, 100, 100 g is offered for 41 g and for 64 g, but not for 42 to 63 g.

### Feedings and the refrigerator
- If you post a feeding early, and then refill the jar by just under a quarter, the refill can pass for
  the peak. The service then learns a time that's far too short.
- If you refill the jar only just before a stay in which the sensor is silent, its old height can be
  taken as the start. The cycle may then have no peak.
- If you stir the jar after a silent stay, and before its first reading outside, a rise in the
  refrigerator is hidden. The cycle is then learned as a quick one on the counter.
- **Where no steady reading falls at a move, the height is a guess.** If the starter rose faster on the
  counter than the line says, between the move and the nearest steady reading, the difference counts as
  gained inside. If it rose slower, as much of a real gain is missed.
- That guess is rougher if the sensor posts less often than every 5 minutes. A spike of under 30%, or
  any spike amid jitter, may then be taken for the starter's own rise. A stir within 15 minutes of a
  move may be taken for a spike.

### Stirs
A stir that's missed may be taken for a fall, and so make a peak that the service learns from.
- Heights alone can't tell a loss that's slower than a stir from a real fall. If the sensor posts every
  15 minutes, a stir has to lose 7.5% between two readings. It takes up to 15% if the one between is
  spoiled by a spike, such as your hand, or is lost. So one lost reading can turn a stir into an
  observed peak.
- Nor can they tell a stir from the end of a spike if the height was only just reached or seen: by one
  reading, or in the first 10 minutes after a feeding or a gap. Such a stir isn't listed, and that
  height is taken for a spike.
- A stir of up to two or three times the least can be missed if there's jitter, a spike or both beside
  it. That's likeliest on a steep rise, close to another stir, or within an hour of a feeding or a gap.
  So can a larger one, if spikes hide most of the readings since the gap.
- On a brisk rise, even a larger stir is missed now and then. Of made-up ones with a spike within 45
  minutes, about 1 in 30 isn't listed, and 1 in 500 makes a peak. With jitter of 1 mm alone, it's 1 in
  500 and 1 in 6,000, and nearly all of those are under four times the least.
- If you stir after the real peak but before it's confirmed, and the starter then rises higher, the
  second top is the observed peak. That can double the time that's learned.
- Jitter or a small spike can, rarely, pass for a stir, on a brisk fall or within an hour of a feeding
  or a gap. Jitter that itself spans 5% of the height can pass for a fall.

### Spikes and thermometers
- A spike of over 10 minutes may be taken as real, and so may spikes that fill half of two hours. So may
  a brief one just before a short silence, and it can then move the peak.
- Several small spikes close together, of about 10%, can look like jitter or like the starter's own rise
  or fall. They may then pass for a stir, or move the top. So may a burst that hides an hour of a
  jittery sensor's readings.
- If a spike hides a cycle's first readings, or the starter rises at over 20 mm an hour from the first
  minute, the starting height is that of a little later.
- From −20 to 60 °C, one brief spike of temperature is ignored. But two within half an hour, or a longer
  one, may be believed and move the window. **A thermometer that's stuck at a believable warm value,
  above 4 °C, is believed.**

### Sizes and memory
- A reading's height may be from 0 to 10,000 mm, and its temperature from −1,000 to 1,000 °C, ends
  included. Beyond that it gets 400, and so does its whole batch.
- A batch may have up to 5,000 readings, and a list's `limit` may be from 1 to 200.
- A temperature that you give to `/forecast` or `/plan` may be from −100 to 200 °C.
- All readings are kept in memory. Working out a cycle takes about 100 bytes more for each of its own,
  which is 300 MB for five weeks of one a second. To cap the total, set `STET_MEMORY`, as in `2G`.

## What's proved, and what's tested

`stet prove` proves the rules in the next five lists for every input, and `stet test --scripts` runs
the tests. What's said of saved entries trusts the store. The "curve" is a cycle's readings once
they've been smoothed. NOTES.md has the rules that must always hold, and the finer thresholds.

### Proved of cycles
- A cycle runs from one saved feeding to the next, so no moment is in two. It's worked out from all
  of the saved readings of that time and no others, and the jar is where the last move put it.
- Temperatures outside −20 to 60 °C are replaced by ones inside, if the cycle has any. That changes
  no time or height. Which one stands in is only tested.
- The starting height is the curve's lowest point in the first hour since the jar was refilled, by
  NOTES.md's rule, or else its first point. Rise is the percentage above that, to within one.
- Brief spikes never take the curve 7 mm or more outside the range of the cycle's other readings. If
  every spike is at least that far out, the curve stays inside the range. Both need mostly good
  readings in most 5-minute slots of any two hours, or of a shorter time between gaps. That spikes make
  no peak inside the range is only tested.

### Proved of peaks
- A cycle has a peak only if its curve rose by a fifth, and then stayed at least 5% and 3 mm down for
  an hour. The top is the highest point until then, and the peak is timed at the first point within
  1 mm of it.
- That fall has no silence of over an hour, no stir that was found, and no step of the curve that
  loses 5% and 3 mm at 0.5% a minute.
- A cycle gives a time to peak only if its peak was confirmed before the next feeding, and no stir
  was found between the peak and its confirmation.
- The jar also has to be out of the refrigerator from the last part of the rise until the peak is
  confirmed. That part begins at least 5% and 3 mm below the top, or else at the start. Adding up the
  time in the refrigerator is only tested.
- A cycle is `observed`, and so learned from, only if one of its readings has a temperature from −20
  to 60 °C, and it had some warmth at its peak's time. Adding up that warmth is only tested.

### Proved of forecasts
- A forecast goes by the last 20 observed peaks of similar feedings, or all of them if there are
  fewer. It takes only those whose `rose_in_fridge` is the same as the current cycle's. With no such
  peaks, there's no window.
- A window's likely warmth is what one of those peaks needed. So is each end, unless NOTES.md's margin
  is wider.
- A forecast says `peaked` just when there's a confirmed peak, and gives that peak's time.

### Proved of plans
- A plan never has you act before now, after you mix, or when you're not free. It's refused for its
  times just when mixing isn't in the next 14 days, or they leave no moment to act.
- An option fits just when the mixing time is inside its window. Its `likely` misses that time only if
  it's to wait, or you can't act any nearer. Those that fit come first, and then the nearest.
- Given the forecast, a plan offers `wait` or `take_out` just when "Planning a bake" says. Its window is
  the forecast's, moved only by the wait and the warm-up.
- From 10 °C up, a known recipe is offered just when feedings like it have an observed peak that
  didn't rise in the refrigerator. Its window is the forecast's for that feeding, on the counter.
  With `need_g`, that goes by the resized recipe, so a known one can be left out.
- A resized recipe has its flour's name, and each part's share of `need_g`, rounded up. It makes at
  least that much and at most 2 g more, and each part is a weight that a feeding allows. Without
  `need_g`, no recipe is changed.

### Proved of saved entries
- A batch that's accepted has saved every reading.
- No route changes or removes a saved reading, or overwrites a feeding or a move. Only a caller who's
  signed in as a member deletes one. These rules are also checked at each write.

### Only tested
- Finding stirs, and telling them from jitter and spikes, is only tested. "Limits" says when one is
  missed.
- Only tests show that the curve follows the readings and is in order, that real peaks are found, and
  that it takes a larger fall in the refrigerator. The same goes for the lag, the collapse, warmth,
  `rose_in_fridge`, `sensor_gap`, `chilled_at_peak`, and which doubt an outcome names.
- For a forecast, only tests show when there's a window, whether it's `expected` or `overdue`, which 7
  peaks it uses, and how their warmth becomes times.
- Peak times and the trend are only tested, including that they leave out rises in the refrigerator.
- For a plan, only tests show which recipes are known, that none is listed twice, the order of ties,
  `try_c` and `status`, and that a resized recipe can be posted as a feeding.
- The rest of the server is only tested. That covers telling a member's token from a sensor's, who may
  call what apart from deleting, reading a request, which feeding a route asks about, what the replies
  hold, and surviving a crash.
