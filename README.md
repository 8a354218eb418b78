# Sourdough Starter Rise Log

An HTTP service for one household's sourdough starter. A jar sensor posts height and temperature,
and members post feedings and refrigerator moves. It finds each feeding's lag, rise, peak and
collapse, tells you when the next peak is likely, plans backward from your mixing time, and shows
whether the starter is getting livelier.

## A first forecast and plan

Build the server, and start it with no data. Each member and each sensor has a token. For real use,
choose your own random ones, of 16 characters or more.

```sh
stet build
export MEMBER_TOKENS=ann:ann-example-token,bo:bo-example-token
export SENSOR_TOKENS=jar:jar-example-token
DATA=$(mktemp -d) tmp/main
```

The service has to see one peak before it can forecast the next, so this example makes up a day's
history. Paste the following into another terminal. It needs `jq`, and `curl` 7.82 or later.

```sh
url=127.0.0.1:8080
ann='Authorization: Bearer ann-example-token'
jar='Authorization: Bearer jar-example-token'
now=$(date +%s)

feed() {
  jq -n "{at: ($now - $1 * 60 | todate), starter_g: 50, flour_g: 50, water_g: 50, flour: \"rye\"}" |
    curl -s $url/feedings -H "$ann" --json @- | jq -c .
  jq -n "{readings: [range(0; $2 + 1; 5) | {
    at: ($now + (. - $1) * 60 | todate),
    height_mm: ([50, ([20 + . / 4, 110, 152 - . / 10] | min)] | max),
    temperature_c: 24
  }]}" | curl -s $url/readings/batch -H "$jar" --json @- | jq -c .
}
```

`feed A B` posts a feeding A minutes ago, and then the sensor's readings for its first B minutes. The
made-up starter rests at 50 mm for two hours, reaches 110 mm after six, and then sinks back. Post one
whole cycle, and a second feeding an hour ago. The replies here are for 09:00 UTC on 5 March 2027, and
yours will be shifted to your own time.

```sh
feed 1085 1020
feed 60 60
```
```json
{"at":"2027-03-04T14:55:00.000Z","by":"ann","starter_g":50,"flour_g":50,"water_g":50,"flour":"rye"}
{"saved":205,"repeated":0}
{"at":"2027-03-05T08:00:00.000Z","by":"ann","starter_g":50,"flour_g":50,"water_g":50,"flour":"rye"}
{"saved":13,"repeated":0}
```

Now ask when it will peak. The window runs from 12:48 to 15:12, and the best time to mix is 14:00.

```sh
curl -s $url/forecast -H "$ann" | jq .
```
```json
{
  "fed_at": "2027-03-05T08:00:00.000Z",
  "status": "expected",
  "window": {
    "earliest": "2027-03-05T12:48:00.000Z",
    "likely": "2027-03-05T14:00:00.000Z",
    "latest": "2027-03-05T15:12:00.000Z",
    "temperature_c": 24,
    "cycles": 1
  },
  "peaked_at": null
}
```

If you'd rather mix at this time tomorrow, ask for a plan. It says to feed again at 03:00, six hours
before you mix. Just waiting doesn't fit, unless you stand the jar somewhere at 14 °C.

```sh
mix_at=$(jq -nr "$now + 24 * 3600 | todate")
curl -s "$url/plan?mix_at=$mix_at&temperature_c=24" -H "$ann" | jq .
```
```json
{
  "mix_at": "2027-03-06T09:00:00.000Z",
  "status": "fits",
  "options": [
    {
      "action": "feed",
      "at": "2027-03-06T03:00:00.000Z",
      "recipe": {
        "starter_g": 50,
        "flour_g": 50,
        "water_g": 50,
        "flour": "rye"
      },
      "window": {
        "earliest": "2027-03-06T07:48:00.000Z",
        "likely": "2027-03-06T09:00:00.000Z",
        "latest": "2027-03-06T10:12:00.000Z",
        "temperature_c": 24,
        "cycles": 1
      },
      "fits": true,
      "try_c": null
    },
    {
      "action": "wait",
      "at": null,
      "recipe": null,
      "window": {
        "earliest": "2027-03-05T12:48:00.000Z",
        "likely": "2027-03-05T14:00:00.000Z",
        "latest": "2027-03-05T15:12:00.000Z",
        "temperature_c": 24,
        "cycles": 1
      },
      "fits": false,
      "try_c": 14
    }
  ]
}
```

Stop the server with Ctrl-C. For your own starter, start it without `DATA=…`, so that the made-up
cycles aren't among yours.

Height is measured from the bottom of the jar. Have the sensor post at least every 15 minutes. A
forecast needs a few readings, and one observed peak after a similar feeding.

It listens on `HOST`:`PORT` (127.0.0.1:8080), and keeps its data in the folder `DATA` (data/). If
it's called by a domain name, list that in `HOSTS`.

A reading's height may be from 0 to 10,000 mm, and its temperature from −1,000 to 1,000 °C, ends
included. Beyond that it gets 400, and so does its whole batch. A temperature that you give to
`/forecast` or `/plan` may be from −100 to 200 °C.

All readings are kept in memory, and working out a cycle takes about 100 bytes more for each of its
own, which is 300 MB for five weeks of one a second. To cap the total, set `STET_MEMORY`, as in
`2G`.

## Routes

| Route | What it does |
|-|-|
| `POST /readings` | Saves `{height_mm, temperature_c, at}` |
| `POST /readings/batch` | Saves `{readings: […]}`, up to 5,000, each with its `at` |
| `POST /feedings` | Saves `{starter_g, flour_g, water_g, flour, at}`, in whole grams, and so begins a cycle |
| `POST /moves` | Saves `{to, at}`, where `to` is `"fridge"` or `"counter"` |
| `DELETE /feedings/:at`, `/moves/:at` | Takes back a mistake |
| `GET /readings`, `/moves`, `/cycles` | Lists them, newest first. Pass `next` as `?from=` for more, and a `limit` of up to 200 |
| `GET /cycles/:at` | That feeding's `start`, `lag_end`, `peak`, `collapse`, `latest` point, `stirs`, `outcome` and `rose_in_fridge`. The rise is from `lag_end` to `peak` |
| `GET /forecast` | The `earliest`, `likely` and `latest` time of the peak, if the temperature holds. With `?temperature_c=26`, if the jar is at that from now on, out of the refrigerator |
| `GET /plan` | When to feed, with which recipe, or when to take the jar out, to have it peak at `mix_at`. See below |
| `GET /peak-times` | The observed hours to peak at each temperature |
| `GET /trend` | `livelier`, `steady`, `slower`, or still `learning` |

An unknown name gets 400, with that name as the `field`, in a body or in the query of a route that
takes one. A caller who's refused for their token is refused for that first.

A sensor's token opens only the first two. `at` is an RFC 3339 time, and is now if it's left out.
The last two compare feedings like the latest, or like the one at `?like=TIME`. `warmth_hours` is
accumulated warmth, as the hours that the same fermentation would take at 24 °C.

A `peak` has the height and rise of the highest point, and the time when the starter first came
within 1 mm of that. On a rounded top, that's some 20 minutes before the highest point.

A cycle's `outcome` is `open` until it has a peak, or `cut_short` if it was fed again first. With a
peak it's `observed`, unless the time is in doubt: `stirred_at_peak`, `chilled_at_peak` or
`sensor_gap`. Failing those, it's `temperature_fault` if the cycle has no temperature from −20 to
60 °C, or had gained no warmth by its peak's time. The service learns only from `observed` cycles.

`rose_in_fridge` is true if the starter gained 3 mm and 10% in one stay that began before its peak,
or spent over an hour inside before its starting height was taken. It doesn't change the outcome. Such
a cycle needs less warmth afterward, so `/peak-times` and `/trend` leave it out, and `/forecast`
compares it only with others like it. A forecast can't allow for a rise that a silent sensor hasn't
yet reported.

A forecast's `status` is `expected` or `overdue` with a `window`, or `peaked` with `peaked_at`.
Otherwise it says why there's no window: `refrigerated`, `no_recent_readings`, `too_cold` or
`learning`. A peak is confirmed well over an hour afterward, so mix your dough by the window.
NOTES.md has the thresholds.

## Planning a bake

`GET /plan` saves nothing. It takes:

| Value | What it is |
|-|-|
| `mix_at` | When you want to mix: after now, and at most 14 days ahead |
| `temperature_c` | Where the jar will stand |
| `free_from`, `free_until` | Optional. You can act between those, and between now and `mix_at`, ends included |
| `warm_up_minutes` | Optional. How long a jar gains no warmth after it's taken out: 0 to 240, by default 60 |
| `need_g` | Optional. How much ripe starter you want, counting what you'll keep back: whole grams, 10 to 10,000 |

A bad or missing value gets 400, and so does leaving no moment to act. A starter that was never fed
gets 404. In a URL, write a time zone's `+` as `%2B`.

The reply is `{mix_at, status, options}`, as in the example, and the best option comes first. A plan
only advises, so post the move and any feeding when you make them.

**A plan can't foresee what the jar will still gain in the refrigerator, so ask again nearer the day.**

- `wait` is offered if the jar is on the counter, and the forecast at that temperature is `expected`.
  It has that window, and a null `at`.
- `take_out` is offered if the jar is in the refrigerator, and that forecast's `likely` is still to
  come. Its window is later by the wait until `at`, and the warm-up.
- `feed` is offered for each of up to 10 recipes that have given an observed peak without rising in
  the refrigerator. Its window is the forecast's for such a feeding at `at`. If the jar is in the
  refrigerator, it's `take_out_and_feed`, which has no warm-up.

`at` puts `likely` on `mix_at`, or else is the nearest time when you can act. An option `fits` if
`mix_at` is inside its window, ends included. If it doesn't, `try_c` is the nearest whole degree from
10 to 32 at which it would, or null. Ask again with that temperature, since `at` may change too.

`status` is `fits` if any option does, `no_fit` if none does, or `learning` if there are none. Below
10 °C it's `too_cold`, with no options.

Two things about the refrigerator are meant to be as they are:
- `take_out` can fit while the jar is still cold. If the forecast's `earliest` has already come, it
  isn't moved, so the window can include a mixing time before the warm-up is over.
- Once you've posted the move to the counter, the plan gives `wait`, which allows for no warm-up. Its
  window can then be earlier than `take_out` had said.

### Sizing a recipe

With `need_g=330`, a recipe of 50, 50, 50 g becomes 110, 110, 110 g, and is fed at the same time.
Each part is multiplied by `need_g`, divided by the sum of the three, and rounded up
to a whole gram. So a recipe can grow or shrink, and may make a gram or two more than you asked for.
You can post it to `/feedings` just as it's given. `wait` and `take_out` are offered whatever you
need, so see for yourself how much is in the jar.

Rounding can change a recipe's proportions, most of all if a part is only a few grams. For 12 g,
10, 50, 50 becomes 2, 6, 6, which isn't a similar feeding. An option's window is always for the recipe
that it gives, so it can change with `need_g`. If no feeding like that recipe has an observed peak,
the option is left out, and the plan may be `learning`. Asking for more usually brings it back.

## A stay's gain

A stay's gain is the height on coming out less the height on going in. The height at a move is read
from a straight line through the nearest 20 to 30 minutes of steady readings: those inside the
refrigerator if the sensor was heard there, or else those on the counter. That evens out jitter, and
a steady sensor's reading at the move stands as it is. Readings are steady once they've gone 15
minutes with no jump, which on the counter is a drop, or a rise of 2% a minute. So a spike is passed
over, and a rise that the sensor was silent for shows only 15 minutes after it's heard again.

**Where no steady reading falls at a move, the height is a guess.** If the starter rose faster on the
counter than the line says, between the move and the nearest steady reading, the difference counts as
gained inside. If it rose slower, as much of a real gain is missed. The guess is rougher if the sensor
posts less often than every 5 minutes: a spike of under 30%, or any spike amid jitter, may then be
taken for the starter's own rise. A stir within 15 minutes of a move may be taken for a spike.

## Spikes

A brief spike is one reading, or up to 10 minutes of them, away from the usual height, which is the
median of the two hours around. One good reading between two spikes is enough to keep them apart. A
longer spike may be taken as real, and so may spikes that fill half of those two hours.

Several small spikes close together, of about 10%, can look like jitter or like the starter's own
rise or fall. They may then pass for a stir, or move the top. So may a burst that hides an hour of a
jittery sensor's readings. If a spike hides a cycle's first readings, or the starter rises at over
20 mm an hour from the first minute, the starting height is that of a little later.

A temperature above 60 °C or below −20 °C is taken for a fault, and counts as the cycle's last one
inside that range, or else its next. If the cycle has none, its own forecast believes it, but nothing
is learned from it. The reading is still listed as posted, and its height counts. Inside the range, one
brief spike of temperature is ignored, but two within half an hour, or a longer one, may be believed and
move the window. **A thermometer that's stuck at a believable warm value, above 4 °C, is still
believed.**

## Stirs

When the posted heights lose at least 5% and 3 mm, at 0.5% a minute or faster, that's a stir, whether
it shows between two readings or over several. Height lost in a stir never counts toward a fall, and
a stir that leaves the starter down is listed once in `stirs`. A brief spike, up or down, is no stir,
and nor is the sensor's jitter.

Heights alone can't tell a slower loss from a real fall, so that may be taken as one. If the sensor
posts every 15 minutes, a stir has to lose 7.5% between two readings, or up to 15% if a spike, such
as your hand, spoils the one between. Nor can they tell a stir from the end of a spike if the height
was only just reached or seen: by one reading, or in the first 10 minutes after a feeding or a gap.
Such a stir isn't listed, and that height is taken for a spike.

Noise blurs the rule at its edge. A stir of up to two or three times the least can be missed if
there's jitter, a spike or both beside it, most of all on a steep rise, close to another stir, or
within an hour of a feeding or a gap, and may then be taken for a fall. So can a larger one, if
spikes hide most of the readings since the gap. Jitter or a small spike can, rarely, pass for a
stir, on a brisk fall or in that first hour. Jitter that itself spans 5% of the height can pass for
a fall.

On a brisk rise, even a larger stir is missed now and then, since a spike can hide the last of the
rise. Of made-up ones with a spike within 45 minutes, about 1 in 30 isn't listed, and 1 in 500 makes
a peak. With jitter of 1 mm alone, it's 1 in 500 and 1 in 6,000, nearly all under four times the least.

## What's proved, and what's tested

These are proved for every input. What's said of saved entries trusts the store. The "curve" is a
cycle's readings once they've been smoothed.

Cycles
- A cycle runs from one saved feeding to the next, so no moment is in two. It's worked out from all
  of the saved readings of that time and no others, and the jar is where the last move put it.
- Temperatures outside −20 to 60 °C are replaced by ones inside, if the cycle has any. That changes
  no time or height. Which one stands in is only tested.
- The starting height is the curve's lowest point in the first hour since the jar was refilled, by
  NOTES.md's rule, or else its first point. Rise is the percentage above that, to within one.
- Brief spikes never take the curve 7 mm or more outside the range of the cycle's other readings. If
  every spike is at least that far out, the curve stays inside the range. Both need mostly good
  readings in most 5-minute slots of any two hours, or of a shorter time between gaps. That spikes make
  no peak inside the range is only tested.

Peaks
- A cycle has a peak only if its curve rose by a fifth, and then stayed at least 5% and 3 mm down for
  an hour. The top is the highest point until then, and the peak is timed at the first point within
  1 mm of it.
- That fall has no silence of over an hour, no stir that was found, and no step of the curve that
  loses 5% and 3 mm at 0.5% a minute.
- A cycle gives a time to peak only if its peak was confirmed before the next feeding, and no stir
  was found between the peak and its confirmation.
- The jar also has to be out of the refrigerator from the last part of the rise until the peak is
  confirmed. That part begins at least 5% and 3 mm below the top, or else at the start. Adding up the
  time in the refrigerator is only tested.
- A cycle is `observed`, and so learned from, only if one of its readings has a temperature from −20
  to 60 °C, and it had some warmth at its peak's time. Adding up that warmth is only tested.

Finding stirs isn't proved. One that's missed can still make a peak that the service learns from,
and "Stirs" says when.

Forecasts
- A forecast goes by the last 20 observed peaks of similar feedings, or all of them if there are
  fewer. It takes only those whose `rose_in_fridge` is the same as the current cycle's. With no such
  peaks, there's no window.
- A window's likely warmth is what one of those peaks needed. So is each end, unless NOTES.md's margin
  is wider.
- A forecast says `peaked` just when there's a confirmed peak, and gives that peak's time.

Plans
- A plan never has you act before now, after you mix, or when you're not free. It's refused for its
  times just when mixing isn't in the next 14 days, or they leave no moment to act.
- An option fits just when the mixing time is inside its window. Its `likely` misses that time only if
  it's to wait, or you can't act any nearer. Those that fit come first, and then the nearest.
- Given the forecast, a plan offers `wait` or `take_out` just when "Planning a bake" says. Its window is
  the forecast's, moved only by the wait and the warm-up.
- From 10 °C up, a known recipe is offered just when feedings like it have an observed peak that
  didn't rise in the refrigerator. Its window is the forecast's for that feeding, on the counter.
  With `need_g`, that goes by the resized recipe, so a known one can be left out.
- A resized recipe has its flour's name, and each part's share of `need_g`, rounded up. It makes at
  least that much and at most 2 g more, and each part is a weight that a feeding allows. Without
  `need_g`, no recipe is changed.

Saved entries
- A batch that's accepted has saved every reading.
- No route changes or removes a saved reading, or overwrites a feeding or a move. Only a caller who's
  signed in as a member deletes one. These rules are also checked at each write.

Only tested:
- Cycles: finding stirs and telling them from jitter and spikes, that the curve follows the readings
  and is in order, that real peaks are found, the larger fall that it takes in the refrigerator, the
  lag, the collapse, `sensor_gap`, `chilled_at_peak`, which doubt an outcome names, `rose_in_fridge`
  and warmth.
- Forecasts: when there's a window, whether it's `expected` or `overdue`, which 7 peaks it uses, and
  turning their warmth into times.
- Peak times and the trend, including that they leave out rises in the refrigerator.
- Plans: which recipes are known, that none is listed twice, the order of ties, `try_c`, `status`, and
  posting a resized recipe as a feeding.
- The server: telling a member's token from a sensor's, who may call what apart from deleting,
  reading a request, which feeding a route asks about, what the replies hold, and surviving a crash.

The tests use made-up jars, and the thresholds haven't been tried on a real sensor.
