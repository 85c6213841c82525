# Heat on Seaweed Plots

An HTTP service that separates underwater from exposed logger readings on tidal seaweed farms, and compares the heat that plots endured. A field officer uploads a tide table and each plot's temperatures. Growers read hours of hot water and exposure for each planting, and see which plots stayed coolest.

## Running it

    stet build
    tmp/main

It listens on `HOST` and `PORT` (127.0.0.1 and 8080), and keeps its data in the folder `DATA` (data/).

**Keep it on a trusted network.** Anyone who can reach the server can join and use up its memory. The quotas don't prevent that, since one account's 20 full farms take about 5 GB.

This loads the made-up files in sample/, and reads the results:

```sh
api=http://127.0.0.1:8080
field() { sed -E "s/.*\"$1\":\"([^\"]*)\".*/\1/"; }
token=$(curl -s $api/join --json '{"name":"asha","password":"a long password"}' | field token)
call() { curl -s -w '\n' -H "Authorization: Bearer $token" "$@"; }
upload() { call -H 'Content-Type: text/csv' --data-binary "@$1" "$2"; }

farm=$api/farms/$(call $api/farms --json '{"name":"Paje"}' | field id)
upload sample/tides.csv $farm/tides
for name in channel flat; do
  plot=$farm/plots/$(call $farm/plots --json "{\"name\":\"$name\"}" | field id)
  upload sample/$name.csv $plot/readings
done
call $plot/plantings --json '{"name":"Spinosum","planted_on":"2026-03-01","harvested_on":"2026-04-14"}'

call $plot/depth
call "$plot/drying?from=2026-03-04&to=2026-03-04"
call $plot/plantings
call "$farm/comparison?from=2026-03-01&to=2026-03-07"
```

## Routes

Anyone may join and found a farm, and is then its officer. The people whom its officers add can read all of it, and only its officers can change it.

| Route | What it does |
|-|-|
| `POST /join`, `/login`, `/logout` | The first two take `name` and `password`, and return a `token` |
| `GET`, `POST /farms` | Lists your farms (pass `next` back as `cursor`), or founds one with a `name` |
| **Under `/farms/:farm`** | |
| `GET`, `POST /people`; `DELETE /people/:id` | Gives the account with that `name` the `role` of `grower` or `officer`, or takes it away |
| `POST /tides` | Takes a CSV of high and low waters, with the columns `time` and `height_m` |
| `GET /tides?from=&to=`; `DELETE /tides` | Shows the tide table, or clears all of it |
| `GET`, `POST /plots`; `DELETE /plots/:plot` | A plot has a `name`. Its readings, remembered stretches, sightings and plantings are deleted with it |
| `GET /comparison?from=&to=` | Ranks all the plots, or those chosen by `&plot=ID&plot=ID`, over up to 366 days |
| **Under `/farms/:farm/plots/:plot`** | |
| `POST /readings` | Takes a CSV with the columns `time` and `temperature_c`, logged every 1 to 60 minutes, and best every 30 or faster. The reply's `added`, `already_saved` and `left_out` add up to the file's distinct readings |
| `GET /readings?from=&to=` | Each reading and its verdict, for up to 31 days |
| `DELETE /readings?from=&until=` | Removes the readings taken from one time up to, but not at, another. The plot remembers that stretch, even if nothing was in it, and later uploads leave it out |
| `POST /readings/move` | Takes `to_plot`, `from` and `until`, and moves the readings of that stretch to another of the farm's plots, where they're merged as a file's are. This plot remembers the stretch, as if it were removed. The reply has `moved`, and how many of those were `already_saved` there |
| `GET /removals` | The remembered stretches, earliest first, each with `from`, `until` and `minutes`. Those that touch or overlap become one |
| `DELETE /removals?from=&until=` | Forgets just those minutes, which may split a stretch. It restores nothing until a file is uploaded |
| `POST /sightings` | Records that the water left the logger at `left_at` and came back at `returned_at`, 30 minutes to 6 hours later, and returns an `id`. It gets 409 if it shares a minute with another of the plot's, or would be its 101st |
| `GET /sightings`; `DELETE /sightings/:id` | Lists them, earliest first, each with `id`, `left_at`, `returned_at`, `delay_minutes` and `height_m`, or deletes one. Removing readings leaves them alone |
| `GET /depth` | The `finding` (`dries`, `stays_wet` or `unknown`), the height on the tide table's scale, and the depth below mean sea level. It always has `tide_delay_minutes` and `disputed` |
| `GET /drying?from=&to=` | When the plot is dry on its own tide, past or future, for up to 366 days. `dry` is null unless the finding is `dries` |
| `GET /plantings` | Each planting's hours and water temperatures |
| `POST /plantings`; `PUT`, `DELETE /plantings/:id` | A planting has a `name`, `planted_on` and, once it's over, `harvested_on` |

**Deleting the tide table, a plot, a planting, a sighting or a person takes the whole thing,** and can't be undone. So it gets 400, and changes nothing, if its address has any query parameter, or its body may hold a date.

`from` and `to` are dates, and both days are included. Dates and times, such as `2026-03-01T06:10`, are East Africa Time, unless a time is in RFC 3339 form with its own offset. Replies, including refusals, write a time as `2026-03-01T06:10:00+03:00`. Water is hot above 30 °C, and plantings and comparisons take `hot_above_c` for another limit.

In a report, `submerged`, `exposed`, `uncertain` and `unlogged` add up to the whole period. `hot_water` is part of `submerged`. `uncertain_and_hot` is part of `uncertain`, and is how much hot water may have gone uncounted.

A comparison ranks plots by the fewest minutes that may have been hot water: `hot_water` plus `uncertain_and_hot`, over the time that they share. A tie goes to less `hot_water`, and then to the lower `mean_water_c`. Plots that are equal on all three share a rank. **This can be hard on a plot whose uncertain heat was really air.** Hours that were judged `exposed` don't count against a plot.

## How it decides

A logger's temperature jumps as it leaves the water and as it goes back in. Unless it has a usable [sighting](#sightings), the tide height at which most of those swings happen is the plot's height, give or take 10 cm or more. A reading is **submerged** if the tide stayed above that band, and **exposed** if it stayed below. It's **uncertain** if the tide was in the band or isn't in the table, or if the swings on that tide contradict the table. A plot that can't be located, and has no sighting, counts as submerged on tides with no swing, down to the lowest daytime low waters that it passed with no swing.

**A few odd readings don't show that a plot dries.** Its swings are checked against the low waters that should have dried it: those from 09:00 to 17:00, with 11 hours of their tide logged, that are below its `height_m`. If over half of those were calm, it isn't located, and may stay wet. Otherwise, if under a quarter had a swing on the ebb, it's `unknown`. For that count alone, 0.5 °C is taken off the difference between two readings that are both whole or half degrees, since rounding can make slow warming look sudden. These rules have limits:

- **A logger that's lifted out often can still be taken to dry,** as when a pool's is checked on a quarter of those ebbs. In a short record, two visits can be that many. So check a logger under water, or remove the readings from each visit.
- **A plot that dries in mild air may be `unknown` until it has a sighting,** since its logger seldom swings as the water leaves. That happens more often with half degrees, and rounding to whole degrees can still pass for swings. So **use loggers that read to 0.1 °C or finer.**

**Set loggers to read every 30 minutes or faster.** A slower logger can pass into mild air with no swing, so it can't show that a plot stays wet. That takes three calm daytime low waters that were closely logged, each with 11 hours of its tide logged by readings that stand for 30 minutes or less, including the minute of low water itself. Any other tide with no swing counts neither way, and one with a swing counts against. A plot that isn't located and lacks this evidence is `unknown`: its minutes are uncertain and it has no rank, even if it really lies deep. Files logged every 31 to 60 minutes are still accepted and can locate a plot, and once faster readings show that a plot stays wet, its slower ones are judged by that finding.

A logger in a thick housing swings more gently, so set it to every 10 minutes or faster.

**Check each logger's clock.** A wrong clock can swap air and water on a plot that's near or above mean sea level, as when it's six hours out on Swahili time.

A logger that's left on a boat or indoors has no more swings, and from the next high water it can pass for one under water. So **remove the readings from before it was set out and after it was collected.** They stay out, even if a later file repeats them, so end the stretch by the time that a logger is set out again. A removal takes every reading in its stretch, so start it after any that the plot has from an earlier logger.

**If a logger is carried to another place,** give that place a plot of its own, since a plot has one height. If you've already uploaded a download that covers both, move the later readings there. That doesn't need the file:

```sh
pool=$(call $farm/plots --json '{"name":"pool"}' | field id)
call $plot/readings/move --json '{"to_plot":"'$pool'","from":"2026-03-03T00:00","until":"2026-03-04T00:00"}'
```

- **Each plot is then judged from the readings that it holds.** Sightings and plantings stay where they are.
- **Remove the boat ride first,** or start the move after it and remove it then.
- **The first plot leaves that stretch out of later uploads,** so end it by the time that another logger is set out there.
- **A move gets 409, and changes neither plot,** if the readings contradict or interleave with the other plot's, either plot would pass a quota, or one of the readings was taken in a stretch that the other plot remembers.

**To give the other plot a download that covers both places,** upload it to a spare plot, move the readings from the logger's arrival onward, and delete the spare. The other plot keeps all that it had:

```sh
spare=$farm/plots/$(call $farm/plots --json '{"name":"spare"}' | field id)
upload sample/flat.csv $spare/readings
call $spare/readings/move --json '{"to_plot":"'$pool'","from":"2026-03-03T00:00","until":"2100-01-01T00:00"}'
call -X DELETE $spare
```

- **Before that move, remove from the spare** any later boat ride, and any stretch since the arrival that the other plot remembers, which would get the move a 409.
- **Don't remove the time before the arrival from the other plot.** That deletes any readings that it has from an earlier logger, and leaves them out of later uploads. If you've done so, forget that stretch, and upload the earlier logger's file again.
- **Don't upload the whole download straight to the other plot.** It would get 409, or save the first place's readings there.

**To undo a move,** forget the stretch on the first plot, and move the readings back. The other plot then remembers the stretch, and would leave it out of its own logger's files, so forget it there too:

```sh
moved='from=2026-03-03T00:00&until=2026-03-04T00:00'
call -X DELETE "$plot/removals?$moved"
call $farm/plots/$pool/readings/move --json '{"to_plot":"'${plot##*/}'","from":"2026-03-03T00:00","until":"2026-03-04T00:00"}'
call -X DELETE "$farm/plots/$pool/removals?$moved"
```

**Moving back takes all of the other plot's readings in that stretch, including any of its own.** If it had some, you need both loggers' files: remove the stretch from the other plot, forget it on both, and upload each plot's own file again. Either way, forgetting a stretch forgets any boat ride in it, so note those from `GET /removals` first, and remove them again.

**To replace a wrong file,** remove its readings, forget that stretch, and then upload the right one. Without the second step, the new readings in that stretch are `left_out` too.

```sh
wrong='from=2026-03-01T00:00&until=2026-03-08T00:00'
call -X DELETE "$plot/readings?$wrong"
call -X DELETE "$plot/removals?$wrong"
upload sample/flat.csv $plot/readings
```

**That removes any other file's readings from those days too,** so keep the stretch to the wrong file's times, or upload the others again. It also forgets any boat ride that was cut out of those days, and any stretch that was moved, so note them from `GET /removals` first, and remove them again.

## Sightings

A lagoon's tide can run later than the port's table. **A plot without a sighting is assumed to follow the table on time, so air can pass for water.** A sighting also locates a plot whose logger is too slow to show swings.

**To take one,** be at the plot as the tide falls, best on a day with little wind. Note the time when the water leaves the logger itself, and the time when it covers it again. Use a clock that you know is right, and leave the logger where it is. Then record both:

```sh
call $plot/sightings --json '{"left_at":"2026-03-02T09:40","returned_at":"2026-03-02T12:20"}'
call $plot/sightings
call $plot/depth
```

- **What one says.** Its delay is the minutes from the table's low water to its middle. Its height is where the table's tide stood at its two times, once they're moved back by that delay. Both are worked out afresh from the farm's table. It's unusable, and both are null, if the delay isn't from -60 to 120, the table doesn't cover it, or the height is above mean sea level.
- **The plot's own tide** is the table, later by the median delay of its usable sightings. Verdicts, swings, drying times and `minutes_without_tides` all use that. Readings keep their times.
- **The finding.** With a usable sighting the plot `dries`, in a band from 10 cm below the lowest such height to 10 cm above the highest. So one mistaken sighting widens the band until it's deleted.
- **Any sighting,** even an unusable one, makes a reading that shares a minute with it uncertain, if it would have been submerged. It also turns a finding of `stays_wet` into `unknown`.

The logger can contradict the officer. If it has four swings or more, taking the highest on each ebb and each flood, and over half lie wholly more than 25 cm outside the band, the plot is `disputed` and its finding is `unknown`. Check the logger's clock and the sighting's times.

**Not every wrong clock is disputed.** On the simulated shore, one that was 12 hours out wasn't, and nor was an hourly logger's that was an hour out. A logger with fewer than four swings never is. Its readings are then judged at the wrong times, so air can pass for water.

## What's proved and what's tested

**It isn't proved that a logger really was in water or in air.** Each reading gets a *verdict*: submerged, exposed or uncertain. The proofs show that figures and ranks follow from those verdicts, so a wrong verdict can still give a wrong figure or rank.

A minute is *logged* if a reading stands for it. A reading can stand for up to an hour, so it may reach past the time that its logger stopped, or into a removed stretch.

These are proved, for calls that finish. The proofs trust the libraries for sign-in, storage and JSON.

| What's proved | What's only tested |
|-|-|
| **Uploads.** Each time and temperature read from a file becomes a reading, and no others do. A file has no gap where its logger kept a steady pace. The part that's outside the plot's remembered stretches is saved whole or not at all. Merging it with the saved readings fails only if they contradict or interleave, and keeps every reading of both. It loses no logged minute, except that a reading ends early if one from the other logger starts during it | Reading the CSV, and choosing the file's usual interval |
| **Saved readings.** No route changes a saved reading's temperature, and no two of a plot's readings share a minute. Removing a stretch leaves the other readings as they were | That the route saves what's left |
| **Removals.** No route leaves a plot with a reading that was taken in one of its own remembered stretches. Stretches are in order and never touch, and adding or forgetting one changes just its own minutes | That the routes save the changed stretches |
| **Moves.** Between them, the two plots have just the times and temperatures that they had before. The stretch's readings go with their lengths, and are merged with the other plot's as an upload is. The first plot keeps the rest and remembers the stretch, and nothing else changes. A refused move changes nothing | That last rule, where it's a quota that refuses the move |
| **Verdicts.** A reading is uncertain if the plot's depth is unknown or disputed, or the tide is unknown for any minute of it. Otherwise it's submerged if the tide stayed above the plot, and exposed if it stayed below. But it's uncertain if neither is so, or if the swings on that tide, the lack of them or a sighting contradict that. No plot's `height_m` is above mean sea level | The tide's height between high and low water, mean sea level, finding the swings and the calm tides, and the plot's depth |
| **Sightings.** No minute of a sighting is counted as submerged, or enters a water figure. A plot with a sighting is never said to stay wet. With a usable one, it's disputed, or dries in a band that reaches just 10 cm beyond the usable sightings' heights. A plot with no sightings at all is judged by its swings and the farm's table alone. Other plots' sightings never affect it. A plot has at most 100, and no two share a minute | That the routes save or delete a sighting. Which are usable, their delays and heights, the plot's delay, and when it's disputed |
| **Drying.** Without a usable sighting, a plot is said to dry only if, of the low waters that should have dried it, at most half were calm and at least a quarter had a swing on the ebb | Finding those tides and their swings, allowing for half degrees, and that enough swings do locate a plot |
| **Staying wet.** This finding takes three tides. On each, 11 hours that include low water are logged by readings that stand for 30 minutes or less and have another within 30. Its `below_height_m` is no lower than such tides fell, and **the plot may still dry on a lower tide** | That those tides were free of swings, and that enough evidence does get the finding |
| **Water figures.** Once a reading is judged exposed or uncertain, its temperature has no effect on hot-water time, or on the mean or highest water temperature | |
| **Plantings.** The reply has each of the plot's plantings once. Its submerged, exposed and uncertain minutes add up to exactly those that the plot logged on its local days, and `unlogged` is the rest. Each figure is under the right name, and hours and means are rounded to the nearest hundredth | That the routes save or delete a planting, today's date, and the order of the list |
| **Comparisons.** The reply has each chosen plot once, with its own name, figures and rank, in order of rank. Each is counted on exactly those minutes of the period that all of them logged. A plot has no rank exactly when over a third of that time is uncertain, or none is submerged. The others are ranked by less `hot_water` plus `uncertain_and_hot`, then less `hot_water`, then a lower mean, and equal plots share a rank | `recorded_minutes` and `shared_periods` |
| **Changes.** No route lets anyone but an officer change a farm, saves one farm's data as another's, or deletes a plot without its readings, stretches, sightings and plantings | That people are given the role that was asked for, and lose it when they're removed |
| **Privacy.** A farm's saved name, tides, plots, readings, stretches, sightings and plantings can only be read by someone with a role on it. Anyone else who's signed in gets the same 404 from a well-formed read of it or its people, whatever is saved | That `GET /farms` and a refused write give nothing away. Nothing checks whether a reply's timing does |

Also only tested, wherever they apply:
- That a valid request is accepted, and that its route uses the plots, times, dates and `hot_above_c` that were sent.
- That a delete of a whole thing refuses parameters, and that refusals name their times in East Africa Time.
- That this page's examples work, and keep a plot's own readings.
- That what's saved survives a crash or a restart.
- Reading a tide table, and which of the saved tides it replaces.
- What's in every reply but those for plantings and comparisons, such as a plot's depth, its drying times, and the counts after an upload or a move.

Checked on every change, and not proved: that a farm keeps an officer, and the quotas on farms, people, plots, readings, stretches and plantings.

The verdicts were tried on a simulated shore, where at most one logged minute in a thousand was wrongly called submerged, and likewise exposed. That figure is from 32 runs of 30 days: plots at -1, 0.45, 1 and 1.8 m, logged every 1, 10, 30 or 60 minutes, in two runs of weather. The tide followed the table on time, plots had no sightings, clocks were correct, loggers read to 0.01 °C, lagged by 4 minutes, stayed in place and left no gaps, and the sea was at 28.5 °C. The air ran from 26.5 °C at night to as much as 40.5 °C at noon, and such hot air is the easiest to tell from water. An uncertain minute isn't counted as wrong, and every minute of the deep plot's hourly runs is uncertain.

With one exact sighting on a day of spring tides, at most two minutes in a thousand were wrong each way. That's from 48 such runs: plots at 0.6, 1 and 1.8 m, logged every 10 or 60 minutes, with the tide 30 minutes early, on time, or 30 or 90 minutes late. A sighting has its own day's weather in it, so where the tide is on time it can do a little worse than the swings.

Neither figure is a bound for other heights, weather or loggers. A wider trial had up to 4 minutes in a thousand wrongly called exposed, and a clock that was an hour out had up to 40 wrongly called submerged. A logger that lagged by 30 minutes, and read every 15 to 30, could miss its dryings altogether. With noon air of up to 31, 34 or 37 °C, and a lag of 4 or 15 minutes, the tests check only that a plot that dries isn't said to stay wet below its own height. **The verdicts haven't been tried on real loggers.**
