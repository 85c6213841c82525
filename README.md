# Heat on Seaweed Plots

Seaweed growers in Zanzibar tie their crop to lines in shallow water, where hot spells can ruin it. Small loggers record the temperature there, but low tide can leave a logger in the air, and hot air isn't hot water.

This HTTP service tells the two apart. A field officer uploads a tide table and each plot's temperatures. Growers then read each planting's hours of hot water and of exposure, and see which plots stayed coolest over the same days. Read the [known limits](#known-limits) before you rely on it.

## Try it

    stet build
    tmp/main

The server listens on `HOST` and `PORT` (127.0.0.1 and 8080), and keeps its data in the folder `DATA` (data/). In a second terminal, from this folder, make a farm with two plots from the made-up files in sample/:

```sh
api=http://127.0.0.1:8080
field() { sed -E "s/.*\"$1\":\"([^\"]*)\".*/\1/"; }
token=$(curl -s $api/join --json '{"name":"asha","password":"a long password"}' | field token)
call() { curl -s -w '\n' -H "Authorization: Bearer $token" "$@"; }
upload() { call -H 'Content-Type: text/csv' --data-binary "@$1" "$2"; }

farm=$api/farms/$(call $api/farms --json '{"name":"Paje"}' | field id)
upload sample/tides.csv $farm/tides
for name in channel flat; do
  plot=$farm/plots/$(call $farm/plots --json "{\"name\":\"$name\"}" | field id)
  upload sample/$name.csv $plot/readings
done
call $plot/plantings --json '{"name":"Spinosum","planted_on":"2026-03-01","harvested_on":"2026-04-14"}'
```

Ask whether the flat dries, and when:

```sh
call $plot/depth
call "$plot/drying?from=2026-03-04&to=2026-03-04"
```
```json
{"finding":"dries","tide_delay_minutes":0,"disputed":false,
 "height_m":0.818,"min_height_m":0.656,"max_height_m":0.981,"mean_depth_m":1.283}
{"dry":[{"from":"2026-03-04T00:00:00+03:00","until":"2026-03-04T00:57:00+03:00","minutes":57},
 {"from":"2026-03-04T11:15:00+03:00","until":"2026-03-04T12:59:00+03:00","minutes":104}],
 "minutes_without_tides":0}
```

The flat is out of the water whenever the tide falls below about 0.8 m. On 4 March, that leaves its crop in the midday sun from 11:15 to 12:59. Next, ask what the planting endured:

```sh
call $plot/plantings
```
```json
{"hot_above_c":30.00,"plantings":[{"id":"…","name":"Spinosum",…"heat":{
 "submerged":{"minutes":3030,"hours":50.50},"exposed":{"minutes":540,"hours":9.00},
 "uncertain":{"minutes":750,"hours":12.50},"unlogged":{"minutes":60480,"hours":1008.00},
 "hot_water":{"minutes":420,"hours":7.00},"uncertain_and_hot":{"minutes":360,"hours":6.00},
 "mean_water_c":29.09,"max_water_c":32.50}}]}
```

The first four figures add up to the planting's whole time, of which the logger ran for three days. The crop spent 9 hours in the air, and 7 of its submerged hours in water above 30 °C. Another 6 hours were hot, but might have been water or air. Last, compare the plots:

```sh
call "$farm/comparison?from=2026-03-01&to=2026-03-07"
```
```json
{"hot_above_c":30.00,"shared_minutes":4320,…"plots":[
 {"rank":1,…"name":"channel",…"hot_water":{"minutes":240,"hours":4.00},"uncertain_and_hot":{"minutes":0,…
 {"rank":2,…"name":"flat",…"hot_water":{"minutes":420,"hours":7.00},"uncertain_and_hot":{"minutes":360,…
```

Over the three days that both loggers ran, the channel had 4 hours of hot water, and the flat had 7 to 13. So the channel was the cooler place to grow.

## Routes

Anyone may join and found a farm, and is then its officer. The people whom its officers add can read all of it, and only its officers can change it.

| Route | What it does |
|-|-|
| `POST /join`, `/login`, `/logout` | The first two take `name` and `password`, and return a `token` |
| `GET`, `POST /farms` | Lists your farms (pass `next` back as `cursor`), or founds one with a `name` |
| **Under `/farms/:farm`** | |
| `GET`, `POST /people`; `DELETE /people/:id` | Gives the account with that `name` the `role` of `grower` or `officer`, or takes it away |
| `POST /tides` | Takes a CSV of high and low waters, with the columns `time` and `height_m` |
| `GET /tides?from=&to=`; `DELETE /tides` | Shows the tide table, or clears it |
| `GET`, `POST /plots`; `DELETE /plots/:plot` | A plot has a `name`, and is deleted with all that it holds |
| `GET /comparison?from=&to=` | Ranks all the plots, or those chosen by `&plot=ID&plot=ID`, over up to 366 days |
| **Under `/farms/:farm/plots/:plot`** | |
| `POST /readings` | Takes a CSV with the columns `time` and `temperature_c`, logged every 1 to 60 minutes. Each distinct reading is `added`, `already_saved` or `left_out` |
| `GET /readings?from=&to=` | Lists each reading and its verdict, for up to 31 days |
| `DELETE /readings?from=&until=` | Removes the readings from one time up to, but not at, another. The plot remembers that stretch, and later uploads leave it out |
| `POST /readings/move` | Moves the readings from `from` until `until` to the farm's plot `to_plot`. This plot remembers the stretch |
| `GET /removals`; `DELETE /removals?from=&until=` | Lists the remembered stretches, or forgets those minutes, which restores nothing until a file is uploaded |
| `GET`, `POST /sightings`; `DELETE /sightings/:id` | A sighting has a `left_at` and, 30 minutes to 6 hours later, a `returned_at` |
| `GET /depth` | Gives the `finding` (`dries`, `stays_wet` or `unknown`), the height on the tide table's scale, and the depth below mean sea level |
| `GET /drying?from=&to=` | Says when the plot is dry, past or future, for up to 366 days. `dry` is null unless it `dries` |
| `GET`, `POST /plantings`; `PUT`, `DELETE /plantings/:id` | A planting has a `name`, `planted_on` and, once it's over, `harvested_on` |

`from` and `to` are dates, and both days are included. Times, such as `2026-03-01T06:10`, are East Africa Time, unless they're in RFC 3339 form with their own offset. Plantings and comparisons take `hot_above_c` for a limit other than 30 °C. A delete that's shown without dates takes the whole thing for good, and gets 400 if it's sent any parameter.

## How it decides

NOTES.md has the exact limits behind this outline.

**A plot's height.** A logger's temperature *swings* as it leaves the water and as it goes back in. The plot `dries` at the tide height where most swings happen, in a band of 10 cm or more each way. A few odd readings aren't enough, so that's checked against the daytime low waters that should have dried it. At most half of those may be *calm*, which means that they had no swing, and at least a quarter must have had a swing on the ebb.

A plot that isn't located may be found to stay wet, on tides down to its `below_height_m`. That takes three calm daytime low waters that were also *closely logged*, by readings at most 30 minutes apart. Any other plot is `unknown`.

**Sightings.** An officer can record when the water left a logger and came back. That gives the plot's height, and how much later than the table its own tide runs. With a usable sighting, the plot `dries` in a band that reaches 10 cm beyond its sightings' heights, and is judged on its own tide. If most of its swings lie well outside that band, it's `disputed`, and its finding is `unknown`.

**Verdicts.** A reading is `submerged` if the tide stayed above the plot's band or its `below_height_m`, and `exposed` if it stayed below the band. It's `uncertain` if neither is so, if the tide or the finding is unknown, or if that tide's swings, the lack of them or a sighting contradict the table.

**Ranks.** Plots are compared over the minutes that all of them logged. The first has the least `hot_water` plus `uncertain_and_hot`. A tie goes to less `hot_water`, then to the lower `mean_water_c`, and is otherwise shared. A plot has no rank if over a third of that time is uncertain, or none is submerged.

## An officer's recipes

These examples carry on from the one above.

### Set out a logger

Use one that reads to 0.1 °C or finer, and check its clock. Set it to read every 30 minutes or faster, or every 10 in a thick housing. When you visit, check it under water, or else remove the readings from that visit.

Remove the readings from before it was set out and after it was collected. A removal takes every reading in its stretch, and keeps them out of later files. So start it after any readings from an earlier logger, and end it by the time that the next is set out.

### Take a sighting

Take one for a lagoon, whose tide may be late, and for any plot that dries but is `unknown`. Be there as the tide falls, best on a day with little wind, and leave the logger where it is. With a clock that you know is right, note when the water leaves the logger itself, and when it covers it again:

```sh
call $plot/sightings --json '{"left_at":"2026-03-02T09:40","returned_at":"2026-03-02T12:20"}'
call $plot/sightings
call $plot/depth
```

If the sighting's `delay_minutes` and `height_m` are null, it's unusable. If the plot is `disputed`, check the logger's clock and the sighting's times.

### Move a carried logger's readings

A plot has one height, so each place needs its own. If a saved download covers two places, remove the boat ride, and then move the later readings. Sightings, plantings and remembered stretches stay behind.

```sh
pool=$(call $farm/plots --json '{"name":"pool"}' | field id)
call $plot/readings/move --json '{"to_plot":"'$pool'","from":"2026-03-03T00:00","until":"2026-03-04T00:00"}'
```

The first plot leaves that stretch out of later uploads. So if another logger was set out there meanwhile, forget the stretch from that time on. A move gets 409 if its readings clash with the other plot's, or were taken in a stretch that the other plot remembers.

### Upload a download that covers both places

Don't upload it straight to the second plot, which would refuse it or save the first place's readings. Don't remove the time before the logger arrived either, since that deletes an earlier logger's readings. If you already have, forget that stretch and upload the earlier file again.

Instead, go through a spare plot. Before the move, remove from the spare any later boat ride, and any stretch since the arrival that the second plot remembers.

```sh
spare=$farm/plots/$(call $farm/plots --json '{"name":"spare"}' | field id)
upload sample/flat.csv $spare/readings
call $spare/readings/move --json '{"to_plot":"'$pool'","from":"2026-03-03T00:00","until":"2100-01-01T00:00"}'
call -X DELETE $spare
```

### Undo a move

Moving back takes all of the second plot's readings in that stretch, including its own. If it had some, remove the stretch from it, forget the stretch on both plots, and upload each one's own file again. Otherwise, forget the stretch on the first plot, move the readings back, and forget it on the second:

```sh
moved='from=2026-03-03T00:00&until=2026-03-04T00:00'
call -X DELETE "$plot/removals?$moved"
call $farm/plots/$pool/readings/move --json '{"to_plot":"'${plot##*/}'","from":"2026-03-03T00:00","until":"2026-03-04T00:00"}'
call -X DELETE "$farm/plots/$pool/removals?$moved"
```

Either way, that forgets any boat ride in the stretch. Note those from `GET /removals` first, and remove them again.

### Replace a wrong file

Remove its readings, forget that stretch so that the right ones aren't left out, and upload the right file:

```sh
wrong='from=2026-03-01T00:00&until=2026-03-08T00:00'
call -X DELETE "$plot/readings?$wrong"
call -X DELETE "$plot/removals?$wrong"
upload sample/flat.csv $plot/readings
```

That removes other files' readings from those days too, so keep to the wrong file's times, or upload the others again. It also forgets any boat ride or moved stretch in those days, so note them first, and remove them again.

## Known limits

- The verdicts haven't been tried on real loggers.
- Keep the server on a trusted network. Anyone who can reach it can join and use up its memory, since one account's 20 full farms take about 5 GB.
- A logger that's left on a boat or indoors can pass for one under water. Its calm tides can even overturn a known height, and turn `dries` into `stays_wet`.
- A logger that's lifted out on a quarter of the daytime ebbs can be taken to dry. In a short record, two visits can be that many.
- A plot that dries in mild air may be `unknown` until it has a sighting, especially if its logger reads in half degrees. Rounding to whole degrees can pass for swings.
- Readings over 30 minutes apart can't show that a plot stays wet, so a deep plot that has only those is `unknown`.
- A logger in a thick housing swings gently, and can miss its dryings. While it's still cooling after the flood, it can count as hot water.
- A wrong clock can swap air and water, as when it's six hours out on Swahili time. A sighting doesn't always dispute that. It missed a simulated clock that was 12 hours out, and an hourly logger's that was one hour out.
- Without a sighting, a plot is assumed to follow the table on time, so air can pass for water. One that dries on a late tide can be `stays_wet` until it has a sighting.
- A sighting from a slow watch can shift the plot's delay, undisputed, without widening its band. One with the wrong length does widen it. Either counts until it's deleted.
- Calm tides don't dispute a wrong sighting, so a deep plot that's given another plot's is said to dry.
- A rank can be hard on a plot whose uncertain heat was really air.
- A file that's cut in the middle of a number is accepted, so 28.5 °C can be saved as 2 °C. So is a table of only low waters, though the tide is then unknown throughout.

## What's proved and what's tested

It isn't proved that a logger really was in water or in air. The proofs show that figures and ranks follow from the verdicts, so a wrong verdict can still give a wrong figure. They cover calls that finish, and trust the libraries for sign-in, storage and JSON. A minute is *logged* if a reading stands for it, which one can do for up to an hour.

Each item says what's proved, and then what's only tested.

- **Uploads.** Each time and temperature read from a file becomes a reading, no others do, and a steady run has no gaps. The part outside the remembered stretches is saved whole or not at all. A merge fails only if readings contradict or interleave. It keeps every reading and every logged minute, except that a reading ends early if the other logger's starts during it. Reading the CSV and choosing its usual interval are only tested.
- **Saved readings.** No route changes a saved temperature, or leaves a reading that was taken in one of its plot's remembered stretches. No two of a plot's readings share a minute. Removing a stretch leaves the other readings as they were, and adding or forgetting one changes just its own minutes. That those routes save the result is only tested.
- **Moves.** Between them, the two plots keep just the times and temperatures that they had. The stretch's readings are merged as an upload is, the first plot remembers the stretch, and nothing else changes. A refused move changes nothing, though that's only tested where a quota refuses it.
- **Verdicts.** They follow the rule above, and no plot's `height_m` is above mean sea level. The tide's height between turns, mean sea level, and finding the swings, the calm tides and the plot's height are only tested.
- **Findings.** Without a usable sighting, a plot dries only if its low waters pass the checks for a half and a quarter. Staying wet takes three closely logged tides, and `below_height_m` is no lower than they fell, though the plot may dry on a lower tide. Which tides had swings, the allowance for half degrees, and that enough evidence does get a finding are only tested.
- **Sightings.** No minute of one is submerged or enters a water figure, and its plot never stays wet. With a usable one, a plot is disputed or has the band above. A plot with none goes by its swings and the table alone. A plot has at most 100 sightings, and no two share a minute. Saving and deleting them, which are usable, their delays and heights, and when they're disputed are only tested.
- **Water figures.** An exposed or uncertain reading has no effect on hot-water time, or on the mean or highest water temperature.
- **Plantings.** Each is reported once. Its submerged, exposed and uncertain minutes add up to exactly those logged on its days, and each figure is under the right name, to the nearest hundredth. Saving and deleting them, today's date and their order are only tested.
- **Comparisons.** Each chosen plot is listed once, in order of rank, with its own name and figures. It's counted on exactly the minutes that all of them logged, and ranked by the rule above. `recorded_minutes` and `shared_periods` are only tested.
- **Access.** No route lets anyone but an officer change a farm, saves one farm's data as another's, or deletes a plot without all that it holds. Only a farm's people can read its data, and anyone else who's signed in gets the same 404 from a well-formed read. That people get and lose the right role, and that `GET /farms` and refused writes give nothing away, are only tested. Nothing checks whether a reply's timing does.

It's also only tested that a valid request is accepted and its values are used, that a tide table is read and updated correctly, that the other replies and refusals are right, that data survives a crash, and that this page's examples answer as shown. The other quotas, and that a farm keeps an officer, are checked on every change.

The verdicts were tested on a simulated shore, in runs of 30 days:

| Runs | Plots' heights | Minutes between readings | Tide | Most minutes wrongly submerged, and likewise exposed |
|-|-|-|-|-|
| 32, with no sighting | -1 to 1.8 m | 1 to 60 | On time | 1 in 1,000 |
| 48, with one exact sighting | 0.6 to 1.8 m | 10 or 60 | 30 minutes early to 90 late | 2 in 1,000 |

Those runs were easy ones. Clocks were right, loggers read to 0.01 °C, lagged by 4 minutes and stayed in place, and noon air was up to 12 °C hotter than the sea. Uncertain minutes weren't counted as wrong. A wider trial had up to 4 minutes in 1,000 wrongly exposed, and a clock that was an hour out had up to 40 wrongly submerged. In milder air, the tests check only that a plot that dries isn't said to stay wet below its own height.
