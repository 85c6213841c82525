# Notes

## Rules that must always hold
1. Every logged minute is counted exactly once, as submerged, exposed or uncertain, even if a file is uploaded twice.
2. Only a reading that's judged submerged enters a water temperature figure.
3. Plots are ranked only over periods when all the compared loggers were recording, and none is ahead of a ranked plot that had fewer minutes of `hot_water` plus `uncertain_and_hot`.
4. The service doesn't guess. Where it doesn't know the tide or the plot's depth, the time is uncertain, and a plot that's largely uncertain gets no rank.
5. A plot is judged by the readings and sightings that it holds now, and the farm's tide table, and by nothing else.
6. No plot is located by its swings when under a quarter of the daytime ebbs that should have dried it had one.
7. No plot is said to stay wet on the word of readings more than 30 minutes apart, or lower than a low water that its logger was recording at.
8. No minute of a sighting is counted as submerged, and a plot that has one is never said to stay wet.
9. An upload is saved whole or not at all, but for the readings that rule 10 leaves out. It never changes a saved temperature.
10. No plot holds a reading that was taken in one of its remembered stretches, whatever the order of uploads, removals, moves and restarts.
11. A move loses no reading and changes no reading's time or temperature, and one that's refused changes neither plot.
12. A delete that's sent with dates never deletes anything outside them.
13. Only a farm's own people see it, and only its officers change it.
14. Every time that a reply or a refusal names is East Africa Time.

## Other rules

### Files
- A reading stands for the time until the next wherever the logger kept a steady pace: three steps in a row, of an hour at most and within a minute of each other. Elsewhere it stands for no more than its file's median interval, and the rest of the gap is unlogged. One that's in several files takes the longest length, even if that stretches it into a gap.
- Seconds are dropped from every time. A file or a sighting gets 400 for a year outside 2000 to 2099, and a reading or a sighting for a time more than an hour in the future. A stretch may be in any year, but its times can't have spaces around them.
- A logger's file gets 400 if it has only one reading, two temperatures for one minute, or a temperature that's blank or outside 0 to 80 °C. It gets 409 if it contradicts a saved reading, or interleaves with a saved run. A swapped logger may start inside the old one's last interval, and cuts it short.
- High and low waters must alternate, at least 3 hours apart, so a table of hourly heights is refused. Across more than 9 hours the tide is unknown. A new table replaces the saved tides that it covers or comes within 3 hours of.

### Removals and moves
- A stretch is remembered even if nothing was in it. Those that touch or overlap become one, and forgetting some minutes may split one.
- A reading that's left out of an upload can still get its file a 400, and still sets the other readings' lengths, but can't cause a 409. One that was taken just before a removed stretch keeps its whole length.
- Moved readings keep their lengths, and are merged as a file's are. The reply has `moved`, and how many of those were `already_saved`. A stretch that the other plot remembers is no obstacle if none of them was taken in it. A move with nothing to move still needs a `to_plot` on the farm.

### Swings and findings
- A swing is at least 1 °C, and at least 2.4 °C an hour, between any two readings 10 to 70 minutes apart. It counts only on those readings' own tides, which are two if it crosses a high water. Only the highest swing on each ebb and each flood is kept.
- A daytime low water counts only if it's from 09:00 until 17:00 on the plot's own tide, and 11 hours of that tide were logged. It's closely logged if 11 hours, including the minute of low water, were logged by readings that stand for 30 minutes or less and have another within 30.
- Swings locate a plot only if most agree within 25 cm, two of them on the ebb and two on the flood. The low waters that should have dried it are the daytime ones below its `height_m`, closely logged or not. If over half were calm, it may still stay wet. Otherwise it's `unknown` if under a quarter had a swing on the ebb. Exactly a quarter is enough, and so is having no such low waters.
- For that quarter alone, an ebb with a swing counts only if it still has one once 0.5 °C is taken off the difference between any two readings that are both whole or half degrees. That needn't be between the same two readings.
- A plot with no usable sighting, whose swings put its `height_m` above mean sea level, is `unknown`, since its clock is probably wrong.
- A daytime low water with a swing counts against staying wet, and a calm one that isn't closely logged counts neither way. A plot that stays wet is submerged above its `below_height_m` on tides with no swing, however slowly those were logged.

### Sightings
- A sighting's delay is the minutes from the table's low water to its middle, which is rounded down to a minute. Its height is the mean of the table's heights at its two times, each less that delay, in whole millimetres with a half going to the even one. Both are worked out afresh from the farm's table.
- It's unusable if its delay isn't from -60 to 120, the table doesn't cover it, or its height is above mean sea level. Even then, it makes a submerged reading that shares a minute with it uncertain, and turns `stays_wet` into `unknown`.
- A plot's delay is the median of its usable sightings' delays, and the lesser of two middle ones. Verdicts, swings, drying times and `minutes_without_tides` all use it, and readings keep their times.
- A plot is disputed if it has four swings or more, and over half lie wholly more than 25 cm outside its band. It keeps its delay.
- A sighting gets 409 if it shares a minute with another of the plot's. Removing readings leaves it alone.

### Requests
- A write's 400 comes before its 403 or 404, and those before its 409. But a sighting's times, a planting's order of days, a person's name and the order of a table's tides are checked after the 403 or 404.
- A bare `?` isn't a parameter of a delete. Dates can also come in a body, so for rule 12 a body with a digit in it counts as one.
- Stretches, sightings and plantings are listed earliest first.
- A planting includes its first and last days, and runs through today until it's harvested. Plantings may overlap, and each is counted by itself.
- Account names can't have an @. An officer adds people without asking them, and neither accounts nor farms can be deleted.
- Quotas: 8 MiB a file; 200 bytes for the name of a farm, plot or planting; 20 farms a founder; 1,000 people, 500 plots and 10,000,000 readings a farm; 600,000 readings, 1,000 remembered stretches, 100 sightings and 200 plantings a plot. A change that would pass one of those counts gets 409, and changes nothing.
