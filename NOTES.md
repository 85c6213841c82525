# Notes

## Rules that must always hold
1. Every logged minute is counted exactly once, as submerged, exposed or uncertain, even if a file is uploaded twice.
2. A reading judged to be in air never enters a water temperature figure. Nor does an uncertain one.
3. Plots are ranked only over periods when all the compared loggers were recording.
4. The service doesn't guess. Where it doesn't know the tide or the plot's depth, the time is uncertain, and a plot that's largely uncertain gets no rank.
5. An upload is saved whole or not at all, but for the readings that rule 9 leaves out. It never changes a temperature that's already saved.
6. Only a farm's own people see it, and only its officers change it.
7. No plot is said to stay wet on the word of readings more than 30 minutes apart.
8. A plot never ranks ahead of a ranked plot that had fewer minutes of `hot_water` plus `uncertain_and_hot`.
9. No plot holds a reading that was taken in one of its remembered stretches, whatever the order of uploads, removals, moves and restarts.
10. No plot is said to stay wet lower than a low water that its logger was recording at.
11. No minute of a sighting is ever counted as submerged, or enters a water temperature figure.
12. A plot that has a sighting is never said to stay wet.
13. A plot with no sightings is judged by its own readings and the farm's tide table alone, whatever other plots have, and whatever it once had.
14. A move loses no reading, and changes no reading's time or temperature.
15. A move that's refused changes neither plot.
16. No plot is located by its swings when under a quarter of the daytime ebbs that should have dried it had one.
17. A delete that's sent with dates never deletes anything outside them.
18. Every time that a refusal names is East Africa Time.

## Other rules
- A reading stands for the time until the next wherever the logger kept a steady pace: three steps in a row, of an hour at most and within a minute of each other. Elsewhere it stands for no more than its file's median interval, and the rest of the gap is unlogged. One that's in several files takes the longest length, even if that stretches it into a gap. Seconds are dropped.
- A file gets 400 if it has only one reading, two temperatures for one minute, a blank temperature or one outside 0 to 80 °C, a year outside 2000 to 2099, or a reading more than an hour in the future.
- A file gets 409 if it contradicts a saved reading, or interleaves with a saved run. A swapped logger may start inside the old one's last interval, and cuts it short.
- A reading that's left out of an upload can still get its file a 400, and still sets the other readings' lengths, but can't cause a 409. One that was taken just before a removed stretch keeps its whole length.
- A move gets 409 if a reading that it would move was taken in one of the other plot's remembered stretches, and never forgets that stretch for the officer. A stretch with none of them in it is no obstacle. The first plot's stretches don't go with its readings.
- A move's 400 comes before its 403 or 404, and those before its 409. One with nothing to move still needs a `to_plot` on the farm.
- A delete of a whole thing gets its 400 for parameters before any 403 or 404. A bare `?` isn't a parameter. Dates can also come in a body, so for rule 17 a body with a digit in it gets the same 400. Any other body is ignored.
- High and low waters must alternate, at least 3 hours apart, so a table of hourly heights is refused. Across more than 9 hours the tide is unknown. A new table replaces the saved tides that it covers or comes within 3 hours of.
- A swing is at least 1 °C, and at least 2.4 °C an hour, between any two readings 10 to 70 minutes apart. One that crosses a high water counts on both tides. Even in deep water, it puts no other tide in doubt.
- Without a usable sighting, a plot is located only if most swings agree within 25 cm, two of them on the ebb and two on the flood, and at most half of the low waters that should have dried it were calm. Those are from 09:00 to 17:00, have 11 hours of their tide logged, and are lower than the `height_m` that its swings give it. A calm one counts however slowly it was logged, and even if low water itself was missed. A plot that isn't located may still stay wet.
- A plot that would be located that way is `unknown` and wholly uncertain if under a quarter of those low waters had a swing on the ebb. Exactly a quarter is enough, and so is having no such low waters.
- For that quarter alone, an ebb with a swing counts only if it still has one once 0.5 °C is taken off the difference between any two readings that are both whole or half degrees. That needn't be between the same two readings.
- A plot with no usable sighting, whose swings put it above mean sea level, is `unknown` and wholly uncertain, since its clock is probably wrong. Any other is believed, even if its band reaches that level.
- A sighting gets 400 if either time has a year outside 2000 to 2099, or is more than an hour in the future. Seconds are dropped before its length is checked. One that's both invalid and overlapping gets 400.
- A sighting's middle is halfway through it, rounded down to a minute. Its height is the mean of the table's heights at its two times, each less its own delay. Those are in whole millimetres, and a half goes to the even one. One that's exactly at mean sea level is usable.
- A plot's delay is the median of its usable sightings' delays, and the lesser of two middle ones. A disputed plot keeps its delay.
- The swings that can dispute a sighting are the highest on each ebb and each flood of the plot's own tide, from all of its readings.
- A low water counts as calm only if it's between 09:00 and 17:00 on the plot's own tide, and 11 hours of its tide were logged with no swing.
- To show that a plot stays wet, a reading also needs another within 30 minutes, before or after it. The limit is the same for every housing.
- Verdicts come from all of a plot's readings and sightings each time, so a later upload or sighting can change earlier figures.
- A plot has no rank if over a third of the shared time is uncertain, or none is submerged.
- A planting includes its first and last days, and runs through today until it's harvested. Plantings may overlap, and each is counted by itself.
- Account names can't have an @. An officer adds people without asking them, and neither accounts nor farms can be deleted.
- Quotas: 8 MiB a file; 200 bytes for the name of a farm, plot or planting; 20 farms a founder; 1,000 people, 500 plots and 10,000,000 readings a farm; 600,000 readings, 1,000 remembered stretches, 100 sightings and 200 plantings a plot. Removing, moving or forgetting a stretch gets 409, and changes nothing, if it would leave more.
