# Notes

## Open questions
- **How hot is "hot water"?** The spec gives no figure. It's water above 30 °C, and a reader can ask for another limit.
- **How far should doubt about a lifted logger reach?** Just through the tide on which it swung. One that was collected 40 minutes before a high water gave 80 minutes of "water" at 39 °C after it, and a ride out to the plot does the same. The alternative is to doubt everything between a swing in deep water and the next one, or the file's end, which could cost weeks for one cold shower.
- **Is every 30 minutes fast enough for a logger in a thick housing?** Rule 7 takes it to be. With a simulated lag of 30 minutes, 18 of 30 plots that dry were said to stay wet when logged half-hourly, and none when logged every 10 minutes. The alternative is a limit of 10.
- **Should a plot near mean sea level be believed?** It is, up to that level. But a clock that's six hours out mirrors a plot about it, so one that really lies within 5 cm of it, or higher, can still have its air and water swapped. The alternative is to disbelieve any plot whose band reaches it.
- **What is a "sudden" swing?** The figures that the inference uses are judgment, and were tried only on simulated loggers. They should be checked against a plot whose height has been measured.
- **Is a reading that stands for 30 minutes always fast enough?** In a half-hourly file, readings that are unevenly 31 to 33 minutes apart each stand for 30, and would add up to 11 hours of a tide. Rule 7 forbids that evidence, so a reading also needs another within 30 minutes, before or after it.
- **Should slow, quiet tides stop a plot from being located?** They do, as any quiet tide does, so that a few lifts on an officer's visits aren't taken for dryings. The price is that an hourly logger in mostly mild air leaves its plot `unknown`.
- **How long is a reading that two files give different lengths?** The longer, so that no logged minute is lost and the order of uploads doesn't matter. The price is that a later file with a slower interval can stretch a saved reading into a gap, by up to that interval.
- **Who may see a farm?** The spec doesn't say. Only the people whom its officers add can, and each of them sees all of its plots.
- **Who may join?** Anyone, and the quotas don't protect the server from them. One account's 20 full farms take about 5 GB of memory, and six were enough for a 2 GB server to refuse an upload with 507. Any change to a full plot's readings, however small, writes 11 MB. The alternatives are invitations, or a quota and a rate for each account.

## Rules that must always hold
1. Every logged minute is counted exactly once, as submerged, exposed or uncertain, even if a file is uploaded twice.
2. A reading judged to be in air never enters a water temperature figure. Nor does an uncertain one.
3. Plots are ranked only over periods when all the compared loggers were recording.
4. The service doesn't guess. Where it doesn't know the tide or the plot's depth, the time is uncertain, and a plot that's largely uncertain gets no rank.
5. An upload is saved whole or not at all, but for the readings that rule 9 leaves out. It never changes a temperature that's already saved.
6. Only a farm's own people see it, and only its officers change it.
7. No plot is said to stay wet on the word of readings more than 30 minutes apart.
8. A plot never ranks ahead of a ranked plot that had fewer minutes of `hot_water` plus `uncertain_and_hot`.
9. No plot holds a reading that was taken in one of its remembered stretches, whatever the order of uploads, removals and restarts.
10. No plot is said to stay wet lower than a low water that its logger was recording at.

## Other rules
- A reading stands for the time until the next wherever the logger kept a steady pace: three steps in a row, of an hour at most and within a minute of each other. Elsewhere it stands for no more than its file's median interval, and the rest of the gap is unlogged. One that's in several files takes the longest length. Seconds are dropped.
- A file gets 400 if it has only one reading, two temperatures for one minute, a blank temperature or one outside 0 to 80 °C, a year outside 2000 to 2099, or a reading more than an hour in the future.
- A file gets 409 if it contradicts a saved reading, or interleaves with a saved run. A swapped logger may start inside the old one's last interval, and cuts it short.
- A reading that's left out of an upload can still get its file a 400, and still sets the other readings' lengths, but can't cause a 409. One that was taken just before a removed stretch keeps its whole length.
- High and low waters must alternate, at least 3 hours apart, so a table of hourly heights is refused. Across more than 9 hours the tide is unknown. A new table replaces the saved tides that it covers or comes within 3 hours of.
- A swing is at least 1 °C, and at least 2.4 °C an hour, between any two readings 10 to 70 minutes apart. One that crosses a high water counts on both tides.
- A plot is located only if most swings agree within 25 cm, two of them on the ebb and two on the flood, and it had swings on at least half of the daytime low waters that should have dried it.
- A plot whose inferred height is above mean sea level is `unknown` and wholly uncertain, since its clock is probably wrong.
- A low water counts as quiet only if it's between 09:00 and 17:00, and 11 hours of its tide were logged with no swing.
- Verdicts come from all of a plot's readings each time, so a later upload can change earlier figures.
- A plot has no rank if over a third of the shared time is uncertain, or none is submerged.
- A planting includes its first and last days, and runs through today until it's harvested. Plantings may overlap, and each is counted by itself.
- Account names can't have an @. An officer adds people without asking them, and neither accounts nor farms can be deleted.
- Quotas: 8 MiB a file; 200 bytes for the name of a farm, plot or planting; 20 farms a founder; 1,000 people, 500 plots and 10,000,000 readings a farm; 600,000 readings, 1,000 remembered stretches and 200 plantings a plot. Removing or forgetting a stretch gets 409, and changes nothing, if it would leave more.
