# Reviews

## 2027-01-08, of commit 3ad83cb

Tried on the built server, with no fault found:
- 4,800 random uploads, moves, removals and forgettings, against a separate model.
- Eight callers moving readings at once, with the server killed among them, and an upload cut off partway.
- Every route under a farm as a grower and as a stranger, a plot reached through another farm, and a move repeated by an officer who has been removed.
- Odd CSV, the years 0 and 9999, and README.md's shell examples.
- A farm of 500 plots, and one of 9,600,000 readings, which took 4 s to compare.

I also ran 88 simulated loggers, with late tides, wrong clocks, mild air and coarse temperatures.

Below, dates are in March 2026. The tide is 0.3 m at 00:00 and 12:00, and 3.9 m at 06:00 and 18:00, from the 1st until the 9th at 00:00. Loggers read every 10 minutes from the 1st to the 8th, and figures are for those days. "The flat" reads 28.5 °C, but 35 °C from 10:00 to 13:50 on the 1st to the 4th. "The move" takes its readings from the 5th until the 9th to another plot.

### Bugs

1. **With a logger that reads in half degrees, hot water is counted as air, and the hotter plot ranks first.**
   - *Input.* Two plots never dry, and rest at 28.5 °C. A pool warms by 1.8 °C an hour from 09:00 to noon, and a channel by 0.6 °C an hour from 08:00 to noon. Each then cools as fast. Round both files to the nearest 0.5 °C, so that from 09:00 the pool reads 28.5, 29, 29, 29.5, 29.5, 30, 30.5, 30.5 and so on, up to 34.
   - *Right answer.* The channel ranks first, or else the pool is uncertain and has no rank. NOTES.md says that a swing takes 2.4 °C an hour, and src/swings.tests says that water warming by 1.8 °C an hour has none. Rounded to 0.1 °C, the same pool `stays_wet`, with 2,000 minutes of `hot_water`. The half degrees do meet the letter of the rule for a swing, but nothing tells an officer to avoid such a logger.
   - *What it did.* The pool `dries` at 1.378 m, with 3,520 minutes `exposed`, no `hot_water`, 240 `uncertain_and_hot` and a `max_water_c` of 29. It ranks 1, and the channel, with 1,040 minutes of `hot_water`, ranks 2. The order is also wrong when logged every 1, 5 or 20 minutes, and right at 15 or 30.

2. **README.md's step for giving the other plot a full download deletes that plot's own readings.**
   - *Input.* The other plot has 576 readings of 28 °C from an earlier logger, from the 1st at 00:05 to the 4th at 23:55. Make the move. Then, as README.md says, remove the time until the logger arrived (the 1st until the 5th), and upload the flat's file there.
   - *Right answer.* The other plot keeps its own four days, or README.md warns that it won't. The ticket's fifth case has such a plot.
   - *What it did.* `removed` was 576, and uploading the earlier logger's file again gave `added` 0 and `left_out` 576. Without that step, the download gets 409.

3. **README.md's steps to undo a move don't restore the other plot.**
   - *Input.* Make the move to that same plot by mistake. Then forget the stretch on the flat and move the readings back. Upload the other plot's own next download, for the 1st to the 8th.
   - *Right answer.* `added` is 576, as if the move hadn't happened.
   - *What it did.* 200, with `added` 0 and `left_out` 576. Also, undoing the ticket's fourth case leaves the channel with no readings, though it had 144 before the move.

In 2 and 3 each call does what it's meant to. It's following the instructions that loses readings.

### For the owner to decide

Each of these follows from README.md or NOTES.md, but could hurt a user.

- **Should removed stretches go with a move?** Give the flat a boat ride at 39 °C from the 8th at 17:00, remove it, and make the move. Giving the new plot the full download, as README.md says to, brings the ride back there as 360 minutes of `hot_water`.
- **How should an officer record a replacement logger?** Say one is set out on the flat on the 5th at 01:05. After the move, all 570 of its readings are `left_out`. Ending the move at 01:00, as README.md advises, moves only 6 readings, and the new file gets 409.
- **Should a logger left indoors overturn a known height?** The flat's first three days give `dries` at 1.217 m. Five more at a steady 32 °C turn that into `stays_wet` down to 0.3 m, with 6,840 minutes of `hot_water`.
- **Should a plot that dries on most days be called `stays_wet`?** A simulated plot at 1 m, with no sighting and a tide 30 minutes late, was dry for 112 hours in 30 days. It `stays_wet`, with a `below_height_m` of 1.18. So does one at 0.6 m, with a tide an hour late and mild nights. That one was ranked, with 564 minutes of air counted as water.
- **Should quiet tides dispute a sighting?** A deep plot at a steady 28.5 °C was given another plot's sighting, on the 1st from 10:00 to 14:00. It `dries`, undisputed, with 1,760 minutes `exposed`.
- **Should a file that ends in the middle of a line be refused?** One cut from `28.5` to `2` saved a reading of 2 °C, and the whole file then got 409.

## 2027-01-08, of commit 47a1cba

This looked where the review above didn't. The code hasn't changed, so that review's bugs still stand.

Tried on the built server, with no fault found:
- About 1,000 random corrections to a tide table, and a late plot's drying times after each, against a separate model.
- Data saved by two earlier commits, opened by this one. A second server on the same data, and data reached through a link.
- A journal that was damaged or cut short. The server refuses to start, but for one that's cut after a kill, where it logs that it dropped the torn end.
- Idempotency keys, a token after logout and a restart, odd account names, a list of 221 farms, and odd times, plantings and `hot_above_c`.
- A table of 100,000 tides, a full plot with 200 plantings, and 500 plots of which 499 had sightings. No call took over half a second.

I also ran about 130 simulated loggers, with thick housings, pools, showers and officers' visits.

Below, dates are in March 2026, and the tide is as above, but runs until the 31st at 00:00. Loggers read every 10 minutes from the 1st to the 30th, and figures are for those days.

### Bugs

1. **Two odd readings in a month turn all of a pool's hot water into air, and it ranks first.**
   - *Input.* A pool never dries. It reads 28.5 °C, but each day it warms by 1.5 °C an hour from 10:00 to 13:50, and the flood has cooled it by 14:00. An officer lifts its logger out on the 3rd and the 17th, so those days' readings at 10:00 are 30.5 °C. A channel reads 29.75 °C, but 30.5 °C from 11:00 to 12:50.
   - *Right answer.* The channel ranks first, as it does without those two readings. The pool is then `unknown`, with no rank and 5,100 minutes `uncertain_and_hot`. Its other 28 daytime ebbs have no swing. Two do meet the letter of NOTES.md's rule, but nothing warns an officer that checking a logger can do this.
   - *What it did.* The pool `dries` at 1.216 m, with 13,200 minutes `exposed`, no `hot_water`, 320 `uncertain_and_hot` and a `max_water_c` of 28.5. It ranks 1, and the channel, with 3,600 minutes of `hot_water`, ranks 2.
   - *How likely it is.* Two showers that each cool the reading at 10:10 by 1.5 °C do the same. On a simulated shore over 180 days, with 6 or 12 visits at random times while a pool was cut off, it happened in 3 runs of 20. Hot minutes, certain or not, then fell from about 14,900 to 1,460. Showers at random times did it in none of 20.

2. **A deep plot is said to dry on every tide, after its logger is lifted out twice at low water.**
   - *Input.* A plot reads 28.5 °C, but 33 °C at 11:50 and 12:00 on the 3rd and the 17th.
   - *Right answer.* `stays_wet`, or at worst `unknown`. NOTES.md says that a plot is located only if it had swings on at least half of the daytime low waters that should have dried it. By the service's own drying times, all 30 should have, and 28 were quiet.
   - *What it did.* It `dries` at 0.309 m, and `GET /drying` has it dry at every low water, as from 11:49 to 12:12 on the 10th. It has 6,000 minutes `uncertain`, though none `exposed`. With springs and neaps, two such visits on spring tides gave `dries` too.

### For the owner to decide

Each of these follows from README.md or NOTES.md, but could hurt a user. The tide and the loggers here run from the 1st to the 8th.

- **Should `DELETE /tides` refuse dates?** `DELETE /tides?from=2026-03-01&to=2026-03-01` got 204 and cleared the whole table, though `GET` on that address shows one day. Likewise, a removal that leaves `/readings` out of its address deletes the plot and all that it holds, with `from` and `until` ignored.
- **Should sightings that disagree about the delay be flagged?** A lagoon is dry from 11:00 to 15:00, and its half-hourly logger then reads 29.4 °C instead of 28.5. One sighting is right, and a second is from a watch that's an hour slow. The delay falls from 60 to 0, every drying time is an hour early, and `max_water_c` is the air's 29.4. It isn't disputed, and the band is no wider, though README.md says that a mistaken sighting widens it.
- **Should a logger that's still cooling count as water?** One that lags by 15 minutes was in air at 39 °C from 10:00 to 14:00, and otherwise in water at 29.5 °C. Read every 10 minutes, as README.md advises, it had 80 minutes of `hot_water`. With air at 40 °C, the plot was `unknown` instead.
- **Should a table of only low waters be refused?** It gets 200, though the tide is then unknown throughout.
