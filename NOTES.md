# Notes

## Open questions
There are none.

## Rules that must always hold
1. A climb under tow or engine power never counts, and no `--engine-noise` hides a tow, or an engine that MOP, RPM or an event shows. README.md gives the limits of this.
2. Gliders that circle together in one thermal are one event, and no forecast counts it twice. Rule 5 gives way to this.
3. Loading a log again changes nothing, even with another `--engine-noise`, and even one that has since been replaced.
4. Ground that nobody has crossed is shown as unknown, and never as poor. Ground within 600 m of a listed spot's Source counts as crossed.
5. A thermal is credited to the ground that it came from, under the wind and time of day that it had. So a source that gives climbs all day is credited in every forecast whose hours it gave them in, however many gliders use it.
6. A spot ranks by how often it works when it's crossed, and not by how often it's visited or by one lucky climb. Sinking through the place of its lift marks it down alike, however strong that lift is.
7. What's been loaded is never lost or half saved, whether a load crashes or two run at once.
8. The answers don't depend on the order in which different flights were loaded, or on how they were split between loads.
9. No flight counts twice. Of two logs of a flight the better one counts, in either order, in one load or two. If just one shows a climb's engine, it counts with its real thermals, whichever is in parts.
10. Each thermal that matches a forecast is in exactly one spot, and a spot's figures don't depend on where the cells' edges fall.
11. `--height`, `--from`, `--within` and `--cup` never change a spot's figures, or the order of those shown.

## Other rules
These are the ones that neither SPEC.md nor README.md gives.

### Reading a file
- A damaged fix is skipped with a warning, and one that's marked invalid is skipped silently. A file that holds more than one log is refused.
- A fix is damaged if its clock is over 10 minutes from those of the two fixes on each side. Any other is put within 12 hours of the fix before it, but never before the log's date.
- Height is the pressure altitude, or the GPS altitude if the pressure never changes. The ground is where the glider rested before takeoff, or else after landing, or else `--ground`.
- A log is cut into flights wherever the glider stands still, even if it's hovering in a strong wind, but not at a gap in the log above 100 m. A flight has to last 2 minutes and reach 100 m, and belongs to the date at its takeoff by the sun, and not by UTC.
- In judging whether a flight's fixes are too far apart, those from before its takeoff or after its landing play no part.
- A load of several days saves them one at a time. If it's interrupted, running it again finishes it.

### Engines and climbs
- Besides noise, an engine is shown by MOP of 400 or more, by RPM of 100 or more, and between the events EON and EOF. Noise under a log's own level is no sign of an engine, whatever that log is later compared with.
- A climb is two circles or more, each within 45 s and 1,000 m, that gain 30 m at 0.3 m/s or better. Its gain and its time are measured between the middles of the first circle and the last, so "a climb of a minute" takes about 100 s of circling.

### Winds
- The wind in a glider's circles is their drift, less what its speeds over the ground show that the pilot steered.
- If a day's circles all agree within 5 knots, as velocities, the wind at a place is their mean, in which the long and the nearby count most.
- Otherwise a shorter climb or a glide borrows from the nearest climb of a minute, or from the nearest circles if the day has no such climb. Half an hour is as far as 10 km, a climb is taken at its nearest moment, and a glide takes its wind afresh about every 2 minutes.

### Thermals
- A thermal is taken to rise 1 m/s faster than gliders climb in it, and is traced from its lowest climb.
- Climbs are close if they're within 10 minutes of each other, and within 600 m in the drifting air or at the ground. If their winds differ by over 5 knots, they're only close at the ground if they're going on at the same moment. They're then traced in their mean wind, as rule 2 needs.
- Close climbs that are going on at the same moment are one gaggle, however long they overlap one after another, and even if one starts in the second that another ends. A lone climb is a gaggle too.
- Gaggles are taken in order of their start, and ties go by takeoff, then file name, then track. One is close to a thermal if any of its climbs is close to any of the thermal's.
- A forecast takes its own hour and the hour on each side, and the winds that differ from its own, as velocities, by at most 3 knots plus a quarter of its speed.

### Spots and crossings
- A thermal is free if it matches the forecast and isn't yet in a spot. The next spot's centre is the source of the free thermal that has the most other free ones within 300 m. Ties go to the earliest, by date and time, then the southernmost, then the westernmost. The spot takes the free thermals within 600 m of that centre.
- A crossing found nothing if it spent 10 s in the air from a cell or a spot's ground, above 150 m, and sank at 0.3 m/s or more. Any other counts neither way.
- A crossing is traced back in the wind that it was flown in. The usual climb that cells go by is the day's median, or 1.5 m/s if there was none.
- The empty crossings of a cell or a spot's ground within 10 minutes of a first one count as one. Those within 5 minutes of any thermal from that ground don't count, even if it's another spot's or doesn't match the forecast.

### Answers
- In `spots`, ties in chance go by days crossed, and then by Source, south and then west first.
- If two spots are equally near, `at` gives the first in the list. On `map`, a cell that holds several Sources has the rating of the first. A cell that holds none can be rated differently from the spot that took its thermals.
- The heading's "flown on" counts the days that had a thermal or an empty crossing in some cell, so in rare cases a spot has been crossed on more days than that.
- `--within` goes by the unrounded distance, and keeps a spot that's just at the limit. A spot that's just at `--from` has the bearing 000.
- In `--cup`, half a thousandth of a minute is rounded up, and 60 minutes carry into the degrees.

### Two logs of one flight, whole or in parts
- **The same flight.** Two logs are of one flight if they overlap for half of the shorter, and are within 150 m for nine tenths of that. A gap in a log holds none of the flight's minutes.
- **Parts.** Two logs are parts of one if the second starts after the first ends, and other logs of the day, counted or not, tie them to one flight by being with them for 2 whole minutes. If several could go before a part, it continues the one from its own file name, or else the last to end. Two logs that were together for 2 minutes, but overlap for under half of the shorter, are treated as being in parts, and both count unless an engine decides between them.
- **An engine in another log's climb** is only shown if the two are together then. They are if they're within 150 m on the whole minutes before and after. If just one of those minutes says so, or they share neither, the engine has to be within 150 m of where the climb's circles could reach, and of their height.
- **Which logs have a say.** Where either of two logs is in parts, an engine is weighed over all their parts, counted or not, and no part of the worse counts if it was with any part of the better. Otherwise a new log is only compared with those that count, so an engine in a log that doesn't count says nothing against it.
- **Coming back in a load.** When a load brings a new log, those of that day that were replaced or turned away count after all if no counted log is of their flight, or if they win in parts and are better than those that count. One doesn't if a better log, counted or not, shows an engine in its climb. Among those, and among a load's new logs, one is tried last if another of them is better.
- **Coming back by `forget`.** It takes both the counted and the replaced logs of that name, and brings back those that they replaced, starting with the latest. A log that never counted doesn't come back, but can then be loaded afresh.
- **What a load prints.** "In place of" is on the line of the part that showed the engine, or is better by itself. A log that comes back only has a line if it's in that load. One that doesn't count is known again under any name, and is "already loaded as" the log that counts when the load is over, or as a replaced one if no counted log overlaps it any more.

### Logs that earlier releases saved
- If one doesn't say when its engine ran, it may have heard an engine whenever it was with a longer log in a climb and wasn't in free flight. It's then kept, unless the longer log shows an engine in a climb of the saved one. Its length is only known to the minute, so it's also kept if the longer log climbs in its last minute, unless it was itself soaring in that climb.
- One from before `--engine-noise` doesn't say which sign its engine gave, so it comes above noise, and below MOP, RPM or an event. It's known again by its track and by what a level of 400 makes of it, so a copy whose noise differs only in ways that 400 doesn't show is taken for it.
