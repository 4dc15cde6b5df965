# Notes

## Open questions
- **Is "a climb of a minute" measured as its 30 m is?** It is, between the middles of its first and last circles, since that's all that a saved day has. So it takes about 100 s of circling for a climb to keep its own wind.

## Rules that must always hold
1. A climb under tow or engine power never counts, within the limits that README.md gives.
2. Gliders that circle together in one thermal are one event, and no forecast counts it twice. Rules 5 and 8 give way to this.
3. Loading a log again changes nothing, even with another `--engine-noise`, and even one that has since been replaced.
4. Ground that nobody has crossed is shown as unknown, and never as poor. Ground within 600 m of a listed spot's Source counts as crossed.
5. A thermal is credited to the ground that it came from, under the wind and time of day that it had.
6. A spot ranks by how often it works when it's crossed, and not by how often it's visited or by one lucky climb.
7. What I've loaded is never lost or half saved, whether a load crashes or two run at once.
8. A source that gives climbs all day is credited in every forecast whose hours it gave them in, however many gliders use it.
9. The answers don't depend on the order in which different flights were loaded, or on how they were split between loads.
10. Of two logs of a flight, the better one counts, in either order, in one load or two. No flight counts twice.
11. Each thermal that matches a forecast is in exactly one spot, whatever the order of loading.
12. A spot's figures don't depend on where the cells' edges fall.
13. `--height`, `--from`, `--within` and `--cup` never change a spot's figures, or the order of those shown.
14. No `--engine-noise` hides a tow, or an engine that MOP, RPM or an event shows, within the limits that README.md gives.
15. A memory that's only ever loaded without `--engine-noise` gives the answers that it would if there were no such option.
16. If just one of two logs shows a climb's engine, it counts, with its real thermals, whichever is in parts.
17. Sinking through the place of a spot's lift marks it down alike, however strong that lift is.

## Other rules
- Logs are IGC files. A damaged fix is skipped with a warning, and one that's marked invalid is skipped silently. A file that holds more than one log is refused.
- A fix is damaged if its clock is over 10 minutes from those of the two fixes on each side. Any other is put within 12 hours of the fix before it, but never before the log's date.
- Height is the pressure altitude, or the GPS altitude if the pressure never changes. The ground is where the glider rested before takeoff, or else after landing, or else `load --ground METRES`.
- A log is cut into flights wherever the glider stands still, even if it's hovering in a strong wind, but not at a gap in the log above 100 m. A flight has to last 2 minutes and reach 100 m.
- A flight is skipped if more than half of its fixes, as the file has them, are over 8 s from the one before. Fixes from before its takeoff or after its landing play no part.
- A flight that was saved with 9 or 10 s between its fixes still counts.
- A flight belongs to the date at its takeoff by the sun, and not by UTC.
- An engine is on if ENL is at its load's level or more, if MOP is 400 or more, if RPM is 100 or more, or between the events EON and EOF.
- The level is 400, or the `--engine-noise` of that load alone, from 100 to 999. Noise under it is no sign of an engine, even in choosing between two logs. A saved log keeps the level that it was loaded with, whatever it's later compared with.
- Free flight starts once the glider has lost 40 m. It has to lose that again after an engine has run, after it gains 150 m without circling, and after a jump or a gap of over 15 s in the log.
- A climb is two circles or more, each within 45 s and 1,000 m, that gain 30 m at 0.3 m/s or better between the middles of the first and the last.
- The wind in a glider's circles is their drift, less what its speeds over the ground show that the pilot steered. Flights that were saved before this was measured keep their plain drift.
- If a day's circles all agree within 5 knots, as velocities, the wind at a place is their mean, in which the long and the nearby count most.
- Otherwise none of that day's winds are blended. A climb of a minute or more has its own. A shorter climb or a glide has that of the nearest such climb, or of the nearest circles if the day has no such climb. Half an hour is as far as 10 km, a climb is taken at its nearest moment, and a glide takes its wind afresh about every 2 minutes.
- A thermal is taken to rise 1 m/s faster than gliders climb in it, and is traced from its lowest climb.
- Climbs are close if they're within 10 minutes of each other, and within 600 m in the drifting air or at the ground. If their winds differ by over 5 knots, they're only close at the ground if they're going on at the same moment, as rule 2 needs.
- Close climbs that are going on at the same moment are one gaggle, however long they overlap one after another, and even if one starts in the second that another ends. A lone climb is a gaggle too. A gaggle is never split.
- Gaggles are taken in order of their start, and ties go by takeoff, then file name, then track. One joins the earliest thermal that has a climb close to any of its own, and that started at most 10 minutes before it. Otherwise it starts a new thermal.
- A thermal counts once in each forecast whose wind it matches and whose hours hold the start of any of its climbs.
- A thermal is free if it matches the forecast and isn't yet in a spot. The next spot's centre is the source of the free thermal that has the most other free ones within 300 m. Ties go to the earliest, by date and time, then the southernmost, then the westernmost. The spot's ground is everything within 600 m of that centre, and it takes the free thermals there.
- A crossing is traced back to the ground just as a climb is, in the wind that it was flown in. For a spot that goes by the spot's own Climb, and for a cell by the day's median climb, or 1.5 m/s if there was none. But ground that no glider has been directly over is never called poor.
- A crossing found nothing if it spent 10 s in the air from a cell or a spot's ground, above 150 m, and sank at 0.3 m/s or more. Flying straight through lift counts neither way.
- The empty crossings of a cell or a spot's ground within 10 minutes of a first one count as one. Those within 5 minutes of any thermal from that ground don't count, even if it's another spot's or doesn't match the forecast.
- Spots' grounds may overlap, and one crossing may count against each.
- Two logs are the same flight if they overlap for half of the shorter, and are within 150 m for nine tenths of that.
- A gap in a log holds none of the flight's minutes.
- A day from an earlier release doesn't show when a log's engine ran, and gives its length only to the minute. A longer log doesn't replace one that was with it in a climb and wasn't in free flight, unless the longer one shows an engine in a climb of the saved one.
- Such a day's log may have ended anywhere in its last minute. If a longer log climbs in that minute, the saved one is kept, unless it was itself soaring in that climb.
- A log that was saved before there was `--engine-noise` doesn't say which sign its engine gave. Where signs are weighed, it comes above noise, and below MOP, RPM or an event.
- Two logs are parts of one if the second starts after the first ends, and other logs of the day, counted or not, tie them to one flight by being with them for 2 whole minutes. If several logs could go before a part, it continues the one from its own file name, or else the last to end.
- Two logs that were together for 2 minutes, but overlap for under half of the shorter, are parts too. They both count unless an engine decides between them.
- If either of two logs is in parts, an engine is weighed over all their parts, counted or not. A part of the worse log doesn't count if it was with any part of the better. Length is compared part by part.
- Otherwise a new log is only compared with those that count, so an engine in a log that doesn't count says nothing against a third log.
- The line that says "in place of" is that of the part that showed the engine, or is better by itself.
- When a load brings a new log, those of that day that were replaced or turned away count after all if no counted log is of their flight, or if they win in parts and are better than those that count. The better comes first. One doesn't if a better log, counted or not, shows an engine in its climb. It only has a line if it's in that load, and otherwise just the day's totals show it.
- Within one load, a log goes last if another in that load is better, by itself or with its parts in that load.
- A log that was saved before there was `--engine-noise` is known again by its track and by what 400 makes of it. So a copy whose noise differs only in ways that 400 doesn't show is taken for it.
- A log that was replaced or turned away is known again under any name. It's "already loaded as" the log that counts when the load is over, or as a replaced one if no counted log overlaps it any more.
- `forget` takes both the counted and the replaced logs of that name. It brings back the replaced logs of their flights, starting with the latest to be replaced. A log that never counted doesn't come back, but can then be loaded afresh.
- A log shows an engine in another's climb only if the two are together then. They are if they're within 150 m on the whole minutes before and after. If just one of those minutes says so, or they share neither, the engine has to be within 150 m of where the climb's circles could reach, and of their height.
- A forecast uses the counts from its hour and the hour on each side, in winds that differ from its own, as velocities, by at most 3 knots plus a quarter of its speed.
- `spots` lists dependable spots first, and then goes by chance, by days crossed, and by Source, south and then west first. It leaves out those that are poor or unknown.
- If listed spots have their Source within 600 m of its place, `at` gives the nearest, or the first in the list if they're equally near. On `map`, a cell that holds listed Sources has the rating of the first. Otherwise both judge cells, so a cell can be rated differently from the spot that took its thermals.
- The heading's "flown on" counts the days that had a thermal or an empty crossing in some cell, so in rare cases a spot has been crossed on more days than that.
- `--within` goes by the unrounded distance, keeps a spot that's just at the limit, and comes before `--top`. A spot that's just at `--from` has the bearing 000.
- `--cup` rounds minutes to three decimals, with a half going up, and carries 60 into the degrees. With no spots, or none in range, it prints the header alone.
- A day that was saved under earlier rules is judged by today's, from the climbs and glides that were found when it was loaded. It's counted afresh for each question, which is slower, until `load`, `wind` or `forget` saves it again.
- A saved day that fails its checksum is reported as damaged. One from the first release has no checksum until it's saved again, so damage to it is only noticed if it leaves a flight that no log could give.
- A load of several days saves them one at a time. If it's interrupted, running it again finishes it.
