# Notes

## Open questions
- **Should a source near a cell's edge be gathered into one spot?** Today it isn't. In the busy simulated season, one that's 200 m from an edge and works 95% of the time is listed as three spots, and the best of them has a chance of about 40%.
- **Should the engine in a log that doesn't count still speak against a third log?** Today a new log is only compared with those that count. So if a recorder's log loses to a longer one that lacks its powered climb, a still longer log with no sensor can replace that, and the climb counts. It's taken as an engine with no sensor.
- **Should a log that was "already loaded" get a second try once its rival is replaced?** It may be better than the log that counts by then. Today it doesn't, for rule 3, until a log of that flight is forgotten.
- **When did a log in an earlier release's day end?** The day only shows that to the minute. If a longer log climbs within that minute, the saved log is kept, as it may have heard an engine. But if it was itself soaring in that climb, it's replaced, since the thermal counts either way.

## Rules that must always hold
1. A climb under tow or engine power never counts, within the limits that README.md gives.
2. Gliders that circle together in one thermal are one event, and no forecast counts it twice. Rules 5 and 8 give way to this.
3. Loading a log again changes nothing, even one that has since been replaced.
4. Ground that nobody has crossed is shown as unknown, and never as poor.
5. A thermal is credited to the ground that it came from, under the wind and time of day that it had.
6. A spot ranks by how often it works when it's crossed, and not by how often it's visited or by one lucky climb.
7. What I've loaded is never lost or half saved, whether a load crashes or two run at once.
8. A source that gives climbs all day is credited in every forecast whose hours it gave them in, however many gliders use it.
9. The answers don't depend on the order in which different flights were loaded, or on how they were split between loads.
10. Of two logs of a flight, the better one counts, in either order, in one load or two. No flight counts twice.

## Other rules
- Logs are IGC files. A damaged fix is skipped with a warning, and one that's marked invalid is skipped silently. A file that holds more than one log is refused.
- A fix is damaged if its clock is over 10 minutes from those of the two fixes on each side. Any other is put within 12 hours of the fix before it, but never before the log's date.
- Height is the pressure altitude, or the GPS altitude if the pressure never changes. The ground is where the glider rested before takeoff, or else after landing, or else `load --ground METRES`.
- A log is cut into flights wherever the glider stands still, even if it's hovering in a strong wind, but not at a gap in the log above 100 m. A flight has to last 2 minutes and reach 100 m.
- A flight that was saved with 9 or 10 s between its fixes still counts.
- A flight belongs to the date at its takeoff by the sun, and not by UTC.
- An engine is on if ENL or MOP is 400 or more, if RPM is 100 or more, or between the events EON and EOF.
- Free flight starts once the glider has lost 40 m. It has to lose that again after an engine has run, after it gains 150 m without circling, and after a jump or a gap of over 15 s in the log.
- A climb is two circles or more, each within 45 s and 1,000 m, that gain 30 m at 0.3 m/s or better.
- The wind in a glider's circles is their drift, less what its speeds over the ground show that the pilot steered. Flights that were saved before this was measured keep their plain drift.
- The wind at a place is the mean of that over the day's circles, in which the long and the nearby count most. A thermal is taken to rise 1 m/s faster than gliders climb in it, and is traced from its lowest climb.
- Climbs are close if they're within 10 minutes of each other, and within 600 m in the drifting air or at the ground.
- Close climbs that are going on at the same moment are one gaggle, however long they overlap one after another, and even if one starts in the second that another ends. A lone climb is a gaggle too. A gaggle is never split.
- Gaggles are taken in order of their start, and ties go by takeoff, then file name, then track. One joins the earliest thermal that has a climb close to any of its own, and that started at most 10 minutes before it. Otherwise it starts a new thermal.
- A thermal counts once in each forecast whose wind it matches and whose hours hold the start of any of its climbs.
- A crossing is traced back to the ground just as a climb is, but ground that no glider has been directly over is never called poor.
- A crossing found nothing if it spent 10 s in a cell's air above 150 m, and sank at 0.3 m/s or more. Flying straight through lift counts neither way.
- A cell's empty crossings within 10 minutes of a first one count as one, and those within 5 minutes of its thermal don't count.
- Two logs are the same flight if they overlap for half of the shorter, and are within 150 m for nine tenths of that.
- A gap in a log holds none of the flight's minutes.
- A day from an earlier release doesn't show when a log's engine ran, and gives its length only to the minute. A longer log doesn't replace one that was with it in a climb and wasn't in free flight, unless the longer one shows an engine in a climb of the saved one.
- Within one load, a log goes last if another in that load is better.
- A log that was replaced or turned away is known again under any name. If no counted log overlaps it any more, it's "already loaded" as a replaced one.
- `forget` takes both the counted and the replaced logs of that name. It brings back the replaced logs of their flights, starting with the latest to be replaced. A log that never counted doesn't come back, but can then be loaded afresh.
- A log shows an engine in another's climb only if the two are together then. They are if they're within 150 m on the whole minutes before and after. If just one of those minutes says so, or they share neither, the engine has to be within 150 m of where the climb's circles could reach, and of their height.
- A forecast uses the counts from its hour and the hour on each side, in winds that differ from its own, as velocities, by at most 3 knots plus a quarter of its speed.
- `spots` lists dependable cells first, and then goes by chance. It leaves out those that are poor or unknown, or have had no thermal.
- A day that was saved under earlier rules is judged by today's, from the climbs and glides that were found when it was loaded. It's counted afresh for each question, which is slower, until `load`, `wind` or `forget` saves it again.
- A saved day that fails its checksum is reported as damaged. One from the first release has no checksum until it's saved again, so damage to it is only noticed if it leaves a flight that no log could give.
- A load of several days saves them one at a time. If it's interrupted, running it again finishes it.
