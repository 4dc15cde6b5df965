# Reviews

## 2027-01-09, at 5284f9d
I read the code, and ran the built program on simulated logs. These gave no fault: odd option values and file names, the antimeridian and midnight, a saved day cut at every length, links, closed pipes, killed and parallel loads, 300 flights in a day, and some 500 drawn flights with cut or damaged logs, loaded and forgotten at random.

Below, gliders fly at 25 m/s, sink at 1 m/s, and circle at 15° a second. Logs start and end at rest.

### Bugs, worst first
**1. In wind, a source that's stronger or weaker than the day's other thermals loses its empty crossings, and is rated far too well.**
- Input: 10 days in a wind of 270/15, with 4 gliders a day, 40 minutes apart from 12:00. Each is towed north to 1,000 m, and glides on north through the same place at 850 m. There, one glider a day circles for 2 minutes at 2.5 m/s, and the other three sink straight through. Later, each climbs for 2 minutes at 1.5 m/s somewhere else. Ask `spots --wind 270/15 --time 13:00`.
- Right: mixed, 22%, 10 of 40. All 40 flew through the very place and height of that source's lift (rule 6, and SPEC.md's "crossings that found nothing"). The program does say so in a calm, or if the source gives 1.5 or 2 m/s.
- Got: **dependable, 71%, 10 of 10**, at the top of the list. So pilots who go to its "Look at" and find nothing don't mark it down.
- Also: a weak source of 0.8 m/s among 2 m/s thermals gets the same 71% in 10 knots. If the gliders come on random headings, the first case gets dependable, 37%, 10 of 23.

**2. A powered climb counts although a log shows its engine, if the other log of the flight is in two parts.**
- Input: a 55-minute flight from 12:00 circles under power from 12:07 to 12:10. mop.igc has MOP at 800 for that, and stops at 12:30. deaf.igc has the whole flight, with ENL at 30. At 12:13 it stands still for 6 s against a strong wind, so it's cut in two there, while mop.igc, with a fix every 8 s, isn't. Load both at once in either order, or deaf.igc and then mop.igc.
- Right: no thermal (rule 1). README.md says that the log that shows the engine is the better, "even if it's shorter", and none of its limits covers this.
- Got: "The day has 1 thermal", and mop.igc is "already loaded as deaf.igc", with no warning. With mop.igc in an earlier load, there's no thermal.
- The same happens with no hovering, if the deaf recorder restarts at 12:13 and writes two files.

**3. The better log loses its real thermals if it's in two parts, and is loaded after the worse one.**
- Input: a flight from 12:00 has thermals at 12:05 and 12:12, and circles under power after 12:20. whole.igc has all of it, with no sensor. A recorder with ENL has all of it too, as p1.igc up to 12:16:40 and p2.igc from then. Run `load whole.igc`, and then `load p1.igc p2.igc`.
- Right: 2 thermals, as in the other order or in one load (rules 7 and 10). Every log that covers those two climbs shows them as free.
- Got: no thermals, and "Nobody circled". p1.igc is "already loaded as whole.igc", which p2.igc replaces in the same load.
- The same happens with just two files, if a hover cuts the ENL log alone in two. Loading it again doesn't mend it. NOTES.md's "no second try" describes this, but rule 10 rules it out.

### For the owner to decide
Each of these was tried, follows a rule or a limit that's written down, and could hurt a user.
- **A raised level lets a tow count.** One that sinks 45 m and then circles with ENL at 550 gives no thermal at 400, and a 4 m/s thermal at 700. The ticket says that no level hides a tow.
- **Other powered climbs count too:** an engine with no sensor, a circling launch after a touch-and-go with no sensor, and an engine that MOP shows when a longer log at 400 has a noisy cockpit in another climb.
- **A plain reload can undo a level.** Two recorders in one glider read 550 in its circles, and both logs are loaded. Forget the one that counts and load it at 700, as README.md says, and its thermal is back. Then load the folder again with no option: the second log replaces it, and the thermal is gone.
- **The option can change how a file with no ENL loads,** which the ticket rules out. In that tie between MOP and noise, the MOP log is turned away without the option, and wins with it. Winning is the safer answer.
- **Flying straight through lift can count against the ground,** though NOTES.md says that it counts neither way. Twelve gliders on 3 days each rose at 2 m/s for 220 m over one field, and it's rated poor, since they sank over the cell as a whole.
- **A tug's descent counts as looking for lift.** Twelve dives at 4 m/s with the engine idling, and no glider, rate the ground poor.
- **Real thermals are dropped without a word:** the first after a release in lift, one after 150 m gained under a cloud street, one with a GPS jump or a 17 s gap in its first circles, one in circles of 1,080 m, and some at 8 s a fix in 23 knots. Of two climbs that are 28 s and 1 km apart, only the first is credited with a source.
- **A gaggle keeps one wind.** Forty gliders kept one going for 2 h 40 min while the wind backed from west to south, and a forecast for the south has no spot.
- **`--ground` is ignored if a log starts in the air and ends at rest.** After a landing 300 m above the airfield, the source moved 500 m in 10 knots.
- **`forget` takes every file that was loaded under that name** on that day, such as two gliders' cards that each hold flight.igc.
