# Reviews
Each review is of the commit that it names. Five of the six bugs below have since been fixed. The climb of 2¾ circles and the other cases stay, and are among README.md's limits.

## 2027-01-09, at 5284f9d
I read the code, and ran the built program on simulated logs. These gave no fault: odd option values and file names, the antimeridian and midnight, a saved day cut at every length, links, closed pipes, killed and parallel loads, 300 flights in a day, and some 500 drawn flights with cut or damaged logs, loaded and forgotten at random.

Below, gliders fly at 25 m/s, sink at 1 m/s, and circle at 15° a second. Logs start and end at rest.

### Bugs, worst first
**1. In wind, a source that's stronger or weaker than the day's other thermals loses its empty crossings, and is rated far too well.**
- Input: 10 days in a wind of 270/15, with 4 gliders a day, 40 minutes apart from 12:00. Each is towed north to 1,000 m, and glides on north through the same place at 850 m. There, one glider a day circles for 2 minutes at 2.5 m/s, and the other three sink straight through. Later, each climbs for 2 minutes at 1.5 m/s somewhere else. Ask `spots --wind 270/15 --time 13:00`.
- Right: mixed, 22%, 10 of 40. All 40 flew through the very place and height of that source's lift (rule 6, and SPEC.md's "crossings that found nothing"). The program does say so in a calm, or if the source gives 1.5 or 2 m/s.
- Got: **dependable, 71%, 10 of 10**, at the top of the list. So pilots who go to its "Look at" and find nothing don't mark it down.
- Also: a weak source of 0.8 m/s among 2 m/s thermals gets the same 71% in 10 knots. If the gliders come on random headings, the first case gets dependable, 37%, 10 of 23.

**2. A powered climb counts although a log shows its engine, if the other log of the flight is in two parts.**
- Input: a 55-minute flight from 12:00 circles under power from 12:07 to 12:10. mop.igc has MOP at 800 for that, and stops at 12:30. deaf.igc has the whole flight, with ENL at 30. At 12:13 it stands still for 6 s against a strong wind, so it's cut in two there, while mop.igc, with a fix every 8 s, isn't. Load both at once in either order, or deaf.igc and then mop.igc.
- Right: no thermal (rule 1). README.md says that the log that shows the engine is the better, "even if it's shorter", and none of its limits covers this.
- Got: "The day has 1 thermal", and mop.igc is "already loaded as deaf.igc", with no warning. With mop.igc in an earlier load, there's no thermal.
- The same happens with no hovering, if the deaf recorder restarts at 12:13 and writes two files.

**3. The better log loses its real thermals if it's in two parts, and is loaded after the worse one.**
- Input: a flight from 12:00 has thermals at 12:05 and 12:12, and circles under power after 12:20. whole.igc has all of it, with no sensor. A recorder with ENL has all of it too, as p1.igc up to 12:16:40 and p2.igc from then. Run `load whole.igc`, and then `load p1.igc p2.igc`.
- Right: 2 thermals, as in the other order or in one load (rules 7 and 10). Every log that covers those two climbs shows them as free.
- Got: no thermals, and "Nobody circled". p1.igc is "already loaded as whole.igc", which p2.igc replaces in the same load.
- The same happens with just two files, if a hover cuts the ENL log alone in two. Loading it again doesn't mend it. NOTES.md's "no second try" describes this, but rule 10 rules it out.

### For the owner to decide
Each of these was tried, follows a rule or a limit that's written down, and could hurt a user.
- **A raised level lets a tow count.** One that sinks 45 m and then circles with ENL at 550 gives no thermal at 400, and a 4 m/s thermal at 700. The ticket says that no level hides a tow.
- **Other powered climbs count too:** an engine with no sensor, a circling launch after a touch-and-go with no sensor, and an engine that MOP shows when a longer log at 400 has a noisy cockpit in another climb.
- **A plain reload can undo a level.** Two recorders in one glider read 550 in its circles, and both logs are loaded. Forget the one that counts and load it at 700, as README.md says, and its thermal is back. Then load the folder again with no option: the second log replaces it, and the thermal is gone.
- **The option can change how a file with no ENL loads,** which the ticket rules out. In that tie between MOP and noise, the MOP log is turned away without the option, and wins with it. Winning is the safer answer.
- **Flying straight through lift can count against the ground,** though NOTES.md says that it counts neither way. Twelve gliders on 3 days each rose at 2 m/s for 220 m over one field, and it's rated poor, since they sank over the cell as a whole.
- **A tug's descent counts as looking for lift.** Twelve dives at 4 m/s with the engine idling, and no glider, rate the ground poor.
- **Real thermals are dropped without a word:** the first after a release in lift, one after 150 m gained under a cloud street, one with a GPS jump or a 17 s gap in its first circles, one in circles of 1,080 m, and some at 8 s a fix in 23 knots. Of two climbs that are 28 s and 1 km apart, only the first is credited with a source.
- **A gaggle keeps one wind.** Forty gliders kept one going for 2 h 40 min while the wind backed from west to south, and a forecast for the south has no spot.
- **`--ground` is ignored if a log starts in the air and ends at rest.** After a landing 300 m above the airfield, the source moved 500 m in 10 knots.
- **`forget` takes every file that was loaded under that name** on that day, such as two gliders' cards that each hold flight.igc.

## 2027-01-09, at 6407fc1
I looked where the review above didn't, and didn't try its bugs again. The code is the same, and the simulated gliders fly as they did there, except where I say otherwise.

These gave no fault:
- the edges of ENL, MOP and RPM, in a log with other extensions, other records and Latin-1 text
- `spots`, `at`, `map` and `--cup` in the south and west, a log from a pipe, and a save that hit the limit on a file's size
- memories that four earlier releases made, reloaded at three levels
- 2,500 drawn climbs at 1 to 8 s a fix, in 0 to 30 knots. Of those that were found, all but 7 had their wind within 2 knots and their source within 300 m
- 300 days of 50 five-hour flights, on which `spots` took 13 s

### Bugs, worst first
**1. A thermal is credited to the opposite wind, and to ground 2 km away, if a gaggle nearby has another wind.**
- Input: 10 days with a sea-breeze front. Each day at 12:06, six gliders share a thermal in 270/10. About 5 km east of them, one glider climbs for 5 minutes at 2 m/s from 800 m, in 090/10. Ask `spots --time 13:00` for each wind.
- Right: the lone glider's source, 52.2682,0.0164, is listed for 090/10 and not for 270/10 (rule 5). Its twelve circles show that wind plainly, and the program gives just that answer if its logs are loaded alone.
- Got: `day` gives that thermal the wind **270/6**, and a source 2.2 km to the west. That ground gave no thermal, but it's listed for 270/10 as **dependable, 71%, 10 of 10**. For 090/10, "Nobody has flown in such conditions". There's no warning.
- Also: if the wind turns instead, and the lone glider climbs in 090/10 half an hour after the six and in the same place, it gets 270/2 and a source 1.7 km off. NOTES.md's mean wind describes all this, but rule 5 makes no exception for it.

**2. A climb of nearly three circles that gains 66 m isn't counted, and its ground can be rated poor.**
- Input: a calm, and 10 days of 4 gliders, 40 minutes apart from 12:00. In free flight over one field, each circles for 66 s at 1 m/s, which is 2¾ circles of 24 s. It sinks at 2 m/s for a minute before and after, and later climbs somewhere else. Ask `at` for that field, with `--wind 000/0 --time 13:00`.
- Right: dependable, 40 of 40. NOTES.md says that a climb is two circles or more that gain 30 m at 0.3 m/s or better, and any two of these circles gain 48 m. The program does say 40 of 40 if they circle for 96 s.
- Got: no thermal there, and **poor, 0 of 40, on strong evidence**.
- Also: with the usual sink around it, the field isn't marked down, but the climb is still lost. So is one of 60 s at 1 m/s, or of 72 s at 0.8 m/s.

**3. A flight is skipped for having "over 8 s between fixes", although most of its fixes are 1 s apart.**
- Input: a recorder that takes a fix every second while it circles, and every 10 s otherwise. The flight lasts 45 minutes, with three climbs of 2 minutes at 3 m/s. Of its 593 fixes, 232 are over 8 s from the one before.
- Right: it loads, with 3 thermals. README.md skips a flight if *most* of its fixes are over 8 s apart, and here 39% are. Every circle is logged once a second.
- Got: "skipped 1 flight with over 8 s between fixes, which can't show circling", exit code 0, and nothing saved.
- Also: with climbs of 200 s it's still skipped, though only 30% are that far apart. With climbs of 4 minutes, the same recorder's log loads and gives its 3 thermals. So only its flights with the most circling count.

### For the owner to decide
Each of these was tried, follows a rule or a limit that's written down, and could hurt a user.
- **Ground below a hilltop airfield is rated too well.** Empty crossings only count from 150 m above the airfield, but climbs count at any height. A source that worked for 10 of 40 gliders is mixed, 22%, if they cross it 200 m above the airfield. At 100 m, which may be far above a valley, it's dependable, 71%, 10 of 10. README.md's limit on level ground only speaks of misplaced sources.
- **A second recorder whose clock is 7 s out makes a flight count twice.** At 30 m/s the logs are over 150 m apart. A powered climb then counts from the log with no sensor, though the other shows the engine. It's the same at 18 s, which is how far GPS time is from UTC. At 3 s it's right.
- **Days on which nobody circled are left out, and `spots` doesn't say that any are waiting for `wind`.** Those are the worst days. With 8 of 10 days like that, a spot is dependable, 66%, 8 of 8. Once their wind is given it's mixed, 18%, 8 of 40. Only `load` and `day` mention it.
- **One lucky climb outranks a well-tried source,** against the spirit of rule 6. A spot with 8 of 40 on strong evidence (18%) came 25th, below 22 spots with 1 of 1 (20%). So it wasn't in the default list of 10.
- **A log that runs on to the next day, across a gap of over 12 hours, is all put on its first date,** with no warning. If the two days' flights are at the same time of day, one is lost.
- **A barometer's faults are believed, though the GPS altitude is good.** One that drops to 0 in flight loses the later thermals, with no warning. One that reads 0 for most of the rest before takeoff, at a 700 m airfield, moved a source 1.8 km in 15 knots. In a log with no barometer, a single 00001 among the zeros gives "has no flight".
- **A wide source is split up and marked down.** A square of 1.5 km, where 60% of visits found a thermal, became four spots of 17% to 31%. README.md only warns of a weak spot beside it.
- **Hills move a source about as README.md says:** 500 m for 300 m of hill in 10 knots.
