# Notes

## Open questions
- **What has a glider "crossed" when there's wind?** Its air left the ground upwind, so a crossing is traced back just as a climb is. Otherwise the ground below a leaning thermal would get the blame while the source got the credit. To keep the spec's promise either way, ground that no glider has been directly over is never called poor.
- **How is an engine known in a log with no engine sensor?** Only by how it flies: the launch, a long straight climb, or circles too wide or fast for a soaring glider. An engine that's started in the air and flown in slow, tight circles can't be told from a thermal, so such logs shouldn't be loaded.
- **Should the first thermal after release count?** Not if the glider climbs on without first losing height, since a track can't show where the tow ended. That loses some real climbs, which is the safer mistake.
- **How high is the ground?** There's no terrain map, so it's taken to be level with the airfield. Under hills, a source is placed too far upwind.

## Rules that must always hold
1. A climb under tow or engine power never counts.
2. Several gliders sharing one thermal count as one event.
3. Loading a flight twice changes nothing.
4. Ground that nobody has crossed is shown as unknown, and never as poor.
5. A thermal is credited to the ground that it came from, under the wind and time of day that it had.
6. A spot ranks by how often it works when it's crossed, and not by how often it's visited or by one lucky climb.
7. What I've loaded is never lost or half saved, whether a load crashes or two run at once.
