#!/usr/bin/env python3
"""Runs the built program on a busy club's season, whose sources aren't in the middle of a cell.

Fifty gliders a day fly from 10:00 to 17:00, and their pilots make for the sources that they know.
Each forecast is set beside the thermals that they really used in its hours. To try another season,
give a seed: PROGRAM=tmp/main test/busy_season.py 2
"""
import collections
import datetime
import math
import os
import random
import sys
import tempfile

sys.dont_write_bytecode = True
from harness import run, season

DAYS, FLIGHTS = 10, 50
METRES_NORTH = 111195  # in a degree
METRES_EAST = METRES_NORTH * math.cos(math.radians(season.AIRFIELD[0]))


def cells(east, north):
    """The airfield is in the middle of a cell, so a half is on an edge."""
    return complex(east * 0.015 * METRES_EAST, north * 0.01 * METRES_NORTH)


# Each has a place, the share of the time that it works, and how much pilots favour it.
SOURCES = {
    "house": (cells(1.3, 0.72), 0.95, 4),
    "edge": (cells(3.5, 2.0), 0.8, 1),
    "corner": (cells(0.5, 3.5), 0.8, 1),
    "patchy": (cells(-2.25, 1.3), 0.5, 1),
    "myth": (cells(-3.3, -1.2), 0.1, 4),
}

# A planted thermal is 600 m wide, and pilots circle as soon as they meet its edge.
NEAR = 700


def source_near(place):
    return next((name for name, (at, *_) in SOURCES.items() if abs(place - at) < NEAR), None)


# `ground` is where its air came from, and `cycle` says which of that ground's thermals it was.
Climb = collections.namedtuple("Climb", "ground cycle height start end")


class Local(season.Glider):
    def __init__(self, rng, weather, time):
        super().__init__(rng, weather, time)
        self.used = []

    def next_goal(self):
        if self.rng.random() < 0.2:
            return super().next_goal()
        places, _, favour = zip(*SOURCES.values())
        [place] = self.rng.choices(places, favour)
        return place + self.weather.wind * self.height / season.RISE

    def climb(self):
        age = self.height / season.RISE
        start, height, ground = self.time, self.height, self.place - self.weather.wind * age
        super().climb()
        self.used.append(Climb(ground, int(start - age) // season.CYCLE, height, start, self.time))


def place_of(text):
    latitude, longitude = map(float, text.split(","))
    east, north = longitude - season.AIRFIELD[1], latitude - season.AIRFIELD[0]
    return complex(east * METRES_EAST, north * METRES_NORTH)


def mean(places):
    return sum(places) / len(places)


def thermals_of(source, used):
    """Returns the climbs in each of a source's thermals."""
    thermals = collections.defaultdict(list)
    for day, climb in used:
        if source_near(climb.ground) == source:
            thermals[day, climb.cycle].append(climb)
    return thermals.values()


class Spot:
    def __init__(self, rank, row):
        source, self.rating, _, thermals, *_ = row.split()
        self.rank, self.place, self.thermals = rank, place_of(source), int(thermals)


folder = tempfile.TemporaryDirectory(dir=".")
os.chdir(folder.name)

rng = random.Random(int(sys.argv[1]) if sys.argv[1:] else 1)
planted = {name: (place, share, share) for name, (place, share, _) in SOURCES.items()}
used, by_file = [], {}
for day in range(DAYS):
    date = datetime.date(2026, 5, 1) + datetime.timedelta(days=day)
    weather = season.Weather(rng, is_westerly=True, sources=planted)
    for number in range(FLIGHTS):
        glider = Local(rng, weather, rng.randint(10 * 3600, 16 * 3600))
        glider.flight(minutes=60, has_engine=number % 6 == 5)
        name = f"{date}-{number:02}.igc"
        glider.save(name, date)
        by_file[name] = glider.used
        used += [(day, climb) for climb in glider.used]

rows = [line.split() for line in run("load", *by_file).splitlines() if line.startswith("  ")]
assert len(rows) == DAYS * FLIGHTS
for name, _, found, *_ in rows:
    # A pilot who turns straight back into a thermal may never have stopped circling.
    climbs = by_file[name]
    returns = sum(later.start - earlier.end < 90 for earlier, later in zip(climbs, climbs[1:]))
    assert len(climbs) - returns <= int(found) <= len(climbs), name

# Wherever the cells' edges fall, thermals are traced to the ground below their lowest climbs' air.
traced = [
    place_of(row.split()[2])
    for date in sorted({name[:10] for name in by_file})
    for row in run("day", date).split("Gliders\n")[1].splitlines()
]
for name in SOURCES:
    lowest = [min(climbs, key=lambda climb: climb.height) for climbs in thermals_of(name, used)]
    found = mean([place for place in traced if source_near(place) == name])
    error = abs(found - mean([climb.ground for climb in lowest]))
    assert error < 120, (name, error)

for hour in range(11, 17):
    forecast = ["--wind", "270/10", "--time", f"{hour}:00"]
    listing = run("spots", "--top", "1000", *forecast)
    spots = [Spot(rank, row) for rank, row in enumerate(listing.splitlines()[3:-2])]
    near = {name: [spot for spot in spots if source_near(spot.place) == name] for name in SOURCES}
    in_hours = [(day, climb) for day, climb in used if abs(climb.start // 3600 - hour) <= 1]

    # However many gliders use a source, the spots around it are credited with about as many
    # thermals as it gave. A planted one lasts 15 minutes, so it may be counted as two, and a gaggle
    # may stay from one into the next.
    for name in ["house", "edge", "corner", "patchy"]:
        credited, gave = sum(spot.thermals for spot in near[name]), len(thermals_of(name, in_hours))
        assert 2 / 3 < credited / gave < 3 / 2, (hour, name, credited, gave)

    # The busiest source is listed above one that works half the time. All that work are listed
    # above one that's visited as much as the busiest, and seldom works.
    assert near["house"][0].rating == "dependable", (hour, listing)
    assert near["house"][0].rank < near["patchy"][0].rank, (hour, listing)
    for name in ["house", "edge", "corner", "patchy"]:
        assert all(near[name][0].rank < spot.rank for spot in near["myth"]), (hour, name, listing)
    assert all(spot.rating != "dependable" for spot in near["myth"]), (hour, listing)

    # A source on an edge or a corner is one spot. Only the few of its thermals that are traced to
    # over 600 m from that spot's centre are in another.
    for name in ["edge", "corner"]:
        best, *strays = near[name]
        assert best.rating == "dependable" and best.rank < 4, (hour, name, listing)
        assert 5 * sum(spot.thermals for spot in strays) < best.thermals, (hour, name, listing)

    for trap in [season.TOW_FIELD, season.MOTOR_FIELD]:
        assert all(abs(spot.place - trap) > 2000 for spot in spots), (hour, trap)
