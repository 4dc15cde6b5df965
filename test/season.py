#!/usr/bin/env python3
"""Runs the built program on a made-up season, and checks that it finds what was planted there."""
import glob
import math
import subprocess
import sys

sys.dont_write_bytecode = True
from harness import PROGRAM, run, saved, season


def metres(source, place):
    latitude, longitude = map(float, source.split(","))
    there = season.degrees(place)
    east = (longitude - there[1]) * math.cos(math.radians(latitude))
    return 111195 * math.hypot(latitude - there[0], east)


def spots(wind):
    """Returns the words of each row."""
    lines = run("spots", "--wind", wind, "--time", "13:00", "--top", "1000").splitlines()
    return [line.split() for line in lines[3:-2]]


def report_on(place, wind):
    return run("at", "%f,%f" % season.degrees(place), "--wind", wind, "--time", "13:00")


assert "usage" in run("--help")
run("load", exit_code=2)
run("load", "missing.igc", exit_code=1)

true_climbs = season.make("logs")
files = sorted(glob.glob("logs/*.igc"))
rows = [line.split() for line in run("load", *files).splitlines() if line.startswith("  ")]
assert len(rows) == len(files)
assert sum(int(row[2]) for row in rows) == true_climbs

for wind, best, idle in [("270/10", "quarry", "village"), ("090/10", "village", "quarry")]:
    ranked = spots(wind)
    assert ranked[0][1] == "dependable", ranked[0]
    assert metres(ranked[0][0], season.SOURCES[best][0]) < 200, ranked[0]
    assert "rated dependable" not in report_on(season.SOURCES[idle][0], wind)
    assert "rated mixed" in report_on(season.SOURCES["hangars"][0], wind)
    assert "rated poor" in report_on(season.TOW_FIELD, wind)
    assert "is unknown" in report_on(30000j, wind)
    for trap in [season.TOW_FIELD, season.MOTOR_FIELD]:
        assert all(metres(row[0], trap) > 2000 for row in ranked)

before = saved("thermal-memory")
assert run("load", *files).count("already loaded") == len(files)
assert saved("thermal-memory") == before

# Four runs at once, each with some of every day's flights, save the same as one run did.
command = [PROGRAM, "--memory", "shared", "load"]
runs = [subprocess.Popen(command + files[n::4], stdout=subprocess.DEVNULL) for n in range(4)]
assert [process.wait() for process in runs] == [0] * 4
assert saved("shared") == before
