#!/usr/bin/env python3
"""Runs each command on a competition day, and the forecasts on a season and ten years of club days."""
import datetime
import glob
import pathlib
import random
import shutil
import sys
import time

sys.dont_write_bytecode = True
from harness import run, season


def ask(memory):
    forecast = ["--memory", memory, "--wind", "270/10", "--time", "13:00"]
    assert "is rated" in run("at", "%f,%f" % season.AIRFIELD, *forecast)
    assert len(run("map", "--radius", "1000", *forecast).splitlines()) == 2001 + 5
    start = ["--from", "%f,%f" % season.AIRFIELD, "--within", "500", "--height", "5000"]
    every = ["spots", "--top", "1000000", *forecast]
    assert len(run(*every, *start, "--cup").splitlines()) == len(run(*every).splitlines()) - 4
    return run("spots", *forecast)


def copy_days(memory, count):
    """Repeats a memory's days on earlier dates, until it has this many."""
    saved = sorted(glob.glob(f"{memory}/*.day"))
    for day in range(1, count - len(saved) + 1):
        date = datetime.date(2026, 5, 1) - datetime.timedelta(days=day)
        shutil.copy(saved[day % len(saved)], f"{memory}/{date}.day")


# 100 gliders fly for five hours each, with a fix every second.
rng = random.Random(2)
weather = season.Weather(rng, is_westerly=True)
for number in range(100):
    glider = season.Glider(rng, weather, 11 * 3600 + 20 * number)
    glider.interval = 1
    glider.fly(40, 0, 0)
    glider.fly(300, 32, 3)
    while glider.time < 16 * 3600:
        goal = complex(rng.gauss(0, 20000), rng.gauss(0, 20000))
        while glider.height > 600:
            glider.steer(goal, 30, -1.5)
        glider.climb()
    lines = ["HFDTE010526", "I013638ENL"] + glider.lines
    pathlib.Path(f"{number}.igc").write_text("\n".join(lines))
    pathlib.Path(f"{number}.half").write_text("\n".join(lines[: len(lines) // 2]))

assert "100 new flights" in run("--memory", "contest", "load", *glob.glob("*.igc"))
assert "Gliders" in run("--memory", "contest", "day", "2026-05-01")
assert "forgot 1 flight" in run("--memory", "contest", "forget", "2026-05-01", "7.igc")
assert "on 1 of 1 day" in ask("contest")

assert "100 new flights" in run("--memory", "loud", "load", "--engine-noise", "700", *glob.glob("*.igc"))

# Each glider's second recorder stopped halfway, and is loaded first.
assert "100 new flights" in run("--memory", "twice", "load", *glob.glob("*.half"))
assert run("--memory", "twice", "load", *glob.glob("*.igc")).count("in place of") == 100
assert ": 0 new flights" in run("--memory", "twice", "load", *glob.glob("*.half"), *glob.glob("*.igc"))
run("--memory", "twice", "forget", "2026-05-01", "7.igc")
assert " 7.half " in run("--memory", "twice", "day", "2026-05-01")

season.make("logs", days=1, flights=12)
run("--memory", "decade", "load", *glob.glob("logs/*.igc"))
copy_days("decade", 1500)
assert "of 1,500 days" in ask("decade")

# A question on 150 days of 20 flights has 2 seconds.
season.make("busy", days=5, flights=20)
run("--memory", "season", "load", *glob.glob("busy/*.igc"))
copy_days("season", 150)
for question in [["spots"], ["at", "%f,%f" % season.AIRFIELD], ["map"]]:
    started = time.monotonic()
    answer = run(*question, "--memory", "season", "--wind", "270/10", "--time", "13:00")
    assert time.monotonic() - started < 2 and "of 150 days" in answer, question
