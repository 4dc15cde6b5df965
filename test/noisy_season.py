#!/usr/bin/env python3
"""Checks that --engine-noise gives a season of noisy cockpits the answers of a quiet one."""
import glob
import itertools
import sys

sys.dont_write_bytecode = True
from harness import run, saved, season


class VentedGlider(season.Glider):
    """Every third one reads 550 while it circles. The season's engines read 800."""

    circling_noises = itertools.cycle([550, 30, 30])

    def __init__(self, *arguments):
        super().__init__(*arguments)
        self.circling_noise = next(self.circling_noises)

    def climb(self):
        self.noise = self.circling_noise
        super().climb()
        self.noise = 30


def load(memory, *options):
    return run("--memory", memory, "load", *options, *sorted(glob.glob("logs/*.igc")))


def answers(memory):
    forecasts = [["--wind", wind, "--time", "13:00"] for wind in ["270/10", "090/10"]]
    questions = [["spots", "--top", "1000"], ["map"]]
    return [
        run("--memory", memory, *question, *forecast)
        for question in questions
        for forecast in forecasts
    ]


season.make("logs", days=10)
quiet_lines = load("quiet")

season.Glider = VentedGlider
season.make("logs", days=10)
assert load("raised", "--engine-noise", "700") == quiet_lines
assert answers("raised") == answers("quiet")
assert load("usual") != quiet_lines
assert answers("usual") != answers("quiet")

# No later level changes a log that's been loaded.
for memory in ["raised", "usual"]:
    before = saved(memory)
    for options in [[], ["--engine-noise", "100"], ["--engine-noise", "999"]]:
        assert load(memory, *options).count("already loaded") == 10 * 12
        assert saved(memory) == before
