#!/usr/bin/env python3
"""Loads several days while nobody reads the output, as happens after `| head`."""
import glob
import os
import signal
import subprocess
import sys

sys.dont_write_bytecode = True
from harness import PROGRAM, season

season.make("logs", days=3, flights=1, minutes=20)
reader, writer = os.pipe()
os.close(reader)
result = subprocess.run([PROGRAM, "load", *glob.glob("logs/*.igc")], stdout=writer)
assert result.returncode == -signal.SIGPIPE, result.returncode
days = sorted(os.listdir("thermal-memory"))
assert days == ["2026-05-01.day", "2026-05-02.day", "2026-05-03.day"], days
