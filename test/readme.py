#!/usr/bin/env python3
"""Runs the commands that README.md shows, and checks that they print what it says."""
import os
import pathlib
import re
import subprocess

project = pathlib.Path(__file__).resolve().parent.parent
readme = (project / "README.md").read_text()


def run(command):
    script = f'thermals() {{ "$PROGRAM" "$@"; }}\n{command}'
    return subprocess.run(["sh", "-c", script], capture_output=True, text=True)


def output_of(command):
    result = run(command)
    assert (result.returncode, result.stderr) == (0, ""), (command, result.stderr)
    return result.stdout


os.symlink(project / "demo", "demo")
build, alias, *commands = re.findall(r"^    (\S.*)$", readme, re.MULTILINE)
assert (build, alias) == ("stet build", "alias thermals=$PWD/tmp/main")  # PROGRAM stands for these.
outputs = {command: output_of(command) for command in commands}

# A block that comes straight after a command is what that command prints.
shown = re.findall(r"^    (\S[^\n]*)\n\n```\n(.*?)^```$", readme, re.MULTILINE | re.DOTALL)
assert len(shown) == readme.count("```") // 2 == 4
for command, answer in shown:
    assert outputs[command] == answer, f"README.md should show:\n{outputs[command]}"

# The table has an example of each other command.
examples = re.findall(r"^\| `(thermals .*?)` \|", readme, re.MULTILINE)
assert [example.split()[1] for example in examples] == ["at", "map", "day", "wind", "forget"]
for example in examples:
    if "DATE" in example:
        # Gliders circled on every day of the season, so `wind` gets as far as refusing.
        assert "has been measured" in run(example.replace("DATE", "2026-05-01")).stderr
    else:
        assert "is unknown" not in output_of(example), example
