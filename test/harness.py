"""What the scripts here share: the built program, and demo/season.py to make up its logs."""
import os
import pathlib
import subprocess
import sys

PROJECT = pathlib.Path(__file__).resolve().parent.parent
PROGRAM = os.path.abspath(os.environ["PROGRAM"])

sys.path.insert(0, str(PROJECT / "demo"))
import season


def run(*arguments, exit_code=0):
    """Returns what a command prints."""
    result = subprocess.run([PROGRAM, *arguments], capture_output=True, text=True)
    assert result.returncode == exit_code, (arguments[:4], result.returncode, result.stderr)
    return result.stdout


def saved(memory):
    return {file.name: file.read_bytes() for file in pathlib.Path(memory).iterdir()}
