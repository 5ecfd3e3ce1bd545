#!/usr/bin/env python3
"""Tries to hide a line behind each line break that Python knows, since its list isn't ours."""
import os
import subprocess
import sys
from pathlib import Path

TEXT = (Path(__file__).resolve().parent.parent / "examples" / "lily-pond.txt").read_text()


def is_refused(line_break):
    record = f"# House rule:{line_break}captures required\n{TEXT}"
    run = subprocess.run([os.environ["PROGRAM"], "-"], input=record.encode(), capture_output=True)
    return run.returncode == 1 and b"line 1: this line has an unusual line break" in run.stderr


breaks = [char for char in map(chr, range(sys.maxunicode + 1)) if len(f"a{char}b".splitlines()) > 1]
accepted = [char for char in breaks if not is_refused(char)]
assert accepted == ["\n"], accepted
