#!/usr/bin/env python3
"""Gives the built program its record in each way, and each kind of place to save to."""
import os
import subprocess
from pathlib import Path

TEXT = (Path(__file__).resolve().parent.parent / "examples" / "lily-pond.txt").read_text()

READINGS = [
    '"$PROGRAM" record',
    '"$PROGRAM" link',
    '"$PROGRAM" /dev/stdin < record',
    '"$PROGRAM" - < record',
    '"$PROGRAM" - <> record',
    'cat record | "$PROGRAM" -',
    'sed s/^title/#/ record | "$PROGRAM" -',
    '"$PROGRAM" <(cat record)',
]

EXIT_CODES = {
    "record": 2, "./record": 2, "link": 2, "folder/../record": 2,
    "new": 0, "as-long": 0, "/dev/null": 0, "/dev/stdout": 0, ">(cat)": 0,
    "folder": 3, "missing/new": 3, "record/new": 3, "loop": 3, "long" * 100: 3,
}

os.mkdir("folder")
os.symlink("record", "link")
os.symlink("loop", "loop")
wrong = []
for reading in READINGS:
    for out, expected in EXIT_CODES.items():
        Path("record").write_text(TEXT)
        Path("as-long").write_text(TEXT.upper())
        Path("new").unlink(missing_ok=True)
        command = f"{reading} -o {out}"
        code = subprocess.run(["bash", "-c", command], capture_output=True, timeout=60).returncode
        if Path("record").read_text() != TEXT:
            wrong.append(f"{command:.60} lost the record")
        elif code != expected:
            wrong.append(f"{command:.60} exited with {code}, and not {expected}")

# A long file is read in pieces, and a heading may lie across two of them.
for size in [2**power + offset for power in (12, 16, 17, 20) for offset in range(-10, 2)]:
    for word, expected in [("snapshot", 2), ("snapshots", 0)]:
        Path("long").write_text(f"{'#' * size}\n{word}")
        command = [os.environ["PROGRAM"], "record", "--list", "-o", "long"]
        code = subprocess.run(command, capture_output=True, timeout=60).returncode
        if code != expected:
            wrong.append(f"{word} after {size} bytes exited with {code}, and not {expected}")

assert not wrong, "\n".join(wrong)
