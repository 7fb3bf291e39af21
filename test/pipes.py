#!/usr/bin/env python3
# Gives the built program, $PROGRAM, a photo by each route, with every mix of old and new results.
# Without --replace, a run on a piped photo has to leave every file that was there as it was.
import itertools
import os
import subprocess
import sys
import tempfile
from pathlib import Path

PROGRAM = os.path.abspath(os.environ["PROGRAM"])

# The photo has no grain, but a result drops its comment, so neither result equals it.
PHOTO = b"P5 #mine\n2 1 255 ab"
CLEANED, REMOVED = b"P5\n2 1\n255\nab", b"P5\n2 1\n255\n\x80\x80"

# Each is the start of a shell command.
PIPED = [
    'cat photo | "$0" /dev/stdin',
    'cat photo > fifo & trap "kill $! 2> /dev/null" EXIT; "$0" fifo',
    'cat photo > fifo & trap "kill $! 2> /dev/null" EXIT; "$0" to_fifo',
]
NOT_PIPED = ['"$0" photo', '"$0" /dev/stdin < photo', 'cat other | "$0" photo']

NEW = ["new", "dangling", "/dev/null"]
THE_PHOTO = ["photo", "to_photo"]
OLD = THE_PHOTO + ["other", "empty"]


def fill(folder):
    for name, data in [("photo", PHOTO), ("other", b"\xff\xd8 a JPEG"), ("empty", b"")]:
        (folder / name).write_bytes(data)
    os.mkfifo(folder / "fifo")
    for name, target in [("to_photo", "photo"), ("to_fifo", "fifo"), ("dangling", "nothing")]:
        (folder / name).symlink_to(target)


def files(folder):
    return {path.resolve(): path.read_bytes() for path in folder.iterdir() if path.is_file()}


def fault(folder, route, cleaned, removed, option):
    fill(folder)
    expected = files(folder)
    results = {cleaned, removed}
    if route in NOT_PIPED:
        is_refused, reason = not results.isdisjoint(THE_PHOTO), b"would overwrite the photo"
    elif option:
        is_refused, reason = results == set(THE_PHOTO), b"would overwrite the other"
    else:
        is_refused, reason = not results.isdisjoint(OLD), b"--replace"

    for name, data in [(cleaned, CLEANED), (removed, REMOVED)]:
        if not is_refused and name != "/dev/null":
            expected[(folder / name).resolve()] = data

    command = ["sh", "-c", f"{route} {cleaned} {removed} {option}", PROGRAM]
    result = subprocess.run(command, cwd=folder, capture_output=True, timeout=60)
    if result.returncode != (2 if is_refused else 0) or (reason in result.stderr) != is_refused:
        return f"it exited with {result.returncode} and {result.stderr}"
    if files(folder) != expected:
        return "it left the wrong files"
    return None


failures = []
for route, results, option in itertools.product(
    PIPED + NOT_PIPED, itertools.permutations(NEW + OLD, 2), ["", "--replace"]
):
    with tempfile.TemporaryDirectory(dir=".") as folder:
        if found := fault(Path(folder), route, *results, option):
            failures.append(f"{route} {' '.join(results)} {option}: {found}")

if failures:
    sys.exit("\n".join(failures))
