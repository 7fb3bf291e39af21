#!/usr/bin/env python3
# Gives the built program, $PROGRAM, every mix of some awkward names. Whatever it makes of them, the
# photo has to survive, and if it exits with 0 then both results have to be there.
import itertools
import os
import subprocess
import sys
import tempfile
from pathlib import Path

PROGRAM = os.path.abspath(os.environ["PROGRAM"])

# The photo has no grain, so its pixels are kept. One with a long header is read whole.
HEADER = b"P5\n2 1\n255\n"
PHOTOS = [HEADER + b"ab", b"P5 #" + b"-" * 5000 + b"\n2 1 255 ab"]
CLEANED, REMOVED = HEADER + b"ab", HEADER + b"\x80\x80"

# A save of c2 removes a file that's named like its draft. Each file also has a link to it.
DRAFT = ".c2.08a27c07b54a6340.saving~"
FILES = ["a", "b", "c2", DRAFT]
NAMES = FILES + [f"link{name}" for name in FILES]


def contents(path):
    return path.read_bytes() if path.exists() else None


def harm(folder, data, photo, cleaned, removed):
    for name in FILES:
        (folder / f"link{name}").symlink_to(name)
    (folder / photo).write_bytes(data)

    command = [PROGRAM, photo, cleaned, removed]
    code = subprocess.run(command, cwd=folder, capture_output=True, timeout=60).returncode
    files = {name.removeprefix("link") for name in [photo, cleaned, removed]}
    if contents(folder / photo) != data:
        return "the photo was lost"
    if code == 0 and (contents(folder / cleaned), contents(folder / removed)) != (CLEANED, REMOVED):
        return "a result was lost"
    if code != 0 and files == {"a", "b", "c2"}:
        return "good names were refused"
    return None


Path(DRAFT).touch()
Path("photo").write_bytes(PHOTOS[0])
subprocess.run([PROGRAM, "photo", "c2", "removed"], capture_output=True, check=True)
assert not Path(DRAFT).exists(), "drafts are named differently now, so this wouldn't try one"

failures = []
for data, names in itertools.product(PHOTOS, itertools.product(NAMES, repeat=3)):
    with tempfile.TemporaryDirectory(dir=".") as folder:
        if found := harm(Path(folder), data, *names):
            failures.append(f"{' '.join(names)}: {found}")

if failures:
    sys.exit("\n".join(failures))
