#!/usr/bin/env python3
# Runs a 24-megapixel color photo through the built program, $PROGRAM.
#
# The photo repeats a small motif, so away from the edges the result has to repeat too. The motif's
# sides share no factor with a tile's or a strip's, so a seam anywhere would break the pattern.
# Every byte of the removed picture is checked against the photo and the cleaned picture.
import functools
import os
import random
import subprocess
import time

WIDTH, HEIGHT = 6000, 4000
MOTIF = 101
RADIUS = 5
MARGIN = 6
HEADER = b"P6\n%d %d\n255\n" % (WIDTH, HEIGHT)
ROW_SIZE = WIDTH * 3


def true_level(x):
    return 30 if x < MOTIF // 2 else 180


def grainy_row():
    motif_row = bytes(
        round(random.gauss(true_level(x), 4 + true_level(x) / 30))
        for x in range(MOTIF)
        for _ in range(3)
    )
    return (motif_row * (WIDTH // MOTIF + 1))[:ROW_SIZE]


def read_rows(name):
    with open(name, "rb") as file:
        assert file.read(len(HEADER)) == HEADER, f"{name} has the wrong header"
        rows = list(iter(lambda: file.read(ROW_SIZE), b""))
    assert [len(row) for row in rows] == [ROW_SIZE] * HEIGHT, f"{name} has the wrong size"
    return rows


def error(rows):
    return sum(
        abs(row[i] - true_level(i // 3)) for row in rows[:MOTIF] for i in range(MOTIF * 3)
    )


@functools.cache
def removed_row(before, after):
    return bytes(min(max(128 + 4 * (b - a), 0), 255) for b, a in zip(before, after))


def mirrored(at, side):
    return min(abs(at), 2 * (side - 1) - at)


@functools.cache
def patch(x, y):
    return b"".join(
        photo[mirrored(v, HEIGHT) % MOTIF][3 * mirrored(u, WIDTH) :][:3]
        for v in range(y - 1, y + 2)
        for u in range(x - 1, x + 2)
    )


# Returns the pixels in a search area whose patches are within the limit.
def look_alikes(x, y, limit):
    span = range(-RADIUS, RADIUS + 1)
    others = [patch(x + dx, y + dy) for dx in span for dy in span]
    own = patch(x, y)
    return [each[12:15] for each in others if sum(abs(a - b) for a, b in zip(own, each)) <= limit]


random.seed(1)
photo = [grainy_row() for _ in range(MOTIF)]
with open("photo.ppm", "wb") as file:
    file.write(HEADER)
    file.writelines(photo[y % MOTIF] for y in range(HEIGHT))

start = time.monotonic()
command = [os.environ["PROGRAM"], "photo.ppm", "cleaned.ppm", "removed.ppm"]
subprocess.run(command, check=True, timeout=300)  # A development build takes about a minute.
print(f"24 megapixels took {time.monotonic() - start:.2f} s")

assert error(read_rows("cleaned.ppm")) < error(photo) / 4, "too much grain is left"
for name in ["cleaned.ppm", "removed.ppm"]:
    inner = [row[MARGIN * 3 : -MARGIN * 3] for row in read_rows(name)[MARGIN:-MARGIN]]
    assert inner[MOTIF:] == inner[:-MOTIF], f"{name} doesn't repeat downward"
    for row in inner[:MOTIF]:
        assert row[MOTIF * 3 :] == row[: -MOTIF * 3], f"{name} doesn't repeat across"

for y, (cleaned, removed) in enumerate(zip(read_rows("cleaned.ppm"), read_rows("removed.ppm"))):
    assert removed == removed_row(photo[y % MOTIF], cleaned), f"row {y} of removed.ppm is wrong"

# At the largest amount, each change is doubled as far as its look-alikes' range allows. A grain of
# 8 makes the noise limit 14 for each of a patch's 27 samples.
with open("even.txt", "w") as file:
    file.write("brightness red green blue\n0-15 8 8 8\n")
subprocess.run(command + ["--grain", "even.txt"], check=True, timeout=300)
filtered = read_rows("cleaned.ppm")[:MOTIF]
subprocess.run(command + ["--grain", "even.txt", "--amount", "200"], check=True, timeout=300)
pushed = read_rows("cleaned.ppm")
assert pushed[MARGIN + MOTIF : -MARGIN] == pushed[MARGIN : -MARGIN - MOTIF], "there's a seam"
for y in range(MOTIF):
    for x in [*range(MOTIF), *range(WIDTH - MARGIN, WIDTH)]:
        for i, levels in enumerate(zip(*look_alikes(x, y, 27 * 14)), 3 * x):
            wanted = 2 * filtered[y][i] - photo[y][i]
            assert pushed[y][i] == min(max(wanted, min(levels)), max(levels)), f"row {y} is wrong"

# The whole photo can be one rectangle, and the table that it gives can be given back.
table = subprocess.check_output(command + ["--flat", f"0,0,{WIDTH},{HEIGHT}"], timeout=300)
assert b"16-31" in table and b"176-191" in table, "a band wasn't measured"
with open("table.txt", "wb") as file:
    file.write(table)
assert subprocess.check_output(command + ["--grain", "table.txt"], timeout=300) == table
assert error(read_rows("cleaned.ppm")) < error(photo) / 4, "the table left too much grain"
