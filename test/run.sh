#!/bin/sh
# Tests the files and exit codes of the built program, $PROGRAM. It runs in an empty folder.
set -eu

# Runs the program, saves what it prints in the files out and err, and checks its exit code.
expect_exit() {
  expected_code=$1
  shift
  code=0
  "$PROGRAM" "$@" > out 2> err || code=$?
  if [ "$code" != "$expected_code" ]; then
    echo "$*: expected exit code $expected_code, but got $code: $(cat err)"
    exit 1
  fi
}

printf 'P5\n2 1\n255\nab' > photo.pgm
expect_exit 0 photo.pgm cleaned.pgm removed.pgm
cmp photo.pgm cleaned.pgm

expect_exit 1 missing.pgm cleaned.pgm removed.pgm
expect_exit 2 photo.pgm

# A link to the photo is the photo.
ln -s photo.pgm soft.pgm
ln photo.pgm hard.pgm
expect_exit 2 photo.pgm cleaned.pgm soft.pgm
expect_exit 2 photo.pgm hard.pgm removed.pgm
expect_exit 2 soft.pgm cleaned.pgm photo.pgm

# So is a way to it through another folder, or through a file that's already open.
mkdir folder
ln -s . here
for name in folder/../photo.pgm here/photo.pgm /dev/fd/3; do
  expect_exit 2 photo.pgm cleaned.pgm "$name" 3<> photo.pgm
done
expect_exit 2 /dev/stdin cleaned.pgm photo.pgm < photo.pgm
cmp photo.pgm cleaned.pgm

# This is the draft that a killed save of c2 leaves, and the next one removes.
draft=.c2.08a27c07b54a6340.saving~
cp photo.pgm "$draft"
ln -s "$draft" recovered.pgm
expect_exit 2 "$draft" c2 removed.pgm
expect_exit 2 recovered.pgm c2 removed.pgm
expect_exit 2 /dev/stdin c2 removed.pgm < "$draft"
cmp photo.pgm "$draft"

# A result with that name would be removed too.
rm "$draft"
cat photo.pgm | expect_exit 2 /dev/stdin "$draft" c2
test ! -e "$draft"

# A link to a result that isn't there yet is that result.
ln -s new.pgm dangling.pgm
expect_exit 2 photo.pgm new.pgm dangling.pgm
cmp photo.pgm new.pgm

# The photo can come from a pipe, and a result can be thrown away.
cat photo.pgm | expect_exit 0 /dev/stdin piped.pgm /dev/null
cmp photo.pgm piped.pgm
expect_exit 0 /dev/stdin redirected.pgm /dev/null < photo.pgm
cmp photo.pgm redirected.pgm
expect_exit 0 photo.pgm kept.pgm /dev/null
cmp photo.pgm kept.pgm
expect_exit 0 photo.pgm /dev/null gray.pgm
cmp removed.pgm gray.pgm

mkfifo pipe
cat photo.pgm > pipe &
expect_exit 0 pipe named.pgm /dev/null
wait
cmp photo.pgm named.pgm

# A piped photo may be coming from either result, so only --replace lets one be replaced.
wall=$(dirname "$0")/photos/wall.pgm
wall_table=$(printf 'brightness   gray\n     64-79    6.9')
mkdir wall
cd wall
cp "$wall" wall.pgm
cat wall.pgm | expect_exit 2 /dev/stdin wall.pgm removed.pgm
grep -q -e --replace err
test ! -s out
test "$(ls -A | tr '\n' ' ')" = "err out wall.pgm "

expect_exit 0 wall.pgm cleaned.pgm removed.pgm
test "$(cat out)" = "$wall_table"
cat wall.pgm | expect_exit 0 /dev/stdin cleaned.pgm removed.pgm --replace
test "$(cat out)" = "$wall_table"

# It lifts no other refusal.
expect_exit 2 wall.pgm cleaned.pgm wall.pgm --replace
grep -q overwrite err
test ! -s out
expect_exit 2 /dev/stdin cleaned.pgm wall.pgm --replace < wall.pgm
cat wall.pgm | expect_exit 2 /dev/stdin cleaned.pgm cleaned.pgm --replace
cat wall.pgm | expect_exit 2 /dev/stdin "$draft" c2 --replace
cmp "$wall" wall.pgm

# Nor is a file replaced that the pipe's writer saves once the run has begun. The comment is more
# than a pipe holds, so by the time of the copy the program is reading.
{ printf 'P5 #%02000000d\n' 0 && cp wall.pgm late.pgm && tail -c +4 late.pgm; } |
  expect_exit 2 /dev/stdin early.pgm late.pgm
cmp wall.pgm late.pgm
test ! -e early.pgm

# Rectangles work with a piped photo, and a wrong one leaves the folder as it was.
photos=$(dirname "$wall")
mkdir ../dusk
cd ../dusk
cp "$photos/dusk.pgm" .
cat dusk.pgm | expect_exit 2 /dev/stdin a.pgm b.pgm --flat 80,0,39,38
grep -q 80,0,39,38 err
expect_exit 2 dusk.pgm a.pgm b.pgm --flat 80,0,39,38
expect_exit 2 dusk.pgm a.pgm b.pgm --flat 80,0,38,38 --flat 1,0,36,54
test "$(ls -A | tr '\n' ' ')" = "dusk.pgm err out "

cat dusk.pgm | expect_exit 0 /dev/stdin piped.pgm /dev/null --flat 96,32,22,22
test "$(cat out)" = "$(printf 'brightness   gray\n    96-111    3.6')"
expect_exit 0 --flat 96,32,22,22 dusk.pgm cleaned.pgm /dev/null
cmp cleaned.pgm piped.pgm

# A table works with a piped photo too.
mkdir ../table
cd ../table
cp "$wall" wall.pgm
printf '%s\n' "$wall_table" > table.txt
cat "$photos/dusk.pgm" | expect_exit 0 /dev/stdin piped.pgm /dev/null --grain table.txt
cmp out table.txt
expect_exit 0 --grain /dev/stdin "$photos/dusk.pgm" cleaned.pgm /dev/null < table.txt
cmp cleaned.pgm piped.pgm
rm cleaned.pgm piped.pgm

# It can't be a pipe, a device or a folder, and a named pipe with no writer isn't waited for.
mkfifo pipe
for name in pipe /dev/null /dev/zero .; do
  expect_exit 1 wall.pgm a.pgm b.pgm --grain "$name"
done
cat table.txt | expect_exit 1 wall.pgm a.pgm b.pgm --grain /dev/stdin
expect_exit 1 wall.pgm a.pgm /dev/null --grain /dev/null

# No other name for it can be a result, and no save may take it for a leftover draft.
ln -s table.txt soft.txt
ln table.txt "$draft"
expect_exit 2 wall.pgm a.pgm soft.txt --grain table.txt --replace
expect_exit 2 wall.pgm table.txt b.pgm --grain soft.txt
expect_exit 2 wall.pgm table.txt b.pgm --grain /dev/stdin < table.txt
cat wall.pgm | expect_exit 2 /dev/stdin a.pgm table.txt --grain table.txt --replace
expect_exit 2 wall.pgm c2 b.pgm --grain "$draft"
test "$(cat table.txt)" = "$wall_table"
rm "$draft"
test "$(ls -A | tr '\n' ' ')" = "err out pipe soft.txt table.txt wall.pgm "

# A wrong table is refused without reading the rest, which here is a terabyte of zeros.
dd if=/dev/null of=table.txt bs=1048576 seek=1048576 2> /dev/null
expect_exit 1 wall.pgm a.pgm b.pgm --grain table.txt
grep -q "table.txt: line 3" err
rm table.txt

# An amount works with a piped photo, and a wrong one leaves the folder as it was.
mkdir ../amount
cd ../amount
printf 'brightness red green blue\n48-63 - 5.5 5\n80-95 6 - -\n' > table.txt
printf 'brightness   gray\n\n' > short.txt
expect_exit 2 "$photos/plaster.pgm" a.pgm b.pgm --amount 201
grep -q -e --amount err
cat "$photos/plaster.pgm" | expect_exit 2 /dev/stdin a.pgm b.pgm --amount 70.5
grep -q -e --amount err

# So does a table that was cut short after its heading.
expect_exit 1 "$photos/smeared.pgm" a.pgm b.pgm --grain short.txt
grep -q short.txt err
test ! -s out
test "$(ls -A | tr '\n' ' ')" = "err out short.txt table.txt "

set -- --grain table.txt --strength 120 --amount 50
cat "$photos/swatch.ppm" | expect_exit 0 /dev/stdin piped.ppm piped_removed.ppm "$@"
expect_exit 0 "$photos/swatch.ppm" cleaned.ppm removed.ppm "$@"
cmp cleaned.ppm piped.ppm
cmp removed.ppm piped_removed.ppm
