#!/bin/sh
# Whatever is wrong with a file, the built program, $PROGRAM, says so without reading the rest.
set -u
status=0

expect_refusal() {
  code=0
  "$PROGRAM" "$1" cleaned removed 2> err || code=$?
  if [ "$code" != 1 ] || ! grep -q "$2" err || [ -e cleaned ] || [ -e removed ]; then
    echo "$1: expected exit code 1 and \"$2\", but got $code: $(cat err)"
    return 1
  fi
}

# The file has this start, and then zeros up to a terabyte, which take no room on the disk.
try_file() {
  printf "$1" > huge
  dd if=/dev/null of=huge bs=1048576 seek=1048576 2> /dev/null
  expect_refusal huge "$2" || status=1
  rm huge
}

# The pipe has this start, and then 64 MB of zeros. Its writer mustn't get to the end of those.
try_pipe() {
  { printf "$1" && dd if=/dev/zero bs=1048576 count=64 2> /dev/null && touch finished; } |
    expect_refusal /dev/stdin "$2" || status=1
  if [ -e finished ]; then
    echo "all of a pipe was read before saying \"$2\""
    rm finished
    status=1
  fi
}

for comment in "" "#$(printf '%09000d' 0)\n"; do
  for try in try_file try_pipe; do
    $try "GIF89a$comment" "isn't a binary PGM or PPM picture"
    $try "P6 ${comment}2 x" "header is damaged"
    $try "P6 ${comment}0 2 255\n" "has no pixels"
    $try "P6 ${comment}2 2 65535\n" "don't run from 0 to 255"
    $try "P6 ${comment}2 2 255\n" "more data after its last pixel"
    $try "P6 ${comment}4294967296 4294967296 255\n" "ends before its last pixel"
  done

  # Only a file's size is known before it's read.
  try_file "P6 ${comment}1000000 1000000 255\n" "ends before its last pixel"
done

exit $status
