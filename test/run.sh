#!/bin/sh
# Tests the output and exit codes of the built program, $PROGRAM. It runs in an empty folder.
set -e
set -u

# Runs a command, saves what it prints in the files out and err, and checks its exit code.
expect_exit() {
  expected_code=$1
  shift
  code=0
  "$@" > out 2> err || code=$?
  if [ "$code" != "$expected_code" ]; then
    echo "$*: expected exit code $expected_code, but got $code: $(cat err)"
    exit 1
  fi
}

expect_text() {
  grep -qF -- "$2" "$1" || { echo "expected '$2' in $1, but got: $(cat "$1")"; exit 1; }
}

facet() {
  printf 'facet normal 0 0 0\nouter loop\nvertex %s\nvertex %s\nvertex %s\nendloop\nendfacet\n' "$@"
}

three_faces() {
  facet '0 0 0' '0 10 0' '10 0 0'
  facet '0 0 0' '10 0 0' '0 0 6'
  facet '0 0 0' '0 0 6' '0 10 0'
}

# A tetrahedron of 100 cm3, and the same with a face missing.
{ echo solid; three_faces; facet '10 0 0' '0 10 0' '0 0 6'; echo endsolid; } > closed.stl
{ echo solid; three_faces; echo endsolid; } > open.stl
set -- --units cm --density 9g/cm3 --shrinkage 0% --melt-loss 10%

expect_exit 0 "$PROGRAM" closed.stl "$@"
expect_text out 'Charge: 1.000 kg'

expect_exit 1 "$PROGRAM" open.stl "$@"
expect_text err '3 bad edges'
test ! -s out

expect_exit 2 "$PROGRAM" missing.stl "$@"
expect_text err 'no such file or folder'

# A report that couldn't be written mustn't pass for one that was.
with_output_closed() { "$@" >&-; }
expect_exit 3 with_output_closed "$PROGRAM" closed.stl "$@"
expect_text err 'the output is incomplete'

with_disk_full() { "$@" > /dev/full; }
if [ -c /dev/full ]; then
  expect_exit 3 with_disk_full "$PROGRAM" closed.stl "$@"
  expect_text err 'the disk is full'
fi

expect_exit 0 "$PROGRAM" --help
expect_text out usage
expect_text out '--scale-step STEP'
