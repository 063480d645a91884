#!/bin/sh
# Tests the output and exit codes of the built program, $PROGRAM. It runs in an empty folder.
set -eu
examples=$(dirname "$0")/../examples

# Runs a command, saves what it prints in the files out and err, and checks its exit code.
expect_exit() {
  expected_code=$1
  shift
  code=0
  "$@" > out 2> err || code=$?
  if [ "$code" != "$expected_code" ]; then
    echo "$*: expected exit code $expected_code, but got $code: $(cat err)"
    exit 1
  fi
}

expect_text() {
  grep -qF -- "$2" "$1" || { echo "expected '$2' in $1, but got: $(cat "$1")"; exit 1; }
}

expect_exit 0 "$PROGRAM" "$examples/hall.plan" route.svg
expect_text out 'The piano goes through'

expect_exit 1 "$PROGRAM" "$examples/stuck.plan" route.svg
expect_text out 'on a grid as fine as 1 cm and 1°'
expect_text route.svg 'closest approach'

# A door with 2.5 cm to spare needs a fine grid, which this large room mustn't use up.
cat > snug.plan <<'END'
wall 0,0 1200,0 1200,800 0,800 0,0
wall 700,0 700,800 thick 15
door 700,300 700,362.5
piano 150 by 60
start 200,200 40
end 1000,500 90
END
expect_exit 0 "$PROGRAM" snug.plan route.svg

# The first grid has to tip it for both corners, but a finer one gets round the second on its feet.
cat > corners.plan <<'END'
wall 0,0 300,0 300,491 600,491 600,600 210,600 210,90 0,90 0,0
wall 210,340 300,340
door 215,340 295,340 high 130
ceiling 240
piano 150 by 60 by 50
start 85,46 0
end 510,545 0
END
expect_exit 0 "$PROGRAM" corners.plan route.svg --grid 5
expect_text out 'and 4 tips.'
expect_exit 0 "$PROGRAM" corners.plan route.svg
expect_text out 'and 2 tips.'

# The plan isn't overwritten under another name.
cp "$examples/hall.plan" mine.plan
ln -s mine.plan symbolic.svg
ln mine.plan hard.svg
for name in symbolic.svg hard.svg; do
  expect_exit 2 "$PROGRAM" mine.plan "$name"
  expect_exit 2 "$PROGRAM" "$name" mine.plan
  expect_text err 'the picture would overwrite the plan'
done
cmp mine.plan "$examples/hall.plan"

# It's the name of the file that a link leads to that counts. A device isn't an ordinary file.
echo precious > other.plan
ln -s other.plan disguised.svg
expect_exit 2 "$PROGRAM" mine.plan disguised.svg
expect_text err other.plan
expect_text other.plan precious
echo stale > first.svg
ln -s first.svg latest
ln -s second dangling
for name in latest dangling /dev/null; do
  expect_exit 0 "$PROGRAM" mine.plan "$name"
done
expect_text first.svg '<svg'
expect_text second '<svg'
mkdir folder
expect_exit 3 "$PROGRAM" mine.plan folder

expect_exit 2 "$PROGRAM" missing route.svg
expect_text err 'no such file or folder'

expect_exit 0 "$PROGRAM" --help
expect_text out usage
expect_text out --doors
