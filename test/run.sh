#!/bin/sh
# Tests the output and exit codes of the built program, $PROGRAM. It runs in an empty folder.
set -eu

# Runs a command, saves what it prints in the files out and err, and checks its exit code.
expect_exit() {
  expected_code=$1
  shift
  code=0
  "$@" > out 2> err || code=$?
  if [ "$code" != "$expected_code" ]; then
    echo "$*: expected exit code $expected_code, but got $code: $(cat err)"
    exit 1
  fi
}

expect_text() {
  grep -qF -- "$2" "$1" || { echo "expected '$2' in $1, but got: $(cat "$1")"; exit 1; }
}

echo '{"width": 200, "height": 150, "root": [40, 150], "days": 6}' > cell.json
expect_exit 0 "$PROGRAM" cell.json --out cell.svg
expect_text cell.svg '</svg>'

expect_exit 0 "$PROGRAM" cell.json
cmp out cell.svg

echo '{"width": 200' > broken.json
expect_exit 1 "$PROGRAM" broken.json

expect_exit 2 "$PROGRAM" missing
expect_text err 'no such file or folder'

expect_exit 0 "$PROGRAM" --help
expect_text out usage

# The picture never overwrites the scene, however that's read and whatever either is called.
cp cell.json kept.json
ln -s cell.json soft.json
ln cell.json hard.json
names='cell.json ./cell.json soft.json hard.json'
for target in $names; do
  for source in $names - /dev/stdin; do
    expect_exit 2 "$PROGRAM" $source --out $target < cell.json
    expect_text err 'would overwrite the scene'
    cat cell.json | expect_exit 2 "$PROGRAM" $source --out $target
    expect_text err 'would overwrite the scene'
    cmp $target kept.json
  done
done

# Whatever is wrong with the output, it's reported as a failure to write.
mkdir folder
ln -s loop loop
for target in folder nowhere/cell.svg cell.json/cell.svg loop "$(printf '%0300d' 0)"; do
  expect_exit 3 "$PROGRAM" cell.json --out "$target"
  expect_exit 3 "$PROGRAM" - --out "$target" < cell.json
done
