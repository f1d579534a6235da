#!/bin/sh
# Tests the output and exit codes of the built program, $PROGRAM. It runs in an empty folder.
set -e
set -u

# Runs a command, saves what it prints in the files out and err, and checks its exit code.
expect_exit() {
  expected_code=$1
  shift
  code=0
  "$@" > out 2> err || code=$?
  if [ "$code" != "$expected_code" ]; then
    echo "$*: expected exit code $expected_code, but got $code: $(cat err)"
    exit 1
  fi
}

expect_text() {
  grep -qF -- "$2" "$1" || { echo "expected '$2' in $1, but got: $(cat "$1")"; exit 1; }
}

printf 'line,start,end\na,0,1\nb,3,4\nc,9,10\n' > fri.csv
printf 'line,start,end\na,0,1\nb,5,6\nc,12,13\n' > sat.csv
printf 'cue,text\na,He hides the letter behind the clock.\n' > drafts.csv
expect_exit 0 "$PROGRAM" fri.csv sat.csv --rate 120 --descriptions drafts.csv
expect_text out 'a: CUT 3 WORDS: He hides'

expect_exit 1 "$PROGRAM" drafts.csv --rate 120
expect_text err 'drafts.csv:1: the header has no column named "line"'

expect_exit 2 "$PROGRAM" missing.csv --rate 120
expect_text err 'no such file or folder'

# One file is one performance, however it's reached.
ln -s fri.csv link.csv
ln fri.csv hard.csv
for again in ./fri.csv "$PWD/fri.csv" link.csv hard.csv; do
  expect_exit 2 "$PROGRAM" fri.csv sat.csv "$again" --rate 120
  expect_text err 'is named twice'
done

expect_exit 0 "$PROGRAM" --help
expect_text out usage
