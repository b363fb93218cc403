#!/bin/sh
# Tests the output and exit codes of the built program, $PROGRAM. It runs in an empty folder.
set -eu

# Runs a command, saves what it prints in the files out and err, and checks its exit code.
expect_exit() {
  expected_code=$1
  shift
  code=0
  "$@" > out 2> err || code=$?
  if [ "$code" != "$expected_code" ]; then
    echo "$*: expected exit code $expected_code, but got $code: $(cat err)"
    exit 1
  fi
}

expect_text() {
  grep -qF -- "$2" "$1" || { echo "expected '$2' in $1, but got: $(cat "$1")"; exit 1; }
}

mkdir survey
printf 'scan,unit,axes\nA,m,RFU\n' > survey/scans.csv
printf 'marker,east,north,up,heading\nM,1,2,3,0\n' > survey/markers.csv
printf 'link,scan,reference,x,y,z,rotation,error_mm\nL,A,M,1,1,1,0 0 0,1\n' > survey/links.csv
printf 'chamber,floor,ceiling,outline\nhall,0,9,0 0; 9 0; 9 9; 0 9\n' > survey/chambers.csv
printf 'annotation,scan,x,y,z\nN,A,1,1,1\n' > survey/annotations.csv
expect_exit 0 "$PROGRAM" survey/ archive/
expect_text archive/scans.csv A,2.000000,3.000000,4.000000
expect_text archive/annotations.csv N,hall,3.0000,4.0000,5.0000

expect_exit 3 "$PROGRAM" survey archive
expect_text err 'exists'

expect_exit 2 "$PROGRAM" missing other
expect_text err 'no such file or folder'

expect_exit 0 "$PROGRAM" --help
expect_text out usage
