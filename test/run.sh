#!/bin/sh
# Tests the output and exit codes of the built program, $PROGRAM. It runs in an empty folder.
set -eu

# Runs a command, saves what it prints in the files out and err, and checks its exit code.
expect_exit() {
  expected_code=$1
  shift
  code=0
  "$@" > out 2> err || code=$?
  if [ "$code" != "$expected_code" ]; then
    echo "$*: expected exit code $expected_code, but got $code: $(cat err)"
    exit 1
  fi
}

expect_text() {
  grep -qF -- "$2" "$1" || { echo "expected '$2' in $1, but got: $(cat "$1")"; exit 1; }
}

expect_lines() {
  found=$(grep -cF -- "$3" "$2") || true
  [ "$found" = "$1" ] || { echo "expected $1 lines with '$3' in $2, but got $found"; exit 1; }
}

example=$(dirname "$0")/../example
expect_exit 1 "$PROGRAM" "$example/" archive/
diff out archive/report.txt
diff out - <<'END'
Scans: 4 placed, 1 unanchored
Links: 4 used, 1 agreeing, 1 disagreeing, 0 unanchored, 1 rejected
Annotations: 5 filed (2 near a boundary), 1 unplaced
Annotation positions are in metres, rounded to 0.1 mm.

Unanchored scans, which have no site position:
  annexe

Links that disagree by more than 10.0 mm or 0.100 degrees:
  L6: 42.0 mm and 0.300 degrees, against link L4, link L3

Rejected links:
  L7: its matrix would mirror the scan, so check the axes of both ends

Unplaced annotations:
  A6: unanchored scan

Annotations within 50.0 mm of a second chamber:
  A4: filed in Burial chamber, but also near Antechamber
END
expect_text archive/annotations.csv A5,Treasury,494.9144,1006.0000,170.8904

expect_exit 3 "$PROGRAM" "$example" archive
expect_text err 'create "archive": it already exists'

mkdir empty
expect_exit 1 "$PROGRAM" "$example" empty
diff archive/annotations.csv empty/annotations.csv

echo kept > file
expect_exit 3 "$PROGRAM" "$example" file
expect_text file kept

# The first link of 20,000 is wrong, so every scan's check against the marker disagrees.
cp -R "$example" long
awk 'BEGIN {
  for (n = 1; n <= 20000; n++) {
    print "S" n ",m,RFU" >> "long/scans.csv"
    print "C" n ",S" n "," (n > 1 ? "S" (n - 1) ",0" : "entrance-bolt,0.05") ",1,0,0 0 0,0.1"
    print "X" n ",S" n ",entrance-bolt,0," n ",0,0 0 0,20"
  }
}' >> long/links.csv
expect_exit 1 "$PROGRAM" long long-archive
expect_text out '20001 disagreeing'
[ "$(cat long-archive/* | wc -c)" -lt 40000000 ] || { echo "the archive is too large"; exit 1; }

# Each of 1,000 chambers is a metre inside the last, and has ten annotations clear of the next.
cp -R "$example" nested
echo 'origin,0,0,0,0' >> nested/markers.csv
awk 'BEGIN {
  for (n = 1; n <= 1000; n++) {
    far = 2001 - n
    print "C" n ",0,3," n " " n "; " far " " n "; " far " " far "; " n " " far >> "nested/chambers.csv"
    for (k = 0; k < 10; k++) print "C" n "-" k ",origin," (n + 0.5) ",1000.5,1." k ","
  }
}' >> nested/annotations.csv
expect_exit 1 "$PROGRAM" nested nested-archive
expect_text out '10005 filed (2 near a boundary)'
[ "$(grep -c '^\(C[0-9]*\)-.,\1,' nested-archive/annotations.csv)" = 10000 ] ||
  { echo "an annotation isn't in its innermost chamber"; exit 1; }

# Of 100,000 seals on a doorway, a quarter each choose the annexe, nothing, a far room and a typo.
cp -R "$example" chosen
echo 'origin,0,0,0,0' >> chosen/markers.csv
printf 'Hall,0,3,0 0; 4 0; 4 4; 0 4\nAnnexe,0,3,4 0; 7 0; 7 4; 4 4\n' >> chosen/chambers.csv
awk 'BEGIN {
  print "annotation,scan,x,y,z,chosen_chamber"
  split("Annexe,,Treasury,annexe", choices, ",")
  for (n = 0; n < 100000; n++) print "N" n ",origin,3.98,2,1," choices[n % 4 + 1]
}' > chosen/annotations.csv
expect_exit 1 "$PROGRAM" chosen chosen-archive
expect_lines 25000 chosen-archive/boundaries.csv ',Annexe,between chambers,-20.0,Hall'
expect_lines 75000 out ': filed in Hall, but also near Annexe'
expect_lines 25000 out ": it isn't in or near Treasury"
expect_lines 25000 out ': no chamber is named annexe'

expect_exit 2 "$PROGRAM" missing other
expect_text err 'no such file or folder'

expect_exit 0 "$PROGRAM" --help
expect_text out usage
