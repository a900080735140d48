#!/bin/sh
# Tries the built program, $PROGRAM, on a small file. It runs in an empty folder.
set -e

cat > gala.txt <<'END'
station Foot: km 0, length 100
station Summit: km 2, length 100
train Heather: length 60
  run: Foot 10:00, Summit
END
"$PROGRAM" gala.txt --timetable | grep -q '10:06:50  on time'

if "$PROGRAM" missing.txt 2> errors; then exit 1; fi
grep -q 'no such file or folder' errors
