#!/bin/sh
# Tries the built program, $PROGRAM, on a small file. It runs in an empty folder.
set -e

cat > gala.txt <<'END'
station Foot: km 0, length 100
station Summit: km 2, length 100
train Heather: length 60
  run: Foot 10:00, Summit
END
"$PROGRAM" gala.txt --timetable | grep -q '10:06:50  on time'

if "$PROGRAM" missing.txt 2> errors; then exit 1; fi
grep -q 'no such file or folder' errors

# The gala file is never saved over, however it's read and whatever --out calls it.
cp gala.txt kept.txt
ln -s gala.txt soft.txt
ln gala.txt hard.txt
for out in gala.txt soft.txt hard.txt; do
  for operand in gala.txt ''; do
    code=0
    "$PROGRAM" $operand --out $out < gala.txt 2> errors || code=$?
    cmp $out kept.txt
    test $code = 2
    grep -qx 'passing-loop: --out is the gala file' errors
  done
done

# Any other file is, even one with the same words, or one that's standard input but isn't read.
"$PROGRAM" --out kept.txt < gala.txt
grep -q '^<svg ' kept.txt
"$PROGRAM" gala.txt --timetable --out kept.txt < kept.txt
grep -q 'on time' kept.txt
