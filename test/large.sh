#!/bin/sh
# Runs two galas far busier than a real one, and one with every number at the end of its range.
# Then it runs them with limits, and with timed runs.
set -e

awk 'BEGIN {
  for (p = 0; p < 16; p++)
    printf "station P%d: km %.1f, length %d, tracks %d\n", p, p * 1.3, p % 3 ? 70 : 130, p % 15 ? 2 : 4
  for (t = 0; t < 20; t++) {
    printf "train T%d: length %d, speed %d, priority %d\n", t, 40 + t % 4 * 25, 15 + t, 1 + t % 5
    for (r = 0; r < 6; r++) {
      minutes = 360 + t * 12 + r * 110
      printf "run: P%d %d:%02d, P%d\n", (t + r) % 2 * 15, minutes / 60, minutes % 60, (t + r + 1) % 2 * 15
    }
  }
}' > busy.txt
"$PROGRAM" busy.txt --out busy.svg
test "$(grep -c "class='train'" busy.svg)" = 120

# Twelve trains that call everywhere have a great many needless waits, each of which ends a stop at
# a time. This takes about a second, and the limit leaves room for a slow machine.
awk 'BEGIN {
  print "timings: dwell 0, margin 1"
  for (p = 0; p < 30; p++) printf "station P%d: km %.1f, length 100, tracks 12\n", p, p * 2 + p % 3 * 0.7
  for (t = 0; t < 12; t++) {
    printf "train T%d: length 40, speed %d, priority %d\n", t, t % 3 ? 60 : 7, 10 ^ (t % 5)
    for (r = 0; r < 10; r++) {
      minutes = t * 17 + r * 60
      printf "run: P%d %d:%02d", (t + r) % 2 * 29, minutes / 60, minutes % 60
      for (p = 1; p < 30; p++) printf ", P%d", (t + r) % 2 ? 29 - p : p
      print ""
    }
  }
}' > calling.txt
timeout 20 "$PROGRAM" calling.txt --timetable > calling.out
test "$(grep -cE '^[0-9:]+  T.*(on time|late)$' calling.out)" = 120

cat > extreme.txt <<'END'
timings: dwell 86400, turnaround 86400, margin 86400
station A: km 0, length 10000, tracks 100, height 10000
loop B: km 10.001, length 10000, height -10000
station C: km 10000, length 10000, tracks 1, height 0
train Huge: length 10000, speed 1, priority 1000000, starting 86400, braking 86400
run: A 0:00, C
run: C 23:59:59, A
train Tiny: length 1, speed 1000, starting 0, braking 0
run: C 0:00, A
END
"$PROGRAM" extreme.txt --speed 86400 --out extreme.svg
test "$(grep -c "class='train'" extreme.svg)" = 3

awk 'BEGIN {
  for (n = 0; n < 20; n++)
    printf "limit L%d: from %.1f, to %.1f, up %d, down %d\n", n, n * 2.9, n * 2.9 + 0.3 + n % 4 * 2, 5 + n, 30 - n
}' | cat - calling.txt > limited.txt
timeout 20 "$PROGRAM" limited.txt --out limited.svg
test "$(grep -c "class='train'" limited.svg)" = 120
test "$(grep -c "class='limit'" limited.svg)" = 20

# Tiny's way is cut into a thousand stretches, and nearly all of it is at 1 km/h.
awk 'BEGIN {
  for (n = 0; n < 500; n++) printf "limit L%d: from %d, to %d.998, speed 1\n", n, n, n
  print "limit Rest: from 500, to 10000, speed 1"
}' | cat extreme.txt - > crawling.txt
"$PROGRAM" crawling.txt --speed 86400 --out crawling.svg
test "$(grep -c "class='train'" crawling.svg)" = 3

# Every run is timed, and the slow trains can't make their times.
sed 's/^run:/run in 300 min:/' limited.txt > timed.txt
timeout 20 "$PROGRAM" timed.txt --timetable > timed.out
test "$(grep -cE '^[0-9:]+  T.*(on time|late)$' timed.out)" = 80
test "$(grep -cE '^[0-9:]+  T.*(on time|late); needs .*, not 5 h$' timed.out)" = 40
test "$(grep -c '^ *Timed at ' timed.out)" = "$(grep -c '  Runs ' timed.out)"
grep -q "It can't go fast enough" timed.out

# No speed gets Tiny there in time, so all thousand are tried, each with a thousand stretches.
sed 's/^run:/run in 1440 min:/' crawling.txt > hopeless.txt
timeout 60 "$PROGRAM" hopeless.txt --speed 86400 --out hopeless.svg
grep -q 'Timed at 1000 km/h, to take 24 h' hopeless.svg

# A train gains hours by going on to a later stop, and can then leave thousands of stops sooner.
# This takes under two seconds, and over twenty if those waits are ended one to a round.
awk 'BEGIN {
  for (p = 0; p < 30; p++) printf "station P%d: km %d, length 100, tracks %d\n", p, p * 2 + p % 2, p % 3 ? 1 : 3
  for (t = 0; t < 4; t++) {
    printf "train T%d: length 40, priority %d\n", t, t % 3 ? 1000 : 3
    for (r = 0; r < 170; r++) {
      minutes = t * 7 + r * 8
      printf "run: P%d %d:%02d", (t + r) % 2 * 29, minutes / 60, minutes % 60
      for (p = 1; p < 30; p++) printf ", P%d", (t + r) % 2 ? 29 - p : p
      print ""
    }
  }
}' > shuttles.txt
timeout 15 "$PROGRAM" shuttles.txt --timetable > shuttles.out
test "$(grep -cE '^[0-9:]+ +T.*(on time|late)$' shuttles.out)" = 680
