# Meeting at the Passing Loop

Shows how a gala timetable will play out on a single-track mountain railway. It reserves track ahead of each train, decides who waits at which loop, and carries delays forward. The result is one animated SVG, with the line, a clock, a caption for every wait and a graph of the whole day. Open it in a web browser.

    stet build
    tmp/main examples/gala.txt --out gala.svg
    tmp/main examples/gala.txt --out gala.svg --start 10:45 --speed 20
    tmp/main examples/gala.txt --timetable

The animation loops, at a minute a second unless you give `--speed`. `--timetable` writes the same times and captions as text. With no file it reads standard input, and with no `--out` it prints. It exits with 1 for a mistake in the gala file, 2 for a bad option or an unreadable file, and 3 if it can't write.

## The gala file

    # Places go in order along the line, and before the trains.
    title: Spring gala
    timings: dwell 60, turnaround 300, margin 30

    station Foot:    km 0,   length 120, tracks 3, height 60
    loop Birch Loop: km 1.7, length 70,            height 190
    station Summit:  km 4,   length 120,           height 480

    train Duchess: length 110, speed 22, priority 5, starting 45, braking 30
      run: Foot 10:00, Summit
      run: Summit 10:20, Foot
    train Wren: length 30
      run: Summit 09:55, Birch Loop 10:05, Foot

| Word | Meaning | If left out |
|-|-|-|
| `km` | where the middle of a place is | required |
| `length` | metres, of a train or of each track at a place | required |
| `tracks` | how many trains a place holds | 2 |
| `height` | metres, for the drawing only. Give all or none | a steady climb |
| `speed` | km/h | 20 |
| `priority` | how many times a minute's lateness counts. Higher matters more | 1 |
| `starting`, `braking` | seconds lost at each start and each stop | 30 and 20 |
| `dwell` | seconds, the shortest booked stop | 60 |
| `turnaround` | seconds, the shortest stop between runs | 300 |
| `margin` | seconds that track stays reserved after a train clears it | 30 |

A run lists its stops, each with an optional wished-for departure. The first needs one, and the last has none. A train's next run starts where its last one ended.

## How the day is planned

A train moves only when it has reserved all the track as far as the next place that it fits, and a track there. So a long train can run through a short loop, but never waits in one. Trains go first come first served, unless that could jam the line, or playing the day on shows that giving way loses less time, weighted by priority. So a priority is a weight, and a higher one doesn't always go first. The plan is usually good, but it isn't always the best possible.

A gala of 12 trains and 120 runs takes under a second. One of 100 trains and 400 runs, over 30 places, takes about a minute.

## What's proved, and what's tested

Proved, for every plan that the program makes:
- No two reservations of a single-track section share a second. Nor do two of one track at a loop or a station.
- No train sets off from a stop before the time that its run wishes there. That it makes every booked stop is only tested.
- Each move ends at a place that's long enough for the train. By the time that it starts, the train has reserved a track there and every section on the way.

Only tested, on examples and on random crowded galas:
- A reservation lasts until the train's tail has cleared the track, and covers any short loop that it runs through.
- Every run is made, with its stops and its starting and braking time. The line never jams, which is also checked at each step of planning.
- Every wait has a caption, which names a train that was in the way.
- How late each arrival is said to be. A train that leaves late is shown as at least that late until its next wished-for departure, and the table agrees with the captions.
- Reading the file, choosing who gives way, and the picture. One test plays the picture in Chromium. No other browser has been tried.
