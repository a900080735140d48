# Meeting at the Passing Loop

This program shows the volunteers of a single-track mountain railway how a gala timetable will play out. You give it the line, the trains and the times at which you'd like them to leave. It decides which train waits at which loop, carries the delays forward, and explains every wait. It gives you the day as a timetable or as an animated picture.

## Trying it

This gala is in examples/meeting.txt. Two trains set off toward each other, and there's one loop where they can pass.

    title: Meeting at the passing loop

    station Foot: km 0, length 100
    loop Birch Loop: km 2, length 80
    station Summit: km 5, length 100

    train Heather: length 60
      run: Foot 10:00, Summit
    train Ptarmigan: length 45
      run: Summit 10:00, Foot

Build the program, and ask it for the timetable:

    stet build
    tmp/main examples/meeting.txt --timetable

It prints this:

    Meeting at the passing loop

    Wished    Train      From    To      Leaves    Arrives   Outcome
    10:00:00  Heather    Foot    Summit  10:00:00  10:19:55  4 min 5 s late
    10:00:00  Ptarmigan  Summit  Foot    10:00:00  10:15:50  on time

    Heather, 60 m, priority 1
      09:55:00  Boards at Foot, due out at 10:00.
      10:00:00  Runs up to Birch Loop, arriving at 10:06:50, on time.
      10:06:50  Waits at Birch Loop for Ptarmigan to come down the single line.
      10:10:05  Runs up to Summit, arriving at 10:19:55, 4 min 5 s late.
      10:19:55  Ends its day at Summit.

    Ptarmigan, 45 m, priority 1
      09:55:00  Boards at Summit, due out at 10:00.
      10:00:00  Runs down to Foot, arriving at 10:15:50, on time.
      10:15:50  Ends its day at Foot.

To watch the same day, save the picture and open it in a web browser:

    tmp/main examples/meeting.txt --out meeting.svg

The picture is one animated SVG, which plays over and over. It has the line, a clock, a board with a caption for each train, and a graph of the whole day. However long the line is, the clock and the captions keep their size, and the line and the graph shrink to fit. Each of the first twelve trains has a colour of its own, and after that the colours repeat.

There are three more galas to try. examples/gala.txt is a busier day, examples/limits.txt has speed limits, and examples/dining.txt has timed runs.

## The command

The program reads the gala file that you name, or standard input if you name none.

| Option | What it does |
|-|-|
| `--timetable` | It writes the times and the captions as text, in place of the picture. |
| `--out FILE` | It saves the result in that file. Otherwise the result is printed. |
| `--speed N` | It plays N seconds of the day each second. Otherwise N is 60. |
| `--start TIME` | It opens the animation at that time, which can be any that its clock shows. Ten past midnight at the end of the day is 24:10, and not 00:10. |

The program refuses to save over the gala file, even by a link or if you give it with `< file`. But it can't recognize a file that comes through a pipe, so `cat gala.txt | tmp/main --out gala.txt` would replace your gala.

It exits with 1 for a mistake in the gala file, with 2 for a bad option or a file that it can't read, and with 3 if it can't write.

## The gala file

A gala file lists the places along the line, any speed limits, and the trains with their runs. This one shows each kind of line.

    # Places go in order along the line, and before the trains.
    title: Spring gala
    timings: dwell 60, turnaround 300, margin 30

    station Foot:    km 0,   length 120, tracks 3, height 60
    loop Birch Loop: km 1.7, length 70,            height 190
    station Summit:  km 4,   length 120,           height 480

    limit Viaduct: from 1.2, to 1.5, speed 10
    limit Long Bank: from 2, to 3.4, down 12

    train Duchess: length 110, speed 22, priority 5, starting 45, braking 30
      run: Foot 10:00, Summit
      run: Summit 10:20, Foot
      run in 40 min: Foot 19:00, Summit
    train Wren: length 30, up 14, down 22
      run: Summit 09:55, Birch Loop 10:05, Foot

| Word | Meaning | If left out |
|-|-|-|
| `km` | where the middle of a place is | required |
| `length` | metres, of a train or of each track at a place | required |
| `tracks` | how many trains a place holds | 2 |
| `height` | metres, for the drawing and to tell up from down. Give all or none | a steady climb |
| `speed` | whole km/h from 1 to 1000, of a train or a limit | a train does 20, and a limit doesn't apply |
| `up`, `down` | the same, for one way only | `speed` |
| `in N min` | after `run`, how long it should take, in whole minutes from 1 to 1440. `min` is required | the run goes at the train's speed |
| `from`, `to` | where a limit begins and ends, written like `km`, with `from` the lower | required |
| `priority` | how many times a minute's lateness counts. Higher matters more | 1 |
| `starting`, `braking` | seconds lost at each start and each stop | 30 and 20 |
| `dwell` | seconds, the shortest booked stop | 60 |
| `turnaround` | seconds, the shortest stop between runs | 300 |
| `margin` | seconds that track stays reserved after a train clears it | 30 |

A run lists its stops, each with an optional wished-for departure. The first needs one, and the last has none. A train's next run starts where its last one ended.

Up is toward the higher end of the line, or away from the first place if there are no heights.

## Timed runs

A run that's written `run in 40 min:` goes at the lowest whole km/h at which it would reach its last stop within that time of leaving its first, with the line to itself. Exactly that time is within it. Starting, braking, limits and the dwell at each stop on the way all count, and wished-for times don't. The one speed serves for the whole run, so a train that's held doesn't hurry afterwards. Reservations, meetings, lateness and the picture all go by it, and the train's other runs keep their speeds.

The timetable says "Timed at 7 km/h, to take 40 min." under each of the run's moves, and so does the board while the train is moving.

A train never goes faster than its own speed that way. If no speed up to that is enough, the run is made at the train's own speed, and the words go on: "It can't go fast enough, and needs 52 min 10 s." It isn't refused, or counted as late for that unless it then misses a wished-for departure. The table gives both times after the lateness, as in "on time; needs 52 min 10 s, not 40 min". A run that's held back is just "held back".

## Speed limits

A limit needs a name of its own and at least one speed, and has to cover some of the line between the first place's km and the last's. Limits may come anywhere in the file, overlap, run past the line's ends, and cover places, where they apply on every track.

A limit binds from when a train's front enters it until its tail has left it, so a long train is slowed for longer. Just touching an end doesn't count. A train goes at the lowest of its run's speed and the limits that bind it. Speed changes at once, and starting and braking time are lost on top. Between one place that the train fits and the next, each unbroken stretch at one speed takes a whole number of seconds, rounded up. A train that's only slowed by limits is on time, unless they make it miss a wished-for departure.

The timetable lists, under each move, the limits that bind the train and are below its run's speed. The picture has a yellow band and a sign for each limit along the line, and a band on the graph. The board names a limit while it's slowing a train.

## How the day is planned

A train moves only when it has reserved all the track as far as the next place that it fits, and a track there. So a long train can run through a short loop, but never waits in one.

A timetable has no clash if all its trains can keep the times that each would have alone, including when it comes onto its first platform. The usual reservations and margins apply, and any free track at a place will do. Such a timetable is run at just those times.

Where there's a clash, trains go first come first served, unless that could jam the line, or giving way seems to lose less time, weighted by priority. That's an estimate, made by playing the day on for a while, and it can be wrong. A priority is only a weight, so a higher one doesn't always go first, and even a train of high priority can be badly delayed. The plan is usually good, but it isn't always the best possible. Track can be promised ahead, and the test for a jam is cautious, so a train can stand at an empty line for one that's due later.

But no wait is needless. A wait is needless if, in the finished day, the train could have left sooner, gone on to any later booked stop of its day, and stayed there until it really leaves or is put away, with no other train's times changed. On the way it runs as it would with the line to itself, keeping its calls, turnarounds and wished-for times. All the usual reservations and margins apply, and any free track at a place will do. Such a train is sent on, even if its run ends no sooner, and others may then go sooner too. Now and then a run ends a little later for it, as a train that sets off sooner can meet a signal and have to start again.

A gala of 12 trains and 120 runs usually takes under a second, and up to two or three on a crowded line of 30 places, with or without 20 limits. One of 100 trains and 400 runs, over 30 places, takes one to three minutes.

## What's proved, and what's only tested

The rules that keep trains apart, and those that time them, are proved for every plan that the program makes. That the plan is a good one, and that the timetable and the picture show it truly, is only tested. `stet prove --thorough` checks the proofs, and `stet test --thorough --scripts` runs the tests.

### What's proved

The claims are on `plan_day`, in src/dispatch.stet, and on `speed_of`, in src/route.stet.

Trains are kept apart.
- Two trains are never on one single-track section together. One has been gone for a margin by the time that the other sets off for it.
- No two reservations of a section share a second. Nor do two of one track at a loop or a station, and a place has only the tracks that it was given.
- A train sets off only once it has reserved every section as far as a place that's long enough for it, a track there, and a track at any short loop on the way.
- It keeps each of those until a margin after its tail has left it. It leaves a place from the track that it came in on, and keeps its last one until it's put away.

Trains do what's booked.
- A train makes each of its runs, up to the first with a stop that's too short for it, and none from there on.
- It stops at every booked stop, and stands for at least the dwell or the turnaround before it goes on.
- No train leaves a stop before the time that's wished there.

Trains go at the right speeds.
- Each run has one speed. An ordinary run has its train's own speed that way, and a timed run never has more.
- A timed run gets the lowest whole speed that would be in time with the line to itself, or its train's own speed if no lower one would be. On the day, a wait or a wished-for time can make it take longer.
- At every point on its way, a train is timed at the lowest of its run's speed and the limits that any part of it is in.
- From one place that a train fits to the next, each stretch at one speed takes its time, rounded up to a second. Starting and braking time are added wherever it starts or stops.

### Where the proofs stop

- They begin with the gala as it was read, and end with the plan. Reading the file, the timetable's words and the picture are only tested.
- Telling which way is up, picking the speeds for that way, and adding up how long a timed run would take alone are only tested.
- They take the program's word for when a train's tail passes a point, which is worked out in src/motion.stet and src/pace.stet. To within a millisecond, that time is proved to be no sooner than the train's speeds allow, to include all of the starting time from half way on, and to be no later if the train runs through the next place. The rest of how a train speeds up and slows down is only tested, including where it has to begin braking.
- They say nothing of a run of the program that stops with an error or never ends. That the line never jams is checked at each step of planning, and that every train has finished its day is checked on every plan. The program would stop if either check failed.
- They don't say that priorities are heeded, that no wait is needless, that a timetable with no clash has no waits, or that a train leaves or gives up track as soon as it could.

### What's only tested

These are tested on examples and on random galas, crowded or quiet, and most of them with and without limits and timed runs.

The plan is a reasonable one.
- The line never jams, in the planner's order or in any other that it allows.
- No wait is needless, by a separate search that tries every second of every wait. Ending needless waits changes nothing in a day that has none, and over many galas it lowers the lateness weighted by priority.
- In a timetable with no clash, each train has the times that it has in a gala of its own. The planner finds a clash just where a separate count of who wants each piece of track does.
- A train is late away only if another holds track that it needs, or has been promised it.
- The time that a timed run would take alone is what the planner gives it in a gala of its own.

The words are true.
- Every wait has a caption, and the trains, places, directions and lengths that it names are the right ones for as long as it's shown.
- A train that stands at a clear line is given a reason. One that gives way lets the other move first, and one that's kept back for fear of a jam could otherwise have gone.
- The table has the plan's times, and says truly how late each arrival is. A train that leaves late is shown as at least that late until its next wished-for departure, and the table agrees with the captions.
- The timetable and the board give a timed run's speed and its time, and say if it can't go fast enough. The table then gives the same two times.
- Each move lists the right limits in the right order, and the board names those that are slowing the train.

The picture shows the plan.
- At the time on its clock, it has the right lit track and colour, each train on its own rails, the red signal, the steam, the board and the graph. A train is checked to a pixel at each place and wherever its speed changes, and more loosely in between.
- Each limit has its bands, and a sign that's clear of trains, places' names and other signs.
- A longer line makes nothing smaller in the header or on the board, and no part of the picture covers another.
- Twelve trains have colours that are well apart, to ordinary colour vision.

The tests play the SVG with a small player of their own. One gala is also played in Chromium, and no other browser has been tried.

Reading the file, not saving over it, the range of `--start`, fitting a timed run's words beside the other captions, breaking ties and choosing who gives way are tested on examples. The text and the picture of two example galas are checked byte for byte.

Nothing checks that giving way really loses less time, or that going sooner really would have jammed the line. A caption that says either can be untrue.
