// Whole timetables of galas with runs that say how long they take.
import ./helpers { printed }

test "only the timed runs are slowed" {
  gala = """
    station Foot: km 0, length 120
    station Summit: km 4, length 120
    train Duchess: length 110, speed 22
      run in 30 min: Foot 10:00, Summit
      run: Summit 11:00, Foot
      run: Foot 12:00, Summit
      run in 90 min: Summit 13:00, Foot
    """
  expect printed(gala) == """
    Gala day

    Wished    Train    From    To      Leaves    Arrives   Outcome
    10:00:00  Duchess  Foot    Summit  10:00:00  10:27:30  on time
    11:00:00  Duchess  Summit  Foot    11:00:00  11:11:45  on time
    12:00:00  Duchess  Foot    Summit  12:00:00  12:11:45  on time
    13:00:00  Duchess  Summit  Foot    13:00:00  14:20:50  on time

    Duchess, 110 m, priority 1
      09:55:00  Boards at Foot, due out at 10:00.
      10:00:00  Runs up to Summit, arriving at 10:27:30, on time.
                Timed at 9 km/h, to take 30 min.
      10:27:30  Turns round at Summit, due out at 11:00.
      11:00:00  Runs down to Foot, arriving at 11:11:45, on time.
      11:11:45  Turns round at Foot, due out at 12:00.
      12:00:00  Runs up to Summit, arriving at 12:11:45, on time.
      12:11:45  Turns round at Summit, due out at 13:00.
      13:00:00  Runs down to Foot, arriving at 14:20:50, on time.
                Timed at 3 km/h, to take 1 h 30 min.
      14:20:50  Ends its day at Foot.

    """
}

test "exactly the time is within it, and a second more isn't" {
  gala = """
    station Foot: km 0, length 120
    station Summit: km 4, length 120
    train Wren: length 30, starting 40
      run in 25 min: Foot 10:00, Summit
    train Heather: length 30, starting 41
      run in 25 min: Foot 11:00, Summit
    """
  expect printed(gala) == """
    Gala day

    Wished    Train    From  To      Leaves    Arrives   Outcome
    10:00:00  Wren     Foot  Summit  10:00:00  10:25:00  on time
    11:00:00  Heather  Foot  Summit  11:00:00  11:22:51  on time

    Wren, 30 m, priority 1
      09:55:00  Boards at Foot, due out at 10:00.
      10:00:00  Runs up to Summit, arriving at 10:25, on time.
                Timed at 10 km/h, to take 25 min.
      10:25:00  Ends its day at Summit.

    Heather, 30 m, priority 1
      10:55:00  Boards at Foot, due out at 11:00.
      11:00:00  Runs up to Summit, arriving at 11:22:51, on time.
                Timed at 11 km/h, to take 25 min.
      11:22:51  Ends its day at Summit.

    """
}

test "the dwell at a stop counts, and a wished-for time there doesn't" {
  gala = """
    station Foot: km 0, length 120
    loop Birch Loop: km 2, length 120
    station Summit: km 4, length 120
    train Duchess: length 110, speed 22
      run in 26 min: Foot 10:00, Birch Loop, Summit
      run in 27 min: Summit 11:00, Birch Loop 11:30, Foot
    """
  expect printed(gala) == """
    Gala day

    Wished    Train    From    To      Leaves    Arrives   Outcome
    10:00:00  Duchess  Foot    Summit  10:00:00  10:24:30  on time
    11:00:00  Duchess  Summit  Foot    11:00:00  11:42:50  on time

    Duchess, 110 m, priority 1
      09:55:00  Boards at Foot, due out at 10:00.
      10:00:00  Runs up to Birch Loop, arriving at 10:11:45, on time.
                Timed at 11 km/h, to take 26 min.
      10:11:45  Calls at Birch Loop.
      10:12:45  Runs up to Summit, arriving at 10:24:30, on time.
                Timed at 11 km/h, to take 26 min.
      10:24:30  Turns round at Summit, due out at 11:00.
      11:00:00  Runs down to Birch Loop, arriving at 11:12:50, on time.
                Timed at 10 km/h, to take 27 min.
      11:12:50  Calls at Birch Loop, due out at 11:30.
      11:30:00  Runs down to Foot, arriving at 11:42:50, on time.
                Timed at 10 km/h, to take 27 min.
      11:42:50  Ends its day at Foot.

    """
}

test "limits count, and are named only if they're below the run's speed" {
  gala = """
    station Foot: km 0, length 120
    station Summit: km 4, length 120
    limit Viaduct: from 1.2, to 1.5, speed 4
    limit Long Bank: from 2, to 3.4, speed 12
    train Duchess: length 100, speed 22
      run in 25 min: Foot 10:00, Summit
      run in 30 min: Summit 11:00, Foot
    """
  expect printed(gala) == """
    Gala day

    Wished    Train    From    To      Leaves    Arrives   Outcome
    10:00:00  Duchess  Foot    Summit  10:00:00  10:24:50  on time
    11:00:00  Duchess  Summit  Foot    11:00:00  11:28:26  on time

    Duchess, 100 m, priority 1
      09:55:00  Boards at Foot, due out at 10:00.
      10:00:00  Runs up to Summit, arriving at 10:24:50, on time.
                Timed at 12 km/h, to take 25 min.
                Limited to 4 km/h at Viaduct.
      10:24:50  Turns round at Summit, due out at 11:00.
      11:00:00  Runs down to Foot, arriving at 11:28:26, on time.
                Timed at 10 km/h, to take 30 min.
                Limited to 4 km/h at Viaduct.
      11:28:26  Ends its day at Foot.

    """
}

test "a timed train doesn't hurry after it's held, and meetings go by its speed" {
  gala = """
    station Foot: km 0, length 120
    loop Birch Loop: km 2, length 120
    station Summit: km 4, length 120
    train Wren: length 30
      run: Summit 18:50, Foot
    train Duchess: length 110, speed 22
      run in 40 min: Foot 19:00, Summit
    train Heather: length 50
      run: Summit 19:05, Foot
    """
  expect printed(gala) == """
    Gala day

    Wished    Train    From    To      Leaves    Arrives   Outcome
    18:50:00  Wren     Summit  Foot    18:50:00  19:02:50  on time
    19:00:00  Duchess  Foot    Summit  19:02:55  19:38:03  2 min 55 s late
    19:05:00  Heather  Summit  Foot    19:05:00  19:28:00  10 min 10 s late

    Wren, 30 m, priority 1
      18:45:00  Boards at Summit, due out at 18:50.
      18:50:00  Runs down to Foot, arriving at 19:02:50, on time.
      19:02:50  Ends its day at Foot.

    Duchess, 110 m, priority 1
      18:55:00  Boards at Foot, due out at 19:00.
      19:00:00  Waits at Foot for Wren to come down the single line.
      19:02:55  Runs up to Summit, arriving at 19:38:03, 2 min 55 s late.
                Timed at 7 km/h, to take 40 min.
      19:38:03  Ends its day at Summit.

    Heather, 50 m, priority 1
      19:00:00  Boards at Summit, due out at 19:05.
      19:05:00  Runs down to Birch Loop, arriving at 19:11:50, on time.
      19:11:50  Waits at Birch Loop for Duchess to come up the single line.
      19:21:10  Runs down to Foot, arriving at 19:28, 10 min 10 s late.
      19:28:00  Ends its day at Foot.

    """
}

test "a run with all day goes at 1 km/h, and one that's held back has no speed" {
  gala = """
    station Foot: km 0, length 120
    station Birch Halt: km 2, length 60
    station Summit: km 4, length 120
    train Duchess: length 110, speed 22
      run in 1440 min: Foot 10:00, Summit
      run in 40 min: Summit 15:00, Birch Halt, Foot
    """
  expect printed(gala) == """
    Gala day

    Wished    Train    From    To      Leaves    Arrives   Outcome
    10:00:00  Duchess  Foot    Summit  10:00:00  14:00:50  on time
    15:00:00  Duchess  Summit  Foot    -         -         held back

    Duchess, 110 m, priority 1
      09:55:00  Boards at Foot, due out at 10:00.
      10:00:00  Runs up to Summit, arriving at 14:00:50, on time.
                Timed at 1 km/h, to take 24 h.
      14:00:50  Ends its day at Summit.
      Held back from its 15:00 run: it's 110 m long, and Birch Halt has room for 60 m.

    """
}

test "a train that can't be in time keeps to its own speed, and says how long it needs" {
  gala = """
    station Foot: km 0, length 120
    station Summit: km 4, length 120
    limit Viaduct: from 1.2, to 1.5, down 4
    train Duchess: length 100, speed 20
      run in 5 min: Foot 10:00, Summit
      run in 15 min: Summit 11:00, Foot
    """
  expect printed(gala) == """
    Gala day

    Wished    Train    From    To      Leaves    Arrives   Outcome
    10:00:00  Duchess  Foot    Summit  10:00:00  10:12:50  on time; needs 12 min 50 s, not 5 min
    11:00:00  Duchess  Summit  Foot    11:00:00  11:17:38  on time; needs 17 min 38 s, not 15 min

    Duchess, 100 m, priority 1
      09:55:00  Boards at Foot, due out at 10:00.
      10:00:00  Runs up to Summit, arriving at 10:12:50, on time.
                Timed at 20 km/h, to take 5 min.
                It can't go fast enough, and needs 12 min 50 s.
      10:12:50  Turns round at Summit, due out at 11:00.
      11:00:00  Runs down to Foot, arriving at 11:17:38, on time.
                Timed at 20 km/h, to take 15 min.
                It can't go fast enough, and needs 17 min 38 s.
                Limited to 4 km/h at Viaduct.
      11:17:38  Ends its day at Foot.

    """
}

test "the table says how long a run needs, if it can't be made in its time" {
  gala = """
    station Foot: km 0, length 120
    station Summit: km 4, length 120
    train Diner: length 40
      run in 5 min: Foot 19:00, Summit
      run in 10 min: Summit 19:15, Foot
      run in 13 min: Foot 20:00, Summit
    """
  expect printed(gala) == """
    Gala day

    Wished    Train  From    To      Leaves    Arrives   Outcome
    19:00:00  Diner  Foot    Summit  19:00:00  19:12:50  on time; needs 12 min 50 s, not 5 min
    19:15:00  Diner  Summit  Foot    19:17:50  19:30:40  2 min 50 s late; needs 12 min 50 s, not 10 min
    20:00:00  Diner  Foot    Summit  20:00:00  20:12:50  on time

    Diner, 40 m, priority 1
      18:55:00  Boards at Foot, due out at 19:00.
      19:00:00  Runs up to Summit, arriving at 19:12:50, on time.
                Timed at 20 km/h, to take 5 min.
                It can't go fast enough, and needs 12 min 50 s.
      19:12:50  Turns round at Summit, and can't be ready for 19:15.
                It came in at 19:12:50 and must stand for 5 min, so it carries 2 min 50 s of delay forward.
      19:17:50  Runs down to Foot, arriving at 19:30:40, 2 min 50 s late.
                Timed at 20 km/h, to take 10 min.
                It can't go fast enough, and needs 12 min 50 s.
      19:30:40  Turns round at Foot, due out at 20:00.
      20:00:00  Runs up to Summit, arriving at 20:12:50, on time.
                Timed at 20 km/h, to take 13 min.
      20:12:50  Ends its day at Summit.

    """
}
