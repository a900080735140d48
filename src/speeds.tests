// Whole timetables of galas with speeds up and down the hill, and with limits along the line.
import ./helpers { printed }

test "a train climbs at one speed and comes down at another, even if the summit is listed first" {
  gala = """
    station Summit: km 0, length 100, height 700
    station Foot: km 3, length 100, height 100
    train Wren: length 50, speed 18, up 12
      run: Foot 10:00, Summit
      run: Summit 10:30, Foot
    train Heather: length 50, down 36
      run: Foot 11:00, Summit
      run: Summit 11:30, Foot
    """
  expect printed(gala) == """
    Gala day

    Wished    Train    From    To      Leaves    Arrives   Outcome
    10:00:00  Wren     Foot    Summit  10:00:00  10:15:50  on time
    10:30:00  Wren     Summit  Foot    10:30:00  10:40:50  on time
    11:00:00  Heather  Foot    Summit  11:00:00  11:09:50  on time
    11:30:00  Heather  Summit  Foot    11:30:00  11:35:50  on time

    Wren, 50 m, priority 1
      09:55:00  Boards at Foot, due out at 10:00.
      10:00:00  Runs up to Summit, arriving at 10:15:50, on time.
      10:15:50  Turns round at Summit, due out at 10:30.
      10:30:00  Runs down to Foot, arriving at 10:40:50, on time.
      10:40:50  Ends its day at Foot.

    Heather, 50 m, priority 1
      10:55:00  Boards at Foot, due out at 11:00.
      11:00:00  Runs up to Summit, arriving at 11:09:50, on time.
      11:09:50  Turns round at Summit, due out at 11:30.
      11:30:00  Runs down to Foot, arriving at 11:35:50, on time.
      11:35:50  Ends its day at Foot.

    """
}

test "a long train is slowed for longer, and one that's no faster than the limit isn't told of it" {
  gala = """
    station Foot: km 0, length 150
    station Summit: km 3, length 150
    limit Viaduct: from 1.2, to 1.5, speed 10
    train Duchess: length 115, speed 22
      run: Foot 10:00, Summit
    train Wren: length 30, speed 22
      run: Foot 10:30, Summit
    train Quarryman: length 80, speed 10
      run: Foot 11:00, Summit
    """
  expect printed(gala) == """
    Gala day

    Wished    Train      From  To      Leaves    Arrives   Outcome
    10:00:00  Duchess    Foot  Summit  10:00:00  10:10:24  on time
    10:30:00  Wren       Foot  Summit  10:30:00  10:40:06  on time
    11:00:00  Quarryman  Foot  Summit  11:00:00  11:18:50  on time

    Duchess, 115 m, priority 1
      09:55:00  Boards at Foot, due out at 10:00.
      10:00:00  Runs up to Summit, arriving at 10:10:24, on time.
                Limited to 10 km/h at Viaduct.
      10:10:24  Ends its day at Summit.

    Wren, 30 m, priority 1
      10:25:00  Boards at Foot, due out at 10:30.
      10:30:00  Runs up to Summit, arriving at 10:40:06, on time.
                Limited to 10 km/h at Viaduct.
      10:40:06  Ends its day at Summit.

    Quarryman, 80 m, priority 1
      10:55:00  Boards at Foot, due out at 11:00.
      11:00:00  Runs up to Summit, arriving at 11:18:50, on time.
      11:18:50  Ends its day at Summit.

    """
}

test "each limit on a move is listed as the train comes to it, and can make it miss a departure" {
  gala = """
    station Foot: km 0, length 100
    station Halfway: km 2, length 100
    station Summit: km 4, length 100
    limit Tunnel: from 2.5, to 2.7, speed 18, down 9
    limit Long Bank: from 1.5, to 3, speed 18
    limit Farm Crossing: from 0.5, to 0.6, up 9
    train Heather: length 100, speed 36
      run: Foot 10:00, Halfway, Summit
      run: Summit 10:15, Foot
    """
  expect printed(gala) == """
    Gala day

    Wished    Train    From    To      Leaves    Arrives   Outcome
    10:00:00  Heather  Foot    Summit  10:00:00  10:13:00  on time
    10:15:00  Heather  Summit  Foot    10:18:00  10:29:10  3 min late

    Heather, 100 m, priority 1
      09:55:00  Boards at Foot, due out at 10:00.
      10:00:00  Runs up to Halfway, arriving at 10:06:05, on time.
                Limited to 9 km/h at Farm Crossing.
                Limited to 18 km/h at Long Bank.
      10:06:05  Calls at Halfway.
      10:07:05  Runs up to Summit, arriving at 10:13, on time.
                Limited to 18 km/h at Long Bank.
                Limited to 18 km/h at Tunnel.
      10:13:00  Turns round at Summit, and can't be ready for 10:15.
                It came in at 10:13 and must stand for 5 min, so it carries 3 min of delay forward.
      10:18:00  Runs down to Foot, arriving at 10:29:10, 3 min late.
                Limited to 18 km/h at Long Bank.
                Limited to 9 km/h at Tunnel.
      10:29:10  Ends its day at Foot.

    """
}

test "a meeting waits for the slowed train" {
  gala = """
    station Foot: km 0, length 100
    loop Halfway: km 2, length 100
    station Summit: km 4, length 100
    limit Viaduct: from 2, to 2.6, down 9
    train Wren: length 50, speed 36, starting 0, braking 0
      run: Foot 10:00, Summit
    train Duchess: length 80, speed 36, starting 0, braking 0
      run: Summit 10:00, Foot
    """
  expect printed(gala) == """
    Gala day

    Wished    Train    From    To      Leaves    Arrives   Outcome
    10:00:00  Wren     Foot    Summit  10:00:00  10:10:18  3 min 38 s late
    10:00:00  Duchess  Summit  Foot    10:00:00  10:10:04  on time

    Wren, 50 m, priority 1
      09:55:00  Boards at Foot, due out at 10:00.
      10:00:00  Runs up to Halfway, arriving at 10:03:20, on time.
      10:03:20  Waits at Halfway for Duchess to come down the single line.
      10:06:58  Runs up to Summit, arriving at 10:10:18, 3 min 38 s late.
      10:10:18  Ends its day at Summit.

    Duchess, 80 m, priority 1
      09:55:00  Boards at Summit, due out at 10:00.
      10:00:00  Runs down to Foot, arriving at 10:10:04, on time.
                Limited to 9 km/h at Viaduct.
      10:10:04  Ends its day at Foot.

    """
}

test "a train follows only once the slowed tail is clear, past a loop that's too short" {
  gala = """
    station Foot: km 0, length 150
    loop Birch Loop: km 1, length 60
    station Summit: km 3, length 150
    train Duchess: length 120, speed 36, starting 0, braking 0
      run: Foot 10:00, Summit
    train Wren: length 40, speed 18, starting 0, braking 0
      run: Foot 10:02, Summit
    limit Cutting: from 0.5, to 1.1, speed 9
    """
  expect printed(gala) == """
    Gala day

    Wished    Train    From  To      Leaves    Arrives   Outcome
    10:00:00  Duchess  Foot  Summit  10:00:00  10:08:36  on time
    10:02:00  Wren     Foot  Summit  10:05:10  10:17:18  3 min 10 s late

    Duchess, 120 m, priority 1
      09:55:00  Boards at Foot, due out at 10:00.
      10:00:00  Runs up to Summit, arriving at 10:08:36, on time.
                Limited to 9 km/h at Cutting.
      10:08:36  Ends its day at Summit.

    Wren, 40 m, priority 1
      09:57:00  Boards at Foot, due out at 10:02.
      10:02:00  Waits at Foot for Duchess to clear the single line ahead.
      10:05:10  Runs up to Summit, arriving at 10:17:18, 3 min 10 s late.
                Limited to 9 km/h at Cutting.
      10:17:18  Ends its day at Summit.

    """
}

test "a train that only touches a limit isn't bound by it" {
  gala = """
    station Foot: km 0, length 100
    station Halfway: km 2, length 100
    station Summit: km 4, length 100
    limit Rockfall: from 2.05, to 2.25, speed 9
    train Duchess: length 100, speed 36
      run: Foot 10:00, Halfway, Summit
    train Wren: length 40, speed 36
      run: Summit 10:30, Halfway, Foot
    """
  expect printed(gala) == """
    Gala day

    Wished    Train    From    To      Leaves    Arrives   Outcome
    10:00:00  Duchess  Foot    Summit  10:00:00  10:10:50  on time
    10:30:00  Wren     Summit  Foot    10:30:00  10:40:32  on time

    Duchess, 100 m, priority 1
      09:55:00  Boards at Foot, due out at 10:00.
      10:00:00  Runs up to Halfway, arriving at 10:04:10, on time.
      10:04:10  Calls at Halfway.
      10:05:10  Runs up to Summit, arriving at 10:10:50, on time.
                Limited to 9 km/h at Rockfall.
      10:10:50  Ends its day at Summit.

    Wren, 40 m, priority 1
      10:25:00  Boards at Summit, due out at 10:30.
      10:30:00  Runs down to Halfway, arriving at 10:35:22, on time.
                Limited to 9 km/h at Rockfall.
      10:35:22  Calls at Halfway.
      10:36:22  Runs down to Foot, arriving at 10:40:32, on time.
      10:40:32  Ends its day at Foot.

    """
}

test "limits are listed by their near ends, even behind the train, and then as in the file" {
  day = printed("""
    station Foot: km 0, length 100
    station Halfway: km 2, length 100
    station Summit: km 4, length 100
    limit Cutting: from 1.5, to 3, speed 15
    limit Bridge: from 1.5, to 2.1, speed 5
    limit Woods: from 1, to 3, speed 18
    train Wren: length 50
      run: Halfway 10:00, Summit
      run: Summit 11:00, Foot
    """)
  expect day.lines().filter_map(line => line.cut_text("km/h at ").1).join(" ")
    == "Woods. Cutting. Bridge. Cutting. Woods. Bridge."
}
