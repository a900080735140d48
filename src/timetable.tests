import ./helpers { printed }

test "a train gives way on its second run, and not on its first, where it's in nobody's way" {
  gala = """
    station Foot: km 0, length 100
    station Halfway: km 2, length 100
    station Summit: km 5, length 100
    train Duchess: length 50, priority 10
      run: Summit 10:35, Halfway, Foot
      run: Foot 11:00, Summit
    train Wren: length 50, speed 10
      run: Summit 09:10, Foot
      run: Foot 10:55, Summit
    """
  expect printed(gala) == """
    Gala day

    Wished    Train    From    To      Leaves    Arrives   Outcome
    09:10:00  Wren     Summit  Foot    09:10:00  09:40:50  on time
    10:35:00  Duchess  Summit  Foot    10:35:00  10:52:40  on time
    10:55:00  Wren     Foot    Summit  11:07:02  11:37:52  12 min 2 s late
    11:00:00  Duchess  Foot    Summit  11:00:00  11:15:50  on time

    Duchess, 50 m, priority 10
      10:30:00  Boards at Summit, due out at 10:35.
      10:35:00  Runs down to Halfway, arriving at 10:44:50, on time.
      10:44:50  Calls at Halfway.
      10:45:50  Runs down to Foot, arriving at 10:52:40, on time.
      10:52:40  Turns round at Foot, due out at 11:00.
      11:00:00  Runs up to Summit, arriving at 11:15:50, on time.
      11:15:50  Ends its day at Summit.

    Wren, 50 m, priority 1
      09:05:00  Boards at Summit, due out at 09:10.
      09:10:00  Runs down to Foot, arriving at 09:40:50, on time.
      09:40:50  Turns round at Foot, due out at 10:55.
      10:55:00  Waits at Foot for Duchess to go first.
                It gives way, as Duchess has priority.
      11:07:02  Runs up to Summit, arriving at 11:37:52, 12 min 2 s late.
      11:37:52  Ends its day at Summit.

    """
}

test "a train that goes sooner goes on from its next stop too" {
  gala = """
    station Foot: km 0, length 100
    station Birch: km 3, length 100
    station Tarn: km 5, length 100
    station Summit: km 8, length 100
    train Duchess: length 50, speed 10, priority 10
      run: Summit 10:40, Foot
    train Wren: length 50, speed 12
      run: Summit 10:15, Tarn, Foot
      run: Foot 11:10, Summit
    """
  expect printed(gala) == """
    Gala day

    Wished    Train    From    To      Leaves    Arrives   Outcome
    10:15:00  Wren     Summit  Foot    10:15:00  10:57:40  on time
    10:40:00  Duchess  Summit  Foot    10:40:00  11:28:50  on time
    11:10:00  Wren     Foot    Summit  11:28:54  12:09:44  18 min 54 s late

    Duchess, 50 m, priority 10
      10:35:00  Boards at Summit, due out at 10:40.
      10:40:00  Runs down to Foot, arriving at 11:28:50, on time.
      11:28:50  Ends its day at Foot.

    Wren, 50 m, priority 1
      10:10:00  Boards at Summit, due out at 10:15.
      10:15:00  Runs down to Tarn, arriving at 10:30:50, on time.
      10:30:50  Calls at Tarn.
      10:31:50  Runs down to Foot, arriving at 10:57:40, on time.
      10:57:40  Turns round at Foot, due out at 11:10.
      11:10:00  Waits at Foot for Duchess to come down the single line.
                It gives way, as Duchess has priority.
      11:28:54  Runs up to Summit, arriving at 12:09:44, 18 min 54 s late.
      12:09:44  Ends its day at Summit.

    """
}

test "the trains behind one that goes sooner go sooner too" {
  gala = """
    station Foot: km 0, length 100
    station Halfway: km 3, length 100
    station Summit: km 5, length 100
    train Wren: length 50
      run: Summit 10:00, Halfway, Foot
    train Heather: length 50, speed 12
      run: Summit 10:15, Halfway, Foot
    train Quarryman: length 50, speed 10
      run: Foot 10:45, Summit
    train Duchess: length 50, priority 5
      run: Summit 10:45, Foot
    """
  expect printed(gala) == """
    Gala day

    Wished    Train      From    To      Leaves    Arrives   Outcome
    10:00:00  Wren       Summit  Foot    10:00:00  10:17:40  on time
    10:15:00  Heather    Summit  Foot    10:15:00  10:42:40  on time
    10:45:00  Quarryman  Foot    Summit  11:01:02  11:31:52  16 min 2 s late
    10:45:00  Duchess    Summit  Foot    10:45:00  11:00:50  on time

    Wren, 50 m, priority 1
      09:55:00  Boards at Summit, due out at 10:00.
      10:00:00  Runs down to Halfway, arriving at 10:06:50, on time.
      10:06:50  Calls at Halfway.
      10:07:50  Runs down to Foot, arriving at 10:17:40, on time.
      10:17:40  Ends its day at Foot.

    Heather, 50 m, priority 1
      10:10:00  Boards at Summit, due out at 10:15.
      10:15:00  Runs down to Halfway, arriving at 10:25:50, on time.
      10:25:50  Calls at Halfway.
      10:26:50  Runs down to Foot, arriving at 10:42:40, on time.
      10:42:40  Ends its day at Foot.

    Quarryman, 50 m, priority 1
      10:40:00  Boards at Foot, due out at 10:45.
      10:45:00  Waits at Foot for Duchess to come down the single line.
                It gives way, as Duchess has priority.
      11:01:02  Runs up to Summit, arriving at 11:31:52, 16 min 2 s late.
      11:31:52  Ends its day at Summit.

    Duchess, 50 m, priority 5
      10:40:00  Boards at Summit, due out at 10:45.
      10:45:00  Runs down to Foot, arriving at 11:00:50, on time.
      11:00:50  Ends its day at Foot.

    """
}

test "a train that's left at a clear line, as another has gone sooner, says that it gives way" {
  gala = """
    station Foot: km 0, length 100
    station Halfway: km 2, length 100
    station Summit: km 4, length 100
    train Wren: length 50
      run: Summit 10:05, Halfway, Foot
    train Duchess: length 50, priority 10
      run: Summit 10:15, Foot
    train Heather: length 50, speed 12
      run: Foot 10:15, Halfway, Summit
    """
  expect printed(gala) == """
    Gala day

    Wished    Train    From    To      Leaves    Arrives   Outcome
    10:05:00  Wren     Summit  Foot    10:05:00  10:19:40  on time
    10:15:00  Duchess  Summit  Foot    10:15:00  10:27:50  on time
    10:15:00  Heather  Foot    Summit  10:28:02  10:50:42  13 min 2 s late

    Wren, 50 m, priority 1
      10:00:00  Boards at Summit, due out at 10:05.
      10:05:00  Runs down to Halfway, arriving at 10:11:50, on time.
      10:11:50  Calls at Halfway.
      10:12:50  Runs down to Foot, arriving at 10:19:40, on time.
      10:19:40  Ends its day at Foot.

    Duchess, 50 m, priority 10
      10:10:00  Boards at Summit, due out at 10:15.
      10:15:00  Runs down to Foot, arriving at 10:27:50, on time.
      10:27:50  Ends its day at Foot.

    Heather, 50 m, priority 1
      10:10:00  Boards at Foot, due out at 10:15.
      10:15:00  Waits at Foot for Wren to come down the single line.
      10:19:52  Waits at Foot for Duchess to come down the single line.
                It gives way, as Duchess has priority.
      10:28:02  Runs up to Halfway, arriving at 10:38:52, 13 min 2 s late.
      10:38:52  Calls at Halfway.
      10:39:52  Runs up to Summit, arriving at 10:50:42, 13 min 2 s late.
      10:50:42  Ends its day at Summit.

    """
}

test "a train goes on to its next stop even if its run ends no sooner" {
  gala = """
    station Foot: km 0, length 100
    station Birch: km 2, length 100
    station Tarn: km 3, length 100
    station Summit: km 6, length 100
    train Heather: length 50, speed 12
      run: Summit 10:15, Foot
    train Ptarmigan: length 50
      run: Summit 10:35, Foot
      run: Foot 11:05, Birch, Summit
    train Wren: length 50, speed 12
      run: Foot 10:00, Tarn, Summit
    """
  expect printed(gala) == """
    Gala day

    Wished    Train      From    To      Leaves    Arrives   Outcome
    10:00:00  Wren       Foot    Summit  10:00:00  11:00:52  28 min 12 s late
    10:15:00  Heather    Summit  Foot    10:15:00  10:45:50  on time
    10:35:00  Ptarmigan  Summit  Foot    10:35:00  10:53:50  on time
    11:05:00  Ptarmigan  Foot    Summit  11:05:00  11:25:40  on time

    Heather, 50 m, priority 1
      10:10:00  Boards at Summit, due out at 10:15.
      10:15:00  Runs down to Foot, arriving at 10:45:50, on time.
      10:45:50  Ends its day at Foot.

    Ptarmigan, 50 m, priority 1
      10:30:00  Boards at Summit, due out at 10:35.
      10:35:00  Runs down to Foot, arriving at 10:53:50, on time.
      10:53:50  Turns round at Foot, due out at 11:05.
      11:05:00  Runs up to Birch, arriving at 11:11:50, on time.
      11:11:50  Calls at Birch.
      11:12:50  Runs up to Summit, arriving at 11:25:40, on time.
      11:25:40  Ends its day at Summit.

    Wren, 50 m, priority 1
      09:55:00  Boards at Foot, due out at 10:00.
      10:00:00  Runs up to Tarn, arriving at 10:15:50, on time.
      10:15:50  Calls at Tarn.
      10:16:50  Waits at Tarn for Heather to come down the single line.
      10:30:56  Waits at Tarn for Ptarmigan to come down the single line.
                It gives way, as that seems to lose less time.
      10:45:02  Runs up to Summit, arriving at 11:00:52, 28 min 12 s late.
      11:00:52  Ends its day at Summit.

    """
}

test "a train still gives way if going on would hold up the other" {
  gala = """
    station Foot: km 0, length 100
    station Halfway: km 2, length 100
    station Summit: km 5, length 100
    train Duchess: length 50, priority 10
      run: Summit 10:35, Halfway, Foot
      run: Foot 11:00, Summit
    train Wren: length 50, speed 10
      run: Summit 10:20, Foot
      run: Foot 10:55, Summit
    """
  expect printed(gala) == """
    Gala day

    Wished    Train    From    To      Leaves    Arrives   Outcome
    10:20:00  Wren     Summit  Foot    10:45:02  11:19:52  29 min 2 s late
    10:35:00  Duchess  Summit  Foot    10:35:00  10:52:40  on time
    10:55:00  Wren     Foot    Summit  11:24:52  11:55:42  29 min 52 s late
    11:00:00  Duchess  Foot    Summit  11:00:00  11:15:50  on time

    Duchess, 50 m, priority 10
      10:30:00  Boards at Summit, due out at 10:35.
      10:35:00  Runs down to Halfway, arriving at 10:44:50, on time.
      10:44:50  Calls at Halfway.
      10:45:50  Runs down to Foot, arriving at 10:52:40, on time.
      10:52:40  Turns round at Foot, due out at 11:00.
      11:00:00  Runs up to Summit, arriving at 11:15:50, on time.
      11:15:50  Ends its day at Summit.

    Wren, 50 m, priority 1
      10:15:00  Boards at Summit, due out at 10:20.
      10:20:00  Waits at Summit for Duchess to go first.
                It gives way, as Duchess has priority.
      10:45:02  Runs down to Halfway, arriving at 11:03:52, 25 min 2 s late.
      11:03:52  Waits at Halfway for Duchess to come up the single line.
      11:07:02  Runs down to Foot, arriving at 11:19:52, 29 min 2 s late.
      11:19:52  Turns round at Foot, and can't be ready for 10:55.
                It came in at 11:19:52 and must stand for 5 min, so it carries 29 min 52 s of delay forward.
      11:24:52  Runs up to Summit, arriving at 11:55:42, 29 min 52 s late.
      11:55:42  Ends its day at Summit.

    """
}

test "a train doesn't wait for track that's promised for later" {
  gala = """
    station Foot: km 0, length 100
    station Halfway: km 2, length 100
    station Summit: km 4, length 100
    train Wren: length 50
      run: Foot 10:00, Summit
      run: Summit 10:20, Foot
    train Duchess: length 50, priority 10
      run: Summit 10:20, Foot
    train Heather: length 50, speed 10
      run: Foot 10:05, Summit
    """
  expect printed(gala).contains("10:00:00  Runs up to Summit, arriving at 10:12:50, on time.")
}

test "an evening train doesn't hold a morning one all day" {
  gala = """
    station Foot: km 0, length 120
    station Halt: km 1, length 120, tracks 1
    station Summit: km 3, length 120
    train Wren: length 40
      run: Summit 10:00, Halt
      run: Halt 10:40, Summit
    train Duchess: length 40, priority 200
      run: Halt 10:30, Foot
    train Heather: length 40
      run: Halt 10:00, Summit
    train Diner: length 40
      run: Foot 19:00, Summit
    """
  expect printed(gala) == """
    Gala day

    Wished    Train    From    To      Leaves    Arrives   Outcome
    10:00:00  Wren     Summit  Halt    10:31:12  10:38:02  31 min 12 s late
    10:00:00  Heather  Halt    Summit  10:00:00  10:06:50  on time
    10:30:00  Duchess  Halt    Foot    10:30:00  10:33:50  on time
    10:40:00  Wren     Halt    Summit  10:43:02  10:49:52  3 min 2 s late
    19:00:00  Diner    Foot    Summit  19:00:00  19:09:50  on time

    Wren, 40 m, priority 1
      09:55:00  Boards at Summit, due out at 10:00.
      10:00:00  Waits at Summit for Heather to come up the single line.
      10:06:56  Waits at Summit for Duchess to use a track at Halt first.
                It gives way, as Duchess has priority.
      10:25:00  Waits at Summit for Duchess to free a track at Halt.
      10:31:12  Runs down to Halt, arriving at 10:38:02, 31 min 12 s late.
      10:38:02  Turns round at Halt, and can't be ready for 10:40.
                It came in at 10:38:02 and must stand for 5 min, so it carries 3 min 2 s of delay forward.
      10:43:02  Runs up to Summit, arriving at 10:49:52, 3 min 2 s late.
      10:49:52  Ends its day at Summit.

    Duchess, 40 m, priority 200
      10:25:00  Boards at Halt, due out at 10:30.
      10:30:00  Runs down to Foot, arriving at 10:33:50, on time.
      10:33:50  Ends its day at Foot.

    Heather, 40 m, priority 1
      09:55:00  Boards at Halt, due out at 10:00.
      10:00:00  Runs up to Summit, arriving at 10:06:50, on time.
      10:06:50  Ends its day at Summit.

    Diner, 40 m, priority 1
      18:55:00  Boards at Foot, due out at 19:00.
      19:00:00  Runs up to Summit, arriving at 19:09:50, on time.
      19:09:50  Ends its day at Summit.

    """
}

test "nor does one that stands at the other end of the line all day" {
  gala = """
    station Foot: km 0, length 120
    station Halt: km 1, length 120, tracks 1
    station Summit: km 3, length 120
    train Wren: length 40
      run: Summit 10:00, Halt
      run: Halt 10:40, Summit
    train Duchess: length 40, priority 200
      run: Halt 10:30, Foot
    train Heather: length 40
      run: Halt 10:00, Summit
    train Diner: length 40
      run: Summit 08:00, Foot
      run: Foot 19:00, Summit
    """
  expect printed(gala) == """
    Gala day

    Wished    Train    From    To      Leaves    Arrives   Outcome
    08:00:00  Diner    Summit  Foot    08:00:00  08:09:50  on time
    10:00:00  Wren     Summit  Halt    10:31:12  10:38:02  31 min 12 s late
    10:00:00  Heather  Halt    Summit  10:00:00  10:06:50  on time
    10:30:00  Duchess  Halt    Foot    10:30:00  10:33:50  on time
    10:40:00  Wren     Halt    Summit  10:43:02  10:49:52  3 min 2 s late
    19:00:00  Diner    Foot    Summit  19:00:00  19:09:50  on time

    Wren, 40 m, priority 1
      09:55:00  Boards at Summit, due out at 10:00.
      10:00:00  Waits at Summit for Heather to come up the single line.
      10:06:56  Waits at Summit for Duchess to use a track at Halt first.
                It gives way, as Duchess has priority.
      10:25:00  Waits at Summit for Duchess to free a track at Halt.
      10:31:12  Runs down to Halt, arriving at 10:38:02, 31 min 12 s late.
      10:38:02  Turns round at Halt, and can't be ready for 10:40.
                It came in at 10:38:02 and must stand for 5 min, so it carries 3 min 2 s of delay forward.
      10:43:02  Runs up to Summit, arriving at 10:49:52, 3 min 2 s late.
      10:49:52  Ends its day at Summit.

    Duchess, 40 m, priority 200
      10:25:00  Boards at Halt, due out at 10:30.
      10:30:00  Runs down to Foot, arriving at 10:33:50, on time.
      10:33:50  Ends its day at Foot.

    Heather, 40 m, priority 1
      09:55:00  Boards at Halt, due out at 10:00.
      10:00:00  Runs up to Summit, arriving at 10:06:50, on time.
      10:06:50  Ends its day at Summit.

    Diner, 40 m, priority 1
      07:55:00  Boards at Summit, due out at 08:00.
      08:00:00  Runs down to Foot, arriving at 08:09:50, on time.
      08:09:50  Turns round at Foot, due out at 19:00.
      19:00:00  Runs up to Summit, arriving at 19:09:50, on time.
      19:09:50  Ends its day at Summit.

    """
}

test "a train that gives way only says that it seems to lose less time" {
  gala = """
    station Foot: km 0, length 120
    loop Birch: km 3, length 70
    loop Tarn: km 6, length 70
    station Halt: km 9, length 120
    station Summit: km 10, length 120
    train Duchess: length 110
      run: Summit 10:10, Foot
      run: Foot 10:40, Summit
      run: Summit 11:10, Foot
    train Wren: length 40
      run: Foot 10:20, Summit
      run: Summit 10:50, Birch
    """
  expect printed(gala) == """
    Gala day

    Wished    Train    From    To      Leaves    Arrives   Outcome
    10:10:00  Duchess  Summit  Foot    10:10:00  11:15:46  34 min 56 s late
    10:20:00  Wren     Foot    Summit  10:20:00  10:50:50  on time
    10:40:00  Duchess  Foot    Summit  11:20:46  11:51:36  40 min 46 s late
    10:50:00  Wren     Summit  Birch   10:55:50  11:17:40  5 min 50 s late
    11:10:00  Duchess  Summit  Foot    11:56:36  12:27:26  46 min 36 s late

    Duchess, 110 m, priority 1
      10:05:00  Boards at Summit, due out at 10:10.
      10:10:00  Runs down to Halt, arriving at 10:13:50, on time.
      10:13:50  Waits at Halt for Wren to come up the single line.
                It gives way, as that seems to lose less time. At 110 m it's too long for Tarn (70 m), so it needs the line to Foot.
      10:47:56  Runs down to Foot, arriving at 11:15:46, 34 min 56 s late.
      11:15:46  Turns round at Foot, and can't be ready for 10:40.
                It came in at 11:15:46 and must stand for 5 min, so it carries 40 min 46 s of delay forward.
      11:20:46  Runs up to Summit, arriving at 11:51:36, 40 min 46 s late.
      11:51:36  Turns round at Summit, and can't be ready for 11:10.
                It came in at 11:51:36 and must stand for 5 min, so it carries 46 min 36 s of delay forward.
      11:56:36  Runs down to Foot, arriving at 12:27:26, 46 min 36 s late.
      12:27:26  Ends its day at Foot.

    Wren, 40 m, priority 1
      10:15:00  Boards at Foot, due out at 10:20.
      10:20:00  Runs up to Summit, arriving at 10:50:50, on time.
      10:50:50  Turns round at Summit, and can't be ready for 10:50.
                It came in at 10:50:50 and must stand for 5 min, so it carries 5 min 50 s of delay forward.
      10:55:50  Runs down to Birch, arriving at 11:17:40, 5 min 50 s late.
      11:17:40  Ends its day at Birch.

    """
}
