import ./dispatch
import ./reader

fn printed(gala: Str) -> Text {
  railway = reader.read_railway(gala)
  write(railway, dispatch.plan_day(railway))
}

test "a train that misses its time at a stop ends its run late" {
  gala = """
    station Foot: km 0, length 100
    station Halfway: km 2, length 100
    station Summit: km 5, length 100
    train Heather: length 50
      run: Foot 10:00, Halfway 10:05, Summit
    """
  expect printed(gala) == """
    Gala day

    Wished    Train    From  To      Leaves    Arrives   Outcome
    10:00:00  Heather  Foot  Summit  10:00:00  10:17:40  2 min 50 s late

    Heather, 50 m, priority 1
      09:55:00  Boards at Foot, due out at 10:00.
      10:00:00  Runs up to Halfway, arriving at 10:06:50, on time.
      10:06:50  Calls at Halfway, and can't be ready for 10:05.
                It came in at 10:06:50 and must stand for 1 min, so it carries 2 min 50 s of delay forward.
      10:07:50  Runs up to Summit, arriving at 10:17:40, 2 min 50 s late.
      10:17:40  Ends its day at Summit.

    """
}

test "a time that's just met is on time, and one that's missed by a second is late" {
  gala = """
    station Foot: km 0, length 100
    station Halfway: km 2, length 100
    station Summit: km 5, length 100
    train Heather: length 50
      run: Foot 10:00, Halfway 10:07:50, Summit
      run: Summit 11:00, Halfway 11:10:49, Foot
    """
  expect printed(gala) == """
    Gala day

    Wished    Train    From    To      Leaves    Arrives   Outcome
    10:00:00  Heather  Foot    Summit  10:00:00  10:17:40  on time
    11:00:00  Heather  Summit  Foot    11:00:00  11:17:40  1 s late

    Heather, 50 m, priority 1
      09:55:00  Boards at Foot, due out at 10:00.
      10:00:00  Runs up to Halfway, arriving at 10:06:50, on time.
      10:06:50  Calls at Halfway, due out at 10:07:50.
      10:07:50  Runs up to Summit, arriving at 10:17:40, on time.
      10:17:40  Turns round at Summit, due out at 11:00.
      11:00:00  Runs down to Halfway, arriving at 11:09:50, on time.
      11:09:50  Calls at Halfway, and can't be ready for 11:10:49.
                It came in at 11:09:50 and must stand for 1 min, so it carries 1 s of delay forward.
      11:10:50  Runs down to Foot, arriving at 11:17:40, 1 s late.
      11:17:40  Ends its day at Foot.

    """
}

test "a missed time is carried through a stop that has no time" {
  gala = """
    station Foot: km 0, length 100
    station Halfway: km 2, length 100
    station Tarn: km 3, length 100
    station Summit: km 5, length 100
    train Heather: length 50
      run: Foot 10:00, Halfway 10:05, Tarn, Summit
    """
  expect printed(gala) == """
    Gala day

    Wished    Train    From  To      Leaves    Arrives   Outcome
    10:00:00  Heather  Foot  Summit  10:00:00  10:19:30  2 min 50 s late

    Heather, 50 m, priority 1
      09:55:00  Boards at Foot, due out at 10:00.
      10:00:00  Runs up to Halfway, arriving at 10:06:50, on time.
      10:06:50  Calls at Halfway, and can't be ready for 10:05.
                It came in at 10:06:50 and must stand for 1 min, so it carries 2 min 50 s of delay forward.
      10:07:50  Runs up to Tarn, arriving at 10:11:40, 2 min 50 s late.
      10:11:40  Calls at Tarn.
      10:12:40  Runs up to Summit, arriving at 10:19:30, 2 min 50 s late.
      10:19:30  Ends its day at Summit.

    """
}

test "a later time that's met starts the count afresh" {
  gala = """
    station Foot: km 0, length 100
    station Halfway: km 2, length 100
    station Tarn: km 3, length 100
    station Summit: km 5, length 100
    train Heather: length 50
      run: Foot 10:00, Halfway 10:05, Tarn 10:20, Summit
    """
  expect printed(gala) == """
    Gala day

    Wished    Train    From  To      Leaves    Arrives   Outcome
    10:00:00  Heather  Foot  Summit  10:00:00  10:26:50  on time

    Heather, 50 m, priority 1
      09:55:00  Boards at Foot, due out at 10:00.
      10:00:00  Runs up to Halfway, arriving at 10:06:50, on time.
      10:06:50  Calls at Halfway, and can't be ready for 10:05.
                It came in at 10:06:50 and must stand for 1 min, so it carries 2 min 50 s of delay forward.
      10:07:50  Runs up to Tarn, arriving at 10:11:40, 2 min 50 s late.
      10:11:40  Calls at Tarn, due out at 10:20.
      10:20:00  Runs up to Summit, arriving at 10:26:50, on time.
      10:26:50  Ends its day at Summit.

    """
}

test "each missed time starts its own count, on this run and the next" {
  gala = """
    station Foot: km 0, length 100
    station Halfway: km 2, length 100
    station Tarn: km 3, length 100
    station Summit: km 5, length 100
    train Heather: length 50
      run: Foot 10:00, Halfway 10:05, Tarn 10:08, Summit
      run: Summit 10:22, Foot
    """
  expect printed(gala) == """
    Gala day

    Wished    Train    From    To      Leaves    Arrives   Outcome
    10:00:00  Heather  Foot    Summit  10:00:00  10:19:30  4 min 40 s late
    10:22:00  Heather  Summit  Foot    10:24:30  10:40:20  2 min 30 s late

    Heather, 50 m, priority 1
      09:55:00  Boards at Foot, due out at 10:00.
      10:00:00  Runs up to Halfway, arriving at 10:06:50, on time.
      10:06:50  Calls at Halfway, and can't be ready for 10:05.
                It came in at 10:06:50 and must stand for 1 min, so it carries 2 min 50 s of delay forward.
      10:07:50  Runs up to Tarn, arriving at 10:11:40, 2 min 50 s late.
      10:11:40  Calls at Tarn, and can't be ready for 10:08.
                It came in at 10:11:40 and must stand for 1 min, so it carries 4 min 40 s of delay forward.
      10:12:40  Runs up to Summit, arriving at 10:19:30, 4 min 40 s late.
      10:19:30  Turns round at Summit, and can't be ready for 10:22.
                It came in at 10:19:30 and must stand for 5 min, so it carries 2 min 30 s of delay forward.
      10:24:30  Runs down to Foot, arriving at 10:40:20, 2 min 30 s late.
      10:40:20  Ends its day at Foot.

    """
}

test "a wait for another train adds to a missed time" {
  gala = """
    station Foot: km 0, length 100
    station Halfway: km 2, length 100
    station Summit: km 5, length 100
    train Heather: length 50
      run: Foot 10:00, Halfway 10:05, Summit
    train Wren: length 50
      run: Summit 10:00, Foot
    """
  expect printed(gala) == """
    Gala day

    Wished    Train    From    To      Leaves    Arrives   Outcome
    10:00:00  Heather  Foot    Summit  10:00:00  10:19:52  5 min 2 s late
    10:00:00  Wren     Summit  Foot    10:00:00  10:15:50  on time

    Heather, 50 m, priority 1
      09:55:00  Boards at Foot, due out at 10:00.
      10:00:00  Runs up to Halfway, arriving at 10:06:50, on time.
      10:06:50  Calls at Halfway, and can't be ready for 10:05.
                It came in at 10:06:50 and must stand for 1 min, so it carries 2 min 50 s of delay forward.
      10:07:50  Waits at Halfway for Wren to come down the single line.
      10:10:02  Runs up to Summit, arriving at 10:19:52, 5 min 2 s late.
      10:19:52  Ends its day at Summit.

    Wren, 50 m, priority 1
      09:55:00  Boards at Summit, due out at 10:00.
      10:00:00  Runs down to Foot, arriving at 10:15:50, on time.
      10:15:50  Ends its day at Foot.

    """
}
