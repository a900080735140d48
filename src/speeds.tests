// Whole timetables of galas with speeds up and down the hill, and with limits along the line.
import ./dispatch
import ./reader
import ./timetable

fn printed(gala: Str) -> Text {
  railway = reader.read_railway(gala)
  timetable.write(railway, dispatch.plan_day(railway))
}

test "a train climbs at one speed and comes down at another, even if the summit is listed first" {
  gala = """
    station Summit: km 0, length 100, height 700
    station Foot: km 3, length 100, height 100
    train Wren: length 50, speed 18, up 12
      run: Foot 10:00, Summit
      run: Summit 10:30, Foot
    train Heather: length 50, down 36
      run: Foot 11:00, Summit
      run: Summit 11:30, Foot
    """
  expect printed(gala) == """
    Gala day

    Wished    Train    From    To      Leaves    Arrives   Outcome
    10:00:00  Wren     Foot    Summit  10:00:00  10:15:50  on time
    10:30:00  Wren     Summit  Foot    10:30:00  10:40:50  on time
    11:00:00  Heather  Foot    Summit  11:00:00  11:09:50  on time
    11:30:00  Heather  Summit  Foot    11:30:00  11:35:50  on time

    Wren, 50 m, priority 1
      09:55:00  Boards at Foot, due out at 10:00.
      10:00:00  Runs up to Summit, arriving at 10:15:50, on time.
      10:15:50  Turns round at Summit, due out at 10:30.
      10:30:00  Runs down to Foot, arriving at 10:40:50, on time.
      10:40:50  Ends its day at Foot.

    Heather, 50 m, priority 1
      10:55:00  Boards at Foot, due out at 11:00.
      11:00:00  Runs up to Summit, arriving at 11:09:50, on time.
      11:09:50  Turns round at Summit, due out at 11:30.
      11:30:00  Runs down to Foot, arriving at 11:35:50, on time.
      11:35:50  Ends its day at Foot.

    """
}
