import ./helpers { printed }

test "a train that gives way only says that it seems to lose less time" {
  gala = """
    station Foot: km 0, length 120
    loop Birch: km 3, length 70
    loop Tarn: km 6, length 70
    station Halt: km 9, length 120
    station Summit: km 10, length 120
    train Duchess: length 110
      run: Summit 10:10, Foot
      run: Foot 10:40, Summit
      run: Summit 11:10, Foot
    train Wren: length 40
      run: Foot 10:20, Summit
      run: Summit 10:50, Birch
    """
  expect printed(gala) == """
    Gala day

    Wished    Train    From    To      Leaves    Arrives   Outcome
    10:10:00  Duchess  Summit  Foot    10:10:00  11:15:46  34 min 56 s late
    10:20:00  Wren     Foot    Summit  10:20:00  10:50:50  on time
    10:40:00  Duchess  Foot    Summit  11:20:46  11:51:36  40 min 46 s late
    10:50:00  Wren     Summit  Birch   10:55:50  11:17:40  5 min 50 s late
    11:10:00  Duchess  Summit  Foot    11:56:36  12:27:26  46 min 36 s late

    Duchess, 110 m, priority 1
      10:05:00  Boards at Summit, due out at 10:10.
      10:10:00  Runs down to Halt, arriving at 10:13:50, on time.
      10:13:50  Waits at Halt for Wren to come up the single line.
                It gives way, as that seems to lose less time. At 110 m it's too long for Tarn (70 m), so it needs the line to Foot.
      10:47:56  Runs down to Foot, arriving at 11:15:46, 34 min 56 s late.
      11:15:46  Turns round at Foot, and can't be ready for 10:40.
                It came in at 11:15:46 and must stand for 5 min, so it carries 40 min 46 s of delay forward.
      11:20:46  Runs up to Summit, arriving at 11:51:36, 40 min 46 s late.
      11:51:36  Turns round at Summit, and can't be ready for 11:10.
                It came in at 11:51:36 and must stand for 5 min, so it carries 46 min 36 s of delay forward.
      11:56:36  Runs down to Foot, arriving at 12:27:26, 46 min 36 s late.
      12:27:26  Ends its day at Foot.

    Wren, 40 m, priority 1
      10:15:00  Boards at Foot, due out at 10:20.
      10:20:00  Runs up to Summit, arriving at 10:50:50, on time.
      10:50:50  Turns round at Summit, and can't be ready for 10:50.
                It came in at 10:50:50 and must stand for 5 min, so it carries 5 min 50 s of delay forward.
      10:55:50  Runs down to Birch, arriving at 11:17:40, 5 min 50 s late.
      11:17:40  Ends its day at Birch.

    """
}
