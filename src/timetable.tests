import ./helpers { printed }

test "the title, a train with no runs, seconds and each place's own spelling are printed" {
  gala = """
    title: Founders' day
    station Foot: km 0, length 120
    station Summit: km 2, length 120
    train Spare: length 40
    train Wren: length 40
      run: foot 10:00:30, SUMMIT
    """
  expect printed(gala) == """
    Founders' day

    Wished    Train  From  To      Leaves    Arrives   Outcome
    10:00:30  Wren   Foot  Summit  10:00:30  10:07:20  on time

    Spare, 40 m, priority 1
      Has no runs today.

    Wren, 40 m, priority 1
      09:55:30  Boards at Foot, due out at 10:00:30.
      10:00:30  Runs up to Summit, arriving at 10:07:20, on time.
      10:07:20  Ends its day at Summit.

    """
}
