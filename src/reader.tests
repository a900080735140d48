const two_stations = "station Foot: km 0, length 100\nstation Top: km 2, length 100\n"

test "a file is read, with defaults for what it leaves out" {
  railway = read_railway("""
    # A comment.
    title: Autumn gala: day 1
    timings: margin 10
    station Foot: km 0, length 120, tracks 3, height -5
    loop Birch  Wood: km 1.25, length 70, height 80
    station Top: km 3, length 100, height 300

    train No. 2: length 60, priority 4
      run: foot 9:00, birch wood 09:10:30, Top
    """)
  expect railway.title == "Autumn gala: day 1"
  expect railway.timings == Timings { dwell: 60, turnaround: 300, margin: 10 }
  expect railway.places[1] == Place {
    name: "Birch Wood",
    kind: :passing_loop,
    middle: 1250,
    length: 70,
    tracks: 2,
    height: 80,
  }

  calls: List<Call> = [
    Call { place: 0, wished: 32_400 },
    Call { place: 1, wished: 33_030 },
    Call { place: 2, wished: none },
  ]
  expect railway.trains == [
    Train {
      name: "No. 2",
      length: 60,
      up: 20,
      down: 20,
      priority: 4,
      starting: 30,
      braking: 20,
      runs: [Run { calls }],
    },
  ]
}

// Returns the complaint about some lines that follow two good stations.
fn complaint(lines: Str) -> Text {
  _ = read_railway(two_stations + lines) catch e { return "{e.line else 0}: {e.message}" }
  "accepted"
}

test "a mistake in a place or a train is named, with its line" {
  expect complaint("") == "0: no train has a run"
  expect complaint("hello") == "3: expected a colon, as in `title: Gala day`"
  expect complaint("loop: km 3")
    == "3: expected title, timings, station NAME, loop NAME, limit NAME, train NAME or run"
  expect complaint("loop A: km 3") == "3: length is missing"
  expect complaint("loop A: km 3, km 4") == "3: km is given twice"
  expect complaint("loop A: km 3 length 50")
    == "3: expected a word and a number, but found `km 3 length 50`"
  expect complaint("loop A: miles 3") == "3: `miles` isn't one of km, length, tracks, height"
  expect complaint("loop A: km 3.0001")
    == "3: km must be from 0 to 10000, with at most three decimals"
  expect complaint("loop A: km 1, length 50") == "3: A must be beyond Top"
  expect complaint("loop A: km 2.1, length 100") == "3: A leaves no single track between it and Top"
  expect complaint("loop A: km 3, length 50, height 9")
    == "3: give a height for every place, or for none"
  expect complaint("loop A, B: km 3, length 50") == "3: a place's name can't have a comma"
  expect complaint("loop TOP: km 3, length 50") == "3: there's already a place called TOP"
  expect complaint("train A: length 0") == "3: length must be a whole number from 1 to 10000"
  expect complaint("train A\u{1b}: length 9") == "3: there's a control character"
  expect complaint("title: \u{1b}[2J") == "3: there's a control character"
  expect complaint("train A: length 9\ntrain a: length 9") == "4: there's already a train called a"
  expect complaint("run: Foot 9:00, Top") == "3: a run must come after its train"
  expect read_railway("") fails Mistake {
    line: none,
    message: "the line needs at least two stations",
  }
}

fn run_complaint(runs: Str) -> Text { complaint("train A: length 50\nrun: {runs}") }

test "a mistake in a run is named" {
  expect run_complaint("Foot 9:00") == "4: a run needs two places, as in `run: Foot 09:30, Summit`"
  expect run_complaint("Foot, Top") == "4: the first place needs a departure time"
  expect run_complaint("Foot 9:00, Top 9:30")
    == "4: times are departures, so the last place can't have one"
  expect run_complaint("Foot 25:00, Top") == "4: `25:00` isn't a time from 00:00 to 23:59:59"
  expect run_complaint("Foot 9:00, Peak") == "4: no station or loop above is called `Peak`"
  expect run_complaint("Foot 9:00, Top, Foot") == "4: a run must keep going one way"
  expect run_complaint("Foot 9:00, Top\nrun: Foot 10:00, Top")
    == "5: A is at Top, so its next run must start there"
  expect run_complaint("Foot 9:00, Top\nrun: Top 8:00, Foot")
    == "5: a train's departures must be in order of time"
}

test "a run may say how many minutes it takes" {
  railway = read_railway("""
    {two_stations}
    train A: length 50
    run in 1 min: Foot 9:00, Top
    run: Top 10:00, Foot
    run  in  1440  min : Foot 11:00, Top
    """)
  expect railway.trains[0].runs.map(run => run.minutes) == [1, none, 1440]
}

fn timing_complaint(time: Str) -> Text {
  complaint("train A: length 50\nrun in {time}: Foot 9:00, Top")
}

test "a run's time is refused unless it's whole minutes from 1 to 1440" {
  number = each("0", "1441", "-5", "+5", "1.5", "40.0", "forty", "99999999999999999999")
  expect timing_complaint("{number} min")
    == "4: a run's time must be a whole number of minutes from 1 to 1440"
}

test "a run's time is refused without its min" {
  time = each("", "40", "min", "40min", "40 mins", "2 h", "1 h 30 min", "40 min sharp", "1:30 min")
  expect timing_complaint(time) == "4: expected a time in min, as in `run in 40 min:`"
}

test "Windows line ends and a byte-order mark are accepted" {
  text = "\u{feff}{two_stations}train A: length 50\nrun: Foot 9:00, Top\n"
  expect read_railway(text.replace("\n", "\r\n")).places.size == 2
}

test "each number goes to its own field, and a later timings line changes only what it gives" {
  railway = read_railway("""
    timings: dwell 1, turnaround 2, margin 3
    timings: {each("dwell 1", "turnaround 2", "margin 3")}
    {two_stations}
    train A: length 4, speed 5, priority 6, starting 7, braking 8
    run: Foot 9:00, Top
    """)
  expect railway.timings == Timings { dwell: 1, turnaround: 2, margin: 3 }
  train = railway.trains[0]
  expect (train.length, train.up, train.down, train.priority, train.starting, train.braking)
    == (4, 5, 5, 6, 7, 8)
}

fn speeds_of_train(fields: Str) -> (Int, Int) {
  train = read_railway("{two_stations}train A: length 50, {fields}\nrun: Foot 9:00, Top").trains[0]
  (train.up, train.down)
}

test "up and down replace a train's speed, and it does 20 where it has none" {
  expect speeds_of_train("up 14, down 22") == (14, 22)
  expect speeds_of_train("up 1, speed 18") == (1, 18)
  expect speeds_of_train("speed 18, down 1000") == (18, 1000)
  expect speeds_of_train("up 14") == (14, 20) and speeds_of_train("down 22") == (20, 22)
}

test "a speed that's out of range is refused, even if it's replaced" {
  word = each("speed", "up", "down")
  expect complaint("train A: length 9, {word} {each("0", "1001", "1.5")}")
    == "3: {word} must be a whole number from 1 to 1000"
  expect complaint("train A: length 9, speed 0, up 5, down 5")
    == "3: speed must be a whole number from 1 to 1000"
}

test "limits may come anywhere, overlap, share a place's name and run past the line's ends" {
  railway = read_railway("""
    limit Long  Bank: from 0, to 1.25, down 12
    station Foot: km 1, length 100
    limit Top: from 1.2, to 9, speed 10
    station Top: km 2, length 100
    train A: length 50
    limit Tunnel: to 1.501, from 1.5, speed 18, up 9
    run: Foot 9:00, Top
    """)
  expect railway.limits == [
    Limit { name: "Long Bank", from: 0, to: 1250, up: none, down: 12 },
    Limit { name: "Top", from: 1200, to: 9000, up: 10, down: 10 },
    Limit { name: "Tunnel", from: 1500, to: 1501, up: 9, down: 18 },
  ]
}

test "a mistake in a limit is named, with its line" {
  expect complaint("limit A: from 1, to 2") == "3: a limit needs speed, up or down"
  expect complaint("limit A: to 2, speed 5") == "3: from is missing"
  expect complaint("limit A: from 1, speed 5") == "3: to is missing"
  expect complaint("limit A: from {each("2.1", "2.4")}, to 2.1, speed 15")
    == "3: `from` must be below `to`"
  expect complaint("limit A: from 1, to 1.0001, speed 5")
    == "3: to must be from 0 to 10000, with at most three decimals"
  expect complaint("limit A: from 1, to 2, down 0")
    == "3: down must be a whole number from 1 to 1000"
  expect complaint("limit A: from 1, to 2, up 5\nlimit a: from 0, to 1, down 5")
    == "4: there's already a limit called a"
}

test "a limit that only touches an end of the line, or lies beyond it, is refused" {
  span = each("from 3, to 3.5", "from 4, to 5", "from 0.5, to 1", "from 0, to 0.5")
  expect read_railway("""
    limit Yard: from 2.9, to 3.5, speed 5
    limit Quarry Spur: {span}, speed 5
    station Foot: km 1, length 100
    station Summit: km 3, length 100
    train Wren: length 50
      run: Foot 10:00, Summit
    """) fails Mistake { line: 2, message: "Quarry Spur covers nothing between Foot and Summit" }
}
