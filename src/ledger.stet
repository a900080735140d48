// The day's record of who held one piece of track.

// A hold covers the seconds from `from` up to, but not including, `until`.
pub data Hold { train: Size, from: Int, until: Int } where from < until

pub type Ledger { pub readonly holds: List<Hold> = [], pub readonly free_at: Int = 0 }
  claim every hold in @holds { hold.until <= @free_at }

  // Each hold ends before any later one begins, so no two share a second.
  claim every later in 0..@holds.size {
    every earlier in 0..later { @holds[earlier].until <= @holds[later].from }
  }

pub fn Ledger.new() -> Ledger { Ledger {} }

// Whether the train holds this track for the whole of a time.
pub spec fn covers(ledger: Ledger, train: Int, from: Int, until: Int) -> Bool {
  any hold in ledger.holds {
    hold.train == train and hold.from <= from and until <= hold.until
  }
}

pub spec fn is_kept(before: Ledger, after: Ledger) -> Bool {
  every hold in before.holds { after.holds.has(hold) }
}

pub proof fn is_never_shared(ledger: Ledger, a: Hold, b: Hold) {
  require covers(ledger, a.train, a.from, a.until), covers(ledger, b.train, b.from, b.until)

  claim a.train == b.train or a.until <= b.from or b.until <= a.from
}

pub fn Ledger.add(edit self, hold: Hold) {
  proved require @free_at <= hold.from
  claim @holds == old @holds + [hold]

  @holds.push(hold)
  @free_at = max(@free_at, hold.until)
}

pub fn Ledger.ending_after(self, time: Int) -> [Hold] {
  @holds[@holds.partition_point(hold => hold.until <= time)..]
}

// The holds that cover any second from `from` up to, but not including, `until`.
pub fn Ledger.during(self, from: Int, until: Int) -> [Hold] {
  later = @ending_after(from)
  later[..later.partition_point(hold => hold.from < until)]
}

pub fn Ledger.hold_at(self, time: Int) -> Hold? {
  hold = try @ending_after(time).first()
  if hold.from <= time { hold } else { none }
}

test "holds are found by when they end" {
  var ledger = Ledger()
  for train in 0..3 {
    ledger.add(Hold { train, from: ledger.free_at, until: 10 * (train + 1) })
  }

  expect ledger.free_at == 30
  expect ledger.ending_after(10).map(hold => hold.train) == [1, 2]
  expect ledger.ending_after(9).map(hold => hold.train) == [0, 1, 2]
  expect ledger.during(10, 20).map(hold => hold.train) == [1]
  expect ledger.during(9, 21).map(hold => hold.train) == [0, 1, 2]
  expect [-1, 0, 9, 10, 30].map(time => ledger.hold_at(time)?.train) == [none, 0, 0, 1, none]
}
