import ./reader

fn legs_for(train: Str) -> List<(Int, Int, Beginning, Int?)> {
  railway = reader.read_railway("""
    station Foot: km 0, length 100
    loop Short: km 1, length 50
    station Middle: km 2, length 100
    station Top: km 3, length 80
    {train}
    """)
  legs_of(railway, 0).map(leg => (leg.from, leg.to, leg.beginning, leg.wished))
}

test "a train that fits everywhere has a leg for each section" {
  expect legs_for("train A: length 50\nrun: Foot 1:00, Middle 2:00, Top\nrun: Top 3:00, Middle")
    == [
      (0, 1, :from_shed, 3600),
      (1, 2, :through, none),
      (2, 3, :call, 7200),
      (3, 2, :turnaround, 10_800),
    ]
}

test "a leg runs through a loop that's one metre too short" {
  expect legs_for("train A: length 51\nrun: Top 1:00, Foot")
    == [(3, 2, :from_shed, 3600), (2, 0, :through, none)]
}

test "a train is held back from a run whose stop is too short, and from those after it" {
  runs = "run: Foot 1:00, Middle\nrun: Middle 2:00, Short, Foot\nrun: Foot 3:00, Middle"
  expect legs_for("train A: length 90\n{runs}") == [(0, 2, :from_shed, 3600)]
  expect legs_for("train A: length 90\nrun: {each("Top 1:00, Foot", "Foot 1:00, Top")}").is_empty()
}
