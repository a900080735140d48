// Checks the trains' colours, as the picture shows them.
import colors
import ./drawing
import ./playback { Showing }
import ./reader

// A gala in which twelve trains follow each other up the line.
fn procession() -> Showing {
  var text = "station Foot: km 0, length 100\nstation Top: km 2, length 100\n"
  for train in 0..12 {
    text.add("train T{train}: length 50\nrun: Foot 10:00, Top\n")
  }

  Showing(reader.read_railway(text), speed: 60)
}

// How unlike two colours look. In Oklab, about 0.02 can just be seen.
fn unlikeness(a: Str, b: Str) -> F64 {
  (p, q) = (oklab(a), oklab(b))
  (p.0 - q.0).hypot(p.1 - q.1).hypot(p.2 - q.2)
}

fn oklab(colour: Str) -> (F64, F64, F64) {
  (colors.parse(colour) else panic("{colour} is a colour")).to_oklab()
}

test "each of twelve trains has a colour of its own, on the line, the board and the graph" {
  showing = procession()
  for train in 0..12 {
    // The closest two of the first nine colours are 0.116 apart.
    for other in 0..train {
      expect unlikeness(showing.colour(train), showing.colour(other)) > 0.11
    }

    expect unlikeness(showing.colour(train), drawing.paper) > 0.3
    showing.expect_train(train)
    showing.expect_graph(train)
  }

  showing.expect_reservations()
}

test "the first nine trains have these colours, in this order" {
  showing = procession()
  expect List.filled_by(9, train => copy showing.colour(train)).join(" ")
    == "#b3262e #7d3c98 #1565c0 #d96c06 #00838f #c2187a #795548 #37474f #8a8500"
}
