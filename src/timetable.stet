// The plan as plain text: a table of the runs, and then each train's captions.
import unicode
import ./clock
import ./dispatch { Plan }
import ./railway { Railway }
import ./story { Shortfall }

pub fn write(railway: Railway, plan: Plan) -> Text {
  var text = "{railway.title}\n\n{runs_table(railway, plan)}"
  for index, train in railway.trains {
    text.add("\n{train.name}, {train.length} m, priority {train.priority}\n")
    told = story.tell(railway, plan, index)
    for caption in told.captions {
      text.add("  {clock.to_the_second(caption.from)}  {caption.text}\n")

      // A running train's note only repeats the line above.
      if caption.note != "" and caption.mood is not :running {
        text.add("            {caption.note}\n")
      }

      for line in caption.timed + caption.limits { text.add("            {line}\n") }
    }

    if told.is_held_back or told.captions.is_empty() { text.add("  {told.afterwards}\n") }
  }

  text
}

fn outcome(late: Int, shortfall: Shortfall?) -> Text {
  punctuality = story.punctuality(late)
  short = shortfall else return punctuality
  "{punctuality}; needs {clock.duration(short.needed)}, not {clock.duration(short.asked)}"
}

fn runs_table(railway: Railway, plan: Plan) -> Text {
  var rows = List<List<Text>>()
  for index, train in railway.trains {
    moves = plan.moves[index]
    late = story.lateness(railway, moves)
    for run_index, run in train.runs {
      var row: List<Text> = [
        clock.to_the_second(run.wished()),
        train.name,
        railway.places[run.origin()].name,
        railway.places[run.destination()].name,
      ]
      first = moves.partition_point(move => move.leg.run < run_index)
      end = moves.partition_point(move => move.leg.run <= run_index)
      if first == end {
        row.append(["-", "-", "held back"])
      } else {
        row.push(clock.to_the_second(moves[first].start.time))
        row.push(clock.to_the_second(moves[end - 1].arrival.stops_at))
        row.push(outcome(late[end - 1], story.shortfall(railway, moves, moves[first].leg)))
      }

      rows.push(row)
    }
  }

  rows.sort_by(row => row[0][..])
  rows.insert(0, ["Wished", "Train", "From", "To", "Leaves", "Arrives", "Outcome"])
  unicode.format_table(rows, List.filled(7, unicode.Align.left))
}
