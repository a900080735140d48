import ./dispatch
import ./random_galas

test "a train is drawn on its track at each place, when the plan has it there" (seed: u64) {
  railway = random_galas.gala(seed)
  layout = Layout(railway)
  for moves in dispatch.plan_day(railway).moves {
    for run in moves.chunks_by(move => move.leg.run) {
      keys = positions(railway, run)
      for i in 1..keys.size { expect keys[i - 1].time <= keys[i].time }
      rails = Rails(layout, run)
      for index, move in run {
        stops = run.get(index + 1)?.start.is_from_rest else true
        arrives = if stops { move.arrival.stops_at } else { move.arrival.passes_at }
        ends = [
          (move.leg.from, move.tracks[0], move.start.time),
          (move.leg.to, move.tracks[move.tracks.size - 1], arrives),
        ]
        for (place, track, time) in ends {
          key = keys.first_where(key => key.time == F64(time))
            else panic("there's a key for this time")
          x = scene_x(railway, layout, key.value)
          expect (x - layout.sites[place].x).abs() < 0.01
          nearest = rails.points.min_by(point => (point.x - x).abs()) else panic("there are rails")
          expect (nearest.y - layout.sites[place].y - 34.0 * F64(track)).abs() < 0.01
          expect 0.0 < rails.share_at(x, -48.0) and rails.share_at(x, 48.0) < 1.0
        }
      }
    }
  }
}
