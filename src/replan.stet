// Gives the reasons for the waits that are left, in a day that has been planned again.
import ./day { Yield }
import ./dispatch { Deferrals, Move, Plan }
import ./gridlock
import ./railway { Railway }
import ./route { Leg }
import ./rules
import ./timing
import ./waits { Cause }

// The same plan, which was made from `first`, with the reasons why trains are passed over in it.
pub fn with_reasons(railway: Railway, first: Plan, plan: Plan) -> Plan {
  claim if rules.is_safe_plan(railway, plan) { rules.is_safe_plan(railway, result) }

  if plan == first { return plan }
  routes = plan.moves.map(made => made.map(move => move.leg))
  moves = List.filled_by(plan.moves.size, train => {
    List.filled_by(plan.moves[train].size, index => Move {
      ..plan.moves[train][index],
      deferrals: deferrals_of(railway, routes, first, plan, train, index),
    })
  })

  proof rules.reasons_change_nothing(railway, plan, Plan { moves, box: plan.box })
  Plan { moves, box: plan.box }
}

// Whether a train's move could jam the line, with the others where they are at a time. Those that
// move in that very second may have gone before it or after.
fn could_jam(
  railway: Railway,
  routes: [List<Leg>],
  plan: Plan,
  train: Size,
  index: Size,
  time: Int,
) -> Bool {
  [time - 1, time].any(until => {
    var legs_done: List<Size> =
      plan.moves.map(moves => moves.partition_point(it => it.start.reserved <= until))
    legs_done[train] = index
    gridlock.could_jam(railway, routes, legs_done, train)
  })
}

// Those of the reasons that a move had which the new plan bears out.
fn still_true(
  railway: Railway,
  routes: [List<Leg>],
  plan: Plan,
  train: Size,
  index: Size,
  had: Deferrals,
) -> Deferrals {
  move = plan.moves[train][index]
  previous = plan.moves[train].get(index - 1)?.arrival
  could_jam_at = had.could_jam_at
    .map(time => timing.start_of(railway.timings, move.leg, previous, clear_at: time).reserved)
    .filter(
      time => time <= move.start.reserved and could_jam(railway, routes, plan, train, index, time)
    )

  // It only gives way to a train that it could have gone ahead of.
  causes = waits.causes_of(plan.box, move)
  chance = causes.first_where(cause => waits.had_the_chance(plan.box, move.leg, cause.from))?.from
  yields = had.yields.filter(order => {
    chance is some(time) and time <= plan.moves[order.rival][order.leg].start.reserved
  })

  gave_way_at = had.gave_way_at.map(time => max(time, move.wanted))
  Deferrals { yields, gave_way_at, could_jam_at }
}

// Why a train is passed over for one of its moves in `plan`, which was made from `first`. It keeps
// the reasons that still hold. If its wait has changed, it's also giving way from the first time
// that its way is clear and no jam is feared.
fn deferrals_of(
  railway: Railway,
  routes: [List<Leg>],
  first: Plan,
  plan: Plan,
  train: Size,
  index: Size,
) -> Deferrals {
  (was, move) = (first.moves[train][index], plan.moves[train][index])
  var deferrals = still_true(railway, routes, plan, train, index, had: was.deferrals)
  told = waits.before(plan, Move { ..move, deferrals })
  if move.wanted == was.wanted and told == waits.before(first, was) { return deferrals }

  causes = waits.causes_of(plan.box, move)
  for at, cause in causes {
    fears_a_jam = deferrals.could_jam_at.any(time => cause.from <= time < cause.obstacle.hold.from)
    if not cause.is_way_clear or fears_a_jam { continue }
    deferrals.gave_way_at = min(cause.from, deferrals.gave_way_at else cause.from)

    // The track may be for a train that only boards there, and then it's another that gets by.
    if first_to_get_by(plan, move, causes[at..]) is some(order)
        and order.rival != cause.obstacle.hold.train {
      deferrals.yields.push(order)
    }
  }

  deferrals
}

// The first train behind any of these causes to move between the first of them and the wait's end.
fn first_to_get_by(plan: Plan, move: Move, causes: [Cause]) -> Yield? {
  for cause in causes {
    rival = cause.obstacle.hold.train
    leg = plan.moves[rival].find_where(
      it => causes[0].from <= it.start.reserved <= move.start.reserved
    )
    if leg is some(index) { return Yield { rival, leg: index } }
  }

  none
}
