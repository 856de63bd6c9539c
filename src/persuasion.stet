// Proofs that clear steps always change the partner's mind.
part of carry

// Whether your half of a turn took the piece nearer to one room, and farther from another.
spec fn is_clear_step(before: Carry, after: Carry, toward: Size, away: Size) -> Bool {
  routes = before.chart.routes
  identical(after.chart, before.chart)
    and toward < routes.size
    and away < routes.size
    and routes[toward].distance(after.midway) < routes[toward].distance(before.pose)
    and routes[away].distance(after.midway) > routes[away].distance(before.pose)
}

// Whatever the partner believed, three clear steps away from a room make it give that room up.
pub proof fn clear_steps_change_its_mind(
  start: Carry,
  actions: [Action; 3],
  toward: Size,
  away: Size,
) {
  claim if start.after(actions[0]) returns some(first)
      and first.after(actions[1]) returns some(second)
      and second.after(actions[2]) returns some(third) {
    if is_clear_step(start, first, toward, away)
        and is_clear_step(first, second, toward, away)
        and is_clear_step(second, third, toward, away) {
      third.belief.opinion().guess() != away
    }
  }

  if start.after(actions[0]) returns some(first) and first.after(actions[1]) returns some(second) {
    gains_on_one(start, actions[0], toward, away)
    gains_on_one(first, actions[1], toward, away)  // Each of the three steps gains alike.
    gains_on_one(second, actions[2], toward, away)
  }
}

// A clear step makes up 4 of the lead that the room it leaves has over the other, or all of it.
proof fn gains_on_one(before: Carry, action: Action, toward: Size, away: Size) {
  claim if before.after(action) returns some(after) and is_clear_step(before, after, toward, away) {
    after.belief.doubts[away] - after.belief.doubts[toward]
      >= min(before.belief.doubts[away] - before.belief.doubts[toward] + 4, 0)
  }
}

spec fn is_clear_of_all_others(before: Carry, after: Carry, toward: Size) -> Bool {
  toward < before.chart.routes.size and every away in 0..before.chart.routes.size {
    away == toward or is_clear_step(before, after, toward, away)
  }
}

// If those steps lead away from every other room, its guess is then the room that you mean.
pub proof fn clear_steps_convince_it(start: Carry, actions: [Action; 3], toward: Size) {
  claim if start.after(actions[0]) returns some(first)
      and first.after(actions[1]) returns some(second)
      and second.after(actions[2]) returns some(third) {
    if is_clear_of_all_others(start, first, toward)
        and is_clear_of_all_others(first, second, toward)
        and is_clear_of_all_others(second, third, toward) {
      third.belief.opinion().guess() == toward
    }
  }

  if start.after(actions[0]) returns some(first) and first.after(actions[1]) returns some(second) {
    gains_on_all_others(start, actions[0], toward)
    gains_on_all_others(first, actions[1], toward)  // Each of the three steps gains alike.
    gains_on_all_others(second, actions[2], toward)
  }
}

proof fn gains_on_all_others(before: Carry, action: Action, toward: Size) {
  claim if before.after(action) returns some(after)
      and is_clear_of_all_others(before, after, toward) {
    after.belief.doubts[toward] <= max(before.belief.doubts[toward] - 4, 0)
      and every away in 0..before.chart.routes.size {
        away == toward or after.belief.doubts[away] >= min(4 - before.belief.doubts[toward], 1)
      }
  }
}

// Returns where a move of yours ends, if the walls allow it and it's a clear step.
spec fn clear_move(chart: Chart, pose: Pose, action: Action, toward: Size, away: Size) -> Pose? {
  if not chart.poses.has(pose) or max(toward, away) >= chart.routes.size { return none }
  next = try chart.moved(pose, try action.move())
  (near, far) = (chart.routes[toward], chart.routes[away])
  if near.distance(next) < near.distance(pose) and far.distance(next) > far.distance(pose) {
    next
  } else {
    none
  }
}

// If the floor plan has room for three clear steps away from its guess, the partner can't keep you
// from taking them, and it has given that guess up by the third. carry.tests shows that you can get
// to such a place from anywhere.
pub proof fn room_for_clear_steps_is_enough(
  start: Carry,
  actions: [Action; 3],
  toward: Size,
  away: Size,
) {
  require start.belief.opinion().guess() == away
  require clear_move(start.chart, start.pose, actions[0], toward, away) is some(first)
    and clear_move(start.chart, first, actions[1], toward, away) is some(second)
    and clear_move(start.chart, second, actions[2], toward, away) is not none
  claim start.after(actions[0]) is some(first)
    and if first.belief.opinion().guess() == away {
      first.after(actions[1]) is some(second)
        and if second.belief.opinion().guess() == away {
          second.after(actions[2]) is some(third) and third.belief.opinion().guess() != away
        }
    }
}
