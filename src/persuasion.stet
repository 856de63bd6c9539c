// Proofs that clear steps always change the partner's mind.
part of carry

// Whether your half of a turn took the piece nearer to one room, and farther from another.
spec fn is_clear_step(before: Carry, after: Carry, toward: Size, away: Size) -> Bool {
  routes = before.chart.routes
  identical(after.chart, before.chart)
    and toward < routes.size
    and away < routes.size
    and routes[toward].distance(after.midway) < routes[toward].distance(before.pose)
    and routes[away].distance(after.midway) > routes[away].distance(before.pose)
}

// Whatever the partner believed, three clear steps away from a room make it give that room up.
pub proof fn clear_steps_change_its_mind(
  start: Carry,
  actions: [Action; 3],
  toward: Size,
  away: Size,
) {
  claim if start.after(actions[0]) returns some(first)
      and first.after(actions[1]) returns some(second)
      and second.after(actions[2]) returns some(third) {
    if is_clear_step(start, first, toward, away)
        and is_clear_step(first, second, toward, away)
        and is_clear_step(second, third, toward, away) {
      third.belief.opinion().guess() != away
    }
  }
}

spec fn is_clear_of_all_others(before: Carry, after: Carry, toward: Size) -> Bool {
  toward < before.chart.routes.size and every away in 0..before.chart.routes.size {
    away == toward or is_clear_step(before, after, toward, away)
  }
}

// If those steps lead away from every other room, its guess is then the room that you mean.
pub proof fn clear_steps_convince_it(start: Carry, actions: [Action; 3], toward: Size) {
  claim if start.after(actions[0]) returns some(first)
      and first.after(actions[1]) returns some(second)
      and second.after(actions[2]) returns some(third) {
    if is_clear_of_all_others(start, first, toward)
        and is_clear_of_all_others(first, second, toward)
        and is_clear_of_all_others(second, third, toward) {
      third.belief.opinion().guess() == toward
    }
  }

  if start.after(actions[0]) returns some(first) and first.after(actions[1]) returns some(second) {
    gains_on_all_others(start, actions[0], toward)
    gains_on_all_others(first, actions[1], toward)  // Each of the three steps gains alike.
    gains_on_all_others(second, actions[2], toward)
  }
}

proof fn gains_on_all_others(before: Carry, action: Action, toward: Size) {
  claim if before.after(action) returns some(after)
      and is_clear_of_all_others(before, after, toward) {
    after.belief.doubts[toward] <= max(before.belief.doubts[toward] - 4, 0)
      and every away in 0..before.chart.routes.size {
        away == toward or after.belief.doubts[away] >= min(4 - before.belief.doubts[toward], 1)
      }
  }
}

// Returns where a move of yours ends, if the walls allow it and it's a clear step.
spec fn clear_move(chart: Chart, pose: Pose, action: Action, toward: Size, away: Size) -> Pose? {
  if not chart.poses.has(pose) or max(toward, away) >= chart.routes.size { return none }
  next = try chart.moved(pose, try action.move())
  (near, far) = (chart.routes[toward], chart.routes[away])
  if near.distance(next) < near.distance(pose) and far.distance(next) > far.distance(pose) {
    next
  } else {
    none
  }
}

// If the floor plan has room for three clear steps away from its guess, the partner can't keep you
// from taking them, and it has given that guess up by the third. carry.tests shows that you can get
// to such a place from anywhere.
pub proof fn room_for_clear_steps_is_enough(
  start: Carry,
  actions: [Action; 3],
  toward: Size,
  away: Size,
) {
  require start.belief.opinion().guess() == away
  require clear_move(start.chart, start.pose, actions[0], toward, away) is some(first)
    and clear_move(start.chart, first, actions[1], toward, away) is some(second)
    and clear_move(start.chart, second, actions[2], toward, away) is not none
  claim start.after(actions[0]) is some(first)
    and if first.belief.opinion().guess() == away {
      first.after(actions[1]) is some(second)
        and if second.belief.opinion().guess() == away {
          second.after(actions[2]) is some(third) and third.belief.opinion().guess() != away
        }
    }
}

// Whether your half of a turn took the piece farther from the partner's guess, and it kept that
// guess.
spec fn insists(before: Carry, after: Carry) -> Bool {
  room = before.belief.opinion().guess() else return false
  route = before.chart.routes[room]
  identical(after.chart, before.chart)
    and route.distance(after.midway) > route.distance(before.pose)
    and after.belief.opinion().guess() == room
}

// It never keeps a guess through three turns in a row in which you move away from that room, even
// if they lead toward no other. It does need another room to consider, as it has in every house.
pub proof fn it_takes_no_for_an_answer(start: Carry, actions: [Action; 3]) {
  require start.chart.routes.size > 1
  claim if start.after(actions[0]) returns some(first)
      and first.after(actions[1]) returns some(second)
      and second.after(actions[2]) returns some(third) {
    not (insists(start, first) and insists(first, second) and insists(second, third))
  }

  if start.after(actions[0]) returns some(first) and first.after(actions[1]) returns some(second) {
    insisting_is_counted(start, actions[0])
    insisting_is_counted(first, actions[1])  // Each of the three turns adds one to the count.
    insisting_is_counted(second, actions[2])
  }
}

proof fn insisting_is_counted(before: Carry, action: Action) {
  require before.chart.routes.size > 1
  claim if before.after(action) returns some(after) and insists(before, after) {
    after.turns_away == before.turns_away + 1
  }

  // Giving up leaves at least two rooms tied, so there's no guess.
  if before.after(action) returns some(after) and before.gives_up(action) {
    prove after.belief.doubts[0] == 0 and after.belief.doubts[1] == 0
  }
}
