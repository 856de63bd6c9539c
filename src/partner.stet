// What the partner does with its end, once it has seen your move.
import ./belief { Opinion }
import ./chart { Chart, Route }
import ./motion { Move, Pose, partner_moves }
import ./plan { Room }

pub type Reaction =
  | unsure   // It doesn't trust any guess enough to act.
  | yielded  // You moved away from its guess. It never drags you back.
  | arrived  // The piece is in the room that it guesses.
  | stuck    // None of its moves would help, and some of the piece is in the hall or a doorway.
  | kept_in  // The piece is all in a room, and no move that keeps it there would help.
  | helped(Move)

// Returns the partner's reaction and the pose after it, given the poses before and after your move.
// If you hold still, that invites it to try a mere hunch.
pub fn react(chart: Chart, opinion: Opinion, before: Pose, now: Pose) -> (Reaction, Pose) {
  proved require chart.poses.has(before) and chart.poses.has(now)
  proved require if opinion.guess() is some(room) { room < chart.routes.size }

  // It makes one move that the chart allows, or none.
  claim if result.0 is :helped(move) { chart.moved(now, move) == result.1 } else { result.1 == now }

  // Only you can pivot the piece.
  claim result.0 is not :helped(:pivot(_))

  // It only ever moves toward its guess, and never after you've moved away from that.
  claim if result.0 is :helped(_) {
    opinion.guess() is some(room)
      and chart.routes[room].distance(result.1)
        < chart.routes[room].distance(now)
        <= chart.routes[room].distance(before)
  }

  // It never takes any of the piece out of a room that you've left it all in.
  claim if result.0 is :helped(_) { not chart.leaves_room(now, result.1) }

  // It never asks you to turn a piece that may only need setting down.
  claim if result.0 is :stuck {
    every room: Room { not chart.is_inside(now, room) }
  }

  // It never shirks. If it's sure or invited, and you haven't moved away from its guess, then it
  // looks for a way to help until the piece is there. It helps whenever a step or a swing would,
  // short of taking the piece out, and as much as any would.
  claim if opinion.guess() is some(room) and (opinion is :sure(_) or now == before) {
    route = chart.routes[room]
    if 0 < route.distance(now) <= route.distance(before) {
      result.0 is :helped(_) | :kept_in | :stuck
        and every move: Move { does_as_well_as(chart, route, now, move, result.0, result.1) }
    }
  }

  guess = opinion.guess() else return (:unsure, now)
  if opinion is :hunch(_) and now != before { return (:unsure, now) }

  route = chart.routes[guess]
  if route.distance(now) > route.distance(before) { return (:yielded, now) }
  if route.distance(now) == 0 { return (:arrived, now) }
  best_help(chart, route, now)
}

// Whether a reaction that ends at `end` is no worse than this move, if that's one for the partner
// to make: a step or a swing that gets nearer, and doesn't take the piece out of a room.
spec fn does_as_well_as(
  chart: Chart,
  route: Route,
  pose: Pose,
  move: Move,
  reaction: Reaction,
  end: Pose,
) -> Bool {
  next = chart.moved(pose, move) else return true
  if move is :pivot(_) or chart.leaves_room(pose, next) { return true }
  route.distance(next) >= route.distance(pose)
    or (reaction is :helped(_) and route.distance(end) <= route.distance(next))
}

fn best_help(chart: Chart, route: Route, pose: Pose) -> (Reaction, Pose) {
  proved require chart.poses.has(pose) and every known in chart.poses { route.covers(known) }
  claim if result.0 is :helped(move) {
    chart.moved(pose, move) == result.1
  } else {
    result.1 == pose
  }

  claim result.0 is :helped(:step(_) | :swing(_)) | :kept_in | :stuck
  claim if result.0 is :helped(_) { route.distance(result.1) < route.distance(pose) }
  claim if result.0 is :helped(_) { not chart.leaves_room(pose, result.1) }
  claim if result.0 is :stuck { not chart.is_in_a_room(pose) }
  claim every move: Move {
    does_as_well_as(chart, route, pose, move, result.0, result.1)
  }

  var reaction: Reaction = if chart.is_in_a_room(pose) { :kept_in } else { :stuck }, best = pose
  for at, move in partner_moves {
    invariant every tried in partner_moves[..at] {
      does_as_well_as(chart, route, pose, tried, reaction, best)
    }

    next = chart.moved(pose, move) else continue
    if route.distance(next) >= route.distance(best) { continue }

    // It can't tell the piece's own room from any other, so it takes the piece out of none.
    if not chart.leaves_room(pose, next) { (reaction, best) = (:helped(move), next) }
  }

  (reaction, best)
}
