// Two people carrying one piece, a turn at a time. Nothing here knows which room it's for.
part giving_up, persuasion

import ./belief { Belief, fit }
import ./chart { Chart }
import ./geometry { Direction, Spin, Tile }
import ./motion { Move, Pose }
import ./partner { Reaction }
import ./plan { Room }

pub type Action = step(Direction) | pivot(Spin) | wait | set_down

pub fn Action.move(self) -> Move? {
  match self {
    :step(direction) => :step(direction)
    :pivot(spin) => :pivot(spin)
    :wait | :set_down => none
  }
}

pub type Carry {
  pub readonly chart: Frozen<Chart>,
  pub readonly pose: Pose,
  pub readonly belief: Belief,
  // For how many turns in a row you've moved away from the partner's guess, and it has kept that.
  pub readonly turns_away: TurnsAway = 0,
  // Where the last turn's first half left the piece, and what the partner did in its second half.
  pub readonly midway: Pose,
  pub readonly reaction: Reaction,
}
  // After either half of any turn, the piece and both carriers are on the floor and not in a wall.
  claim @chart.fits(@midway) and @chart.fits(@pose)
  claim @chart.poses.has(@midway) and @chart.poses.has(@pose)
  // The partner's half is one step or swing that no wall stops, or else nothing.
  claim if @reaction is :helped(move) {
    move is not :pivot(_) and motion.moved(@chart.plan, @chart.shape, @midway, move) == @pose
  } else {
    @pose == @midway
  }
  claim @belief.doubts.size == @chart.routes.size

pub fn Carry.new(chart: Frozen<Chart>) -> Carry {
  // The partner starts with an open mind.
  claim identical(result.chart, chart) and result.pose == chart.start
  claim every doubt in result.belief.doubts { doubt == 0 }

  at_rest(chart, chart.start)
}

// A rest clears the partner's head.
fn at_rest(chart: Frozen<Chart>, pose: Pose) -> Carry {
  proved require chart.fits(pose) and chart.poses.has(pose)

  Carry { chart, pose, belief: Belief.new(chart.routes.size), midway: pose, reaction: :unsure }
}

// All that later turns depend on, besides the chart.
pub type Situation = (Pose, Belief, TurnsAway)

pub fn Carry.situation(self) -> Situation { (@pose, @belief, @turns_away) }

// Plays your action and then the partner's answer. Returns none if a wall is in your way.
pub fn Carry.after(self, action: Action) -> Carry? {
  claim if result is some(next) { identical(next.chart, @chart) }

  // Every turn is answered, short of a plan so vast that its coordinates overflow.
  claim terminates
  claim never panics except [Tile.minus, Tile.dot, prelude.Int.abs]

  // First comes your half. It's the move that you asked for, and only a wall can stop it.
  claim result?.midway
    == if action.move() is some(move) { @chart.moved(@pose, move) } else { @pose }
  claim result?.midway == match action {
    :step(direction) => motion.moved(@chart.plan, @chart.shape, @pose, :step(direction))
    :pivot(spin) => motion.moved(@chart.plan, @chart.shape, @pose, :pivot(spin))
    :wait | :set_down => some(@pose)
  }

  // Then the partner reconsiders. A wait tells it nothing, and a set-down clears its head.
  claim if result is some(next) and action is :wait { next.belief == @belief }
  claim if result is some(next) and action is :set_down {
    next.pose == @pose and every doubt in next.belief.doubts { doubt == 0 }
  }

  // So does giving up. Otherwise it weighs your move, and counts the turn if it insists.
  claim if result is some(next) and @must_give_up(action) {
    next.turns_away == 0 and every doubt in next.belief.doubts { doubt == 0 }
  }

  claim if result is some(next) and not @must_give_up(action) {
    @weighs_clear_steps(next.midway, next.belief)
      and next.turns_away == if @insists(next.midway, next.belief) { @turns_away + 1 } else { 0 }
  }

  // Last comes the partner's half, which depends on its belief only through its opinion.
  claim if result is some(next) and action is not :set_down {
    (next.reaction, next.pose) == partner.react(@chart, next.belief.opinion(), @pose, next.midway)
  }

  // That half gains ground on its guess, and only if your half lost none.
  claim if result is some(next) and next.pose != next.midway {
    next.belief.opinion().guess() is some(room)
      and @chart.routes[room].distance(next.pose)
        < @chart.routes[room].distance(next.midway)
        <= @chart.routes[room].distance(@pose)
  }

  if action is :set_down { return at_rest(@chart, @pose) }

  midway = if action.move() is some(move) { try @chart.moved(@pose, move) } else { @pose }
  (belief, turns_away) = @reconsider(action, midway)
  (reaction, pose) = partner.react(@chart, belief.opinion(), @pose, midway)
  Carry { chart: @chart, pose, belief, turns_away, midway, reaction }
}

// Returns what the partner makes of a move of yours, unless it gives up.
fn Carry.judge(self, move: Move, midway: Pose) -> Belief {
  proved require @chart.poses.has(midway)
  claim result.doubts.size == @chart.routes.size
  claim @weighs_clear_steps(midway, result)

  @belief.after(@chart.routes.map(route => fit(route, @pose, move, midway)))
}

// A move that nears one room and leaves another counts against the second by at least 4.
spec fn Carry.weighs_clear_steps(self, midway: Pose, judged: Belief) -> Bool {
  every toward, near in @chart.routes {
    every away, far in @chart.routes {
      if near.distance(midway) < near.distance(@pose)
          and far.distance(midway) > far.distance(@pose) {
        judged.doubts[away] - judged.doubts[toward]
            >= @belief.doubts[away] - @belief.doubts[toward] + 4
          or judged.doubts[away] == belief.max_doubt
      }
    }
  }
}

// Once a piece is all in a room, only a move of yours can take any of it out. `Carry.after` says
// that `midway` is where your half leaves it, which after a wait is where it was.
pub proof fn only_you_can_take_it_out(carry: Carry, action: Action, room: Room) {
  claim if carry.after(action) returns some(next)
      and carry.chart.is_inside(next.midway, room) returns true
      and carry.chart.is_inside(next.pose, room) returns is_still_inside {
    is_still_inside
  }

  if carry.after(action) returns some(next)
      and action is not :set_down
      and next.reaction is :helped(move) {
    carry.chart.stays_inside(next.midway, move, next.pose, room)
  }
}
