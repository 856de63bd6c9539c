// Two people carrying one piece, a turn at a time. Nothing here knows which room it's for.
part persuasion

import ./belief { Belief, fit }
import ./chart { Chart }
import ./geometry { Direction, Spin }
import ./motion { Move, Pose }
import ./partner { Reaction }

pub type Action = step(Direction) | pivot(Spin) | wait | set_down

pub fn Action.move(self) -> Move? {
  match self {
    :step(direction) => :step(direction)
    :pivot(spin) => :pivot(spin)
    :wait | :set_down => none
  }
}

pub type Carry {
  pub readonly chart: Frozen<Chart>,
  pub readonly pose: Pose,
  pub readonly belief: Belief,
  // Where the last turn's first half left the piece, and what the partner did in its second half.
  pub readonly midway: Pose,
  pub readonly reaction: Reaction,
}
  // After either half of any turn, the piece and both carriers are on the floor and not in a wall.
  claim @chart.fits(@midway) and @chart.fits(@pose)
  claim @belief.doubts.size == @chart.routes.size

pub fn Carry.new(chart: Frozen<Chart>) -> Carry { at_rest(chart, chart.start) }

// A rest clears the partner's head.
fn at_rest(chart: Frozen<Chart>, pose: Pose) -> Carry {
  proved require chart.fits(pose)

  Carry { chart, pose, belief: Belief.new(chart.routes.size), midway: pose, reaction: :unsure }
}

// Plays your action and then the partner's answer. Returns none if a wall is in your way.
pub fn Carry.after(self, action: Action) -> Carry? {
  // Your half of the turn is the move that you asked for, and only the chart can refuse it.
  claim result?.midway
    == if action.move() is some(move) { @chart.moved(@pose, move) } else { @pose }

  // The partner's half gains ground on its guess, and only if your half lost none.
  claim if result is some(next) and next.pose != next.midway {
    next.belief.opinion().guess() is some(room)
      and @chart.routes[room].distance(next.pose)
        < @chart.routes[room].distance(next.midway)
        <= @chart.routes[room].distance(@pose)
  }

  if action is :set_down { return at_rest(@chart, @pose) }
  move = action.move() else return @answered(@pose, copy @belief)
  midway = try @chart.moved(@pose, move)
  @answered(midway, @belief.after(@chart.routes.map(route => fit(route, @pose, move, midway))))
}

fn Carry.answered(self, midway: Pose, take belief: Belief) -> Carry {
  proved require @chart.fits(midway) and belief.doubts.size == @chart.routes.size

  (reaction, pose) = partner.react(@chart, belief.opinion(), @pose, midway)
  Carry { chart: @chart, pose, belief, midway, reaction }
}
