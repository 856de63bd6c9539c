// Two people carrying one piece, a turn at a time. Nothing here knows which room it's for.
import ./belief { Belief, fit }
import ./chart { Chart }
import ./geometry { Direction, Spin }
import ./motion { Move, Pose }
import ./partner { Reaction }

pub type Action = step(Direction) | pivot(Spin) | wait | set_down

pub fn Action.move(self) -> Move? {
  match self {
    :step(direction) => :step(direction)
    :pivot(spin) => :pivot(spin)
    :wait | :set_down => none
  }
}

pub type Carry {
  pub readonly chart: Frozen<Chart>,
  pub readonly pose: Pose,
  pub readonly belief: Belief,
  // Where the last turn's first half left the piece, and what the partner did in its second half.
  pub readonly midway: Pose,
  pub readonly reaction: Reaction,
}

pub fn Carry.new(chart: Frozen<Chart>) -> Carry { at_rest(chart, chart.start) }

// A rest clears the partner's head.
fn at_rest(chart: Frozen<Chart>, pose: Pose) -> Carry {
  Carry { chart, pose, belief: Belief.new(chart.routes.size), midway: pose, reaction: :unsure }
}

// Plays your action and then the partner's answer. Returns none if a wall is in your way.
pub fn Carry.after(self, action: Action) -> Carry? {
  if action is :set_down { return at_rest(@chart, @pose) }
  move = action.move() else return @answered(@pose, copy @belief)
  midway = try @chart.moved(@pose, move)
  @answered(midway, @belief.after(@chart.routes.map(route => fit(route, @pose, move, midway))))
}

fn Carry.answered(self, midway: Pose, take belief: Belief) -> Carry {
  (reaction, pose) = partner.react(@chart, belief.opinion(), @pose, midway)
  Carry { chart: @chart, pose, belief, midway, reaction }
}
