// The state of the interface, and what the player can do to it.
import ./carry { Action, Carry }
import ./chart { Chart }
import ./geometry { Tile }
import ./houses { House }
import ./motion

pub data App {
  carry: Carry,
  // The walls that stopped the last move, if any did.
  bumped: List<Tile> = [],
}

pub fn App.new() -> App {
  App { carry: Carry.new(Frozen.of(Chart.new(House.bungalow.plan(), :sofa))) }
}

pub fn App.play(edit self, action: Action) {
  @bumped = walls_in_the_way(@carry, action)
  if @carry.after(action) is some(next) { @carry = next }
}

fn walls_in_the_way(carry: Carry, action: Action) -> List<Tile> {
  move = action.move() else return []
  motion.obstacles(carry.chart.plan, carry.chart.shape, carry.pose, move)
}
