// The state of the interface, and what the player can do to it.
import ./carry { Action, Carry }
import ./geometry { Tile }
import ./houses { House }
import ./job { Job, draw_errands }
import ./motion

pub data App {
  seed: u64,
  house: House,
  job: Job,
  // The walls that stopped the last move, if any did.
  bumped: List<Tile> = [],
  is_help_open: Bool = false,
}

pub fn App.new(house: House, seed: u64) -> App {
  App { seed, house, job: Job.new(draw_errands(house, seed), house.spare) }
}

pub fn App.play(edit self, action: Action) {
  @bumped = walls_in_the_way(@job.carry, action)
  _ = @job.play(action)
}

fn walls_in_the_way(carry: Carry, action: Action) -> List<Tile> {
  move = action.move() else return []
  motion.obstacles(carry.chart.plan, carry.chart.shape, carry.pose, move)
}

// The pieces go to the same rooms as before.
pub fn App.restart_house(edit self) { self = App.new(@house, @seed) }

pub fn App.next_house(self) -> House? { House.all.get(Int(@house) + 1) }

// After the last house, the street starts again with other rooms.
pub fn App.move_on(edit self) {
  self = if @next_house() is some(house) {
    App.new(house, @seed)
  } else {
    App.new(House.all[0], @seed +% 1)
  }
}
