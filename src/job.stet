// Furnishing one house within its budget. Only this module and the screen know where a piece goes.
import random
import ./carry { Action, Carry }
import ./chart { Chart }
import ./houses { House }
import ./motion { Pose }
import ./plan { Room }
import ./solver

// One piece and its room. `par` is the fewest steps that deliver it.
pub type Errand {
  pub readonly chart: Frozen<Chart>,
  pub readonly room: Room,
  pub readonly par: Size,
}

pub fn Errand.new(chart: Frozen<Chart>, room: Room) -> Errand {
  play = solver.best_play(chart, room) else panic("a piece can't reach its room")
  Errand { chart, room, par: play.size }
}

// Picks a different room for each piece. The owners are eccentric, so a piece is no clue to its
// room.
pub fn draw_errands(house: House, seed: u64) -> List<Errand> {
  var rng = random.stream(seed, Int(house)), errands = List<Errand>()
  for piece in house.pieces {
    chart = Frozen.of(Chart.new(house.plan(), piece))
    rooms = chart.routes.map(route => route.room)
    empty = rooms.filter(room => errands.all(errand => errand.room != room))
    errands.push(Errand.new(chart, rng.choice(empty) else panic("a house has too few rooms")))
  }

  errands
}

// Where a piece was set down, and how many steps it took.
pub data Delivery { pose: Pose, steps: Size }

pub type Job {
  pub readonly errands: List<Errand>,
  pub readonly budget: Size,
  pub readonly steps_used: Size = 0,
  // One for each errand that's done, in order.
  pub readonly deliveries: List<Delivery> = [],
  pub readonly carry: Carry,
}

pub type Status = carrying | furnished | out_of_steps

pub type Outcome = refused | carried | rested | delivered

pub fn Job.new(take errands: List<Errand>, spare_per_piece: Size) -> Job {
  require errands.size > 0

  budget = errands.sum(errand => errand.par + spare_per_piece)
  carry = Carry.new(errands[0].chart)
  Job { errands, budget, carry }
}

pub fn Job.status(self) -> Status {
  if @deliveries.size == @errands.size { return :furnished }
  if @steps_used == @budget { :out_of_steps } else { :carrying }
}

// Returns the errand that's in hand, or none once they're all done.
pub fn Job.errand(self) -> read Errand? { @errands.get(@deliveries.size) }

// Plays one turn. It's refused if a wall is in the way, or the job is over.
pub fn Job.play(edit self, action: Action) -> Outcome {
  if @status() is not :carrying { return :refused }
  @carry = @carry.after(action) else return :refused
  @steps_used += 1
  if action is not :set_down { return :carried }
  if not @carry.chart.is_inside(@carry.pose, @errands[@deliveries.size].room) { return :rested }

  steps = @steps_used - @deliveries.sum(delivery => delivery.steps)
  @deliveries.push(Delivery { pose: @carry.pose, steps })
  if @errand() is some(next) { @carry = Carry.new(next.chart) }
  :delivered
}
