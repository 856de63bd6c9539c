// Furnishing one house within its budget. Only this module, hints and the screen know where a piece
// goes.
import random
import ./carry { Action, Carry }
import ./chart { Chart }
import ./furniture { Piece }
import ./houses { House }
import ./motion { Pose }
import ./plan { Room }
import ./solver

// One piece and its room. `par` is the fewest steps that deliver it, and `best_play` takes those.
pub type Errand {
  pub readonly chart: Frozen<Chart>,
  pub readonly room: Room,
  pub readonly par: Size,
  pub readonly best_play: List<Action>,
}

pub fn Errand.new(chart: Frozen<Chart>, room: Room) -> Errand {
  play = solver.best_play(chart, room) else panic("a piece can't reach its room")
  Errand { chart, room, par: play.size, best_play: play }
}

// Picks a different room for each piece. The owners are eccentric, so a piece is no clue to its
// room.
pub fn draw_errands(house: House, seed: u64) -> List<Errand> {
  // The seed only chooses rooms. The charts, which the partner sees, are the same for every seed.
  claim result.size == house.pieces.size
  claim every i, errand in result {
    identical(errand.chart, Frozen.of(Chart.new(house.plan(), house.pieces[i])))
  }

  // Each piece gets a room that it can get into, and no two get the same one.
  claim every errand in result {
    any route in errand.chart.routes { route.room == errand.room }
  }

  claim every j in 0..result.size {
    every i in 0..j { result[i].room != result[j].room }
  }

  var rng = random.stream(seed, Int(house)), errands = List<Errand>()
  for piece in house.pieces {
    chart = Frozen.of(Chart.new(house.plan(), piece))
    rooms = chart.routes.map(route => route.room)
    empty = rooms.filter(room => errands.all(errand => errand.room != room))
    errands.push(Errand.new(chart, rng.choice(empty) else panic("a house has too few rooms")))
  }

  errands
}

// Where a piece was set down, and how many steps it took.
pub data Delivery { piece: Piece, pose: Pose, steps: Size }

pub type Job {
  pub readonly errands: List<Errand>,
  pub readonly budget: Size,
  pub readonly steps_used: Size = 0,
  // One for each errand that's done, in order.
  pub readonly deliveries: List<Delivery> = [],
  pub readonly carry: Carry,
}
  claim @steps_used <= @budget
  claim @deliveries.size <= @errands.size
  // The piece in your hands is the one that the next errand is for.
  claim if @errands.get(@deliveries.size) is some(errand) { identical(@carry.chart, errand.chart) }

pub type Status = carrying | furnished | out_of_steps

pub type Outcome = refused | carried | rested | delivered

pub fn Job.new(take errands: List<Errand>, spare_per_piece: Size) -> Job {
  require errands.size > 0
  claim identical(result.carry, Carry.new(errands[0].chart))
  claim result.steps_used == 0
    and result.deliveries.is_empty()
    and identical(result.errands, errands)

  // The budget has each piece's par, and its spare steps too.
  claim result.budget == errands.sum(errand => errand.par + spare_per_piece)

  budget = errands.sum(errand => errand.par + spare_per_piece)
  carry = Carry.new(errands[0].chart)
  Job { errands, budget, carry }
}

pub fn Job.status(self) -> Status {
  // Setting the last piece down wins, even with the last step. Otherwise any step left can be used.
  claim (result is :furnished) == (@deliveries.size == @errands.size)
  claim (result is :carrying) == (@deliveries.size < @errands.size and @steps_used < @budget)

  if @deliveries.size == @errands.size { return :furnished }
  if @steps_used == @budget { :out_of_steps } else { :carrying }
}

// Returns the errand that's in hand, or none once they're all done.
pub fn Job.errand(self) -> read Errand? { @errands.get(@deliveries.size) }

// Returns the turns that furnish the house at par, from its start.
pub fn Job.best_play(self) -> List<Action> { @errands.flat_map(errand => errand.best_play) }

// Plays one turn. It's refused if a wall is in the way, or the job is over.
pub fn Job.play(edit self, action: Action) -> Outcome {
  // A turn costs exactly one step, and a refused one changes nothing.
  claim (result is :refused)
    == ((old self).status() is not :carrying or (old @carry).after(action) is none)
  claim if result is :refused {
    identical(self, old self)
  } else {
    @steps_used == old @steps_used + 1
  }

  claim if result is :carried | :rested {
    (old @carry).after(action) is some(next) and identical(@carry, next)
  }

  claim @budget == old @budget and identical(@errands, old @errands)

  // A piece counts just when it's set down with all of it inside its own room.
  claim if result is not :refused {
    (result is :delivered)
      == (action is :set_down
        and (old @carry).chart.is_inside(old @carry.pose, @errands[old @deliveries.size].room))
  }

  claim @deliveries.size == old @deliveries.size + if result is :delivered { 1 } else { 0 }

  // The next piece starts just as it did when its par was found, so the partner remembers nothing.
  claim if result is :delivered and @errand() is some(next) {
    identical(@carry, Carry.new(next.chart))
  }

  if @status() is not :carrying { return :refused }
  @carry = @carry.after(action) else return :refused
  @steps_used += 1
  if action is not :set_down { return :carried }
  if not @carry.chart.is_inside(@carry.pose, @errands[@deliveries.size].room) { return :rested }

  steps = @steps_used - @deliveries.sum(delivery => delivery.steps)
  @deliveries.push(Delivery { piece: @carry.chart.piece, pose: @carry.pose, steps })
  if @errands.get(@deliveries.size) is some(next) { @carry = Carry.new(next.chart) }
  :delivered
}

// The partner never peeks. Take two jobs that have the same pieces and are at the same point, but
// with any rooms and budgets. The same action leaves both partners thinking and doing the same,
// unless it ends the carry in just one of them.
pub fn partner_never_peeks(take a: Job, take b: Job, action: Action) -> ProofOnly<Bool> {
  proved require identical(a.carry, b.carry) and a.deliveries.size == b.deliveries.size
  proved require a.errands.size == b.errands.size
  proved require every i in 0..a.errands.size { identical(a.errands[i].chart, b.errands[i].chart) }
  proved require a.status() is :carrying and b.status() is :carrying
  claim result

  (in_a, in_b) = (a.play(action), b.play(action))
  proof_only(if (in_a is :delivered) == (in_b is :delivered) { identical(a.carry, b.carry) })
}
