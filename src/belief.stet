// What the partner makes of your moves. Rooms are numbered as the chart's routes are.
import ./chart { Route }
import ./geometry { Direction, Tile }
import ./motion { Move, Pose }

// No room is ever ruled out for good. A clear step is worth at least `progress_weight`, so three of
// them outweigh the most doubt that there can be.
pub const max_doubt = 11
const progress_weight = 4

// The partner is sure of a room once it doubts all the others this much.
const lead_to_be_sure = 2

pub type Doubt = Int where 0 <= it <= max_doubt

// How much worse each room has fitted your moves than the best one has.
pub type Belief { pub readonly doubts: List<Doubt> }
  claim @doubts.is_empty() or @doubts.has(0)

pub type Opinion = torn | hunch(Size) | sure(Size)

pub fn Belief.new(rooms: Size) -> Belief { Belief { doubts: List.filled(rooms, 0) } }

// Returns the belief after a move, given how well that fitted each room.
pub fn Belief.after(self, fits: [Int]) -> Belief {
  require fits.size == @doubts.size
  claim result.doubts.size == fits.size

  // A room falls behind another by as much as the move fitted it worse, up to the limit.
  claim every a in 0..fits.size {
    every b in 0..fits.size {
      result.doubts[a]
        >= min(max_doubt, result.doubts[b] + (@doubts[a] - fits[a]) - (@doubts[b] - fits[b]))
    }
  }

  raw = List.filled_by(fits.size, room => @doubts[room] - fits[room])
  least = raw.min() else return self
  Belief { doubts: raw.map(doubt => min(doubt - least, max_doubt)) }
}

// Returns the rooms that fit best.
pub fn Belief.favorites(self) -> List<Size> {
  var rooms = List<Size>()
  for room, doubt in @doubts {
    if doubt == 0 { rooms.push(room) }
  }

  rooms
}

pub fn Belief.opinion(self) -> Opinion {
  // It has a guess just when one room fits better than all the others.
  claim if result.guess() is some(room) { room < @doubts.size and @doubts[room] == 0 }
  claim if result.guess() is some(room) {
    every other in 0..@doubts.size { other == room or @doubts[other] > 0 }
  }

  claim every room in 0..@doubts.size {
    if @doubts[room] == 0
        and every other in 0..@doubts.size { other == room or @doubts[other] > 0 } {
      result.guess() == room
    }
  }

  best = @doubts.find(0) else return :torn
  var is_sure = true
  for room, doubt in @doubts {
    if room == best { continue }
    if doubt == 0 { return :torn }
    if doubt < lead_to_be_sure { is_sure = false }
  }

  if is_sure { :sure(best) } else { :hunch(best) }
}

pub fn Opinion.guess(self) -> Size? {
  match self {
    :torn => none
    :hunch(room) | :sure(room) => room
  }
}

// Returns how well a move fits a room. Getting nearer counts the most. But a step also points, so
// in a hall that leads to every room, a step to one side says which side you mean.
pub fn fit(route: Route, from: Pose, move: Move, to: Pose) -> Int {
  proved require route.covers(from) and route.covers(to)
  claim if route.distance(to) < route.distance(from) { result >= 2 }
  claim if route.distance(to) > route.distance(from) { result <= -2 }

  progress = route.distance(from) - route.distance(to)
  pointing = if move is :step(direction) { aim(direction, route.middle.minus(from.hub)) } else { 0 }
  progress_weight * progress + pointing
}

// Returns 2 if the target is mostly ahead, 1 if it's ahead but mostly to one side, and 0 if it's
// level with you. For one that's behind you, the result is negative.
fn aim(direction: Direction, target: Tile) -> Int {
  ahead = target.dot(direction.offset)
  aside = target.dot(direction.offset.turned(:clockwise))
  strength = if ahead.abs() < 2 { 0 } else if ahead.abs() < aside.abs() { 1 } else { 2 }
  if ahead < 0 { -strength } else { strength }
}
