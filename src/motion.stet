// How a piece moves, and when a wall stops it.
part sweep

import ./furniture { Shape }
import ./geometry { Direction, Spin, Tile, arc, turned_direction }
import ./plan { Plan, Room }

pub data Pose { hub: Tile, facing: Direction }

// A pivot turns the piece on its hub. A swing turns it on your end, so only the partner can do it.
pub type Move = step(Direction) | pivot(Spin) | swing(Spin)

pub const your_moves: [Move] = [
  :step(:east),
  :step(:south),
  :step(:west),
  :step(:north),
  :pivot(:clockwise),
  :pivot(:counterclockwise),
]

pub const partner_moves: [Move] = [
  :step(:east),
  :step(:south),
  :step(:west),
  :step(:north),
  :swing(:clockwise),
  :swing(:counterclockwise),
]

pub const all_moves: List<Move> = your_moves + [:swing(:clockwise), :swing(:counterclockwise)]

// Returns where a part of a shape is on the plan.
pub fn Pose.place(self, offset: Tile) -> Tile { @hub.plus(offset.facing(@facing)) }

pub fn fits(plan: Plan, shape: Shape, pose: Pose) -> Bool {
  claim result == every part in shape.body {
    plan.ground(pose.place(part)) is not :wall | :fixture | :outside
  }

  shape.body.all(part => plan.is_floor(pose.place(part)))
}

pub fn is_inside(plan: Plan, shape: Shape, pose: Pose, room: Room) -> Bool {
  claim result == every part in shape.body { plan.ground(pose.place(part)) == :room(room) }

  shape.body.all(part => plan.ground(pose.place(part)) == :room(room))
}

// Returns the pose after a move, or none if a wall is in the way.
pub fn moved(plan: Plan, shape: Shape, pose: Pose, move: Move) -> Pose? {
  claim if result is some(next) {
    every part in shape.body { plan.is_floor(next.place(part)) }
  }

  // A move is made just when the way is clear, and there's room at its end.
  claim (result is not none)
    == (is_way_clear(plan, shape, pose, move) and fits(plan, shape, end_of(shape, pose, move)))

  // Every part of the piece ends up where the move takes it.
  claim if result is some(next) {
    every part in shape.body {
      is_taken_to(shape, pose, move, pose.place(part), next.place(part))
    }
  }

  end = end_of(shape, pose, move)
  if fits(plan, shape, end) and obstacles(plan, shape, pose, move).is_empty() { end } else { none }
}

// Returns the tiles that the piece would hit, on the way or at the end.
pub fn obstacles(plan: Plan, shape: Shape, pose: Pose, move: Move) -> List<Tile> {
  claim result.is_empty() == is_way_clear(plan, shape, pose, move)

  shape.body.flat_map(part => path(shape, pose, move, part)).filter(tile => not plan.is_floor(tile))
}

fn end_of(shape: Shape, pose: Pose, move: Move) -> Pose {
  match move {
    :step(direction) => Pose { ..pose, hub: pose.hub.plus(direction.offset).plus(direction.offset) }
    :pivot(spin) => pose.turned(pose.hub, spin)
    :swing(spin) => pose.turned(pose.place(shape.your_end), spin)
  }
}

fn Pose.turned(self, center: Tile, spin: Spin) -> Pose {
  Pose {
    hub: center.plus(@hub.minus(center).turned(spin)),
    facing: turned_direction(@facing, spin),
  }
}

// Returns the tiles that one part of the body crosses.
fn path(shape: Shape, pose: Pose, move: Move, part: Tile) -> List<Tile> {
  claim every tile: Tile {
    result.has(tile) == passes_over(shape, pose, move, pose.place(part), tile)
  }

  start = pose.place(part)
  match move {
    :step(direction) => {
      halfway = start.plus(direction.offset)
      [halfway, halfway.plus(direction.offset)]
    }
    :pivot(spin) => arc_around(pose.hub, start, spin)
    :swing(spin) => arc_around(pose.place(shape.your_end), start, spin)
  }
}

fn arc_around(center: Tile, start: Tile, spin: Spin) -> List<Tile> {
  claim every tile: Tile { result.has(tile) == is_on_turn(center, spin, start, tile) }

  offsets = arc(start.minus(center), spin)
  prove every tile: Tile {
    if is_on_turn(center, spin, start, tile) {
      any offset in offsets {
        offset.x == tile.x - center.x and offset.y == tile.y - center.y
      }
    }
  } by {
    (x, y) = (tile.x - center.x, tile.y - center.y)
    geometry.arc_is_within_reach(start.x - center.x, start.y - center.y, spin, x, y)
    prove offsets.has(Tile { x, y })
  }

  offsets.map(offset => center.plus(offset))
}
