// Which tiles a move passes over, said without the code that lists them.
part of motion

// Whether every tile that any part of the piece passes over during a move is floor.
pub spec fn is_way_clear(plan: Plan, shape: Shape, pose: Pose, move: Move) -> Bool {
  every part in shape.body {
    every tile: Tile {
      if passes_over(shape, pose, move, pose.place(part), tile) { plan.is_floor(tile) }
    }
  }
}

// Whether a part of the piece that starts on one tile passes over another during a move.
spec fn passes_over(shape: Shape, pose: Pose, move: Move, start: Tile, tile: Tile) -> Bool {
  match move {
    :step(direction) => {
      (x, y) = (tile.x - start.x, tile.y - start.y)
      match direction {
        :east => y == 0 and 1 <= x <= 2
        :south => x == 0 and 1 <= y <= 2
        :west => y == 0 and -2 <= x <= -1
        :north => x == 0 and -2 <= y <= -1
      }
    }
    :pivot(spin) => is_on_turn(pose.hub, spin, start, tile)
    :swing(spin) => is_on_turn(pose.place(shape.your_end), spin, start, tile)
  }
}

spec fn is_on_turn(center: Tile, spin: Spin, start: Tile, tile: Tile) -> Bool {
  geometry.is_on_arc(
    start.x - center.x,
    start.y - center.y,
    spin,
    tile.x - center.x,
    tile.y - center.y,
  )
}

// Whether a part of the piece that starts on one tile ends a move on another.
spec fn is_taken_to(shape: Shape, pose: Pose, move: Move, start: Tile, end: Tile) -> Bool {
  match move {
    :step(direction) =>
      end.x == start.x + 2 * direction.offset.x and end.y == start.y + 2 * direction.offset.y
    :pivot(spin) => is_quarter_turn(pose.hub, spin, start, end)
    :swing(spin) => is_quarter_turn(pose.place(shape.your_end), spin, start, end)
  }
}

// Clockwise takes what was east of the center to its south.
spec fn is_quarter_turn(center: Tile, spin: Spin, start: Tile, end: Tile) -> Bool {
  (east, south) = (start.x - center.x, start.y - center.y)
  match spin {
    :clockwise => end.x == center.x - south and end.y == center.y + east
    :counterclockwise => end.x == center.x + south and end.y == center.y - east
  }
}

// Follow the middle of any part of a turning piece along its true circle. Wherever you stop, the
// tile under it is floor.
pub proof fn turns_never_clip_a_wall(
  plan: Plan,
  shape: Shape,
  pose: Pose,
  move: Move,
  part: Tile,
  point: geometry.Point,
  tile: Tile,
) {
  require shape.body.has(part)
  claim if move is :pivot(spin) | :swing(spin) and moved(plan, shape, pose, move) is not none {
    center = if move is :swing(_) { pose.place(shape.your_end) } else { pose.hub }
    start = pose.place(part)
    if point.is_on_quarter_circle(start.x - center.x, start.y - center.y, spin)
        and point.is_in_tile(tile.x - center.x, tile.y - center.y) {
      plan.ground(tile) is not :wall | :fixture | :outside
    }
  }
}
