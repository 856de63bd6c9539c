// Which tiles a quarter turn crosses, for the claims about turning.
part of geometry

// Whether the tile at (x, y) is crossed by a point that makes a quarter turn around the origin. It
// is if it lies in that quarter, with one part inside the point's circle and another outside it.
pub spec fn is_on_arc(start_x: Int, start_y: Int, spin: Spin, x: Int, y: Int) -> Bool {
  along = x * start_x + y * start_y
  to_the_right = y * start_x - x * start_y
  diameter_squared = 4 * (start_x * start_x + start_y * start_y)
  along >= 0
    and (if spin is :clockwise { to_the_right >= 0 } else { to_the_right <= 0 })
    and near_edge(x) * near_edge(x) + near_edge(y) * near_edge(y) <= diameter_squared
    and diameter_squared <= far_edge(x) * far_edge(x) + far_edge(y) * far_edge(y)
}

// How near to an axis a row or a column of tiles comes, and how far it reaches, in half tiles.
spec fn near_edge(at: Int) -> Int {
  if at > 0 { 2 * at - 1 } else if at < 0 { -2 * at - 1 } else { 0 }
}

spec fn far_edge(at: Int) -> Int {
  if at >= 0 { 2 * at + 1 } else { 1 - 2 * at }
}

pub proof fn arc_is_within_reach(start_x: Int, start_y: Int, spin: Spin, x: Int, y: Int) {
  require is_on_arc(start_x, start_y, spin, x, y)

  spec reach = max(start_x, -start_x) + max(start_y, -start_y)
  claim -reach <= x <= reach and -reach <= y <= reach

  prove start_x * start_x + start_y * start_y <= reach * reach
}

// A point that needn't be at the middle of a tile. It's at (x / scale, y / scale).
pub spec data Point { x: Int, y: Int, scale: Int }

pub spec fn Point.is_in_tile(self, x: Int, y: Int) -> Bool {
  -@scale < 2 * (@x - @scale * x) < @scale and -@scale < 2 * (@y - @scale * y) < @scale
}

// Whether a true quarter circle around the origin, from this start, goes through the point.
pub spec fn Point.is_on_quarter_circle(self, start_x: Int, start_y: Int, spin: Spin) -> Bool {
  to_the_right = @y * start_x - @x * start_y
  @x * @x + @y * @y == @scale * @scale * (start_x * start_x + start_y * start_y)
    and @x * start_x + @y * start_y >= 0
    and if spin is :clockwise { to_the_right >= 0 } else { to_the_right <= 0 }
}

// `is_on_arc` misses no tile that the true circle enters.
pub proof fn arc_covers_circle(
  start_x: Int,
  start_y: Int,
  spin: Spin,
  point: Point,
  x: Int,
  y: Int,
) {
  about point.is_on_quarter_circle(start_x, start_y, spin), point.is_in_tile(x, y)

  require point.is_on_quarter_circle(start_x, start_y, spin) and point.is_in_tile(x, y)

  claim is_on_arc(start_x, start_y, spin, x, y)

  straddles_circle(start_x * start_x + start_y * start_y, point, x, y)

  // In a mirror the turn runs the other way, which swaps its start and its end.
  mirrored = Point { ..point, y: -point.y }
  match spin {
    :clockwise => {
      stays_in_quarter(start_x, start_y, point, x, y)
      stays_in_quarter(-start_y, -start_x, mirrored, x, -y)
    }
    :counterclockwise => {
      stays_in_quarter(start_x, -start_y, mirrored, x, -y)
      stays_in_quarter(start_y, -start_x, point, x, y)
    }
  }
}

proof fn straddles_circle(radius_squared: Int, point: Point, x: Int, y: Int) {
  require point.x * point.x + point.y * point.y == point.scale * point.scale * radius_squared
  require point.is_in_tile(x, y)
  claim near_edge(x) * near_edge(x) + near_edge(y) * near_edge(y) <= 4 * radius_squared
  claim far_edge(x) * far_edge(x) + far_edge(y) * far_edge(y) >= 4 * radius_squared

  lies_between_edges(point.x, point.scale, x)
  lies_between_edges(point.y, point.scale, y)
}

proof fn lies_between_edges(at: Int, scale: Int, tile: Int) {
  require -scale < 2 * (at - scale * tile) < scale
  claim scale * scale * (near_edge(tile) * near_edge(tile))
    <= 4 * at * at
    <= scale * scale * (far_edge(tile) * far_edge(tile))
}

// Rounding a point of a clockwise turn to its tile never takes it past the turn's end.
proof fn stays_in_quarter(start_x: Int, start_y: Int, point: Point, x: Int, y: Int) {
  require point.is_on_quarter_circle(start_x, start_y, :clockwise) and point.is_in_tile(x, y)
  claim x * start_x + y * start_y >= 0

  if start_x > 0 and start_y >= 0 {
    stays_in_southeast_quarter(start_x, start_y, point, x, y)
  } else if start_x <= 0 and start_y > 0 {
    stays_in_southeast_quarter(start_y, -start_x, Point { ..point, x: point.y, y: -point.x }, y, -x)
  } else if start_x < 0 and start_y <= 0 {
    stays_in_southeast_quarter(
      -start_x,
      -start_y,
      Point { ..point, x: -point.x, y: -point.y },
      -x,
      -y,
    )
  } else if start_y < 0 {
    stays_in_southeast_quarter(-start_y, start_x, Point { ..point, x: -point.y, y: point.x }, -y, x)
  }
}

proof fn stays_in_southeast_quarter(start_x: Int, start_y: Int, point: Point, x: Int, y: Int) {
  require start_x > 0 and start_y >= 0
  require point.is_on_quarter_circle(start_x, start_y, :clockwise) and point.is_in_tile(x, y)
  claim x * start_x + y * start_y >= 0

  (end_x, end_y) = (-point.scale * start_y, point.scale * start_x)

  // A point that's west of the end would be south of it too, and so outside the circle.
  if point.x < end_x {
    prove point.y * start_y > end_y * start_y
    prove point.y > end_y
    prove point.y * point.y > end_y * end_y
    prove point.x * point.x > end_x * end_x
  }

  // So the tile is either south and east of the end's tile, or south and east of the origin.
  if point.y < end_y { prove point.y * point.y < end_y * end_y }
  prove (x >= -start_y and y >= start_x) or (x >= 0 and y >= 0)
}
