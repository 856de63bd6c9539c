// Which tiles a quarter turn crosses, for the claims about turning.
part of geometry

// Whether the tile at (x, y) is crossed by a point that makes a quarter turn around the origin. It
// is if it lies in that quarter, with one part inside the point's circle and another outside it.
pub spec fn is_on_arc(start_x: Int, start_y: Int, spin: Spin, x: Int, y: Int) -> Bool {
  along = x * start_x + y * start_y
  to_the_right = y * start_x - x * start_y
  diameter_squared = 4 * (start_x * start_x + start_y * start_y)
  along >= 0
    and (if spin is :clockwise { to_the_right >= 0 } else { to_the_right <= 0 })
    and near_edge(x) * near_edge(x) + near_edge(y) * near_edge(y) <= diameter_squared
    and diameter_squared <= far_edge(x) * far_edge(x) + far_edge(y) * far_edge(y)
}

// How near to an axis a row or a column of tiles comes, and how far it reaches, in half tiles.
spec fn near_edge(at: Int) -> Int {
  if at > 0 { 2 * at - 1 } else if at < 0 { -2 * at - 1 } else { 0 }
}

spec fn far_edge(at: Int) -> Int {
  if at >= 0 { 2 * at + 1 } else { 1 - 2 * at }
}

pub proof fn arc_is_within_reach(start_x: Int, start_y: Int, spin: Spin, x: Int, y: Int) {
  require is_on_arc(start_x, start_y, spin, x, y)

  spec reach = max(start_x, -start_x) + max(start_y, -start_y)
  claim -reach <= x <= reach and -reach <= y <= reach

  prove start_x * start_x + start_y * start_y <= reach * reach
  prove near_edge(x) * near_edge(x) <= 4 * reach * reach
  prove near_edge(y) * near_edge(y) <= 4 * reach * reach
  prove near_edge(x) <= 2 * reach and near_edge(y) <= 2 * reach
}
