// Positions and quarter turns on the grid of a floor plan. x grows to the east, and y to the south.
part arcs

// A tile of a plan, or the offset from one tile to another.
pub data Tile { x: Int, y: Int }

pub table Direction | offset: Tile {
  east              | Tile { x: 1, y: 0 }
  south             | Tile { x: 0, y: 1 }
  west              | Tile { x: -1, y: 0 }
  north             | Tile { x: 0, y: -1 }
}

pub fn Tile.plus(self, other: Tile) -> Tile { Tile { x: @x + other.x, y: @y + other.y } }

pub fn Tile.minus(self, other: Tile) -> Tile { Tile { x: @x - other.x, y: @y - other.y } }

pub fn Tile.dot(self, other: Tile) -> Int { @x * other.x + @y * other.y }

pub type Spin = clockwise | counterclockwise

// Turns an offset a quarter of the way around the origin.
pub fn Tile.turned(self, spin: Spin) -> Tile {
  match spin {
    :clockwise => Tile { x: -@y, y: @x }
    :counterclockwise => Tile { x: @y, y: -@x }
  }
}

// Turns an offset so that what pointed east points in this direction.
pub fn Tile.facing(self, direction: Direction) -> Tile {
  match direction {
    :east => self
    :south => @turned(:clockwise)
    :west => Tile { x: -@x, y: -@y }
    :north => @turned(:counterclockwise)
  }
}

pub table turned_direction(direction: Direction, spin: Spin) -> Direction {
  :east  | :clockwise        => :south
  :south | :clockwise        => :west
  :west  | :clockwise        => :north
  :north | :clockwise        => :east
  :east  | :counterclockwise => :north
  :south | :counterclockwise => :east
  :west  | :counterclockwise => :south
  :north | :counterclockwise => :west
}

// Returns every tile that a point crosses on a quarter turn around the origin.
pub fn arc(start: Tile, spin: Spin) -> List<Tile> {
  claim every tile: Tile {
    result.has(tile) == is_on_arc(start.x, start.y, spin, tile.x, tile.y)
  }

  // It only returns if its reach fits an Int, so every offset on the arc fits a Tile.
  claim max(start.x, -start.x) + max(start.y, -start.y) <= Int.max_value()

  end = start.turned(spin)
  reach = start.x.abs() + start.y.abs()
  prove every far: Tile {
    if is_on_arc(start.x, start.y, spin, far.x, far.y) {
      -reach <= far.x <= reach and -reach <= far.y <= reach
    }
  } by {
    arc_is_within_reach(start.x, start.y, spin, far.x, far.y)
  }

  var tiles = List<Tile>()
  for y in -reach..=reach {
    invariant every found: Tile {
      tiles.has(found) == (found.y < y and is_on_arc(start.x, start.y, spin, found.x, found.y))
    }

    for x in -reach..=reach {
      invariant every found: Tile {
        tiles.has(found)
          == ((found.y < y or (found.y == y and found.x < x))
            and is_on_arc(start.x, start.y, spin, found.x, found.y))
      }

      tile = Tile { x, y }
      is_between = tile.dot(start) >= 0 and tile.dot(end) >= 0
      if is_between and is_on_circle(tile, start) { tiles.push(tile) }
    }
  }

  tiles
}

// The circle that passes through `point` crosses a tile if it's between the tile's nearest and
// farthest parts. Those are measured in half tiles, to keep to whole numbers.
fn is_on_circle(tile: Tile, point: Tile) -> Bool {
  nearest = Tile { x: max(2 * tile.x.abs() - 1, 0), y: max(2 * tile.y.abs() - 1, 0) }
  farthest = Tile { x: 2 * tile.x.abs() + 1, y: 2 * tile.y.abs() + 1 }
  nearest.dot(nearest) <= 4 * point.dot(point) <= farthest.dot(farthest)
}
