// Positions and quarter turns on the grid of a floor plan. x grows to the east, and y to the south.

// A tile of a plan, or the offset from one tile to another.
pub data Tile { x: Int, y: Int }

pub table Direction | offset: Tile {
  east              | Tile { x: 1, y: 0 }
  south             | Tile { x: 0, y: 1 }
  west              | Tile { x: -1, y: 0 }
  north             | Tile { x: 0, y: -1 }
}

pub fn Tile.plus(self, other: Tile) -> Tile { Tile { x: @x + other.x, y: @y + other.y } }

pub fn Tile.minus(self, other: Tile) -> Tile { Tile { x: @x - other.x, y: @y - other.y } }
