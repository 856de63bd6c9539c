// Where a plan's tiles go on the screen. Squares stretch to fill it, while walls stay one cell
// thick.
import ./geometry { Tile }
import ./plan { Plan, Room }

// One of the terminal's cells. A position on the plan is a Tile, and has an x and a y.
pub data Cell { column: Int, row: Int }

// A rectangle of cells.
pub data Area { column: Int, row: Int, columns: Int, rows: Int }

pub fn Area.has(self, cell: Cell) -> Bool {
  @column <= cell.column < @column + @columns and @row <= cell.row < @row + @rows
}

pub fn Area.first_cell(self) -> Cell { Cell { column: @column, row: @row } }

// Returns the cells in reading order.
pub fn Area.cells(self) -> List<Cell> {
  List.filled_by(@columns * @rows, at => Cell {
    column: @column + at % @columns,
    row: @row + at / @columns,
  })
}

// Returns the cells along the area's four sides.
pub fn Area.edge(self) -> List<Cell> {
  var cells = List<Cell>()
  (right, bottom) = (@column + @columns - 1, @row + @rows - 1)
  for column in @column..=right {
    cells.extend([Cell { column, row: @row }, Cell { column, row: bottom }])
  }

  for row in @row..=bottom {
    cells.extend([Cell { column: @column, row }, Cell { column: right, row }])
  }

  cells
}

// Returns the cells that a text takes at the middle of this area. If it's wider than the area, it
// sticks out on both sides.
pub fn Area.centered(self, text: Str) -> Area {
  columns = text.char_count()
  Area {
    column: @column + (@columns - columns).floor_div(2),
    row: @row + (@rows - 1) / 2,
    columns,
    rows: 1,
  }
}

// `pitch` is the number of cells from one wall to the next.
type Axis { start: Int, pitch: Int }

pub type Layout { across: Axis, down: Axis }

// A screen that's too small for the plan shows the part around `focus`.
pub fn Layout.new(plan: Plan, columns: Int, rows: Int, focus: Tile) -> Layout {
  widest = max((columns - 1) / (plan.width() / 2), 4)
  tallest = max((rows - 1) / (plan.height() / 2), 2)

  // A terminal's cell is about twice as tall as it's wide, and a square should look nearly square.
  Layout {
    across: Axis.new(plan.width(), min(widest, 3 * tallest), columns, focus.x),
    down: Axis.new(plan.height(), min(tallest, widest * 2 / 3), rows, focus.y),
  }
}

fn Axis.new(tiles: Int, pitch: Int, cells: Int, focus: Int) -> Axis {
  spare = cells - (tiles / 2 * pitch + 1)
  start = if spare >= 0 { spare / 2 } else { (cells / 2 - focus * pitch / 2).clamp(spare, 0) }
  Axis { start, pitch }
}

fn Axis.first_cell(self, tile: Int) -> Int {
  @start + tile.floor_div(2) * @pitch + tile.floor_mod(2)
}

pub fn Layout.area(self, tile: Tile) -> Area {
  (column, row) = (@across.first_cell(tile.x), @down.first_cell(tile.y))
  Area {
    column,
    row,
    columns: @across.first_cell(tile.x + 1) - column,
    rows: @down.first_cell(tile.y + 1) - row,
  }
}

// A square has a floor mark at its middle, and the tiles between squares have none.
pub fn Layout.mark_cell(self, tile: Tile) -> Cell? {
  is_square = tile.x % 2 == 1 and tile.y % 2 == 1
  if is_square { @area(tile).centered("·").first_cell() } else { none }
}

// A room's name goes between its first two rows of squares, where it hides none of them.
pub fn Layout.name_area(self, plan: Plan, room: Room) -> Area {
  @area(Tile { x: plan.middle_of(room).x, y: plan.tiles_of(room)[0].y + 1 })
}
