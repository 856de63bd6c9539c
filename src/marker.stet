// Marks the room that the piece is for, with a ★ before its name or an arrow that points there.
import extra/tui { Frame, Style }
import ./layout { Area, Cell, Layout }
import ./palette
import ./plan { Plan, Room }

// The piece may cover the room's name, but not its star. So the name is drawn before the piece,
// with this gap in front, and the star is drawn last.
const gap = "  "

fn name_after_gap(room: Room) -> Text { "{gap}{room.title}" }

// Returns the cells of the gap and the name.
fn label_area(layout: Layout, plan: Plan, room: Room) -> Area {
  layout.name_area(plan, room).centered(name_after_gap(room))
}

fn highlighted(floor: Style) -> Style { Style { ..floor, color: palette.you, bold: true } }

pub fn draw_name(edit frame: Frame, layout: Layout, plan: Plan, room: Room, floor: Style) {
  label = label_area(layout, plan, room)
  frame.put(label.column, label.row, name_after_gap(room), highlighted(floor))
}

// The star goes in the gap, or if that's covered, on the nearest free spot in view. If the gap is
// off screen, or the star has nowhere to go, an arrow points to the gap from the edge.
pub fn draw_star(
  edit frame: Frame,
  layout: Layout,
  plan: Plan,
  room: Room,
  floor: Style,
  covered: [Area],
) {
  view = Area { column: 0, row: 0, columns: frame.columns, rows: frame.rows }
  home = label_area(layout, plan, room).first_cell()
  spots = if view.has(home) { empty_floor(layout, plan, room) } else { [] }
  if nearest_uncovered(spots.filter(spot => view.has(spot)), home, covered) is some(cell) {
    frame.put(cell.column, cell.row, "★", highlighted(floor))
  } else if nearest_uncovered(view.edge(), home, covered) is some(cell) {
    style = Style { color: palette.you, background: palette.night, bold: true, reverse: true }
    frame.put(cell.column, cell.row, arrow(home.column - cell.column, home.row - cell.row), style)
  }
}

// Returns the cells of the room's floor that have neither a mark nor its name.
fn empty_floor(layout: Layout, plan: Plan, room: Room) -> List<Cell> {
  label = label_area(layout, plan, room)
  name = Area { ..label, column: label.column + gap.size, columns: label.columns - gap.size }
  plan.tiles_of(room).flat_map(tile => {
    mark = layout.mark_cell(tile)
    layout.area(tile).cells().filter(cell => mark != cell and not name.has(cell))
  })
}

fn nearest_uncovered(cells: [Cell], to: Cell, covered: [Area]) -> Cell? {
  free = cells.filter(cell => not covered.any(area => area.has(cell)))
  free.min_by(cell => (to.column - cell.column).abs() + (to.row - cell.row).abs())
}

// Returns the arrow that best points this many cells right and down. A cell is about twice as tall
// as it's wide.
fn arrow(columns: Int, rows: Int) -> Str {
  (across, down) = (columns.abs(), 2 * rows.abs())
  if across > 2 * down {
    return if columns > 0 { "→" } else { "←" }
  }

  if down > 2 * across {
    return if rows > 0 { "↓" } else { "↑" }
  }

  if rows > 0 {
    return if columns > 0 { "↘" } else { "↙" }
  }

  if columns > 0 { "↗" } else { "↖" }
}
