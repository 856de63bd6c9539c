// Draws the floor plan.
import extra/tui { Frame, Style }
import ./geometry { Direction, Tile }
import ./layout { Area, Layout }
import ./palette
import ./plan { Ground, Plan }

pub fn draw(edit frame: Frame, plan: Plan) {
  layout = Layout.new(plan, frame.columns, frame.rows, plan.entrance)
  whole = Area { column: 0, row: 0, columns: frame.columns, rows: frame.rows }
  fill(edit frame, whole, " ", Style { background: palette.night })
  draw_ground(edit frame, layout, plan)
  draw_labels(edit frame, layout, plan)
}

fn draw_ground(edit frame: Frame, layout: Layout, plan: Plan) {
  solid = Style { color: palette.wall, background: palette.floor }
  floor = Style { color: palette.floor_mark, background: palette.floor }
  for y in 0..plan.height() {
    for x in 0..plan.width() {
      tile = Tile { x, y }
      area = layout.area(tile)
      match plan.ground(tile) {
        :outside => {}
        :wall => fill(edit frame, area, wall_glyph(plan, tile), solid)
        :fixture => fill(edit frame, area, "▒", floor)
        :hall | :doorway | :room(_) => {
          fill(edit frame, area, " ", floor)
          if x % 2 == 1 and y % 2 == 1 { put_centered(edit frame, area, "·", floor) }
        }
      }
    }
  }
}

// Indexed by the sides on which the wall goes on: 1 for east, 2 for south, 4 for west, 8 for north.
const wall_glyphs: [Str; 16] = [
  "▪", "╺", "╻", "┏", "╸", "━", "┓", "┳", "╹", "┗", "┃", "┣", "┛", "┻", "┫", "╋",
]

fn wall_glyph(plan: Plan, tile: Tile) -> Str {
  joined = Direction.all.filter(side => plan.ground(tile.plus(side.offset)) is :wall)
  wall_glyphs[joined.sum(side => 1 << Int(side))]
}

// A room's name goes between its first two rows of squares, where it hides none of them.
fn draw_labels(edit frame: Frame, layout: Layout, plan: Plan) {
  style = Style { color: palette.faint_text, background: palette.floor }
  for room in plan.rooms() {
    tile = Tile { x: plan.middle_of(room).x, y: plan.tiles_of(room)[0].y + 1 }
    put_centered(edit frame, layout.area(tile), room.title, style)
  }
}

fn fill(edit frame: Frame, area: Area, glyph: Str, style: Style) {
  line = glyph.repeat(area.columns)
  for row in 0..area.rows { frame.put(area.column, area.row + row, line, style) }
}

// Text that's wider than the area sticks out on both sides.
fn put_centered(edit frame: Frame, area: Area, text: Str, style: Style) {
  column = area.column + (area.columns - text.char_count()).floor_div(2)
  frame.put(column, area.row + (area.rows - 1) / 2, text, style)
}
