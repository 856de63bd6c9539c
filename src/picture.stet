// Draws the floor plan, tinted by what the partner believes, and the piece that's being carried.
import extra/tui { Color, Frame, Style }
import ./carry { Carry }
import ./geometry { Direction, Tile }
import ./job { Delivery }
import ./layout { Area, Layout }
import ./manner { Manner }
import ./motion { Pose }
import ./palette
import ./plan { Plan, Room }

// All that the picture shows but the star. Nothing in it says where the piece has to go.
pub data Scene {
  carry: Carry,
  deliveries: List<Delivery>,
  // Where to draw the piece.
  pose: Pose,
  manner: Manner,
  // The walls that have just stopped a move.
  bumped: List<Tile>,
}

// Only the labels and the arrow are told the destination, so that the partner and its tint can't
// give it away.
pub fn draw(edit frame: Frame, scene: Scene, destination: Room?) {
  layout = Layout.new(scene.carry.chart.plan, frame.columns, frame.rows, scene.pose.hub)
  whole = Area { column: 0, row: 0, columns: frame.columns, rows: frame.rows }
  fill(edit frame, whole, " ", Style { background: palette.night })
  draw_ground(edit frame, layout, scene)
  draw_delivered(edit frame, layout, scene.deliveries)
  draw_labels(edit frame, layout, scene.carry, destination)
  draw_load(edit frame, layout, scene)
  draw_sign(edit frame, layout, scene)
  if destination is some(room) { draw_arrow(edit frame, layout, scene, room) }
}

// How a room's floor looks. The marks on its squares repeat the tint, for a terminal with few
// colors.
type Flooring { mark: Str, style: Style }

const bare = Flooring {
  mark: "·",
  style: Style { color: palette.floor_mark, background: palette.floor },
}

fn flooring(carry: Carry, room: Room) -> Flooring {
  index = carry.chart.routes.find_where(route => route.room == room) else return bare
  weights = carry.belief.doubts.map(doubt => 0.6.powi(doubt))
  is_favorite = carry.belief.doubts[index] == 0
  background = palette.tinted_floor(weights[index] / weights.sum(), is_favorite)
  if carry.belief.opinion().guess() == index {
    return Flooring { mark: "•", style: Style { color: palette.partner, background } }
  }

  mark = if is_favorite { "∘" } else { "·" }
  Flooring { mark, style: Style { color: palette.faint_text, background } }
}

fn draw_ground(edit frame: Frame, layout: Layout, scene: Scene) {
  plan = scene.carry.chart.plan
  floorings = Room.all.map(room => flooring(scene.carry, room))
  solid = Style { color: palette.wall, background: palette.floor }
  bumped = Style { color: palette.alarm, background: palette.floor, reverse: true }
  for y in 0..plan.height() {
    for x in 0..plan.width() {
      tile = Tile { x, y }
      area = layout.area(tile)
      match plan.ground(tile) {
        :outside => {}
        :wall => fill(
          edit frame,
          area,
          wall_glyph(plan, tile),
          if scene.bumped.has(tile) { bumped } else { solid },
        )
        :fixture => fill(edit frame, area, "░", bare.style)
        :doorway => fill(edit frame, area, doorway_glyph(plan, tile), bare.style)
        :hall => draw_floor(edit frame, area, tile, bare)
        :room(room) => draw_floor(edit frame, area, tile, floorings[Int(room)])
      }
    }
  }
}

fn draw_floor(edit frame: Frame, area: Area, tile: Tile, floor: Flooring) {
  fill(edit frame, area, " ", floor.style)
  if tile.x % 2 == 1 and tile.y % 2 == 1 { put_centered(edit frame, area, floor.mark, floor.style) }
}

// Indexed by the sides on which the wall goes on: 1 for east, 2 for south, 4 for west, 8 for north.
const wall_glyphs: [Str; 16] = [
  "▪", "╺", "╻", "┏", "╸", "━", "┓", "┳", "╹", "┗", "┃", "┣", "┛", "┻", "┫", "╋",
]

fn wall_glyph(plan: Plan, tile: Tile) -> Str {
  joined = Direction.all.filter(side => plan.ground(tile.plus(side.offset)) is :wall)
  wall_glyphs[joined.sum(side => 1 << Int(side))]
}

// A thin dotted line carries on from the wall that the doorway is in.
fn doorway_glyph(plan: Plan, tile: Tile) -> Str {
  if plan.ground(tile.plus(Direction.north.offset)) is :wall | :doorway { "┊" } else { "┈" }
}

// Delivered pieces are faded, since they aren't in the way.
fn draw_delivered(edit frame: Frame, layout: Layout, deliveries: [Delivery]) {
  style = Style { color: palette.faint_text, background: palette.floor, dim: true }
  for delivery in deliveries {
    (pattern, _) = palette.upholstery(delivery.piece)
    for part in delivery.piece.shape().body {
      fill(edit frame, layout.area(delivery.pose.place(part)), pattern, style)
    }
  }
}

// A room's name goes between its first two rows of squares, where it hides none of them.
fn label_area(layout: Layout, plan: Plan, room: Room) -> Area {
  layout.area(Tile { x: plan.middle_of(room).x, y: plan.tiles_of(room)[0].y + 1 })
}

fn starred(room: Room) -> Text { "★ {room.title}" }

fn draw_labels(edit frame: Frame, layout: Layout, carry: Carry, destination: Room?) {
  plan = carry.chart.plan
  for room in plan.rooms() {
    style = Style { ..flooring(carry, room).style, color: palette.text }
    area = label_area(layout, plan, room)
    if destination == room {
      put_centered(edit frame, area, starred(room), Style {
        ..style,
        color: palette.you,
        bold: true,
      })
    } else {
      put_centered(edit frame, area, room.title, style)
    }
  }
}

// If the star is off screen, an arrow points to it from the nearest cell on the edge that the piece
// doesn't cover.
fn draw_arrow(edit frame: Frame, layout: Layout, scene: Scene, room: Room) {
  chart = scene.carry.chart
  (star_column, star_row) = centered(label_area(layout, chart.plan, room), starred(room))
  whole = Area { column: 0, row: 0, columns: frame.columns, rows: frame.rows }
  if whole.has(star_column, star_row) { return }

  load = chart.shape.body.map(part => layout.area(scene.pose.place(part)))
  free = whole.edge().filter(((x, y)) => not load.any(area => area.has(x, y)))
  (column, row) =
    free.min_by(((x, y)) => (star_column - x).abs() + (star_row - y).abs()) else return
  style = Style { color: palette.you, background: palette.night, bold: true, reverse: true }
  frame.put(column, row, arrow(star_column - column, star_row - row), style)
}

// Returns the arrow that best points this many cells right and down. A cell is about twice as tall
// as it's wide.
fn arrow(columns: Int, rows: Int) -> Str {
  (across, down) = (columns.abs(), 2 * rows.abs())
  if across > 2 * down {
    return if columns > 0 { "→" } else { "←" }
  }

  if down > 2 * across {
    return if rows > 0 { "↓" } else { "↑" }
  }

  if rows > 0 {
    return if columns > 0 { "↘" } else { "↙" }
  }

  if columns > 0 { "↗" } else { "↖" }
}

fn draw_load(edit frame: Frame, layout: Layout, scene: Scene) {
  (chart, pose) = (scene.carry.chart, scene.pose)
  (pattern, style) = palette.upholstery(chart.piece)
  for part in chart.shape.body {
    fill(edit frame, layout.area(pose.place(part)), pattern, style)
  }

  // The hub's square has no pattern, so that the o stands out even with no colors.
  fill(edit frame, layout.area(pose.hub), " ", style)
  put_centered(edit frame, layout.area(pose.hub), "o", palette.hub(chart.piece))
  draw_carrier(edit frame, layout.area(pose.place(chart.shape.your_end)), "YOU", palette.you)
  draw_carrier(
    edit frame,
    layout.area(pose.place(chart.shape.partner_end)),
    scene.manner.face,
    palette.partner,
  )
}

// The sign floats beside the partner, where it hides neither a wall nor the piece.
fn draw_sign(edit frame: Frame, layout: Layout, scene: Scene) {
  (chart, pose) = (scene.carry.chart, scene.pose)
  partner = pose.place(chart.shape.partner_end)
  spots = [Direction.north, :south, :east, :west].map(side => partner.plus(side.offset))
  tile = spots.first_where(spot => {
    chart.plan.is_floor(spot) and chart.shape.body.all(part => pose.place(part) != spot)
  }) else return

  floor = if chart.plan.ground(tile) is :room(room) { flooring(scene.carry, room) } else { bare }

  style = Style { ..floor.style, color: palette.partner, bold: true }
  put_centered(edit frame, layout.area(tile), scene.manner.sign, style)
}

fn draw_carrier(edit frame: Frame, area: Area, face: Str, color: Color) {
  style = Style { color, background: palette.night, bold: true, reverse: true }
  fill(edit frame, area, " ", style)
  put_centered(edit frame, area, face, style)
}

fn fill(edit frame: Frame, area: Area, glyph: Str, style: Style) {
  line = glyph.repeat(area.columns)
  for row in 0..area.rows { frame.put(area.column, area.row + row, line, style) }
}

fn put_centered(edit frame: Frame, area: Area, text: Str, style: Style) {
  (column, row) = centered(area, text)
  frame.put(column, row, text, style)
}

// Returns the column and row where text starts. If it's wider than the area, it sticks out on both
// sides.
fn centered(area: Area, text: Str) -> (Int, Int) {
  (area.column + (area.columns - text.char_count()).floor_div(2), area.row + (area.rows - 1) / 2)
}
