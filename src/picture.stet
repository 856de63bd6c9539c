// Draws the floor plan, tinted by what the partner believes, and the piece that's being carried.
import extra/tui { Color, Frame, Style }
import ./carry { Carry }
import ./geometry { Direction, Tile }
import ./job { Delivery }
import ./layout { Area, Cell, Layout }
import ./manner { Manner }
import ./motion { Pose }
import ./palette
import ./plan { Plan, Room }

// All that the picture shows but the star. Nothing in it says where the piece has to go.
pub data Scene {
  carry: Carry,
  deliveries: List<Delivery>,
  // Where to draw the piece.
  pose: Pose,
  manner: Manner,
  // The walls that have just stopped a move.
  bumped: List<Tile>,
  // Once the house is furnished there's nothing to guess, so no room is tinted or marked.
  is_furnished: Bool = false,
}

// Only the labels and the star are told the destination, so that the partner and its tint can't
// give it away.
pub fn draw(edit frame: Frame, scene: Scene, destination: Room?) {
  layout = Layout.new(scene.carry.chart.plan, frame.columns, frame.rows, scene.pose.hub)
  whole = Area { column: 0, row: 0, columns: frame.columns, rows: frame.rows }
  fill(edit frame, whole, " ", Style { background: palette.night })
  draw_ground(edit frame, layout, scene)
  draw_delivered(edit frame, layout, scene.deliveries)
  draw_labels(edit frame, layout, scene, destination)
  draw_load(edit frame, layout, scene)
  draw_sign(edit frame, layout, scene)
  if destination is some(room) { draw_star(edit frame, layout, scene, room) }
}

// How a room's floor looks. The marks on its squares repeat the tint, for a terminal with few
// colors.
type Flooring { mark: Str, style: Style }

const bare = Flooring {
  mark: "·",
  style: Style { color: palette.floor_mark, background: palette.floor },
}

fn flooring(scene: Scene, room: Room) -> Flooring {
  if scene.is_furnished { return bare }

  carry = scene.carry
  index = carry.chart.routes.find_where(route => route.room == room) else return bare
  weights = carry.belief.doubts.map(doubt => 0.6.powi(doubt))
  is_favorite = carry.belief.doubts[index] == 0
  background = palette.tinted_floor(weights[index] / weights.sum(), is_favorite)
  if carry.belief.opinion().guess() == index {
    return Flooring { mark: "•", style: Style { color: palette.partner, background } }
  }

  mark = if is_favorite { "∘" } else { "·" }
  Flooring { mark, style: Style { color: palette.faint_text, background } }
}

fn draw_ground(edit frame: Frame, layout: Layout, scene: Scene) {
  plan = scene.carry.chart.plan
  floorings = Room.all.map(room => flooring(scene, room))
  solid = Style { color: palette.wall, background: palette.floor }
  bumped = Style { color: palette.alarm, background: palette.floor, reverse: true }
  for y in 0..plan.height() {
    for x in 0..plan.width() {
      tile = Tile { x, y }
      area = layout.area(tile)
      match plan.ground(tile) {
        :outside => {}
        :wall => fill(
          edit frame,
          area,
          wall_glyph(plan, tile),
          if scene.bumped.has(tile) { bumped } else { solid },
        )
        :fixture => fill(edit frame, area, "░", bare.style)
        :doorway => fill(edit frame, area, doorway_glyph(plan, tile), bare.style)
        :hall => draw_floor(edit frame, area, tile, bare)
        :room(room) => draw_floor(edit frame, area, tile, floorings[Int(room)])
      }
    }
  }
}

fn draw_floor(edit frame: Frame, area: Area, tile: Tile, floor: Flooring) {
  fill(edit frame, area, " ", floor.style)
  if is_square(tile) { put_centered(edit frame, area, floor.mark, floor.style) }
}

fn is_square(tile: Tile) -> Bool { tile.x % 2 == 1 and tile.y % 2 == 1 }

// Indexed by the sides on which the wall goes on: 1 for east, 2 for south, 4 for west, 8 for north.
const wall_glyphs: [Str; 16] = [
  "▪", "╺", "╻", "┏", "╸", "━", "┓", "┳", "╹", "┗", "┃", "┣", "┛", "┻", "┫", "╋",
]

fn wall_glyph(plan: Plan, tile: Tile) -> Str {
  joined = Direction.all.filter(side => plan.ground(tile.plus(side.offset)) is :wall)
  wall_glyphs[joined.sum(side => 1 << Int(side))]
}

// A thin dotted line carries on from the wall that the doorway is in.
fn doorway_glyph(plan: Plan, tile: Tile) -> Str {
  if plan.ground(tile.plus(Direction.north.offset)) is :wall | :doorway { "┊" } else { "┈" }
}

// Delivered pieces are faded, since they aren't in the way.
fn draw_delivered(edit frame: Frame, layout: Layout, deliveries: [Delivery]) {
  style = Style { color: palette.faint_text, background: palette.floor, dim: true }
  for delivery in deliveries {
    (pattern, _) = palette.upholstery(delivery.piece)
    for part in delivery.piece.shape().body {
      fill(edit frame, layout.area(delivery.pose.place(part)), pattern, style)
    }
  }
}

// A room's name goes between its first two rows of squares, where it hides none of them.
fn label_area(layout: Layout, plan: Plan, room: Room) -> Area {
  layout.area(Tile { x: plan.middle_of(room).x, y: plan.tiles_of(room)[0].y + 1 })
}

// The destination's name leaves this much room for the star, which is drawn last.
const star_gap = "  "

fn starred(room: Room) -> Text { "{star_gap}{room.title}" }

fn starred_style(scene: Scene, room: Room) -> Style {
  Style { ..flooring(scene, room).style, color: palette.you, bold: true }
}

fn draw_labels(edit frame: Frame, layout: Layout, scene: Scene, destination: Room?) {
  plan = scene.carry.chart.plan
  for room in plan.rooms() {
    area = label_area(layout, plan, room)
    if destination == room {
      put_centered(edit frame, area, starred(room), starred_style(scene, room))
    } else {
      style = Style { ..flooring(scene, room).style, color: palette.text }
      put_centered(edit frame, area, room.title, style)
    }
  }
}

// The star goes before the room's name, or if that's covered, on the nearest free spot in view. If
// it's off screen, or has nowhere to go, an arrow points to it from the edge.
fn draw_star(edit frame: Frame, layout: Layout, scene: Scene, room: Room) {
  plan = scene.carry.chart.plan
  whole = Area { column: 0, row: 0, columns: frame.columns, rows: frame.rows }
  home = label_area(layout, plan, room).centered(starred(room)).first_cell()
  covers = foreground(layout, scene)
  spots = if whole.has(home) { empty_floor(layout, plan, room) } else { [] }
  if nearest_uncovered(spots.filter(cell => whole.has(cell)), home, covers) is some(cell) {
    frame.put(cell.column, cell.row, "★", starred_style(scene, room))
  } else if nearest_uncovered(whole.edge(), home, covers) is some(cell) {
    style = Style { color: palette.you, background: palette.night, bold: true, reverse: true }
    frame.put(cell.column, cell.row, arrow(home.column - cell.column, home.row - cell.row), style)
  }
}

// Returns where the piece, both carriers and the partner's sign are drawn.
fn foreground(layout: Layout, scene: Scene) -> List<Area> {
  var areas = scene.carry.chart.shape.body.map(part => layout.area(scene.pose.place(part)))
  if sign_tile(scene) is some(tile) { areas.push(layout.area(tile).centered(scene.manner.sign)) }
  areas
}

// Returns the cells of the starred room's floor that have neither a mark nor its name.
fn empty_floor(layout: Layout, plan: Plan, room: Room) -> List<Cell> {
  label = label_area(layout, plan, room).centered(starred(room))
  name = Area { ..label, column: label.column + star_gap.size, columns: room.title.char_count() }
  plan.tiles_of(room).flat_map(tile => {
    area = layout.area(tile)
    area.cells().filter(cell => {
      is_mark = is_square(tile) and cell == area.centered(bare.mark).first_cell()
      not is_mark and not name.has(cell)
    })
  })
}

fn nearest_uncovered(cells: [Cell], to: Cell, covers: [Area]) -> Cell? {
  free = cells.filter(cell => not covers.any(area => area.has(cell)))
  free.min_by(cell => (to.column - cell.column).abs() + (to.row - cell.row).abs())
}

// Returns the arrow that best points this many cells right and down. A cell is about twice as tall
// as it's wide.
fn arrow(columns: Int, rows: Int) -> Str {
  (across, down) = (columns.abs(), 2 * rows.abs())
  if across > 2 * down {
    return if columns > 0 { "→" } else { "←" }
  }

  if down > 2 * across {
    return if rows > 0 { "↓" } else { "↑" }
  }

  if rows > 0 {
    return if columns > 0 { "↘" } else { "↙" }
  }

  if columns > 0 { "↗" } else { "↖" }
}

fn draw_load(edit frame: Frame, layout: Layout, scene: Scene) {
  (chart, pose) = (scene.carry.chart, scene.pose)
  (pattern, style) = palette.upholstery(chart.piece)
  for part in chart.shape.body {
    fill(edit frame, layout.area(pose.place(part)), pattern, style)
  }

  // The hub's square has no pattern, so that the o stands out even with no colors.
  fill(edit frame, layout.area(pose.hub), " ", style)
  put_centered(edit frame, layout.area(pose.hub), "o", palette.hub(chart.piece))
  draw_carrier(edit frame, layout.area(pose.place(chart.shape.your_end)), "YOU", palette.you)
  draw_carrier(
    edit frame,
    layout.area(pose.place(chart.shape.partner_end)),
    scene.manner.face,
    palette.partner,
  )
}

// The sign floats beside the partner, where it hides neither a wall nor the piece.
fn sign_tile(scene: Scene) -> Tile? {
  (chart, pose) = (scene.carry.chart, scene.pose)
  partner = pose.place(chart.shape.partner_end)
  spots = [Direction.north, :south, :east, :west].map(side => partner.plus(side.offset))
  spots.first_where(spot => {
    chart.plan.is_floor(spot) and chart.shape.body.all(part => pose.place(part) != spot)
  })
}

fn draw_sign(edit frame: Frame, layout: Layout, scene: Scene) {
  tile = sign_tile(scene) else return
  ground = scene.carry.chart.plan.ground(tile)
  floor = if ground is :room(room) { flooring(scene, room) } else { bare }

  style = Style { ..floor.style, color: palette.partner, bold: true }
  put_centered(edit frame, layout.area(tile), scene.manner.sign, style)
}

fn draw_carrier(edit frame: Frame, area: Area, face: Str, color: Color) {
  style = Style { color, background: palette.night, bold: true, reverse: true }
  fill(edit frame, area, " ", style)
  put_centered(edit frame, area, face, style)
}

fn fill(edit frame: Frame, area: Area, glyph: Str, style: Style) {
  line = glyph.repeat(area.columns)
  for row in 0..area.rows { frame.put(area.column, area.row + row, line, style) }
}

fn put_centered(edit frame: Frame, area: Area, text: Str, style: Style) {
  place = area.centered(text)
  frame.put(place.column, place.row, text, style)
}
