// Draws the floor plan, tinted by what the partner believes, and the piece that's being carried.
import extra/tui { Color, Frame, Style }
import ./carry { Carry }
import ./geometry { Direction, Tile }
import ./job { Delivery }
import ./layout { Area, Layout }
import ./manner { Manner }
import ./marker
import ./motion { Pose }
import ./palette
import ./plan { Plan, Room }

// All that the picture shows but the star. Nothing in it says where the piece has to go.
pub data Scene {
  carry: Carry,
  deliveries: List<Delivery>,
  // Where to draw the piece.
  pose: Pose,
  manner: Manner,
  // The walls that have just stopped a move.
  bumped: List<Tile>,
}

// Only the names and the star are told the destination, so that the partner and its tint can't give
// it away.
pub fn draw(edit frame: Frame, scene: Scene, destination: Room?) {
  plan = scene.carry.chart.plan
  layout = Layout.new(plan, frame.columns, frame.rows, scene.pose.hub)
  whole = Area { column: 0, row: 0, columns: frame.columns, rows: frame.rows }
  fill(edit frame, whole, " ", Style { background: palette.night })
  draw_ground(edit frame, layout, scene)
  draw_delivered(edit frame, layout, scene.deliveries)
  draw_names(edit frame, layout, scene, destination)
  var covered = draw_load(edit frame, layout, scene)
  if draw_sign(edit frame, layout, scene) is some(area) { covered.push(area) }
  if destination is some(room) {
    marker.draw_star(edit frame, layout, plan, room, flooring(scene, room).style, covered)
  }
}

// How a room's floor looks. The marks on its squares repeat the tint, for a terminal with few
// colors.
type Flooring { mark: Str, style: Style }

const bare = Flooring {
  mark: "·",
  style: Style { color: palette.floor_mark, background: palette.floor },
}

fn flooring(scene: Scene, room: Room) -> Flooring {
  if not scene.manner.is_guessing { return bare }

  carry = scene.carry
  index = carry.chart.routes.find_where(route => route.room == room) else return bare
  weights = carry.belief.doubts.map(doubt => 0.6.powi(doubt))
  is_favorite = carry.belief.doubts[index] == 0
  background = palette.tinted_floor(weights[index] / weights.sum(), is_favorite)
  if carry.belief.opinion().guess() == index {
    return Flooring { mark: "•", style: Style { color: palette.partner, background } }
  }

  mark = if is_favorite { "∘" } else { "·" }
  Flooring { mark, style: Style { color: palette.faint_text, background } }
}

fn draw_ground(edit frame: Frame, layout: Layout, scene: Scene) {
  plan = scene.carry.chart.plan
  floorings = Room.all.map(room => flooring(scene, room))
  solid = Style { color: palette.wall, background: palette.floor }
  bumped = Style { color: palette.alarm, background: palette.floor, reverse: true }
  for y in 0..plan.height() {
    for x in 0..plan.width() {
      tile = Tile { x, y }
      area = layout.area(tile)
      match plan.ground(tile) {
        :outside => {}
        :wall => fill(
          edit frame,
          area,
          wall_glyph(plan, tile),
          if scene.bumped.has(tile) { bumped } else { solid },
        )
        :fixture => fill(edit frame, area, "░", bare.style)
        :doorway => fill(edit frame, area, doorway_glyph(plan, tile), bare.style)
        :hall => draw_floor(edit frame, layout, tile, bare)
        :room(room) => draw_floor(edit frame, layout, tile, floorings[Int(room)])
      }
    }
  }
}

fn draw_floor(edit frame: Frame, layout: Layout, tile: Tile, floor: Flooring) {
  fill(edit frame, layout.area(tile), " ", floor.style)
  if layout.mark_cell(tile) is some(cell) {
    frame.put(cell.column, cell.row, floor.mark, floor.style)
  }
}

// Indexed by the sides on which the wall goes on: 1 for east, 2 for south, 4 for west, 8 for north.
const wall_glyphs: [Str; 16] = [
  "▪", "╺", "╻", "┏", "╸", "━", "┓", "┳", "╹", "┗", "┃", "┣", "┛", "┻", "┫", "╋",
]

fn wall_glyph(plan: Plan, tile: Tile) -> Str {
  joined = Direction.all.filter(side => plan.ground(tile.plus(side.offset)) is :wall)
  wall_glyphs[joined.sum(side => 1 << Int(side))]
}

// A thin dotted line carries on from the wall that the doorway is in.
fn doorway_glyph(plan: Plan, tile: Tile) -> Str {
  if plan.ground(tile.plus(Direction.north.offset)) is :wall | :doorway { "┊" } else { "┈" }
}

// Delivered pieces are faded, since they aren't in the way.
fn draw_delivered(edit frame: Frame, layout: Layout, deliveries: [Delivery]) {
  style = Style { color: palette.faint_text, background: palette.floor, dim: true }
  for delivery in deliveries {
    (pattern, _) = palette.upholstery(delivery.piece)
    for part in delivery.piece.shape().body {
      fill(edit frame, layout.area(delivery.pose.place(part)), pattern, style)
    }
  }
}

fn draw_names(edit frame: Frame, layout: Layout, scene: Scene, destination: Room?) {
  plan = scene.carry.chart.plan
  for room in plan.rooms() {
    floor = flooring(scene, room).style
    if destination == room {
      marker.draw_name(edit frame, layout, plan, room, floor)
    } else {
      style = Style { ..floor, color: palette.text }
      put_centered(edit frame, layout.name_area(plan, room), room.title, style)
    }
  }
}

// Draws the piece and both carriers, and returns the areas that they cover.
fn draw_load(edit frame: Frame, layout: Layout, scene: Scene) -> List<Area> {
  (chart, pose) = (scene.carry.chart, scene.pose)
  (pattern, style) = palette.upholstery(chart.piece)
  areas = chart.shape.body.map(part => layout.area(pose.place(part)))
  for area in areas { fill(edit frame, area, pattern, style) }

  // The hub's square has no pattern, so that the o stands out even with no colors.
  fill(edit frame, layout.area(pose.hub), " ", style)
  put_centered(edit frame, layout.area(pose.hub), "o", palette.hub(chart.piece))
  draw_carrier(edit frame, layout.area(pose.place(chart.shape.your_end)), "YOU", palette.you)
  draw_carrier(
    edit frame,
    layout.area(pose.place(chart.shape.partner_end)),
    scene.manner.face,
    palette.partner,
  )

  areas
}

// The sign floats beside the partner, where it hides neither a wall nor the piece.
fn sign_tile(scene: Scene) -> Tile? {
  (chart, pose) = (scene.carry.chart, scene.pose)
  partner = pose.place(chart.shape.partner_end)
  spots = [Direction.north, :south, :east, :west].map(side => partner.plus(side.offset))
  spots.first_where(spot => {
    chart.plan.is_floor(spot) and chart.shape.body.all(part => pose.place(part) != spot)
  })
}

// Returns the area that the sign covers, if there's a place for it.
fn draw_sign(edit frame: Frame, layout: Layout, scene: Scene) -> Area? {
  tile = try sign_tile(scene)
  ground = scene.carry.chart.plan.ground(tile)
  floor = if ground is :room(room) { flooring(scene, room) } else { bare }

  style = Style { ..floor.style, color: palette.partner, bold: true }
  put_centered(edit frame, layout.area(tile), scene.manner.sign, style)
}

fn draw_carrier(edit frame: Frame, area: Area, face: Str, color: Color) {
  style = Style { color, background: palette.night, bold: true, reverse: true }
  fill(edit frame, area, " ", style)
  put_centered(edit frame, area, face, style)
}

fn fill(edit frame: Frame, area: Area, glyph: Str, style: Style) {
  line = glyph.repeat(area.columns)
  for row in 0..area.rows { frame.put(area.column, area.row + row, line, style) }
}

// Returns the cells that it wrote to.
fn put_centered(edit frame: Frame, area: Area, text: Str, style: Style) -> ignorable Area {
  place = area.centered(text)
  frame.put(place.column, place.row, text, style)
  place
}
