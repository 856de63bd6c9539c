// These tests read the plan back from the screen: along each house's best play, after particular
// keys, or with the piece put straight into a pose.
import colors
import extra/tui
import ./app { App }
import ./fixtures { chart_of }
import ./furniture { Piece }
import ./houses { House }
import ./job { Job }
import ./layout { Cell }
import ./plan { Ground }
import ./player { PaintedCell, Player, Screen, best_keys, cells_of, first_house, screen_after }

// Calls `look` after each half of each turn of a house's best play, with the piece's pose then.
// The last set-down is left out, since the scorecard covers the plan.
pub fn along_best_play(house: House, look: fn(Screen, Job, Pose)) {
  var player = Player.new(App.new(house, 1))
  keys = player.app.job.errands.flat_map(best_keys)
  for key in [""] + keys[..keys.size - 1] {
    just_after = player.press(key)
    look(just_after, player.app.job, player.app.job.carry.midway)
    later = player.see_answer()
    look(later, player.app.job, player.app.job.carry.pose)
  }
}

fn all_tiles(plan: Plan) -> List<Tile> {
  List.filled_by(plan.width() * plan.height(), at => Tile {
    x: at % plan.width(),
    y: at / plan.width(),
  })
}

// Returns the plan by itself, with the piece in this pose.
pub fn drawn(size: (Int, Int), carry: Carry, pose: Pose, room: Room?) -> List<List<PaintedCell>> {
  var frame = Frame.new(size)
  manner = Manner { face: "^_^", sign: "♪", caption: "" }
  draw(edit frame, Scene { carry, deliveries: [], pose, manner, bumped: [] }, room)
  cells_of(frame)
}

// Returns each cell that shows one of these glyphs.
pub fn cells_showing(cells: List<List<PaintedCell>>, glyphs: Str) -> List<Cell> {
  var found = List<Cell>()
  wanted = glyphs.char_list()
  for row, line in cells {
    for column, cell in line {
      if wanted.has(cell.glyph) { found.push(Cell { column, row }) }
    }
  }

  found
}

// The house

test "the walls are drawn just where they are, and nothing ever covers one" {
  along_best_play(each(House.all), (screen, job, _) => {
    plan = job.carry.chart.plan
    for tile in all_tiles(plan) {
      is_drawn_as_wall = wall_glyphs.has("{screen.at(tile).glyph}")
      expect is_drawn_as_wall == (plan.ground(tile) is :wall)
    }
  })
}

test "a faint dotted line crosses each doorway, and nothing else" {
  var player = Player.new(App.new(each(House.all), 1))
  (screen, plan) = (player.look(), player.app.house.plan())
  for tile in all_tiles(plan) {
    cell = screen.at(tile)
    expect (cell.glyph is '┊' | '┈') == (plan.ground(tile) is :doorway)
    if plan.ground(tile) is not :doorway { continue }

    // The line runs along the wall, so both of its ends meet the wall or more of the doorway.
    along = if cell.glyph == '┊' { Tile { x: 0, y: 1 } } else { Tile { x: 1, y: 0 } }
    expect [tile.plus(along), tile.minus(along)].all(end => plan.ground(end) is :wall | :doorway)
    expect brightness(palette.floor) < brightness(cell.style.color) < brightness(palette.wall) / 2
  }
}

test "each room's name is written inside it" {
  var player = Player.new(App.new(each(House.all), 1))
  (screen, plan) = (player.look(), player.app.house.plan())
  for room in plan.rooms() {
    var written = ""
    for row, cells in screen.cells {
      for column, cell in cells {
        if plan.ground(screen.tile_at(column, row)) == :room(room) { written.push_char(cell.glyph) }
      }
    }

    expect written.contains(room.title) and screen.has_line(room.title)
  }
}

test "a bump lights up the walls that are in the way, and no others" {
  var player = first_house()

  // The partner pulls after the first step. The second would take the sofa through the hall's
  // south wall, and onto the lounge's west one.
  screen = player.press("ss")
  pose = player.app.job.carry.pose
  lit = all_tiles(House.bungalow.plan())
    .filter(tile => screen.at(tile).style.color == palette.alarm)
  expect pose.hub == Tile { x: 7, y: 11 }
  expect lit == [5, 6, 7, 8, 9].map(x => Tile { x, y: 12 }) + [Tile { x: 6, y: 13 }]
}

fn Screen.has_lit_wall(self) -> Bool {
  @cells.any(row => row.any(cell => cell.glyph == '┃' and cell.style.reverse))
}

test "a wall that stops a move lights up until the next one" {
  var player = first_house()
  expect player.press("aa").has_lit_wall()
  expect not player.press("d").has_lit_wall()
}

test "the plan grows with the terminal" {
  (columns, rows) = each((80, 24), (120, 40), (200, 60))
  walls = screen_after("", (columns, rows)).text().lines().filter(line => line.contains("┃"))
  expect walls.size >= rows * 2 / 3
  expect walls.any(line => line.trim().char_count() >= columns * 9 / 10)
}

test "a terminal that's too small for the plan follows the piece" {
  var player = first_house((30, 12))
  expect player.press("s" + "d".repeat(each(0, 4, 8))).has_line("YOU")
  expect player.see_answer().has_line("YOU")
}

// The furniture and its carriers

test "the piece and both carriers are drawn where they are, and nowhere else" {
  var facings = Set<Direction>()
  along_best_play(each(House.all), (screen, job, pose) => {
    chart = job.carry.chart
    (you, partner) = (pose.place(chart.shape.your_end), pose.place(chart.shape.partner_end))
    body = chart.shape.body.map(part => pose.place(part))
    (pattern, upholstery) = palette.upholstery(chart.piece)
    for tile in all_tiles(chart.plan) {
      cell = screen.at(tile)
      expect (cell.style.reverse and cell.style.color == palette.you) == (tile == you)
      expect (cell.style.reverse and cell.style.color == palette.partner) == (tile == partner)
      is_upholstered = body.has(tile) and tile != you and tile != partner
      expect (cell.style.background == upholstery.background) == is_upholstered
      if is_upholstered {
        expect "{cell.glyph}" == if tile == pose.hub { "o" } else { pattern }
      }
    }

    facings.add(pose.facing)
  })

  expect facings.size > 1
}

test "the sofa is drawn between you and your partner" {
  expect screen_after("").has_line("YOU▒ o ▒")
}

// From 0 for black to 1 for white, as the eye sees it.
fn lightness(color: Color) -> F64 {
  :rgb(red, green, blue) = color else panic("it isn't an RGB color")
  colors.rgb(red, green, blue).to_oklab().0
}

test "the o stands out on every piece, with or without colors" {
  piece = each(Piece.all)
  carry = Carry.new(chart_of(:folly, piece))
  cells = drawn(each((80, 21), (200, 57)), carry, carry.pose, none)
  plain = palette.upholstery(piece).1.background
  [Cell { column, row }] = cells_showing(cells, "o")
      .filter(cell => cells[cell.row][cell.column].style.background == plain)
    else panic("there isn't just one o on the piece")

  style = cells[row][column].style
  expect style.reverse and (lightness(style.color) - lightness(plain)).abs() > 0.35
  for beside in [cells[row][column - 1], cells[row][column + 1]] {
    expect beside.glyph == ' ' and not beside.style.reverse and beside.style.background == plain
  }
}

test "the partner's sign floats beside it" {
  var player = first_house()
  expect player.look().find('?') == Tile { x: 7, y: 8 }
  expect player.after("s").find('!') == Tile { x: 9, y: 10 }
}

test "a delivered piece stays where it was set down" {
  var player = Player.new(App.new(each(House.all), 1)), faded = Set<Tile>()
  errands = copy player.app.job.errands
  for errand in errands[..errands.size - 1] {
    keys = best_keys(errand)
    _ = player.press(keys[..keys.size - 1].join(""))
    pose = player.app.job.carry.pose
    faded.extend(errand.chart.shape.body.map(part => pose.place(part)))
    screen = player.press("\r")
    for tile in all_tiles(errand.chart.plan) {
      style = screen.at(tile).style
      is_name = style.color == palette.text
      if not is_name { expect style.dim == faded.has(tile) }
    }
  }
}

// The tint and the floor marks

// The tint is amber, so it adds red and green, and takes away a little blue.
fn brightness(color: Color) -> Int {
  :rgb(red, green, _) = color else panic("it isn't an RGB color")
  Int(red) + green
}

// Returns the tiles of some kind of floor that have no furniture on them.
fn clear_tiles(screen: Screen, job: Job, pose: Pose, ground: Ground) -> List<Tile> {
  chart = job.carry.chart
  body = chart.shape.body.map(part => pose.place(part))
  all_tiles(chart.plan).filter(tile => {
    chart.plan.ground(tile) == ground and not body.has(tile) and not screen.at(tile).style.dim
  })
}

fn tint_of(screen: Screen, job: Job, pose: Pose, ground: Ground) -> Int {
  tints = clear_tiles(screen, job, pose, ground).map(tile => screen.at(tile).style.background)
  expect tints.all(tint => tint == tints[0])
  brightness(tints[0])
}

test "the more the partner believes in a room, the brighter its tint, which stays faint" {
  along_best_play(each(House.all), (screen, job, pose) => {
    (chart, doubts) = (job.carry.chart, job.carry.belief.doubts)
    untinted = tint_of(screen, job, pose, :hall)
    tints = chart.routes.map(route => tint_of(screen, job, pose, :room(route.room)))
    for a, doubt in doubts {
      // Faint means that it's nearer to the bare floor than to the walls.
      expect untinted <= tints[a] < (untinted + brightness(palette.wall)) / 2
      if doubt == 0 { expect tints[a] > untinted }
      for b, other_doubt in doubts {
        if doubt <= other_doubt { expect tints[a] >= tints[b] }

        // Only among rooms that it has all but given up is a difference too slight to show.
        if doubt < other_doubt and doubt <= 2 { expect tints[a] > tints[b] }
      }
    }

    for room in chart.plan.rooms() {
      is_considered = chart.routes.any(route => route.room == room)
      if not is_considered { expect tint_of(screen, job, pose, :room(room)) == untinted }
    }
  })
}

// Returns what a terminal with 256 colors is sent for this background.
fn in_256_colors(background: Color) -> Text {
  tui.format_runs([tui.Run { text: " ", style: Style { background } }], :ansi256)
}

test "in 256 colors, the rooms that the partner is torn between differ from bare floor" {
  along_best_play(each(House.all), (screen, job, pose) => {
    hall = screen.at(clear_tiles(screen, job, pose, :hall)[0]).style.background
    for index in job.carry.belief.favorites() {
      tile = clear_tiles(screen, job, pose, :room(job.carry.chart.routes[index].room))[0]
      expect in_256_colors(screen.at(tile).style.background) != in_256_colors(hall)
    }
  })
}

test "in 256 colors, a favorite differs from bare floor however small its share" {
  tint = palette.tinted_floor(F64(each(0..=100)) / 100.0, true)
  expect in_256_colors(tint) != in_256_colors(palette.floor)
}

test "the floor marks show the partner's guess, or the rooms that it's torn between" {
  along_best_play(each(House.all), (screen, job, pose) => {
    var favorites = List<Room>()
    for index, route in job.carry.chart.routes {
      if job.carry.belief.doubts[index] == 0 { favorites.push(route.room) }
    }

    for room in job.carry.chart.plan.rooms() {
      mark = if not favorites.has(room) { '·' } else if favorites.size == 1 { '•' } else { '∘' }
      for tile in clear_tiles(screen, job, pose, :room(room)) {
        if tile.x % 2 == 1 and tile.y % 2 == 1 { expect screen.at(tile).glyph == mark }
      }
    }

    expect screen.has_line("•") == (favorites.size == 1)
  })
}
