// A Session runs the view with no terminal.
import extra/tui { Frame }
import ./chart { Chart }
import ./fixtures { chart_of }
import ./geometry { Tile }
import ./job { Errand }
import ./plan { Plan, Room }
import ./palette
import ./player { Cell, Player, Screen, best_keys, cells_of }
import ./solver

fn render(edit session: ui.Session, edit app: App) -> Frame {
  session.render((edit provider) => with ui.View = edit provider { show(edit app) })
}

// Returns the text on the screen after these keys are typed.
fn screen_after(keys: Str, size: (Int, Int) = (80, 24)) -> Text {
  var app = App.new(:bungalow, 1), session = ui.Session.new(size)
  session.send_keys(keys)
  render(edit session, edit app).text()
}

test "the plan grows with the terminal" {
  (columns, rows) = each((80, 24), (120, 40), (200, 60))
  walls = screen_after("", (columns, rows)).lines().filter(line => line.contains("┃"))
  expect walls.size >= rows * 2 / 3
  expect walls.any(line => line.trim().char_count() >= columns * 9 / 10)
}

test "the rooms are named" {
  expect screen_after("").contains(each("kitchen", "dining room"))
}

test "the arrows do what w, a, s and d do" {
  expect screen_after("\x1b[C\x1b[A\x1b[D\x1b[B") == screen_after("dwas")
  expect screen_after("d") != screen_after("")
}

// Returns where YOU is drawn just after a key, from where the sofa's hub was. YOU starts two tiles
// west of the hub.
fn you_after(key: Str) -> Tile? {
  var player = Player.new(App.new(:bungalow, 1))
  (try player.press(key).find('O')).minus(House.bungalow.plan().entrance)
}

test you_after {
  ""  => Tile { x: -2, y: 0 }
  "w" => Tile { x: -2, y: -2 }
  "a" => Tile { x: -4, y: 0 }
  "s" => Tile { x: -2, y: 2 }
  "d" => Tile { x: 0, y: 0 }
  "z" => Tile { x: 0, y: 2 }   // Counterclockwise takes you from nine o'clock to six,
  "x" => Tile { x: 0, y: -2 }  // and clockwise to twelve.
  " " => Tile { x: -2, y: 0 }
}

test "the sofa is drawn between you and your partner" {
  expect screen_after("").contains("YOU▒ o ▒")
}

test "the room that the partner guesses is marked" {
  expect not screen_after("").contains("•") and screen_after("s").contains("•")
}

test "a wall that stops a move lights up until the next one" {
  var app = App.new(:bungalow, 1), session = ui.Session.new((80, 24))
  session.send_keys("aa")
  expect ui.highlighted_text(render(edit session, edit app)).contains("┃")
  session.send_keys("d")
  expect not ui.highlighted_text(render(edit session, edit app)).contains("┃")
}

// Returns the keys that deliver every piece at par.
fn winning_keys(app: App) -> Text { app.job.errands.flat_map(best_keys).join("") }

test "the header and the plan say where the piece goes" {
  job = App.new(:bungalow, 1).job
  lines = screen_after("d").lines().map(line => copy line)
  expect lines[0].contains("1/3 sofa → ★ {job.errands[0].room.title}")
  expect lines[0].ends_with("{job.budget - 1} steps left")
  expect lines[1..].count(line => line.contains("★ {job.errands[0].room.title}")) == 1
}

test "all the houses can be played through, and then a new game starts" {
  var app = App.new(:bungalow, 1), session = ui.Session.new((80, 24))
  for house in House.all {
    expect app.house == house
    session.send_keys(winning_keys(app))
    expect render(edit session, edit app).text().lower_ascii().contains("furnished!")
    session.send_keys("n")
    _ = render(edit session, edit app)
  }

  expect app.house == :bungalow and app.seed == 2 and app.job.steps_used == 0
}

test "running out of steps offers the same house again, and not the next" {
  dawdling = " ".repeat(100)
  expect screen_after(dawdling + "n").contains("Out of steps")
  expect screen_after(dawdling + "r") == screen_after("")
}

fn rooms_of(app: App) -> List<Room> { app.job.errands.map(errand => errand.room) }

test "another seed is another game" {
  expect rooms_of(App.new(:folly, 1)) != rooms_of(App.new(:folly, 2))
}

test "a restart keeps the house and its rooms, during play or after it" {
  fresh = App.new(:cottage, 7)
  var player = Player.new(fresh)
  _ = player.press(each("dd", " ".repeat(200), winning_keys(fresh)) + "r")
  expect player.app.house == :cottage and rooms_of(player.app) == rooms_of(fresh)
  expect player.app.job.steps_used == 0 and player.app.job.budget == fresh.job.budget
}

test "the next house keeps the seed, and can't be reached early" {
  var player = Player.new(App.new(:cottage, 7))
  _ = player.press("n")
  expect player.app.house == :cottage
  _ = player.press(winning_keys(player.app) + "n")
  expect player.app.house == :railway_flat and player.app.seed == 7
}

test "the scorecard counts each piece's steps, and a lost house isn't called furnished" {
  var player = Player.new(App.new(each(House.all), 7))
  (errands, budget) = (copy player.app.job.errands, player.app.job.budget)
  delivered = player.press("\r" + best_keys(errands[0]).join(""))
  expect delivered.has_line("It's in! You both go back for the {errands[1].chart.piece.title}.")

  lost = player.press(" ".repeat(budget))
  expect lost.has_line("Out of steps") and not lost.has_line("urnished")
  expect lost.has_line("{errands[0].room.title} {errands[0].par + 1} steps par {errands[0].par}")
  expect lost.has_line("{errands[1].room.title} not in par {errands[1].par}")

  _ = player.press("r")
  won = player.press(winning_keys(player.app))
  pars = errands.sum(errand => errand.par)
  expect won.has_line("You used {pars} of {pars + player.app.house.spare * errands.size} steps.")
}

test "the help fits on the screen, and no turn is played behind it" {
  expect screen_after("?").contains("clears their head") and screen_after("?").contains("play")
  expect screen_after("?dd\r") == screen_after("")
}

test "at 80 by 24, the help explains take-backs, hints, watching and stars without scrolling" {
  expect screen_after("?")
    .contains(each("take back a turn", "hint:", "watch the", "limits you to two."))
}

test "at 80 by 24, every word of the help is shown at once, below the header" {
  var player = Player.new(App.new(each(House.all), 1))
  top = player.press("").line(0)
  expect player.press("?").line(0) == top

  whole = "{help} {key_help} {stars_help} enter play q quit"
  expect player.words_at((80, 24)).contains(whole.words().list().join(" "))
}

test "from 30 by 8 up, the key line is uncut, and has u, h and ?" {
  var player = Player.new(App.new(:bungalow, 1))
  _ = player.press(each("", "whw"))
  for columns in 30..=100 {
    for rows in [8, 24] {
      var session = ui.Session.new((columns, rows))
      screen = render(edit session, edit player.app).text()
      keys = screen.lines()[rows - 1]
      expect keys.contains("u undo  h hint") and keys.ends_with("? help  q quit")
    }
  }
}

test "the partner's face and a caption show what it thinks" {
  expect screen_after("s").contains("o ▒^_^")
  expect screen_after("s").contains("Your partner pulls, making for the nursery.")
  expect screen_after("aa").contains("Bump!") and screen_after("\r").contains("You both rest")
}

test "time moves the partner's eyes, and nothing else" {
  var app = App.new(:bungalow, 1), session = ui.Session.new((80, 24)), screens = Set<Text>()
  for _ in 0..6 {
    screens.add(render(edit session, edit app).text())
    session.advance(glance_time)
  }

  expect screens.size > 1
  expect app.job.steps_used == 0 and app.job.carry.pose == app.job.carry.chart.start
}

fn column_of_you(frame: Frame) -> Int? {
  frame.text().lines().filter_map(line => line.char_list().find('Y')).first()
}

test "the partner's pull is shown a moment after your step" {
  var app = App.new(:bungalow, 1), session = ui.Session.new((80, 24))
  session.send_keys("s")
  expect column_of_you(render(edit session, edit app)) == 6
  session.advance(midway_time)
  expect column_of_you(render(edit session, edit app)) == 10
}

type Choices = List<u8> where it.size <= 40

test "whatever is pressed, the screen can be drawn" (house: House, choices: Choices) {
  set_time_limit(120s)
  var app = App.new(house, 1), session = ui.Session.new((80, 24))
  _ = render(edit session, edit app)
  for choice in choices {
    events = session.active_events()
    session.send_event(events[choice % events.size])
    expect render(edit session, edit app).text().contains(app.house.title)
  }
}

test "a terminal that's too small for the plan follows the piece" {
  expect screen_after("s" + "d".repeat(each(0, 4, 8)), (30, 12)).contains("YOU")
}

test "a half-width terminal names the room, when its star is out of sight" {
  var app = App.new(:courtyard, 1), session = ui.Session.new((40, 24))
  expect render(edit session, edit app).text().contains("★ dining room")
}

test "from 30 columns up, the header gives the room and the steps left, and cuts no word short" {
  house = each(House.all)
  chart = chart_of(house, each(house.pieces))
  for route in chart.routes {
    var app = App { seed: 1, house, job: Job.new([Errand.new(chart, route.room)], 50) }
    for columns in 30..=80 {
      var session = ui.Session.new((columns, 4))
      screen = render(edit session, edit app).text()
      top = screen.lines()[0]
      expect top.contains("★ {route.room.title}") and not top.contains("…")
      expect top.ends_with(" {app.job.budget} steps left")
    }
  }
}

test "a small terminal says how to go on from a furnished house" {
  var app = App.new(:courtyard, 1), session = ui.Session.new((40, 12))
  session.send_keys(winning_keys(app))
  expect render(edit session, edit app).text().contains("n next house")
}

test "from 30 by 8 up, every dialog shows the key that goes on from it" {
  fresh = App.new(each(House.all), 1)
  (keys, hint) = each(
    ("?", "enter play"),
    (" ".repeat(fresh.job.budget), "r try again"),
    (winning_keys(fresh), if fresh.next_house() is none { "n new game" } else { "n next house" }),
  )

  var player = Player.new(fresh)
  _ = player.press(keys)
  for columns in 30..=80 by 10 {
    for rows in 8..=24 {
      var session = ui.Session.new((columns, rows))
      expect render(edit session, edit player.app).text().contains(hint)
    }
  }
}

test "from 30 by 8 up, a card shows all of its keys, even below a hint" {
  fresh = App.new(each(House.bungalow, House.folly), 1)
  next = if fresh.next_house() is none { "n new game" } else { "n next house" }
  (keys, ways_on) =
    each((" ".repeat(fresh.job.budget) + "h", "u undo  h hint"), (winning_keys(fresh), next))

  var player = Player.new(fresh)
  _ = player.press(keys)
  for columns in 30..=80 by 10 {
    for rows in 8..=24 {
      var session = ui.Session.new((columns, rows))
      screen = render(edit session, edit player.app).text()
      expect screen.contains("{ways_on}  v watch") and screen.contains("r try again  q quit")
    }
  }
}

test "a screen of any size can be drawn" (columns: u8, rows: u8) {
  _ = screen_after("", (Int(columns), Int(rows)))
}

test "a hint, a card and the best play can be drawn however small the screen is" {
  var player = Player.new(App.new(:bungalow, 1))
  _ = player.press(each("hu", " ".repeat(52) + "h", " ".repeat(52) + "v "))
  for columns in [0, 1, 2, 5, 29] {
    for rows in 0..8 {
      var session = ui.Session.new((columns, rows))
      expect render(edit session, edit player.app).rows == rows
    }
  }
}

// Returns the screen below the header, with these rooms' names blanked out, and any star in them.
// Empty floor there keeps only its background, which is all that can be seen of it.
fn without_stars(screen: Screen, rooms: [Room], plan: Plan) -> List<List<Cell>> {
  var cells = copy screen.cells
  for room in rooms {
    name_row = screen.top + plan.tiles_of(room)[0].y + 1
    for row, edit line in cells {
      for column, edit cell in line {
        if plan.ground(screen.tile_at(column, row)) != :room(room) { continue }
        if row == name_row or cell.glyph == '★' or (cell.glyph == ' ' and not cell.style.reverse) {
          cell = Cell { glyph: ' ', style: Style { background: cell.style.background } }
        }
      }
    }
  }

  copy cells[1..]
}

fn header_styles(screen: Screen) -> List<Style> {
  var styles = screen.cells[0].map(cell => cell.style)
  styles.dedup()
  styles
}

// Starts a house with its first piece bound for this room, and with steps to spare.
fn player_bound_for(house: House, chart: Frozen<Chart>, room: Room) -> Player {
  Player.new(App { seed: 1, house, job: Job.new([Errand.new(chart, room)], 100) })
}

test "but for the header and the star, the screen is the same whichever room the piece is for" {
  house = each(House.all)
  chart = chart_of(house, house.pieces[0])
  for index, route in chart.routes {
    rooms = [route.room, chart.routes[(index + 1) % chart.routes.size].room]
    var right = player_bound_for(house, chart, rooms[0])
    var wrong = player_bound_for(house, chart, rooms[1])

    // This bumps a wall, rests at the entrance, goes to the first room, and wavers there.
    best = best_keys(right.app.job.errands[0])
    for key in ["aaa", "\r", "dd", "\r"] + best[..best.size - 1] + [" ", "z", "w", "a", "s"] {
      seen = [right.press(key), wrong.press(key), right.watch(), wrong.watch()]
      shown = seen.map(screen => without_stars(screen, rooms, chart.plan))
      expect shown[0] == shown[1] and shown[2] == shown[3]
      expect header_styles(seen[0]) == header_styles(seen[1])
    }
  }
}

type Detour = List<Action> where it.size <= 12

// The plan is drawn by itself, since the card would cover it.
test "however a house is furnished, the partner smiles, and every room is as bare as the hall" (
  house: House,
  choice: u8,
  detour: Detour,
  beat: u8,
) {
  set_time_limit(120s)
  chart = chart_of(house, house.pieces[house.pieces.size - 1])
  room = chart.routes[choice % chart.routes.size].room
  var app = App { ..player_bound_for(house, chart, room).app, beat: Size(beat) }
  for action in detour { app.play(action) }
  way = solver.search(app.job.carry, room, (_, _) => true) else panic("there's no way")
  for action in way { app.play(action) }
  expect caption(app) == "Your partner wipes their brow, and grins."

  var frame = Frame.new((80, 21))
  picture.draw(edit frame, scene_of(app), none)
  expect frame.text().contains("^_^")
  expect not frame.text().chars.any(glyph => glyph is '?' | '∘' | '•')

  screen = Screen { cells: cells_of(frame), top: (21 - chart.plan.height()) / 2 }
  load = chart.shape.body.map(part => app.job.carry.pose.place(part))
  for tile in chart.plan.rooms().flat_map(any_room => chart.plan.tiles_of(any_room)) {
    if not load.has(tile) { expect screen.at(tile).style.background == palette.floor }
  }
}
