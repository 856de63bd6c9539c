import extra/tui { Frame }
import ./fixtures { chart_of }
import ./geometry { Tile }
import ./layout { Layout }
import ./palette
import ./player {
  Player, Screen, best, best_keys, cells_of, first_house, keys_for, player_bound_for, screen_after,
  waits, winning_keys,
}
import ./solver

// Keys and timers

test "the arrows do what w, a, s and d do" {
  expect screen_after("\x1b[C\x1b[A\x1b[D\x1b[B") == screen_after("dwas")
  expect screen_after("d") != screen_after("")
}

// Returns where YOU is drawn just after a key, from where the sofa's hub was. YOU starts two tiles
// west of the hub.
fn you_after(key: Str) -> Tile? {
  var player = first_house()
  (try player.press(key).find('O')).minus(House.bungalow.plan().entrance)
}

test you_after {
  ""  => Tile { x: -2, y: 0 }
  "w" => Tile { x: -2, y: -2 }
  "a" => Tile { x: -4, y: 0 }
  "s" => Tile { x: -2, y: 2 }
  "d" => Tile { x: 0, y: 0 }
  "z" => Tile { x: 0, y: 2 }   // Counterclockwise takes you from nine o'clock to six,
  "x" => Tile { x: 0, y: -2 }  // and clockwise to twelve.
  " " => Tile { x: -2, y: 0 }
}

test "time moves the partner's eyes, and nothing else" {
  var player = first_house()
  var screens = Set.of([player.look().text()])
  for _ in 0..5 { screens.add(player.let_time_pass(glance_time).text()) }

  job = player.app.job
  expect screens.size > 1
  expect job.steps_used == 0 and job.carry.pose == job.carry.chart.start
}

fn Screen.column_of_you(self) -> Int? {
  @cells.filter_map(row => row.find_where(cell => cell.glyph == 'Y')).first()
}

test "the partner's pull is shown a moment after your step" {
  var player = first_house()
  expect player.press("s").column_of_you() == 6
  expect player.let_time_pass(midway_time).column_of_you() == 10
}

// The header

test "the header and the plan say where the piece goes" {
  job = App.new(:bungalow, 1).job
  lines = screen_after("d").lines()
  expect lines[0].contains("1/3 sofa → ★ {job.errands[0].room.title}")
  expect lines[0].ends_with("{job.budget - 1} steps left")
  expect lines[1..].count(line => line.contains("★ {job.errands[0].room.title}")) == 1
}

// Returns the header's count of steps, and its color.
fn count_after(turns: Size) -> (Text, Color) {
  screen = screen_after(waits(turns))
  cells = screen.cells[0].last_items("6 steps left".size).filter(cell => cell.glyph != ' ')
  expect cells.all(cell => cell.style == cells[0].style)
  (screen.line(0).words().list().last_items(3).join(" "), cells[0].style.color)
}

test count_after {
  46 => ("6 steps left", :usual)
  47 => ("5 steps left", :red)
  51 => ("1 step left", :red)
}

test "a half-width terminal names the room, when its star is out of sight" {
  var player = Player.new(App.new(:courtyard, 1), (40, 24))
  expect player.look().has_line("★ dining room")
}

test "from 30 columns up, the header gives the room and the steps left, and cuts no word short" {
  house = each(House.all)
  chart = chart_of(house, each(house.pieces))
  for route in chart.routes {
    var player = player_bound_for(house, chart, route.room, 50)
    for columns in 30..=80 {
      top = player.look_at((columns, 4)).row_text(0)
      expect top.contains("★ {route.room.title}") and not top.contains("…")
      expect top.ends_with(" {player.app.job.budget} steps left")
    }
  }
}

// The caption and the key line

test "the partner's face and a caption show what it thinks" {
  var player = first_house()
  for screen in [player.press("s"), player.see_answer()] {
    expect screen.has_line("o ▒^_^")
      and screen.has_line("Your partner pulls, making for the nursery.")
  }

  expect screen_after("aa").has_line("Bump!") and screen_after("\r").has_line("You both rest")
}

test "from 30 by 8 up, the key line is uncut, and has u, h and ?" {
  var player = first_house()
  _ = player.press(each("", "whw"))
  for columns in 30..=100 {
    for rows in [8, 24] {
      keys = player.look_at((columns, rows)).row_text(rows - 1)
      expect keys.contains("u undo  h hint") and keys.ends_with("? help  q quit")
    }
  }
}

test "the key line gives up r at 92 columns, and all but ? at 29" {
  var player = first_house()
  (wide, narrower) = (player.look_at((93, 24)).line(23), player.look_at((92, 24)).line(23))
  expect wide.starts_with("arrows step") and wide.contains("r restart")
  expect narrower.starts_with("wasd step") and not narrower.contains("r restart")
  expect player.look_at((29, 24)).line(23) == "? help"
}

// The help

test "no turn is played behind the help, and play goes on once it's closed" {
  expect screen_after("?dd\r") == screen_after("")
  expect screen_after("??d") == screen_after("d")
}

test "Escape or Space closes the opening help, and costs no step" {
  var player = Player.new(App { ..App.new(:bungalow, 1), is_help_open: true })
  expect player.look().has_line("The Silent Moving Partner")

  closed = player.after(each("\x1b", " "))
  expect closed == screen_after("") and closed.has_line("52 steps left")
}

test "the help explains set-downs, take-backs, hints, watching, stars and starting a piece out" {
  expect screen_after("?")
    .words()
    .contains(
      each(
        "clears their head",
        "take back a turn",
        "hint:",
        "watch the",
        "limits you to two.",
        "won't take a piece out of any room that it's all in, so you must start it out yourself",
      )
    )
}

test "at 80 by 24, every word of the help is shown at once, below the header" {
  var player = Player.new(App.new(each(House.all), 1))
  top = player.look().line(0)
  expect player.press("?").line(0) == top

  whole = "{help} {key_help} {stars_help} enter play q quit"
  expect player.look_at((80, 24)).words().contains(whole.words().list().join(" "))
}

// Winning and losing

test "the scorecard counts each piece's steps, and a lost house isn't called furnished" {
  var player = Player.new(App.new(each(House.all), 7))
  (errands, budget) = (copy player.app.job.errands, player.app.job.budget)
  delivered = player.press("\r" + best_keys(errands[0]).join(""))
  expect delivered.has_line("It's in! You both go back for the {errands[1].chart.piece.title}.")

  lost = player.press(waits(budget))
  expect lost.has_line("Out of steps") and not lost.has_line("urnished")
  expect lost.has_line("{errands[0].room.title} {errands[0].par + 1} steps par {errands[0].par}")
  expect lost.has_line("{errands[1].room.title} not in par {errands[1].par}")

  _ = player.press("r")
  won = player.press(winning_keys(player.app))
  pars = errands.sum(errand => errand.par)
  expect won.has_line("You used {pars} of {pars + player.app.house.spare * errands.size} steps.")
}

test "the partner smiles when you win, with no ? and no room marked, and so ends the best play" {
  var player = first_house()
  card = player.press(best)
  expect card.has_line("You used 34 of 52 steps.") and card.has_line("★★★ Three stars")

  won = player.look_at((120, 50)).words()
  _ = player.press("v" + waits(34))
  for words in [won, player.look_at((120, 50)).words(), player.look_at((80, 24)).words()] {
    (plan, some(_)) = words.cut_text("Your partner wipes their brow, and grins.")
      else panic("the caption doesn't say that they grin")
    expect plan.contains("^_^")
    expect not plan.chars.any(glyph => glyph is '?' | '∘' | '•')
  }
}

type Detour = List<Action> where it.size <= 12

// The plan is drawn by itself, since the card would cover it.
test "however a house is furnished, the partner smiles, and every room is as bare as the hall" (
  house: House,
  choice: u8,
  detour: Detour,
  beat: u8,
) {
  set_time_limit(120s)
  chart = chart_of(house, house.pieces[house.pieces.size - 1])
  room = chart.routes[choice % chart.routes.size].room
  var player = player_bound_for(house, chart, room)
  player.app.beat = beat
  _ = player.press(keys_for(detour).join(""))
  way = solver.search(player.app.job.carry, room) else panic("there's no way")
  expect player.press(keys_for(way).join("")).line(22)
    == "Your partner wipes their brow, and grins."

  app = player.app
  var frame = Frame.new((80, 21))
  picture.draw(edit frame, scene_of(app), none)
  expect frame.text().contains("^_^")
  expect not frame.text().chars.any(glyph => glyph is '?' | '∘' | '•')

  screen = Screen { cells: cells_of(frame), top: (21 - chart.plan.height()) / 2 }
  load = chart.shape.body.map(part => app.job.carry.pose.place(part))
  for tile in chart.plan.rooms().flat_map(any_room => chart.plan.tiles_of(any_room)) {
    if not load.has(tile) { expect screen.at(tile).style.background == palette.floor }
  }
}

// Returns the glyphs and tints of the nursery's last square at 120 by 50, which is beside the card.
fn Screen.nursery_corner(self) -> List<(Char, Color)> {
  plan = House.bungalow.plan()
  corner = plan.tiles_of(:nursery).last() else panic("there's no nursery")
  area = Layout.new(plan, 120, 47, corner).area(corner)
  area.cells().map(place => {
    cell = @cells[1 + place.row][place.column]
    (cell.glyph, cell.style.background)
  })
}

test "when the steps run out, the partner sits down, and the plan keeps their face and guess" {
  var player = first_house((120, 50))
  before = player.after("s" + waits(50))
  lost = player.after(" ")
  expect lost.has_line("Out of steps") and lost.has_line("^o^")
  expect lost.line(48) == "Your partner sits down on the floor."

  floor = lost.nursery_corner()
  expect floor == before.nursery_corner() and floor.any(((glyph, _)) => glyph == '•')
  expect floor.all(((_, tint)) => tint != palette.floor)
}

// Small and odd screens

test "from 30 by 8 up, every dialog shows the key that goes on from it" {
  fresh = App.new(each(House.all), 1)
  (keys, hint) = each(
    ("?", "enter play"),
    (waits(fresh.job.budget), "r try again"),
    (winning_keys(fresh), if fresh.next_house() is none { "n new game" } else { "n next house" }),
  )

  var player = Player.new(fresh)
  _ = player.press(keys)
  for columns in 30..=80 by 10 {
    for rows in 8..=24 { expect player.look_at((columns, rows)).text().contains(hint) }
  }
}

test "from 30 by 8 up, a card shows all of its keys, even below a hint" {
  fresh = App.new(each(House.bungalow, House.folly), 1)
  next = if fresh.next_house() is none { "n new game" } else { "n next house" }
  (keys, ways_on) =
    each((waits(fresh.job.budget) + "h", "u undo  h hint"), (winning_keys(fresh), next))

  var player = Player.new(fresh)
  _ = player.press(keys)
  for columns in 30..=80 by 10 {
    for rows in 8..=24 {
      screen = player.look_at((columns, rows)).text()
      expect screen.contains("{ways_on}  v watch") and screen.contains("r try again  q quit")
    }
  }
}

type Choices = List<u8> where it.size <= 40

test "whatever is pressed, the screen can be drawn" (house: House, choices: Choices) {
  set_time_limit(120s)
  var player = Player.new(App.new(house, 1))
  _ = player.look()
  for choice in choices {
    screen = player.send_any_event(choice)
    expect screen.has_line(player.app.house.title)
  }
}

test "a screen of any size can be drawn" (columns: u8, rows: u8) {
  _ = screen_after("", (Int(columns), Int(rows)))
}

test "a hint, a card and the best play can be drawn however small the screen is" {
  var player = first_house()
  _ = player.press(each("hu", waits(52) + "h", waits(52) + "v "))
  for columns in [0, 1, 2, 5, 29] {
    for rows in 0..8 { expect player.look_at((columns, rows)).cells.size == rows }
  }
}
