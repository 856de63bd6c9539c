// Helpers that play the game as a player does: by pressing keys, and looking at the screen.
import extra/term_ui as ui
import extra/tui { Frame, Style }
import ./app { App }
import ./carry { Action }
import ./chart { Chart }
import ./geometry { Tile }
import ./houses { House }
import ./job { Errand, Job }
import ./motion { Pose }
import ./plan { Room }
import ./view

// Keys

pub table key_for(action: Action) -> Str {
  :step(:north)             => "w"
  :step(:west)              => "a"
  :step(:south)             => "s"
  :step(:east)              => "d"
  :pivot(:counterclockwise) => "z"
  :pivot(:clockwise)        => "x"
  :wait                     => " "
  :set_down                 => "\r"
}

pub fn keys_for(actions: [Action]) -> List<Text> { actions.map(action => copy key_for(action)) }

// Returns the keys that deliver a piece at par.
pub fn best_keys(errand: Errand) -> List<Text> { keys_for(errand.best_play) }

// Returns the keys that deliver every piece at par.
pub fn winning_keys(app: App) -> Text { app.job.errands.flat_map(best_keys).join("") }

// The best play of the first house with seed 1, whose pars are 9, 9 and 16, and whose budget is 52.
pub const best_sofa = "dsdddddd\r"
pub const best = "dsdddddd\rddwswdzw\rsddddwwdza xaaa\r"

// Keys that furnish the last house with seed 1.
pub const folly_win = "ddwswdsdd dz \rx\rxddsddd zwwwww\rddwdd\rwwdw aasas\rwwdww\r"

pub fn waits(turns: Size) -> Text { " ".repeat(turns) }

// Playing

pub type Player { pub app: App, session: ui.Session }

pub fn Player.new(take app: App, size: (Int, Int) = (80, 24)) -> Player {
  Player { app, session: ui.Session.new(size) }
}

pub fn first_house(size: (Int, Int) = (80, 24)) -> Player {
  Player.new(App.new(:bungalow, 1), size)
}

// Starts a house that has just this piece, with steps to spare.
pub fn player_bound_for(
  house: House,
  chart: Frozen<Chart>,
  room: Room,
  spare: Size = 100,
) -> Player {
  Player.new(App { seed: 1, house, job: Job.new([Errand.new(chart, room)], spare) })
}

pub fn Player.look(edit self) -> Screen { render(edit @session, edit @app) }

// Returns what a terminal of another size would show.
pub fn Player.look_at(edit self, size: (Int, Int)) -> Screen {
  var session = ui.Session.new(size)
  render(edit session, edit @app)
}

fn render(edit session: ui.Session, edit app: App) -> Screen {
  frame = session.render((edit provider) => with ui.View = edit provider { view.show(edit app) })
  Screen { cells: cells_of(frame), top: 1 + (frame.rows - 3 - app.house.plan().height()) / 2 }
}

// Returns the screen just after these keys, before the partner's answer is shown.
pub fn Player.press(edit self, keys: Str) -> Screen {
  @session.send_keys(keys, uses_alt: false)
  @look()
}

// Sends one of the keys, clicks or timers that the screen responds to.
pub fn Player.send_any_event(edit self, choice: Size) -> Screen {
  events = @session.active_events()
  @session.send_event(events[choice % events.size])
  @look()
}

pub fn Player.let_time_pass(edit self, time: Duration) -> Screen {
  @session.advance(time)
  @look()
}

pub fn Player.see_answer(edit self) -> Screen { @let_time_pass(200ms) }

// Returns the screen after these keys, once the partner has answered.
pub fn Player.after(edit self, keys: Str) -> Screen {
  _ = @press(keys)
  @see_answer()
}

// Does that from the start of the first house, with seed 1.
pub fn screen_after(keys: Str, size: (Int, Int) = (80, 24)) -> Screen {
  var player = first_house(size)
  player.after(keys)
}

pub fn Player.has_quit(self) -> Bool { @session.has_quit() }

pub fn Player.is_all_in(self, room: Room) -> Bool {
  @app.job.carry.chart.is_inside(@app.job.carry.pose, room)
}

pub fn Player.is_sure_of(self, room: Room) -> Bool {
  carry = @app.job.carry
  carry.belief.opinion() is :sure(guess) and carry.chart.routes[guess].room == room
}

// Returns how many tiles the piece has slid since it was at `from`, or none if it has turned.
pub fn Player.slide_from(self, from: Pose) -> Tile? {
  pose = @app.job.carry.pose
  if pose.facing == from.facing { pose.hub.minus(from.hub) } else { none }
}

// Reading the screen

pub data PaintedCell { glyph: Char, style: Style }

// `top` is the row of the plan's first tiles.
pub data Screen { cells: List<List<PaintedCell>>, top: Int }

pub fn cells_of(frame: Frame) -> List<List<PaintedCell>> {
  frame.runs().map(runs => {
    var cells = List<PaintedCell>()
    for run in runs {
      for glyph in run.text.chars { cells.push(PaintedCell { glyph, style: run.style }) }
    }

    cells.grow_to(frame.columns, PaintedCell { glyph: ' ', style: Style {} })
    cells
  })
}

// Returns a row as it's spaced, without the blanks at its end.
pub fn Screen.row_text(self, row: Int) -> Text {
  var text = ""
  for cell in @cells[row] { text.push_char(cell.glyph) }
  text.trim_end()
}

pub fn Screen.text(self) -> Text {
  List.filled_by(@cells.size, row => @row_text(row)).join("\n")
}

// Returns a row's words, with one space between them.
pub fn Screen.line(self, row: Int) -> Text { @row_text(row).words().list().join(" ") }

pub fn Screen.lines(self) -> List<Text> { List.filled_by(@cells.size, row => @line(row)) }

pub fn Screen.has_line(self, part: Str) -> Bool { @lines().any(line => line.contains(part)) }

// Returns all the words in reading order, without a dialog's frame.
pub fn Screen.words(self) -> Text { @text().replace("│", " ").words().list().join(" ") }

// What a player would press on reading each move's name.
const keys_by_name: [(Str, Str)] = [
  ("step up", "w"),
  ("step left", "a"),
  ("step down", "s"),
  ("step right", "d"),
  ("pivot counterclockwise (z)", "z"),
  ("pivot clockwise (x)", "x"),
  ("wait", " "),
  ("set it down", "\r"),
]

// Returns the key for the move that's named after this label.
pub fn Screen.key_named(self, label: Str) -> Text {
  named = keys_by_name.first_where(((name, _)) => @has_line("{label} {name}"))
  (named else panic("no move is named")).1
}

// Reading the plan, at 80 by 24

// At this size a tile is one row tall, a square is three columns wide, and what's between two
// squares is one. So finding a tile doesn't rely on the game's layout.
pub fn Screen.at(self, tile: Tile) -> PaintedCell { @cells[@top + tile.y][1 + 2 * tile.x] }

pub fn Screen.tile_at(self, column: Int, row: Int) -> Tile {
  Tile { x: (column - 1).floor_div(4) + (column - 1).ceil_div(4), y: row - @top }
}

// Returns the first tile of the plan that shows this glyph in bold, as the ★ and the O of YOU do.
pub fn Screen.find(self, glyph: Char) -> Tile? {
  for row in @top..@cells.size - 2 {
    column = @cells[row].find_where(cell => cell.glyph == glyph and cell.style.bold) else continue
    return @tile_at(column, row)
  }

  none
}

// Returns the rooms whose floors have this mark.
pub fn Screen.rooms_marked(self, mark: Char, house: House) -> List<Room> {
  plan = house.plan()
  plan.rooms().filter(room => plan.tiles_of(room).any(tile => @at(tile).glyph == mark))
}
