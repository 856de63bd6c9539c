// Helpers that play the game as a player does: by pressing keys, and looking at the screen.
import extra/term_ui as ui
import extra/tui { Frame, Style }
import ./app { App }
import ./carry { Action }
import ./geometry { Tile }
import ./job { Errand }
import ./view

const columns = 80
const rows = 24

pub data Cell { glyph: Char, style: Style }

// `top` is the row of the plan's first tiles.
pub data Screen { cells: List<List<Cell>>, top: Int }

// At this size a tile is one row tall, a square is three columns wide, and what's between two
// squares is one. So finding a tile doesn't rely on the game's layout.
pub fn Screen.middle_cell(self, tile: Tile) -> (Int, Int) { (1 + 2 * tile.x, @top + tile.y) }

pub fn Screen.tile_at(self, column: Int, row: Int) -> Tile {
  Tile { x: (column - 1).floor_div(4) + (column - 1).ceil_div(4), y: row - @top }
}

pub fn Screen.at(self, tile: Tile) -> Cell {
  (column, row) = @middle_cell(tile)
  @cells[row][column]
}

// Returns a row's words, with one space between them.
pub fn Screen.line(self, row: Int) -> Text {
  @cells[row].map(cell => "{cell.glyph}").join("").words().list().join(" ")
}

pub fn Screen.has_line(self, part: Str) -> Bool {
  List.filled_by(rows, row => @line(row)).any(line => line.contains(part))
}

// Returns the first tile of the plan that shows this glyph in bold, as the ★ and the O of YOU do.
pub fn Screen.find(self, glyph: Char) -> Tile? {
  for row in @top..rows - 2 {
    column = @cells[row].find_where(cell => cell.glyph == glyph and cell.style.bold) else continue
    return @tile_at(column, row)
  }

  none
}

pub table key_for(action: Action) -> Str {
  :step(:north)             => "w"
  :step(:west)              => "a"
  :step(:south)             => "s"
  :step(:east)              => "d"
  :pivot(:counterclockwise) => "z"
  :pivot(:clockwise)        => "x"
  :wait                     => " "
  :set_down                 => "\r"
}

// Returns the keys that deliver a piece at par.
pub fn best_keys(errand: Errand) -> List<Text> {
  errand.best_play.map(action => copy key_for(action))
}

// The best play of the first house with seed 1, whose pars are 9, 9 and 16, and whose budget is 52.
pub const best_sofa = "dsdddddd\r"
pub const best = "dsdddddd\rddwswdzw\rsddddwwdza xaaa\r"

pub fn waits(turns: Size) -> Text { " ".repeat(turns) }

pub type Player { pub app: App, session: ui.Session }

pub fn Player.new(take app: App) -> Player {
  Player { app, session: ui.Session.new((columns, rows)) }
}

// Returns the screen just after these keys, before the partner's answer is shown.
pub fn Player.press(edit self, keys: Str) -> Screen {
  @session.send_keys(keys, uses_alt: false)
  frame = @session.render((edit provider) => with ui.View = edit provider { view.show(edit @app) })
  Screen { cells: cells_of(frame), top: 1 + (rows - 3 - @app.house.plan().height()) / 2 }
}

// Returns the screen once the partner's answer is shown.
pub fn Player.watch(edit self) -> Screen {
  @session.advance(200ms)
  @press("")
}

pub fn Player.has_quit(self) -> Bool { @session.has_quit() }

// Returns the words on a screen of another size, in reading order and without a dialog's frame.
pub fn Player.words_at(edit self, size: (Int, Int)) -> Text {
  var session = ui.Session.new(size)
  frame = session.render((edit provider) => with ui.View = edit provider { view.show(edit @app) })
  frame.text().replace("│", " ").words().list().join(" ")
}

pub fn cells_of(frame: Frame) -> List<List<Cell>> {
  frame.runs().map(runs => {
    var cells = List<Cell>()
    for run in runs {
      for glyph in run.text.chars { cells.push(Cell { glyph, style: run.style }) }
    }

    cells.grow_to(frame.columns, Cell { glyph: ' ', style: Style {} })
    cells
  })
}
