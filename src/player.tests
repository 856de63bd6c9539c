// Helpers that play the game as a player does: by pressing keys, and looking at the screen.
import extra/term_ui as ui
import extra/tui { Frame, Style }
import ./app { App }
import ./geometry { Tile }
import ./view

const columns = 80
const rows = 24

pub data Cell { glyph: Char, style: Style }

// `top` is the row of the plan's first tiles.
pub data Screen { cells: List<List<Cell>>, top: Int }

// At this size a tile is two columns by one row, so finding one doesn't rely on the game's layout.
pub fn Screen.middle_cell(self, tile: Tile) -> (Int, Int) { (1 + 2 * tile.x, @top + tile.y) }

pub fn Screen.at(self, tile: Tile) -> Cell {
  (column, row) = @middle_cell(tile)
  @cells[row][column]
}

// Returns the first tile of the plan that shows this glyph in bold, as the hub and the O of YOU do.
pub fn Screen.find(self, glyph: Char) -> Tile? {
  for row in @top..rows - 2 {
    column = @cells[row].find_where(cell => cell.glyph == glyph and cell.style.bold) else continue
    return Tile { x: (column - 1) / 2, y: row - @top }
  }

  none
}

pub type Player { pub app: App, session: ui.Session }

pub fn Player.new(take app: App) -> Player {
  Player { app, session: ui.Session.new((columns, rows)) }
}

// Returns the screen just after these keys, before the partner's answer is shown.
pub fn Player.press(edit self, keys: Str) -> Screen {
  @session.send_keys(keys)
  frame = @session.render((edit provider) => with ui.View = edit provider { view.show(edit @app) })
  Screen { cells: cells_of(frame), top: 1 + (rows - 3 - @app.house.plan().height()) / 2 }
}

// Returns the screen once the partner's answer is shown.
pub fn Player.watch(edit self) -> Screen {
  @session.advance(200ms)
  @press("")
}

fn cells_of(frame: Frame) -> List<List<Cell>> {
  frame.runs().map(runs => {
    var cells = List<Cell>()
    for run in runs {
      for glyph in run.text.chars { cells.push(Cell { glyph, style: run.style }) }
    }

    cells.grow_to(columns, Cell { glyph: ' ', style: Style {} })
    cells
  })
}
