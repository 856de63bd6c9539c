// A Session runs the view with no terminal.
import extra/tui { Frame }

fn render(edit session: ui.Session, edit app: App) -> Frame {
  session.render((edit provider) => with ui.View = edit provider { show(edit app) })
}

// Returns the text on the screen after these keys are typed.
fn screen_after(keys: Str, size: (Int, Int) = (80, 24)) -> Text {
  var app = App.new(), session = ui.Session.new(size)
  session.send_keys(keys)
  render(edit session, edit app).text()
}

test "the plan grows with the terminal" {
  (columns, rows) = each((80, 24), (120, 40), (200, 60))
  walls = screen_after("", (columns, rows)).lines().filter(line => line.contains("┃"))
  expect walls.size >= rows * 2 / 3
  expect walls.any(line => line.trim().char_count() >= columns * 9 / 10)
}

test "the rooms are named" {
  expect screen_after("").contains(each("kitchen", "dining room"))
}

test "the arrows do what w, a, s and d do" {
  expect screen_after("\x1b[C\x1b[A\x1b[D\x1b[B") == screen_after("dwas")
  expect screen_after("d") != screen_after("")
}

test "the sofa is drawn between you and your partner" {
  expect screen_after("").contains("YOU▒▒o▒▒")
}

test "the room that the partner guesses is marked" {
  expect not screen_after("").contains("•") and screen_after("s").contains("•")
}

test "a wall that stops a move lights up until the next one" {
  var app = App.new(), session = ui.Session.new((80, 24))
  session.send_keys("aa")
  expect ui.highlighted_text(render(edit session, edit app)).contains("┃")
  session.send_keys("d")
  expect not ui.highlighted_text(render(edit session, edit app)).contains("┃")
}

test "a screen of any size can be drawn" (columns: u8, rows: u8) {
  _ = screen_after("", (Int(columns), Int(rows)))
}
