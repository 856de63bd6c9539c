// What the screen shows, and what each key does.
import extra/term_ui as ui
import ./app { App }
import ./picture

// This runs again after every key or timer, so change the state only inside a handler.
pub fn show(edit app: App) {
  ui.canvas((edit frame) => picture.draw(edit frame, app.plan))
  if ui.is_pressed(:char('q')) { ui.quit() }
}
