// What the screen shows, and what each key does.
import extra/term_ui as ui
import extra/tui { Key }
import ./app { App }
import ./carry { Action }
import ./picture { Scene }

const action_keys: [(Key, Action)] = [
  (:up, :step(:north)),
  (:left, :step(:west)),
  (:down, :step(:south)),
  (:right, :step(:east)),
  (:char('w'), :step(:north)),
  (:char('a'), :step(:west)),
  (:char('s'), :step(:south)),
  (:char('d'), :step(:east)),
  (:char('z'), :pivot(:counterclockwise)),
  (:char('x'), :pivot(:clockwise)),
  (:char(' '), :wait),
  (:enter, :set_down),
]

// This runs again after every key or timer, so change the state only inside a handler.
pub fn show(edit app: App) {
  ui.canvas((edit frame) => picture.draw(edit frame, Scene {
    carry: app.carry,
    bumped: app.bumped,
  }))

  for (key, action) in action_keys {
    if ui.is_pressed(key) { app.play(action) }
  }

  if ui.is_pressed(:char('q')) { ui.quit() }
}
