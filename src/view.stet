// What the screen shows, and what each key does.
part secrecy

import extra/term_ui as ui
import extra/tui { Color, Key, Run, Style }
import ./app { App, Snapshot }
import ./carry { Action }
import ./hint { Hint }
import ./houses { House }
import ./job { Job }
import ./picture { Scene }
import ./stars { most_steps_for, stars_for }

const action_keys: [(Key, Action)] = [
  (:up, :step(:north)),
  (:left, :step(:west)),
  (:down, :step(:south)),
  (:right, :step(:east)),
  (:char('w'), :step(:north)),
  (:char('a'), :step(:west)),
  (:char('s'), :step(:south)),
  (:char('d'), :step(:east)),
  (:char('z'), :pivot(:counterclockwise)),
  (:char('x'), :pivot(:clockwise)),
  (:char(' '), :wait),
  (:enter, :set_down),
]

table name_of(action: Action) -> Str {
  :step(:north)             => "step up"
  :step(:west)              => "step left"
  :step(:south)             => "step down"
  :step(:east)              => "step right"
  :pivot(:counterclockwise) => "pivot counterclockwise (z)"
  :pivot(:clockwise)        => "pivot clockwise (x)"
  :wait                     => "wait"
  :set_down                 => "set it down"
}

// The first that fits is shown.
const key_lines: [Str] = [
  "arrows step  z x pivot  space wait  enter set down  u undo  h hint  r restart  ? help  q quit",
  "wasd step  z x pivot  space wait  enter set down  u undo  h hint  ? help  q quit",
  "z x pivot  enter set down  u undo  h hint  ? help  q quit",
  "u undo  h hint  ? help  q quit",
]

// At 80 by 24, one more row of help would cover the header.
const help = """
    You have one end of the furniture, and only you know that it goes in the room with the ★. Get all of it inside, and set it down.
    Your partner can't talk, and guesses from how you move. The tint on the rooms is what they believe. Once they're sure, they add a move to each of yours for free, even if they're wrong. But they won't take a piece out of any room that it's all in, so you must start it out yourself. A step toward your room's side of the house often says more than the shortest way does.
    """

const key_help = """
    arrows, w a s d   step
    z, x              pivot on the o, counterclockwise or clockwise
    space             wait, and let your partner lead (but not out of a room)
    enter             set it down (elsewhere, this clears their head)
    u, r              take back a turn as if never played, or restart
    h                 hint: the best move, or how many turns to take back
    v                 once you've won or lost, watch the best play with space
    """

const stars_help = """
    Three stars: use at most a quarter of the spare steps (those beyond par). Two: at most half. A hint, or watching after a loss, limits you to two.
    """

// With fewer steps than this, the count turns red.
const few_steps = 6
const glance_time = 700ms
const midway_time = 130ms
const advice_style = Style { color: :cyan, bold: true }

// This runs again after every key or timer, so change the state only inside a handler.
pub fn show(edit app: App) {
  draw_game(app)
  time_the_answer(edit app)

  // A dialog has its own keys, and the partner's eyes keep still behind it.
  if app.is_help_open { return help_dialog(edit app) }
  if app.job.status() is not :carrying and not app.is_watching() { return result_dialog(edit app) }

  time_the_glances(edit app)
  if app.is_watching() { handle_watching_keys(edit app) } else { handle_playing_keys(edit app) }
}

fn draw_game(app: App) {
  header(app)
  scene = scene_of(app)
  ui.canvas((edit frame) => picture.draw(edit frame, scene, app.job.errand()?.room))
  if app.is_watching() { watching_footer(app) } else { footer(app) }
}

// The timer is named after the turn, so each turn gets its full time.
fn time_the_answer(edit app: App) {
  if app.is_midway and ui.after("turn {app.job.steps_used}", midway_time) { app.is_midway = false }
}

fn time_the_glances(edit app: App) {
  if ui.every("glance", glance_time) { app.beat += 1 }
}

fn handle_playing_keys(edit app: App) {
  if ui.is_pressed(:char('q')) { ui.quit() }
  for (key, action) in action_keys {
    if ui.is_pressed(key) { app.play(action) }
  }

  if ui.is_pressed(:char('u')) { app.take_back() }
  if ui.is_pressed(:char('h')) { app.ask_for_hint() }
  if ui.is_pressed(:char('r')) { app.restart_house() }
  if ui.is_pressed(:char('?')) { app.is_help_open = true }
}

fn handle_watching_keys(edit app: App) {
  if ui.is_pressed(:char('q')) { ui.quit() }
  if ui.is_pressed(:char(' ')) { app.watch_next_turn() }
  if ui.is_pressed(:escape) { app.stop_watching() }
}

fn scene_of(app: App) -> Scene {
  Scene {
    carry: app.job.carry,
    deliveries: app.job.deliveries,
    pose: app.shown_pose(),
    manner: app.partner_manner(),
    bumped: if app.effect is some(:bumped(walls)) { walls } else { [] },
  }
}

fn header(app: App) {
  steps_left = app.job.budget - app.job.steps_used
  steps = "{steps_left.with_noun("step", "steps")} left"
  color: Color = if steps_left < few_steps { :red } else { :usual }
  ui.with_size(height: :fixed(1), (columns, _) => ui.row(gap: 1, () => {
    for heading in headings(app, columns - steps.char_count() - 1) {
      ui.label(heading.text, style: heading.style)
    }

    ui.spacer()
    ui.label(steps, style: Style { color, bold: true })
  }))
}

type Heading { text: Text, style: Style }

// Returns as much as fits, with a gap after each heading. The room is always named, since its star
// may be out of sight.
fn headings(app: App, columns: Int) -> List<Heading> {
  house = Heading { text: app.house.title, style: Style { bold: true } }
  errand = app.job.errand() else return [house]
  faint = Style { dim: true }
  number = Heading { text: "{app.job.deliveries.size + 1}/{app.job.errands.size}", style: faint }
  room = Heading { text: "★ {errand.room.title}", style: Style { color: :cyan, bold: true } }
  task = Heading { ..room, text: "{errand.chart.piece.title} → {room.text}" }
  par = Heading { text: "par {errand.par}", style: faint }

  choices: List<List<Heading>> = [[house, number, task, par], [number, task, par], [task]]
  choices.first_where(choice => choice.sum(heading => heading.text.char_count() + 1) <= columns)
    else [room]
}

// A hint takes the caption's place, since the tallest plans need all the other rows of 24. It wraps
// if it has to, so that it can be read whole.
fn footer(app: App) {
  if app.hint is some(hint) and app.job.status() is :carrying {
    ui.text(report(app).before_hint + hint_text(hint), style: advice_style, align: :center)
  } else {
    caption_row(app)
  }

  ui.with_size(height: :fixed(1), (columns, _) => {
    keys = key_lines.first_where(line => line.size <= columns) else "? help"
    ui.label(keys, style: Style { dim: true }, align: :center)
  })
}

fn caption_row(app: App) {
  ui.label(caption(app), style: Style { italic: true }, align: :center)
}

// If the move's name doesn't fit beside the keys, it takes the caption's place.
fn watching_footer(app: App) {
  move = app.job.best_play().get(app.job.steps_used - 1)
  status = "Only watching: {move.map(name_of) else "the best play"}"
  keys = if app.job.status() is :furnished {
    "space or esc back  q quit"
  } else {
    "space next  esc back  q quit"
  }

  ui.with_size(height: :fit, (columns, _) => if status.size + keys.size < columns {
    caption_row(app)
    ui.row(() => {
      ui.label(status, style: advice_style)
      ui.spacer()
      ui.label(keys, style: Style { dim: true })
    })
  } else {
    ui.text(status, style: advice_style, align: :center)
    ui.label(keys, style: Style { dim: true }, align: :center)
  })
}

fn hint_text(hint: Hint) -> Text {
  match hint {
    :play(action, steps) => "Hint: {name_of(action)}, {steps.with_noun("step", "steps")} to go"
    :take_back(turns) => "Hint: take back {turns.with_noun("turn", "turns")}"
  }
}

fn caption(app: App) -> Text {
  if app.job.status() is :out_of_steps { return "Your partner sits down on the floor." }
  report(app).caption
}

// A key that did nothing leaves a hint up in the caption's place, so it has a short form too.
type Report { caption: Text, before_hint: Text = "" }

fn report(app: App) -> Report {
  match app.effect {
    some(:bumped(_)) => Report {
      caption: "Bump! There's no room for that, and no step is lost.",
      before_hint: "Bump! ",
    }
    some(:nothing_to_take_back) => Report {
      caption: "There's nothing to take back.",
      before_hint: "There's nothing to take back. ",
    }
    some(:rested) => Report {
      caption: "It isn't in its room yet. You both rest, and your partner starts afresh.",
    }
    some(:delivered) if app.job.errand() is some(next) => Report {
      caption: "It's in! You both go back for the {next.chart.piece.title}.",
    }
    some(:carried | :delivered) | none => Report {
      caption: "Your partner {app.partner_manner().caption}.",
    }
  }
}

// In a small terminal only the text scrolls, so that the dialog's keys stay in sight below it.
fn dialog_text(paragraphs: fn()) {
  ui.scroll("text", height: :fit, () => ui.column(gap: 1, paragraphs))
}

fn help_dialog(edit app: App) {
  ui.dialog("help", "The Silent Moving Partner", width: :fixed(80), gap: 1, () => {
    dialog_text(() => {
      ui.text(help)
      ui.text(key_help, style: Style { color: :cyan })
      ui.text(stars_help)
    })

    if ui.is_pressed(:enter, help: "play")
        or ui.is_pressed(:escape)
        or ui.is_pressed(:char(' '))
        or ui.is_pressed(:char('?')) {
      app.is_help_open = false
    }

    if ui.is_pressed(:char('q'), help: "quit") { ui.quit() }
    ui.key_help()
  })
}

fn result_dialog(edit app: App) {
  is_furnished = app.job.status() is :furnished
  is_last = app.next_house() is none
  (title, ways_on) = if not is_furnished {
    ("Out of steps", "u undo  h hint")
  } else if is_last {
    ("That's the last house furnished!", "n new game")
  } else {
    ("Furnished!", "n next house")
  }

  ui.dialog("result", title, width: :fixed(60), gap: 1, () => {
    dialog_text(() => {
      if is_furnished { ui.text(rating(app), style: Style { color: :yellow }) }
      ui.text(scorecard(app.job))
    })

    ui.column(() => {
      if app.hint is some(hint) { ui.text(hint_text(hint), style: advice_style) }
      key_row("{ways_on}  v watch")
      key_row("r try again  q quit")
    })

    if is_furnished and ui.is_pressed(:char('n')) { app.move_on() }
    if not is_furnished and ui.is_pressed(:char('u')) { app.take_back() }
    if not is_furnished and ui.is_pressed(:char('h')) { app.ask_for_hint() }
    if ui.is_pressed(:char('v')) { app.start_watching() }
    if ui.is_pressed(:char('r')) { app.restart_house() }
    if ui.is_pressed(:char('q')) { ui.quit() }
  })
}

// Shows keys as `ui.key_help` does. That wraps between any two words, even a key and its meaning.
fn key_row(keys: Str) {
  ui.styled_text(keys.split_text("  ").flat_map(key => [
    Run { text: key[..1] },
    Run { text: "{key[1..]}  ", style: Style { dim: true } },
  ]))
}

// Says how many stars you got, and what the next one needs.
fn rating(app: App) -> Text {
  match stars_for(app.job, app.had_help) {
    1 => "★☆☆ One star\nTwo stars need {most_steps_for(app.job, 2)} steps or fewer."
    2 => {
      unaided = if app.had_help { ", and no help" } else { "" }
      "★★☆ Two stars\nThree stars need {most_steps_for(app.job, 3)} steps or fewer{unaided}."
    }
    3 => "★★★ Three stars"
  }
}

fn scorecard(job: Job) -> Text {
  var card = ""
  for index, errand in job.errands {
    steps = if job.deliveries.get(index) is some(done) { "{done.steps} steps" } else { "not in" }
    card.add("{errand.chart.piece.title} → {errand.room.title}".pad_end(34))
    card.add("{steps.pad_start(9)}   par {errand.par}\n")
  }

  card + "\nYou used {job.steps_used} of {job.budget} steps."
}
