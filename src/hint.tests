import random
import ./app { App }
import ./fixtures { each_chart }
import ./houses { House }
import ./job { Errand, draw_errands }
import ./player { Player, Screen, best, best_sofa, first_house, screen_after, waits }

// A job, and what it was before each turn.
type Game { job: Job, earlier: List<Job> = [] }

fn Game.play(edit self, action: Action) {
  before = copy @job
  if @job.play(action) is not :refused { @earlier.push(before) }
}

fn Game.hint(self) -> Hint { hint_for(@job, @earlier) }

fn Game.take_back(edit self) {
  @job = @earlier.pop() else panic("there's nothing to take back")
}

// Does as the hints say, and expects each piece to take just the steps that its hints gave.
fn Game.follow_hints(edit self) {
  if @hint() is :take_back(turns) {
    for _ in 0..turns {
      expect @hint() is :take_back(_)
      @take_back()
    }
  }

  while @job.status() is :carrying {
    :play(_, promised) = @hint() else panic("the hints led to a lost house")
    for steps in reverse 1..=promised {
      :play(action, left) = @hint() else panic("the hints led to a lost house")
      outcome = @job.play(action)
      expect left == steps and outcome != :refused and (outcome == :delivered) == (steps == 1)
    }
  }

  expect @job.status() == :furnished
}

test "after any mix of good and bad turns, the hints furnish the house" (house: House, seed: u64) {
  set_time_limit(120s)
  var game = Game { job: Job.new(draw_errands(house, seed), house.spare) }, rng = random.new(seed)
  slips_in_ten = rng.below(10)
  for _ in 0..rng.below(2 * game.job.budget) {
    is_slip = rng.below(10) <= slips_in_ten
    game.play(if is_slip { solver.actions[rng.below(8)] } else { shortest_way(game.job)[0] })
    if game.job.status() is :furnished { game.take_back() }
  }

  game.follow_hints()
}

test "the hints deliver every piece to every room, from inside a wrong one" {
  set_time_limit(120s)
  chart = each_chart()
  for index, route in chart.routes {
    wrong = chart.routes[(index + 1) % chart.routes.size].room
    astray = solver.best_play(chart, wrong) else panic("there's no way")

    // With few steps to spare the hint is to go back, and with many it's to go on.
    for spare in [Size(2), 100] {
      var game = Game { job: Job.new([Errand.new(chart, route.room)], spare) }
      for action in astray[..astray.size - 1] { game.play(action) }
      game.follow_hints()
    }
  }
}

test "no first move is better than the hint's" (house: House, seed: u64, actions: List<Action>) {
  set_time_limit(120s)
  var job = Job.new(draw_errands(house, seed), 100)
  for action in actions.first_items(40) { _ = job.play(action) }

  :play(_, steps) = hint_for(job, []) else panic("there are steps to spare")
  for action in solver.actions {
    var next = copy job
    fewest = if next.play(action) is :delivered { 1 } else { 1 + shortest_way(next).size }
    expect fewest >= steps
  }
}

test "the same position and belief give the same hint, however they came about" {
  fresh = Job.new(draw_errands(each(House.all), 1), 6)
  var game = Game { job: fresh }
  for action in [Action.wait, :set_down, :wait] { game.play(action) }
  expect game.hint() == hint_for(fresh, [])
}

// Hints on the screen, mostly in the first house with seed 1

// Returns the hint that's on the screen after these keys.
fn hint_after(keys: Str) -> Text? {
  for line in screen_after(keys).lines() {
    if line.cut_text("Hint: ").1 is some(rest) { return copy rest.cut_text(" │").0 }
  }

  none
}

test hint_after {
  "dh"                        => "step down, 8 steps to go"
  "dhsh"                      => "step right, 7 steps to go"
  "dwh"                       => "step down, 9 steps to go"
  best_sofa + "uh"            => "set it down, 1 step to go"
  waits(18) + "h"             => "step right, 9 steps to go"
  waits(19) + "h"             => "take back 1 turn"
  waits(52) + "h"             => "take back 34 turns"
  best_sofa + waits(43) + "h" => "take back 25 turns"
  waits(20) + best_sofa + "h" => "take back 11 turns"
  best + "h"                  => none
}

test "a hint is free, and changes nothing but the caption" {
  expect screen_after("dh").cells[..22] == screen_after("d").cells[..22]
  expect screen_after("dh").has_line("51 steps left") and screen_after("dhs") == screen_after("ds")
}

test "a hint stays until the next turn, take-back or restart" {
  expect hint_after("wh" + each("s", " ", "\r", "u", "r")) is none
  expect hint_after("wh" + each("w", "h", "?\r", "v")) == hint_after("wh")
  expect hint_after(waits(52) + "h" + each("u", "r")) is none
}

test "a key that does nothing says so beside the hint" {
  expect screen_after("whw").has_line("Bump! Hint: {hint_after("wh") else "none"}")
  expect screen_after("hu").has_line("There's nothing to take back. Hint: step right")
}

fn Player.follow_hints(edit self) -> Screen {
  while @app.job.status() is :carrying { _ = @press(@press("h").key_named("Hint:")) }
  @look()
}

test "from a lost house, taking back as told and following the hints wins with the last step" {
  var player = first_house()
  expect player.press(best_sofa + waits(43)).has_line("Out of steps")
  _ = player.press("h" + "u".repeat(25))
  card = player.follow_hints()
  expect card.has_line("Furnished!") and card.has_line("You used 52 of 52 steps.")
  expect card.has_line("★☆☆ One star") and card.has_line("Two stars need 43 steps or fewer.")
}

test "the hints on the screen furnish every house at par" {
  var player = Player.new(App.new(each(House.all), 1))
  _ = player.follow_hints()
  expect player.app.job.deliveries.map(done => done.steps)
    == player.app.job.errands.map(errand => errand.par)
}

test "a hint with tied moves names one of them, even at 30 by 8" {
  var player = Player.new(App.new(:courtyard, 1))
  expect player.press("sxxddddz sz\r").has_line("51 steps left")
  _ = player.press("wdddddh")
  words = player.look_at(each((80, 24), (40, 12), (30, 8))).words()
  expect ["step left", "wait", "set it down"].any(
    name => words.contains("Hint: {name}, 6 steps to go")
  )
}

test "from 30 by 8 up, the longest hints can be read whole" {
  pivot = Hint.play(:pivot(:counterclockwise), 25)
  (keys, hint, text) = each(
    ("u", pivot, "Hint: pivot counterclockwise (z), 25 steps to go"),
    (waits(52), Hint.take_back(100), "Hint: take back 100 turns"),
  )

  var player = first_house()
  _ = player.press(keys)
  player.app.hint = hint
  for columns in 30..=80 by 5 {
    for rows in 8..=24 by 2 {
      expect player.look_at((columns, rows)).words().contains(text)
    }
  }
}
