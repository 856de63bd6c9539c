import random
import ./fixtures { each_chart }
import ./houses { House }
import ./job { Errand, draw_errands }

// A job, and what it was before each turn.
type Game { job: Job, earlier: List<Job> = [] }

fn Game.play(edit self, action: Action) {
  before = copy @job
  if @job.play(action) is not :refused { @earlier.push(before) }
}

fn Game.hint(self) -> Hint { hint_for(@job, @earlier) }

fn Game.take_back(edit self) {
  @job = @earlier.pop() else panic("there's nothing to take back")
}

// Does as the hints say, and expects each piece to take just the steps that its hints gave.
fn Game.follow_hints(edit self) {
  if @hint() is :take_back(turns) {
    for _ in 0..turns {
      expect @hint() is :take_back(_)
      @take_back()
    }
  }

  while @job.status() is :carrying {
    :play(_, promised) = @hint() else panic("the hints led to a lost house")
    for steps in reverse 1..=promised {
      :play(action, left) = @hint() else panic("the hints led to a lost house")
      outcome = @job.play(action)
      expect left == steps and outcome != :refused and (outcome == :delivered) == (steps == 1)
    }
  }

  expect @job.status() == :furnished
}

test "after any mix of good and bad turns, the hints furnish the house" (house: House, seed: u64) {
  set_time_limit(120s)
  var game = Game { job: Job.new(draw_errands(house, seed), house.spare) }, rng = random.new(seed)
  slips_in_ten = rng.below(10)
  for _ in 0..rng.below(2 * game.job.budget) {
    is_slip = rng.below(10) <= slips_in_ten
    game.play(if is_slip { solver.actions[rng.below(8)] } else { shortest_way(game.job)[0] })
    if game.job.status() is :furnished { game.take_back() }
  }

  game.follow_hints()
}

test "the hints deliver every piece to every room, from inside a wrong one" {
  set_time_limit(120s)
  chart = each_chart()
  for index, route in chart.routes {
    wrong = chart.routes[(index + 1) % chart.routes.size].room
    astray = solver.best_play(chart, wrong) else panic("there's no way")

    // With few steps to spare the hint is to go back, and with many it's to go on.
    for spare in [Size(2), 100] {
      var game = Game { job: Job.new([Errand.new(chart, route.room)], spare) }
      for action in astray[..astray.size - 1] { game.play(action) }
      game.follow_hints()
    }
  }
}

test "no first move is better than the hint's" (house: House, seed: u64, actions: List<Action>) {
  set_time_limit(120s)
  var job = Job.new(draw_errands(house, seed), 100)
  for action in actions.first_items(40) { _ = job.play(action) }

  :play(_, steps) = hint_for(job, []) else panic("there are steps to spare")
  for action in solver.actions {
    var next = copy job
    fewest = if next.play(action) is :delivered { 1 } else { 1 + shortest_way(next).size }
    expect fewest >= steps
  }
}

test "the same position and belief give the same hint, however they came about" {
  fresh = Job.new(draw_errands(each(House.all), 1), 6)
  var game = Game { job: fresh }
  for action in [Action.wait, :set_down, :wait] { game.play(action) }
  expect game.hint() == hint_for(fresh, [])
}
