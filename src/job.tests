import ./fixtures { chart_of, each_chart }

fn sofa_job(room: Room, spare: Size) -> Job {
  Job.new([Errand.new(chart_of(:bungalow, :sofa), room)], spare)
}

fn Job.play_all(edit self, actions: [Action]) {
  for action in actions { _ = @play(action) }
}

test "every piece can be carried to every room that it may get, in its own share of the budget" {
  chart = each_chart()
  for route in chart.routes {
    var job = Job.new([Errand.new(chart, route.room)], 0)
    job.play_all(job.best_play())
    expect job.status() == :furnished and job.steps_used == job.budget
  }
}

test "any house can be furnished with its spare steps left over" (house: House, seed: u64) {
  errands = draw_errands(house, seed)
  expect errands.map(errand => errand.chart.piece) == house.pieces
  expect Set.of(errands.map(errand => errand.room)).size == errands.size

  var job = Job.new(errands, house.spare)
  for errand in errands { job.play_all(errand.best_play) }
  expect job.status() == :furnished and job.budget - job.steps_used == house.spare * errands.size
  expect job.deliveries.map(delivery => delivery.steps) == errands.map(errand => errand.par)
}

test "the seed chooses the rooms" {
  rooms = [1, 1, 2].map(seed => draw_errands(:folly, u64(seed)).map(errand => errand.room))
  expect rooms[0] == rooms[1] and rooms[0] != rooms[2]
}

test "a first piece may get any room that it can get into" {
  set_time_limit(120s)
  firsts = List.filled_by(40, seed => draw_errands(:bungalow, u64(seed))[0])
  expect Set.of(firsts.map(errand => errand.room)).size == firsts[0].chart.routes.size
}

test "a piece that's set down in the wrong room costs a step, and isn't delivered" {
  var job = sofa_job(:study, 10)
  play = sofa_job(:kitchen, 0).best_play()
  job.play_all(play[..play.size - 1])
  expect job.play(:set_down) == :rested
  expect job.status() == :carrying and job.steps_used == play.size
}

test "a move that a wall stops is free" {
  var job = sofa_job(:study, 0)
  job.play_all([:step(:west)])
  expect job.play(:step(:west)) == :refused and job.steps_used == 1
}

test "one wasted step too many loses the house, and then nothing can be played" {
  var job = sofa_job(:kitchen, 1)
  job.play_all([Action.wait, :wait] + job.best_play())
  expect job.status() == :out_of_steps and job.deliveries.is_empty()
  expect job.play(:set_down) == :refused
}
