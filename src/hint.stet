// Hints: what to do next, so that the house is furnished within its budget.
import ./carry { Action }
import ./job { Job }
import ./solver

// `steps` counts this move and the set-down.
pub type Hint = play(action: Action, steps: Size) | take_back(turns: Size)

// `earlier` has the job as it was before each turn, oldest first.
pub fn hint_for(job: Job, earlier: [Job]) -> Hint {
  // It only says to go on if the steps that it gives leave every later piece its par.
  claim if result is :play(_, steps) {
    job.steps_used + steps + job.errands[job.deliveries.size + 1..].sum(errand => errand.par)
      <= job.budget
  }

  // It never asks for a take-back that can't be made.
  claim if result is :take_back(turns) { 1 <= turns <= earlier.size }

  way = shortest_way(job)
  if is_within_budget(job, way.size) { return :play(way[0], way.size) }

  // No turn can make a lost house winnable again, so the jobs that can be won all come first.
  winnable = earlier.partition_point(then => is_within_budget(then, shortest_way(then).size))
  if winnable == 0 { panic("a house couldn't be won from its start") }
  :take_back(earlier.size - winnable + 1)
}

fn shortest_way(job: Job) -> List<Action> {
  errand = job.errand() else panic("there's no piece in hand")
  solver.search(job.carry, errand.room) else panic("a piece can't reach its room")
}

// Whether there are steps enough for the later pieces, if this one takes `steps` more.
fn is_within_budget(job: Job, steps: Size) -> Bool {
  later_pars = job.errands[job.deliveries.size + 1..].sum(errand => errand.par)
  steps + later_pars <= job.budget - job.steps_used
}
