// How well a house was furnished.
import ./job { Job }

pub type Stars = Int where 1 <= it <= 3

// `had_help` is whether you took a hint, or watched the best play before you had won.
pub fn stars_for(job: Job, had_help: Bool) -> Stars {
  spec pars = job.errands.sum(errand => errand.par)
  claim (result == 3) == (4 * (job.steps_used - pars) <= job.budget - pars and not had_help)
  claim (result >= 2) == (2 * (job.steps_used - pars) <= job.budget - pars)

  if job.steps_used <= most_steps_for(job, 3) and not had_help { return 3 }
  if job.steps_used <= most_steps_for(job, 2) { 2 } else { 1 }
}

// Three stars allow a quarter of the spare steps, two allow half, and one allows them all.
pub fn most_steps_for(job: Job, stars: Stars) -> Int {
  pars = job.errands.sum(errand => errand.par)
  share = if stars == 3 { 4 } else { stars }
  pars + (job.budget - pars).floor_div(share)
}
