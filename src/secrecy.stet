// Proofs that nothing you see of the partner depends on where a piece has to go. Two games of one
// house start alike, stay alike under the same keys, and look alike while they do.
part of view

// Whether two games differ in nothing but their seeds, rooms, pars and budgets.
spec fn are_alike(a: App, b: App) -> Bool {
  identical(a, App { ..b, seed: a.seed, job: a.job })
    and identical(a.job.carry, b.job.carry)
    and a.job.deliveries == b.job.deliveries
    and a.job.steps_used == b.job.steps_used
    and a.job.errands.size == b.job.errands.size
    and every i, errand in a.job.errands { identical(errand.chart, b.job.errands[i].chart) }
}

pub proof fn games_start_alike(house: House, seed: u64, other_seed: u64) {
  claim if App.new(house, seed) returns a and App.new(house, other_seed) returns b {
    are_alike(a, b)
  }
}

// Only running out of steps, or a delivery in just one of them, can part two games.
pub fn games_stay_alike(take a: App, take b: App, action: Action) -> ProofOnly<Bool> {
  proved require are_alike(a, b) and a.job.status() == b.job.status()
  claim result

  a.play(action)
  b.play(action)
  proof_only(if (a.outcome == :delivered) == (b.outcome == :delivered) { are_alike(a, b) })
}

pub proof fn games_look_alike(a: App, b: App) {
  require are_alike(a, b)
  claim identical(scene_of(a), scene_of(b))
  claim if a.job.status() == b.job.status() { caption(a) == caption(b) }
}
