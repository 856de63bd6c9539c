// Proofs that nothing you see of the partner depends on where a piece has to go. Two games of one
// house start alike, stay alike under the same keys, and look alike while they do.
part of view

// Whether two games differ in nothing but their seeds, rooms, pars, budgets and hints, both now and
// before each turn that could be taken back.
spec fn are_alike(a: App, b: App) -> Bool {
  identical(a, App {
    ..b,
    seed: a.seed,
    job: a.job,
    past: a.past,
    hint: a.hint,
    had_help: a.had_help,
  })
    and are_jobs_alike(a.job, b.job)
    and a.past.size == b.past.size
    and every i in 0..a.past.size { were_alike(a.past[i], b.past[i]) }
}

spec fn were_alike(a: Snapshot, b: Snapshot) -> Bool {
  identical(a, Snapshot { ..b, job: a.job }) and are_jobs_alike(a.job, b.job)
}

spec fn are_jobs_alike(a: Job, b: Job) -> Bool {
  identical(a.carry, b.carry)
    and a.deliveries == b.deliveries
    and a.steps_used == b.steps_used
    and a.errands.size == b.errands.size
    and every i, errand in a.errands { identical(errand.chart, b.errands[i].chart) }
}

pub proof fn games_start_alike(house: House, seed: u64, other_seed: u64) {
  claim if App.new(house, seed) returns a and App.new(house, other_seed) returns b {
    are_alike(a, b)
  }
}

// Only running out of steps, or a delivery in just one of them, can part two games.
pub fn games_stay_alike(take a: App, take b: App, action: Action) -> ProofOnly<Bool> {
  proved require are_alike(a, b) and a.job.status() == b.job.status()
  claim result

  a.play(action)
  b.play(action)
  proof_only(if (a.effect == :delivered) == (b.effect == :delivered) { are_alike(a, b) })
}

pub fn take_backs_keep_games_alike(take a: App, take b: App) -> ProofOnly<Bool> {
  proved require are_alike(a, b)
  claim result

  a.take_back()
  b.take_back()
  proof_only(are_alike(a, b))
}

// The games are still alike if you only ask in one of them.
pub fn hints_keep_games_alike(take a: App, b: App) -> ProofOnly<Bool> {
  proved require are_alike(a, b)
  claim result

  a.ask_for_hint()
  proof_only(are_alike(a, b))
}

pub proof fn games_look_alike(a: App, b: App) {
  require are_alike(a, b)
  claim if scene_of(a) returns in_a and scene_of(b) returns in_b { identical(in_a, in_b) }
  claim if a.job.status() == b.job.status() { caption(a) == caption(b) }
}
