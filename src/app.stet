// The state of the interface, and what the player can do to it.
import ./carry { Action, Carry }
import ./geometry { Tile }
import ./hint { Hint, hint_for }
import ./houses { House }
import ./job { Job, draw_errands }
import ./manner { Manner, manner_of }
import ./motion { Pose }

// What came of a key that asked for a turn, or for a take-back that there wasn't.
pub type Effect = carried | rested | delivered | bumped(walls: List<Tile>) | nothing_to_take_back

pub data App {
  seed: u64,
  house: House,
  job: Job,
  // The latest effect, which the screen reports until there's another.
  effect: Effect? = none,
  // The partner's guess before the last turn.
  former_guess: Size? = none,
  // Counts up as time passes, to animate the partner's face.
  beat: Size = 0,
  // Your move is shown by itself for a moment, so that you can see what the partner adds to it.
  is_midway: Bool = false,
  is_help_open: Bool = false,
  // The game just before each turn that stands, oldest first.
  past: List<Frozen<Snapshot>> = [],
  // The hint that you asked for, until a turn or a take-back makes it stale.
  hint: Hint? = none,
  // Whether you've had a hint in this attempt, or watched after losing. No take-back clears it.
  had_help: Bool = false,
  // While you watch, the other fields hold the best play, and your own game waits here.
  own_game: Frozen<App>? = none,
}

// What a take-back restores.
pub data Snapshot { job: Job, effect: Effect?, former_guess: Size?, beat: Size }

pub fn App.new(house: House, seed: u64) -> App {
  claim result.house == house and result.seed == seed and result.job.steps_used == 0
  claim identical(result.job, Job.new(draw_errands(house, seed), house.spare))
  claim result.past.is_empty() and result.hint is none and not result.had_help

  App { seed, house, job: Job.new(draw_errands(house, seed), house.spare) }
}

pub fn App.play(edit self, action: Action) {
  // The partner's surprise is measured from the last turn that was really played.
  claim @former_guess
    == if @effect is some(:bumped(_)) {
      old @former_guess
    } else {
      (old @job).carry.belief.opinion().guess()
    }

  // A bump doesn't show the piece back where it was halfway through the turn before.
  claim if @effect != :carried { @shown_pose() == @job.carry.pose }

  // A hint outlasts a bump but not a turn, and only a turn can be taken back.
  claim if @effect is some(:bumped(_)) {
    @hint == old @hint and identical(@past, old @past)
  } else {
    @hint is none and @past.size == old @past.size + 1
  }

  claim @had_help == old @had_help and identical(@own_game, old @own_game)

  before = @snapshot()
  outcome = @job.play(action)
  @effect = match outcome {
    :carried => :carried
    :rested => :rested
    :delivered => :delivered
    :refused => :bumped(walls_in_the_way(@job.carry, action))
  }

  @is_midway = outcome is :carried
  if outcome is :refused { return }

  @former_guess = before.job.carry.belief.opinion().guess()
  @past.push(Frozen.of(before))
  @hint = none
}

fn App.snapshot(self) -> Snapshot {
  Snapshot { job: @job, effect: @effect_of_turn(), former_guess: @former_guess, beat: @beat }
}

// Only a turn's effect comes back with a take-back. That of a key that did nothing doesn't.
fn App.effect_of_turn(self) -> Effect? {
  if @effect is some(:carried | :rested | :delivered) { @effect } else { none }
}

// Takes back your last turn, and the partner's answer.
pub fn App.take_back(edit self) {
  claim @had_help == old @had_help
  claim if (old @job).status() is :furnished or (old @past).is_empty() {
    identical(@job, old @job) and identical(@past, old @past) and @hint == old @hint
  }

  if @job.status() is :furnished { return }

  @is_midway = false
  before = @past.pop() else {
    @effect = :nothing_to_take_back
    return
  }

  @job = before.job
  @effect = before.effect
  @former_guess = before.former_guess
  @beat = before.beat
  @hint = none
}

// Taking a turn back leaves the whole game as it was before, but for the messages on the screen.
pub fn a_turn_taken_back_leaves_no_trace(take app: App, action: Action) -> ProofOnly<Bool> {
  claim result

  before = copy app
  had_complaint = before.effect is some(:bumped(_) | :nothing_to_take_back)
  app.play(action)
  can_be_taken_back = app.effect is not some(:bumped(_)) and app.job.status() is not :furnished
  app.take_back()
  proof_only(
    if can_be_taken_back {
      identical(app, App {
        ..before,
        effect: if had_complaint { none } else { before.effect },
        is_midway: false,
        hint: none,
      })
    }
  )
}

pub fn App.ask_for_hint(edit self) {
  // A hint counts as help, and changes nothing else.
  claim if (old @job).status() is :furnished {
    identical(self, old self)
  } else {
    @hint is not none and identical(self, App { ..old self, hint: @hint, had_help: true })
  }

  if @job.status() is :furnished { return }

  @hint = hint_for(@job, @past.map(before => before.job))
  @had_help = true
}

pub fn App.is_watching(self) -> Bool { @own_game is not none }

// Sets your game aside, and starts the house's best play.
pub fn App.start_watching(edit self) {
  // Your game is kept whole. Watching only counts as help if you haven't won yet.
  claim @own_game is some(game) and identical(game.value, App {
    ..old self,
    had_help: old @had_help or (old @job).status() is not :furnished,
  })

  claim identical(@job.errands, old @job.errands) and @job.steps_used == 0

  if @job.status() is not :furnished { @had_help = true }
  job = Job.new(@job.errands, @house.spare)
  self = App { seed: @seed, house: @house, job, own_game: Frozen.of(self) }
}

// After the last turn, this goes back to your game.
pub fn App.watch_next_turn(edit self) {
  claim if old @own_game is some(game) {
    identical(@own_game, old @own_game) or identical(self, game.value)
  }

  action = @job.best_play().get(@job.steps_used) else return @stop_watching()
  @play(action)
}

pub fn App.stop_watching(edit self) {
  claim if old @own_game is some(game) { identical(self, game.value) }

  if @own_game is some(game) { self = copy game.value }
}

pub fn App.shown_pose(self) -> Pose {
  if @is_midway { @job.carry.midway } else { @job.carry.pose }
}

pub fn App.partner_manner(self) -> Manner {
  if @job.status() is :furnished { return manner.finished }
  manner_of(@job.carry, @former_guess, @beat)
}

fn walls_in_the_way(carry: Carry, action: Action) -> List<Tile> {
  move = action.move() else return []
  motion.obstacles(carry.chart.plan, carry.chart.shape, carry.pose, move)
}

// The pieces go to the same rooms as before.
pub fn App.restart_house(edit self) { self = App.new(@house, @seed) }

pub fn App.next_house(self) -> House? { House.all.get(Int(@house) + 1) }

// After the last house, the street starts again with other rooms.
pub fn App.move_on(edit self) {
  self = if @next_house() is some(house) {
    App.new(house, @seed)
  } else {
    App.new(House.all[0], @seed +% 1)
  }
}
