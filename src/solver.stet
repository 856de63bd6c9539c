// Finds the fewest turns that deliver a piece, by playing with the real partner. Budgets come from
// here, so each one is backed by a way to meet it.
import ./belief { Belief }
import ./carry { Action, Carry }
import ./chart { Chart }
import ./motion { Pose, all_moves }
import ./plan { Room }

pub const actions: [Action] = [
  :step(:east),
  :step(:south),
  :step(:west),
  :step(:north),
  :pivot(:clockwise),
  :pivot(:counterclockwise),
  :wait,
  :set_down,
]

// `estimate` is the fewest turns that a delivery which begins with `played` could take.
type Attempt { carry: Carry, played: List<Action>, estimate: Int }

fn is_more_promising(a: Attempt, b: Attempt) -> Bool {
  (a.estimate, -a.played.size) < (b.estimate, -b.played.size)
}

// Returns a shortest list of actions that delivers a fresh piece, ending with the set-down.
pub fn best_play(chart: Frozen<Chart>, room: Room) -> List<Action>? {
  search(Carry.new(chart), room, (_, _) => true)
}

// An A* search, from any state, among the actions that `allows` accepts.
pub fn search(start: Carry, room: Room, allows: fn(Carry, Action) -> Bool) -> List<Action>? {
  // A turn holds two moves at most, so half of this is never an overestimate.
  moves_left = start.chart.distances_to(room, all_moves)
  if moves_left.is_empty() { return none }

  var attempts = Heap<Attempt>(), fewest_turns = Map<(Pose, Belief), Int>()
  attempts.push(Attempt { carry: start, played: [], estimate: 0 }, is_more_promising)
  while attempts.pop(is_more_promising) is some(attempt) {
    if start.chart.is_inside(attempt.carry.pose, room) { return attempt.played + [:set_down] }

    turns = attempt.played.size + 1
    for action in actions {
      if not allows(attempt.carry, action) { continue }
      carry = attempt.carry.after(action) else continue
      state = (carry.pose, carry.belief)
      if fewest_turns.get(state) is some(known) and known <= turns { continue }

      fewest_turns[state] = turns
      estimate = turns + moves_left[carry.pose].ceil_div(2)
      attempts.push(
        Attempt { carry, played: attempt.played + [action], estimate },
        is_more_promising,
      )
    }
  }

  none
}
