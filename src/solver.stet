// Finds the fewest turns that deliver a piece, by playing with the real partner. Budgets come from
// here, so each one is backed by a way to meet it.
import ./carry { Action, Carry, Situation }
import ./chart { Chart }
import ./motion { Pose, all_moves }
import ./plan { Room }

pub const actions: [Action] = [
  :step(:east),
  :step(:south),
  :step(:west),
  :step(:north),
  :pivot(:clockwise),
  :pivot(:counterclockwise),
  :wait,
  :set_down,
]

// `estimate` is the fewest turns that a delivery which begins with `played` could take.
type Attempt { carry: Carry, played: List<Action>, estimate: Int }

fn is_more_promising(a: Attempt, b: Attempt) -> Bool {
  (a.estimate, -a.played.size) < (b.estimate, -b.played.size)
}

// Returns a shortest list of actions that delivers a fresh piece, ending with the set-down.
pub fn best_play(chart: Frozen<Chart>, room: Room) -> List<Action>? {
  search(Carry.new(chart), room)
}

// Does the same from any point in a carry, by an A* search.
pub fn search(start: Carry, room: Room) -> List<Action>? {
  halves_left = half_turns_to(start.chart, room)
  if halves_left.is_empty() { return none }

  var attempts = Heap<Attempt>(), fewest_turns = Map<Situation, Int>()
  attempts.push(Attempt { carry: start, played: [], estimate: 0 }, is_more_promising)
  while attempts.pop(is_more_promising) is some(attempt) {
    if start.chart.is_inside(attempt.carry.pose, room) { return attempt.played + [:set_down] }

    turns = attempt.played.size + 1
    for action in actions {
      carry = attempt.carry.after(action) else continue
      state = carry.situation()
      if fewest_turns.get(state) is some(known) and known <= turns { continue }

      fewest_turns[state] = turns
      estimate = turns + halves_left[carry.pose].ceil_div(2)
      attempts.push(
        Attempt { carry, played: attempt.played + [action], estimate },
        is_more_promising,
      )
    }
  }

  none
}

// Returns how many half turns it would take to get from each pose to wholly inside a room, with a
// partner that knew the way. So it's never an overestimate. This counts back from the partner's
// half of the last turn, which makes the odd halves theirs.
fn half_turns_to(chart: Chart, room: Room) -> Map<Pose, Size> {
  inside = chart.poses_inside(room)
  var halves = Map.of(inside, pose => (pose, Size(0))), waiting = Deque.of(inside)
  while waiting.pop_front() is some(pose) {
    next_half = halves[pose] + 1
    for move in all_moves {
      before = chart.moved(pose, move) else continue
      known = halves.get(before)
      if known is some(fewest) and fewest <= next_half { continue }

      // A move out of a room has to be made in your half.
      is_yours_only = next_half % 2 == 1 and chart.leaves_room(before, pose)
      half = if is_yours_only { next_half + 1 } else { next_half }
      if known == half { continue }

      halves[before] = half
      waiting.push_back(before)
    }
  }

  halves
}
