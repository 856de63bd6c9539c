// The partner gives up a guess on the third turn in a row that takes the piece farther from it.
// `Carry.reconsider` carries that out. The spec functions below it state the rule, for the claims.
part of carry

const turns_to_give_up = 3

pub type TurnsAway = Int where 0 <= it < turns_to_give_up

// Returns the partner's belief and count of turns away, once your half of a turn ends at `midway`.
fn Carry.reconsider(self, action: Action, midway: Pose) -> (Belief, TurnsAway) {
  proved require @chart.poses.has(midway)

  move = action.move() else return (copy @belief, 0)
  judged = @judge(move, midway)
  guess = @belief.opinion().guess() else return (judged, 0)
  route = @chart.routes[guess]
  is_turn_away = route.distance(midway) > route.distance(@pose)
  if not is_turn_away or judged.opinion().guess() != guess { return (judged, 0) }

  turns_away = @turns_away + 1
  if turns_away < turns_to_give_up { return (judged, turns_away) }
  (Belief.new(@chart.routes.size), 0)
}

// Whether your half of a turn, ending at `midway`, takes the piece farther from the partner's
// guess, and `belief` still has that guess.
spec fn Carry.insists(self, midway: Pose, belief: Belief) -> Bool {
  room = @belief.opinion().guess() else return false
  route = @chart.routes[room]
  route.distance(midway) > route.distance(@pose) and belief.opinion().guess() == room
}

// Whether this would be the third turn in a row on which the partner insists. The 3 is written out,
// so that a slip in `turns_to_give_up` can't change the rule too.
spec fn Carry.must_give_up(self, action: Action) -> Bool {
  @turns_away + 1 == 3
    and action.move() is some(move)
    and @chart.moved(@pose, move) is some(midway)
    and @insists(midway, @judge(move, midway))
}

// It never keeps a guess through three turns in a row in which you move away from that room, even
// if they lead toward no other. It does need another room to consider, as it has in every house.
pub proof fn it_takes_no_for_an_answer(start: Carry, actions: [Action; 3]) {
  require start.chart.routes.size > 1
  claim if start.after(actions[0]) returns some(first)
      and first.after(actions[1]) returns some(second)
      and second.after(actions[2]) returns some(third) {
    not (start.insists(first.midway, first.belief)
      and first.insists(second.midway, second.belief)
      and second.insists(third.midway, third.belief))
  }

  if start.after(actions[0]) returns some(first) and first.after(actions[1]) returns some(second) {
    insisting_is_counted(start, actions[0])
    insisting_is_counted(first, actions[1])  // Each of the three turns adds one to the count.
    insisting_is_counted(second, actions[2])
  }
}

proof fn insisting_is_counted(before: Carry, action: Action) {
  require before.chart.routes.size > 1
  claim if before.after(action) returns some(after) and before.insists(after.midway, after.belief) {
    after.turns_away == before.turns_away + 1
  }

  // Giving up leaves at least two rooms tied, so there's no guess.
  if before.after(action) returns some(after) and before.must_give_up(action) {
    prove after.belief.doubts[0] == 0 and after.belief.doubts[1] == 0
  }
}
