import ./houses { House }

// A slow model, which tries everything that can happen in one turn, then in two, and so on.
fn fewest_turns_by_brute_force(chart: Frozen<Chart>, room: Room) -> Int {
  var carries: List<Carry> = [Carry.new(chart)], seen = Set<(Pose, Belief)>(), turns = 0
  while not carries.any(carry => chart.is_inside(carry.pose, room)) {
    var next = List<Carry>()
    for carry in carries {
      for action in actions {
        after = carry.after(action) else continue
        if seen.has((after.pose, after.belief)) { continue }
        seen.add((after.pose, after.belief))
        next.push(after)
      }
    }

    carries = next
    turns += 1
  }

  turns + 1
}

test "the best play is as short as brute force finds, and ends in the room" {
  chart = Frozen.of(Chart.new(House.bungalow.plan(), :sofa))
  for route in chart.routes {
    play = best_play(chart, route.room) else panic("there's no way to the {route.room.title}")
    expect play.size == fewest_turns_by_brute_force(chart, route.room)

    var carry = Carry.new(chart)
    for action in play {
      carry = carry.after(action) else panic("{action} was blocked")
    }

    expect chart.is_inside(carry.pose, route.room) and play.last() == :set_down
  }
}

test "there's no play for a room that the piece can't get into" {
  expect best_play(Frozen.of(Chart.new(House.bungalow.plan(), :desk)), :aviary) is none
}
