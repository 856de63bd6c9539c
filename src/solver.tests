import ./belief { Belief }
import ./fixtures { carried, chart_of, each_chart }
import ./houses { House }

// A slow model, which tries everything that can happen in one turn, then in two, and so on.
fn fewest_turns_by_brute_force(start: Carry, room: Room) -> Int {
  var carries: List<Carry> = [start], seen = Set<(Pose, Belief, Int)>(), turns = 0
  while not carries.any(carry => start.chart.is_inside(carry.pose, room)) {
    var next = List<Carry>()
    for carry in carries {
      for action in actions {
        after = carry.after(action) else continue
        if seen.add((after.pose, after.belief, after.turns_away)) { next.push(after) }
      }
    }

    carries = next
    turns += 1
  }

  turns + 1
}

test "the best play is as short as brute force finds, and ends in the room" {
  set_time_limit(120s)
  chart = chart_of(:bungalow, each(House.bungalow.pieces))
  for route in chart.routes {
    play = best_play(chart, route.room) else panic("there's no way to the {route.room.title}")
    expect play.size == fewest_turns_by_brute_force(Carry.new(chart), route.room)
    expect chart.is_inside(carried(chart, play).pose, route.room) and play.last() == :set_down
  }
}

test "from partway through a carry, the search is still as short as brute force" (
  played: List<Action>,
  choice: u8,
) {
  set_time_limit(120s)
  var carry = Carry.new(chart_of(:bungalow, :sofa))
  for action in played { carry = carry.after(action) else continue }

  room = carry.chart.routes[choice % carry.chart.routes.size].room
  expect search(carry, room)?.size == fewest_turns_by_brute_force(carry, room)
}

// Brute force takes minutes in the later houses, but this is what makes the search exact there too.
test "no turn gains more than one on the turns left, which the search's estimate relies on" {
  chart = each_chart()
  for route in chart.routes {
    halves_left = half_turns_to(chart, route.room)
    for pose in chart.poses {
      expect (halves_left[pose] == 0) == chart.is_inside(pose, route.room)
      for midway in all_moves.filter_map(move => chart.moved(pose, move)) + [pose] {
        answers = all_moves.filter_map(move => chart.moved(midway, move))
        ends = answers.filter(end => not chart.leaves_room(midway, end)) + [midway]
        expect ends.all(end => halves_left[end].ceil_div(2) >= halves_left[pose].ceil_div(2) - 1)
      }
    }
  }
}

test "there's no play for a room that the piece can't get into" {
  expect best_play(chart_of(:bungalow, :desk), :aviary) is none
}

// Returns the fewest turns that deliver a fresh piece, by the actions that `allows` accepts.
pub fn fewest_turns_among(
  chart: Frozen<Chart>,
  room: Room,
  allows: fn(Carry, Action) -> Bool,
) -> Int {
  halves_left = half_turns_to(chart, room)
  for limit in 0..100 {
    var carries: List<Carry> = [Carry.new(chart)], seen = Set<Situation>()
    for turns_left in reverse 0..limit {
      // Trying every play would take minutes, so this drops those that can't get there in time.
      carries = carries.flat_map(carry => {
        actions.filter(action => allows(carry, action)).filter_map(action => carry.after(action))
      })

      carries.retain(
        carry => halves_left[carry.pose] <= 2 * turns_left and seen.add(carry.situation())
      )
    }

    if carries.any(carry => chart.is_inside(carry.pose, room)) { return limit + 1 }
  }

  panic("there's no way")
}
