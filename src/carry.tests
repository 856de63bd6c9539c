import ./belief { Opinion }
import ./chart { Route }
import ./fixtures { carried, chart_of, each_chart }
import ./furniture { Piece }
import ./houses { House }
import ./plan { Plan, Room }
import ./solver

const corridor = """
    #########################
    #############kkkkkkk#####
    #############kkkkkkk#####
    #############kkkkkkk#####
    #############kkkkkkk#####
    #############kkkkkkk#####
    ###############:#########
    #.......................#
    #.......................#
    #..>....................#
    #.......................#
    #.......................#
    ###############:#########
    #############sssssss#####
    #############sssssss#####
    #############sssssss#####
    #############sssssss#####
    #############sssssss#####
    #########################
    """

const east = Action.step(:east)
const north = Action.step(:north)
const south = Action.step(:south)

fn played(actions: [Action]) -> Carry {
  carried(Frozen.of(Chart.new(Plan.parse(corridor), :sofa)), actions)
}

fn Carry.guessed_room(self) -> Room? { @chart.routes[try @belief.opinion().guess()].room }

// Walls

test "a wall stops a step" { expect played([]).after(:step(:west)) is none }

test "each half of a turn is a move that no wall stops" (actions: List<Action>) {
  var carry = Carry.new(chart_of(:bungalow, :desk))
  (plan, shape) = (House.bungalow.plan(), Piece.desk.shape())
  for action in actions {
    yours = if action.move() is some(move) {
      motion.moved(plan, shape, carry.pose, move)
    } else {
      carry.pose
    }

    next = carry.after(action)
    expect next?.midway == yours
    carry = next else continue
    if carry.reaction is :helped(move) {
      expect motion.moved(plan, shape, carry.midway, move) == carry.pose
    } else {
      expect carry.pose == carry.midway
    }
  }
}

// How the partner guesses and helps

test "the partner doesn't help along a hall that leads to both rooms" {
  carry = played([east, east, :wait])
  expect carry.reaction == :unsure and carry.pose.hub.x == 7
}

test "a step to one side tells it which room you mean, and then it pulls" {
  expect played([north]).guessed_room() == :kitchen and played([south]).guessed_room() == :study
  expect played([north, east]).reaction == :helped(:step(:east))
}

test "once it's sure, it pulls while you wait, as far as the pivot that only you can make" {
  at_door = played([north] + List.filled(9, Action.wait))
  expect at_door.reaction == :stuck and at_door.pose.hub.x == 15

  inside =
    played([north] + List.filled(9, Action.wait) + [:pivot(:counterclockwise), :wait, :wait, :wait])
  expect inside.chart.is_inside(inside.pose, :kitchen) and inside.reaction == :arrived
}

test "it swings wide when that lines the piece up with the door" {
  past_door = Pose { hub: geometry.Tile { x: 17, y: 11 }, facing: :east }
  (reaction, _) = partner.react(played([]).chart, :sure(0), past_door, past_door)
  expect reaction == :helped(:swing(:counterclockwise))
}

test "it only tries a hunch if you hold still" {
  carry = played([])
  next = carry.chart.moved(carry.pose, :step(:east)) else panic("it was blocked")
  expect partner.react(carry.chart, :hunch(0), carry.pose, next) == (:unsure, next)
  expect partner.react(carry.chart, :hunch(0), next, next).0 is :helped(_)
}

test "it doesn't drag you back when you step away from its guess" {
  carry = played([east])
  back = carry.chart.start
  expect partner.react(carry.chart, :sure(0), carry.pose, back) == (:yielded, back)
}

// Changing the partner's mind

test "setting the piece down clears its head, and leaves the piece where it is" {
  carry = played([north, :set_down])
  expect carry.belief.opinion() == :torn and carry.pose == played([north]).pose
}

test "steps the other way change its mind" {
  expect played([north, south, south]).guessed_room() == :study
}

test "even when it has carried the piece into one room, three steps out convince it of the other" {
  to_door = [north] + List.filled(9, Action.wait) + [:pivot(:counterclockwise)]
  inside = to_door + [north, :wait]
  expect played(inside).reaction == :arrived and played(inside).belief.doubts[1] == belief.max_doubt
  expect played(inside + [south]).reaction != :arrived
  expect played(inside + [south, south, south]).guessed_room() == :study
}

// Returns your first move that's on a shortest route, with no thought for the partner.
fn straight_on(carry: Carry, route: Route) -> Action {
  here = route.distance(carry.pose)
  solver.actions.first_where(action => {
    move = action.move() else return false
    carry.chart.moved(carry.pose, move) is some(next) and route.distance(next) < here
  }) else panic("no move leads nearer")
}

test "from anywhere, walking to a room overcomes a partner that's certain of another" {
  set_time_limit(120s)
  chart = each_chart()
  for wrong in 0..chart.routes.size {
    fits = List.filled_by(chart.routes.size, room => if room == wrong { 100 } else { 0 })
    certain = Belief.new(chart.routes.size).after(fits)
    for route in chart.routes {
      for pose in chart.poses {
        var carry = Carry { ..at_rest(chart, pose), belief: certain }, turns = 0
        while not chart.is_inside(carry.pose, route.room) {
          carry = carry.after(straight_on(carry, route)) else panic("it was blocked")
          turns += 1
          expect turns <= 2 * route.distance(pose) + 3
        }
      }
    }
  }
}

fn has_room_for_clear_steps(
  chart: Chart,
  pose: Pose,
  toward: Route,
  away: Route,
  steps: Int,
) -> Bool {
  steps == 0 or motion.your_moves.any(move => {
    next = chart.moved(pose, move) else return false
    toward.distance(next) < toward.distance(pose)
      and away.distance(next) > away.distance(pose)
      and has_room_for_clear_steps(chart, next, toward, away, steps - 1)
  })
}

// Whether one turn is certain to end on one of these poses, as long as the partner keeps its guess.
fn can_force(chart: Chart, pose: Pose, guess: Size, goals: Set<Pose>) -> Bool {
  midways = motion.your_moves.filter_map(move => chart.moved(pose, move)) + [pose]
  midways.any(midway => {
    [Opinion.sure(guess), :hunch(guess)].all(
      opinion => goals.has(partner.react(chart, opinion, pose, midway).1)
    )
  })
}

// The worst corner of today's houses takes 17.
const turns_to_find_room = 20

// This covers every belief, by letting the partner be sure or not on each turn as suits it best.
// `room_for_clear_steps_is_enough` proves that the clear steps then work.
test "from anywhere, whatever it guesses, you can soon get to where three clear steps lead away" {
  set_time_limit(120s)
  chart = each_chart()
  for guess, away in chart.routes {
    var reached = chart.poses.filter(pose => {
      chart.routes.any(toward => has_room_for_clear_steps(chart, pose, toward, away, 3))
    })

    for _turn in 0..turns_to_find_room {
      if reached.size == chart.poses.size { break }
      reached =
        chart.poses.filter(pose => reached.has(pose) or can_force(chart, pose, guess, reached))
    }

    expect reached.size == chart.poses.size
  }
}

// Whether some play, with no set-down, makes the partner sure of a room within this many turns.
fn can_convince(start: Carry, room: Size, turns: Int) -> Bool {
  var carries: List<Carry> = [start], seen = Set<Situation>()
  for _ in 0..=turns {
    if carries.any(carry => carry.belief.opinion() == :sure(room)) { return true }
    var next = List<Carry>()
    for carry in carries {
      for action in solver.actions.filter(action => action is not :set_down) {
        after = carry.after(action) else continue
        if seen.add(after.situation()) { next.push(after) }
      }
    }

    carries = next
  }

  false
}

test "once you've led it into one room, it can still be made sure of any other" {
  set_time_limit(120s)
  chart = each_chart()
  for wrong in chart.routes {
    play = solver.best_play(chart, wrong.room) else panic("there's no way")
    misled = carried(chart, play[..play.size - 1])
    for room, route in chart.routes {
      var carry = copy misled
      while carry.belief.opinion() != :sure(room) and route.distance(carry.pose) > 0 {
        carry = carry.after(straight_on(carry, route)) else panic("it was blocked")
      }

      // One room can be on the way to another, so arriving doesn't always settle it.
      expect can_convince(carry, room, 10)
    }
  }
}
