// The partner gives up a guess on the third turn in a row away from it.
import ./fixtures { chart_of }
import ./houses { House }
import ./player { Screen, first_house }

// An action, and how many times in a row it's played.
type Burst { action: Action, times: Times }
type Times = Int where 1 <= it <= 7

test "it gives up just on the third turn in a row that it would insist, and else judges as ever" (
  house: House,
  choice: u8,
  bursts: List<Burst>,
) {
  chart = chart_of(house, house.pieces[choice % house.pieces.size])
  var carry = Carry.new(chart), count = 0
  for action in bursts.flat_map(burst => List.filled(burst.times, burst.action)) {
    next = carry.after(action) else continue
    var expected = copy carry.belief
    if action.move() is some(move) {
      expected =
        expected.after(chart.routes.map(route => fit(route, carry.pose, move, next.midway)))
    }

    is_counted = carry.belief.opinion().guess() is some(room)
      and chart.routes[room].distance(next.midway) > chart.routes[room].distance(carry.pose)
      and expected.opinion().guess() == room
    count = if is_counted { count + 1 } else { 0 }
    if count == 3 or action is :set_down {
      (expected, count) = (Belief.new(chart.routes.size), 0)
      expect next.pose == next.midway and next.reaction == :unsure
    }

    expect next.belief == expected and next.turns_away == count
    carry = next
  }
}

// After these keys the partner is sure of the lounge, and each `a` leads away from its door.
const at_the_lounge = "dsdd a"

fn Screen.is_still_eyeing_the_lounge(self, steps_left: Int) -> Bool {
  @has_line("still eyeing the lounge") and @has_line("{steps_left} steps left")
}

fn Screen.has_given_up(self, steps_left: Int) -> Bool {
  @line(22) == "Your partner looks all around, and then at your feet."
    and @rooms_marked('∘', :bungalow).size == 6
    and @has_line("{steps_left} steps left")
}

test "on the third step away from their guess, the partner gives up and holds still" {
  var player = first_house()
  expect player.after(at_the_lounge).has_line("46 steps left") and player.is_sure_of(:lounge)
  expect player.after("aa").is_still_eyeing_the_lounge(44)

  before = player.app.job.carry.pose
  expect player.after("a").has_given_up(43) and player.slide_from(before) == Tile { x: -2, y: 0 }
  expect player.after(" ").has_given_up(42) and player.slide_from(before) == Tile { x: -2, y: 0 }
}

test "a take-back restores the count of steps away, and a bump or a hint leaves it alone" {
  var player = first_house()
  expect player.after(at_the_lounge + "aaa uu").is_still_eyeing_the_lounge(44)
  expect player.after("w").has_line("Bump!") and player.after("h").has_line("Hint: ")
  expect player.after("a").has_given_up(43)
}

test "a wait starts the count of steps away again" {
  var player = first_house()
  expect player.after(at_the_lounge + "aa ").has_line("making for the lounge")
  expect player.slide_from(player.app.job.carry.midway) == Tile { x: 2, y: 0 }
  expect player.after("aa").is_still_eyeing_the_lounge(41)
  expect player.after("a").has_given_up(40)
}
