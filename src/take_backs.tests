// A turn taken back leaves no trace. Most of these tests play the first house, with seed 1.
import ./app { App }
import ./carry { Action }
import ./houses { House }
import ./job { Job }
import ./player {
  Player, Screen, best, best_keys, best_sofa, first_house, key_for, screen_after, waits,
}

test "u takes back a turn and not a bump, and then says that there's nothing to take back" {
  var player = first_house()
  start = player.look()
  expect player.press("w").has_line("51 steps left") and player.press("w").has_line("Bump!")
  expect player.press("u") == start and start.has_line("52 steps left")
  expect player.app.job.carry.belief.favorites().size == 6

  again = player.press("u")
  expect again.has_line("There's nothing to take back.") and again.cells[..22] == start.cells[..22]
  expect not player.press("d").has_line("nothing to take back")
}

test "u takes back a delivery" {
  var player = first_house()
  expect player.press(best_sofa).has_line("43 steps left")
  expect player.press("u").line(0) == "The Bungalow 1/3 sofa → ★ nursery par 9 44 steps left"

  carry = copy player.app.job.carry
  :sure(guess) = carry.belief.opinion() else panic("the partner isn't sure")
  expect carry.chart.routes[guess].room == :nursery and carry.chart.is_inside(carry.pose, :nursery)
  expect player.press("\r") == screen_after(best_sofa)
}

test "each u brings back the very screen from before a turn, all the way to the start" {
  var player = Player.new(App.new(each(House.all), 1)), screens = List<Screen>()
  keys = ["\r", " "] + player.app.job.errands.flat_map(best_keys)
  for key in keys[..keys.size - 1] {
    screens.push(player.see_answer())
    _ = player.press(key)
  }

  for screen in reverse screens { expect player.press("u") == screen }
}

test "a take-back doesn't bring back a bump" { expect screen_after("wwsu") == screen_after("w") }

test "a take-back doesn't bring back that there was nothing to take back" {
  expect screen_after("udu") == screen_after("")
}

test "a take-back brings back a rest, unless a bump came after that" {
  expect screen_after("a\rdu").has_line("You both rest")
  expect screen_after("a\radu").has_line("Your partner looks all around")
}

test "u works when you're out of steps, but not once the house is furnished" {
  expect screen_after(waits(52)).has_line("u undo")
  expect screen_after(waits(52) + "u") == screen_after(waits(51))
  expect screen_after(best + "u") == screen_after(best)
  expect screen_after(waits(18) + best + "u").has_line("You used 52 of 52 steps.")
}

test "a restart or a new house can't be taken back" {
  expect screen_after(each("ddr", waits(52) + "r", best + "n") + "u").has_line("nothing to take")
}

// `deliver` plays a piece's best play, which gets it in if it has just been picked up.
type Input = turn(Action) | deliver | dawdle | undo(times: Times)
type Times = Int where 1 <= it <= 12
type Inputs = List<Input> where it.size <= 16

fn keys_of(input: Input, job: Job) -> List<Text> {
  match input {
    :turn(action) => [copy key_for(action)]
    :deliver => job.errand().map(best_keys) else []
    :dawdle => List.filled(30, " ")
    :undo(times) => List.filled(times, "u")
  }
}

test "the game is just what the turns that stand would give" (house: House, inputs: Inputs) {
  set_time_limit(120s)
  fresh = App.new(house, 1)
  var player = Player.new(fresh), standing = List<Text>()
  for input in inputs {
    for key in keys_of(input, player.app.job) {
      (steps, status) = (player.app.job.steps_used, player.app.job.status())
      _ = player.press(key)
      if player.app.job.steps_used > steps { standing.push(key) }
      if key == "u" and status is not :furnished { _ = standing.pop() }
      expect player.app.job.steps_used == standing.size
    }
  }

  // One more turn clears any message, and shows that the two games go on alike.
  var plain = Player.new(fresh)
  expect player.press(" ") == plain.press(standing.join("") + " ")
  expect player.app.job == plain.app.job
    and player.app.partner_manner() == plain.app.partner_manner()
}
