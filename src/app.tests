// These tests press keys, mostly in the first house with seed 1, and read the screen back.
import ./plan { Room }
import ./player {
  Player, Screen, best, best_keys, best_sofa, first_house, key_for, screen_after, waits,
  winning_keys,
}

test "u takes back a turn and not a bump, and then says that there's nothing to take back" {
  var player = first_house()
  start = player.look()
  expect player.press("w").has_line("51 steps left") and player.press("w").has_line("Bump!")
  expect player.press("u") == start and start.has_line("52 steps left")
  expect player.app.job.carry.belief.favorites().size == 6

  again = player.press("u")
  expect again.has_line("There's nothing to take back.") and again.cells[..22] == start.cells[..22]
  expect not player.press("d").has_line("nothing to take back")
}

test "u takes back a delivery" {
  var player = first_house()
  expect player.press(best_sofa).has_line("43 steps left")
  expect player.press("u").line(0) == "The Bungalow 1/3 sofa → ★ nursery par 9 44 steps left"

  carry = copy player.app.job.carry
  :sure(guess) = carry.belief.opinion() else panic("the partner isn't sure")
  expect carry.chart.routes[guess].room == :nursery and carry.chart.is_inside(carry.pose, :nursery)
  expect player.press("\r") == screen_after(best_sofa)
}

test "each u brings back the very screen from before a turn, all the way to the start" {
  var player = Player.new(App.new(each(House.all), 1)), screens = List<Screen>()
  keys = ["\r", " "] + player.app.job.errands.flat_map(best_keys)
  for key in keys[..keys.size - 1] {
    screens.push(player.see_answer())
    _ = player.press(key)
  }

  for screen in reverse screens { expect player.press("u") == screen }
}

test "a take-back doesn't bring back a bump" { expect screen_after("wwsu") == screen_after("w") }

test "u works when you're out of steps, but not once the house is furnished" {
  expect screen_after(waits(52)).has_line("u undo")
  expect screen_after(waits(52) + "u") == screen_after(waits(51))
  expect screen_after(best + "u") == screen_after(best)
  expect screen_after(waits(18) + best + "u").has_line("You used 52 of 52 steps.")
}

test "a restart or a new house can't be taken back" {
  expect screen_after(each("ddr", waits(52) + "r", best + "n") + "u").has_line("nothing to take")
}

// `deliver` plays a piece's best play, which gets it in if it has just been picked up.
type Input = turn(Action) | deliver | dawdle | undo(times: Times)
type Times = Int where 1 <= it <= 12
type Inputs = List<Input> where it.size <= 16

fn keys_of(input: Input, job: Job) -> List<Text> {
  match input {
    :turn(action) => [copy key_for(action)]
    :deliver => job.errand().map(best_keys) else []
    :dawdle => List.filled(30, " ")
    :undo(times) => List.filled(times, "u")
  }
}

test "the game is just what the turns that stand would give" (house: House, inputs: Inputs) {
  set_time_limit(120s)
  fresh = App.new(house, 1)
  var player = Player.new(fresh), standing = List<Text>()
  for input in inputs {
    for key in keys_of(input, player.app.job) {
      (steps, status) = (player.app.job.steps_used, player.app.job.status())
      _ = player.press(key)
      if player.app.job.steps_used > steps { standing.push(key) }
      if key == "u" and status is not :furnished { _ = standing.pop() }
      expect player.app.job.steps_used == standing.size
    }
  }

  // One more turn clears any message, and shows that the two games go on alike.
  var plain = Player.new(fresh)
  expect player.press(" ") == plain.press(standing.join("") + " ")
  expect player.app.job == plain.app.job
    and player.app.partner_manner() == plain.app.partner_manner()
}

// Returns the hint that's on the screen after these keys.
fn hint_after(keys: Str) -> Text? {
  for line in screen_after(keys).lines() {
    if line.cut_text("Hint: ").1 is some(rest) { return copy rest.cut_text(" │").0 }
  }

  none
}

test hint_after {
  "dh"                        => "step down, 8 steps to go"
  "dhsh"                      => "step right, 7 steps to go"
  "dwh"                       => "step down, 9 steps to go"
  best_sofa + "uh"            => "set it down, 1 step to go"
  waits(18) + "h"             => "step right, 9 steps to go"
  waits(19) + "h"             => "take back 1 turn"
  waits(52) + "h"             => "take back 34 turns"
  best_sofa + waits(43) + "h" => "take back 25 turns"
  waits(20) + best_sofa + "h" => "take back 11 turns"
  best + "h"                  => none
}

test "a hint is free, and changes nothing but the caption" {
  expect screen_after("dh").cells[..22] == screen_after("d").cells[..22]
  expect screen_after("dh").has_line("51 steps left") and screen_after("dhs") == screen_after("ds")
}

test "a hint stays until the next turn, take-back or restart" {
  expect hint_after("wh" + each("s", " ", "\r", "u", "r")) is none
  expect hint_after("wh" + each("w", "h", "?\r", "v")) == hint_after("wh")
  expect hint_after(waits(52) + "h" + each("u", "r")) is none
}

test "a key that does nothing says so beside the hint" {
  expect screen_after("whw").has_line("Bump! Hint: {hint_after("wh") else "none"}")
  expect screen_after("hu").has_line("There's nothing to take back. Hint: step right")
}

fn Player.follow_hints(edit self) -> Screen {
  while @app.job.status() is :carrying { _ = @press(@press("h").key_named("Hint:")) }
  @look()
}

test "from a lost house, taking back as told and following the hints wins with the last step" {
  var player = first_house()
  expect player.press(best_sofa + waits(43)).has_line("Out of steps")
  _ = player.press("h" + "u".repeat(25))
  card = player.follow_hints()
  expect card.has_line("Furnished!") and card.has_line("You used 52 of 52 steps.")
  expect card.has_line("★☆☆ One star") and card.has_line("Two stars need 43 steps or fewer.")
}

test "the hints on the screen furnish every house at par" {
  var player = Player.new(App.new(each(House.all), 1))
  _ = player.follow_hints()
  expect player.app.job.deliveries.map(done => done.steps)
    == player.app.job.errands.map(errand => errand.par)
}

test "a hint with tied moves names one of them, even at 30 by 8" {
  var player = Player.new(App.new(:courtyard, 1))
  expect player.press("sxxddddz sz\r").has_line("51 steps left")
  _ = player.press("wdddddh")
  words = player.look_at(each((80, 24), (40, 12), (30, 8))).words()
  expect ["step left", "wait", "set it down"].any(
    name => words.contains("Hint: {name}, 6 steps to go")
  )
}

test "from 30 by 8 up, the longest hints can be read whole" {
  pivot = Hint.play(:pivot(:counterclockwise), 25)
  (keys, hint, text) = each(
    ("u", pivot, "Hint: pivot counterclockwise (z), 25 steps to go"),
    (waits(52), Hint.take_back(100), "Hint: take back 100 turns"),
  )

  var player = first_house()
  _ = player.press(keys)
  player.app.hint = hint
  for columns in 30..=80 by 5 {
    for rows in 8..=24 by 2 {
      expect player.look_at((columns, rows)).words().contains(text)
    }
  }
}

test "v plays the house at par, a turn for each Space, and then returns to the card" {
  var player = first_house()
  card = player.press(waits(4) + best)
  expect player.press("uh") == card and card.has_line("You used 38 of 52 steps.")

  start = player.press("v")
  expect start.cells[..23] == screen_after("").cells[..23] and start.has_line("Only watching")
  for spaces in 1..=34 {
    screen = player.press(" ")
    expect screen.has_line("Only watching") and not screen.has_line("Furnished!")
    expect player.app.job.deliveries.size == [9, 18, 34].count(last => last <= spaces)
  }

  expect player.press(" ") == card
}

test "watching looks just like playing the moves that it names, in every house" {
  fresh = App.new(each(House.all), 7)
  var watcher = Player.new(fresh), player = Player.new(fresh)
  _ = watcher.press(waits(fresh.job.budget) + "v")
  for _ in 1..fresh.job.errands.sum(errand => errand.par) {
    shown = watcher.press(" ")
    expect shown.cells[..23] == player.press(shown.key_named("Only watching:")).cells[..23]
    expect watcher.see_answer().cells[..23] == player.see_answer().cells[..23]
  }

  expect watcher.press(" ").key_named("Only watching:") == "\r"
  expect watcher.app.job.status() == :furnished
}

test "while you watch, only Space, Escape and q work" {
  var player = first_house()
  shown = player.press(each(waits(52), best) + "v" + waits(each(0, 9, 34)))
  for key in ["w", "a", "s", "d", "\x1b[C", "z", "x", "\r", "u", "h", "v", "r", "n", "?"] {
    expect player.press(key) == shown
  }

  _ = player.press("q")
  expect player.has_quit()
}

test "Escape returns to the game as it was, with its hint and its turns to take back" {
  lost = best_sofa + waits(43) + "h"
  watched = lost + "v" + waits(each(0, 12, 34)) + "\x1b"
  then = each("", "u", "u".repeat(44))
  expect screen_after(watched + then) == screen_after(lost + then)
}

test "there's no watching before the house is won or lost" {
  expect screen_after("dv") == screen_after("d")
}

test "from 30 by 8 up, watching says so, names the move and shows its keys" {
  var player = first_house()
  _ = player.press(best + "v" + waits(16))
  for columns in 30..=80 by 5 {
    for rows in [8, 12, 24] {
      words = player.look_at((columns, rows)).words()
      expect words.contains("Only watching: pivot counterclockwise (z)")
      expect words.ends_with("space next esc back q quit")
    }
  }
}

// Returns the steps used, and what the card says about the stars.
fn rating_after(keys: Str) -> (Size, Text) {
  var player = first_house()
  lines = player.press(keys).lines()
  card = lines.filter_map(line => line.split_text("│").get(1).map(inside => copy inside.trim()))
  expect card.has("You used {player.app.job.steps_used} of 52 steps.")
  (player.app.job.steps_used, card.filter(line => line.contains(" star")).join(". "))
}

const three = "★★★ Three stars"
const two = "★★☆ Two stars. Three stars need 38 steps or fewer."
const two_with_help = "★★☆ Two stars. Three stars need 38 steps or fewer, and no help."
const one = "★☆☆ One star. Two stars need 43 steps or fewer."

test rating_after {
  best                                        => (34, three)
  waits(4) + best                             => (38, three)
  waits(5) + best                             => (39, two)
  waits(9) + best                             => (43, two)
  waits(10) + best                            => (44, one)
  "du".repeat(5) + best                       => (34, three)
  waits(52) + "u".repeat(52) + best           => (34, three)
  "dhu" + best                                => (34, two_with_help)
  "dhur" + best                               => (34, three)
  "h" + waits(9) + best                       => (43, two_with_help)
  "h" + waits(10) + best                      => (44, one)
  waits(52) + "h" + "u".repeat(52) + best     => (34, two_with_help)
  waits(52) + "v\x1b" + "u".repeat(52) + best => (34, two_with_help)
  waits(52) + "v\x1br" + best                 => (34, three)
  waits(4) + best + "uhv" + waits(35)         => (38, three)
  "h" + best + "v\x1b"                        => (34, two_with_help)
}

test "a new house starts clean" {
  var player = first_house()
  _ = player.press("h" + best + "n")
  expect player.press(winning_keys(player.app)).has_line(three)
}

test "a lost house has no stars" { expect rating_after(waits(52)) == (52, "") }

test "at 30 by 8, the card shows the stars and what the next one needs without scrolling" {
  var player = first_house()
  _ = player.press("h" + best)
  expect player.look_at((30, 8))
    .words()
    .contains("Three stars need 38 steps or fewer, and no help.")
  expect player.look_at((30, 8)).words().contains("★★☆")
}

fn Screen.shows_it_kept_in(self, guess: Room) -> Bool {
  @has_line("u_u")
    and @line(22) == "Your partner favors the {guess.title}, but holds still to keep it in here."
}

test "a shuffle inside the room doesn't get the sofa pushed back into the doorway" {
  var player = Player.new(App.new(:bungalow, 4))
  expect player.after("dsddddx ").has_line("47 steps left") and player.is_all_in(:dining_room)

  inside = player.app.job.carry.pose
  expect player.after("d").shows_it_kept_in(:nursery) and player.is_sure_of(:nursery)
  expect player.slide_from(inside) == Tile { x: 2, y: 0 }
  expect player.after("h").has_line("Hint: set it down, 1 step to go")
  expect player.after("\r").has_line("45 steps left") and player.app.outcome == :delivered
}

test "you can carry it out yourself, and then the partner helps, and u puts it back" {
  var player = Player.new(App.new(:bungalow, 4))
  held = player.after("dsddddx d")
  inside = player.app.job.carry.pose

  out = player.after("w")
  expect out.has_line("making for the nursery")
    and player.slide_from(inside) == Tile { x: 0, y: -4 }
  expect player.after("u") == held and held.shows_it_kept_in(:nursery)
}

test "the partner still shifts it within the room, and waiting doesn't get it out" {
  var player = Player.new(App.new(:bungalow, 4))
  expect player.after("dsddddxsax").has_line("pulls, making for the lounge")
  expect player.slide_from(player.app.job.carry.midway) == Tile { x: -2, y: 0 }
  expect player.is_all_in(:dining_room)

  inside = player.app.job.carry.pose
  for left in [44, 43] {
    screen = player.after(" ")
    expect screen.has_line("{left} steps left") and screen.shows_it_kept_in(:lounge)
    expect player.app.job.carry.pose == inside
  }

  expect player.after("\r").has_line("42 steps left") and player.app.outcome == :delivered
}

test "the partner holds still on the very move that brings the piano in" {
  var player = Player.new(App.new(:folly, 5))
  _ = player.after("awwwz  ")
  expect not player.is_all_in(:music_room)
  expect player.after("z").shows_it_kept_in(:office) and player.is_sure_of(:office)
  expect player.is_all_in(:music_room)
    and player.slide_from(player.app.job.carry.midway) == Tile { x: 0, y: 0 }
  expect player.after("\r").has_line("It's in!")
}

test "the partner passes up a push through the doorway for a move that keeps the piano in" {
  var player = Player.new(App.new(:folly, 2))
  _ = player.after("ddxdxddd")
  expect player.is_all_in(:workshop) and player.is_sure_of(:conservatory)

  inside = player.app.job.carry.pose
  _ = player.after(" ")
  expect player.slide_from(inside) == Tile { x: 0, y: 2 }
  expect player.after(" ").shows_it_kept_in(:conservatory)
  expect player.slide_from(inside) == Tile { x: 0, y: 2 }
  expect player.after("\r").has_line("It's in!")
}

// After these keys the partner is sure of the lounge, and each `a` leads away from its door.
const at_the_lounge = "dsdd a"

fn Screen.is_still_eyeing_the_lounge(self, steps_left: Int) -> Bool {
  @has_line("still eyeing the lounge") and @has_line("{steps_left} steps left")
}

fn Screen.has_given_up(self, steps_left: Int) -> Bool {
  @line(22) == "Your partner looks all around, and then at your feet."
    and @rooms_marked('∘', :bungalow).size == 6
    and @has_line("{steps_left} steps left")
}

test "on the third step away from their guess, the partner gives up and holds still" {
  var player = first_house()
  expect player.after(at_the_lounge).has_line("46 steps left") and player.is_sure_of(:lounge)
  expect player.after("aa").is_still_eyeing_the_lounge(44)

  before = player.app.job.carry.pose
  expect player.after("a").has_given_up(43) and player.slide_from(before) == Tile { x: -2, y: 0 }
  expect player.after(" ").has_given_up(42) and player.slide_from(before) == Tile { x: -2, y: 0 }
}

test "a take-back restores the count of steps away, and a bump or a hint leaves it alone" {
  var player = first_house()
  expect player.after(at_the_lounge + "aaa uu").is_still_eyeing_the_lounge(44)
  expect player.after("w").has_line("Bump!") and player.after("h").has_line("Hint: ")
  expect player.after("a").has_given_up(43)
}

test "a wait starts the count of steps away again" {
  var player = first_house()
  expect player.after(at_the_lounge + "aa ").has_line("making for the lounge")
  expect player.slide_from(player.app.job.carry.midway) == Tile { x: 2, y: 0 }
  expect player.after("aa").is_still_eyeing_the_lounge(41)
  expect player.after("a").has_given_up(40)
}

test "the partner doesn't ask you to turn a piece that only needs setting down" {
  var player = Player.new(App.new(:bungalow, 0))
  expect player.after("sddwxss ").shows_it_kept_in(:dining_room)
  expect player.after("\r").has_line("36 steps left") and player.app.outcome == :delivered

  var for_another_room = Player.new(App.new(:bungalow, 4))
  expect for_another_room.after("sddwxss ").shows_it_kept_in(:dining_room)
}

test "the help says why waiting won't get the sofa out of a wrong room, and a step starts it out" {
  var player = Player.new(App.new(:bungalow, 4))
  _ = player.after("sddwxs x")
  inside = player.app.job.carry.pose
  expect player.after(" ").has_line("46 steps left") and player.is_all_in(:lounge)
  expect player.app.job.carry.pose == inside

  _ = player.after("?")
  reason = "won't take a piece out of any room that it's all in, so you must start it out yourself"
  expect player.look_at((80, 24)).words().contains(reason)

  _ = player.after("?d")
  expect player.slide_from(inside) == Tile { x: 4, y: 0 }
}

test "the partner smiles when you win, with no ? and no room marked, and so ends the best play" {
  var player = first_house()
  card = player.press(best)
  expect card.has_line("You used 34 of 52 steps.") and card.has_line(three)

  won = player.look_at((120, 50)).words()
  _ = player.press("v" + waits(34))
  for words in [won, player.look_at((120, 50)).words(), player.look_at((80, 24)).words()] {
    (plan, some(_)) = words.cut_text("Your partner wipes their brow, and grins.")
      else panic("the caption doesn't say that they grin")
    expect plan.contains("^_^")
    expect not plan.chars.any(glyph => glyph is '?' | '∘' | '•')
  }
}
