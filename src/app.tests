// These tests press keys, mostly in the first house with seed 1, and read the screen back.
import ./plan { Room }
import ./player { Player, Screen, best, first_house, waits }

fn Screen.shows_it_kept_in(self, guess: Room) -> Bool {
  @has_line("u_u")
    and @line(22) == "Your partner favors the {guess.title}, but holds still to keep it in here."
}

test "a shuffle inside the room doesn't get the sofa pushed back into the doorway" {
  var player = Player.new(App.new(:bungalow, 4))
  expect player.after("dsddddx ").has_line("47 steps left") and player.is_all_in(:dining_room)

  inside = player.app.job.carry.pose
  expect player.after("d").shows_it_kept_in(:nursery) and player.is_sure_of(:nursery)
  expect player.slide_from(inside) == Tile { x: 2, y: 0 }
  expect player.after("h").has_line("Hint: set it down, 1 step to go")
  expect player.after("\r").has_line("45 steps left") and player.app.outcome == :delivered
}

test "you can carry it out yourself, and then the partner helps, and u puts it back" {
  var player = Player.new(App.new(:bungalow, 4))
  held = player.after("dsddddx d")
  inside = player.app.job.carry.pose

  out = player.after("w")
  expect out.has_line("making for the nursery")
    and player.slide_from(inside) == Tile { x: 0, y: -4 }
  expect player.after("u") == held and held.shows_it_kept_in(:nursery)
}

test "the partner still shifts it within the room, and waiting doesn't get it out" {
  var player = Player.new(App.new(:bungalow, 4))
  expect player.after("dsddddxsax").has_line("pulls, making for the lounge")
  expect player.slide_from(player.app.job.carry.midway) == Tile { x: -2, y: 0 }
  expect player.is_all_in(:dining_room)

  inside = player.app.job.carry.pose
  for left in [44, 43] {
    screen = player.after(" ")
    expect screen.has_line("{left} steps left") and screen.shows_it_kept_in(:lounge)
    expect player.app.job.carry.pose == inside
  }

  expect player.after("\r").has_line("42 steps left") and player.app.outcome == :delivered
}

test "the partner holds still on the very move that brings the piano in" {
  var player = Player.new(App.new(:folly, 5))
  _ = player.after("awwwz  ")
  expect not player.is_all_in(:music_room)
  expect player.after("z").shows_it_kept_in(:office) and player.is_sure_of(:office)
  expect player.is_all_in(:music_room)
    and player.slide_from(player.app.job.carry.midway) == Tile { x: 0, y: 0 }
  expect player.after("\r").has_line("It's in!")
}

test "the partner passes up a push through the doorway for a move that keeps the piano in" {
  var player = Player.new(App.new(:folly, 2))
  _ = player.after("ddxdxddd")
  expect player.is_all_in(:workshop) and player.is_sure_of(:conservatory)

  inside = player.app.job.carry.pose
  _ = player.after(" ")
  expect player.slide_from(inside) == Tile { x: 0, y: 2 }
  expect player.after(" ").shows_it_kept_in(:conservatory)
  expect player.slide_from(inside) == Tile { x: 0, y: 2 }
  expect player.after("\r").has_line("It's in!")
}

// After these keys the partner is sure of the lounge, and each `a` leads away from its door.
const at_the_lounge = "dsdd a"

fn Screen.is_still_eyeing_the_lounge(self, steps_left: Int) -> Bool {
  @has_line("still eyeing the lounge") and @has_line("{steps_left} steps left")
}

fn Screen.has_given_up(self, steps_left: Int) -> Bool {
  @line(22) == "Your partner looks all around, and then at your feet."
    and @rooms_marked('∘', :bungalow).size == 6
    and @has_line("{steps_left} steps left")
}

test "on the third step away from their guess, the partner gives up and holds still" {
  var player = first_house()
  expect player.after(at_the_lounge).has_line("46 steps left") and player.is_sure_of(:lounge)
  expect player.after("aa").is_still_eyeing_the_lounge(44)

  before = player.app.job.carry.pose
  expect player.after("a").has_given_up(43) and player.slide_from(before) == Tile { x: -2, y: 0 }
  expect player.after(" ").has_given_up(42) and player.slide_from(before) == Tile { x: -2, y: 0 }
}

test "a take-back restores the count of steps away, and a bump or a hint leaves it alone" {
  var player = first_house()
  expect player.after(at_the_lounge + "aaa uu").is_still_eyeing_the_lounge(44)
  expect player.after("w").has_line("Bump!") and player.after("h").has_line("Hint: ")
  expect player.after("a").has_given_up(43)
}

test "a wait starts the count of steps away again" {
  var player = first_house()
  expect player.after(at_the_lounge + "aa ").has_line("making for the lounge")
  expect player.slide_from(player.app.job.carry.midway) == Tile { x: 2, y: 0 }
  expect player.after("aa").is_still_eyeing_the_lounge(41)
  expect player.after("a").has_given_up(40)
}

test "the partner doesn't ask you to turn a piece that only needs setting down" {
  var player = Player.new(App.new(:bungalow, 0))
  expect player.after("sddwxss ").shows_it_kept_in(:dining_room)
  expect player.after("\r").has_line("36 steps left") and player.app.outcome == :delivered

  var for_another_room = Player.new(App.new(:bungalow, 4))
  expect for_another_room.after("sddwxss ").shows_it_kept_in(:dining_room)
}

test "the help says why waiting won't get the sofa out of a wrong room, and a step starts it out" {
  var player = Player.new(App.new(:bungalow, 4))
  _ = player.after("sddwxs x")
  inside = player.app.job.carry.pose
  expect player.after(" ").has_line("46 steps left") and player.is_all_in(:lounge)
  expect player.app.job.carry.pose == inside

  _ = player.after("?")
  reason = "won't take a piece out of any room that it's all in, so you must start it out yourself"
  expect player.look_at((80, 24)).words().contains(reason)

  _ = player.after("?d")
  expect player.slide_from(inside) == Tile { x: 4, y: 0 }
}

test "the partner smiles when you win, with no ? and no room marked, and so ends the best play" {
  var player = first_house()
  card = player.press(best)
  expect card.has_line("You used 34 of 52 steps.") and card.has_line("★★★ Three stars")

  won = player.look_at((120, 50)).words()
  _ = player.press("v" + waits(34))
  for words in [won, player.look_at((120, 50)).words(), player.look_at((80, 24)).words()] {
    (plan, some(_)) = words.cut_text("Your partner wipes their brow, and grins.")
      else panic("the caption doesn't say that they grin")
    expect plan.contains("^_^")
    expect not plan.chars.any(glyph => glyph is '?' | '∘' | '•')
  }
}
