import ./app { App }
import ./carry { Action }
import ./fixtures { carried, chart_of, each_chart }
import ./houses { House }
import ./plan { Room }
import ./player { Player, screen_after }
import ./solver

const east = Action.step(:east)
const north = Action.step(:north)
const south = Action.step(:south)

// Returns the manner after the last of these actions, with the house's first piece.
fn manner_after(actions: [Action], beat: Size = 0, house: House = :bungalow) -> Manner {
  var carry = Carry.new(chart_of(house, house.pieces[0]))
  var former_guess: Size? = none
  for action in actions {
    former_guess = carry.belief.opinion().guess()
    carry = carry.after(action) else continue
  }

  manner_of(carry, former_guess, beat)
}

test "a partner that's torn keeps looking about" {
  expect manner_after([]).caption == "looks all around, and then at your feet"
  expect Set.of([0, 1, 2, 3, 4, 5].map(beat => manner_after([], beat).face)).size > 1
}

test "it's seen to pull, to back through a doorway and to arrive" {
  expect manner_after([south]).caption == "pulls, making for the nursery"
  expect manner_after([south] + List.filled(5, east) + [:wait]).caption
    == "backs through the doorway, making for the nursery"
  expect manner_after([south] + List.filled(20, Action.wait)).sign == "↓"
}

test "it wavers when you step the other way" {
  expect manner_after([south, east, east, east, north]).caption
    == "raises an eyebrow at the study, and holds still"
}

test "it shows when it has just caught on, or changed its mind" {
  expect manner_after([south]).sign == "!" and manner_after([south, east]).sign == "♪"

  carry = carried(chart_of(:bungalow, :sofa), [south])
  expect manner_of(carry, 0, 0).caption == "blinks, and pulls, making for the nursery"
}

test "a face is three cells wide, and a caption fits 80 columns" (
  house: House,
  actions: List<Action>,
  beat: u8,
) {
  manner = manner_after(actions, Size(beat), house)
  expect manner.face.char_count() == 3 and "Your partner {manner.caption}.".char_count() <= 80
}

test "a change of mind that leaves it stuck still fits 80 columns" {
  west = Action.step(:west)
  manner =
    manner_after([south, east, east, east, east, north, east, east, east, west, north, west, east])
  expect manner.sign == "!" and manner.caption.starts_with("can't get it nearer")
}

test "on the way to any room, it only names rooms that it favors, and only shows doubt if unsure" {
  chart = each_chart()
  for route in chart.routes {
    var carry = Carry.new(chart)
    for action in solver.best_play(chart, route.room) else panic("there's no way") {
      former_guess = carry.belief.opinion().guess()
      carry = carry.after(action) else panic("{action} was blocked")
      manner = manner_of(carry, former_guess, 0)
      for room in Room.all.filter(room => manner.caption.contains("the {room.title}")) {
        index = chart.routes.find_where(other => other.room == room)
        expect index is some(found) and carry.belief.doubts[found] == 0
      }

      expect (manner.sign == "?") == (carry.reaction is :unsure)
      expect "Your partner {manner.caption}.".char_count() <= 80
    }
  }
}

test glance {
  Tile { x: 9, y: 1 }  => ">_>"
  Tile { x: -9, y: 1 } => "<_<"
  Tile { x: 1, y: 9 }  => "._."
  Tile { x: 1, y: -9 } => "'_'"
}

test "a partner that's torn looks toward its favorites" {
  // From the entrance, every room is to the east.
  faces = [0, 1, 2, 3, 4, 5].map(beat => manner_after([], beat).face)
  expect faces.has(">_>") and not faces.has("<_<")
}

// The partner's manner on the screen, in the first house

test "a partner that's torn names two rooms, or frowns at more, and just those are marked" {
  (key, caption, rooms) = each(
    ("w", "glances from the kitchen to the study and back", "kitchen, study"),
    (
      "x",
      "frowns at one door after another, and holds still",
      "dining room, kitchen, lounge, study",
    ),
  )

  screen = screen_after(key)
  expect screen.line(22) == "Your partner {caption}." and screen.has_line("51 steps left")
  expect screen.rooms_marked('∘', :bungalow).map(room => room.title).join(", ") == rooms
}

test "it lights up when a step away from a room makes that its guess" {
  screen = screen_after("sddwa")
  expect screen.line(22) == "Your partner lights up, and nods at the kitchen."
  expect screen.has_line("O_O") and screen.find('!') is not none
  expect screen.rooms_marked('•', :bungalow) == [:kitchen] and screen.has_line("47 steps left")
}

fn caption_after(seed: u64, keys: Str) -> Text {
  var player = Player.new(App.new(:bungalow, seed))
  player.after(keys).line(22)
}

test caption_after {
  1, "dsdd a"     => "Your partner blinks, and swings wide, making for the lounge."
  1, "dsdd aaa "  => "Your partner shuffles sideways, making for the lounge."
  4, "sddwxs x d" => "Your partner pushes, making for the dining room."
}
