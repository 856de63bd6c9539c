// The partner's wordless ways of showing what it thinks. Like the partner, these know no
// destination.
import ./carry { Carry }
import ./geometry { Direction, Tile }
import ./motion { Move }

// `face` is three cells wide, `sign` floats beside it, and `caption` says what you see it do.
// While it `is_guessing`, the rooms' tints and marks show what it believes.
pub data Manner { face: Text, sign: Text = "", caption: Text, is_guessing: Bool = true }

// With the last piece in, it has nothing left to wonder about.
pub const finished = Manner {
  face: "^_^",
  caption: "wipes their brow, and grins",
  is_guessing: false,
}

// `former_guess` is the room that it guessed before this turn. `beat` counts up as time passes.
pub fn manner_of(carry: Carry, former_guess: Size?, beat: Size) -> Manner {
  guess = carry.belief.opinion().guess() else return torn(carry, beat)
  room = carry.chart.routes[guess].room.title
  manner = match carry.reaction {
    :unsure => Manner {
      face: "o_O",
      sign: "?",
      caption: "raises an eyebrow at the {room}, and holds still",
    }
    :yielded => Manner { face: "-_-", caption: "goes along with you, still eyeing the {room}" }
    :arrived => Manner {
      face: "^o^",
      sign: "↓",
      caption: "bends at the knees, ready to set it down here",
    }
    :stuck => Manner {
      face: ">.<",
      sign: "…",
      caption: "can't get it nearer the {room}, and waits for you to turn it",
    }
    :kept_in => Manner {
      face: "u_u",
      caption: "favors the {room}, but holds still to keep it in here",
    }
    :helped(move) => Manner {
      face: "^_^",
      sign: "♪",
      caption: "{deed(carry, move)}, making for the {room}",
    }
  }

  if former_guess == guess or carry.reaction is :unsure { return manner }
  if carry.reaction is :yielded {
    return Manner { face: "O_O", sign: "!", caption: "lights up, and nods at the {room}" }
  }

  if former_guess is none or carry.reaction is not :helped(_) {
    return Manner { ..manner, sign: "!" }
  }

  Manner { face: "O_O", sign: "!", caption: "blinks, and {manner.caption}" }
}

// It looks toward each of its favorite rooms in turn.
fn torn(carry: Carry, beat: Size) -> Manner {
  rooms = carry.belief.favorites().map(index => carry.chart.routes[index].room)
  middle = carry.chart.plan.middle_of(rooms[beat % rooms.size])
  caption = match rooms[..] {
    [first, second] => "glances from the {first.title} to the {second.title} and back"
    _ if rooms.size == carry.chart.routes.size => "looks all around, and then at your feet"
    else => "frowns at one door after another, and holds still"
  }

  Manner { face: glance(middle.minus(partner_tile(carry))), sign: "?", caption }
}

fn partner_tile(carry: Carry) -> Tile { carry.pose.place(carry.chart.shape.partner_end) }

fn glance(toward: Tile) -> Str {
  if toward.x.abs() > 2 * toward.y.abs() {
    return if toward.x > 0 { ">_>" } else { "<_<" }
  }

  if toward.y > 0 { "._." } else { "'_'" }
}

fn deed(carry: Carry, move: Move) -> Str {
  :step(direction) = move else return "swings wide"
  shape = carry.chart.shape
  away_from_you = partner_tile(carry).minus(carry.pose.place(shape.your_end)).dot(direction.offset)
  is_through_door = carry.chart.plan.ground(partner_tile(carry).minus(direction.offset)) is :doorway
  if away_from_you < 0 { return "pushes" }
  if away_from_you == 0 { return "shuffles sideways" }
  if is_through_door { "backs through the doorway" } else { "pulls" }
}
