// The partner takes none of a piece out of a room that it's all in, whichever room they guess.
import ./app { App }
import ./chart { Chart, Route }
import ./fixtures { each_chart }
import ./geometry { Tile }
import ./motion { Pose }
import ./partner { Reaction }
import ./plan { Room }
import ./player { Player, Screen, first_house }

// A slow model of a partner that's free to act, and is making for a room that the piece isn't in.
fn modeled_help(chart: Chart, route: Route, pose: Pose) -> (Reaction, Pose) {
  ends = motion.partner_moves.filter_map(move => chart.moved(pose, move).map(end => (move, end)))
  var nearer = ends.filter(((_, end)) => route.distance(end) < route.distance(pose))
  rooms = Room.all.filter(room => chart.is_inside(pose, room))
  if nearer.is_empty() and rooms.is_empty() { return (:stuck, pose) }

  for room in rooms { nearer.retain(((_, end)) => chart.is_inside(end, room)) }

  (move, end) =
    nearer.sorted_by(((_, end)) => route.distance(end)).first() else return (:kept_in, pose)
  (:helped(move), end)
}

test "from anywhere, it makes the best move that takes nothing out of a room, or holds still" {
  chart = each_chart()
  for guess, route in chart.routes {
    for pose in chart.poses.filter(pose => not chart.is_inside(pose, route.room)) {
      expected = modeled_help(chart, route, pose)
      expect partner.react(chart, :sure(guess), pose, pose) == expected
      expect partner.react(chart, :hunch(guess), pose, pose) == expected

      for before in motion.your_moves.filter_map(move => chart.moved(pose, move)) {
        if route.distance(before) < route.distance(pose) { continue }
        expect partner.react(chart, :sure(guess), before, pose) == expected
      }
    }
  }
}

fn Screen.shows_it_kept_in(self, guess: Room) -> Bool {
  @has_line("u_u")
    and @line(22) == "Your partner favors the {guess.title}, but holds still to keep it in here."
}

test "a shuffle inside the room doesn't get the sofa pushed back into the doorway" {
  var player = Player.new(App.new(:bungalow, 4))
  expect player.after("dsddddx ").has_line("47 steps left") and player.is_all_in(:dining_room)

  inside = player.app.job.carry.pose
  expect player.after("d").shows_it_kept_in(:nursery) and player.is_sure_of(:nursery)
  expect player.slide_from(inside) == Tile { x: 2, y: 0 }
  expect player.after("h").has_line("Hint: set it down, 1 step to go")
  expect player.after("\r").has_line("45 steps left") and player.app.effect == :delivered
}

test "you can carry it out yourself, and then the partner helps, and u puts it back" {
  var player = Player.new(App.new(:bungalow, 4))
  held = player.after("dsddddx d")
  inside = player.app.job.carry.pose

  out = player.after("w")
  expect out.has_line("making for the nursery")
    and player.slide_from(inside) == Tile { x: 0, y: -4 }
  expect player.after("u") == held and held.shows_it_kept_in(:nursery)
}

test "the partner still shifts it within the room, and waiting doesn't get it out" {
  var player = Player.new(App.new(:bungalow, 4))
  expect player.after("dsddddxsax").has_line("pulls, making for the lounge")
  expect player.slide_from(player.app.job.carry.midway) == Tile { x: -2, y: 0 }
  expect player.is_all_in(:dining_room)

  inside = player.app.job.carry.pose
  for left in [44, 43] {
    screen = player.after(" ")
    expect screen.has_line("{left} steps left") and screen.shows_it_kept_in(:lounge)
    expect player.app.job.carry.pose == inside
  }

  expect player.after("\r").has_line("42 steps left") and player.app.effect == :delivered
}

test "the partner holds still on the very move that brings the piano in" {
  var player = Player.new(App.new(:folly, 5))
  _ = player.after("awwwz  ")
  expect not player.is_all_in(:music_room)
  expect player.after("z").shows_it_kept_in(:office) and player.is_sure_of(:office)
  expect player.is_all_in(:music_room)
    and player.slide_from(player.app.job.carry.midway) == Tile { x: 0, y: 0 }
  expect player.after("\r").has_line("It's in!")
}

test "the partner passes up a push through the doorway for a move that keeps the piano in" {
  var player = Player.new(App.new(:folly, 2))
  _ = player.after("ddxdxddd")
  expect player.is_all_in(:workshop) and player.is_sure_of(:conservatory)

  inside = player.app.job.carry.pose
  _ = player.after(" ")
  expect player.slide_from(inside) == Tile { x: 0, y: 2 }
  expect player.after(" ").shows_it_kept_in(:conservatory)
  expect player.slide_from(inside) == Tile { x: 0, y: 2 }
  expect player.after("\r").has_line("It's in!")
}

test "the partner doesn't ask you to turn a piece that only needs setting down" {
  var player = Player.new(App.new(:bungalow, 0))
  expect player.after("sddwxss ").shows_it_kept_in(:dining_room)
  expect player.after("\r").has_line("36 steps left") and player.app.effect == :delivered

  var for_another_room = Player.new(App.new(:bungalow, 4))
  expect for_another_room.after("sddwxss ").shows_it_kept_in(:dining_room)
}

test "waiting won't get the sofa out of a wrong room, and a step starts it out" {
  var player = Player.new(App.new(:bungalow, 4))
  _ = player.after("sddwxs x")
  inside = player.app.job.carry.pose
  expect player.after(" ").has_line("46 steps left") and player.is_all_in(:lounge)
  expect player.app.job.carry.pose == inside

  _ = player.after("d")
  expect player.slide_from(inside) == Tile { x: 4, y: 0 }
}

test "the partner has a face of their own for it, even when they've just changed their mind" {
  var player = first_house()
  _ = player.press("dsddddx d")
  manner = player.app.partner_manner()
  expect manner.face == "u_u" and manner.sign == "!"
  expect manner.caption == "favors the nursery, but holds still to keep it in here"
}
