// Going from house to house: restarting, moving on, and starting a new game.
import ./plan { Room }
import ./player { Player, first_house, folly_win, screen_after, waits, winning_keys }

fn rooms_of(app: App) -> List<Room> { app.job.errands.map(errand => errand.room) }

test "another seed is another game" {
  expect rooms_of(App.new(:folly, 1)) != rooms_of(App.new(:folly, 2))
}

test "a restart keeps the house and its rooms, during play or after it" {
  fresh = App.new(:cottage, 7)
  var player = Player.new(fresh)
  _ = player.press(each("dd", waits(200), winning_keys(fresh)) + "r")
  expect player.app.house == :cottage and rooms_of(player.app) == rooms_of(fresh)
  expect player.app.job.steps_used == 0 and player.app.job.budget == fresh.job.budget
}

test "running out of steps offers the same house again, and not the next" {
  dawdling = waits(100)
  expect screen_after(dawdling + "n").has_line("Out of steps")
  expect screen_after(dawdling + "r") == screen_after("")
}

test "the next house keeps the seed, and can't be reached early" {
  var player = Player.new(App.new(:cottage, 7))
  _ = player.press("n")
  expect player.app.house == :cottage
  _ = player.press(winning_keys(player.app) + "n")
  expect player.app.house == :railway_flat and player.app.seed == 7
}

test "all the houses can be played through, and then a new game starts" {
  var player = first_house()
  for house in House.all {
    expect player.app.house == house
    expect player.press(winning_keys(player.app)).text().lower_ascii().contains("furnished!")
    _ = player.press("n")
  }

  expect player.app.house == :bungalow and player.app.seed == 2 and player.app.job.steps_used == 0
}

test "the last house has its own card, and n then starts the first with the next seed" {
  var player = Player.new(App.new(:folly, 1))
  card = player.after(folly_win)
  expect card.has_line("That's the last house furnished!") and card.has_line("★★★ Three stars")
  expect card.has_line("You used 54 of 64 steps.")

  top = player.after("n").line(0)
  expect top.starts_with("The Bungalow 1/3 sofa → ★ bedroom") and top.ends_with(" 56 steps left")
}
