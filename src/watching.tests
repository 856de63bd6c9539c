// Watching the best play from a result card. Most of these tests play the first house, with seed 1.
import ./app { App }
import ./houses { House }
import ./player { Player, best, best_sofa, first_house, screen_after, waits }

test "v plays the house at par, a turn for each Space, and then returns to the card" {
  var player = first_house()
  card = player.press(waits(4) + best)
  expect player.press("uh") == card and card.has_line("You used 38 of 52 steps.")

  start = player.press("v")
  expect start.cells[..23] == screen_after("").cells[..23] and start.has_line("Only watching")
  for spaces in 1..=34 {
    screen = player.press(" ")
    expect screen.has_line("Only watching") and not screen.has_line("Furnished!")
    expect player.app.job.deliveries.size == [9, 18, 34].count(last => last <= spaces)
  }

  expect player.press(" ") == card
}

test "watching looks just like playing the moves that it names, in every house" {
  fresh = App.new(each(House.all), 7)
  var watcher = Player.new(fresh), player = Player.new(fresh)
  _ = watcher.press(waits(fresh.job.budget) + "v")
  for _ in 1..fresh.job.errands.sum(errand => errand.par) {
    shown = watcher.press(" ")
    expect shown.cells[..23] == player.press(shown.key_named("Only watching:")).cells[..23]
    expect watcher.see_answer().cells[..23] == player.see_answer().cells[..23]
  }

  expect watcher.press(" ").key_named("Only watching:") == "\r"
  expect watcher.app.job.status() == :furnished
}

test "while you watch, only Space, Escape and q work" {
  var player = first_house()
  shown = player.press(each(waits(52), best) + "v" + waits(each(0, 9, 34)))
  for key in ["w", "a", "s", "d", "\x1b[C", "z", "x", "\r", "u", "h", "v", "r", "n", "?"] {
    expect player.press(key) == shown
  }

  _ = player.press("q")
  expect player.has_quit()
}

test "Escape returns to the game as it was, with its hint and its turns to take back" {
  lost = best_sofa + waits(43) + "h"
  watched = lost + "v" + waits(each(0, 12, 34)) + "\x1b"
  then = each("", "u", "u".repeat(44))
  expect screen_after(watched + then) == screen_after(lost + then)
}

test "there's no watching before the house is won or lost" {
  expect screen_after("dv") == screen_after("d")
}

test "from 30 by 8 up, watching says so, names the move and shows its keys" {
  var player = first_house()
  _ = player.press(best + "v" + waits(16))
  for columns in 30..=80 by 5 {
    for rows in [8, 12, 24] {
      words = player.look_at((columns, rows)).words()
      expect words.contains("Only watching: pivot counterclockwise (z)")
      expect words.ends_with("space next esc back q quit")
    }
  }
}
