// The stars that the card gives, in the first house with seed 1.
import ./player { best, first_house, waits, winning_keys }

// Returns the steps used, and what the card says about the stars.
fn rating_after(keys: Str) -> (Size, Text) {
  var player = first_house()
  lines = player.press(keys).lines()
  card = lines.filter_map(line => line.split_text("│").get(1).map(inside => copy inside.trim()))
  expect card.has("You used {player.app.job.steps_used} of 52 steps.")
  (player.app.job.steps_used, card.filter(line => line.contains(" star")).join(". "))
}

const three = "★★★ Three stars"
const two = "★★☆ Two stars. Three stars need 38 steps or fewer."
const two_with_help = "★★☆ Two stars. Three stars need 38 steps or fewer, and no help."
const one = "★☆☆ One star. Two stars need 43 steps or fewer."

test rating_after {
  best                                        => (34, three)
  waits(4) + best                             => (38, three)
  waits(5) + best                             => (39, two)
  waits(9) + best                             => (43, two)
  waits(10) + best                            => (44, one)
  "du".repeat(5) + best                       => (34, three)
  waits(52) + "u".repeat(52) + best           => (34, three)
  "dhu" + best                                => (34, two_with_help)
  "dhur" + best                               => (34, three)
  "h" + waits(9) + best                       => (43, two_with_help)
  "h" + waits(10) + best                      => (44, one)
  waits(52) + "h" + "u".repeat(52) + best     => (34, two_with_help)
  waits(52) + "v\x1b" + "u".repeat(52) + best => (34, two_with_help)
  waits(52) + "v\x1br" + best                 => (34, three)
  waits(4) + best + "uhv" + waits(35)         => (38, three)
  "h" + best + "v\x1b"                        => (34, two_with_help)
}

test "a new house starts clean" {
  var player = first_house()
  _ = player.press("h" + best + "n")
  expect player.press(winning_keys(player.app)).has_line(three)
}

test "a lost house has no stars" { expect rating_after(waits(52)) == (52, "") }

test "at 30 by 8, the card shows the stars and what the next one needs without scrolling" {
  var player = first_house()
  _ = player.press("h" + best)
  expect player.look_at((30, 8))
    .words()
    .contains("Three stars need 38 steps or fewer, and no help.")
  expect player.look_at((30, 8)).words().contains("★★☆")
}
