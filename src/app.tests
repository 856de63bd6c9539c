// These tests press keys, mostly in the first house with seed 1, and read the screen back.
import ./player { best, first_house, waits }

test "the partner smiles when you win, with no ? and no room marked, and so ends the best play" {
  var player = first_house()
  card = player.press(best)
  expect card.has_line("You used 34 of 52 steps.") and card.has_line("★★★ Three stars")

  won = player.look_at((120, 50)).words()
  _ = player.press("v" + waits(34))
  for words in [won, player.look_at((120, 50)).words(), player.look_at((80, 24)).words()] {
    (plan, some(_)) = words.cut_text("Your partner wipes their brow, and grins.")
      else panic("the caption doesn't say that they grin")
    expect plan.contains("^_^")
    expect not plan.chars.any(glyph => glyph is '?' | '∘' | '•')
  }
}
