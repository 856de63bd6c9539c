# The Silent Moving Partner

This is a terminal game about making yourself understood without words. You have one end of the
sofa, and only you know which room it goes in. Your computer partner has the other end, can't talk,
and guesses from how you move. Each of the five houses has to be furnished within a budget of steps.

## Your first delivery

Build the game, and start it in a color terminal of 80 by 24 or larger.

    stet build
    tmp/main --house 1 --seed 1

Press Enter to close the help. The header says that the sofa goes to the nursery. Press `d` and then
`s`, and your partner catches on and starts to pull. Press `d` six more times, and at 80 by 24 the
screen ends like this:

```
 ┃                                                           ╺━━━━━━━━━━━━━━━┫
 ┃ ·   ·   ·   ·   ·   ·   ·   ·   ·   ·   ·   ·   ·   ·   · ┊YOU▒ o ▒^_^  • ┃
 ┗━━━━━━━━━━━┳━━━━━━━━━━━━━━━╸┈┈┈╺━━━┳━━━━━━━━━━━╸┈┈┈┈┈┈┈╺━━━┓   ★ nurs♪ry   ┃
             ┃ ·   ·   ·   ·   ·   · ┃ ·   ·   ·   ·   ·   · ┃ •   •   •   • ┃
             ┃        lounge         ╹      dining room      ┃               ┃
             ┃ ·   ·   ·   ·   ·   · ┊ ·   ·   ·   ·   ·   · ┃ •   •   •   • ┃
             ┃                       ┊                       ┃               ┃
             ┃ ·   ·   ·   ·   ·   · ┊ ·   ·   ·   ·   ·   · ┃ •   •   •   • ┃
             ┗━━━━━━━━━━━━━━━━━━━━━━━━━━━━━━━━━━━━━━━━━━━━━━━┻━━━━━━━━━━━━━━━┛

                  Your partner pulls, making for the nursery.
wasd step  z x pivot  space wait  enter set down  u undo  h hint  ? help  q quit
```

Press Enter to set the sofa down. The caption says "It's in! You both go back for the corner desk.",
and you have 43 steps left. Press `q` to quit.

Both options can be left out. `--house` says which house to start at, and `--seed` gives you the same
rooms each time. Nothing is saved.

## How to play

Get all of the piece, and both of you, into the room with the ★, and set it down. Dotted lines are
doorways, which aren't part of a room. If the ★ is off screen, an arrow at the edge points to it.

| Key | What it does |
|-|-|
| arrows, or `w` `a` `s` `d` | Take a step. |
| `z`, `x` | Pivot on the `o`, counterclockwise or clockwise. |
| Space | Wait, and let your partner lead, even on a hunch. |
| Enter | Set the piece down. Anywhere but in its room, this just clears your partner's head. |
| `u` | Take back a turn, as far as the start of the house. |
| `h` | Get a hint: the best move and the steps to go, or how many turns to take back. |
| `v` | Once you've won or lost, watch the best play. Space shows a turn, and Escape goes back. |
| `r`, `?`, `q` | Restart the house, show the help, or quit. |

The tint on the rooms is what your partner believes. The rooms that they're torn between are marked
`∘`, and their guess is marked `•`. Once they're sure, they add a free move toward that room when
they can, right or wrong. A hall that leads everywhere tells them nothing, so a step toward your
room's side of the house often beats the shortest way.

To say no, move the piece away from their guess for three turns in a row. You may have to make room
for that first. If they haven't changed their mind by the third, they give up: they hold still, and
favor no room.

Once the piece and both of you are all the way in any room, your partner won't take any of that out,
even if you wait. They may shift it within the room, and if that can't get it nearer their guess,
they hold still (`u_u`). If it's the wrong room, start it out yourself, and they'll help again.

Each step, pivot, wait or set-down costs one step of the budget, which is the pieces' pars plus some
spare steps. You get three stars for using at most a quarter of the spare steps, two for at most
half, and otherwise one. Turns that you take back don't count. A hint, or watching after you run out
of steps, limits you to two stars until you restart.

## What's proved

`stet prove` proves these rules for every game, given a floor plan and the distances on it.

- **Your partner never peeks.** Play the same turns and take-backs in two games of a house, with
  different rooms for the pieces. Your partner believes and does the same in both, with the same
  face, sign and caption, until a piece is delivered in just one or one runs out of steps. A hint
  makes no difference.
- **Clear steps change their mind.** After three moves in a row that each lead nearer the kitchen,
  say, and farther from the study, the study isn't their guess. If the moves lead away from every
  other room, the kitchen is, though most rooms have no such moves. Where there's space for three
  clear steps away from their guess, they can't get in your way while they keep it.
- **They take no for an answer.** They never keep a guess through three turns in a row that take the
  piece farther from that room, as long as they have another room to consider.
- **They help toward their guess.** They only move the piece nearer to it, never by a pivot, and
  never in a turn when you moved away from it. In any other turn but a set-down, if they're sure, or
  have a guess and you wait, they make the step or swing that gets nearest without taking the piece
  out of a room, if any gets nearer.
- **Only you can take a piece out of a room.** If your move or wait leaves it all in one, it's still
  there after their move, and they aren't stuck, waiting for you to turn it.
- **Nothing clips a wall.** Every tile that the piece passes over or ends on is floor, and a move of
  yours is never stopped if they all are. When it turns, the middle of each of its tiles follows a
  true circle that never enters a wall. The tiles' corners don't count.
- **The count is fair.** A turn costs exactly one step, the budget is never overspent, and the last
  step can win. A piece counts just when it's set down inside its room. Budgets and stars follow
  the rules above, given the pars and whether you had help.
- **Each piece starts afresh.** It gets a room of its own, among those that your partner considers,
  and they start with no favorite. Waiting tells them nothing, and a set-down clears their head.
- **A turn taken back leaves no trace,** but for the messages on the screen. The turn that furnishes
  the house can't be taken back.
- **Hints and watching leave your game alone.** They change only the hint that's shown and whether
  you've had help, which no turn or take-back clears.
- **A turn's moves never crash or hang,** short of a plan so vast that its coordinates overflow. That
  isn't proved of the rest, such as setting up a house or finding a hint.

A few things are checked as the game runs. It stops if a piece doesn't fit at the entrance, could
get stranded, or can't be delivered, and the proofs rely on the first two checks. A hint only names
a move after checking that the way it found leaves every later piece its par.

## What's only tested

`stet test --scripts` tests the rest.

- The proofs start from things that are only tested: reading the drawings of the houses and the
  furniture, measuring how near a piece is to a room, and what each key and timer does.
- So is all that's drawn, including the ★ and its arrow, and that the piece's room makes no
  difference to how your partner and the tint look.
- Every piece can be delivered at par to every room that it can get, and watching shows that play.
  That no play is shorter is checked by brute force only in the first house.
- Following the hints furnishes the house, in just the steps that they give and with no more
  take-backs than it needs.
- From every position, you can get to a space for three clear steps, unless your partner gives up
  first, and walking straight to a room gets there even if they start out certain of another. Where
  shortest routes tie, one is tried.
- Your partner considers just the rooms that the piece can be carried into, which are always
  several. When they become sure, which swings they consider, how they settle ties, that they give up
  no sooner and then hold still, and which faces they show are only tested too.
- A move is never refused for a wall that the piece would miss if it turned by real angles.
- In each house, a detour to be understood beats every shortest route in at least 2 of 5 deliveries.

## Known limits

- A very short terminal may not show both ends of a long piece.
- A key pressed just after Escape may be lost with it. If so, press them again.
