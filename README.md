# The Silent Moving Partner

A terminal game. You have one end of the sofa, and only you know which room it goes in. Your partner
has the other end, can't talk, and guesses from how you move.

    stet build
    tmp/main
    tmp/main --house 3 --seed 42    # start at house 3 of 5, with the same rooms each time

It's best at 80 by 24 or larger, and in color. Nothing is saved.

## How to play

```
 ┏━━━━━━━━━━━━━━━━━━━┻━━━━━━━━━━━╸       ┗━━━━━━━━━━━╸       ╹               ┃
 ┃ ·   ·   ·   ·   ·   ·   ·   ·   ·   ·   ·   ·   ·   ·   ·   ·   ·   ·   · ┃
 ┃                                                                           ┃
 ┃ ·   ·   ·   ·   ·   ·   ·   ·   ·   ·   ·   ·   ·   ·   ·   ·   ·   ·   · ┃
 ┃                                                         ♪ ╺━━━━━━━━━━━━━━━┫
 ┃ ·   ·   ·   ·   ·   ·   ·   ·   ·   ·   ·   ·  YOU▒▒o▒▒^_^  •   •   •   • ┃
 ┗━━━━━━━━━━━┳━━━━━━━━━━━━━━━╸   ╺━━━┳━━━━━━━━━━━╸       ╺━━━┓   ★ nursery   ┃
```

Get all of the piece, and both of you, into the room with the ★, and set it down. Each turn costs
one step of the house's budget.

| Key | What it does |
|-|-|
| arrows, or `w` `a` `s` `d` | step |
| `z`, `x` | pivot on the `o`, counterclockwise or clockwise |
| Space | wait, and let your partner lead |
| Enter | set it down |
| `r`, `?`, `q` | restart the house, help, quit |

The tint on the rooms is what your partner believes. The rooms that they're torn between are marked
`∘`, and their guess is marked `•`. Once they're sure, they add a move to each of yours for free,
right or wrong. A hall that leads everywhere tells them nothing, so a step toward your room's side
of the house often beats the shortest way.

## What's proved

- **The partner never peeks.** In two games that differ only in the rooms and the budget, the same
  turn leaves the partner believing and doing the same, unless it delivers the piece in just one
  (`partner_never_peeks` in src/job.stet).
- **Clear steps change its mind.** Whatever it believed, after three moves in a row that each lead
  nearer to one room and farther from another, the second room isn't its guess. If they lead away
  from all the other rooms, the first one is (src/persuasion.stet). It only ever moves toward its
  guess, and never in a turn when you moved away from that. Measuring "nearer" is only tested.
- **Nothing is left in a wall.** After your move and after the partner's, the piece and both
  carriers are on the floor. Which tiles a turning piece sweeps on the way is only tested.
- **The count is fair.** A turn costs exactly one step, the budget is never overspent, and a piece
  counts just when it's set down inside its room.

## What's only tested

- **Every piece can be delivered within the budget.** A budget is the best play that a search finds
  with the real partner, plus spare steps. The tests replay that for every piece and every room that
  it can get, in every house.
- From every position, walking straight to a room gets there, even if the partner starts out
  certain of another.
- A move is stopped by just the tiles that it touches when it's played slowly with real angles.
- In each house, a detour to be understood beats every shortest route in at least 2 of 5 deliveries.
- The screen and the keys.
