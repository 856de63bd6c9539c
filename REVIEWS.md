# Reviews

## 2027-01-06, at 7f737e0

No bug was found. Below, `_` is Space, and games start with the help closed at 80 by 24.

### What I tried
- The six cases of "Once it's in, don't drag it back out", in the built program on a terminal.
- A separate model of the game, which turns pieces by real angles and searches breadth first. For
  all 113 pairs of a piece and a room, from the entrance and after 39 random plays each, it found
  the same fewest steps as the search behind pars and hints.
- 25 random games in the built program, five in each house, with bursts of steps, bumps, set-downs,
  take-backs, hints and the help. The piece and the steps left matched the model throughout.
  Following the hints then furnished every house, in just the steps that they gave.
- In the model, every position and guess in every house. No swing that the partner makes inside a
  room passes over a doorway, and it leaves out no swing that the walls allow.
- Taking back a delivery, watching after a win and after a loss and coming back, restarting, the
  largest seed, bad options, no terminal, and resizing during play from 1 by 1 to 400 by 120.

### For the owner to decide
Both are open questions in NOTES.md, and both can cost a player steps.

1. **The partner can ask you to turn a piece that only needs setting down.** With
   `--house 1 --seed 0`, `sddwxss_` has all of the sofa in the lounge, under the ★. The partner shows
   `>.<` and "can't get it nearer the dining room, and waits for you to turn it". Enter delivers it,
   so turning wastes a step. The ticket rules out those words when every move that gets nearer would
   take the piece out, but here no move gets nearer at all. That's so for about a third of the
   positions and guesses that leave the partner with no move to make in a room that it doesn't favor.
2. **The partner keeps a piece in a wrong room, even when its guess is right.** With
   `--house 1 --seed 4`, `sddwxs_x` has the sofa in the lounge, lined up with the door to the ★
   dining room. The partner "favors the dining room, but holds still to keep it in here". Each wait
   costs a step and moves nothing, though the in-game help says that waiting lets the partner lead,
   and doesn't mention this rule. The ticket only asks for it in the piece's own room, which the
   partner can't know without peeking.
