# Reviews

## 2027-01-06, at 7f737e0

No bug was found. Below, `_` is Space, and games start with the help closed at 80 by 24.

### What I tried
- The six cases of "Once it's in, don't drag it back out", in the built program on a terminal.
- A separate model of the game, which turns pieces by real angles and searches breadth first. For
  all 113 pairs of a piece and a room, from the entrance and after 39 random plays each, it found
  the same fewest steps as the search behind pars and hints.
- 25 random games in the built program, five in each house, with bursts of steps, bumps, set-downs,
  take-backs, hints and the help. The piece and the steps left matched the model throughout.
  Following the hints then furnished every house, in just the steps that they gave.
- In the model, every position and guess in every house. No swing that the partner makes inside a
  room passes over a doorway, and it leaves out no swing that the walls allow.
- Taking back a delivery, watching after a win and after a loss and coming back, restarting, the
  largest seed, bad options, no terminal, and resizing during play from 1 by 1 to 400 by 120.

### For the owner to decide
Both are open questions in NOTES.md, and both can cost a player steps.

1. **The partner can ask you to turn a piece that only needs setting down.** With
   `--house 1 --seed 0`, `sddwxss_` has all of the sofa in the lounge, under the ★. The partner shows
   `>.<` and "can't get it nearer the dining room, and waits for you to turn it". Enter delivers it,
   so turning wastes a step. The ticket rules out those words when every move that gets nearer would
   take the piece out, but here no move gets nearer at all. That's so for about a third of the
   positions and guesses that leave the partner with no move to make in a room that it doesn't favor.
2. **The partner keeps a piece in a wrong room, even when its guess is right.** With
   `--house 1 --seed 4`, `sddwxs_x` has the sofa in the lounge, lined up with the door to the ★
   dining room. The partner "favors the dining room, but holds still to keep it in here". Each wait
   costs a step and moves nothing, though the in-game help says that waiting lets the partner lead,
   and doesn't mention this rule. The ticket only asks for it in the piece's own room, which the
   partner can't know without peeking.

## 2027-01-06, at cac2f11

No bug was found. This second review looked where the one above didn't. `E` is Enter.

### What I tried
- The gap "where shortest routes tie, one is tried". I walked every shortest route to every room,
  from about 1,800 positions and beliefs for each of the 19 pieces. All of them arrive, and the
  partner never makes one more than 5 steps longer.
- The gap that clear steps have to be between the same two rooms. From 150,000 positions and beliefs
  for each piece, three moves that each lead away from the guess and toward any other room always
  ended that guess. Every caption that those states lead to fits 80 columns.
- About 60,000 pictures of the plan, for every piece and room, at 132 sizes from 30 columns up. None
  lost the `o`, or had both the ★ and the arrow. Each had one of those two, unless some of the piece
  was in its room.
- In the built program: the colors sent for 256, 16 and `NO_COLOR`; both codes for an arrow, the
  keypad's Enter, a paste and invalid bytes; Ctrl-Z and `fg`; closing the terminal; and scrolling the
  help and a card at 30 by 8. A burst of 1,000 moves and their take-backs took 0.6 s.

### For the owner to decide
None breaks a written rule. Only the first can cost a player steps.

1. **Steps away from the guess may not change it, if they lead toward no other room.** With
   `--house 1 --seed 1`, `dsdd_a` has the partner sure of the lounge, with the sofa lined up at its
   door. Seven `a` carry it to the far end of the hall, and the partner is "still eyeing the lounge".
   This falls under "clear steps may need room first", but a player may well take them for the spec's
   "clear steps the other way".
2. **The piece can cover the ★.** With `--house 1 --seed 4`, `dsddddx_aad` leaves no ★ and no arrow
   on the plan, just when the sofa can be set down. The header still names the room.
3. **Your own end can be out of sight in a short terminal.** At 30 by 8 with `--house 1 --seed 1`,
   `dsddddddEddwswdzwEsddddwwdz` has the carpet running up and down, with `YOU` below the view.
4. **Escape and a key within about 50 ms of it are both lost.** While watching after a win, Escape
   and `n` sent together do nothing. Fingers are rarely that quick, but a slow connection can join
   two keys. Pressing them again works.
5. **The partner looks puzzled when you win.** At 120 by 50 with `--house 1 --seed 1`,
   `dsddddddEddwswdzwEsddddwwdza_xaaaE` says that it "wipes their brow, and grins", while the plan
   shows it as `'_'` with a `?`, torn between five rooms.
