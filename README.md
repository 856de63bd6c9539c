# The Silent Moving Partner

A terminal game. You have one end of the sofa, and only you know which room it goes in. Your partner
has the other end, can't talk, and guesses from how you move.

    stet build
    tmp/main
    tmp/main --house 3 --seed 42    # start at house 3 of 5, with the same rooms each time

It's best at 80 by 24 or larger, and in color. Nothing is saved.

- A very short terminal may not show both ends of a long piece.
- A key pressed just after Escape may be lost with it. If so, press them again.

## How to play

```
 ┏━━━━━━━━━━━━━━━━━━━┻━━━━━━━━━━━╸┈┈┈┈┈┈┈┗━━━━━━━━━━━╸┈┈┈┈┈┈┈╹               ┃
 ┃ ·   ·   ·   ·   ·   ·   ·   ·   ·   ·   ·   ·   ·   ·   · ┊ ·   ·   ·   · ┃
 ┃                                                           ┊               ┃
 ┃ ·   ·   ·   ·   ·   ·   ·   ·   ·   ·   ·   ·   ·   ·   · ┊ ·   ·   ·   · ┃
 ┃                                                         ♪ ╺━━━━━━━━━━━━━━━┫
 ┃ ·   ·   ·   ·   ·   ·   ·   ·   ·   ·   ·   ·  YOU▒ o ▒^_^┊ •   •   •   • ┃
 ┗━━━━━━━━━━━┳━━━━━━━━━━━━━━━╸┈┈┈╺━━━┳━━━━━━━━━━━╸┈┈┈┈┈┈┈╺━━━┓   ★ nursery   ┃
```

Get all of the piece, and both of you, into the room with the ★, and set it down. Each turn costs
one step of the house's budget.

| Key | What it does |
|-|-|
| arrows, or `w` `a` `s` `d` | step |
| `z`, `x` | pivot on the `o`, counterclockwise or clockwise |
| Space | wait, and let your partner lead, but not out of a room that the piece is all in |
| Enter | set it down |
| `u` | take back a turn, as far as the start of the house |
| `h` | hint: the best move and the steps to go, or how many turns to take back |
| `v` | on a result card, watch the best play: Space for each turn, Escape to go back |
| `r`, `?`, `q` | restart the house, help, quit |

The tint on the rooms is what your partner believes. The rooms that they're torn between are marked
`∘`, and their guess is marked `•`. Once they're sure, they add a free move toward that room when
they can, right or wrong. A hall that leads everywhere tells them nothing, so a step toward your
room's side of the house often beats the shortest way. Dotted lines are doorways, and if the ★ is off
screen, an arrow at the edge points to it. If you'd cover the ★, it moves aside.

To say no, move the piece away from their guess for three turns in a row. If they haven't changed
their mind by the third, they give up: they hold still, and favor no room.

Once the piece and both of you are all the way in a room, your partner won't take any of that out,
even into a doorway. They may shift it within the room, and if that can't get it any nearer their
guess, they hold still (`u_u`). They don't know which room is the right one, so they do this in
every room. You can carry it out yourself, and they help again once any of it is in a doorway or the
hall. You still have to set it down.

A budget is the pieces' pars plus some spare steps. You get three stars for using at most a quarter
of the spare steps, two for at most half, and otherwise one. Turns that you take back don't count.
A hint, or watching after you run out of steps, limits you to two stars until you restart.

## What's proved

The proofs cover the game's rules. Four things that the rules depend on are only tested: what each
key and timer does, what's drawn on the screen, reading the drawings of the houses and the furniture,
and measuring how near a piece is to a room.

- **The partner never peeks.** Play the same turns and take-backs in two games of a house, with
  different rooms for the pieces. The partner believes and does the same in both, with the same
  face, sign and caption, until a piece is delivered in just one or one runs out of steps. A hint
  makes no difference (src/secrecy.stet). The screen has to know the room to show the ★, and that
  this doesn't change how the partner or the tint is drawn is only tested.
- **Clear steps change its mind.** Whatever the partner believed, after three moves in a row that
  each lead nearer to one room and farther from another, such as toward the kitchen and away from
  the study, the study isn't its guess. If they lead away from every other room, the kitchen is,
  though most rooms have no such moves. If there's space for three away from its guess, it can't get
  in their way while it keeps that guess (src/persuasion.stet). That you can always reach such a
  space is only tested.
- **It takes no for an answer.** It never keeps a guess through three turns in a row that take the
  piece farther from that room, as long as it has another room to consider
  (`it_takes_no_for_an_answer`). That it has one in every house, that it gives up no sooner, and that
  it then holds still are only tested.
- **It helps toward its guess, right or wrong.** It only ever moves the piece nearer its guess, and
  never in a turn when you moved away from that room. In any other turn but a set-down, if it's
  sure, or it has a guess and you wait, it makes the step or swing that gets nearest without taking
  the piece out of a room, if any gets nearer. It never pivots. When it becomes sure, which swings
  it considers, how it settles ties and the face that it shows are only tested.
- **Once it's in, only you can take it out.** If your move or wait leaves all of the piece and both
  of you in any room, then all of that is still in the room when the partner's move ends
  (`only_you_can_take_it_out`). Nor is the partner ever stuck there, waiting for you to turn it
  (`react`). That it shows `u_u` instead is only tested.
- **Nothing clips a wall.** Whoever moves the piece, every tile that it passes over or ends on is
  floor, and a move of yours is never stopped if they all are. When it turns, the middle of each of
  its tiles follows a true circle that never enters a wall (src/sweep.stet). The tiles' corners
  don't count.
- **The count is fair.** A turn costs exactly one step, the budget is never overspent, and a piece
  counts just when it's set down inside its room. A budget is the pars plus the spare steps, and the
  last step can win. That a par can be met, and can't be beaten, is only tested.
- **Each piece starts afresh.** It gets a room of its own, among those that the partner considers,
  and the partner starts with no favorite. Waiting tells the partner nothing, and a set-down clears
  its head.
- **A turn taken back leaves no trace.** Unless a turn furnishes the house, taking it back leaves the
  whole game as it was, with the same earlier turns to take back. Only the messages on the screen
  are cleared.
- **Hints and watching leave your game alone.** Asking for a hint, or watching and coming back,
  changes nothing but the hint that's shown and whether you've had help. Both count as help unless
  the house is furnished, and no turn or take-back clears that.
- **Stars follow the rule** above, given the steps used and whether you had help.

Moving the piece and working out the partner's answer never crashes or hangs (`Carry.after`), short
of a plan so vast that its coordinates overflow. That isn't proved of the rest, such as setting up a
house or finding a hint.

## What's checked as it runs

When a house is set up, the game checks that each piece fits at the entrance, that it can get from
every position to each room that the partner considers, and that the search finds a way to deliver
it. It stops if not. The proofs rely on the first two, and the tests run all three for every piece
and room in every house.

A hint only names a move once it has checked that the way it found leaves every later piece its par.
Otherwise it says to go back, and never farther than the start.

## What's only tested

- **A hint never misleads.** The tests follow the hints to the end, from random mixes of good and bad
  turns and from inside a wrong room, for every piece and room. Each piece takes just the steps that
  its hints gave, and no fewer take-backs would do. That no way is shorter is checked by brute force
  with the first sofa, and one move deep with each house's first piece. By hand, the slowest of
  10,000 hints in the last house took 72 ms.
- Watching shows the same screens as playing the moves that it names, and furnishes the house at par.
- **Every piece can be delivered within the budget.** A par is the best play that a search finds
  with the real partner. The tests replay that for every piece and every room that it can get, in
  every house. That no play is shorter is checked by brute force in the first house.
- **There's always a way to change the partner's mind** without a set-down. From every position in
  every house, whatever it believes, 20 turns are enough to get to where there's room for three
  clear steps, unless it gives up its guess on the way. After the best play into one room, it can
  be made sure of any other.
- From every position, walking straight to a room gets there, even if the partner starts out
  certain of another. Where shortest routes tie, one is tried.
- The partner considers every room that the piece can be carried into.
- The tiles that stop a move are just those that it touches when it's played slowly with real
  angles, so no move is refused for a wall that it misses.
- In each house, a detour to be understood beats every shortest route in at least 2 of 5 deliveries.
- The screen and the keys. One best play of each house is read back tile by tile at 80 by 24, for
  the piece, the walls, the ★, the tint and the floor marks. Two games with different rooms are
  compared cell by cell, with each house's first piece. The header is read from 30 columns up, and
  hints, the key line and the dialogs' keys from 30 by 8 up. The arrow is read at three small sizes,
  and the favorite rooms' tint in 256 colors too.
- Once the house is furnished, the partner smiles, and no room is tinted or marked. That's read back
  for each house's last piece, with random rooms and detours, and at the end of one best play.
- **The plan shows the ★ or its arrow, and never both,** and neither hides the piece, either of you
  or the partner's sign. Every position of every piece is drawn with every room at 30 by 8, and with
  the rooms that it's in or beside at 80 by 24 and 120 by 50.
