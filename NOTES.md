# Notes

## Rules that must always hold
1. My partner never peeks, and learns nothing from hints, take-backs or watching. While we carry, they
   believe, do and show just what the turns that stand would give, whichever room the piece is for.
2. Clear steps the other way always change my partner's mind, however sure they were, and no guess
   outlasts three turns in a row in which I move the piece farther from that room.
3. Every piece can really be carried to its room within the budget, with this partner.
4. Nothing ever clips a wall, whether it's standing, sliding or turning, and whoever moved it.
5. A turn costs me exactly one step, and a piece only counts once I set all of it down in its room.
6. Making my meaning obvious pays: a small detour often beats the shortest route.
7. A hint never misleads. From anywhere, doing as the hints say furnishes the house within its
   budget, and each piece takes just the steps that its hint gave. The best play takes just par.
8. A turn taken back leaves no trace: the game goes on as if I had never played it.
9. Once a piece is all the way in its room, only a move of mine can take any of it out.
10. While I'm carrying, from 30 by 8 up, the plan shows the ★ or its arrow, and never both.

## Other rules
- A move that a wall stops isn't a turn. It costs no step, and tells the partner nothing.
- Delivered furniture is lifted over, and is never in the way.
- A piece's room is chosen at random among those that it can get into, so the kind of piece is no
  clue. The piece counts there even if the partner favors another room.
- Par is the fewest steps that deliver a piece, counting the set-down. The first house has 6 spare
  steps for each piece, and each later house has one fewer.
- A turn counts toward giving up if it takes the piece farther from the partner's guess, in moves of
  your own, and they'd still guess that room. Any other turn, even a wait, starts the count again,
  and so does giving up, which no caption calls a rest. A bump or a hint leaves the count alone.
- When the partner's best moves tie, they prefer right, down, left, up, and then a clockwise swing. A
  swing turns the piece on your end, and never to where your own moves couldn't get it out.
- The partner only looks stuck (`>.<`) when some of the piece, or one of you, is in the hall or a
  doorway. When they hold still to keep it in a room, the caption names their guess.
- `u` and `h` reach across deliveries and work when you're out of steps, but not once the house is
  furnished. A restart can't be taken back.
- A hint is free. It gives the first move of a shortest way, and always the same one for the same
  position, belief and count toward giving up. If that way would leave a later piece less than its
  par, it gives the fewest turns to take back. It replaces the caption, but not the face or the
  tint, until the next turn, take-back or restart, so it outlasts a key that does nothing.
- While you watch the best play, only Space, Escape and `q` work.
- The card gives the most steps that the next star allows. It adds "no help" if that's the third and
  you had help, even if you also took too many steps. Any hint is help, and a new house clears it.
- A restart keeps the same rooms. You only reach the next house by furnishing this one, or with
  `--house`. After the last house, a new game starts with the next seed.
- In a furnished house the partner smiles (`^_^`) with no sign, and no room is tinted or marked. In a
  lost one they sit down, with their last face and tint.
- The ★ goes before its room's name. If the piece, either of you or the partner's sign is there, it
  moves to the nearest free spot in view on that room's floor, and not onto a floor mark or the name,
  though the piece may cover a name. If its usual place is off screen, or no spot in view is free,
  the arrow points to that place, and hides none of the piece, either of you or the sign.
- In a terminal that's too small for the plan, the view follows the piece. Down to 30 by 8, the header
  gives the room and the steps left, a hint can be read whole, and a dialog's keys stay in sight
  while its text scrolls. The key line has `u`, `h`, `?` and `q` from 30 columns, and `r` from 93.
- At 80 by 24 the whole help fits below the header, and says that you have to start a piece out of a
  room yourself.
- The `o` stands out on every piece, doorways are marked faintly and unlike walls, and the rooms
  that the partner is torn between differ from bare floor even in 256 colors.
