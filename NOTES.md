# Notes

## Open questions
None.

## Rules that must always hold
1. My partner never peeks. If I make the same moves, it believes, does and shows the same while we
   carry, whichever room the piece is for.
2. Clear steps the other way always change my partner's mind, however sure it was.
3. Every piece can really be carried to its room within the budget, with this partner.
4. Nothing ever clips a wall, whether it's standing, sliding or turning, and whoever moved it.
5. A turn costs me exactly one step, and a piece only counts once I set all of it down in its room.
6. Making my meaning obvious pays: a small detour often beats the shortest route.
7. A hint never misleads. From anywhere, doing as the hints say furnishes the house within its
   budget, and each piece takes just the steps that its hint gave. The best play takes just par.
8. A turn taken back leaves no trace: the game goes on as if I had never played it.
9. My partner learns nothing from hints, take-backs or watching. It believes and does just what the
   turns that stand would give, whichever room the piece is for.
10. Once a piece is all the way in its room, only a move of mine can take any of it out.
11. My partner never keeps a guess through three turns in a row in which I move the piece farther
    from that room.
12. While I'm carrying, from 30 by 8 up, the plan shows the ★ or its arrow, and never both.

## Other rules
- A move that a wall stops isn't a turn. It costs no step, and tells the partner nothing.
- Delivered furniture is lifted over, and is never in the way.
- Clear steps may need room first. You may have to move elsewhere, even toward the partner's guess,
  or set the piece down. A piece counts in its room even if the partner favors another.
- A turning piece clips a wall only if its middle line would. The corners of its tiles don't count.
- Each piece in a house goes to a different room, chosen at random among those that it can get into.
  The kind of piece is no clue, and the partner remembers nothing from one piece to the next.
- The partner never considers a room that the piece can't get into.
- Par is the fewest steps that deliver a piece, counting the set-down. A house's budget is its pars
  plus spare steps: 6 for each piece in the first house, and one fewer in each later house.
- Setting a piece down anywhere but in its room costs a step, and the partner forgets what it
  believed.
- A turn counts toward giving up if your step or pivot takes the piece farther from the room that the
  partner guessed before it, and they'd still guess that room. Farther means more moves of your own
  to get it in. Any other turn, even a wait, puts the count back to nothing, and so does giving up. A
  bump or a hint leaves it alone, and a take-back restores it. No caption calls giving up a rest.
- Waiting tells the partner nothing, but lets it act on a hunch that it isn't sure of.
- The partner can step the piece or swing it on your end, but only you can pivot it. It never swings
  the piece to where your own moves couldn't get it out.
- When your half of a turn, even a wait, leaves the piece and both of you all in one room, the
  partner only makes a move that ends with all of that still in it. A doorway isn't in the room.
  They take the one that gets nearest their guess. Ties go right, down, left, up, and then to a
  clockwise swing, as they do anywhere.
- If no such move gets nearer, they hold still with `u_u`, and a caption that names their guess. They
  only look stuck when some of the piece, or one of you, is in the hall or a doorway.
- Setting the last piece down with the last step wins the house.
- Once the house is furnished, in your game or in the best play, the partner smiles (`^_^`) with no
  sign, and no room is tinted or marked. If you run out of steps, the face and the tint stay.
- `u` takes back a turn and the partner's answer, across deliveries, as far as the start of the
  house. It works when you're out of steps, but not once the house is furnished, or on a restart.
- `h` is free, and works wherever `u` does. It gives the first move and the steps of a shortest way
  to deliver this piece, and the same position, belief and count toward giving up always give the
  same move. If those steps and the later pars exceed the steps left, it gives the fewest turns to
  take back so they don't.
- A hint takes the place of the partner's caption. The face and the tint still show.
- A hint stays until the next turn, take-back or restart. So it outlasts a bump, the help, watching,
  and a `u` that finds nothing to take back.
- `v` on a result card shows the house's best play, a turn for each Space. Only Space, Escape and
  `q` work meanwhile, and your game is kept as it was.
- A furnished house gets three stars for using at most a quarter of its spare steps, two for at most
  half, and otherwise one. Turns taken back don't count.
- Any hint, even one that says to take turns back, or watching a lost house, limits the attempt to
  two stars. Only a restart or a new house clears that.
- The card always gives the most steps that the next star allows. It adds "no help" if the next is
  the third and you had help, even if you also took too many steps.
- A restart keeps the same rooms. You can only go on to the next house by furnishing this one, or
  with `--house`. After the last house, a new game starts with the next seed.
- In a terminal that's too small for the plan, the view follows the piece. From 30 columns up, the
  header always gives a piece's room and the steps left, and drops whatever else doesn't fit.
- The ★'s usual place is before its room's name. If the piece, either of you or the partner's sign is
  there, it moves to the nearest free spot in view on that room's floor, and not onto a floor mark or
  the name. The piece may cover a name.
- When the ★'s usual place is off screen, or it has no free spot in view, an arrow at the edge of the
  view points toward that place instead. The arrow hides none of the piece, either of you or the sign.
- The key line drops keys as the terminal narrows. It gives `r` from 93 columns up, and `u`, `h`, `?`
  and `q` from 30 up.
- At 80 by 24 the whole help fits below the header, and says that you have to start a piece out of a
  room yourself.
- Down to 30 by 8, a hint can be read whole, the key line keeps `?`, and a dialog's keys stay in
  sight. A dialog's text scrolls if it has to.
- The `o` stands out on every piece, doorways are marked faintly and unlike walls, and the rooms
  that the partner is torn between differ from bare floor even in 256 colors.
