# Notes

## Open questions
- SPEC.md says that each key is a turn. Is a move that a wall stops one too? Here it isn't: it costs
  no step, and tells the partner nothing.
- Should furniture that has been delivered be in the way? Here it isn't, and you lift over it.
  Otherwise a careless set-down could make a later piece impossible.
- SPEC.md says that clear steps the other way can always change the partner's mind. Must there be
  room for them right where you stand? Here there often isn't, as in a corner far from its guess.
  You may first have to move elsewhere, even toward its guess, or else set the piece down to clear
  its head. So you can reach your room while it still favors another, and the piece counts anyway.
  It may also pull the piece back out before you can set it down.
- Does a turning piece clip a wall if only a corner of one of its tiles would brush it? Here it
  doesn't, since a turn follows the piece's middle line and is drawn in one jump. Counting the
  corners would forbid about three in four of today's turns, so the houses would need redrawing.

## Rules that must always hold
1. My partner never peeks. If I make the same moves, it believes and does the same, whichever room
   the piece is for.
2. Clear steps the other way always change my partner's mind, however sure it was.
3. Every piece can really be carried to its room within the budget, with this partner.
4. Nothing ever clips a wall, whether it's standing, sliding or turning, and whoever moved it.
5. A turn costs me exactly one step, and a piece only counts once I set all of it down in its room.
6. Making my meaning obvious pays: a small detour often beats the shortest route.

## Other rules
- Each piece in a house goes to a different room, chosen at random among those that it can get into.
  The kind of piece is no clue, and the partner remembers nothing from one piece to the next.
- The partner never considers a room that the piece can't get into.
- Par is the fewest steps that deliver a piece, counting the set-down. A house's budget is its pars
  plus spare steps: 6 for each piece in the first house, and one fewer in each later house.
- Setting a piece down anywhere but in its room costs a step, and the partner forgets what it
  believed.
- Waiting tells the partner nothing, but lets it act on a hunch that it isn't sure of.
- The partner can step the piece or swing it on your end, but only you can pivot it. It never swings
  the piece to where your own moves couldn't get it out.
- Setting the last piece down with the last step wins the house.
- A restart keeps the same rooms. You can only go on to the next house by furnishing this one, or
  with `--house`. After the last house, a new game starts with the next seed.
- In a terminal that's too small for the plan, the view follows the piece. From 30 columns up, the
  header always gives a piece's room and the steps left, and drops whatever else doesn't fit.
- A dialog's keys stay in sight down to 30 by 8, and its text scrolls if it has to.
