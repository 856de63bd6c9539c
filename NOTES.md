# Notes

## Open questions
- SPEC.md says that each key is a turn. Is a move that a wall stops one too? Here it isn't: it costs
  no step, and tells the partner nothing.
- Should furniture that has been delivered be in the way? Here it isn't, and you lift over it.
  Otherwise a careless set-down could make a later piece impossible.

## Rules that must always hold
1. My partner never peeks. If I make the same moves, it believes and does the same, whichever room
   the piece is for.
2. Clear steps the other way always change my partner's mind, however sure it was.
3. Every piece can really be carried to its room within the budget, with this partner.
4. Nothing ever clips a wall, whether it's standing, sliding or turning, and whoever moved it.
5. A turn costs me exactly one step, and a piece only counts once I set all of it down in its room.
6. Making my meaning obvious pays: a small detour often beats the shortest route.
