# Notes

## Open questions
SPEC.md is a short brief, so these were decided here. The owner may want them otherwise.
- **What is a fussy order?** For each of the three toppings, a guest wants an exact number (which may be none), wants at least some number, or doesn't mind. Every guest wants at least one topping, so a bare sliver serves nobody.
- **Does a cut that only grazes a topping go through it?** Yes. A topping is a disc, and a cut that touches its edge is refused.
- **Must the player find the hidden cuts?** No. Any cuts that serve every guest win, and pieces may be left over.
- **How many is "a few"?** The player has as many cuts as the pancake was made from, which is one to four.
- **Must it work in 16 colors?** It can be played, but pieces share colors, against rule 7, and a refused cut doesn't show on a red piece. This happens on the Linux console, and with TERM=screen outside tmux. Patterns could tell the pieces apart there, but would need a second way of drawing them.
- **Which hints count at the win?** Those on show. So one that's asked for after winning turns "no hints" into "1 hint", and leaving the level and coming back forgets them all. It could count those seen before the first win instead.

## Rules that must always hold
1. A topping is on the side of a cut where it really lies, however close the cut comes, and it counts on exactly one piece.
2. No cut ever goes through a topping, and a cut that misses them all is never refused for that.
3. Nobody is handed a piece that isn't what they ordered, and no piece goes to two guests.
4. As many guests are served as these pieces could possibly serve.
5. Every pancake can be solved with the cuts that I'm given.
6. A hint shows me one more of the hidden cuts, and following all the hints wins.
7. No two pieces have the same color.

## Other rules that a player would notice
- A refused cut stays in sight until the next move, in red if a topping was in its way.
- A cut that only just misses a topping is drawn unbroken, and the topping is drawn flush against it.
- A cut between neighboring notches is allowed, and uses up a cut like any other.
- Laying a cut never changes the color of one side of it. Lifting an earlier cut may recolor the pieces.
- When several assignments serve the most guests, the guests earlier in the list are served. They may change pieces to make room for later ones.
- Enter finishes a cut that's half picked, even if everyone is served.
- A hint shows a hidden cut that the player hasn't laid, if there's one left to show. It doesn't lay it, and costs nothing but a mention at the win.
- Any level can be reached without winning. Changing the level drops the cuts and the hints.
- A new pancake has some of each kind of topping, and at most five toppings on a piece of the hidden solution.
- A served guest's number is left off a piece that has no room for it.
- It uses 256 colors inside tmux, and where TERM is xterm, putty or tmux or ends in -256color, even if they aren't detected. NO_COLOR turns colors off.
- On a terminal smaller than 80 by 24, the game waits, and takes no cuts.
