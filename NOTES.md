# Notes

## Open questions
SPEC.md is a short brief, so these were decided here. The owner may want them otherwise.
- **What is a fussy order?** For each of the three toppings, a guest wants an exact number (which may be none), wants at least some number, or doesn't mind. Every guest wants at least one topping, so a bare sliver serves nobody.
- **Does a cut that only grazes a topping go through it?** Yes. A topping is a disc, and a cut that touches its edge is refused.
- **Must the player find the hidden cuts?** No. Any cuts that serve every guest win, and pieces may be left over.
- **How many is "a few"?** The player has as many cuts as the pancake was made from, which is one to four.

## Rules that must always hold
1. A topping is on the side of a cut where it really lies, however close the cut comes, and it counts on exactly one piece.
2. No cut ever goes through a topping, and a cut that misses them all is never refused for that.
3. Nobody is handed a piece that isn't what they ordered, and no piece goes to two guests.
4. As many guests are served as these pieces could possibly serve.
5. Every pancake can be solved with the cuts that I'm given.
6. A hint shows me one more of the hidden cuts, and following all the hints wins.
7. No two pieces have the same color.
