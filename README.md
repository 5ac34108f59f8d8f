# Fair Cuts of Pancake

A slicing puzzle for the terminal. A pancake arrives scattered with berries (●), nuts (▲) and butter (■), along with a list of fussy orders. Lay a few straight cuts between the notches on its rim, so that every guest gets a piece with the toppings they ordered.

    stet run                          # a new pancake, at level 1
    stet run -- --seed 8 --level 2    # the same pancake every time

It needs a terminal of 80 by 24, and draws the pancake twice as large from 116 by 44. Nothing is saved, but quitting prints the seed and the level.

## Playing
"2 berries" means exactly two, and "2+ berries" two or more. A topping that an order doesn't mention doesn't matter. Each piece takes its own color and serves at most one guest, and the pieces are handed out for you. A cut that touches a topping is refused.

| Key | What it does |
|-|-|
| A to P | Picks a notch. Two notches lay a cut, or lift one that's already there |
| ← → and Space | Move around the rim and pick, with a preview of the cut |
| Esc | Cancels a cut that's half picked |
| U or Backspace | Lifts the last cut |
| ? | Reveals one of the hidden cuts that the pancake was made from |
| Enter | Brings the next pancake once everyone is served, and until then picks as Space does |
| [ and ] | Go to the previous or the next level |
| Tab | Shows the rules |
| Q | Quits |

Level 1 has one cut and two guests. From level 7 on, every pancake has four cuts and eight guests.

## What's proved
- **Sides are exact.** They're worked out in whole numbers, and a cut that's accepted leaves every point of a topping on one side. Two points are on the same piece exactly when no cut runs between them, and each topping is counted once, on its own piece.
- **A cut is laid exactly when** it touches no topping, is new, and is within the allowance. A refused cut changes nothing. That "touches" isn't wider than the topping is only tested, against a floating-point ruler.
- **Serving is fair and the best possible.** A guest only gets a piece that meets their order, no piece goes to two guests, and no other assignment serves more. The search always ends, and the game is won exactly when everyone is served.
- **Each hint is a hidden cut that wasn't shown before,** and hints run out only when all have been shown.
- **The table of colors** gives no two pieces the same one. A terminal with fewer than 256 colors may show some alike.

**Checked as each pancake is made:** its hidden cuts touch no topping and serve every guest.

**Only tested:** that making a pancake always finishes and passes that check, that the hinted cuts win in any order, the drawing, the wording of orders, the keys and the options.

## The code
| In src/ | What it has |
|-|-|
| geometry, pieces | Notches, cuts and sides; toppings, and what lies on each piece |
| orders, serving | What guests want; the matching, whose argument is in proofs/serving |
| puzzle, kitchen | A pancake that's known to be solvable; making new ones |
| game | The player's cuts and hints |
| app, knife, view | The interface's state, its keys and its layout |
| picture, order_list, palette | Drawing the pancake and the orders |
