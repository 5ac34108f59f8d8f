# Fair Cuts of Pancake

A slicing puzzle for the terminal. A pancake arrives scattered with berries (●), nuts (▲) and butter (■), along with a list of fussy orders. Lay a few straight cuts between the notches on its rim, so that every guest gets a piece with the toppings they ordered.

    stet run                          # the pancake that you left, or a new one
    stet run -- --new                 # a seed that you haven't played
    stet run -- --seed 8              # that seed, at the level where you left it
    stet run -- --level 2             # that level of your last seed
    stet run -- --seed 8 --level 2    # the same pancake every time

It needs a terminal of 80 by 24 with 256 colors, and draws the pancake twice as large from 116 by 44. Quitting with Q prints the seed and the level.

## Playing
"2 berries" means exactly two, and "2+ berries" two or more. A topping that an order doesn't mention doesn't matter. Each piece takes its own color and serves at most one guest, and the pieces are handed out for you. A cut that touches a topping is refused.

| Key | What it does |
|-|-|
| A to P | Picks a notch. Two notches lay a cut, or lift one that's already there |
| ← → and Space | Move around the rim and pick, with a preview of the cut |
| Esc | Cancels a cut that's half picked |
| U or Backspace | Lifts the last cut, or cancels one that's half picked |
| R | Starts the pancake over, with no cuts and no hints on show. It doesn't ask, and can't be undone |
| ? | Reveals one of the hidden cuts that the pancake was made from |
| Enter | Brings the next pancake once everyone is served, and until then picks as Space does |
| [ and ] | Go to the previous or the next level |
| S | Lists the levels and their stars. ↑ and ↓ move the mark, Enter goes there, and Esc or S closes the list |
| Tab | Shows the rules |
| Q | Quits |

Level 1 has one cut and two guests. From level 7 on, every pancake has four cuts and eight guests.

A pancake's first win earns three stars if you had seen none of its hints, one if you had seen them all, and otherwise two. Hints that R cleared still count as seen, each just once. Nothing changes the stars afterward.

## Saving
Each pancake keeps its cuts, hints and stars, and every change is saved as it happens. The save is `.fair-cuts-of-pancake` in your home folder, or the file that `--save FILE` names, and its lock is beside it with `.lock` added. `--no-save` reads and writes nothing.

If the save is damaged, can't be read or created, or is in use by another copy, the game says so and doesn't start. If saving fails during play, the earlier save stays whole, and the top line says "Not saved" until a later change is saved.

## What's proved
- **Sides are exact.** They're worked out in whole numbers, and a cut that's accepted leaves every point of a topping on one side. Two points are on the same piece exactly when no cut runs between them, and each topping is counted once, on its own piece.
- **A cut is laid exactly when** it touches no topping, is new, and is within the allowance. It touches a topping exactly when some point between its notches is on that topping, and a refusal for that names one that it touches. A refused cut changes nothing.
- **Picking two notches** lays the cut between them by those rules, or lifts it if it's there. Lifting keeps the other cuts in order, and undo lifts the last unless a cut is half picked. Which key and which letter stand for a notch is only tested.
- **Serving is fair and the best possible.** A guest only gets a piece that meets their order, no piece goes to two guests, and no other assignment serves more. Nor does any serve more of the first guests in the list, however many you count. The search always ends, and the game is won exactly when everyone is served.
- **Every new pancake can be solved.** It has at least two guests. Its hidden cuts touch no topping, serve every guest, and leave at most five toppings on a piece. Making one never panics, short of running out of stack or memory. It tries random cuts until they leave enough large pieces, and that it finishes is only tested.
- **Each hint is a hidden cut that isn't on show yet,** and one that isn't laid if there is such a cut. Hints run out only when all are on show. On an uncut pancake they can then be laid in any order, and they win.
- **Only the first win sets the stars,** by all the different hints revealed until then, even those that were cleared, and a pancake on which everyone is served always has them. No later cut, lift, hint or starting over changes the stars, and none of those forgets that a hint was seen.
- **Starting over leaves no cuts, no hints on show, and nothing half picked or refused.** It's the same pancake, and the other levels are left alone. No other move on a pancake takes a hint off it. That R does this, and does nothing behind the help or the list or on a small terminal, is only tested.
- **A pancake that's put away comes back the same,** with its cuts and hints in order, its cleared hints and its stars. Changing level opens it that way, and leaves the other levels alone. Whatever a save holds, only cuts and hints that the pancake allows are resumed, and the stars stay. That the good cuts survive beside a bad one is only tested.
- **The save's text reads back as what was written,** recording one seed leaves the others alone, and the seed that's chosen as unused isn't in the save. A save that's refused as damaged, unreadable or in use isn't written. Saving each change before it's shown, surviving a kill, keeping a second copy out, and handing each level its saved state at the start are only tested.
- **Each piece has its own color.** Wherever the bare pancake shows, two pixels have the same color exactly when no cut runs between them. That it shows wherever nothing covers it, and that the pixels reach the screen, is only tested. On a terminal that has or reports only 16 colors, several pieces can look alike.
- **No pixel gives away a hidden cut,** and a hint's dashes are only drawn within half a pixel of a cut that was revealed. That the dashes do appear, and that the text gives nothing away, is only tested.
- **No topping is painted over a line,** whether that's a cut, a hint or the knife's aim. The symbols and numbers are added afterward, and that a topping's symbol hides no line that misses it is only tested.
- **A wish's words have its number,** with a plus just when more will do. Putting them beside the right guest is only tested.

**Only tested,** besides what's named above:
- That every pancake has some of each topping, and that toppings don't overlap.
- The rest of the screen. The tests read it back at both sizes, for where the letters, cuts and toppings are, and for each served guest's number, color and toppings.
- The list of levels, and the stars as they're shown.
- The other keys, the messages, the options, and how many colors each terminal is sent.

Outside of making a pancake, overflow and indexes are checked as the program runs.

## The code
| In src/ | What it has |
|-|-|
| geometry, pieces | Notches, cuts and sides; toppings, and what lies on each piece |
| orders, serving | What guests want; the matching |
| puzzle, kitchen | A pancake that's known to be solvable; making new ones |
| game, stars | The player's cuts and hints; what a first win earns |
| progress, save_file, autosave | What's saved and where a run starts; the file and its lock; when it's written |
| app, knife, view | The interface's state, its keys and its layout |
| picture, order_list, level_list, palette | Drawing the pancake, the orders and the levels |
| proofs/ | The longer arguments, by the module that each is about |
