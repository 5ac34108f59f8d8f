# Fair Cuts of Pancake

A slicing puzzle for the terminal. A pancake arrives scattered with berries (●), nuts (▲) and butter (■), along with a list of fussy orders. Lay a few straight cuts between the notches on its rim, so that every guest gets a piece with the toppings they ordered.

    stet run                          # the pancake that you left, or a new one
    stet run -- --new                 # a seed that you haven't played
    stet run -- --seed 8              # that seed, at the level where you left it
    stet run -- --level 2             # that level of your last seed
    stet run -- --seed 8 --level 2    # the same pancake every time

It needs a terminal of 80 by 24 with 256 colors, and draws the pancake twice as large from 116 by 44. Quitting with Q prints the seed and the level.

If pieces share colors, your terminal wasn't recognized as having 256. To get them all, start it as `TERM=xterm-256color stet run`, with NO_COLOR unset.

## Playing
"2 berries" means exactly two, and "2+ berries" two or more. A topping that an order doesn't mention doesn't matter. Each piece takes its own color and serves at most one guest, and the pieces are handed out for you. A cut that touches a topping is refused.

| Key | What it does |
|-|-|
| A to P | Picks a notch. Two notches lay a cut, or lift one that's already there |
| ← → and Space | Move around the rim and pick, with a preview of the cut |
| Esc | Cancels a cut that's half picked |
| U or Backspace | Lifts the last cut, or cancels one that's half picked |
| R | Starts the pancake over, with no cuts and no hints on show. It doesn't ask, and can't be undone |
| ? | Reveals one of the hidden cuts that the pancake was made from |
| Enter | Brings the next pancake once everyone is served, and until then picks as Space does |
| [ and ] | Go to the previous or the next level |
| S | Lists the levels and their stars. ↑ and ↓ move the mark, Enter goes there, and Esc or S closes the list |
| Tab | Shows the rules |
| Q | Quits |

Arrows and other special keys are sent as Esc, `[` or a capital `O`, and something more. So Esc and one of those two are two keys only if nothing follows straight after them. A third key within 50 ms is read with them as one special key, which is usually ignored. In tmux that goes for a third key within half a second of the Esc, which `set -s escape-time 10` shortens. And an arrow that a slow connection holds up for over 50 ms in the middle is read as separate keys.

Level 1 has one cut and two guests. From level 7 on, every pancake has four cuts and eight guests.

A pancake's first win earns three stars if you had seen none of its hints, one if you had seen them all, and otherwise two. Hints that R cleared still count as seen, each just once. Nothing changes the stars afterward.

## Saving
Each pancake keeps its cuts, hints and stars, and every change is saved as it happens. The save is `.fair-cuts-of-pancake` in your home folder, or the file that `--save FILE` names, and its lock is beside it with `.lock` added. `--no-save` reads and writes nothing.

If the save is damaged, can't be read or created, or is in use by another copy, the game says so and doesn't start. If saving fails during play, the earlier save stays whole, and the top line says "Not saved" until a later change is saved. Quitting with Q or Ctrl-C tries once more, and says "Not saved" only if that fails too.

If something else changes the save during play, as when you restore a backup, the game leaves it alone and merges nothing. You play on, "Not saved" shows from your next change, and quitting says that the save was changed. A save that has gone missing or empty is written again, whole, at your next change or when you quit. If you delete the lock, a second copy can start. The first of the two to save a change keeps the save, and the other says "Not saved".

**The limit** is that the game only looks at the save just before it writes, and as it quits. So another program's replacement at the very moment of saving can be written over, and that includes a copy that has emptied the file and not yet filled it. And if the save is replaced or deleted, and the game is killed or the power fails before your next change, there's no warning, and the next run has whatever the file holds.

## What's proved
- **Sides are exact.** They're worked out in whole numbers, and a cut that's accepted leaves every point of a topping on one side. Two points are on the same piece exactly when no cut runs between them, and each topping is counted once, on its own piece.
- **A cut is laid exactly when** it touches no topping, isn't there already, and you have a cut left. Touching means that some point between its notches is on the topping, and a refusal for that names a topping that it touches. A refused cut leaves the pancake as it was.
- **Picking two notches** lays the cut between them by those rules, or lifts it if it's there. Lifting keeps the other cuts in order, and undo lifts the last unless a cut is half picked.
- **Serving is fair and the best possible.** A guest only gets a piece that meets their order, no piece goes to two guests, and no other assignment serves more. Nobody goes without for the sake of a guest later in the list. The search always ends, and the game is won exactly when everyone is served.
- **Every new pancake can be solved.** It has at least two guests. Its hidden cuts touch no topping, serve every guest, and leave at most five toppings on a piece. Making one never crashes, short of running out of stack or memory. That it always finishes is only tested.
- **Each hint is a hidden cut that isn't on show yet,** and one that you haven't laid if there is such a cut. Hints run out only when all are on show. On an uncut pancake they can then be laid in any order, and they win.
- **The first win sets the stars,** by all the different hints revealed until then, even those that were cleared. No later cut, lift, hint or starting over changes the stars, and none of those forgets that a hint was seen.
- **Starting over leaves no cuts, no hints on show, and nothing half picked or refused.** It's the same pancake, and the other levels are left alone. Laying a cut, lifting one or asking for a hint never takes a hint away.
- **A level that you leave comes back the same within a run,** with its cuts and hints in order, its cleared hints and its stars. Going to a level leaves the others alone.
- **A saved pancake gets back only the cuts and hints that it allows,** whatever the save holds, and keeps its stars. That the good cuts survive beside a bad one is only tested.
- **The save's format loses nothing,** and a save that's refused as damaged, unreadable or in use isn't written. The seed chosen for `--new` isn't among those that were loaded.
- **The game only writes over a save that it has just seen to be missing, empty or its own,** which means the bytes that it has on record as last read, written or tried. Keeping that record right is only tested, and the last look before the file is replaced is the standard library's.
- **Each piece has its own color.** Wherever the bare pancake shows, two pixels have the same color exactly when no cut runs between them. On a terminal that has or reports only 16 colors, several pieces can look alike.
- **No pixel gives away a hidden cut,** and a hint's dashes are only drawn within half a pixel of a cut that was revealed. That the text gives nothing away is only tested.
- **An order's words have the right numbers,** with a plus just when more will do. Putting them beside the right guest is only tested.

**Only tested,** besides what's named above:
- **The keys.** The proofs are about the moves. That each key makes its own move and changes nothing else is only tested: for example, that U and the arrows keep your hints and stars, and that [, ] and Enter keep the other levels. So is that R does nothing behind the help or the list, or on a small terminal, and that Esc and a key that arrive together do what they would apart.
- **That your progress reaches the next run.** That includes saving each change before it's shown, keeping the other seeds in the file, surviving a kill, refusing a damaged save, keeping a second copy out, loading each level at the start, writing a missing save again, trying again on quitting, and saying "Not saved". The tests draw runs of changes, restores, deletions and second copies, and race two copies that have lost their lock.
- **The finished screen.** The proofs are about the pancake's pixels, where no topping covers a cut, a hint or the knife's aim. But the guests' numbers and the toppings' symbols are drawn over those pixels, and at the smaller size so are the whole toppings. The tests read the screen back at both sizes, for the letters, cuts, dashes, colors and toppings, for a topping that hides a line that misses it, and for each served guest's number, color and toppings.
- That every pancake has some of each topping, and that toppings don't overlap.
- The list of levels, the stars as they're shown, the messages, the options, and how many colors each terminal is sent.

Outside of making a pancake, overflow and indexes are checked as the program runs.

## The code
| In src/ | What it has |
|-|-|
| geometry, pieces | Notches, cuts and sides; toppings, and what lies on each piece |
| orders, serving | What guests want; the matching |
| puzzle, kitchen | A pancake that's known to be solvable; making new ones |
| game, stars | The player's cuts and hints; what a first win earns |
| progress, save_file, autosave | What's saved and where a run starts; the file, its lock and the check before each write; when it's written |
| app, knife, view | The interface's state, its keys and its layout |
| picture, order_list, level_list, palette | Drawing the pancake, the orders and the levels |
| proofs/ | The longer arguments, by the module that each is about |
