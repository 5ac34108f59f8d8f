# Fair Cuts of Pancake

This is a slicing puzzle for the terminal. A pancake arrives scattered with berries (●), nuts (▲) and butter (■), along with a list of fussy orders. Your job is to lay a few straight cuts between the notches on its rim, so that every guest gets a piece with the toppings they ordered.

## Your first pancake
You need Stet, and a terminal of at least 80 by 24 with 256 colors. Run this in the project's folder:

    stet run -- --seed 8 --level 1 --no-save

The pancake has the letters A to P around its rim, one for each notch. Two guests are waiting beside it. Femi wants "no berries, no nuts, 1 butter", and Ivo wants "2 berries, 2 nuts, 1 butter".

Type `ci`. That cuts from notch C to notch I, which leaves one pat of butter for Femi and the rest for Ivo. The game says:

    Everyone is served, with no hints! 3 stars. Press Enter for the next pancake.

Press Enter to go on, or Q to quit. To have the game remember your progress, leave out `--no-save`.

## How to play
In an order, "2 berries" means exactly two, and "2+ berries" means two or more. A topping that an order doesn't mention doesn't matter.

Each pancake is made from one to four hidden cuts, and you may lay that many. A cut that touches a topping is refused, even if it only grazes the edge. Each piece takes its own color and serves at most one guest, and the game hands the pieces out for you. Any cuts that serve every guest win, and pieces may be left over.

| Key | What it does |
|-|-|
| A to P | A letter picks its notch. Two notches lay a cut, or lift one that's already there. |
| ← → and Space | The arrows move around the rim with a preview of the cut, and Space picks a notch. |
| Esc | It cancels a cut that's half picked. |
| U or Backspace | It cancels a cut that's half picked, or else lifts the last cut. |
| ? | It gives a hint, which reveals one of the hidden cuts but doesn't lay it. |
| R | It starts the pancake over, with no cuts and no visible hints. It doesn't ask first, and can't be undone. |
| Enter | It brings the next pancake once everyone is served. Until then, or while a cut is half picked, it picks as Space does. |
| [ and ] | They go to the previous or the next level, whether or not you've won. |
| S | It lists the levels and their stars. ↑ and ↓ move the mark, Enter goes there, and Esc or S closes the list. |
| Tab | It shows the rules. |
| Q | It quits, and prints the seed and the level. |

### Levels and stars
Level 1 has one cut and two guests. The pancakes get harder up to level 7, and from there on each has four cuts and eight guests.

A pancake's first win earns three stars if you had seen none of its hints, one star if you had seen them all, and otherwise two. A hint that R cleared still counts as seen, and each hint counts just once. Nothing changes the stars afterward.

### Coming back
Every change is saved as it happens, so each pancake keeps its cuts, hints and stars. A *seed* is a number that chooses a series of pancakes, one for each level.

    stet run                          # the pancake that you left, or a new one
    stet run -- --new                 # a seed that you haven't played
    stet run -- --seed 8              # that seed, at the level where you left it, or level 1
    stet run -- --level 2             # that level of your last seed
    stet run -- --seed 8 --level 2    # the same pancake every time

The save is `.fair-cuts-of-pancake` in your home folder, or the file that `--save FILE` names. With `--no-save`, the game reads and writes nothing.

## What's proved
Stet's compiler proves these for every input. They're about the game's moves, its save and the pancake's pixels. The next section says where the proofs stop.

- **Sides are exact.** They're worked out in whole numbers, and a cut that's accepted leaves every point of a topping on one side. Two points are on the same piece exactly when no cut runs between them, and each topping is counted once, on its own piece.
- **A cut is laid exactly when it touches no topping, isn't there already, and you have a cut left.** Touching means that some point between its notches is on the topping, and a refusal for that names a topping that it touches. A refused cut leaves the pancake as it was.
- **Picking two notches lays the cut between them** by those rules, or lifts it if it's there. Lifting keeps the other cuts in order, and undo lifts the last unless a cut is half picked.
- **Serving is fair and the best possible.** A guest only gets a piece that meets their order, no piece goes to two guests, and no other assignment serves more. Nobody goes without for the sake of a guest later in the list. The search always ends, and the game is won exactly when everyone is served.
- **An order's words have the right numbers,** with a plus just when more will do.
- **Every new pancake can be solved.** It has at least two guests. Its hidden cuts touch no topping, serve every guest, and leave at most five toppings on a piece. Making one never crashes, short of running out of stack or memory.
- **Each hint is a hidden cut that isn't visible yet,** and one that you haven't laid if there is such a cut. Hints run out only when all are visible. On an uncut pancake they can then be laid in any order, and they win.
- **The first win sets the stars,** by all the different hints seen until then, even those that were cleared. No later cut, lift, hint or starting over changes the stars, and none of those forgets that a hint was seen.
- **Starting over leaves no cuts, no visible hints, and no cut that's half picked or previewed.** It's the same pancake, and the other levels are left alone. Laying a cut, lifting one or asking for a hint never takes a hint away.
- **A level that you leave comes back the same within a run,** with its cuts and hints in order, its cleared hints and its stars. Going to a level leaves the others alone.
- **A saved pancake gets back only the cuts and hints that it allows,** whatever the save holds, and keeps its stars.
- **The save's format loses nothing,** and a save that's refused as damaged, unreadable or in use isn't written. The seed chosen for `--new` isn't among those that were loaded.
- **The game only writes over a save that it has just seen to be missing, empty or its own.** Its own means the bytes that it has on record as last read, written or tried.
- **Each piece has its own color.** Wherever the bare pancake shows, two pixels have the same color exactly when no cut runs between them.
- **No pixel gives away a hidden cut,** and a hint's dashes are only drawn within half a pixel of a cut that was revealed. No topping's pixel covers a cut, a hint or a preview.

## What's only tested
- **The keys are only tested.** The tests check that each key makes its own move and changes nothing else. For example, U and the arrows keep your hints and stars, and [, ] and Enter keep the other levels. They also check that R does nothing behind the help or the list, or on a small terminal, and that Esc and a key that arrive together do what they would apart.
- **That your progress reaches the next run is only tested.** That covers saving each change before it's shown, keeping the other seeds, surviving a kill, refusing a damaged save and keeping a second copy out. It also covers loading each level at the start, keeping the good cuts beside a bad one, writing a missing save again, trying again on quitting, and saying "Not saved".
- **The record of which bytes are the game's own is only tested,** and the last look before the file is replaced is the standard library's. The tests draw runs of changes, restores, deletions and second copies, and race two copies that have lost their lock.
- **The finished screen is only tested.** The guests' numbers and the toppings' symbols are drawn over the proved pixels, and at the smaller size so are the whole toppings. The tests read the screen back at both sizes. They check the letters, cuts, dashes, colors and toppings, that no topping hides a line that misses it, and each served guest's number, color and toppings. They also check that each order stands beside the right guest, and that the text gives no hidden cut away.
- **Three things about a new pancake are only tested:** that making it always finishes, that it has some of each topping, and that its toppings don't overlap.
- **The rest of the interface is only tested.** That's the list of levels, the stars as they're shown, the messages, the options, and how many colors each terminal is sent.

Outside of making a pancake, overflow and indexes are checked as the program runs.

## If something goes wrong
### Colors and size
If pieces share colors, your terminal has only 16, or wasn't recognized as having 256. To get them all, start the game as `TERM=xterm-256color stet run`, with NO_COLOR unset.

On a terminal smaller than 80 by 24, the game waits for you to enlarge it. From 116 by 44, it draws the pancake twice as large.

### Saving
If the save is damaged, can't be read or created, or is in use by another copy, the game says so and doesn't start. If saving fails during play, the earlier save stays whole, and the top line says "Not saved" until a later change is saved. Quitting with Q or Ctrl-C tries once more, and says "Not saved" only if that fails too.

If something else changes the save during play, as when you restore a backup, the game leaves it alone and merges nothing. You play on, "Not saved" shows from your next change, and quitting says that the save was changed. A save that has gone missing or empty is written again, whole, at your next change or when you quit.

The save's lock is beside it, with `.lock` added to the name. If you delete the lock, a second copy can start. The first of the two to save a change keeps the save, and the other says "Not saved".

**The limit on saving** is that the game only looks at the save just before it writes, and as it quits. So another program's replacement at the very moment of saving can be written over, and that includes a copy that has emptied the file and not yet filled it. And if the save is replaced or deleted, and the game is killed or the power fails before your next change, there's no warning, and the next run has whatever the file holds.

### Esc and a quick key after it
Arrows and other special keys are sent as Esc, `[` or a capital `O`, and something more. So Esc and one of those two are two keys only if nothing follows straight after them. A third key within 50 ms is read with them as one special key, which is usually ignored. In tmux that goes for a third key within half a second of the Esc, which `set -s escape-time 10` shortens. And an arrow that a slow connection holds up for over 50 ms in the middle is read as separate keys.

## The code
`stet prove` proves the claims, and `stet test --scripts` runs the tests. NOTES.md has the rules that must always hold.

| The .stet files in src/ | What they have |
|-|-|
| geometry, pieces | Notches, cuts and sides; toppings, and what lies on each piece |
| orders, serving | What guests want; the matching |
| puzzle, kitchen | A pancake that's known to be solvable; making new ones |
| game, stars | The player's cuts and hints; what a first win earns |
| app, knife | The interface's state and the moves; where the player is pointing |
| keys, view, interface | What each key does; the layout of each screen; joining those two |
| picture, order_list, level_list, status, help | The parts of the screens |
| palette, terminal_colors | The colors and styles; how many colors a terminal is sent |
| progress, autosave | What's saved and where a run starts; when it's written |
| save_file, save_messages | The file, its lock and the check before each write; what's printed when they fail |
| main | The options, and a run from start to end |
| proofs/ | The longer arguments, by the module that each is about |

A module's tests are beside it, as in src/keys.tests and src/stars.tests. These subjects span several modules, so they have files of their own.

| The .tests files in src/ | What they check |
|-|-|
| cutting, winning | Laying, refusing and lifting cuts; a win, and the next pancake |
| hints, starting_over | The ? key; the R key |
| options, resuming | The command line; what comes back in the next run |
| save_refused, save_failures, save_changed | A save that stops the game from starting; writes that fail; a save that something else changes |

The tests share four files of helpers. src/samples.tests has small puzzles, src/sessions.tests types keys with no terminal, src/screens.tests reads a screen back, and src/runs.tests plays whole runs on a simulated disk. test/run.stet plays the built program, with a save of 100,000 pancakes.
