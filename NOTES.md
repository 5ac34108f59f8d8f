# Notes

## Open questions
None.

## Rules that must always hold
1. A topping is on the side of a cut where it really lies, however close the cut comes, and it counts on exactly one piece.
2. No cut ever goes through a topping, and a cut that misses them all is never refused for that.
3. Nobody is handed a piece that isn't what they ordered, and no piece goes to two guests.
4. As many guests are served as these pieces could possibly serve.
5. Every pancake can be solved with the cuts that I'm given.
6. A hint shows me one more of the hidden cuts, and following all the hints wins.
7. No two pieces have the same color, on a terminal with the 256 colors that the game needs.
8. A pancake's stars are set by all the hints that I saw before first winning it, in whatever run, and never change afterward. That includes the hints that R cleared.
9. Within the limit that README.md gives, however the game ends, even by being killed, every pancake comes back as I last saw it, unless it said "Not saved" or I chose `--no-save`.
10. Each seed and level always gives the same pancake.
11. Right after R, the pancake shows no cuts and no hints, and that's how I find it if I leave and come back, in this run or the next.
12. R changes no other pancake.
13. The game never writes over progress that it hasn't read, short of the limit that README.md gives.

## Other rules that a player would notice
- For each of the three toppings, a guest wants an exact number (which may be none), wants at least some number, or doesn't mind. Every guest wants at least one topping, so a bare sliver serves nobody.
- A topping is a disc, and a cut that only grazes its edge is refused.
- Any cuts that serve every guest win, not just the hidden ones, and pieces may be left over.
- The player has as many cuts as the pancake was made from, which is one to four.
- A refused cut stays in sight until the next move, in red if a topping was in its way.
- A cut that only just misses a topping is drawn unbroken, and the topping is drawn flush against it.
- A cut between neighboring notches is allowed, and uses up a cut like any other.
- Laying a cut never changes the color of one side of it. Lifting an earlier cut may recolor the pieces.
- When several assignments serve the most guests, the guests earlier in the list are served. They may change pieces to make room for later ones.
- Enter finishes a cut that's half picked, even if everyone is served.
- A hint shows a hidden cut that the player hasn't laid, if there's one left to show. It doesn't lay it.
- After R, hints are chosen as on an untouched pancake, and one that's seen again counts only once.
- R doesn't ask first, and U brings nothing back. It drops a cut that's half picked or refused, and leaves the knife at its notch. The status says "Started over." until the next move, even if there was nothing to clear.
- R does nothing while the help or the list is open, or the terminal is too small.
- Any level can be reached without winning.
- A pancake keeps its cuts and its hints in order, and its stars, but not a cut that's half picked or refused.
- The first win, by laying or lifting a cut, earns three stars with no hints seen, one with all of them seen, and otherwise two. The win's message counts only the hints seen by then, including those that R cleared.
- After R, an unwon level stays "started" if it had hints, and is new again if it only had cuts.
- The list of levels has levels 1 to 7, the current one, and any other with cuts, stars or hints, even cleared ones. Closing it leaves a half-picked cut as it was, and Enter drops that cut, even on the current level.
- Each change is saved as it happens, and so is opening a pancake. So a seed that was only looked at isn't new to `--new`.
- Rules 8 and 11 only carry what was saved into the next run. A hint, a win or an R under `--no-save`, or one that's lost to "Not saved", counts just in its own run.
- With no options the game opens the pancake that was left. A seed opens at the level where it was left, or level 1, and a level alone belongs to the last seed.
- The game doesn't start, and exits with 1, if its save is damaged, can't be read, created or locked, or is in use, or if there's no home folder to keep it in. An empty save is as good as none.
- If its save can be read but not written, as on a full disk, the game starts, and shows "Not saved" once there's something to save.
- A save is damaged if it isn't in the game's format. It has no checksum, so an edit that keeps to the format is believed.
- A saved cut or hint that its pancake wouldn't allow is dropped, and the stars stay. If the cuts that are left serve everyone, that's a win.
- The save's lock is an empty file beside it, with `.lock` added to the name. It stays there, and locks nobody out once the game has ended.
- Only a save's bytes count, so an exact copy isn't a change. If a save that was changed is put back as this run left it, or is deleted or emptied, saving carries on.
- A folder, a pipe or a device in the save's place counts as a change. A save that can't be read during play isn't written, and that's "Not saved" too.
- If the save's folder is away on quitting, that's "Not saved", even if every change had been saved.
- Closing the terminal, or a signal such as SIGTERM, checks and writes the save as quitting does.
- After a save fails, "Not saved" takes the title's place until a later change is saved. Quitting tries once more, says "Not saved" only if that fails too, and has its usual exit code.
- A new pancake has some of each kind of topping, and at most five toppings on a piece of the hidden solution.
- Without color, the status calls the clear notches "bold" and not "green". A win on the highest level says "That was the last pancake.", and Enter stays there.
- A served guest's number is left off a piece that has no room for it.
- It uses 256 colors inside tmux, and where TERM is xterm, putty or tmux, contains 256color or begins with konsole, even if they aren't detected. NO_COLOR turns colors off. In 16 colors, pieces can look alike, and no patterns are drawn.
- Alt with `[` or a capital `O` is read as Esc and that key, as Alt with any other is.
- On a terminal smaller than 80 by 24, the game waits, and takes no cuts.
