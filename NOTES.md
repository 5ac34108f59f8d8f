# Notes

## Open questions
None.

## Rules that must always hold
1. A topping is on the side of a cut where it really lies, however close the cut comes, and it counts on exactly one piece.
2. No cut ever goes through a topping, and a cut that misses them all is never refused for that.
3. Nobody is handed a piece that isn't what they ordered, and no piece goes to two guests.
4. As many guests are served as these pieces could possibly serve.
5. Every pancake can be solved with the cuts that I'm given.
6. A hint shows me one more of the hidden cuts, and following all the hints wins.
7. No two pieces have the same color, on a terminal with the 256 colors that the game needs.
8. A pancake's stars are set by all the hints that I saw before first winning it, in whatever run, and never change afterward. That includes the hints that R cleared. But a hint or a win under `--no-save`, or one that's lost to "Not saved", counts just in its own run.
9. Within the limit that README.md gives, however the game ends, even by being killed, every pancake comes back as I last saw it, unless it said "Not saved" or I chose `--no-save`.
10. Each seed and level always gives the same pancake.
11. Right after R, the pancake shows no cuts and no hints, and that's how I find it if I leave and come back, in this run or the next. But an R under `--no-save`, or one that's lost to "Not saved", counts just in its own run.
12. R changes no other pancake.
13. The game never writes over progress that it hasn't read, short of the limit that README.md gives.

## Other rules that a player would notice
### Playing
- Every guest wants at least one topping, so a bare sliver serves nobody. Guests may change pieces to make room for later ones.
- A cut between neighboring notches is allowed, and uses up a cut like any other.
- Lifting a cut can be the first win. The win's message counts only the hints seen by then. On the highest level it says "That was the last pancake.", and Enter stays there.
- R leaves the knife at its notch, and hints are then chosen as on an untouched pancake. The status says "Started over." until the next move, even if there was nothing to clear. An unwon level stays "started" if it had hints, and is new again if it only had cuts.
- The list of levels has levels 1 to 7, the current one, and any other with cuts, stars or hints, even cleared ones.
- A cut that's half picked or refused isn't kept when I leave a pancake. Enter in the list drops it even on the current level, and closing the list doesn't.
- No move is made behind the help or the list, or on a terminal that's too small.
- Alt with any key, even `[` or a capital `O`, is read as Esc and that key.

### The picture
- A refused cut stays in sight until the next move, in red if a topping was in its way.
- A topping is a disc. A cut that only just misses one is drawn unbroken, and the topping is drawn flush against it.
- Laying a cut never changes the color of one side of it. Lifting an earlier cut may recolor the pieces.
- A served guest's number is left off a piece that has no room for it.
- The game uses 256 colors inside tmux, and where TERM is xterm, putty or tmux, contains 256color or begins with konsole, even if they aren't detected. In 16 colors, no patterns are drawn to tell pieces apart.
- NO_COLOR turns colors off. Without color, the status calls the clear notches "bold" and not "green".

### Saving
- Opening a pancake is saved as a change is, so a seed that was only looked at isn't new to `--new`.
- The game exits with 1 if it refuses its save. It also does if the save can't be locked, or if there's no home folder to keep it in. An empty save is as good as none.
- A save is damaged if it isn't in the game's format. It has no checksum, so an edit that keeps to the format is believed. If the saved cuts that a pancake allows serve everyone, that's a win.
- The lock is an empty file. It stays there, and locks nobody out once the game has ended.
- Only a save's bytes count, so an exact copy isn't a change, and a folder, a pipe or a device in its place is. If a save that was changed is put back as this run left it, or is deleted or emptied, saving carries on.
- "Not saved" takes the title's place, and doesn't change the exit code. With a save that can be read but not written, as on a full disk, the game starts, and says it once there's something to save. It also says it if the save can't be read during play, which is then not written, and on quitting while the save's folder is away, even if every change had been saved.
- Closing the terminal, or a signal such as SIGTERM, checks and writes the save as quitting does.
