# Reviews

## 2027-01-06, at fef84b5
I found two bugs. Both lose stars without a warning, and both need something outside the game to touch its files while it runs. I found none in the cuts, the serving, the hints, the stars or R.

### Bugs, worst first
Each case begins with no saves, and was seen in the built program.

**1. A save that's replaced while the game is open is overwritten, even the seeds that this run never played.** A player could meet this by restoring a backup, or by syncing the save from another computer.
- Input: run `--save backup --seed 8`, and type `ciq`, which wins three stars. Start `--save s --seed 9`, and leave it open. In a shell, `mv backup s` (`cp` does the same to `s`). Type `?q` in the game, and then run `--save s --seed 8`.
- Right answer: level 1 has C-I laid and three stars, since a hint on seed 9 shouldn't erase seed 8. Rule 9 says that every pancake comes back as last seen, unless the game said "Not saved".
- What it did: it gave no warning and exited with 0. Seed 8 is uncut, with no stars, and no file has them any more.
- The loss can go the other way too. Win seed 8 with `ci`, copy an older save over `s`, and type `q`. It gives no warning, and the next run has no stars.

**2. If the lock is deleted while the game is open, a second copy starts, and the first then erases its wins.** This is less likely, but a player who is told that the save is in use may take the empty lock for a stale one.
- Input: start `--save s --seed 9`, and leave it open. `rm s.lock`. In another terminal, run `--save s --seed 8`, and type `ciq`. Type `?q` in the first game, and then run `--save s --seed 8`.
- Right answer: the second copy doesn't start, as README.md says of a save that's in use. If it does start, its three stars come back, by rule 9.
- What it did: both copies played, gave no warning and exited with 0. Seed 8 is uncut, with no stars.

### Named gaps, for the owner to decide
README.md or NOTES.md names each of these, so they aren't bugs.
- **Should Q try a failed save again?** With `--save d/s --seed 8`, move `d` away, type `ci`, move it back and type `q`. It says that the win is lost, though it could have been saved by then. An R is lost in the same way, and a second R doesn't save it.
- **Are 16 colors good enough?** Solved, `--seed 3 --level 7` gives its eight guests' pieces just four colors where TERM is linux or screen, against the spec. So it does for screen-256color-bce and konsole, which have 256, when COLORTERM isn't set.
- **Should every served guest's number be on their piece?** At 80 by 24, one was missing in 358 of 30,000 solved pancakes of level 7, such as seed 170. The piece's color always showed, but that's no help under NO_COLOR.
- **Should the save have a checksum?** With `"stars":3` changed to `"stars":1`, the game says "with no hints! 1 star", and no later win can mend that.
- **Should cleared hints cost stars?** This is the open question in NOTES.md. With `--seed 8 --level 2`, `??rfpci` wins one star "with 2 hints", though none is on the screen.

### Tried, with nothing found
- 12,800 random moves in 64 games of the built program, against a separate model that reads the screen and searches for the best assignment. They included 842 Rs, 862 kills and restarts, 210 first wins, the list, and changes of level and seed. The pancakes matched those of the build before R, whose save also opens.
- R sent in one burst with Q, Ctrl-C, Tab, S and the brackets. Ctrl-R, F3, a cursor report and a pasted `r` don't start over. Alt-R does, since it's read as Esc and R.
- R behind the help and the list, screens from 1 by 1 to 500 by 200, and four signals just after R.
- Saves that were cut short, doubled, deeply nested or had a seed twice; links that were good, dangling or looped; odd file names and home folders; and the game piped into itself.
- The smallest seed with the largest level, and 10,000 played levels in one seed, which start in 2.3 s.
- 210,000 new pancakes. Each was finished, and no toppings overlapped.

## 2027-01-06, a second review, at 5ff8412
I looked where the first review didn't: at tmux and job control, the timing of keys, the picture as a player reads it, and other kinds of save. I found one small bug. The code hasn't changed, so the two bugs above are still open.

### Bug
**3. In tmux, Esc and then `[` or a capital `O` within half a second are both ignored.** The screen stays truthful, so the harm comes only to a player who types on without looking. No stars are lost. I saw it in the built program, under tmux 3.3a with its default settings. The keys must come through an attached client.
- Input: with no save, run `--save s --seed 8 --level 7` in tmux, and type `fo?d`. Press Esc, and 0.3 s later `[`. Wait two seconds, and type `r`.
- Right answer: Esc cancels D, and `[` goes to level 6, as README.md says of those keys. R starts level 6 over, and level 7 keeps F-O and its hint. With `]` in place of `[`, both keys work, and level 7 does keep them.
- What it did: it stayed on level 7, asking "From D to where?". R then cleared level 7's cut and hint, and saved that.
- With `O` and `C` in place of `[` and `r`, it lays C-D, from the notch that was cancelled. It should refuse C-O, as it does for `o` and `c`.
- The Esc that closes the list of levels is lost before a `[` in the same way.
- A gap of 0.7 s works. Outside tmux, both keys are lost at a gap of 20 ms, and work at 70 ms.

### Named gaps, for the owner to decide
These add to the list above.
- **In 16 colors, a refused or aimed cut can nearly vanish.** The notes warn only that pieces look alike. With TERM=linux and `--seed 8 --level 7`, type `fohm`. Of the refused cut's 17 pixels, 15 are red on the same red, and the berry in its way takes that red too. The blue preview is lost on blue pieces in the same way.
- **Under NO_COLOR, the status still says "The green notches are clear".** They're bold and the others dim, but nothing says so.
- **Should an emptied save be reported?** Win seed 8 with `ci`, quit, and cut the save to no bytes, as a failed copy might. The game starts with no stars and no warning.
- **Should `--no-save` give free hints?** On seed 8, level 2, type `??q` with `--no-save`. In a saved run, `fpci` then wins three stars.

### Tried, with nothing found
- 4,800 boards on 600 pancakes, read from the built program's screen at both sizes. I filled the regions between the drawn cuts, and compared them with separate geometry. Every cut showed, no color leaked across one, and each topping and each guest's number that was drawn lay in its own region. Every plate, "is waiting" and "wants another's piece" agreed with the picture, and no order was cut short.
- 14,400 refused cuts on those boards, for just the right green notches and red toppings.
- In tmux: Ctrl-Z, `bg` and `fg`; a resize, a second copy and a `kill` while suspended; starting in the background; Ctrl-S; and shrinking the terminal with the help open.
- Closing the terminal after a win, even with SIGHUP ignored. The game ended, freed its lock and kept the win.
- 300 kills during bursts of changes. The save stayed whole with its stars, and stray files didn't pile up.
- A limit on file size, and Ctrl-C or SIGTERM after a failed save. Each said "Not saved".
- Saves that were other JSON, all zeros, or had an unknown field, or a level or field twice. Each was refused and left alone. One with a byte-order mark or CRLF opens, and a private one stays private.
- A lock that's a folder, a pipe or a file with contents, and 22 odd command lines.
- 30 other keys and terminal replies, including the keypad, the Linux console's function keys, and a color reply with `rgb` in it. None made a stray cut or an unwanted R.
- The list's total, and the time for each key, with 10,000 won levels. Keys took 3 to 12 ms on average.
