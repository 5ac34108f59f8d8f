// The file that progress is kept in. One copy of the game has it at a time.
import file_details
import io
import ./progress { Progress, SeedProgress }

pub type SaveFile {
  path: Path,
  // The system releases this when the game ends, even by being killed.
  lock: io.Lock,
  // What the save held when it was opened.
  pub readonly found: Progress,
}

// Why the game can't start with a save.
pub type Trouble =
  | damaged
  | in_use
  | unreadable(io.Error)
  | not_created(io.Error)
  | not_locked(io.Error)

pub fn Trouble.describe(self, path: Path) -> Text {
  problem = match self {
    :damaged => "is damaged"
    :in_use => "is in use by another copy of the game"
    :unreadable(error) => "can't be read ({error.unquoted()})"
    :not_created(error) => "can't be created ({error.unquoted()})"
    :not_locked(error) => "can't be locked ({error.unquoted()})"
  }

  "the save {path.display()} {problem}"
}

// A copy that has just been killed may take a moment to let go.
const time_to_unlock = 500ms

// Starts a save if it's missing or empty, and otherwise leaves it untouched.
pub fn SaveFile.open(path: Path) -> SaveFile fails Trouble {
  claim before io.read(_, _) { lock_beside returned _ }
  claim if fails Trouble.damaged or fails Trouble.in_use or fails Trouble.unreadable(_) {
    io.save never called
  }

  claim never uses files except [files.read, lock_beside, io.save]

  existing = io.stat(path) catch e { fail Trouble.unreadable(e) }
  if existing is some(stat) and stat.kind is not :file {
    fail Trouble.unreadable(
      io.error(path, if stat.kind is :folder { :is_folder } else { :not_file })
    )
  }

  lock = lock_beside(path) catch e {
    if e.reason is :busy { fail Trouble.in_use }
    fail if existing is none { Trouble.not_created(e) } else { Trouble.not_locked(e) }
  }

  // This comes after the lock, or it could miss the last change of a copy that's just ending.
  saved = io.read(path) catch e {
    if e.reason is not :missing { fail Trouble.unreadable(e) }
    []
  }

  if saved.is_empty() {
    io.save(path, Progress.new().encode()) catch e { fail Trouble.not_created(e) }
    return SaveFile { path, lock, found: Progress.new() }
  }

  SaveFile { path, lock, found: Progress.decode(saved) else fail Trouble.damaged }
}

// The save itself can't be locked, since each write puts a new file in its place. A link is
// followed first, so that all of a save's names share one lock.
fn lock_beside(path: Path) -> io.Lock {
  io.lock("{file_details.resolve_link(path)}.lock", time_to_unlock)
}

// Replaces the save in one step, so a failure or a kill leaves it whole. A run plays just one seed,
// so the others are as they were found.
pub fn SaveFile.write(self, seed: Int, latest: SeedProgress) {
  var progress = @found
  progress.record(seed, latest)

  // A signal mustn't cancel the last change.
  as_cleanup(() => io.save(@path, progress.encode()))
}
