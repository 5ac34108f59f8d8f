// The file that progress is kept in. Its lock keeps out a second copy of the game, but a lock can
// be deleted and other programs ignore it, so each write also checks what it's replacing.
import file_changes { Snapshot }
import file_details
import io
import ./progress { Progress }

// This is part of the state that's copied at each key, so the bytes are frozen.
pub type SaveFile {
  path: Path,
  // What this run last read from the save, or wrote to it.
  confirmed: Frozen<List<u8>>,
  // What a later write failed to save. It may be there all the same, if only its sync failed.
  unconfirmed: Frozen<List<u8>>? = none,
}

// What's in the file now.
type Contents =
  | blank                          // it's missing or empty
  | confirmed                      // it's as this run left it
  | unconfirmed(Frozen<List<u8>>)  // the write that failed got there after all
  | changed                        // something else put it there

// Why the game can't start with a save.
pub type Trouble =
  | damaged
  | in_use
  | unreadable(io.Error)
  | not_created(io.Error)
  | not_locked(io.Error)

// A copy that has just been killed may take a moment to let go.
const time_to_unlock = 500ms

// Starts a save if it's missing or empty, and otherwise leaves it untouched. Keep the lock for as
// long as the save is used. The system releases it when the game ends, even by being killed.
pub fn SaveFile.open(path: Path) -> (SaveFile, Progress, io.Lock) fails Trouble {
  claim before file_changes.snapshot(_, _) { lock_beside returned _ }
  claim before Snapshot.replace_if_unchanged(current) { is_blank(current) }
  claim if fails Trouble.damaged or fails Trouble.in_use or fails Trouble.unreadable(_) {
    Snapshot.replace_if_unchanged never called
  }

  claim never uses files except [files.read, lock_beside, Snapshot.replace_if_unchanged]

  existing = io.stat(path) catch e { fail Trouble.unreadable(e) }
  if existing is some(stat) and stat.kind is not :file {
    fail Trouble.unreadable(
      io.error(path, if stat.kind is :folder { :is_folder } else { :not_file })
    )
  }

  lock = lock_beside(path) catch e {
    if e.reason is :busy { fail Trouble.in_use }
    fail if existing is none { Trouble.not_created(e) } else { Trouble.not_locked(e) }
  }

  // This comes after the lock, or it could miss the last change of a copy that's just ending.
  current = file_changes.snapshot(path) catch e { fail Trouble.unreadable(e) }
  if current.bytes is some(saved) and not saved.is_empty() {
    found = Progress.decode(saved) else fail Trouble.damaged
    return (SaveFile { path, confirmed: Frozen.of(saved) }, found, lock)
  }

  fresh = Progress.new().encode().into_bytes()
  current.replace_if_unchanged(path, fresh) catch e { fail Trouble.not_created(e) }
  (SaveFile { path, confirmed: Frozen.of(fresh) }, Progress.new(), lock)
}

spec fn is_blank(current: Snapshot) -> Bool { current.bytes is none or current.bytes == some([]) }

// The save itself can't be locked, since each write puts a new file in its place. A link is
// followed first, so that all of a save's names share one lock.
fn lock_beside(path: Path) -> io.Lock {
  io.lock("{file_details.resolve_link(path)}.lock", time_to_unlock)
}

fn SaveFile.read_again(self) -> Snapshot {
  // It was a file at the start, and reading a pipe that has taken its place could wait forever.
  if io.stat(@path) is some(stat) and stat.kind is not :file { fail io.error(@path, :changed) }
  file_changes.snapshot(@path)
}

// Decides whether the save is still this run's own.
fn SaveFile.recognize(self, current: Snapshot) -> Contents {
  saved = current.bytes else return :blank
  if saved.is_empty() { return :blank }
  if saved == @confirmed.value { return :confirmed }
  if @unconfirmed is some(written) and saved == written.value { return :unconfirmed(written) }
  :changed
}

// Returns false if the save has changed or gone since this run read or wrote it, or can't be read.
pub fn SaveFile.is_intact(self) -> Bool {
  current = @read_again() catch _ { return false }
  @recognize(current) is :confirmed
}

// Replaces the save in one step, so a failure or a kill leaves it whole. Fails with :changed if
// something else has changed it.
pub fn SaveFile.write(edit self, take progress: Progress) {
  claim before Snapshot.replace_if_unchanged(current) {
    is_blank(current) or (old self).is_own(current)
  }

  updated = Frozen.of(progress.encode().into_bytes())
  _ = take progress  // On a huge save, freeing this now makes the reads below faster.

  // A signal mustn't cancel the last change.
  as_cleanup(() => {
    current = @read_again()
    match @recognize(current) {
      :blank | :confirmed => {}
      :unconfirmed(written) => @confirmed = written
      :changed => fail io.error(@path, :changed)
    }

    @unconfirmed = updated
    current.replace_if_unchanged(@path, updated.value)
    (@confirmed, @unconfirmed) = (updated, none)
  })
}

spec fn SaveFile.is_own(self, current: Snapshot) -> Bool {
  current.bytes == @confirmed.value
    or (@unconfirmed is some(written) and current.bytes == written.value)
}
