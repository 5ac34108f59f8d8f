// Saves each change as it happens.
import io
import ./app { App }
import ./progress { Progress, SeedProgress }
import ./save_file { SaveFile }

pub type Autosave {
  file: SaveFile,
  // What the save should hold: all that was loaded, and this run's changes. It's frozen, since this
  // is part of the state that's copied at each key.
  progress: Frozen<Progress>,
  // Why the last write failed, if it did. It's only tried again at a change, or at the end.
  pub readonly failure: io.Error? = none,
}

pub fn Autosave.new(take file: SaveFile, take loaded: Progress) -> Autosave {
  Autosave { file, progress: Frozen.of(loaded) }
}

pub fn Autosave.catch_up(edit self, app: App) {
  latest = app.progress()
  if not @progress.has_recorded(app.seed, latest) { @write(app.seed, latest) }
}

// This is the last chance for a write that failed, and to notice that the save was deleted or
// replaced after the last change.
pub fn Autosave.finish(edit self, app: App) {
  if @failure is not none or not @file.is_intact() { @write(app.seed, app.progress()) }
}

fn Autosave.write(edit self, seed: Int, latest: SeedProgress) {
  @progress.edit_value(progress => progress.record(seed, latest))
  @failure = none
  @file.write(@progress.value) catch e { @failure = e }
}
