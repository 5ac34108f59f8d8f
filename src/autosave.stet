// Saves each change as it happens.
import io
import ./app { App }
import ./progress { Progress, SeedProgress }
import ./save_file { SaveFile }

// This is part of the state that's copied at each key, so whatever can be large is frozen.
pub type Autosave {
  file: SaveFile,
  // A run plays just one seed, so each write takes the others from here. It never changes.
  loaded: Frozen<Progress>,
  // This run's seed as of its last change, saved or not. It's none until the first one, unless
  // the last run played this seed too.
  played: Frozen<SeedProgress>?,
  // Why the last write failed, if it did. It's only tried again at a change, or at the end.
  pub readonly failure: io.Error? = none,
}

pub fn Autosave.new(take file: SaveFile, take loaded: Progress, seed: Int) -> Autosave {
  // Going to another seed is a change, since the next run has to start there.
  played = if loaded.last_seed == seed {
    loaded.seeds.get(seed).map(left => Frozen.of(left))
  } else {
    none
  }

  Autosave { file, loaded: Frozen.of(loaded), played }
}

pub fn Autosave.catch_up(edit self, app: App) {
  latest = app.progress()
  is_unchanged = @played is some(played) and played.value == latest
  if not is_unchanged { @write(app.seed, latest) }
}

// This is the last chance for a write that failed, and to notice that the save was deleted or
// replaced after the last change.
pub fn Autosave.finish(edit self, app: App) {
  if @failure is not none or not @file.is_intact() { @write(app.seed, app.progress()) }
}

fn Autosave.write(edit self, seed: Int, take latest: SeedProgress) {
  var progress = copy @loaded.value
  progress.record(seed, latest)
  @played = Frozen.of(latest)
  @failure = none
  @file.write(progress) catch e { @failure = e }
}
