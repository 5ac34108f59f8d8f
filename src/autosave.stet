// Saves each change as it happens.
import io
import ./app { App }
import ./progress { SeedProgress }
import ./save_file { SaveFile }

pub type Autosave {
  save: SaveFile,
  // What was last written, or failed to be. A write that fails is only tried again at a change, or
  // at the end.
  last_tried: SeedProgress? = none,
  // Why the last write failed, if it did.
  pub readonly failure: io.Error? = none,
}

pub fn Autosave.new(take save: SaveFile) -> Autosave { Autosave { save } }

pub fn Autosave.catch_up(edit self, app: App) {
  latest = app.progress()
  is_as_found = @save.found.last_seed == app.seed and @save.found.seeds.get(app.seed) == latest
  has_changed = if @last_tried is some(tried) { tried != latest } else { not is_as_found }
  if has_changed { @write(app.seed, latest) }
}

// This is the last chance for a write that failed, and to notice that the save was deleted or
// replaced after the last change.
pub fn Autosave.finish(edit self, app: App) {
  if @failure is not none or not @save.is_intact() { @write(app.seed, app.progress()) }
}

fn Autosave.write(edit self, seed: Int, latest: SeedProgress) {
  @last_tried = latest
  @failure = none
  @save.write(seed, latest) catch e { @failure = e }
}
