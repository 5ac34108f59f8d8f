// Saves each change as it happens.
import io
import ./app { App }
import ./progress { SeedProgress }
import ./save_file { SaveFile }

pub type Autosave {
  // What was last written, or failed to be. A write that fails isn't tried again until a change.
  last_tried: SeedProgress? = none,
  // Why the last write failed, if it did.
  pub readonly failure: io.Error? = none,
}

pub fn Autosave.new() -> Autosave { Autosave {} }

pub fn Autosave.catch_up(edit self, app: App, save: SaveFile) {
  latest = app.progress()
  is_as_found = save.found.last_seed == app.seed and save.found.seeds.get(app.seed) == latest
  has_changed = if @last_tried is some(tried) { tried != latest } else { not is_as_found }
  if not has_changed { return }

  @last_tried = latest
  @failure = none
  save.write(app.seed, latest) catch e { @failure = e }
}
