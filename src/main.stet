// pancake
//
// Plays Fair Cuts of Pancake on the terminal until the player quits.
import cli
import file_changes
import io
import screen_io { ScreenIo }
import settings
import terminal
import extra/term_ui as ui
import ./app { App }
import ./autosave { Autosave }
import ./interface
import ./kitchen { Level }
import ./progress { Progress, SeedChoice }
import ./save_file { SaveFile }
import ./save_messages
import ./terminal_colors

// Apart from its lock, the game only writes a file that still holds what was just read from it.
claim never uses files except [
  files.read,
  save_file.lock_beside,
  file_changes.Snapshot.replace_if_unchanged,
]

// Only opening and writing the save can replace a file. Each has a claim of its own, in
// save_file.stet, that what it replaces is nobody else's progress.
claim never uses file_changes.Snapshot.replace_if_unchanged except [SaveFile.open, SaveFile.write]

// Cut a pancake so that every guest gets the toppings they ordered.
data Options {
  seed: Int?,       // which pancakes to make, if not the last ones
  level: Level?,    // the level to start at, if not the one that was left
  is_new: Bool,     // start a seed that hasn't been played
  save: cli.File?,  // where to keep progress, if not in ~/.fair-cuts-of-pancake
  no_save: Bool,    // read and write no save
}
  where not is_new or seed is none, "--new can't be used with --seed",
    not no_save or save is none, "--save can't be used with --no-save"

Options is cli.Cli {
  seed as "--seed N", level as "--level N", is_new as "--new", save as "--save FILE"
}

fn Options.seed_choice(self) -> SeedChoice {
  if @seed is some(seed) { :numbered(seed) } else if @is_new { :unused } else { :last }
}

// A fresh seed is short enough to write down.
const fresh_seeds = 1_000_000

// How long the program has to finish after a signal such as SIGTERM.
const time_to_stop = 5s

data State { app: App, autosave: Autosave? }

// Saving comes first, so the player never sees a change that's neither saved nor warned of.
fn save_and_show(edit state: State, has_color: Bool) {
  if edit state.autosave is some(autosave) { autosave.catch_up(state.app) }
  is_unsaved = state.autosave?.failure is not none
  interface.update(edit state.app, is_unsaved, has_color)
}

// Takes over the terminal, runs the view until it ends, and then puts the terminal back.
fn run_on_screen(edit state: State) -> ui.Ending {
  palette = terminal_colors.detect()
  has_color = palette is not :plain | :no_color

  // The game reads single keys, so Esc and a quick letter after it are two keys.
  ui_options = ui.Options { uses_mouse: false, uses_alt: false, palette }
  (ending, received) = terminal.full_screen(time_to_stop, screen => with ScreenIo = screen.io() {
    ui.run(edit state, ui_options, (edit draft, edit provider) => with ui.View = edit provider {
      save_and_show(edit draft, has_color)
    })
  })

  // If a signal stopped the program, it exits by that signal once main has returned.
  if received is some(signal) { Signals.exit_with_signal(signal) }
  ending
}

fn play(options: Options, take loaded: Progress, save: SaveFile?) -> u8 {
  seed = loaded.choose_seed(options.seed_choice(), Random.below(fresh_seeds))
  var state = State {
    app: App.resume(seed, loaded.open(seed, options.level)),
    autosave: if save is some(file) { Autosave.new(file, loaded, seed) } else { none },
  }

  ending = run_on_screen(edit state) catch e {
    return io.report(1, "pancake: can't use the terminal: {e}")
  }

  if edit state.autosave is some(autosave) { autosave.finish(state.app) }
  if state.autosave?.failure is some(failure) { save_messages.warn_not_saved(failure) }

  match ending {
    :quit => {
      Console.print("To come back to this pancake, add --seed {seed} --level {state.app.level}")
      0
    }
    :interrupted => 130  // as a shell reports Ctrl-C
  }
}

fn main() -> u8 {
  options = cli.read<Options>("pancake") catch e { return cli.report(e) }
  if options.no_save { return play(options, Progress.new(), none) }

  path = options.save?.path()
    else (settings.path("HOME/.fair-cuts-of-pancake") catch e {
      return save_messages.refuse_to_start("{e}")
    })
    else return save_messages.refuse_without_home()
  (save, loaded, _lock) = SaveFile.open(path) catch trouble {
    return save_messages.refuse_save(path, trouble)
  }

  play(options, loaded, save)
}
