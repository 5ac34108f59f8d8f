// pancake
//
// Plays Fair Cuts of Pancake on the terminal until the player quits.
import cli
import colors { ColorSupport }
import io
import screen_io { ScreenIo }
import settings
import terminal
import extra/term_ui as ui
import ./app { App }
import ./kitchen { Level }
import ./view

// Cut a pancake so that every guest gets the toppings they ordered.
data Options {
  seed: Int?,        // which pancakes to make, if not new ones
  level: Level = 1,  // the level to start at
}

Options is cli.Cli { seed as "--seed N", level as "--level N" }

// A fresh seed is short enough to write down.
const fresh_seeds = 1_000_000

// How long the program has to finish after a signal such as SIGTERM.
const time_to_stop = 5s

// Sixteen colors are too few to give each piece its own, and the library settles for those on some
// terminals that have 256.
fn color_support() -> ColorSupport {
  detected = terminal.palette(:output)
  name = Env.get("TERM") else return detected
  has_256 =
    name is "xterm" | "putty" | "tmux" or name.ends_with("-256color") or settings.has("TMUX")
  if detected is :ansi16 and has_256 { :ansi256 } else { detected }
}

// Takes over the terminal, runs the view until it ends, and then puts the terminal back.
fn run_on_screen(edit app: App) -> ui.Ending {
  // The game reads single keys, so Esc and a quick letter after it are two keys.
  ui_options = ui.Options { uses_mouse: false, uses_alt: false, palette: color_support() }
  (ending, received) = terminal.full_screen(time_to_stop, screen => with ScreenIo = screen.io() {
    ui.run(edit app, ui_options, (edit draft, edit provider) => with ui.View = edit provider {
      view.show(edit draft)
    })
  })

  // If a signal stopped the program, it exits by that signal once main has returned.
  if received is some(signal) { Signals.exit_with_signal(signal) }
  ending
}

fn main() -> u8 {
  options = cli.read<Options>("pancake") catch e { return cli.report(e) }
  var app = App.new(options.seed else Random.below(fresh_seeds), options.level)
  ending = run_on_screen(edit app) catch e {
    return io.report(1, "pancake: can't use the terminal: {e}")
  }

  match ending {
    :quit => {
      Console.print("To come back to this pancake, add --seed {app.seed} --level {app.level}")
      0
    }
    :interrupted => 130  // as a shell reports Ctrl-C
  }
}
