// Types keys into the interface and returns what it shows, with no terminal and no save.
import extra/term_ui as ui
import extra/tui { Color, Frame }
import ./app { App }
import ./game { Game }
import ./geometry { Cut }
import ./interface
import ./knife { cut_name }
import ./puzzle { Puzzle }
import ./samples { sample_puzzle }
import ./screens { pancake_on, small_screen }

pub const left = "\x1b[D"
pub const right = "\x1b[C"
pub const up = "\x1b[A"
pub const down = "\x1b[B"

// Returns the keys that lay these cuts, such as "A-IE-M". The game ignores the dashes.
pub fn keys_for(cuts: [Cut]) -> Text { cuts.map(cut => cut_name(cut)).join("") }

pub fn winning_keys(app: App) -> Text { keys_for(app.game.puzzle.hidden_cuts) }

pub fn app_with(puzzle: Puzzle) -> App { App { seed: 0, level: 2, game: Game.new(puzzle) } }

pub fn sample_app() -> App { app_with(sample_puzzle()) }

pub fn render(edit session: ui.Session, edit app: App, is_unsaved: Bool = false) -> Frame {
  session.render((edit provider) => with ui.View = edit provider {
    interface.update(edit app, is_unsaved, has_color: true)
  })
}

pub fn frame_after(
  edit app: App,
  keys: Str,
  size: (Int, Int) = small_screen,
  is_unsaved: Bool = false,
) -> Frame {
  var session = ui.Session.new(size)
  session.send_keys(keys, uses_alt: false)
  render(edit session, edit app, is_unsaved)
}

// Returns the text on the screen after these keys are typed.
pub fn type_keys(edit app: App, keys: Str, size: (Int, Int) = small_screen) -> Text {
  frame_after(edit app, keys, size).text()
}

// This and the helpers below it type on a new sample puzzle.
pub fn screen_after(keys: Str) -> Text {
  var app = sample_app()
  type_keys(edit app, keys)
}

pub fn app_after(keys: Str) -> App {
  var app = sample_app()
  _ = type_keys(edit app, keys)
  app
}

pub fn cuts_after(keys: Str) -> List<Cut> { app_after(keys).game.cuts }

pub fn shows_ink(keys: Str, color: Color) -> Bool {
  var app = sample_app()
  pancake_on(frame_after(edit app, keys)).dots().any(dot => dot.color == color)
}
