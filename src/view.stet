// What the screen shows, and what each key does.
import extra/term_ui as ui
import extra/tui { Style }
import ./app { App, Notice }
import ./geometry { notch_count }
import ./knife { cut_name, notch_letter }
import ./picture { Zoom }

const warning = Style { color: :red, bold: true }

// This runs again after every key, so the state changes only inside a handler.
pub fn show(edit app: App) {
  ui.label(" Fair Cuts of Pancake", style: Style { bold: true })
  ui.canvas((edit frame) => {
    zoom = Zoom.largest_within(frame.columns, frame.rows) else Zoom.small
    picture.draw(edit frame, app.game, app.knife, zoom)
  })

  (message, style) = status(app)
  ui.label(" {message}", style: style)
  ui.label(" A-P notch  ←→ Space aim  U undo  Q quit", style: Style { dim: true })
  handle_keys(edit app)
}

fn handle_keys(edit app: App) {
  for notch in 0..notch_count {
    if is_letter_pressed(notch_letter(notch)) { app.pick(notch) }
  }

  if ui.is_pressed(:right) { app.turn_knife(1) }
  if ui.is_pressed(:left) { app.turn_knife(-1) }
  if ui.is_pressed(:char(' ')) or ui.is_pressed(:enter) { app.pick(app.knife.at) }
  if ui.is_pressed(:escape) { app.cancel() }
  if is_letter_pressed('U') or ui.is_pressed(:backspace) { app.undo() }
  if is_letter_pressed('Q') { ui.quit() }
}

fn is_letter_pressed(capital: Char) -> Bool {
  ui.is_pressed(:char(capital)) or ui.is_pressed(:char(capital.lower_ascii()))
}

fn status(app: App) -> (Text, Style) {
  if app.notice is some(notice) { return notice_text(notice) }
  if app.knife.start is some(start) {
    return (
      "From {notch_letter(start)} to where? The green notches are clear of toppings. Esc cancels.",
      Style {},
    )
  }

  if app.game.is_won() {
    return ("Everyone is served!", Style { color: :green, bold: true })
  }

  if app.game.cuts.size == app.game.cuts_allowed() {
    return ("Someone is still hungry. Press U, or pick a cut's two notches to lift it.", Style {})
  }

  ("Type the letters of two notches to cut between them.", Style {})
}

fn notice_text(notice: Notice) -> (Text, Style) {
  match notice {
    :lifted(cut) => ("Lifted {cut_name(cut)}.", Style {})
    :refused(cut, :through(topping)) =>
      ("{cut_name(cut)} would go through {topping.kind.named}.", warning)
    :refused(cut, :already_laid) => ("{cut_name(cut)} is already cut.", warning)
    :refused(_, :no_cuts_left) =>
      ("No cuts left. Press U, or pick a cut's two notches to lift it.", warning)
  }
}
