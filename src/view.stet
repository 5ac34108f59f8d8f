// What the screen shows, and what each key does.
import extra/term_ui as ui
import extra/tui { Run, Style }
import ./app { App, Notice }
import ./game { Game }
import ./geometry { Notch, notch_count }
import ./kitchen { Level }
import ./knife { cut_name, notch_letter }
import ./level_list
import ./order_list
import ./palette
import ./picture { Zoom }
import ./stars { Award }

const good_news = Style { color: :green, bold: true }
const warning = Style { color: :red, bold: true }

const usual_title = Run { text: " Fair Cuts of Pancake", style: Style { bold: true } }

// This takes the title's place, since the longest top line has no room for both.
const not_saved = Run { text: " Not saved ", style: Style { ..warning, reverse: true } }

// The title, the status and the keys take a row each.
const rows_of_text = 3

// This runs again after every key, so the state changes only inside a handler.
pub fn show(edit app: App, is_unsaved: Bool = false, has_color: Bool = true) {
  if is_letter_pressed('Q') { ui.quit() }
  title = if is_unsaved { not_saved } else { usual_title }
  ui.with_size((columns, rows) => {
    largest = Zoom.largest_within(columns - order_list.width - 1, rows - rows_of_text)
    handle_escape_pairs(edit app, has_room: largest is not none)
    zoom = largest else {
      if is_unsaved { ui.styled_text([not_saved]) }
      return ui.text(
        "The pancake needs a terminal of 80 by 24. Make this one larger, or press Q to quit."
      )
    }

    width = zoom.columns() + 1 + order_list.width
    height = zoom.rows() + rows_of_text
    padding = ((columns - width) / 2, (rows - height) / 2)
    if app.marked_level is some(marked) {
      ui.column(padding: padding, () => show_levels(app, title, marked, height))
      handle_list_keys(edit app, marked)
    } else {
      ui.column(padding: padding, () => show_table(app, title, zoom, has_color))
      handle_keys(edit app)
    }
  })

  if app.is_reading_help { show_help(edit app) }
}

fn show_table(app: App, title: Run, zoom: Zoom, has_color: Bool) {
  ui.styled_text(
    [
      title,
      Run { text: "   level {app.level}", style: Style { dim: true } },
      Run { text: star_list(app.game), style: palette.star_style },
      Run { text: hint_list(app.game), style: Style { color: :green } },
    ],
    wraps: false,
  )

  ui.row(height: :fixed(zoom.rows()), gap: 1, () => {
    ui.canvas(
      width: :fixed(zoom.columns()),
      (edit frame) => picture.draw(edit frame, app.game, app.knife, zoom),
    )
    order_list.show(app.game, app.level, zoom.rows())
  })

  (message, style) = status(app, has_color)
  ui.label(" {message}", style: style)
  show_keys("A-P ←→ Space cut  U undo  R reset  ? hint  [ ] level  S list  Tab help  Q quit")
}

fn show_levels(app: App, title: Run, marked: Level, rows: Int) {
  ui.styled_text([title, Run { text: "   {level_list.summary(app)}" }], wraps: false)
  level_list.show(app, marked, rows - 2)  // The title and the keys take a row each.
  show_keys("↑↓ move  Enter go to the level  Esc or S close  Q quit")
}

fn show_keys(keys: Str) { ui.label(" {keys}", style: Style { dim: true }) }

fn star_list(game: Game) -> Text {
  award = game.award else return ""
  " {award.symbols()}"
}

fn hint_list(game: Game) -> Text {
  if game.hints.is_empty() { return "" }
  "   hints {game.hints.map(hint => cut_name(hint)).join(" ")}"
}

const help_text = """
  Cut the pancake so that every guest gets a piece with the toppings they
  ordered. "2 berries" means exactly two, and "2+ berries" two or more. A
  topping that an order doesn't mention doesn't matter.

  Each piece serves one guest, and pieces may be left over. They're handed
  out for you, to as many guests as can be. No cut may touch a topping.
  A first win earns three stars with no hints, one with all, or else two.

  A to P        pick a notch: two make a cut, or lift one that's there
  ← → Space     move around the rim and pick, to preview a cut
  Esc           cancel a cut that's half picked
  U, Backspace  lift the last cut
  R             start over: hints you've seen still count for stars
  ?             reveal one of the chef's hidden cuts
  [ ]           go to the previous or the next level
  S             list the levels and their stars
  Q             quit

  Press Tab or Esc to go back.
  """

fn show_help(edit app: App) {
  ui.dialog("help", "How to play", width: :fixed(76), () => {
    for line in help_text.lines() { ui.label(line) }
    if ui.is_pressed(:tab) or ui.is_pressed(:escape) { app.back_out() }
    if is_letter_pressed('Q') { ui.quit() }
  })
}

fn handle_keys(edit app: App) {
  for notch in 0..notch_count {
    if is_letter_pressed(notch_letter(notch)) { app.pick(notch) }
  }

  if ui.is_pressed(:right) { app.turn_knife(1) }
  if ui.is_pressed(:left) { app.turn_knife(-1) }
  if ui.is_pressed(:char(' ')) { app.pick(app.knife.at) }
  if ui.is_pressed(:enter) { app.confirm() }
  if ui.is_pressed(:escape) { app.back_out() }
  if is_letter_pressed('U') or is_backspace_pressed() { app.undo() }
  if is_letter_pressed('R') { app.start_over() }
  if ui.is_pressed(:char('?')) { app.ask_for_hint() }
  if ui.is_pressed(:char(']')) { app.change_level(1) }
  if ui.is_pressed(:char('[')) { app.change_level(-1) }
  if is_letter_pressed('S') { app.marked_level = app.level }
  if ui.is_pressed(:tab) { app.is_reading_help = true }
}

fn handle_list_keys(edit app: App, marked: Level) {
  if ui.is_pressed(:up) { app.move_mark(-1) }
  if ui.is_pressed(:down) { app.move_mark(1) }
  if ui.is_pressed(:enter) { app.go_to(marked) }
  if ui.is_pressed(:escape) or is_letter_pressed('S') { app.back_out() }
}

// Arrows begin with Esc and [ or O. When nothing follows those two, the library reports them as one
// key with Alt, even though Alt is turned off.
fn handle_escape_pairs(edit app: App, has_room: Bool) {
  ui.intercept_keys(event => {
    :key(:char(second), :alt) = event else return false
    if second is not '[' | 'O' { return false }

    // A screen that's too small only takes the keys of the help.
    if has_room or app.is_reading_help { app.back_out() }
    if has_room and second == '[' { app.change_level(-1) }
    if has_room and second == 'O' { app.pick(Notch('O' - 'A')) }
    true
  })
}

fn is_letter_pressed(capital: Char) -> Bool {
  ui.is_pressed(:char(capital)) or ui.is_pressed(:char(capital.lower_ascii()))
}

// Some terminals send Backspace as Ctrl-H.
fn is_backspace_pressed() -> Bool {
  ui.is_pressed(:backspace) or ui.is_pressed(:char('h'), mods: :ctrl)
}

fn status(app: App, has_color: Bool) -> (Text, Style) {
  if app.notice is some(notice) { return notice_text(notice, app.game) }
  if app.knife.start is some(start) {
    look = if has_color { "green" } else { "bold" }
    return (
      "From {notch_letter(start)} to where? The {look} notches are clear of toppings. Esc cancels.",
      Style {},
    )
  }

  if app.game.is_won() and app.game.award is some(award) {
    return (praise(award, app.level), good_news)
  }

  if app.game.cuts.size == app.game.cuts_allowed() {
    return ("Someone is still hungry. Press U, or pick a cut's two notches to lift it.", Style {})
  }

  ("Type the letters of two notches to cut between them.", Style {})
}

fn praise(award: Award, level: Level) -> Text {
  help = if award.hints_seen == 0 {
    "no hints"
  } else {
    award.hints_seen.with_noun("hint", "hints")
  }

  earned = award.stars.with_noun("star", "stars")
  next = if level == Int.max_value() {
    "That was the last pancake."
  } else {
    "Press Enter for the next pancake."
  }

  "Everyone is served, with {help}! {earned}. {next}"
}

fn notice_text(notice: Notice, game: Game) -> (Text, Style) {
  match notice {
    :hinted(cut) if game.cuts.has(cut) =>
      ("Hint: your cut {cut_name(cut)} is one of the chef's.", good_news)
    :hinted(cut) => ("Hint: the chef cuts {cut_name(cut)}.", good_news)
    :no_more_hints => ("That's every hint. Lay just those cuts, and everyone is served.", Style {})
    :started_over => ("Started over.", Style {})
    :lifted(cut) => ("Lifted {cut_name(cut)}.", Style {})
    :refused(cut, :through(topping)) =>
      ("{cut_name(cut)} would go through {topping.kind.named}.", warning)
    :refused(cut, :already_laid) => ("{cut_name(cut)} is already cut.", warning)
    :refused(_, :no_cuts_left) =>
      ("No cuts left. Press U, or pick a cut's two notches to lift it.", warning)
  }
}
