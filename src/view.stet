// What each screen shows, and where.
import extra/term_ui as ui
import extra/tui { Run, Style }
import ./app { App, Notice }
import ./game { Game }
import ./kitchen { Level }
import ./knife { cut_name, notch_letter }
import ./level_list
import ./order_list
import ./palette
import ./picture { Zoom }
import ./stars { Award }

const good_news = Style { color: :green, bold: true }
const warning = Style { color: :red, bold: true }

const usual_title = Run { text: " Fair Cuts of Pancake", style: Style { bold: true } }

// This takes the title's place, since the longest top line has no room for both.
const not_saved = Run { text: " Not saved ", style: Style { ..warning, reverse: true } }

const title_rows = 1
const status_rows = 1
const key_rows = 1

// The blank columns between the pancake and the orders.
const gap = 1

// The size of the picture, and the blank columns and rows that center the game on the terminal.
pub data Layout { zoom: Zoom, padding: (Int, Int) }

// Returns none if the terminal is too small for the game.
pub fn Layout.within(columns: Int, rows: Int) -> Layout? {
  free_columns = columns - gap - order_list.width
  free_rows = rows - title_rows - status_rows - key_rows
  zoom = try Zoom.largest_within(free_columns, free_rows)
  Layout { zoom, padding: ((free_columns - zoom.columns()) / 2, (free_rows - zoom.rows()) / 2) }
}

pub fn show(app: App, layout: Layout?, is_unsaved: Bool, has_color: Bool) {
  title = if is_unsaved { not_saved } else { usual_title }
  if layout is some(Layout { zoom, padding }) {
    ui.column(padding: padding, () => match app.screen {
      :pancake | :help => show_table(app, title, zoom, has_color)
      :levels(marked) => show_levels(app, title, marked, zoom)
    })
  } else {
    if is_unsaved { ui.styled_text([not_saved]) }
    ui.text("The pancake needs a terminal of 80 by 24. Make this one larger, or press Q to quit.")
  }

  if app.screen is :help { show_help() }
}

fn show_table(app: App, title: Run, zoom: Zoom, has_color: Bool) {
  ui.styled_text(
    [
      title,
      Run { text: "   level {app.level}", style: Style { dim: true } },
      Run { text: star_list(app.game), style: palette.star_style },
      Run { text: hint_list(app.game), style: Style { color: :green } },
    ],
    wraps: false,
  )

  ui.row(height: :fixed(zoom.rows()), gap: gap, () => {
    ui.canvas(
      width: :fixed(zoom.columns()),
      (edit frame) => picture.draw(edit frame, app.game, app.knife, zoom),
    )
    order_list.show(app.game, app.level, zoom.rows())
  })

  (message, style) = status(app, has_color)
  ui.label(" {message}", style: style)
  show_keys("A-P ←→ Space cut  U undo  R reset  ? hint  [ ] level  S list  Tab help  Q quit")
}

fn show_levels(app: App, title: Run, marked: Level, zoom: Zoom) {
  ui.styled_text([title, Run { text: "   {level_list.summary(app)}" }], wraps: false)
  level_list.show(app, marked, zoom.rows() + status_rows)  // This screen has no status.
  show_keys("↑↓ move  Enter go to the level  Esc or S close  Q quit")
}

fn show_keys(keys: Str) { ui.label(" {keys}", style: Style { dim: true }) }

fn star_list(game: Game) -> Text {
  award = game.award else return ""
  " {award.symbols()}"
}

fn hint_list(game: Game) -> Text {
  if game.hints.is_empty() { return "" }
  "   hints {game.hints.map(hint => cut_name(hint)).join(" ")}"
}

const help_text = """
  Cut the pancake so that every guest gets a piece with the toppings they
  ordered. "2 berries" means exactly two, and "2+ berries" two or more. A
  topping that an order doesn't mention doesn't matter.

  Each piece serves one guest, and pieces may be left over. They're handed
  out for you, to as many guests as can be. No cut may touch a topping.
  A first win earns three stars with no hints, one with all, or else two.

  A to P        pick a notch: two make a cut, or lift one that's there
  ← → Space     move around the rim and pick, to preview a cut
  Esc           cancel a cut that's half picked
  U, Backspace  lift the last cut
  R             start over: hints you've seen still count for stars
  ?             reveal one of the chef's hidden cuts
  [ ]           go to the previous or the next level
  S             list the levels and their stars
  Q             quit

  Press Tab or Esc to go back.
  """

fn show_help() {
  ui.dialog("help", "How to play", width: :fixed(76), () => {
    for line in help_text.lines() { ui.label(line) }
  })
}

fn status(app: App, has_color: Bool) -> (Text, Style) {
  if app.notice is some(notice) { return notice_text(notice, app.game) }
  if app.knife.start is some(start) {
    look = if has_color { "green" } else { "bold" }
    return (
      "From {notch_letter(start)} to where? The {look} notches are clear of toppings. Esc cancels.",
      Style {},
    )
  }

  if app.game.is_won() and app.game.award is some(award) {
    return (praise(award, app.level), good_news)
  }

  if app.game.cuts.size == app.game.cuts_allowed() {
    return ("Someone is still hungry. Press U, or pick a cut's two notches to lift it.", Style {})
  }

  ("Type the letters of two notches to cut between them.", Style {})
}

fn praise(award: Award, level: Level) -> Text {
  help = if award.hints_seen == 0 {
    "no hints"
  } else {
    award.hints_seen.with_noun("hint", "hints")
  }

  earned = award.stars.with_noun("star", "stars")
  next = if level == Int.max_value() {
    "That was the last pancake."
  } else {
    "Press Enter for the next pancake."
  }

  "Everyone is served, with {help}! {earned}. {next}"
}

fn notice_text(notice: Notice, game: Game) -> (Text, Style) {
  match notice {
    :hinted(cut) if game.cuts.has(cut) =>
      ("Hint: your cut {cut_name(cut)} is one of the chef's.", good_news)
    :hinted(cut) => ("Hint: the chef cuts {cut_name(cut)}.", good_news)
    :no_more_hints => ("That's every hint. Lay just those cuts, and everyone is served.", Style {})
    :started_over => ("Started over.", Style {})
    :lifted(cut) => ("Lifted {cut_name(cut)}.", Style {})
    :refused(cut, :through(topping)) =>
      ("{cut_name(cut)} would go through {topping.kind.named}.", warning)
    :refused(cut, :already_laid) => ("{cut_name(cut)} is already cut.", warning)
    :refused(_, :no_cuts_left) =>
      ("No cuts left. Press U, or pick a cut's two notches to lift it.", warning)
  }
}
