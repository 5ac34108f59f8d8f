// What each screen shows, and where.
import extra/term_ui as ui
import extra/tui { Run }
import ./app { App }
import ./game { Game }
import ./help
import ./kitchen { Level }
import ./knife { cut_name }
import ./level_list
import ./order_list
import ./palette
import ./picture { Zoom }
import ./status

const usual_title = Run { text: " Fair Cuts of Pancake", style: palette.strong }

// This takes the title's place, since the longest top line has no room for both.
const not_saved = Run { text: " Not saved ", style: palette.alarm }

const title_rows = 1
const status_rows = 1
const key_rows = 1

// The blank columns between the pancake and the orders.
const gap = 1

// The size of the picture, and the blank columns and rows that center the game on the terminal.
pub data Layout { zoom: Zoom, padding: (Int, Int) }

// Returns none if the terminal is too small for the game.
pub fn Layout.within(columns: Int, rows: Int) -> Layout? {
  free_columns = columns - gap - order_list.width
  free_rows = rows - title_rows - status_rows - key_rows
  zoom = try Zoom.largest_within(free_columns, free_rows)
  Layout { zoom, padding: ((free_columns - zoom.columns()) / 2, (free_rows - zoom.rows()) / 2) }
}

pub fn show(app: App, layout: Layout?, is_unsaved: Bool, has_color: Bool) {
  title = if is_unsaved { not_saved } else { usual_title }
  if layout is some(Layout { zoom, padding }) {
    ui.column(padding: padding, () => match app.screen {
      :pancake | :help => show_table(app, title, zoom, has_color)
      :levels(marked) => show_levels(app, title, marked, zoom)
    })
  } else {
    if is_unsaved { ui.styled_text([not_saved]) }
    ui.text("The pancake needs a terminal of 80 by 24. Make this one larger, or press Q to quit.")
  }

  if app.screen is :help { help.show() }
}

fn show_table(app: App, title: Run, zoom: Zoom, has_color: Bool) {
  ui.styled_text(
    [
      title,
      Run { text: "   level {app.level}", style: palette.quiet },
      Run { text: star_list(app.game), style: palette.star_style },
      Run { text: hint_list(app.game), style: palette.hint_style },
    ],
    wraps: false,
  )

  ui.row(height: :fixed(zoom.rows()), gap: gap, () => {
    ui.canvas(
      width: :fixed(zoom.columns()),
      (edit frame) => picture.draw(edit frame, app.game, app.knife, app.aim(), zoom),
    )
    order_list.show(app.game, app.level, zoom.rows())
  })

  status.show(app, has_color)
  show_keys("A-P ←→ Space cut  U undo  R reset  ? hint  [ ] level  S list  Tab help  Q quit")
}

fn show_levels(app: App, title: Run, marked: Level, zoom: Zoom) {
  ui.styled_text([title, Run { text: "   {level_list.summary(app)}" }], wraps: false)
  level_list.show(app, marked, zoom.rows() + status_rows)  // This screen has no status.
  show_keys("↑↓ move  Enter go to the level  Esc or S close  Q quit")
}

fn show_keys(keys: Str) { ui.label(" {keys}", style: palette.quiet) }

fn star_list(game: Game) -> Text {
  award = game.award else return ""
  " {award.symbols()}"
}

fn hint_list(game: Game) -> Text {
  if game.visible_hints.is_empty() { return "" }
  "   hints {game.visible_hints.map(hint => cut_name(hint)).join(" ")}"
}
