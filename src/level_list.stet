// The list of a seed's levels, with how far each has got.
import extra/term_ui as ui
import extra/tui { Run, Style }
import ./app { App }
import ./game { Attempt }
import ./kitchen { Level }
import ./palette

// The rows above and below the levels, which say whether there are more.
const other_rows = 2

pub fn summary(app: App) -> Text {
  total = app.attempts().values().sum(attempt => Int(attempt.award?.stars else 0))
  "seed {app.seed}   {total.with_noun("star", "stars")} in all"
}

// A list that's too long scrolls, to keep the mark near the middle. The library's own list isn't
// used, because it takes more keys than the arrows.
pub fn show(app: App, marked: Level, rows: Int) {
  (levels, attempts) = (app.listed_levels(), app.attempts())
  count = min(levels.size, rows - other_rows)
  marked_row = levels.find(marked) else panic("the marked level isn't listed")
  first = (marked_row - count / 2).clamp(0, levels.size - count)
  digits = "{levels[levels.size - 1]}".size

  ui.column(height: :fixed(rows), () => {
    ui.label(if first > 0 { "   ↑ more" } else { "" }, style: palette.quiet)
    for level in levels[first..first + count] {
      is_marked = level == marked
      name = " {if is_marked { ">" } else { " " }} level {"{level}".pad_end(digits)} "
      ui.styled_text(
        [
          Run { text: name, style: Style { reverse: is_marked } },
          Run { text: "  " },
          standing(attempts.get(level) else Attempt {}),
        ],
        wraps: false,
      )
    }

    ui.label(if first + count < levels.size { "   ↓ more" } else { "" }, style: palette.quiet)
  })
}

fn standing(attempt: Attempt) -> Run {
  if attempt.award is some(award) {
    return Run { text: award.symbols(), style: palette.star_style }
  }

  if attempt.is_blank() {
    Run { text: "new", style: palette.quiet }
  } else {
    Run { text: "started" }
  }
}
