// The line below the pancake, which says what just happened or what to do next.
import extra/term_ui as ui
import extra/tui { Style }
import ./app { App, Notice }
import ./game { Game }
import ./kitchen { Level }
import ./knife { cut_name, notch_letter }
import ./palette
import ./stars { Award }

pub fn show(app: App, has_color: Bool) {
  (message, style) = status_text(app, has_color)
  ui.label(" {message}", style: style)
}

fn status_text(app: App, has_color: Bool) -> (Text, Style) {
  if app.notice is some(notice) { return notice_text(notice, app.game) }
  if app.knife.start is some(start) {
    look = if has_color { "green" } else { "bold" }
    return (
      "From {notch_letter(start)} to where? The {look} notches are clear of toppings. Esc cancels.",
      Style {},
    )
  }

  if app.game.is_won() and app.game.award is some(award) {
    return (praise(award, app.level), palette.good_news)
  }

  if app.game.cuts.size == app.game.cuts_allowed() {
    return ("Someone is still hungry. Press U, or pick a cut's two notches to lift it.", Style {})
  }

  ("Type the letters of two notches to cut between them.", Style {})
}

fn praise(award: Award, level: Level) -> Text {
  help = if award.hints_seen == 0 {
    "no hints"
  } else {
    award.hints_seen.with_noun("hint", "hints")
  }

  earned = award.stars.with_noun("star", "stars")
  next = if level == Int.max_value() {
    "That was the last pancake."
  } else {
    "Press Enter for the next pancake."
  }

  "Everyone is served, with {help}! {earned}. {next}"
}

fn notice_text(notice: Notice, game: Game) -> (Text, Style) {
  match notice {
    :hinted(cut) if game.cuts.has(cut) =>
      ("Hint: your cut {cut_name(cut)} is one of the chef's.", palette.good_news)
    :hinted(cut) => ("Hint: the chef cuts {cut_name(cut)}.", palette.good_news)
    :no_more_hints => ("That's every hint. Lay just those cuts, and everyone is served.", Style {})
    :started_over => ("Started over.", Style {})
    :lifted(cut) => ("Lifted {cut_name(cut)}.", Style {})
    :refused(cut, :through(topping)) =>
      ("{cut_name(cut)} would go through {topping.kind.named}.", palette.warning)
    // No player sees this refusal, as App.pick claims.
    :refused(_, :already_laid) => panic("picking a cut that's already laid lifts it")
    :refused(_, :no_cuts_left) =>
      ("No cuts left. Press U, or pick a cut's two notches to lift it.", palette.warning)
  }
}
