// The rules and the keys, as Tab shows them.
import extra/term_ui as ui

const help_text = """
  Cut the pancake so that every guest gets a piece with the toppings they
  ordered. "2 berries" means exactly two, and "2+ berries" two or more. A
  topping that an order doesn't mention doesn't matter.

  Each piece serves one guest, and pieces may be left over. They're handed
  out for you, to as many guests as can be. No cut may touch a topping.
  A first win earns three stars with no hints, one with all, or else two.

  A to P        pick a notch: two make a cut, or lift one that's there
  ← → Space     move around the rim and pick, to preview a cut
  Esc           cancel a cut that's half picked
  U, Backspace  lift the last cut
  R             start over: hints you've seen still count for stars
  ?             reveal one of the chef's hidden cuts
  [ ]           go to the previous or the next level
  S             list the levels and their stars
  Q             quit

  Press Tab or Esc to go back.
  """

pub fn show() {
  ui.dialog("help", "How to play", width: :fixed(76), () => {
    for line in help_text.lines() { ui.label(line) }
  })
}
