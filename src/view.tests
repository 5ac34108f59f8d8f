// What fits on a terminal of each size, and where it goes.
import ./samples { lay_hidden_cuts }
import ./sessions { type_keys, winning_keys }

test "nothing is cut short on the smallest screen" {
  var app = App.new(each(0..20), each(3, 7))
  expect not type_keys(edit app, "").contains("…")
  lay_hidden_cuts(edit app.game)
  expect not type_keys(edit app, "").contains("…")
}

test "the longest top line and the longest praise fit the smallest screen" {
  (level, ending) = each((Int.max_value() - 1, "next pancake."), (Int.max_value(), "last pancake."))
  var app = App.new(0, level)
  screen = type_keys(edit app, each("", "??") + winning_keys(app) + "????\x1b")
  expect screen.contains("★★") and screen.contains(ending) and not screen.contains("…")
}

test "the picture is large from 116 by 44, and the small one is centered on anything less" {
  (size, title_row, keys_row) = each(((116, 44), 1, 44), ((115, 44), 11, 34), ((116, 43), 10, 33))
  var app = App.new(8, 1)
  lines = type_keys(edit app, "", size).lines()
  expect lines.find_where(line => line.contains("Fair Cuts of Pancake")) == title_row - 1
  expect lines.find_where(line => line.contains("Q quit")) == keys_row - 1
}
