// The help, and the line of keys below the status.
import ./samples { upright }
import ./sessions { cuts_after, screen_after }

test "the help fits the screen, and no cut is laid behind it" {
  expect screen_after("\t").contains("How to play") and not screen_after("\t").contains("…")
  expect cuts_after("\tai") == []
  expect cuts_after("\t{each("\t", "\x1b")}ai") == [upright]
}

test "the help and the line of keys mention S" {
  expect screen_after("").contains("S list") and screen_after("\t").contains("S             list")
}

test "the help and the line of keys mention R, and fit to their ends" {
  expect screen_after("").contains("R reset") and screen_after("").contains("Q quit")
  expect screen_after("\t").contains("R             start over")
  for line in help_text.lines() { expect screen_after("\t").contains(line) }
}
