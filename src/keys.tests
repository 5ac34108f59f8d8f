// Reading the keys, however a terminal sends them. A key's move is tested with that move's rules.
import server/scenarios { wait }
import ./app { Screen }
import ./runs { at_home, end, has_all, press, quit, start }
import ./samples { upright }
import ./screens { small_screen }
import ./sessions {
  app_after, cuts_after, down, keys_for, left, render, right, sample_app, type_keys, up,
}

type Side = Int where 0 <= it <= 140

// Returns every key that the game takes on a screen, other than Q.
fn keys_of(open: Screen) -> List<Event> {
  (typed, special): (Str, List<Event>) = match open {
    :pancake => (
      "ABCDEFGHIJKLMNOPabcdefghijklmnop UuRr?][Ss",
      plain([:left, :right, :enter, :escape, :backspace, :tab]) + [:key(:char('h'), :ctrl)],
    )
    :levels(_) => ("Ss", plain([:up, :down, :enter, :escape]))
    :help => ("", plain([:escape, :tab]))
  }

  plain(typed.char_list().map(symbol => Key.char(symbol))) + special
}

fn plain(keys: [Key]) -> List<Event> { keys.map(key => Event.key(key, :plain)) }

test "Backspace lifts the last cut on a terminal that sends it as Ctrl-H" {
  expect cuts_after("aiem\x08") == [upright]
}

test "a key does the same whichever way the terminal sends it" {
  (usual, other) = each(
    ("\x7f", "\x08"),  // Backspace
    ("\r", "\x1bOM"),  // Enter, and the keypad's
    (left, "\x1bOD"),
    (right, "\x1bOC"),
  )

  before = each("ai", "aie", "aiem")
  expect app_after(before + usual) != app_after(before)
  expect app_after(before + other) == app_after(before + usual)
}

test "Esc and any key that arrive together do what they would one at a time" {
  (before, size) = (each("ai", "aib", "aiemck", "aibs", "aib\t"), each(small_screen, (79, 24)))
  start = app_after(before)
  for code in 1..=127 {
    key = "{Char(u8(code))}"
    var together = copy start, apart = copy start
    _ = type_keys(edit together, "\x1b{key}", size)
    _ = type_keys(edit apart, "\x1b", size)
    _ = type_keys(edit apart, key, size)
    expect (key, together) == (key, apart)
  }
}

test "Esc and [ that arrive together cancel, and go back a level" with scenarios {
  at_home(() => {
    game = start("--seed 8 --level 7")
    _ = press(game, "fo?d{each("", "s")}")
    expect has_all(press(game, "\x1b["), ["level 6\n", "guests served"])
    expect has_all(press(game, "r]"), ["level 7   hints C-I\n", "Cuts  F-O  ?-?"])
  })
}

test "Esc and O that arrive together cancel, and pick O" with scenarios {
  at_home(() => {
    game = start("--seed 8 --level 7")
    _ = press(game, "fo?d")
    _ = press(game, "\x1bO")
    expect has_all(press(game, "C"), ["C-O would go through a pat of butter.", "Cuts  F-O  ?-?"])
  })
}

test "an arrow that begins with Esc and [ or O just moves the knife, even if it comes in parts"
    with scenarios {
  at_home(() => {
    game = start("--seed 8 --level 7")
    _ = press(game, "a")
    game.type_text(each("\x1b[", "\x1bO"))
    if each(true, false) { wait(20ms) }
    expect has_all(press(game, "C "), ["level 7\n", "Cuts  A-B  ?-?"])
  })
}

test "special keys and the terminal's replies aren't taken for Esc and other keys" {
  sent = each(
    "\x1bOP",                          // F1
    "\x1b[[A",                         // F1 on the Linux console
    "\x1b[3~",                         // Delete
    "\x1b[1;3C",                       // Alt and an arrow
    "\x1b[O",                          // the focus was lost
    "\x1b[12;40R",                     // where the cursor is
    "\x1b[?62;4c",                     // what the terminal can do
    "\x1b]11;rgb:0000/0000/0000\x07",  // its background color
    "\x1b[200~\x1b[\x1b[201~",         // a paste
  )

  before = each("aib", "aibs", "aib\t")
  expect app_after(before + sent) == app_after(before)
}

test "a screen that's too small says so, and takes no cuts that the player can't see" {
  var app = sample_app()
  expect type_keys(edit app, "ai", each((79, 24), (80, 23)))
    .contains("needs a terminal of 80 by 24")
  expect app.game.cuts == []
}

test "Q quits from the list" {
  var app = sample_app(), session = ui.Session.new(small_screen)
  session.send_keys("sq")
  _ = render(edit session, edit app)
  expect session.has_quit()
}

test "any keys on any screen leave a game that the hints can finish" (
  seed: Int,
  choices: [u8; 24],
  columns: Side,
  rows: Side,
) {
  set_time_limit(120s)
  var app = App.new(seed, 1 + seed.floor_mod(7)), session = ui.Session.new((80, 24))
  for choice in choices {
    _ = render(edit session, edit app)
    events = keys_of(app.screen) + session.active_events()  // The library has some of its own.
    session.send_event(events[choice % events.size])
  }

  _ = type_keys(edit app, "", (columns, rows))
  _ = type_keys(edit app, "\x1buuuuu????")
  expect type_keys(edit app, keys_for(app.game.visible_hints)).contains("Everyone is served")
}

test "in the help or on a small terminal, Q and Ctrl-C quit, and only Q says how to come back"
    with scenarios {
  at_home(() => {
    game = start("--seed 8 --level 7")
    if each(true, false) {
      expect press(game, "\t").contains("How to play")
    } else {
      game.resize(79, 24)
      expect press(game, "").contains("needs a terminal of 80 by 24")
    }

    if each(true, false) {
      expect quit(game).contains("To come back to this pancake, add --seed 8 --level 7")
    } else {
      expect not end(game, :ctrl_c).contains("To come back")
    }
  })
}
