// What each key does, on each screen.
import extra/term_ui as ui
import extra/tui { Event, Key }
import ./app { App }
import ./geometry { Notch }
import ./kitchen { Level }

// A key that means nothing here is left to the library, which has Ctrl-C, Ctrl-L and Ctrl-Z, and
// scrolls a help that doesn't fit. `has_room` is false if the terminal is too small for the game.
pub fn handle(edit app: App, has_room: Bool) {
  ui.intercept_keys(event => {
    var is_taken = false
    for key in keys_in(event) {
      if handle_key(edit app, key, has_room) { is_taken = true }
    }

    is_taken
  })
}

// Returns the keys that the player pressed, with any letter in lower case.
fn keys_in(event: Event) -> List<Key> {
  match event {
    :key(:char(symbol), :plain) => [:char(symbol.lower_ascii())]
    :key(key, :plain) => [key]
    // Some terminals send Backspace as Ctrl-H.
    :key(:char('h'), :ctrl) => [:backspace]
    // Arrows begin with Esc and [ or O. When nothing follows those two, the library reports them as
    // one key with Alt, even though Alt is turned off.
    :key(:char(second), :alt) if second is '[' | 'O' => [:escape, :char(second.lower_ascii())]
    else => []
  }
}

// Returns false if the key means nothing on the screen that's open. A terminal that's too small
// shows only the help, and no move is made that the player can't see.
fn handle_key(edit app: App, key: Key, has_room: Bool) -> Bool {
  if key is :char('q') {
    ui.quit()
    return true
  }

  match app.screen {
    :pancake => has_room and handle_pancake_key(edit app, key)
    :levels(marked) => has_room and handle_list_key(edit app, key, marked)
    :help => handle_help_key(edit app, key)
  }
}

fn handle_pancake_key(edit app: App, key: Key) -> Bool {
  match key {
    :char(letter) if letter is 'a'..='p' => app.pick(Notch(Int(letter) - 'a'))
    :right => app.turn_knife(1)
    :left => app.turn_knife(-1)
    :char(' ') => app.pick(app.knife.at)
    :enter => app.confirm()
    :escape => app.cancel()
    :char('u') | :backspace => app.undo()
    :char('r') => app.start_over()
    :char('?') => app.ask_for_hint()
    :char(']') => app.change_level(1)
    :char('[') => app.change_level(-1)
    :char('s') => app.screen = :levels(app.level)
    :tab => app.screen = :help
    else => return false
  }

  true
}

fn handle_list_key(edit app: App, key: Key, marked: Level) -> Bool {
  match key {
    :up => app.move_mark(-1)
    :down => app.move_mark(1)
    :enter => app.go_to(marked)
    :escape | :char('s') => app.screen = :pancake
    else => return false
  }

  true
}

fn handle_help_key(edit app: App, key: Key) -> Bool {
  if key is not :escape | :tab { return false }
  app.screen = :pancake
  true
}
